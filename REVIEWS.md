# Reviews

## 2027-01-08, at c503978

Two bugs, neither of which gives a wrong count. All was tried in the built program, on loopback, with
the default settings.

### Bugs
1. **Readers of full lists make the collector drop probes.**
   - Input: slow/lists.py, as committed, on four cores with nothing else running. That's 500 streams,
     60,000 datagrams a second, and 16 readers who keep asking for one full list.
   - Right: `dropped=0`. README.md says that this load costs no datagrams on a quiet machine, and the
     ticket that added the lists (2fb8357) says that they must not cost the collector probes.
   - Seen: `dropped=81170` and `dropped=176604` of 8,001,000, with no stall. Each drop leaves about 2 s
     of every stream unobserved, so after the first run, stream `7` had `counted=24937
     unobserved=26674`: over half of its record was gone. The host took under 0.3 s of CPU time in each
     run. With no readers, one run dropped 4,553. With one reader, one dropped 51,668, though the host
     took 1.7 s in that one.
2. **After a pause of the collector, `outages` can hang for four times as long.**
   - Input: fill a stream's lists as test/outages.py does, and have one reader keep asking for
     `outages full join=3600`. Send the collector SIGSTOP, and SIGCONT 30 s later. On a new connection,
     ask for the outages of another stream, which has none.
   - Right: a reply at once, as `report` gives. NOTES.md lets a reader wait behind others' lists, but
     each takes milliseconds, and the collector is idle.
   - Seen: the reply took 120.0 s, on the second try. With pauses of 3 s, even `outages nobody` took
     12.0 s, in 5 tries of 25. `status` answered at once.

### For the owner to decide
Each follows the rules as they're written, and could still hurt a user. Numbers are 20 ms apart,
except in 1 and 6, where only their order matters.
1. **A short test can call a shared fault `independent`.** Of 1,000 numbers, A loses 20, 70, and so on,
   and B loses the one after each. All 20 incidents coincide, but only the first counts, and it gives
   `verdict=independent incidents_a=20 incidents_b=20 p=0.285714`. Should incidents in a pause count
   toward the ten that a verdict needs?
2. **A joined line can end too early, and a period then hides an outage.** With two senders on one
   stream, A loses 50 to 249 of one's numbers, and 100 to 119 of the other's. The plain list has an
   outage of 4.019 s, but `join=0` gives `seconds=1.419 lost=220`. The period from 3 s to 4 s shows
   that outage without `join=`, and nothing with it. NOTES.md asks about this.
3. **A joined line doesn't say that part of it was unobserved.** Through eleven kills and pauses, 615 of
   a flapping stream's 2,500 numbers were unobserved. `join=3600` gave one `a` line across them, with
   `seconds=49.119 lost=690`, though A lost 930 in its outages. NOTES.md asks about this too.
4. **An outage of both paths can vanish.** One of 7 s, with a 1.2 s pause of the collector in it, gave
   `unobserved=350`, no loss and no line. One of 1 s that ended with the sender's restart left no trace.
5. **Perfect paths can be listed as both down.** One copy that the collector never took, played after
   its run had ended, gave a `both` with `lost=151`, and needs no key. A sender whose clocks stood still
   for 3 s lost all of its next 150 numbers. One stamp that was 5 s ahead lost all of the next 349.
6. **The verdict's stated limits are real.** Separate losses of 10% on both paths, once, for 5,000
   numbers gave `dependent`. A shared fault with losses four numbers apart gave `independent` after 120
   incidents. So did 20 numbers that were 1.5 s late on both paths, among separate losses.
7. **A delay on both paths at a run's start isn't seen.** With the first 4 s of a run held up and then
   let go together, all 300 numbers were `timely`, though half of those held were over 2 s late.

### Tried, and found right
- 40 random streams, with loss, lateness, repeats, wraparound and restarts, against a separate model:
  their counts, and 384 lists, plain, joined and by period.
- Odd `join=` words and dates, the years 0 and 9999, the largest stamps, gaps of 2^31 - 2 numbers, and
  datagrams that are empty, too long or from port 0.
- SIGKILL and SIGSTOP while busy. No loss was made up, and no recovered outage changed.
- A stranger's bursts of 20,000 datagrams, and 16 readers of `streams` with nearly 10,000 names, beside
  one or two senders. Nothing was dropped.
- A second collector on the same port or data, data reached through a link or removed while in use,
  and files that were damaged or cut short. Each worked, was refused or was reported. A file that's cut
  short after a crash opens with the counts that are left, and only the log says so.
- slow/quotas.py and slow/memory.py pass.

Not tried: setting the machine's date, suspending it, a full disk, and bad UDP checksums.
