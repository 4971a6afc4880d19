# Reviews

## 2027-01-08, at c503978

Two bugs, neither of which gives a wrong count. All was tried in the built program, on loopback, with
the default settings.

### Bugs
1. **Readers of full lists make the collector drop probes.**
   - Input: slow/lists.py, as committed, on four cores with nothing else running. That's 500 streams,
     60,000 datagrams a second, and 16 readers who keep asking for one full list.
   - Right: `dropped=0`. README.md says that this load costs no datagrams on a quiet machine, and the
     ticket that added the lists (2fb8357) says that they must not cost the collector probes.
   - Seen: `dropped=81170` and `dropped=176604` of 8,001,000, with no stall. Each drop leaves about 2 s
     of every stream unobserved, so after the first run, stream `7` had `counted=24937
     unobserved=26674`: over half of its record was gone. The host took under 0.3 s of CPU time in each
     run. With no readers, one run dropped 4,553. With one reader, one dropped 51,668, though the host
     took 1.7 s in that one.
2. **After a pause of the collector, `outages` can hang for four times as long.**
   - Input: fill a stream's lists as test/outages.py does, and have one reader keep asking for
     `outages full join=3600`. Send the collector SIGSTOP, and SIGCONT 30 s later. On a new connection,
     ask for the outages of another stream, which has none.
   - Right: a reply at once, as `report` gives. NOTES.md lets a reader wait behind others' lists, but
     each takes milliseconds, and the collector is idle.
   - Seen: the reply took 120.0 s, on the second try. With pauses of 3 s, even `outages nobody` took
     12.0 s, in 5 tries of 25. `status` answered at once.

### For the owner to decide
Each follows the rules as they're written, and could still hurt a user. Numbers are 20 ms apart,
except in 1 and 6, where only their order matters.
1. **A short test can call a shared fault `independent`.** Of 1,000 numbers, A loses 20, 70, and so on,
   and B loses the one after each. All 20 incidents coincide, but only the first counts, and it gives
   `verdict=independent incidents_a=20 incidents_b=20 p=0.285714`. Should incidents in a pause count
   toward the ten that a verdict needs?
2. **A joined line can end too early, and a period then hides an outage.** With two senders on one
   stream, A loses 50 to 249 of one's numbers, and 100 to 119 of the other's. The plain list has an
   outage of 4.019 s, but `join=0` gives `seconds=1.419 lost=220`. The period from 3 s to 4 s shows
   that outage without `join=`, and nothing with it. NOTES.md asks about this.
3. **A joined line doesn't say that part of it was unobserved.** Through eleven kills and pauses, 615 of
   a flapping stream's 2,500 numbers were unobserved. `join=3600` gave one `a` line across them, with
   `seconds=49.119 lost=690`, though A lost 930 in its outages. NOTES.md asks about this too.
4. **An outage of both paths can vanish.** One of 7 s, with a 1.2 s pause of the collector in it, gave
   `unobserved=350`, no loss and no line. One of 1 s that ended with the sender's restart left no trace.
5. **Perfect paths can be listed as both down.** One copy that the collector never took, played after
   its run had ended, gave a `both` with `lost=151`, and needs no key. A sender whose clocks stood still
   for 3 s lost all of its next 150 numbers. One stamp that was 5 s ahead lost all of the next 349.
6. **The verdict's stated limits are real.** Separate losses of 10% on both paths, once, for 5,000
   numbers gave `dependent`. A shared fault with losses four numbers apart gave `independent` after 120
   incidents. So did 20 numbers that were 1.5 s late on both paths, among separate losses.
7. **A delay on both paths at a run's start isn't seen.** With the first 4 s of a run held up and then
   let go together, all 300 numbers were `timely`, though half of those held were over 2 s late.

### Tried, and found right
- 40 random streams, with loss, lateness, repeats, wraparound and restarts, against a separate model:
  their counts, and 384 lists, plain, joined and by period.
- Odd `join=` words and dates, the years 0 and 9999, the largest stamps, gaps of 2^31 - 2 numbers, and
  datagrams that are empty, too long or from port 0.
- SIGKILL and SIGSTOP while busy. No loss was made up, and no recovered outage changed.
- A stranger's bursts of 20,000 datagrams, and 16 readers of `streams` with nearly 10,000 names, beside
  one or two senders. Nothing was dropped.
- A second collector on the same port or data, data reached through a link or removed while in use,
  and files that were damaged or cut short. Each worked, was refused or was reported. A file that's cut
  short after a crash opens with the counts that are left, and only the log says so.
- slow/quotas.py and slow/memory.py pass.

Not tried: setting the machine's date, suspending it, a full disk, and bad UDP checksums.

## 2027-01-08, at c1f97e2

A second look, where the one above didn't go. One new bug, which gives a wrong count. The code is as
it was, so the two above are still open. All was tried in the built program, with the default
settings and numbers 20 ms apart, unless it says otherwise.

### Bug
1. **A restart of the collector can list an outage for a path that lost nothing.**
   - Input: one run of 600 numbers, and every copy arrives. B's take 0.5 s. A's arrive at once through
     number 299, and take 0.5 s from 300 on. Send the collector SIGTERM 5 s after number 0, and start
     it again at 6 s.
   - Right: `lost=0` on A, and no outage, as there is without the restart. The copies that came while
     the collector was down are its own miss, so rule 6 of NOTES.md makes their numbers `unobserved`.
   - Seen: `outage kind=a … seconds=0.479 lost=24 recovered=yes`, and the same loss in the report. A
     second run gave 23, and 1.5 s in place of 0.5 s gave 49. It's a line to take to the wrong carrier.
   - A's delay needn't change if B is slower than `--wait`. With A at once and B at 3 s, stop the
     collector at 5 s and start it at 6.1 s. If the run ends after 300 numbers, or its sender restarts
     then, A gets an outage with `lost=44`. NOTES.md's rule on silent runs may excuse that. But a run
     that goes on, with numbers 5 s apart and the collector down from 9 s to 10.3 s, also loses one on A.

### For the owner to decide
1. **A stranger can erase an outage by overflowing the socket.** Both paths lose 50 to 399 of 450
   numbers. Meanwhile someone with no key sends 300 datagrams of 65,000 zero bytes in a burst, once a
   second. In three tries of four, the report had `lost=0` and 350 or more `unobserved`, and the list
   was empty. One burst of 200 did it in one try of three. Loopback is faster than a real link. An
   overflow is a miss, as rule 8 asks, but rule 7 says that nobody without the key changes a record.
   Should it name this exception, and README.md say to let only senders reach the port?
2. **A slow path turns `timely` when the quick one is down.** B always takes 3 s, so all of its numbers
   are lost. A goes down for 145 s. After 110 s, the `both` outage ended with `recovered=yes`, and 1,749
   of B's numbers were `timely`, though nothing had changed. A's return then gave another `both`, with
   `seconds=0.000 lost=149`. With B at 0.5 s, 1,749 numbers were `timely` in place of `late`. A restart
   of the collector forgets the quickest probe at once: in the bug's input, the last 300 numbers were
   `timely` on both paths, and without the restart they were `late`. NOTES.md doesn't say that.
3. **The stated limit on damage is real.** Another UDP socket on the machine, which nobody read, got ten
   datagrams a second. Ten bad checksums on A in 500 numbers then gave `counted=19 unobserved=481`.

### Tried, and found right
- Bad UDP checksums: on all of A, on both paths for 4 s, during a short pause, and 1,000 a second from
  a stranger.
- Writes that fail for 11 s, by a limit on file size. `status` said so, and no count or outage was lost.
- Five minutes of random probes, with several runs to a stream, replays, wild stamps, full lists and
  50 restarts. Saving was `ok` at every look, and the lists agreed with the reports.
- Data from 42a66e6 and 1953678, left while busy by SIGTERM and by SIGKILL. It opens, and runs go on.
- The sender, paused 3,000 times, stopped 300 times by SIGTERM or SIGINT, and with one path refused.
  No copy on a working path was missing or repeated.
- 10,000 streams at 20,000 datagrams a second for 140 s, with no drop. An outage of both paths of 145 s.
- Readers that pipeline, half close, send CRLF or never read, and a valid token after 300 wrong ones.
- IPv6 with IPv4, keys of 16 to 500 bytes, names that begin with other names, and `--wait` down to
  1us. At 5ms or less, stalls left some or all numbers unobserved, but none was lost.

Not tried: setting the machine's date, suspending it, and a disk that's really full.
