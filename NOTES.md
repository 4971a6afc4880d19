# Notes

## Rules that must always hold
1. Once its waiting period ends, each number is counted exactly once per path, as timely, late or lost.
   The exception is a number that's `unobserved` under rule 6, which is counted once as that.
2. A sender's restart never appears as a burst of loss. But a sender that dies between a number's
   two copies, as by SIGKILL or SIGHUP, may show that one number as lost on B.
3. A counter that wraps around is just the next number.
4. Too few losses give no verdict on independence. No verdict is `independent` on fewer than ten
   incidents of each path outside pauses. A coincidence isn't in the pause that it begins.
5. A number that arrived on either path within its waiting period is never counted as lost on both.
   A copy that's `expired` or `stray` hasn't arrived.
6. What the collector itself missed is never counted as a path's loss. The limit is a pause of
   its whole machine that leaves two ticks no more than half of `--wait` apart. That's no stall, and
   adds to each probe's delay, so it can show as lateness on both paths, and as loss on a slow one.
   A copy that came while the collector was down is never its path's loss, within README.md's limits.
7. Nobody without the key changes a record, and nobody without a token reads one. There are two
   exceptions. A stranger's flood can leave numbers unobserved, and so hide an outage. The other
   is a replay, which looks like a network's own duplicate. Replaying a copy that the collector has
   taken adds one to `repeated`, `expired` or `stray`, and changes nothing else in the record. A
   copy that it never took can't be told from a slow one, so it counts if its number is still open.
8. Damaged datagrams alone leave nothing unobserved, and a real overflow is never blamed on a path.
   Where the machine can't tell them apart, as README.md describes, a drop is a miss.
9. Trouble that's over within 1,000 observed numbers in a row of one run adds one coincidence at
   most to each path's test.
10. The list of outages agrees with the report. For each kind, the outages kept plus those unlisted
    are exactly the report's bursts of that kind.
11. No crash or restart repeats, shortens or redates an outage that a reader has seen. Only the limit
    of 1,000 removes one.
12. A restart or unobserved numbers never make an outage, or join two. So whatever `join=` says, an
    outage with `recovered=no` is the last of its line. One that had recovered is still joined
    across them.
13. Joining hides no loss and counts none twice. With no period, each kind's `parts` add up to its
    number of lines in the plain list, and its `lost` add up to the same total.
14. Asking with `join=` changes no other reply.
15. A period that keeps an outage also keeps the joined line that stands for it.

## Other rules
- After the collector restarts, drops a datagram that may be sound, or stalls for over half of
  `--wait`, all that was due and not yet counted is `unobserved`, even in a real outage. A date that
  steps forward counts as a stall, since that's how a suspended machine shows.
- One such miss hides the whole of an outage of both paths, even the part after the collector came
  back, since nothing says when the missing numbers were sent.
- Silence is no loss. A missing number counts only once a later number of the same run shows that it
  was sent, so an outage of both paths goes uncounted if the sender restarts during it.
- Once a run has gone silent, every number above the last one heard stays open. If a copy that the
  collector never took is played to it then, the numbers and copies that it shows to be missing are
  losses. That applies to copies that were lost on the way, or sent in downtime or just before a
  crash.
- The report shows lateness on both paths, but the verdict uses only loss.
- A probe is timed as it reaches the collector's machine, however long it then waits to be read.
- A later copy of a number that was saved as waiting when the collector stopped is `expired`.
- A run begins with the lowest number heard before any is counted, and ends with the highest.
- A sender that's held up between stamping a number and sending it delays that one number. A path
  that can't take a copy within 8 ms loses it.
- A delay is measured against the run's quickest recent probe, on either path, so one that both
  paths keep up becomes normal one to two minutes after the first slower probe. If a sender's stamps
  fall behind by `--wait`, all that it sends is lost on both paths for that long.
- Over 10 s with no new number of a run is a silence, which excuses a thousandth of its length as
  drift. It's left out of those minutes, apart from the sender's own pause between two numbers in a
  row.
- A sender whose date steps forward by 10 ms or more, as when its machine wakes, begins a new run.
- Numbers are counted in order, so one whose first copy was slow holds up those after it.
- A number's waiting period is fixed when its first copy arrives. A stamp that leaps ahead is taken
  for a quicker route: it leaves those numbers alone, but any earlier number that's first heard
  afterward looks delayed by the leap. If the stamps then fall back, they're `stray` until they
  pass it, and lost after that, so restart such a sender.
- For one `--wait` after the collector begins watching, a number is also `unobserved` if one path
  has delivered nothing since, or if a quicker probe shows that it was due before then. A leap of
  `--wait` or more doesn't do that to a number that came on both paths.
- After a miss, a number that lacks a copy is `unobserved` if the run's earlier probes, even those
  before a restart, show that it was due before the miss ended. That reaches one `--wait` further,
  until each path has delivered it or an earlier number since the miss.
- If the date is set forward while the collector is down, a run that goes on has its losses unobserved
  for as long as the step, or two minutes at most.
- A copy that comes after the waiting period is `expired`, even if it's also a repeat.
- Bursts, incidents, the look at three earlier numbers and the pause after a coincidence each belong
  to one run. None reaches across a restart, the sender's or the collector's, or unobserved numbers.
- An overlap during that pause isn't a coincidence, so it doesn't use up its incident's one. A loss
  at the end of it still counts as one of the three before a number that follows it.
- A record that was saved before there was such a pause keeps the coincidences that it had, and all
  of its incidents until then are outside pauses.
- A number's date is fixed when its first copy arrives: the collector's date then, less the copy's
  delay. Setting the date afterward doesn't move it.
- If the collector restarts between two numbers and neither is unobserved, an outage that was going
  on stays `recovered=no`, and one that begins with the second number is dated from the first.
- Outages of one kind with the same `from` are in the order that they began to be counted.
- A blip that grows into a `both` costs the list of blips nothing. If it had pushed one out, that
  one is listed again.
- The limit goes by `from` alone. So it can push out an outage that's still going on, and after the
  date is set back, a full list leaves new outages unlisted until the date catches up.
- Lists are made one at a time, and get a fifth of the collector's time at most, so a reader may wait
  behind others. The rest after a list is never over 0.1 s, even if the collector was paused in it.
- A period's dates take a capital `T` and `Z`, and no leap second, which the collector never writes.
- Joining goes by the list's order and its dates, to the microsecond. Outages that overlap are less
  than 0 s apart, so even `join=0` joins them if the earlier one has recovered.
- SECONDS may have leading zeros. Only the last word after NAME can be a `join=`. Anywhere else it's
  taken for a name or a date, and three words between NAME and `join=` are an unknown command.
- Reports and lists of outages show what's on disk, which is about a second behind, and more while
  saving fails.
- Records cover a stream's whole life and are never removed. To start afresh, use a new name.
- There's room for 10,000 streams, and 100,000 runs of each. Probes for more are ignored, and only
  `status` says so. A sender that's started each minute gets there in 69 days.
- `--wait` is at most a minute. Changing it or `--timely` leaves earlier counts as they are.
- All senders share one key, and are trusted with every stream. Every reader sees every stream.
- The collector never replies over UDP. A datagram longer than any probe isn't even `rejected`.
