# Notes

## Rules that must always hold
1. Once its waiting period ends, each number is counted exactly once per path, as timely, late or lost.
   The exception is a number that's `unobserved` under rule 6, which is counted once as that.
2. A sender's restart never appears as a burst of loss. But a sender that dies between a number's
   two copies, as by SIGKILL or SIGHUP, may show that one number as lost on B.
3. A counter that wraps around is just the next number.
4. Too few losses give no verdict on independence. No verdict is `independent` on fewer than ten
   incidents of each path outside pauses. A coincidence isn't in the pause that it begins.
5. A number that arrived on either path within its waiting period is never counted as lost on both.
   A copy that's `expired` or `stray` hasn't arrived.
6. What the collector itself missed is never counted as a path's loss. The limit is a holdup of
   its whole machine that leaves two ticks no more than half of `--wait` apart. That's no stall, and
   adds to each probe's delay, so it can show as lateness on both paths, and as loss on a slow one.
   A copy that came while the collector was down is never its path's loss, within README.md's limits.
7. Nobody without the key changes a record, and nobody without a token reads one. There are two
   exceptions. A stranger's flood can leave numbers unobserved, and so hide an outage. The other
   is a replay, which looks like a network's own duplicate. Replaying a copy that the collector has
   taken adds one to `repeated`, `expired` or `stray`, and changes nothing else in the record. A
   copy that it never took can't be told from a slow one, so it counts if its number is still open.
8. Damaged datagrams alone leave nothing unobserved, and a real overflow is never blamed on a path.
   Where the machine can't tell them apart, as README.md describes, a drop is a miss.
9. Trouble that's over within 1,000 observed numbers in a row of one run adds one coincidence at
   most to each path's test.
10. The list of outages agrees with the report. For each kind, the outages kept plus those unlisted
    are exactly the report's bursts of that kind.
11. No crash or restart repeats, shortens or redates an outage that a reader has seen. Only the limit
    of 1,000 removes one.
12. A restart or unobserved numbers never make an outage, or join two. So whatever `join=` says, an
    outage with `recovered=no` is the last of its line. One that had recovered is still joined
    across them.
13. Joining hides no loss and counts none twice. With no period, each kind's `parts` add up to its
    number of lines in the plain list, and its `lost` add up to the same total.
14. Asking with `join=` changes no other reply.
15. A period that keeps an outage also keeps the joined line that stands for it.

## Other rules
These are the ones that neither SPEC.md nor README.md gives.

### Counting
- A run begins with the lowest number heard before any is counted, and ends with the highest. Its
  numbers are counted in order, so one whose first copy was slow holds up those after it.
- Once a run has gone silent, every number above the last one heard stays open. If a copy that the
  collector never took is played to it then, the numbers and copies that it shows to be missing are
  losses, even if they were sent in downtime or just before a crash.
- A copy that comes after the waiting period is `expired`, even if it's also a repeat. So is a later
  copy of a number that was saved as waiting when the collector stopped.
- Changing `--wait` or `--timely` leaves earlier counts as they are.
- The collector never replies over UDP. A datagram longer than any probe isn't even `rejected`.

### Delay
- A probe is timed as it reaches the collector's machine, however long it then waits to be read.
- Over 10 s with no new number of a run is a silence. It's left out of the minutes that make a delay
  normal, apart from the sender's own gap between two numbers in a row.
- If a sender's stamps fall behind by `--wait`, all that it sends is lost on both paths until that
  delay is normal. A stamp that leaps ahead is taken for a quicker route, so any earlier number that's
  first heard afterward looks delayed by the leap. If the stamps then fall back, they're `stray` until
  they pass it, and lost after that, so restart such a sender.

### Misses
- A date that steps forward counts as a stall, since that's how a suspended machine shows. If it's
  set forward while the collector is down, a run that goes on has its losses unobserved for as long
  as the step, or two minutes at most.
- After a miss, which includes the collector's start, all that was due and not yet counted is
  `unobserved`. So are two kinds of later number:
  - One that lacks a copy, if the run's earlier probes, even those before a restart, show that it
    was due before the miss ended. That reaches one `--wait` further, until each path has delivered
    it or an earlier number since the miss.
  - One in the first `--wait`, if a path has delivered nothing since the miss, or if a quicker probe
    shows that it was due before the miss ended. A stamp's leap of `--wait` or more doesn't do that
    to a number that came on both paths.

### The sender
- A sender that's held up between stamping a number and sending it delays that one number. A path
  that can't take a copy within 8 ms loses it.
- A sender whose date steps forward by 10 ms or more, as when its machine wakes, begins a new run.

### Coincidences
- The pause after a coincidence, and the look at three earlier numbers, each belong to one run. That
  look sees a loss at the end of a pause, but none across a restart or unobserved numbers. An overlap
  during a pause isn't a coincidence, so it doesn't use up its incident's one.
- In a record that was saved before there were pauses, every incident until then is outside one.

### Lists of outages
- Reports and lists show what's on disk, which is about a second behind, and more while saving fails.
- Lists are made one at a time, so a reader may wait behind others. They get a fifth of the
  collector's time at most, but the rest after one is never over 0.1 s, even if it was held up.
- A number's date is fixed when its first copy arrives: the collector's date then, less the copy's
  delay. Setting the date afterward doesn't move it.
- If the collector restarts between two numbers and neither is unobserved, an outage that was going
  on stays `recovered=no`, and one that begins with the second number is dated from the first.
- The limit of 1,000 goes by `from` alone. So it can push out an outage that's still going on, and
  after the date is set back, a full list leaves new outages unlisted until the date catches up. If a
  blip pushes one out and then grows into a `both`, that one is listed again.
- Outages of one kind with the same `from` are in the order that they began to be counted. Joining
  goes by the list's order and its dates, to the microsecond. Outages that overlap are less than 0 s
  apart, so even `join=0` joins them if the earlier one has recovered.
- A period's dates take a capital `T` and `Z`, and no leap second, which the collector never writes.
- SECONDS may have leading zeros. Only the last word after NAME can be a `join=`. Anywhere else it's
  taken for a name or a date, and three words between NAME and `join=` are an unknown command.
