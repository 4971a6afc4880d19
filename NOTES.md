# Notes

## Open questions
- **What is a probe late against?** The spec gives no clock. The two machines' clocks needn't agree,
  so a delay is measured against the quickest recent probe of the same run, on either path.
- **Is silence a loss?** A stopped sender and two dead paths look the same. A missing number counts
  only once a later number of the same run shows that it was sent. So an outage of both paths goes
  uncounted if the sender restarts during it.
- **Can a captured copy be played to a collector that never took it?** Yes, as it can't be told from
  a slow one. It counts if its number is still open, and once a run has gone silent, every number
  above the last one heard stays open. The numbers and copies that it shows to be missing are then
  losses. That applies to copies that were lost on the way, or sent during downtime or just before
  a crash. Ruling it out would take clocks that agree.
- **Does "failed together" include being late?** The report shows that, but the verdict uses only loss.
- **How few losses are too few?** Fewer than ten separate incidents on either path.

## Rules that must always hold
1. Once its waiting period ends, each number is counted exactly once per path, as timely, late or lost.
2. A sender's restart never appears as a burst of loss.
3. A counter that wraps around is just the next number.
4. Too few losses give no verdict on independence.
5. A number that arrived on either path within its waiting period is never counted as lost on both.
   A copy that's `expired` or `stray` hasn't arrived.
6. What the collector itself missed is never counted as a path's loss.
7. Nobody without the key changes a record, and nobody without a token reads one. The one exception
   is a replay, which looks like a network's own duplicate. Replaying a copy that the collector has
   taken adds one to `repeated`, `expired` or `stray`, and changes nothing else in the record. For
   a copy that it never took, see the open question.

## Other rules
- Rule 6 comes before rule 1. After the collector restarts, drops a datagram or stalls for over half
  of `--wait`, all that was due and not yet counted is `unobserved`, even in a real outage. Probes
  are timed as they reach its machine, so a shorter stall does no harm unless the whole machine is
  paused. A date that steps forward counts as a stall,
  since that's how a suspended machine shows.
- A later copy of a number that was saved as waiting when the collector stopped is `expired`.
- A run begins with the lowest number heard before any is counted, and ends with the highest.
- A sender that's killed outright between a number's two copies shows as one loss on path B.
- A delay that both paths keep up becomes normal after one to two minutes. A sender whose date steps
  forward by 10 ms, as when its machine wakes, begins a new run so as not to look like such a delay.
- Numbers are counted in order, so one whose first copy was slow holds up those after it.
- A number's waiting period is fixed when its first copy arrives. A stamp that leaps ahead is taken
  for a quicker route: it leaves those numbers alone, but any earlier number that's first heard
  afterward looks delayed by the leap. If the stamps then fall back, they're `stray` until they
  pass it, and lost after that, so restart such a sender.
- For one `--wait` after the collector begins watching, a number is also `unobserved` if a quicker
  probe shows that it was due before then, or if one path has delivered nothing since. A leap of `--wait` or more doesn't do that to a number
  that came on both paths.
- A copy that comes after the waiting period is `expired`, even if it's also a repeat.
- Bursts and incidents don't reach across a restart or unobserved numbers.
- A flood that overruns the socket needs no key, and makes numbers `unobserved` like any other drop.
- Reports show what's on disk, which is about a second behind, and more while saving fails.
- Records cover a stream's whole life and are never removed. To start afresh, use a new name.
- There's room for 10,000 streams, and 100,000 runs of each. Probes for more are ignored.
- `--wait` is at most a minute. Changing it or `--timely` leaves earlier counts as they are.
- All senders share one key, and are trusted with every stream. Every reader sees every stream.
- The collector never replies over UDP. A datagram longer than any probe isn't even `rejected`.
