# Notes

## Open questions
- **How far apart must two incidents be to count as separate?** Eight arrivals. So if both paths
  have spells of partial loss, one chance overlap can still give `dependent`: it did for 2 of 40
  separate pairs whose spells lost 10%. A longer calm would make that rarer, but slow every verdict.
- **Do paths fail together if they lose nearby numbers, but not the same ones?** No. So a brief
  fault at a shared point that the two copies reach at different times gives `independent`. The
  alternative is to count losses within a few numbers of each other.
- **Should anyone be able to stop the counting?** They can, without the key. Every datagram that the
  socket drops is a miss for every stream, and Linux counts one with a bad checksum as dropped. So
  one a second, from a stranger or a corrupting path, leaves everything `unobserved`. Ignoring drops
  would count an overload as loss on both paths. For now, let only senders reach the port.
- **Should one miss hide a whole outage of both paths?** It does, even the part after the collector
  came back, since nothing says when the missing numbers were sent. So don't restart the collector
  during one. The alternative is to assume that they were evenly spaced.
- **Should a short pause of the collector's whole machine be a stall?** Only if two ticks are over
  half of `--wait` apart. A shorter one adds to each probe's delay, so it can show as lateness on
  both paths, and as loss on a slow one, against rule 6. A lower limit would leave more
  `unobserved`.
- **Is one loss at a sender's death a burst?** A sender that gets SIGKILL or SIGHUP between a
  number's two copies shows as a burst of one on path B, against rule 2. The alternative is never to
  count a run's last number.
- **What is a probe late against?** The spec gives no clock. The two machines' clocks needn't agree,
  so a delay is measured against the quickest recent probe of the same run, on either path. So if a
  sender's stamps fall behind by `--wait`, all that it sends is lost on both paths for a minute or
  two. That takes a faulty sender, or a paused machine whose date stops too.
- **Is silence a loss?** A stopped sender and two dead paths look the same. A missing number counts
  only once a later number of the same run shows that it was sent. So an outage of both paths goes
  uncounted if the sender restarts during it.
- **Can a captured copy be played to a collector that never took it?** Yes, as it can't be told from
  a slow one. It counts if its number is still open, and once a run has gone silent, every number
  above the last one heard stays open. The numbers and copies that it shows to be missing are then
  losses. That applies to copies that were lost on the way, or sent during downtime or just before
  a crash. Ruling it out would take clocks that agree.
- **What should happen when a stream has had 100,000 runs?** Its new ones are ignored, and only
  `status` says so. A sender that's started each minute gets there in 69 days. The alternative is to
  forget old runs, which would let their probes be replayed.
- **Does "failed together" include being late?** The report shows that, but the verdict uses only
  loss.
- **How few losses are too few?** Fewer than ten separate incidents on either path.

## Rules that must always hold
1. Once its waiting period ends, each number is counted exactly once per path, as timely, late or lost.
2. A sender's restart never appears as a burst of loss.
3. A counter that wraps around is just the next number.
4. Too few losses give no verdict on independence.
5. A number that arrived on either path within its waiting period is never counted as lost on both.
   A copy that's `expired` or `stray` hasn't arrived.
6. What the collector itself missed is never counted as a path's loss.
7. Nobody without the key changes a record, and nobody without a token reads one. The one exception
   is a replay, which looks like a network's own duplicate. Replaying a copy that the collector has
   taken adds one to `repeated`, `expired` or `stray`, and changes nothing else in the record. For
   a copy that it never took, see the open question.

## Other rules
- Rule 6 comes before rule 1. After the collector restarts, drops a datagram or stalls for over half
  of `--wait`, all that was due and not yet counted is `unobserved`, even in a real outage. A date
  that steps forward counts as a stall, since that's how a suspended machine shows.
- A probe is timed as it reaches the collector's machine, however long it then waits to be read.
- A later copy of a number that was saved as waiting when the collector stopped is `expired`.
- A run begins with the lowest number heard before any is counted, and ends with the highest.
- A sender that's held up between stamping a number and sending it delays that one number. A path
  that can't take a copy within 8 ms loses it.
- A delay that both paths keep up becomes normal after one to two minutes.
- A sender whose date steps forward by 10 ms or more, as when its machine wakes, begins a new run.
- Numbers are counted in order, so one whose first copy was slow holds up those after it.
- A number's waiting period is fixed when its first copy arrives. A stamp that leaps ahead is taken
  for a quicker route: it leaves those numbers alone, but any earlier number that's first heard
  afterward looks delayed by the leap. If the stamps then fall back, they're `stray` until they
  pass it, and lost after that, so restart such a sender.
- For one `--wait` after the collector begins watching, a number is also `unobserved` if one path
  has delivered nothing since, or if a quicker probe shows that it was due before then. A leap of
  `--wait` or more doesn't do that to a number that came on both paths.
- A copy that comes after the waiting period is `expired`, even if it's also a repeat.
- Bursts and incidents don't reach across a restart or unobserved numbers.
- Reports show what's on disk, which is about a second behind, and more while saving fails.
- Records cover a stream's whole life and are never removed. To start afresh, use a new name.
- There's room for 10,000 streams, and 100,000 runs of each. Probes for more are ignored.
- `--wait` is at most a minute. Changing it or `--timely` leaves earlier counts as they are.
- All senders share one key, and are trusted with every stream. Every reader sees every stream.
- The collector never replies over UDP. A datagram longer than any probe isn't even `rejected`.
