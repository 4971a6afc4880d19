# Notes

## Open questions
- **What is a probe late against?** The spec gives no clock. The two machines' clocks needn't agree,
  so a delay is measured against the quickest recent probe of the same run, on either path.
- **Is silence a loss?** A stopped sender and two dead paths look the same. A missing number counts
  only once a later number of the same run shows that it was sent. So an outage of both paths goes
  uncounted if the sender restarts during it.
- **Does "failed together" include being late?** The report shows that, but the verdict uses only loss.
- **How few losses are too few?** Fewer than ten separate incidents on either path.

## Rules that must always hold
1. Once its waiting period ends, each number is counted exactly once per path, as timely, late or lost.
2. A sender's restart never appears as a burst of loss.
3. A counter that wraps around is just the next number.
4. Too few losses give no verdict on independence.
5. A number that arrived on either path is never counted as lost on both.
6. The collector's own downtime is never blamed on the paths.
7. Nobody without the key changes a record, and nobody without a token reads one.
