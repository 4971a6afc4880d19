// Says when a probe was due, though the sender's clock and the collector's don't agree.
//
// Taking a probe's stamp from its arrival time gives the time at which its run began, plus that
// probe's time in transit. The earliest such time comes from the quickest probe, and every other is
// measured against it. Only the last minute or two count, so that a drifting clock or a lasting
// change of route doesn't make probes late forever.
must not panic

pub const period = 1m

pub type Baseline {
  period_began: MonotonicTime = MonotonicTime.distant_past(),
  this_period: MonotonicTime = MonotonicTime.distant_future(),
  last_period: MonotonicTime = MonotonicTime.distant_future(),
}

pub fn Baseline.new() -> Baseline { Baseline {} }

pub fn Baseline.observe(edit self, sent: Duration, now: MonotonicTime) {
  // A probe is never due after it arrives, and one that's on its own is due just then.
  spec is_on_the_clock = 0s <= sent <= now - MonotonicTime.distant_past()
  claim if is_on_the_clock { @due(sent) <= now }
  claim if is_on_the_clock and old self == Baseline() { @due(sent) == now }

  // In a period, it's due at the speed of the quickest probe, which is this or an earlier one.
  claim if is_on_the_clock and now - old @period_began < period {
    @due(sent) == min((old self).due(sent), now)
  }

  age = now - @period_began
  if age < period {
    @this_period = min(@this_period, now - sent)
    return
  }

  @last_period = if age < period * 2 { @this_period } else { MonotonicTime.distant_future() }
  @this_period = now - sent
  @period_began = now
}

// When a probe with this stamp would arrive, if it were as quick as the quickest.
pub fn Baseline.due(self, sent: Duration) -> MonotonicTime {
  min(@this_period, @last_period) + sent
}
