// Says when a probe was due, though the sender's clock and the collector's don't agree.
//
// Taking a probe's stamp from its arrival time gives the time at which its run began, plus that
// probe's time in transit. The earliest such time comes from the quickest probe, and every other is
// measured against it. Only the last minute or two count, so that a drifting clock or a lasting
// change of route doesn't make probes late forever. Silence says nothing about the route, so it's
// no part of those minutes, and only excuses the drift that it may hide.
must not panic

pub const period = 1m

// Any longer without a new number is a silence. Clocks drift by only 10 ms in this time.
const longest_lull = 10s

// How far two clocks may drift apart in this time.
fn drift(time: Duration) -> Duration { time / 1000 }

pub type Baseline {
  last_heard: MonotonicTime = MonotonicTime.distant_past(),
  period_began: MonotonicTime = MonotonicTime.distant_past(),
  this_period: MonotonicTime = MonotonicTime.distant_future(),
  last_period: MonotonicTime = MonotonicTime.distant_future(),
}

pub fn Baseline.new() -> Baseline { Baseline {} }

// Takes a number's first copy. `pause` is how long the sender is known to have sent nothing before
// it. That time always counts, or a sender with a long interval would never get a new baseline.
pub fn Baseline.observe(edit self, sent: Duration, now: MonotonicTime, pause: Duration) {
  // A probe is never due after it arrives, and one that's on its own is due just then.
  spec is_on_the_clock = 0s <= sent <= now - MonotonicTime.distant_past()
  claim if is_on_the_clock { @due(sent) <= now }
  claim if is_on_the_clock and old self == Baseline() { @due(sent) == now }

  // In a period, it's due at the speed of the quickest probe, which is this or an earlier one.
  claim if is_on_the_clock and now - old @period_began < period and now - old @last_heard <= 10s {
    @due(sent) == min((old self).due(sent), now)
  }

  unheard_for = now - @last_heard
  @last_heard = now
  if unheard_for > longest_lull {
    @period_began += max(unheard_for - pause, 0s)
    @this_period += drift(unheard_for)
    @last_period += drift(unheard_for)
  }

  if now - @period_began < period {
    @this_period = min(@this_period, now - sent)
    return
  }

  @last_period = @this_period
  @this_period = now - sent
  @period_began = now
}

// When a probe with this stamp would arrive, if it were as quick as the quickest.
pub fn Baseline.due(self, sent: Duration) -> MonotonicTime {
  min(@this_period, @last_period) + sent
}
