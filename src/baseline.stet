// Says when a probe was due, though the sender's clock and the collector's don't agree.
//
// Taking a probe's stamp from its arrival time gives the time at which its run began, plus that
// probe's time in transit. The earliest such time comes from the quickest probe, and every other is
// measured against it. Only the last minute or two count, so that a drifting clock or a lasting
// change of route doesn't make probes late forever. Silence says nothing about the route, so it's
// no part of those minutes, and only excuses the drift that it may hide.
must not panic

pub const period = 1m

// Any longer without a new number is a silence. Clocks drift by only 10 ms in this time.
const longest_lull = 10s

// How far two clocks may drift apart in this time.
fn drift(time: Duration) -> Duration { time / 1000 }

// When the run began, going by the quickest probe of each period.
data Quickest {
  this_period: MonotonicTime = MonotonicTime.distant_future(),
  last_period: MonotonicTime = MonotonicTime.distant_future(),
}

fn Quickest.add(edit self, began: MonotonicTime, is_new_period: Bool) {
  if is_new_period {
    self = Quickest { this_period: began, last_period: @this_period }
  } else {
    @this_period = min(@this_period, began)
  }
}

fn Quickest.began(self) -> MonotonicTime { min(@this_period, @last_period) }

pub type Baseline {
  last_heard: MonotonicTime = MonotonicTime.distant_past(),
  period_began: MonotonicTime = MonotonicTime.distant_past(),
  for_delays: Quickest = Quickest {},

  // A path is blamed if its delays are measured from too early a time, but also if the collector's
  // misses are set against too late a one. So this excuses no drift, and reaches back past a
  // restart.
  for_misses: Quickest = Quickest {},
  pub readonly began: Moment?,  // `for_misses` as a date, since only that outlasts a restart
}

pub fn Baseline.new(began: Moment? = none) -> Baseline { Baseline { began } }

// Takes a number's first copy. `pause` is how long the sender is known to have sent nothing before
// it. That time always counts, or a sender with a long interval would never get a new baseline.
pub fn Baseline.observe(
  edit self,
  sent: Duration,
  now: MonotonicTime,
  date: Moment,
  pause: Duration,
) {
  // A probe is never due after it arrives, and one that's on its own is due just then.
  spec is_on_the_clock = 0s <= sent <= now - MonotonicTime.distant_past()
  claim if is_on_the_clock { @due(sent) <= now }
  claim if is_on_the_clock and old self == Baseline() { @due(sent) == now }

  // In a period, it's due at the speed of the quickest probe, which is this or an earlier one.
  claim if is_on_the_clock and now - old @period_began < period and now - old @last_heard <= 10s {
    @due(sent) == min((old self).due(sent), now)
  }

  if @last_heard == MonotonicTime.distant_past() and @began is some(saved) {
    @for_misses.this_period = now - (date - saved)
  }

  unheard_for = now - @last_heard
  @last_heard = now
  if unheard_for > longest_lull {
    @period_began += max(unheard_for - pause, 0s)
    @for_delays.this_period += drift(unheard_for)
    @for_delays.last_period += drift(unheard_for)
  }

  is_new_period = now - @period_began >= period
  if is_new_period { @period_began = now }
  @for_delays.add(now - sent, is_new_period)
  @for_misses.add(now - sent, is_new_period)
  @began = date - (now - @for_misses.began())
}

// When a probe with this stamp would arrive, if it were as quick as the quickest.
pub fn Baseline.due(self, sent: Duration) -> MonotonicTime { @for_delays.began() + sent }

// The same, for judging whether the collector may have missed it.
pub fn Baseline.earliest(self, sent: Duration) -> MonotonicTime { @for_misses.began() + sent }
