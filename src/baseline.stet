// Says when a probe was due, though the sender's clock and the collector's don't agree.
//
// Taking a probe's stamp from its arrival time gives its run's *origin*: when stamp 0 would have
// arrived at that probe's speed. The quickest probe gives the earliest origin, and every other
// is measured against it. Only the last minute or two count, so that a drifting clock or a lasting
// change of route doesn't make probes late forever.
must not panic

import ./clocks { Instant }

// A probe counts in the round that it comes in, and in the next.
pub const round_length = 1m

// Any longer without a new number is a silence. Clocks drift by only 10 ms in this time.
const longest_lull = 10s

// How far two clocks may drift apart in this time.
fn drift(time: Duration) -> Duration { time / 1000 }

// The origin by the quickest probe of each round. Any probe beats `distant_future`.
data Quickest {
  this_round: MonotonicTime = MonotonicTime.distant_future(),
  last_round: MonotonicTime = MonotonicTime.distant_future(),
}

fn Quickest.add(edit self, origin: MonotonicTime, is_new_round: Bool) {
  if is_new_round {
    self = Quickest { this_round: origin, last_round: @this_round }
  } else {
    @this_round = min(@this_round, origin)
  }
}

fn Quickest.origin(self) -> MonotonicTime { min(@this_round, @last_round) }

pub type Baseline {
  last_heard: MonotonicTime = MonotonicTime.distant_past(),
  round_started: MonotonicTime = MonotonicTime.distant_past(),
  for_delays: Quickest = Quickest {},

  // A path is blamed if its delays are measured from too early a time, but also if the collector's
  // misses are set against too late a one. So this excuses no drift, and reaches back past a
  // restart.
  for_misses: Quickest = Quickest {},
  pub readonly began: Moment?,  // `for_misses` as a date, since only that outlasts a restart
}

pub fn Baseline.new(began: Moment? = none) -> Baseline { Baseline { began } }

// Takes a number's first copy. `sender_gap` is how long the sender is known to have sent nothing
// before it. That time always counts, or a sender with a long interval would never get a new
// baseline.
pub fn Baseline.observe(edit self, sent: Duration, arrived: Instant, sender_gap: Duration) {
  // A probe is never due after it arrives, and one that's on its own is due just then.
  spec is_on_the_clock = 0s <= sent <= arrived.steady - MonotonicTime.distant_past()
  claim if is_on_the_clock { @due(sent) <= arrived.steady }
  claim if is_on_the_clock and old self == Baseline() { @due(sent) == arrived.steady }

  // In a round, it's due at the speed of the quickest probe, which is this or an earlier one.
  claim if is_on_the_clock
      and arrived.steady - old @round_started < round_length
      and arrived.steady - old @last_heard <= 10s {
    @due(sent) == min((old self).due(sent), arrived.steady)
  }

  if @last_heard == MonotonicTime.distant_past() and @began is some(saved) {
    @for_misses.this_round = arrived.steady - (arrived.date - saved)
  }

  unheard_for = arrived.steady - @last_heard
  @last_heard = arrived.steady
  if unheard_for > longest_lull {
    @round_started += max(unheard_for - sender_gap, 0s)
    @for_delays.this_round += drift(unheard_for)
    @for_delays.last_round += drift(unheard_for)
  }

  is_new_round = arrived.steady - @round_started >= round_length
  if is_new_round { @round_started = arrived.steady }
  @for_delays.add(arrived.steady - sent, is_new_round)
  @for_misses.add(arrived.steady - sent, is_new_round)
  @began = arrived.back_to(@for_misses.origin()).date
}

// When a probe with this stamp would arrive, if it were as quick as the quickest.
pub fn Baseline.due(self, sent: Duration) -> MonotonicTime { @for_delays.origin() + sent }

// The same, for judging whether the collector may have missed it.
pub fn Baseline.earliest(self, sent: Duration) -> MonotonicTime { @for_misses.origin() + sent }
