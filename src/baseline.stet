// Says when a probe was due, though the sender's clock and the collector's don't agree.
//
// Taking a probe's stamp from its arrival time gives its run's *origin*: when stamp 0 would have
// arrived at that probe's speed. The quickest probe gives the earliest origin, and every other
// is measured against it. Only the last minute or two count, so that a drifting clock or a lasting
// change of route doesn't make probes late forever.
must not panic

import ./clocks { Instant }

// A probe counts in the round that it comes in, and in the next.
pub const round_length = 1m

// Any longer without a new number is a silence. Clocks drift by only 10 ms in this time.
const longest_lull = 10s

// How far two clocks may drift apart in this time.
fn drift(time: Duration) -> Duration { time / 1000 }

// The origin by the quickest probe of each round. Any probe beats `distant_future`.
data Quickest {
  this_round: MonotonicTime = MonotonicTime.distant_future(),
  last_round: MonotonicTime = MonotonicTime.distant_future(),
}

fn Quickest.add(edit self, origin: MonotonicTime) { @this_round = min(@this_round, origin) }

fn Quickest.origin(self) -> MonotonicTime { min(@this_round, @last_round) }

pub type Baseline {
  last_heard: MonotonicTime? = none,  // none until the first probe since the collector started
  round_age: Duration = 0s,           // how much of this round had gone by then
  for_delays: Quickest = Quickest {},

  // A path is blamed if its delays are measured from too early a time, but also if the collector's
  // misses are set against too late a one. So this excuses no drift, and reaches back past a
  // restart.
  for_misses: Quickest = Quickest {},
  pub readonly began: Moment?,  // `for_misses` as a date, since only that outlasts a restart
}

pub fn Baseline.new(began: Moment? = none) -> Baseline { Baseline { began } }

// Takes a number's first copy. `sender_gap` is how long the sender is known to have sent nothing
// before it.
pub fn Baseline.observe(edit self, sent: Duration, arrived: Instant, sender_gap: Duration) {
  // A probe is never due after it arrives, and one that's on its own is due just then.
  spec is_on_the_clock = 0s <= sent <= arrived.steady - MonotonicTime.distant_past()
  claim if is_on_the_clock { @due(sent) <= arrived.steady }
  claim if is_on_the_clock and old self == Baseline() { @due(sent) == arrived.steady }

  // In a round, it's due at the speed of the quickest probe, which is this or an earlier one.
  spec is_in_round = old @last_heard is some(last)
    and arrived.steady - last <= 10s
    and old @round_age + (arrived.steady - last) < round_length
  claim if is_on_the_clock and is_in_round {
    @due(sent) == min((old self).due(sent), arrived.steady)
  }

  match @last_heard.map(last => arrived.steady - last) {
    none => @start(arrived, sender_gap)
    some(lull) if lull <= longest_lull => @round_age += lull
    some(silence) => @allow_for_silence(silence, sender_gap)
  }

  if @round_age >= round_length { @start_next_round() }

  @for_delays.add(arrived.steady - sent)
  @for_misses.add(arrived.steady - sent)
  @last_heard = arrived.steady
  @began = arrived.back_to(@for_misses.origin()).date
}

// A saved date is put back on the steady clock here, since it takes a reading of both clocks. Of
// the time before this probe, only the sender's own gap counts toward the round, as in a silence.
fn Baseline.start(edit self, now: Instant, sender_gap: Duration) {
  if @began is some(saved) { @for_misses.add(now.steady - (now.date - saved)) }
  @round_age = sender_gap
}

// Silence says nothing about the route, so it's no part of a round, and only excuses the drift that
// it may hide. The sender's own gap does count, or one with a long interval would never adapt.
fn Baseline.allow_for_silence(edit self, silence: Duration, sender_gap: Duration) {
  @round_age += min(silence, sender_gap)
  @for_delays.this_round += drift(silence)
  @for_delays.last_round += drift(silence)
}

fn Baseline.start_next_round(edit self) {
  @round_age = 0s
  @for_delays = Quickest { last_round: @for_delays.this_round }
  @for_misses = Quickest { last_round: @for_misses.this_round }
}

// When a probe with this stamp would arrive, if it were as quick as the quickest.
pub fn Baseline.due(self, sent: Duration) -> MonotonicTime { @for_delays.origin() + sent }

// The same, but going also by the probes before a restart, and excusing no drift. It's for judging
// whether the collector may have missed a copy.
pub fn Baseline.forecast(self, sent: Duration) -> MonotonicTime { @for_misses.origin() + sent }
