import ./paths { Side }
import ./record { Oddities }
import ./tally { FateCounts }

const start = MonotonicTime.distant_past() + 1000h
const deadlines = Deadlines { timely: 100ms, wait: 2s }

// A run that sends a number every 10 ms, and the record that it's counted in.
type Bench { first: u32, run: Run, record: Record = Record(), outages: Latest = Latest() }

fn nth_probe(first: u32, side: Side, nth: Size) -> Probe {
  Probe { stream: "s", side, run: 1, counter: first +% u32.wrap(nth), sent: nth * 10ms }
}

fn Bench.new(first: u32 = 0) -> Bench {
  Bench { first, run: Run.beginning_with(nth_probe(first, :a, 0)) }
}

fn Bench.receive_at(edit self, time: Duration, probe: Probe) {
  arrived = Instant { steady: start + time, date: Moment.epoch() + time }
  _ = @run.receive(edit @record, probe, arrived, deadlines)
}

fn Bench.arrive(edit self, side: Side, nth: Size, delay: Duration = 0s) {
  probe = nth_probe(@first, side, nth)
  @receive_at(probe.sent + delay, probe)
}

// By default, the collector was watching for a whole waiting period before the run began.
fn Bench.settle(edit self, now: Duration = 1000h, watching_since: Duration = -2s) {
  @run.settle(edit @record, edit @outages, start + now, deadlines.wait, start + watching_since)
}

test "a copy is timely through 100 ms, late until 2 s, and lost from then on" {
  var bench = Bench()
  for nth in 0..4 { bench.arrive(:a, nth) }
  for nth, delay in [100ms, 100ms + 1us, 2s - 1us, 2s] { bench.arrive(:b, nth, delay) }
  bench.settle()
  expect bench.record.tally.b == FateCounts { timely: 1, late: 2, lost: 1 }
  expect bench.record.oddities.b == Oddities { expired: 1 }
}

test "a number is counted when its waiting period ends, and only then" {
  var bench = Bench()
  bench.arrive(:a, 0)
  bench.settle(2s - 1us)
  expect bench.record.tally.numbers == 0
  bench.settle(2s)
  expect bench.record.tally.numbers == 1

  bench.arrive(:b, 0, 3s)
  bench.settle()
  expect bench.record.tally.b == FateCounts { lost: 1 }
}

test "a delay that both paths share is seen" {
  var bench = Bench()
  for side in Side.all { bench.arrive(side, 0) }
  for side in Side.all { bench.arrive(side, 1, 1s) }
  for side in Side.all { bench.arrive(side, 2, 5s) }
  bench.settle()
  expect bench.record.tally.either == FateCounts { timely: 1, late: 1, lost: 1 }
}

test "a number is dated by when it was due, however late its copies come" {
  var bench = Bench()
  bench.arrive(:a, 0)
  bench.arrive(:a, 1, 1s)
  bench.arrive(:b, 1, 1500ms)
  expect bench.run.window.find(1)?.timing.due_date == Moment.epoch() + 10ms
}

test "loss, reordering and repeats are told apart, wherever the counter wraps" {
  var bench = Bench(u32.wrap(-each(0..8)))
  for nth in [1, 0, 2, 2, 6, 4, 4] { bench.arrive(:a, nth, (6 - nth) * 10ms) }
  bench.settle()
  expect bench.record.tally.a == FateCounts { timely: 5, lost: 2 }
  expect bench.record.oddities.a == Oddities { reordered: 2, repeated: 2 }
}

test "a slower path isn't reordered by the faster one" {
  var bench = Bench()
  for nth in 0..3 { bench.arrive(:a, nth) }
  for nth in 0..3 { bench.arrive(:b, nth, 50ms) }
  expect bench.record.oddities.b == Oddities {}
}

test "the longest outage that the counter can span is counted in full" {
  var bench = Bench()
  for nth in [0, (1 << 31) - 1] { bench.arrive(:a, nth) }
  bench.settle(10_000h)
  expect bench.record.tally.either == FateCounts { timely: 2, lost: (1 << 31) - 2 }
}

test "a replay from an earlier lap of the counter opens no gap" {
  var bench = Bench()
  for nth in [0, 2_000_000_000, 3_000_000_000] { bench.arrive(:a, nth) }
  bench.settle(10_000h)
  bench.arrive(:a, 0, 10_000h)
  bench.settle(20_000h)
  expect bench.record.tally.numbers == 3_000_000_001
  expect bench.record.oddities.a == Oddities { stray: 1 }
}

test "copies that passed just before the collector started aren't losses" {
  var bench = Bench()
  for nth in 0..5 {
    bench.arrive(:b, nth, 50ms)
    bench.arrive(:a, nth + 5)
  }

  bench.settle(watching_since: 50ms)
  expect bench.record.tally.a == FateCounts { timely: 5 } and bench.record.unobserved == 5
}

test "a path that's dead from the collector's start is blamed after one waiting period" {
  var bench = Bench()
  for nth in 0..300 { bench.arrive(:a, nth) }
  bench.settle(watching_since: 0s)
  expect bench.record.unobserved == 200 and bench.record.tally.b == FateCounts { lost: 100 }
}

// Sends A's copy of a number, with a stamp that's ahead of the time at which it arrives.
fn Bench.leap(edit self, nth: Size, leap: Duration) {
  probe = nth_probe(@first, :a, nth)
  @receive_at(probe.sent, Probe { ..probe, sent: probe.sent + leap })
}

test "a stamp that leaps ahead leaves earlier numbers their fates and their waiting periods" {
  leap = each(2s, 30s, 1_000_000s, 300_000_000h)
  var bench = Bench()
  for nth in 0..50 { bench.arrive(:a, nth) }
  bench.leap(50, leap)
  bench.settle(500ms, watching_since: 0s)
  for nth in 0..50 { bench.arrive(:b, nth, 500ms) }
  bench.settle(watching_since: 0s)
  expect bench.record.tally.a == FateCounts { timely: 51 } and bench.record.unobserved == 0
  expect bench.record.tally.b == FateCounts { late: 50, lost: 1 }
}

test "a stamp that leaps ahead hides no loss from a collector that has been watching" {
  var bench = Bench()
  for nth in [0, 3] { bench.arrive(:a, nth) }
  bench.leap(6, each(1s, 30s, 1_000_000s))
  bench.settle()
  expect bench.record.tally.either == FateCounts { timely: 3, lost: 4 }
  expect bench.record.unobserved == 0
}

test "a slow copy that's the first thing a new collector hears isn't the other path's loss" {
  slowness = each(50, 500)
  var bench = Bench()
  for nth in 0..slowness {
    bench.arrive(:b, nth, slowness * 10ms)
    bench.arrive(:a, nth + slowness)
    bench.settle((slowness + nth) * 10ms, watching_since: slowness * 10ms)
  }

  bench.settle(watching_since: slowness * 10ms)
  expect bench.record.tally.a == FateCounts { timely: slowness }
  expect bench.record.unobserved == slowness
}

test "a run that an older release saved resumes without knowing its first number" {
  (last_closed, unobserved) = each((Number.of(4), 5), (Number.of(9), 0), (none, 1))
  var record = Record(), outages = Latest()
  saved = Progress { newest: Stamp { number: 9, sent: 0s }, last_closed }
  run = Run.resume(edit record, edit outages, saved)
  expect record.unobserved == unobserved and run.progress().last_closed == 9
}

test "one copy within the waiting period keeps a number from being lost on both, and no later one does" {
  side = each(Side.all)
  (delay, lost) = each((2s - 1us, 0), (2s, 1))
  var bench = Bench()
  bench.arrive(:a, 0)
  bench.arrive(side, 1, delay)
  for path in Side.all { bench.arrive(path, 1, 2s) }
  bench.settle()
  expect bench.record.tally.either == FateCounts { timely: 1, late: 1 - lost, lost }
}

test "a burst doesn't reach across unobserved numbers, and nor does the calm before an incident" {
  var bench = Bench()
  for nth in 0..10 { bench.arrive(:a, nth) }
  bench.settle()
  bench.arrive(:b, 220)
  for nth in 221..224 { bench.arrive(:a, nth) }
  bench.settle(watching_since: 150ms)
  expect bench.record.unobserved == 210
  expect bench.record.tally.a.lost == 1 and bench.record.onsets.a.incidents() == 0

  var lossy = Bench()
  lossy.arrive(:a, 0)
  lossy.settle()
  lossy.arrive(:a, 220)
  lossy.settle(watching_since: 150ms)
  expect lossy.record.bursts.b.total() == 2 and lossy.record.bursts.b.longest == 1
}

// ## Silence

table Span    | seconds: Size {
  no_time     | 0
  short       | 15
  near_minute | 59
  over_minute | 61
  long        | 130
}

// Nothing arrives for a time, and then one number a second does.
data Spell { silent_for: Span, heard_for: Span }

// Returns the delay that the run finds in a number's first copy.
fn Bench.measure(edit self, second: Size, delay: Duration) -> Duration {
  @arrive(:a, second * 100, delay)
  timing = @run.window.find(second * 100)?.timing else panic("the number is waiting")
  timing.heard - timing.due
}

test "a delay is normal once it's been heard for one to two minutes, and silence excuses only drift" (
  quick_for: Span,
  spells: [Spell; 4],
) {
  var bench = Bench(), second = quick_for.seconds
  for quick in 0..=second { _ = bench.measure(quick, 0s) }
  quick_until = second * 1s
  var last_arrival = quick_until, heard_for = 0s, silence = 0s
  for spell in spells {
    second += spell.silent_for.seconds
    for _ in 0..=spell.heard_for.seconds {
      second += 1
      gap = second * 1s + 3s - last_arrival
      if gap > 10s { silence += gap } else if last_arrival > quick_until { heard_for += gap }
      last_arrival += gap

      delay = bench.measure(second, 3s)
      if heard_for < 1m { expect 3s - silence / 1000 <= delay <= 3s }
      if heard_for >= 2m { expect delay == 0s }
    }
  }
}

test "a drift of a thousandth over a silence is no delay" {
  (quick_for, seconds) = (each(Span.all).seconds, each(15, 61, 130, 86_400))
  var bench = Bench()
  for quick in 0..=quick_for { _ = bench.measure(quick, 0s) }
  expect bench.measure(quick_for + seconds, seconds * each(1ms, -1ms)) == 0s
}

test "a delay still becomes normal for a sender with a long interval" {
  interval = each(5s, 30s, 1m, 5m)
  var bench = Bench()
  for nth in 0..30 {
    probe = Probe { ..nth_probe(0, :a, nth), sent: nth * interval }
    bench.receive_at(probe.sent + if nth == 0 { 0s } else { 3s }, probe)

    is_timely = bench.run.window.find(nth)?.fates.a == :timely
    slow_for = (nth - 1) * interval
    if 0s <= slow_for < 1m { expect not is_timely }
    if slow_for >= 2m { expect is_timely }
  }
}
