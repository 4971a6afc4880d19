// Plans what a network does to each probe, and checks that the collector works that out again from
// the arrivals alone. The expected counts come straight from the plan.
import ./collector { Collector }
import ./paths { PerPath, Side }
import ./probe { Probe }
import ./record { Record }
import ./run { Periods }
import ./tally { FateCounts }

table Delay       | ms: Int {
  quickest        | 0
  barely_timely   | 100
  barely_late     | 101
  barely_in_time  | 299
  barely_too_late | 300
  much_too_late   | 900
}

// What happens to one number: the delay of each copy that comes out of each path.
data Plan { a: List<Delay>, b: List<Delay> }

type Start = zero | near_wrap | middle
data RunPlan { start: Start, later_numbers: List<Plan> }

const interval_ms = 70

// The first number arrives as quickly as any can, so that delays are measured exactly. Numbers
// after the last that arrives leave no trace.
fn RunPlan.numbers(self) -> List<Plan> {
  all = [Plan { a: [:quickest], b: [] }] + @later_numbers
  last = all.find_last_where(plan => plan.a.size + plan.b.size > 0) else panic("the first arrives")
  copy all[..last + 1]
}

fn Plan.copies(self, sides: [Side]) -> List<Int> {
  sides.flat_map(side => if side is :a {
    @a.map(delay => delay.ms)
  } else {
    @b.map(delay => delay.ms)
  })
}

// The delay of the first copy, if that's within the waiting period.
fn Plan.delay(self, sides: [Side]) -> Int? { @copies(sides).filter(ms => ms < 300).min() }

fn expected_fates(runs: [RunPlan], sides: [Side]) -> FateCounts {
  delays = runs.flat_map(run => run.numbers().map(plan => plan.delay(sides)))
  FateCounts {
    timely: delays.count(delay => delay is some(ms) and ms <= 100),
    late: delays.count(delay => delay is some(ms) and ms > 100),
    lost: delays.count(delay => delay is none),
  }
}

// Returns how many bursts there are, and the longest.
fn expected_bursts(runs: [RunPlan], sides: [Side]) -> (Int, Int) {
  var picture = ""
  for run in runs {
    for plan in run.numbers() {
      picture.add(if plan.delay(sides) is none { "x" } else { " " })
    }

    picture.add(" ")
  }

  lengths = picture.words().map(burst => burst.size)
  (lengths.size, lengths.max() else 0)
}

fn expected_reordered(run: RunPlan, side: Side) -> Int {
  var times = List<Int>()
  for nth, plan in run.numbers() {
    if plan.delay([side]) is some(ms) { times.push(nth * interval_ms + ms) }
  }

  List.filled_by(times.size, at => times[at + 1..].any(later => later < times[at])).count(it => it)
}

// The runs follow one another with no pause, so their probes are mixed on arrival.
fn arrivals(runs: [RunPlan]) -> List<(Int, Probe)> {
  var all = List<(Int, Probe)>(), clock_ms = 0
  for id, run in runs {
    first = match run.start {
      :zero => 0
      :near_wrap => -3
      :middle => (1 << 31) - 2
    }

    for nth, plan in run.numbers() {
      for side in Side.all {
        counter = u32.wrap(first + nth)
        probe = Probe { stream: "s", side, run: u64(id), counter, sent: nth * interval_ms * 1ms }
        for ms in plan.copies([side]) { all.push((clock_ms + ms, probe)) }
      }

      clock_ms += interval_ms
    }
  }

  all.sorted_by(((ms, _)) => ms)
}

fn collect(all: [(Int, Probe)]) -> Record {
  start = Clock.monotonic()
  var collector = Collector(Periods { timely: 100ms, wait: 300ms }, start - 300ms)
  var coming = Deque.of(all), record = Record()
  end_ms = (coming.last()?.0 else 0) + 400
  for ms in -300..=end_ms {
    while coming.first() is some((at, probe)) and at == ms {
      collector.receive(probe, start + ms * 1ms, Moment.epoch() + ms * 1ms)
      coming.pop_front()
    }

    if ms % 100 == 0 {
      collector.tick(start + ms * 1ms, Moment.epoch(), 0, start + ms * 1ms)
      for change in collector.take_changes() { record = change.record }
    }
  }

  record
}

test "the collector recovers what the network did" (runs: List<RunPlan>) {
  record = collect(arrivals(runs))
  expect record.runs == runs.size and record.unobserved == 0
  expect record.tally.a == expected_fates(runs, [:a])
  expect record.tally.b == expected_fates(runs, [:b])
  expect record.tally.either == expected_fates(runs, Side.all)
  expect (record.joint_bursts.total(), record.joint_bursts.longest)
    == expected_bursts(runs, Side.all)
  for side in Side.all {
    bursts = record.bursts.on(side)
    expect (bursts.total(), bursts.longest) == expected_bursts(runs, [side])

    oddities = record.oddities.on(side)
    expect oddities.reordered == runs.sum(run => expected_reordered(run, side))

    plans = runs.flat_map(run => run.numbers())
    expect oddities.expired == plans.sum(plan => plan.copies([side]).count(ms => ms >= 300))
    expect oddities.repeated
      == plans.sum(plan => max(plan.copies([side]).count(ms => ms < 300) - 1, 0))
    expect oddities.stray == 0
  }
}

// Someone without the key sends a copy again, this long after it reached the collector.
data Replay { nth: u8, after_ms: u8, is_much_later: Bool }

test "replays change nothing but the counts of spare copies" (
  runs: List<RunPlan>,
  replays: List<Replay>,
) {
  genuine = arrivals(runs)
  if genuine.is_empty() { return }
  replayed = replays.map(replay => {
    (ms, probe) = genuine[Int(replay.nth) % genuine.size]
    (ms + replay.after_ms + if replay.is_much_later { 1000 } else { 0 }, probe)
  })

  honest = collect(genuine)
  var attacked = collect((genuine + replayed).sorted_by(((ms, _)) => ms))
  for side in Side.all {
    (before, after) = (honest.oddities.on(side), attacked.oddities.on(side))
    expect after.reordered == before.reordered and after.stray == 0
    expect after.repeated + after.expired
      == before.repeated + before.expired + replayed.count(((_, probe)) => probe.side == side)
  }

  attacked.oddities = honest.oddities
  expect attacked == honest
}

// ## What the collector misses

table Pace | ms: Int {
  steady   | 70
  sparse   | 1000
}

type Lag = u16 where it < 300
type Numbers = u8 where 1 <= it <= 8

// The collector is deaf for a time, because it has yet to start or because its socket overflows.
data Deafness { is_start: Bool, from_ms: u8, for_ms: u8 }

test "paths that lose nothing are blamed for nothing, whatever the collector misses" (
  lags: PerPath<Lag>,
  pace: Pace,
  numbers: Numbers,
  deafness: Deafness,
) {
  var all = List<(Int, Probe)>()
  for nth in 0..numbers {
    for side in Side.all {
      sent_ms = Int(nth) * pace.ms
      probe = Probe { stream: "s", side, run: 1, counter: u32(nth), sent: sent_ms * 1ms }
      all.push((sent_ms + lags.on(side), probe))
    }
  }

  start = Clock.monotonic()
  periods = Periods { timely: 100ms, wait: 300ms }
  hears_from_ms = Int(deafness.from_ms) + deafness.for_ms
  first_ms = if deafness.is_start { hears_from_ms } else { -1000 }
  var collector = Collector(periods, start + first_ms * 1ms), dropped = 0
  var coming = Deque.of(all.filter(((ms, _)) => ms >= first_ms).sorted_by(((ms, _)) => ms))
  for ms in first_ms..Int(numbers) * pace.ms + 1000 {
    // A tick is told of the drops before it, as in src/intake.stet.
    now = start + ms * 1ms
    if ms % 50 == 0 { collector.tick(now, Moment.epoch(), dropped, now) }
    while coming.first() is some((at, probe)) and at == ms {
      if deafness.from_ms <= ms < hears_from_ms {
        dropped += 1
      } else {
        collector.receive(probe, now, Moment.epoch())
      }

      coming.pop_front()
    }
  }

  for change in collector.take_changes() {
    expect change.record.tally.a.lost == 0 and change.record.tally.b.lost == 0
  }
}
