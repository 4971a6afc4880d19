// Plans what a network does to each probe, and checks that the collector works that out again from
// the arrivals alone. The expected counts come straight from the plan.
import ./clocks { Instant }
import ./collector { Collector, StreamChange }
import ./outage { Kind, Latest }
import ./paths { PerPath, Side }
import ./probe { Probe }
import ./record { Record }
import ./run { Deadlines }
import ./tally { FateCounts }

// ## Feeding a collector

const deadlines = Deadlines { timely: 100ms, wait: 300ms }

// Times are in milliseconds since these.
const zero_time = MonotonicTime.distant_past() + 1000h
const zero_date = Moment.epoch() + 1000h

// The collector hears nothing meanwhile, because it's down or because its socket overflows.
data DeafSpell { from_ms: Int, until_ms: Int, is_down: Bool }

data Schedule {
  start_ms: Int,
  end_ms: Int,
  tick_every_ms: Int = 100,
  save_every_ms: Int = 100,
  deaf: List<DeafSpell> = [],
}

// What the collector has saved.
data Collected { record: Record, outages: Latest }

// Runs a collector on this schedule, and gives it each probe at its time.
fn feed(all: [(Int, Probe)], schedule: Schedule) -> Collected {
  var coming = Deque.of(all.filter(((ms, _)) => ms >= schedule.start_ms).sorted_by(((ms, _)) => ms))
  var collector = Collector(deadlines, zero_time + schedule.start_ms * 1ms), dropped = 0
  var saved: StreamChange? = none, outages = Latest()
  for ms in schedule.start_ms..=schedule.end_ms {
    if ms % schedule.tick_every_ms != 0 { continue }

    // A tick is told of the drops before it, as in src/intake.stet.
    while coming.first() is some((at, probe)) and at < ms {
      if schedule.deaf.any(spell => spell.from_ms <= at < spell.until_ms) {
        dropped += 1
      } else {
        arrived = Instant { steady: zero_time + at * 1ms, date: zero_date + at * 1ms }
        collector.receive(probe, arrived, arrived.date)
      }

      coming.pop_front()
    }

    now = zero_time + ms * 1ms
    if schedule.deaf.any(spell => spell.is_down and spell.from_ms <= ms <= spell.until_ms) {
      collector = Collector(deadlines, now)
      dropped = 0
      collector.restore(saved else panic("the run was saved before the collector went down"))
      continue
    }

    collector.tick(now, zero_date + ms * 1ms, dropped, now)
    if ms % schedule.save_every_ms == 0 and collector.take_changes() is [change] {
      outages.put_all(change.outages)
      saved = change
    }
  }

  Collected { record: saved?.record else Record(), outages }
}

// ## Fates, bursts and spare copies

table Delay       | ms: Int {
  quickest        | 0
  barely_timely   | 100
  barely_late     | 101
  barely_in_time  | 299
  barely_too_late | 300
  much_too_late   | 900
}

// What happens to one number: the delay of each copy that comes out of each path.
data Plan { a: List<Delay>, b: List<Delay> }

type Start = zero | near_wrap | middle
data RunPlan { start: Start, later_numbers: List<Plan> }

const interval_ms = 70

// The first number arrives as quickly as any can, so that delays are measured exactly. Numbers
// after the last that arrives leave no trace.
fn RunPlan.numbers(self) -> List<Plan> {
  all = [Plan { a: [:quickest], b: [] }] + @later_numbers
  last = all.find_last_where(plan => plan.a.size + plan.b.size > 0) else panic("the first arrives")
  copy all[..last + 1]
}

fn Plan.copies(self, sides: [Side]) -> List<Int> {
  sides.flat_map(side => if side is :a {
    @a.map(delay => delay.ms)
  } else {
    @b.map(delay => delay.ms)
  })
}

// The delay of the first copy, if that's within the waiting period.
fn Plan.delay(self, sides: [Side]) -> Int? { @copies(sides).filter(ms => ms < 300).min() }

fn expected_fates(runs: [RunPlan], sides: [Side]) -> FateCounts {
  delays = runs.flat_map(run => run.numbers().map(plan => plan.delay(sides)))
  FateCounts {
    timely: delays.count(delay => delay is some(ms) and ms <= 100),
    late: delays.count(delay => delay is some(ms) and ms > 100),
    lost: delays.count(delay => delay is none),
  }
}

// Returns how many bursts there are, and the longest.
fn expected_bursts(runs: [RunPlan], sides: [Side]) -> (Int, Int) {
  var picture = ""
  for run in runs {
    for plan in run.numbers() {
      picture.add(if plan.delay(sides) is none { "x" } else { " " })
    }

    picture.add(" ")
  }

  lengths = picture.words().map(burst => burst.size)
  (lengths.size, lengths.max() else 0)
}

fn expected_reordered(run: RunPlan, side: Side) -> Int {
  var times = List<Int>()
  for nth, plan in run.numbers() {
    if plan.delay([side]) is some(ms) { times.push(nth * interval_ms + ms) }
  }

  List.filled_by(times.size, at => times[at + 1..].any(later => later < times[at])).count(it => it)
}

// The runs follow one another with no pause, so their probes are mixed on arrival.
fn arrivals(runs: [RunPlan]) -> List<(Int, Probe)> {
  var all = List<(Int, Probe)>(), clock_ms = 0
  for id, run in runs {
    first = match run.start {
      :zero => 0
      :near_wrap => -3
      :middle => (1 << 31) - 2
    }

    for nth, plan in run.numbers() {
      for side in Side.all {
        counter = u32.wrap(first + nth)
        probe = Probe { stream: "s", side, run: u64(id), counter, sent: nth * interval_ms * 1ms }
        for ms in plan.copies([side]) { all.push((clock_ms + ms, probe)) }
      }

      clock_ms += interval_ms
    }
  }

  all
}

// The collector has been up for a whole waiting period, and misses nothing.
fn collect(all: [(Int, Probe)]) -> Collected {
  last_ms = all.map(((ms, _)) => ms).max() else 0
  feed(all, Schedule { start_ms: -300, end_ms: last_ms + 400 })
}

test "the collector recovers what the network did" (runs: List<RunPlan>) {
  record = collect(arrivals(runs)).record
  expect record.runs == runs.size and record.unobserved == 0
  expect record.tally.a == expected_fates(runs, [:a])
  expect record.tally.b == expected_fates(runs, [:b])
  expect record.tally.either == expected_fates(runs, Side.all)
  expect (record.joint_bursts.total(), record.joint_bursts.longest)
    == expected_bursts(runs, Side.all)
  for side in Side.all {
    bursts = record.bursts.on(side)
    expect (bursts.total(), bursts.longest) == expected_bursts(runs, [side])

    oddities = record.oddities.on(side)
    expect oddities.reordered == runs.sum(run => expected_reordered(run, side))

    plans = runs.flat_map(run => run.numbers())
    expect oddities.expired == plans.sum(plan => plan.copies([side]).count(ms => ms >= 300))
    expect oddities.repeated
      == plans.sum(plan => max(plan.copies([side]).count(ms => ms < 300) - 1, 0))
    expect oddities.stray == 0
  }
}

// Someone without the key sends a copy again, this long after it reached the collector.
data Replay { nth: u8, after_ms: u8, is_much_later: Bool }

test "replays change nothing but the counts of spare copies" (
  runs: List<RunPlan>,
  replays: List<Replay>,
) {
  genuine = arrivals(runs)
  if genuine.is_empty() { return }
  replayed = replays.map(replay => {
    (ms, probe) = genuine[Int(replay.nth) % genuine.size]
    (ms + replay.after_ms + if replay.is_much_later { 1000 } else { 0 }, probe)
  })

  honest = collect(genuine)
  var attacked = collect(genuine + replayed)
  for side in Side.all {
    (before, after) = (honest.record.oddities.on(side), attacked.record.oddities.on(side))
    expect after.reordered == before.reordered and after.stray == 0
    expect after.repeated + after.expired
      == before.repeated + before.expired + replayed.count(((_, probe)) => probe.side == side)
  }

  attacked.record.oddities = honest.record.oddities
  expect attacked == honest
}

// ## Outages

// Numbers in a row that the network treats alike, so that long bursts are common.
type Repeats = u8 where 1 <= it <= 11
data Stretch { a: Delay?, b: Delay?, repeats: Repeats }
type Stretches = List<Stretch> where it.size <= 8

fn plans_for(stretches: Stretches) -> List<Plan> {
  stretches.flat_map(stretch => {
    plan = Plan { a: [stretch.a].filter_map(it => it), b: [stretch.b].filter_map(it => it) }
    List.filled(Int(stretch.repeats), plan)
  })
}

// Each is its `from` and `to` in milliseconds, its length and whether it has recovered.
fn expected_outages(runs: [RunPlan], kind: Kind) -> List<(Int, Int, Int, Bool)> {
  sides: List<Side> = match kind {
    :a => [:a]
    :b => [:b]
    :both | :blip => [:a, :b]
  }

  var all = List<(Int, Int, Int, Bool)>(), began_ms = 0
  for run in runs {
    is_lost = run.numbers().map(plan => plan.delay(sides) is none)
    for first in 0..is_lost.size {
      if not is_lost[first] or (first > 0 and is_lost[first - 1]) { continue }
      lost = is_lost[first..].find(false) else (is_lost.size - first)
      has_recovered = first + lost < is_lost.size
      from = max(first - 1, 0)
      to = if has_recovered { first + lost } else { first + lost - 1 }
      if (lost < 10) == (kind is :blip) and (has_recovered or kind is not :blip) {
        all.push((began_ms + from * interval_ms, began_ms + to * interval_ms, lost, has_recovered))
      }
    }

    began_ms += is_lost.size * interval_ms
  }

  all
}

// A blip that a run ends in is still open, and is left to src/state.tests.
test "the collector finds each outage that the network caused, with its dates" (
  plans: [(Start, Stretches); 2],
) {
  runs = plans.map(((start, stretches)) => RunPlan { start, later_numbers: plans_for(stretches) })
  outages = collect(arrivals(runs)).outages
  for kind in Kind.all {
    found = outages.of(kind).map(it => {
      (
        (it.start.from - zero_date) / 1ms,
        (it.extent.to - zero_date) / 1ms,
        Int(it.extent.lost),
        it.extent.has_recovered,
      )
    })

    expect found == expected_outages(runs, kind)
  }
}

// ## What the collector misses

table Pace | ms: Int {
  steady   | 70
  sparse   | 1000
}

type Lag = u16 where it < 300
type Numbers = u8 where 1 <= it <= 8

// The collector is deaf for a time, because it has yet to start or because its socket overflows.
data Deafness { is_start: Bool, from_ms: u8, for_ms: u8 }

test "paths that lose nothing are blamed for nothing, whatever the collector misses" (
  lags: PerPath<Lag>,
  pace: Pace,
  numbers: Numbers,
  deafness: Deafness,
) {
  var all = List<(Int, Probe)>()
  for nth in 0..numbers {
    for side in Side.all {
      sent_ms = Int(nth) * pace.ms
      probe = Probe { stream: "s", side, run: 1, counter: u32(nth), sent: sent_ms * 1ms }
      all.push((sent_ms + lags.on(side), probe))
    }
  }

  hears_from_ms = Int(deafness.from_ms) + deafness.for_ms
  collected = feed(all, Schedule {
    start_ms: if deafness.is_start { hears_from_ms } else { -1000 },
    end_ms: Int(numbers) * pace.ms + 1000,
    tick_every_ms: 50,
    deaf: [DeafSpell { from_ms: deafness.from_ms, until_ms: hears_from_ms, is_down: false }],
  })

  expect collected.record.tally.a.lost == 0 and collected.record.tally.b.lost == 0
}

table Span | ms: Int {
  brief    | 100
  moderate | 1500
  long     | 130_000
}

// The collector is deaf for a time, and then hears again. The sound path has a lag for each part.
data Miss { is_restart: Bool, deaf_for: Span, deaf_lag: Lag, is_back_briefly: Bool, later_lag: Lag }

table Route   | ms: Int {
  direct      | 0
  slow        | 250
  beyond_wait | 450
  far_beyond  | 5000
}

// The sound path delivers every copy, in order. The other may be slower than the waiting period.
test "a run that's been heard blames no miss on a sound path, however its delay changes" (
  sound: Side,
  first_lag: Lag,
  other: Route,
  pace: Pace,
  misses: [Miss; 2],
  sends_on: Bool,
) {
  var lags: List<(Int, Lag)> = [(0, first_lag)], deaf = List<DeafSpell>(), end_ms = 1100
  for miss in misses {
    back_ms = end_ms + miss.deaf_for.ms
    lags += [(end_ms, miss.deaf_lag), (back_ms, miss.later_lag)]
    deaf.push(DeafSpell { from_ms: end_ms, until_ms: back_ms, is_down: miss.is_restart })
    end_ms = back_ms + if miss.is_back_briefly { 600 } else { 3000 }
  }

  var all = List<(Int, Probe)>(), arrival_ms = 0
  for nth in 0..(if sends_on { end_ms } else { deaf[1].until_ms }) / pace.ms {
    sent_ms = nth * pace.ms
    (_, lag) = lags.last_where(((from, _)) => from <= sent_ms) else panic("the first is from 0")
    arrival_ms = max(arrival_ms, sent_ms + lag)
    for side in Side.all {
      probe = Probe { stream: "s", side, run: 1, counter: u32(nth), sent: sent_ms * 1ms }
      all.push((if side == sound { arrival_ms } else { sent_ms + other.ms }, probe))
    }
  }

  record =
    feed(all, Schedule { start_ms: 0, end_ms: end_ms + 7000, save_every_ms: 500, deaf }).record
  expect record.runs == 1
  expect (if sound is :a { record.tally.a } else { record.tally.b }).lost == 0
}
