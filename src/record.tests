// Tries the verdict on made-up networks whose truth is known.
import random
import ./independence { Finding }
import ./report

// `losses` is called for each number in turn, and says whether A and B lost it.
fn record_for(numbers: Size, losses: fn(Int) -> (Bool, Bool)) -> Record {
  var record = Record(), streaks = Streaks {}
  for number in 0..numbers {
    (a, b) = losses(number)
    record.count(edit streaks, PerPath { a: fate_if_lost(a), b: fate_if_lost(b) }, 1)
  }

  record
}

fn finding_for(numbers: Size, losses: fn(Int) -> (Bool, Bool)) -> Finding? {
  record_for(numbers, losses).verdict()?.finding
}

fn Record.verdict_line(self) -> Text {
  line = report.stream_lines("pay", self).last() else panic("a report has lines")
  line.trim_prefix("independence ")
}

fn fate_if_lost(is_lost: Bool) -> Fate {
  if is_lost { :lost } else { :timely }
}

// A part of a network that goes down and comes back at random. Its times are averages, in numbers.
type Link { rng: random.Rng, up_for: Int, down_for: Int, is_down: Bool = false }

fn Link.new(seed: Int, up_for: Int, down_for: Int) -> Link {
  Link { rng: random.new(seed), up_for, down_for }
}

fn Link.drops_next(edit self) -> Bool {
  if @rng.below(if @is_down { @down_for } else { @up_for }) == 0 { @is_down = not @is_down }
  @is_down
}

test "the tenth incident on both paths brings the first verdict" {
  expect finding_for(0, _ => (false, false)) is none
  expect finding_for(999, n => (n % 100 == 99, n % 100 == 99)) is none
  expect finding_for(999, n => (n % 10 == 9, n % 100 == 99)) is none
  expect finding_for(1000, n => (n % 100 == 99, n % 100 == 99)) == :inconclusive
  expect finding_for(11_000, n => (n % 1100 == 1099, n % 1100 == 1099)) == :dependent
  expect finding_for(1000, n => (n % 100 == 49, n % 100 == 99)) == :independent
}

test "one long outage is one incident, even if it flaps" {
  expect finding_for(20_000, n => (100 < n < 9000, 100 < n < 9000)) is none
  expect finding_for(20_000, n => (n > 100 and n % 8 == 0, n > 100 and n % 8 == 0)) is none
}

test "a single long overlap among separate incidents is inconclusive" {
  finding = finding_for(100_000, n => {
    is_outage = 5000 < n < 6000
    (is_outage or n % 500 == 100, is_outage or n % 500 == 300)
  })

  expect finding == :inconclusive
}

test "one lossy spell that overlaps one outage of the other path is inconclusive" {
  finding = finding_for(100_000, n => {
    ((5000 < n < 6000 and n % 20 == 0) or n % 500 == 100, 5200 < n < 5700 or n % 500 == 300)
  })

  expect finding == :inconclusive
}

test "one spell in which both paths are lossy is inconclusive" {
  record = record_for(30_000, n => {
    is_lossy = 5000 <= n < 6000
    (n % 500 == 100 or (is_lossy and n % 20 == 0), n % 500 == 350 or (is_lossy and n % 30 == 0))
  })

  expect record.tally.either.lost == 16
  expect record.verdict_line().starts_with("verdict=inconclusive incidents_a=108 incidents_b=92 ")
}

test "a fault that never lets up is still found" {
  expect record_for(6000, n => (n % 20 == 10, n % 20 == 10)).verdict_line()
    == "verdict=dependent incidents_a=300 incidents_b=300 p=0.000000"
}

test "the 1,000 numbers after a coincidence play no part in p, and the next one does" {
  (last, p) = each((1050, "0.023810"), (1051, "0.002114"))
  record = record_for(1100, n => {
    is_lost = (n < 1000 and n % 100 == 50) or n == last
    (is_lost, is_lost)
  })

  expect record.verdict_line() == "verdict=inconclusive incidents_a=11 incidents_b=11 p={p}"
}

test "a shared fault isn't called independent because its incidents fall in a pause" {
  (numbers, lag, line) = each(
    (1000, 1, "verdict=inconclusive incidents_a=20 incidents_b=20 p=0.285714"),
    (3000, 1, "verdict=dependent incidents_a=60 incidents_b=60 p=0.000263"),
    (1000, 25, "verdict=independent incidents_a=20 incidents_b=20 p=1.000000"),
  )
  expect record_for(numbers, n => (n % 50 == 20, n % 50 == 20 + lag)).verdict_line() == line
}

test "the tenth incident of each path outside a pause brings `independent`" {
  (numbers, line) = each(
    (1900, "verdict=inconclusive incidents_a=19 incidents_b=19 p=0.693595"),
    (1950, "verdict=independent incidents_a=20 incidents_b=19 p=0.723452"),
  )
  record = record_for(numbers, n => if n < 100 {
    (n == 20, n == 21)
  } else {
    (n % 100 == 0, n % 100 == 50)
  })

  expect record.verdict_line() == line
}

test "separate paths aren't found dependent, even when their losses are bursty" {
  seed = each(0..20)
  burst = each(1, 30)
  var a = Link(seed, 300, burst), b = Link(seed + 100, 300, burst)
  expect finding_for(30_000, _ => (a.drops_next(), b.drops_next())) is some(finding)
    and (finding is :independent or (burst > 1 and finding is :inconclusive))
}

// Every 10,000 numbers or so, it has a spell in which it loses one in `one_in`.
type Spells { spell: Link, glitch: Link, rng: random.Rng, one_in: Int }

fn Spells.new(seed: Int, one_in: Int) -> Spells {
  Spells {
    spell: Link(seed, 10_000, 500),
    glitch: Link(seed + 1000, 1000, 1),
    rng: random.new(seed + 2000),
    one_in,
  }
}

fn Spells.drops_next(edit self) -> Bool {
  (@spell.drops_next() and @rng.below(@one_in) == 0) or @glitch.drops_next()
}

test "separate paths aren't found dependent when one has lossy spells and the other outages" {
  seed = each(0..10)
  (on_a, on_b) = each((5, 1), (20, 1), (1, 10), (2, 20))
  var a = Spells(seed, on_a), b = Spells(seed + 100, on_b)
  expect finding_for(50_000, _ => (a.drops_next(), b.drops_next()))
    is some(:independent | :inconclusive)
}

type Gap = u8 where 1 <= it <= 20

test "whatever one path does during a single outage of the other, that isn't dependence" (
  gaps: List<Gap>,
  is_a_out: Bool,
) {
  var lost_in_outage = Set<Int>(), end = 10_000
  for gap in gaps {
    end += gap
    lost_in_outage.add(end)
  }

  finding = finding_for(end + 1, n => {
    is_out = n >= 10_000 or n % 900 == 30
    is_other_lost = if n >= 10_000 { lost_in_outage.has(n) } else { n % 900 == 70 }
    if is_a_out { (is_out, is_other_lost) } else { (is_other_lost, is_out) }
  })

  expect finding is some(:independent | :inconclusive)
}

test "a shared fault is found even if it stops one path and only makes the other lossy" {
  seed = each(0..10)
  var a = Link(seed, 1000, 1), b = Link(seed + 100, 1000, 1), rng = random.new(seed + 200)
  finding = finding_for(50_000, n => {
    is_faulty = n % 2500 >= 2300
    (a.drops_next() or (is_faulty and rng.below(10) == 0), b.drops_next() or is_faulty)
  })

  expect finding == :dependent
}

test "a shared link is found beneath the paths' own losses, even if it reaches one of them later" {
  seed = each(0..10)
  lag = each(0, 3)
  var a = Link(seed, 300, 10), b = Link(seed + 100, 300, 10), common = Link(seed + 200, 600, 10)
  var common_drops = List.filled(lag, false)
  finding = finding_for(30_000, n => {
    common_drops.push(common.drops_next())
    (a.drops_next() or common_drops[n + lag], b.drops_next() or common_drops[n])
  })

  expect finding == :dependent
}

test "a shared fault is found if the paths' losses are up to three numbers apart, but not four" {
  (on_a, on_b) = each((700, 702), (703, 700), (700, 704), (704, 700))
  record = record_for(30_000, n => (n % 1500 == on_a, n % 1500 == on_b))
  expect record.tally.either.lost == 0
  expect record.verdict_line()
    == if (on_a - on_b).abs() <= 3 {
      "verdict=dependent incidents_a=20 incidents_b=20 p=0.000000"
    } else {
      "verdict=independent incidents_a=20 incidents_b=20 p=1.000000"
    }
}

type Lag = i8 where -3 <= it <= 3
type Length = u8 where 1 <= it <= 5

// One visit of a shared fault: how much later it reaches B, and how many numbers each path loses.
data Visit { lag: Lag, length: PerPath<Length> }

test "a fault that keeps reaching both paths within three numbers is found, whichever is first" (
  visits: [Visit; 12],
) {
  finding = finding_for(visits.size * 1100, n => {
    Visit { lag, length } = visits[n / 1100]
    since = n % 1100 - 50
    (0 <= since < length.a, 0 <= since - lag < length.b)
  })

  expect finding == :dependent
}

test "a gap counts the same whole as it does a number at a time" (
  steps: List<(u8, PerPath<Fate>)>,
) {
  both_lost = PerPath { a: Fate.lost, b: Fate.lost }
  var whole = Record(), whole_streaks = Streaks {}, singly = Record(), single_streaks = Streaks {}
  for (gap, fates) in steps {
    whole.count(edit whole_streaks, both_lost, gap)
    for _ in 0..gap { singly.count(edit single_streaks, both_lost, 1) }
    for _ in 0..5 {
      whole.count(edit whole_streaks, fates, 1)
      singly.count(edit single_streaks, fates, 1)
    }
  }

  expect whole == singly
}
