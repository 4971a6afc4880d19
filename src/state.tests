import ./clocks { Instant }
import ./paths { PerPath, Side }
import ./period { Period }
import ./probe { Probe }
import ./report
import ./run { Deadlines }

// Makes a change as a save would, and returns the rule that it breaks.
fn State.try_change(edit self, change: fn(edit State)) -> Text? {
  before = copy self
  var tx = saved_state.fake_tx("", Moment.epoch())
  change(edit self)
  saved_state.run_rules(before, self, edit tx)
  tx.broken_rule.map(error => "{error}")
}

// ## The rig

const deadlines = Deadlines { timely: 100ms, wait: 2s }
const on_both = PerPath { a: true, b: true }
const on_neither = PerPath { a: false, b: false }

// One of two runs that send all the time. `next` is the first number that it has yet to send.
data Feed { id: RunId, started: MonotonicTime, next: Int = 0 }

// A collector, with its clocks, its disk and two senders of the stream "pay".
type Rig {
  collector: Collector,
  now: MonotonicTime,
  date: Moment = Moment.epoch() + 100h,
  dropped: Int = 0,
  disk: State = State {},
  feeds: [Feed; 2],
}

fn Rig.new() -> Rig {
  now = Clock.monotonic()
  feeds = [Feed { id: 11, started: now }, Feed { id: 12, started: now }]
  Rig { collector: Collector(deadlines, now), now, feeds }
}

// Moves both clocks, with a tick at least every second, so that the collector doesn't stall.
fn Rig.pass(edit self, time: Duration) {
  end = @now + time
  while @now < end {
    step = min(end - @now, 1s)
    @now += step
    @date += step
    @collector.tick(@now, @date, @dropped, @now)
  }
}

fn Rig.hear(edit self, probe: Probe) {
  @collector.receive(probe, Instant { steady: @now, date: @date }, @date)
}

// Has a feed skip `missing` numbers and send the next. One that comes on neither path shows up once
// its waiting period has ended.
fn Rig.send(edit self, nth: Size, missing: Int, comes: PerPath<Bool>) {
  edit feed = @feeds[nth]
  counter = u32(feed.next + missing)
  feed.next += missing + 1
  probe = Probe { stream: "pay", side: :a, run: feed.id, counter, sent: @now - feed.started }
  for side in Side.all {
    if comes.on(side) { @hear(Probe { ..probe, side }) }
  }

  if comes == on_neither {
    @pass(deadlines.wait)
    @hear(probe)
  }
}

// Each of these gaps is a millisecond after the last.
fn Rig.lose(edit self, times: Size, missing: Int) {
  for _ in 0..times {
    @pass(1ms)
    @send(0, missing, on_both)
  }
}

type Saving = works | fails_early | fails_but_is_saved

fn Rig.save(edit self, saving: Saving = :works) {
  changes = @collector.take_changes()
  if saving is not :fails_early {
    expect @disk.try_change((edit state) => state.apply(changes)) is none
  }

  if saving is not :works { @collector.put_back(changes) }
}

fn Rig.count_and_save(edit self) {
  @pass(deadlines.wait)
  @save()
}

fn Rig.crash(edit self) {
  @collector = Collector(deadlines, @now)
  @dropped = 0
  @disk.restore_into(edit @collector)
}

fn Rig.record(self) -> Record {
  @disk.records.get("pay") else panic("the stream has been saved")
}

fn Rig.kept(self, kind: Kind) -> List<Outage> { @disk.kept("pay", kind) }

fn Rig.all_kept(self) -> List<(Kind, Outage)> {
  Kind.all.flat_map(kind => @kept(kind).map(outage => (kind, outage)))
}

fn Rig.outage_lines(self) -> List<Text> {
  report.outage_lines(@record(), Period { from: none, to: none }, none, kind => @kept(kind))
}

// It has been watching, and has counted a number of each feed.
fn watching() -> Rig {
  var rig = Rig()
  rig.pass(3s)
  for nth in 0..2 { rig.send(nth, 0, on_both) }
  rig.count_and_save()
  rig
}

// ## Crashing at any point

type Nth = u8 where it < 12

table Stamping  | ahead: Duration {
  true_to_time  | 0s
  a_little_fast | 1s
  wild          | 1_000_000s
}

type Step =
  | hear(Bool, Side, Nth, Stamping)  // from one of two runs that aren't feeds, in any order
  | pass_a_second
  | set_date_back
  | overflow
  | save(Saving)
  | crash

fn Rig.take_step(edit self, step: Step) {
  match step {
    :hear(is_second, side, nth, stamping) => {
      (run, counter) = (if is_second { u64(2) } else { 1 }, u32.wrap(Int(nth) - 5))
      @hear(Probe { stream: "pay", side, run, counter, sent: Int(nth) * 500ms + stamping.ahead })
    }
    :pass_a_second => @pass(1s)
    :set_date_back => @date -= 1h
    :overflow => @dropped += 1
    :save(saving) => @save(saving)
    :crash => @crash()
  }
}

type Missing = u8 where it <= 11

type Turn =
  // from one of the feeds: a gap, then whether each copy comes
  | send(Bool, Missing, PerPath<Bool>)
  | other(Step)

fn Rig.take_turn(edit self, turn: Turn) {
  match turn {
    :send(is_second, missing, comes) => @send(if is_second { 1 } else { 0 }, missing, comes)
    :other(step) => @take_step(step)
  }
}

test "through crashes and failed saves, each run's numbers end up on disk once" (
  steps: List<Step>,
) {
  var rig = Rig()
  for step in steps { rig.take_step(step) }
  rig.count_and_save()

  runs = rig.disk.runs.all().values()
  record = rig.disk.records.get("pay") else Record()
  expect record.runs == runs.size
  expect runs.all(run => run.last_closed == run.newest.number)
  expect record.accounted_for() == runs.sum(run => run.newest.number - (run.first else 0) + 1)
}

test "through crashes and failed saves, the list agrees with the record and takes nothing back" (
  turns: List<Turn>,
) {
  var rig = watching()
  ending: List<Turn> = [:other(:pass_a_second), :other(:pass_a_second), :other(:save(:works))]
  for turn in turns + ending + [:other(:crash)] + ending {
    seen = rig.all_kept()
    rig.take_turn(turn)

    record = rig.record()
    for kind in Kind.all { expect rig.kept(kind).size == record.outages(kind) }
    expect (rig.kept(:both) + rig.kept(:blip)).sum(it => it.extent.lost) == record.tally.either.lost

    listed = rig.all_kept()
    for (kind, was) in seen {
      same = listed.filter(((now_kind, it)) => {
        it.start == was.start and (now_kind == kind or (kind is :blip and now_kind is :both))
      })

      expect same is [(_, now)]
        and (now == was or (not was.extent.has_recovered and now.extent.lost >= was.extent.lost))
    }
  }
}

// ## Outages

test "an outage that's counted while a save is failing is kept, along with the one in that save" {
  var rig = Rig(), being_saved = List<StreamChange>()
  rig.pass(3s)
  began = rig.date
  for nth in 0..300 {
    rig.send(0, 0, PerPath { a: nth is not 50..=99 | 200..=249, b: true })
    rig.pass(20ms)
    if nth == 225 { being_saved = rig.collector.take_changes() }
  }

  expect being_saved[0].outages.of(:a).map(it => it.extent.lost) == [50]
  rig.pass(deadlines.wait)
  rig.collector.put_back(being_saved)
  rig.save()

  expect rig.kept(:a).map(it => (it.start.from - began, it.extent.to - began))
    == [(980ms, 2s), (3980ms, 5s)]
  [unlisted, first, second] = rig.outage_lines() else panic("there are two outages")
  expect unlisted == "unlisted a=0 b=0 both=0 blip=0"
  expect [first, second].all(line => line.ends_with(" lost=50 recovered=yes"))
}

test "a blip that grows into a `both` leaves the other blips as they were" {
  var rig = watching()
  rig.lose(1_000, 1)
  rig.count_and_save()
  before = rig.kept(:blip)

  rig.send(0, 8, on_neither)
  rig.count_and_save()
  expect rig.kept(:blip)[..999] == before[1..]
  open = rig.kept(:blip)[999]
  expect open.extent.lost == 9 and not open.extent.has_recovered

  rig.send(0, 1, on_both)
  rig.count_and_save()
  expect rig.kept(:blip) == before
  expect rig.kept(:both).map(it => (it.start, it.extent.lost)) == [(open.start, 10)]
}

test "an outage that's pushed out while it goes on doesn't come back" {
  var rig = watching()
  rig.send(1, 10, on_neither)
  rig.count_and_save()
  rig.lose(1_000, 10)
  rig.count_and_save()
  before = rig.kept(:both)
  expect before.size == 1_000 and before.all(it => it.extent.lost == 10)

  rig.send(1, 0, on_both)
  rig.count_and_save()
  expect rig.kept(:both) == before
}

test "bursts that an older release saved stay unlisted, and later ones are listed" {
  var rig = watching()
  rig.lose(2, 10)
  rig.count_and_save()
  rig.disk.outages.clear()
  rig.crash()
  rig.pass(3s)
  rig.lose(2, 10)  // The first of these gaps is unobserved.
  rig.count_and_save()

  lines = rig.outage_lines()
  expect lines[0] == "unlisted a=2 b=2 both=2 blip=0" and lines.size == 4
}

test "after a restart, an outage is dated from the number before it, unless that's unobserved" {
  is_one_waiting = each(false, true)
  var rig = watching()
  last_date = rig.date
  rig.send(0, 0, on_both)
  if is_one_waiting { rig.save() } else { rig.count_and_save() }
  rig.crash()
  rig.pass(3s)

  first_date = rig.date
  for _ in 0..10 { rig.send(0, 0, PerPath { a: true, b: false }) }
  rig.count_and_save()
  expect rig.kept(:b).map(it => it.start.from)
    == [if is_one_waiting { first_date } else { last_date }]
}
