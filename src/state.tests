import ./paths { Fate, PerPath, Side }
import ./period { Period }
import ./probe { Probe }
import ./record { Streaks }
import ./report
import ./run { Periods, Stamp }
import ./window { Number }

// Makes a change as a save would, and returns the rule that it breaks.
fn State.try_change(edit self, change: fn(edit State)) -> Text? {
  before = copy self
  var tx = saved_state.fake_tx("", Moment.epoch())
  change(edit self)
  saved_state.run_rules(before, self, edit tx)
  tx.broken_rule.map(error => "{error}")
}

// ## Breaking each rule on purpose

fn record_of(fates_on_a: [Fate], unobserved: Size = 0) -> Record {
  var record = Record(), streaks = Streaks {}
  for a in fates_on_a { record.count(edit streaks, PerPath { a, b: :timely }, 1) }
  record.skip(edit streaks, unobserved)
  record
}

fn closed(first: Number, last: Number) -> Progress {
  Progress { newest: Stamp { number: 99, sent: 0s }, last_closed: last, first }
}

// The run has closed 10 and 11, of which one was late and one unobserved.
fn rule_broken_by(change: fn(edit State)) -> Text? {
  var state = State {}
  state.records.put("pay", record_of([:late], 1))
  state.runs.put(("pay", 1), closed(10, 11))
  state.try_change(change)
}

fn rule_broken_by_saving(record: Record, runs: List<(RunId, Progress)>) -> Text? {
  rule_broken_by((edit state) => state.apply([StreamChange { name: "pay", record, runs }]))
}

test "a save may repeat itself, close more numbers or begin a run" {
  expect rule_broken_by_saving(record_of([:late], 1), [(1, closed(10, 11))]) is none
  expect rule_broken_by_saving(record_of([:late, :lost], 2), [(1, closed(10, 13))]) is none
  expect rule_broken_by_saving(record_of([:late, :lost], 1), [(2, closed(-7, -7))]) is none
}

test "a save can't change a fate, even if the total stays the same" {
  rule = "a count is never taken back"
  record = each(record_of([:timely], 1), record_of([:late, :late]), record_of([], 2))
  expect rule_broken_by_saving(record, []) == rule
  expect rule_broken_by((edit state) => { _ = state.records.remove("pay") }) == rule
}

test "a save can't open a closed number" {
  rule = "a closed number is never opened again"
  progress = each(closed(10, 10), closed(11, 12), Progress { ..closed(10, 11), last_closed: none })
  expect rule_broken_by_saving(record_of([:late], 1), [(1, progress)]) == rule
  expect rule_broken_by((edit state) => { _ = state.runs.remove(("pay", 1)) }) == rule
}

test "a save can't have a record without its runs' progress, or the other way around" {
  rule = "a record grows by the numbers that its runs closed"
  expect rule_broken_by_saving(record_of([:late, :late], 1), []) == rule
  expect rule_broken_by_saving(record_of([:late], 1), [(1, closed(10, 12))]) == rule
  expect rule_broken_by_saving(record_of([:late, :late], 1), [(2, closed(0, 1))]) == rule

  in_another_stream = rule_broken_by((edit state) => {
    state.records.put("other", record_of([:late]))
    state.runs.put(("pay", 1), closed(10, 12))
  })

  expect in_another_stream == rule
}

// ## Crashing at any point

type Nth = u8 where it < 12

table Stamping  | ahead: Duration {
  true_to_time  | 0s
  a_little_fast | 1s
  wild          | 1_000_000s
}

type Saving = works | fails_early | fails_but_is_saved

type Step =
  | hear(Bool, Side, Nth, Stamping)  // from one of two runs
  | pass_a_second
  | overflow
  | save(Saving)
  | crash

type Rig { now: MonotonicTime, collector: Collector, disk: State = State {}, dropped: Int = 0 }

const periods = Periods { timely: 100ms, wait: 2s }

fn Rig.take_step(edit self, step: Step) {
  match step {
    :hear(is_second, side, nth, stamping) => {
      (run, counter) = (if is_second { u64(2) } else { 1 }, u32.wrap(Int(nth) - 5))
      probe = Probe { stream: "pay", side, run, counter, sent: Int(nth) * 500ms + stamping.ahead }
      @collector.receive(probe, @now, Moment.epoch())
    }
    :pass_a_second => {
      @now += 1s
      @collector.tick(@now, Moment.epoch(), @dropped, @now)
    }
    :overflow => @dropped += 1
    :save(saving) => {
      changes = @collector.take_changes()
      if saving is not :fails_early {
        expect @disk.try_change((edit state) => state.apply(changes)) is none
      }

      if saving is not :works { @collector.put_back(changes) }
    }
    :crash => {
      @collector = Collector(periods, @now)
      @dropped = 0
      @disk.restore_into(edit @collector)
    }
  }
}

test "through crashes and failed saves, each run's numbers end up on disk once" (
  steps: List<Step>,
) {
  now = Clock.monotonic()
  var rig = Rig { now, collector: Collector(periods, now) }
  for step in steps + [:pass_a_second, :pass_a_second, :save(:works)] { rig.take_step(step) }

  runs = rig.disk.runs.all().values()
  record = rig.disk.records.get("pay") else Record()
  expect record.runs == runs.size
  expect runs.all(run => run.last_closed == run.newest.number)
  expect record.accounted_for() == runs.sum(run => run.newest.number - (run.first else 0) + 1)
}

// ## Outages

type Missing = u8 where it <= 11

type Turn =
  | send(Bool, Missing, PerPath<Bool>)  // from one of two runs: a gap, then whether each copy comes
  | set_date_back
  | other(Step)

// One of two runs that send all the time. `next` is the first number that it has yet to send.
data Feed { id: RunId, began: MonotonicTime, next: Int = 0 }

type Watch { rig: Rig, feeds: [Feed; 2], date: Moment = Moment.epoch() + 100h }

fn Watch.new() -> Watch {
  now = Clock.monotonic()
  Watch {
    rig: Rig { now, collector: Collector(periods, now - 2s) },
    feeds: [Feed { id: 11, began: now }, Feed { id: 12, began: now }],
  }
}

fn Watch.pass(edit self, time: Duration) {
  @rig.now += time
  @date += time
  @rig.collector.tick(@rig.now, @date, @rig.dropped, @rig.now)
}

// A number that comes on neither path shows up once its waiting period has ended.
fn Watch.send(edit self, nth: Size, missing: Int, comes: PerPath<Bool>) {
  edit feed = @feeds[nth]
  counter = u32(feed.next + missing)
  feed.next += missing + 1
  probe = Probe { stream: "pay", side: :a, run: feed.id, counter, sent: @rig.now - feed.began }
  for side in Side.all {
    if comes.on(side) {
      @rig.collector.receive(Probe { ..probe, side }, @rig.now, @date)
    }
  }

  if not comes.a and not comes.b {
    for _ in 0..2 { @pass(1s) }
    @rig.collector.receive(probe, @rig.now, @date)
  }
}

fn Watch.save(edit self) {
  for _ in 0..2 { @pass(1s) }
  @rig.take_step(:save(:works))
}

const on_both = PerPath { a: true, b: true }
const on_neither = PerPath { a: false, b: false }

// Each of these gaps is a millisecond after the last.
fn Watch.lose(edit self, times: Size, missing: Int) {
  for _ in 0..times {
    @pass(1ms)
    @send(0, missing, on_both)
  }
}

// It has been watching, and has counted a number of each run.
fn watching() -> Watch {
  var watch = Watch()
  for _ in 0..3 { watch.pass(1s) }
  for nth in 0..2 { watch.send(nth, 0, on_both) }
  watch.save()
  watch
}

fn Watch.kept(self, kind: Kind) -> List<Outage> { @rig.disk.kept("pay", kind) }

test "a blip that grows into a `both` leaves the other blips as they were" {
  var watch = watching()
  watch.lose(1_000, 1)
  watch.save()
  before = watch.kept(:blip)

  watch.send(0, 8, on_neither)
  watch.save()
  expect watch.kept(:blip)[..999] == before[1..]
  open = watch.kept(:blip)[999]
  expect open.extent.lost == 9 and not open.extent.has_recovered

  watch.send(0, 1, on_both)
  watch.save()
  expect watch.kept(:blip) == before
  expect watch.kept(:both).map(it => (it.start, it.extent.lost)) == [(open.start, 10)]
}

test "an outage that's pushed out while it goes on doesn't come back" {
  var watch = watching()
  watch.send(1, 10, on_neither)
  watch.save()
  watch.lose(1_000, 10)
  watch.save()
  before = watch.kept(:both)
  expect before.size == 1_000 and before.all(it => it.extent.lost == 10)

  watch.send(1, 0, on_both)
  watch.save()
  expect watch.kept(:both) == before
}

// Returns the rule that's broken by a change to a disk that has a full list of `both`, and one open
// blip. The change is given the first and the last of that list.
fn rule_broken_with_outages(change: fn(edit State, Outage, Outage)) -> Text? {
  var watch = watching()
  watch.lose(1_000, 10)
  watch.send(0, 1, on_neither)
  watch.save()
  both = watch.kept(:both)
  watch.rig.disk.try_change((edit state) => change(edit state, both[0], both[999]))
}

fn State.change_open_blip(edit self, change: fn(Outage) -> Outage?) {
  _ = @runs.update(("pay", 11), progress => {
    progress.open_blip = change(progress.open_blip else panic("the run has an open blip"))
  })
}

test "a save can't make up an outage, or leave one out" {
  rule = "the outages are the record's bursts"
  expect rule_broken_with_outages((edit state, first, _) => {
    state.outages.put(("pay", "blip", first.start), first.extent)
  }) == rule

  expect rule_broken_with_outages((edit state, _, _) => state.change_open_blip(_ => none)) == rule

  ten_lost = record_of([:late] + List.filled(10, Fate.lost), 1)
  expect rule_broken_by_saving(ten_lost, [(1, closed(10, 21))]) == rule
}

test "a save can't shorten, redate or swap an outage" {
  rule = "an outage is never taken back"
  expect rule_broken_with_outages((edit state, first, _) => {
    state.outages.put(("pay", "both", first.start), Extent { ..first.extent, lost: 11 })
  }) == rule

  expect rule_broken_with_outages((edit state, _, last) => {
    _ = state.outages.remove(("pay", "both", last.start))
    state.outages.put(
      ("pay", "both", Start { ..last.start, from: last.start.from + 1us }),
      last.extent,
    )
  }) == rule

  expect rule_broken_with_outages((edit state, _, _) => {
    state.change_open_blip(blip => Outage { ..blip, extent: Extent { ..blip.extent, lost: 1 } })
  }) == rule
}

test "bursts that an older release saved stay unlisted, and later ones are listed" {
  var watch = watching()
  watch.lose(2, 10)
  watch.save()
  watch.rig.disk.outages.clear()
  watch.rig.take_step(:crash)
  for _ in 0..3 { watch.pass(1s) }
  watch.lose(2, 10)  // The first of these gaps is unobserved.
  watch.save()

  record = watch.rig.disk.records.get("pay") else panic("the stream has been saved")
  lines =
    report.outage_lines(record, Period { from: none, to: none }, none, kind => watch.kept(kind))
  expect lines[0] == "unlisted a=2 b=2 both=2 blip=0" and lines.size == 4
}

test "after a restart, an outage is dated from the number before it, unless that's unobserved" {
  is_one_waiting = each(false, true)
  var watch = watching()
  last_date = watch.date
  watch.send(0, 0, on_both)
  if is_one_waiting { watch.rig.take_step(:save(:works)) } else { watch.save() }
  watch.rig.take_step(:crash)
  for _ in 0..3 { watch.pass(1s) }

  first_date = watch.date
  for _ in 0..10 { watch.send(0, 0, PerPath { a: true, b: false }) }
  watch.save()
  expect watch.kept(:b).map(it => it.start.from)
    == [if is_one_waiting { first_date } else { last_date }]
}

fn Watch.take_turn(edit self, turn: Turn) {
  match turn {
    :send(is_second, missing, comes) => @send(if is_second { 1 } else { 0 }, missing, comes)
    :set_date_back => @date -= 1h
    :other(:pass_a_second) => @pass(1s)
    :other(step) => @rig.take_step(step)
  }
}

fn State.all_kept(self) -> List<(Kind, Outage)> {
  Kind.all.flat_map(kind => @kept("pay", kind).map(outage => (kind, outage)))
}

test "through crashes and failed saves, the list agrees with the record and takes nothing back" (
  turns: List<Turn>,
) {
  var watch = watching()
  ending: List<Turn> = [:other(:pass_a_second), :other(:pass_a_second), :other(:save(:works))]
  for turn in turns + ending + [:other(:crash)] + ending {
    seen = watch.rig.disk.all_kept()
    watch.take_turn(turn)

    record = watch.rig.disk.records.get("pay") else panic("the stream has been saved")
    for kind in Kind.all { expect watch.kept(kind).size == record.outages(kind) }
    expect (watch.kept(:both) + watch.kept(:blip)).sum(it => it.extent.lost)
      == record.tally.either.lost

    listed = watch.rig.disk.all_kept()
    for (kind, was) in seen {
      same = listed.filter(((now_kind, it)) => {
        it.start == was.start and (now_kind == kind or (kind is :blip and now_kind is :both))
      })

      expect same is [(_, now)]
        and (now == was or (not was.extent.has_recovered and now.extent.lost >= was.extent.lost))
    }
  }
}
