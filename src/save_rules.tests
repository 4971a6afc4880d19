// Breaks each rule on purpose. The rig comes from src/state.tests.
import ./paths { Fate, PerPath }
import ./record { Streaks }
import ./run { Stamp }
import ./window { Number }

fn record_of(fates_on_a: [Fate], unobserved: Size = 0) -> Record {
  var record = Record(), streaks = Streaks {}
  for a in fates_on_a { record.count(edit streaks, PerPath { a, b: :timely }, 1) }
  record.skip(edit streaks, unobserved)
  record
}

fn closed(first: Number, last: Number) -> Progress {
  Progress { newest: Stamp { number: 99, sent: 0s }, last_closed: last, first }
}

// The run has closed 10 and 11, of which one was late and one unobserved.
fn rule_broken_by(change: fn(edit State)) -> Text? {
  var state = State {}
  state.records.put("pay", record_of([:late], 1))
  state.runs.put(("pay", 1), closed(10, 11))
  state.try_change(change)
}

fn rule_broken_by_saving(record: Record, runs: List<(RunId, Progress)>) -> Text? {
  rule_broken_by((edit state) => state.apply([StreamChange { name: "pay", record, runs }]))
}

// Returns the rule that's broken by a change to a disk that has a full list of `both`, and one open
// blip. The change is given the first and the last of that list.
fn rule_broken_with_outages(change: fn(edit State, Outage, Outage)) -> Text? {
  var rig = watching()
  rig.lose(1_000, 10)
  rig.send(0, 1, on_neither)
  rig.count_and_save()
  both = rig.kept(:both)
  rig.disk.try_change((edit state) => change(edit state, both[0], both[999]))
}

fn State.change_open_blip(edit self, change: fn(Outage) -> Outage?) {
  _ = @runs.update(("pay", 11), progress => {
    progress.open_blip = change(progress.open_blip else panic("the run has an open blip"))
  })
}

test "a save may repeat itself, close more numbers or begin a run" {
  expect rule_broken_by_saving(record_of([:late], 1), [(1, closed(10, 11))]) is none
  expect rule_broken_by_saving(record_of([:late, :lost], 2), [(1, closed(10, 13))]) is none
  expect rule_broken_by_saving(record_of([:late, :lost], 1), [(2, closed(-7, -7))]) is none
}

test "a save can't change a fate, even if the total stays the same" {
  rule = "a count is never taken back"
  record = each(record_of([:timely], 1), record_of([:late, :late]), record_of([], 2))
  expect rule_broken_by_saving(record, []) == rule
  expect rule_broken_by((edit state) => { _ = state.records.remove("pay") }) == rule
}

test "a save can't open a closed number" {
  rule = "a closed number is never opened again"
  progress = each(closed(10, 10), closed(11, 12), Progress { ..closed(10, 11), last_closed: none })
  expect rule_broken_by_saving(record_of([:late], 1), [(1, progress)]) == rule
  expect rule_broken_by((edit state) => { _ = state.runs.remove(("pay", 1)) }) == rule
}

test "a save can't have a record without its runs' progress, or the other way around" {
  rule = "a record grows by the numbers that its runs closed"
  expect rule_broken_by_saving(record_of([:late, :late], 1), []) == rule
  expect rule_broken_by_saving(record_of([:late], 1), [(1, closed(10, 12))]) == rule
  expect rule_broken_by_saving(record_of([:late, :late], 1), [(2, closed(0, 1))]) == rule

  in_another_stream = rule_broken_by((edit state) => {
    state.records.put("other", record_of([:late]))
    state.runs.put(("pay", 1), closed(10, 12))
  })

  expect in_another_stream == rule
}

test "a save can't make up an outage, or leave one out" {
  rule = "the outages are the record's bursts"
  expect rule_broken_with_outages((edit state, first, _) => {
    state.outages.put(("pay", "blip", first.start), first.extent)
  }) == rule

  expect rule_broken_with_outages((edit state, _, _) => state.change_open_blip(_ => none)) == rule

  ten_lost = record_of([:late] + List.filled(10, Fate.lost), 1)
  expect rule_broken_by_saving(ten_lost, [(1, closed(10, 21))]) == rule
}

test "a save can't shorten, redate or swap an outage" {
  rule = "an outage is never taken back"
  expect rule_broken_with_outages((edit state, first, _) => {
    state.outages.put(("pay", "both", first.start), Extent { ..first.extent, lost: 11 })
  }) == rule

  expect rule_broken_with_outages((edit state, _, last) => {
    _ = state.outages.remove(("pay", "both", last.start))
    state.outages.put(
      ("pay", "both", Start { ..last.start, from: last.start.from + 1us }),
      last.extent,
    )
  }) == rule

  expect rule_broken_with_outages((edit state, _, _) => {
    state.change_open_blip(blip => Outage { ..blip, extent: Extent { ..blip.extent, lost: 1 } })
  }) == rule
}
