// What's kept on disk. Readers are shown only this, so a crash never takes back a count they saw.
//
// Probes come too fast to wait for the disk, so the collector counts in memory and its changes are
// saved every second. A record is saved together with its runs' progress and its outages, and all
// are whole values and not increments, so neither a crash nor a repeated save can count one twice.
// src/save_rules.stet checks each save.
part save_rules

import tasks
import server/rules
import server/saved_state
import server/store
import ./collector { Collector, Live, StreamChange }
import ./outage { Extent, Kind, Latest, Outage, Start, max_kept }
import ./probe { RunId, StreamName }
import ./record { Record }
import ./run { Progress }

const save_interval = 1s

// Probes wait while a change is being made, so a large save is made in parts of about this size.
const rows_per_change = 1_000

data RunIndexes { open_blip: store.Index<(StreamName, Start)> }

RunIndexes is store.Indexes<(StreamName, RunId), Progress> {
  fn add_keys(edit self, key: (StreamName, RunId), progress: Progress) {
    if progress.open_blip is some(blip) { @open_blip.add((key.0, blip.start)) }
  }
}

pub type State {
  pub readonly records: store.Table<StreamName, Record> = store.Table(),
  runs: store.Table<(StreamName, RunId), Progress, store.InMemory, RunIndexes> = store.Table(),

  // Each has a row of its own, under its kind's name, so a save writes only those that changed.
  outages: store.Table<(StreamName, Text, Start), Extent> = store.Table(),
}

pub State is store.Tables

pub const database = saved_state.Database<State>.new()

pub State is saved_state.Stored {
  fn rules(before: State, after: State, edit tx: saved_state.Tx) {
    tx.guard_rule("a count is never taken back", keeps_counts(before, after))
    tx.guard_rule("a closed number is never opened again", keeps_numbers_closed(before, after))
    tx.guard_rule("a record grows by the numbers that its runs closed", adds_up(before, after))
    tx.guard_rule("the outages are the record's bursts", outages_add_up(before, after))
    tx.guard_rule("an outage is never taken back", keeps_outages(before, after))
  }
}

fn State.restore_into(self, edit collector: Collector) {
  for row in @records.all() {
    runs = @runs.all().under(row.key()).to_list().map((((_, id), progress)) => (id, progress))
    collector.restore(StreamChange { name: row.key(), record: row.value(), runs })
  }
}

pub fn restore(edit collector: Collector) { database.state().restore_into(edit collector) }

// A stream's latest outages of one kind, oldest first.
pub fn State.kept(self, name: StreamName, kind: Kind) -> List<Outage> {
  var all = @outages.all()
    .under((name, kind.name))
    .map(row => Outage { start: row.key().2, extent: row.value() })
  if kind is :blip {
    for row in @runs.all_by(it => it.open_blip).under(name).reversed().limit(max_kept) {
      all.push(row.value().open_blip else panic("the index has only runs with an open blip"))
    }

    all.sort_by(outage => outage.start)
  }

  copy all.last_items(max_kept)
}

fn State.put_outages(edit self, name: StreamName, kind: Kind, outages: [Outage]) {
  if outages.is_empty() { return }
  for outage in outages { @outages.put((name, kind.name, outage.start), outage.extent) }
  excess = @outages.count_under((name, kind.name)) - max_kept
  if excess > 0 {
    _ = @outages.remove_range(:under((name, kind.name)), limit: excess)
  }
}

fn State.apply(edit self, changes: [StreamChange]) {
  for change in changes {
    @records.put(change.name, change.record)
    for (id, progress) in change.runs { @runs.put((change.name, id), progress) }
    for kind in Kind.all { @put_outages(change.name, kind, change.outages.of(kind)) }
  }
}

fn in_batches(take changes: List<StreamChange>, rows_per_batch: Size) -> List<List<StreamChange>> {
  var batches = List<List<StreamChange>>(), rows = rows_per_batch
  for change in take changes {
    if rows >= rows_per_batch {
      batches.push([])
      rows = 0
    }

    rows += 1 + change.runs.size + 2 * change.outages.size()  // Each outage may push one out.
    batches[batches.size - 1].push(change)
  }

  batches
}

// Returns false if something wasn't saved. The next call tries it again.
pub fn save() -> Bool {
  var batches = Deque.of(in_batches(Live.take_changes(), rows_per_change))
  while batches.pop_front() is some(batch) {
    database.change(rules.no_caller(), (state, _) => state.apply(batch)) catch e {
      if not tasks.is_canceled() { Log.line("can't save the records: {e}") }
      Live.put_back(batch)
      while batches.pop_front() is some(unsaved) { Live.put_back(unsaved) }
      Live.note_save(false)
      return false
    }
  }

  Live.note_save(true)
  true
}

// Runs until it's canceled.
pub fn keep_saving() {
  while tasks.sleep(save_interval) is :woke { _ = save() }
}

test "batches keep every change, and each one whole" {
  changes = ["a", "b", "c"].map(name => StreamChange { name, record: Record(), runs: [] })
  expect in_batches(changes, 2) == [copy changes[..2], copy changes[2..]]
}
