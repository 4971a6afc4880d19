// Works out each of the rules that src/state.stet lists. A save that breaks one is refused, so no
// reader sees it.
part of state

// Calls `visit` with the key, the old row and the new row of each one that the save has changed.
// The store offers those only to a test, so this gives it one that always passes.
fn for_each_change<K: store.SavedKey, V: Copy + Owned + Equal, By: store.Indexes<K, V>>(
  before: store.Table<K, V, store.InMemory, By>,
  after: store.Table<K, V, store.InMemory, By>,
  visit: fn(K, V?, V?),
) {
  _ = after.all_changes(before, (key, old_row, new_row) => {
    visit(key, old_row, new_row)
    true
  })
}

fn keeps_counts(before: State, after: State) -> Bool {
  after.records.all_changes(before.records, (_, old_record, new_record) => {
    new_record is some(record) and record.includes(old_record else Record())
  })
}

fn keeps_numbers_closed(before: State, after: State) -> Bool {
  after.runs.all_changes(before.runs, (_, old_progress, new_progress) => {
    new_progress is some(progress) and (old_progress?.leads_to(progress) else true)
  })
}

fn adds_up(before: State, after: State) -> Bool {
  var surplus = Map<StreamName, i128>()
  for_each_change(before.records, after.records, (name, old_record, new_record) => {
    surplus[name] = (new_record?.accounted_for() else 0) - (old_record?.accounted_for() else 0)
  })

  for_each_change(before.runs, after.runs, ((name, _), old_progress, new_progress) => {
    surplus.get_or_insert(name, 0) -= i128(new_progress?.numbers_closed() else 0)
      - (old_progress?.numbers_closed() else 0)
  })

  surplus.all((_, numbers) => numbers == 0)
}

fn State.is_full(self, name: StreamName, kind: Str) -> Bool {
  @outages.count_under((name, kind)) == max_kept
}

// Whether each list grew by as much as its record's count, or by less if it's full.
fn outages_add_up(before: State, after: State) -> Bool {
  var unlisted = Map<(StreamName, Text), Int>()
  for_each_change(before.records, after.records, (name, old_record, new_record) => {
    for kind in Kind.all {
      added = (new_record?.outages(kind) else 0) - (old_record?.outages(kind) else 0)
      if added != 0 { unlisted[(name, kind.name)] = added }
    }
  })

  for_each_change(before.outages, after.outages, ((name, kind, _), old_extent, new_extent) => {
    if old_extent is none { unlisted.get_or_insert((name, kind), 0) -= 1 }
    if new_extent is none { unlisted.get_or_insert((name, kind), 0) += 1 }
  })

  for_each_change(before.runs, after.runs, ((name, _), old_progress, new_progress) => {
    if old_progress?.open_blip is not none {
      unlisted.get_or_insert((name, Kind.blip.name), 0) += 1
    }

    if new_progress?.open_blip is not none {
      unlisted.get_or_insert((name, Kind.blip.name), 0) -= 1
    }
  })

  unlisted.all(((name, kind), count) => count == 0 or (count > 0 and after.is_full(name, kind)))
}

// Whether this outage is older than all of a full list.
fn State.has_pushed_out(self, name: StreamName, kind: Str, start: Start) -> Bool {
  @is_full(name, kind) and @outages.all().under((name, kind)).limit(1).keys()[0].2 > start
}

fn keeps_outages(before: State, after: State) -> Bool {
  // Looking at a list for each outage that left it would take longer than the save itself.
  var last_removed = Map<(StreamName, Text), Start>()
  only_grew = after.outages.all_changes(
    before.outages,
    ((name, kind, start), old_extent, new_extent) => {
      was = old_extent else return true
      if new_extent is some(extent) { return was.leads_to(extent) }
      edit last = last_removed.get_or_insert((name, kind), start)
      if start > last { last = start }
      true
    },
  )

  only_grew
    and last_removed.all(((name, kind), start) => after.has_pushed_out(name, kind, start))
    and keeps_open_blips(before, after)
}

fn keeps_open_blips(before: State, after: State) -> Bool {
  after.runs.all_changes(before.runs, ((name, _), old_progress, new_progress) => {
    was = old_progress?.open_blip else return true
    if new_progress?.open_blip is some(blip) and blip.start == was.start {
      return was.extent.leads_to(blip.extent)
    }

    [Kind.blip, :both].any(kind => {
      extent = after.outages.get((name, kind.name, was.start))
        else return after.has_pushed_out(name, kind.name, was.start)
      was.extent.leads_to(extent)
    })
  })
}
