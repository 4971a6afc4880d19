// An outage is a burst with dates. This has its kinds, and the limit on how many are kept.
must only panic explicitly

import sorted { SortedMap }
import ./tally { Count }

// In the order that breaks ties in a list.
pub type Kind = a | b | both | blip

// A shorter burst is a blip if it's on both paths, and otherwise no outage at all. It has to be one
// of `bursts.group_starts`.
pub const min_lost = 10

pub const max_kept = 1_000  // of each kind, in each stream

// What tells an outage from the others of its kind, and never changes. `serial` is how many numbers
// its stream had counted when it began.
pub data Start { from: Moment, serial: Count }

pub Start is Ordered

pub data Extent { to: Moment, lost: Count, has_recovered: Bool }

// Whether an outage could get from here to `later`. Until it recovers, its `to` follows the date.
pub fn Extent.leads_to(self, later: Extent) -> Bool {
  later == self
    or (not @has_recovered
      and (later.lost > @lost or (later.lost == @lost and later.has_recovered)))
}

pub data Outage { start: Start, extent: Extent }

// The latest outages of each kind, among those that have been put here.
pub type Latest { lists: [SortedMap<Start, Extent>; 4] }

pub fn Latest.new() -> Latest {
  Latest { lists: [SortedMap(), SortedMap(), SortedMap(), SortedMap()] }
}

pub fn Latest.size(self) -> Int { @lists.sum(list => list.size) }

// Oldest first.
pub fn Latest.of(self, kind: Kind) -> List<Outage> {
  @lists[Int(kind)].iter().map((start, extent) => Outage { start, extent })
}

// Adds an outage, or replaces what it was before it grew.
pub fn Latest.put(edit self, kind: Kind, outage: Outage) {
  edit list = @lists[Int(kind)]
  _ = list.put(outage.start, outage.extent)
  if list.size > max_kept { _ = list.pop_first() }
}

pub fn Latest.put_all(edit self, newer: Latest) {
  for kind in Kind.all {
    for outage in newer.of(kind) { @put(kind, outage) }
  }
}

test "the latest 1,000 of a kind are kept, whatever order they come in" {
  var latest = Latest()
  for nth in 0..1_010 {
    from = Moment.epoch() + (nth * 3 % 1_010) * 1s
    extent = Extent { to: from, lost: 1, has_recovered: true }
    latest.put(if nth == 0 { :both } else { :blip }, Outage {
      start: Start { from, serial: nth },
      extent,
    })
  }

  expect latest.of(:blip).map(it => it.start.from.seconds())
    == List.filled_by(1_000, nth => nth + 10)
  expect latest.of(:both).size == 1
}
