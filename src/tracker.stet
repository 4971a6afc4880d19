// Finds the outages among one run's numbers, as they're counted.
must only panic explicitly

import ./outage { Extent, Latest, Outage, Start, min_lost }
import ./paths { Fate, PerPath, Side }
import ./tally { Count, increase }

// A number that has been counted, along with the `missing` just before it, which never came at all.
// Those have no stamps and so no dates, but they're never at either end of what's counted in a row.
pub data Counted { missing: Count, fates: PerPath<Fate>, date: Moment, serial: Count }

pub type Tracker {
  pub readonly last_date: Moment?,  // of the number before the next, if that was counted

  // The bursts that the run is in, however short they are so far.
  on_path: PerPath<Outage?> = PerPath { a: none, b: none },
  on_both: Outage? = none,
}

pub fn Tracker.new(last_date: Moment? = none) -> Tracker { Tracker { last_date } }

fn length(burst: Outage?) -> Count { burst?.extent.lost else 0 }

pub spec fn Tracker.has_lengths(self, on_path: PerPath<Count>, on_both: Count) -> Bool {
  length(@on_path.a) == on_path.a
    and length(@on_path.b) == on_path.b
    and length(@on_both) == on_both
}

// Returns the burst that `next` begins, lengthens or ends, if there is one.
fn follow(edit burst: Outage?, last_date: Moment?, next: Counted, is_lost: Bool) -> Outage? {
  claim length(result) == length(old burst) + next.missing + if is_lost { 1 } else { 0 }

  // A burst that grows keeps its `from`, and one that has recovered is let go, so it can't change.
  claim if old burst is some(was) and result is some(now) { now.start == was.start }
  claim if result is some(now) {
    now.extent.to >= now.start.from and now.extent.has_recovered == not is_lost
  }

  claim burst == if result is none { old burst } else if is_lost { result } else { none }

  var lost: Count = length(burst)
  increase(edit lost, next.missing)
  if is_lost { increase(edit lost, 1) }
  if lost == 0 { return none }

  start = burst?.start else Start { from: last_date else next.date, serial: next.serial }
  extent = Extent { to: max(start.from, next.date), lost, has_recovered: not is_lost }
  burst = if is_lost { Outage { start, extent } } else { none }
  Outage { start, extent }
}

// Puts each outage that this changes in `changed`, apart from an open blip.
pub fn Tracker.add(edit self, edit changed: Latest, next: Counted) {
  for side in Side.all {
    burst =
      follow(edit @on_path.on(side), @last_date, next, next.fates.on(side) is :lost) else continue
    if burst.extent.lost >= min_lost {
      changed.put(if side is :a { :a } else { :b }, burst)
    }
  }

  is_lost = next.fates.a is :lost and next.fates.b is :lost
  if follow(edit @on_both, @last_date, next, is_lost) is some(burst) {
    if burst.extent.lost >= min_lost {
      changed.put(:both, burst)
    } else if burst.extent.has_recovered {
      changed.put(:blip, burst)
    }
  }

  @last_date = next.date
}

// A blip that may yet grow into a `both`. It stays with its run until that's decided, so that it
// can't push an older blip out for good and then leave.
pub fn Tracker.open_blip(self) -> Outage? {
  burst = try @on_both
  if burst.extent.lost < min_lost { burst } else { none }
}

// Ends every burst where it stands, since the next numbers are unobserved.
pub fn Tracker.cut_short(edit self, edit changed: Latest) {
  if @open_blip() is some(blip) { changed.put(:blip, blip) }
  self = Tracker()
}
