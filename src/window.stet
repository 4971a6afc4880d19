// The numbers of one run that are still in their waiting period. Only those that have arrived take
// any room, so an outage costs the same however long it is.
must only panic explicitly

import ./paths { Fate, PerPath, Side }
import ./tally { Count }

// A probe's place in its run. Unlike the counter on the wire, it doesn't wrap around.
pub type Number = Int where -(1 << 61) <= it <= 1 << 61

// Returns the number that has this counter and is closest to `near`.
pub fn unwrap(counter: u32, near: Number) -> Int {
  // Whichever number the sender meant is recovered, if it's within half a lap of the counter.
  claim every meant: Int {
    if meant.floor_mod(1 << 32) == counter and near - (1 << 31) <= meant < near + (1 << 31) {
      result == meant
    }
  }

  half_lap = 1 << 31
  near - half_lap + (Int(counter) - near + half_lap).floor_mod(2 * half_lap)
}

// A number's stamp, when its first copy was heard, and when it was then taken to be due. These are
// fixed, so that no later probe can move its waiting period, and no change of the date can redate
// it.
pub data Timing {
  sent: Duration,
  heard: MonotonicTime,
  due: MonotonicTime,
  due_date: Moment,
  forecast: MonotonicTime,  // from `Baseline.forecast`, for judging whether it was observed
} where due <= heard

// A number that has been heard of. Its fate on a path is `lost` until it arrives there.
pub data Slot { number: Number, timing: Timing, fates: PerPath<Fate> }

// A slot that has left the window, and how many numbers just before it never arrived at all.
pub data Closed { missing: Count, slot: Slot }

pub type Arrival = first | repeated | expired

pub type Window {
  // Every number through this is closed. It's none until one is, since a run begins with the
  // lowest number that arrives, and that needn't be the first to arrive.
  pub readonly last_closed: Number?,
  waiting: Deque<Slot> = Deque(),
}
  claim every i in 0..@waiting.size {
    every j in 0..i { @waiting[j].number < @waiting[i].number }
  }
  claim every i in 0..@waiting.size { is_after(@waiting[i].number, @last_closed) }

fn is_after(number: Int, last: Number?) -> Bool { not (last is some(bound) and number <= bound) }

pub fn Window.new(last_closed: Number? = none) -> Window { Window { last_closed } }

pub fn Window.is_closed(self, number: Int) -> Bool { not is_after(number, @last_closed) }

pub fn Window.oldest(self) -> Slot? {
  claim every number: Number {
    if result is some(slot) and number >= slot.number {
      number > slot.number or @find(number) == slot
    } else {
      @find(number) is none
    }
  }

  @waiting.first()
}

// Returns where this number's slot is, or would go.
fn Window.position(self, number: Number) -> Size {
  claim result <= @waiting.size
  claim every i in 0..@waiting.size { (i < result) == (@waiting[i].number < number) }

  var low = 0, high = @waiting.size
  while low < high {
    middle = (low + high) / 2
    if @waiting[middle].number < number { low = middle + 1 } else { high = middle }
  }

  low
}

// Returns this number's slot, if it's waiting.
pub fn Window.find(self, number: Number) -> Slot? {
  claim every i in 0..@waiting.size { @waiting[i].number != number or result == @waiting[i] }
  claim if result is some(slot) {
    slot.number == number and any i in 0..@waiting.size { @waiting[i] == slot }
  }

  slot = try @waiting.get(@position(number))
  if slot.number == number { slot } else { none }
}

pub spec fn Window.fate(self, number: Number, side: Side) -> Fate {
  if @find(number) is some(slot) { slot.fates.on(side) } else { :lost }
}

// How many waiting numbers have this fate so far.
pub spec fn Window.count(self, side: Side, fate: Fate) -> Int {
  @waiting.items().count(slot => slot.fates.on(side) == fate)
}

pub spec fn Window.count_arrived(self) -> Int {
  @waiting.items().count(slot => slot.fates.a is not :lost or slot.fates.b is not :lost)
}

// Notes that a copy of a number arrived. Only the first on each path sets its fate there.
pub fn Window.mark(edit self, number: Number, timing: Timing, side: Side, fate: Fate) -> Arrival {
  claim @last_closed == old @last_closed
  claim (result is :expired) == (fate is :lost or @is_closed(number))

  // The first copy on a path sets the number's fate on that path, and nothing else changes.
  spec is_first = not (old self).is_closed(number) and (old self).fate(number, side) is :lost
  claim (result is :first) == (is_first and fate is not :lost)
  claim every path: Side {
    @fate(number, path)
      == if is_first and path == side { fate } else { (old self).fate(number, path) }
  }

  claim if not @is_closed(number) {
    @find(number)?.timing == ((old self).find(number)?.timing else timing)
  }

  claim every other: Number { other == number or @find(other) == (old self).find(other) }
  claim if (old self).find(number) is not none and result is not :first {
    identical(self, old self)
  }

  if @is_closed(number) { return :expired }
  at = @position(number)
  if @waiting.get(at)?.number != number {
    @waiting.insert(at, Slot { number, timing, fates: PerPath { a: :lost, b: :lost } })
  }

  is_new = @waiting[at].fates.on(side) is :lost
  if is_new { @waiting[at].fates.on(side) = fate }

  // Steps for the claims on `find` and `fate`: where this slot is, and where the others went.
  prove @find(number) == @waiting[at]
  spec added = @waiting.size - old @waiting.size
  prove every i in 0..old @waiting.size {
    slot = (old @waiting)[i]
    slot.number == number or @waiting[if i < at { i } else { i + added }] == slot
  }

  if fate is :lost { :expired } else if is_new { :first } else { :repeated }
}

// Closes the oldest slot, and the gap before it.
pub fn Window.close_oldest(edit self) -> Closed {
  require @oldest() is not none
  claim result.slot == (old self).oldest()

  // It returns exactly the numbers that it closes, so none is counted twice and none is skipped.
  claim not (old self).is_closed(result.slot.number) and @last_closed == result.slot.number
  claim if old @last_closed is some(last) { result.missing == result.slot.number - last - 1 }

  // Every other slot stays, so no number that arrived is among the missing.
  claim [result.slot] + @waiting.items() == (old @waiting).items()
  claim every number: Number {
    @find(number) == if number == result.slot.number { none } else { (old self).find(number) }
  }

  claim every side: Side {
    every fate: Fate {
      @count(side, fate)
        == (old self).count(side, fate) - if result.slot.fates.on(side) == fate { 1 } else { 0 }
    }
  }

  // Nothing is missing before a run's first number, whatever that number is.
  claim if old @last_closed is none { result.missing == 0 }

  slot = @waiting.pop_front() else never
  prove every i in 0..@waiting.size { @waiting[i] == (old @waiting)[i + 1] }
  if @waiting.is_empty() { @waiting.shrink_to_fit() }  // A run is kept long after it has ended.
  missing = if @last_closed is some(last) { slot.number - last - 1 } else { 0 }
  @last_closed = slot.number
  Closed { missing, slot }
}
