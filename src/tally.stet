// How many numbers were timely, late and lost.
must only panic explicitly

import server/store
import ./paths { Fate, PerPath, Side }

pub type Count = Int where it >= 0

// Even at a billion numbers a second, a count has room for 292 years.
pub fn increase(edit count: Count, amount: Count) {
  claim count == old count + amount

  count = count.checked_add(amount) else panic("a count stays below 2^63")
}

pub data FateCounts { timely: Count = 0, late: Count = 0, lost: Count = 0 }

spec fn FateCounts.of(self, fate: Fate) -> Int {
  match fate {
    :timely => @timely
    :late => @late
    :lost => @lost
  }
}

spec fn grew_only_in(before: FateCounts, after: FateCounts, fate: Fate, amount: Int) -> Bool {
  every other: Fate {
    after.of(other) == before.of(other) + if other == fate { amount } else { 0 }
  }
}

fn FateCounts.includes(self, earlier: FateCounts) -> Bool {
  @timely >= earlier.timely and @late >= earlier.late and @lost >= earlier.lost
}

fn FateCounts.add(edit self, fate: Fate, amount: Count) {
  match fate {
    :timely => increase(edit @timely, amount)
    :late => increase(edit @late, amount)
    :lost => increase(edit @lost, amount)
  }
}

pub type Tally {
  pub readonly numbers: Count = 0,
  pub readonly a: FateCounts = FateCounts {},
  pub readonly b: FateCounts = FateCounts {},
  pub readonly either: FateCounts = FateCounts {},  // by the better of a number's two fates
}
  // Each number has exactly one fate on each path.
  claim i128(@a.timely) + @a.late + @a.lost == @numbers
  claim i128(@b.timely) + @b.late + @b.lost == @numbers
  claim i128(@either.timely) + @either.late + @either.lost == @numbers

  // Two paths never look worse than one of them alone.
  claim @either.lost <= min(@a.lost, @b.lost) and @either.timely >= max(@a.timely, @b.timely)

  // What only A lost was delivered by B.
  claim @a.lost - @either.lost <= @numbers - @b.lost

pub Tally is store.Row

pub fn Tally.new() -> Tally { Tally {} }

pub spec fn Tally.of(self, side: Side, fate: Fate) -> Int {
  if side is :a { @a.of(fate) } else { @b.of(fate) }
}

pub fn Tally.includes(self, earlier: Tally) -> Bool {
  @a.includes(earlier.a) and @b.includes(earlier.b) and @either.includes(earlier.either)
}

// Counts `amount` numbers that all met the same fates.
pub fn Tally.add(edit self, fates: PerPath<Fate>, amount: Count) {
  claim @numbers == old @numbers + amount
  claim grew_only_in(old @a, @a, fates.a, amount) and grew_only_in(old @b, @b, fates.b, amount)

  // A number is lost on both paths exactly when it arrived on neither.
  spec is_lost_on_both = fates.a is :lost and fates.b is :lost
  claim @either.lost == old @either.lost + if is_lost_on_both { amount } else { 0 }

  // It's timely on either exactly when it's timely on one.
  spec is_timely = fates.a is :timely or fates.b is :timely
  claim @either.timely == old @either.timely + if is_timely { amount } else { 0 }

  increase(edit @numbers, amount)
  @a.add(fates.a, amount)
  @b.add(fates.b, amount)
  @either.add(paths.better(fates.a, fates.b), amount)
}

test "each pair of fates is counted on both paths, and by the better of the two" {
  var tally = Tally()
  for a in Fate.all {
    for b in Fate.all {
      tally.add(PerPath { a, b }, if a is :late { 10 } else { 1 })
    }
  }

  expect tally.numbers == 36
  expect tally.a == FateCounts { timely: 3, late: 30, lost: 3 }
  expect tally.b == FateCounts { timely: 12, late: 12, lost: 12 }
  expect tally.either == FateCounts { timely: 14, late: 21, lost: 1 }
}
