// How often two things happened together over a number of trials, and Fisher's exact test of
// whether that could be chance.
import ./tally { Count, increase }

// A table this much less likely than the likeliest adds nothing that a reader would see.
const negligible = 1e-30

pub data Crosstab {
  both: Count = 0,
  first_only: Count = 0,
  second_only: Count = 0,
  neither: Count = 0,
}

pub fn Crosstab.add(edit self, first: Bool, second: Bool, trials: Count) {
  match (first, second) {
    (true, true) => increase(edit @both, trials)
    (true, false) => increase(edit @first_only, trials)
    (false, true) => increase(edit @second_only, trials)
    (false, false) => increase(edit @neither, trials)
  }
}

pub fn Crosstab.first(self) -> i128 { i128(@both) + @first_only }

fn Crosstab.second(self) -> i128 { i128(@both) + @second_only }

fn Crosstab.trials(self) -> i128 { @first() + @second_only + @neither }

// What `both` would be on average, if the two were independent.
pub fn Crosstab.expected(self) -> F64 {
  if @trials() == 0 { 0.0 } else { F64(@first()) * F64(@second()) / F64(@trials()) }
}

// The chance that `both` would be this high or higher, if the two were independent.
//
// It weighs each table that has the same totals against the likeliest of them, stepping outward one
// at a time. The usual formula's factorials would lose their precision at billions of trials.
pub fn Crosstab.p_value(self) -> F64 {
  likeliest = (@first() + 1) * (@second() + 1) / (@trials() + 2)
  var total = 1.0, tail = if likeliest >= @both { 1.0 } else { 0.0 }
  for step in [1, -1] {
    var both = likeliest, weight = 1.0
    while weight > negligible {
      weight *= @odds_of_step(both, step)
      both += step
      total += weight
      if both >= @both { tail += weight }
    }
  }

  tail / total
}

// How much likelier `both + step` is than `both`, given the totals. It's 0 if that's impossible.
fn Crosstab.odds_of_step(self, both: i128, step: Int) -> F64 {
  first_only = @first() - both
  second_only = @second() - both
  neither = @trials() - both - first_only - second_only
  if step > 0 {
    F64(first_only) * F64(second_only) / (F64(both + 1) * F64(neither + 1))
  } else {
    F64(both) * F64(neither) / (F64(first_only + 1) * F64(second_only + 1))
  }
}
