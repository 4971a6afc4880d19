// Measures bursts, which are stretches of consecutive numbers that were all lost.
must only panic explicitly

import server/store
import ./outage
import ./tally { Count, increase }

// Bursts are grouped by length. These are the shortest in each group. Saved counts depend on them.
pub const group_starts: [Int; 5] = [1, 2, 10, 100, 1000]

// A record knows how many outages it has had only by this group, and each save checks its lists
// against that. So the build stops unless a group starts just where outages do.
const outage_group = group_starts.find(outage.min_lost) else panic("no group starts at min_lost")

// A burst that's still going on is included, at its length so far.
pub type Bursts {
  pub readonly longest: Count = 0,
  at_least: [Count; 5] = [0; 5],  // how many bursts have reached the start of each group
}

pub Bursts is store.Row

pub fn Bursts.new() -> Bursts { Bursts {} }

pub fn Bursts.total(self) -> Count { @at_least[0] }

pub fn Bursts.of_outage_length(self) -> Count { @at_least[outage_group] }

pub fn Bursts.by_group(self) -> List<Int> {
  List.filled_by(@at_least.size, group => {
    longer = if group + 1 < @at_least.size { @at_least[group + 1] } else { 0 }
    @at_least[group] - longer
  })
}

// Takes a run's next `amount` numbers. `current` is the length of the burst that the run is in.
pub fn Bursts.add(edit self, edit current: Count, is_lost: Bool, amount: Count) {
  require amount > 0
  claim current == if is_lost { old current + amount } else { 0 }
  claim @longest == max(old @longest, current)
  claim @total() == (old self).total() + if is_lost and old current == 0 { 1 } else { 0 }

  if not is_lost {
    current = 0
    return
  }

  before = current
  increase(edit current, amount)
  @longest = max(@longest, current)
  for group, start in group_starts {
    if before < start <= current { increase(edit @at_least[group], 1) }
  }
}

test "a burst is counted once, in the group for its whole length" {
  var bursts = Bursts(), current: Count = 0
  in_pieces: List<List<Count>> = [[1], [1, 1], [8, 1], [5, 5], [1, 998], [999, 1], [3]]
  for pieces in in_pieces {
    bursts.add(edit current, false, 1)
    for amount in pieces { bursts.add(edit current, true, amount) }
  }

  expect bursts.by_group() == [1, 3, 1, 1, 1]
  expect bursts.total() == 7 and bursts.longest == 1000
}
