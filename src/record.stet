// All that has been counted for one stream, over all of its sender's runs.
must only panic explicitly

import ./bursts { Bursts }
import ./paths { Fate, PerPath, Side }
import ./tally { Count, Tally, increase }

// Counts of single datagrams on one path. None of them changes a number's fate.
pub data Oddities {
  reordered: Count = 0,  // a first copy that came after a higher number
  repeated: Count = 0,   // a further copy of a number that had already arrived
  expired: Count = 0,    // a copy that came after its number's waiting period
  stray: Count = 0,      // a copy whose counter and stamp disagree about its place in the run
}

pub data Record {
  runs: Count = 0,
  last_heard: Moment = Moment.epoch(),
  tally: Tally = Tally(),
  bursts: PerPath<Bursts> = PerPath { a: Bursts(), b: Bursts() },
  joint_bursts: Bursts = Bursts(),
  oddities: PerPath<Oddities> = PerPath { a: Oddities {}, b: Oddities {} },
  unobserved: Count = 0,  // numbers that were due while the collector wasn't able to listen
}

pub spec fn Record.accounted_for(self) -> Int { @tally.numbers + @unobserved }

// How many of a run's latest numbers were lost in a row. Each run has its own, so that the losses
// on either side of a restart aren't joined into one burst.
pub data Streaks { lost: PerPath<Count> = PerPath { a: 0, b: 0 }, lost_on_both: Count = 0 }

// Counts a run's next `amount` numbers, which all met the same fates.
pub fn Record.count(edit self, edit streaks: Streaks, fates: PerPath<Fate>, amount: Count) {
  claim @tally.numbers == old @tally.numbers + amount and @unobserved == old @unobserved

  if amount == 0 { return }
  @tally.add(fates, amount)
  for side in Side.all {
    @bursts.on(side).add(edit streaks.lost.on(side), fates.on(side) is :lost, amount)
  }

  @joint_bursts.add(edit streaks.lost_on_both, fates.a is :lost and fates.b is :lost, amount)
}

// Passes over a run's next `amount` numbers, whose fates aren't known.
pub fn Record.skip(edit self, edit streaks: Streaks, amount: Count) {
  if amount == 0 { return }
  increase(edit @unobserved, amount)
  streaks = Streaks {}
}
