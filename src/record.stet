// All that has been counted for one stream, over all of its sender's runs.
must only panic explicitly

import ./paths { PerPath }
import ./tally { Count, Tally }

// Counts of single datagrams on one path. None of them changes a number's fate.
pub data Oddities {
  reordered: Count = 0,  // a first copy that came after a higher number
  repeated: Count = 0,   // a further copy of a number that had already arrived
  expired: Count = 0,    // a copy that came after its number's waiting period
  stray: Count = 0,      // a copy whose counter and stamp disagree about its place in the run
}

pub data Record {
  runs: Count = 0,
  last_heard: Moment = Moment.epoch(),
  tally: Tally = Tally(),
  oddities: PerPath<Oddities> = PerPath { a: Oddities {}, b: Oddities {} },
  unobserved: Count = 0,  // numbers that were due while the collector wasn't able to listen
}

pub spec fn Record.accounted_for(self) -> Int { @tally.numbers + @unobserved }
