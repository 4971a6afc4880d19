// All that has been counted for one stream, over all of its sender's runs.
must only panic explicitly

import server/store
import ./bursts { Bursts }
import ./independence { Onsets, Recovery, Verdict }
import ./outage { Kind }
import ./paths { Fate, PerPath, Side }
import ./tally { Count, Tally, increase }

// Counts of single datagrams on one path. None of them changes a number's fate.
pub data Oddities {
  reordered: Count = 0,  // a first copy that came after a higher number
  repeated: Count = 0,   // a further copy of a number that had already arrived
  expired: Count = 0,    // a copy that came after its number's waiting period
  stray: Count = 0,      // a copy whose counter and stamp disagree about its place in the run
}

pub type Record {
  pub runs: Count = 0,
  pub last_heard: Moment = Moment.epoch(),
  pub readonly tally: Tally = Tally(),
  pub readonly bursts: PerPath<Bursts> = PerPath { a: Bursts(), b: Bursts() },
  pub readonly joint_bursts: Bursts = Bursts(),
  pub readonly onsets: PerPath<Onsets> = PerPath { a: Onsets(), b: Onsets() },
  pub oddities: PerPath<Oddities> = PerPath { a: Oddities {}, b: Oddities {} },
  pub readonly unobserved: Count = 0,  // numbers that were due while nobody was listening
}
  claim @onsets.a.incidents() <= @tally.a.lost and @onsets.b.incidents() <= @tally.b.lost

pub Record is store.Row

pub fn Record.new() -> Record { Record {} }

pub fn Record.accounted_for(self) -> i128 { i128(@tally.numbers) + @unobserved }

// How many of the bursts are outages of this kind, whether or not they're still kept.
pub fn Record.outages(self, kind: Kind) -> Int {
  match kind {
    :a => @bursts.a.of_outage_length()
    :b => @bursts.b.of_outage_length()
    :both => @joint_bursts.of_outage_length()
    :blip => @joint_bursts.total() - @joint_bursts.of_outage_length()
  }
}

// Whether every run and every number in an earlier record is still here, with the fate that it had.
pub fn Record.includes(self, earlier: Record) -> Bool {
  @runs >= earlier.runs and @unobserved >= earlier.unobserved and @tally.includes(earlier.tally)
}

// Whether this is `before` with one more repeated, expired or stray copy on this path, and no other
// change at all.
pub spec fn Record.has_one_more_spare(self, before: Record, side: Side) -> Bool {
  identical(Record { ..self, oddities: before.oddities }, before) and every path: Side {
    (now, was) = (@oddities.on(path), before.oddities.on(path))
    now.reordered == was.reordered
      and now.repeated >= was.repeated
      and now.expired >= was.expired
      and now.stray >= was.stray
      and now.repeated + now.expired + now.stray
        == was.repeated + was.expired + was.stray + if path == side { 1 } else { 0 }
  }
}

// How many of a run's latest numbers were lost in a row, or arrived. Each run has its own, so that
// the losses on either side of a restart aren't joined into one burst.
pub data Streaks {
  lost: PerPath<Count> = PerPath { a: 0, b: 0 },
  lost_on_both: Count = 0,
  recovery: PerPath<Recovery> = PerPath { a: Recovery {}, b: Recovery {} },
  pause: Count = 0,  // how many of its next numbers play no part in the test on incidents
}

pub spec fn Streaks.longest(self) -> Int {
  max(max(max(@lost.a, @lost.b), @lost_on_both), max(@recovery.a.arrived, @recovery.b.arrived))
}

// Whether what has been counted since `before` owes nothing to earlier numbers: each loss is a new
// burst of one, and nothing is a trial of incidents, for which it would have to follow a calm.
pub spec fn Record.starts_afresh(self, before: Record) -> Bool {
  @onsets == before.onsets
    and are_single(before.bursts.a, @bursts.a, @tally.a.lost - before.tally.a.lost)
    and are_single(before.bursts.b, @bursts.b, @tally.b.lost - before.tally.b.lost)
    and are_single(
      before.joint_bursts,
      @joint_bursts,
      @tally.either.lost - before.tally.either.lost,
    )
}

spec fn are_single(before: Bursts, after: Bursts, losses: Int) -> Bool {
  after.total() == before.total() + losses and after.longest <= max(before.longest, 1)
}

spec fn Record.coincidences_since(self, before: Record, side: Side) -> Int {
  @onsets.on(side).trials.both - before.onsets.on(side).trials.both
}

// Counts a run's next `amount` numbers, which all met the same fates. Only a gap has several.
pub fn Record.count(edit self, edit streaks: Streaks, fates: PerPath<Fate>, amount: Count) {
  require amount <= 1 or (fates.a is :lost and fates.b is :lost)
  claim @tally.numbers == old @tally.numbers + amount and @unobserved == old @unobserved
  claim every side: Side {
    every fate: Fate {
      @tally.of(side, fate)
        == (old @tally).of(side, fate) + if fate == fates.on(side) { amount } else { 0 }
    }
  }

  spec is_lost_on_both = fates.a is :lost and fates.b is :lost
  claim @tally.either.lost == old @tally.either.lost + if is_lost_on_both { amount } else { 0 }

  claim if old streaks == Streaks {} and amount == 1 { @starts_afresh(old self) }
  claim if old streaks == Streaks {} { streaks.longest() <= amount and streaks.pause == 0 }

  // The 1,000 numbers after a coincidence play no part in either path's test, and nothing in them
  // lengthens that pause. So brief trouble adds one coincidence at most to each.
  claim every side: Side { 0 <= @coincidences_since(old self, side) <= 1 }
  claim if @coincidences_since(old self, :a) + @coincidences_since(old self, :b) > 0 {
    streaks.pause == max(1000 - (amount - 1), 0)
  } else {
    streaks.pause == max(old streaks.pause - amount, 0)
  }

  claim if old streaks.pause > 0 {
    @onsets.a.trials == old @onsets.a.trials and @onsets.b.trials == old @onsets.b.trials
  }

  // A loss after eight arrivals is an incident, even in a pause.
  claim every side: Side {
    begins = amount > 0 and fates.on(side) is :lost and (old streaks).recovery.on(side).arrived >= 8
    @onsets.on(side).incidents() == (old @onsets).on(side).incidents() + if begins { 1 } else { 0 }
  }

  if amount == 0 { return }
  @tally.add(fates, amount)

  a_lost = fates.a is :lost
  b_lost = fates.b is :lost
  @bursts.a.add(edit streaks.lost.a, a_lost, amount)
  @bursts.b.add(edit streaks.lost.b, b_lost, amount)
  @joint_bursts.add(edit streaks.lost_on_both, a_lost and b_lost, amount)
  is_lost = PerPath { a: a_lost, b: b_lost }
  independence.add(edit @onsets, edit streaks.recovery, edit streaks.pause, is_lost, amount)
}

// Passes over a run's next `amount` numbers, whose fates aren't known.
pub fn Record.skip(edit self, edit streaks: Streaks, amount: Count) {
  if amount == 0 { return }
  increase(edit @unobserved, amount)
  streaks = Streaks {}
}

pub fn Record.verdict(self) -> Verdict? {
  // Too few losses give no verdict.
  claim if @tally.a.lost < 10 or @tally.b.lost < 10 { result is none }

  // Paths are never called independent until the test has seen ten incidents of each.
  claim if result?.finding == :independent {
    every side: Side {
      @onsets.on(side).trials.both + @onsets.on(side).trials.first_only >= 10
    }
  }

  claim identical(result, independence.verdict(@tally, @onsets))

  independence.verdict(@tally, @onsets)
}
