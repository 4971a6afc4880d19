// Decides whether two paths fail independently.
//
// Losses come in bursts, so it won't do to treat each number as a separate trial: two long outages
// that happen to overlap once would look like overwhelming proof. The test for dependence counts
// incidents instead, and asks whether one path begins them more often while the other is losing.
// A lossy spell holds many incidents, so only the first that falls in an outage is a coincidence.
// Two such spells can overlap too, so the test pauses after each coincidence.
must only panic explicitly

import server/store
import ./crosstab { Crosstab }
import ./paths { PerPath }
import ./tally { Count, Tally, increase }

// A loss begins a new incident if this many numbers in a row arrived on its path before it.
const calm_length = 8

// A shared fault can take different numbers from each path, so a path is still losing for this many
// numbers after a loss.
const reach = 3

// This many numbers after a coincidence are no trials, for either path.
const pause_length = 1_000
pub const min_incidents = 10
const significance = 0.001

// How one path of a run has fared lately.
pub data Recovery {
  arrived: Count = 0,           // numbers in a row
  has_coincided: Bool = false,  // whether the other path began an incident during this one's
}

// Whether the path lost its next number or any of the three before it. That's unknown for a run's
// first three, but they can't follow a calm.
fn Recovery.is_losing(self, is_next_lost: Bool) -> Bool {
  claim result == (is_next_lost or @arrived < 3)

  is_next_lost or @arrived < reach
}

// One path's incidents. Each number that follows a calm is a trial of two things: whether this path
// lost it, and whether the other was losing, in an incident that hasn't yet had a coincidence.
pub type Onsets {
  pub readonly trials: Crosstab = Crosstab {},
  paused_incidents: Count = 0,  // those that began in a pause, and so aren't among the trials
}

pub Onsets is store.Row

pub fn Onsets.new() -> Onsets { Onsets {} }

pub fn Onsets.incidents(self) -> i128 { @trials.first() + @paused_incidents }

// Takes one path's part in a run's next `amount` numbers. Returns whether the first is a
// coincidence.
fn Onsets.add(
  edit self,
  edit own: Recovery,
  edit other: Recovery,
  is_lost: Bool,
  is_other_losing: Bool,
  is_paused: Bool,
  amount: Count,
) -> Bool {
  require amount == 1 or (is_lost and amount > 0)
  spec begins_incident = is_lost and old own.arrived >= 8
  claim @incidents() == (old self).incidents() + if begins_incident { 1 } else { 0 }

  // An incident has at most one coincidence, and lasts until eight numbers arrive in a row.
  spec coincides =
    begins_incident and is_other_losing and not old other.has_coincided and not is_paused
  claim result == coincides
  claim @trials.both == old @trials.both + if coincides { 1 } else { 0 }
  claim other.has_coincided == (old other.has_coincided or coincides)
  claim own.has_coincided == (old own.has_coincided and own.arrived < 8)

  follows_calm = own.arrived >= calm_length
  could_coincide = is_other_losing and not other.has_coincided
  is_coincidence = follows_calm and is_lost and could_coincide and not is_paused
  if follows_calm and not is_paused { @trials.add(is_lost, could_coincide, 1) }
  if follows_calm and is_paused and is_lost { increase(edit @paused_incidents, 1) }
  if is_coincidence { other.has_coincided = true }

  if is_lost { own.arrived = 0 } else { increase(edit own.arrived, 1) }
  if own.arrived >= calm_length { own.has_coincided = false }
  is_coincidence
}

// Takes a run's next `amount` numbers. `pause` is how many are left of the one that the run is in.
pub fn add(
  edit onsets: PerPath<Onsets>,
  edit recovery: PerPath<Recovery>,
  edit pause: Count,
  is_lost: PerPath<Bool>,
  amount: Count,
) {
  require amount == 1 or (is_lost.a and is_lost.b and amount > 0)

  // Both paths are judged on how things stood before this number, so each can have a coincidence.
  is_paused = pause > 0
  a_losing = recovery.a.is_losing(is_lost.a)
  b_losing = recovery.b.is_losing(is_lost.b)
  on_a = onsets.a.add(edit recovery.a, edit recovery.b, is_lost.a, b_losing, is_paused, amount)
  on_b = onsets.b.add(edit recovery.b, edit recovery.a, is_lost.b, a_losing, is_paused, amount)
  pause = max(if on_a or on_b { pause_length - (amount - 1) } else { pause - amount }, 0)
}

// Every number, by which paths lost it.
pub fn losses(tally: Tally) -> Crosstab {
  claim result.both == tally.either.lost
  claim result.both + result.first_only == tally.a.lost
    and result.both + result.second_only == tally.b.lost
  claim result.both + result.first_only + result.second_only + result.neither == tally.numbers

  both = tally.either.lost
  first_only = tally.a.lost - both
  Crosstab {
    both,
    first_only,
    second_only: tally.b.lost - both,
    neither: tally.numbers - tally.b.lost - first_only,
  }
}

pub type Finding =
  | dependent  // Incidents begin together more often than chance allows.
  // Too many numbers were lost on both, but a few unlucky overlaps could explain it. Or too few
  // incidents began outside a pause for the test to have shown anything.
  | inconclusive
  | independent  // Neither incidents nor lost numbers coincide more than by chance.

// The p-value is that of the test on incidents.
pub data Verdict { finding: Finding, p_value: F64 }

pub fn verdict(tally: Tally, onsets: PerPath<Onsets>) -> Verdict? {
  claim (result is none) == (onsets.a.incidents() < 10 or onsets.b.incidents() < 10)

  // The finding is the one that its p-value earns.
  claim if result is some(verdict) { (verdict.finding is :dependent) == (verdict.p_value < 0.001) }
  claim if result is some(verdict) {
    identical(
      verdict.p_value,
      min(2 * min(onsets.a.trials.p_value(), onsets.b.trials.p_value()), 1.0),
    )
  }

  // Paths are called independent exactly when neither test is significant, and each has had ten
  // incidents outside pauses.
  spec has_evidence = onsets.a.trials.first() >= 10 and onsets.b.trials.first() >= 10
  claim if result is some(verdict) {
    (verdict.finding is :independent)
      == (has_evidence and not (verdict.p_value < 0.001 or losses(tally).p_value() < 0.001))
  }

  if min(onsets.a.incidents(), onsets.b.incidents()) < min_incidents { return none }

  // A shared fault may reach either path first. Trying both doubles the chance of a fluke.
  p_value = min(2 * min(onsets.a.trials.p_value(), onsets.b.trials.p_value()), 1.0)
  tested_incidents = min(onsets.a.trials.first(), onsets.b.trials.first())
  finding: Finding = if p_value < significance {
    :dependent
  } else if losses(tally).p_value() < significance or tested_incidents < min_incidents {
    :inconclusive
  } else {
    :independent
  }

  Verdict { finding, p_value }
}
