// Decides whether a number was observed, so that what the collector missed is never a path's loss.
//
// The collector has missed nothing since `watching_since`, which is when it last started, stalled
// or overflowed. A copy that came before then looks just like a lost one. So a number is observed
// only if it was due since then, and `Observer.judge` has the whole of that rule.
must only panic explicitly

import ./paths { PerPath, Side }
import ./window { Slot }

// What a run knows of a number whose waiting period has ended.
pub data Evidence {
  slot: Slot,
  is_first_of_run: Bool,
  revised_due: MonotonicTime,  // by the run's baseline now, which later probes may have moved
}

pub data Ruling {
  is_observed: Bool,
  is_gap_observed: Bool,      // of the numbers just before it that never arrived at all
  not_before: MonotonicTime,  // the soonest that a copy of it may have come
}

// What one run has shown of itself, as far as that bears on the collector's misses.
pub type Observer {
  // When each path last brought a copy in time, of any number.
  path_last_arrived: PerPath<MonotonicTime?> = PerPath { a: none, b: none },

  // Of the numbers that have been judged, take the last that each path delivered. This is when that
  // number was first heard, on either path.
  number_first_heard: PerPath<MonotonicTime?> = PerPath { a: none, b: none },

  // From the last ruling. Later numbers were sent later, so it holds for them too.
  pub readonly not_before: MonotonicTime? = none,
}

pub fn Observer.new() -> Observer { Observer {} }

pub fn Observer.note_arrival(edit self, side: Side, now: MonotonicTime) {
  @path_last_arrived.on(side) = now
}

pub fn Observer.note_ruling(edit self, slot: Slot, ruling: Ruling) {
  if slot.fates.a is not :lost { @number_first_heard.a = slot.timing.heard }
  if slot.fates.b is not :lost { @number_first_heard.b = slot.timing.heard }
  @not_before = ruling.not_before
}

// Whether the run has got past the collector's last miss.
pub spec fn Observer.is_watching(self, watching_since: MonotonicTime) -> Bool {
  @not_before is some(time) and time >= watching_since
}

// Rules on a run's next number, and on the gap before it.
pub fn Observer.judge(
  self,
  evidence: Evidence,
  wait: Duration,
  watching_since: MonotonicTime,
) -> Ruling {
  Slot { timing, fates, .. } = evidence.slot
  hindsight = @due_in_hindsight(evidence, wait, watching_since)
  not_before = if evidence.is_first_of_run {
    hindsight  // There are no earlier numbers to go by.
  } else {
    min(hindsight, @soonest_missed_copy(evidence.slot, wait, watching_since))
  }

  is_observed = if fates.a is :lost or fates.b is :lost {
    // A path would be blamed, so any sign that its copy came during the miss is enough to spare it.
    not_before >= watching_since
  } else {
    // Both copies are here, so none was missed. And if later stamps have leapt ahead by a whole
    // `wait`, they say nothing about this number, which keeps the time that it was first given.
    has_leapt = timing.heard - evidence.revised_due >= wait
    hindsight >= watching_since or (has_leapt and timing.due >= watching_since)
  }

  // A gap has no stamps of its own, so the numbers on both sides of it have to be past the miss.
  is_gap_observed = is_since(@not_before, watching_since) and not_before >= watching_since
  Ruling { is_observed, is_gap_observed, not_before }
}

// How soon a number may have been due, going by the probes that have come since. Its first copy may
// have been slow, and then the other may have passed during the miss. Once both paths have
// delivered, the stamps say how slow, though they're believed only up to `wait`. Until then, the
// silent path may be the quicker by all of that.
fn Observer.due_in_hindsight(
  self,
  evidence: Evidence,
  wait: Duration,
  watching_since: MonotonicTime,
) -> MonotonicTime {
  timing = evidence.slot.timing
  knows_both = is_since(@path_last_arrived.a, watching_since)
    and is_since(@path_last_arrived.b, watching_since)
  limit = timing.heard - wait
  due = min(if knows_both { max(evidence.revised_due, limit) } else { limit }, timing.due)
  min(@after_last_ruling(due), timing.heard)
}

// How soon a copy that the collector missed may have come, going by the probes before it. A path
// that has delivered no number up to this one since the miss may have been quicker meanwhile, by up
// to `wait`.
fn Observer.soonest_missed_copy(
  self,
  slot: Slot,
  wait: Duration,
  watching_since: MonotonicTime,
) -> MonotonicTime {
  are_both_back = @is_back(:a, slot, watching_since) and @is_back(:b, slot, watching_since)
  @after_last_ruling(if are_both_back { slot.timing.forecast } else { slot.timing.forecast - wait })
}

// Whether the last number that this path delivered, up to this one, was first heard since the miss.
fn Observer.is_back(self, side: Side, slot: Slot, watching_since: MonotonicTime) -> Bool {
  if slot.fates.on(side) is :lost {
    is_since(@number_first_heard.on(side), watching_since)
  } else {
    slot.timing.heard >= watching_since
  }
}

fn Observer.after_last_ruling(self, time: MonotonicTime) -> MonotonicTime {
  max(time, @not_before else time)
}

fn is_since(event: MonotonicTime?, watching_since: MonotonicTime) -> Bool {
  event is some(time) and time >= watching_since
}

// ## What the rule guarantees
//
// `Run.count_oldest` is proved to count just as it's ruled, so these hold of the record too.

// A collector that's watching hides no loss.
pub proof fn hides_nothing_in_view(
  observer: Observer,
  evidence: Evidence,
  wait: Duration,
  watching_since: MonotonicTime,
) {
  spec ruling = observer.judge(evidence, wait, watching_since)
  spec timing = evidence.slot.timing
  spec is_in_view = ruling.is_observed and ruling.not_before >= watching_since

  // While it's watching, every number gets a fate, whatever any stamp says.
  claim if observer.is_watching(watching_since) and timing.heard >= watching_since {
    is_in_view and ruling.is_gap_observed
  }

  // It's watching, by its own clock, once a copy comes in time a whole `wait` after its last miss.
  // But the run's earlier numbers may show that this was only a slow one.
  spec begins_watch = timing.heard - timing.due < wait
    and timing.heard - watching_since >= wait
    and (evidence.is_first_of_run or timing.forecast - watching_since >= wait)
  claim if begins_watch { is_in_view }
}

// No path is blamed for what the collector may have missed.
pub proof fn blames_no_miss(
  observer: Observer,
  evidence: Evidence,
  wait: Duration,
  watching_since: MonotonicTime,
) {
  spec ruling = observer.judge(evidence, wait, watching_since)
  spec timing = evidence.slot.timing
  spec was_watching = observer.is_watching(watching_since)
  spec lacks_copy = evidence.slot.fates.a is :lost or evidence.slot.fates.b is :lost
  spec counts_nothing = not ruling.is_gap_observed and not ruling.is_observed
  spec counts_no_loss = not ruling.is_gap_observed and not (ruling.is_observed and lacks_copy)

  // A number that was heard before the miss isn't counted, and a later miss always ends the watch.
  claim if timing.heard < watching_since { counts_nothing }
  claim ruling.not_before <= timing.heard

  // Until the run has got past the miss, no gap is counted. So a run's first number brings no
  // losses before it, and nor does the first after downtime.
  claim if not was_watching { not ruling.is_gap_observed }

  // Nor is a number that was due before the miss.
  claim if not was_watching and timing.due < watching_since { counts_nothing }

  // Nor is a loss that the run's earlier probes show to be that old, even those before a restart.
  spec is_resuming = not was_watching and not evidence.is_first_of_run
  claim if is_resuming and timing.forecast < watching_since and wait > 0s { counts_no_loss }

  // Nor, just after the miss, is one that a quicker probe has since shown to be that old.
  spec is_just_after = not was_watching and timing.heard - wait < watching_since
  claim if is_just_after and evidence.revised_due < watching_since { counts_no_loss }

  // Nor is any loss just then if a path has delivered nothing since, as it may be the quicker.
  claim every side: Side {
    has_delivered = observer.path_last_arrived.on(side) is some(time) and time >= watching_since
    if is_just_after and not has_delivered { counts_no_loss }
  }
}
