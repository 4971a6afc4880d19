// Follows one run of a sender, from its start to its stop. Each run has its own numbers and its own
// clock, so the step from one run's last number to the next run's first is never seen as a gap.
must only panic explicitly

import ./baseline { Baseline }
import ./paths { Fate, PerPath }
import ./probe { Probe }
import ./record { Record, Streaks }
import ./tally { increase }
import ./window { Number, Window }

// Both are measured from when a number was due.
pub data Periods { timely: Duration, wait: Duration }

fn Periods.fate(self, delay: Duration) -> Fate {
  if delay >= @wait { :lost } else if delay > @timely { :late } else { :timely }
}

pub data Stamp { number: Number, sent: Duration }

// What the collector has to know after its own restart, to count no number again.
pub data Progress { newest: Stamp, last_closed: Number? }

pub type Run {
  newest: Stamp,  // the highest number on either path
  window: Window = Window(),
  baseline: Baseline = Baseline(),
  highest: PerPath<Number?> = PerPath { a: none, b: none },
  streaks: Streaks = Streaks {},
  last_closed_due: MonotonicTime? = none,
}

pub fn Run.beginning_with(first: Probe) -> Run {
  Run { newest: Stamp { number: first.counter, sent: first.sent } }
}

pub fn Run.progress(self) -> Progress {
  Progress { newest: @newest, last_closed: @window.last_closed }
}

pub fn Run.resume(progress: Progress) -> Run {
  Run { newest: progress.newest, window: Window(progress.last_closed) }
}

pub fn Run.has_numbers_waiting(self) -> Bool { @window.oldest() is not none }

// Returns none if the counter puts the probe on one side of the newest, and its stamp on the other.
// A replay from half a lap ago looks like that, and would otherwise open a gap of billions.
fn Run.number_of(self, probe: Probe) -> Number? {
  number = try Number.of(window.unwrap(probe.counter, @newest.number))
  if number > @newest.number and probe.sent < @newest.sent { return none }
  if number < @newest.number and probe.sent > @newest.sent { return none }
  number
}

pub fn Run.receive(
  edit self,
  edit record: Record,
  probe: Probe,
  now: MonotonicTime,
  periods: Periods,
) {
  // An arrival never changes what has been counted.
  claim record.tally == old record.tally and @window.last_closed == old @window.last_closed

  edit oddities = record.oddities.on(probe.side)
  number = @number_of(probe) else return increase(edit oddities.stray, 1)
  if @window.is_closed(number) { return increase(edit oddities.expired, 1) }

  if number > @newest.number { @newest = Stamp { number, sent: probe.sent } }
  @baseline.observe(probe.sent, now)
  fate = periods.fate(now - @baseline.due(probe.sent))
  match @window.mark(number, probe.sent, probe.side, fate) {
    :expired => increase(edit oddities.expired, 1)
    :repeated => increase(edit oddities.repeated, 1)
    :first if @highest.on(probe.side) is some(highest) and number < highest =>
      increase(edit oddities.reordered, 1)
    :first => @highest.on(probe.side) = number
  }
}

// Counts every number that was due by `cutoff`. The collector has missed nothing that reached it
// since `watching_since`, and can't answer for what was due before that.
pub fn Run.settle(
  edit self,
  edit record: Record,
  cutoff: MonotonicTime,
  watching_since: MonotonicTime,
) {
  // It doesn't stop while the oldest number is overdue.
  claim if @window.oldest() is some(slot) { @baseline.due(slot.sent) > cutoff }

  // The record grows by exactly the numbers that were closed.
  claim if old @window.last_closed is some(from) {
    @window.last_closed is some(to)
      and record.accounted_for() == (old record).accounted_for() + to - from
  }

  while @window.oldest() is some(slot) and @baseline.due(slot.sent) <= cutoff {
    @count_oldest(edit record, watching_since)
  }
}

fn Run.count_oldest(edit self, edit record: Record, watching_since: MonotonicTime) {
  require @window.oldest() is not none
  spec oldest = (old @window).oldest() else never
  spec is_watched = (old @baseline).due(oldest.sent) >= watching_since
  spec was_watched = old @last_closed_due is some(then) and then >= watching_since
  spec closed_before = old @window.last_closed else (oldest.number - 1)

  claim @window.last_closed == oldest.number
  claim record.accounted_for() == (old record).accounted_for() + oldest.number - closed_before

  // While the collector is watching, every number gets a fate.
  claim if was_watched and is_watched { record.unobserved == old record.unobserved }

  // No path is blamed for a number that was due while it wasn't.
  claim if not is_watched { record.tally == old record.tally }

  // A run's first number brings no losses before it, and nor does the first after downtime.
  claim if not was_watched { record.tally.numbers <= old record.tally.numbers + 1 }

  // If a number arrived and follows straight on from the last, nothing is lost on both paths.
  spec has_arrived = oldest.fates.a is not :lost or oldest.fates.b is not :lost
  claim if has_arrived and oldest.number == closed_before + 1 {
    record.tally.either.lost == old record.tally.either.lost
  }

  closed = @window.close_oldest()
  due = @baseline.due(closed.slot.sent)
  if @last_closed_due is some(before) and min(before, due) >= watching_since {
    record.count(edit @streaks, PerPath { a: :lost, b: :lost }, closed.missing)
  } else {
    record.skip(edit @streaks, closed.missing)
  }

  if due >= watching_since {
    record.count(edit @streaks, closed.slot.fates, 1)
  } else {
    record.skip(edit @streaks, 1)
  }

  @last_closed_due = due
}
