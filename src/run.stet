// Follows one run of a sender, from its start to its stop. Each run has its own numbers and its own
// clock, so the step from one run's last number to the next run's first is never seen as a gap.
must only panic explicitly

import ./baseline { Baseline }
import ./clocks { Instant }
import ./observer { Evidence, Observer }
import ./outage { Latest, Outage }
import ./paths { Fate, PerPath, Side }
import ./probe { Probe }
import ./record { Record, Streaks }
import ./tally { Count, increase }
import ./tracker { Counted, Tracker }
import ./window { Closed, Number, Timing, Window }

// Both are measured from when a number was due.
pub data Deadlines { timely: Duration, wait: Duration } where 0s <= timely < wait

fn Deadlines.fate(self, delay: Duration) -> Fate {
  claim (result is :lost) == (delay >= @wait)
  claim (result is :timely) == (delay <= @timely)

  if delay >= @wait { :lost } else if delay > @timely { :late } else { :timely }
}

pub data Stamp { number: Number, sent: Duration }

// What the collector has to know after its own restart, to count no number again.
pub data Progress {
  newest: Stamp,
  last_closed: Number?,
  first: Number? = none,  // the number that the run began with, which older releases didn't save
  last_date: Moment? = none,  // of the last number closed, if it was counted
  open_blip: Outage? = none,
  began: Moment? = none,  // when its stamp 0 was due, which older releases didn't save
}

// If the first number wasn't saved, this is out by a constant, and only its changes mean anything.
pub fn Progress.numbers_closed(self) -> Int {
  if @last_closed is some(last) { last - (@first else 0) + 1 } else { 0 }
}

// Whether a run could get from here to `later` without opening a closed number.
pub fn Progress.leads_to(self, later: Progress) -> Bool {
  from = @last_closed else return true
  later.first == @first and later.last_closed is some(to) and to >= from
}

// Whether resuming from here has numbers to close or a blip to end, and so something to save.
pub fn Progress.has_loose_ends(self) -> Bool {
  @last_closed != @newest.number or @open_blip is not none
}

pub type Run {
  newest: Stamp,   // the highest number on either path
  first: Number?,  // the first to be closed
  window: Window = Window(),
  baseline: Baseline = Baseline(),
  highest: PerPath<Number?> = PerPath { a: none, b: none },
  observer: Observer = Observer(),
  streaks: Streaks = Streaks {},
  tracker: Tracker = Tracker(),
}
  claim every number: Number {
    number <= @newest.number or (@window.find(number) is none and not @window.is_closed(number))
  }

  // Nothing carries over from before the sender's restart, or the collector's.
  claim if @observer.not_before is none {
    @streaks == Streaks {} and @tracker == Tracker(@tracker.last_date)
  }

  // The outages that it's in are the record's bursts, so they end wherever those do.
  claim @tracker.has_lengths(@streaks.lost, @streaks.lost_on_both)

  // A copy that has had its chance never gets another.
  claim every method {
    every number: Number {
      every side: Side {
        not (old self).has_had(number, side) or @has_had(number, side)
      }
    }
  }

pub fn Run.beginning_with(first: Probe) -> Run {
  Run { newest: Stamp { number: first.counter, sent: first.sent }, first: none }
}

pub fn Run.progress(self) -> Progress {
  claim result.last_closed == @window.last_closed and result.newest == @newest

  first = if @window.last_closed is none { @window.oldest()?.number } else { @first }
  Progress {
    newest: @newest,
    last_closed: @window.last_closed,
    first,
    last_date: @tracker.last_date,
    open_blip: @tracker.open_blip(),
    began: @baseline.began,
  }
}

// Whether this run has closed just this many more numbers than it had then, and reopened none.
pub spec fn Run.has_gone_on_from(self, then: Progress, numbers: Int) -> Bool {
  then.leads_to(@progress()) and @progress().numbers_closed() == then.numbers_closed() + numbers
}

// What became of the numbers that were waiting went with the collector's memory, so they're closed
// as unobserved. If they stayed open, one more copy would look like the only one, and blame the
// other path. Every burst ends where it was saved.
pub fn Run.resume(edit record: Record, edit outages: Latest, progress: Progress) -> Run {
  claim record.tally == old record.tally and not result.has_numbers_waiting()
  claim result.progress().last_closed == progress.newest.number
  claim result.has_gone_on_from(progress, record.accounted_for() - (old record).accounted_for())

  // Apart from filling in `began`, it changes what was saved exactly when that has loose ends.
  claim progress.has_loose_ends()
    == (Progress { ..result.progress(), began: progress.began } != progress)

  Progress { newest, last_closed, first, last_date, open_blip, .. } = progress

  // Older releases didn't save these two. So the newest number is taken to be the only one that the
  // run has had, if none is closed, and to be the stream's last news.
  lowest = first else newest.number
  began = progress.began else (record.last_heard - newest.sent)

  if open_blip is some(blip) { outages.put(:blip, blip) }
  var run = Run {
    newest,
    first: if last_closed is none { lowest } else { first },
    window: Window(newest.number),
    baseline: Baseline(began),
    tracker: Tracker(if last_closed == newest.number { last_date } else { none }),
  }

  waiting = Count.of(newest.number - (last_closed else (lowest - 1)))
  record.skip(edit run.streaks, waiting else panic("no number is above the newest"))
  run
}

pub fn Run.has_numbers_waiting(self) -> Bool { @window.oldest() is not none }

// Whether this is a probe for a number that's still open, with a stamp that's in order.
spec fn Run.is_open_to(self, probe: Probe) -> Bool {
  number = window.unwrap(probe.counter, @newest.number)
  is_in_order = if number > @newest.number {
    probe.sent >= @newest.sent
  } else {
    number == @newest.number or probe.sent <= @newest.sent
  }

  is_in_order and Number.of(number) is not none and not @window.is_closed(number)
}

// Whether this run is `before` with one more copy in it. If that's its number's first on its path,
// its delay sets the number's fate there. No other fate changes, and no waiting period moves.
pub spec fn Run.has_taken_in(
  self,
  before: Run,
  probe: Probe,
  arrived: Instant,
  deadlines: Deadlines,
) -> Bool {
  (now, date) = (arrived.steady, arrived.date)
  if not before.is_open_to(probe) { return identical(self, before) }
  number = Number.of(window.unwrap(probe.counter, before.newest.number)) else return false
  slot = @window.find(number) else return false
  is_timed = if before.window.find(number) is some(known) {
    slot.timing == known.timing
  } else {
    due = min(@baseline.due(probe.sent), now)
    forecast = @baseline.forecast(probe.sent)
    slot.timing
      == Timing { sent: probe.sent, heard: now, due, due_date: date - (now - due), forecast }
  }

  earned = deadlines.fate(now - slot.timing.due + (slot.timing.sent - probe.sent))
  has_fates = every side: Side {
    earlier = before.window.fate(number, side)
    slot.fates.on(side) == if side == probe.side and earlier is :lost { earned } else { earlier }
  }

  is_timed and has_fates and every other: Number {
    other == number or @window.find(other) == before.window.find(other)
  }
}

spec fn Run.has_had(self, number: Number, side: Side) -> Bool {
  @window.is_closed(number) or @window.fate(number, side) is not :lost
}

// Whether a copy has nothing to add: it's out of order, its number has already had one on this
// path, or it's too late for a number that's known.
pub spec fn Run.is_spare(self, probe: Probe, now: MonotonicTime, wait: Duration) -> Bool {
  if not @is_open_to(probe) { return true }
  number = Number.of(window.unwrap(probe.counter, @newest.number)) else return true
  timing = @window.find(number)?.timing else return false
  @has_had(number, probe.side) or now - timing.due + (timing.sent - probe.sent) >= wait
}

// Returns none if the counter puts the probe on one side of the newest, and its stamp on the other.
// A replay from half a lap ago looks like that, and would otherwise open a gap of billions.
fn Run.number_of(self, probe: Probe) -> Number? {
  number = try Number.of(window.unwrap(probe.counter, @newest.number))
  if number > @newest.number and probe.sent < @newest.sent { return none }
  if number < @newest.number and probe.sent > @newest.sent { return none }
  number
}

fn time_first_copy(
  edit baseline: Baseline,
  sent: Duration,
  arrived: Instant,
  sender_gap: Duration,
) -> Timing {
  baseline.observe(sent, arrived, sender_gap)
  due = min(baseline.due(sent), arrived.steady)
  due_date = arrived.back_to(due).date
  Timing { sent, heard: arrived.steady, due, due_date, forecast: baseline.forecast(sent) }
}

// Returns whether the copy was news. One that wasn't may be a replay, which needs no key.
pub fn Run.receive(
  edit self,
  edit record: Record,
  probe: Probe,
  arrived: Instant,
  deadlines: Deadlines,
) -> Bool {
  claim @has_taken_in(old self, probe, arrived, deadlines)

  // Sending the same copy again, at any later time, makes it a spare, and a spare is only counted.
  claim every later: MonotonicTime {
    later < arrived.steady or @is_spare(probe, later, deadlines.wait)
  }

  claim result == not (old self).is_spare(probe, arrived.steady, deadlines.wait)
  claim result or (identical(self, old self) and record.has_one_more_spare(old record, probe.side))

  // An arrival never changes what has been counted.
  claim record.tally == old record.tally and @window.last_closed == old @window.last_closed

  edit oddities = record.oddities.on(probe.side)
  number = @number_of(probe) else {
    increase(edit oddities.stray, 1)
    return false
  }

  if @window.is_closed(number) {
    increase(edit oddities.expired, 1)
    return false
  }

  sender_gap = if number == @newest.number + 1 { probe.sent - @newest.sent } else { 0s }
  if number > @newest.number { @newest = Stamp { number, sent: probe.sent } }
  known = @window.find(number)
  timing = known?.timing else time_first_copy(edit @baseline, probe.sent, arrived, sender_gap)

  // The two stamps differ if this is a replay from an earlier lap of the counter.
  fate = deadlines.fate(arrived.steady - timing.due + (timing.sent - probe.sent))
  arrival = @window.mark(number, timing, probe.side, fate)
  match arrival {
    :expired => increase(edit oddities.expired, 1)
    :repeated => increase(edit oddities.repeated, 1)
    :first if @highest.on(probe.side) is some(highest) and number < highest =>
      increase(edit oddities.reordered, 1)
    :first => @highest.on(probe.side) = number
  }

  if arrival is :first { @observer.note_arrival(probe.side, arrived.steady) }
  known is none or arrival is :first
}

// Whether the collector has missed nothing of this run since a number that it counted, or since a
// whole `wait` before the run began. What later stamps say plays no part.
pub spec fn Run.is_in_view(self, wait: Duration, watching_since: MonotonicTime) -> Bool {
  is_watching = @observer.is_watching(watching_since)
  (is_watching or @window.last_closed is none) and every number: Number {
    if @window.find(number)?.timing is some(timing) {
      timing.heard >= watching_since
        and (is_watching
          or (timing.heard - timing.due < wait and timing.heard - watching_since >= wait))
    }
  }
}

// Whether all of the run's waiting numbers were heard before this time.
pub spec fn Run.predates(self, time: MonotonicTime) -> Bool {
  every number: Number {
    not (@window.find(number) is some(slot) and slot.timing.heard >= time)
  }
}

// How many of the run's numbers arrived with this fate, and aren't yet counted.
pub spec fn Run.waiting(self, side: Side, fate: Fate) -> Int { @window.count(side, fate) }

// Whether this run is `before` without the numbers that are ready to be counted. The oldest that's
// left isn't overdue, and a number that's still in its waiting period is just as it was.
pub spec fn Run.is_settled(self, before: Run, now: MonotonicTime, wait: Duration) -> Bool {
  is_overdue = @window.oldest() is some(oldest) and now - oldest.timing.due >= wait
  not is_overdue and every number: Number {
    earlier = before.window.find(number)
    @window.find(number) == earlier
      or (@window.is_closed(number) and earlier is some(slot) and now - slot.timing.due >= wait)
  }
}

// Counts every number whose waiting period has ended. The collector has missed nothing that reached
// it since `watching_since`, and can't answer for what was due before that.
pub fn Run.settle(
  edit self,
  edit record: Record,
  edit outages: Latest,
  now: MonotonicTime,
  wait: Duration,
  watching_since: MonotonicTime,
) {
  claim @is_settled(old self, now, wait)

  // Each arrival that leaves is counted under its own path and fate, unless it's unobserved, and
  // nothing else is counted as timely or late.
  claim record.unobserved >= old record.unobserved
  claim every side: Side {
    every fate: Fate {
      counted = record.tally.of(side, fate) - (old record).tally.of(side, fate)
      left = (old self).waiting(side, fate) - @waiting(side, fate)
      fate is :lost
        or counted == left
        or (counted < left and record.unobserved > old record.unobserved)
    }
  }

  // None of the numbers that had arrived, on either path, is among those lost on both.
  claim record.tally.either.lost - old record.tally.either.lost
    <= record.accounted_for()
      - (old record).accounted_for()
      - ((old @window).count_arrived() - @window.count_arrived())

  // No path is blamed for what was waiting when the collector last missed something.
  claim if (old self).predates(watching_since) { record.tally == old record.tally }

  // Nothing is unobserved while the run is in view.
  claim if (old self).is_in_view(wait, watching_since) {
    @is_in_view(wait, watching_since) and record.unobserved == old record.unobserved
  }

  // The record grows by exactly the numbers that were closed.
  claim @has_gone_on_from(
    (old self).progress(),
    record.accounted_for() - (old record).accounted_for(),
  )
  claim if old @window.last_closed is some(from) {
    @window.last_closed is some(to)
      and record.accounted_for() == (old record).accounted_for() + to - from
  }

  while @window.oldest() is some(slot) and now - slot.timing.due >= wait {
    @count_oldest(edit record, edit outages, wait, watching_since)
  }
}

// Closes the oldest number and the gap before it, and counts each as the observer rules.
fn Run.count_oldest(
  edit self,
  edit record: Record,
  edit outages: Latest,
  wait: Duration,
  watching_since: MonotonicTime,
) {
  require @window.oldest() is not none
  spec oldest = (old @window).oldest() else never
  spec gap = oldest.number - (old @window.last_closed else (oldest.number - 1)) - 1
  spec known = Evidence {
    slot: oldest,
    is_first_of_run: old @window.last_closed is none,
    revised_due: (old @baseline).due(oldest.timing.sent),
  }

  spec ruled = (old @observer).judge(known, wait, watching_since)
  spec counted_gap = if ruled.is_gap_observed { gap } else { 0 }
  spec counted_own = if ruled.is_observed { 1 } else { 0 }

  claim @window.last_closed == oldest.number and @observer.not_before == ruled.not_before

  // What was observed is counted, and the rest is unobserved.
  claim record.accounted_for() == (old record).accounted_for() + gap + 1
  claim record.tally.numbers == old record.tally.numbers + counted_gap + counted_own
  claim if counted_gap + counted_own == 0 { record.tally == old record.tally }

  // The number is counted on each path with the fate that it has there, and the gap as lost.
  claim every side: Side {
    every fate: Fate {
      own = if fate == oldest.fates.on(side) { counted_own } else { 0 }
      earned = own + if fate is :lost { counted_gap } else { 0 }
      record.tally.of(side, fate) == (old record).tally.of(side, fate) + earned
    }
  }

  // Only the gap is lost on both paths, if the number itself arrived on either.
  claim if oldest.fates.a is not :lost or oldest.fates.b is not :lost {
    record.tally.either.lost <= old record.tally.either.lost + gap
  }

  // No burst, incident or pause reaches across unobserved numbers, or back past a restart.
  spec is_fresh = old @observer.not_before is none or (old @streaks == Streaks {} and gap == 0)
  claim if is_fresh or record.unobserved > old record.unobserved {
    record.starts_afresh(old record)
      and @streaks.longest() <= record.tally.numbers - old record.tally.numbers
      and @streaks.pause == 0
  }

  is_first_of_run = @window.last_closed is none
  Closed { missing, slot } = @window.close_oldest()
  if is_first_of_run { @first = slot.number }

  evidence = Evidence { slot, is_first_of_run, revised_due: @baseline.due(slot.timing.sent) }
  ruling = @observer.judge(evidence, wait, watching_since)
  @observer.note_ruling(slot, ruling)

  if ruling.is_gap_observed {
    record.count(edit @streaks, PerPath { a: :lost, b: :lost }, missing)
  } else {
    record.skip(edit @streaks, missing)
    if missing > 0 { @tracker.cut_short(edit outages) }
  }

  if ruling.is_observed {
    record.count(edit @streaks, slot.fates, 1)
    @tracker.add(edit outages, Counted {
      missing: if ruling.is_gap_observed { missing } else { 0 },
      fates: slot.fates,
      date: slot.timing.due_date,
      serial: record.tally.numbers,
    })
  } else {
    record.skip(edit @streaks, 1)
    @tracker.cut_short(edit outages)
  }
}
