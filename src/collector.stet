// Every stream that the collector knows, and each one's runs. Nothing here waits or reads a clock.
must only panic explicitly

import ./clocks { Instant }
import ./outage { Latest }
import ./paths { Fate, Side }
import ./probe { Probe, RunId, StreamName }
import ./record { Record }
import ./run { Deadlines, Progress, Run }
import ./tally { Count, increase }

pub shared port Live = Collector {
  receive,
  reject,
  tick,
  health,
  take_changes,
  put_back,
  note_save,
}

// A stall shows only as a long time between two ticks, so they come well within the limit on one.
pub fn tick_interval(wait: Duration) -> Duration { min(100ms, wait / 4) }

pub data Quotas { streams: Size = 10_000, runs_per_stream: Size = 100_000 }

// What has become of the datagrams, and how the collector has fared, since it started.
pub data Health {
  accepted: Count = 0,
  rejected: Count = 0,     // not a probe, or not signed with the key
  over_quota: Count = 0,   // for a stream or a run that there was no room for
  dropped: Int = 0,        // by this machine, because they were damaged or the socket was full
  stalls: Count = 0,       // times that the collector itself was held up
  is_saving: Bool = true,  // whether the latest save succeeded
}

type Stream {
  record: Record = Record(),
  unsaved_outages: Latest = Latest(),

  // A silent run is kept, since it may be in an outage of both paths, however long that lasts.
  runs: Map<RunId, Run> = Map(),
  active_runs: Set<RunId> = Set(),  // those with numbers waiting, or with something to save
}
  claim every id, run in @runs { @active_runs.has(id) or not run.has_numbers_waiting() }

  // The record and the runs' progress keep in step, so saving both at once counts no number twice.
  claim every method { @surplus() == (old self).surplus() }

  // A run that has moved stays active until its progress is taken for saving.
  claim every method except [take_progress] {
    every id, run in @runs {
      @active_runs.has(id)
        or (not (old @active_runs).has(id) and identical((old @runs).get(id), some(run)))
    }
  }

spec fn Stream.surplus(self) -> Int {
  @record.accounted_for() - @runs.values().sum(run => run.progress().numbers_closed())
}

spec fn Stream.has_taken_in(
  self,
  before: Stream,
  probe: Probe,
  arrived: Instant,
  deadlines: Deadlines,
) -> Bool {
  earlier = before.runs.get(probe.run) else Run.beginning_with(probe)
  @runs.get(probe.run) is some(run) and run.has_taken_in(earlier, probe, arrived, deadlines)
}

spec fn Stream.is_spare(self, probe: Probe, now: MonotonicTime, wait: Duration) -> Bool {
  @runs.get(probe.run) is some(run) and run.is_spare(probe, now, wait)
}

spec fn Stream.has_only_noted(self, before: Stream, spare: Probe) -> Bool {
  @record.has_one_more_spare(before.record, spare.side)
    and every id: RunId { identical(@runs.get(id), before.runs.get(id)) }
}

fn Stream.receive(
  edit self,
  probe: Probe,
  arrived: Instant,
  read_date: Moment,
  deadlines: Deadlines,
) {
  // A probe touches only its own run, so a restart can't open a gap in an earlier one.
  claim every id: RunId {
    if id != probe.run { identical(@runs.get(id), (old @runs).get(id)) }
  }

  claim @record.tally == old @record.tally
  claim @has_taken_in(old self, probe, arrived, deadlines)
  claim if (old self).is_spare(probe, arrived.steady, deadlines.wait) {
    @has_only_noted(old self, probe)
  }

  if not @runs.has(probe.run) { increase(edit @record.runs, 1) }
  edit run = @runs.get_or_insert(probe.run, Run.beginning_with(probe))
  if run.receive(edit @record, probe, arrived, deadlines) { @record.last_heard = read_date }

  @active_runs.add(probe.run)
}

spec fn Stream.waiting(self, side: Side, fate: Fate) -> Int {
  @runs.values().sum(run => run.waiting(side, fate))
}

// Whether the arrivals that have left the runs since `before` are in the record, under their own
// path and fate. Only unobserved numbers can make up a shortfall.
spec fn Stream.has_counted_since(self, before: Stream) -> Bool {
  skipped = @record.unobserved - before.record.unobserved
  skipped >= 0 and every side: Side {
    every fate: Fate {
      counted = @record.tally.of(side, fate) - before.record.tally.of(side, fate)
      left = before.waiting(side, fate) - @waiting(side, fate)
      fate is :lost or counted == left or (counted < left and skipped > 0)
    }
  }
}

spec fn Stream.is_settled(self, before: Stream, now: MonotonicTime, wait: Duration) -> Bool {
  @has_counted_since(before) and every id, earlier in before.runs {
    @runs.get(id) is some(run) and run.is_settled(earlier, now, wait)
  }
}

spec fn Stream.is_in_view(self, wait: Duration, watching_since: MonotonicTime) -> Bool {
  every _, run in @runs { run.is_in_view(wait, watching_since) }
}

spec fn Stream.predates(self, time: MonotonicTime) -> Bool {
  every _, run in @runs { run.predates(time) }
}

fn Stream.settle(edit self, now: MonotonicTime, wait: Duration, watching_since: MonotonicTime) {
  claim @is_settled(old self, now, wait)
  claim if (old self).predates(watching_since) { @record.tally == old @record.tally }
  claim if (old self).is_in_view(wait, watching_since) {
    @record.unobserved == old @record.unobserved
  }

  for id in @active_runs {
    invariant @has_counted_since(old self)
    invariant if (old self).predates(watching_since) { @record.tally == old @record.tally }
    invariant every other, earlier in old @runs {
      @runs.get(other) is some(run)
        and if _rest.has(other) {
          identical(run, earlier)
        } else {
          run.is_settled(earlier, now, wait)
        }
    }

    invariant every other, _ in @runs { (old @runs).has(other) }
    invariant if (old self).is_in_view(wait, watching_since) {
      @record.unobserved == old @record.unobserved
    }

    edit run = @runs.get(id) else panic("a run is never removed")
    prove if (old self).predates(watching_since) { run.predates(watching_since) }
    run.settle(edit @record, edit @unsaved_outages, now, wait, watching_since)
  }
}

fn Stream.take_progress(edit self) -> List<(RunId, Progress)> {
  claim identical(@runs, old @runs) and @record == old @record
  claim every id, run in @runs {
    result.has((id, run.progress())) == (old @active_runs).has(id)
  }

  var progress = List<(RunId, Progress)>()
  for id in @active_runs.keys() {
    run = @runs.get(id) else panic("a run is never removed")
    progress.push((id, run.progress()))
    if not run.has_numbers_waiting() { @active_runs.swap_remove(id) }
  }

  progress
}

pub type Collector {
  deadlines: Deadlines,
  quotas: Quotas,
  watching_since: MonotonicTime,
  last_tick: MonotonicTime,
  last_tick_date: Moment? = none,
  streams: Map<StreamName, Stream> = Map(),
  counters: Health = Health {},
}

pub fn Collector.new(
  deadlines: Deadlines,
  now: MonotonicTime,
  quotas: Quotas = Quotas {},
) -> Collector {
  Collector { deadlines, quotas, watching_since: now, last_tick: now }
}

fn Collector.has_room_for(self, probe: Probe) -> Bool {
  stream = @streams.get(probe.stream) else return @streams.size < @quotas.streams
  stream.runs.size < @quotas.runs_per_stream or stream.runs.has(probe.run)
}

// A probe is timed, dated and judged by when it `arrived` at this machine. It may then have waited
// in the socket until `read_date`, which is only shown to readers, as `last_heard`.
pub fn Collector.receive(edit self, probe: Probe, arrived: Instant, read_date: Moment) {
  // Within the quotas, a probe always reaches its own run of its own stream.
  spec before = (old @streams).get(probe.stream) else Stream {}
  spec quotas = old @quotas
  spec has_stream = (old @streams).has(probe.stream) or old @streams.size < quotas.streams
  spec has_run = before.runs.has(probe.run) or before.runs.size < quotas.runs_per_stream
  claim if has_stream and has_run {
    @streams.get(probe.stream) is some(stream)
      and stream.has_taken_in(before, probe, arrived, @deadlines)
  }

  // A replay adds one to a count of spare copies, and changes nothing else in its stream.
  claim if before.is_spare(probe, arrived.steady, @deadlines.wait) {
    @streams.get(probe.stream) is some(stream) and stream.has_only_noted(before, probe)
  }

  claim every name: StreamName {
    name == probe.stream or identical(@streams.get(name), (old @streams).get(name))
  }

  if not @has_room_for(probe) { return increase(edit @counters.over_quota, 1) }
  increase(edit @counters.accepted, 1)
  edit stream = @streams.get_or_insert_by(probe.stream, () => Stream {})
  stream.receive(probe, arrived, read_date, @deadlines)
}

pub fn Collector.reject(edit self) {
  claim identical(@streams, old @streams)

  increase(edit @counters.rejected, 1)
}

// Counts the numbers whose waiting period ended by `read_through`, since a copy that arrived after
// that may be unread. `dropped` is the socket's running count, and `is_damage` says that all of its
// rise since the last tick is known to be damaged datagrams, which count as never having come.
//
// A collector that's overrun or stalled misses both copies of a number, which looks just like the
// shared weak point that it's there to find. So it gives up on whatever was due before it noticed.
pub fn Collector.tick(
  edit self,
  now: MonotonicTime,
  date: Moment,
  dropped: Int,
  read_through: MonotonicTime,
  is_damage: Bool = false,
) {
  // It stops answering for the past exactly when it may have dropped a sound datagram, or been held
  // up for over half of the waiting period. A stall can take up all of the time between two ticks.
  spec stall_limit = old @deadlines.wait / 2
  spec has_missed = (dropped != old @counters.dropped and not is_damage)
    or now - old @last_tick > stall_limit
    or (old @last_tick_date is some(then) and date - then > stall_limit)
  claim @watching_since == if has_missed { now } else { old @watching_since }
  claim @last_tick == now and @last_tick_date == date and @counters.dropped == dropped

  // It reaches every run of every stream.
  claim every name, before in old @streams {
    @streams.get(name) is some(stream) and stream.is_settled(before, read_through, @deadlines.wait)
  }

  // What was waiting at its last miss is blamed on no path, and what's in view is never unobserved.
  claim every name, before in old @streams {
    if before.predates(@watching_since) { @streams.get(name)?.record.tally == before.record.tally }
  }

  claim every name, before in old @streams {
    if before.is_in_view(@deadlines.wait, @watching_since) {
      @streams.get(name)?.record.unobserved == before.record.unobserved
    }
  }

  // The steady clock may stand still while the machine is suspended, and then only the date moves.
  elapsed = max(now - @last_tick, date - (@last_tick_date else date))
  has_stalled = elapsed > @deadlines.wait / 2
  if has_stalled { increase(edit @counters.stalls, 1) }
  if has_stalled or (dropped != @counters.dropped and not is_damage) { @watching_since = now }
  @last_tick = now
  @last_tick_date = date
  @counters.dropped = dropped

  for _, edit stream in @streams {
    stream.settle(read_through, @deadlines.wait, @watching_since)
  }
}

pub fn Collector.health(self) -> Health { @counters }

// ## Saving

// A stream's record, with the progress of each run that may have moved since it was last saved,
// and each outage that has changed since then.
pub data StreamChange {
  name: StreamName,
  record: Record,
  runs: List<(RunId, Progress)>,
  outages: Latest = Latest(),
}

spec fn StreamChange.is_of(self, name: StreamName, stream: Stream) -> Bool {
  opaque
  @name == name and @record == stream.record and every id, run in stream.runs {
    @runs.has((id, run.progress())) == stream.active_runs.has(id)
  }
}

pub fn Collector.take_changes(edit self) -> List<StreamChange> {
  // Each active run's progress is taken, in the same change as its stream's record.
  claim every name, stream in old @streams {
    stream.active_runs.is_empty() or any change in result { change.is_of(name, stream) }
  }

  var changes = List<StreamChange>()
  for name, edit stream in @streams {
    invariant every done, before in old @streams {
      _rest.has(done)
        or before.active_runs.is_empty()
        or any change in changes { change.is_of(done, before) }
    }

    invariant every later: StreamName {
      if _rest.has(later) { identical(@streams.get(later), (old @streams).get(later)) }
    }

    spec before = stream
    prove identical((old @streams).get(name), some(before))
    if stream.active_runs.is_empty() { continue }
    runs = stream.take_progress()
    outages = replace(edit stream.unsaved_outages, Latest())
    changes.push(StreamChange { name, record: stream.record, runs, outages })
    prove changes[changes.size - 1].is_of(name, before)
  }

  changes
}

// Has the next `take_changes` cover these again.
pub fn Collector.put_back(edit self, take changes: List<StreamChange>) {
  for change in take changes {
    edit stream = @streams.get(change.name) else panic("a stream is never removed")
    for (id, _) in change.runs { stream.active_runs.add(id) }
    newer = replace(edit stream.unsaved_outages, take change.outages)
    stream.unsaved_outages.put_all(newer)
  }
}

pub fn Collector.note_save(edit self, has_succeeded: Bool) { @counters.is_saving = has_succeeded }

pub fn Collector.restore(edit self, saved: StreamChange) {
  var stream = Stream { record: saved.record }
  for (id, progress) in saved.runs {
    stream.runs[id] = Run.resume(edit stream.record, edit stream.unsaved_outages, progress)
    if progress.has_loose_ends() { stream.active_runs.add(id) }
  }

  @streams[saved.name] = stream
}
