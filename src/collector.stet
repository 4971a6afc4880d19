// Every stream that the collector knows, and each one's runs. Nothing here waits or reads a clock.
must only panic explicitly

import ./probe { Probe, RunId, StreamName }
import ./record { Record }
import ./run { Periods, Run }
import ./tally { Count, increase }

pub shared port Live = Collector { receive, reject, tick, health, names, record }

pub data Quotas { streams: Size = 10_000, runs_per_stream: Size = 100_000 }

// What has become of the datagrams since the collector started.
pub data Health {
  accepted: Count = 0,
  rejected: Count = 0,    // not a probe, or not signed with the key
  over_quota: Count = 0,  // for a stream or a run that there was no room for
}

type Stream {
  record: Record = Record(),

  // A silent run is kept, since it may be in an outage of both paths, however long that lasts.
  runs: Map<RunId, Run> = Map(),
  runs_with_numbers_waiting: Set<RunId> = Set(),
}

fn Stream.receive(edit self, probe: Probe, now: MonotonicTime, periods: Periods) {
  // A probe touches only its own run, so a restart can't open a gap in an earlier one.
  claim every id: RunId {
    if id != probe.run { identical(@runs.get(id), (old @runs).get(id)) }
  }

  claim @record.tally == old @record.tally

  if not @runs.has(probe.run) { increase(edit @record.runs, 1) }
  edit run = @runs.get_or_insert(probe.run, Run.beginning_with(probe))
  run.receive(edit @record, probe, now, periods)
  @runs_with_numbers_waiting.add(probe.run)
}

fn Stream.settle(edit self, cutoff: MonotonicTime, watching_since: MonotonicTime) {
  for id in @runs_with_numbers_waiting.keys() {
    edit run = @runs.get(id) else panic("a run is never removed")
    run.settle(edit @record, cutoff, watching_since)
    if not run.has_numbers_waiting() { @runs_with_numbers_waiting.swap_remove(id) }
  }
}

pub type Collector {
  periods: Periods,
  quotas: Quotas,
  watching_since: MonotonicTime,
  streams: Map<StreamName, Stream> = Map(),
  counters: Health = Health {},
}

pub fn Collector.new(
  periods: Periods,
  now: MonotonicTime,
  quotas: Quotas = Quotas {},
) -> Collector {
  Collector { periods, quotas, watching_since: now }
}

fn Collector.has_room_for(self, probe: Probe) -> Bool {
  stream = @streams.get(probe.stream) else return @streams.size < @quotas.streams
  stream.runs.size < @quotas.runs_per_stream or stream.runs.has(probe.run)
}

// `date` is only for showing to readers.
pub fn Collector.receive(edit self, probe: Probe, now: MonotonicTime, date: Moment) {
  if not @has_room_for(probe) { return increase(edit @counters.over_quota, 1) }
  increase(edit @counters.accepted, 1)
  edit stream = @streams.get_or_insert_by(probe.stream, () => Stream {})
  stream.record.last_heard = date
  stream.receive(probe, now, @periods)
}

pub fn Collector.reject(edit self) { increase(edit @counters.rejected, 1) }

// Counts the numbers whose waiting period has ended.
pub fn Collector.tick(edit self, now: MonotonicTime) {
  for _, edit stream in @streams { stream.settle(now - @periods.wait, @watching_since) }
}

pub fn Collector.health(self) -> Health { @counters }

pub fn Collector.names(self) -> List<StreamName> { @streams.keys().sorted() }

pub fn Collector.record(self, name: StreamName) -> Record? { @streams.get(name)?.record }
