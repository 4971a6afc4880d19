// Every stream that the collector knows. Nothing here waits or reads a clock.
import ./probe { Probe, StreamName }

pub const max_streams = 10_000

pub shared port Live = Collector { receive, names }

pub type Collector { streams: Set<StreamName> = Set() }

pub fn Collector.new() -> Collector { Collector {} }

pub fn Collector.receive(edit self, probe: Probe) {
  if @streams.size < max_streams { @streams.add(probe.stream) }
}

pub fn Collector.names(self) -> List<StreamName> { @streams.keys().sorted() }
