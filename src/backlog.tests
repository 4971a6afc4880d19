import ./clocks { Instant }
import ./collector { Collector }
import ./probe { Probe }
import ./run { Deadlines }
import ./tally { FateCounts }

test "a tick doesn't get ahead of what's unread, and catches up once the socket is quiet" {
  start = Clock.monotonic()
  var backlog = Backlog(start)
  expect backlog.note_tick(start + 100ms) == start
  expect backlog.note_tick(start + 900ms) == start + 100ms
  expect backlog.note_read(700ms, start + 900ms) == start + 200ms
  expect backlog.note_tick(start + 1000ms) == start + 200ms
  expect backlog.note_tick(start + 1100ms) == start + 1000ms
}

test "a step in the date can't put an arrival in the future, or before the one ahead of it" {
  start = Clock.monotonic()
  var backlog = Backlog(start)
  expect backlog.note_read(-1h, start + 10ms) == start + 10ms
  expect backlog.note_read(1h, start + 20ms) == start + 10ms
}

table Lag | ms: Int {
  quick   | 0
  slow    | 700
  slowest | 1990
}

type Tenths = u8 where it <= 9

test "a pause that's too short to be a stall changes no fate" (
  lags: [Lag; 4],
  held_up_after: Tenths,
  held_up_for: Tenths,
) {
  var arrivals = List<(Int, Probe)>()
  for counter, lag in lags {
    sent_ms = counter * 300
    on_a = Probe { stream: "pay", side: :a, run: 1, counter: u32(counter), sent: sent_ms * 1ms }
    arrivals += [(sent_ms, on_a), (sent_ms + lag.ms, Probe { ..on_a, side: :b })]
  }

  start = Clock.monotonic()
  var socket = Deque.of(arrivals.sorted_by(((ms, _)) => ms)), next_tick = 0
  var backlog = Backlog(start), collector = Collector(Deadlines { timely: 100ms, wait: 2s }, start)
  held_up_ms = Int(held_up_after) * 300
  for ms in 0..5000 by 10 {
    if held_up_ms <= ms < held_up_ms + Int(held_up_for) * 90 { continue }

    // When it wakes, it ticks before it reads, and then it reads slowly.
    now = start + ms * 1ms
    if ms >= next_tick {
      collector.tick(now, Moment.epoch(), 0, backlog.note_tick(now))
      next_tick = ms + 100
    }

    if socket.first() is some((arrived_ms, probe)) and arrived_ms <= ms {
      steady = backlog.note_read((ms - arrived_ms) * 1ms, now)
      collector.receive(probe, Instant { steady, date: Moment.epoch() }, Moment.epoch())
      socket.pop_front()
    }
  }

  tally = collector.take_changes()[0].record.tally
  timely = lags.count(lag => lag is :quick)
  expect tally.a == FateCounts { timely: 4 } and tally.b == FateCounts { timely, late: 4 - timely }
}
