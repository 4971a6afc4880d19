import ./paths { Side }
import ./tally { FateCounts }

const start = MonotonicTime.distant_past() + 1000h
const deadlines = Deadlines { timely: 100ms, wait: 2s }

fn Collector.receive_at(edit self, time: Duration, probe: Probe) {
  date = Moment.epoch() + time
  @receive(probe, Instant { steady: start + time, date }, date)
}

fn Collector.hear(edit self, stream: StreamName, run: RunId, side: Side, counter: u32) {
  @receive_at(0s, Probe { stream, side, run, counter, sent: 0s })
}

fn Collector.tick_at(edit self, time: Duration, dropped: Int = 0) {
  @tick(start + time, Moment.epoch(), dropped, read_through: start + time)
}

// It has been watching for a whole waiting period by `start`.
fn watchful(quotas: Quotas = Quotas {}) -> Collector {
  var collector = Collector(deadlines, start - 2s, quotas)
  for tenth in -20..0 { collector.tick_at(tenth * 100ms) }
  collector
}

fn Collector.settled(edit self, name: StreamName) -> Record {
  for tenth in 0..=20 { @tick_at(tenth * 100ms) }
  @streams.get(name)?.record else panic("the stream was heard")
}

test "a restart is no loss, wherever the new counter begins and while old copies still arrive" {
  restart_at = each(u32(0), 1001, 1003, 5000, 0xffff_ffff)
  var collector = Collector(deadlines, start)
  for i in u32(0)..3 { collector.hear("pay", 1, :a, 1000 + i) }
  for i in u32(0)..3 {
    for side in Side.all { collector.hear("pay", 2, side, restart_at +% i) }
    collector.hear("pay", 1, :b, 1000 + i)
  }

  record = collector.settled("pay")
  expect record.runs == 2 and record.oddities == Record().oddities
  expect record.tally.a == FateCounts { timely: 6 } and record.tally.b == record.tally.a
}

test "losses on either side of a restart aren't joined into one burst" {
  var collector = watchful()
  collector.hear("pay", 1, :a, 7)
  collector.hear("pay", 2, :a, 8)
  bursts = collector.settled("pay").bursts.b
  expect bursts.total() == 2 and bursts.longest == 1
}

// Sends a number every 100 ms for 10 s, of which 40 to 59 never reach the collector.
fn with_two_seconds_missing(is_stalled: Bool, dropped: Int) -> Collector {
  var collector = Collector(deadlines, start)
  for counter in u32(0)..120 {
    sent = Int(counter) * 100ms
    is_missing = 40 <= counter < 60
    if counter < 100 and not is_missing {
      for side in Side.all {
        collector.receive_at(sent, Probe { stream: "pay", side, run: 1, counter, sent })
      }
    }

    if not (is_missing and is_stalled) {
      collector.tick_at(sent, if counter < 60 { 0 } else { dropped })
    }
  }

  collector
}

test "numbers that go missing under a healthy collector are lost" {
  collector = with_two_seconds_missing(false, 0)
  record = collector.streams.get("pay")?.record else panic("the stream was heard")
  expect record.tally.either == FateCounts { timely: 80, lost: 20 } and record.unobserved == 0
}

test "a pause or an overflow in the collector isn't blamed on the paths" {
  (is_stalled, dropped) = each((true, 0), (false, 40))
  collector = with_two_seconds_missing(is_stalled, dropped)
  record = collector.streams.get("pay")?.record else panic("the stream was heard")

  // Numbers 20 to 39 were still waiting when the stall began.
  unobserved = if is_stalled { 40 } else { 20 }
  expect record.tally.either == FateCounts { timely: 100 - unobserved }
  expect record.unobserved == unobserved
  expect collector.health()
    == Health { accepted: 160, dropped, stalls: if is_stalled { 1 } else { 0 } }
}

test "streams are counted apart" {
  var collector = watchful()
  collector.hear("east", 1, :a, 0)
  collector.hear("west", 1, :b, 0)
  expect collector.settled("east").tally.a == FateCounts { timely: 1 }
  expect collector.settled("west").tally.a == FateCounts { lost: 1 }
}

test "a quota turns away new streams and runs, but not those already known" {
  var collector = watchful(Quotas { streams: 1, runs_per_stream: 1 })
  collector.hear("east", 1, :a, 0)
  collector.hear("east", 2, :a, 0)
  collector.hear("west", 1, :a, 0)
  collector.hear("east", 1, :a, 1)
  expect collector.health() == Health { accepted: 2, over_quota: 2 }
  expect collector.settled("east").tally.a == FateCounts { timely: 2 }
}

test "a run that an older release saved isn't blamed for the downtime either" {
  var before = watchful()
  before.hear("pay", 1, :a, 0)
  var saved = copy before.take_changes()[0]
  saved.runs[0].1.began = none

  // B takes 3 s, and A's copy came while the collector was down.
  var collector = Collector(deadlines, start + 1s)
  collector.restore(saved)
  slow_copy = Probe { stream: "pay", side: :b, run: 1, counter: 1, sent: 500ms }
  collector.receive_at(3500ms, slow_copy)
  for tenth in 10..60 { collector.tick_at(tenth * 100ms) }
  expect collector.take_changes()[0].record.unobserved == 2
}
