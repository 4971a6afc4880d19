// The collector is stopped, held up or short of disk, and blames no path for it.
import time
import server/scenarios { main_host, move_clock, send_sigterm, set_disk_fault, start, wait }
import /src/paths { Side }
import ./support/network { Sender, deliver, lost_if, play, signed, start_branch }
import ./support/reader {
  ask, field, line_about, lost_in, nothing_unlisted, outages_since, reconnect,
}
import ./support/serving {
  Stop, play_through, restart, serve_command, time_to_save, wait_until_saved, warm_up, with_server,
}

with scenarios

fn slow_on_b(side: Side, _nth: Int) -> Duration? {
  if side is :b { 500ms } else { 0s }
}

test "the collector's restart keeps the counts, repeats none, and isn't a loss" {
  how = each(Stop.all)
  with_server(() => {
    sender = Sender()
    first = sender.datagram(:a, 0)
    for counter in u32(0)..3 { sender.send(counter) }
    wait_until_saved()
    sender.send(3, [:a])  // Its other copy will come while the collector is down.

    restart(how, down_for: 10s)
    expect line_about("numbers") == "counted=3 unobserved=0"

    deliver(first)
    for counter in [u32(100), 102] { sender.send(counter) }
    wait_until_saved()
    expect line_about("stream").starts_with("name=pay runs=1 ")
    expect line_about("numbers") == "counted=6 unobserved=97"
    expect line_about("path_a")
      == "timely=5 late=0 lost=1 loss=16.6667% reordered=0 repeated=0 expired=1 stray=0"
  })
}

test "numbers that were waiting at a restart are unobserved once, and a replay can't reopen them" {
  counted = each(0, 1)
  how = each(Stop.all)
  with_server(() => {
    sender = Sender()
    if counted == 1 { sender.send(9) }
    wait_until_saved()
    captured = sender.datagram(:a, 11)
    for counter in u32(10)..13 { sender.send(counter) }
    wait(1200ms)  // long enough for a save, but not for the waiting period

    for replays in 1..=2 {
      restart(how, down_for: 1s)
      deliver(captured)
      wait_until_saved()
      expect line_about("numbers") == "counted={counted} unobserved=3"
      expect line_about("path_a").contains(" expired={replays} ")
      expect line_about("path_b").contains(" lost=0 ")
    }
  })
}

test "a sender's last copies on the slower path, just after a restart, aren't the other's losses" {
  with_server(() => {
    sender = Sender()
    sender.send(0)
    wait_until_saved()
    slow_copies = List.filled_by(10, nth => sender.datagram(:b, u32(nth + 1)))
    restart(:sigterm, down_for: 500ms)  // Their copies on path A come meanwhile.
    for datagram in slow_copies { deliver(datagram) }
    wait_until_saved()
    expect line_about("path_a").starts_with("timely=1 late=0 lost=0 ")
    expect line_about("numbers") == "counted=1 unobserved=10"
  })
}

test "numbers sent while the collector's machine was suspended aren't losses" {
  with_server(() => {
    Sender().send(0)
    wait_until_saved()
    move_clock(1h)
    wait(500ms)
    for side in Side.all { deliver(signed(side, counter: 1000, sent: 1h + 4.5s)) }
    wait_until_saved()
    expect line_about("numbers") == "counted=2 unobserved=999"
    expect line_about("collector", "status") == "stalls=1 saving=ok"
  })
}

test "a shutdown saves what has been counted" {
  offset = each(0ms, 500ms)
  with_server(() => {
    wait(offset)
    Sender().send(0)
    wait(2150ms)
    send_sigterm()
    start([])
    reconnect()
    expect line_about("numbers") == "counted=1 unobserved=0"
  })
}

test "a new --timely leaves earlier counts as they are, and applies to later numbers" {
  with_server(() => {
    warm_up()
    _ = play(100, slow_on_b)
    wait_until_saved()
    expect line_about("path_b").starts_with("timely=0 late=100 lost=0 ")
    before = ask("report pay")

    send_sigterm()
    start(serve_command("--timely 1s"))
    reconnect()
    expect ask("report pay") == before

    warm_up()
    _ = play(100, slow_on_b, run: 2)
    wait_until_saved()
    expect line_about("path_a").starts_with("timely=200 late=0 lost=0 ")
    expect line_about("path_b").starts_with("timely=100 late=100 lost=0 ")
  })
}

test "counting goes on while the disk is full or slow, and is saved afterward" {
  is_full = each(true, false)
  with_server(() => {
    set_disk_fault(if is_full { :full } else { :slow(3s) })
    sender = Sender()
    for counter in u32(0)..10 {
      sender.send(counter)
      wait(500ms)
    }

    wait(time_to_save)  // though the disk won't have taken it
    expect line_about("collector", "status")
      == if is_full { "stalls=0 saving=failing" } else { "stalls=0 saving=ok" }
    set_disk_fault(:ok)
    wait(30s)  // for the store to recover
    expect line_about("collector", "status") == "stalls=0 saving=ok"
    expect line_about("either") == "timely=10 late=0 lost=0 loss=0.0000%"
  })
}

test "whatever fails in the collector, each number is accounted for once and none is lost" {
  with_server(() => {
    sender = Sender()
    sender.send(0)
    wait_until_saved()
    copies = Side.all.map(side => sender.datagram(side, 1))
    for datagram in copies { deliver(datagram) }
    simulate(wait_until_saved)

    wait(1s)
    sender.send(2)
    for datagram in copies { deliver(datagram) }
    wait(30s)  // for the store to recover
    reconnect()
    expect line_about("numbers") is "counted=3 unobserved=0" | "counted=2 unobserved=1"
    for path in ["path_a", "path_b"] { expect line_about(path).contains(" late=0 lost=0 ") }
  })
}

test "a pause that outlasts a short waiting period isn't a loss, wherever it falls between ticks" {
  offset = each(0ms, 25ms, 50ms, 75ms)
  with_server("--timely 20ms --wait 50ms", () => {
    start_branch(100)
    wait(400ms + offset)
    main_host().pause(70ms)
    wait(3s)  // for the rest to be sent, counted and saved
    expect line_about("either").contains(" lost=0 ")
    expect line_about("collector", "status") == "stalls=1 saving=ok"
  })
}

test "the collector's restart cuts an outage in two, and takes back nothing that a reader saw" {
  how = each(Stop.all)
  with_server(() => {
    warm_up()
    began = Clock.now()
    seen = play_through(
      1000,
      (side, nth) => lost_if(side is :b and 100 <= nth < 900),
      at: 8s,
      () => {
        listed = outages_since(began)
        restart(how, down_for: 2s)
        listed
      },
    )

    [_, before] = seen else panic("there was one outage")
    [unlisted, first, second] = outages_since(began) else panic("there are two outages")
    expect unlisted == nothing_unlisted and field(before, "recovered") == "no"
    expect before.starts_with("kind=b from=1.98s ")
    expect first.starts_with("kind=b from=1.98s ") and first.ends_with(" recovered=no")
    expect lost_in(first) >= lost_in(before)
    expect second.starts_with("kind=b ") and second.ends_with(" recovered=yes")
    expect time.parse_duration(field(second, "from")) is some(from) and from > 10s
    expect field(second, "to") == "18s"
    expect lost_in(first) + lost_in(second) == lost_in(line_about("path_b"))
  })
}

test "a path that slows down as the collector restarts has no outage" {
  (how, slow_side, delay) = (each(Stop.sigterm, :kill), each(Side.all), each(500ms, 1500ms))
  with_server(() => {
    warm_up()
    play_through(
      600,
      (side, nth) => if side == slow_side or nth >= 300 { delay } else { 0s },
      at: 5s,
      () => restart(how, down_for: 1s),
    )

    for path in ["path_a", "path_b"] { expect lost_in(line_about(path)) == 0 }
    expect ask("outages pay") == "{nothing_unlisted}\n\n"
  })
}

test "a path that's slower than the waiting period doesn't turn a restart into the other's loss" {
  (numbers, interval, at, down_for) = each((300, 20ms, 5s, 1s), (5, 5s, 9s, 1300ms))
  with_server(() => {
    warm_up()
    play_through(
      numbers,
      (side, _) => if side is :b { 3s } else { 0s },
      at,
      () => restart(:sigterm, down_for),
      interval,
    )

    expect lost_in(line_about("path_a")) == 0
    expect ask("outages pay")
      .lines()
      .all(line => not line.starts_with("outage ") or field(line, "kind") == "b")
  })
}

test "a real outage after the collector's restart still shows" {
  first = each(310, 550)
  with_server(() => {
    warm_up()
    began = Clock.now()
    play_through(
      700,
      (side, nth) => if side is :b { 500ms } else { lost_if(first <= nth < first + 50) },
      at: 5s,
      () => restart(:sigterm, down_for: 1s),
    )

    dates = "from={(first - 1) * 20ms} to={(first + 50) * 20ms}"
    expect outages_since(began) == [nothing_unlisted, "kind=a {dates} lost=50 recovered=yes"]
  })
}

test "a date that's set while the collector is down makes no loss, and hides none for long" {
  step = each(1h, -1h)
  with_server(() => {
    warm_up()
    play_through(
      150,
      (side, nth) => lost_if(side is :a and nth == 130),
      at: 4500ms,
      () => {
        send_sigterm()
        move_clock(step)
        start([])
      },
      interval: 1s,
    )

    expect line_about("numbers") == "counted=148 unobserved=2"
    expect line_about("path_a").starts_with("timely=147 late=0 lost=1 ")
  })
}
