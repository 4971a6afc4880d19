// These tests run the real main on a simulated network, disk and clock.
import sockets { Datagrams }
import tasks
import time
import server/scenarios {
  checkpoint, host, main_host, move_clock, run_command, send_sigterm, set_disk_fault, start,
  start_command, wait, write_bytes, write_file,
}
import ./paths { Side }
import ./scenes/support/kernel { Kernel, LinuxSocket, Machine, StampedArrivals }
import ./scenes/support/network { Sender, deliver, key_text, lost_if, play, signed, transmit }
import ./scenes/support/reader {
  ask, date_in, field, line_about, lost_in, nothing_unlisted, outages_since, reconnect, token,
}
import ./scenes/support/serving {
  Stop, play_through, restart, time_to_save, wait_until_saved, warm_up, with_server,
}

with scenarios, Machine = Kernel {}

test "a report shows each path, and what survived on either" {
  with_server(() => {
    sender = Sender()
    sender.send(0xffff_fffe, [:a, :b, :a])
    held_up = sender.datagram(:b, 0xffff_ffff)
    wait(500ms)
    sender.send(1)
    deliver(held_up)
    wait(1s)  // long enough for a save, but not for the waiting period
    expect line_about("numbers") == "counted=0 unobserved=0"

    wait_until_saved()
    expect line_about("numbers") == "counted=4 unobserved=0"
    expect line_about("path_a")
      == "timely=2 late=0 lost=2 loss=50.0000% reordered=0 repeated=1 expired=0 stray=0"
    expect line_about("path_b")
      == "timely=2 late=1 lost=1 loss=25.0000% reordered=1 repeated=0 expired=0 stray=0"
    expect line_about("either") == "timely=2 late=1 lost=1 loss=25.0000%"
    expect line_about("bursts_a")
      == "count=1 longest=2 of_1=0 of_2-9=1 of_10-99=0 of_100-999=0 of_1000+=0"
    expect line_about("bursts_b").starts_with("count=1 longest=1 of_1=1")
    expect line_about("bursts_both").starts_with("count=1 longest=1 of_1=1")
  })
}

test "one stamp of a million seconds doesn't unsettle the numbers before it" {
  with_server(() => {
    sender = Sender()
    for counter in u32(0)..50 {
      sender.send(counter)
      wait(10ms)
    }

    deliver(signed(:a, counter: 50, sent: 1_000_000s))
    wait_until_saved()
    expect line_about("numbers") == "counted=51 unobserved=0"
    expect line_about("path_b").starts_with("timely=50 late=0 lost=1 ")
  })
}

test "a replay is counted as a spare copy, and doesn't make a stopped sender look alive" {
  with_server(() => {
    warm_up()
    captured = Sender().datagram(:a, 0)
    deliver(captured)
    wait(1500ms)  // long enough for a save, but not for the waiting period
    heard = line_about("stream")
    deliver(captured)
    wait(3s)  // until the number has been counted
    for _ in 0..5 { deliver(captured) }
    wait_until_saved()
    expect line_about("stream") == heard
    expect line_about("path_a")
      == "timely=1 late=0 lost=0 loss=0.0000% reordered=0 repeated=1 expired=5 stray=0"
  })
}

test "a verdict appears once there are enough losses" {
  with_server(() => {
    sender = Sender()
    for counter in u32(0)..95 {
      if counter % 10 != 9 { sender.send(counter) }
    }

    wait_until_saved()
    expect line_about("independence") == "verdict=none incidents_a=9 incidents_b=9 needed=10"

    for counter in u32(95)..=100 {
      if counter != 99 { sender.send(counter) }
    }

    wait_until_saved()
    expect line_about("together") == "lost=10 expected_by_chance=0.99 ratio=10.10"
    expect line_about("independence")
      == "verdict=inconclusive incidents_a=10 incidents_b=10 p=1.000000"

    // Nine more follow, each an outage that lasts as long as its pause.
    for counter in u32(1010)..=10_100 {
      if counter % 1010 < 9 { sender.send(counter) }
    }

    // Twenty numbers were trials, and the same ten were lost on both, so p is 2 / C(20, 10).
    wait_until_saved()
    expect line_about("independence")
      == "verdict=dependent incidents_a=19 incidents_b=19 p=0.000011"
  })
}

test "the collector's restart keeps the counts, repeats none, and isn't a loss" {
  how = each(Stop.all)
  with_server(() => {
    sender = Sender()
    first = sender.datagram(:a, 0)
    for counter in u32(0)..3 { sender.send(counter) }
    wait_until_saved()
    sender.send(3, [:a])  // Its other copy will come while the collector is down.

    restart(how, down_for: 10s)
    expect line_about("numbers") == "counted=3 unobserved=0"

    deliver(first)
    for counter in [u32(100), 102] { sender.send(counter) }
    wait_until_saved()
    expect line_about("stream").starts_with("name=pay runs=1 ")
    expect line_about("numbers") == "counted=6 unobserved=97"
    expect line_about("path_a")
      == "timely=5 late=0 lost=1 loss=16.6667% reordered=0 repeated=0 expired=1 stray=0"
  })
}

test "numbers that were waiting at a restart are unobserved once, and a replay can't reopen them" {
  counted = each(0, 1)
  how = each(Stop.all)
  with_server(() => {
    sender = Sender()
    if counted == 1 { sender.send(9) }
    wait_until_saved()
    captured = sender.datagram(:a, 11)
    for counter in u32(10)..13 { sender.send(counter) }
    wait(1200ms)  // long enough for a save, but not for the waiting period

    for replays in 1..=2 {
      restart(how, down_for: 1s)
      deliver(captured)
      wait_until_saved()
      expect line_about("numbers") == "counted={counted} unobserved=3"
      expect line_about("path_a").contains(" expired={replays} ")
      expect line_about("path_b").contains(" lost=0 ")
    }
  })
}

test "a sender's last copies on the slower path, just after a restart, aren't the other's losses" {
  with_server(() => {
    sender = Sender()
    sender.send(0)
    wait_until_saved()
    slow_copies = List.filled_by(10, nth => sender.datagram(:b, u32(nth + 1)))
    restart(:sigterm, down_for: 500ms)  // Their copies on path A come meanwhile.
    for datagram in slow_copies { deliver(datagram) }
    wait_until_saved()
    expect line_about("path_a").starts_with("timely=1 late=0 lost=0 ")
    expect line_about("numbers") == "counted=1 unobserved=10"
  })
}

test "numbers sent while the collector's machine was suspended aren't losses" {
  with_server(() => {
    Sender().send(0)
    wait_until_saved()
    move_clock(1h)
    wait(500ms)
    for side in Side.all { deliver(signed(side, counter: 1000, sent: 1h + 4.5s)) }
    wait_until_saved()
    expect line_about("numbers") == "counted=2 unobserved=999"
    expect line_about("collector", "status") == "stalls=1 saving=ok"
  })
}

test "a shutdown saves what has been counted" {
  offset = each(0ms, 500ms)
  with_server(() => {
    wait(offset)
    Sender().send(0)
    wait(2150ms)
    send_sigterm()
    start([])
    reconnect()
    expect line_about("numbers") == "counted=1 unobserved=0"
  })
}

test "counting goes on while the disk is full or slow, and is saved afterward" {
  is_full = each(true, false)
  with_server(() => {
    set_disk_fault(if is_full { :full } else { :slow(3s) })
    sender = Sender()
    for counter in u32(0)..10 {
      sender.send(counter)
      wait(500ms)
    }

    wait(time_to_save)  // though the disk won't have taken it
    expect line_about("collector", "status")
      == if is_full { "stalls=0 saving=failing" } else { "stalls=0 saving=ok" }
    set_disk_fault(:ok)
    wait(30s)  // for the store to recover
    expect line_about("collector", "status") == "stalls=0 saving=ok"
    expect line_about("either") == "timely=10 late=0 lost=0 loss=0.0000%"
  })
}

test "whatever fails in the collector, each number is accounted for once and none is lost" {
  with_server(() => {
    sender = Sender()
    sender.send(0)
    wait_until_saved()
    copies = Side.all.map(side => sender.datagram(side, 1))
    for datagram in copies { deliver(datagram) }
    simulate(wait_until_saved)

    wait(1s)
    sender.send(2)
    for datagram in copies { deliver(datagram) }
    wait(30s)  // for the store to recover
    reconnect()
    expect line_about("numbers") is "counted=3 unobserved=0" | "counted=2 unobserved=1"
    for path in ["path_a", "path_b"] { expect line_about(path).contains(" late=0 lost=0 ") }
  })
}

const both_paths = "--path-a 127.0.0.1:9000 --path-b 127.0.0.1:9000"

test "the sender is stopped and started again without a loss" {
  with_server(() => {
    first = start_command("send --stream pay {both_paths}")
    wait(3010ms)  // for 151 numbers
    first.signal(:term)
    expect first.wait_for_exit(1s) == 0
    expect start_command("send --stream pay {both_paths} --count 9").wait_for_exit(1s) == 0

    wait_until_saved()
    expect line_about("stream").starts_with("name=pay runs=2 ")
    for path in ["path_a", "path_b"] {
      expect line_about(path).starts_with("timely=160 late=0 lost=0 ")
    }
  })
}

// Runs the real sender on a machine of its own.
fn start_branch(count: Size) {
  send = "send --stream pay --path-a server:9000 --path-b server:9000 --interval 10ms"
  _ = host("branch").start_command("PROBE_KEY={key_text} {send} --count {count}")
}

test "a pause that outlasts a short waiting period isn't a loss, wherever it falls between ticks" {
  offset = each(0ms, 25ms, 50ms, 75ms)
  with_server("--timely 20ms --wait 50ms", () => {
    start_branch(100)
    wait(400ms + offset)
    main_host().pause(70ms)
    wait(3s)  // for the rest to be sent, counted and saved
    expect line_about("either").contains(" lost=0 ")
    expect line_about("collector", "status") == "stalls=1 saving=ok"
  })
}

// The machine's steady clock stands still meanwhile, and its date catches up when it wakes.
fn suspend_branch(time: Duration) {
  branch = host("branch")
  branch.set_clock_speed(0)
  branch.pause(time)
  wait(time)
  branch.move_clock(time)
  branch.set_clock_speed(100)
}

test "a sender whose machine is suspended doesn't look like an outage of both paths" {
  with_server(() => {
    start_branch(100)
    wait(500ms)
    suspend_branch(3s)
    wait(5s)  // for the rest to be sent, counted and saved
    expect line_about("either") == "timely=100 late=0 lost=0 loss=0.0000%"
  })
}

table Upset | time: Duration {
  blink     | 5ms
  brief     | 150ms
  long      | 3s
  very_long | 90s
}

type Mishap = suspended(Upset) | paused(Upset) | date_forward(Upset) | date_back(Upset)

test "whatever happens to the sender's clocks, perfect paths look perfect" (mishaps: [Mishap; 2]) {
  with_server(() => {
    start_branch(30)
    for mishap in mishaps {
      wait(105ms)
      match mishap {
        :suspended(upset) => suspend_branch(upset.time)
        :paused(upset) => {
          host("branch").pause(upset.time)
          wait(upset.time)
        }
        :date_forward(upset) => host("branch").move_clock(upset.time)
        :date_back(upset) => host("branch").move_clock(-upset.time)
      }
    }

    wait_until_saved()
    reconnect()
    for path in ["path_a", "path_b"] {
      expect line_about(path).starts_with("timely=30 late=0 lost=0 ")
    }
  })
}

test "a path that refuses every probe doesn't hold up the other" {
  with_server(() => {
    warm_up()
    _ = run_command("send --stream pay --path-a 127.0.0.1:9001 --path-b 127.0.0.1:9000 --count 20")
    wait_until_saved()
    expect line_about("path_a").starts_with("timely=0 late=0 lost=20 ")
    expect line_about("path_b").starts_with("timely=20 late=0 lost=0 ")
  })
}

test "senders and a reader that act at once don't disturb each other" {
  with_server(() => {
    simulate(only: [], () => {
      _ = tasks.all(
        () => tasks.map(
          ["pay", "pay", "other"],
          name => run_command("send --stream {name} {both_paths} --count 2"),
        ),
        () => ask("streams"),
      )
    })

    wait_until_saved()
    expect line_about("either") == "timely=4 late=0 lost=0 loss=0.0000%"
    expect line_about("either", "report other") == "timely=2 late=0 lost=0 loss=0.0000%"
  })
}

test "a bad setting is refused" {
  addresses = "--probes 127.0.0.1:9000 --reports 127.0.0.1:8090 --data data"
  (command, complaint) = each(
    ("serve {addresses} --wait 100ms", "--wait"),
    ("serve {addresses} --wait 61s", "--wait"),
    ("PROBE_KEY=short serve {addresses}", "16 bytes"),
    ("PROBE_KEY={key_text} serve {addresses}", "TOKENS"),
    ("send --stream a/b {both_paths}", "--stream"),
    ("send --stream pay {both_paths} --interval 0s", "--interval"),
    ("send --stream pay {both_paths}", "PROBE_KEY"),
  )
  scenarios.run(main, autostart: false, () => {
    process = start_command(command)
    expect process.wait_for_exit(1s) == 2 and process.stderr().contains(complaint)
  })
}

test "a stream is listed once a signed probe has named it" {
  with_server(() => {
    expect ask("streams") == "\n"
    deliver(signed(stream: "west"))
    deliver(signed(stream: "east"))
    deliver(signed(stream: "forged", key: copy "not the collector's key".bytes))
    deliver("noise")
    wait(2s)  // for a save
    expect ask("streams") == "stream name=east\nstream name=west\n\n"
    expect ask("status").starts_with("datagrams accepted=2 rejected=2 over_quota=0")
    for name in ["forged", "no/name"] { expect ask("report {name}") == "error unknown stream\n\n" }
  })
}

test "a reader without a token is told nothing" {
  (greeting, refusal) = each(
    ("streams", "token first"),
    ("report pay", "token first"),
    ("outages pay", "token first"),
    ("status", "token first"),
    ("token ", "wrong token"),
    ("token {key_text}", "wrong token"),
  )
  has_records = each(true, false)
  with_server(() => {
    if has_records { Sender().send(0) }
    wait_until_saved()
    reply = write_bytes("stranger", "{greeting}\nstreams\n", 1s)
    expect reply.bytes() == "error {refusal}\n\n" and reply.is_closed()
  })
}

test "a line that isn't a command closes the connection" {
  period = "2000-01-01T00:00:00Z 2000-01-02T00:00:00Z"
  line = each(
    "hello",
    "outages",
    "outages pay {period} more",
    "outages pay {period} more join=1",
    "outages pay {period} join=1 join=1",
  )
  with_server(() => {
    reply = write_bytes("reader", "{line}\nstreams\n", 1s)
    expect reply.bytes() == "error unknown command\n\n" and reply.is_closed()
  })
}

test "a shutdown doesn't wait for an idle reader" {
  with_server(() => {
    expect ask("streams") == "\n"
    since = checkpoint()
    send_sigterm()
    expect since.exit_codes() == [0] and checkpoint().at - since.at < 1000
  })
}

// ## Outages

fn overlap(side: Side, nth: Int) -> Duration? {
  lost_if(if side is :a { 100 <= nth < 150 } else { 120 <= nth < 200 })
}

const overlap_a = "kind=a from=1.98s to=3s lost=50 recovered=yes"

const overlap_b = "kind=b from=2.38s to=4s lost=80 recovered=yes"

const overlap_both = "kind=both from=2.38s to=3s lost=30 recovered=yes"

test "outages that overlap are listed for each path and for both" {
  with_server(() => {
    warm_up()
    began = play(500, overlap)
    wait_until_saved()
    expect outages_since(began) == [nothing_unlisted, overlap_a, overlap_b, overlap_both]
  })
}

test "a period keeps the outages that touch it, whole, and a bad one leaves the connection open" {
  with_server(() => {
    warm_up()
    began = play(500, overlap)
    wait_until_saved()
    expect outages_since(began, "outages pay {began + 3500ms}") == [nothing_unlisted, overlap_b]
    expect outages_since(began, "outages pay {began} {began + 2200ms}")
      == [nothing_unlisted, overlap_a]

    [_, a, b, ..] = ask("outages pay").lines() else panic("there are outages")
    for date in [field(a, "to"), field(b, "from")] {
      expect ask("outages pay {date} {date}") == ask("outages pay")
    }

    expect outages_since(began, "outages pay {date_in(a, "to") + 1us}")
      == [nothing_unlisted, overlap_b]
    expect outages_since(began, "outages pay {began} {date_in(b, "from") - 1us}")
      == [nothing_unlisted, overlap_a]
    expect ask("outages pay 2000-01-01T00:00:00Z 2000-01-02T00:00:00.5Z")
      == "{nothing_unlisted}\n\n"

    bad_periods: List<Text> = [
      "yesterday",
      "2027-02-30T00:00:00Z",
      "{began + 3s} {began + 2s}",
      "{began} today",
    ]
    for period in bad_periods { expect ask("outages pay {period}") == "error bad period\n\n" }
    for name in ["nobody", "no/name"] {
      expect ask("outages {name} yesterday") == "error unknown stream\n\n"
    }
  })
}

test "readers who ask for lists at once, while probes arrive, each get a whole one" {
  with_server(() => {
    warm_up()
    _ = play(12, (side, nth) => lost_if(side is :a and 0 < nth < 11))
    wait_until_saved()
    expected = "ok\n\n{ask("outages pay")}"
    expect expected.contains("\noutage kind=a ")
    simulate(only: [], () => {
      _ = tasks.all(
        () => play(3, (_, _) => 0s, run: 2),
        () => tasks.map(["ann", "bo", "cy"], reader => {
          expect write_bytes(reader, "token {token}\noutages pay\n", 1s).bytes() == expected
        }),
      )
    })
  })
}

fn short_losses(side: Side, nth: Int) -> Duration? {
  if side is :b and 250 <= nth < 270 { return 500ms }
  lost_if(nth == 200 or (side is :a and nth is 50..=58 | 100..=109))
}

test "nine lost on one path are no outage, and nor is lateness, but one lost on both is a blip" {
  with_server(() => {
    warm_up()
    began = play(300, short_losses)
    wait_until_saved()
    expect outages_since(began) == [
      nothing_unlisted,
      "kind=a from=1.98s to=2.2s lost=10 recovered=yes",
      "kind=blip from=3.98s to=4.02s lost=1 recovered=yes",
    ]
  })
}

test "an outage ends when the next number was due, however late that comes" {
  with_server(() => {
    warm_up()
    began =
      play(300, (_, nth) => if nth == 200 { 1s } else { lost_if(100 <= nth < 200) }, first: -150)
    wait_until_saved()
    expect outages_since(began)
      == [nothing_unlisted]
        + ["a", "b", "both"].map(kind => { "kind={kind} from=1.98s to=4s lost=100 recovered=yes" })
  })
}

test "old probes that are released after a long outage are expired, and don't date it" {
  with_server(() => {
    warm_up()
    began = play(6700, (_, nth) => {
      if nth is 100..=109 { 131_990ms - nth * 20ms } else { lost_if(nth is 110..=6599) }
    })

    wait_until_saved()
    reconnect()
    for path in ["path_a", "path_b"] {
      expect line_about(path).starts_with("timely=200 late=0 lost=6500 ")
      expect field(line_about(path), "expired") == "10"
    }

    expect outages_since(began)
      == [nothing_unlisted]
        + ["a", "b", "both"].map(kind => "kind={kind} from=1.98s to={132s} lost=6500 recovered=yes")
  })
}

test "clocks that drift through a long outage make nothing late" {
  with_server(() => {
    warm_up()
    _ = play(6700, (_, nth) => if nth is 100..=6599 { none } else { nth * 18us })
    wait_until_saved()
    reconnect()
    for path in ["path_a", "path_b"] {
      expect line_about(path).starts_with("timely=200 late=0 lost=6500 ")
    }
  })
}

test "a sender's restart ends an outage, and doesn't join it to the next" {
  with_server(() => {
    warm_up()
    began = play(100, (side, _) => lost_if(side is :b))
    wait_until_saved()
    first = "kind=b from=0s to=1.98s lost=100 recovered=no"
    expect outages_since(began) == [nothing_unlisted, first]

    _ = tasks.sleep(began + 10s - Clock.now())
    _ = play(100, (side, nth) => lost_if(side is :b and nth < 50), run: 2)
    wait_until_saved()
    expect outages_since(began)
      == [nothing_unlisted, first, "kind=b from=10s to=11s lost=50 recovered=yes"]
  })
}

test "the collector's restart cuts an outage in two, and takes back nothing that a reader saw" {
  how = each(Stop.all)
  with_server(() => {
    warm_up()
    began = Clock.now()
    seen = play_through(
      1000,
      (side, nth) => lost_if(side is :b and 100 <= nth < 900),
      at: 8s,
      () => {
        listed = outages_since(began)
        restart(how, down_for: 2s)
        listed
      },
    )

    [_, before] = seen else panic("there was one outage")
    [unlisted, first, second] = outages_since(began) else panic("there are two outages")
    expect unlisted == nothing_unlisted and field(before, "recovered") == "no"
    expect before.starts_with("kind=b from=1.98s ")
    expect first.starts_with("kind=b from=1.98s ") and first.ends_with(" recovered=no")
    expect lost_in(first) >= lost_in(before)
    expect second.starts_with("kind=b ") and second.ends_with(" recovered=yes")
    expect time.parse_duration(field(second, "from")) is some(from) and from > 10s
    expect field(second, "to") == "18s"
    expect lost_in(first) + lost_in(second) == lost_in(line_about("path_b"))
  })
}

test "a path that slows down as the collector restarts has no outage" {
  (how, slow_side, delay) = (each(Stop.sigterm, :kill), each(Side.all), each(500ms, 1500ms))
  with_server(() => {
    warm_up()
    play_through(
      600,
      (side, nth) => if side == slow_side or nth >= 300 { delay } else { 0s },
      at: 5s,
      () => restart(how, down_for: 1s),
    )

    for path in ["path_a", "path_b"] { expect lost_in(line_about(path)) == 0 }
    expect ask("outages pay") == "{nothing_unlisted}\n\n"
  })
}

test "a path that's slower than the waiting period doesn't turn a restart into the other's loss" {
  (numbers, interval, at, down_for) = each((300, 20ms, 5s, 1s), (5, 5s, 9s, 1300ms))
  with_server(() => {
    warm_up()
    play_through(
      numbers,
      (side, _) => if side is :b { 3s } else { 0s },
      at,
      () => restart(:sigterm, down_for),
      interval,
    )

    expect lost_in(line_about("path_a")) == 0
    expect ask("outages pay")
      .lines()
      .all(line => not line.starts_with("outage ") or field(line, "kind") == "b")
  })
}

test "a real outage after the collector's restart still shows" {
  first = each(310, 550)
  with_server(() => {
    warm_up()
    began = Clock.now()
    play_through(
      700,
      (side, nth) => if side is :b { 500ms } else { lost_if(first <= nth < first + 50) },
      at: 5s,
      () => restart(:sigterm, down_for: 1s),
    )

    dates = "from={(first - 1) * 20ms} to={(first + 50) * 20ms}"
    expect outages_since(began) == [nothing_unlisted, "kind=a {dates} lost=50 recovered=yes"]
  })
}

test "a date that's set while the collector is down makes no loss, and hides none for long" {
  step = each(1h, -1h)
  with_server(() => {
    warm_up()
    play_through(
      150,
      (side, nth) => lost_if(side is :a and nth == 130),
      at: 4500ms,
      () => {
        send_sigterm()
        move_clock(step)
        start([])
      },
      interval: 1s,
    )

    expect line_about("numbers") == "counted=148 unobserved=2"
    expect line_about("path_a").starts_with("timely=147 late=0 lost=1 ")
  })
}

test "blips beyond 1,000 are unlisted, and push out no long outage" {
  with_server(() => {
    warm_up()
    began = play(
      10_200,
      (_, nth) => lost_if(10 <= nth < 30 or (100 <= nth <= 10_140 and nth % 10 == 0)),
      interval: 1ms,
    )
    wait_until_saved()
    expected = ["unlisted a=0 b=0 both=0 blip=5"]
      + ["a", "b", "both"].map(kind => "kind={kind} from=9ms to=30ms lost=20 recovered=yes")
      + List.filled_by(1000, nth => {
        due = (150 + nth * 10) * 1ms
        "kind=blip from={due - 1ms} to={due + 1ms} lost=1 recovered=yes"
      })

    expect outages_since(began) == expected
    restart(:kill, down_for: 1s)
    expect outages_since(began) == expected
  })
}

test "an outage doesn't end before it began if the date is set back, and keeps its `from`" {
  with_server(() => {
    warm_up()
    began = Clock.now()
    play_through(
      200,
      (side, nth) => lost_if(side is :a and nth is 50..=99 | 150..=159),
      at: 1510ms,  // Number 49 has come, but is yet to be counted.
      () => move_clock(-1h),
    )

    expect outages_since(began - 1h) == [
      nothing_unlisted,
      "kind=a from=2.98s to=3.2s lost=10 recovered=yes",
      "kind=a from={1h + 980ms} to={1h + 980ms} lost=50 recovered=yes",
    ]
  })
}

// ## Joining outages

fn flaps(side: Side, nth: Int) -> Duration? {
  lost_if(side is :a and nth is 100..=149 | 175..=199 | 400..=419)
}

const two_flaps = "kind=a from=1.98s to=4s lost=75 recovered=yes parts=2"

const last_flap = "kind=a from=7.98s to=8.4s lost=20 recovered=yes parts=1"

const all_flaps = "kind=a from=1.98s to=8.4s lost=95 recovered=yes parts=3"

test "outages share a line if the path came back for no longer than the reader says" {
  with_server(() => {
    warm_up()
    began = play(600, flaps)
    wait_until_saved()
    plain = ask("outages pay")
    expect plain.count("\noutage ") == 3 and not plain.contains("parts")
    expect ask("outages pay join=0") == plain.replace("=yes\n", "=yes parts=1\n")
    for seconds in [1, 3] {
      expect outages_since(began, "outages pay join={seconds}")
        == [nothing_unlisted, two_flaps, last_flap]
    }

    expect outages_since(began, "outages pay join=4") == [nothing_unlisted, all_flaps]
    expect ask("outages pay") == plain
  })
}

test "`join=0` joins outages that have one number between them" {
  with_server(() => {
    warm_up()
    began = play(200, (side, nth) => lost_if(side is :b and nth is 50..=59 | 61..=79))
    wait_until_saved()
    expect outages_since(began, "outages pay join=0")
      == [nothing_unlisted, "kind=b from=980ms to=1.6s lost=29 recovered=yes parts=2"]
  })
}

test "each kind is joined by itself, and the lines keep their order" {
  with_server(() => {
    warm_up()
    began = play(300, (_, nth) => lost_if(nth is 100 | 110..=129 | 140..=142))
    wait_until_saved()
    expect outages_since(began, "outages pay join=1")
      == [nothing_unlisted, "kind=blip from=1.98s to=2.86s lost=4 recovered=yes parts=2"]
        + ["a", "b", "both"].map(
          kind => "kind={kind} from=2.18s to=2.6s lost=20 recovered=yes parts=1"
        )
  })
}

test "a joined line leaves out short bursts, and ends as its last outage does" {
  with_server(() => {
    warm_up()
    began = play(300, (side, nth) => lost_if(side is :b and nth is 100..=149 | 155 | 160..=299))
    wait_until_saved()
    expect outages_since(began, "outages pay join=1")
      == [nothing_unlisted, "kind=b from=1.98s to=5.98s lost=190 recovered=no parts=2"]
  })
}

test "a period keeps or leaves out each joined line whole" {
  with_server(() => {
    warm_up()
    began = play(600, flaps)
    wait_until_saved()
    between = "outages pay {began + 3200ms} {began + 3300ms}"
    expect outages_since(began, between) == [nothing_unlisted]
    expect outages_since(began, "{between} join=1") == [nothing_unlisted, two_flaps]
    expect outages_since(began, "outages pay {began + 8s} join=4") == [nothing_unlisted, all_flaps]
  })
}

test "a joined line lasts as long as its longest outage, when two senders share a stream" {
  with_server(() => {
    warm_up()
    (began, _) = tasks.all(
      () => play(300, (side, nth) => lost_if(side is :a and nth is 50..=249)),
      () => play(300, (side, nth) => lost_if(side is :a and nth is 100..=119 | 275..=289), run: 2),
    )

    wait_until_saved()
    first = "kind=a from=980ms to=5s lost=220 recovered=yes parts=2"
    expect outages_since(began, "outages pay join=0")
      == [nothing_unlisted, first, "kind=a from=5.48s to=5.8s lost=15 recovered=yes parts=1"]
    expect outages_since(began, "outages pay {began + 3s} {began + 4s} join=0")
      == [nothing_unlisted, first]
    expect outages_since(began, "outages pay join=1")
      == [nothing_unlisted, "kind=a from=980ms to=5.8s lost=235 recovered=yes parts=3"]
  })
}

test "a bad join comes after the other errors, and leaves the connection open" {
  with_server(() => {
    warm_up()
    began = play(600, flaps)
    wait_until_saved()
    for seconds in ["", "1.5", "-1", "+1", "5s", "3601"] {
      expect ask("outages pay join={seconds}") == "error bad join\n\n"
    }

    expect ask("outages pay {began} {began} join=x") == "error bad join\n\n"
    for words in ["yesterday join=x", "join=1 {began}", "join=1 join=1", "join", "JOIN=1"] {
      expect ask("outages pay {words}") == "error bad period\n\n"
    }

    for words in ["nobody join=x", "join=1"] {
      expect ask("outages {words}") == "error unknown stream\n\n"
    }
  })
}

test "only the outages that are kept are joined" {
  with_server(() => {
    warm_up()
    began = play(10_200, (_, nth) => lost_if(100 <= nth <= 10_140 and nth % 10 == 0), interval: 1ms)
    wait_until_saved()
    expect outages_since(began, "outages pay join=3600") == [
      "unlisted a=0 b=0 both=0 blip=5",
      "kind=blip from=149ms to=10.141s lost=1000 recovered=yes parts=1000",
    ]
  })
}

test "a sender's restart parts two lines if it cut the first short, and not if that had recovered" {
  has_recovered = each(false, true)
  with_server(() => {
    warm_up()
    began = play(100, (side, nth) => lost_if(side is :b and (nth < 99 or not has_recovered)))
    _ = tasks.sleep(began + 10s - Clock.now())
    _ = play(100, (side, nth) => lost_if(side is :b and nth is 0..=49 | 60..=69), run: 2)
    wait_until_saved()
    expected: List<Text> = if has_recovered {
      ["kind=b from=0s to=11.4s lost=159 recovered=yes parts=3"]
    } else {
      [
        "kind=b from=0s to=1.98s lost=100 recovered=no parts=1",
        "kind=b from=10s to=11.4s lost=60 recovered=yes parts=2",
      ]
    }

    expect outages_since(began, "outages pay join=3600") == [nothing_unlisted] + expected
  })
}

test "the halves of an outage aren't joined across the collector's restart or stall" {
  restarts = each(true, false)
  with_server(() => {
    warm_up()
    play_through(700, (side, nth) => lost_if(side is :b and 100 <= nth < 650), at: 6s, () => {
      if restarts { restart(:kill, down_for: 1s) } else { main_host().pause(1500ms) }
    })

    [unlisted, first, second] =
      ask("outages pay").trim().lines() else panic("there are two outages")
    expect ask("outages pay join=3600") == "{unlisted}\n{first} parts=1\n{second} parts=1\n\n"
  })
}

test "readers who ask at once, with and without `join=`, each get their own list" {
  with_server(() => {
    warm_up()
    _ = play(23, (side, nth) => lost_if(side is :a and nth % 11 != 0))
    wait_until_saved()
    commands: List<Text> = ["outages pay", "outages pay join=0", "outages pay join=x"]
    replies = commands.map(command => "ok\n\n{ask(command)}")
    expect replies.map(reply => reply.count("\noutage ")) == [2, 1, 0]
    simulate(only: [], () => {
      _ = tasks.map_index(commands.size, nth => {
        expect write_bytes("reader {nth}", "token {token}\n{commands[nth]}\n", 1s).bytes()
          == replies[nth]
      })
    })
  })
}

// ## The collector's socket

// Leaves 200 probes of another stream in the socket, for the next one to wait behind.
fn crowd_the_socket() {
  for counter in u32(0)..200 { transmit(signed(:a, counter, stream: "other")) }
}

test "a copy that came in time isn't lost by waiting behind others until its period has ended"
    with Datagrams = LinuxSocket { read_time: 4ms }, Udp = StampedArrivals {} {
  with_server(() => {
    warm_up()
    transmit(signed(:a))
    wait(1600ms)
    crowd_the_socket()
    transmit(signed(:b))
    wait_until_saved()
    expect line_about("path_b").starts_with("timely=0 late=1 lost=0 ")
    expect line_about("collector", "status") == "stalls=0 saving=ok"
  })
}

test "an outage isn't dated by how long its numbers waited to be read"
    with Datagrams = LinuxSocket { read_time: 4ms }, Udp = StampedArrivals {} {
  with_server(() => {
    warm_up()
    began = Clock.now()
    crowd_the_socket()
    for counter in [u32(0), 2] { transmit(signed(:a, counter)) }
    wait_until_saved()
    expect outages_since(began)
      == [nothing_unlisted, "kind=blip from=0s to=0s lost=1 recovered=yes"]
  })
}

// What happens as a number is sent: how many of its copies are left, and what Linux adds to the
// socket's count of drops and to the whole machine's three counts.
table Trouble           | copies: Size | dropped: Int | damaged: Int | full: Int | no_memory: Int {
  nothing               | 2            | 0            | 0            | 0         | 0
  damaged_noise         | 2            | 3            | 3            | 0         | 0
  damage_elsewhere      | 2            | 0            | 5            | 0         | 0
  damaged_on_b          | 1            | 1            | 1            | 0         | 0
  overflow              | 0            | 2            | 0            | 2         | 0
  overflow_amid_damage  | 0            | 3            | 9            | 2         | 0
  no_memory_amid_damage | 0            | 2            | 9            | 0         | 2
  unexplained           | 0            | 200          | 0            | 0         | 0
}

const counter_names = ["InErrors", "RcvbufErrors", "SndbufErrors", "InCsumErrors", "MemErrors"]

fn counters_after(troubles: [Trouble]) -> List<Text> {
  damaged = troubles.sum(it => it.damaged)
  full = troubles.sum(it => it.full)
  no_memory = troubles.sum(it => it.no_memory)
  [damaged + full + no_memory, full, 0, damaged, no_memory].map(count => "{70 + count}")
}

fn snmp_after(troubles: [Trouble]) -> Text {
  "Tcp: InCsumErrors\nTcp: 4\nUdp: {counter_names.join(" ")}\nUdp: {counters_after(troubles).join(" ")}\n"
}

fn snmp6_after(troubles: [Trouble]) -> Text {
  var text = "Icmp6InCsumErrors  \t4\n"
  for at, count in counters_after(troubles) { text.add("Udp6{counter_names[at]}  \t{count}\n") }
  text
}

table Pause    | time: Duration {
  short        | 20ms
  about_a_tick | 100ms
  long         | 2500ms
}

data Event { trouble: Trouble, is_over_v6: Bool, pause: Pause }

test "damage is never a miss of the collector's, and any other drop is" (events: [Event; 3])
    with Datagrams = LinuxSocket {} {
  (snmp, snmp6) = (snmp_after([]), snmp6_after([]))
  with_server(files: [("/proc/net/snmp", snmp), ("/proc/net/snmp6", snmp6)], () => {
    warm_up()
    sender = Sender()
    sender.send(0)
    var over_v4 = List<Trouble>(), over_v6 = List<Trouble>()
    for nth, event in events {
      if event.is_over_v6 { over_v6.push(event.trouble) } else { over_v4.push(event.trouble) }
      write_file("/proc/net/snmp", snmp_after(over_v4))
      write_file("/proc/net/snmp6", snmp6_after(over_v6))
      Machine.note_drops(event.trouble.dropped)
      sender.send(u32(nth + 1), Side.all[..event.trouble.copies])
      wait(event.pause.time)
    }

    sender.send(4)
    wait_until_saved()
    troubles = over_v4 + over_v6
    expect line_about("datagrams", "status").ends_with(" dropped={troubles.sum(it => it.dropped)}")
    expect line_about("path_a").contains(" late=0 lost=0 ")
    if troubles.all(it => it.copies > 0) {
      expect line_about("numbers") == "counted=5 unobserved=0"
      expect line_about("path_b").contains(" late=0 lost={troubles.count(it => it.copies == 1)} ")
    }
  })
}
