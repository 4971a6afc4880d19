// What a reader is told of each stream, and of the collector.
import sha256
import server/scenarios { wait }
import ./support/network { Sender, deliver, key_text, signed }
import ./support/reader { ask, field, line_about, nothing_unlisted }
import ./support/serving { wait_until_saved, warm_up, with_server }

with scenarios

test "a report shows each path, and what survived on either" {
  with_server(() => {
    sender = Sender()
    sender.send(0xffff_fffe, [:a, :b, :a])
    held_up = sender.datagram(:b, 0xffff_ffff)
    wait(500ms)
    sender.send(1)
    deliver(held_up)
    wait(1s)  // long enough for a save, but not for the waiting period
    expect line_about("numbers") == "counted=0 unobserved=0"

    wait_until_saved()
    expect line_about("numbers") == "counted=4 unobserved=0"
    expect line_about("path_a")
      == "timely=2 late=0 lost=2 loss=50.0000% reordered=0 repeated=1 expired=0 stray=0"
    expect line_about("path_b")
      == "timely=2 late=1 lost=1 loss=25.0000% reordered=1 repeated=0 expired=0 stray=0"
    expect line_about("either") == "timely=2 late=1 lost=1 loss=25.0000%"
    expect line_about("bursts_a")
      == "count=1 longest=2 of_1=0 of_2-9=1 of_10-99=0 of_100-999=0 of_1000+=0"
    expect line_about("bursts_b").starts_with("count=1 longest=1 of_1=1")
    expect line_about("bursts_both").starts_with("count=1 longest=1 of_1=1")
  })
}

test "a report with nothing counted yet has no rates, no verdict and no outages" {
  with_server("--wait 10s", () => {
    warm_up()
    Sender().send(0)
    wait(2s)  // long enough for a save, but not for the waiting period
    expect line_about("numbers") == "counted=0 unobserved=0"
    for topic in ["path_a", "path_b", "either"] {
      expect field(line_about(topic), "loss") == "none"
    }

    expect ask("report pay").trim().lines().last_items(2) == [
      "together lost=0 expected_by_chance=0.00 ratio=none",
      "independence verdict=none incidents_a=0 incidents_b=0 needed=10",
    ]

    expect ask("outages pay") == "{nothing_unlisted}\n\n"
  })
}

test "one stamp of a million seconds doesn't unsettle the numbers before it" {
  with_server(() => {
    sender = Sender()
    for counter in u32(0)..50 {
      sender.send(counter)
      wait(10ms)
    }

    deliver(signed(:a, counter: 50, sent: 1_000_000s))
    wait_until_saved()
    expect line_about("numbers") == "counted=51 unobserved=0"
    expect line_about("path_b").starts_with("timely=50 late=0 lost=1 ")
  })
}

test "a replay is counted as a spare copy, and doesn't make a stopped sender look alive" {
  with_server(() => {
    warm_up()
    captured = Sender().datagram(:a, 0)
    deliver(captured)
    wait(1500ms)  // long enough for a save, but not for the waiting period
    heard = line_about("stream")
    deliver(captured)
    wait(3s)  // until the number has been counted
    for _ in 0..5 { deliver(captured) }
    wait_until_saved()
    expect line_about("stream") == heard
    expect line_about("path_a")
      == "timely=1 late=0 lost=0 loss=0.0000% reordered=0 repeated=1 expired=5 stray=0"
  })
}

test "a verdict appears once there are enough losses" {
  with_server(() => {
    sender = Sender()
    for counter in u32(0)..95 {
      if counter % 10 != 9 { sender.send(counter) }
    }

    wait_until_saved()
    expect line_about("independence") == "verdict=none incidents_a=9 incidents_b=9 needed=10"

    for counter in u32(95)..=100 {
      if counter != 99 { sender.send(counter) }
    }

    wait_until_saved()
    expect line_about("together") == "lost=10 expected_by_chance=0.99 ratio=10.10"
    expect line_about("independence")
      == "verdict=inconclusive incidents_a=10 incidents_b=10 p=1.000000"

    // Nine more follow, each an outage that lasts as long as its pause.
    for counter in u32(1010)..=10_100 {
      if counter % 1010 < 9 { sender.send(counter) }
    }

    // Twenty numbers were trials, and the same ten were lost on both, so p is 2 / C(20, 10).
    wait_until_saved()
    expect line_about("independence")
      == "verdict=dependent incidents_a=19 incidents_b=19 p=0.000011"
  })
}

test "a stream is listed once a signed probe has named it" {
  with_server(() => {
    expect ask("streams") == "\n"
    deliver(signed(stream: "west"))
    deliver(signed(stream: "east"))
    deliver(signed(stream: "forged", key: copy "not the collector's key".bytes))
    deliver("noise")
    wait(2s)  // for a save
    expect ask("streams") == "stream name=east\nstream name=west\n\n"
    expect ask("status").starts_with("datagrams accepted=2 rejected=2 over_quota=0")
    for name in ["forged", "no/name"] { expect ask("report {name}") == "error unknown stream\n\n" }
  })
}

test "a datagram that's longer than any probe isn't even rejected" {
  name = "n".repeat(64)
  longest = signed(stream: name)
  expect longest.size == 121
  one_letter_more = concat([longest[..longest.size - 32], "n"])
  with_server(() => {
    deliver(longest)
    for size in [121, 122] { deliver(List.filled(size, u8(0))) }
    deliver(longest + [0])
    deliver(concat([one_letter_more, sha256.hmac(key_text, one_letter_more).to_send()]))
    wait_until_saved()
    expect line_about("datagrams", "status") == "accepted=1 rejected=1 over_quota=0 dropped=0"
    expect ask("streams") == "stream name={name}\n\n"
  })
}
