// Which outages are listed, and with which dates.
import tasks
import server/scenarios { move_clock, write_bytes }
import /src/paths { Side }
import ./support/network { lost_if, play }
import ./support/reader {
  ask, date_in, field, line_about, nothing_unlisted, outages_since, reconnect, token,
}
import ./support/serving { play_through, restart, wait_until_saved, warm_up, with_server }

with scenarios

fn overlap(side: Side, nth: Int) -> Duration? {
  lost_if(if side is :a { 100 <= nth < 150 } else { 120 <= nth < 200 })
}

const overlap_a = "kind=a from=1.98s to=3s lost=50 recovered=yes"
const overlap_b = "kind=b from=2.38s to=4s lost=80 recovered=yes"
const overlap_both = "kind=both from=2.38s to=3s lost=30 recovered=yes"

fn short_losses(side: Side, nth: Int) -> Duration? {
  if side is :b and 250 <= nth < 270 { return 500ms }
  lost_if(nth == 200 or (side is :a and nth is 50..=58 | 100..=109))
}

test "outages that overlap are listed for each path and for both" {
  with_server(() => {
    warm_up()
    began = play(500, overlap)
    wait_until_saved()
    expect outages_since(began) == [nothing_unlisted, overlap_a, overlap_b, overlap_both]
  })
}

test "a period keeps the outages that touch it, whole, and a bad one leaves the connection open" {
  with_server(() => {
    warm_up()
    began = play(500, overlap)
    wait_until_saved()
    expect outages_since(began, "outages pay {began + 3500ms}") == [nothing_unlisted, overlap_b]
    expect outages_since(began, "outages pay {began} {began + 2200ms}")
      == [nothing_unlisted, overlap_a]

    [_, a, b, ..] = ask("outages pay").lines() else panic("there are outages")
    for date in [field(a, "to"), field(b, "from")] {
      expect ask("outages pay {date} {date}") == ask("outages pay")
    }

    expect outages_since(began, "outages pay {date_in(a, "to") + 1us}")
      == [nothing_unlisted, overlap_b]
    expect outages_since(began, "outages pay {began} {date_in(b, "from") - 1us}")
      == [nothing_unlisted, overlap_a]
    expect ask("outages pay 2000-01-01T00:00:00Z 2000-01-02T00:00:00.5Z")
      == "{nothing_unlisted}\n\n"

    bad_periods: List<Text> = [
      "yesterday",
      "2027-02-30T00:00:00Z",
      "{began + 3s} {began + 2s}",
      "{began} today",
    ]
    for period in bad_periods { expect ask("outages pay {period}") == "error bad period\n\n" }
    for name in ["nobody", "no/name"] {
      expect ask("outages {name} yesterday") == "error unknown stream\n\n"
    }
  })
}

test "readers who ask for lists at once, while probes arrive, each get a whole one" {
  with_server(() => {
    warm_up()
    _ = play(12, (side, nth) => lost_if(side is :a and 0 < nth < 11))
    wait_until_saved()
    expected = "ok\n\n{ask("outages pay")}"
    expect expected.contains("\noutage kind=a ")
    simulate(only: [], () => {
      _ = tasks.all(
        () => play(3, (_, _) => 0s, run: 2),
        () => tasks.map(["ann", "bo", "cy"], reader => {
          expect write_bytes(reader, "token {token}\noutages pay\n", 1s).bytes() == expected
        }),
      )
    })
  })
}

test "nine lost on one path are no outage, and nor is lateness, but one lost on both is a blip" {
  with_server(() => {
    warm_up()
    began = play(300, short_losses)
    wait_until_saved()
    expect outages_since(began) == [
      nothing_unlisted,
      "kind=a from=1.98s to=2.2s lost=10 recovered=yes",
      "kind=blip from=3.98s to=4.02s lost=1 recovered=yes",
    ]
  })
}

test "an outage ends when the next number was due, however late that comes" {
  with_server(() => {
    warm_up()
    began =
      play(300, (_, nth) => if nth == 200 { 1s } else { lost_if(100 <= nth < 200) }, first: -150)
    wait_until_saved()
    expect outages_since(began)
      == [nothing_unlisted]
        + ["a", "b", "both"].map(kind => { "kind={kind} from=1.98s to=4s lost=100 recovered=yes" })
  })
}

test "old probes that are released after a long outage are expired, and don't date it" {
  with_server(() => {
    warm_up()
    began = play(6700, (_, nth) => {
      if nth is 100..=109 { 131_990ms - nth * 20ms } else { lost_if(nth is 110..=6599) }
    })

    wait_until_saved()
    reconnect()
    for path in ["path_a", "path_b"] {
      expect line_about(path).starts_with("timely=200 late=0 lost=6500 ")
      expect field(line_about(path), "expired") == "10"
    }

    expect outages_since(began)
      == [nothing_unlisted]
        + ["a", "b", "both"].map(kind => "kind={kind} from=1.98s to={132s} lost=6500 recovered=yes")
  })
}

test "clocks that drift through a long outage make nothing late" {
  with_server(() => {
    warm_up()
    _ = play(6700, (_, nth) => if nth is 100..=6599 { none } else { nth * 18us })
    wait_until_saved()
    reconnect()
    for path in ["path_a", "path_b"] {
      expect line_about(path).starts_with("timely=200 late=0 lost=6500 ")
    }
  })
}

test "a sender's restart ends an outage, and doesn't join it to the next" {
  with_server(() => {
    warm_up()
    began = play(100, (side, _) => lost_if(side is :b))
    wait_until_saved()
    first = "kind=b from=0s to=1.98s lost=100 recovered=no"
    expect outages_since(began) == [nothing_unlisted, first]

    _ = tasks.sleep(began + 10s - Clock.now())
    _ = play(100, (side, nth) => lost_if(side is :b and nth < 50), run: 2)
    wait_until_saved()
    expect outages_since(began)
      == [nothing_unlisted, first, "kind=b from=10s to=11s lost=50 recovered=yes"]
  })
}

test "blips beyond 1,000 are unlisted, and push out no long outage" {
  with_server(() => {
    warm_up()
    began = play(
      10_200,
      (_, nth) => lost_if(10 <= nth < 30 or (100 <= nth <= 10_140 and nth % 10 == 0)),
      interval: 1ms,
    )
    wait_until_saved()
    expected = ["unlisted a=0 b=0 both=0 blip=5"]
      + ["a", "b", "both"].map(kind => "kind={kind} from=9ms to=30ms lost=20 recovered=yes")
      + List.filled_by(1000, nth => {
        due = (150 + nth * 10) * 1ms
        "kind=blip from={due - 1ms} to={due + 1ms} lost=1 recovered=yes"
      })

    expect outages_since(began) == expected
    restart(:kill, down_for: 1s)
    expect outages_since(began) == expected
  })
}

test "an outage doesn't end before it began if the date is set back, and keeps its `from`" {
  with_server(() => {
    warm_up()
    began = Clock.now()
    play_through(
      200,
      (side, nth) => lost_if(side is :a and nth is 50..=99 | 150..=159),
      at: 1510ms,  // Number 49 has come, but is yet to be counted.
      () => move_clock(-1h),
    )

    expect outages_since(began - 1h) == [
      nothing_unlisted,
      "kind=a from=2.98s to=3.2s lost=10 recovered=yes",
      "kind=a from={1h + 980ms} to={1h + 980ms} lost=50 recovered=yes",
    ]
  })
}
