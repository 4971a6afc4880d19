// Lists that are asked for with `join=`.
import tasks
import server/scenarios { main_host, write_bytes }
import /src/paths { Side }
import ./support/network { lost_if, play }
import ./support/reader { ask, nothing_unlisted, outages_since, token }
import ./support/serving { play_through, restart, wait_until_saved, warm_up, with_server }

with scenarios

fn flaps(side: Side, nth: Int) -> Duration? {
  lost_if(side is :a and nth is 100..=149 | 175..=199 | 400..=419)
}

const two_flaps = "kind=a from=1.98s to=4s lost=75 recovered=yes parts=2"
const last_flap = "kind=a from=7.98s to=8.4s lost=20 recovered=yes parts=1"
const all_flaps = "kind=a from=1.98s to=8.4s lost=95 recovered=yes parts=3"

test "outages share a line if the path came back for no longer than the reader says" {
  with_server(() => {
    warm_up()
    began = play(600, flaps)
    wait_until_saved()
    plain = ask("outages pay")
    expect plain.count("\noutage ") == 3 and not plain.contains("parts")
    expect ask("outages pay join=0") == plain.replace("=yes\n", "=yes parts=1\n")
    for seconds in [1, 3] {
      expect outages_since(began, "outages pay join={seconds}")
        == [nothing_unlisted, two_flaps, last_flap]
    }

    expect outages_since(began, "outages pay join=4") == [nothing_unlisted, all_flaps]
    expect ask("outages pay") == plain
  })
}

test "`join=0` joins outages that have one number between them" {
  with_server(() => {
    warm_up()
    began = play(200, (side, nth) => lost_if(side is :b and nth is 50..=59 | 61..=79))
    wait_until_saved()
    expect outages_since(began, "outages pay join=0")
      == [nothing_unlisted, "kind=b from=980ms to=1.6s lost=29 recovered=yes parts=2"]
  })
}

test "each kind is joined by itself, and the lines keep their order" {
  with_server(() => {
    warm_up()
    began = play(300, (_, nth) => lost_if(nth is 100 | 110..=129 | 140..=142))
    wait_until_saved()
    expect outages_since(began, "outages pay join=1")
      == [nothing_unlisted, "kind=blip from=1.98s to=2.86s lost=4 recovered=yes parts=2"]
        + ["a", "b", "both"].map(
          kind => "kind={kind} from=2.18s to=2.6s lost=20 recovered=yes parts=1"
        )
  })
}

test "a joined line leaves out short bursts, and ends as its last outage does" {
  with_server(() => {
    warm_up()
    began = play(300, (side, nth) => lost_if(side is :b and nth is 100..=149 | 155 | 160..=299))
    wait_until_saved()
    expect outages_since(began, "outages pay join=1")
      == [nothing_unlisted, "kind=b from=1.98s to=5.98s lost=190 recovered=no parts=2"]
  })
}

test "a period keeps or leaves out each joined line whole" {
  with_server(() => {
    warm_up()
    began = play(600, flaps)
    wait_until_saved()
    between = "outages pay {began + 3200ms} {began + 3300ms}"
    expect outages_since(began, between) == [nothing_unlisted]
    expect outages_since(began, "{between} join=1") == [nothing_unlisted, two_flaps]
    expect outages_since(began, "outages pay {began + 8s} join=4") == [nothing_unlisted, all_flaps]
  })
}

test "a joined line lasts as long as its longest outage, when two senders share a stream" {
  with_server(() => {
    warm_up()
    (began, _) = tasks.all(
      () => play(300, (side, nth) => lost_if(side is :a and nth is 50..=249)),
      () => play(300, (side, nth) => lost_if(side is :a and nth is 100..=119 | 275..=289), run: 2),
    )

    wait_until_saved()
    first = "kind=a from=980ms to=5s lost=220 recovered=yes parts=2"
    expect outages_since(began, "outages pay join=0")
      == [nothing_unlisted, first, "kind=a from=5.48s to=5.8s lost=15 recovered=yes parts=1"]
    expect outages_since(began, "outages pay {began + 3s} {began + 4s} join=0")
      == [nothing_unlisted, first]
    expect outages_since(began, "outages pay join=1")
      == [nothing_unlisted, "kind=a from=980ms to=5.8s lost=235 recovered=yes parts=3"]
  })
}

test "a bad join comes after the other errors, and leaves the connection open" {
  with_server(() => {
    warm_up()
    began = play(600, flaps)
    wait_until_saved()
    for seconds in ["", "1.5", "-1", "+1", "5s", "3601"] {
      expect ask("outages pay join={seconds}") == "error bad join\n\n"
    }

    expect ask("outages pay {began} {began} join=x") == "error bad join\n\n"
    for words in ["yesterday join=x", "join=1 {began}", "join=1 join=1", "join", "JOIN=1"] {
      expect ask("outages pay {words}") == "error bad period\n\n"
    }

    for words in ["nobody join=x", "join=1"] {
      expect ask("outages {words}") == "error unknown stream\n\n"
    }
  })
}

test "only the outages that are kept are joined" {
  with_server(() => {
    warm_up()
    began = play(10_200, (_, nth) => lost_if(100 <= nth <= 10_140 and nth % 10 == 0), interval: 1ms)
    wait_until_saved()
    expect outages_since(began, "outages pay join=3600") == [
      "unlisted a=0 b=0 both=0 blip=5",
      "kind=blip from=149ms to=10.141s lost=1000 recovered=yes parts=1000",
    ]
  })
}

test "a sender's restart parts two lines if it cut the first short, and not if that had recovered" {
  has_recovered = each(false, true)
  with_server(() => {
    warm_up()
    began = play(100, (side, nth) => lost_if(side is :b and (nth < 99 or not has_recovered)))
    _ = tasks.sleep(began + 10s - Clock.now())
    _ = play(100, (side, nth) => lost_if(side is :b and nth is 0..=49 | 60..=69), run: 2)
    wait_until_saved()
    expected: List<Text> = if has_recovered {
      ["kind=b from=0s to=11.4s lost=159 recovered=yes parts=3"]
    } else {
      [
        "kind=b from=0s to=1.98s lost=100 recovered=no parts=1",
        "kind=b from=10s to=11.4s lost=60 recovered=yes parts=2",
      ]
    }

    expect outages_since(began, "outages pay join=3600") == [nothing_unlisted] + expected
  })
}

test "the halves of an outage aren't joined across the collector's restart or stall" {
  restarts = each(true, false)
  with_server(() => {
    warm_up()
    play_through(700, (side, nth) => lost_if(side is :b and 100 <= nth < 650), at: 6s, () => {
      if restarts { restart(:kill, down_for: 1s) } else { main_host().pause(1500ms) }
    })

    [unlisted, first, second] =
      ask("outages pay").trim().lines() else panic("there are two outages")
    expect ask("outages pay join=3600") == "{unlisted}\n{first} parts=1\n{second} parts=1\n\n"
  })
}

test "readers who ask at once, with and without `join=`, each get their own list" {
  with_server(() => {
    warm_up()
    _ = play(23, (side, nth) => lost_if(side is :a and nth % 11 != 0))
    wait_until_saved()
    commands: List<Text> = ["outages pay", "outages pay join=0", "outages pay join=x"]
    replies = commands.map(command => "ok\n\n{ask(command)}")
    expect replies.map(reply => reply.count("\noutage ")) == [2, 1, 0]
    simulate(only: [], () => {
      _ = tasks.map_index(commands.size, nth => {
        expect write_bytes("reader {nth}", "token {token}\n{commands[nth]}\n", 1s).bytes()
          == replies[nth]
      })
    })
  })
}
