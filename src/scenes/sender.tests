// The real sender, run against the real collector.
import tasks
import server/scenarios { host, run_command, start_command, wait }
import ./support/network { start_branch }
import ./support/reader { ask, line_about, reconnect }
import ./support/serving { wait_until_saved, warm_up, with_server }

with scenarios

const both_paths = "--path-a 127.0.0.1:9000 --path-b 127.0.0.1:9000"

// The machine's steady clock stands still meanwhile, and its date catches up when it wakes.
fn suspend_branch(time: Duration) {
  branch = host("branch")
  branch.set_clock_speed(0)
  branch.pause(time)
  wait(time)
  branch.move_clock(time)
  branch.set_clock_speed(100)
}

table Upset | time: Duration {
  blink     | 5ms
  brief     | 150ms
  long      | 3s
  very_long | 90s
}

type Mishap = suspended(Upset) | paused(Upset) | date_forward(Upset) | date_back(Upset)

test "the sender is stopped and started again without a loss" {
  with_server(() => {
    first = start_command("send --stream pay {both_paths}")
    wait(3010ms)  // for 151 numbers
    first.signal(:term)
    expect first.wait_for_exit(1s) == 0
    expect start_command("send --stream pay {both_paths} --count 9").wait_for_exit(1s) == 0

    wait_until_saved()
    expect line_about("stream").starts_with("name=pay runs=2 ")
    for path in ["path_a", "path_b"] {
      expect line_about(path).starts_with("timely=160 late=0 lost=0 ")
    }
  })
}

test "a sender whose machine is suspended doesn't look like an outage of both paths" {
  with_server(() => {
    start_branch(100)
    wait(500ms)
    suspend_branch(3s)
    wait(5s)  // for the rest to be sent, counted and saved
    expect line_about("either") == "timely=100 late=0 lost=0 loss=0.0000%"
  })
}

test "whatever happens to the sender's clocks, perfect paths look perfect" (mishaps: [Mishap; 2]) {
  with_server(() => {
    start_branch(30)
    for mishap in mishaps {
      wait(105ms)
      match mishap {
        :suspended(upset) => suspend_branch(upset.time)
        :paused(upset) => {
          host("branch").pause(upset.time)
          wait(upset.time)
        }
        :date_forward(upset) => host("branch").move_clock(upset.time)
        :date_back(upset) => host("branch").move_clock(-upset.time)
      }
    }

    wait_until_saved()
    reconnect()
    for path in ["path_a", "path_b"] {
      expect line_about(path).starts_with("timely=30 late=0 lost=0 ")
    }
  })
}

test "a path that refuses every probe doesn't hold up the other" {
  with_server(() => {
    warm_up()
    _ = run_command("send --stream pay --path-a 127.0.0.1:9001 --path-b 127.0.0.1:9000 --count 20")
    wait_until_saved()
    expect line_about("path_a").starts_with("timely=0 late=0 lost=20 ")
    expect line_about("path_b").starts_with("timely=20 late=0 lost=0 ")
  })
}

test "senders and a reader that act at once don't disturb each other" {
  with_server(() => {
    simulate(only: [], () => {
      _ = tasks.all(
        () => tasks.map(
          ["pay", "pay", "other"],
          name => run_command("send --stream {name} {both_paths} --count 2"),
        ),
        () => ask("streams"),
      )
    })

    wait_until_saved()
    expect line_about("either") == "timely=4 late=0 lost=0 loss=0.0000%"
    expect line_about("either", "report other") == "timely=2 late=0 lost=0 loss=0.0000%"
  })
}
