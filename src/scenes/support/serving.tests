// Runs the real main on a simulated network, disk and clock, waits for it, and interrupts it.
import tasks
import server/scenarios { kill, power_loss, send_sigterm, start, wait }
import /src/main
import /src/paths { Side }
import ./network { key_text, play }
import ./reader { count_in, line_about, reconnect, sign_in, token }

const waiting_period = 2s  // the default of --wait

// A number is counted when its waiting period ends, and saved within a second. Another is to spare.
pub const time_to_save = waiting_period + 2s

pub fn serve_command(options: Str) -> List<Text> {
  command = "serve --probes 0.0.0.0:9000 --reports 127.0.0.1:8090 --data data {options}"
  "{command} PROBE_KEY={key_text} TOKENS=team:{token}".words().map(word => "{word}")
}

pub fn with_server(options: Str = "", files: [(Str, [u8])] = [], scenario: fn()) {
  scenarios.run(main.main, settings: serve_command(options), files: files, () => {
    sign_in()
    scenario()
  })
}

// Until a waiting period has passed, a new collector doesn't blame a path that's silent.
pub fn warm_up() { wait(waiting_period) }

// Afterward, readers see every number that has been sent.
pub fn wait_until_saved() { wait(time_to_save) }

pub type Stop = sigterm | kill | power_loss

pub fn restart(how: Stop, down_for: Duration) {
  match how {
    :sigterm => send_sigterm()
    :kill => kill()
    :power_loss => power_loss()
  }

  wait(down_for)
  start([])
  reconnect()
}

// As `play`, but `event` interrupts the collector `at` that time into the run. Waits until all is
// saved, checks that the report accounts for every number, and returns the result of `event`.
pub fn play_through<T>(
  numbers: Size,
  delay: fn(Side, Int) -> Duration?,
  at: Duration,
  event: fn() -> T,
  interval: Duration = 20ms,
) -> T {
  (_, outcome) = tasks.all(
    () => play(numbers, delay, interval),
    () => {
      _ = tasks.sleep(at)
      event()
    },
  )

  wait_until_saved()
  reconnect()
  counts = line_about("numbers")
  expect count_in(counts, "counted") + count_in(counts, "unobserved") == numbers
  outcome
}
