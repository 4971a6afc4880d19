// Handles one reader's connection. Each command is a line, and each reply ends with an empty line.
import net
import semaphore { Semaphore }
import tasks
import server/auth_throttle
import server/config
import server/listener
import ./collector { Live }
import ./join
import ./period { Period }
import ./probe { StreamName }
import ./report
import ./state { database }

const max_line_size = 1_024

pub const options: listener.Options = listener.Options { shutdown_timeout: 4s }

pub fn handle_connection(edit connection: listener.Connection, tokens: config.Tokens) {
  // No command is answered until the reader has shown a valid token.
  claim before respond(_) { auth_throttle.verify_token_text returned :valid(_) }

  greeting = connection.read_line(max_line_size).utf8_lossy()
  token = greeting.strip_prefix("token ") else return reply(edit connection, ["error token first"])
  match auth_throttle.verify_token_text(connection.socket, token, tokens) {
    :valid(_) => reply(edit connection, ["ok"])
    :invalid => return reply(edit connection, ["error wrong token"])
    :try_later => return reply(edit connection, ["error try later"])
  }

  loop {
    connection.mark_idle()  // A shutdown doesn't wait for a connection that is between requests.
    line = connection.read_line(max_line_size).utf8_lossy()

    // A bad line closes the connection, since the client may be speaking some other protocol.
    lines = respond(line) else return reply(edit connection, ["error unknown command"])
    reply(edit connection, lines)
  }
}

fn respond(command: Str) -> List<Text>? {
  words = command.words().list()
  match words {
    ["streams"] => database.state().records.all().keys().map(name => "stream name={name}")
    ["report", name] => report_on(name) else ["error unknown stream"]
    ["outages", name, ..] => {
      seconds = words[2..].last()?.strip_prefix("join=")
      dates = words[2..words.size - if seconds is none { 0 } else { 1 }]
      if dates.size > 2 { return none }
      in_turn(() => outages_of(name, dates, seconds)) else ["error unknown stream"]
    }
    ["status"] => report.health_lines(Live.health())
    else => none
  }
}

fn report_on(name: Str) -> List<Text>? {
  report.stream_lines(name, try database.state().records.get(try StreamName.of(name)))
}

pub shared port ListTurns = Semaphore

// A list that seems to take longer than this was held up, as when the collector stalls.
const longest_list = 25ms

// Probes wait while a list is being made, and a full one takes about a millisecond. So lists are
// made one at a time, and get a fifth of the time at most, however many readers ask.
fn in_turn(make_list: fn() -> List<Text>?) -> List<Text>? {
  semaphore.with_permit(ListTurns, () => {
    started = Clock.monotonic()
    lines = make_list()
    _ = tasks.sleep(min(Clock.monotonic() - started, longest_list) * 4)
    lines
  }) catch _ {
    fail listener.EndReason.aborted
  }
}

fn outages_of(name: Str, dates: [Str], join_seconds: Str?) -> List<Text>? {
  stream = try StreamName.of(name)
  saved = database.state()
  record = try saved.records.get(stream)
  period = Period.parse(dates) else return ["error bad period"]
  var max_gap: Duration? = none
  if join_seconds is some(seconds) {
    max_gap = join.parse_max_gap(seconds) else return ["error bad join"]
  }

  report.outage_lines(record, period, max_gap, kind => saved.kept(stream, kind))
}

fn reply(edit connection: listener.Connection, lines: [Text]) {
  connection.send(lines.map(line => "{line}\n").join("") + "\n")
}

// The protocol has no message for the end of a connection.
pub fn send_goodbye(_socket: net.Conn, _reason: listener.EndReason) {}
