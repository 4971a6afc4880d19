// Asks the collector what a reader would, and takes its replies apart.
import time
import server/scenarios { close, write_bytes }

pub const token = "the-network-team-token"

pub const nothing_unlisted = "unlisted a=0 b=0 both=0 blip=0"

pub fn ask(command: Str) -> Text {
  write_bytes("reader", "{command}\n", 1s).bytes().utf8_lossy()
}

pub fn sign_in() { expect ask("token {token}") == "ok\n\n" }

pub fn reconnect() {
  close("reader")
  sign_in()
}

pub fn line_about(topic: Str, command: Str = "report pay") -> Text {
  reply = ask(command)
  line = reply.lines().first_where(line => line.starts_with("{topic} ")) else panic("no such line")
  line.trim_prefix("{topic} ")
}

pub fn field(line: Str, name: Str) -> Text {
  pair = line.words().first_where(word => word.starts_with("{name}=")) else panic("no such field")
  pair.trim_prefix("{name}=")
}

pub fn count_in(line: Str, name: Str) -> Int {
  field(line, name).to_int() else panic("a count is a number")
}

pub fn lost_in(line: Str) -> Int { count_in(line, "lost") }

pub fn date_in(line: Str, name: Str) -> Moment {
  time.parse(field(line, name)) else panic("the field is a date")
}

// Returns a list's lines without their `seconds`, which it checks, and with each date as the time
// since `began`. That's in whole milliseconds, since a scene's date runs up to one ahead.
pub fn outages_since(began: Moment, command: Str = "outages pay") -> List<Text> {
  reply = ask(command)
  expect reply.ends_with("\n\n")
  reply.trim().lines().map(line => {
    if not line.starts_with("outage ") { return "{line}" }
    (from, to) = (date_in(line, "from"), date_in(line, "to"))
    expect field(line, "seconds") == (F64((to - from).ms()) / 1000).to_fixed(3)
    dates = "from={(from - began).ms() * 1ms} to={(to - began).ms() * 1ms}"
    "kind={field(line, "kind")} {dates} {line.words().list()[5..].join(" ")}"
  })
}
