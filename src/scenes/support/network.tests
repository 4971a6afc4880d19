// Stands in for a sender and its two paths. The stream is "pay", unless a scene names another.
import tasks
import server/scenarios { host, wait }
import /src/paths { Side }
import /src/probe { Probe, RunId, SigningKey, StreamName }

pub const key_text = "0123456789abcdef"

const probe_key: SigningKey = copy key_text.bytes

// Every probe in a scene is made here.
pub fn signed(
  side: Side = :a,
  counter: u32 = 0,
  sent: Duration = 0s,
  run: RunId = 1,
  stream: StreamName = "pay",
  key: SigningKey = probe_key,
) -> List<u8> {
  probe.encode(Probe { stream, side, run, counter, sent }, key)
}

// Puts a datagram in the collector's socket, and doesn't wait for it to be read.
pub fn transmit(datagram: [u8]) {
  :ok(socket) = Udp.connect("127.0.0.1", 9000) else panic("loopback can be reached")
  expect Udp.write(socket, datagram) is :sent
}

// Also gives the collector time to read it.
pub fn deliver(datagram: [u8]) {
  transmit(datagram)
  wait(20ms)
}

// One run of a sender, which stamps each probe with the time at which the scene makes it.
pub type Sender { started: MonotonicTime }

pub fn Sender.new() -> Sender { Sender { started: Clock.monotonic() } }

pub fn Sender.datagram(self, side: Side, counter: u32) -> List<u8> {
  signed(side, counter, Clock.monotonic() - @started)
}

pub fn Sender.send(self, counter: u32, sides: [Side] = Side.all) {
  for datagram in sides.map(side => @datagram(side, counter)) { deliver(datagram) }
}

// Plays one run with a number every `interval`, and returns the date at which it began. `delay`
// says how late a path's copy of the nth number is, or none if it's lost.
pub fn play(
  numbers: Size,
  delay: fn(Side, Int) -> Duration?,
  interval: Duration = 20ms,
  first: Int = 0,
  run: RunId = 1,
) -> Moment {
  var arrivals = List<(Duration, List<u8>)>()
  for nth in 0..numbers {
    for side in Side.all {
      sent = nth * interval
      late_by = delay(side, nth) else continue
      arrivals.push((sent + late_by, signed(side, u32.wrap(first + nth), sent, run)))
    }
  }

  (started, began) = (Clock.monotonic(), Clock.now())
  for (at, datagram) in arrivals.sorted_by(((at, _)) => at) {
    if Clock.monotonic() < started + at { _ = tasks.sleep(started + at - Clock.monotonic()) }
    transmit(datagram)
  }

  began
}

pub fn lost_if(is_lost: Bool) -> Duration? {
  if is_lost { none } else { 0s }
}

// Runs the real sender on a machine of its own.
pub fn start_branch(count: Size) {
  send = "send --stream pay --path-a server:9000 --path-b server:9000 --interval 10ms"
  _ = host("branch").start_command("PROBE_KEY={key_text} {send} --count {count}")
}
