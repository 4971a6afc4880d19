// Puts the same numbered probes on both paths.
import net
import settings
import tasks
import ./clocks { Instant }
import ./paths { PerPath, Side }
import ./probe { Probe, RunId, SigningKey, StreamName }

// A path that can't take a probe at once loses it, so that it doesn't hold up the other. But one
// failed write doesn't show that: the sender may have been held up until its time had run out, or a
// refusal may be about an earlier datagram.
const write_timeouts = [1ms, 1ms, 1ms, 5ms]

// A sender wraps around early, so that wraparound is an everyday event and not a rare one.
const first_counter = u32.wrap(-100)

pub type Unreachable { side: Side }

pub Unreachable is Shown {
  fn text(self) -> LogLine { "can't open a socket to the address for path {@side}" }
}

pub fn connect(side: Side, to: settings.Peer) -> net.Socket {
  :ok(socket) = Udp.connect(to.host, to.port) else fail Unreachable { side }
  socket
}

// A probe that can't be sent is lost on that path, which is for the collector to count.
fn transmit(socket: net.Socket, datagram: [u8]) {
  for timeout in write_timeouts {
    // Stopping between a number's two copies would look like a loss on the second path.
    if tasks.uncanceled(timeout, () => Udp.write(socket, datagram) is :sent) { return }
  }
}

fn new_run_id() -> RunId { Random.bytes(8).be64(0) else panic("there are eight bytes") }

// The steady clock may stand still while the machine is suspended, and then only the date moves.
fn may_have_slept(before: Instant, after: Instant) -> Bool {
  (after.date - before.date) - (after.steady - before.steady) >= clocks.tolerance * 10
}

// Goes on until it has sent `count` numbers or is canceled.
pub fn run(
  sockets: PerPath<net.Socket>,
  stream: StreamName,
  key: SigningKey,
  interval: Duration,
  count: Size?,
) {
  var last = clocks.read(), started = last.steady, id = new_run_id(), numbers_sent = 0
  while numbers_sent != count {
    now = clocks.read()
    if may_have_slept(last, now) {
      // In the same run, every later probe would look delayed by that long.
      id = new_run_id()
      started = now.steady
    }

    last = now
    counter = first_counter +% u32.wrap(numbers_sent)
    sent = now.steady - started
    for side in Side.all {
      transmit(sockets.on(side), probe.encode(Probe { stream, side, run: id, counter, sent }, key))
    }

    numbers_sent += 1
    if tasks.sleep(interval) is not :woke { return }
  }
}
