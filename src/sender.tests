import fake_net
import sim

with fake_net

const key: SigningKey = copy "0123456789abcdef".bytes

fn new_socket() -> net.Socket {
  :ok(socket) = Udp.connect("127.0.0.1", 9000) else panic("loopback can be reached")
  socket
}

// Sends one number, and returns the paths of the copies that came out.
fn paths_taken() -> List<Side> {
  collector = net.listen_udp("127.0.0.1", 9000)
  run(PerPath { a: new_socket(), b: new_socket() }, "pay", key, 20ms, 1)

  var sides = List<Side>(), datagram = List<u8>()
  while Udp.receive_now(collector, edit datagram, probe.max_size) is :ok(_, _) {
    sides.push(probe.decode(datagram, key)?.side else panic("it was signed with the key"))
    datagram.clear()
  }

  sides
}

test "a copy is sent even if the sender is held up past its time limit just before the write" {
  Udp.write.answer_next(:timed_out)
  expect paths_taken() == [:a, :b]
}

// A write that sends nothing, though its path works. A refusal may be about an earlier datagram.
type Hiccup = nothing | held_up | stale_refusal

test "a working path gets each copy once, whatever passing trouble the sender has" (
  hiccups: [Hiccup; 3],
) {
  for hiccup in hiccups {
    match hiccup {
      :nothing => {}
      :held_up => Udp.write.answer_next(:timed_out)
      :stale_refusal => Udp.write.answer_next(:refused)
    }
  }

  expect paths_taken() == [:a, :b]
}

// Every write takes this long, and sends nothing if its time runs out first.
data SlowWrites { delay: Duration }

SlowWrites is Udp {
  forward listen,
    connect,
    connect_public,
    write_all,
    send,
    send_public,
    receive,
    receive_now,
    reply,
    reply_all,
    close

  fn write(self, _socket: net.Socket, _bytes: [u8]) -> Udp.write {
    if tasks.sleep(@delay) is :woke { :sent } else { :timed_out }
  }
}

test "a write that needs a few milliseconds is given them" {
  sim.set_max_delay(0ms)
  socket = new_socket()
  with Udp = SlowWrites { delay: each(1ms, 3ms, 4ms) } {
    transmit(socket, "probe")
    expect Udp.write.calls.count(call => call.result is :sent) == 1
  }
}
