// Feeds the collector from the UDP socket. Nothing is ever sent back, so a forged address can't
// turn the collector against someone else.
import net
import tasks
import ./collector { Live }
import ./probe { SigningKey }

// Runs until it's canceled.
pub fn receive_probes(socket: net.Socket, key: SigningKey) {
  var datagram = List<u8>()
  while not tasks.is_canceled() {
    datagram.clear()
    match Udp.receive(socket, edit datagram, probe.max_size) {
      :ok(_, _) => if probe.decode(datagram, key) is some(received) { Live.receive(received) }
      :refused | :timed_out | :canceled => {}
      :closed | :malformed => {
        Log.line("the socket for probes failed")
        tasks.quit(1)
      }
    }
  }
}
