// Feeds the collector from the UDP socket. Nothing is ever sent back, so a forged address can't
// turn the collector against someone else.
import net
import sockets { Datagrams }
import tasks
import ./backlog { Unread }
import ./clocks { Instant }
import ./collector { Live }
import ./drops { Causes, Drops }
import ./probe { SigningKey }

const batch_size = 30
const batches_per_turn = 32

// Probes pile up in the socket while records are saved and lists are made. This much room holds a
// third of a second of 60,000 a second, if net.core.rmem_max allows it.
const receive_buffer_size = 8 << 20

// Also returns the causes of the machine's drops so far, none of which can be this socket's.
pub fn listen(address: net.Address) -> (net.Socket, Causes?) {
  causes = drops.read_causes()
  if causes is none {
    Log.line("this system doesn't say why it drops datagrams, so damage would look like overload")
  }

  socket = net.listen_udp(address.host, address.port)
  if Datagrams.set_option(socket, :timestamps, :on) is not :done {
    Log.line("this system doesn't say when a datagram arrived, so a pause would look like delay")
  }

  if Datagrams.set_option(socket, :receive_buffer, :number(receive_buffer_size)) is not :done {
    Log.line("this system won't enlarge the socket for probes, so a heavy load may overflow it")
  }

  (socket, causes)
}

fn handle_datagram(datagram: [u8], key: SigningKey, arrived: Instant, read_date: Moment) {
  // Every valid probe is passed on, once.
  claim Live.receive.calls.size == if probe.decode(datagram, key) is none { 0 } else { 1 }

  received = probe.decode(datagram, key) else return Live.reject()
  Live.receive(received, arrived, read_date)
}

fn receive_batch(socket: net.Socket, key: SigningKey) {
  // The collector is given a probe only if it's the one whose signature has just been checked with
  // this key.
  claim before Live.receive(given, _, _) {
    last probe.decode(_, key) returned some(checked) and checked == given
  }

  var datagram = List<u8>()
  for _ in 0..batch_size {
    datagram.clear()
    match Datagrams.receive(socket, edit datagram, probe.max_size) {
      :ok(received) => {
        now = clocks.read()
        age = now.date - (received.time else now.date)
        arrived = now.back_to(Unread.note_read(age, now.steady))
        handle_datagram(datagram, key, arrived, read_date: now.date)
      }
      :failed(:refused) | :timed_out => {}
      :canceled => return
      :failed(_) | :malformed => {
        Log.line("the socket for probes failed")
        tasks.quit(1)
      }
    }
  }
}

// A task that reads 32 datagrams in a row has to let all the others have a turn. That's too few to
// keep up while the store rewrites its files, a millisecond at a time, and with full lists of
// outages that can go on for a second. So each batch is a new task, and only one runs at once.
fn receive_probes(socket: net.Socket, key: SigningKey) {
  while tasks.sleep(0s) is :woke {
    tasks.each_index(batches_per_turn, max_tasks: 1, _ => receive_batch(socket, key))
  }
}

// Returns none on a system that doesn't count them.
fn dropped_datagrams(socket: net.Socket) -> Int? {
  if Datagrams.get_option(socket, :dropped) is :ok(:number(count)) { count } else { none }
}

fn keep_time(socket: net.Socket, first_causes: Causes?, tick_interval: Duration) {
  // A tick counts numbers only up to where the socket has been read, since a copy that came in time
  // may still be in it.
  claim before Live.tick(_, _, _, read_through, _) {
    last Unread.note_tick(_) returned read and read == read_through
  }

  if dropped_datagrams(socket) is none {
    Log.line("this system doesn't count dropped datagrams, so an overload would look like loss")
  }

  var seen = Drops(first_causes)
  while tasks.sleep(tick_interval) is :woke {
    dropped = dropped_datagrams(socket) else 0  // first, so that every drop in it is before `now`
    is_damage = seen.note(dropped, drops.read_causes())
    now = clocks.read()
    Live.tick(now.steady, now.date, dropped, Unread.note_tick(now.steady), is_damage)
  }
}

// Runs until it's canceled.
pub fn run(socket: net.Socket, first_causes: Causes?, key: SigningKey, tick_interval: Duration) {
  // Probes get to the collector only in batches, which are checked with this key.
  claim never uses Live.receive except [receive_batch]
  claim before receive_batch(_, checked_with) { checked_with == key }

  _ = tasks.all(
    () => receive_probes(socket, key),
    () => keep_time(socket, first_causes, tick_interval),
  )
}
