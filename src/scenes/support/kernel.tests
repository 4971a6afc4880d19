// A made-up Linux, which says when each datagram arrived and how many the socket has dropped.
import net
import sockets { Datagrams, Received, SocketOption }
import tasks
import server/scenarios { close }

// What Linux knows of the socket, and a scene's network doesn't.
pub data Kernel { arrivals: Deque<Moment> = Deque(), drops: Int = 0 }

pub shared port Machine = Kernel { note_arrival, take_arrival, note_drops, dropped }

fn Kernel.note_arrival(edit self, date: Moment) { @arrivals.push_back(date) }

fn Kernel.take_arrival(edit self) -> Moment? { @arrivals.pop_front() }

fn Kernel.note_drops(edit self, count: Int) { @drops += count }

fn Kernel.dropped(self) -> Int { @drops }

// Has the kernel note when each datagram reaches the machine.
pub data StampedArrivals {}

pub StampedArrivals is Udp {
  forward listen,
    connect,
    connect_public,
    write_all,
    send,
    send_public,
    receive,
    receive_now,
    reply,
    reply_all,
    close

  fn write(self, socket: net.Socket, bytes: [u8]) -> Udp.write {
    Machine.note_arrival(Clock.now())
    Udp.write(socket, bytes)
  }
}

// Tells the collector what the kernel knows, and takes this long over each read.
pub data LinuxSocket { read_time: Duration = 0s }

pub LinuxSocket is Datagrams {
  forward open,
    set_option,
    bind,
    connect,
    listen,
    accept,
    local_address,
    accept_sender,
    set_permissions,
    join_multicast,
    leave_multicast,
    send,
    send_path,
    reply_from,
    receive_local

  fn get_option(self, socket: net.Socket, what: SocketOption) -> Datagrams.get_option {
    if what is :dropped {
      :ok(:number(Machine.dropped()))
    } else {
      Datagrams.get_option(socket, what)
    }
  }

  fn receive(self, socket: net.Socket, edit into: List<u8>, limit: Int) -> Datagrams.receive {
    _ = tasks.sleep(@read_time)
    match Datagrams.receive(socket, edit into, limit) {
      :ok(received) => :ok(Received { ..received, time: Machine.take_arrival() })
      other => other
    }
  }
}
