// Datagrams that wait in the collector's socket, or that its machine drops.
import sockets { Datagrams }
import time
import server/scenarios { main_host, wait, write_file }
import /src/paths { Side }
import ./support/kernel { Kernel, LinuxSocket, Machine, StampedArrivals }
import ./support/network { Sender, lost_if, signed, transmit }
import ./support/reader { field, line_about, lost_in, nothing_unlisted, outages_since }
import ./support/serving { play_through, wait_until_saved, warm_up, with_server }

with scenarios, Machine = Kernel {}

// Leaves 200 probes of another stream in the socket, for the next one to wait behind.
fn crowd_the_socket() {
  for counter in u32(0)..200 { transmit(signed(:a, counter, stream: "other")) }
}

// What happens as a number is sent: how many of its copies are left, and what Linux adds to the
// socket's count of drops and to the whole machine's three counts.
table Trouble           | copies: Size | dropped: Int | damaged: Int | full: Int | no_memory: Int {
  nothing               | 2            | 0            | 0            | 0         | 0
  damaged_noise         | 2            | 3            | 3            | 0         | 0
  damage_elsewhere      | 2            | 0            | 5            | 0         | 0
  damaged_on_b          | 1            | 1            | 1            | 0         | 0
  overflow              | 0            | 2            | 0            | 2         | 0
  overflow_amid_damage  | 0            | 3            | 9            | 2         | 0
  no_memory_amid_damage | 0            | 2            | 9            | 0         | 2
  unexplained           | 0            | 200          | 0            | 0         | 0
}

const counter_names = ["InErrors", "RcvbufErrors", "SndbufErrors", "InCsumErrors", "MemErrors"]

fn counters_after(troubles: [Trouble]) -> List<Text> {
  damaged = troubles.sum(it => it.damaged)
  full = troubles.sum(it => it.full)
  no_memory = troubles.sum(it => it.no_memory)
  [damaged + full + no_memory, full, 0, damaged, no_memory].map(count => "{70 + count}")
}

fn snmp_after(troubles: [Trouble]) -> Text {
  "Tcp: InCsumErrors\nTcp: 4\nUdp: {counter_names.join(" ")}\nUdp: {counters_after(troubles).join(" ")}\n"
}

fn snmp6_after(troubles: [Trouble]) -> Text {
  var text = "Icmp6InCsumErrors  \t4\n"
  for at, count in counters_after(troubles) { text.add("Udp6{counter_names[at]}  \t{count}\n") }
  text
}

table Gap      | time: Duration {
  short        | 20ms
  about_a_tick | 100ms
  long         | 2500ms
}

data Event { trouble: Trouble, is_over_v6: Bool, until_next: Gap }

// Of 700 numbers, A loses `first` to `last`, and the collector is stopped from 5 s to 6.5 s, as by
// SIGSTOP. Returns the only outage.
fn outage_through_stall(first: Int, last: Int) -> Text {
  warm_up()
  began = Clock.now()
  play_through(
    700,
    (side, nth) => lost_if(side is :a and first <= nth <= last),
    at: 5s,
    () => main_host().pause(1500ms),
  )

  expect lost_in(line_about("path_b")) == 0
  expect line_about("collector", "status") == "stalls=1 saving=ok"
  [unlisted, outage] = outages_since(began) else panic("there is one outage")
  expect unlisted == nothing_unlisted
  outage
}

test "an outage just after a stall is listed whole"
    with Datagrams = LinuxSocket {}, Udp = StampedArrivals {} {
  with_server(() => {
    expect outage_through_stall(350, 399) == "kind=a from=6.98s to=8s lost=50 recovered=yes"
  })
}

test "an outage that spans a stall is listed from one waiting period after it"
    with Datagrams = LinuxSocket {}, Udp = StampedArrivals {} {
  with_server(() => {
    outage = outage_through_stall(200, 599)
    expect ["kind", "to", "recovered"].map(name => field(outage, name)) == ["a", "12s", "yes"]
    expect time.parse_duration(field(outage, "from")) is some(from) and 8.5s <= from <= 8.7s
  })
}

test "a copy that came in time isn't lost by waiting behind others until its period has ended"
    with Datagrams = LinuxSocket { read_time: 4ms }, Udp = StampedArrivals {} {
  with_server(() => {
    warm_up()
    transmit(signed(:a))
    wait(1600ms)
    crowd_the_socket()
    transmit(signed(:b))
    wait_until_saved()
    expect line_about("path_b").starts_with("timely=0 late=1 lost=0 ")
    expect line_about("collector", "status") == "stalls=0 saving=ok"
  })
}

test "an outage isn't dated by how long its numbers waited to be read"
    with Datagrams = LinuxSocket { read_time: 4ms }, Udp = StampedArrivals {} {
  with_server(() => {
    warm_up()
    began = Clock.now()
    crowd_the_socket()
    for counter in [u32(0), 2] { transmit(signed(:a, counter)) }
    wait_until_saved()
    expect outages_since(began)
      == [nothing_unlisted, "kind=blip from=0s to=0s lost=1 recovered=yes"]
  })
}

test "damage is never a miss of the collector's, and any other drop is" (events: [Event; 3])
    with Datagrams = LinuxSocket {} {
  (snmp, snmp6) = (snmp_after([]), snmp6_after([]))
  with_server(files: [("/proc/net/snmp", snmp), ("/proc/net/snmp6", snmp6)], () => {
    warm_up()
    sender = Sender()
    sender.send(0)
    var over_v4 = List<Trouble>(), over_v6 = List<Trouble>()
    for nth, event in events {
      if event.is_over_v6 { over_v6.push(event.trouble) } else { over_v4.push(event.trouble) }
      write_file("/proc/net/snmp", snmp_after(over_v4))
      write_file("/proc/net/snmp6", snmp6_after(over_v6))
      Machine.note_drops(event.trouble.dropped)
      sender.send(u32(nth + 1), Side.all[..event.trouble.copies])
      wait(event.until_next.time)
    }

    sender.send(4)
    wait_until_saved()
    troubles = over_v4 + over_v6
    expect line_about("datagrams", "status").ends_with(" dropped={troubles.sum(it => it.dropped)}")
    expect line_about("path_a").contains(" late=0 lost=0 ")
    if troubles.all(it => it.copies > 0) {
      expect line_about("numbers") == "counted=5 unobserved=0"
      expect line_about("path_b").contains(" late=0 lost={troubles.count(it => it.copies == 1)} ")
    }
  })
}
