// Tells damaged datagrams from those that the collector missed. Linux puts both in a socket's count
// of drops, and gives the causes only for the whole machine.
//
// So it won't do to subtract the damaged ones. Many of those never reached this socket, and they
// would hide an overflow. Drops are put down to damage only while no socket has run out of room.
import io

// How many UDP datagrams the machine has dropped, by cause.
pub data Causes { damaged: i128, no_room: i128 }

fn causes_by_name(count: fn(Str) -> Int?) -> Causes? {
  (buffer_full, no_memory) = (try count("RcvbufErrors"), try count("MemErrors"))
  Causes { damaged: try count("InCsumErrors"), no_room: i128(buffer_full) + no_memory }
}

// This file has a line of names, and then a line of their values.
fn parse_ipv4(text: Str) -> Causes? {
  [names, values] = text.lines().filter(line => line.starts_with("Udp: ")) else return none
  causes_by_name(name => (try values.words().get(try names.words().list().find(name))).to_int())
}

// This one has a name and its value on each line.
fn parse_ipv6(text: Str) -> Causes? {
  words = text.words().list()
  causes_by_name(name => (try words.get(try words.find("Udp6{name}") + 1)).to_int())
}

// Returns none if the machine doesn't say.
pub fn read_causes() -> Causes? {
  ipv4 = try parse_ipv4(io.read_text("/proc/net/snmp") catch _ { return none })
  ipv6_text = io.read_text("/proc/net/snmp6") catch e {
    return if e.reason is :missing { ipv4 } else { none }  // It's missing if IPv6 is turned off.
  }

  ipv6 = try parse_ipv6(ipv6_text)
  Causes { damaged: ipv4.damaged + ipv6.damaged, no_room: ipv4.no_room + ipv6.no_room }
}

// The socket's count and the causes can't be read at one instant. So a drop that the socket has yet
// to show may already be in the last causes, and new drops are set against the ones before those.
pub type Drops {
  dropped: Int = 0,
  causes_before: Causes?,  // as they were before `dropped` was read
  causes_after: Causes?,
}

// The causes must have been read before the socket was opened.
pub fn Drops.new(causes: Causes?) -> Drops { Drops { causes_before: causes, causes_after: causes } }

// Takes the socket's count, and the causes as they were just after it was read. Returns whether all
// of the drops since the last call are known to be damage.
pub fn Drops.note(edit self, dropped: Int, causes: Causes?) -> Bool {
  is_damage = @causes_before is some(before)
    and causes is some(after)
    and after.no_room == before.no_room
    and 0 <= dropped - @dropped <= after.damaged - before.damaged
  self = Drops { dropped, causes_before: @causes_after, causes_after: causes }
  is_damage
}
