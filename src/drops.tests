import system { FakeDisk }

with Fs, Disk, FileInfo, FileControl = FakeDisk.new()

const snmp = """
  Tcp: InErrs OutRsts InCsumErrors
  Tcp: 900 900 900
  Udp: InDatagrams NoPorts InErrors OutDatagrams RcvbufErrors SndbufErrors InCsumErrors IgnoredMulti MemErrors
  Udp: 900 900 900 900 1 900 4 900 2
  UdpLite: InDatagrams NoPorts InErrors OutDatagrams RcvbufErrors SndbufErrors InCsumErrors IgnoredMulti MemErrors
  UdpLite: 900 900 900 900 900 900 900 900 900
  """

const snmp6 = """
  Icmp6InCsumErrors               \t900
  Udp6InErrors                    \t900
  Udp6RcvbufErrors                \t10
  Udp6InCsumErrors                \t40
  Udp6MemErrors                   \t20
  UdpLite6RcvbufErrors            \t900
  """

test "the causes are those of UDP, over IPv4 and any IPv6" {
  expect read_causes() is none
  Fs.files["/proc/net/snmp"] = copy snmp.bytes
  expect read_causes() == Causes { damaged: 4, no_room: 3 }
  Fs.files["/proc/net/snmp6"] = copy snmp6.bytes
  expect read_causes() == Causes { damaged: 44, no_room: 33 }
}

test "the largest counts still add up" {
  most = Int.max_value()
  Fs.files["/proc/net/snmp"] = copy snmp.bytes
  Fs.files["/proc/net/snmp6"] =
    concat(["Udp6RcvbufErrors {most}\nUdp6InCsumErrors {most}\nUdp6MemErrors 2"])
  expect read_causes() == Causes { damaged: i128(most) + 4, no_room: i128(most) + 5 }
}

test "the causes are unknown if a count is left out or a file can't be read" {
  path = each("/proc/net/snmp", "/proc/net/snmp6")
  left_out = each("RcvbufErrors", "InCsumErrors", "MemErrors", "")
  for (name, text) in [("/proc/net/snmp", snmp), ("/proc/net/snmp6", snmp6)] {
    is_changed = name == path and left_out != ""
    Fs.files[name] = copy (if is_changed { text.replace(left_out, "Other") } else { text }).bytes
  }

  if left_out == "" { Fs.denied.push(path) }
  expect read_causes() is none
}

test "a drop isn't put down to damage if the machine can't tell" {
  causes = each(
    none,
    some(Causes { damaged: 1, no_room: 0 }),  // There's too little damage to explain it.
    some(Causes { damaged: 2, no_room: 1 }),  // Some socket has overflowed, and it may be this one.
  )
  var seen = Drops(Causes { damaged: 0, no_room: 0 })
  expect not seen.note(2, causes)
}

test "another socket's overflow leaves damage in doubt for two ticks" {
  var seen = Drops(Causes { damaged: 0, no_room: 0 })
  for tick in 1..=4 {
    expect seen.note(tick, Causes { damaged: tick, no_room: 1 }) == (tick > 2)
  }
}

type Event = damage | damage_elsewhere | overflow

// What happens before a tick reads the socket's count, and then before it reads the causes.
data Tick { before: List<Event>, between: List<Event> }

fn causes_of(events: [Event]) -> Causes {
  no_room = events.count(event => event is :overflow)
  Causes { damaged: events.size - no_room, no_room }
}

test "an overflow never passes for damage, and damage alone always does, whenever they happen" (
  ticks: List<Tick>,
) {
  var events = List<Event>(), shown = 0, seen = Drops(causes_of([]))
  for tick in ticks {
    events += tick.before
    has_overflowed = events[shown..].has(:overflow)
    dropped = events.count(event => event is not :damage_elsewhere)
    shown = events.size
    events += tick.between

    is_damage = seen.note(dropped, causes_of(events))
    expect not (is_damage and has_overflowed)
    expect is_damage or events.has(:overflow)
  }
}
