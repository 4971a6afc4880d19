// A test packet, and its form on the wire. README.md has the layout.
must not panic

import sha256
import ./paths { Side }

const magic = "BPT1"
const header_size = 25
const max_name_size = 64
const signature_size = 32
pub const max_size = header_size + max_name_size + signature_size

const name_characters =
  ascii_set_where(c => c is 'a'..='z' | 'A'..='Z' | '0'..='9' | '.' | '_' | '-')

pub type StreamName = Text
  where 1 <= it.size <= max_name_size and it.bytes.all(byte => name_characters.has(byte)),
    "must be 1 to 64 letters, digits, dots, dashes or underscores"

pub type SigningKey = List<u8> where it.size >= 16

// A sender draws a new one each time it starts.
pub type RunId = u64

pub data Probe {
  stream: StreamName,
  side: Side,
  run: RunId,
  counter: u32,
  sent: Duration,  // since the run began, by the sender's clock
} where sent >= 0s

pub fn encode(probe: Probe, key: SigningKey) -> List<u8> {
  var bytes = copy magic.bytes
  bytes.push(match probe.side {
    :a => 'A'
    :b => 'B'
  })

  bytes.put_be64(probe.run)
  bytes.put_be32(probe.counter)
  bytes.put_be64(u64(probe.sent.micros()))
  bytes.extend(probe.stream)
  bytes.extend(sha256.hmac(key, bytes).to_send())
  bytes
}

// Returns none for anything but a well-formed probe that was signed with this key.
pub fn decode(datagram: [u8], key: SigningKey) -> Probe? {
  claim if result is not none {
    sha256.hmac(key, datagram[..datagram.size - 32]).matches(datagram[datagram.size - 32..])
  }

  // Every field comes from its own place in the signed bytes.
  claim if result is some(probe) {
    datagram[4] == (if probe.side is :a { 'A' } else { 'B' })
      and probe.run == big_endian(datagram[5..13])
      and probe.counter == big_endian(datagram[13..17])
      and probe.sent.micros() == big_endian(datagram[17..25])
      and probe.stream.bytes == datagram[25..datagram.size - 32]
  }

  body_size = datagram.size - signature_size
  if body_size < header_size or not datagram.starts_with(magic) { return none }
  body = datagram[..body_size]
  if not sha256.hmac(key, body).matches(datagram[body_size..]) { return none }

  side: Side = match body[4] {
    'A' => :a
    'B' => :b
    else => return none
  }

  sent = try Duration.checked_from_micros(try Int.of(try body.be64(17)))
  stream = try StreamName.of(try body[header_size..].utf8())
  Probe { stream, side, run: try body.be64(5), counter: try body.be32(13), sent }
}
