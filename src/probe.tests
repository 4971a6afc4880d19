const key: SigningKey = copy "0123456789abcdef".bytes
const sample = Probe { stream: "pay", side: :b, run: 7, counter: 258, sent: 3us }

const sample_body: List<u8> =
  concat(["BPT1B", [0, 0, 0, 0, 0, 0, 0, 7], [0, 0, 1, 2], [0, 0, 0, 0, 0, 0, 0, 3], "pay"])

fn signed(body: [u8]) -> List<u8> { concat([body, sha256.hmac(key, body).to_send()]) }

test "a probe has the documented layout" { expect encode(sample, key) == signed(sample_body) }

test "a probe reads back as it was written" (side: Side, run: RunId, counter: u32, micros: Size) {
  probe = Probe { stream: "x".repeat(64), side, run, counter, sent: micros * 1us }
  expect encode(probe, key).size == max_size
  expect decode(encode(probe, key), key) == probe
}

test "a probe that was changed, cut short or signed with another key is refused" {
  var bytes = encode(sample, key)
  expect decode(bytes, copy "another key, just as long".bytes) is none

  at = each(0..bytes.size)
  expect decode(bytes[..at], key) is none
  bytes[at] ^= 1
  expect decode(bytes, key) is none
}

test "a signed probe with a bad version, path, time or name is refused" {
  var body = copy sample_body
  body[each(3, 4, 17, 25)] = each(u8(' '), u8(255))
  expect decode(signed(body), key) is none
  expect decode(signed(sample_body[..25]), key) is none
}
