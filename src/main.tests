// These tests run the real main on a simulated network, disk and clock.
import server/scenarios { checkpoint, send_sigterm, udp_connect_to, wait, write_bytes }
import ./probe { Probe, RunId, StreamName }

with scenarios

const key_text = "0123456789abcdef"
const key: SigningKey = copy key_text.bytes
const token = "the-network-team-token"

fn with_server(scenario: fn()) {
  scenarios.run(
    main,
    settings: [
      "--probes",
      "127.0.0.1:9000",
      "--reports",
      "127.0.0.1:8090",
      "PROBE_KEY={key_text}",
      "TOKENS=team:{token}",
    ],
    () => {
      udp_connect_to("network", 9000)
      sign_in()
      scenario()
    },
  )
}

fn deliver(datagram: [u8]) { _ = write_bytes("network", datagram, 0s) }

fn ask(command: Str) -> Text {
  write_bytes("reader", "{command}\n", 1s).bytes().utf8_lossy()
}

fn sign_in() { expect ask("token {token}") == "ok\n\n" }

fn first_probe(stream: StreamName) -> Probe {
  Probe { stream, side: :a, run: 1, counter: 0, sent: 0s }
}

test "a stream is listed once a signed probe has named it" {
  with_server(() => {
    expect ask("streams") == "\n"
    deliver(probe.encode(first_probe("west"), key))
    deliver(probe.encode(first_probe("east"), key))
    deliver(probe.encode(first_probe("forged"), copy "not the collector's key".bytes))
    deliver("noise")
    wait(2s)
    expect ask("streams") == "stream east\nstream west\n\n"
  })
}

test "a reader without a token is told nothing" {
  (greeting, refusal) = each(("streams", "token first"), ("token {key_text}", "wrong token"))
  with_server(() => {
    reply = write_bytes("stranger", "{greeting}\nstreams\n", 1s)
    expect reply.bytes() == "error {refusal}\n\n" and reply.is_closed()
  })
}

test "a line that isn't a command closes the connection" {
  with_server(() => {
    reply = write_bytes("reader", "hello\nstreams\n", 1s)
    expect reply.bytes() == "error unknown command\n\n" and reply.is_closed()
  })
}

test "a shutdown doesn't wait for an idle reader" {
  with_server(() => {
    expect ask("streams") == "\n"
    since = checkpoint()
    send_sigterm()
    expect since.exit_codes() == [0] and checkpoint().at - since.at < 1000
  })
}
