// Starting, stopping and who may read. These tests run the real main on a simulated network, disk
// and clock, as do those in src/scenes.
import server/scenarios { checkpoint, send_sigterm, start, start_command, write_bytes }
import ./scenes/support/network { Sender, key_text }
import ./scenes/support/reader { ask, token }
import ./scenes/support/serving { wait_until_saved, with_server }

with scenarios

test "a bad setting is refused" {
  addresses = "--probes 127.0.0.1:9000 --reports 127.0.0.1:8090 --data data"
  both_paths = "--path-a 127.0.0.1:9000 --path-b 127.0.0.1:9000"
  (command, complaint) = each(
    ("serve {addresses} --wait 100ms", "--wait"),
    ("serve {addresses} --wait 61s", "--wait"),
    ("PROBE_KEY=short serve {addresses}", "16 bytes"),
    ("PROBE_KEY={key_text} serve {addresses}", "TOKENS"),
    ("send --stream a/b {both_paths}", "--stream"),
    ("send --stream pay {both_paths} --interval 0s", "--interval"),
    ("send --stream pay {both_paths}", "PROBE_KEY"),
  )
  scenarios.run(main, autostart: false, () => {
    process = start_command(command)
    expect process.wait_for_exit(1s) == 2 and process.stderr().contains(complaint)
  })
}

test "a second collector on the same data exits with 3, and leaves the first alone" {
  with_server(() => {
    Sender().send(0)
    wait_until_saved()
    before = ask("report pay")
    expect before.contains("\nnumbers counted=1 ")

    second = start_command("serve --probes 0.0.0.0:9002 --reports 127.0.0.1:9003 --data data")
    expect second.wait_for_exit(30s) == 3
    expect ask("report pay") == before
  })
}

test "each token lets a reader in, and neither its name nor its whole pair does" {
  night_token = "the-night-shift-token"
  with_server(() => {
    Sender().send(0)
    start(["TOKENS=team:{token},night:{night_token}"])
    for valid in [token, night_token] {
      expect write_bytes(valid, "token {valid}\nstreams\n", 1s).bytes()
        == "ok\n\nstream name=pay\n\n"
    }

    wrong_tokens: List<Text> = ["night", "night:{night_token}"]
    for wrong in wrong_tokens {
      reply = write_bytes("stranger", "token {wrong}\nstreams\n", 1s)
      expect reply.bytes() == "error wrong token\n\n" and reply.is_closed()
    }
  })
}

test "a reader without a token is told nothing" {
  (greeting, refusal) = each(
    ("streams", "token first"),
    ("report pay", "token first"),
    ("outages pay", "token first"),
    ("status", "token first"),
    ("token ", "wrong token"),
    ("token {key_text}", "wrong token"),
  )
  has_records = each(true, false)
  with_server(() => {
    if has_records { Sender().send(0) }
    wait_until_saved()
    reply = write_bytes("stranger", "{greeting}\nstreams\n", 1s)
    expect reply.bytes() == "error {refusal}\n\n" and reply.is_closed()
  })
}

test "a line that isn't a command closes the connection" {
  period = "2000-01-01T00:00:00Z 2000-01-02T00:00:00Z"
  line = each(
    "hello",
    "outages",
    "outages pay {period} more",
    "outages pay {period} more join=1",
    "outages pay {period} join=1 join=1",
  )
  with_server(() => {
    reply = write_bytes("reader", "{line}\nstreams\n", 1s)
    expect reply.bytes() == "error unknown command\n\n" and reply.is_closed()
  })
}

test "a shutdown doesn't wait for an idle reader" {
  with_server(() => {
    expect ask("streams") == "\n"
    since = checkpoint()
    send_sigterm()
    expect since.exit_codes() == [0] and checkpoint().at - since.at < 1000
  })
}
