// Collects numbered probes that were sent along two paths, and reports whether the paths fail
// together. README.md describes the protocols.
import cli
import net
import settings
import system
import tasks
import server/config
import server/listener
import ./baseline
import ./collector { Collector, Live }
import ./intake
import ./probe { SigningKey }
import ./run { Periods }
import ./talk

data ServeOptions is cli.Cli {
  probes: net.Address,       // where probes arrive, over UDP
  reports: net.Address,      // where readers connect, over TCP
  timely: Duration = 100ms,  // the longest delay that isn't late
  wait: Duration = 2s,       // how long to wait for a number before it's lost
} where 0s <= timely < wait <= baseline.period, "--wait must be above --timely, and at most 1m"

fn signing_key() -> SigningKey {
  secret = settings.secret("PROBE_KEY") else fail settings.invalid("PROBE_KEY", "isn't set")
  SigningKey.of(copy secret.expose().bytes)
    else fail settings.invalid("PROBE_KEY", "needs at least 16 bytes")
}

fn serve(options: ServeOptions) {
  key = signing_key()
  tokens = config.tokens_from_env("TOKENS")
  socket = net.listen_udp(options.probes.host, options.probes.port)
  periods = Periods { timely: options.timely, wait: options.wait }
  with Live = Collector(periods, Clock.monotonic()) {
    has_listened = listener.serve(
      options.reports.host,
      options.reports.port,
      talk.options,
      port => Console.line("listening on {options.reports.line_with_port(port)}"),
      connection => talk.handle_connection(edit connection, tokens),
      talk.send_goodbye,
      background: () => intake.run(socket, key),
    )
    if not has_listened { tasks.quit(1) }
  }
}

// The exit code is 2 for a bad option, and 1 for any other failure.
fn main() {
  system.private_file_modes()  // so that this machine's other users can't read what it saves
  serve(cli.read<ServeOptions>("bothpaths"))
}
