// Collects numbered probes that were sent along two paths, and reports whether the paths fail
// together. README.md describes the protocols.
import cli
import net
import settings
import system
import tasks
import server/config
import server/listener
import ./collector { Collector, Live }
import ./intake
import ./probe { SigningKey }
import ./talk

data ServeOptions is cli.Cli {
  probes: net.Address,   // where probes arrive, over UDP
  reports: net.Address,  // where readers connect, over TCP
}

fn signing_key() -> SigningKey {
  secret = settings.secret("PROBE_KEY") else fail settings.invalid("PROBE_KEY", "isn't set")
  SigningKey.of(copy secret.expose().bytes)
    else fail settings.invalid("PROBE_KEY", "needs at least 16 bytes")
}

fn serve(options: ServeOptions) {
  key = signing_key()
  tokens = config.tokens_from_env("TOKENS")
  socket = net.listen_udp(options.probes.host, options.probes.port)
  with Live = Collector() {
    has_listened = listener.serve(
      options.reports.host,
      options.reports.port,
      talk.options,
      port => Console.line("listening on {options.reports.line_with_port(port)}"),
      connection => talk.handle_connection(edit connection, tokens),
      talk.send_goodbye,
      background: () => intake.receive_probes(socket, key),
    )
    if not has_listened { tasks.quit(1) }
  }
}

// The exit code is 2 for a bad option, and 1 for any other failure.
fn main() {
  system.private_file_modes()  // so that this machine's other users can't read what it saves
  serve(cli.read<ServeOptions>("bothpaths"))
}
