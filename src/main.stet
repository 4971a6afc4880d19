// Collects numbered probes that were sent along two paths, and reports whether the paths fail
// together. README.md describes the protocols.
import cli
import net
import semaphore { Semaphore }
import settings
import system
import tasks
import server/config
import server/listener
import server/saved_state
import ./backlog { Backlog, Unread }
import ./baseline
import ./collector { Collector, Live, tick_interval }
import ./intake
import ./paths { PerPath }
import ./probe { SigningKey, StreamName }
import ./run { Deadlines }
import ./sender
import ./state { database }
import ./talk { ListTurns }

// Probes get in only through the check of their signatures, and records get out only in answer to a
// command, which comes after the check of a token.
claim never uses Live.receive except [intake.run]
claim never uses saved_state.Database.change except [state.save]
claim never uses Live.take_changes except [state.save]
claim never uses saved_state.Database.state except [talk.respond, state.restore]
claim never uses Live.health except [talk.respond]
claim never uses talk.respond except [talk.handle_connection]

// Numbers are counted only by a tick that knows how far the socket has been read.
claim never uses Live.tick except [intake.keep_time]

data ServeOptions is cli.Cli {
  probes: net.Address,       // where probes arrive, over UDP
  reports: net.Address,      // where readers connect, over TCP
  data: cli.File,            // the folder that holds the records
  timely: Duration = 100ms,  // the longest delay that isn't late
  wait: Duration = 2s,       // how long to wait for a number before it's lost
}
  where 0s <= timely < wait <= baseline.round_length,
    "--wait must be above --timely, and at most 1m"

data SendOptions is cli.Cli {
  stream: StreamName,         // the name that the collector reports it under
  path_a: settings.Peer,      // the collector's address by one path
  path_b: settings.Peer,      // and by the other
  interval: Duration = 20ms,  // the pause after each number
  count: Size?,               // how many numbers to send, if it isn't to go on until it's stopped
} where interval > 0s, "--interval must be above zero"

// Tests whether two network paths fail together.
type Command =
  | serve(ServeOptions)  // collect probes, and answer readers
  | send(SendOptions)    // send probes along both paths

Command is cli.Cli

fn signing_key() -> SigningKey {
  secret = settings.secret("PROBE_KEY") else fail settings.invalid("PROBE_KEY", "isn't set")
  SigningKey.of(copy secret.expose().bytes)
    else fail settings.invalid("PROBE_KEY", "needs at least 16 bytes")
}

// Returns when the server has been told to stop.
fn collect(options: ServeOptions, key: SigningKey, tokens: config.Tokens) {
  (socket, first_causes) = intake.listen(options.probes)
  started = Clock.monotonic()
  var collector = Collector(Deadlines { timely: options.timely, wait: options.wait }, started)
  state.restore(edit collector)
  with Live = take collector, Unread = Backlog(started), ListTurns = Semaphore.new(1) {
    has_listened = listener.serve(
      options.reports.host,
      options.reports.port,
      talk.options,
      port => Console.line("listening on {options.reports.line_with_port(port)}"),
      connection => talk.handle_connection(edit connection, tokens),
      talk.send_goodbye,
      background: () => {
        _ = tasks.all(
          () => intake.run(socket, first_causes, key, tick_interval(options.wait)),
          state.keep_saving,
        )
      },
    )
    if not has_listened or not state.save() { tasks.quit(1) }
  }
}

fn serve(options: ServeOptions) {
  key = signing_key()
  tokens = config.tokens_from_env("TOKENS")
  with saved_state.Store = database.open_in(options.data.path()) {
    database.upkeep().run(() => collect(options, key, tokens))
  }
}

fn send(options: SendOptions) {
  key = signing_key()
  sockets = PerPath { a: sender.connect(:a, options.path_a), b: sender.connect(:b, options.path_b) }
  tasks.cancel_when(
    () => sender.run(sockets, options.stream, key, options.interval, options.count),
    () => { _ = Signal.wait_for_term() },
  )
}

// README.md gives the exit codes.
fn main() {
  system.private_file_modes()  // so that this machine's other users can't read what it saves
  match cli.read<Command>("bothpaths") {
    :serve(options) => serve(options)
    :send(options) => send(options)
  }
}
