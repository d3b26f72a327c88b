// Starts the built server for a script. PROGRAM is its path.
import exec
import net

// These are README.md's limits.
pub const max_senders = 20_000
pub const max_senders_per_address = 5_000
pub const max_streams = 256

pub const loopback = "127.0.0.1"

// The host for a case that's about listening on every address. That opens a port to the whole
// network, so it's loopback too, unless whoever runs the script sets WILDCARD_HOST. README.md says
// how to do that.
pub fn wildcard_host() -> Text {
  named = Text(Str(Env.get("WILDCARD_HOST") else return loopback))

  // To a socket, an empty host means every address.
  if named.is_blank() { loopback } else { named }
}

pub fn command_for(memory: Str, arguments: [Text]) -> exec.Command {
  program = Env.get("PROGRAM") else panic("PROGRAM isn't set")
  exec.any_program("env", ["STET_MEMORY={memory}", copy Str(program)] + arguments)
}

// Runs `work` against a server of its own, on a free port. With `log: :pipe`, nobody reads the log.
pub fn with_server<T: Owned>(
  memory: Str,
  host: Str = loopback,
  log: exec.Stdio = :default,
  work: fn(net.Port) -> T,
) -> T {
  command = command_for(memory, ["--listen", "{host}:0"])
  :started(server) = exec.start(command, exec.Start { output: :pipe, error: log })
    else panic("the server didn't start")
  line = Exec.stream(server, :output)?.next() else panic("the server didn't start")
  number = line.trim().cut_last(':').1?.to_int() else panic("the server didn't say its port")
  outcome = work(net.Port.of(number) else panic("that's a port"))
  if exec.stop(server, :term, 10s) is not :exited(0) { panic("the server didn't stop cleanly") }
  outcome
}
