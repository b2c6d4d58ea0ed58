// How the scripts start the server and talk to it. A script starts in an empty folder, with the
// built server's path in PROGRAM and a free port in PORT.
import exec
import net
import settings
import server/listener { Connection }

const token: Literal = "0123456789abcdef"

pub fn reply_line(edit client: Connection) -> Text { client.read_line(512).utf8_lossy() }

pub fn check_reply(edit client: Connection, expected: Str) {
  reply = reply_line(edit client)
  if reply != expected { panic("expected {expected}, and got {reply}") }
}

pub fn ask(edit client: Connection, request: Str, expected: Str) {
  client.send("{request}\n")
  check_reply(edit client, expected)
}

pub fn check_listing(edit client: Connection, request: Str, count: Int, first: Str) {
  ask(edit client, request, "OK {count}")
  check_reply(edit client, first)
  for _ in 1..count { _ = reply_line(edit client) }
}

fn server_port() -> net.Port { settings.port("PORT") else panic("PORT isn't set") }

pub fn sign_in(role: Str) -> Connection {
  socket = net.connect("127.0.0.1", server_port())
  var client = listener.wrap_outgoing(socket.into_id(), 5m)
  ask(edit client, "HELLO {role}-{token}", "OK {role}")
  client
}

// Starts the server, runs `session` as the museum and the desk, and stops it.
pub fn with_server<E>(session: fn(edit Connection, edit Connection) fails E) {
  server = start_server()
  var museum = sign_in("museum"), desk = sign_in("desk")
  session(edit museum, edit desk)
  if exec.stop(server, :term, 60s) is not :exited(0) { panic("the server didn't stop cleanly") }
}

pub fn start_server(log: exec.Stdio = :inherit) -> exec.Child {
  program = Env.get("PROGRAM") else panic("PROGRAM isn't set")
  command = exec.any_program(program, ["--listen", "127.0.0.1:{server_port()}"])
  tokens = exec.EnvVar { name: "TOKENS", value: "museum:museum-{token},desk:desk-{token}" }
  options = exec.Start { output: :pipe, error: log, settings: [tokens] }
  :started(server) = exec.start(command, options) else panic("the server didn't start")
  if Exec.stream(server, :output)?.next() is none { panic("the server didn't start") }
  server
}

pub fn timed<E>(what: Str, work: fn() fails E) { _ = time_of(what, work) }

pub fn time_of<E>(what: Str, work: fn() fails E) -> Duration {
  started = Clock.monotonic()
  work()
  taken = Clock.monotonic() - started
  Console.print("{what}: {taken}")
  taken
}
