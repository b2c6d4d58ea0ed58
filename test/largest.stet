// Runs the built server at its limits: a million pieces, ten thousand drives and a piece of 1 GiB.
// It starts in an empty folder, with the program's path in PROGRAM and a free port in PORT.
import codec
import exec
import io
import net
import settings
import sha256 { Sha256 }
import server/listener { Connection }

const token = "0123456789abcdef"
const gibibyte = 1 << 30
const mebibyte = 1 << 20
const due = "2099-01-01T00:00:00.000Z"

fn reply_line(edit client: Connection) -> Text { client.read_line(512).utf8_lossy() }

fn check_reply(edit client: Connection, expected: Str) {
  reply = reply_line(edit client)
  if reply != expected { panic("expected {expected}, and got {reply}") }
}

fn ask(edit client: Connection, request: Str, expected: Str) {
  client.send("{request}\n")
  check_reply(edit client, expected)
}

fn check_listing(edit client: Connection, request: Str, count: Int, first: Str) {
  ask(edit client, request, "OK {count}")
  check_reply(edit client, first)
  for _ in 1..count { _ = reply_line(edit client) }
}

// Starts the server, runs `session` as the museum and the desk, and stops it.
fn with_server<E>(session: fn(edit Connection, edit Connection) fails E) {
  program = Env.get("PROGRAM") else panic("PROGRAM isn't set")
  port = settings.port("PORT") else panic("PORT isn't set")
  command = exec.any_program(program, ["--listen", "127.0.0.1:{port}"])
  tokens = exec.EnvVar { name: "TOKENS", value: "museum:m0123456789abcdef,desk:d0123456789abcdef" }
  options = exec.Start { output: :pipe, error: :inherit, settings: [tokens] }
  :started(server) = exec.start(command, options) else panic("the server didn't start")
  if Exec.stream(server, :output)?.next() is none { panic("the server didn't start") }

  (first, second) = (net.connect("127.0.0.1", port), net.connect("127.0.0.1", port))
  var museum = listener.wrap_outgoing(first.id(), 5m)
  var desk = listener.wrap_outgoing(second.id(), 5m)
  ask(edit museum, "HELLO m{token}", "OK museum")
  ask(edit desk, "HELLO d{token}", "OK desk")
  session(edit museum, edit desk)
  if exec.stop(server, :term, 60s) is not :exited(0) { panic("the server didn't stop cleanly") }
}

fn timed<E>(what: Str, work: fn() fails E) {
  started = Clock.monotonic()
  work()
  Console.print("{what}: {Clock.monotonic() - started}")
}

// Every piece is a gibibyte of zeros.
fn announce_all(edit museum: Connection) {
  var hash = Sha256.new()
  zeros = List.filled(mebibyte, u8(0))
  for _ in 0..1024 { hash.add(zeros) }

  checksums = "\n{gibibyte} {codec.hex(hash.digest())}".repeat(10_000)
  for n in 100..200 { ask(edit museum, "SCAN s{n} 1 {due} 10000{checksums}", "OK") }
  ask(edit museum, "SCAN extra 1 {due} 10000{checksums}", "ERR full")
}

fn offer_all(edit museum: Connection) {
  for n in 10_000..20_000 { ask(edit museum, "DRIVE d{n} {90 * gibibyte} 86400", "OK") }
  ask(edit museum, "DRIVE extra 1 1", "ERR full")
}

fn send_piece(edit client: Connection, request: Str) {
  ask(edit client, request, "SEND {gibibyte}")
  zeros = List.filled(mebibyte, u8(0))
  for _ in 0..1024 { client.send(zeros) }
  check_reply(edit client, "OK received")
}

// Rescans s100 as pieces of one byte, and moves its folder away before the last is sent.
fn lose_largest_scan(edit museum: Connection) {
  checksums = "\n1 {codec.hex(sha256.sha256("x"))}".repeat(10_000)
  ask(edit museum, "SCAN s100 2 {due} 10000{checksums}", "OK")
  timed("upload", () => for index in 0..9_999 { send_byte(edit museum, "PUT s100 2 {index}") })
  io.rename("archive/s100@2", "moved")
  timed("check files", () => send_byte(edit museum, "PUT s100 2 9999"))
  ask(edit museum, "STATUS s100", "OK incomplete 2 9999 10000 {due}")
  check_listing(edit museum, "NEXT 10000", 10_000, "s100 2 0 1 wire lost")
}

fn send_byte(edit client: Connection, request: Str) {
  ask(edit client, request, "SEND 1")
  client.send("x")
  check_reply(edit client, "OK received")
}

fn main() {
  with_server((edit museum, edit desk) => {
    timed("announce", () => announce_all(edit museum))
    timed("offer", () => offer_all(edit museum))

    // In the day that the drives take, the wire carries the first 80 pieces.
    timed("plan", () => ask(edit museum, "PLAN 1000000", "OK 900000 100000 0"))
    timed("plan again", () => ask(edit museum, "PLAN 1000000", "OK 0 100000 0"))
    check_listing(edit museum, "LIST d10000 10000", 90, "s100 1 80 {gibibyte} missing")
    ask(edit desk, "ARRIVE d10000", "OK")
    timed("read", () => send_piece(edit desk, "READ d10000 s100 1 80"))
    if io.stat("archive/s100@1/0080")?.size != gibibyte { panic("the piece wasn't saved whole") }
    timed("close", () => for n in 10_000..20_000 { ask(edit museum, "CLOSE d{n}", "OK") })
  })

  timed("second run", () => with_server((edit museum, _) => {
    ask(edit museum, "STATUS s100", "OK incomplete 1 9999 10000 {due}")
    timed("list", () => {
      check_listing(edit museum, "NEXT 10000", 10_000, "s100 1 81 {gibibyte} wire unread")
      check_listing(edit museum, "ROUTES s100", 10_000, "s100 1 0 {gibibyte} wire planned")
      check_listing(edit museum, "DRIVES", 10_000, "d10000 closed {90 * gibibyte} {90 * gibibyte}")
    })

    lose_largest_scan(edit museum)
  }))
}
