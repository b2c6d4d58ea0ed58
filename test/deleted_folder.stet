// Deletes a scan's folder under two pieces that are no longer wanted, and reads the built server's
// log. The runtime has warnings of its own, which a scene doesn't show.
import codec
import exec
import io
import sha256
import server/listener
import ./sessions { ask, check_reply, reply_line, sign_in, start_server }

fn scan(number: Int) -> Text {
  "SCAN trex {number} 2099-01-01T00:00:00Z 1\n5 {codec.hex(sha256.sha256("skull"))}"
}

fn main() {
  server = start_server(log: :pipe)
  var log = listener.wrap_outgoing(Exec.stream(server, :error) else panic("it has no log"), 1m)
  var museum = sign_in("museum"), duplicate = sign_in("museum"), stale = sign_in("museum")
  ask(edit museum, scan(1), "OK")
  ask(edit duplicate, "PUT trex 1 0", "SEND 5")
  ask(edit stale, "PUT trex 1 0", "SEND 5")
  ask(edit museum, "PUT trex 1 0", "SEND 5")
  museum.send("skull")
  check_reply(edit museum, "OK complete")

  io.remove_tree("archive/trex@1")
  duplicate.send("skull")
  check_reply(edit duplicate, "OK duplicate")
  ask(edit museum, scan(2), "OK")
  stale.send("skull")
  check_reply(edit stale, "ERR stale")
  if io.exists("archive/trex@1") { panic("the folder was made again") }

  if exec.stop(server, :term, 60s) is not :exited(0) { panic("the server didn't stop cleanly") }
  loop {
    line = reply_line(edit log) catch :closed { return }
    if line.contains("archive") or line.contains("removed") { panic("it logged: {line}") }
  }
}
