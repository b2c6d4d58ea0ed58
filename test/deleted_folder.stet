// Deletes a scan's folder under two pieces that are no longer wanted, and reads the built server's
// log. The runtime has warnings of its own, which a scene doesn't show.
import exec
import io
import server/listener
import ./sessions { ask, check_reply, reply_line, sign_in, start_server }
import ./uploads { line_for, scan, send_piece }

fn scan_trex(number: Int) -> Text { scan("trex", number, [line_for("skull")]) }

fn main() {
  server = start_server(log: :pipe)
  var log = listener.wrap_outgoing(Exec.stream(server, :error) else panic("it has no log"), 1m)
  var museum = sign_in("museum"), duplicate = sign_in("museum"), stale = sign_in("museum")
  ask(edit museum, scan_trex(1), "OK")
  ask(edit duplicate, "PUT trex 1 0", "SEND 5")
  ask(edit stale, "PUT trex 1 0", "SEND 5")
  send_piece(edit museum, "PUT trex 1 0", "skull", "OK complete")

  io.remove_tree("archive/trex@1")
  duplicate.send("skull")
  check_reply(edit duplicate, "OK duplicate")
  ask(edit museum, scan_trex(2), "OK")
  stale.send("skull")
  check_reply(edit stale, "ERR stale")
  if io.exists("archive/trex@1") { panic("the folder was made again") }

  if exec.stop(server, :term, 60s) is not :exited(0) { panic("the server didn't stop cleanly") }
  loop {
    line = reply_line(edit log) catch :closed { return }
    if line.contains("archive") or line.contains("removed") { panic("it logged: {line}") }
  }
}
