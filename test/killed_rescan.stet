// Kills the built server partway through a rescan of 3,000 pieces, and has a repeat finish it.
import exec
import io
import server/listener { Connection }
import ./sessions { ask, reply_line, sign_in, start_server, with_server }
import ./uploads { due, line_for, scan, send_piece }

const count = 3_000

fn scan_trex(number: Int) -> Text {
  scan("trex", number, List.filled_by(count, index => line_for(index.zero_pad(4))))
}

fn is_partly_kept(edit desk: Connection) -> Bool {
  desk.send("STATUS trex\n")
  status = reply_line(edit desk)
  if status.starts_with("OK complete 2 ") { panic("the rescan finished before it was killed") }
  status.starts_with("OK incomplete 2 ") and not status.starts_with("OK incomplete 2 {count} ")
}

fn kill_during_rescan() {
  server = start_server()
  var museum = sign_in("museum"), desk = sign_in("desk")
  ask(edit museum, scan_trex(1), "OK")
  for index in 0..count {
    receipt = if index < count - 1 { "OK received" } else { "OK complete" }
    send_piece(edit museum, "PUT trex 1 {index}", index.zero_pad(4), receipt)
  }

  museum.send("{scan_trex(2)}\n")
  while not is_partly_kept(edit desk) {}
  _ = exec.stop(server, :kill, 60s)
}

fn main() {
  kill_during_rescan()
  with_server((edit museum, edit desk) => {
    if not is_partly_kept(edit desk) { panic("what had been kept was forgotten") }
    ask(edit museum, scan_trex(2), "OK")
    ask(edit museum, "STATUS trex", "OK complete 2 0 {count} {due}")

    io.remove_tree("archive/trex@1")
    for index in 0..count {
      name = index.zero_pad(4)
      if io.read_text("archive/trex@2/{name}") != name { panic("piece {index} is wrong") }
    }

    ask(edit museum, "WATCH 3", "ERR unknown")
    ask(edit desk, "WATCH 0", "OK")
    for n in 1..=2 {
      if not reply_line(edit desk).starts_with("COMPLETE {n} trex {n} ") { panic("wrong report") }
    }
  })
}
