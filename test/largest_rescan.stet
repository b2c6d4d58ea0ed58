// Has the built server keep all 10,000 pieces of a rescan, the first of which is 1 GiB, while it
// answers another client.
import io
import tasks
import server/listener { Connection }
import ./sessions { ask, check_reply, reply_line, timed, with_server }
import ./uploads { due, gibibyte, line_for, line_for_zeros, scan, send_piece, send_zeros }

fn upload_all(edit museum: Connection) {
  send_zeros(edit museum, "PUT trex 1 0", "OK received")
  for index in 1..10_000 {
    receipt = if index < 9_999 { "OK received" } else { "OK complete" }
    send_piece(edit museum, "PUT trex 1 {index}", "x", receipt)
  }
}

// Asks until the rescan is complete, and has to get many answers while the gibibyte is copied.
fn follow_rescan(edit desk: Connection) {
  deadline = Clock.monotonic() + 5m
  var answers = 0, longest_wait = 0s
  while tasks.sleep(1ms) is :woke {
    asked = Clock.monotonic()
    if asked > deadline { panic("the rescan didn't keep every piece") }

    desk.send("STATUS trex\n")
    status = reply_line(edit desk)
    longest_wait = max(longest_wait, Clock.monotonic() - asked)
    if status == "OK incomplete 2 10000 10000 {due}" { answers += 1 }
    if status == "OK complete 2 0 10000 {due}" { break }
  }

  Console.print("{answers} answers during the gibibyte, and the longest wait: {longest_wait}")
  if answers < 20 { panic("the rescan held up another client") }
}

fn main() {
  with_server((edit museum, edit desk) => {
    var pieces = List.filled(10_000, line_for("x"))
    pieces[0] = line_for_zeros()
    ask(edit museum, scan("trex", 1, pieces), "OK")
    timed("upload", () => upload_all(edit museum))
    timed("rescan", () => {
      museum.send("{scan("trex", 2, pieces)}\n")
      museum.flush()
      follow_rescan(edit desk)
      check_reply(edit museum, "OK")
    })

    io.remove_tree("archive/trex@1")
    if io.list_names("archive/trex@2").size != 10_000 { panic("a piece has no file") }
    if io.stat("archive/trex@2/0000")?.size != gibibyte { panic("the piece wasn't kept whole") }
  })
}
