// Has the built server keep all 10,000 pieces of a rescan, the first of which is 1 GiB, while it
// answers another client.
import codec
import io
import sha256 { Sha256 }
import tasks
import server/listener { Connection }
import ./sessions { ask, check_reply, reply_line, timed, with_server }

const mebibyte = 1 << 20
const gibibyte = 1 << 30
const due = "2099-01-01T00:00:00.000Z"

fn checksums() -> Text {
  var hash = Sha256.new()
  zeros = List.filled(mebibyte, u8(0))
  for _ in 0..1024 { hash.add(zeros) }

  "\n{gibibyte} {codec.hex(hash.digest())}" + "\n1 {codec.hex(sha256.sha256("x"))}".repeat(9_999)
}

fn upload_all(edit museum: Connection) {
  ask(edit museum, "PUT trex 1 0", "SEND {gibibyte}")
  zeros = List.filled(mebibyte, u8(0))
  for _ in 0..1024 { museum.send(zeros) }

  for index in 1..10_000 {
    check_reply(edit museum, "OK received")
    ask(edit museum, "PUT trex 1 {index}", "SEND 1")
    museum.send("x")
  }

  check_reply(edit museum, "OK complete")
}

// Asks until the rescan is complete, and has to get many answers while the gibibyte is copied.
fn follow_rescan(edit desk: Connection) {
  deadline = Clock.monotonic() + 5m
  var answers = 0, longest_wait = 0s
  while tasks.sleep(1ms) is :woke {
    asked = Clock.monotonic()
    if asked > deadline { panic("the rescan didn't keep every piece") }

    desk.send("STATUS trex\n")
    status = reply_line(edit desk)
    longest_wait = max(longest_wait, Clock.monotonic() - asked)
    if status == "OK incomplete 2 10000 10000 {due}" { answers += 1 }
    if status == "OK complete 2 0 10000 {due}" { break }
  }

  Console.print("{answers} answers during the gibibyte, and the longest wait: {longest_wait}")
  if answers < 20 { panic("the rescan held up another client") }
}

fn main() {
  with_server((edit museum, edit desk) => {
    pieces = checksums()
    ask(edit museum, "SCAN trex 1 {due} 10000{pieces}", "OK")
    timed("upload", () => upload_all(edit museum))
    timed("rescan", () => {
      museum.send("SCAN trex 2 {due} 10000{pieces}\n")
      museum.flush()
      follow_rescan(edit desk)
      check_reply(edit museum, "OK")
    })

    io.remove_tree("archive/trex@1")
    if io.list_names("archive/trex@2").size != 10_000 { panic("a piece has no file") }
    if io.stat("archive/trex@2/0000")?.size != gibibyte { panic("the piece wasn't kept whole") }
  })
}
