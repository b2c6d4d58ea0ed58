// How the scripts announce scans and send their pieces.
import codec
import sha256 { Sha256 }
import server/listener { Connection }
import ./sessions { ask, check_reply }

pub const due = "2099-01-01T00:00:00.000Z"
pub const gibibyte = 1 << 30
const mebibyte = 1 << 20

// The request that announces a scan, from the line for each of its pieces.
pub fn scan(specimen: Str, number: Int, pieces: [Text], due_date: Str = due) -> Text {
  "SCAN {specimen} {number} {due_date} {pieces.size}\n{pieces.join("\n")}"
}

pub fn line_for(contents: Str) -> Text { "{contents.size} {codec.hex(sha256.sha256(contents))}" }

// The request is a PUT or a READ, and the server has to ask for the piece.
pub fn send_piece(edit client: Connection, request: Str, contents: Str, expected: Str) {
  ask(edit client, request, "SEND {contents.size}")
  client.send(contents)
  check_reply(edit client, expected)
}

// These two are for the largest piece, which is a gibibyte of zeros.
pub fn line_for_zeros() -> Text {
  var hash = Sha256.new()
  with_zeros(chunk => hash.add(chunk))
  "{gibibyte} {codec.hex(hash.digest())}"
}

pub fn send_zeros(edit client: Connection, request: Str, expected: Str) {
  ask(edit client, request, "SEND {gibibyte}")
  with_zeros(chunk => client.send(chunk))
  check_reply(edit client, expected)
}

fn with_zeros<E>(use_chunk: fn([u8]) fails E) {
  zeros = List.filled(mebibyte, u8(0))
  for _ in 0..gibibyte / mebibyte { use_chunk(zeros) }
}
