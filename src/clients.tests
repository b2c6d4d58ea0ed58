// What the scenes share: the real main on a simulated network, disk and clock, and its clients.
// A scene starts on 2027-03-01, just after 09:00 UTC.
import codec
import io
import sha256
import system
import time
import server/scenarios { close, main_host, read_file, write_bytes }
import ./main

pub const april = "2027-04-01T00:00:00.000Z"
pub const june = "2027-06-01T00:00:00.000Z"
pub const due = "2099-01-01T00:00:00.000Z"

pub fn from_now(delay: Duration) -> Text { time.format(Clock.now() + delay) }

pub const address = "127.0.0.1:8090"
pub const tokens = "TOKENS=museum:museum-0123456789abcdef,desk:desk-0123456789abcdef"

// The scene starts with the connections "museum" and "desk" signed in.
pub fn with_server(settings: [Text] = [], scene: fn()) {
  scenarios.run(main.main, settings: settings + [tokens, "--listen", address], () => {
    for role in ["museum", "desk"] { connect(role, role) }
    scene()
  })
}

// Opens "museum" and "desk" afresh, as a scene has to after a restart or a long silence.
pub fn reconnect() {
  for role in ["museum", "desk"] {
    close(role)
    connect(role, role)
  }
}

pub fn connect(connection: Str, role: Str = "museum") {
  expect send(connection, "HELLO {role}-0123456789abcdef") == "OK {role}"
}

// Writes to the named connection, which stays open. The reply is empty if none came.
pub fn send_bytes(connection: Str, bytes: [u8]) -> Text {
  write_bytes(connection, bytes, 10s).bytes().utf8_lossy().trim_end()
}

pub fn send(connection: Str, request: Str) -> Text { send_bytes(connection, "{request}\n") }

pub fn museum(request: Str) -> Text { send("museum", request) }
pub fn desk(request: Str) -> Text { send("desk", request) }

// The request that announces a scan whose pieces have these contents.
pub fn scan(specimen: Str, number: Int, due_date: Str, pieces: [Str]) -> Text {
  var request = "SCAN {specimen} {number} {due_date} {pieces.size}"
  for piece in pieces {
    request.add("\n{piece.size} {codec.hex(sha256.sha256(piece))}")
  }

  request
}

// The lines of a listing, without the one that counts them.
pub fn listed(request: Str) -> List<Text> {
  reply = museum(request)
  lines = reply.lines()
  expect lines[0] == "OK {lines.size - 1}"
  lines[1..].map(line => "{line}")
}

// Sends a request that offers a piece, and then its bytes if the server asks for them.
pub fn offer(connection: Str, request: Str, contents: Str) -> Text {
  reply = send(connection, request)
  if reply != "SEND {contents.size}" { return reply }
  send_bytes(connection, contents)
}

pub fn unload(drive: Str, piece: Str, contents: Str) -> Text {
  offer("desk", "READ {drive} {piece}", contents)
}

pub fn upload(piece: Str, contents: Str) -> Text { offer("museum", "PUT {piece}", contents) }

// The lines that a watcher gets next, without the time at the end of each report.
pub fn heard(connection: Str, request: Str = "") -> List<Text> {
  reply = send_bytes(connection, request)
  reply.lines().map(line => "{line.cut_last(' ').0}")
}

// Every report so far, without its time.
pub fn reports() -> List<Text> {
  connect("watcher")
  lines = heard("watcher", "WATCH 0\n")
  close("watcher")
  expect lines[0] == "OK"
  copy lines[1..]
}

// Scan 1 of trex is `skull`, `spine` and `tail`. This announces it, and uploads the first `count`.
pub fn upload_trex(count: Int = 3) {
  bones = ["skull", "spine", "tail"]
  expect museum(scan("trex", 1, due, bones)) == "OK"
  for index in 0..count {
    expect upload("trex 1 {index}", bones[index])
      == if index == 2 { "OK complete" } else { "OK received" }
  }
}

// The contents of all that's in a scan's folder, in the order of their names.
pub fn files_in(folder: Str) -> List<Text> {
  paths = main_host().edit_disk((edit disk) => disk.files.keys())
  paths
    .filter(path => path.starts_with("archive/{folder}/"))
    .sorted()
    .map(path => read_file(path) else panic("it was listed"))
}

// Deletes a folder on the server's disk, with all that's in it.
pub fn remove_tree(folder: Str) {
  main_host().run_function(() => io.remove_tree(system.any_path(folder)) catch e { panic("{e}") })
}

pub fn rename(from: Str, to: Str) {
  main_host().run_function(() => {
    io.rename(system.any_path(from), system.any_path(to)) catch e { panic("{e}") }
  })
}

pub fn has_folder(path: Str) -> Bool { main_host().edit_disk((edit disk) => disk.is_folder(path)) }
