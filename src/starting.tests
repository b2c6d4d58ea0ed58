// Scenes about starting with records and an archive that may not belong together.
import server/scenarios { send_sigterm, start, start_command, write_file }
import ./clients { due, files_in, museum, reconnect, upload_trex, with_server }

with scenarios

// Starts the server with these records, and returns whether it refused, in the way that it should.
fn is_refused(data: Str) -> Bool {
  server = start_command("DATA={data} --listen 127.0.0.1:8090")
  exit_code = server.wait_for_exit(10s) else {
    expect server.stdout().contains("listening")
    server.signal(:term)
    expect server.wait_for_exit(10s) == 0
    return false
  }

  expect exit_code == 2 and server.stdout() == ""
  expect server.stderr().contains("DATA") and server.stderr().contains("ARCHIVE")
  true
}

test "a mistyped DATA is refused, however often it's tried" {
  with_server(() => {
    upload_trex()
    send_sigterm()
    for _ in 0..2 { expect is_refused("mistyped") }
    expect files_in("trex@1") == ["skull", "spine", "tail"]

    start([])
    reconnect()
    expect museum("STATUS trex") == "OK complete 1 0 3 {due}"
  })
}

test "a server with no records starts on an archive that has no scans" {
  with_server(() => {
    send_sigterm()
    for path in ["lost+found/1", "notes.txt"] { write_file("archive/{path}", "") }
    expect not is_refused("new")
  })
}
