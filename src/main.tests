// Scenes about connections, starting and stopping.
import server/scenarios { checkpoint, power_loss, send_sigterm, start, write_bytes }
import ./clients { june, museum, scan, send, with_server }

with scenarios

test "an older scan can't be announced over a newer one, even after a power failure" {
  with_server(() => {
    expect museum(scan("trex", 2, june, ["skull"])) == "OK"
    power_loss()
    start([])
    expect send("later", scan("trex", 1, june, ["skull"])) == "ERR stale"
    expect send("later", scan("trex", 2, june, ["skull"])) == "OK"
    expect send("later", scan("trex", 2, june, ["skull", "tail"])) == "ERR conflict"
    expect send("later", scan("trex", 3, june, ["skull", "tail"])) == "OK"
  })
}

test "a malformed request closes the connection, and the lines after it aren't run" {
  with_server(() => {
    malformed: Text = each(
      "DIG",
      "x".repeat(600),
      "SCAN trex 1 {june} 0",
      "SCAN trex 1 {june} 10001",
      "SCAN trex 1 {june} 1\n5 abcd",
      scan("trex", 0, june, ["skull"]),
      scan("trex", 1, "someday", ["skull"]),
      scan("trex", 1, june, [""]),
      scan("..", 1, june, ["skull"]),
      scan("a/b", 1, june, ["skull"]),
    )
    reply = write_bytes("museum", "{malformed}\n{scan("trex", 9, june, ["skull"])}\n", 1s)
    expect reply.bytes() == "ERR syntax\n"
    expect reply.is_closed()
    expect send("later", scan("trex", 1, june, ["skull"])) == "OK"
  })
}

test "a shutdown doesn't wait for an idle client" {
  with_server(() => {
    expect museum(scan("trex", 1, june, ["skull"])) == "OK"
    since = checkpoint()
    send_sigterm()
    expect since.exit_codes() == [0]
    expect checkpoint().at - since.at < 1000
  })
}
