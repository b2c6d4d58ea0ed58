// Scenes about connections, starting and stopping.
import codec
import sha256
import server/scenarios {
  checkpoint, power_loss, run_command, send_sigterm, start, wait, write_bytes,
}
import ./clients { desk, due, june, listed, museum, reconnect, scan, send, upload, with_server }

with scenarios

test "an older scan can't be announced over a newer one, even after a power failure" {
  with_server(() => {
    expect museum(scan("trex", 2, june, ["skull"])) == "OK"
    power_loss()
    start([])
    reconnect()
    expect museum(scan("trex", 1, june, ["skull"])) == "ERR stale"
    expect museum(scan("trex", 2, june, ["skull"])) == "OK"
    expect museum(scan("trex", 2, june, ["skull", "tail"])) == "ERR conflict"
    expect museum(scan("trex", 3, june, ["skull", "tail"])) == "OK"
  })
}

test "a malformed request closes the connection, and the lines after it aren't run" {
  with_server(() => {
    malformed: Text = each(
      "DIG",
      "x".repeat(600),
      "SCAN trex 1 {june} 0",
      "SCAN trex 1 {june} 10001",
      "SCAN trex 1 {june} 1\n5 abcd",
      scan("trex", 0, june, ["skull"]),
      scan("trex", 1, "someday", ["skull"]),
      scan("trex", 1, "0000-01-01T00:00:00+23:59", ["skull"]),
      scan("trex", 1, "9999-12-31T23:59:59-23:59", ["skull"]),
      scan("trex", 1, june, [""]),
      scan("..", 1, june, ["skull"]),
      scan("a/b", 1, june, ["skull"]),
    )
    reply = write_bytes("museum", "{malformed}\n{scan("trex", 9, june, ["skull"])}\n", 1s)
    expect reply.bytes() == "ERR syntax\n"
    expect reply.is_closed()
    reconnect()
    expect museum(scan("trex", 1, june, ["skull"])) == "OK"
  })
}

test "a name or a number that's just past its limit is malformed, and one that's at it isn't" {
  with_server(() => {
    too_far: Text = each(
      "DRIVE {"a".repeat(65)} 1 1",
      "DRIVE van 1125899906842625 1",
      "DRIVE van 1 31622401",
      "DRIVE van 0 1",
      "DRIVE van 1 0",
      "PUT trex 1 10000",
      "SCAN trex 1 {due} 1\n1073741825 {"0".repeat(64)}",
    )
    reply = write_bytes("museum", "{too_far}\n", 1s)
    expect reply.bytes() == "ERR syntax\n" and reply.is_closed()

    reconnect()
    longest = "a".repeat(64)
    expect museum("DRIVE {longest} 1125899906842624 31622400") == "OK"
    expect listed("DRIVES") == ["{longest} spare 0 1125899906842624"]
  })
}

test "a scan is the same one with CR LF, another time zone and its checksum in capitals" {
  with_server(() => {
    capitals = codec.hex(sha256.sha256("skull")).upper_ascii()
    expect museum("SCAN trex 1 2099-01-01T02:00:00+02:00 1\r\n5 {capitals}\r") == "OK"
    expect museum("STATUS trex") == "OK incomplete 1 1 1 {due}"
    expect museum(scan("trex", 1, "2099-01-01T00:00:00Z", ["skull"])) == "OK"
    expect upload("trex 1 0", "skull") == "OK complete"
  })
}

test "a shutdown doesn't wait for an idle client" {
  with_server(() => {
    expect museum(scan("trex", 1, june, ["skull"])) == "OK"
    since = checkpoint()
    send_sigterm()
    expect since.exit_codes() == [0]
    expect checkpoint().at - since.at < 1000
  })
}

test "a client has to sign in before anything else" {
  with_server(() => {
    reply = write_bytes("stranger", "{each("NEXT 1", "HELLO guess", "HELLO")}\nNEXT 1\n", 1s)
    expect reply.bytes() == "ERR denied\n"
    expect reply.is_closed()
  })
}

test "a stranger learns nothing of the tokens or the collection from a near miss" {
  with_server(() => {
    expect museum(scan("trex", 1, june, ["skull"])) == "OK"
    guess = each(
      "HELLO museum-0123456789abcde",
      "HELLO museum-0123456789abcdeg",
      "HELLO museum-0123456789abcdef0",
      "HELLO museum",
      "STATUS trex",
      "STATUS dodo",
      "WATCH 0",
    )
    reply = write_bytes("stranger", "{guess}\nSTATUS trex\n", 1s)
    expect reply.bytes() == "ERR denied\n" and reply.is_closed()
  })
}

test "the desk can look, but can't act for the museum" {
  with_server(() => {
    expect museum(scan("trex", 1, june, ["skull"])) == "OK"
    expect desk("STATUS trex") == "OK incomplete 1 1 1 {june}"
    expect desk(each(scan("trex", 2, june, ["fake"]), "PUT trex 1 0")) == "ERR denied"
    expect museum("STATUS trex") == "OK incomplete 1 1 1 {june}"
  })
}

test "the server won't start with a token for a role that doesn't exist" {
  scenarios.run(main, autostart: false, settings: ["TOKENS=curator:0123456789abcdef"], () => {
    expect run_command("--listen 127.0.0.1:8090").exit_code == 2
  })
}

test "a stranger can't put off signing in by sending a byte now and then" {
  with_server(() => {
    _ = write_bytes("stranger", "H", 20s)
    expect write_bytes("stranger", "E", 20s).is_closed()
  })
}

test "a client has 30 seconds to sign in, and may then be silent for 10 minutes" {
  with_server(() => {
    expect not write_bytes("slow", "HELLO ", 29s).is_closed()
    expect send("slow", "desk-0123456789abcdef") == "OK desk"
    wait(9m)
    expect send("slow", "NEXT 1") == "OK 0"
    expect write_bytes("slow", "", 11m).is_closed()
    expect write_bytes("silent", "", 31s).is_closed()
  })
}
