// Scenes about folders that go while the server is running.
import server/scenarios
import ./clients {
  due, has_folder, listed, museum, reconnect, rename, scan, upload, upload_trex, with_server,
}

with scenarios

// ERR down may come right behind SEND.
fn is_down(reply: Str) -> Bool { reply.lines().last() == "ERR down" }

test "while the archive is away, an upload and a rescan get ERR down, and nothing is lost" {
  with_server(() => {
    upload_trex(2)
    rename("archive", "aside")
    expect is_down(upload("trex 1 2", "tail")) and not has_folder("archive")
    reconnect()
    expect museum("STATUS trex") == "OK incomplete 1 1 3 {due}"

    rescan = scan("trex", 2, due, ["skull", "spine", "claw"])
    expect museum(rescan) == "ERR down" and not has_folder("archive")
    rename("aside", "archive")
    reconnect()
    expect museum(rescan) == "OK"
    expect listed("NEXT 10") == ["trex 2 2 4 wire rescanned"]
  })
}
