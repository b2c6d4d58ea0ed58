// Scenes about folders that go while the server is running.
import tasks
import server/scenarios { checkpoint, set_disk_fault, wait }
import ./clients {
  connect, desk, due, files_in, has_folder, listed, museum, offer, reconnect, remove_tree, rename,
  scan, send, send_bytes, unload, upload, upload_trex, with_server,
}

with scenarios

// ERR down may come right behind SEND.
fn is_down(reply: Str) -> Bool { reply.lines().last() == "ERR down" }

test "while the archive is away, an upload and a rescan get ERR down, and nothing is lost" {
  with_server(() => {
    upload_trex(2)
    rename("archive", "aside")
    expect is_down(upload("trex 1 2", "tail")) and not has_folder("archive")
    reconnect()
    expect museum("STATUS trex") == "OK incomplete 1 1 3 {due}"

    rescan = scan("trex", 2, due, ["skull", "spine", "claw"])
    expect museum(rescan) == "ERR down" and not has_folder("archive")
    rename("aside", "archive")
    reconnect()
    expect museum(rescan) == "OK"
    expect listed("NEXT 10") == ["trex 2 2 4 wire rescanned"]
  })
}

// Puts trex's missing pieces on a drive that the desk has.
fn deliver_van() {
  expect museum("DRIVE van 100 1") == "OK" and museum("PLAN 1").starts_with("OK")
  expect desk("ARRIVE van") == "OK"
}

test "a piece isn't received if the archive goes while it's being sent" {
  with_server(() => {
    index = each(1, 2)  // The last piece is checked differently.
    upload_trex(index)
    deliver_van()
    (role, verb) = each(("museum", "PUT"), ("desk", "READ van"))
    (routes, bone) = (listed("ROUTES trex"), ["skull", "spine", "tail"][index])
    expect send(role, "{verb} trex 1 {index}") == "SEND {bone.size}"

    if each(true, false) { rename("archive", "aside") } else { remove_tree("archive") }
    expect send_bytes(role, bone) == "ERR down" and not has_folder("archive")
    reconnect()
    expect listed("ROUTES trex") == routes
  })
}

// Each sync takes 20 ms, so the archive goes between every two of them.
test "whenever the archive goes during a request, none is made, and another try loses nothing" {
  with_server(() => {
    upload_trex(2)
    is_rescan = each(false, true)
    if is_rescan { expect upload("trex 1 2", "tail") == "OK complete" }
    request: Text = if is_rescan {
      scan("trex", 2, due, ["skull", "spine", "tail"])
    } else {
      "PUT trex 1 2"
    }

    set_disk_fault(:slow(20ms))
    delay = 20ms * each(0..20) + 10ms
    (reply, _) = tasks.all(
      () => offer("museum", request, "tail"),
      () => {
        _ = tasks.sleep(delay)
        rename("archive", "aside")
      },
    )

    wait(1s)
    expect not has_folder("archive")
    rename("aside", "archive")
    reconnect()
    expect not museum("ROUTES trex").contains("lost")

    if is_down(reply) { expect offer("museum", request, "tail").starts_with("OK") }
    number = if is_rescan { 2 } else { 1 }
    expect museum("STATUS trex") == "OK complete {number} 0 3 {due}"
    expect files_in("trex@{number}") == ["skull", "spine", "tail"]
  })
}

test "a piece is stale if its scan is replaced, and its folder deleted, while it's being sent" {
  with_server(() => {
    upload_trex(1)
    connect("slow")
    expect send("slow", "PUT trex 1 1") == "SEND 5" and send_bytes("slow", "sp") == ""
    expect museum(scan("trex", 2, due, ["skull", "ribs", "tail"])) == "OK"
    remove_tree("archive/trex@1")

    since = checkpoint()
    expect send_bytes("slow", "ine") == "ERR stale"
    expect send("slow", "STATUS trex") == "OK incomplete 2 2 3 {due}"
    expect not has_folder("archive/trex@1") and since.log_lines() == []
  })
}

test "a piece is a duplicate if its scan is completed, and moved away, while it's being sent" {
  with_server(() => {
    expect museum(scan("trex", 1, due, ["skull"])) == "OK"
    deliver_van()
    expect museum("PUT trex 1 0") == "SEND 5" and send_bytes("museum", "sk") == ""
    expect unload("van", "trex 1 0", "skull") == "OK complete"
    remove_tree("archive/trex@1")

    since = checkpoint()
    expect send_bytes("museum", "ull") == "OK duplicate"
    expect museum("STATUS trex") == "OK complete 1 0 1 {due}"
    expect not has_folder("archive/trex@1") and since.log_lines() == []
  })
}
