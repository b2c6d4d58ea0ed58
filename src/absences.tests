// Scenes about folders that go while the server is running.
import tasks
import server/scenarios { checkpoint, main_host, set_disk_fault, wait, write_bytes, write_file }
import ./clients {
  connect, desk, due, files_in, has_folder, listed, museum, offer, reconnect, remove_tree, rename,
  scan, send, send_bytes, unload, upload, upload_trex, with_server,
}

with scenarios

// ERR down may come right behind SEND.
fn is_down(reply: Str) -> Bool { reply.lines().last() == "ERR down" }

test "while the archive is away, an upload and a rescan get ERR down, and nothing is lost" {
  with_server(() => {
    upload_trex(2)
    rename("archive", "aside")
    expect is_down(upload("trex 1 2", "tail")) and not has_folder("archive")
    reconnect()
    expect museum("STATUS trex") == "OK incomplete 1 1 3 {due}"

    rescan = scan("trex", 2, due, ["skull", "spine", "claw"])
    expect museum(rescan) == "ERR down" and not has_folder("archive")
    rename("aside", "archive")
    reconnect()
    expect museum(rescan) == "OK"
    expect listed("NEXT 10") == ["trex 2 2 4 wire rescanned"]
  })
}

// Puts trex's missing pieces on a drive that the desk has.
fn deliver_van() {
  expect museum("DRIVE van 1000000 1") == "OK" and museum("PLAN 1").starts_with("OK")
  expect desk("ARRIVE van") == "OK"
}

test "a piece isn't received if the archive goes while it's being sent" {
  with_server(() => {
    index = each(1, 2)  // The last piece is checked differently.
    upload_trex(index)
    deliver_van()
    (role, verb) = each(("museum", "PUT"), ("desk", "READ van"))
    (routes, bone) = (listed("ROUTES trex"), ["skull", "spine", "tail"][index])
    expect send(role, "{verb} trex 1 {index}") == "SEND {bone.size}"

    if each(true, false) { rename("archive", "aside") } else { remove_tree("archive") }
    expect send_bytes(role, bone) == "ERR down" and not has_folder("archive")
    reconnect()
    expect listed("ROUTES trex") == routes
  })
}

// Each sync takes 20 ms, so the archive goes between every two of them.
test "whenever the archive goes during a request, none is made, and another try loses nothing" {
  with_server(() => {
    upload_trex(2)
    is_rescan = each(false, true)
    if is_rescan { expect upload("trex 1 2", "tail") == "OK complete" }
    request: Text = if is_rescan {
      scan("trex", 2, due, ["skull", "spine", "tail"])
    } else {
      "PUT trex 1 2"
    }

    set_disk_fault(:slow(20ms))
    delay = 20ms * each(0..20) + 10ms
    (reply, _) = tasks.all(
      () => offer("museum", request, "tail"),
      () => {
        _ = tasks.sleep(delay)
        rename("archive", "aside")
      },
    )

    wait(1s)
    expect not has_folder("archive")
    rename("aside", "archive")
    reconnect()
    expect not museum("ROUTES trex").contains("lost")

    if is_down(reply) { expect offer("museum", request, "tail").starts_with("OK") }
    number = if is_rescan { 2 } else { 1 }
    expect museum("STATUS trex") == "OK complete {number} 0 3 {due}"
    expect files_in("trex@{number}") == ["skull", "spine", "tail"]
  })
}

test "a piece is stale if its scan is replaced, and its folder deleted, while it's being sent" {
  with_server(() => {
    upload_trex(1)
    connect("slow")
    expect send("slow", "PUT trex 1 1") == "SEND 5" and send_bytes("slow", "sp") == ""
    expect museum(scan("trex", 2, due, ["skull", "ribs", "tail"])) == "OK"
    remove_tree("archive/trex@1")

    since = checkpoint()
    expect send_bytes("slow", "ine") == "ERR stale"
    expect send("slow", "STATUS trex") == "OK incomplete 2 2 3 {due}"
    expect not has_folder("archive/trex@1") and since.log_lines() == []
  })
}

test "a piece is a duplicate if its scan is completed, and moved away, while it's being sent" {
  with_server(() => {
    expect museum(scan("trex", 1, due, ["skull"])) == "OK"
    deliver_van()
    expect museum("PUT trex 1 0") == "SEND 5" and send_bytes("museum", "sk") == ""
    expect unload("van", "trex 1 0", "skull") == "OK complete"
    remove_tree("archive/trex@1")

    since = checkpoint()
    expect send_bytes("museum", "ull") == "OK duplicate"
    expect museum("STATUS trex") == "OK complete 1 0 1 {due}"
    expect not has_folder("archive/trex@1") and since.log_lines() == []
  })
}

type Fate = replaced | received | completed | received_and_replaced
type Mishap = nothing | folder_deleted | folder_moved | archive_moved | disk_full

fn suffer(mishap: Mishap) {
  match mishap {
    :nothing => {}
    :folder_deleted => remove_tree("archive/trex@1")
    :folder_moved => rename("archive/trex@1", "trex@1")
    :archive_moved => rename("archive", "aside")
    // The records are on the same disk, so this limits just the size of a file.
    :disk_full => main_host().edit_disk((edit disk) => { disk.max_file_size = 100_000 })
  }
}

test "what befalls the file of a piece that's no longer wanted makes no difference to its sender" {
  with_server(() => {
    (fate, mishap) = (each(Fate.all), each(Mishap.all))
    (role, verb) = each(("museum", "PUT"), ("desk", "READ van"))
    (long, sent) = ("bone".repeat(75_000), each(0, 70_000))
    expect museum(scan("trex", 1, due, [long, "tail"])) == "OK"
    deliver_van()
    expect send(role, "{verb} trex 1 0") == "SEND {long.size}"
      and send_bytes(role, long[..sent]) == ""

    connect("other")
    if fate is not :replaced { expect offer("other", "PUT trex 1 0", long) == "OK received" }
    if fate is :completed {
      expect offer("other", "PUT trex 1 1", "tail") == "OK complete"
    }

    is_stale = fate is :replaced | :received_and_replaced
    if is_stale { expect send("other", scan("trex", 2, due, ["claw"])) == "OK" }

    suffer(mishap)
    (since, routes) = (checkpoint(), send("other", "ROUTES trex"))
    drives = send("other", "DRIVES")
    expect send_bytes(role, long[sent..]) == if is_stale { "ERR stale" } else { "OK duplicate" }
    expect send(role, "ROUTES trex") == routes and since.log_lines() == []
    expect has_folder("archive/trex@1") == (mishap is :nothing | :disk_full)

    // The desk has sent a piece's bytes, so its drive gets another day, unless they were stale.
    expect (send(role, "DRIVES") != drives) == (role == "desk" and not is_stale)
  })
}

test "a corrupt copy is still called that, and a piece that's wanted still needs its folder" {
  with_server(() => {
    upload_trex(1)
    connect("slow")
    expect send("slow", "PUT trex 1 1") == "SEND 5"
    is_wanted = each(true, false)
    if not is_wanted { expect upload("trex 1 1", "spine") == "OK received" }
    remove_tree("archive/trex@1")

    (bytes, reply) = if is_wanted { ("spine", "ERR down") } else { ("spike", "ERR corrupt") }
    expect send_bytes("slow", bytes) == reply
  })
}

// The server waits once 64 KB is unread. Each listing is 26 KB, and FORECAST sends those before it.
test "a folder isn't made again for a client that was slow to read its SEND" {
  with_server(() => {
    upload_trex(1)
    expect museum(scan("moa", 1, due, List.filled(1_000, "bone"))) == "OK"
    connect("slow")
    set_disk_fault(:slow(1s))  // The client has stopped reading by the time that DRIVE is saved.
    requests = "DRIVE van 1 1\nROUTES moa\nROUTES moa\nFORECAST 1 1\nROUTES moa\nPUT trex 1 1\n"
    expect write_bytes("slow", requests, 0s).bytes().is_empty()
    set_disk_fault(:ok)
    wait(5s)

    expect museum(scan("trex", 2, due, ["claw"])) == "OK"
    remove_tree("archive/trex@1")

    expect send_bytes("slow", "").ends_with("SEND 5") and send_bytes("slow", "spine") == "ERR stale"
    expect not has_folder("archive/trex@1")
  })
}

// Each sync takes 200 ms, so the repeat starts during each of the upload's.
test "a rescan is answered OK if an upload completes its scan, which is moved away, while it copies" {
  with_server(() => {
    upload_trex()
    rescan = scan("trex", 2, due, ["skull"])
    write_file("archive/trex@2", "")
    expect museum(rescan) == "ERR down"
    remove_tree("archive/trex@2")
    reconnect()
    connect("other")
    expect send("other", "PUT trex 2 0") == "SEND 5"

    set_disk_fault(:slow(200ms))
    delay = 100ms * each(0..10)
    (_, reply) = tasks.all(
      () => {
        expect send_bytes("other", "skull") is "OK complete" | "OK duplicate"
        remove_tree("archive/trex@2")
      },
      () => {
        _ = tasks.sleep(delay)
        museum(rescan)
      },
    )

    expect reply == "OK" and not has_folder("archive/trex@2")
  })
}
