// Scenes about drives that arrive whole, late, damaged or out of date.
import tasks
import server/scenarios { move_clock, power_loss, read_file, remove_file, start, wait }
import ./clients {
  april, desk, heard, june, listed, museum, reconnect, scan, send, send_bytes, unload, upload,
  with_server,
}

with scenarios

// The wire would need an hour for this one piece, so a drive that takes an hour gets the rest.
fn keep_wire_busy() {
  expect museum(scan("ammonite", 1, june, ["x".repeat(3600)])) == "OK"
}

const ammonite = "ammonite 1 0 3600 wire planned"

// Ships both of the pieces of trex on the drive "van", whose courier takes an hour.
fn ship_trex() {
  keep_wire_busy()
  expect museum(scan("trex", 1, june, ["skull", "tail"])) == "OK"
  expect museum("DRIVE van 9 3600") == "OK"
  expect museum("PLAN 1") == "OK 2 1 0"
  expect museum("SHIP van") == "OK"
}

test "a shipped piece counts only once the desk has read it" {
  with_server(() => {
    ship_trex()
    expect unload("van", "trex 1 0", "skull") == "ERR stage"
    expect desk("ARRIVE van") == "OK"
    expect museum("STATUS trex") == "OK incomplete 1 2 2 {june}"

    expect unload("van", "trex 1 0", "skull") == "OK received"
    expect unload("van", "trex 1 0", "skull") == "OK duplicate"
    expect desk("READ van ammonite 1 0") == "ERR unknown"
    expect unload("van", "trex 1 1", "tail") == "OK complete"
    expect read_file("archive/trex@1/0001") == "tail"
  })
}

test "damaged and unreadable pieces go to the front of the wire's queue" {
  with_server(() => {
    ship_trex()
    expect desk("ARRIVE van") == "OK"
    expect unload("van", "trex 1 0", "skill") == "ERR corrupt"
    expect listed("NEXT 9") == ["trex 1 0 5 wire unreadable", ammonite]
    expect desk("UNREADABLE van trex 1 1") == "OK"
    expect listed("NEXT 9")
      == ["trex 1 0 5 wire unreadable", "trex 1 1 4 wire unreadable", ammonite]

    // Either route may still supply them, and a later UNREADABLE doesn't undo that.
    expect unload("van", "trex 1 0", "skull") == "OK received"
    expect upload("trex 1 1", "tail") == "OK complete"
    expect desk("UNREADABLE van trex 1 1") == "OK"
    expect listed("NEXT 9") == [ammonite]
  })
}

test "an older scan that arrives by courier doesn't replace the newer one" {
  with_server(() => {
    ship_trex()
    expect museum(scan("trex", 2, june, ["SKULL", "TAIL"])) == "OK"
    expect upload("trex 2 0", "SKULL") == "OK received"

    expect desk("ARRIVE van") == "OK"
    expect unload("van", "trex 1 0", "skull") == "ERR stale"
    expect unload("van", "trex 1 1", "tail") == "ERR stale"
    expect unload("van", "trex 2 1", "tail") == "ERR unknown"
    expect desk("UNREADABLE van trex 1 0") == "ERR stale"
    expect listed("ROUTES trex") == ["trex 2 0 5 received", "trex 2 1 4 wire rescanned"]
    expect read_file("archive/trex@2/0000") == "SKULL"
  })
}

test "a drive's stages come in order" {
  with_server(() => {
    ship_trex()
    expect museum("DRIVE spare 9 60") == "OK"
    expect museum("SHIP spare") == "ERR stage"
    expect desk("ARRIVE spare") == "ERR stage"
    expect desk("ARRIVE ghost") == "ERR unknown"
    expect museum("SHIP van") == "OK"
    expect desk("UNREADABLE van trex 1 0") == "ERR stage"
    for _ in 0..2 { expect desk("ARRIVE van") == "OK" }
    expect museum("SHIP van") == "ERR stage"
  })
}

test "the museum can't act for the desk, or the desk for the museum" {
  with_server(() => {
    ship_trex()
    expect museum(each("ARRIVE van", "READ van trex 1 0", "UNREADABLE van trex 1 0"))
      == "ERR denied"
    expect desk(each("DRIVE cart 9 9", "PLAN 1", "SHIP van")) == "ERR denied"
  })
}

test "a rescan that races with the desk always wins" {
  with_server(() => {
    ship_trex()
    expect desk("ARRIVE van") == "OK"
    expect unload("van", "trex 1 0", "skull") == "OK received"
    expect desk("READ van trex 1 1") == "SEND 4"
    (from_drive, rescan) = simulate(only: [], () => {
      tasks.all(
        () => send_bytes("desk", "tail"),
        () => museum(scan("trex", 2, june, ["SKULL", "TAIL"])),
      )
    })

    expect from_drive is "OK complete" | "ERR stale" and rescan == "OK"
    expect listed("ROUTES trex") == ["trex 2 0 5 wire rescanned", "trex 2 1 4 wire rescanned"]
  })
}

test "when the wire and the desk race with a scan's last piece, it's reported once" {
  with_server(() => {
    ship_trex()
    expect desk("ARRIVE van") == "OK"
    expect unload("van", "trex 1 0", "skull") == "OK received"
    expect desk("READ van trex 1 1") == "SEND 4" and museum("PUT trex 1 1") == "SEND 4"
    replies =
      simulate(only: [], () => tasks.map(["desk", "museum"], role => send_bytes(role, "tail")))
    expect replies.sorted() == ["OK complete", "OK duplicate"]
    expect heard("desk", "WATCH 0\n") == ["OK", "COMPLETE 1 trex 1 on-time"]
  })
}

test "whatever fails while the desk reads a scan's last piece, it's kept and reported once" {
  with_server(() => {
    ship_trex()
    expect desk("ARRIVE van") == "OK"
    expect unload("van", "trex 1 0", "skull") == "OK received"
    reply = simulate(() => unload("van", "trex 1 1", "tail"))

    wait(5s)  // The server may still be saving a piece whose connection was cut.
    power_loss()
    start([])
    reconnect()
    was_kept = listed("ROUTES trex")[1] == "trex 1 1 4 received"
    expect was_kept or reply != "OK complete"
    expect unload("van", "trex 1 1", "tail")
      == if was_kept { "OK duplicate" } else { "OK complete" }
    expect read_file("archive/trex@1/0001") == "tail"
    expect heard("desk", "WATCH 0\n") == ["OK", "COMPLETE 1 trex 1 on-time"]
  })
}

test "a drive that's closed in the middle of a READ stays closed, and the piece is still judged" {
  with_server(() => {
    ship_trex()
    expect desk("ARRIVE van") == "OK"
    expect desk("READ van trex 1 0") == "SEND 5"
    expect museum("CLOSE van") == "OK"
    (contents, reply, route) =
      each(("skull", "OK received", "received"), ("skill", "ERR corrupt", "wire unreadable"))
    expect send_bytes("desk", contents) == reply
    expect listed("DRIVES") == ["van closed 9 9"]

    expect desk("ARRIVE van") == "OK"
    expect listed("ROUTES trex") == ["trex 1 0 5 {route}", "trex 1 1 4 drive van"]
  })
}

test "the wire takes over from an overdue drive, and hands back what's left when it turns up" {
  with_server(() => {
    ship_trex()
    move_clock(59m)
    expect museum("SHIP van") == "OK"
    expect listed("NEXT 9") == [ammonite]

    move_clock(2m)
    expect listed("NEXT 9") == ["trex 1 0 5 wire overdue", "trex 1 1 4 wire overdue", ammonite]
    expect listed("DRIVES")[0].starts_with("van shipped 9 9 overdue 2027-03-01T10:00:0")
    expect upload("trex 1 0", "skull") == "OK received"

    expect desk("ARRIVE van") == "OK"
    expect listed("NEXT 9") == [ammonite]
    expect listed("LIST van 9") == ["trex 1 0 5 received", "trex 1 1 4 missing"]
    expect unload("van", "trex 1 1", "tail") == "OK complete"
  })
}

test "an overdue drive doesn't hold up what's due sooner" {
  with_server(() => {
    ship_trex()
    expect museum(scan("urgent", 1, april, ["egg"])) == "OK"
    move_clock(2h)
    expect listed("NEXT 2") == ["urgent 1 0 3 wire planned", "trex 1 0 5 wire overdue"]
  })
}

test "a drive that's never shipped goes overdue too" {
  with_server(() => {
    expect museum(scan("trex", 1, june, ["x".repeat(99)])) == "OK"
    expect museum("DRIVE van 99 60") == "OK"
    expect museum("PLAN 1") == "OK 1 0 0"
    move_clock(2m)
    expect listed("NEXT 9") == ["trex 1 0 99 wire overdue"]
    expect museum("SHIP van") == "OK"
    expect listed("NEXT 9") == []
  })
}

test "a delivered drive goes overdue a day after the desk last read from it" {
  with_server(() => {
    ship_trex()
    expect desk("ARRIVE van") == "OK"
    move_clock(23h)
    expect unload("van", "trex 1 0", "skull") == "OK received"
    move_clock(23h)
    expect listed("NEXT 9") == [ammonite]
    move_clock(2h)
    expect listed("NEXT 9") == ["trex 1 1 4 wire overdue", ammonite]
  })
}

test "closing a drive gives the wire whatever wasn't read from it" {
  with_server(() => {
    ship_trex()
    expect desk("ARRIVE van") == "OK"
    expect unload("van", "trex 1 0", "skull") == "OK received"
    expect desk("CLOSE van") == "OK"
    expect listed("NEXT 9") == ["trex 1 1 4 wire unread", ammonite]
    expect listed("DRIVES") == ["van closed 9 9"]
  })
}

test "a lost drive's pieces can go on another, and either copy will do if it's found" {
  with_server(() => {
    ship_trex()
    expect museum("CLOSE van") == "OK"
    expect museum("DRIVE jet 9 2") == "OK"
    expect museum("PLAN 1") == "OK 2 1 0"
    expect museum("SHIP jet") == "OK"
    expect desk("ARRIVE jet") == "OK"

    expect desk("ARRIVE van") == "OK"
    expect unload("van", "trex 1 0", "skull") == "OK received"
    expect unload("van", "trex 1 1", "tall") == "ERR corrupt"
    expect listed("ROUTES trex") == ["trex 1 0 5 received", "trex 1 1 4 drive jet"]
    expect unload("jet", "trex 1 1", "tail") == "OK complete"
  })
}

test "a lost piece doesn't go back to its drive, but may be read from it again or put on another" {
  with_server(() => {
    ship_trex()
    expect desk("ARRIVE van") == "OK"
    expect unload("van", "trex 1 0", "skull") == "OK received"
    remove_file("archive/trex@1/0000")
    expect unload("van", "trex 1 1", "tail") == "OK received"
    expect desk("CLOSE van") == "OK" and desk("ARRIVE van") == "OK"
    expect listed("NEXT 9") == ["trex 1 0 5 wire lost", ammonite]
    expect listed("LIST van 9") == ["trex 1 0 5 missing", "trex 1 1 4 received"]

    expect museum("DRIVE jet 9 2") == "OK"
    expect museum("PLAN 1") == "OK 1 1 0"
    expect listed("ROUTES trex") == ["trex 1 0 5 drive jet", "trex 1 1 4 received"]
    expect desk("ARRIVE jet") == "OK"
    expect unload(each("van", "jet"), "trex 1 0", "skull") == "OK complete"
  })
}

test "a drive that has left can't be offered again" {
  with_server(() => {
    bone = "x".repeat(100_000)
    expect museum(scan("dodo", 1, june, [bone, bone])) == "OK"
    for _ in 0..2 { expect museum("DRIVE van 200000 7200") == "OK" }
    expect museum("PLAN 1") == "OK 2 0 0"
    expect museum("DRIVE van 200000 7200") == "OK"

    for (role, news) in [("museum", "SHIP van"), ("desk", "ARRIVE van")] {
      expect send(role, news) == "OK"
      expect museum("DRIVE van 200000 7200") == "ERR stage"
    }

    expect unload("van", "dodo 1 0", bone) == "OK received"
    expect unload("van", "dodo 1 1", bone) == "OK complete"
    expect desk("CLOSE van") == "OK"
    expect museum("DRIVE van 200000 7200") == "ERR stage"
    expect museum("DRIVE van 5 5") == "ERR conflict"
    expect listed("DRIVES") == ["van closed 200000 200000"]
  })
}
