// Scenes about drives that arrive whole, damaged or out of date.
import tasks
import server/scenarios { read_file }
import ./clients { desk, june, listed, museum, scan, send_bytes, unload, upload, with_server }

with scenarios

// The wire would need an hour for this one piece, so a drive that takes an hour gets the rest.
fn keep_wire_busy() {
  expect museum(scan("ammonite", 1, june, ["x".repeat(3600)])) == "OK"
}

const ammonite = "ammonite 1 0 3600 wire planned"

// Ships both of the pieces of trex on the drive "van", whose courier takes an hour.
fn ship_trex() {
  keep_wire_busy()
  expect museum(scan("trex", 1, june, ["skull", "tail"])) == "OK"
  expect museum("DRIVE van 9 3600") == "OK"
  expect museum("PLAN 1") == "OK 2 1 0"
  expect museum("SHIP van") == "OK"
}

test "a shipped piece counts only once the desk has read it" {
  with_server(() => {
    ship_trex()
    expect unload("van", "trex 1 0", "skull") == "ERR stage"
    expect desk("ARRIVE van") == "OK"
    expect museum("STATUS trex") == "OK incomplete 1 2 2 {june}"

    expect unload("van", "trex 1 0", "skull") == "OK received"
    expect unload("van", "trex 1 0", "skull") == "OK duplicate"
    expect desk("READ van ammonite 1 0") == "ERR unknown"
    expect unload("van", "trex 1 1", "tail") == "OK complete"
    expect read_file("archive/trex@1/0001") == "tail"
  })
}

test "damaged and unreadable pieces go to the front of the wire's queue" {
  with_server(() => {
    ship_trex()
    expect desk("ARRIVE van") == "OK"
    expect unload("van", "trex 1 0", "skill") == "ERR corrupt"
    expect listed("NEXT 9") == ["trex 1 0 5 wire unreadable", ammonite]
    expect desk("UNREADABLE van trex 1 1") == "OK"
    expect listed("NEXT 9")
      == ["trex 1 0 5 wire unreadable", "trex 1 1 4 wire unreadable", ammonite]

    // Either route may still supply them, and a later report doesn't undo that.
    expect unload("van", "trex 1 0", "skull") == "OK received"
    expect upload("trex 1 1", "tail") == "OK complete"
    expect desk("UNREADABLE van trex 1 1") == "OK"
    expect listed("NEXT 9") == [ammonite]
  })
}

test "an older scan that arrives by courier doesn't replace the newer one" {
  with_server(() => {
    ship_trex()
    expect museum(scan("trex", 2, june, ["SKULL", "TAIL"])) == "OK"
    expect upload("trex 2 0", "SKULL") == "OK received"

    expect desk("ARRIVE van") == "OK"
    expect unload("van", "trex 1 0", "skull") == "ERR stale"
    expect unload("van", "trex 1 1", "tail") == "ERR stale"
    expect unload("van", "trex 2 1", "tail") == "ERR unknown"
    expect desk("UNREADABLE van trex 1 0") == "ERR stale"
    expect listed("ROUTES trex") == ["trex 2 0 5 received", "trex 2 1 4 wire rescanned"]
    expect read_file("archive/trex@2/0000") == "SKULL"
  })
}

test "a drive's stages come in order" {
  with_server(() => {
    ship_trex()
    expect museum("DRIVE spare 9 60") == "OK"
    expect museum("SHIP spare") == "ERR stage"
    expect desk("ARRIVE spare") == "ERR stage"
    expect desk("ARRIVE ghost") == "ERR unknown"
    expect museum("SHIP van") == "OK"
    expect desk("UNREADABLE van trex 1 0") == "ERR stage"
    for _ in 0..2 { expect desk("ARRIVE van") == "OK" }
    expect museum("SHIP van") == "ERR stage"
  })
}

test "the museum can't act for the desk, or the desk for the museum" {
  with_server(() => {
    ship_trex()
    expect museum(each("ARRIVE van", "READ van trex 1 0", "UNREADABLE van trex 1 0"))
      == "ERR denied"
    expect desk(each("DRIVE cart 9 9", "PLAN 1", "SHIP van")) == "ERR denied"
  })
}

test "a rescan that races with the desk always wins" {
  with_server(() => {
    ship_trex()
    expect desk("ARRIVE van") == "OK"
    expect unload("van", "trex 1 0", "skull") == "OK received"
    expect desk("READ van trex 1 1") == "SEND 4"
    (from_drive, rescan) = simulate(only: [], () => {
      tasks.all(
        () => send_bytes("desk", "tail"),
        () => museum(scan("trex", 2, june, ["SKULL", "TAIL"])),
      )
    })

    expect from_drive is "OK complete" | "ERR stale" and rescan == "OK"
    expect listed("ROUTES trex") == ["trex 2 0 5 wire rescanned", "trex 2 1 4 wire rescanned"]
  })
}
