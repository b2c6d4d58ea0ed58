// Scenes about dividing the collection. With PLAN 1, the wire carries a byte each second.
import tasks
import server/scenarios { set_disk_fault, wait }
import ./clients {
  april, connect, desk, from_now, june, listed, museum, reconnect, scan, send, upload, upload_trex,
  with_server,
}

with scenarios

fn announce_collection() {
  expect museum(scan("ammonite", 1, june, ["shell", "coil"])) == "OK"
  expect museum(scan("trex", 1, april, ["skull", "spine", "tail"])) == "OK"
}

test "the wire takes what's most urgent, a drive takes what's next, and the wire takes the rest" {
  with_server(() => {
    announce_collection()
    expect museum("DRIVE van 14 5") == "OK"
    expect museum("DRIVE barge 999 3600") == "OK"
    expect museum("LIST van 9") == "ERR stage"
    expect museum("PLAN 1") == "OK 3 2 0"

    expect listed("NEXT 9") == ["trex 1 0 5 wire planned", "ammonite 1 1 4 wire planned"]
    expect listed("ROUTES trex")
      == ["trex 1 0 5 wire planned", "trex 1 1 5 drive van", "trex 1 2 4 drive van"]
    expect listed("DRIVES") is [barge, van]
      and barge == "barge spare 0 999"
      and van.starts_with("van packed 14 14 expected 2027-03-01T09:00:0")
    expect listed("LIST van 2") == ["ammonite 1 0 5 missing", "trex 1 1 5 missing"]
    expect listed("LIST van 2 trex 1 1") == ["trex 1 2 4 missing"]
  })
}

test "a packed drive's list never changes, though it shows what's no longer needed" {
  with_server(() => {
    announce_collection()
    expect museum("DRIVE van 999 1") == "OK"
    expect museum("PLAN 1") == "OK 5 0 0"
    expect museum(scan("trex", 2, april, ["skeleton"])) == "OK"
    expect upload("ammonite 1 1", "coil") == "OK received"

    expect museum("DRIVE van 999 1") == "OK"
    expect museum("DRIVE van 9999 1") == "ERR conflict"
    expect museum("PLAN 1") == "OK 0 1 0"
    expect listed("LIST van 9") == [
      "ammonite 1 0 5 missing",
      "ammonite 1 1 4 received",
      "trex 1 0 5 stale",
      "trex 1 1 5 stale",
      "trex 1 2 4 stale",
    ]
  })
}

test "a packing list can go on from a piece that isn't on it, or doesn't exist" {
  with_server(() => {
    upload_trex(0)
    expect museum("DRIVE van 100 1") == "OK" and museum("PLAN 1") == "OK 3 0 0"
    expect museum("LIST van 10 trex 2 0") == "OK 0"
    expect listed("LIST van 10 moa 7 7")
      == ["trex 1 0 5 missing", "trex 1 1 5 missing", "trex 1 2 4 missing"]
  })
}

test "a plan counts the pieces that it expects to be late" {
  with_server(() => {
    expect museum("PLAN 1") == "OK 0 0 0"
    minute = "x".repeat(60)
    expect museum(scan("trex", 1, "2027-03-01T09:01:30Z", [minute, minute, minute])) == "OK"
    expect museum(scan("patient", 1, "9999-12-31T23:59:59Z", [minute])) == "OK"
    expect museum("PLAN 1") == "OK 0 4 2"
    expect museum("DRIVE van 60 70") == "OK"
    expect museum("PLAN 1") == "OK 1 3 1"
  })
}

test "when two clients plan at once, the drive is filled once" {
  with_server(() => {
    announce_collection()
    expect museum("DRIVE van 14 5") == "OK"
    for i in 0..2 { connect("client-{i}") }
    replies = simulate(only: [], () => tasks.map_index(2, i => send("client-{i}", "PLAN 1")))
    expect replies.sorted() == ["OK 0 2 0", "OK 3 2 0"]
  })
}

test "a plan of several batches isn't cut into by another plan" {
  set_time_limit(120s)
  with_server(() => {
    expect museum(scan("trex", 1, june, List.filled(2_001, "bone"))) == "OK"
    expect museum("DRIVE van 9999 1") == "OK"
    for i in 0..2 { connect("client-{i}") }
    replies = tasks.map_index(2, i => send("client-{i}", "PLAN 1"))
    expect replies.sorted() == ["OK 0 0 0", "OK 2001 0 0"]
    expect listed("DRIVES")[0].starts_with("van packed 8004 9999")
  })
}

test "whatever fails during a plan, asking again finishes it" {
  with_server(() => {
    announce_collection()
    expect museum("DRIVE van 14 5") == "OK"
    reply = simulate(() => museum("PLAN 1"))

    wait(5s)
    reconnect()
    if not reply.starts_with("OK") { expect museum("PLAN 1").starts_with("OK") }
    expect listed("LIST van 9")
      == ["ammonite 1 0 5 missing", "trex 1 1 5 missing", "trex 1 2 4 missing"]
  })
}

test "pieces on a slow drive are counted as late by every plan, until the drive is delivered" {
  with_server(() => {
    bone = "x".repeat(100_000)
    expect museum(scan("dodo", 1, from_now(1h), [bone, bone])) == "OK"
    expect museum("DRIVE van 200000 7200") == "OK"
    expect museum("PLAN 1") == "OK 2 0 2"
    expect museum("PLAN 1") == "OK 0 0 2"
    expect museum("SHIP van") == "OK"
    expect museum("PLAN 1") == "OK 0 0 2"
    expect desk("ARRIVE van") == "OK"
    expect museum("PLAN 1") == "OK 0 0 0"
  })
}

test "a piece whose drive is shipped too late is counted as late, and keeps its route" {
  with_server(() => {
    expect museum(scan("moa", 1, from_now(8s), ["x".repeat(1000)])) == "OK"
    expect museum("DRIVE bike 1000 5") == "OK"
    expect museum("PLAN 1") == "OK 1 0 0"
    expect museum("PLAN 1") == "OK 0 0 0"
    wait(4s)
    expect museum("PLAN 1") == "OK 0 0 1"
    expect museum("SHIP bike") == "OK"
    expect museum("PLAN 1") == "OK 0 0 1"
    expect listed("ROUTES moa") == ["moa 1 0 1000 drive bike"]
  })
}

test "a plan counts a late piece that's announced between its batches" {
  set_time_limit(120s)
  with_server(() => {
    expect museum(scan("trex", 1, june, List.filled(2_001, "bone"))) == "OK"
    expect museum("DRIVE van 4 1") == "OK"
    connect("scanner")
    set_disk_fault(:slow(1s))
    (plan, _) = tasks.all(
      () => museum("PLAN 1"),
      () => {
        _ = tasks.sleep(500ms)
        expect send("scanner", scan("dodo", 1, "2000-01-01T00:00:00Z", ["beak"])) == "OK"
      },
    )

    expect plan == "OK 1 2000 1"
  })
}
