// Scenes about keeping the unchanged pieces of a rescan.
import tasks
import server/scenarios {
  checkpoint, kill, power_loss, read_file, remove_file, send_sigterm, set_disk_fault, start, wait,
  write_bytes, write_file,
}
import ./clients {
  connect, desk, due, files_in, listed, museum, offer, reconnect, remove_tree, reports, scan, send,
  send_bytes, unload, upload, upload_trex, with_server,
}

with scenarios

fn rescan_trex(number: Int) -> Text { scan("trex", number, due, ["skull", "ribs", "tail"]) }

// Each step goes on from the records and the files that the one before it left.
test "a rescan keeps just the received pieces that the scan before it has unchanged" {
  with_server(() => {
    keep_all_but_one()
    outlive_the_older_folder()
    keep_every_piece()
    compare_only_the_same_index_of_the_last_scan()
    leave_missing_pieces_missing()
    shrink_to_a_kept_piece()
  })
}

const routes_of_scan_2: List<Text> = [
  "trex 2 0 5 received",
  "trex 2 1 4 wire rescanned",
  "trex 2 2 4 received",
]

fn keep_all_but_one() {
  upload_trex()
  expect museum(rescan_trex(2)) == "OK"
  expect museum("STATUS trex") == "OK incomplete 2 1 3 {due}"
  expect listed("FORECAST 1 10") == ["trex 2 on-time {due} 4 4 wire"]
  expect museum("PUT trex 2 0") == "OK duplicate"
  expect museum("PUT trex 1 0") == "ERR stale"
  expect listed("ROUTES trex") == routes_of_scan_2
}

fn outlive_the_older_folder() {
  power_loss()
  start([])
  reconnect()
  expect listed("ROUTES trex") == routes_of_scan_2
  expect files_in("trex@1") == ["skull", "spine", "tail"]

  for index in 0..3 { remove_file("archive/trex@1/000{index}") }
  expect upload("trex 2 1", "ribs") == "OK complete"
  expect files_in("trex@2") == ["skull", "ribs", "tail"]
}

fn keep_every_piece() {
  past = "2020-01-01T00:00:00.000Z"
  request = scan("trex", 5, past, ["skull", "ribs", "tail"])
  expect museum(request) == "OK"
  expect museum("STATUS trex") == "OK complete 5 0 3 {past}"
  expect files_in("trex@5") == ["skull", "ribs", "tail"]
  expect museum(request) == "OK"
  expect reports()
    == ["COMPLETE 1 trex 1 on-time", "COMPLETE 2 trex 2 on-time", "COMPLETE 3 trex 5 late"]
}

fn compare_only_the_same_index_of_the_last_scan() {
  expect museum(scan("trex", 6, due, ["skull", "tail", "ribs", "claw"])) == "OK"
  expect museum("STATUS trex") == "OK incomplete 6 3 4 {due}"
  expect museum(rescan_trex(7)) == "OK"
  expect museum("STATUS trex") == "OK incomplete 7 2 3 {due}"
  expect listed("NEXT 10") == ["trex 7 1 4 wire rescanned", "trex 7 2 4 wire rescanned"]
}

fn leave_missing_pieces_missing() {
  (a, b, c) = ("a".repeat(100), "b".repeat(100), "c".repeat(100))
  expect museum(scan("moa", 1, due, [a, b, c])) == "OK"
  expect museum("DRIVE van 300 60") == "OK"
  expect museum("PLAN 1") == "OK 3 2 0"
  expect museum("SHIP van") == "OK" and desk("ARRIVE van") == "OK"
  expect unload("van", "moa 1 0", a) == "OK received"

  expect museum(scan("moa", 2, due, [a, b, c])) == "OK"
  expect desk("READ van moa 1 1") == "ERR stale"
  expect listed("LIST van 10") == ["moa 1 0 100 stale", "moa 1 1 100 stale", "moa 1 2 100 stale"]
  expect listed("ROUTES moa")
    == ["moa 2 0 100 received", "moa 2 1 100 wire rescanned", "moa 2 2 100 wire rescanned"]
}

fn shrink_to_a_kept_piece() {
  a = "a".repeat(100)
  expect museum(scan("moa", 3, due, [a])) == "OK"
  expect museum("STATUS moa") == "OK complete 3 0 1 {due}"
  expect files_in("moa@3") == [a] and read_file("archive/moa@3/0000") == a
  expect reports()[3..] == ["COMPLETE 4 moa 3 on-time"]
}

test "a piece whose older file is gone or damaged goes on the wire, and the others are kept" {
  with_server(() => {
    upload_trex()
    damaged: Text? = each(none, "skul", "skill", "skulls")
    path = "archive/trex@1/0000"
    if damaged is some(bytes) { write_file(path, bytes) } else { remove_file(path) }

    again = scan("trex", 2, due, ["skull", "spine", "tail"])
    expect museum(again) == "OK"
    expect listed("NEXT 9") == ["trex 2 0 5 wire rescanned"]
    expect files_in("trex@2") == ["spine", "tail"] and read_file(path) == damaged

    // It's too late to put the file back.
    write_file(path, "skull")
    expect museum(again) == "OK"
    expect upload("trex 2 0", "skull") == "OK complete"
  })
}

test "a changed piece isn't kept, even if the older file has come to match it" {
  with_server(() => {
    upload_trex()
    write_file("archive/trex@1/0001", "ribs")
    expect museum(rescan_trex(2)) == "OK"
    expect listed("ROUTES trex") == routes_of_scan_2
  })
}

test "a piece with the same hash and another size isn't kept" {
  with_server(() => {
    upload_trex()
    size = each(4, 6)
    expect museum(scan("trex", 2, due, ["skull"]).replace("\n5 ", "\n{size} ")) == "OK"
    expect listed("ROUTES trex") == ["trex 2 0 {size} wire rescanned"]
  })
}

test "a piece that was never received isn't kept, even if someone put its file there" {
  with_server(() => {
    expect museum(scan("trex", 1, due, ["skull"])) == "OK"
    write_file("archive/trex@1/0000", "skull")
    expect museum(scan("trex", 2, due, ["skull"])) == "OK"
    expect listed("ROUTES trex") == ["trex 2 0 5 wire rescanned"]
  })
}

test "a kept piece whose own file goes is lost like any other" {
  with_server(() => {
    upload_trex()
    expect museum(rescan_trex(2)) == "OK"
    remove_file("archive/trex@2/0000")
    expect upload("trex 2 1", "ribs") == "OK received"
    expect listed("NEXT 9") == ["trex 2 0 5 wire lost"]
  })
}

const bones: List<Text> = ["skull", "spine", "tail"]

fn same_trex(number: Int) -> Text { scan("trex", number, due, bones.map(bone => bone[..])) }

test "a piece of the older scan that races with a rescan is kept just if it was confirmed" {
  with_server(() => {
    expect museum(scan("trex", 1, due, ["skull"])) == "OK"
    connect("slow")
    expect send("slow", "PUT trex 1 0") == "SEND 5"
    (sent, rescan) = simulate(only: [], () => {
      tasks.all(() => send_bytes("slow", "skull"), () => museum(scan("trex", 2, due, ["skull"])))
    })

    expect rescan == "OK"
    expect (sent, museum("ROUTES trex")) == ("OK complete", "OK 1\ntrex 2 0 5 received")
      or (sent, museum("ROUTES trex")) == ("ERR stale", "OK 1\ntrex 2 0 5 wire rescanned")
  })
}

test "when uploads race with a rescan that keeps the same pieces, it's reported once" {
  with_server(() => {
    upload_trex()
    for i in 0..3 { connect("client-{i}") }
    (rescan, uploads) = simulate(
      only: [],
      () => tasks.all(
        () => museum(same_trex(2)),
        () => tasks.map_index(3, i => offer("client-{i}", "PUT trex 2 {i}", bones[i])),
      ),
    )

    expect rescan == "OK" and uploads.count(reply => reply == "OK complete") <= 1
    expect reports() == ["COMPLETE 1 trex 1 on-time", "COMPLETE 2 trex 2 on-time"]
    expect files_in("trex@1") == bones and files_in("trex@2") == bones
  })
}

const long_count = 40

fn long_scan(number: Int) -> Text { scan("moa", number, due, List.filled(long_count, "bone")) }

// Leaves "museum" waiting for the reply to a rescan that keeps every piece, and has kept a few.
fn begin_long_rescan() {
  expect museum(long_scan(1)) == "OK"
  for index in 0..long_count { expect upload("moa 1 {index}", "bone").starts_with("OK") }
  connect("other")
  set_disk_fault(:slow(20ms))

  // The reply to an earlier request isn't held back.
  expect museum("NEXT 1\n{long_scan(2)}") == "OK 0"
  expect write_bytes("museum", "", 400ms).bytes().is_empty()
  expect 0 < kept_so_far() < long_count
}

fn kept_so_far() -> Int { send("other", "ROUTES moa").count(" received") }

test "other clients are served during a rescan, and a piece that's packed meanwhile is still kept" {
  with_server(() => {
    begin_long_rescan()
    expect send("other", scan("dodo", 1, due, ["beak"])) == "OK"
    expect offer("other", "PUT moa 2 {long_count - 2}", "bone") == "OK received"
    expect send("other", "DRIVE van 999 1") == "OK" and send("other", "PLAN 1").starts_with("OK")
    expect send("other", "ROUTES moa").ends_with(" drive van")

    expect send_bytes("museum", "") == "OK"
    expect museum("STATUS moa") == "OK complete 2 0 {long_count} {due}"
  })
}

test "a repeat, or a newer scan, waits for a rescan that's under way" {
  with_server(() => {
    begin_long_rescan()
    number = each(2, 3)
    expect send("other", long_scan(number)) == "OK"
    expect send("other", "STATUS moa") == "OK complete {number} 0 {long_count} {due}"
    expect send_bytes("museum", "") == "OK"
    expect reports() == List.filled_by(number, n => "COMPLETE {n + 1} moa {n + 1} on-time")
  })
}

test "a shutdown doesn't wait for a rescan, and what it had kept stays" {
  with_server(() => {
    begin_long_rescan()
    set_disk_fault(:slow(200ms))
    (kept, since) = (kept_so_far(), checkpoint())
    send_sigterm()
    expect since.exit_codes() == [0]

    set_disk_fault(:ok)
    start([])
    reconnect()
    expect kept <= long_count - listed("NEXT 99").size < long_count
  })
}

test "a rescan that can't save a copy says so, and leaves the piece on the wire" {
  with_server(() => {
    upload_trex()
    write_file("archive/trex@2/0001/in-the-way", "")
    expect museum(same_trex(2)) == "ERR down"

    reconnect()
    expect museum(same_trex(2)) == "ERR down"
    reconnect()
    expect listed("NEXT 9") == ["trex 2 1 5 wire rescanned", "trex 2 2 4 wire rescanned"]
  })
}

// Leaves a rescan of trex unfinished, with just `skull` kept.
fn cut_short(request: Str) {
  upload_trex()
  write_file("archive/trex@2/0002/in-the-way", "")
  expect museum(request) == "ERR down"
  remove_tree("archive/trex@2/0002")
  reconnect()
  expect files_in("trex@2") == ["skull"]
}

test "a repeat copies a kept piece again if its file has gone, as when a full disk was cleared" {
  with_server(() => {
    cut_short(rescan_trex(2))
    remove_tree("archive/trex@2")
    expect museum(rescan_trex(2)) == "OK"
    remove_tree("archive/trex@1")
    expect upload("trex 2 1", "ribs") == "OK complete"
    expect files_in("trex@2") == ["skull", "ribs", "tail"]
  })
}

test "a repeat doesn't bring back a scan that uploads completed, and that was then moved away" {
  with_server(() => {
    cut_short(rescan_trex(2))
    expect upload("trex 2 1", "ribs") == "OK received"
      and upload("trex 2 2", "tail") == "OK complete"
    remove_tree("archive/trex@2")
    expect museum(rescan_trex(2)) == "OK"
    expect files_in("trex@2") == []
  })
}

test "a newer scan keeps only what an unfinished rescan had kept, and ends that rescan" {
  with_server(() => {
    cut_short(rescan_trex(2))
    first = each("skull", "beak")
    for _ in 0..2 {
      expect museum(scan("trex", 3, due, [first, "ribs", "tail"])) == "OK"
    }

    expect museum(rescan_trex(2)) == "ERR stale"
    expect files_in("trex@3") == if first == "skull" { ["skull"] } else { [] }
  })
}

test "a repeat finishes a rescan that got ERR down, with the same checks, and then changes nothing" {
  with_server(() => {
    older = ["skull", "spine", "tail", "claw"]
    expect museum(scan("trex", 1, due, older)) == "OK"
    for index, bone in older { expect upload("trex 1 {index}", bone).starts_with("OK") }
    write_file("archive/trex@2", "")
    request = scan("trex", 2, due, ["skull", "ribs", "tail", "claw"])
    expect museum(request) == "ERR down"

    remove_file("archive/trex@2")
    write_file("archive/trex@1/0003", "clam")
    start([])
    reconnect()
    routes = routes_of_scan_2 + ["trex 2 3 4 wire rescanned"]
    expect museum(request) == "OK"
    expect listed("ROUTES trex") == routes

    write_file("archive/trex@1/0003", "claw")
    expect museum(request) == "OK"
    expect listed("ROUTES trex") == routes
  })
}

test "only a true repeat finishes a rescan, and it keeps pieces that were packed meanwhile" {
  with_server(() => {
    upload_trex()
    write_file("archive/trex@2", "")
    expect museum(same_trex(2)) == "ERR down"

    remove_file("archive/trex@2")
    reconnect()
    expect museum(same_trex(2).replace(due, "2098-01-01T00:00:00Z")) == "ERR conflict"
    expect museum("STATUS trex") == "OK incomplete 2 3 3 {due}"
    expect museum("DRIVE van 100 1") == "OK" and museum("PLAN 1") == "OK 3 0 0"

    expect museum(same_trex(2)) == "OK"
    expect museum("STATUS trex") == "OK complete 2 0 3 {due}"
    expect listed("LIST van 10")
      == ["trex 2 0 5 received", "trex 2 1 5 received", "trex 2 2 4 received"]
  })
}

test "a repeat finishes a rescan that a crash, a power failure or a shutdown cut short" {
  with_server(() => {
    begin_long_rescan()
    match each("crash", "power failure", "shutdown") {
      "crash" => kill()
      "power failure" => power_loss()
      else => {
        set_disk_fault(:slow(200ms))  // or it would finish while the server was stopping
        send_sigterm()
      }
    }

    set_disk_fault(:ok)
    start([])
    reconnect()
    expect 0 < listed("NEXT 99").size < long_count
    expect museum(long_scan(2)) == "OK"
    expect museum("STATUS moa") == "OK complete 2 0 {long_count} {due}"
    expect files_in("moa@2") == List.filled(long_count, "bone")
    expect reports() == ["COMPLETE 1 moa 1 on-time", "COMPLETE 2 moa 2 on-time"]
  })
}

test "whatever fails during a rescan, each kept piece has its file, and the older files are whole" {
  with_server(() => {
    upload_trex()
    since = checkpoint()
    reply = simulate(() => museum(same_trex(2)))

    wait(5s)  // The server may still be saving a rescan whose connection was cut.
    power_loss()
    start([])
    reconnect()

    // Once it's answered, a piece is only missing if the disk failed to read its older file.
    unread = since.log_lines().count(line => line.contains("can't read an older scan's file"))
    if reply == "OK" { expect listed("NEXT 9").size == unread }

    // However far it got, an OK is leave to delete the older folder.
    expect museum(same_trex(2)) == "OK"
    expect files_in("trex@1") == bones
    remove_tree("archive/trex@1")
    expect listed("NEXT 9").size <= unread

    for index, line in listed("ROUTES trex") {
      if line.ends_with(" received") { continue }
      expect line.ends_with(" wire rescanned")
      expect upload("trex 2 {index}", bones[index]) is "OK received" | "OK complete"
    }

    expect files_in("trex@2") == bones
    expect reports() == ["COMPLETE 1 trex 1 on-time", "COMPLETE 2 trex 2 on-time"]
  })
}
