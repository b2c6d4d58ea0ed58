// Scenes about uploading pieces, and about the check of a scan's files when its last one arrives.
import tasks
import server/scenarios {
  close, power_loss, read_file, remove_file, set_disk_fault, start, wait, write_file,
}
import ./clients {
  connect, due, june, listed, museum, offer, reconnect, reports, scan, send, send_bytes, upload,
  with_server,
}

with scenarios

test "a specimen is complete when its last piece has been checked and saved" {
  with_server(() => {
    long = "vertebra ".repeat(20_000)
    expect museum(scan("trex", 1, june, ["skull", long])) == "OK"
    expect upload("trex 1 1", long) == "OK received"
    expect museum("STATUS trex") == "OK incomplete 1 1 2 {june}"
    expect listed("NEXT 9") == ["trex 1 0 5 wire planned"]
    expect listed("ROUTES trex") == ["trex 1 0 5 wire planned", "trex 1 1 180000 received"]

    expect upload("trex 1 0", "skull") == "OK complete"
    expect museum("STATUS trex") == "OK complete 1 0 2 {june}"
    expect read_file("archive/trex@1/0000") == "skull"
    expect read_file("archive/trex@1/0001") == long
  })
}

test "a piece that isn't wanted isn't asked for" {
  with_server(() => {
    expect museum(scan("trex", 2, june, ["skull"])) == "OK"
    expect upload("trex 2 0", "skull") == "OK complete"
    expect museum("PUT trex 2 0") == "OK duplicate"
    expect museum("PUT trex 1 0") == "ERR stale"
    for piece in ["trex 2 1", "trex 3 0", "dodo 1 0"] {
      expect museum("PUT {piece}") == "ERR unknown"
    }

    // Announcing the scan again doesn't forget what has arrived.
    expect museum(scan("trex", 2, june, ["skull"])) == "OK"
    expect museum("STATUS trex") == "OK complete 2 0 1 {june}"
  })
}

test "a piece that's corrupt or cut off is neither counted nor kept" {
  with_server(() => {
    expect museum(scan("trex", 1, june, ["skull"])) == "OK"
    expect upload("trex 1 0", "skill") == "ERR corrupt"

    connect("quitter")
    expect send("quitter", "PUT trex 1 0") == "SEND 5"
    expect send_bytes("quitter", "sku") == ""
    close("quitter")
    wait(1s)

    expect listed("NEXT 9") == ["trex 1 0 5 wire planned"]
    expect read_file("archive/trex@1/0000") is none
    expect upload("trex 1 0", "skull") == "OK complete"
  })
}

test "one wrong byte is caught, on either side of a chunk's end" {
  with_server(() => {
    size = each(65_536, 65_537, 131_073)
    good = "x".repeat(size)
    expect museum(scan("trex", 1, june, [good])) == "OK"
    for at in [0, 65_535, min(65_536, size - 1), size - 1] {
      expect upload("trex 1 0", "{good[..at]}y{good[at + 1..]}") == "ERR corrupt"
    }

    expect read_file("archive/trex@1/0000") is none
    expect upload("trex 1 0", good) == "OK complete"
    expect read_file("archive/trex@1/0000") == good
  })
}

test "a piece that can't be saved isn't counted" {
  with_server(() => {
    expect museum(scan("trex", 1, june, ["skull"])) == "OK"
    set_disk_fault(each(:full, :error))
    expect upload("trex 1 0", "skull").lines().last() == "ERR down"

    set_disk_fault(:ok)
    reconnect()
    expect listed("NEXT 9") == ["trex 1 0 5 wire planned"]
    expect upload("trex 1 0", "skull") == "OK complete"
    power_loss()
    expect read_file("archive/trex@1/0000") == "skull"
  })
}

test "a corrupt copy that finishes last doesn't replace the good one" {
  with_server(() => {
    expect museum(scan("trex", 1, june, ["skull"])) == "OK"
    connect("slow")
    expect send("slow", "PUT trex 1 0") == "SEND 5"
    expect upload("trex 1 0", "skull") == "OK complete"
    expect send_bytes("slow", "skill") == "ERR corrupt"
    expect read_file("archive/trex@1/0000") == "skull"
  })
}

test "a piece whose specimen is rescanned while it's on its way doesn't count" {
  with_server(() => {
    expect museum(scan("trex", 1, june, ["old"])) == "OK"
    connect("slow")
    expect send("slow", "PUT trex 1 0") == "SEND 3"
    expect museum(scan("trex", 2, june, ["new", "tail"])) == "OK"
    expect upload("trex 2 0", "new") == "OK received"

    expect send_bytes("slow", "old") == "ERR stale"
    expect museum("STATUS trex") == "OK incomplete 2 1 2 {june}"
    expect read_file("archive/trex@2/0000") == "new"
  })
}

test "when clients send the same pieces at once, each is counted once" {
  with_server(() => {
    contents = ["skull", "tail"]
    expect museum(scan("trex", 1, june, contents)) == "OK"
    for i in 0..4 { connect("client-{i}") }
    replies = simulate(only: [], () => {
      tasks.map_index(4, i => offer("client-{i}", "PUT trex 1 {i % 2}", contents[i % 2]))
    })

    expect replies.sorted() == ["OK complete", "OK duplicate", "OK duplicate", "OK received"]
  })
}

test "whatever fails, a confirmed piece is kept, and one that's counted is in the archive" {
  with_server(() => {
    expect museum(scan("trex", 1, june, ["skull"])) == "OK"
    reply = simulate(() => upload("trex 1 0", "skull"))

    wait(5s)  // The server may still be saving a piece whose connection was cut.
    reconnect()
    if museum("STATUS trex") == "OK complete 1 0 1 {june}" {
      expect read_file("archive/trex@1/0000") == "skull"
    } else {
      expect reply != "OK complete"
      expect upload("trex 1 0", "skull") == "OK complete"
    }

    expect museum(scan("dodo", 1, june, ["beak"])) == "OK"
    power_loss()
    start([])
    reconnect()
    expect museum("STATUS trex") == "OK complete 1 0 1 {june}"
    expect read_file("archive/trex@1/0000") == "skull"
  })
}

test "a scan isn't complete while a file is gone or cut short, and then its files may be moved" {
  with_server(() => {
    expect museum(scan("trex", 1, due, ["skull", "spine", "tail"])) == "OK"
    expect upload("trex 1 0", "skull") == "OK received"
    expect upload("trex 1 1", "spine") == "OK received"
    remove_file("archive/trex@1/0000")
    expect upload("trex 1 2", "tail") == "OK received"
    expect museum("STATUS trex") == "OK incomplete 1 1 3 {due}"
    expect listed("NEXT 10") == ["trex 1 0 5 wire lost"]
    expect reports() == []

    start([])
    reconnect()
    expect listed("NEXT 10") == ["trex 1 0 5 wire lost"]
    write_file("archive/trex@1/0001", "sp")
    expect upload("trex 1 0", "skull") == "OK received"
    expect listed("NEXT 10") == ["trex 1 1 5 wire lost"]
    expect upload("trex 1 1", "spine") == "OK complete"
    expect reports() == ["COMPLETE 1 trex 1 on-time"]
    for index, contents in ["skull", "spine", "tail"] {
      expect read_file("archive/trex@1/000{index}") == contents
      remove_file("archive/trex@1/000{index}")
    }

    expect museum("STATUS trex") == "OK complete 1 0 3 {due}"
    expect museum("PUT trex 1 0") == "OK duplicate"
    expect listed("NEXT 10") == []
  })
}

test "a file of any other size is lost, and so is a folder in its place, but not one of wrong bytes" {
  with_server(() => {
    expect museum(scan("trex", 1, june, List.filled(7, "bone"))) == "OK"
    for index in 0..6 { expect upload("trex 1 {index}", "bone") == "OK received" }
    for index, contents in ["", "bon", "bones", "BONE"] {
      write_file("archive/trex@1/000{index}", contents)
    }

    remove_file("archive/trex@1/0004")
    write_file("archive/trex@1/0004/bone", "bone")
    expect listed("NEXT 9") == ["trex 1 6 4 wire planned"]
    expect upload("trex 1 6", "bone") == "OK received"
    expect listed("NEXT 9") == [0, 1, 2, 4].map(index => "trex 1 {index} 4 wire lost")
  })
}

test "when a scan's last pieces arrive together, its files are still checked" {
  with_server(() => {
    expect museum(scan("trex", 1, june, List.filled(4, "bone"))) == "OK"
    for index in 0..2 { expect upload("trex 1 {index}", "bone") == "OK received" }
    for index in 0..2 { remove_file("archive/trex@1/000{index}") }
    for i in 0..4 { connect("client-{i}") }
    first = simulate(only: [], () => {
      tasks.map_index(4, i => offer("client-{i}", "PUT trex 1 {2 + i % 2}", "bone"))
    })

    expect first.sorted() == ["OK duplicate", "OK duplicate", "OK received", "OK received"]
    expect listed("NEXT 9") == ["trex 1 0 4 wire lost", "trex 1 1 4 wire lost"]
    expect reports() == []

    second = simulate(only: [], () => {
      tasks.map_index(4, i => offer("client-{i}", "PUT trex 1 {i % 2}", "bone"))
    })

    expect second.sorted() == ["OK complete", "OK duplicate", "OK duplicate", "OK received"]
    expect reports() == ["COMPLETE 1 trex 1 on-time"]
  })
}

test "whatever fails while the last piece is sent, just the piece that's gone ends up lost" {
  with_server(() => {
    expect museum(scan("trex", 1, june, List.filled(3, "bone"))) == "OK"
    for index in 0..2 { expect upload("trex 1 {index}", "bone") == "OK received" }
    remove_file("archive/trex@1/0001")
    reply = simulate(() => upload("trex 1 2", "bone"))

    wait(5s)  // The server may still be saving a piece whose connection was cut.
    reconnect()
    if reply != "OK received" {
      expect upload("trex 1 2", "bone") is "OK received" | "OK duplicate"
    }

    expect listed("NEXT 9") == ["trex 1 1 4 wire lost"]
    expect reports() == []
  })
}
