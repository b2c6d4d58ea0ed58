// Scenes about scans and the wire, with no drives.
import server/scenarios { power_loss, start }
import ./clients { april, june, listed, museum, reconnect, scan, with_server }

with scenarios

test "the wire takes the earliest due date first" {
  with_server(() => {
    expect listed("NEXT 5") == []
    expect museum(scan("ammonite", 1, june, ["shell"])) == "OK"
    expect museum(scan("trex", 1, april, ["skull", "tail"])) == "OK"
    expect listed("NEXT 5")
      == ["trex 1 0 5 wire planned", "trex 1 1 4 wire planned", "ammonite 1 0 5 wire planned"]
    expect listed("NEXT 1") == ["trex 1 0 5 wire planned"]
    expect listed("ROUTES ammonite") == ["ammonite 1 0 5 wire planned"]
    expect museum("ROUTES dodo") == "ERR unknown"
  })
}

test "a rescan replaces the older scan's pieces, and goes ahead of others that are due with it" {
  with_server(() => {
    expect museum(scan("urgent", 1, april, ["egg"])) == "OK"
    expect museum(scan("ammonite", 1, june, ["shell"])) == "OK"
    expect museum(scan("trex", 1, june, ["skull", "tail"])) == "OK"
    expect museum(scan("trex", 5, june, ["skeleton"])) == "OK"
    expect listed("NEXT 9")
      == ["urgent 1 0 3 wire planned", "trex 5 0 8 wire rescanned", "ammonite 1 0 5 wire planned"]
  })
}

test "a scan's number can't be used again for different contents or another due date" {
  with_server(() => {
    expect museum(scan("trex", 1, june, ["skull"])) == "OK"
    expect museum(scan("trex", 1, june, ["skill"])) == "ERR conflict"
    expect museum(scan("trex", 1, april, ["skull"])) == "ERR conflict"
    expect museum(scan("trex", 1, june, ["skull"])) == "OK"
    expect listed("NEXT 9") == ["trex 1 0 5 wire planned"]
  })
}

test "due dates at the ends of the calendar, and a moment apart, are kept in order" {
  with_server(() => {
    dues = [
      "0000-01-01T00:00:00.000Z",
      "1969-12-31T23:59:59Z",
      "2027-06-01T00:00:00.001001Z",
      "2027-06-01T00:00:00.002000001Z",
      "9999-12-31T23:59:59.999Z",
    ]

    for _ in 0..2 {
      for at, due in dues { expect museum(scan("s{9 - at}", 1, due, ["bone"])) == "OK" }
      expect listed("NEXT 9").map(line => "{line[..2]}") == ["s9", "s8", "s7", "s6", "s5"]
      expect museum("PLAN 1") == "OK 0 5 2"
      expect museum("STATUS s9") == "OK incomplete 1 1 1 {dues[0]}"
      expect museum("STATUS s5") == "OK incomplete 1 1 1 {dues[4]}"
      power_loss()
      start([])
      reconnect()
    }
  })
}
