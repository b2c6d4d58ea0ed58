// Scenes about watching for complete specimens.
import server/scenarios { day, kill, move_clock, start, wait }
import ./clients {
  april, connect, heard, june, museum, reconnect, scan, send, send_bytes, upload, with_server,
}

with scenarios

test "a watcher hears of each scan once, when its last piece arrives" {
  with_server(() => {
    expect museum(scan("trex", 1, june, ["skull", "tail"])) == "OK"
    expect upload("trex 1 0", "skull") == "OK received"
    connect("watcher")
    expect heard("watcher", "WATCH 0\n") == ["OK"]

    expect upload("trex 1 1", "tail") == "OK complete"
    expect heard("watcher") == ["COMPLETE 1 trex 1 on-time"]
    expect upload("trex 1 1", "tail") == "OK duplicate"

    // A rescan makes the specimen incomplete again.
    expect museum(scan("trex", 2, april, ["skeleton"])) == "OK"
    expect museum("STATUS trex") == "OK incomplete 2 1 1 {april}"
    move_clock(day * 40)
    expect upload("trex 2 0", "skeleton") == "OK complete"
    expect heard("watcher") == ["COMPLETE 2 trex 2 late"]
  })
}

test "a watcher can carry on from the last report that it heard, and wait as long as it takes" {
  with_server(() => {
    for name in ["a", "b", "c"] { expect museum(scan(name, 1, june, ["bone"])) == "OK" }
    for name in ["a", "b"] { expect upload("{name} 1 0", "bone") == "OK complete" }
    kill()
    start([])
    connect("watcher")
    expect send("watcher", "WATCH 3") == "ERR unknown"
    expect heard("watcher", "WATCH 1\n") == ["OK", "COMPLETE 2 b 1 on-time"]

    wait(1h, jumps: 10)
    reconnect()
    expect upload("c 1 0", "bone") == "OK complete"
    expect heard("watcher") == ["COMPLETE 3 c 1 on-time"]
    expect send("watcher", "NEXT 1") == "ERR syntax"
  })
}

test "a watcher that's far behind gets each report once, in order" {
  set_time_limit(120s)
  with_server(() => {
    count = reports_per_send + 2
    for n in 1..=count {
      bone = n.zero_pad(4)
      expect send_bytes("museum", "{scan("s", n, june, [bone])}\nPUT s {n} 0\n{bone}")
        == "OK\nSEND 4\nOK complete"
    }

    expect heard("desk", "WATCH 0\n")[1..]
      == List.filled_by(count, n => "COMPLETE {n + 1} s {n + 1} on-time")
  })
}
