// Scenes about FORECAST, which finds the specimens that will be late, and about RESCUE.
import tasks
import server/scenarios { power_loss, set_disk_fault, start, wait }
import ./clients {
  connect, desk, from_now, listed, museum, reconnect, scan, send, unload, upload, with_server,
}

with scenarios

fn bytes(count: Size) -> Text { "x".repeat(count) }

// Every specimen is on the drive "van", which is too slow for all but dodo. Only egg is on the
// wire.
fn pack_slow_van() {
  expect museum(scan("ammonite", 1, from_now(1000s), [bytes(4000), bytes(4000)])) == "OK"
  expect museum(scan("bison", 1, from_now(2000s), [bytes(10_000), bytes(10_000)])) == "OK"
  expect museum(scan("coral", 1, from_now(2500s), [bytes(4000)])) == "OK"
  expect museum(scan("dodo", 1, "2099-01-01T00:00:00Z", [bytes(5000)])) == "OK"
  expect museum("DRIVE van 100000 3000") == "OK"
  expect museum("PLAN 1") == "OK 6 0 5"
  expect museum(scan("egg", 1, from_now(2200s), [bytes(6000)])) == "OK"
}

// The lines of a FORECAST, with DUE in place of the due date that STATUS gives.
fn forecast(arguments: Str) -> List<Text> {
  listed("FORECAST {arguments}").map(line => {
    status = museum("STATUS {line.cut(' ').0}")
    line.replace(status.cut_last(' ').1 else panic("it ends with the due date"), "DUE")
  })
}

test "a forecast shows which specimens will be late, and what each is waiting for" {
  with_server(() => {
    expect museum("FORECAST 12 10") == "OK 0"
    pack_slow_van()
    expect forecast("12 10") == [
      "ammonite 1 late DUE 3000 8000 drive van",
      "bison 1 late DUE 3000 20000 drive van",
      "egg 1 on-time DUE 500 6000 wire",
      "coral 1 late DUE 3000 4000 drive van",
      "dodo 1 on-time DUE 3000 5000 drive van",
    ]
  })
}

test "the desk can page through a forecast" {
  with_server(() => {
    pack_slow_van()
    whole = listed("FORECAST 12 10")
    expect desk("FORECAST 12 2 bison") == "OK 2\n{whole[2]}\n{whole[3]}"
    expect desk("FORECAST 12 2 dodo") == "OK 0"
    expect desk("FORECAST 12 2 moa") == "ERR unknown"
    expect desk("FORECAST {each("0 1", "100000000001 1", "1 0", "1 10001", "1", "1 1 Moa")}")
      == "ERR syntax"
  })
}

test "only the museum may rescue, and only at a real rate" {
  with_server(() => {
    expect museum("RESCUE 12") == "OK 0 0 0"
    pack_slow_van()
    expect desk("RESCUE 12") == "ERR denied"
    expect museum(each("RESCUE 0", "RESCUE", "RESCUE 100000000001")) == "ERR syntax"
    reconnect()
    expect listed("NEXT 10") == ["egg 1 0 6000 wire planned"]
  })
}

test "a rescue moves whole specimens, spares those that are on time, and survives a restart" {
  with_server(() => {
    pack_slow_van()
    expect museum("RESCUE 12") == "OK 2 3 1"
    expect listed("ROUTES bison") == ["bison 1 0 10000 drive van", "bison 1 1 10000 drive van"]
    expect museum("RESCUE 12") == "OK 0 0 1"
    expect forecast("12 10") == [
      "ammonite 1 on-time DUE 667 8000 wire",
      "bison 1 late DUE 3000 20000 drive van",
      "egg 1 on-time DUE 1167 6000 wire",
      "coral 1 on-time DUE 1500 4000 wire",
      "dodo 1 on-time DUE 3000 5000 drive van",
    ]

    queue: List<Text> = [
      "ammonite 1 0 4000 wire rescued",
      "ammonite 1 1 4000 wire rescued",
      "egg 1 0 6000 wire planned",
      "coral 1 0 4000 wire rescued",
    ]
    expect listed("NEXT 10") == queue

    // That would bring bison in time, but not egg.
    expect museum("RESCUE 15") == "OK 0 0 1"
    power_loss()
    start([])
    reconnect()
    expect listed("NEXT 10") == queue
    expect museum("RESCUE 20") == "OK 1 2 0"
    expect museum("PLAN 20") == "OK 0 6 0"
  })
}

// Rescues all but dodo from the van, which then arrives and brings one piece of ammonite.
fn rescue_and_finish_ammonite() {
  pack_slow_van()
  expect museum("RESCUE 20") == "OK 3 5 0"
  queue = listed("NEXT 10")
  expect museum("SHIP van") == "OK" and desk("ARRIVE van") == "OK"
  expect queue.size == 6 and listed("NEXT 10") == queue
  expect listed("LIST van 10").count(line => line.ends_with(" missing")) == 6
  expect listed("DRIVES")[0].starts_with("van delivered 37000 ")

  expect unload("van", "ammonite 1 0", bytes(4000)) == "OK received"
  expect upload("ammonite 1 0", bytes(4000)) == "OK duplicate"
  expect unload("van", "ammonite 1 1", "?".repeat(4000)) == "ERR corrupt"
  expect listed("ROUTES ammonite")[1] == "ammonite 1 1 4000 wire rescued"
  expect upload("ammonite 1 1", bytes(4000)) == "OK complete"
}

test "a rescued piece stays on the wire whatever its drive does, and either copy will do" {
  with_server(() => {
    rescue_and_finish_ammonite()
    expect forecast("20 10 ammonite") == [
      "bison 1 on-time DUE 1000 20000 wire",
      "egg 1 on-time DUE 1300 6000 wire",
      "coral 1 on-time DUE 1500 4000 wire",
      "dodo 1 on-time DUE 0 5000 drive van",
    ]

    expect desk("UNREADABLE van bison 1 0") == "OK" and desk("CLOSE van") == "OK"
    expect listed("ROUTES bison")
      == ["bison 1 0 10000 wire rescued", "bison 1 1 10000 wire rescued"]
  })
}

test "a later plan may pack a rescued piece, and it can then be rescued again" {
  with_server(() => {
    rescue_and_finish_ammonite()
    expect museum("DRIVE bike 10000 60") == "OK"
    expect museum("PLAN 20") == "OK 1 3 0"
    expect listed("ROUTES bison") == ["bison 1 0 10000 drive bike", "bison 1 1 10000 wire rescued"]
    expect forecast("20 1") == ["bison 1 on-time DUE 500 20000 wire"]
    expect forecast("1000 1") == ["bison 1 on-time DUE 60 20000 drive bike"]

    expect museum("DRIVE barge 10000 5000") == "OK"
    expect museum("PLAN 1") == "OK 1 2 3"
    expect museum("RESCUE 20") == "OK 1 1 0"
    expect listed("ROUTES bison") == ["bison 1 0 10000 drive bike", "bison 1 1 10000 wire rescued"]
  })
}

test "a piece whose drive is shipped too late can be rescued, and the drive is still expected" {
  with_server(() => {
    rescue_and_finish_ammonite()
    expect museum("DRIVE bike 10000 60") == "OK" and museum("PLAN 20") == "OK 1 3 0"

    expect museum(scan("moa", 1, from_now(8s), [bytes(1000)])) == "OK"
    expect museum("DRIVE cart 1000 5") == "OK"
    expect museum("PLAN 20") == "OK 1 3 0"
    expect museum("RESCUE 1000") == "OK 0 0 0"
    wait(4s)
    expect museum("SHIP cart") == "OK"
    drives = listed("DRIVES")
    expect museum("RESCUE 20") == "OK 0 0 1"
    expect museum("RESCUE 1000") == "OK 1 1 0"
    expect listed("NEXT 1") == ["moa 1 0 1000 wire rescued"]
    expect listed("DRIVES") == drives and drives[1].starts_with("cart shipped 1000 1000 expected")
  })
}

// Sends each request on a connection of its own, all at once.
fn race(requests: [Text]) -> List<Text> {
  for i in 0..requests.size { connect("client-{i}") }
  simulate(only: [], () => tasks.map_index(requests.size, i => send("client-{i}", requests[i])))
}

test "when two clients rescue at once, each piece is moved once, and a forecast sees all or none" {
  with_server(() => {
    pack_slow_van()
    replies = race(["RESCUE 12", "RESCUE 12", "FORECAST 12 10"])
    expect replies[..2].sorted() == ["OK 0 0 1", "OK 2 3 1"]
    expect replies[2].count(" late ") is 1 | 3
  })
}

test "a rescue that races with a scan is judged either before it or after it" {
  with_server(() => {
    pack_slow_van()

    // The wire has time for ammonite or for fern, but not for both.
    replies = race(["RESCUE 12", scan("fern", 1, from_now(1100s), [bytes(9000)])])
    routes = listed("ROUTES ammonite").map(line => "{line.cut_last(' ').1 else line}")
    expect (replies, routes) == (["OK 2 3 1", "OK"], ["rescued", "rescued"])
      or (replies, routes) == (["OK 1 1 2", "OK"], ["van", "van"])
  })
}

test "a rescue waits for a plan that's under way" {
  set_time_limit(120s)
  with_server(() => {
    expect museum(scan("trex", 1, from_now(1000s), List.filled(2_001, bytes(5000)))) == "OK"
    expect museum("DRIVE van 99999999 3000") == "OK"
    connect("rescuer")
    set_disk_fault(:slow(1s))
    replies = tasks.all(
      () => museum("PLAN 1"),
      () => {
        _ = tasks.sleep(500ms)
        send("rescuer", "RESCUE 99999")
      },
    )

    expect replies.0.starts_with("OK 2001 0 ") and replies.1 == "OK 1 2001 0"
  })
}

test "whatever fails during a rescue, no specimen is split, and asking again finishes it" {
  with_server(() => {
    pack_slow_van()
    reply = simulate(() => museum("RESCUE 20"))

    wait(5s)  // The server may still be saving a rescue whose connection was cut.
    power_loss()
    start([])
    reconnect()
    for name in ["ammonite", "bison"] {
      moved = listed("ROUTES {name}").count(line => line.ends_with("rescued"))
      expect moved == 2 or (moved == 0 and not reply.starts_with("OK"))
    }

    expect museum("RESCUE 20") is "OK 0 0 0" | "OK 3 5 0"
    expect listed("NEXT 10").size == 6
  })
}
