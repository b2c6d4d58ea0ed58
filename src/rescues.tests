// Scenes about finding the specimens that will be late, and rescuing them by wire.
import time
import server/scenarios
import ./clients { desk, listed, museum, scan, with_server }

with scenarios

fn bytes(count: Size) -> Text { "x".repeat(count) }
fn from_now(delay: Duration) -> Text { time.format(Clock.now() + delay) }

// Every specimen is on the drive "van", which is too slow for all but dodo. Only egg is on the
// wire.
fn pack_slow_van() {
  expect museum(scan("ammonite", 1, from_now(1000s), [bytes(4000), bytes(4000)])) == "OK"
  expect museum(scan("bison", 1, from_now(2000s), [bytes(10_000), bytes(10_000)])) == "OK"
  expect museum(scan("coral", 1, from_now(2500s), [bytes(4000)])) == "OK"
  expect museum(scan("dodo", 1, "2099-01-01T00:00:00Z", [bytes(5000)])) == "OK"
  expect museum("DRIVE van 100000 3000") == "OK"
  expect museum("PLAN 1") == "OK 6 0 5"
  expect museum(scan("egg", 1, from_now(2200s), [bytes(6000)])) == "OK"
}

// The lines of a FORECAST, with DUE in place of the due date that STATUS gives.
fn forecast(arguments: Str) -> List<Text> {
  listed("FORECAST {arguments}").map(line => {
    status = museum("STATUS {line.cut(' ').0}")
    line.replace(status.cut_last(' ').1 else panic("it ends with the due date"), "DUE")
  })
}

test "a forecast shows which specimens will be late, and what each is waiting for" {
  with_server(() => {
    expect museum("FORECAST 12 10") == "OK 0"
    pack_slow_van()
    expect forecast("12 10") == [
      "ammonite 1 late DUE 3000 8000 drive van",
      "bison 1 late DUE 3000 20000 drive van",
      "egg 1 on-time DUE 500 6000 wire",
      "coral 1 late DUE 3000 4000 drive van",
      "dodo 1 on-time DUE 3000 5000 drive van",
    ]
  })
}

test "the desk can page through a forecast" {
  with_server(() => {
    pack_slow_van()
    whole = listed("FORECAST 12 10")
    expect desk("FORECAST 12 2 bison") == "OK 2\n{whole[2]}\n{whole[3]}"
    expect desk("FORECAST 12 2 dodo") == "OK 0"
    expect desk("FORECAST 12 2 moa") == "ERR unknown"
    expect desk("FORECAST {each("0 1", "100000000001 1", "1 0", "1 10001", "1", "1 1 Moa")}")
      == "ERR syntax"
  })
}
