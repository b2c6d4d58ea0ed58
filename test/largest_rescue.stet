// Has the built server pack a million pieces on a drive that's too slow, and then rescue them all.
// The names and scan numbers are the longest, so the batches are the largest that it has to save.
import tasks
import time
import server/listener { Connection }
import ./sessions { ask, check_listing, sign_in, time_of, with_server }
import ./uploads { gibibyte, scan }

const piece_count = 1_000_000
const year = 365 * 24 * 60 * 60
const fastest = 100_000_000_000
const number = Int.max_value()

pub data Shape { specimens: Int, name_size: Size }
pub data Times { plan: Duration, forecast: Duration, rescue: Duration }

fn Shape.name(self, n: Int) -> Text { n.zero_pad(@name_size) }

// Many connections share each wait for the disk.
fn announce_all(shape: Shape, due: Str) {
  pieces = List.filled(piece_count / shape.specimens, "{gibibyte} {"0".repeat(64)}")
  _ = tasks.map_index(100, first => {
    var museum = sign_in("museum")
    for n in first..shape.specimens by 100 {
      ask(edit museum, scan(shape.name(n), number, pieces, due), "OK")
    }
  })
}

fn pack_and_rescue(edit museum: Connection, shape: Shape) -> Times {
  due = time.format(Clock.now() + 24h)
  announce_all(shape, due)
  ask(edit museum, "DRIVE {shape.name(0)} {1 << 50} {year}", "OK")
  plan = time_of("plan", () => ask(edit museum, "PLAN 1", "OK {piece_count} 0 {piece_count}"))

  (name, bytes) = (shape.name(0), piece_count / shape.specimens * gibibyte)
  (request, lines) = ("FORECAST {fastest} 10000", min(shape.specimens, 10_000))
  forecast = time_of("forecast", () => {
    check_listing(
      edit museum,
      request,
      lines,
      "{name} {number} late {due} {year} {bytes} drive {name}",
    )
  })

  ask(edit museum, "RESCUE 1", "OK 0 0 {shape.specimens}")
  rescue = time_of("rescue", () => {
    ask(edit museum, "RESCUE {fastest}", "OK {shape.specimens} {piece_count} 0")
  })

  seconds = bytes.ceil_div(fastest)
  check_listing(edit museum, request, lines, "{name} {number} on-time {due} {seconds} {bytes} wire")
  Times { plan, forecast, rescue }
}

pub fn run(shape: Shape) -> Times {
  var times: Times? = none
  with_server((edit museum, _) => { times = pack_and_rescue(edit museum, shape) })
  times else panic("the session ran")
}

// The gate runs its scripts side by side, so slow/rescue_times.stet is what compares the times.
fn main() { _ = run(Shape { specimens: 100, name_size: 64 }) }
