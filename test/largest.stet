// Runs the built server at its limits: a million pieces, ten thousand drives and a piece of 1 GiB.
import io
import server/listener { Connection }
import ./sessions { ask, check_listing, timed, with_server }
import ./uploads { due, gibibyte, line_for, line_for_zeros, scan, send_piece, send_zeros }

// Every piece is a gibibyte of zeros.
fn announce_all(edit museum: Connection) {
  pieces = List.filled(10_000, line_for_zeros())
  for n in 100..200 { ask(edit museum, scan("s{n}", 1, pieces), "OK") }
  ask(edit museum, scan("extra", 1, pieces), "ERR full")
}

fn offer_all(edit museum: Connection) {
  for n in 10_000..20_000 { ask(edit museum, "DRIVE d{n} {90 * gibibyte} 86400", "OK") }
  ask(edit museum, "DRIVE extra 1 1", "ERR full")
}

// Rescans s100 as pieces of one byte, and moves its folder away before the last is sent.
fn lose_largest_scan(edit museum: Connection) {
  ask(edit museum, scan("s100", 2, List.filled(10_000, line_for("x"))), "OK")
  timed("upload", () => for index in 0..9_999 { send_byte(edit museum, "PUT s100 2 {index}") })
  io.rename("archive/s100@2", "moved")
  timed("check files", () => send_byte(edit museum, "PUT s100 2 9999"))
  ask(edit museum, "STATUS s100", "OK incomplete 2 9999 10000 {due}")
  check_listing(edit museum, "NEXT 10000", 10_000, "s100 2 0 1 wire lost")
}

fn send_byte(edit client: Connection, request: Str) {
  send_piece(edit client, request, "x", "OK received")
}

fn main() {
  with_server((edit museum, edit desk) => {
    timed("announce", () => announce_all(edit museum))
    timed("offer", () => offer_all(edit museum))

    // In the day that the drives take, the wire carries the first 80 pieces.
    timed("plan", () => ask(edit museum, "PLAN 1000000", "OK 900000 100000 0"))
    timed("plan again", () => ask(edit museum, "PLAN 1000000", "OK 0 100000 0"))
    check_listing(edit museum, "LIST d10000 10000", 90, "s100 1 80 {gibibyte} missing")
    ask(edit desk, "ARRIVE d10000", "OK")
    timed("read", () => send_zeros(edit desk, "READ d10000 s100 1 80", "OK received"))
    if io.stat("archive/s100@1/0080")?.size != gibibyte { panic("the piece wasn't saved whole") }
    timed("close", () => for n in 10_000..20_000 { ask(edit museum, "CLOSE d{n}", "OK") })
  })

  timed("second run", () => with_server((edit museum, _) => {
    ask(edit museum, "STATUS s100", "OK incomplete 1 9999 10000 {due}")
    timed("list", () => {
      check_listing(edit museum, "NEXT 10000", 10_000, "s100 1 81 {gibibyte} wire unread")
      check_listing(edit museum, "ROUTES s100", 10_000, "s100 1 0 {gibibyte} wire planned")
      check_listing(edit museum, "DRIVES", 10_000, "d10000 closed {90 * gibibyte} {90 * gibibyte}")
    })

    lose_largest_scan(edit museum)
  }))
}
