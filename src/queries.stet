// The commands that only read.
import time
import ./drives { Drive }
import ./forecast { Outlook }
import ./pieces { Piece, Place }
import ./protocol { Query }
import ./refusal { Refusal }
import ./routes
import ./state { Report, State }
import ./terms { Name, PageSize, PieceId }

// Returns the reply.
pub fn run(state: State, query: Query, now: Moment) -> Text {
  match query {
    :next(count) => route_listing(state, routes.wire_queue(state, now, none, count), now)
    :routes(specimen) => route_listing(state, state.pieces_of(specimen), now)
    :drives => listing(state.drives.all().map(row => drive_line(row.key(), row.value(), now)))
    :list(drive, count, after) => listing(packing_list(state, drive, count, after))
    :forecast(rate, count, after) =>
      listing(forecast.page(state, rate, now, count, after).map(outlook => forecast_line(outlook)))
    :status(name) => {
      specimen = state.specimen(name)
      progress = if specimen.missing_count == 0 { "complete" } else { "incomplete" }
      "OK {progress} {specimen.scan} {specimen.missing_count} {specimen.piece_count} {time.format(specimen.due)}"
    }
  }
}

fn listing(lines: [Text]) -> Text {
  var reply = "OK {lines.size}"
  for line in lines { reply.add("\n{line}") }
  reply
}

fn route_listing(state: State, pieces: [Piece], now: Moment) -> Text {
  listing(pieces.map(piece => route_line(piece, routes.route(state, piece, now))))
}

fn route_line(piece: Piece, place: Place) -> Text {
  route: Text = match place {
    :wire(reason) => "wire {reason.name}"
    :drive(name) => "drive {name}"
    :received => "received"
  }

  "{piece.id.words()} {piece.checksum.size} {route}"
}

fn forecast_line(outlook: Outlook) -> Text {
  timing = if outlook.is_late { "late" } else { "on-time" }
  route: Text = if outlook.drive is some(name) { "drive {name}" } else { "wire" }
  "{outlook.specimen} {outlook.scan} {timing} {time.format(outlook.due)} {outlook.seconds} {outlook.bytes} {route}"
}

fn drive_line(name: Name, drive: Drive, now: Moment) -> Text {
  line = "{name} {drive.stage.name} {drive.load} {drive.capacity}"
  deadline = drive.deadline else return line
  "{line} {if drive.is_expected(now) { "expected" } else { "overdue" }} {time.format(deadline)}"
}

fn packing_list(state: State, drive: Name, count: PageSize, after: PieceId?) -> List<Text> {
  if state.drive(drive).is_open() { fail Refusal.stage }

  state.cargo.all().under(drive).after(after.map(id => (drive, id))).limit(count).map(row => {
    (_, id) = row.key()
    condition = match state.pieces.get(id) {
      some(piece) => if piece.is_missing() { "missing" } else { "received" }
      none => "stale"
    }

    "{id.words()} {row.value().size} {condition}"
  })
}

pub fn report_line(number: Int, report: Report) -> Text {
  timing = if report.at <= report.due { "on-time" } else { "late" }
  "COMPLETE {number} {report.specimen} {report.scan} {timing} {time.format(report.at)}"
}
