// The commands that only read.
import time
import ./pieces { Piece }
import ./protocol { Query }
import ./state { Completion, State }

// Returns the reply.
pub fn run(state: State, query: Query) -> Text {
  match query {
    :next(count) =>
      listing(state.pieces.all_by(it => it.queue).limit(count).values().map(route_line))
    :routes(specimen) => listing(state.pieces_of(specimen).map(route_line))
    :status(name) => {
      specimen = state.specimen(name)
      progress = if specimen.missing_count == 0 { "complete" } else { "incomplete" }
      "OK {progress} {specimen.scan} {specimen.missing_count} {specimen.piece_count} {time.format(specimen.due)}"
    }
  }
}

fn listing(lines: [Text]) -> Text {
  var reply = "OK {lines.size}"
  for line in lines { reply.add("\n{line}") }
  reply
}

fn route_line(piece: Piece) -> Text {
  route: Text = match piece.place {
    :wire(reason) => "wire {reason.name}"
    :received => "received"
  }

  "{piece.id.words()} {piece.checksum.size} {route}"
}

pub fn report_line(number: Int, report: Completion) -> Text {
  timing = if report.at <= report.due { "on-time" } else { "late" }
  "COMPLETE {number} {report.specimen} {report.scan} {timing} {time.format(report.at)}"
}
