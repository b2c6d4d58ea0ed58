// The commands that only read.
import ./pieces { Piece }
import ./protocol { Query }
import ./state { State }

// Returns the reply.
pub fn run(state: State, query: Query) -> Text {
  match query {
    :next(count) =>
      listing(state.pieces.all_by(it => it.queue).limit(count).values().map(route_line))
    :routes(specimen) => listing(state.pieces_of(specimen).map(route_line))
  }
}

fn listing(lines: [Text]) -> Text {
  var reply = "OK {lines.size}"
  for line in lines { reply.add("\n{line}") }
  reply
}

fn route_line(piece: Piece) -> Text {
  :wire(reason) = piece.place
  "{piece.id.words()} {piece.checksum.size} wire {reason.name}"
}
