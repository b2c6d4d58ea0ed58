// Counts the missing pieces that are expected after their due dates. It reads one State, and not
// the batches of a plan, so a piece can't be missed or counted twice by changing its route
// meanwhile.
import ./pieces { Turn }
import ./routes
import ./state { State }
import ./terms { Name, PageSize, PieceId, WireRate }
import ./timing_proofs { is_expected_after }

pub fn count(state: State, rate: WireRate, now: Moment, page_size: PageSize = 10_000) -> Int {
  // **It never says that nothing is late while a drive is expected after one of its pieces is
  // due.**
  claim if result == 0 {
    every id: PieceId {
      if state.pieces.row(id) is some(piece) and piece.place is :drive(name) {
        not is_expected_after(state, name, piece.due, now)
      }
    }
  }

  var late = late_by_wire(state, rate, now, page_size)
  for row in state.drives.all() {
    invariant every id: PieceId {
      if late == 0 and state.pieces.row(id) is some(piece) and piece.place is :drive(name) {
        _rest.rows_left().has(name) or not is_expected_after(state, name, piece.due, now)
      }
    }

    arrival = row.value().expected_at(now) else continue
    late += due_before(state, row.key(), arrival)
  }

  late
}

// The wire carries its queue in order, and a piece arrives at the end of a whole second.
fn late_by_wire(state: State, rate: WireRate, now: Moment, page_size: PageSize) -> Size {
  var late: Size = 0, wire_bytes = 0, last: Turn? = none
  loop {
    page = routes.wire_queue(state, now, last, page_size)
    for piece in page {
      wire_bytes += piece.checksum.size
      if now + Duration.from_seconds(wire_bytes.ceil_div(rate)) > piece.due { late += 1 }
    }

    if page.size < page_size { return late }
    last = page.last()?.turn()
  }
}

// How many of the pieces that are waiting for this drive are due before it arrives.
fn due_before(state: State, drive: Name, arrival: Moment) -> Size {
  claim if result == 0 {
    every id: PieceId {
      if state.pieces.row(id) is some(piece) and piece.place == :drive(drive) {
        arrival <= piece.due
      }
    }
  }

  var late: Size = 0
  for row in state.pieces.all_by(it => it.lanes).under(drive) {
    invariant every id: PieceId {
      if late == 0 and state.pieces.row(id) is some(piece) and piece.place == :drive(drive) {
        _rest.rows_left().has(id) or arrival <= piece.due
      }
    }

    if row.read(piece => piece.due) < arrival { late += 1 }
  }

  late
}
