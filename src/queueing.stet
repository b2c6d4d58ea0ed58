// What proofs mean by the length of the wire's queue up to some point, and lemmas on how the
// backlogs add up to it.
import ./backlogs { Backlog }
import ./pieces { Piece }
import ./routes { needs_wire }
import ./state { State }
import ./terms { Name, PieceId, WireRate }

// What the wire has to carry to bring this piece: itself, and all that NEXT lists ahead of it.
pub spec fn bytes_through(state: State, piece: Piece, now: Moment) -> Int {
  state.pieces.entries().sum(((_, other)) => {
    if needs_wire(state, other, now) and other.turn() <= piece.turn() {
      other.checksum.size
    } else {
      0
    }
  })
}

// Whether the wire can carry this much by the due date. A piece arrives at the end of a whole
// second.
pub spec fn can_carry(bytes: Int, rate: WireRate, now: Moment, due: Moment) -> Bool {
  now.micros() + 1_000_000 * bytes.ceil_div(rate) <= due.micros()
}

// A point in the wire's queue, just behind one specimen's redirected pieces or its planned ones.
pub data Mark { due: Moment, is_planned: Bool, specimen: Name }

pub spec fn Mark.covers(self, due: Moment, is_planned: Bool, specimen: Name) -> Bool {
  if due != @due { return due < @due }
  if is_planned != @is_planned { return @is_planned }
  specimen <= @specimen
}

// Where its last piece on the wire is, or where a rescued one would go.
pub spec fn end_of(backlog: Backlog) -> Mark {
  Mark { due: backlog.due, is_planned: backlog.planned > 0, specimen: backlog.specimen }
}

pub spec fn piece_bytes(state: State, piece: Piece, now: Moment, mark: Mark) -> Int {
  is_covered = mark.covers(piece.due, piece.place is :wire(:planned), piece.id.specimen)
  if needs_wire(state, piece, now) and is_covered { piece.checksum.size } else { 0 }
}

pub spec fn backlog_bytes(backlog: Backlog, mark: Mark) -> Int {
  (if mark.covers(backlog.due, false, backlog.specimen) { backlog.redirected } else { 0 })
    + (if mark.covers(backlog.due, true, backlog.specimen) { backlog.planned } else { 0 })
}

// What a rescue would add to that.
pub spec fn stranded_bytes(backlog: Backlog, mark: Mark) -> Int {
  if mark.covers(backlog.due, false, backlog.specimen) { backlog.stranded } else { 0 }
}

// The length of the queue up to a mark, from the pieces and from the backlogs.
pub spec fn pieces_up_to(state: State, now: Moment, mark: Mark) -> Int {
  state.pieces.entries().sum(((_, piece)) => piece_bytes(state, piece, now, mark))
}

pub spec fn backlogs_up_to(backlogs: [Backlog], mark: Mark) -> Int {
  backlogs.sum(backlog => backlog_bytes(backlog, mark))
}

// By due date and then by name, with no specimen twice.
pub spec fn is_in_order(backlogs: [Backlog]) -> Bool {
  every later in 0..backlogs.size {
    every earlier in 0..later {
      (a, b) = (backlogs[earlier], backlogs[later])
      a.due < b.due or (a.due == b.due and a.specimen < b.specimen)
    }
  }
}

pub proof fn mark_bounds_piece(state: State, piece: Piece, now: Moment, mark: Mark) {
  require mark.covers(piece.due, piece.place is :wire(:planned), piece.id.specimen)

  claim bytes_through(state, piece, now) <= pieces_up_to(state, now, mark)
}

// How the two ends in `line_up` move from one backlog to the next.
pub proof fn ends_advance(backlogs: [Backlog], at: Int) {
  require is_in_order(backlogs) and 0 <= at < backlogs.size

  spec next = backlogs[at]
  claim if at > 0 and backlogs[at - 1].due == next.due {
    end_at(backlogs, at, false) == end_at(backlogs, at - 1, false) + next.redirected
      and end_at(backlogs, at, true) == end_at(backlogs, at - 1, true) + next.planned
  } else {
    end_at(backlogs, at, false) == end_at(backlogs, at - 1, true) + next.redirected
      and end_at(backlogs, at, true)
        == end_at(backlogs, at - 1, true) + next.planned + redirected_due(backlogs[at..], next.due)
  }
}

pub spec fn end_at(backlogs: [Backlog], at: Int, is_planned: Bool) -> Int {
  backlog = backlogs.get(at) else return 0
  backlogs_up_to(backlogs, Mark { due: backlog.due, is_planned, specimen: backlog.specimen })
}

pub spec fn redirected_due(backlogs: [Backlog], due: Moment) -> Int {
  backlogs.sum(backlog => if backlog.due == due { backlog.redirected } else { 0 })
}
