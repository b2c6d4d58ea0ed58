// What proofs mean by a specimen's being on time, and by the length of the wire's queue up to some
// point, and lemmas on how the backlogs add up to those. None of it runs.
import ./backlogs { Backlog }
import ./pieces { Piece }
import ./routes { needs_wire }
import ./state { State }
import ./terms { Name, PieceId, WireRate, max_pieces_per_scan }
import ./validity { has_newest_pieces }

// Whether none of the specimen's missing pieces is expected after its due date.
pub spec fn is_on_time(state: State, name: Name, rate: WireRate, now: Moment) -> Bool {
  every id: PieceId {
    if id.specimen == name and state.pieces.row(id) is some(piece) {
      not is_stranded(state, piece, now)
        and if needs_wire(state, piece, now) {
          can_carry(bytes_through(state, piece, now), rate, now, piece.due)
        }
    }
  }
}

// Whether the piece's route is a drive, and it's expected after its due date.
pub spec fn is_stranded(state: State, piece: Piece, now: Moment) -> Bool {
  piece.place is :drive(name) and is_expected_after(state, name, piece.due, now)
}

// Whether the drive is still expected, but only after `due`.
pub spec fn is_expected_after(state: State, name: Name, due: Moment, now: Moment) -> Bool {
  state.drives.row(name) is some(drive)
    and drive.deadline is some(deadline)
    and now <= deadline
    and match drive.stage {
      :shipped => deadline > due
      :delivered => now > due
      else => now + Duration.from_seconds(drive.courier) > due
    }
}

// What the wire has to carry to bring this piece: itself, and all that NEXT lists ahead of it.
pub spec fn bytes_through(state: State, piece: Piece, now: Moment) -> Int {
  state.pieces.entries().sum(((_, other)) => {
    if needs_wire(state, other, now) and other.turn() <= piece.turn() {
      other.checksum.size
    } else {
      0
    }
  })
}

// Whether the wire can carry this much by the due date. A piece arrives at the end of a whole
// second.
pub spec fn can_carry(bytes: Int, rate: WireRate, now: Moment, due: Moment) -> Bool {
  now.micros() + 1_000_000 * bytes.ceil_div(rate) <= due.micros()
}

// A point in the wire's queue, just behind one specimen's redirected pieces or its planned ones.
pub data Mark { due: Moment, is_planned: Bool, specimen: Name }

pub spec fn Mark.covers(self, due: Moment, is_planned: Bool, specimen: Name) -> Bool {
  if due != @due { return due < @due }
  if is_planned != @is_planned { return @is_planned }
  specimen <= @specimen
}

// Where its last piece on the wire is, or where a rescued one would go.
pub spec fn end_of(backlog: Backlog) -> Mark {
  Mark { due: backlog.due, is_planned: backlog.planned > 0, specimen: backlog.specimen }
}

pub spec fn piece_bytes(state: State, piece: Piece, now: Moment, mark: Mark) -> Int {
  is_covered = mark.covers(piece.due, piece.place is :wire(:planned), piece.id.specimen)
  if needs_wire(state, piece, now) and is_covered { piece.checksum.size } else { 0 }
}

pub spec fn backlog_bytes(backlog: Backlog, mark: Mark) -> Int {
  (if mark.covers(backlog.due, false, backlog.specimen) { backlog.redirected } else { 0 })
    + (if mark.covers(backlog.due, true, backlog.specimen) { backlog.planned } else { 0 })
}

// What rescuing the backlogs at these positions adds to the queue, up to a mark.
pub spec fn delay_at(mark: Mark, backlogs: [Backlog], chosen: [Size]) -> Int {
  chosen.sum(at => {
    if backlogs.get(at) is some(backlog) and mark.covers(backlog.due, false, backlog.specimen) {
      backlog.stranded
    } else {
      0
    }
  })
}

// The length of the queue up to a mark, from the pieces and from the backlogs.
pub spec fn pieces_up_to(state: State, now: Moment, mark: Mark) -> Int {
  state.pieces.entries().sum(((_, piece)) => piece_bytes(state, piece, now, mark))
}

pub spec fn backlogs_up_to(backlogs: [Backlog], mark: Mark) -> Int {
  backlogs.sum(backlog => backlog_bytes(backlog, mark))
}

// Which of a backlog's totals a piece counts toward.
pub type Lot = redirected | planned | stranded

pub spec fn lot_of(state: State, piece: Piece, now: Moment) -> Lot? {
  if is_stranded(state, piece, now) { return :stranded }
  if not needs_wire(state, piece, now) { return none }
  if piece.place is :wire(:planned) { :planned } else { :redirected }
}

pub spec fn lot_total(
  state: State,
  rows: [(PieceId, Piece)],
  name: Name,
  lot: Lot,
  now: Moment,
) -> Int {
  rows.sum(((id, piece)) => if id.specimen == name and lot_of(state, piece, now) == lot {
    piece.checksum.size
  } else {
    0
  })
}

pub spec fn total_in(backlog: Backlog, lot: Lot) -> Int {
  match lot {
    :redirected => backlog.redirected
    :planned => backlog.planned
    :stranded => backlog.stranded
  }
}

pub spec fn has_true_totals(backlog: Backlog, state: State, now: Moment) -> Bool {
  state.specimens.row(backlog.specimen)?.due == backlog.due and every lot: Lot {
    total_in(backlog, lot) == lot_total(state, state.pieces.entries(), backlog.specimen, lot, now)
  }
}

pub spec fn is_true_to(backlog: Backlog, state: State, now: Moment) -> Bool {
  has_true_totals(backlog, state, now)
    and backlog.wire_end == pieces_up_to(state, now, end_of(backlog))
}

pub spec fn has_backlog(backlogs: [Backlog], name: Name) -> Bool {
  any backlog in backlogs { backlog.specimen == name }
}

// By due date and then by name, with no specimen twice.
pub spec fn is_in_forecast_order(backlogs: [Backlog]) -> Bool {
  every later in 0..backlogs.size {
    every earlier in 0..later {
      (a, b) = (backlogs[earlier], backlogs[later])
      a.due < b.due or (a.due == b.due and a.specimen < b.specimen)
    }
  }
}

// How the two ends in `line_up` move from one backlog to the next.
pub proof fn ends_advance(backlogs: [Backlog], at: Int) {
  require is_in_forecast_order(backlogs) and 0 <= at < backlogs.size

  spec next = backlogs[at]
  claim if at > 0 and backlogs[at - 1].due == next.due {
    end_at(backlogs, at, false) == end_at(backlogs, at - 1, false) + next.redirected
      and end_at(backlogs, at, true) == end_at(backlogs, at - 1, true) + next.planned
  } else {
    end_at(backlogs, at, false) == end_at(backlogs, at - 1, true) + next.redirected
      and end_at(backlogs, at, true)
        == end_at(backlogs, at - 1, true) + next.planned + redirected_due(backlogs[at..], next.due)
  }
}

pub spec fn end_at(backlogs: [Backlog], at: Int, is_planned: Bool) -> Int {
  backlog = backlogs.get(at) else return 0
  backlogs_up_to(backlogs, Mark { due: backlog.due, is_planned, specimen: backlog.specimen })
}

pub spec fn redirected_due(backlogs: [Backlog], due: Moment) -> Int {
  backlogs.sum(backlog => if backlog.due == due { backlog.redirected } else { 0 })
}

pub spec fn is_in_lot(state: State, id: PieceId, name: Name, lot: Lot, now: Moment) -> Bool {
  id.specimen == name and state.pieces.row(id) is some(piece) and lot_of(state, piece, now) == lot
}

// A backlog's total is 0 exactly when it has no such piece.
pub proof fn totals_show_pieces(backlog: Backlog, state: State, lot: Lot, now: Moment) {
  require has_true_totals(backlog, state, now)

  claim (total_in(backlog, lot) > 0)
    == any id: PieceId { is_in_lot(state, id, backlog.specimen, lot, now) }
}

// If the wire reaches a mark in time, it brings every piece before it that's due then.
pub proof fn mark_covers_pieces(state: State, mark: Mark, rate: WireRate, now: Moment) {
  require can_carry(pieces_up_to(state, now, mark), rate, now, mark.due)

  claim every piece: Piece {
    if mark.covers(piece.due, piece.place is :wire(:planned), piece.id.specimen) {
      can_carry(bytes_through(state, piece, now), rate, now, mark.due)
    }
  }
}

// The wire reaches a backlog's end with its last piece there, which is among the first `count`.
proof fn last_piece_reaches_end(
  backlog: Backlog,
  state: State,
  lot: Lot,
  count: Int,
  rate: WireRate,
  now: Moment,
) {
  require has_newest_pieces(state) and has_true_totals(backlog, state, now)
  require is_on_time(state, backlog.specimen, rate, now)
  require lot == if backlog.planned > 0 { Lot.planned } else { Lot.redirected }
  require 0 <= count <= max_pieces_per_scan
  require any id: PieceId { is_in_lot(state, id, backlog.specimen, lot, now) }
  require every id: PieceId {
    if is_in_lot(state, id, backlog.specimen, lot, now) { id.index < count }
  }

  decreases count

  claim can_carry(pieces_up_to(state, now, end_of(backlog)), rate, now, backlog.due)

  if state.specimens.row(backlog.specimen) is some(specimen) {
    last = PieceId { specimen: backlog.specimen, scan: specimen.scan, index: count - 1 }
    if is_in_lot(state, last, backlog.specimen, lot, now)
        and state.pieces.row(last) is some(piece) {
      prove pieces_up_to(state, now, end_of(backlog)) <= bytes_through(state, piece, now)
    } else {
      last_piece_reaches_end(backlog, state, lot, count - 1, rate, now)
    }
  }
}

pub proof fn backlog_shows_lateness(backlog: Backlog, state: State, rate: WireRate, now: Moment) {
  require has_newest_pieces(state) and is_true_to(backlog, state, now)

  claim is_on_time(state, backlog.specimen, rate, now)
    == (backlog.stranded == 0
      and if backlog.uses_wire() { can_carry(backlog.wire_end, rate, now, backlog.due) })

  totals_show_pieces(backlog, state, :redirected, now)
  totals_show_pieces(backlog, state, :planned, now)
  totals_show_pieces(backlog, state, :stranded, now)
  if can_carry(backlog.wire_end, rate, now, backlog.due) {
    mark_covers_pieces(state, end_of(backlog), rate, now)
  } else if backlog.uses_wire() and is_on_time(state, backlog.specimen, rate, now) {
    lot = if backlog.planned > 0 { Lot.planned } else { Lot.redirected }
    last_piece_reaches_end(backlog, state, lot, max_pieces_per_scan, rate, now)
  }
}

pub spec fn stranded_total(state: State, name: Name, now: Moment) -> Int {
  lot_total(state, state.pieces.entries(), name, :stranded, now)
}
