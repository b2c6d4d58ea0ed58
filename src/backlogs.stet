// What each incomplete specimen is still waiting for, and how far back in the wire's queue that is.
// One walk of the pieces gives all of it, which is far quicker than listing the queue.
import ./counting { is_missing }
import ./pieces { Piece }
import ./timing_proofs {
  Lot, Mark, backlogs_up_to, can_carry, end_at, end_of, has_backlog, has_true_totals,
  is_in_forecast_order, is_true_to, lot_total, piece_bytes, pieces_up_to, redirected_due, total_in,
}
import ./state { State }
import ./terms { Name, PieceId, WireRate }
import ./validity { has_newest_pieces }

// One specimen's missing pieces, in bytes. Those that a drive will bring in time need no total.
pub data Backlog {
  specimen: Name,
  due: Moment,
  redirected: Size = 0,  // On the wire, ahead of all the planned pieces that are due with them.
  planned: Size = 0,
  stranded: Size = 0,
  stranded_pieces: Size = 0,
  // The length of the wire's queue up to its last piece there, or up to where a rescued one would
  // go.
  wire_end: Size = 0,
}

// A specimen's place in the order that FORECAST and RESCUE go in: by due date, and then by name.
pub data ForecastKey { due: Moment, specimen: Name }

// Returns the backlogs in that order.
pub fn survey(state: State, now: Moment) -> List<Backlog> {
  claim if has_newest_pieces(state) {
    is_in_forecast_order(result)
      and (every backlog in result { is_true_to(backlog, state, now) })
      and every id: PieceId {
        if is_missing(state.pieces, id) { has_backlog(result, id.specimen) }
      }
  }

  var backlogs = by_name(state, now)
  backlogs.sort_by_int(backlog => backlog.due.micros())
  line_up(edit backlogs)
  backlogs
}

fn by_name(state: State, now: Moment) -> List<Backlog> {
  spec is_sound = has_newest_pieces(state)
  claim if is_sound {
    is_by_name(result)
      and (every backlog in result { has_true_totals(backlog, state, now) })
      and every id: PieceId {
        if is_missing(state.pieces, id) { has_backlog(result, id.specimen) }
      }
  }

  claim if is_sound {
    every mark: Mark {
      backlogs_up_to(result, mark) == pieces_up_to(state, now, mark)
    }
  }

  var backlogs = List<Backlog>()
  spec rows = state.pieces.entries()
  spec var done = 0
  for row in state.pieces.all() {
    invariant 0 <= done <= rows.size
    invariant every at in 0..rows.size { _rest.rows_left().has(rows[at].0) == (at >= done) }
    invariant if is_sound { is_by_name(backlogs) }
    invariant if is_sound {
      every backlog in backlogs {
        state.specimens.row(backlog.specimen)?.due == backlog.due and every id: PieceId {
          if _rest.rows_left().has(id) { backlog.specimen <= id.specimen }
        }
      }
    }

    invariant if is_sound {
      every id: PieceId {
        if is_missing(state.pieces, id) and not _rest.rows_left().has(id) {
          has_backlog(backlogs, id.specimen)
        }
      }
    }

    invariant if is_sound {
      every backlog in backlogs {
        every lot: Lot {
          total_in(backlog, lot) == lot_total(state, rows[..done], backlog.specimen, lot, now)
        }
      }
    }

    invariant if is_sound {
      every mark: Mark {
        backlogs_up_to(backlogs, mark)
          == rows[..done].sum(((_, piece)) => piece_bytes(state, piece, now, mark))
      }
    }

    prove done < rows.size and row.key() == rows[done].0
    spec done += 1
    piece = row.value()
    if not piece.is_missing() { continue }
    if backlogs.last() is not some(last) or last.specimen != piece.id.specimen {
      backlogs.push(Backlog { specimen: piece.id.specimen, due: piece.due })
    }

    edit backlog = backlogs[backlogs.size - 1]
    size = piece.checksum.size
    match arrival_by_drive(state, piece, now) {
      some(arrival) => if arrival > piece.due {
        backlog.stranded += size
        backlog.stranded_pieces += 1
      }
      none if piece.place is :wire(:planned) => backlog.planned += size
      none => backlog.redirected += size
    }
  }

  backlogs
}

// Follows the order of `Piece.turn`. For each due date, the wire carries every specimen's
// redirected pieces, and then their planned ones.
fn line_up(edit backlogs: [Backlog]) {
  claim backlogs.size == (old backlogs).size
  claim every at, backlog in backlogs {
    backlog == Backlog { ..(old backlogs)[at], wire_end: backlog.wire_end }
  }

  claim if is_in_forecast_order(old backlogs) {
    every backlog in backlogs {
      backlog.wire_end == backlogs_up_to(old backlogs, end_of(backlog))
    }
  }

  var redirected_end: Size = 0, planned_end: Size = 0
  for at in 0..backlogs.size {
    invariant if is_in_forecast_order(old backlogs) {
      redirected_end == end_at(old backlogs, at - 1, false)
        and planned_end == end_at(old backlogs, at - 1, true)
        and every i in 0..at {
          backlogs[i].wire_end == backlogs_up_to(old backlogs, end_of(backlogs[i]))
        }
    }

    proof {
      if is_in_forecast_order(old backlogs) { timing_proofs.ends_advance(old backlogs, at) }
    }

    due = backlogs[at].due
    if at == 0 or backlogs[at - 1].due != due {
      redirected_end = planned_end
      planned_end += redirected_on(backlogs[at..], due)
    }

    edit backlog = backlogs[at]
    redirected_end += backlog.redirected
    planned_end += backlog.planned
    backlog.wire_end = if backlog.planned > 0 { planned_end } else { redirected_end }
  }
}

// The redirected bytes of the first backlogs, as far as they have this due date.
fn redirected_on(backlogs: [Backlog], due: Moment) -> Size {
  claim if is_in_forecast_order(backlogs) and backlogs.first()?.due == due {
    result == redirected_due(backlogs, due)
  }

  var bytes: Size = 0
  for backlog in backlogs {
    if backlog.due != due { break }
    bytes += backlog.redirected
  }

  bytes
}

// When the piece is expected, if its route is a drive.
pub fn arrival_by_drive(state: State, piece: Piece, now: Moment) -> Moment? {
  :drive(name) = piece.place else return none
  drive = state.drives.get(name) else panic("drives are never removed")
  drive.expected_at(now)
}

pub fn Backlog.uses_wire(self) -> Bool { @redirected > 0 or @planned > 0 }

// How many more bytes the wire could carry by the due date. A piece arrives at the end of a whole
// second.
pub fn Backlog.slack(self, rate: WireRate, now: Moment) -> i128 {
  claim every bytes: Size {
    (bytes <= result) == can_carry(@wire_end + bytes, rate, now, @due)
  }

  i128((@due - now).seconds()) * rate - @wire_end
}

pub fn Backlog.is_late(self, rate: WireRate, now: Moment) -> Bool {
  @stranded > 0 or (@uses_wire() and @slack(rate, now) < 0)
}

pub fn Backlog.key(self) -> ForecastKey { ForecastKey { due: @due, specimen: @specimen } }

// With none, it's the start of the order, which every backlog comes after.
pub fn Backlog.comes_after(self, last: ForecastKey?) -> Bool {
  key = last else return true
  @due > key.due or (@due == key.due and @specimen > key.specimen)
}

spec fn is_by_name(backlogs: [Backlog]) -> Bool {
  every later in 0..backlogs.size {
    every earlier in 0..later { backlogs[earlier].specimen < backlogs[later].specimen }
  }
}
