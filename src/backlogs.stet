// What each incomplete specimen is still waiting for, and how far back in the wire's queue that is.
// One walk of the pieces gives all of it, which is far quicker than listing the queue.
import ./lateness { is_in_time }
import ./pieces { Piece }
import ./state { State }
import ./terms { Name, PieceId, WireRate }

// One specimen's missing pieces, in bytes. Those that a drive will bring in time need no total.
pub data Backlog {
  specimen: Name,
  due: Moment,
  redirected: Size = 0,  // On the wire, ahead of all the planned pieces that are due with them.
  planned: Size = 0,
  stranded: Size = 0,
  stranded_pieces: Size = 0,
  // The length of the wire's queue up to its last piece there, or up to where a rescued one would
  // go.
  wire_end: Size = 0,
}

// Returns the backlogs by due date, and then by name.
pub fn survey(state: State, now: Moment) -> List<Backlog> {
  var backlogs = by_name(state, now)
  backlogs.sort_by_int(backlog => backlog.due.micros())
  line_up(edit backlogs)
  backlogs
}

fn by_name(state: State, now: Moment) -> List<Backlog> {
  var backlogs = List<Backlog>()
  for row in state.pieces.all() {
    piece = row.value()
    if not piece.is_missing() { continue }
    if backlogs.last() is not some(last) or last.specimen != piece.id.specimen {
      backlogs.push(Backlog { specimen: piece.id.specimen, due: piece.due })
    }

    edit backlog = backlogs[backlogs.size - 1]
    size = piece.checksum.size
    match arrival_by_drive(state, piece, now) {
      some(arrival) => if arrival > piece.due {
        backlog.stranded += size
        backlog.stranded_pieces += 1
      }
      none if piece.place is :wire(:planned) => backlog.planned += size
      none => backlog.redirected += size
    }
  }

  backlogs
}

// Follows the order of `Piece.turn`. For each due date, the wire carries every specimen's
// redirected pieces, and then their planned ones.
fn line_up(edit backlogs: [Backlog]) {
  var redirected_end: Size = 0, planned_end: Size = 0
  for at in 0..backlogs.size {
    due = backlogs[at].due
    if at == 0 or backlogs[at - 1].due != due {
      redirected_end = planned_end
      planned_end += redirected_on(backlogs[at..], due)
    }

    edit backlog = backlogs[at]
    redirected_end += backlog.redirected
    planned_end += backlog.planned
    backlog.wire_end = if backlog.planned > 0 { planned_end } else { redirected_end }
  }
}

// The redirected bytes of the first backlogs, as far as they have this due date.
fn redirected_on(backlogs: [Backlog], due: Moment) -> Size {
  var bytes: Size = 0
  for backlog in backlogs {
    if backlog.due != due { break }
    bytes += backlog.redirected
  }

  bytes
}

// When the piece is expected, if its route is a drive.
pub fn arrival_by_drive(state: State, piece: Piece, now: Moment) -> Moment? {
  :drive(name) = piece.place else return none
  drive = state.drives.get(name) else panic("drives are never removed")
  drive.expected_at(now)
}

pub fn Backlog.uses_wire(self) -> Bool { @redirected > 0 or @planned > 0 }

// How many more bytes the wire could carry by the due date. A piece arrives at the end of a whole
// second.
pub fn Backlog.slack(self, rate: WireRate, now: Moment) -> i128 {
  i128((@due - now).seconds()) * rate - @wire_end
}

pub fn Backlog.is_late(self, rate: WireRate, now: Moment) -> Bool {
  @stranded > 0 or (@uses_wire() and @slack(rate, now) < 0)
}

// The position is a specimen's due date and name, or none for the start.
pub fn Backlog.comes_after(self, position: (Moment, Name)?) -> Bool {
  (due, specimen) = position else return true
  @due > due or (@due == due and @specimen > specimen)
}

// Whether the piece's route is a drive, and it's expected after its due date.
pub spec fn is_stranded(state: State, id: PieceId, now: Moment) -> Bool {
  state.pieces.row(id) is some(piece)
    and piece.place is :drive(name)
    and not is_in_time(state, name, piece.due, now)
}
