// Moves stranded pieces to the wire. Each batch is one change, which surveys the records afresh and
// moves whole specimens. So nothing can come between judging a specimen and moving it, and a crash
// can't split one.
import ./backlogs
import ./state { State }
import ./terms { Name, PieceId, WireRate }
import ./triage

// Other writers wait for a batch, and a change may only write 64 MiB. But each batch walks all of
// the pieces, so with many more batches, rescuing a million would be slower than packing them.
const pieces_per_batch = 128_000

// How far a rescue has got. It isn't saved, since it's safe to start again.
pub data Tally {
  last: (Moment, Name)? = none,
  is_done: Bool = false,
  specimens: Int = 0,
  pieces: Int = 0,
  still_late: Int = 0,
}

pub fn rescue_batch(
  edit state: State,
  so_far: Tally,
  rate: WireRate,
  now: Moment,
  batch_size: Int = pieces_per_batch,
) -> Tally {
  all = backlogs.survey(state, now)
  chosen = triage.choose(all, rate, now, so_far.last, batch_size)
  for at in chosen { move_stranded(edit state, all[at].specimen, now) }

  pieces = chosen.sum(at => all[at].stranded_pieces)
  Tally {
    last: chosen.last().map(at => (all[at].due, all[at].specimen)),
    is_done: pieces < batch_size,
    specimens: so_far.specimens + chosen.size,
    pieces: so_far.pieces + pieces,
    still_late: all.count(backlog => backlog.is_late(rate, now)) - chosen.size,
  }
}

fn move_stranded(edit state: State, name: Name, now: Moment) {
  specimen = state.specimens.get(name) else panic("every piece has a specimen")
  for index in 0..specimen.piece_count {
    id = PieceId { specimen: name, scan: specimen.scan, index }
    var piece = state.pieces.get(id) else panic("a specimen's newest scan has all of its pieces")
    if backlogs.arrival_by_drive(state, piece, now) is some(arrival) and arrival > piece.due {
      piece.rescue()
      state.pieces.put(id, piece)
    }
  }
}
