// Moves stranded pieces to the wire. Each batch is one change, which surveys the records afresh and
// moves whole specimens. So nothing can come between judging a specimen and moving it, and a crash
// can't split one.
import ./backlogs
import ./counting
import ./packing { only_moves_pieces }
import ./queueing { is_in_lot }
import ./state { State }
import ./terms { Name, PieceId, WireRate, max_pieces_per_scan }
import ./triage
import ./validity { is_valid }

// Other writers wait for a batch, and a change may only write 64 MiB. But each batch walks all of
// the pieces, so with many more batches, rescuing a million would be slower than packing them.
const pieces_per_batch = 128_000

// How far a rescue has got. It isn't saved, since it's safe to start again.
pub data Tally {
  last: (Moment, Name)? = none,
  is_done: Bool = false,
  specimens: Int = 0,
  pieces: Int = 0,
  still_late: Int = 0,
}

pub fn rescue_batch(
  edit state: State,
  so_far: Tally,
  rate: WireRate,
  now: Moment,
  batch_size: Int = pieces_per_batch,
) -> Tally {
  // **A specimen's stranded pieces move all together or not at all,** and nothing else changes.
  claim identical(state, State { ..old state, pieces: state.pieces })
  claim if is_valid(old state) {
    every name: Name {
      is_untouched(old state, state, name) or is_rescued(old state, state, name, now)
    }
  }

  claim if is_valid(old state) { only_moves_pieces(old state, state) }
  claim if is_valid(old state) { is_valid(state) }

  all = backlogs.survey(state, now)
  chosen = triage.choose(all, rate, now, so_far.last, batch_size)
  for at in chosen {
    invariant identical(state, State { ..old state, pieces: state.pieces })
    invariant if is_valid(old state) { only_moves_pieces(old state, state) and is_valid(state) }
    invariant if is_valid(old state) {
      every name: Name {
        is_untouched(old state, state, name) or is_rescued(old state, state, name, now)
      }
    }

    move_stranded(edit state, all[at].specimen, now)
  }

  pieces = chosen.sum(at => all[at].stranded_pieces)
  Tally {
    last: chosen.last().map(at => (all[at].due, all[at].specimen)),
    is_done: pieces < batch_size,
    specimens: so_far.specimens + chosen.size,
    pieces: so_far.pieces + pieces,
    still_late: all.count(backlog => backlog.is_late(rate, now)) - chosen.size,
  }
}

fn move_stranded(edit state: State, name: Name, now: Moment) {
  claim identical(state, State { ..old state, pieces: state.pieces })
  claim if is_valid(old state) { has_moved(old state, state, name, max_pieces_per_scan, now) }
  claim if is_valid(old state) { only_moves_pieces(old state, state) }
  claim if is_valid(old state) { is_valid(state) } by {
    counting.other_counts_hold(old state, state, none)
  }

  specimen = state.specimens.get(name) else panic("every piece has a specimen")
  for index in 0..specimen.piece_count {
    invariant if is_valid(old state) { has_moved(old state, state, name, index, now) }
    invariant if is_valid(old state) { only_moves_pieces(old state, state) }

    id = PieceId { specimen: name, scan: specimen.scan, index }
    var piece = state.pieces.get(id) else panic("a specimen's newest scan has all of its pieces")
    if backlogs.arrival_by_drive(state, piece, now) is some(arrival) and arrival > piece.due {
      piece.rescue()
      state.pieces.put(id, piece)
    }
  }
}

// Whether the stranded among the specimen's first `count` pieces were moved, and no other piece
// was.
spec fn has_moved(before: State, after: State, name: Name, count: Int, now: Moment) -> Bool {
  every id: PieceId {
    if id.index < count and is_in_lot(before, id, name, :stranded, now) {
      after.pieces.row(id)?.place == :wire(:rescued)
    } else {
      after.pieces.row(id) == before.pieces.row(id)
    }
  }
}

spec fn is_untouched(before: State, after: State, name: Name) -> Bool {
  every id: PieceId {
    if id.specimen == name { after.pieces.row(id) == before.pieces.row(id) }
  }
}

spec fn is_rescued(before: State, after: State, name: Name, now: Moment) -> Bool {
  every id: PieceId {
    if id.specimen == name {
      if is_in_lot(before, id, name, :stranded, now) {
        after.pieces.row(id)?.place == :wire(:rescued)
      } else {
        after.pieces.row(id) == before.pieces.row(id)
      }
    }
  }
}
