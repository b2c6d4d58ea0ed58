// Moves stranded pieces to the wire. Each batch is one change, which surveys the records afresh and
// moves whole specimens. So nothing can come between judging a specimen and moving it, and a crash
// can't split one.
import ./backlogs { Backlog, ForecastKey }
import ./counting
import ./packing { only_moves_pieces }
import ./timing_proofs {
  Mark, can_carry, delay_at, end_of, is_in_lot, is_on_time, is_true_to, pieces_up_to,
  stranded_total,
}
import ./state { State }
import ./terms { Name, PieceId, WireRate, max_pieces_per_scan }
import ./triage
import ./validity { is_valid }

// Other writers wait for a batch, and a change may only write 64 MiB. But each batch walks all of
// the pieces, so with many more batches, rescuing a million would be slower than packing them.
const pieces_per_batch = 128_000

// How far a rescue has got. It isn't saved, since it's safe to start again.
pub data Tally {
  last: ForecastKey? = none,
  is_done: Bool = false,
  specimens: Int = 0,
  pieces: Int = 0,
  still_late: Int = 0,
}

pub fn rescue_batch(
  edit state: State,
  so_far: Tally,
  rate: WireRate,
  now: Moment,
  batch_size: Int = pieces_per_batch,
) -> Tally {
  // **No specimen that was on time becomes late, and one whose pieces move is then on time.**
  claim if is_valid(old state) {
    every name: Name { is_spared(old state, state, name, rate, now) }
  }

  // **A specimen's stranded pieces move all together or not at all,** and nothing else changes.
  claim if is_valid(old state) {
    every name: Name {
      is_untouched(old state, state, name) or is_rescued(old state, state, name, now)
    }
  }

  claim keeps_records(old state, state)

  all = backlogs.survey(state, now)
  chosen = triage.choose(all, rate, now, so_far.last, batch_size)
  move_chosen(edit state, all, chosen, now)

  prove if is_valid(old state) {
    every name: Name { is_spared(old state, state, name, rate, now) }
  } by {
    prove every name: Name { is_spared(old state, state, name, rate, now) } by {
      if all.find_where(backlog => backlog.specimen == name) is some(at) {
        timing_proofs.backlog_shows_lateness(all[at], old state, rate, now)
        ends_on_time(old state, state, all[at], rate, now)
      }
    }
  }

  pieces = chosen.sum(at => all[at].stranded_pieces)
  Tally {
    last: chosen.last().map(at => all[at].key()),
    is_done: pieces < batch_size,
    specimens: so_far.specimens + chosen.size,
    pieces: so_far.pieces + pieces,
    still_late: all.count(backlog => backlog.is_late(rate, now)) - chosen.size,
  }
}

fn move_chosen(edit state: State, all: [Backlog], chosen: [Size], now: Moment) {
  spec is_sound = is_valid(old state)
    and every backlog in all { is_true_to(backlog, old state, now) }
  claim keeps_records(old state, state)
  claim if is_sound { has_rescued(old state, state, all, chosen, now) }

  for done, at in chosen {
    invariant keeps_records(old state, state)
    invariant if is_sound { has_rescued(old state, state, all, chosen[..done], now) }
    invariant if is_sound {
      every name: Name {
        stranded_total(state, name, now) <= stranded_total(old state, name, now)
      }
    }

    move_stranded(edit state, all[at].specimen, now)
  }
}

fn move_stranded(edit state: State, name: Name, now: Moment) {
  claim identical(state, State { ..old state, pieces: state.pieces })
  claim if is_valid(old state) { has_moved(old state, state, name, max_pieces_per_scan, now) }
  claim if is_valid(old state) { only_moves_pieces(old state, state) }
  claim if is_valid(old state) { totals_follow(old state, state, name, now) }
  claim if is_valid(old state) { is_valid(state) } by {
    counting.other_counts_hold(old state, state, none)
  }

  specimen = state.specimens.get(name) else panic("every piece has a specimen")
  for index in 0..specimen.piece_count {
    invariant if is_valid(old state) { has_moved(old state, state, name, index, now) }
    invariant if is_valid(old state) { only_moves_pieces(old state, state) }
    invariant if is_valid(old state) { totals_follow(old state, state, name, now) }

    id = PieceId { specimen: name, scan: specimen.scan, index }
    var piece = state.pieces.get(id) else panic("a specimen's newest scan has all of its pieces")
    if backlogs.arrival_by_drive(state, piece, now) is some(arrival) and arrival > piece.due {
      piece.rescue()
      state.pieces.put(id, piece)
    }
  }
}

spec fn is_spared(before: State, after: State, name: Name, rate: WireRate, now: Moment) -> Bool {
  if is_on_time(before, name, rate, now) or not is_untouched(before, after, name) {
    is_on_time(after, name, rate, now)
  }
}

// Whether the stranded among the specimen's first `count` pieces were moved, and no other piece
// was.
spec fn has_moved(before: State, after: State, name: Name, count: Int, now: Moment) -> Bool {
  every id: PieceId {
    if id.index < count and is_in_lot(before, id, name, :stranded, now) {
      after.pieces.row(id)?.place == :wire(:rescued)
    } else {
      after.pieces.row(id) == before.pieces.row(id)
    }
  }
}

spec fn is_untouched(before: State, after: State, name: Name) -> Bool {
  every id: PieceId {
    if id.specimen == name { after.pieces.row(id) == before.pieces.row(id) }
  }
}

spec fn is_rescued(before: State, after: State, name: Name, now: Moment) -> Bool {
  every id: PieceId {
    if id.specimen == name {
      if is_in_lot(before, id, name, :stranded, now) {
        after.pieces.row(id)?.place == :wire(:rescued)
      } else {
        after.pieces.row(id) == before.pieces.row(id)
      }
    }
  }
}

// Whether nothing has changed but some pieces' routes.
spec fn keeps_records(before: State, after: State) -> Bool {
  identical(after, State { ..before, pieces: after.pieces })
    and if is_valid(before) { is_valid(after) and only_moves_pieces(before, after) }
}

// Whether the queue has grown by just the bytes that are no longer stranded, at this specimen's
// turn.
spec fn totals_follow(before: State, after: State, name: Name, now: Moment) -> Bool {
  specimen = before.specimens.row(name) else return false
  moved = stranded_total(before, name, now) - stranded_total(after, name, now)
  0 <= moved <= stranded_total(before, name, now)
    and (every other: Name {
      other == name or stranded_total(after, other, now) == stranded_total(before, other, now)
    })
    and every mark: Mark {
      pieces_up_to(after, now, mark)
        == pieces_up_to(before, now, mark)
          + if mark.covers(specimen.due, false, name) { moved } else { 0 }
    }
}

// Whether just the chosen backlogs' specimens were rescued, and what that does to the queue.
spec fn has_rescued(
  before: State,
  after: State,
  all: [Backlog],
  chosen: [Size],
  now: Moment,
) -> Bool {
  (every name: Name {
    if any at in chosen { all.get(at)?.specimen == name } {
      is_rescued(before, after, name, now)
    } else {
      is_untouched(before, after, name)
    }
  })
    and every mark: Mark {
      pieces_up_to(after, now, mark)
        <= pieces_up_to(before, now, mark) + delay_at(mark, all, chosen)
    }
}

// A specimen with nothing stranded is on time if the wire still reaches its backlog's end in time.
proof fn ends_on_time(before: State, after: State, backlog: Backlog, rate: WireRate, now: Moment) {
  require is_valid(before) and keeps_records(before, after) and is_true_to(backlog, before, now)

  spec name = backlog.specimen
  spec is_reached = can_carry(pieces_up_to(after, now, end_of(backlog)), rate, now, backlog.due)
  claim if is_rescued(before, after, name, now) and is_reached {
    is_on_time(after, name, rate, now)
  }

  claim if is_untouched(before, after, name)
      and backlog.stranded == 0
      and (is_reached or not backlog.uses_wire()) {
    is_on_time(after, name, rate, now)
  }

  timing_proofs.totals_show_pieces(backlog, before, :redirected, now)
  timing_proofs.totals_show_pieces(backlog, before, :planned, now)
  timing_proofs.totals_show_pieces(backlog, before, :stranded, now)
  if is_reached {
    timing_proofs.mark_covers_pieces(after, end_of(backlog), rate, now)
  }
}
