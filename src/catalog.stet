// The collection's scans. Each function edits a draft of the State, which is discarded if it fails.
import ./archive { Verified }
import ./counting { counts_follow_pieces, is_among, missing_among, newly_missing }
import ./pieces { Piece }
import ./refusal { Refusal }
import ./state { Completion, Specimen, State, max_pieces }
import ./terms { Checksum, Name, PieceId, ScanNumber }
import ./validity { has_newest_pieces, is_valid }

// Records a specimen's first scan, or a newer one. Announcing the same scan again changes nothing.
pub fn announce(
  edit state: State,
  name: Name,
  scan: ScanNumber,
  due: Moment,
  checksums: [Checksum],
) {
  require 1 <= checksums.size <= terms.max_pieces_per_scan

  // **An older scan never replaces a newer one.**
  claim if (old state).specimens.row(name) is some(known) and scan < known.scan {
    fails :stale and identical(state, old state)
  }

  // A newer scan is only refused for lack of room. Its pieces go on the wire, just as they were
  // given.
  claim if ((old state).specimens.row(name)?.scan else 0) < scan {
    succeeds or (fails :full and (old state).pieces.size() + checksums.size > 1_000_000)
  }

  claim if succeeds and ((old state).specimens.row(name)?.scan else 0) < scan {
    every id: PieceId {
      if is_among(id, name, scan, checksums.size) {
        state.pieces.row(id) is some(piece)
          and piece.checksum == checksums[id.index]
          and piece.due == due
          and piece.place is :wire(_)
      }
    }
  }

  claim if succeeds and is_valid(old state) { is_valid(state) }
  claim if succeeds and is_valid(old state) { counts_follow_pieces(old state, state) }

  is_rescan = state.specimens.has(name)
  if state.specimens.get(name) is some(known) {
    if scan < known.scan { fail Refusal.stale }

    if scan == known.scan {
      known_pieces = state.pieces_of(name)
      is_repeat = due == known.due and known_pieces.map(piece => piece.checksum) == checksums
      if not is_repeat { fail Refusal.conflict }
      return
    }

    remove_pieces(edit state, name, known)
  }

  if state.pieces.size() + checksums.size > max_pieces { fail Refusal.full }
  add_pieces(edit state, name, scan, due, checksums, is_rescan)
  state.specimens.put(name, Specimen {
    scan,
    due,
    piece_count: checksums.size,
    missing_count: checksums.size,
  })

  prove if is_valid(old state) { is_valid(state) } by {
    counting.other_counts_hold(old state, state, name)
    counting.all_missing(state, name, scan, checksums.size)
  }
}

fn remove_pieces(edit state: State, name: Name, known: Specimen) {
  claim has_removed(old state, state, name, known.scan, known.piece_count)
  claim state.pieces.size() <= (old state).pieces.size()

  for index in 0..known.piece_count {
    state.pieces.remove(PieceId { specimen: name, scan: known.scan, index })
  }
}

// Whether just the scan's first `count` pieces are gone, and what that does to the counts.
spec fn has_removed(before: State, after: State, name: Name, scan: ScanNumber, count: Int) -> Bool {
  (every id: PieceId {
    after.pieces.row(id)
      == if is_among(id, name, scan, count) { none } else { before.pieces.row(id) }
  })
    and if has_newest_pieces(before) {
      every other: Name {
        newly_missing(before, after, other)
          == some(if other == name { -missing_among(before.pieces, name, scan, count) } else { 0 })
      }
    }
}

fn add_pieces(
  edit state: State,
  name: Name,
  scan: ScanNumber,
  due: Moment,
  checksums: [Checksum],
  is_rescan: Bool,
) {
  claim has_added(old state, state, name, scan, due, checksums)

  for index, checksum in checksums {
    id = PieceId { specimen: name, scan, index }
    state.pieces.insert(id, Piece(id, due, checksum, is_rescan))
  }
}

// Whether just these pieces are new, all on the wire, and what that does to the counts.
spec fn has_added(
  before: State,
  after: State,
  name: Name,
  scan: ScanNumber,
  due: Moment,
  checksums: [Checksum],
) -> Bool {
  (every id: PieceId {
    if is_among(id, name, scan, checksums.size) {
      after.pieces.row(id) is some(piece)
        and piece.id == id
        and piece.due == due
        and piece.checksum == checksums[id.index]
        and piece.place is :wire(_)
    } else {
      after.pieces.row(id) == before.pieces.row(id)
    }
  })
    and every other: Name {
      newly_missing(before, after, other) == some(if other == name { checksums.size } else { 0 })
    }
}

// What a verified piece turned out to be. `complete` is for the one that its scan was waiting for.
pub type Receipt = received | complete | duplicate

// The specimen may have been rescanned, or the piece received by another route, while it was read.
pub fn receive(edit state: State, verified: Verified, now: Moment) -> Receipt {
  // A piece of an older scan changes nothing, and no piece ever changes another.
  claim if (old state).specimens.row(verified.id.specimen) is some(known)
      and verified.id.scan < known.scan {
    fails :stale and identical(state, old state)
  }

  claim state.pieces.differs_only_at(old state.pieces, verified.id)
  claim if succeeds and is_valid(old state) { is_valid(state) }

  // A good copy of a piece of the newest scan is never refused, and the receipt is true.
  claim if is_valid(old state) and (old state).pieces.row(verified.id) is some(was) {
    succeeds
      and state.pieces.row(verified.id)?.place == :received
      and (result is :duplicate) == (was.place is :received)
      and (result is :complete)
        == (was.place is not :received
          and state.specimens.row(verified.id.specimen)?.missing_count == 0)
  }

  id = verified.id
  var piece = state.piece(id)
  if not piece.is_missing() { return :duplicate }
  piece.receive(verified)
  state.pieces.put(id, piece)

  specimen = state.specimen(id.specimen)
  missing_count = specimen.missing_count - 1
  state.specimens.put(id.specimen, Specimen { ..specimen, missing_count })
  prove if is_valid(old state) { validity.counts_missing_pieces(state) } by {
    counting.other_counts_hold(old state, state, id.specimen)
    counting.one_less_missing(old state, state, id, specimen.piece_count)
  }

  if missing_count > 0 { return :received }

  report = Completion { specimen: id.specimen, scan: id.scan, at: now, due: specimen.due }
  state.completions.insert(state.completions.size() + 1, report)
  :complete
}
