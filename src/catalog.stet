// The collection's scans. Each function edits a draft of the State, which is discarded if it fails.
import ./archive { Inventory, Verified }
import ./counting {
  count_of, counts_follow_pieces, is_among, is_missing, missing_among, newly_missing,
}
import ./pieces { Piece }
import ./refusal { Refusal }
import ./state { Report, Rescan, Specimen, State, max_pieces }
import ./terms { Checksum, Name, PieceCount, PieceId, PieceIndex, ScanNumber }
import ./validity { has_newest_pieces, is_valid }

// Records a specimen's first scan, or a newer one. Announcing the same scan again changes nothing.
pub fn announce(
  edit state: State,
  name: Name,
  scan: ScanNumber,
  due: Moment,
  checksums: [Checksum],
) {
  require 1 <= checksums.size <= terms.max_pieces_per_scan

  // **An older scan never replaces a newer one.**
  claim if (old state).specimens.row(name) is some(known) and scan < known.scan {
    fails :stale and identical(state, old state)
  }

  // A newer scan is only refused for lack of room. Its pieces go on the wire, just as they were
  // given.
  claim if ((old state).specimens.row(name)?.scan else 0) < scan {
    succeeds or (fails :full and (old state).pieces.size() + checksums.size > 1_000_000)
  }

  claim if succeeds and ((old state).specimens.row(name)?.scan else 0) < scan {
    every id: PieceId {
      if is_among(id, name, scan, checksums.size) {
        state.pieces.row(id) is some(piece)
          and piece.checksum == checksums[id.index]
          and piece.due == due
          and piece.place is :wire(_)
      }
    }
  }

  // **A piece whose size or checksum has changed is never kept,** nor one that wasn't received.
  // Every other piece of the scan that it replaces is put on record, to be kept.
  claim if succeeds
      and has_newest_pieces(old state)
      and (old state).specimens.row(name) is some(known)
      and known.scan < scan {
    every id: PieceId {
      if id.specimen == name {
        is_to_be_kept(state, id) == is_keepable(old state, id, checksums)
      }
    }
  }

  // A repeat leaves that as it is, and so does any other specimen's scan.
  claim if (old state).specimens.row(name)?.scan == scan { identical(state, old state) }
  claim every other: Name {
    if other != name {
      state.unfinished_rescans.row(other) == (old state).unfinished_rescans.row(other)
    }
  }

  claim if succeeds and is_valid(old state) { is_valid(state) }
  claim if succeeds and is_valid(old state) { counts_follow_pieces(old state, state) }

  is_rescan = state.specimens.has(name)
  if state.specimens.get(name) is some(known) {
    if scan < known.scan { fail Refusal.stale }

    if scan == known.scan {
      known_pieces = state.pieces_of(name)
      is_repeat = due == known.due and known_pieces.map(piece => piece.checksum) == checksums
      if not is_repeat { fail Refusal.conflict }
      return
    }

    unchanged = keepable(state, name, known, checksums)
    if unchanged.is_empty() {
      state.unfinished_rescans.remove(name)
    } else {
      state.unfinished_rescans.put(name, Rescan { older: known.scan, unchanged })
    }

    remove_pieces(edit state, name, known)
  }

  if state.pieces.size() + checksums.size > max_pieces { fail Refusal.full }
  add_pieces(edit state, name, scan, due, checksums, is_rescan)
  state.specimens.put(name, Specimen {
    scan,
    due,
    piece_count: checksums.size,
    missing_count: checksums.size,
  })

  prove if is_valid(old state) { is_valid(state) } by {
    counting.other_counts_hold(old state, state, name)
    counting.all_missing(state, name, scan, checksums.size)
  }
}

fn remove_pieces(edit state: State, name: Name, known: Specimen) {
  claim has_removed(old state, state, name, known.scan, known.piece_count)
  claim state.pieces.size() <= (old state).pieces.size()

  for index in 0..known.piece_count {
    state.pieces.remove(PieceId { specimen: name, scan: known.scan, index })
  }
}

// Whether just the scan's first `count` pieces are gone, and what that does to the counts.
spec fn has_removed(before: State, after: State, name: Name, scan: ScanNumber, count: Int) -> Bool {
  (every id: PieceId {
    after.pieces.row(id)
      == if is_among(id, name, scan, count) { none } else { before.pieces.row(id) }
  })
    and if has_newest_pieces(before) {
      every other: Name {
        newly_missing(before, after, other)
          == some(if other == name { -missing_among(before.pieces, name, scan, count) } else { 0 })
      }
    }
}

fn add_pieces(
  edit state: State,
  name: Name,
  scan: ScanNumber,
  due: Moment,
  checksums: [Checksum],
  is_rescan: Bool,
) {
  claim has_added(old state, state, name, scan, due, checksums)

  for index, checksum in checksums {
    id = PieceId { specimen: name, scan, index }
    state.pieces.insert(id, Piece(id, due, checksum, is_rescan))
  }
}

// Whether just these pieces are new, all on the wire, and what that does to the counts.
spec fn has_added(
  before: State,
  after: State,
  name: Name,
  scan: ScanNumber,
  due: Moment,
  checksums: [Checksum],
) -> Bool {
  (every id: PieceId {
    if is_among(id, name, scan, checksums.size) {
      after.pieces.row(id) is some(piece)
        and piece.id == id
        and piece.due == due
        and piece.checksum == checksums[id.index]
        and piece.place is :wire(_)
    } else {
      after.pieces.row(id) == before.pieces.row(id)
    }
  })
    and every other: Name {
      newly_missing(before, after, other) == some(if other == name { checksums.size } else { 0 })
    }
}

// Returns the indexes of the known scan's received pieces that have these checksums, in order.
fn keepable(state: State, name: Name, known: Specimen, checksums: [Checksum]) -> List<PieceIndex> {
  claim every index: PieceIndex {
    result.has(index)
      == (index < known.piece_count
        and is_keepable(state, PieceId { specimen: name, scan: known.scan, index }, checksums))
  }

  var found = List<PieceIndex>()
  for index in 0..min(known.piece_count, checksums.size) {
    id = PieceId { specimen: name, scan: known.scan, index }
    piece = state.pieces.get(id) else panic("a specimen's newest scan has all of its pieces")
    if not piece.is_missing() and piece.checksum == checksums[index] { found.push(index) }
  }

  found
}

spec fn is_keepable(state: State, id: PieceId, checksums: [Checksum]) -> Bool {
  state.pieces.row(id) is some(piece)
    and piece.place is :received
    and checksums.get(id.index) is some(announced)
    and announced.size == piece.checksum.size
    and announced.sha256 == piece.checksum.sha256
}

spec fn is_to_be_kept(state: State, older: PieceId) -> Bool {
  state.unfinished_rescans.row(older.specimen) is some(rescan)
    and rescan.older == older.scan
    and rescan.unchanged.has(older.index)
}

// What a verified piece turned out to be. `complete` is for the one that its scan was waiting for.
pub type Receipt = received | complete | duplicate

// The piece is the last that its scan is missing, so it can't be received without an inventory.
pub data NeedsInventory { piece_count: PieceCount }

// The specimen may have been rescanned, or the piece received by another route, while it was read.
// Which piece is the last is only settled here, since several may arrive together.
pub fn receive(
  edit state: State,
  verified: Verified,
  inventory: Inventory?,
  now: Moment,
) -> Receipt {
  require if inventory is some(found) { found.covers(verified.id) }

  // A piece of an older scan changes nothing.
  claim if (old state).specimens.row(verified.id.specimen) is some(known)
      and verified.id.scan < known.scan {
    fails :stale and identical(state, old state)
  }

  claim if succeeds and is_valid(old state) { is_valid(state) }
  claim if succeeds and is_valid(old state) { counts_follow_pieces(old state, state) }

  // A good copy of a piece of the newest scan is never refused, and the receipt is true.
  claim if is_valid(old state) and (old state).pieces.row(verified.id) is some(was) {
    if inventory is none and is_last(old state, verified.id) {
      fails NeedsInventory and identical(state, old state)
    } else {
      succeeds
        and (result is :duplicate) == (was.place is :received)
        and (result is :complete)
          == (was.place is not :received
            and state.specimens.row(verified.id.specimen)?.missing_count == 0)
    }
  }

  // **A scan is complete only if each of its files was found, at the size that was announced.**
  claim if succeeds and is_valid(old state) and result is :complete {
    inventory is some(found) and every id: PieceId {
      if id.specimen == verified.id.specimen and state.pieces.row(id) is some(piece) {
        found.sizes.get(id.index) is some(size) and size == piece.checksum.size
      }
    }
  } by {
    validity.complete_means_received(state, verified.id.specimen)
  }

  // The piece is received, and no other changes, except that the last one sends those whose files
  // are gone back to the wire.
  claim if succeeds and is_valid(old state) {
    every id: PieceId {
      if is_last(old state, verified.id)
          and inventory is some(found)
          and is_gone(old state, found, id) {
        state.pieces.row(id)?.place == :wire(:lost)
      } else if id == verified.id {
        state.pieces.row(id)?.place == :received
      } else {
        state.pieces.row(id) == (old state).pieces.row(id)
      }
    }
  }

  id = verified.id
  piece = state.piece(id)
  specimen = state.specimen(id.specimen)
  if piece.is_missing() and specimen.missing_count == 1 {
    found = inventory else fail NeedsInventory { piece_count: specimen.piece_count }
    requeue_lost(edit state, found, specimen.piece_count)

    // Even the file that was just saved may be gone.
    if not found.has_whole(id, piece.checksum) { return :received }
  }

  mark_received(edit state, verified, now)
}

fn mark_received(edit state: State, verified: Verified, now: Moment) -> Receipt {
  claim if succeeds and is_valid(old state) { is_valid(state) }

  id = verified.id
  var piece = state.piece(id)
  if not piece.is_missing() { return :duplicate }
  piece.receive(verified)
  state.pieces.put(id, piece)

  specimen = state.specimen(id.specimen)
  missing_count = specimen.missing_count - 1
  state.specimens.put(id.specimen, Specimen { ..specimen, missing_count })
  prove if is_valid(old state) { validity.counts_missing_pieces(state) } by {
    counting.other_counts_hold(old state, state, id.specimen)
    counting.one_less_missing(old state, state, id, specimen.piece_count)
  }

  if missing_count > 0 { return :received }

  report = Report { specimen: id.specimen, scan: id.scan, at: now, due: specimen.due }
  state.reports.insert(state.reports.size() + 1, report)
  :complete
}

fn requeue_lost(edit state: State, found: Inventory, piece_count: PieceCount) {
  claim has_requeued(old state, state, found, piece_count)

  for index in 0..piece_count {
    invariant has_requeued(old state, state, found, index)

    id = PieceId { specimen: found.specimen, scan: found.scan, index }
    piece = state.pieces.get(id) else panic("a specimen's newest scan has all of its pieces")
    if not found.has_whole(id, piece.checksum) { mark_lost(edit state, id, found) }
  }
}

fn mark_lost(edit state: State, id: PieceId, found: Inventory) {
  claim if is_valid(old state) and count_of(old state, id.specimen) > 0 { is_valid(state) }

  var piece = state.pieces.get(id) else panic("a specimen's newest scan has all of its pieces")
  was_received = not piece.is_missing()
  piece.lose(found)
  state.pieces.put(id, piece)
  if not was_received { return }

  specimen = state.specimens.get(id.specimen) else panic("every piece has a specimen")
  state.specimens.put(id.specimen, Specimen {
    ..specimen,
    missing_count: specimen.missing_count + 1,
  })

  prove if is_valid(old state) { validity.counts_missing_pieces(state) } by {
    // Losing a piece is receiving it in reverse.
    counting.one_less_missing(state, old state, id, specimen.piece_count)
  }
}

// Whether just the gone files among the first `count` have been requeued, and counted as missing.
spec fn has_requeued(before: State, after: State, found: Inventory, count: Int) -> Bool {
  (every id: PieceId {
    if id.index < count and is_gone(before, found, id) {
      before.pieces.row(id) is some(was)
        and after.pieces.row(id) is some(piece)
        and piece.id == was.id
        and piece.due == was.due
        and piece.checksum == was.checksum
        and piece.place is :wire(:lost)
    } else {
      after.pieces.row(id) == before.pieces.row(id)
    }
  })
    and (every name: Name {
      if name == found.specimen and before.specimens.row(name) is some(was) {
        after.specimens.row(name) is some(specimen)
          and specimen.scan == was.scan
          and specimen.due == was.due
          and specimen.piece_count == was.piece_count
          and specimen.missing_count >= was.missing_count
      } else {
        after.specimens.row(name) == before.specimens.row(name)
      }
    })
    and if is_valid(before) and count_of(before, found.specimen) > 0 {
      is_valid(after) and counts_follow_pieces(before, after)
    }
}

// Whether its scan is missing this piece and no other.
spec fn is_last(state: State, id: PieceId) -> Bool {
  is_missing(state.pieces, id) and state.specimens.row(id.specimen)?.missing_count == 1
}

// Whether the inventory is of this piece's scan, and doesn't have its file at the announced size.
spec fn is_gone(state: State, found: Inventory, id: PieceId) -> Bool {
  id.specimen == found.specimen
    and id.scan == found.scan
    and state.pieces.row(id) is some(piece)
    and not (found.sizes.get(id.index) is some(size) and size == piece.checksum.size)
}
