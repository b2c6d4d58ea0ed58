// What each rule in `State.rules` asks of a change. They run at every write, so they start from the
// rows that it edited.
import ./counting { count_of, counts_follow_pieces, is_missing }
import ./state { State }
import ./terms { Name, PieceId }

pub fn scans_only_advance(before: State, after: State) -> Bool {
  after.specimens.all_changes(before.specimens, (_, earlier, later) => {
    was = earlier else return true
    later is some(specimen) and specimen.scan >= was.scan
  })
}

// Whether the change moves some pieces from their drives to the wire, as rescued, and edits no
// other piece, specimen or packing list.
pub fn only_rescues(before: State, after: State) -> Bool {
  after.specimens.all_changes(before.specimens, (_, _, _) => false)
    and after.cargo.all_changes(before.cargo, (_, _, _) => false)
    and after.pieces.all_changes(before.pieces, (_, earlier, later) => {
      (some(was), some(piece)) = (earlier, later) else return false
      was.place is :drive(_)
        and piece.place is :wire(:rescued)
        and piece.id == was.id
        and piece.due == was.due
        and piece.checksum == was.checksum
    })
}

// Why `State.rules` may skip five of its rules for a change that only rescues.
pub proof fn rescues_keep_rules(before: State, after: State) {
  require only_rescues(before, after)
  require after.pieces.has_same_origin(before.pieces)
  require after.specimens.has_same_origin(before.specimens)
  require after.cargo.has_same_origin(before.cargo)

  claim keeps_newest_pieces(before, after)
  claim scans_are_fixed(before, after)
  claim receipts_are_kept(before, after)
  claim pieces_are_listed(before, after)

  // The fifth is `missing_adds_up`. It still holds, since the same pieces are missing, and no count
  // has changed.
  claim every id: PieceId {
    is_missing(after.pieces, id) == is_missing(before.pieces, id)
  }

  claim every name: Name { count_of(after, name) == count_of(before, name) }
}

pub fn scans_are_fixed(before: State, after: State) -> Bool {
  specimens_are_fixed = after.specimens.all_changes(before.specimens, (_, earlier, later) => {
    (some(was), some(specimen)) = (earlier, later) else return true
    specimen.scan != was.scan
      or (specimen.due == was.due and specimen.piece_count == was.piece_count)
  })

  pieces_are_fixed = after.pieces.all_changes(before.pieces, (_, earlier, later) => {
    was = earlier else return true
    piece = later else return true
    piece.id == was.id and piece.due == was.due and piece.checksum == was.checksum
  })

  specimens_are_fixed and pieces_are_fixed
}

// A complete scan is missing no piece, so it can never lose one.
pub fn receipts_are_kept(before: State, after: State) -> Bool {
  after.pieces.all_changes(before.pieces, (id, earlier, later) => {
    piece = later else return true
    was = earlier else return piece.place is not :received
    if was.place is not :received or piece.place is :received { return true }
    piece.place is :wire(:lost) and before.specimens.get(id.specimen)?.missing_count == 1
  })
}

// This can be broken by adding or removing a piece, or by giving a specimen a new scan.
pub fn keeps_newest_pieces(before: State, after: State) -> Bool {
  edits_fit = after.pieces.all_changes(before.pieces, (id, earlier, later) => {
    if earlier is not none and later is not none { return true }
    is_newest = after.specimens.get(id.specimen) is some(specimen)
      and id.scan == specimen.scan
      and id.index < specimen.piece_count
    is_newest == (later is not none)
  })

  rescans_are_whole = after.specimens.all_changes(before.specimens, (name, earlier, later) => {
    specimen = later else return true
    if earlier is some(was) {
      if was.scan == specimen.scan { return true }
      if any index in 0..was.piece_count {
        after.pieces.has(PieceId { specimen: name, scan: was.scan, index })
      } {
        return false
      }
    }

    every index in 0..specimen.piece_count {
      after.pieces.has(PieceId { specimen: name, scan: specimen.scan, index })
    }
  })

  edits_fit and rescans_are_whole
}

pub fn missing_adds_up(before: State, after: State) -> Bool {
  claim if counts_follow_pieces(before, after) { result }

  after.pieces.totals_match(
    before.pieces,
    key: piece => piece.id.specimen,
    amount: piece => if piece.is_missing() { 1 } else { 0 },
    totals: after.specimens,
    totals_before: before.specimens,
    total: specimen => specimen.missing_count,
  )
}

// A Drive's own type keeps its load within its capacity.
pub fn loads_add_up(before: State, after: State) -> Bool {
  after.cargo.totals_match(
    before.cargo,
    key: cargo => cargo.drive,
    amount: cargo => cargo.size,
    totals: after.drives,
    totals_before: before.drives,
    total: drive => drive.load,
  )
}

pub fn sizes_are_real(before: State, after: State) -> Bool {
  after.cargo.all_changes(before.cargo, ((drive, id), _, later) => {
    cargo = later else return true
    cargo.drive == drive and after.pieces.get(id)?.checksum.size == cargo.size
  })
}

pub fn drives_are_fixed(before: State, after: State) -> Bool {
  after.drives.all_changes(before.drives, (_, earlier, later) => {
    was = earlier else return true
    later is some(drive) and drive.capacity == was.capacity and drive.courier == was.courier
  })
}

// Every line adds to the load, and none is ever edited, so the same load means the same list.
pub fn lists_are_final(before: State, after: State) -> Bool {
  after.drives.all_changes(before.drives, (_, earlier, later) => {
    (some(was), some(drive)) = (earlier, later) else return true
    was.stage is :spare | :packing
      or (drive.load == was.load and drive.stage is not :spare | :packing)
  })
}

pub fn pieces_are_listed(before: State, after: State) -> Bool {
  are_listed = after.pieces.all_changes(before.pieces, (id, _, later) => {
    some(:drive(name)) = later?.place else return true
    after.drives.has(name) and after.cargo.has((name, id))
  })

  lists_are_kept = after.cargo.all_old_rows(before.cargo, _ => false)
  are_listed and lists_are_kept
}

pub fn reports_are_true(before: State, after: State) -> Bool {
  after.reports.all_changes(before.reports, (_, earlier, later) => {
    earlier is none
      and later is some(report)
      and after.is_complete(report.specimen, report.scan)
      and not before.is_complete(report.specimen, report.scan)
  })
}

// A watcher waits for the next number, so a gap would hide every later report.
pub fn reports_are_numbered(before: State, after: State) -> Bool {
  after.reports.all_changes(before.reports, (number, _, _) => {
    before.reports.size() < number <= after.reports.size()
  })
}

pub fn reports_are_made_once(before: State, after: State) -> Bool {
  after.specimens.all_changes(before.specimens, (name, _, later) => {
    specimen = later else return true
    if specimen.missing_count > 0 or before.is_complete(name, specimen.scan) { return true }

    added = after.reports.total_change(before.reports, report => {
      if report.specimen == name and report.scan == specimen.scan { 1 } else { 0 }
    })

    added == 1
  })
}
