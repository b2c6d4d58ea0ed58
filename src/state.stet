// The stored data, and the rules that every change to it has to follow.
import server/saved_state
import server/store
import ./changes
import ./drives { Drive }
import ./pieces { Piece, Turn }
import ./refusal { Refusal }
import ./terms { Name, PieceCount, PieceId, PieceIndex, PieceSize, ScanNumber }
import ./validity { is_valid }

// With pieces of the largest size, that's nearly a pebibyte.
pub const max_pieces = 1_000_000
pub const max_drives = 10_000

// A specimen's newest scan.
pub data Specimen { scan: ScanNumber, due: Moment, piece_count: PieceCount, missing_count: Size }

// The pieces that a specimen's newest scan may keep from the scan that it replaced.
pub data Rescan { older: ScanNumber, unchanged: List<PieceIndex> }

// One line of a drive's packing list. It stays there whatever becomes of the piece.
pub data Cargo { drive: Name, size: PieceSize }

// What WATCH sends when a scan becomes complete.
pub data Report { specimen: Name, scan: ScanNumber, at: Moment, due: Moment }

// The missing pieces wait in lanes: one for each drive, under its name, and one for the wire.
pub const wire_lane = ""
pub data PieceIndexes { lanes: store.Index<(Text, Turn)> }

pub PieceIndexes is store.Indexes<PieceId, Piece> {
  fn add_keys(edit self, _id: PieceId, piece: Piece) {
    match piece.place {
      :wire(_) => @lanes.add((wire_lane, piece.turn()))
      :drive(name) => @lanes.add((name, piece.turn()))
      :received => {}
    }
  }
}

pub type State {
  pub specimens: store.Table<Name, Specimen> = store.Table(),
  // Only the pieces of each specimen's newest scan.
  pub pieces: store.Table<PieceId, Piece, store.InMemory, PieceIndexes> = store.Table(),
  // Only those that have pieces to keep, and haven't been through them all.
  pub unfinished_rescans: store.Table<Name, Rescan> = store.Table(),
  pub drives: store.Table<Name, Drive> = store.Table(),
  pub cargo: store.Table<(Name, PieceId), Cargo> = store.Table(),
  // These are numbered from 1, with no gaps.
  pub reports: store.Table<Int, Report> = store.Table(),
}

pub State is store.Tables { reports as "completions" }

pub const database = saved_state.Database<State>.new()

pub State is saved_state.Stored {
  // This runs after every change, and nothing is saved if a rule is broken.
  fn rules(before: State, after: State, edit tx: saved_state.Tx) {
    kept_scans = tx.keeps_rule(
      "a specimen never goes back to an older scan",
      changes.scans_only_advance(before, after),
    )
    proved require kept_scans

    // Five of the rules each read every piece that was edited. A change that only rescues can't
    // break them (`changes.rescues_keep_rules`), so one reading does for all five. That keeps a
    // RESCUE quicker than a PLAN.
    is_rescue = changes.only_rescues(before, after)

    missing_adds_up = is_rescue or changes.missing_adds_up(before, after)
    tx.guard_rule("each specimen counts exactly its missing pieces", missing_adds_up)

    keeps_newest_pieces = is_rescue or changes.keeps_newest_pieces(before, after)
    tx.guard_rule("a specimen has just the pieces of its newest scan", keeps_newest_pieces)

    scans_are_fixed = is_rescue or changes.scans_are_fixed(before, after)
    tx.guard_rule("a scan stays as it was announced", scans_are_fixed)

    receipts_are_kept = is_rescue or changes.receipts_are_kept(before, after)
    tx.guard_rule(
      "a piece starts out missing, and goes back only as lost, when its scan lacks one piece",
      receipts_are_kept,
    )

    kept_loads = tx.keeps_rule(
      "each drive's load is the total of its packing list",
      changes.loads_add_up(before, after),
    )
    proved require kept_loads

    sizes_are_real = changes.sizes_are_real(before, after)
    tx.guard_rule("a packing list has its own drive's name and the real sizes", sizes_are_real)

    kept_drives =
      tx.keeps_rule("a drive stays as it was offered", changes.drives_are_fixed(before, after))
    proved require kept_drives

    kept_lists =
      tx.keeps_rule("a packed drive's list never changes", changes.lists_are_final(before, after))
    proved require kept_lists

    pieces_are_listed = is_rescue or changes.pieces_are_listed(before, after)
    tx.guard_rule("a piece that's on a drive is on its packing list", pieces_are_listed)

    kept_reports = tx.keeps_rule(
      "a scan is reported only as it becomes complete",
      changes.reports_are_true(before, after),
    )
    proved require kept_reports

    kept_numbers = tx.keeps_rule(
      "reports are numbered without gaps",
      changes.reports_are_numbered(before, after),
    )
    proved require kept_numbers

    kept_one_report = tx.keeps_rule(
      "a scan that becomes complete gets one report",
      changes.reports_are_made_once(before, after),
    )
    proved require kept_one_report

    // Every change keeps the State valid, and so keeps the rules above that depend on that. Only
    // tests skip the proofs, as package.stet sees to.
    if not tx.skips_proof {
      proved require if is_valid(before) { is_valid(after) }
      proved require if is_valid(before) { missing_adds_up }
      proved require if is_valid(before) { keeps_newest_pieces }
      proved require if is_valid(before) { scans_are_fixed }
      proved require if is_valid(before) { receipts_are_kept }
      proved require if is_valid(before) { sizes_are_real }
      proved require if is_valid(before) { pieces_are_listed }
    }
  }
}

pub fn State.specimen(self, name: Name) -> Specimen {
  @specimens.get(name) else fail Refusal.unknown
}

// Returns the pieces of a specimen's newest scan, in order.
pub fn State.pieces_of(self, name: Name) -> List<Piece> {
  specimen = @specimen(name)
  List.filled_by(specimen.piece_count, index => {
    @pieces.get(PieceId { specimen: name, scan: specimen.scan, index })
      else panic("a specimen's newest scan has all of its pieces")
  })
}

pub fn State.piece(self, id: PieceId) -> Piece {
  newest = @specimen(id.specimen).scan
  if id.scan < newest { fail Refusal.stale }
  if id.scan > newest { fail Refusal.unknown }
  @pieces.get(id) else fail Refusal.unknown
}

pub fn State.drive(self, name: Name) -> Drive { @drives.get(name) else fail Refusal.unknown }

pub fn State.is_complete(self, name: Name, scan: ScanNumber) -> Bool {
  @specimens.get(name) is some(specimen) and specimen.scan == scan and specimen.missing_count == 0
}
