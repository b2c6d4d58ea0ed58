// The stored data, and the rules that every change to it has to follow.
import server/saved_state
import server/store
import ./changes
import ./drives { Drive }
import ./pieces { Piece, Turn }
import ./refusal { Refusal }
import ./terms { Name, PieceCount, PieceId, PieceIndex, PieceSize, ScanNumber }
import ./validity { is_valid }

// With pieces of the largest size, that's nearly a pebibyte.
pub const max_pieces = 1_000_000
pub const max_drives = 10_000

// A specimen's newest scan.
pub data Specimen { scan: ScanNumber, due: Moment, piece_count: PieceCount, missing_count: Size }

// The pieces that a specimen's newest scan may keep from the scan that it replaced.
pub data Rescan { older: ScanNumber, unchanged: List<PieceIndex> }

// One line of a drive's packing list. It stays there whatever becomes of the piece.
pub data Cargo { drive: Name, size: PieceSize }

// What WATCH sends when a scan becomes complete.
pub data Report { specimen: Name, scan: ScanNumber, at: Moment, due: Moment }

// The missing pieces wait in lanes: one for each drive, under its name, and one for the wire.
pub const wire_lane = ""
pub data PieceIndexes { lanes: store.Index<(Text, Turn)> }

pub PieceIndexes is store.Indexes<PieceId, Piece> {
  fn add_keys(edit self, _id: PieceId, piece: Piece) {
    match piece.place {
      :wire(_) => @lanes.add((wire_lane, piece.turn()))
      :drive(name) => @lanes.add((name, piece.turn()))
      :received => {}
    }
  }
}

pub type State {
  pub specimens: store.Table<Name, Specimen> = store.Table(),
  // Only the pieces of each specimen's newest scan.
  pub pieces: store.Table<PieceId, Piece, store.InMemory, PieceIndexes> = store.Table(),
  // Only those that have pieces to keep, and haven't been through them all.
  pub unfinished_rescans: store.Table<Name, Rescan> = store.Table(),
  pub drives: store.Table<Name, Drive> = store.Table(),
  pub cargo: store.Table<(Name, PieceId), Cargo> = store.Table(),
  // These are numbered from 1, with no gaps.
  pub reports: store.Table<Int, Report> = store.Table(),
}

pub State is store.Tables { reports as "completions" }

pub const database = saved_state.Database<State>.new()

pub State is saved_state.Stored {
  // This runs after every change. Each rule has the same three lines: it's worked out, it's guarded
  // so that nothing is saved if it's broken, and every change has to prove that it holds. Put that
  // proof under `needs_proof`, or under `was_valid` if it relies on the earlier records.
  fn rules(before: State, after: State, edit tx: saved_state.Tx) {
    needs_proof = not tx.skips_proof  // Only tests skip the proofs, as package.stet sees to.
    spec was_valid = needs_proof and is_valid(before)

    // A new State is valid, so by this the earlier records always are.
    proved require if was_valid { is_valid(after) }

    scans_only_advance = changes.scans_only_advance(before, after)
    tx.guard_rule("a specimen never goes back to an older scan", scans_only_advance)
    proved require if needs_proof { scans_only_advance }

    // **These five rules, and no others, are skipped for a change that only rescues.** Each of them
    // reads every piece that was edited, which would slow a large RESCUE. Such a change can't break
    // them, as `changes.rescues_keep_rules` proves.
    if not changes.only_rescues(before, after) {
      missing_adds_up = changes.missing_adds_up(before, after)
      tx.guard_rule("each specimen counts exactly its missing pieces", missing_adds_up)
      proved require if was_valid { missing_adds_up }

      keeps_newest_pieces = changes.keeps_newest_pieces(before, after)
      tx.guard_rule("a specimen has just the pieces of its newest scan", keeps_newest_pieces)
      proved require if was_valid { keeps_newest_pieces }

      scans_are_fixed = changes.scans_are_fixed(before, after)
      tx.guard_rule("a scan stays as it was announced", scans_are_fixed)
      proved require if was_valid { scans_are_fixed }

      receipts_are_kept = changes.receipts_are_kept(before, after)
      tx.guard_rule(
        "a piece starts out missing, and goes back only as lost, when its scan lacks one piece",
        receipts_are_kept,
      )
      proved require if was_valid { receipts_are_kept }

      pieces_are_listed = changes.pieces_are_listed(before, after)
      tx.guard_rule("a piece that's on a drive is on its packing list", pieces_are_listed)
      proved require if was_valid { pieces_are_listed }
    }

    loads_add_up = changes.loads_add_up(before, after)
    tx.guard_rule("each drive's load is the total of its packing list", loads_add_up)
    proved require if needs_proof { loads_add_up }

    sizes_are_real = changes.sizes_are_real(before, after)
    tx.guard_rule("a packing list has its own drive's name and the real sizes", sizes_are_real)
    proved require if was_valid { sizes_are_real }

    drives_are_fixed = changes.drives_are_fixed(before, after)
    tx.guard_rule("a drive stays as it was offered", drives_are_fixed)
    proved require if needs_proof { drives_are_fixed }

    lists_are_final = changes.lists_are_final(before, after)
    tx.guard_rule("a packed drive's list never changes", lists_are_final)
    proved require if needs_proof { lists_are_final }

    reports_are_true = changes.reports_are_true(before, after)
    tx.guard_rule("a scan is reported only as it becomes complete", reports_are_true)
    proved require if needs_proof { reports_are_true }

    reports_are_numbered = changes.reports_are_numbered(before, after)
    tx.guard_rule("reports are numbered without gaps", reports_are_numbered)
    proved require if needs_proof { reports_are_numbered }

    reports_are_made_once = changes.reports_are_made_once(before, after)
    tx.guard_rule("a scan that becomes complete gets one report", reports_are_made_once)
    proved require if needs_proof { reports_are_made_once }
  }
}

pub fn State.specimen(self, name: Name) -> Specimen {
  @specimens.get(name) else fail Refusal.unknown
}

// Returns the pieces of a specimen's newest scan, in order.
pub fn State.pieces_of(self, name: Name) -> List<Piece> {
  specimen = @specimen(name)
  List.filled_by(specimen.piece_count, index => {
    @pieces.get(PieceId { specimen: name, scan: specimen.scan, index })
      else panic("a specimen's newest scan has all of its pieces")
  })
}

pub fn State.piece(self, id: PieceId) -> Piece {
  newest = @specimen(id.specimen).scan
  if id.scan < newest { fail Refusal.stale }
  if id.scan > newest { fail Refusal.unknown }
  @pieces.get(id) else fail Refusal.unknown
}

pub fn State.drive(self, name: Name) -> Drive { @drives.get(name) else fail Refusal.unknown }

pub fn State.is_complete(self, name: Name, scan: ScanNumber) -> Bool {
  @specimens.get(name) is some(specimen) and specimen.scan == scan and specimen.missing_count == 0
}
