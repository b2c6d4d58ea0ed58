// Carries out SCAN, and then keeps the pieces that a rescan has left unchanged.
import io
import server/rules
import server/saved_state
import server/slots
import ./archive
import ./catalog
import ./receipts
import ./state { Rescan, database }
import ./terms { Checksum, Name, PieceId, ScanNumber }

// One specimen's scans take turns, or a repeat could be answered before the pieces were kept, and a
// newer scan would find them missing. The reply is none if the wait for a turn was canceled.
pub fn announce_and_keep(
  specimen: Name,
  scan: ScanNumber,
  due: Moment,
  checksums: [Checksum],
  archive_folder: Path,
) -> Text? {
  // **A rescan never alters or removes an older scan's files.** It only saves pieces of its own.
  claim never uses files except [files.read, archive.save, saved_state.Database.change]
  claim before archive.save(_, id, _, _, _) { id.scan == scan }

  slots.run_when_free("scan {specimen}", () => 1, forever, () => {
    unfinished = database.change(rules.no_caller(), (state, _) => {
      catalog.announce(edit state, specimen, scan, due, checksums)
      state.unfinished_rescans.get(specimen)
    })

    if unfinished is some(rescan) { keep_unchanged(specimen, scan, rescan, archive_folder) }
    "OK"
  })
}

// If this is cut short, the rescan stays on record, and a repeat goes through it again.
fn keep_unchanged(specimen: Name, scan: ScanNumber, rescan: Rescan, archive_folder: Path) {
  for index in rescan.unchanged {
    keep_piece(PieceId { specimen, scan, index }, rescan.older, archive_folder)
  }

  database.change(rules.no_caller(), (state, _) => state.unfinished_rescans.remove(specimen))
}

// Receives a piece from the older scan's file. If that's no good, the piece stays as it was.
fn keep_piece(id: PieceId, older: ScanNumber, archive_folder: Path) {
  if not needs_copy(id, archive_folder) { return }

  checksum = database.state().piece(id).checksum
  {
    verified = archive.copy_from(archive_folder, older, id, checksum) else return
    _ = receipts.record(verified, none, archive_folder)
  } catch io.Error(failure) {
    if needs_copy(id, archive_folder) { fail failure }  // Otherwise a client has sent it meanwhile.
  }
}

// A client may have sent the piece, or an earlier try kept it. But if that file has gone since, the
// older one is the last copy. A complete scan's files may be moved away.
fn needs_copy(id: PieceId, archive_folder: Path) -> Bool {
  piece = database.state().piece(id)
  if piece.is_missing() { return true }
  if database.state().is_complete(id.specimen, id.scan) { return false }
  archive.file_size(archive_folder, id) != piece.checksum.size
}
