// Puts a piece on record once it's safe in the archive, whether it was sent or kept by a rescan.
import server/rules
import ./archive { Inventory, Verified }
import ./catalog { NeedsInventory, Receipt }
import ./shipments
import ./state { database }
import ./terms { Name }

// If it's the last piece that its scan is missing, the scan's files are checked first.
pub fn record(verified: Verified, from_drive: Name?, archive_folder: Path) -> Receipt {
  record_with(none, verified, from_drive) catch NeedsInventory(needed) {
    id = verified.id
    inventory = archive.take_inventory(archive_folder, id.specimen, id.scan, needed.piece_count)
    record_with(inventory, verified, from_drive) catch NeedsInventory(_) {
      panic("it was given one")
    }
  }
}

fn record_with(inventory: Inventory?, verified: Verified, from_drive: Name?) -> Receipt {
  database.change(rules.no_caller(), (state, tx) => {
    if from_drive is some(drive) { shipments.note_reading(edit state, drive, tx.now) }
    catalog.receive(edit state, verified, inventory, tx.now)
  })
}
