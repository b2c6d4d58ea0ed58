// Carries out PUT and READ, which take a piece's bytes from a client.
import io
import server/listener
import server/rules
import ./archive
import ./catalog { Receipt }
import ./pieces { Piece }
import ./receipts
import ./refusal { Refusal }
import ./shipments
import ./state { database }
import ./terms { Name, PieceId }

pub fn from_wire(
  edit connection: listener.Connection,
  id: PieceId,
  archive_folder: Path,
) -> Receipt {
  transfer(edit connection, database.state().piece(id), none, archive_folder)
}

// If the drive's copy is corrupt, the piece stops waiting for that drive.
pub fn from_desk(
  edit connection: listener.Connection,
  drive: Name,
  id: PieceId,
  archive_folder: Path,
) -> Receipt {
  piece = shipments.piece_at_desk(database.state(), drive, id)
  transfer(edit connection, piece, drive, archive_folder) catch Refusal(:corrupt) {
    database.change(
      rules.no_caller(),
      (state, tx) => shipments.note_bad_copy(edit state, drive, id, tx.now),
    )
    fail Refusal.corrupt
  }
}

// The client waits for SEND, so the network is never spent on a piece that isn't wanted.
fn transfer(
  edit connection: listener.Connection,
  piece: Piece,
  from_drive: Name?,
  archive_folder: Path,
) -> Receipt {
  if not piece.is_missing() { return :duplicate }

  connection.send("SEND {piece.checksum.size}\n")
  var unread: Int = piece.checksum.size

  // Once the piece isn't wanted, its folder may go at any time, and mustn't be made again.
  {
    check_wanted(piece.id)
    verified = archive.save(archive_folder, piece.id, piece.checksum, size => {
      unread -= size
      connection.read_exact(size)
    }, confirm: () => check_wanted(piece.id))

    return receipts.record(verified, from_drive, archive_folder)
  } catch e {
    match e {
      Unwanted(_) => {}
      io.Error(_) if not is_wanted(piece.id) => {}
      else => fail e
    }
  }

  while unread > 0 {
    unread -= connection.read_exact(min(unread, archive.chunk_size)).size
  }

  record_unwanted(piece.id, from_drive)
}

data Unwanted {}

fn check_wanted(id: PieceId) {
  if not is_wanted(id) { fail Unwanted {} }
}

fn is_wanted(id: PieceId) -> Bool {
  database.state().pieces.get(id) is some(piece) and piece.is_missing()
}

// Answers for a piece that was replaced or received while it was being sent, and wasn't saved.
fn record_unwanted(id: PieceId, from_drive: Name?) -> Receipt {
  database.change(rules.no_caller(), (state, tx) => {
    _ = state.piece(id)  // This refuses a stale one.
    if from_drive is some(drive) { shipments.note_reading(edit state, drive, tx.now) }
  })

  :duplicate
}
