// Carries out PUT and READ, which take a piece's bytes from a client.
import io
import server/listener
import server/rules
import ./archive
import ./catalog { Receipt }
import ./pieces { Piece }
import ./receipts
import ./refusal { Refusal }
import ./shipments
import ./state { database }
import ./terms { Name, PieceId, PieceSize }

pub fn from_wire(
  edit connection: listener.Connection,
  id: PieceId,
  archive_folder: Path,
) -> Receipt {
  transfer(edit connection, database.state().piece(id), none, archive_folder)
}

// If the drive's copy is corrupt, the piece stops waiting for that drive.
pub fn from_desk(
  edit connection: listener.Connection,
  drive: Name,
  id: PieceId,
  archive_folder: Path,
) -> Receipt {
  piece = shipments.piece_at_desk(database.state(), drive, id)
  transfer(edit connection, piece, drive, archive_folder) catch Refusal(:corrupt) {
    database.change(
      rules.no_caller(),
      (state, tx) => shipments.note_bad_copy(edit state, drive, id, tx.now),
    )
    fail Refusal.corrupt
  }
}

// The client waits for SEND, so the network is never spent on a piece that's already here. But a
// piece can be replaced, or received from elsewhere, while it's being sent. It then isn't saved,
// the rest of its bytes are dropped, and the records give the answer. Only a copy that was read to
// its end and found corrupt is still refused as that.
fn transfer(
  edit connection: listener.Connection,
  piece: Piece,
  from_drive: Name?,
  archive_folder: Path,
) -> Receipt {
  if not piece.is_missing() { return :duplicate }

  var incoming = Incoming.ask_for(edit connection, piece.checksum.size)
  received = receive_while_wanted(piece, from_drive, archive_folder, size => {
    incoming.read(edit connection, size)
  })

  if received is some(receipt) { return receipt }

  incoming.drop_rest(edit connection)
  answer_unwanted(piece.id, from_drive)
}

// Returns none as soon as it finds that the piece isn't wanted. Its folder may then go at any time,
// so that mustn't be made again, and trouble with the archive is no concern of the sender's.
fn receive_while_wanted(
  piece: Piece,
  from_drive: Name?,
  archive_folder: Path,
  read: fn(Size) -> List<u8> fails listener.EndReason,
) -> Receipt? {
  id = piece.id
  if not is_wanted(id) { return none }  // Sending SEND may have waited for a slow client.

  {
    verified = try archive.save(archive_folder, id, piece.checksum, () => is_wanted(id), read)
    receipts.record(verified, from_drive, archive_folder)
  } catch io.Error(failure) {
    if is_wanted(id) { fail failure }
    none
  }
}

fn is_wanted(id: PieceId) -> Bool {
  database.state().pieces.get(id) is some(piece) and piece.is_missing()
}

fn answer_unwanted(id: PieceId, from_drive: Name?) -> Receipt {
  database.change(rules.no_caller(), (state, tx) => {
    _ = state.piece(id)  // This refuses a stale one.
    if from_drive is some(drive) { shipments.note_reading(edit state, drive, tx.now) }
  })

  :duplicate
}

// The bytes that a client has been told to send. All of them have to be read, or they'd be taken
// for requests.
type Incoming { bytes_left: Int }

fn Incoming.ask_for(edit connection: listener.Connection, size: PieceSize) -> Incoming {
  connection.send("SEND {size}\n")
  Incoming { bytes_left: size }
}

fn Incoming.read(edit self, edit connection: listener.Connection, size: Size) -> List<u8> {
  @bytes_left -= size
  connection.read_exact(size)
}

fn Incoming.drop_rest(edit self, edit connection: listener.Connection) {
  while @bytes_left > 0 {
    _ = @read(edit connection, min(@bytes_left, archive.chunk_size))
  }
}
