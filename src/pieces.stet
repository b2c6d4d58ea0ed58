// One piece of a scan, and how it's meant to get here. Other modules can't write its fields.
import server/store
import ./archive { Inventory, Verified }
import ./terms { Checksum, Name, PieceId }

// Why a piece is to be uploaded.
pub type Reason =
  | planned     // No drive would bring it sooner.
  | rescanned   // It's part of a scan that replaced an older one.
  | unreadable  // Its copy on a drive couldn't be read, or didn't match its checksum.
  | overdue     // Its drive has passed its deadline.
  | unread      // Its drive was closed without it.
  | lost        // It was received, and then its file left the archive or changed its size.
  | rescued     // Its drive was expected after its due date, and a RESCUE found time for it.

// A drive stays a piece's place while it's overdue, in case it turns up. See routes.stet.
pub type Place = wire(Reason) | drive(Name) | received

pub type Piece {
  pub readonly id: PieceId,
  pub readonly due: Moment,
  pub readonly checksum: Checksum,
  pub readonly place: Place,
}
  // **Only verified bytes make a piece received,** and only the loss of its file undoes that.
  claim every method except [receive, lose] { (@place is :received) == (old @place is :received) }
  claim every method { @id == old @id and @checksum == old @checksum }

pub Piece is store.Row

pub fn Piece.new(id: PieceId, due: Moment, checksum: Checksum, is_rescan: Bool) -> Piece {
  claim result.place is :wire(_) and result.id == id and result.checksum == checksum

  Piece { id, due, checksum, place: :wire(if is_rescan { :rescanned } else { :planned }) }
}

pub fn Piece.is_missing(self) -> Bool { @place is not :received }

pub fn Piece.assign_to(edit self, drive: Name) {
  require @is_missing()

  @place = :drive(drive)
}

// Keeps the piece on the wire, even if its overdue drive comes to be expected again.
pub fn Piece.stop_waiting(edit self) {
  if @place is :drive(_) { @place = :wire(:overdue) }
}

// It stays on its drive's packing list, so the desk can still read it.
pub fn Piece.rescue(edit self) {
  require @place is :drive(_)

  @place = :wire(:rescued)
}

// A bad copy matters only if that's the drive that the piece was counting on.
pub fn Piece.give_up_on(edit self, drive: Name) {
  if @place == :drive(drive) { @place = :wire(:unreadable) }
}

pub fn Piece.receive(edit self, verified: Verified) {
  require verified.id == @id and verified.checksum == @checksum

  @place = :received
}

pub fn Piece.lose(edit self, inventory: Inventory) {
  require inventory.covers(@id) and not inventory.has_whole(@id, @checksum)
  claim @place == :wire(:lost)

  @place = :wire(:lost)
}

// A piece's position in the queue for the wire, where the lowest goes first.
pub data Turn { due: Moment, rank: Int, id: PieceId }
pub Turn is Ordered

// The earliest due date goes first. Among equals, the wire turns to what was redirected to it.
pub fn Piece.turn(self) -> Turn {
  Turn { due: @due, rank: if @place is :wire(:planned) { 1 } else { 0 }, id: @id }
}

// No piece goes ahead of one that's due sooner, nor a planned one ahead of a redirected one that's
// due with it.
pub proof fn turns_go_by_urgency(first: Piece, second: Piece) {
  require first.turn() <= second.turn()

  claim first.due <= second.due
  claim if first.due == second.due and first.place is :wire(:planned) {
    second.place is :wire(:planned)
  }
}
