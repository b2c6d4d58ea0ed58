// One drive, on one trip. Other modules can't write its fields.
import server/store
import ./refusal { Refusal }
import ./terms { Capacity, CourierSeconds, PieceSize }

// How long a delivered drive may sit with no news from the desk.
const desk_patience = 24h

pub type Stage =
  | spare      // It has been offered, and no plan has used it.
  | packing    // A plan is filling it.
  | packed     // Its list is final, and the museum can copy the pieces.
  | shipped    // The courier has it.
  | delivered  // The loading desk has it.
  | closed     // Nothing more is expected from it: it's been read, lost or withdrawn.

pub type Drive {
  pub readonly capacity: Capacity,
  pub readonly courier: CourierSeconds,
  pub readonly load: Size = 0,  // The bytes that have been assigned to it.
  pub readonly stage: Stage = :spare,
  // Every stage that holds pieces has one, so a forgotten drive can't keep them off the wire.
  pub readonly deadline: Moment? = none,
} where load <= capacity
  // The server never counts on a drive that has been closed.
  claim if @stage is :closed { @deadline is none }

pub Drive is store.Row

pub fn Drive.new(capacity: Capacity, courier: CourierSeconds) -> Drive {
  Drive { capacity, courier }
}

pub fn Drive.is_open(self) -> Bool { @stage is :spare | :packing }
pub fn Drive.room(self) -> Size { @capacity - @load }

pub fn Drive.is_expected(self, now: Moment) -> Bool {
  @deadline is some(deadline) and now <= deadline
}

// When its pieces should reach the desk. It's none if the server isn't counting on the drive.
pub fn Drive.expected_at(self, now: Moment) -> Moment? {
  if not @is_expected(now) { return none }
  match @stage {
    :spare | :packing | :packed => now + Duration.from_seconds(@courier)
    :shipped => @deadline
    :delivered => now
    :closed => none
  }
}

fn Drive.enter(edit self, stage: Stage, now: Moment) {
  @stage = stage
  @deadline = match stage {
    :spare | :closed => none
    :packing | :packed | :shipped => now + Duration.from_seconds(@courier)
    :delivered => now + desk_patience
  }
}

// Only the first piece sets the deadline. So an overdue drive stays overdue while a later plan goes
// on filling it, and that plan finds all of its pieces in the wire's queue.
pub fn Drive.add(edit self, size: PieceSize, now: Moment) {
  require @is_open() and size <= @room()

  @load += size
  if @stage is :spare { @enter(:packing, now) }
}

pub fn Drive.finish_packing(edit self, now: Moment) {
  require @stage is :packing

  @enter(:packed, now)
}

// Saying so again doesn't give the courier more time.
pub fn Drive.ship(edit self, now: Moment) {
  if @stage is :shipped { return }
  if @stage is not :packed { fail Refusal.stage }
  @enter(:shipped, now)
}

// The desk is believed even if the museum never said that the drive had left, or gave it up as
// lost.
pub fn Drive.deliver(edit self, now: Moment) {
  if @is_open() { fail Refusal.stage }
  @enter(:delivered, now)
}

// The drive may have been closed while the desk was reading the piece.
pub fn Drive.note_reading(edit self, now: Moment) {
  if @stage is :delivered { @enter(:delivered, now) }
}

pub fn Drive.close(edit self, now: Moment) { @enter(:closed, now) }
