// One drive, on one trip. Other modules can't write its fields.
import server/store
import ./refusal { Refusal }
import ./terms { Capacity, CourierSeconds, PieceSize }

pub type Stage =
  | spare      // It has been offered, and no plan has used it.
  | packing    // A plan is filling it.
  | packed     // Its list is final, and the museum can copy the pieces.
  | shipped    // The courier has it.
  | delivered  // The loading desk has it.

pub type Drive {
  pub readonly capacity: Capacity,
  pub readonly courier: CourierSeconds,
  pub readonly load: Size = 0,  // The bytes that have been assigned to it.
  pub readonly stage: Stage = :spare,
} where load <= capacity

pub Drive is store.Row

pub fn Drive.new(capacity: Capacity, courier: CourierSeconds) -> Drive {
  Drive { capacity, courier }
}

pub fn Drive.is_open(self) -> Bool { @stage is :spare | :packing }
pub fn Drive.room(self) -> Size { @capacity - @load }

pub fn Drive.add(edit self, size: PieceSize) {
  require @is_open() and size <= @room()

  @load += size
  @stage = :packing
}

pub fn Drive.finish_packing(edit self) {
  require @stage is :packing

  @stage = :packed
}

// Saying so again changes nothing.
pub fn Drive.ship(edit self) {
  if @stage is :shipped { return }
  if @stage is not :packed { fail Refusal.stage }
  @stage = :shipped
}

// The desk is believed even if the museum never said that the drive had left.
pub fn Drive.deliver(edit self) {
  if @is_open() { fail Refusal.stage }
  @stage = :delivered
}
