// These tests break each rule in `State.rules` on purpose, which the commands never do.
import io
import sha256
import ./archive
import ./catalog
import ./disks
import ./packing
import ./terms { Checksum }

with Fs, Disk, FileInfo, FileControl = disks.with_empty_archive()

const now = Moment.epoch()

fn skull() -> PieceId { PieceId { specimen: "trex", scan: 2, index: 0 } }
fn tail() -> PieceId { PieceId { specimen: "trex", scan: 2, index: 1 } }

// Every piece has the same contents.
fn bones() -> Checksum { Checksum { size: 5, sha256: sha256.sha256("bones") } }

fn receive(edit state: State, id: PieceId) {
  _ = disks.receive(edit state, disks.save(id, bones(), "bones"), now)
}

// The skull is missing, the tail has been received, and there's an empty drive.
fn sample() -> State {
  var state = State {}
  catalog.announce(edit state, "trex", 2, now, [bones(), bones()])
  receive(edit state, tail())
  packing.offer(edit state, "van", 10, 1)
  state
}

fn rule_broken_by<E>(make_edit: fn(edit State) fails E) -> Text? {
  rule_broken_from(sample(), make_edit)
}

fn rule_broken_from<E>(before: State, make_edit: fn(edit State) fails E) -> Text? {
  var after = copy before, tx = saved_state.fake_tx("", now)
  make_edit(edit after)
  saved_state.run_rules(before, after, edit tx)
  (tx.broken_rule?.text()).map(line => copy Str(line))
}

test "a fair change is allowed" {
  expect rule_broken_by(state => _ = packing.plan_batch(edit state, packing.Progress {}, 1, now))
    is none
}

test "a specimen can't go back to an older scan" {
  expect rule_broken_by(state => _ = state.specimens.update("trex", trex => { trex.scan = 1 }))
    == "a specimen never goes back to an older scan"
}

test "a missing piece can't be forgotten" {
  expect rule_broken_by(state => state.pieces.remove(skull()))
    == "each specimen counts exactly its missing pieces"
}

test "a piece of an older scan can't be kept, nor one of the newest be left out" {
  rule = "a specimen has just the pieces of its newest scan"
  expect rule_broken_by(state => state.pieces.remove(tail())) == rule
  expect rule_broken_by(state => {
    older = state.piece(tail())
    catalog.announce(edit state, "trex", 3, now, [bones()])
    state.pieces.put(tail(), older)
  }) == rule

  dodo = Specimen { scan: 1, due: now, piece_count: 1, missing_count: 0 }
  expect rule_broken_by(state => state.specimens.put("dodo", dodo)) == rule
}

test "a piece can't be added to an older scan, or past the end of the newest" {
  id = each(PieceId { ..skull(), scan: 1 }, PieceId { ..skull(), index: 2 })
  expect rule_broken_by(state => {
    state.pieces.put(id, Piece(id, now, bones(), false))
    _ = state.specimens.update("trex", trex => { trex.missing_count += 1 })
  }) == "a specimen has just the pieces of its newest scan"
}

test "a scan's checksums, size and due date can't be replaced" {
  rule = "a scan stays as it was announced"
  for other in [
    Piece(skull(), now, Checksum { ..bones(), sha256: [0; 32] }, false),
    Piece(skull(), now, Checksum { ..bones(), size: 1 }, false),
    Piece(skull(), now + 1h, bones(), false),
    Piece(tail(), now, bones(), false),
  ] {
    expect rule_broken_by(state => state.pieces.put(skull(), other)) == rule
  }

  trex = sample().specimen("trex")
  for other in [Specimen { ..trex, due: now + 1h }, Specimen { ..trex, piece_count: 1 }] {
    expect rule_broken_by(state => state.specimens.put("trex", other)) == rule
  }
}

const receipt_rule =
  "a piece starts out missing, and goes back only as lost, when its scan lacks one piece"

test "a received piece can't go missing again unless it's lost, even if it's counted" {
  expect rule_broken_by(state => {
    state.pieces.put(tail(), Piece(tail(), now, bones(), false))
    _ = state.specimens.update("trex", trex => { trex.missing_count += 1 })
  }) == receipt_rule
}

test "a piece can't be lost while its scan lacks several, or once it's complete" {
  (received, rule): (Int, Text?) = each((1, receipt_rule), (2, none), (3, receipt_rule))
  var before = State {}
  catalog.announce(edit before, "trex", 2, now, [bones(), bones(), bones()])
  for index in 0..received { receive(edit before, PieceId { ..skull(), index }) }

  io.make_folders("empty")
  nothing = archive.take_inventory("empty", "trex", 2, 3)
  expect rule_broken_from(before, state => {
    _ = state.pieces.update(skull(), piece => piece.lose(nothing))
    _ = state.specimens.update("trex", trex => { trex.missing_count += 1 })
  }) == rule
}

test "a piece can't be received in the change that announces it" {
  expect rule_broken_by(state => {
    catalog.announce(edit state, "trex", 3, now, [bones(), bones()])
    receive(edit state, PieceId { ..tail(), scan: 3 })
  }) == receipt_rule
}

test "nothing can be packed without taking up room" {
  expect rule_broken_by(state => state.cargo.insert(("van", skull()), Cargo {
    drive: "van",
    size: 5,
  })) == "each drive's load is the total of its packing list"
}

// Lists the skull on the van's packing list, and adds its size to the load of the drive it names.
fn list_skull(edit state: State, cargo: Cargo) {
  state.cargo.insert(("van", skull()), cargo)
  _ = state.drives.update(cargo.drive, drive => drive.add(cargo.size, now))
}

test "a piece can't be packed as smaller than it is, or charged to another drive" {
  rule = "a packing list has its own drive's name and the real sizes"
  expect rule_broken_by(state => list_skull(edit state, Cargo { drive: "van", size: 5 })) is none
  expect rule_broken_by(state => list_skull(edit state, Cargo { drive: "van", size: 4 })) == rule
  expect rule_broken_by(state => {
    packing.offer(edit state, "barge", 9, 1)
    list_skull(edit state, Cargo { drive: "barge", size: 5 })
  }) == rule
}

test "a drive can't be removed, or get another capacity or courier" {
  rule = "a drive stays as it was offered"
  expect rule_broken_by(state => state.drives.remove("van")) == rule
  for other in [Drive(11, 1), Drive(10, 2)] {
    expect rule_broken_by(state => state.drives.put("van", other)) == rule
  }
}

test "a packed drive can't be given more, or be opened again" {
  var before = sample()
  _ = packing.plan_batch(edit before, packing.Progress {}, 1, now)
  var refilled = Drive(10, 1)
  refilled.add(5, now)
  rule = "a packed drive's list never changes"
  expect rule_broken_from(before, state => state.drives.put("van", refilled)) == rule

  refilled.add(5, now)
  refilled.finish_packing(now)
  expect rule_broken_from(before, state => {
    state.drives.put("van", refilled)
    state.cargo.insert(("van", tail()), Cargo { drive: "van", size: 5 })
  }) == rule
}

// Puts this piece in the skull's place, as if it had been rescued from the van.
fn put_rescued(edit state: State, take piece: Piece) {
  piece.assign_to("van")
  piece.rescue()
  state.pieces.put(skull(), piece)
}

test "a rescue can't hide an edit that breaks a rule" {
  var before = sample()
  _ = packing.plan_batch(edit before, packing.Progress {}, 1, now)
  packed = before.piece(skull())
  expect rule_broken_from(before, state => put_rescued(edit state, packed)) is none

  for other in [
    Piece(skull(), now, Checksum { ..bones(), size: 1 }, false),
    Piece(skull(), now + 1h, bones(), false),
    Piece(tail(), now, bones(), false),
  ] {
    expect rule_broken_from(before, state => put_rescued(edit state, other))
      == "a scan stays as it was announced"
  }

  expect rule_broken_from(before, state => {
    put_rescued(edit state, packed)
    _ = state.specimens.update("trex", trex => { trex.missing_count += 1 })
  }) == "each specimen counts exactly its missing pieces"

  expect rule_broken_from(before, state => {
    put_rescued(edit state, packed)
    state.pieces.remove(tail())
  }) == "a specimen has just the pieces of its newest scan"
}

test "a received piece can't be rescued" {
  var before = sample()
  receive(edit before, skull())
  expect rule_broken_from(before, state => put_rescued(edit state, sample().piece(skull())))
    == "each specimen counts exactly its missing pieces"
}

test "a piece can't wait for a drive that it wasn't packed on" {
  expect rule_broken_by(state => _ = state.pieces.update(skull(), piece => piece.assign_to("van")))
    == "a piece that's on a drive is on its packing list"
}

test "an incomplete scan can't be reported" {
  report = Report { specimen: "trex", scan: 2, at: now, due: now }
  expect rule_broken_by(state => state.reports.insert(1, report))
    == "a scan is reported only as it becomes complete"
}

test "a complete scan's report can't be left out, repeated or misnumbered" {
  report = Report { specimen: "trex", scan: 2, at: now, due: now }
  cases: List<(List<Int>, Text?)> = [
    ([1], none),
    ([], "a scan that becomes complete gets one report"),
    ([1, 2], "a scan that becomes complete gets one report"),
    ([0], "reports are numbered without gaps"),
    ([2], "reports are numbered without gaps"),
  ]

  for (numbers, rule) in cases {
    expect rule_broken_by(state => {
      receive(edit state, skull())
      state.reports.remove(1)
      for number in numbers { state.reports.insert(number, report) }
    }) == rule
  }
}

test "a report can't be made again later, altered or removed" {
  var before = sample()
  receive(edit before, skull())
  report = Report { specimen: "trex", scan: 2, at: now + 1h, due: now }
  rule = "a scan is reported only as it becomes complete"
  for number in 1..=2 {
    expect rule_broken_from(before, state => state.reports.put(number, report)) == rule
  }

  expect rule_broken_from(before, state => state.reports.remove(1)) == rule
}
