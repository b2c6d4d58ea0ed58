// These tests break each rule in `State.rules` on purpose, which the commands never do.
import ./catalog
import ./packing
import ./terms { Checksum }

const now = Moment.epoch()

fn skull() -> PieceId { PieceId { specimen: "trex", scan: 2, index: 0 } }

// Returns the rule that this edit breaks, starting with one missing piece and an empty drive.
fn rule_broken_by(make_edit: fn(edit State) fails Refusal) -> Text? {
  var before = State {}
  catalog.announce(edit before, "trex", 2, now, [Checksum { size: 5, sha256: [0; 32] }])
  packing.offer(edit before, "van", 9, 1)

  var after = copy before, tx = saved_state.fake_tx("", now)
  make_edit(edit after)
  saved_state.run_rules(before, after, edit tx)
  (tx.broken_rule?.text()).map(line => copy Str(line))
}

test "a fair change is allowed" {
  expect rule_broken_by(state => _ = packing.plan_batch(edit state, packing.Progress {}, 1, now))
    is none
}

test "a specimen can't go back to an older scan" {
  expect rule_broken_by(state => _ = state.specimens.update("trex", trex => { trex.scan = 1 }))
    == "a specimen never goes back to an older scan"
}

test "a missing piece can't be forgotten" {
  expect rule_broken_by(state => state.pieces.remove(skull()))
    == "each specimen counts exactly its missing pieces"
}

test "nothing can be packed without taking up room" {
  expect rule_broken_by(state => state.cargo.insert(("van", skull()), Cargo {
    drive: "van",
    size: 5,
  })) == "each drive's load is the total of its packing list"
}

test "a piece can't wait for a drive that it wasn't packed on" {
  expect rule_broken_by(state => _ = state.pieces.update(skull(), piece => piece.assign_to("van")))
    == "a piece that's on a drive is on its packing list"
}

test "an incomplete scan can't be reported" {
  report = Completion { specimen: "trex", scan: 2, at: now, due: now }
  expect rule_broken_by(state => state.completions.insert(1, report))
    == "a scan is reported only as it becomes complete"
}
