// Compares the server's logic with the model, over random histories. With no network in the way,
// these reach deadlines to the second, and split each plan and rescue into tiny batches.
import io
import random
import sha256
import system { FakeDisk }
import server/saved_state
import ./archive
import ./catalog
import ./lateness
import ./model { Model, Step, moment }
import ./packing { Progress }
import ./pieces { Piece }
import ./protocol
import ./queries
import ./refusal { Refusal }
import ./rescue { Tally }
import ./shipments
import ./state { State }
import ./terms { Checksum, WireRate }

with Fs, Disk, FileInfo, FileControl = FakeDisk.new()

fn contents(size: Size, is_intact: Bool) -> List<u8> {
  List.filled(size, if is_intact { u8(0) } else { u8(1) })
}

fn receive(edit state: State, piece: Piece, is_intact: Bool, now: Moment) -> Text {
  if not piece.is_missing() and not is_intact { return "OK duplicate" }

  // The server doesn't ask for a duplicate's bytes, so they mustn't mend a damaged file here.
  folder: Path = if piece.is_missing() { "archive" } else { "duplicates" }
  verified = archive.save(folder, piece.id, piece.checksum, size => contents(size, is_intact))
  (id, count) = (piece.id, state.specimen(piece.id.specimen).piece_count)
  inventory = archive.take_inventory("archive", id.specimen, id.scan, count)
  "OK {catalog.receive(edit state, verified, inventory, now).name}"
}

fn apply(edit state: State, step: Step, now: Moment, edit rng: random.Rng) -> Text {
  match step {
    :scan(scan) => {
      checksums =
        scan.sizes.map(size => Checksum { size, sha256: sha256.sha256(contents(size, true)) })
      catalog.announce(edit state, scan.specimen, scan.number, moment(scan.due), checksums)
    }
    :offer(name, capacity, courier) => packing.offer(edit state, name, capacity, courier)
    :plan => {
      var plan = Progress {}
      while not plan.is_done {
        plan = packing.plan_batch(edit state, plan, 1, now, 1 + rng.below(4))
      }

      late = lateness.count(state, 1, now, 1 + rng.below(4))
      return "OK {plan.by_drive} {plan.by_wire} {late}"
    }
    :rescue(drawn) => {
      rate = WireRate.of(drawn) else panic("the model draws real rates")
      var tally = Tally {}
      while not tally.is_done {
        tally = rescue.rescue_batch(edit state, tally, rate, now, 1 + rng.below(8))
      }

      return "OK {tally.specimens} {tally.pieces} {tally.still_late}"
    }
    :ship(name) => shipments.record(edit state, name, :shipped, now)
    :arrive(name) => shipments.record(edit state, name, :arrived, now)
    :close(name) => shipments.record(edit state, name, :closed, now)
    :unreadable(name, id) => shipments.record(edit state, name, :unreadable(id), now)
    :read(name, id, is_intact) => {
      piece = shipments.piece_at_desk(state, name, id)
      if piece.is_missing() { shipments.note_reading(edit state, name, now) }
      if piece.is_missing() and not is_intact { shipments.note_bad_copy(edit state, name, id, now) }

      return receive(edit state, piece, is_intact, now)
    }
    :put(id, is_intact) => return receive(edit state, state.piece(id), is_intact, now)
    :damage(id, size) => {
      path: Path = "archive/{id.specimen}@{id.scan}/000{id.index}"
      if size is some(bytes) { io.save(path, contents(bytes, true)) } else { io.remove(path) }
      return ""
    }
  }

  "OK"
}

fn check_history(seed: u64, steps: Int, draw: fn(Model, edit random.Rng) -> Step) {
  var rng = random.new(seed), expected = Model(), state = State {}
  for _ in 0..steps {
    expected.pass_time(edit rng)
    (step, now) = (draw(expected, edit rng), moment(expected.now))
    before = copy state
    reply = apply(edit state, step, now, edit rng) catch Refusal(reason) { "ERR {reason.name}" }
    expect reply == expected.reply(step)

    var tx = saved_state.fake_tx("", now)
    saved_state.run_rules(before, state, edit tx)
    expect tx.broken_rule is none

    for (request, view) in expected.views() + expected.forecasts(1 + rng.below(7)) {
      :query(query) = protocol.parse_request(request) else panic("a view is a query")
      expect (queries.run(state, query, now) catch reason { "ERR {reason.name}" }) == view
    }
  }
}

test "every reply is the model's, and no fair change breaks a rule" (seed: u64) {
  check_history(seed, 80, (model, edit rng) => model.draw_step(edit rng))
}

test "the same goes for a rush, with many specimens to rescue" (seed: u64) {
  check_history(seed, 50, (model, edit rng) => model.draw_rushed_step(edit rng))
}
