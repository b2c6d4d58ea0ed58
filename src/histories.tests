// Compares the server's logic with the model, over random histories. With no network in the way,
// these reach deadlines to the second, and split each plan and rescue into tiny batches.
import io
import random
import sha256
import server/saved_state
import ./archive { Verified }
import ./catalog
import ./disks
import ./draws
import ./lateness
import ./model { Model, Scan, Step, moment }
import ./packing { Progress }
import ./pieces { Piece }
import ./protocol
import ./queries
import ./refusal { Refusal }
import ./rescue { Tally }
import ./shipments
import ./state { State }
import ./terms { Checksum, PieceId, WireRate }

with Fs, Disk, FileInfo, FileControl = disks.with_empty_archive()

// Makes one change, which has to keep the store's rules, and returns its reply.
fn checked(
  edit state: State,
  now: Moment,
  change: fn(edit State) -> Text fails Refusal | io.Error | catalog.NeedsInventory,
) -> Text {
  before = copy state
  reply = change(edit state) catch Refusal(reason) { "ERR {reason.name}" }
  var tx = saved_state.fake_tx("", now)
  saved_state.run_rules(before, state, edit tx)
  expect tx.broken_rule is none
  reply
}

fn announce(edit state: State, scan: Scan, now: Moment) -> Text {
  checksums = scan.contents.map(content => {
    Checksum { size: content.size, sha256: sha256.sha256(content.text()) }
  })

  reply = checked(edit state, now, (edit draft) => {
    catalog.announce(edit draft, scan.specimen, scan.number, moment(scan.due), checksums)
    "OK"
  })

  rescan = state.unfinished_rescans.get(scan.specimen) else return reply
  for index in rescan.unchanged {
    id = PieceId { specimen: scan.specimen, scan: scan.number, index }
    verified = archive.copy_from("archive", rescan.older, id, checksums[index]) else continue
    _ = checked(edit state, now, (edit draft) => record(edit draft, verified, now))
  }

  state.unfinished_rescans.remove(scan.specimen)
  reply
}

fn receive(edit state: State, piece: Piece, is_intact: Bool, model: Model, now: Moment) -> Text {
  if not piece.is_missing() and not is_intact { return "OK duplicate" }

  // The server doesn't ask for a duplicate's bytes, so they mustn't mend a damaged file here.
  folder: Path = if piece.is_missing() { "archive" } else { "duplicates" }
  io.make_folders(folder)
  content = model.content(piece.id) else panic("the server has a piece that wasn't announced")
  sent = if is_intact { content.text() } else { "?".repeat(content.size) }
  record(edit state, disks.save(piece.id, piece.checksum, sent, folder), now)
}

fn record(edit state: State, verified: Verified, now: Moment) -> Text {
  "OK {disks.receive(edit state, verified, now).name}"
}

fn apply(edit state: State, step: Step, model: Model, now: Moment, edit rng: random.Rng) -> Text {
  match step {
    :scan(_) => panic("a scan is several changes, which `announce` makes")
    :blocked_scan(..) | :move_archive => panic("only the whole server goes through troubled times")
    :offer(name, capacity, courier) => packing.offer(edit state, name, capacity, courier)
    :plan => {
      var plan = Progress {}
      while not plan.is_done {
        plan = packing.plan_batch(edit state, plan, 1, now, 1 + rng.below(4))
      }

      late = lateness.count(state, 1, now, 1 + rng.below(4))
      return "OK {plan.by_drive} {plan.by_wire} {late}"
    }
    :rescue(drawn) => {
      rate = WireRate.of(drawn) else panic("the model draws real rates")
      var tally = Tally {}
      while not tally.is_done {
        tally = rescue.rescue_batch(edit state, tally, rate, now, 1 + rng.below(8))
      }

      return "OK {tally.specimens} {tally.pieces} {tally.still_late}"
    }
    :ship(name) => shipments.record(edit state, name, :shipped, now)
    :arrive(name) => shipments.record(edit state, name, :arrived, now)
    :close(name) => shipments.record(edit state, name, :closed, now)
    :unreadable(name, id) => shipments.record(edit state, name, :unreadable(id), now)
    :read(name, id, is_intact) => {
      piece = shipments.piece_at_desk(state, name, id)
      if piece.is_missing() { shipments.note_reading(edit state, name, now) }
      if piece.is_missing() and not is_intact { shipments.note_bad_copy(edit state, name, id, now) }

      return receive(edit state, piece, is_intact, model, now)
    }
    :put(id, is_intact) => return receive(edit state, state.piece(id), is_intact, model, now)
    :damage(id, content) => {
      path: Path = "archive/{id.specimen}@{id.scan}/000{id.index}"
      if content is some(written) { io.save(path, written.text()) } else { io.remove(path) }
      return ""
    }
  }

  "OK"
}

fn check_history(seed: u64, steps: Int, draw: fn(Model, edit random.Rng) -> Step) {
  var rng = random.new(seed), expected = Model(), state = State {}
  for _ in 0..steps {
    draws.pass_time(edit expected, edit rng)
    (step, now) = (draw(expected, edit rng), moment(expected.now))
    reply = if step is :scan(scan) {
      announce(edit state, scan, now)
    } else {
      checked(edit state, now, (edit draft) => apply(edit draft, step, expected, now, edit rng))
    }

    expect reply == expected.reply(step)

    for (request, view) in expected.views() + expected.forecasts(1 + rng.below(7)) {
      :query(query) = protocol.parse_request(request) else panic("a view is a query")
      expect (queries.run(state, query, now) catch reason { "ERR {reason.name}" }) == view
    }
  }
}

test "every reply is the model's, and no fair change breaks a rule" (seed: u64) {
  check_history(seed, 80, draws.ordinary_step)
}

test "the same goes for a rush, with many specimens to rescue" (seed: u64) {
  check_history(seed, 50, draws.rushed_step)
}
