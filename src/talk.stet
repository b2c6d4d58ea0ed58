// Handles one connection. A write gets its reply only once it's safely on disk.
import error
import io
import net
import tasks
import server/config
import server/listener
import server/rules
import server/saved_state
import server/slots
import ./archive { Inventory, Verified }
import ./bulk
import ./catalog { NeedsInventory, Receipt }
import ./packing
import ./pieces { Piece }
import ./protocol { Request, max_line_size }
import ./queries
import ./refusal { Refusal }
import ./roles
import ./shipments
import ./state { Rescan, database }
import ./terms { Checksum, Name, PieceId, ScanNumber }
import ./watch

const time_to_sign_in = 30s

pub const options: listener.Options = listener.Options {
  idle_timeout: 10m,
  shutdown_timeout: 4s,
  memory_per_connection: 1 << 20,  // for the longest listing
}

pub fn handle_connection(
  edit connection: listener.Connection,
  tokens: config.Tokens,
  archive_folder: Path,
) {
  last_word: Str = converse(edit connection, tokens, archive_folder) catch e {
    match e {
      Refusal(reason) => reason.name
      error.Error(failure) => {
        Log.line("can't save a change: {failure}")
        "down"
      }
      io.Error(failure) => {
        Log.line("can't use the archive: {failure}")
        "down"
      }
      listener.EndReason(reason) => fail reason
    }
  }

  connection.send("ERR {last_word}\n")
}

fn converse(
  edit connection: listener.Connection,
  tokens: config.Tokens,
  archive_folder: Path,
) -> never {
  // Nothing is carried out for a client that hasn't signed in, or whose role may not ask for it.
  claim before respond(_, request, _) {
    last roles.sign_in returned role and role.may_send(request)
  }

  hello = tasks.limit_waits(time_to_sign_in, () => next_request(edit connection))
  role = roles.sign_in(connection.socket, protocol.parse_hello(hello), tokens)
  connection.send("OK {role.name}\n")

  loop {
    request = protocol.parse_request(next_request(edit connection))
    if not role.may_send(request) { fail Refusal.denied }

    reply = respond(edit connection, request, archive_folder) catch Refusal(reason) {
      if reason.ends_connection() { fail reason }
      "ERR {reason.name}"
    }

    connection.send("{reply}\n")
  }
}

fn next_request(edit connection: listener.Connection) -> List<u8> {
  connection.mark_idle()  // A shutdown doesn't wait for a connection that is between requests.
  connection.read_line(max_line_size)
}

fn respond(edit connection: listener.Connection, request: Request, archive_folder: Path) -> Text {
  match request {
    :query(query) if query is :forecast(..) => {
      connection.flush()
      bulk.run_forecast(query) else fail listener.EndReason.aborted
    }
    :query(query) => queries.run(database.state(), query, Clock.now())
    :scan(specimen, number, due, piece_count) => {
      checksums = read_checksums(edit connection, piece_count)
      if database.state().specimens.has(specimen) { connection.flush() }  // A rescan can be slow.
      announce(specimen, number, due, checksums, archive_folder)
        else fail listener.EndReason.aborted
    }
    :offer(drive, capacity, courier) => {
      database.change(
        rules.no_caller(),
        (state, _) => packing.offer(edit state, drive, capacity, courier),
      )
      "OK"
    }
    :plan(rate) => {
      connection.flush()
      bulk.run_plan(rate) else fail listener.EndReason.aborted
    }
    :rescue(rate) => {
      connection.flush()
      bulk.run_rescue(rate) else fail listener.EndReason.aborted
    }
    :news(drive, news) => {
      database.change(
        rules.no_caller(),
        (state, tx) => shipments.record(edit state, drive, news, tx.now),
      )
      "OK"
    }
    :read(drive, id) => {
      piece = shipments.piece_at_desk(database.state(), drive, id)
      receipt = receive_piece(
        edit connection,
        piece,
        drive,
        archive_folder,
      ) catch Refusal(:corrupt) {
        database.change(
          rules.no_caller(),
          (state, tx) => shipments.note_bad_copy(edit state, drive, id, tx.now),
        )
        fail Refusal.corrupt
      }

      "OK {receipt.name}"
    }
    :watch(after) => watch.send_reports(edit connection, after)
    :put(id) =>
      "OK {receive_piece(edit connection, database.state().piece(id), none, archive_folder).name}"
  }
}

fn read_checksums(edit connection: listener.Connection, count: Int) -> List<Checksum> {
  var checksums = List<Checksum>()
  for _ in 0..count {
    checksums.push(protocol.parse_checksum(connection.read_line(max_line_size)))
  }

  checksums
}

// One specimen's scans take turns, or a repeat could be answered before the pieces were kept, and a
// newer scan would find them missing. The reply is none if the wait for a turn was canceled.
fn announce(
  specimen: Name,
  scan: ScanNumber,
  due: Moment,
  checksums: [Checksum],
  archive_folder: Path,
) -> Text? {
  // **A rescan never alters or removes an older scan's files.** It only saves pieces of its own.
  claim never uses files except [files.read, archive.save, saved_state.Database.change]
  claim before archive.save(_, id, _, _) { id.scan == scan }

  slots.run_when_free("scan {specimen}", () => 1, forever, () => {
    unfinished = database.change(rules.no_caller(), (state, _) => {
      catalog.announce(edit state, specimen, scan, due, checksums)
      state.unfinished_rescans.get(specimen)
    })

    if unfinished is some(rescan) { finish_rescan(specimen, scan, rescan, archive_folder) }
    "OK"
  })
}

// If this is cut short, the rescan stays on record, and a repeat goes through it again.
fn finish_rescan(specimen: Name, scan: ScanNumber, rescan: Rescan, archive_folder: Path) {
  for index in rescan.unchanged {
    keep_piece(PieceId { specimen, scan, index }, rescan.older, archive_folder)
  }

  database.change(rules.no_caller(), (state, _) => state.unfinished_rescans.remove(specimen))
}

// Receives a piece from the older scan's file. If that's no good, the piece stays as it was.
fn keep_piece(id: PieceId, older: ScanNumber, archive_folder: Path) {
  if not needs_copy(id, archive_folder) { return }

  checksum = database.state().piece(id).checksum
  {
    verified = archive.copy_from(archive_folder, older, id, checksum)
    _ = finish_piece(verified, none, archive_folder)
  } catch e {
    match e {
      Refusal(:corrupt) => {}
      io.Error(_) if not needs_copy(id, archive_folder) => {}  // A client has sent it meanwhile.
      else => fail e
    }
  }
}

// A client may have sent the piece, or an earlier try kept it. But if that file has gone since, the
// older one is the last copy. A complete scan's files may be moved away.
fn needs_copy(id: PieceId, archive_folder: Path) -> Bool {
  piece = database.state().piece(id)
  if piece.is_missing() { return true }
  if database.state().is_complete(id.specimen, id.scan) { return false }
  archive.file_size(archive_folder, id) != piece.checksum.size
}

// The client waits for SEND, so the network is never spent on a piece that isn't wanted.
fn receive_piece(
  edit connection: listener.Connection,
  piece: Piece,
  from_drive: Name?,
  archive_folder: Path,
) -> Receipt {
  if not piece.is_missing() { return :duplicate }

  connection.send("SEND {piece.checksum.size}\n")
  var unread: Int = piece.checksum.size

  // Once the piece isn't wanted, its folder may go at any time, and mustn't be made again.
  {
    check_wanted(piece.id)
    verified = archive.save(archive_folder, piece.id, piece.checksum, size => {
      unread -= size
      connection.read_exact(size)
    }, confirm: () => check_wanted(piece.id))

    return finish_piece(verified, from_drive, archive_folder)
  } catch e {
    match e {
      Unwanted(_) => {}
      io.Error(_) if not is_wanted(piece.id) => {}
      else => fail e
    }
  }

  while unread > 0 {
    unread -= connection.read_exact(min(unread, archive.chunk_size)).size
  }

  record_unwanted(piece.id, from_drive)
}

data Unwanted {}

fn check_wanted(id: PieceId) {
  if not is_wanted(id) { fail Unwanted {} }
}

fn is_wanted(id: PieceId) -> Bool {
  database.state().pieces.get(id) is some(piece) and piece.is_missing()
}

// Answers for a piece that was replaced or received while it was being sent, and wasn't saved.
fn record_unwanted(id: PieceId, from_drive: Name?) -> Receipt {
  database.change(rules.no_caller(), (state, tx) => {
    _ = state.piece(id)  // This refuses a stale one.
    if from_drive is some(drive) { shipments.note_reading(edit state, drive, tx.now) }
  })

  :duplicate
}

// Records a piece that has been saved. If it's the last, its scan's files are checked first.
fn finish_piece(verified: Verified, from_drive: Name?, archive_folder: Path) -> Receipt {
  record_piece(verified, from_drive, none) catch NeedsInventory(needed) {
    id = verified.id
    inventory = archive.take_inventory(archive_folder, id.specimen, id.scan, needed.piece_count)
    record_piece(verified, from_drive, inventory) catch NeedsInventory(_) {
      panic("it was given one")
    }
  }
}

fn record_piece(verified: Verified, from_drive: Name?, inventory: Inventory?) -> Receipt {
  database.change(rules.no_caller(), (state, tx) => {
    if from_drive is some(drive) { shipments.note_reading(edit state, drive, tx.now) }
    catalog.receive(edit state, verified, inventory, tx.now)
  })
}

// The listener calls this whenever a connection ends, unless handle_connection returned normally.
pub fn send_goodbye(socket: net.Conn, reason: listener.EndReason) {
  match reason {
    :full => _ = Net.write(socket, "ERR busy\n")
    :too_long => _ = Net.write(socket, "ERR syntax\n")
    :draining | :idle | :stopped(_) | :closed | :aborted => {}
  }
}
