// Handles one connection: signs its client in, and passes each request to the module that carries
// it out. A write gets its reply only once it's safely on disk.
import error
import io
import net
import tasks
import server/config
import server/listener
import server/rules
import ./bulk
import ./packing
import ./protocol { Request, max_line_size }
import ./queries
import ./refusal { Refusal }
import ./rescans
import ./roles
import ./shipments
import ./state { database }
import ./terms { Checksum }
import ./transfers
import ./watch

const time_to_sign_in = 30s

pub const options: listener.Options = listener.Options {
  idle_timeout: 10m,
  shutdown_timeout: 4s,
  memory_per_connection: 1 << 20,  // for the longest listing
}

pub fn handle_connection(
  edit connection: listener.Connection,
  tokens: config.Tokens,
  archive_folder: Path,
) {
  last_word: Str = converse(edit connection, tokens, archive_folder) catch e {
    match e {
      Refusal(reason) => reason.name
      error.Error(failure) => {
        Log.line("can't save a change: {failure}")
        "down"
      }
      io.Error(failure) => {
        Log.line("can't use the archive: {failure}")
        "down"
      }
      listener.EndReason(reason) => fail reason
    }
  }

  connection.send("ERR {last_word}\n")
}

fn converse(
  edit connection: listener.Connection,
  tokens: config.Tokens,
  archive_folder: Path,
) -> never {
  // Nothing is carried out for a client that hasn't signed in, or whose role may not ask for it.
  claim before respond(_, request, _) {
    last roles.sign_in returned role and role.may_send(request)
  }

  hello = tasks.limit_waits(time_to_sign_in, () => next_request(edit connection))
  role = roles.sign_in(connection.socket, protocol.parse_hello(hello), tokens)
  connection.send("OK {role.name}\n")

  loop {
    request = protocol.parse_request(next_request(edit connection))
    if not role.may_send(request) { fail Refusal.denied }

    reply = respond(edit connection, request, archive_folder) catch Refusal(reason) {
      if reason.ends_connection() { fail reason }
      "ERR {reason.name}"
    }

    connection.send("{reply}\n")
  }
}

fn next_request(edit connection: listener.Connection) -> List<u8> {
  connection.mark_idle()  // A shutdown doesn't wait for a connection that is between requests.
  connection.read_line(max_line_size)
}

fn respond(edit connection: listener.Connection, request: Request, archive_folder: Path) -> Text {
  match request {
    :query(query) if query is :forecast(..) => {
      connection.flush()
      bulk.run_forecast(query) else fail listener.EndReason.aborted
    }
    :query(query) => queries.run(database.state(), query, Clock.now())
    :scan(specimen, number, due, piece_count) => {
      checksums = read_checksums(edit connection, piece_count)
      if database.state().specimens.has(specimen) { connection.flush() }  // A rescan can be slow.
      rescans.announce_and_keep(specimen, number, due, checksums, archive_folder)
        else fail listener.EndReason.aborted
    }
    :offer(drive, capacity, courier) => {
      database.change(
        rules.no_caller(),
        (state, _) => packing.offer(edit state, drive, capacity, courier),
      )
      "OK"
    }
    :plan(rate) => {
      connection.flush()
      bulk.run_plan(rate) else fail listener.EndReason.aborted
    }
    :rescue(rate) => {
      connection.flush()
      bulk.run_rescue(rate) else fail listener.EndReason.aborted
    }
    :news(drive, news) => {
      database.change(
        rules.no_caller(),
        (state, tx) => shipments.record(edit state, drive, news, tx.now),
      )
      "OK"
    }
    :put(id) => "OK {transfers.from_wire(edit connection, id, archive_folder).name}"
    :read(drive, id) => "OK {transfers.from_desk(edit connection, drive, id, archive_folder).name}"
    :watch(after) => watch.send_reports(edit connection, after)
  }
}

fn read_checksums(edit connection: listener.Connection, count: Int) -> List<Checksum> {
  var checksums = List<Checksum>()
  for _ in 0..count {
    checksums.push(protocol.parse_checksum(connection.read_line(max_line_size)))
  }

  checksums
}

// The listener calls this whenever a connection ends, unless handle_connection returned normally.
pub fn send_goodbye(socket: net.Conn, reason: listener.EndReason) {
  match reason {
    :full => _ = Net.write(socket, "ERR busy\n")
    :too_long => _ = Net.write(socket, "ERR syntax\n")
    :draining | :idle | :stopped(_) | :closed | :aborted => {}
  }
}
