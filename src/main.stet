// TOKENS=museum:TOKEN,desk:TOKEN [DATA=DIR] [ARCHIVE=DIR] courier --listen HOST:PORT
//
// Divides a collection of scans between the network and shipped drives, and receives it from both.
// PROTOCOL.md describes the requests.
import cli
import io
import net
import settings
import system
import tasks
import server/config
import server/listener
import server/saved_state
import ./archive
import ./roles
import ./state { database }
import ./talk

// **A running server never makes the archive's folder.** This call makes every folder on its path,
// so it's only for starting up.
claim never uses io.make_folders except [prepare_archive, saved_state.Database.open]

data Options is cli.Cli {
  listen: net.Address,  // where clients connect
}

// Refuses an archive that can't be the one that the records describe. It's only ever made while no
// scan is on record.
fn prepare_archive(folder: Path) {
  if database.state().specimens.size() > 0 {
    if archive.is_present(folder) { return }
    fail settings.invalid(
      "ARCHIVE",
      "scans are on record, but there's no folder {folder}. Check ARCHIVE and DATA, and that the archive's disk is mounted.",
    )
  }

  io.make_folders(folder)
  if archive.find_scan(folder) is some(name) {
    fail settings.invalid(
      "DATA",
      "no scan is on record, but {folder} holds {name}. Check DATA and ARCHIVE.",
    )
  }
}

fn run_listener(address: net.Address, tokens: config.Tokens, archive_folder: Path) {
  has_listened = listener.serve(
    address.host,
    address.port,
    talk.options,
    port => Console.line("listening on {address.line_with_port(port)}"),
    connection => talk.handle_connection(edit connection, tokens, archive_folder),
    talk.send_goodbye,
  )
  if not has_listened { tasks.quit(1) }
}

// The exit code is 2 for a bad setting, 3 if the data is in use, 4 if it's damaged, and 1 for any
// other failure.
fn main() {
  system.private_file_modes()  // so that this machine's other users can't read what it saves
  options = cli.read<Options>("courier")
  tokens = roles.read_tokens()
  archive_folder: Path = settings.path("ARCHIVE") else "archive"
  with saved_state.Store = database.open() {
    prepare_archive(archive_folder)
    database.upkeep().run(() => run_listener(options.listen, tokens, archive_folder))
  }
}
