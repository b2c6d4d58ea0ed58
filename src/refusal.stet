// Why a request was refused. The client gets "ERR" and the case's name.
pub type Refusal =
  | syntax    // It isn't a command, or an argument is malformed or out of range.
  | stale     // The specimen has a newer scan.
  | conflict  // That was already announced, with different details.
  | unknown   // There's no such specimen, scan, piece, drive or report.
  | full      // There would be too many pieces or drives.
  | stage     // The drive isn't at the right stage of its trip for that.
  | corrupt   // The bytes don't match the piece's checksum.
  | denied    // The token is wrong, or the command isn't for this client's role.
  | busy      // There are too many connections, or too many wrong tokens from this address.

// After these there's no telling where the next request starts, or who sent it.
pub fn Refusal.ends_connection(self) -> Bool { self is :syntax | :denied | :busy }
