// What's true of all the stored rows at every moment, and not just of those that a change edits.
// None of it runs. A new server starts out valid, and `State.rules` has each change prove that it
// stays so.
import ./counting { is_among, missing_among }
import ./state { State }
import ./terms { Name, PieceId }

pub spec fn is_valid(state: State) -> Bool {
  has_newest_pieces(state)
    and counts_missing_pieces(state)
    and has_true_lists(state)
    and has_true_loads(state)
    and lists_waiting_pieces(state)
    and has_true_reports(state)
    and has_distinct_reports(state)
    and reports_complete_scans(state)
}

pub proof fn new_state_is_valid() { claim is_valid(State {}) }

// The pieces are all of those in each specimen's newest scan, and no others.
pub spec fn has_newest_pieces(state: State) -> Bool {
  every id: PieceId {
    if state.specimens.row(id.specimen) is some(specimen)
        and id.scan == specimen.scan
        and id.index < specimen.piece_count {
      state.pieces.row(id) is some(piece) and piece.id == id and piece.due == specimen.due
    } else {
      state.pieces.row(id) is none
    }
  }
}

// STATUS and the reports go by this count. `complete_means_received` says what follows from it.
pub spec fn counts_missing_pieces(state: State) -> Bool {
  every name: Name {
    if state.specimens.row(name) is some(specimen) {
      specimen.missing_count
        == missing_among(state.pieces, name, specimen.scan, specimen.piece_count)
    }
  }
}

// Each line has its piece's real size. Once a rescan has replaced the piece, the line stays as it
// was.
pub spec fn has_true_lists(state: State) -> Bool {
  every key: (Name, PieceId) {
    if state.cargo.row(key) is some(cargo) {
      cargo.drive == key.0
        and state.specimens.row(key.1.specimen) is some(specimen)
        and (key.1.scan < specimen.scan or state.pieces.row(key.1)?.checksum.size == cargo.size)
    }
  }
}

pub spec fn has_true_loads(state: State) -> Bool {
  every name: Name { load_of(state, name) == listed_bytes(state, name) }
}

pub spec fn load_of(state: State, name: Name) -> Int { state.drives.row(name)?.load else 0 }

pub spec fn listed_bytes(state: State, name: Name) -> Int {
  state.cargo.sum(cargo => if cargo.drive == name { cargo.size } else { 0 })
}

// A piece only waits for a drive that exists, and that the museum is told to copy it to.
pub spec fn lists_waiting_pieces(state: State) -> Bool {
  every id: PieceId {
    if state.pieces.row(id) is some(piece) and piece.place is :drive(name) {
      state.drives.row(name) is not none and state.cargo.row((name, id)) is not none
    }
  }
}

// The reports are numbered from 1. Each is of a scan that's complete, or has been replaced since.
pub spec fn has_true_reports(state: State) -> Bool {
  every number: Int {
    if 1 <= number <= state.reports.size() {
      state.reports.row(number) is some(report)
        and state.specimens.row(report.specimen) is some(specimen)
        and report.scan <= specimen.scan
        and if report.scan == specimen.scan {
          specimen.missing_count == 0 and report.due == specimen.due
        }
    } else {
      state.reports.row(number) is none
    }
  }
}

pub spec fn has_distinct_reports(state: State) -> Bool {
  every first: Int {
    every second: Int {
      if state.reports.row(first) is some(report)
          and is_report_of(state, second, report.specimen, report.scan) {
        first == second
      }
    }
  }
}

pub spec fn reports_complete_scans(state: State) -> Bool {
  every name: Name {
    if state.specimens.row(name) is some(specimen) and specimen.missing_count == 0 {
      any number: Int { is_report_of(state, number, name, specimen.scan) }
    }
  }
}

pub spec fn is_report_of(state: State, number: Int, name: Name, scan: Int) -> Bool {
  state.reports.row(number) is some(report) and report.specimen == name and report.scan == scan
}

// **No drive is given more than it holds.**
pub proof fn lists_fit_their_drives(state: State, name: Name) {
  require is_valid(state)

  claim listed_bytes(state, name) <= (state.drives.row(name)?.capacity else 0)
}

// **A scan is complete exactly when every one of its pieces has been received.**
pub proof fn complete_means_received(state: State, name: Name) {
  require is_valid(state)

  claim if state.specimens.row(name) is some(specimen) {
    (specimen.missing_count == 0) == every id: PieceId {
      if is_among(id, name, specimen.scan, specimen.piece_count) {
        state.pieces.row(id) is some(piece) and piece.place is :received
      }
    }
  }

  if state.specimens.row(name) is some(specimen) {
    counting.none_missing(state, name, specimen.scan, specimen.piece_count)
  }
}

// **A scan has been reported exactly when every one of its pieces has been received.**
pub proof fn reported_means_received(state: State, name: Name) {
  require is_valid(state)

  claim if state.specimens.row(name) is some(specimen) {
    (any number: Int { is_report_of(state, number, name, specimen.scan) }) == every id: PieceId {
      if is_among(id, name, specimen.scan, specimen.piece_count) {
        state.pieces.row(id) is some(piece) and piece.place is :received
      }
    }
  }

  complete_means_received(state, name)
}
