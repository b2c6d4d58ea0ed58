// What each rule in `State.rules` asks of a change. They run at every write, so they start from the
// rows that it edited.
import ./counting { counts_follow_pieces }
import ./state { State }

pub fn scans_only_advance(before: State, after: State) -> Bool {
  after.specimens.all_changes(before.specimens, (_, earlier, later) => {
    was = earlier else return true
    later is some(specimen) and specimen.scan >= was.scan
  })
}

pub fn missing_adds_up(before: State, after: State) -> Bool {
  claim if counts_follow_pieces(before, after) { result }

  after.pieces.totals_match(
    before.pieces,
    key: piece => piece.id.specimen,
    amount: piece => if piece.is_missing() { 1 } else { 0 },
    totals: after.specimens,
    totals_before: before.specimens,
    total: specimen => specimen.missing_count,
  )
}

// A Drive's own type keeps its load within its capacity.
pub fn loads_add_up(before: State, after: State) -> Bool {
  after.cargo.totals_match(
    before.cargo,
    key: cargo => cargo.drive,
    amount: cargo => cargo.size,
    totals: after.drives,
    totals_before: before.drives,
    total: drive => drive.load,
  )
}

pub fn pieces_are_listed(before: State, after: State) -> Bool {
  are_listed = after.pieces.all_changes(before.pieces, (id, _, later) => {
    some(:drive(name)) = later?.place else return true
    after.drives.has(name) and after.cargo.has((name, id))
  })

  lists_are_kept = after.cargo.all_old_rows(before.cargo, _ => false)
  are_listed and lists_are_kept
}

pub fn reports_are_true(before: State, after: State) -> Bool {
  after.completions.all_changes(before.completions, (_, earlier, later) => {
    earlier is none
      and later is some(report)
      and after.is_complete(report.specimen, report.scan)
      and not before.is_complete(report.specimen, report.scan)
  })
}
