// The stored data, and the rules that every change to it has to follow.
import server/saved_state
import server/store
import ./terms { Name, PieceCount, ScanNumber }

// A specimen's newest scan.
pub data Specimen { scan: ScanNumber, due: Moment, piece_count: PieceCount }

pub type State { pub specimens: store.Table<Name, Specimen> = store.Table() }
pub State is store.Tables

pub const database = saved_state.Database<State>.new()

pub State is saved_state.Stored {
  // This runs after every change, and nothing is saved if a rule is broken.
  fn rules(before: State, after: State, edit tx: saved_state.Tx) {
    scans_only_advance = after.specimens.all_changes(before.specimens, (_, earlier, later) => {
      was = earlier else return true
      later is some(specimen) and specimen.scan >= was.scan
    })

    tx.guard_rule("a specimen never goes back to an older scan", scans_only_advance)
  }
}
