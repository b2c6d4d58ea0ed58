import ./catalog
import ./terms { Checksum, Name }

// Names that begin alike, and numbers and times on either side of where a key's bytes roll over.
const names: List<Name> = ["a", "a-", "a.", "a0", "a_", "ab", "b"]
const scans = [1, 255, 256, 1 << 40]
const offsets = [-24h * 365 * 1900, -1us, 0us, 1us, 1ms, 24h * 365 * 8000]

// The proof of the wire's queue takes this on trust.
test "the index gives the piece that follows any turn, whether or not a piece has that turn" (
  choices: List<(u8, u8)>,
  other: Turn,
) {
  var state = State {}
  checksums = List.filled(2, Checksum { size: 1, sha256: [0; 32] })
  for at, (scan, offset) in choices.first_items(names.size) {
    due = Moment.epoch() + offsets[Int(offset) % offsets.size]
    catalog.announce(edit state, names[at], scans[Int(scan) % scans.size], due, checksums)
  }

  turns = state.pieces.all().values().map(piece => piece.turn())
  var starts: List<Turn> = [other]
  for turn in turns {
    starts.push(Turn { ..turn, due: turn.due - 1us })
    starts.push(Turn { ..turn, rank: 0 })
    for specimen in names {
      starts.push(Turn { ..turn, id: PieceId { ..turn.id, specimen } })
    }

    for scan in scans {
      starts.push(Turn { ..turn, id: PieceId { ..turn.id, scan } })
    }
  }

  for start in starts {
    expect next_in(state, wire_lane, start)?.turn() == turns.filter(turn => start < turn).min()
    expect next_in(state, "van", start) is none
  }
}
