// The wire carries a byte a second.
const start = Moment.epoch()

fn backlog(due: Int, wire_end: Size, planned: Size = 0, stranded: Size = 0) -> Backlog {
  Backlog {
    specimen: "a",
    due: Moment.from_seconds(due),
    planned,
    stranded,
    stranded_pieces: min(stranded, 1),
    wire_end,
  }
}

fn chosen(backlogs: [Backlog]) -> List<Size> { choose(backlogs, 1, start, none, 99) }

test "a specimen is rescued only if it's then on time, and one that isn't doesn't stop the next" {
  (size, expected): (Size, List<Size>) = each((10, [0]), (11, [1]))
  expect chosen([backlog(10, 0, stranded: size), backlog(20, 0, stranded: 11)]) == expected
}

test "a rescue can't make a later specimen late, but may delay one that's late anyway" {
  moa = backlog(10, 0, stranded: 10)
  expect chosen([moa, backlog(30, 20, planned: 20)]) == [0]
  expect chosen([moa, backlog(29, 20, planned: 20)]) == []
  expect chosen([moa, backlog(19, 20, planned: 20)]) == [0]
  expect chosen([moa, backlog(29, 20, planned: 20, stranded: 99)]) == [0]
}

test "a rescue can't jump an earlier name's planned piece and make it late" {
  moa = backlog(20, 0, stranded: 10)
  expect chosen([backlog(20, 10, planned: 10), moa]) == [1]
  expect chosen([backlog(20, 11, planned: 11), moa]) == []
  expect chosen([backlog(10, 10, planned: 10), Backlog { ..moa, wire_end: 10 }]) == [1]
}

test "nor can it undo an earlier rescue" {
  (size, expected): (Size, List<Size>) = each((5, [0, 1]), (6, [0]))
  expect chosen([backlog(20, 10, planned: 10, stranded: 5), backlog(20, 0, stranded: size)])
    == expected
}

test "a batch ends once it has enough pieces, and starts after the last one's specimen" {
  three = [backlog(10, 0, stranded: 1), backlog(20, 0, stranded: 1), backlog(30, 0, stranded: 1)]
  expect choose(three, 1, start, none, 2) == [0, 1]
  expect choose(three, 1, start, three[1].key(), 2) == [2]
}
