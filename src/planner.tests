fn choices(rate: WireRate, offers: [Offer], sizes: [PieceSize]) -> List<Choice> {
  var planner = Planner(rate, 0, offers)
  sizes.map(size => planner.place(size))
}

test "the wire works until a drive could have arrived, and again once the drive is full" {
  expect choices(1, [Offer { room: 25, courier: 20 }], [10, 10, 10, 10, 10, 5])
    == [:wire, :wire, :drive(0), :drive(0), :wire, :drive(0)]
}

test "the quicker courier is used first, and one that's slower than the wire isn't used" {
  offers = [
    Offer { room: 99, courier: 500 },
    Offer { room: 10, courier: 9 },
    Offer { room: 10, courier: 2 },
  ]
  expect choices(1, offers, [10, 10, 10]) == [:drive(2), :drive(1), :wire]
}

test "the largest rate and courier time don't overflow" {
  slowest = Offer { room: 1 << 50, courier: 366 * 24 * 60 * 60 }
  expect choices(100_000_000_000, [slowest], [1 << 30]) == [:wire]
}

type Second = Int where 1 <= it <= 12
type Room = Int where 0 <= it <= 7
type Dues = List<Second> where it.size <= 6

// The longest that any piece is late, if they take these routes: 0 is the wire, and 1 and 2 are the
// drives. Each piece is 2 bytes, and the wire carries 1 a second. It's none if a drive overflows.
fn longest_delay(dues: [Second], drives: [(Room, Second)], routes: [Int]) -> Int? {
  var longest = 0, loads = [0, 0, 0]
  for at, route in routes {
    loads[route] += 2
    if route > 0 and loads[route] > drives[route - 1].0 { return none }
    arrival = if route == 0 { loads[0] } else { drives[route - 1].1 }
    longest = max(longest, arrival - dues[at])
  }

  longest
}

test "with pieces of one size, no other plan has a shorter longest delay" (
  unsorted: Dues,
  first: (Room, Second),
  second: (Room, Second),
) {
  (dues, drives) = (unsorted.sorted(), [first, second])
  offers = drives.map(((room, courier)) => Offer { room, courier })
  planned = choices(1, offers, dues.map(_ => 2))
    .map(choice => if choice is :drive(at) { at + 1 } else { 0 })

  every_plan =
    List.filled_by(3.pow(dues.size), plan => List.filled_by(dues.size, at => plan / 3.pow(at) % 3))
  best = every_plan.filter_map(routes => longest_delay(dues, drives, routes)).min()
  expect longest_delay(dues, drives, planned) == best
}
