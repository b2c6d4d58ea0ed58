// Divides pieces between the wire and some drives. It's given the pieces in order of their due
// dates, and sends each by whichever route would bring it first. So the wire is kept busy with the
// most urgent until a drive could have arrived, and takes over again when the drives are full.
import ./terms { CourierSeconds, PieceSize, WireRate }

pub data Offer { room: Size, courier: CourierSeconds }

pub type Choice = wire | drive(Size)  // A drive is given by its position among the offers.

pub type Planner {
  pub readonly rate: WireRate,
  pub readonly wire_bytes: Size,  // What the wire has to carry before the next piece.
  pub readonly offers: List<Offer>,
}

pub fn Planner.new(rate: WireRate, wire_bytes: Size, take offers: List<Offer>) -> Planner {
  Planner { rate, wire_bytes, offers }
}

// When a piece would arrive by a route, as the bytes that the wire could carry by then.
spec fn Planner.arrival(self, choice: Choice, size: Int) -> Int {
  match choice {
    :wire => @wire_bytes + size
    :drive(at) => (@offers.get(at)?.courier else 0) * @rate
  }
}

// Chooses the next piece's route, and takes up room for it there.
pub fn Planner.place(edit self, size: PieceSize) -> Choice {
  claim result == (old self).choose(size)

  // Only the chosen route is charged for the piece.
  claim match result {
    :wire => @wire_bytes == old @wire_bytes + size and @offers == old @offers
    :drive(at) => at < @offers.size
      and size <= old @offers[at].room
      and @offers[at].room == old @offers[at].room - size
      and @wire_bytes == old @wire_bytes
  }

  claim @rate == old @rate and @offers.size == old @offers.size
  claim every at, offer in @offers {
    offer.courier == old @offers[at].courier
      and (result == :drive(at) or offer.room == old @offers[at].room)
  }

  choice = @choose(size)
  match choice {
    :wire => @wire_bytes += size
    :drive(at) => @offers[at].room -= size
  }

  choice
}

// A tie goes to the wire, and then to the first drive, which keeps a specimen's pieces together.
fn Planner.choose(self, size: PieceSize) -> Choice {
  claim if result is :drive(at) { at < @offers.size and size <= @offers[at].room }

  // Neither the wire nor any drive with room for it would bring the piece sooner.
  claim @arrival(result, size) <= @arrival(:wire, size)
  claim every offer in @offers {
    if offer.room >= size { @arrival(result, size) <= offer.courier * @rate }
  }

  // No piece is made late by a courier when the wire would have met its due date.
  claim every seconds_left: Int {
    if result is :drive(at) and @wire_bytes + size <= seconds_left * @rate {
      @offers[at].courier <= seconds_left
    }
  }

  // Times are compared as the bytes that the wire could carry in them, so nothing is rounded.
  var best = Choice.wire, soonest = @wire_bytes + size
  for at, offer in @offers {
    invariant soonest == @arrival(best, size) and soonest <= @wire_bytes + size

    arrival = offer.courier * @rate
    if offer.room >= size and arrival < soonest {
      best = :drive(at)
      soonest = arrival
    }
  }

  best
}

// Whether some route would bring the next piece sooner than a courier who takes this long.
pub fn Planner.can_beat(self, courier: CourierSeconds, size: PieceSize) -> Bool {
  claim result == (@arrival(@choose(size), size) < courier * @rate)

  match @choose(size) {
    :wire => @wire_bytes + size < courier * @rate
    :drive(at) => @offers[at].courier < courier
  }
}
