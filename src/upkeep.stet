// What a mechanic may count on, in terms for the lift's claims. None of this is built, and it calls
// none of the code that it judges.
import ./cabin { Cabin, CabinIndex, fleet_size }
import ./lift { Lift }
import ./ride { arrival_mark, destination, seconds_until }

// A cabin only leaves the departure platform by its grip test, which it passes at 80 percent.
pub spec fn takes_its_test(was: Cabin, now: Cabin, rope: Int) -> Bool {
  :departing(_, launch) = was.place else return true
  if rope < launch { return now.place == was.place }
  if was.grip >= 80 { now.place is :on_rope(mark) and mark == launch } else { now.place is :held }
}

pub spec fn none_is_held(cabins: [Cabin]) -> Bool {
  every cabin in cabins { cabin.place is not :held }
}

// A faulty cabin keeps its mark, and goes nowhere but that station's garage.
pub spec fn stays_faulty(was: Cabin, now: Cabin) -> Bool {
  if was.is_faulty {
    now.is_faulty
      and now.station == was.station
      and (now.place == was.place or now.place is :garaged)
  }
}

// From README.md: the reading is at least 80, and under the limit.
pub spec fn is_worn(cabin: Cabin, limit: Int) -> Bool {
  cabin.reading is some(force) and 80 <= force < limit
}

// A withdrawn cabin stays withdrawn, gains no rider, and doesn't leave a garage that it's in.
pub spec fn stays_withdrawn(was: Cabin, now: Cabin) -> Bool {
  if was.is_withdrawn {
    now.is_withdrawn
      and now.riders <= was.riders
      and (was.place is not :garaged or (now.place is :garaged and now.station == was.station))
  }
}

// If the cabin has just come to its grip test, its reading is its grip's force, and it's withdrawn
// if that's worn. Nothing else changes either of them as the rope moves.
pub spec fn records_its_test(was: Cabin, now: Cabin, rope: Int, limit: Int) -> Bool {
  if was.place is :departing(_, launch) and launch <= rope {
    now.reading == was.grip and now.is_withdrawn == (was.is_withdrawn or is_worn(now, limit))
  } else {
    now.reading == was.reading and now.is_withdrawn == was.is_withdrawn
  }
}

// A withdrawn cabin keeps its course unless it fails its test, and is garaged at the end of it.
pub spec fn heads_for_garage(was: Cabin, now: Cabin, rope: Int) -> Bool {
  if was.is_withdrawn and arrival_mark(was) is some(arrival) {
    if rope < arrival {
      now.place is :held or (arrival_mark(now) == arrival and destination(now) == destination(was))
    } else {
      now.place is :garaged and now.station == destination(was)
    }
  }
}

// How long this cabin would take to reach a garage if it were withdrawn. It supposes what
// `ride.seconds_left` does.
pub spec fn garage_seconds(lift: Lift, index: CabinIndex) -> Int {
  claim result >= 0 and (result == 0) == (lift.cabins[index].place is :garaged)

  cabin = lift.cabins[index]
  if arrival_mark(cabin) is some(arrival) { return seconds_until(lift, arrival) }
  if cabin.place is :held { cabin.riders + 1 } else { 0 }
}

// Each cabin that was withdrawn has come this many seconds nearer to a garage, or is in one.
pub spec fn nears_garages(was: Lift, now: Lift, seconds: Int) -> Bool {
  every i in 0..fleet_size {
    if was.cabins[i].is_withdrawn {
      garage_seconds(now, i) == max(garage_seconds(was, i) - seconds, 0)
    }
  }
}

// One more second brings the withdrawn cabins one more second nearer.
pub proof fn seconds_add_up(first: Lift, middle: Lift, last: Lift, seconds: Int) {
  require every i in 0..fleet_size { stays_withdrawn(first.cabins[i], middle.cabins[i]) }

  claim if nears_garages(first, middle, seconds) and nears_garages(middle, last, 1) {
    nears_garages(first, last, seconds + 1)
  }
}
