// What a mechanic may count on, in terms for the lift's claims. None of this is built, and it calls
// none of the code that it judges.
import ./cabin { Cabin }

// From README.md: the reading is at least 80, and under the limit.
pub spec fn is_worn(cabin: Cabin, limit: Int) -> Bool {
  cabin.reading is some(force) and 80 <= force < limit
}

// A withdrawn cabin stays withdrawn, gains no rider, and doesn't leave a garage that it's in.
pub spec fn stays_withdrawn(was: Cabin, now: Cabin) -> Bool {
  if was.is_withdrawn {
    now.is_withdrawn
      and now.riders <= was.riders
      and (was.place is not :garaged or (now.place is :garaged and now.station == was.station))
  }
}

// If the cabin has just come to its grip test, its reading is its grip's force, and it's withdrawn
// if that's worn. Nothing else changes either of them as the rope moves.
pub spec fn records_its_test(was: Cabin, now: Cabin, rope: Int, limit: Int) -> Bool {
  if was.place is :departing(_, launch) and launch <= rope {
    now.reading == was.grip and now.is_withdrawn == (was.is_withdrawn or is_worn(now, limit))
  } else {
    now.reading == was.reading and now.is_withdrawn == was.is_withdrawn
  }
}
