// How near cabins may come to each other, in terms for the lift's claims. None of this is built,
// and it calls none of the code that it judges.
import ./cabin { Cabin, Station }
import ./layout { arrival_travel, line_length, max_travel, min_travel }
import ./ride { arrival_mark, destination }

// The gap between cabins when all 60 are running, from README.md.
const full_line_gap = 50

// Two cabins that are heading for the same station are no closer than those of a full line.
pub spec fn keep_their_distance(a: Cabin, b: Cabin) -> Bool {
  if destination(a) == destination(b)
      and arrival_mark(a) is some(x)
      and arrival_mark(b) is some(y) {
    x - y >= full_line_gap or y - x >= full_line_gap
  } else {
    true
  }
}

// A cabin that reaches the switch at `arrival` can leave a full line's gap behind `launch`.
pub spec fn can_follow(launch: Int, arrival: Int) -> Bool {
  launch + full_line_gap <= arrival + max_travel
}

// If the cabin is heading for this station, it can follow a launch from there.
pub spec fn leaves_room_for(cabin: Cabin, station: Station, launch: Int) -> Bool {
  if destination(cabin) == station and arrival_mark(cabin) is some(arrival) {
    can_follow(launch, arrival)
  }
}

// The cabin's travel to its launch is within the conveyor's range, and so can its next one be.
// `last_launches` has each station's latest booking.
pub spec fn fits_bookings(cabin: Cabin, last_launches: [Int; 2]) -> Bool {
  arrival = arrival_mark(cabin) else return true
  launch = arrival - arrival_travel - line_length
  ahead = Int(destination(cabin))
  is_in_range = if cabin.place is :departing(entry, _) {
    min_travel <= launch - entry <= max_travel
  }

  is_in_range and launch <= last_launches[1 - ahead] and can_follow(last_launches[ahead], arrival)
}
