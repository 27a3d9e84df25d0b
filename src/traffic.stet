// Where cabins may be, how they're fed in and how near they may come to each other, in terms for
// the lift's claims. None of this is built, and it calls none of the code that it judges.
import ./cabin { Cabin, Station }
import ./layout { arrival_travel, line_length, max_travel, min_spacing, min_travel }
import ./ride { arrival_mark, destination }

// The gap between cabins when all 60 are running, from README.md.
const full_line_gap = 50

// So cabins that `keep_their_distance` keep the minimum spacing.
claim full_line_gap >= min_spacing

// The rope's travel in which the slowest conveyor moves a cabin by its own length, 2 m.
const cabin_travel = 20

// Two cabins that are heading for the same station are no closer than those of a full line.
pub spec fn keep_their_distance(a: Cabin, b: Cabin) -> Bool {
  if destination(a) == destination(b)
      and arrival_mark(a) is some(x)
      and arrival_mark(b) is some(y) {
    x - y >= full_line_gap or y - x >= full_line_gap
  } else {
    true
  }
}

// If `a` is on a departure platform, the cabins on it or heading for it pass the switch more than
// a cabin's length from `a`, and are launched in the order that they passed it.
pub spec fn clear_the_switch(a: Cabin, b: Cabin) -> Bool {
  :departing(entry, launch) = a.place else return true
  if b.station == a.station and b.place is :departing(b_entry, b_launch) {
    return b_launch < launch or b_entry - entry > cabin_travel
  }

  if destination(b) == a.station and arrival_mark(b) is some(arrival) {
    arrival - entry > cabin_travel
  }
}

// At the mark `now`, the cabin is more than its length from this station's switch.
pub spec fn is_clear_of_switch(cabin: Cabin, station: Station, now: Int) -> Bool {
  if cabin.station == station and cabin.place is :departing(entry, _) {
    return now - entry > cabin_travel
  }

  if destination(cabin) == station and arrival_mark(cabin) is some(arrival) {
    arrival - now > cabin_travel
  }
}

// A cabin that reaches the switch at `arrival` can leave a full line's gap behind `launch`.
pub spec fn can_follow(launch: Int, arrival: Int) -> Bool {
  launch + full_line_gap <= arrival + max_travel
}

// If the cabin is heading for this station, it can follow a launch from there.
pub spec fn leaves_room_for(cabin: Cabin, station: Station, launch: Int) -> Bool {
  if destination(cabin) == station and arrival_mark(cabin) is some(arrival) {
    can_follow(launch, arrival)
  }
}

// The cabin's travel to its launch is within the conveyor's range, and so can its next one be.
// `last_launches` has each station's latest booking, which is no earlier than this cabin's.
pub spec fn fits_bookings(cabin: Cabin, last_launches: [Int; 2]) -> Bool {
  arrival = arrival_mark(cabin) else return true
  launch = arrival - arrival_travel - line_length
  ahead = Int(destination(cabin))
  is_in_range = if cabin.place is :departing(entry, _) {
    min_travel <= launch - entry <= max_travel
  }

  is_in_range and launch <= last_launches[1 - ahead] and can_follow(last_launches[ahead], arrival)
}

// The cabin hasn't reached the end of its place.
pub spec fn is_in_place(cabin: Cabin, rope: Int) -> Bool {
  match cabin.place {
    :arriving(mark) | :departing(_, mark) => rope < mark
    :on_rope(launched_at) => rope < launched_at + line_length
    :garaged | :held => true
  }
}

// The cabin is in this station's garage, and is neither faulty nor withdrawn.
pub spec fn is_spare(cabin: Cabin, station: Station) -> Bool {
  cabin.station == station
    and cabin.place is :garaged
    and not cabin.is_faulty
    and not cabin.is_withdrawn
}

// A spare has left the garage, and has the whole departure platform ahead of it.
pub spec fn is_fed_in(was: Cabin, now: Cabin, rope: Int) -> Bool {
  :departing(_, launch) = now.place else return false
  is_spare(was, now.station)
    and now == Cabin { ..was, place: now.place }
    and launch >= rope + min_travel
}

// Cabins a and b each cross the 25 m departure platform at a steady speed. So if b is well behind a
// at both ends of it, it's more than 2 m behind all the way.
pub proof fn stays_behind(rope: Int, a_entry: Int, a_launch: Int, b_entry: Int, b_launch: Int) {
  spec a_travel = a_launch - a_entry
  spec b_travel = b_launch - b_entry
  spec is_behind = b_entry - a_entry > cabin_travel and b_launch - a_launch >= full_line_gap

  require min_travel <= a_travel <= max_travel and a_entry - 1 <= rope < a_launch
  require min_travel <= b_travel <= max_travel and b_entry - 1 <= rope < b_launch

  spec a_cm = (rope - a_entry) * 2500 / a_travel
  spec b_cm = (rope - b_entry) * 2500 / b_travel
  claim if is_behind { a_cm - b_cm > 200 }

  // a is at least as far along as it would be at b's speed, counting from one end or the other.
  if is_behind and b_entry <= rope {
    done = if a_travel <= b_travel { rope - a_entry } else { b_travel - (a_launch - rope) }
    prove a_cm >= done * 2500 / b_travel
    prove done * 2500 / b_travel - b_cm > 200
  }
}
