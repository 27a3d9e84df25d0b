// What a rider may count on, in terms for the lift's claims. None of this is built, and it calls
// none of the code that it judges.
import ./cabin { Cabin, Station }
import ./layout { arrival_travel, boarding_lead, line_length, min_travel }

// The mark at which a cabin comes to the end of the arrival platform that it's heading for.
pub spec fn arrival_mark(cabin: Cabin) -> Int? {
  match cabin.place {
    :departing(_, launch) | :on_rope(launch) => launch + line_length + arrival_travel
    :arriving(mark) => mark
    :garaged | :held => none
  }
}

spec fn destination(cabin: Cabin) -> Station {
  if cabin.place is :arriving(_) { return cabin.station }
  if cabin.station is :valley { :mountain } else { :valley }
}

// Until the odometer reads the arrival mark, nobody has left the cabin. It's still on its way to
// the same station, unless it failed its test and never left this one.
pub spec fn keeps_its_riders(was: Cabin, now: Cabin, rope: Int) -> Bool {
  if was.riders > 0 and arrival_mark(was) is some(arrival) and rope < arrival {
    is_on_its_way = arrival_mark(now) == arrival
      and destination(now) == destination(was)
      and (now.place is not :departing(_, _) or was.place is :departing(_, _))
    has_failed = now.place is :held and was.place is :departing(_, _) and now.station == was.station
    now.riders >= was.riders and (is_on_its_way or has_failed)
  } else {
    true
  }
}
