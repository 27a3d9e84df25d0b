// What a rider may count on, in terms for the lift's claims. None of this is built, and it calls
// none of the code that it judges.
import ./cabin { Cabin, CabinIndex, Station }
import ./layout { arrival_travel, boarding_lead, line_length, min_travel }
import ./lift { Lift }

// The mark at which a cabin comes to the end of the arrival platform that it's heading for.
pub spec fn arrival_mark(cabin: Cabin) -> Int? {
  match cabin.place {
    :departing(_, launch) | :on_rope(launch) => launch + line_length + arrival_travel
    :arriving(mark) => mark
    :garaged | :held => none
  }
}

pub spec fn destination(cabin: Cabin) -> Station {
  if cabin.place is :arriving(_) { return cabin.station }
  if cabin.station is :valley { :mountain } else { :valley }
}

// Until the odometer reads the arrival mark, nobody has left the cabin. It's still on its way to
// the same station, unless it failed its test and never left this one.
pub spec fn keeps_its_riders(was: Cabin, now: Cabin, rope: Int) -> Bool {
  if was.riders > 0 and arrival_mark(was) is some(arrival) and rope < arrival {
    is_on_its_way = arrival_mark(now) == arrival
      and destination(now) == destination(was)
      and (now.place is not :departing(_, _) or was.place is :departing(_, _))
    has_failed = now.place is :held and was.place is :departing(_, _) and now.station == was.station
    now.riders >= was.riders and (is_on_its_way or has_failed)
  } else {
    true
  }
}

// If the rope has just brought the cabin to its arrival mark, it's empty and at the far station.
pub spec fn has_unloaded(was: Cabin, now: Cabin, rope: Int) -> Bool {
  if was.riders > 0 and arrival_mark(was) is some(arrival) and arrival <= rope {
    is_turning(now, arrival) and now.station == destination(was)
  } else {
    true
  }
}

// What one meter does to a cabin that's between unloading and boarding.
pub spec fn turns_around(was: Cabin, now: Cabin, rope: Int) -> Bool {
  has_turned = is_turning(now, rope) and now.station == was.station
  match was.place {
    :garaged => has_turned
    :arriving(mark) => mark != rope or has_turned
    :departing(_, launch) => rope >= launch - boarding_lead or now == was
    :held | :on_rope(_) => true
  }
}

// The cabin is empty, and had the whole departure platform ahead of it at the mark `since`.
spec fn is_turning(cabin: Cabin, since: Int) -> Bool {
  cabin.riders == 0 and match cabin.place {
    :garaged => true
    :departing(_, launch) => launch >= since + min_travel
    :arriving(_) | :held | :on_rope(_) => false
  }
}

// If the lift is open, some cabin is out of the garages. As in README.md, it's open if it's been
// asked for a capacity, the wind is under 70, and some cabin is neither faulty nor withdrawn.
pub spec fn is_served(lift: Lift) -> Bool {
  has_sound_cabin = any cabin in lift.cabins { not cabin.is_faulty and not cabin.is_withdrawn }
  if lift.requested > 0 and lift.wind < 70 and has_sound_cabin {
    any cabin in lift.cabins { cabin.place is not :garaged }
  }
}

// What one second of a recovery does to a cabin.
pub spec fn after_recovering(cabin: Cabin) -> Cabin {
  if cabin.place is not :held { return cabin }
  if cabin.riders == 0 { return Cabin { ..cabin, place: :garaged } }
  Cabin { ..cabin, riders: cabin.riders - 1 }
}

// How long until this cabin's riders are all off. As in README.md, it supposes that a stopped lift
// is started now, and that a storm eases now.
pub spec fn seconds_left(lift: Lift, index: CabinIndex) -> Int {
  claim result >= 0 and (result == 0) == (lift.cabins[index].riders == 0)

  cabin = lift.cabins[index]
  if cabin.riders > 0 and arrival_mark(cabin) is some(arrival) {
    seconds_until(lift, arrival)
  } else {
    cabin.riders
  }
}

// How long until the odometer reads `mark`, supposing the same.
pub spec fn seconds_until(lift: Lift, mark: Int) -> Int {
  recovery_seconds(lift.cabins) + (mark - lift.rope).ceil_div(speed_in(min(lift.wind, 89)))
}

// How long the rope will stand still for held cabins to be emptied and garaged.
spec fn recovery_seconds(cabins: [Cabin]) -> Int {
  claim result >= 0
  claim every cabin in cabins {
    if cabin.place is :held { cabin.riders < result }
  }

  claim result == 0 or any cabin in cabins { cabin.place is :held and cabin.riders + 1 == result }

  last = cabins.last() else return 0
  others = recovery_seconds(cabins[..cabins.size - 1])
  if last.place is :held { max(others, last.riders + 1) } else { others }
}

// The rope's speed, from the table in README.md.
pub spec fn speed_in(wind: Int) -> Int {
  if wind < 50 { 5 } else if wind < 70 { 3 } else if wind < 90 { 2 } else { 0 }
}
