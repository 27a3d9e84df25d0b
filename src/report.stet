// Writes the reply to a poll.
import ./cabin { Cabin, CabinIndex }
import ./layout { arrival_platform_cm, arrival_travel, departure_platform_cm }
import ./lift { Lift }
import ./pacing
import ./traffic

pub fn poll(lift: Lift) -> Text {
  var reply = "{status(lift)}\n"
  for index, cabin in lift.cabins {
    reply.add("cabin id={index + 1} place={place_name(cabin)}")
    reply.add(" at={meters(position_cm(cabin, lift.rope))}")
    reply.add(" riders={cabin.riders} faulty={yes_or_no(cabin.is_faulty)}")
    reply.add(" tested={number_or_none(cabin.reading)}")
    reply.add(" withdrawn={yes_or_no(cabin.is_withdrawn)}")
    reply.add(" garage_in={number_or_none(lift.seconds_to_garage(index))}\n")
  }

  reply + "end"
}

pub fn status(lift: Lift) -> Text {
  fields = [
    "time={lift.seconds}",
    "state={lift.motion().name}",
    "speed={lift.speed()}",
    "wind={lift.wind}",
    "requested={lift.requested}",
    "capacity={pacing.capacity_of(lift.in_service_count(), lift.speed())}",
    "cabins={lift.out_count()}",
    "wanted={lift.wanted_count()}",
    "boarding={yes_or_no(lift.is_boarding())}",
    "valley_queue={lift.waiting(:valley)}",
    "mountain_queue={lift.waiting(:mountain)}",
    "boarded={lift.boarded}",
    "alighted={lift.alighted}",
    "aboard={lift.aboard()}",
    "empty={yes_or_no(lift.is_empty())}",
    "clear_in={lift.seconds_to_clear()}",
    "wear_limit={lift.wear_limit}",
    "withdrawn={lift.withdrawn_count()}",
  ]

  "lift {fields.join(" ")}"
}

fn place_name(cabin: Cabin) -> Text {
  match cabin.place {
    :garaged => "{cabin.station.name}_garage"
    :arriving(_) => "{cabin.station.name}_arrival"
    :departing(_, _) => "{cabin.station.name}_departure"
    :held => "{cabin.station.name}_grip_test"
    :on_rope(_) => if cabin.station is :valley { "uphill" } else { "downhill" }
  }
}

// How far the cabin is from the start of its place.
fn position_cm(cabin: Cabin, rope: Int) -> Int {
  match cabin.place {
    :garaged | :held => 0
    :arriving(switch_at) => {
      (arrival_travel - (switch_at - rope)) * arrival_platform_cm / arrival_travel
    }
    :departing(entered_at, launch_at) => {
      (rope - entered_at) * departure_platform_cm / (launch_at - entered_at)
    }
    :on_rope(launched_at) => (rope - launched_at) * 100
  }
}

// Two cabins on a station's platforms are more than their length apart, which is 2 m.
pub proof fn cabins_never_touch(lift: Lift, i: CabinIndex, j: CabinIndex) {
  require i != j and lift.cabins[i].station == lift.cabins[j].station
  require lift.cabins[i].place is :arriving(_) | :departing(_, _)
  require lift.cabins[j].place is :arriving(_) | :departing(_, _)

  claim (station_cm(lift.cabins[i], lift.rope) - station_cm(lift.cabins[j], lift.rope)).abs() > 200

  if lift.cabins[i].place is :departing(i_entry, i_launch)
      and lift.cabins[j].place is :departing(j_entry, j_launch) {
    traffic.stays_behind(lift.rope, i_entry, i_launch, j_entry, j_launch)
    traffic.stays_behind(lift.rope, j_entry, j_launch, i_entry, i_launch)
  }
}

// How far a cabin is from the start of its station. The departure platform follows the 10 m one.
spec fn station_cm(cabin: Cabin, rope: Int) -> Int {
  position_cm(cabin, rope) + if cabin.place is :departing(_, _) { 1000 } else { 0 }
}

fn meters(cm: Int) -> Text { "{cm / 100}.{(cm % 100).zero_pad(2)}" }

fn number_or_none(number: Int?) -> Text {
  if number is some(value) { "{value}" } else { "none" }
}

fn yes_or_no(answer: Bool) -> Str {
  if answer { "yes" } else { "no" }
}
