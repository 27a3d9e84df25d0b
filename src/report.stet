// Writes the reply to a poll.
import ./cabin { Cabin }
import ./lift { Lift }

pub fn poll(lift: Lift) -> Text {
  var reply = ""
  for index, cabin in lift.cabins { reply.add("cabin id={index + 1} {place_fields(cabin)}\n") }
  reply + "end"
}

fn place_fields(cabin: Cabin) -> Text {
  match cabin.place {
    :garaged => "place={cabin.station.name}_garage"
  }
}
