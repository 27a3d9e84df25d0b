// Reads the replies to `status` and `poll`, as a client would. It shares no code with the lift.

pub fn field(line: Str, name: Str) -> Text {
  line.cut_text(" {name}=").1?.cut(' ').0 else panic("no {name} in {line}")
}

// A position, which is written in meters to two places, comes back in centimeters.
pub fn number(line: Str, name: Str) -> Int {
  field(line, name).replace(".", "").to_int() else panic("{name} isn't a number")
}

fn number_or_none(line: Str, name: Str) -> Int? {
  if field(line, name) == "none" { none } else { number(line, name) }
}

// `fields` is written as in a reply, but has just the fields to check.
pub fn expect_fields(line: Str, fields: Str) {
  for pair in fields.words() {
    name = pair.cut('=').0
    expect "{name}={field(line, name)}" == pair
  }
}

pub fn cabin_line(poll_reply: Str, id: Int) -> Text { poll_reply.lines()[id] }

pub data SeenCabin {
  place: Text,
  cm: Int,
  riders: Int,
  is_faulty: Bool,
  tested: Int?,
  is_withdrawn: Bool,
  garage_in: Int?,
}

pub fn SeenCabin.is_arriving(self) -> Bool { @place.ends_with("_arrival") }

pub fn SeenCabin.is_garaged(self) -> Bool { @place.ends_with("_garage") }

pub fn SeenCabin.is_departing(self) -> Bool { @place.ends_with("_departure") }

pub fn SeenCabin.is_held(self) -> Bool { @place.ends_with("_grip_test") }

pub fn SeenCabin.is_on_rope(self) -> Bool { @place == "uphill" or @place == "downhill" }

pub data Poll { status: Text, cabins: List<SeenCabin> }

pub fn read_poll(reply: Str) -> Poll {
  lines = reply.lines()
  expect lines.size == 66
  cabins = lines[1..65].map(line => SeenCabin {
    place: field(line, "place"),
    cm: number(line, "at"),
    riders: number(line, "riders"),
    is_faulty: field(line, "faulty") == "yes",
    tested: number_or_none(line, "tested"),
    is_withdrawn: field(line, "withdrawn") == "yes",
    garage_in: number_or_none(line, "garage_in"),
  })

  Poll { status: lines[0], cabins }
}

// How far along this place each cabin in it is, in centimeters.
pub fn Poll.positions(self, place: Str) -> List<Int> {
  @cabins.filter_map(cabin => if cabin.place == place { cabin.cm } else { none })
}
