// Worked cases, by subject. Each sends commands to a new lift, with no socket, and checks the
// replies. Other tests send their commands by the `pub` helpers here.
import ./replies { Poll, cabin_line, expect_fields, field, number, read_poll }
import ./state

with Shared = state.new()

pub fn ask(line: Str) -> Text { run(command.parse(line)) }

// Runs commands that should each get `ok`. A refusal fails the test, unless the caller catches it.
pub fn order(lines: [Str]) {
  for line in lines {
    reply = ask(line)
    expect reply == "ok"
  }
}

pub fn poll() -> Poll { read_poll(ask("poll")) }

pub fn expect_lift(fields: Str) { expect_fields(ask("status"), fields) }

pub fn expect_cabin(id: Int, fields: Str) { expect_fields(cabin_line(ask("poll"), id), fields) }

// Opens the lift for one cabin, with more riders waiting than it has seats.
fn open() { order(["capacity 48", "riders valley 20"]) }

pub fn fill_the_queues() {
  for station in ["valley", "mountain"] { order(["riders {station} 10000"]) }
}

// Forecasts suppose that a stopped lift is started now, and that a storm eases to a gale now.
pub fn resume_as_forecast() {
  order(["start"])
  if number(ask("status"), "wind") >= 90 { order(["wind 89"]) }
}

// Follows each cabin that's occupied now until it's seen empty, which it stays for 15 s or more.
// The last of them empties at the very second forecast. `meanwhile` is called every few seconds.
pub fn expect_forecast_to_hold(meanwhile: fn()) {
  first = poll()
  var riding = Set<Int>(), left = number(first.status, "clear_in")
  for index, cabin in first.cabins {
    if cabin.riders > 0 { riding.add(index) }
  }

  resume_as_forecast()
  while left > 0 {
    expect not riding.is_empty()
    meanwhile()
    seconds = (left - 1).clamp(1, 10)
    order(["advance {seconds}"])
    left -= seconds
    now = poll()
    riding.retain(index => now.cabins[index].riders > 0)
  }

  expect riding.is_empty()
}

// ## Riders and forecasts

test "latecomers take the next cabin, though the one that's leaving has free seats" {
  order(["capacity 1200", "riders valley 3", "advance 16", "riders valley 5", "advance 23"])
  expect_lift("boarded=3 valley_queue=5")
  expect_cabin(1, "place=uphill riders=3")
  order(["advance 1"])
  expect_cabin(2, "place=valley_departure riders=5")
}

test "a stop outlasts a storm, and the forecast follows the wind meanwhile" {
  order(["capacity 48", "riders valley 8", "advance 60", "wind 95"])
  expect_lift("state=wind_hold clear_in=576")
  order(["stop", "wind 0", "advance 100"])
  expect_lift("state=stopped clear_in=231")
  expect_cabin(1, "place=uphill at=149.00")

  order(["start", "advance 230"])
  expect_lift("empty=no")
  order(["advance 1"])
  expect_lift("empty=yes alighted=8")
}

test "the forecast holds while riders go on boarding" {
  fill_the_queues()
  order(["capacity {each(480, 1000, 2880)}", "wind {each(0, 60)}", "advance 1000"])
  boarded = number(ask("status"), "boarded")
  expect_forecast_to_hold(() => {})
  expect number(ask("status"), "boarded") > boarded
}

// ## Feeding cabins in

test "a lift that's opened while it's stopped feeds no cabin in until it's started" {
  order(["stop", "capacity 48", "riders valley 8", "advance 60"])
  expect_lift("cabins=0 wanted=1 boarding=yes")
  order(["start", "advance 15"])
  expect_lift("cabins=1 boarded=0")
  order(["advance 1"])
  expect_lift("time=76 boarded=8")
}

test "in a strong wind, the first cabin boards at second 26 and is launched at second 51" {
  order(["wind 55", "capacity 48", "riders valley 8", "advance 25"])
  expect_lift("boarded=0")
  order(["advance 1"])
  expect_lift("boarded=8 clear_in=458")
  order(["advance 25"])
  expect_cabin(1, "place=uphill at=2.00")
}

test "when every cabin is withdrawn, restoring one reopens the lift" {
  for id in 1..=64 { order(["withdraw {id}"]) }
  order(["capacity 480", "advance 60"])
  expect_lift("cabins=0 wanted=0 boarding=no")
  order(["restore 64", "advance 1"])
  expect_lift("capacity=48 cabins=1 wanted=1 boarding=yes withdrawn=63")
  expect_cabin(64, "place=valley_departure")
}

test "when the only cabin is pulled and restored, its riders board at second 21" {
  order(["capacity 48", "riders valley 8", "advance 5", "pull 1", "restore 1", "advance 1"])
  expect_lift("cabins=1")
  order(["advance 14"])
  expect_lift("time=20 boarded=0")
  order(["advance 1"])
  expect_lift("boarded=8")
  expect_cabin(1, "place=valley_departure riders=8")
}

test "a pulled cabin's launch goes unused, and if it was the only one, a spare gets a new one" {
  open()
  order(["advance 15", "pull 1", "advance 45"])
  expect_lift("cabins=1 valley_queue=12 boarded=8")
  expect_cabin(2, "place=uphill at=74.00 riders=8")
}

test "when the only cabin fails its test, its riders board a spare at second 65" {
  order(["capacity 48", "grip 1 60", "riders valley 8", "advance 40", "start", "advance 24"])
  expect_lift("time=64 boarded=8 alighted=8")
  order(["advance 1"])
  expect_lift("boarded=16")
  expect_cabin(2, "place=valley_departure riders=8")
  expect_cabin(1, "place=valley_garage faulty=yes")
}

test "when the only cabin is withdrawn, a spare is launched 30 s after that's garaged" {
  open()
  order(["advance 60", "withdraw 1", "advance 230"])
  expect_cabin(2, "place=valley_garage")
  order(["advance 15"])
  expect_lift("time=305 boarded=8")
  order(["advance 1"])
  expect_lift("boarded=16")
  expect_cabin(2, "place=valley_departure riders=8")
  order(["advance 15"])
  expect_cabin(2, "place=uphill at=4.00 riders=8")
  expect_lift("capacity=48 cabins=1")
}

test "while another cabin is out, a pulled cabin's spare waits for an even gap" {
  order(["capacity 96", "advance 285"])
  expect_cabin(2, "place=valley_departure")
  order(["pull 2", "advance 60"])
  expect_lift("cabins=1 wanted=2")
}

test "once the valley has fed a cabin in, the mountain's spare waits for an even gap" {
  order(["capacity 96", "advance 300", "pull 1", "pull 2", "restore 1", "restore 2", "advance 10"])
  expect_cabin(2, "place=valley_departure")
  expect_cabin(1, "place=mountain_garage")
}

// ## Withdrawals

test "a cabin that's withdrawn before boarding is launched empty" {
  open()
  order(["advance 5", "withdraw 1"])
  expect_cabin(1, "place=valley_departure garage_in=286")
  order(["advance 55"])
  expect_cabin(1, "place=uphill at=149.00 riders=0")
  expect_lift("valley_queue=20 boarded=0 speed=5")
}

test "a cabin that's withdrawn on the rope lets its riders off, and stays withdrawn if repaired" {
  open()
  order(["advance 60", "withdraw 1"])
  expect_lift("capacity=0 cabins=1 wanted=1 clear_in=231 wear_limit=80 withdrawn=1")
  expect cabin_line(ask("poll"), 1)
    == "cabin id=1 place=uphill at=149.00 riders=8 faulty=no tested=100 withdrawn=yes garage_in=231"
  expect cabin_line(ask("poll"), 2)
    == "cabin id=2 place=valley_garage at=0.00 riders=0 faulty=no tested=none withdrawn=no garage_in=none"

  order(["advance 230"])
  expect_cabin(1, "place=mountain_arrival riders=8 garage_in=1")
  order(["advance 1"])
  expect_cabin(1, "place=mountain_garage riders=0 garage_in=0")
  expect_lift("alighted=8")

  order(["repair 1"])
  expect_cabin(1, "tested=none withdrawn=yes")
  order(["restore 1"])
  expect_cabin(1, "withdrawn=no garage_in=none")
}

test "garage_in follows the wind, and a cabin that's restored on the rope stays in service" {
  open()
  order(["advance 60", "withdraw 1"])
  order(["wind 55"])
  expect_cabin(1, "garage_in=384")
  order(["wind 95"])
  expect_cabin(1, "garage_in=576")

  order(["wind 0", "restore 1", "advance 231"])
  expect_cabin(1, "place=mountain_departure withdrawn=no garage_in=none")
  expect_lift("capacity=48")
}

test "a withdrawn cabin that fails its test stops the lift, as any other does" {
  order(["grip 1 79"])
  open()
  order(["advance 20", "withdraw 1"])
  expect_cabin(1, "riders=8 garage_in=271")
  order(["advance 20"])
  expect_lift("state=grip_fault")
  expect_cabin(1, "place=valley_grip_test riders=8 faulty=yes tested=79 withdrawn=yes garage_in=9")

  order(["start", "advance 9"])
  expect_cabin(1, "place=valley_garage")
  expect_lift("valley_queue=20")
  expect ask("restore 1") fails :needs_repair
  order(["repair 1"])
  expect_cabin(1, "faulty=no tested=none withdrawn=yes")
}

test "withdrawn cabins stay in the garage, even if that leaves too few" {
  for id in 1..=6 { order(["withdraw {id}"]) }
  order(["capacity 2880", "advance 600"])
  expect_lift("capacity=2784 cabins=58 wanted=58 withdrawn=6")
  for id in 1..=6 {
    expect_cabin(id, "place=valley_garage tested=none withdrawn=yes garage_in=0")
  }
}

test "no other cabin is put away in a withdrawn one's place" {
  order(["capacity 2880", "advance 600"])
  for id in [61, 62, 63, 64, 1] { order(["withdraw {id}"]) }
  expect_lift("capacity=2832 cabins=60 wanted=59")
  expect_cabin(1, "garage_in=291")
  for _ in 0..290 {
    order(["advance 1"])
    expect_lift("cabins=60 speed=5")
  }

  order(["advance 1"])
  expect_cabin(1, "place=mountain_garage")
  expect_lift("cabins=59")
}

test "withdrawing every cabin closes the lift, and its riders still get off on time" {
  fill_the_queues()
  order(["capacity 2880", "advance 600"])
  before = ask("status")
  for id in 1..=64 { order(["withdraw {id}"]) }
  expect_lift("capacity=0 cabins=60 wanted=0 boarding=no clear_in={field(before, "clear_in")}")
  expect_forecast_to_hold(() => {})
  order(["advance 60"])
  expect_lift("cabins=0 speed=5 boarded={field(before, "boarded")}")
}

// ## Wear

test "a test withdraws a cabin from 80 percent to just under the limit, and not if it fails" {
  (limit, grip, fields) = each(
    (80, 80, "faulty=no withdrawn=no"),
    (81, 80, "faulty=no withdrawn=yes"),
    (100, 79, "faulty=yes withdrawn=no"),
    (100, 99, "faulty=no withdrawn=yes"),
    (100, 100, "faulty=no withdrawn=no"),
  )
  order(["wear_limit {limit}", "grip 1 {grip}", "capacity 48", "advance 31"])
  expect_cabin(1, "tested={grip} {fields}")
}

test "a worn grip is launched and withdrawn, and can't be restored while it's worn" {
  order(["wear_limit 90", "grip 1 89"])
  open()
  order(["advance 30"])
  expect_cabin(1, "riders=8 tested=none withdrawn=no")
  order(["advance 1"])
  expect_cabin(1, "place=uphill riders=8 faulty=no tested=89 withdrawn=yes garage_in=260")
  expect_lift("state=running wear_limit=90")

  expect ask("restore 1") fails :needs_repair
  order(["grip 1 100"])
  expect ask("restore 1") fails :needs_repair

  order(["wear_limit 89"])
  expect_cabin(1, "withdrawn=yes")
  order(["restore 1"])
  expect_cabin(1, "withdrawn=no")
  order(["wear_limit 90"])
  expect_cabin(1, "withdrawn=yes")
}

test "a raised limit withdraws a garaged cabin by its reading, until it's repaired and restored" {
  order(["grip 1 85", "grip 2 85", "capacity 48", "advance 60", "capacity 0", "advance 300"])
  order(["wear_limit 86"])
  expect_cabin(1, "place=mountain_garage tested=85 withdrawn=yes")
  expect_cabin(2, "tested=none withdrawn=no")

  order(["repair 1", "restore 1", "wear_limit 100"])
  expect_lift("withdrawn=0")
}

// ## Pulls

test "a cabin that's pulled in the valley is in that garage at once, and can be restored" {
  order(["capacity 48", "advance 5", "pull 1"])
  expect_lift("time=5 state=running speed=5 capacity=0 cabins=0 wanted=1 withdrawn=1")
  expect cabin_line(ask("poll"), 1)
    == "cabin id=1 place=valley_garage at=0.00 riders=0 faulty=no tested=none withdrawn=yes garage_in=0"
  expect ask("pull 1") fails :not_departing
  order(["restore 1"])
  expect_cabin(1, "withdrawn=no garage_in=none")
}

test "a cabin that's pulled on the mountain is in that garage, with its reading" {
  order(["capacity 48", "advance 300"])
  expect_cabin(1, "place=mountain_departure at=8.16")
  order(["pull 1"])
  expect_cabin(1, "place=mountain_garage tested=100 withdrawn=yes garage_in=0")
}

test "a cabin that's pulled just before a test that it would fail doesn't take it" {
  order(["grip 1 60", "capacity 48", "advance 30"])
  expect_cabin(1, "place=valley_departure at=24.83")
  order(["pull 1", "advance 60"])
  expect_lift("state=running")
  expect_cabin(1, "place=valley_garage faulty=no tested=none withdrawn=yes")

  order(["repair 1"])
  expect_cabin(1, "place=valley_garage withdrawn=yes")
}

test "a cabin that's already withdrawn can be pulled, on a stopped lift" {
  order(["capacity 48", "advance 5", "withdraw 1", "stop"])
  expect_cabin(1, "garage_in=286")
  order(["pull 1"])
  expect_cabin(1, "place=valley_garage garage_in=0")
  expect_lift("state=stopped cabins=0 withdrawn=1")
}

test "a cabin behind a held one can be pulled, and the lift's state stays as it was" {
  (lines, state) = each(
    ("wind 0", "grip_fault"),
    ("start", "recovering"),
    ("start,advance 1,wind 70", "running"),
    ("start,advance 1,wind 90", "wind_hold"),
  )
  order(["grip 1 60", "capacity 2880", "advance 40"] + lines.split(',').list())
  order(["pull 2"])
  expect_lift("state={state}")
  expect_cabin(2, "place=valley_garage withdrawn=yes")
}

test "the others keep their launches after a pull, and a spare makes up the capacity" {
  order(["capacity 1200", "advance 60", "pull 3"])
  expect_lift("capacity=144 cabins=3 wanted=25")
  order(["advance 60"])
  for (id, at) in [(1, "449.00"), (2, "329.00"), (4, "89.00")] {
    expect_cabin(id, "place=uphill at={at}")
  }

  order(["advance 3600", "advance 3600"])
  expect_lift("capacity=1200 cabins=25")
  expect_cabin(3, "place=valley_garage")
}

test "a cabin that's held at the grip test can't be pulled" {
  order(["grip 1 60", "capacity 48", "advance 40"])
  expect ask("pull 1") fails :not_departing
  expect_lift("state=grip_fault")
  expect_cabin(1, "place=valley_grip_test faulty=yes tested=60 withdrawn=no")
}

test "riders who have boarded aren't pulled, and get off at the far station on time" {
  open()
  order(["advance 16"])
  if each(false, true) { order(["withdraw 1"]) }
  expect_cabin(1, "place=valley_departure riders=8")
  expect_lift("clear_in=275")
  expect ask("pull 1") fails :occupied

  order(["advance 274"])
  expect_cabin(1, "place=mountain_arrival riders=8")
  expect ask("pull 1") fails :not_departing
  order(["advance 1"])
  expect_lift("alighted=8 empty=yes")
}
