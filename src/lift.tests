// The distances between neighbors on each line, measured from the cabins' own places.
fn Lift.gaps(self) -> List<Int> {
  Station.all.flat_map(station => {
    marks = @cabins
      .filter_map(cabin => {
        if cabin.station == station and cabin.place is :on_rope(mark) { mark } else { none }
      })
      .sorted()

    List.filled_by(max(marks.size - 1, 0), i => marks[i + 1] - marks[i])
  })
}

fn Lift.expect_even_line(self, cabins: Int) {
  expect @in_service() == cabins
  expect @gaps().all(gap => gap == 3000 / cabins)
}

fn running_with(cabins: Int) -> Lift {
  var lift = Lift.new()
  lift.request_capacity(cabins * 48)
  lift.advance(600)
  lift
}

test "the garage fills the line evenly within one lap" {
  cabins = each(0..=60)
  running_with(cabins).expect_even_line(cabins)
}

test "closing puts every cabin away within half a lap" {
  var lift = running_with(60)
  lift.request_capacity(0)
  lift.advance(310)
  expect lift.in_service() == 0
}

type CabinCount = Int where 0 <= it <= 60

// Within an hour there are `to` cabins, and they run a whole lap with even gaps.
fn expect_to_settle(from: CabinCount, to: CabinCount) {
  var lift = running_with(from)
  lift.request_capacity(to * 48)
  lift.advance(3600)
  for _ in 0..10 {
    lift.expect_even_line(to)
    lift.advance(60)
  }

  expect lift.rope == 5 * lift.seconds
}

test "a change of capacity settles while the rope keeps moving" (from: CabinCount, to: CabinCount) {
  expect_to_settle(from, to)
}

test "a change of one cabin isn't absorbed by the stations' slack" {
  cabins = each(0..60)
  expect_to_settle(cabins, cabins + 1)
  expect_to_settle(cabins + 1, cabins)
}

test "with queues at both ends, the lift carries the capacity that was asked for" {
  capacity = each(48, 1000, 2880)
  var lift = Lift.new()
  lift.request_capacity(capacity)
  lift.advance(600)
  for station in Station.all { lift.add_riders(station, 5000) }
  lift.advance(3600)
  for station in Station.all {
    carried = 5000 - lift.waiting(station)
    expect capacity <= carried <= capacity + 48
  }
}

test "riders on a lift that's closing are carried to the far station first" {
  var lift = running_with(60)
  lift.add_riders(:mountain, 3)
  while lift.is_empty() { lift.advance(1) }
  lift.request_capacity(0)
  expect lift.seconds_to_clear() == 275
  lift.advance(274)
  expect lift.cabins.any(c => c.riders == 3 and c.station is :valley and c.place is :arriving(_))
  expect not lift.is_empty()
  lift.advance(1)
  expect lift.is_empty() and lift.alighted == 3
}

test "each band of wind has its speed, and the lift closes from a gale up" {
  (wind, speed, is_boarding) = each(
    (49, 5, true),
    (50, 3, true),
    (69, 3, true),
    (70, 2, false),
    (89, 2, false),
    (90, 0, false),
  )
  var lift = running_with(30)
  lift.add_riders(:valley, 100)
  lift.set_wind(wind)
  lift.advance(100)
  expect lift.rope == 3000 + 100 * speed
  expect (lift.boarded > 0) == is_boarding
}

test "a storm holds riders where they are, and they're brought off once it eases" {
  var lift = running_with(60)
  lift.add_riders(:valley, 500)
  lift.advance(100)
  lift.set_wind(120)
  forecast = lift.seconds_to_clear()
  lift.advance(1000)
  expect lift.aboard() == 80 and lift.seconds_to_clear() == forecast

  lift.set_wind(80)
  lift.advance(forecast - 1)
  expect not lift.is_empty()
  lift.advance(1)
  expect lift.is_empty() and lift.alighted == 80

  lift.advance(100)
  expect lift.in_service() == 0
  lift.set_wind(0)
  lift.advance(3600)
  lift.expect_even_line(60)
}

test "a grip passes at 80 percent, and below that the rope stops at the very meter of the test" {
  (grip, motion, rope) = each((80, Motion.running, 500), (79, Motion.grip_fault, 151))
  var lift = Lift.new()
  lift.set_grip(0, grip)
  lift.request_capacity(48)
  lift.advance(100)
  expect lift.motion() == motion and lift.rope == rope
}

test "a grip that weakens on the way up is garaged at the top, and a spare takes its place" {
  var lift = running_with(30)
  while not (lift.cabins[0].place is :on_rope(_) and lift.cabins[0].station is :valley) {
    lift.advance(1)
  }

  lift.set_grip(0, 10)
  lift.advance(600)
  expect lift.cabins[0] == Cabin { station: :mountain, place: :held, grip: 10, is_faulty: true }

  // It has failed, so a better reading isn't enough to put it back in service.
  lift.set_grip(0, 100)
  lift.start()
  lift.advance(3600)
  expect lift.cabins[0] == Cabin { station: :mountain, is_faulty: true }
  lift.expect_even_line(30)
}

test "when the spares run out, the sound cabins share the loop until the others are repaired" {
  var lift = running_with(60)
  for index in 0..14 { lift.set_grip(index, 0) }
  for _ in 0..14 {
    lift.advance(600)
    lift.start()
  }

  lift.advance(3600)
  lift.expect_even_line(50)
  for index in 0..14 { lift.repair(index) }
  lift.advance(3600)
  lift.expect_even_line(60)
}

test "grips that fail in both stations at once are both recovered, in the time forecast" {
  var lift = running_with(60)
  lift.add_riders(:valley, 1000)
  lift.add_riders(:mountain, 1000)
  lift.advance(60)
  launches = Station.all.map(station => lift.next_to_launch(station))
  for index in launches { lift.set_grip(index, 0) }
  lift.advance(20)
  expect lift.cabins.count(cabin => cabin.place is :held and cabin.riders == 8) == 2

  lift.request_capacity(0)
  forecast = lift.seconds_to_clear()
  lift.start()
  lift.advance(forecast - 1)
  expect not lift.is_empty()
  lift.advance(1)
  expect lift.is_empty()
}

fn Lift.next_to_launch(self, station: Station) -> Int {
  index = @cabins.find_min_by(cabin => {
    if cabin.station == station and cabin.place is :departing(_, mark) {
      mark
    } else {
      Int.max_value()
    }
  })

  index else panic("there are cabins")
}
