// The distances between neighbors on each line, measured from the cabins' own places.
fn Lift.gaps(self) -> List<Int> {
  Station.all.flat_map(station => {
    marks = @cabins
      .filter_map(cabin => {
        if cabin.station == station and cabin.place is :on_rope(mark) { mark } else { none }
      })
      .sorted()

    List.filled_by(max(marks.size - 1, 0), i => marks[i + 1] - marks[i])
  })
}

fn Lift.expect_even_line(self, cabins: Int) {
  expect @in_service() == cabins
  expect @gaps().all(gap => gap == 3000 / cabins)
}

fn running_with(cabins: Int) -> Lift {
  var lift = Lift.new()
  lift.request_capacity(cabins * 48)
  lift.advance(600)
  lift
}

test "the garage fills the line evenly within one lap" {
  cabins = each(0..=60)
  running_with(cabins).expect_even_line(cabins)
}

test "closing puts every cabin away within half a lap" {
  var lift = running_with(60)
  lift.request_capacity(0)
  lift.advance(310)
  expect lift.in_service() == 0
}

type CabinCount = Int where 0 <= it <= 60

// Within an hour there are `to` cabins, and they run a whole lap with even gaps.
fn expect_to_settle(from: CabinCount, to: CabinCount) {
  var lift = running_with(from)
  lift.request_capacity(to * 48)
  lift.advance(3600)
  for _ in 0..10 {
    lift.expect_even_line(to)
    lift.advance(60)
  }

  expect lift.rope == 5 * lift.seconds
}

test "a change of capacity settles while the rope keeps moving" (from: CabinCount, to: CabinCount) {
  expect_to_settle(from, to)
}

test "a change of one cabin isn't absorbed by the stations' slack" {
  cabins = each(0..60)
  expect_to_settle(cabins, cabins + 1)
  expect_to_settle(cabins + 1, cabins)
}

test "with queues at both ends, the lift carries the capacity that was asked for" {
  capacity = each(48, 1000, 2880)
  var lift = Lift.new()
  lift.request_capacity(capacity)
  lift.advance(600)
  for station in Station.all { lift.add_riders(station, 5000) }
  lift.advance(3600)
  for station in Station.all {
    carried = 5000 - lift.waiting(station)
    expect capacity <= carried <= capacity + 48
  }
}

test "riders on a lift that's closing are carried to the far station first" {
  var lift = running_with(60)
  lift.add_riders(:mountain, 3)
  while lift.is_empty() { lift.advance(1) }
  lift.request_capacity(0)
  expect lift.seconds_to_clear() == 275
  lift.advance(274)
  expect lift.cabins.any(c => c.riders == 3 and c.station is :valley and c.place is :arriving(_))
  expect not lift.is_empty()
  lift.advance(1)
  expect lift.is_empty() and lift.alighted == 3
}

test "each band of wind has its speed, and the lift closes from a gale up" {
  (wind, speed, is_boarding) = each(
    (49, 5, true),
    (50, 3, true),
    (69, 3, true),
    (70, 2, false),
    (89, 2, false),
    (90, 0, false),
  )
  var lift = running_with(30)
  lift.add_riders(:valley, 100)
  lift.set_wind(wind)
  lift.advance(100)
  expect lift.rope == 3000 + 100 * speed
  expect (lift.boarded > 0) == is_boarding
}

test "a storm holds riders where they are, and they're brought off once it eases" {
  var lift = running_with(60)
  lift.add_riders(:valley, 500)
  lift.advance(100)
  lift.set_wind(120)
  forecast = lift.seconds_to_clear()
  lift.advance(1000)
  expect lift.aboard() == 80 and lift.seconds_to_clear() == forecast

  lift.set_wind(80)
  lift.advance(forecast - 1)
  expect not lift.is_empty()
  lift.advance(1)
  expect lift.is_empty() and lift.alighted == 80

  lift.advance(100)
  expect lift.in_service() == 0
  lift.set_wind(0)
  lift.advance(3600)
  lift.expect_even_line(60)
}
