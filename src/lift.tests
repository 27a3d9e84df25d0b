// The distances between neighbors on each line, measured from the cabins' own places.
fn Lift.gaps(self) -> List<Int> {
  Station.all.flat_map(station => {
    marks = @cabins
      .filter_map(cabin => {
        if cabin.station == station and cabin.place is :on_rope(mark) { mark } else { none }
      })
      .sorted()

    List.filled_by(max(marks.size - 1, 0), i => marks[i + 1] - marks[i])
  })
}

fn Lift.expect_even_line(self, cabins: Int) {
  expect @in_service() == cabins
  expect @gaps().all(gap => gap == 3000 / cabins)
}

fn running_with(cabins: Int) -> Lift {
  var lift = Lift.new()
  lift.request_capacity(cabins * 48)
  lift.advance(600)
  lift
}

test "the garage fills the line evenly within one lap" {
  cabins = each(0..=60)
  running_with(cabins).expect_even_line(cabins)
}

test "closing puts every cabin away within half a lap" {
  var lift = running_with(60)
  lift.request_capacity(0)
  lift.advance(310)
  expect lift.in_service() == 0
}

type CabinCount = Int where 0 <= it <= 60

// Within an hour there are `to` cabins, and they run a whole lap with even gaps.
fn expect_to_settle(from: CabinCount, to: CabinCount) {
  var lift = running_with(from)
  lift.request_capacity(to * 48)
  lift.advance(3600)
  for _ in 0..10 {
    lift.expect_even_line(to)
    lift.advance(60)
  }

  expect lift.rope == 5 * lift.seconds
}

test "a change of capacity settles while the rope keeps moving" (from: CabinCount, to: CabinCount) {
  expect_to_settle(from, to)
}

test "a change of one cabin isn't absorbed by the stations' slack" {
  cabins = each(0..60)
  expect_to_settle(cabins, cabins + 1)
  expect_to_settle(cabins + 1, cabins)
}
