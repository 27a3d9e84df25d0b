import ./launches { expect_to_settle }

fn running_with(cabins: Int) -> Lift {
  var lift = Lift.new()
  lift.request_capacity(cabins * 48)
  lift.advance(600)
  lift
}

test "the garage fills the line evenly within one lap" {
  cabins = each(0..=60)
  var lift = Lift.new()
  lift.request_capacity(cabins * 48)
  expect_to_settle(edit lift, cabins, within: 600)
}

test "closing puts every cabin away within half a lap" {
  var lift = running_with(60)
  lift.request_capacity(0)
  lift.advance(310)
  expect lift.out_count() == 0
}

type CabinCount = Int where 0 <= it <= 60

// README.md's limit is 75 minutes, and an hour unless the change is to two cabins.
fn expect_change_to_settle(from: CabinCount, to: CabinCount, wait: Int = 0) {
  var lift = running_with(from)
  lift.advance(wait)
  lift.request_capacity(to * 48)
  expect_to_settle(edit lift, to, within: if to == 2 { 4500 } else { 3600 })
}

test "every change of capacity settles while the rope keeps moving" {
  set_time_limit(5m)
  expect_change_to_settle(each(0..=60), each(0..=60))
}

// After these changes, 60 cabins run 50 m apart, and take the usual travel in both stations.
test "a full line gives up one cabin, though 59 have the same gap in whole meters" {
  var lift = Lift.new()
  for (capacity, seconds) in [(2880, 326), (288, 44), (2880, 3232)] {
    lift.request_capacity(capacity)
    lift.advance(seconds)
  }

  lift.request_capacity(2832)
  expect_to_settle(edit lift, 59, within: 3600)
}

test "a change at any moment of a lap settles" (from: CabinCount, to: CabinCount, wait: u16) {
  expect_change_to_settle(from, to, wait % 600)
}

// The cabins leave the garage 50 m apart, and each half lap can only close the hole behind them by
// 100 m.
test "cabins that all left the garage in one bunch spread out within two hours" {
  cabins = each(2..=16)
  var lift = Lift.new()
  lift.request_capacity(2880)
  while lift.out_count() < cabins { lift.advance(1) }
  lift.request_capacity(cabins * 48)
  expect_to_settle(edit lift, cabins, within: 7200)
}

// Runs the lift for `seconds`, not counting the time that it takes to garage each cabin that fails.
fn Lift.run_through_faults(edit self, seconds: Int) {
  for _ in 0..seconds {
    @advance(1)
    if @motion() is :grip_fault {
      @start()
      @advance(1)
    }
  }
}

// Going from 33 cabins to 60 feeds cabins in between the others. Then all but nine of them fail.
test "a bunch that's left of a line that was filled in spreads out within two hours" {
  var lift = Lift.new()
  for (cabins, seconds) in [(33, 425), (60, 554)] {
    lift.request_capacity(cabins * 48)
    lift.advance(seconds)
  }

  for index in 23..47 { lift.set_grip(index, 0) }
  lift.run_through_faults(227)
  for index in 46..106 { lift.set_grip(index % 64, 0) }
  lift.run_through_faults(230)

  for index in 0..64 { lift.set_grip(index, 100) }
  lift.request_capacity(9 * 48)
  expect_to_settle(edit lift, 9, within: 7200)
}

// A line is filled in, and then one cabin after another fails until about eight are left.
test "what's left of any line after a run of failed grips spreads out within two hours" (
  from: CabinCount,
  wait: u16,
  first: CabinIndex,
) {
  var lift = running_with(from)
  lift.request_capacity(2880)
  lift.advance(wait % 1200)
  for offset in 8..64 { lift.set_grip((first + offset) % 64, 0) }
  lift.run_through_faults(600)

  for index in 0..64 { lift.set_grip(index, 100) }
  sound = lift.cabins.count(cabin => not cabin.is_faulty)
  expect_to_settle(edit lift, sound, within: 7200)
}

// Runs the lift until the last withdrawn cabin is garaged, which is when the two hours begin.
fn Lift.garage_the_withdrawn(edit self) {
  while @in_service_count() < @out_count() { @advance(1) }
}

// The cabins that are kept are next to each other on the loop, which leaves the longest hole.
test "a bunch that's left by withdrawals spreads out within two hours" (
  from: CabinCount,
  wait: u16,
  first: CabinIndex,
  size: u8,
) {
  var lift = running_with(from)
  lift.request_capacity(2880)
  lift.advance(wait % 1200)
  order = List.filled_by(64, i => i).sorted_by(i => {
    cabin = lift.cabins[i]
    is_valley_bound = (cabin.station is :valley) == (cabin.place is :arriving(_))
    (cabin.place is :garaged, is_valley_bound, cabin.next_switch_at() else 0)
  })

  kept = 1 + size % 16
  for offset in kept..64 { lift.withdraw(order[(first + offset) % 64]) }
  lift.garage_the_withdrawn()
  expect_to_settle(edit lift, kept, within: 7200)
}

// The cabins that are kept pass the valley's departure platform one after another. Each of the
// others is then pulled at its next station, and the two hours begin at the last pull.
fn expect_pulls_to_settle(from: CabinCount, wait: Int, count: Int) {
  var lift = running_with(from)
  lift.request_capacity(2880)
  lift.advance(wait)
  var kept = Set<Int>()
  while lift.withdrawn_count() < 64 - count {
    lift.advance(1)
    for index in 0..64 {
      if lift.cabins[index].place is not :departing(_, _) or kept.has(index) { continue }
      if kept.size == count {
        lift.pull(index)
      } else if lift.cabins[index].station is :valley {
        kept.add(index)
      }
    }
  }

  expect_to_settle(edit lift, count, within: 7200)
}

test "a bunch that's left by pulls spreads out within two hours" (
  from: CabinCount,
  wait: u16,
  size: u8,
) {
  expect_pulls_to_settle(from, wait % 1200, 1 + size % 16)
}

// A bunch of nine takes 117 minutes, which is the slowest case that a search found.
test "a bunch that's left by pulling the rest of a full line spreads out within two hours" {
  expect_pulls_to_settle(60, 162, each(2..=16))
}

test "riders who boarded just before a gale are still taken to the far station" {
  var lift = Lift.new()
  lift.add_riders(:valley, 8)
  lift.request_capacity(48)
  while lift.is_empty() { lift.advance(1) }
  lift.set_wind(89)
  lift.advance(100)
  expect lift.cabins[0].place is :on_rope(_) and lift.cabins[0].riders == 8
}

test "riders on a lift that's closing are carried to the far station first" {
  var lift = running_with(60)
  lift.add_riders(:mountain, 3)
  while lift.is_empty() { lift.advance(1) }
  lift.request_capacity(0)
  expect lift.seconds_to_clear() == 275
  lift.advance(274)
  expect lift.cabins.any(c => c.riders == 3 and c.station is :valley and c.place is :arriving(_))
  expect not lift.is_empty()
  lift.advance(1)
  expect lift.is_empty() and lift.alighted == 3
}

test "each band of wind has its speed, and the lift closes from a gale up" {
  (wind, speed, is_boarding) = each(
    (49, 5, true),
    (50, 3, true),
    (69, 3, true),
    (70, 2, false),
    (89, 2, false),
    (90, 0, false),
  )
  var lift = running_with(30)
  lift.add_riders(:valley, 100)
  lift.set_wind(wind)
  lift.advance(100)
  expect lift.rope == 3000 + 100 * speed
  expect (lift.boarded > 0) == is_boarding
}

test "a storm holds riders where they are, and they're brought off once it eases" {
  var lift = running_with(60)
  lift.add_riders(:valley, 500)
  lift.advance(100)
  lift.set_wind(120)
  forecast = lift.seconds_to_clear()
  lift.advance(1000)
  expect lift.aboard() == 80 and lift.seconds_to_clear() == forecast

  lift.set_wind(80)
  lift.advance(forecast - 1)
  expect not lift.is_empty()
  lift.advance(1)
  expect lift.is_empty() and lift.alighted == 80

  lift.advance(100)
  expect lift.out_count() == 0
  lift.set_wind(0)
  expect_to_settle(edit lift, 60, within: 3600)
}

test "a grip passes at 80 percent, and below that the rope stops at the very meter of the test" {
  (grip, motion, rope) = each((80, Motion.running, 500), (79, Motion.grip_fault, 151))
  var lift = Lift.new()
  lift.set_grip(0, grip)
  lift.request_capacity(48)
  lift.advance(100)
  expect lift.motion() == motion and lift.rope == rope
}

test "a grip that weakens on the way up is garaged at the top, and a spare takes its place" {
  var lift = running_with(30)
  while not (lift.cabins[0].place is :on_rope(_) and lift.cabins[0].station is :valley) {
    lift.advance(1)
  }

  lift.set_grip(0, 10)
  lift.advance(600)
  expect lift.cabins[0]
    == Cabin { station: :mountain, place: :held, grip: 10, reading: 10, is_faulty: true }

  // It has failed, so a better force isn't enough to bring it out of the garage.
  lift.set_grip(0, 100)
  lift.start()
  lift.advance(100)
  expect_to_settle(edit lift, 30, within: 3500)
  expect lift.cabins[0] == Cabin { station: :mountain, reading: 10, is_faulty: true }
}

test "when the spares run out, the sound cabins share the loop until the others are repaired" {
  var lift = running_with(60)
  for index in 0..14 { lift.set_grip(index, 0) }
  for _ in 0..14 {
    lift.advance(600)
    lift.start()
  }

  lift.advance(100)  // The rope stands still while the last one is garaged.
  expect_to_settle(edit lift, 50, within: 3500)
  for index in 0..14 { lift.repair(index) }
  expect_to_settle(edit lift, 60, within: 3600)
}

test "a held cabin's riders rejoin a full queue, even in a storm, but not while it's stopped" {
  var lift = Lift.new()
  lift.set_grip(0, 0)
  lift.add_riders(:valley, 5)
  lift.request_capacity(48)
  lift.advance(100)
  lift.add_riders(:valley, 1_000_000)
  lift.set_wind(300)
  lift.start()
  lift.advance(2)
  expect lift.aboard() == 3 and lift.waiting(:valley) == 1_000_002

  lift.stop()
  lift.advance(100)
  expect lift.aboard() == 3 and lift.seconds_to_clear() == 3

  lift.start()
  lift.advance(4)
  expect lift.cabins[0].place is :garaged and lift.motion() is :wind_hold
  expect lift.waiting(:valley) == 1_000_005 and lift.waiting(:mountain) == 0
}

test "cabins are put away at the station they reach, and each garage feeds its lowest number" {
  var lift = running_with(60)
  lift.request_capacity(0)
  lift.advance(310)
  lowest = Station.all.filter_map(station => lift.cabins.find_where(c => c.station == station))
  expect lowest.size == 2

  lift.request_capacity(96)
  lift.advance(1)
  for index, cabin in lift.cabins { expect (cabin.place is not :garaged) == lowest.has(index) }
}

test "grips that fail in both stations at once are both recovered, in the time forecast" {
  var lift = running_with(60)
  lift.add_riders(:valley, 1000)
  lift.add_riders(:mountain, 1000)
  lift.advance(60)
  launches = Station.all.map(station => lift.next_to_launch(station))
  for index in launches { lift.set_grip(index, 0) }
  lift.advance(20)
  expect lift.cabins.count(cabin => cabin.place is :held and cabin.riders == 8) == 2

  lift.request_capacity(0)
  forecast = lift.seconds_to_clear()
  lift.start()
  lift.advance(forecast - 1)
  expect not lift.is_empty()
  lift.advance(1)
  expect lift.is_empty()
}

fn Lift.next_to_launch(self, station: Station) -> Int {
  index = @cabins.find_min_by(cabin => {
    if cabin.station == station and cabin.place is :departing(_, mark) {
      mark
    } else {
      Int.max_value()
    }
  })

  index else panic("there are cabins")
}

test "a withdrawn cabin that's held waits for its own riders, and one that's moving for everyone's" {
  var lift = running_with(60)
  lift.add_riders(:valley, 1000)
  lift.advance(60)
  full = lift.next_to_launch(:valley)
  empty = lift.next_to_launch(:mountain)
  for index in [full, empty] { lift.set_grip(index, 0) }
  lift.advance(20)
  for index in 0..64 { lift.withdraw(index) }
  expect lift.seconds_to_garage(full) == 9 and lift.seconds_to_garage(empty) == 1

  forecasts = List.filled_by(64, i => lift.seconds_to_garage(i) else panic("it's withdrawn"))
  lift.start()
  for seconds in 0..=330 {
    for i, cabin in lift.cabins {
      expect (cabin.place is :garaged) == (seconds >= forecasts[i])
    }

    lift.advance(1)
  }

  expect lift.out_count() == 0
}
