// How many riders the lift carries, against the `capacity` that it reports.
import ./replies { number }
import ./state { Shared }
import ./talk { ask, expect_lift, fill_the_queues, order }

with Shared = state.new()

// README.md's limit on how much more than `capacity` a fleet carries, at any speed.
const most_extra_percent = 3

// The first lap spaces the cabins evenly. The rate is then measured over a whole number of gaps, so
// it's the rate in the long run.
test "every fleet carries its capacity, and at most 3 percent more, at both boarding speeds" {
  cabins = each(1..=60)
  fill_the_queues()
  order(["wind {each(0, 55)}", "capacity {cabins * 48}", "advance 1000"])
  before = ask("status")
  seconds = 3000 / cabins  // This is the gap in meters, so `speed` cabins pass in that time.
  order(["advance {seconds}"])
  after = ask("status")
  capacity = number(after, "capacity")
  for queue in ["valley_queue", "mountain_queue"] {
    carried = number(before, queue) - number(after, queue)
    expect carried == 8 * number(after, "speed")
    expect capacity * seconds <= carried * 3600
    expect carried * 3600 * 100 <= capacity * seconds * (100 + most_extra_percent)
  }
}

// Rounding `capacity` down costs the most here: the cabin carries 28.8 an hour, and counts for 28.
test "one cabin in a strong wind carries at most 3 percent more than its capacity" {
  hours = 5
  order(["wind 55", "capacity 48", "riders valley 1000"])
  for _ in 0..hours { order(["advance 3600"]) }
  expect_lift("capacity=28 boarded=144")
  status = ask("status")
  reported = hours * number(status, "capacity")
  expect number(status, "boarded") * 100 <= reported * (100 + most_extra_percent)
}

// At full speed only the gaps are rounded, so 59 cabins run 50 m apart, as 60 do.
test "at full speed, each cabin of any fleet carries 48 riders an hour, or up to 2 percent more" {
  cabins = each(1..=60)
  order(["capacity {cabins * 48}", "advance 600", "riders valley 50000"])
  for _ in 0..10 { order(["advance 3600"]) }
  expect 480 * cabins <= number(ask("status"), "boarded") <= 480 * cabins * 102 / 100
}

test "with queues at both ends, the lift carries the capacity that was asked for" {
  capacity = each(48, 1000, 2880)
  order(["capacity {capacity}", "advance 600", "riders valley 5000", "riders mountain 5000"])
  order(["advance 3600"])
  for queue in ["valley_queue", "mountain_queue"] {
    carried = 5000 - number(ask("status"), queue)
    expect capacity <= carried <= capacity + 48
  }
}
