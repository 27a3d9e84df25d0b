expect max_capacity == 2880
expect cabins_for(0) == 0
expect cabins_for(1) == 1
expect cabins_for(48) == 1
expect cabins_for(49) == 2
expect cabins_for(2880) == 60

// With 30 cabins, an even gap is 100 m.
fn pace(last_launch: Int) -> Pace { Pace { now: 1000, last_launch, cabins: 30 } }

test "a launch leaves an even gap if the conveyor can manage it" {
  expect pace(1050).next_launch() == 1150
  expect pace(1100).next_launch() == 1200
  expect pace(1150).next_launch() == 1250
}

test "a late cabin hurries and an early one dawdles, within the conveyor's range" {
  expect pace(0).next_launch() == 1150
  expect pace(1200).next_launch() == 1250
}

test "the minimum spacing outranks the conveyor's range" { expect pace(1240).next_launch() == 1280 }

test "only an early cabin is taken out" {
  expect not pace(1100).is_early()
  expect pace(1101).is_early()
}

test "a cabin that keeps the gap of a larger fleet is early" {
  cabins = each(1..60)
  expect Pace { now: 1000, last_launch: 1200 - 3000 / (cabins + 1), cabins }.is_early()
}

test "a cabin is fed in only if it and the next arrival both fit" {
  expect pace(1150).has_room(none)
  expect not pace(1151).has_room(none)
  expect pace(1150).has_room(1050)
  expect not pace(1150).has_room(1049)
}
