// Measures gaps from one launch to the next. Comparing the cabins that share a line isn't enough,
// since a small fleet's are seldom on the same line at once.
import ./cabin { Station }
import ./lift { Lift }

// The marks at which cabins were launched onto one line, in order.
pub data LaunchLog { marks: List<Int> = [] }

// Adds the cabins that are on the line now. Each stays there for 240 s or more, so looking more
// often than that misses none.
pub fn LaunchLog.note(edit self, marks: [Int]) {
  for mark in marks.sorted() {
    if @marks.last() is some(latest) and mark <= latest { continue }
    @marks.push(mark)
  }
}

// From the mark `from` on, two laps of cabins each left an even gap behind the one before.
pub fn LaunchLog.expect_even(self, cabins: Int, from: Int) {
  first = @marks.partition_point(mark => mark < from)
  if cabins == 0 {
    expect first == @marks.size
    return
  }

  expect first > 0 and @marks.size - first >= 2 * cabins
  for i in first..@marks.size { expect @marks[i] - @marks[i - 1] == 3000 / cabins }
}

// Runs the lift in a calm. After `within` seconds it has `cabins` out, and keeps them evenly
// spaced for two laps. The rope never slows.
pub fn expect_to_settle(edit lift: Lift, cabins: Int, within: Int) {
  require within % 100 == 0

  start = lift.rope
  var uphill = LaunchLog {}, downhill = LaunchLog {}
  for seconds in 100..=within + 1200 by 100 {
    lift.advance(100)
    expect lift.rope == start + 5 * seconds
    if seconds >= within { expect lift.out_count() == cabins }
    uphill.note(launched_from(lift, :valley))
    downhill.note(launched_from(lift, :mountain))
  }

  for log in [uphill, downhill] { log.expect_even(cabins, start + 5 * within) }
}

fn launched_from(lift: Lift, station: Station) -> List<Int> {
  lift.cabins.filter_map(cabin => {
    if cabin.station == station and cabin.place is :on_rope(mark) { mark } else { none }
  })
}
