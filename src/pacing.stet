// Decides how many cabins run, and when each is launched. A "mark" is a reading of the rope's
// odometer, which serves as the lift's clock.
import ./layout {
  full_speed, loop_length, max_travel, min_spacing, min_travel, seats, usual_travel,
}

const full_line_cabins = 60
pub const max_capacity = capacity_of(full_line_cabins, full_speed)
const full_line_gap = loop_length / full_line_cabins

// Riders an hour, in each direction.
pub type Capacity = Int where 0 <= it <= max_capacity

pub fn capacity_of(cabins: Int, speed: Int) -> Int { cabins * seats * speed * 3600 / loop_length }

// Returns the fewest cabins that carry `capacity` at full speed.
pub fn cabins_for(capacity: Capacity) -> Int { capacity.ceil_div(capacity_of(1, full_speed)) }

// What a station knows when it books a launch.
pub data Pace {
  now: Int,
  last_launch: Int,  // the mark that it booked last, which may be still to come
  cabins: Int,       // how many should share the loop
} where cabins >= 1

// The mark that would leave an even gap behind the previous cabin.
fn Pace.ideal_launch(self) -> Int { @last_launch + loop_length / @cabins }

// Books a cabin that is at the garage switch. It gets as near to an even gap as the conveyor's
// range allows, and the minimum spacing outranks both.
pub fn Pace.next_launch(self) -> Int {
  reachable = @ideal_launch().clamp(@now + min_travel, @now + max_travel)
  max(reachable, @last_launch + min_spacing)
}

// Whether the cabin at the switch is one to take out, when there are too many. Taking only those
// that are early thins the line evenly, where taking the first few would leave one long hole.
// The even gap mustn't be rounded here. In whole meters it's 50 for both 59 cabins and 60, so none
// of the 60 would have to be early.
pub fn Pace.is_early(self) -> Bool {
  usual_gap = @now + usual_travel - @last_launch
  usual_gap * @cabins < loop_length
}

// Whether a cabin from the garage can have an even gap, and leave the next arrival at least a full
// line's gap within the conveyor's range. A tighter bunch would leave a longer hole to close.
// `next_arrival` is the mark at which that one reaches the switch.
pub fn Pace.has_room(self, next_arrival: Int?) -> Bool {
  if @ideal_launch() > @now + max_travel { return false }
  arrival = next_arrival else return true
  @next_launch() + full_line_gap <= arrival + max_travel
}
