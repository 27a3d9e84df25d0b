// The whole lift and its rules. Nothing here reads a clock or a socket.
import ./cabin { Cabin, CabinIndex, Grip, Station, WearLimit, fleet_size, min_grip }
import ./layout {
  arrival_travel, boarding_lead, line_length, loop_length, max_travel, seats, switch_clearance,
}
import ./pacing { Capacity, Pace }
import ./ride {
  after_recovering, has_unloaded, is_served, keeps_its_riders, seconds_left, speed_in, turns_around,
}
import ./traffic {
  can_follow, clear_the_switch, fits_bookings, is_clear_of_switch, is_fed_in, is_in_place, is_spare,
  keep_their_distance, leaves_room_for,
}
import ./upkeep {
  garage_seconds, heads_for_garage, is_worn, nears_garages, none_is_held, records_its_test,
  stays_faulty, stays_withdrawn, takes_its_test,
}
import ./wind { Wind, weather }

pub const max_queue = 1_000_000

pub type Crowd = Int where 0 <= it <= max_queue
pub type Refusal = queue_full | not_in_garage | needs_repair | not_departing | occupied
pub type Motion = running | stopped | grip_fault | recovering | wind_hold

// The claims below this type are the rules that always hold, by subject. What a command does is
// claimed on its own method, and what time does on `advance`.
pub type Lift {
  pub readonly seconds: Int = 0,
  pub readonly rope: Int = 0,  // the odometer: how many meters the rope has moved
  pub readonly cabins: [Cabin; fleet_size] = [Cabin {}; fleet_size],
  pub readonly requested: Capacity = 0,
  pub readonly wind: Wind = 0,
  pub readonly wear_limit: WearLimit = min_grip,
  is_stopped: Bool = false,  // by a command or a failed grip, until someone starts it
  pub readonly boarded: Int = 0,
  pub readonly alighted: Int = 0,
  queues: [Size; 2] = [0; 2],
  last_launches: [Int; 2] = [long_before(0); 2],  // each station's latest booking
}
  // ## Grips
  // No cabin with a weak grip is launched. One that's on the rope is still on the same ride.
  claim every method {
    every i in 0..fleet_size {
      if old @cabins[i].grip < min_grip and @cabins[i].place is :on_rope(_) {
        @cabins[i].place == old @cabins[i].place and @cabins[i].station == old @cabins[i].station
      }
    }
  }

  // Only a weak grip fails its test, and that stops the lift.
  claim every method {
    every i in 0..fleet_size {
      if @cabins[i].is_faulty and not old @cabins[i].is_faulty {
        @cabins[i].grip < min_grip and @cabins[i].place is :held and @is_stopped
      }
    }
  }

  // A faulty cabin is held or garaged, and a held one is faulty.
  claim every cabin in @cabins {
    if cabin.is_faulty { cabin.place is :held | :garaged } else { cabin.place is not :held }
  }

  // Only a repair clears the mark. Until then, the cabin stays in the station where it failed.
  claim every method except [repair] {
    every i in 0..fleet_size { stays_faulty(old @cabins[i], @cabins[i]) }
  }

  // A grip's force only changes when it's set or repaired.
  claim every method except [set_grip, repair] {
    every i in 0..fleet_size { @cabins[i].grip == old @cabins[i].grip }
  }

  // ## Stops

  // The lift stops whenever a cabin comes to be held.
  claim every method {
    every i in 0..fleet_size {
      if @cabins[i].place is :held and old @cabins[i].place is not :held { @is_stopped }
    }
  }

  // Apart from `stop`, only a failed grip stops the lift.
  claim every method except [stop] {
    if @is_stopped and not old @is_stopped {
      any i in 0..fleet_size { @cabins[i].is_faulty and not old @cabins[i].is_faulty }
    }
  }

  // Only `start` undoes a stop.
  claim every method except [start] {
    if old @is_stopped { @is_stopped }
  }

  // ## Spacing

  // Cabins on the same line, or booked for it, keep the minimum spacing. In fact no bunch is
  // tighter than a full line, and the limit on evening out depends on that.
  claim every i in 0..fleet_size {
    every j in 0..fleet_size {
      if i != j { keep_their_distance(@cabins[i], @cabins[j]) }
    }
  }

  // Cabins enter a departure platform one clear of the other. `report.cabins_never_touch` uses
  // this.
  claim every i in 0..fleet_size {
    every j in 0..fleet_size {
      if i != j { clear_the_switch(@cabins[i], @cabins[j]) }
    }
  }

  // None is on a departure platform before the meter in which it passes the switch.
  claim every cabin in @cabins {
    if cabin.place is :departing(entered_at, _) { entered_at <= @rope + 1 }
  }

  // No station books a launch that's beyond its conveyor's range, or pushes a later cabin's there.
  // No launch comes after its station's latest booking, so the next need only keep clear of that.
  claim every cabin in @cabins { fits_bookings(cabin, @last_launches) }

  // The latest booking is itself within that range.
  claim max(@last_launches[0], @last_launches[1]) <= @rope + 1 + max_travel

  // No cabin misses the end of its place, so none runs past a grip test or an arrival platform.
  claim every cabin in @cabins { is_in_place(cabin, @rope) }

  // ## Riders

  // Nobody is ever in the garage.
  claim every cabin in @cabins {
    if cabin.place is :garaged { cabin.riders == 0 }
  }

  // Everyone who has boarded and not stepped off is in a cabin.
  claim @cabins.sum(cabin => cabin.riders) == @boarded - @alighted

  // Nobody leaves a moving cabin before the end of the far arrival platform. The two exceptions act
  // just before the odometer moves, so they're judged as a part of `move_one_meter`.
  claim every method except [move_cabin, pass_switch] {
    every i in 0..fleet_size { keeps_its_riders(old @cabins[i], @cabins[i], @rope) }
  }

  // Riders step off a held cabin one a second at most, and the rope stands still while it's held.
  // `recover` is judged as a part of `run_one_second`, which moves the clock.
  claim every method except [recover] {
    every i in 0..fleet_size {
      if old @cabins[i].place is :held {
        @cabins[i].riders >= old @cabins[i].riders - (@seconds - old @seconds)
          and (@cabins[i].place is not :held or @rope == old @rope)
      }
    }
  }

  // ## Forecasts

  // Only time and the wind change how long a cabin's riders have left.
  claim every pub method except [advance, set_wind] {
    every i in 0..fleet_size { seconds_left(self, i) == seconds_left(old self, i) }
  }

  // Nor does anything else change how long a cabin would take to reach a garage. `pull` claims that
  // of every cabin but its own.
  claim every pub method except [advance, set_wind, pull] {
    every i in 0..fleet_size { garage_seconds(self, i) == garage_seconds(old self, i) }
  }

  // ## Withdrawals and wear

  // Until it's restored, nobody boards a withdrawn cabin, and it never leaves a garage.
  claim every method except [restore] {
    every i in 0..fleet_size { stays_withdrawn(old @cabins[i], @cabins[i]) }
  }

  // Every worn cabin is withdrawn.
  claim every cabin in @cabins {
    if is_worn(cabin, @wear_limit) { cabin.is_withdrawn }
  }

  // The lift only withdraws a cabin by itself when a test finds its grip worn.
  claim every method except [withdraw, pull, set_wear_limit] {
    every i in 0..fleet_size {
      if @cabins[i].is_withdrawn and not old @cabins[i].is_withdrawn {
        @cabins[i].reading == @cabins[i].grip and is_worn(@cabins[i], @wear_limit)
      }
    }
  }

  // Apart from a repair, a reading only changes to the grip's force.
  claim every method except [repair] {
    every i in 0..fleet_size {
      @cabins[i].reading == old @cabins[i].reading or @cabins[i].reading == @cabins[i].grip
    }
  }

  // It only does so as time passes.
  claim every pub method except [advance, repair] {
    every i in 0..fleet_size { @cabins[i].reading == old @cabins[i].reading }
  }

  // ## Settings

  // The wind, the capacity and the wear limit stay as they were last set.
  claim every method except [set_wind] { @wind == old @wind }
  claim every method except [request_capacity] { @requested == old @requested }
  claim every method except [set_wear_limit] { @wear_limit == old @wear_limit }

pub fn Lift.new() -> Lift { Lift {} }

// ## What a poll shows

// How many cabins are out of the garages, whether or not they're withdrawn.
pub fn Lift.out_count(self) -> Int { @cabins.count(cabin => cabin.place is not :garaged) }

// How many cabins are out of the garages and not withdrawn, with riders or without.
pub fn Lift.in_service_count(self) -> Int {
  @cabins.count(cabin => cabin.place is not :garaged and not cabin.is_withdrawn)
}

pub fn Lift.withdrawn_count(self) -> Int { @cabins.count(cabin => cabin.is_withdrawn) }

// How many cabins the stations are working toward.
pub fn Lift.wanted_count(self) -> Int {
  if not weather(@wind).is_open { return 0 }
  min(pacing.cabins_for(@requested), @cabins.count(cabin => cabin.is_available()))
}

pub fn Lift.motion(self) -> Motion {
  has_held_cabin = @cabins.any(cabin => cabin.place is :held)
  if @is_stopped {
    return if has_held_cabin { :grip_fault } else { :stopped }
  }

  if has_held_cabin { return :recovering }
  if weather(@wind) is :storm { :wind_hold } else { :running }
}

// Meters a second.
pub fn Lift.speed(self) -> Int {
  if @motion() is :running { weather(@wind).speed } else { 0 }
}

pub fn Lift.waiting(self, station: Station) -> Int { @queues[Int(station)] }

pub fn Lift.is_boarding(self) -> Bool { @wanted_count() > 0 }

pub fn Lift.aboard(self) -> Int { @cabins.sum(cabin => cabin.riders) }

pub fn Lift.is_empty(self) -> Bool {
  claim result == (@alighted == @boarded)

  @cabins.all(cabin => cabin.riders == 0)
}

// How long it will take until everyone who is now on board has stepped off. It's exact, since a
// cabin's launch is booked before anyone boards it. It supposes that a stopped lift is started now,
// and that no other grip fails.
pub fn Lift.seconds_to_clear(self) -> Int {
  // It's the longest that any cabin has left. `advance` claims that each is emptied in that time.
  claim every i in 0..fleet_size { seconds_left(self, i) <= result }
  claim any i in 0..fleet_size { seconds_left(self, i) == result }

  last_mark = @cabins.filter_map(cabin => cabin.ride_ends_at()).max()
  if last_mark is some(mark) { @seconds_to_reach(mark) } else { @most_held_riders() else 0 }
}

// How long it will take until a withdrawn cabin is in a garage, or none if it isn't withdrawn. It
// supposes what `seconds_to_clear` does.
pub fn Lift.seconds_to_garage(self, index: CabinIndex) -> Int? {
  // `advance` claims that the cabin is garaged in that time.
  claim (result is not none) == @cabins[index].is_withdrawn
  claim if result is some(seconds) { seconds == garage_seconds(self, index) }

  cabin = @cabins[index]
  if not cabin.is_withdrawn { return none }
  if cabin.next_switch_at() is some(mark) { return @seconds_to_reach(mark) }
  if cabin.place is :held { seconds_to_recover(cabin.riders) } else { 0 }
}

// How long the rope will take to reach a mark that's ahead. It first waits for any held cabins.
fn Lift.seconds_to_reach(self, mark: Int) -> Int {
  recovery = if @most_held_riders() is some(riders) { seconds_to_recover(riders) } else { 0 }
  recovery + (mark - @rope).ceil_div(weather(@wind).forecast_speed())
}

// A held cabin takes a second for each rider, and one more for the garage.
fn seconds_to_recover(riders: Int) -> Int { riders + 1 }

fn Lift.most_held_riders(self) -> Int? {
  @cabins.filter(cabin => cabin.place is :held).map(cabin => cabin.riders).max()
}

// ## Commands

pub fn Lift.add_riders(edit self, station: Station, count: Crowd) {
  if @waiting(station) + count > max_queue { fail Refusal.queue_full }
  @queues[Int(station)] += count
}

pub fn Lift.request_capacity(edit self, capacity: Capacity) {
  claim @requested == capacity

  @requested = capacity
}

pub fn Lift.set_wind(edit self, wind: Wind) {
  claim @wind == wind

  // A forecast still holds if the rope keeps its speed, or if a storm eases to a gale.
  claim if speed_in(wind) == speed_in(old @wind) or min(wind, old @wind) >= 70 {
    every i in 0..fleet_size {
      seconds_left(self, i) == seconds_left(old self, i)
        and garage_seconds(self, i) == garage_seconds(old self, i)
    }
  }

  @wind = wind
}

pub fn Lift.set_grip(edit self, index: CabinIndex, grip: Grip) {
  claim every i in 0..fleet_size {
    @cabins[i].grip == if i == index { grip } else { old @cabins[i].grip }
  }

  @cabins[index].grip = grip
}

pub fn Lift.repair(edit self, index: CabinIndex) {
  // Any garaged cabin can be repaired, and no other cabin is touched.
  claim fails == (old @cabins[index].place is not :garaged)
  claim every i in 0..fleet_size {
    if succeeds and i == index {
      @cabins[i] == Cabin { ..old @cabins[i], grip: 100, reading: none, is_faulty: false }
    } else {
      @cabins[i] == old @cabins[i]
    }
  }

  if @cabins[index].place is not :garaged { fail Refusal.not_in_garage }
  @cabins[index].grip = 100
  @cabins[index].reading = none
  @cabins[index].is_faulty = false
}

pub fn Lift.withdraw(edit self, index: CabinIndex) {
  // It marks that cabin, and changes nothing else.
  claim self == Lift { ..old self, cabins: @cabins }
  claim every i in 0..fleet_size {
    @cabins[i]
      == if i == index { Cabin { ..old @cabins[i], is_withdrawn: true } } else { old @cabins[i] }
  }

  @cabins[index].is_withdrawn = true
}

// Pushes a cabin from a departure platform back into that station's garage, and withdraws it. The
// station's latest booking stands, so the cabin's launch goes unused.
pub fn Lift.pull(edit self, index: CabinIndex) {
  // Any empty cabin on a departure platform can be pulled, and nothing else is changed.
  claim fails == (old @cabins[index].place is not :departing(_, _) or old @cabins[index].riders > 0)
  claim self == Lift { ..old self, cabins: @cabins }
  claim every i in 0..fleet_size {
    if succeeds and i == index {
      @cabins[i] == Cabin { ..old @cabins[i], place: :garaged, is_withdrawn: true }
    } else {
      @cabins[i] == old @cabins[i]
    }
  }

  // It neither stops nor slows the rope, and no other cabin is garaged sooner or later for it.
  claim @motion() == (old self).motion() and @speed() == (old self).speed()
  claim every i in 0..fleet_size {
    (succeeds and i == index) or garage_seconds(self, i) == garage_seconds(old self, i)
  }

  if @cabins[index].place is not :departing(_, _) { fail Refusal.not_departing }

  // Riders may neither go into the garage, nor be put off early by a withdrawal.
  if @cabins[index].riders > 0 { fail Refusal.occupied }
  @cabins[index].place = :garaged
  @cabins[index].is_withdrawn = true
}

pub fn Lift.restore(edit self, index: CabinIndex) {
  // Any cabin that's neither faulty nor worn can be restored, and nothing else is changed.
  claim fails == (old @cabins[index].is_faulty or is_worn(old @cabins[index], old @wear_limit))
  claim self == Lift { ..old self, cabins: @cabins }
  claim every i in 0..fleet_size {
    if succeeds and i == index {
      @cabins[i] == Cabin { ..old @cabins[i], is_withdrawn: false }
    } else {
      @cabins[i] == old @cabins[i]
    }
  }

  cabin = @cabins[index]
  if cabin.is_faulty or cabin.is_worn(@wear_limit) { fail Refusal.needs_repair }
  @cabins[index].is_withdrawn = false
}

pub fn Lift.set_wear_limit(edit self, limit: WearLimit) {
  // It withdraws just the cabins that it makes worn, and restores none.
  claim self == Lift { ..old self, cabins: @cabins, wear_limit: limit }
  claim every i in 0..fleet_size {
    was = old @cabins[i]
    @cabins[i] == Cabin { ..was, is_withdrawn: was.is_withdrawn or is_worn(was, limit) }
  }

  for edit cabin in @cabins { cabin.withdraw_if_worn(limit) }
  @wear_limit = limit
}

pub fn Lift.stop(edit self) {
  claim @is_stopped

  @is_stopped = true
}

pub fn Lift.start(edit self) {
  claim not @is_stopped

  @is_stopped = false
}

// ## The passing of time

pub fn Lift.advance(edit self, seconds: Int) {
  // Nothing moves on a stopped lift, and time alone doesn't start it.
  claim if old @is_stopped {
    @is_stopped and @rope == old @rope and @cabins == old @cabins
  }

  // Only a stop or a held cabin keeps the rope from the wind's speed. Changing the fleet never
  // does.
  claim if not @is_stopped and none_is_held(old @cabins) and seconds >= 0 {
    @rope == old @rope + seconds * speed_in(old @wind)
  }

  // Whenever the rope has just moved, an open lift has a cabin out.
  claim if seconds > 0 and not @is_stopped and none_is_held(old @cabins) { is_served(self) }

  // Nobody boards from a gale up, or once the lift has been closed.
  claim if old @wind >= 70 or old @requested == 0 { @boarded == old @boarded }

  // Unless a stop, a failed grip or a storm holds the lift up, each cabin is empty at the very
  // second forecast for it, and not before, whoever boards the others meanwhile.
  claim if not @is_stopped and old @wind < 90 {
    every i in 0..fleet_size {
      if 0 <= seconds <= seconds_left(old self, i) {
        (@cabins[i].riders == 0) == (seconds == seconds_left(old self, i))
      }
    }
  }

  // It makes no difference how that time is split between calls.
  claim if not @is_stopped and old @wind < 90 {
    every i in 0..fleet_size {
      if 0 <= seconds <= seconds_left(old self, i) {
        seconds_left(self, i) == seconds_left(old self, i) - seconds
      }
    }
  }

  // On the same terms, a withdrawn cabin is garaged at the very second forecast, and not before.
  claim if not @is_stopped and old @wind < 90 and seconds >= 0 {
    nears_garages(old self, self, seconds) and every i in 0..fleet_size {
      if old @cabins[i].is_withdrawn {
        (@cabins[i].place is :garaged) == (seconds >= garage_seconds(old self, i))
      }
    }
  }

  for done in 0..seconds {
    // Each second in which the rope runs leaves a cabin out, so the last one does.
    invariant if done > 0 and not @is_stopped and none_is_held(old @cabins) { is_served(self) }
    invariant if not @is_stopped and @wind < 90 { nears_garages(old self, self, done) }
    invariant if not @is_stopped and @wind < 90 {
      every i in 0..fleet_size {
        if done <= seconds_left(old self, i) {
          seconds_left(self, i) == seconds_left(old self, i) - done
        }
      }
    }

    spec before = self
    @run_one_second()

    // This second adds to those that are done, which keeps the invariant on garages.
    proof upkeep.seconds_add_up(old self, before, self, done)
  }
}

fn Lift.run_one_second(edit self) {
  claim if old @is_stopped {
    @is_stopped and @rope == old @rope and @cabins == old @cabins
  }

  claim @seconds == old @seconds + 1 and @rope >= old @rope

  claim if not @is_stopped and none_is_held(old @cabins) { @rope == old @rope + speed_in(@wind) }
  claim if not @is_stopped and none_is_held(old @cabins) { is_served(self) }

  claim if @wind >= 70 or @requested == 0 { @boarded == old @boarded }

  // Every occupied cabin comes a second nearer to being empty.
  claim if not @is_stopped and @wind < 90 {
    every i in 0..fleet_size {
      if old @cabins[i].riders > 0 { seconds_left(self, i) == seconds_left(old self, i) - 1 }
    }
  }

  claim if not @is_stopped {
    every i in 0..fleet_size { has_unloaded(old @cabins[i], @cabins[i], @rope) }
  }

  claim if not @is_stopped and @wind < 90 { nears_garages(old self, self, 1) }

  @seconds += 1
  match @motion() {
    :running => for moved in 0..@speed() {
      invariant @is_stopped or @rope == old @rope + moved
      invariant moved == 0 or @is_stopped or is_served(self)
      invariant every i in 0..fleet_size { keeps_its_riders(old @cabins[i], @cabins[i], @rope) }
      invariant @is_stopped
        or every i in 0..fleet_size { has_unloaded(old @cabins[i], @cabins[i], @rope) }

      invariant @is_stopped
        or every i in 0..fleet_size { heads_for_garage(old @cabins[i], @cabins[i], @rope) }

      if not @is_stopped { @move_one_meter() }
    }
    :recovering => for index in 0..fleet_size {
      invariant every i in 0..index { @cabins[i] == after_recovering(old @cabins[i]) }
      invariant every i in index..fleet_size { @cabins[i] == old @cabins[i] }

      @recover(index)
    }
    :stopped | :grip_fault | :wind_hold => {}
  }
}

// One second's work on a held cabin: a rider steps off and queues again, or if none is left, the
// cabin is pushed into the garage.
fn Lift.recover(edit self, index: CabinIndex) {
  if @cabins[index].place is not :held { return }
  if @cabins[index].riders == 0 {
    @cabins[index].place = :garaged
  } else {
    @cabins[index].riders -= 1
    @alighted += 1
    @queues[Int(@cabins[index].station)] += 1
  }
}

fn Lift.move_one_meter(edit self) {
  // The rope never moves while a cabin stands at a grip test that it failed.
  proved require not @is_stopped and none_is_held(@cabins)

  claim @rope == old @rope + 1
  claim is_served(self)
  claim if @wind >= 70 or @requested == 0 { @boarded == old @boarded }
  claim every i in 0..fleet_size { turns_around(old @cabins[i], @cabins[i], @rope) }
  claim every i in 0..fleet_size { takes_its_test(old @cabins[i], @cabins[i], @rope) }
  claim every i in 0..fleet_size { heads_for_garage(old @cabins[i], @cabins[i], @rope) }
  claim every i in 0..fleet_size {
    records_its_test(old @cabins[i], @cabins[i], @rope, @wear_limit)
  }

  // The odometer moves last, so that no cabin is ever past the end of its place.
  for index in 0..fleet_size {
    // The cabins that are done are ready for the next mark.
    invariant every i in 0..index {
      is_in_place(@cabins[i], @rope + 1) and turns_around(old @cabins[i], @cabins[i], @rope + 1)
    }

    // The others are untouched.
    invariant every i in index..fleet_size { @cabins[i] == old @cabins[i] }

    @move_cabin(index)
  }

  @feed_spares()

  // A withdrawn cabin isn't fed back in, so one that was just garaged meets `heads_for_garage`.
  prove every i in 0..fleet_size { stays_withdrawn(old @cabins[i], @cabins[i]) }
  @rope += 1
}

// The mark that the rope is about to reach.
fn Lift.next_mark(self) -> Int { @rope + 1 }

// Hands the cabin on to its next place, if the next meter brings it to the end of this one.
fn Lift.move_cabin(edit self, index: CabinIndex) {
  // A cabin that reaches its launch is let go if its grip is sound, and otherwise held and marked.
  claim if old @cabins[index].place is :departing(_, mark) and mark == @next_mark() {
    if old @cabins[index].grip >= min_grip {
      @cabins[index].place == :on_rope(@next_mark())
    } else {
      @cabins[index].place is :held and @cabins[index].is_faulty and @is_stopped
    }
  }

  // The loop over the cabins needs only these, which keeps its proof short.
  claim takes_its_test(old @cabins[index], @cabins[index], @rope + 1)
  claim records_its_test(old @cabins[index], @cabins[index], @rope + 1, @wear_limit)
  claim heads_for_garage(old @cabins[index], @cabins[index], @rope + 1)
  claim turns_around(old @cabins[index], @cabins[index], @rope + 1)
  claim is_in_place(@cabins[index], @rope + 1)
  claim every i in 0..fleet_size { i == index or @cabins[i] == old @cabins[i] }

  match @cabins[index].place {
    :garaged | :held => {}
    :arriving(switch_at) => if @next_mark() == switch_at { @pass_switch(index) }
    :departing(_, launch_at) => {
      if @next_mark() == launch_at - boarding_lead and @may_board(index) { @board(index) }
      if @next_mark() == launch_at { @test_and_launch(index) }
    }
    :on_rope(launched_at) => if @next_mark() == launched_at + line_length { @unclamp(index) }
  }
}

fn Lift.may_board(self, index: CabinIndex) -> Bool {
  @is_boarding() and not @cabins[index].is_withdrawn
}

fn Lift.board(edit self, index: CabinIndex) {
  proved require @cabins[index].place is :departing(_, _) and not @cabins[index].is_withdrawn

  station = @cabins[index].station
  count = min(@waiting(station), seats - @cabins[index].riders)
  @queues[Int(station)] -= count
  @cabins[index].riders += count
  @boarded += count
}

fn Lift.test_and_launch(edit self, index: CabinIndex) {
  proved require @cabins[index].place is :departing(_, mark) and mark == @next_mark()

  now = @next_mark()
  edit cabin = @cabins[index]
  cabin.reading = cabin.grip
  cabin.withdraw_if_worn(@wear_limit)
  if cabin.grip >= min_grip {
    cabin.place = :on_rope(now)
  } else {
    cabin.place = :held
    cabin.is_faulty = true
    @is_stopped = true
  }
}

fn Lift.unclamp(edit self, index: CabinIndex) {
  proved require @cabins[index].place is :on_rope(mark) and mark + line_length == @next_mark()

  switch_at = @next_mark() + arrival_travel
  edit cabin = @cabins[index]
  cabin.station = cabin.station.opposite()
  cabin.place = :arriving(switch_at)
}

fn Lift.pass_switch(edit self, index: CabinIndex) {
  proved require @cabins[index].place is :arriving(mark) and mark == @next_mark()

  @alighted += @cabins[index].riders
  @cabins[index].riders = 0
  if @cabins[index].is_withdrawn or @should_take_out(@cabins[index].station) {
    @cabins[index].place = :garaged
  } else {
    @book_launch(index)
  }
}

fn Lift.should_take_out(self, station: Station) -> Bool {
  @wanted_count() == 0 or (@in_service_count() > @wanted_count() and @pace(station).is_early())
}

// ## Feeding and booking

// The valley comes first, so it's the one that feeds a lift with no cabin out, if it can.
fn Lift.feed_spares(edit self) {
  claim is_served(self)
  claim every i in 0..fleet_size {
    @cabins[i] == old @cabins[i] or is_fed_in(old @cabins[i], @cabins[i], @rope + 1)
  }

  // This usually saves working out `wanted_count` for each station.
  if @out_count() >= pacing.cabins_for(@requested) { return }
  @feed_if_short(:valley)
  @feed_if_short(:mountain)
}

// Feeds a spare from this station's garage, in one of two ways, if too few cabins are out.
fn Lift.feed_if_short(edit self, station: Station) {
  claim every i in 0..fleet_size {
    @cabins[i] == old @cabins[i] or is_fed_in(old @cabins[i], @cabins[i], @rope + 1)
  }

  // If the lift is open and this garage has a spare, some cabin is now out.
  claim is_served(self) or every cabin in @cabins { not is_spare(cabin, station) }

  // A withdrawn cabin keeps its place in the line, so it isn't replaced until it's garaged.
  out = @out_count()
  if out >= @wanted_count() { return }
  if out == 0 { @feed_at_once(station) } else { @feed_into_gap(station) }
}

// With no cabin out there's no gap to keep, so the station books as it does on a new lift.
fn Lift.feed_at_once(edit self, station: Station) {
  proved require @out_count() == 0 and @wanted_count() > 0

  index = @first_spare(station) else return
  @last_launches[Int(station)] = long_before(@rope)
  @book_launch(index)
}

// While any cabin is out, a spare waits for a clear switch and an even gap.
fn Lift.feed_into_gap(edit self, station: Station) {
  if not @is_switch_clear(station) { return }
  if not @pace(station).has_room(@next_arrival(station)) { return }
  index = @first_spare(station) else return
  @book_launch(index)
}

fn Lift.first_spare(self, station: Station) -> Int? {
  @cabins.find_where(cabin => cabin.is_spare_at(station))
}

// A mark so far behind `rope` that a launch there would hold up no cabin. It stands in as the
// latest booking of a station that has no cabin to follow.
fn long_before(rope: Int) -> Int { rope - loop_length }

// Moves a cabin from the switch to the departure platform.
fn Lift.book_launch(edit self, index: CabinIndex) {
  proved require @cabins[index].place is :arriving(_) | :garaged and not @cabins[index].is_faulty
  proved require @cabins[index].riders == 0 and not @cabins[index].is_withdrawn
  proved require @has_room_to_book(index)
  proved require every i in 0..fleet_size {
    i == index or is_clear_of_switch(@cabins[i], @cabins[index].station, @next_mark())
  }

  station = @cabins[index].station
  launch_at = @pace(station).next_launch()
  @cabins[index].place = :departing(@next_mark(), launch_at)
  @last_launches[Int(station)] = launch_at
}

// There's room for a cabin that's at the switch now, and for each that's coming after it. This is
// what `book_launch` needs of its callers, so it's about private fields and the launch that it
// picks.
spec fn Lift.has_room_to_book(self, index: CabinIndex) -> Bool {
  station = @cabins[index].station
  launch = @pace(station).next_launch()
  is_clear = every i in 0..fleet_size { i == index or leaves_room_for(@cabins[i], station, launch) }
  is_clear and can_follow(@last_launches[Int(station)], @next_mark())
}

fn Lift.pace(self, station: Station) -> Pace {
  Pace { now: @next_mark(), last_launch: @last_launches[Int(station)], cabins: @wanted_count() }
}

fn Lift.is_switch_clear(self, station: Station) -> Bool {
  @cabins.all(
    cabin => cabin.station != station or match cabin.place {
      :arriving(switch_at) => switch_at - @next_mark() >= switch_clearance
      :departing(entered_at, _) => @next_mark() - entered_at >= switch_clearance
      :garaged | :held | :on_rope(_) => true
    }
  )
}

// The mark at which the next cabin reaches this station's switch. One that's still on the rope is
// left out, as it's too far away to compete for a launch. A withdrawn one counts, since it may yet
// be restored.
fn Lift.next_arrival(self, station: Station) -> Int? {
  marks = @cabins.filter_map(cabin => {
    if cabin.station == station and cabin.place is :arriving(switch_at) { switch_at } else { none }
  })

  marks.min()
}
