// Sends random commands, and checks NOTES.md's rules from the replies alone. The numbers here come
// from README.md and not from the code.
import random
import ./launches { LaunchLog }
import ./lift { Refusal }
import ./replies { Poll, SeenCabin, field, number }
import ./state { Shared }
import ./talk {
  ask, expect_cabin, expect_forecast_to_hold, expect_lift, fill_the_queues, order, poll,
  resume_as_forecast,
}

with Shared = state.new()

fn Poll.is_worn(self, cabin: SeenCabin) -> Bool {
  cabin.tested is some(force) and 80 <= force < number(@status, "wear_limit")
}

fn Poll.in_service_count(self) -> Int {
  @cabins.count(c => not c.is_garaged() and not c.is_withdrawn)
}

fn Poll.available_count(self) -> Int { @cabins.count(c => not c.is_faulty and not c.is_withdrawn) }

fn spacings(take positions: List<Int>) -> List<Int> {
  positions.sort()
  List.filled_by(max(positions.size - 1, 0), i => positions[i + 1] - positions[i])
}

fn Poll.line_gaps(self) -> List<Int> {
  spacings(@positions("uphill")) + spacings(@positions("downhill"))
}

fn Poll.expect_safe(self) {
  expect @line_gaps().all(cm => cm >= 4000)
  for station in ["valley", "mountain"] {
    // Cabins are 2 m long, and the 25 m departure platform follows the 10 m arrival platform.
    arriving = @positions("{station}_arrival")
    departing = @positions("{station}_departure")
    expect arriving.all(cm => 0 <= cm < 1000) and departing.all(cm => 0 <= cm < 2500)
    held = @positions("{station}_grip_test").map(_ => 3500)
    expect spacings(arriving + departing.map(cm => cm + 1000) + held).all(cm => cm > 200)
  }

  for cabin in @cabins {
    if cabin.is_garaged() { expect cabin.riders == 0 }
    if cabin.is_held() { expect number(@status, "speed") == 0 }
    if cabin.is_on_rope() { expect not cabin.is_faulty and 0 <= cabin.cm < 120_000 }
  }

  aboard = number(@status, "boarded") - number(@status, "alighted")
  expect @cabins.sum(cabin => cabin.riders) == aboard and number(@status, "aboard") == aboard
  expect (field(@status, "empty") == "yes") == (aboard == 0)
  expect (number(@status, "clear_in") == 0) == (aboard == 0)

  for cabin in @cabins {
    if @is_worn(cabin) { expect cabin.is_withdrawn }
    expect (cabin.garage_in is not none) == cabin.is_withdrawn
    expect (cabin.garage_in == 0) == (cabin.is_withdrawn and cabin.is_garaged())
  }

  needed = if number(@status, "wind") < 70 { number(@status, "requested").ceil_div(48) } else { 0 }
  expect number(@status, "wanted") == min(needed, @available_count())
  expect number(@status, "cabins") == @cabins.count(cabin => not cabin.is_garaged())
  expect number(@status, "capacity") == @in_service_count() * 48 * number(@status, "speed") / 5
  expect number(@status, "withdrawn") == @cabins.count(cabin => cabin.is_withdrawn)
}

// What the test has told the lift.
data Day { rng: random.Rng, has_mechanic: Bool, forces: [Int; 64] = [100; 64] }

fn Day.is_weak(self, id: Int) -> Bool { @forces[id - 1] < 80 }

fn Day.set_grip(edit self, id: Int, force: Int) {
  order(["grip {id} {force}"])
  @forces[id - 1] = force
}

// Tries a pull, and checks its reply and all that it does to the cabins.
fn expect_pull(id: Int) {
  before = poll()
  was = before.cabins[id - 1]
  reply = ask("pull {id}") catch Refusal(refusal) { refusal.name }
  after = poll()
  if not was.is_departing() or was.riders > 0 {
    expect reply == if was.is_departing() { "occupied" } else { "not_departing" }
    expect after == before
    return
  }

  expect reply == "ok"
  after.expect_safe()
  var cabins = copy before.cabins
  garage = was.place.replace("departure", "garage")
  cabins[id - 1] = SeenCabin { ..was, place: garage, cm: 0, is_withdrawn: true, garage_in: 0 }
  expect after.cabins == cabins
  for name in "time state speed valley_queue mountain_queue boarded alighted clear_in".words() {
    expect field(after.status, name) == field(before.status, name)
  }
}

// Tries to pull about half of the cabins on the departure platforms, and restores some at once.
fn Day.pull_some(edit self) {
  for index, cabin in poll().cabins {
    if not cabin.is_departing() or @rng.below(2) == 0 { continue }
    expect_pull(index + 1)
    if @rng.below(2) == 0 {
      order(["restore {index + 1}"]) catch :needs_repair { continue }
    }
  }
}

// Withdraws, pulls, restores or wears a few cabins, or changes the wear limit.
fn Day.send_mechanic(edit self) {
  first = 1 + @rng.below(64)
  last = min(first + @rng.below(8), 64)
  match @rng.below(7) {
    0 => for id in first..=last { order(["withdraw {id}"]) }
    1..=3 => for id in first..=last {
      order(["restore {id}"]) catch :needs_repair { continue }
    }
    4 => for id in first..=last {
      if not @is_weak(id) { @set_grip(id, 80 + @rng.below(21)) }
    }
    5 => {
      expect_pull(first)
      @pull_some()
    }
    else => order(["wear_limit {80 + @rng.below(21)}"])
  }
}

fn Day.send_something(edit self) {
  if @has_mechanic { @send_mechanic() }
  id = 1 + @rng.below(64)
  match @rng.below(12) {
    0..=1 => order(["capacity {@rng.below(2881)}"])
    2 => order(["capacity 2880"])
    3..=4 => {
      count = @rng.below(100)
      order(["riders {if @rng.below(2) == 0 { "valley" } else { "mountain" }} {count}"])
    }
    5 => order(["wind {@rng.below(100)}"])
    6 => order(["wind 0"])
    7 => @set_grip(id, @rng.below(80))
    8 => {
      order(["repair {id}"]) catch :not_in_garage { return }
      @forces[id - 1] = 100
    }
    9 => if @rng.below(4) == 0 { order(["stop"]) }
    else => order(["start"])
  }
}

// Checks the rules on one second, and returns the poll that follows it.
fn Day.watch_one_second(self, before: Poll) -> Poll {
  order(["advance 1"])
  after = poll()
  after.expect_safe()
  for index, now in after.cabins {
    was = before.cabins[index]
    if now.is_on_rope() and not was.is_on_rope() { expect not @is_weak(index + 1) }
    if now.is_faulty and not was.is_faulty {
      expect @is_weak(index + 1) and field(after.status, "state") == "grip_fault"
    }

    if was.is_faulty { expect now.is_faulty }
    if now.is_on_rope() and was.is_on_rope() { expect now.riders == was.riders }
    if now.riders < was.riders and not was.is_held() {
      // It was within a second's creep of the end of the arrival platform.
      expect was.is_arriving() and was.cm >= 950
      expect not now.is_arriving()
    }

    if number(before.status, "speed") == 0 and not was.is_held() {
      expect now == SeenCabin { ..was, garage_in: now.garage_in }  // A recovery counts that down.
    }
  }

  // Riders come out of the queue where they board, and only a held cabin's go back into it.
  for station in ["valley", "mountain"] {
    var taken = 0
    for index, now in after.cabins {
      was = before.cabins[index]
      if was.place == "{station}_departure" or was.place == "{station}_grip_test" {
        taken += now.riders - was.riders
      }
    }

    queue = "{station}_queue"
    expect number(after.status, queue) == number(before.status, queue) - taken
  }

  @expect_withdrawals_kept(before, after)
  expect_fleet_kept(before, after)
  after
}

fn Day.expect_withdrawals_kept(self, before: Poll, after: Poll) {
  state = field(before.status, "state")
  progress = if state == "running" or state == "recovering" { 1 } else { 0 }
  has_new_fault = state == "running" and field(after.status, "state") == "grip_fault"
  for index, now in after.cabins {
    was = before.cabins[index]
    is_tested = was.is_departing() and now.place != was.place
    expect now.tested == if is_tested { @forces[index] } else { was.tested }
    expect now.is_withdrawn == (was.is_withdrawn or after.is_worn(now))

    due = was.garage_in else continue
    if not has_new_fault { expect now.garage_in == max(due - progress, 0) }
    expect now.riders <= was.riders
    if was.is_garaged() { expect now == was }
    if was.is_arriving() { expect now.place == was.place or now.is_garaged() }
  }
}

// A test during the second may lower `wanted`, so each rule allows for the value at either end.
fn expect_fleet_kept(before: Poll, after: Poll) {
  if number(before.status, "speed") > 0 and field(after.status, "boarding") == "yes" {
    expect number(after.status, "cabins") > 0
  }

  for index, now in after.cabins {
    was = before.cabins[index]
    if was.is_arriving() and now.is_garaged() and not was.is_withdrawn {
      expect before.in_service_count() > number(after.status, "wanted")
    }

    if was.is_garaged() and not now.is_garaged() {
      expect number(after.status, "cabins") <= number(before.status, "wanted")
    }
  }
}

// Sends commands for a while, and then cures every grip that hasn't failed yet.
fn run_a_day(seed: u64, commands: Int, has_mechanic: Bool = false) -> Day {
  var day = Day { rng: random.new(seed), has_mechanic }
  order(["capacity {day.rng.below(2881)}"])
  for _ in 0..commands {
    day.send_something()
    order(["advance {day.rng.below(120)}"])
  }

  for id in 1..=64 {
    if day.is_weak(id) { day.set_grip(id, 100) }
  }

  day
}

// Two hours after the wind drops, the lift starts and any withdrawn cabins are garaged, it runs the
// cabins that the capacity needs, and launches them evenly for two laps.
fn expect_calm_to_settle() {
  order(["wind 0", "start"])
  if poll().cabins.filter_map(cabin => cabin.garage_in).max() is some(last) {
    order(["advance {last}"])
  }

  order(["advance 3600", "advance 2800"])
  var uphill = LaunchLog {}, downhill = LaunchLog {}, cabins = 0
  for seconds in 6500..=8400 by 100 {
    order(["advance 100"])
    now = poll()
    uphill.note(now.positions("uphill").map(cm => 5 * seconds - cm / 100))
    downhill.note(now.positions("downhill").map(cm => 5 * seconds - cm / 100))
    cabins = min(number(now.status, "requested").ceil_div(48), now.available_count())
    if seconds >= 7200 {
      expect now.cabins.count(cabin => not cabin.is_garaged()) == cabins
    }
  }

  for log in [uphill, downhill] { log.expect_even(cabins, from: 5 * 7200) }
}

type Loss = pulled | failed | withdrawn | closed | gale

// Runs the lift until this has put every cabin in a garage, and then opens it for one cabin.
fn lose_every_cabin(loss: Loss) {
  order(["wind 0", "wear_limit 80", "start"])
  match loss {
    :pulled => {}
    :failed => for id in 1..=64 { order(["grip {id} 0"]) }
    :withdrawn => for id in 1..=64 { order(["withdraw {id}"]) }
    :closed => order(["capacity 0"])
    :gale => order(["wind 70"])
  }

  loop {
    for id in 1..=64 {
      if loss is :pulled {
        order(["pull {id}"]) catch _ { continue }
      }
    }

    order(["start"])
    if number(ask("status"), "cabins") == 0 { break }
    order(["advance 5"])
  }

  for id in 1..=64 { order(["repair {id}", "restore {id}"]) }
  order(["wind 0", "capacity 48"])
}

test "every second of a random day is safe" {
  var day = run_a_day(u64(each(0..12)), 20, has_mechanic: each(false, true))
  for _ in 0..40 {
    day.send_something()
    var latest = poll()
    for _ in 0..day.rng.below(40) { latest = day.watch_one_second(latest) }
  }
}

test "the garage leaves a gap between a cabin that it feeds in and one that's arriving" {
  order(["capacity 528", "advance 300", "capacity 96", "advance 272", "wind 50"])
  order(["capacity 2880", "advance 7"])
  poll().expect_safe()
}

test "after any day, the lift is empty at the very second forecast" (seed: u64, commands: u8) {
  _ = run_a_day(seed, commands / 4)
  order(["capacity 0"])
  forecast = number(ask("status"), "clear_in")
  resume_as_forecast()
  if forecast > 0 {
    order(["advance {forecast - 1}"])
    expect field(ask("status"), "empty") == "no"
    order(["advance 1"])
  }

  expect field(ask("status"), "empty") == "yes"
}

test "after any crowded day, the forecast holds as the capacity changes" (seed: u64, commands: u8) {
  fill_the_queues()
  var day = run_a_day(seed, commands / 4)
  expect_forecast_to_hold(() => {
    if day.rng.below(10) == 0 { order(["capacity {day.rng.below(2881)}"]) }
  })
}

test "after any crowded day, no withdrawal changes when riders get off" (seed: u64, commands: u8) {
  fill_the_queues()
  var day = run_a_day(seed, commands / 4, has_mechanic: true)
  expect_forecast_to_hold(() => day.send_mechanic())
}

test "after any day, each withdrawn cabin is garaged at the second forecast" (
  seed: u64,
  commands: u8,
) {
  fill_the_queues()
  _ = run_a_day(seed, commands / 4, has_mechanic: true)
  first = poll()
  resume_as_forecast()

  // It looks at each second that was forecast, and at the one before.
  var elapsed = 0
  forecasts = first.cabins.filter_map(cabin => cabin.garage_in)
  for seconds in forecasts.flat_map(due => [max(due - 1, 0), due]).sorted() {
    order(["advance {seconds - elapsed}"])
    elapsed = seconds
    for index, cabin in poll().cabins {
      due = first.cabins[index].garage_in else continue
      expect cabin.garage_in == max(due - elapsed, 0) and cabin.is_garaged() == (elapsed >= due)
      if cabin.is_garaged() { expect cabin.riders == 0 }
    }
  }
}

test "after any day, two calm hours give even gaps at the capacity" (seed: u64, commands: u8) {
  _ = run_a_day(seed, commands / 4)
  expect_calm_to_settle()
}

test "after any mechanic's day, two calm hours give even gaps" (seed: u64, commands: u8) {
  _ = run_a_day(seed, commands / 4, has_mechanic: true)
  for id in 1..=64 { order(["grip {id} 100"]) }  // Otherwise a later test could withdraw another.
  expect_calm_to_settle()
}

// A new lift's first cabin boards in its 16th second, and is launched in its 31st.
test "however the last cabin was garaged, the next goes as promptly as a new lift's first" (
  seed: u64,
  commands: u8,
  loss: Loss,
  has_valley_spares: Bool,
) {
  fill_the_queues()
  _ = run_a_day(seed, commands / 16, has_mechanic: true)
  lose_every_cabin(loss)
  cabins = poll().cabins
  in_valley = cabins.find_where(cabin => cabin.place == "valley_garage")
  on_mountain = cabins.find_where(cabin => cabin.place == "mountain_garage")
  is_from_valley = on_mountain is none or (has_valley_spares and in_valley is not none)
  for index, cabin in cabins {
    if not is_from_valley and cabin.place == "valley_garage" { order(["withdraw {index + 1}"]) }
  }

  (spare, station, line) = if is_from_valley {
    (in_valley, "valley", "uphill")
  } else {
    (on_mountain, "mountain", "downhill")
  }

  id = 1 + (spare else panic("every cabin is garaged"))
  order(["advance 1"])
  expect_lift("cabins=1")
  expect_cabin(id, "place={station}_departure")
  order(["advance 14"])
  expect_cabin(id, "riders=0")
  order(["advance 1"])
  expect_cabin(id, "riders=8")
  order(["advance 15"])
  expect_cabin(id, "place={line} at=4.00")
}

test "after the last cabin is garaged, two calm hours give even gaps at any capacity" (
  seed: u64,
  commands: u8,
  loss: Loss,
) {
  var day = run_a_day(seed, commands / 16, has_mechanic: true)
  lose_every_cabin(loss)
  order(["advance {day.rng.below(40)}", "capacity {day.rng.below(2881)}"])
  expect_calm_to_settle()
}
