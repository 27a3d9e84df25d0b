// One cabin, and the places where it can be.
import ./layout { arrival_travel, line_length, seats }

pub const fleet_size = 64
pub const min_grip = 80

pub type CabinIndex = Int where 0 <= it < fleet_size
pub type Riders = Int where 0 <= it <= seats

// Clamping force, as a percentage of a new grip's.
pub type Grip = Int where 0 <= it <= 100

// A grip that passes its test with less force than this is worn.
pub type WearLimit = Int where min_grip <= it <= 100

pub type Station = valley | mountain

pub table Station.opposite(self) -> Station {
  :valley   => :mountain
  :mountain => :valley
}

// The numbers are marks on the rope's odometer, so a place only changes when a cabin moves on to
// the next one.
pub type Place =
  | garaged
  | arriving(switch_at: Int)
  | departing(entered_at: Int, launch_at: Int)
  | held  // at the grip test, which it failed
  | on_rope(launched_at: Int)

pub data Cabin {
  station: Station = :valley,  // On the rope, this is the station that it left.
  place: Place = :garaged,
  riders: Riders = 0,
  grip: Grip = 100,            // The lift only learns this when it tests the grip.
  reading: Grip? = none,       // what its latest test found, unless it's been repaired since
  is_faulty: Bool = false,     // It failed a test, and hasn't been repaired since.
  is_withdrawn: Bool = false,  // It's to be garaged, and kept there until it's restored.
}

// The mark at which the cabin next comes to a garage switch, or none if it isn't on its way to one.
pub fn Cabin.next_switch_at(self) -> Int? {
  match @place {
    :garaged | :held => none
    :departing(_, launch_at) => launch_at + line_length + arrival_travel
    :on_rope(launched_at) => launched_at + line_length + arrival_travel
    :arriving(switch_at) => switch_at
  }
}

// The mark at which the cabin's riders step off, or none if it isn't taking anyone anywhere.
pub fn Cabin.ride_ends_at(self) -> Int? {
  if @riders == 0 { none } else { @next_switch_at() }
}

pub fn Cabin.is_worn(self, limit: WearLimit) -> Bool {
  @reading is some(force) and min_grip <= force < limit
}

pub fn Cabin.withdraw_if_worn(edit self, limit: WearLimit) {
  if @is_worn(limit) { @is_withdrawn = true }
}

pub fn Cabin.is_available(self) -> Bool { not @is_faulty and not @is_withdrawn }

pub fn Cabin.is_spare_at(self, station: Station) -> Bool {
  @station == station and @place is :garaged and @is_available()
}
