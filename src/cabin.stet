// One cabin, and the places where it can be.

pub const fleet_size = 64

pub type CabinIndex = Int where 0 <= it < fleet_size

pub type Station = valley | mountain

pub table Station.opposite(self) -> Station {
  :valley   => :mountain
  :mountain => :valley
}

// The numbers are marks on the rope's odometer, so a place only changes when a cabin moves on to
// the next one.
pub type Place =
  | garaged
  | arriving(switch_at: Int)
  | departing(entered_at: Int, launch_at: Int)
  | on_rope(launched_at: Int)

pub data Cabin {
  station: Station = :valley,  // On the rope, this is the station that it left.
  place: Place = :garaged,
}
