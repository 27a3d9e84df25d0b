// One cabin, and the places where it can be.

pub const fleet_size = 64

pub type Station = valley | mountain
pub type Place = garaged

pub data Cabin { station: Station = :valley, place: Place = :garaged }
