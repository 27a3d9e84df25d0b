// The lift's dimensions. A cabin passes, in each half of its loop:
//
//     arrival platform -> garage switch -> departure platform -> grip test -> launch -> line
//
// The rope drives the stations' conveyors too, so travel anywhere is measured in meters of rope.
// That keeps the spacing independent of the rope's speed, and of its stops.

pub const seats = 8
pub const full_speed = 5  // meters a second
pub const min_spacing = 40
pub const line_length = 1200

pub const arrival_travel = 100

// The departure platform's conveyor can be geared up or down for each cabin, within this range.
pub const min_travel = 150
pub const usual_travel = 200
pub const max_travel = 250

// Riders board this far before the launch. They step off as their cabin reaches the far switch.
pub const boarding_lead = 75

pub const loop_length = 2 * (line_length + arrival_travel + usual_travel)

// The garage feeds a cabin in only when no other is this near its switch, on either side. On the
// arrival platform that's 2.1 m, and a cabin is 2 m long.
pub const switch_clearance = 21

// The platforms' real lengths. A cabin creeps along them, at a fraction of the rope's speed.
pub const arrival_platform_cm = 1000
pub const departure_platform_cm = 2500
