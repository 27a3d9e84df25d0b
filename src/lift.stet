// The whole lift and its rules. Nothing here reads a clock or a socket.
import ./cabin { Cabin, fleet_size }

pub type Lift { pub readonly cabins: [Cabin; fleet_size] = [Cabin {}; fleet_size] }

pub fn Lift.new() -> Lift { Lift {} }
