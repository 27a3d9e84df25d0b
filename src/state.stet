// The one lift that all connections share. A change runs on a draft, so if it fails or panics, the
// lift stays as it was.
import shared_state { SharedState }
import ./lift { Lift }

pub shared port Shared = SharedState<Lift>

pub fn new() -> SharedState<Lift> { shared_state.new(Lift.new()) }
