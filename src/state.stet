// The one lift that all connections share. A change runs on a draft, so if it fails or panics, the
// lift stays as it was.
import shared_state { SharedState }
import tasks
import ./lift { Lift }

pub shared port Shared = SharedState<Lift>

pub fn new() -> SharedState<Lift> { shared_state.new(Lift.new()) }

// Advances the lift each second, until it's canceled. The deadlines are counted from the start, so
// a late wake is made up and the lift doesn't drift from real time.
pub fn run_in_real_time() {
  var deadline = Clock.monotonic() + 1s
  while tasks.sleep(max(deadline - Clock.monotonic(), 0s)) is :woke {
    shared_state.change(Shared, (lift, _) => lift.advance(1))
    deadline += 1s
  }
}
