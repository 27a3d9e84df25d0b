// gondola --listen HOST:PORT [--manual-clock]
//
// Simulates a detachable gondola lift, which clients command over TCP. README.md has the protocol.

import cli
import net
import tasks
import server/listener
import ./lift { Lift }
import ./state { Shared }
import ./talk

data Options is cli.Cli {
  listen: net.Address,  // where clients connect
  manual_clock: Bool,   // time passes only by the advance command
}

// Apart from the passing of time, only a client's command changes the lift.
claim never uses Lift.advance except [talk.run, state.run_in_real_time]
claim never uses Lift.request_capacity except [talk.run]
claim never uses Lift.set_wind except [talk.run]
claim never uses Lift.add_riders except [talk.run]
claim never uses Lift.set_grip except [talk.run]
claim never uses Lift.repair except [talk.run]
claim never uses Lift.withdraw except [talk.run]
claim never uses Lift.pull except [talk.run]
claim never uses Lift.restore except [talk.run]
claim never uses Lift.set_wear_limit except [talk.run]
claim never uses Lift.stop except [talk.run]
claim never uses Lift.start except [talk.run]

// The exit code is 2 for a bad option, and 1 for any other failure.
fn main() {
  Options { listen: address, manual_clock } = cli.read<Options>("gondola")
  with Shared = state.new() {
    has_listened = listener.serve(
      address.host,
      address.port,
      talk.options,
      port => Console.line("listening on {address.line_with_port(port)}"),
      connection => talk.handle_connection(edit connection),
      talk.send_goodbye,
      background: () => if not manual_clock { state.run_in_real_time() },
    )
    if not has_listened { tasks.quit(1) }
  }
}
