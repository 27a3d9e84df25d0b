// Handles one connection: it reads each line, runs it as a command, and sends the reply.
import net
import shared_state
import tasks
import server/listener
import ./command { Command }
import ./lift { Lift }
import ./report
import ./state { Shared }

const max_line_size = 256

pub const options: listener.Options = listener.Options {
  shutdown_timeout: 4s,
  files_per_connection: 0,
  limits: tasks.Limits { cpu: :per_slice(10s), memory: 1 << 20 },
}

pub fn handle_connection(edit connection: listener.Connection) {
  loop {
    connection.mark_idle()  // A shutdown doesn't wait for a connection that is between requests.
    line = connection.read_line(max_line_size)
    request = command.parse(line) catch e {
      connection.send("error {e.name}\n")

      // A bad line closes the connection, since the client may be speaking some other protocol.
      if e is :bad_command { return }
      continue
    }

    reply = run(request) catch refusal { "error {refusal.name}" }
    connection.send("{reply}\n")
  }
}

fn run(request: Command) -> Text {
  // The lift's claims let these two undo a fault, so only their own commands may call them.
  claim before Lift.repair(_, index) { request == :repair(index) }
  claim before Lift.start(_) { request is :start }

  match request {
    :poll => return shared_state.read(Shared, lift => report.poll(lift))
    :status => return shared_state.read(Shared, lift => report.status(lift))
    :capacity(riders) => shared_state.change(Shared, (lift, _) => lift.request_capacity(riders))
    :advance(seconds) => shared_state.change(Shared, (lift, _) => lift.advance(seconds))
    :wind(speed) => shared_state.change(Shared, (lift, _) => lift.set_wind(speed))
    :riders(station, count) => {
      shared_state.change(Shared, (lift, _) => lift.add_riders(station, count))
    }
    :grip(index, grip) => shared_state.change(Shared, (lift, _) => lift.set_grip(index, grip))
    :repair(index) => shared_state.change(Shared, (lift, _) => lift.repair(index))
    :stop => shared_state.change(Shared, (lift, _) => lift.stop())
    :start => shared_state.change(Shared, (lift, _) => lift.start())
  }

  "ok"
}

// The listener calls this whenever a connection ends, unless handle_connection returned normally.
pub fn send_goodbye(socket: net.Conn, reason: listener.EndReason) {
  match reason {
    :full => _ = Net.write(socket, "error server_full\n")
    :too_long => _ = Net.write(socket, "error line_too_long\n")
    :draining | :idle | :stopped(_) | :closed | :aborted => {}
  }
}
