// Handles one connection: it reads each line, runs it as a command, and sends the reply.
import net
import shared_state
import streams
import tasks
import server/listener
import ./command { Command }
import ./lift { Lift }
import ./report
import ./state { Shared }

const max_line_size = 256

pub const options: listener.Options = listener.Options {
  idle_timeout: forever,  // A control desk says nothing until it's needed.
  read_timeout: 60s,      // for the rest of a line
  shutdown_timeout: 4s,
  files_per_connection: 0,
  limits: tasks.Limits { cpu: :per_slice(10s), memory: 1 << 20 },
}

pub fn handle_connection(edit connection: listener.Connection) {
  answer_until_bad_line(edit connection) catch :aborted {
    run_unanswered(connection)
    fail listener.EndReason.aborted
  }

  // A bad line closes the connection, since the client may be speaking some other protocol. This is
  // outside the `catch`, so that nothing behind that line is run if the client has gone.
  connection.send("error bad_command\n")
}

fn answer_until_bad_line(edit connection: listener.Connection) {
  loop {
    connection.mark_idle()  // A shutdown doesn't wait for a connection that is between requests.
    line = connection.read_line(max_line_size)
    reply = run_line(line) catch BadLine(_) { return }
    if reply is some(text) { connection.send("{text}\n") }
  }
}

// Runs the whole lines that have arrived from a client that replies no longer reach, up to a bad
// one. `read_line` fails from then on, so this reads what's left in the buffer and on the socket.
fn run_unanswered(connection: listener.Connection) {
  var input = copy connection.buffered()
  var lines = streams.LineReader.new_fail_fast(max_line_size + 2)  // Its limit counts a CR LF.
  while tasks.yield_now() {
    has_line = lines.next_from_buffer(edit input, ended: false) catch _too_long { return }
    if has_line {
      if lines.line().size > max_line_size { return }
      _ = run_line(lines.line()) catch BadLine(_) { return }
    } else if Net.read_some(connection.socket, edit input, 4096) is :ok(0) | :closed | :broken {
      return
    }
  }
}

type BadLine {}

// Returns the line's reply, or none if it's blank.
fn run_line(line: [u8]) -> Text? {
  if command.is_blank(line) { return none }
  request = command.parse(line) catch e {
    if e is :bad_command { fail BadLine {} }
    return "error {e.name}"
  }

  run(request) catch refusal { "error {refusal.name}" }
}

fn run(request: Command) -> Text {
  // Each change is made only for its own command, and with that command's numbers.
  claim before Lift.request_capacity(_, riders) { request == :capacity(riders) }
  claim before Lift.advance(_, seconds) { request is :advance(asked) and asked == seconds }
  claim before Lift.set_wind(_, speed) { request == :wind(speed) }
  claim before Lift.add_riders(_, station, count) { request == :riders(station, count) }
  claim before Lift.set_grip(_, index, grip) { request == :grip(index, grip) }
  claim before Lift.repair(_, index) { request == :repair(index) }
  claim before Lift.withdraw(_, index) { request == :withdraw(index) }
  claim before Lift.pull(_, index) { request == :pull(index) }
  claim before Lift.restore(_, index) { request == :restore(index) }
  claim before Lift.set_wear_limit(_, limit) { request == :wear_limit(limit) }
  claim before Lift.stop(_) { request is :stop }
  claim before Lift.start(_) { request is :start }

  // No change gets an ok without reaching the lift.
  claim if succeeds {
    match request {
      :poll | :status => true
      :capacity(_) => Lift.request_capacity called
      :advance(_) => Lift.advance called
      :wind(_) => Lift.set_wind called
      :riders(_, _) => Lift.add_riders called
      :grip(_, _) => Lift.set_grip called
      :repair(_) => Lift.repair called
      :withdraw(_) => Lift.withdraw called
      :pull(_) => Lift.pull called
      :restore(_) => Lift.restore called
      :wear_limit(_) => Lift.set_wear_limit called
      :stop => Lift.stop called
      :start => Lift.start called
    }
  }

  match request {
    :poll => return shared_state.read(Shared, lift => report.poll(lift))
    :status => return shared_state.read(Shared, lift => report.status(lift))
    :capacity(riders) => shared_state.change(Shared, (lift, _) => lift.request_capacity(riders))
    :advance(seconds) => shared_state.change(Shared, (lift, _) => lift.advance(seconds))
    :wind(speed) => shared_state.change(Shared, (lift, _) => lift.set_wind(speed))
    :riders(station, count) => {
      shared_state.change(Shared, (lift, _) => lift.add_riders(station, count))
    }
    :grip(index, grip) => shared_state.change(Shared, (lift, _) => lift.set_grip(index, grip))
    :repair(index) => shared_state.change(Shared, (lift, _) => lift.repair(index))
    :withdraw(index) => shared_state.change(Shared, (lift, _) => lift.withdraw(index))
    :pull(index) => shared_state.change(Shared, (lift, _) => lift.pull(index))
    :restore(index) => shared_state.change(Shared, (lift, _) => lift.restore(index))
    :wear_limit(limit) => shared_state.change(Shared, (lift, _) => lift.set_wear_limit(limit))
    :stop => shared_state.change(Shared, (lift, _) => lift.stop())
    :start => shared_state.change(Shared, (lift, _) => lift.start())
  }

  "ok"
}

// The listener calls this whenever a connection ends, unless handle_connection returned normally.
pub fn send_goodbye(socket: net.Conn, reason: listener.EndReason) {
  match reason {
    :full => _ = Net.write(socket, "error server_full\n")
    :too_long => _ = Net.write(socket, "error line_too_long\n")
    :draining | :idle | :stopped(_) | :closed | :aborted => {}
  }
}
