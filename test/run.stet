// Checks the built server on real sockets. PROGRAM is its path, and PORT is a free port.
import exec
import net
import settings
import streams
import tasks
import unix

type Client { socket: net.Conn, lines: streams.LineReader }

fn Client.new(port: net.Port) -> Client {
  Client { socket: net.connect("127.0.0.1", port), lines: streams.LineReader.new(1024) }
}

fn Client.read_line(edit self) -> Text {
  if not @socket.next_line(edit @lines) { panic("the server closed the connection") }
  @lines.line().utf8_lossy()
}

fn Client.ask(edit self, line: Str) -> Text {
  @socket.add("{line}\n".bytes)
  @read_line()
}

fn Client.order(edit self, line: Str) {
  if @ask(line) != "ok" { panic("{line} was refused") }
}

fn Client.expect_status(edit self, part: Str) {
  status = @ask("status")
  if not status.contains(part) { panic("expected {part} in {status}") }
}

fn Client.expect_full_line(edit self) {
  @expect_status(" requested=2880 capacity=2880 cabins=60 wanted=60 ")
}

fn Client.wait_for_status(edit self, part: Str) {
  for _ in 0..200 {
    if @ask("status").contains(part) { return }
    _ = tasks.sleep(50ms)
  }

  @expect_status(part)
}

fn check_the_clock(port: net.Port) {
  var client = Client(port)
  before = client.ask("status")
  _ = tasks.sleep(2.5s)
  if client.ask("status") == before { panic("time stands still") }
}

// Two full queues take the lift about 348 hours at its greatest capacity. This leaves a full line.
fn carry_the_longest_queues(port: net.Port) {
  var client = Client(port)
  for line in ["capacity 2880", "riders valley 1000000", "riders mountain 1000000"] {
    client.order(line)
  }

  for _ in 0..349 { client.order("advance 3600") }
  client.expect_status(" boarded=2000000 alighted=2000000 aboard=0 empty=yes clear_in=0")
}

// This needs a full line, and changes nothing.
fn poll_from_many_clients(port: net.Port) {
  var clients = List<Client>()
  for _ in 0..200 { clients.push(Client(port)) }
  for client in clients { client.socket.add("poll\n".bytes) }
  for edit client in clients {
    if not client.read_line().contains(" cabins=60 ") { panic("a poll has the wrong status") }
    for id in 1..=64 {
      if not client.read_line().starts_with("cabin id={id} ") { panic("a poll lacks cabin {id}") }
    }

    if client.read_line() != "end" { panic("a poll doesn't end") }
  }
}

// This needs a full line and empty queues. Every grip is then worn, so each cabin is withdrawn at
// its next test, and takes one last load. It leaves the line full again, the queues long and the
// wear limit at 100.
fn wear_out_the_whole_fleet(port: net.Port) {
  var client = Client(port)
  client.expect_full_line()
  client.expect_status(" valley_queue=0 mountain_queue=0 ")

  for id in 1..=64 { client.order("grip {id} 99") }
  for line in ["riders valley 1000000", "riders mountain 1000000", "wear_limit 100"] {
    client.order(line)
  }

  client.order("advance 3600")
  client.expect_status(" state=running speed=5 wind=0 requested=2880 capacity=0 cabins=0 wanted=0 ")
  client.expect_status(" aboard=0 empty=yes clear_in=0 wear_limit=100 withdrawn=64")

  for id in 1..=64 {
    for command in ["repair", "withdraw", "restore"] { client.order("{command} {id}") }
  }

  client.order("advance 3600")
  client.expect_full_line()
}

// This needs what `wear_out_the_whole_fleet` leaves. Each cabin is pulled once it's empty on a
// departure platform, which takes half a lap. Then each of the four spares is fed in at once, and
// pulled.
fn pull_the_whole_fleet(port: net.Port) {
  var client = Client(port), pulled = 0
  client.expect_full_line()
  client.expect_status(" wear_limit=100 withdrawn=0")

  for _ in 0..360 {
    for id in 1..=64 {
      match client.ask("pull {id}") {
        "ok" => pulled += 1
        "error not_departing" | "error occupied" => {}
        else => panic("pull {id} got a wrong reply")
      }
    }

    client.order("advance 5")
  }

  if pulled != 64 { panic("{pulled} cabins were pulled") }
  client.expect_status(" state=running speed=5 wind=0 requested=2880 capacity=0 cabins=0 wanted=0 ")
  client.expect_status(" aboard=0 empty=yes clear_in=0 wear_limit=100 withdrawn=64")
}

// These share one lift, and have to run in this order, since each goes on from the one before.
fn load_one_lift(port: net.Port) {
  carry_the_longest_queues(port)
  poll_from_many_clients(port)
  wear_out_the_whole_fleet(port)
  pull_the_whole_fleet(port)
}

// Real sockets show what the system keeps of a connection that's been reset. 199 polls and a stop
// make README.md's 1,000 bytes.
fn hang_up_on_a_stop(port: net.Port) {
  var watcher = Client(port)
  for polls in [11, 199] {
    net.connect("127.0.0.1", port).add("poll\n".repeat(polls) + "stop\n")
    watcher.wait_for_status(" state=stopped ")
    watcher.order("start")
  }
}

// Linux keeps what a connection received before it was reset, which the simulated network doesn't.
// Each client sends 20 KB, which is more than the server reads at once. Some reset the connection
// at once, and some send a last line when the server is already waiting for them to read.
fn hang_up_together(port: net.Port) {
  _ = tasks.map_index(12, i => {
    socket = net.connect("127.0.0.1", port)
    socket.add("poll\npoll\nriders valley 1\n".repeat(800))
    if i % 3 == 0 { Net.reset_on_close(socket) }
    if i % 3 == 1 {
      _ = tasks.sleep(1s)
      socket.add("riders mountain 1\n")
    }
  })

  var watcher = Client(port)
  watcher.wait_for_status(" valley_queue=9600 mountain_queue=4 ")
}

// The server has files for fewer than 64 clients. Newcomers are turned away, and the others carry
// on, even once they've been silent for longer than the 5 s that an unused connection gets.
fn fill_the_server(port: net.Port) {
  var clients = List<Client>()
  loop {
    if clients.size == 64 { panic("the server is never full") }
    var client = Client(port)
    reply = client.ask("capacity {clients.size + 1}")
    if reply == "error server_full" {
      if client.socket.next_line(edit client.lines) { panic("a full server kept the connection") }
      break
    }

    if reply != "ok" { panic("a client was told {reply}") }
    clients.push(client)
  }

  if clients.is_empty() { panic("the server is always full") }
  _ = tasks.sleep(6s)
  var newcomer = Client(port)
  if newcomer.ask("status") != "error server_full" { panic("a newcomer took a client's place") }

  admitted = clients.size
  for edit client in clients { client.expect_status(" requested={admitted} ") }
}

// A second lift exits with 2 if it has no options, and with 1 if its port is taken.
fn check_the_exit_codes(port: net.Port) {
  expect_exit([], 2)
  expect_exit(["--listen", "127.0.0.1:{port}", "--manual-clock"], 1)
  var client = Client(port)
  client.expect_status(" state=running ")
}

fn expect_exit(options: [Text], code: Int) {
  ended = exec.run(lift_command(options), timeout: 30s)
  if ended.status != :exited(code) { panic("expected exit code {code}, and got {ended.code()}") }
}

fn lift_command(options: [Text]) -> exec.Command {
  exec.any_program(Env.get("PROGRAM") else panic("PROGRAM isn't set"), options)
}

fn with_server<E>(limits: List<exec.ResourceLimit>, check: fn(net.Port) fails E) {
  port = settings.port("PORT") else panic("PORT isn't set")
  command = lift_command(["--listen", "127.0.0.1:{port}"])
  :started(server) = exec.start(command, exec.Start { output: :pipe, error: :inherit, limits })
    else panic("the server didn't start")
  if Exec.stream(server, :output)?.next() is none { panic("the server didn't start") }

  check(port)

  // On Windows, :term is a kill.
  stopped = exec.stop(server, :term, 10s)
  if stopped is not :exited(0) and Process.system() is not :windows {
    panic("the server didn't stop cleanly")
  }
}

// Each of these gets a new server, and so a new lift.
fn main() {
  with_server([], check_the_clock)
  with_server([], check_the_exit_codes)
  with_server([], hang_up_on_a_stop)
  with_server([], load_one_lift)
  if Process.system() is :linux { with_server([], hang_up_together) }
  if Process.system() is not :windows {
    with_server([exec.ResourceLimit { resource: :files, soft: 64, hard: 64 }], fill_the_server)
  }
}
