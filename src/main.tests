// These tests run the real main on a simulated network and clock.
import net
import tasks
import server/scenarios { checkpoint, send_sigterm, wait, write_bytes }
import ./replies { cabin_line, expect_fields, number }
import ./sessions { Session }

fn with_server(scenario: fn()) {
  scenarios.run(main, settings: ["--listen", "127.0.0.1:8090", "--manual-clock"], scenario)
}

fn with_real_time_server(scenario: fn()) {
  scenarios.run(main, settings: ["--listen", "127.0.0.1:8090"], scenario)
}

// Sends text on the named connection, which stays open, and returns what arrives within a second.
fn send(connection: Str, text: Str) -> Text {
  write_bytes(connection, text, 1s).bytes().utf8_lossy()
}

// Sends text in one write on a new connection, and closes that without reading.
fn send_and_hang_up(text: Str) {
  net.connect("127.0.0.1", 8090).add(text)
  wait(1s)
}

// Checks some fields of the status. It asks on the named connection, so that must still be open.
fn expect_lift(connection: Str, fields: Str) {
  [status] = send(connection, "status\n").lines() else panic("a status isn't one line")
  expect status.starts_with("lift ")
  expect_fields(status, fields)
}

fn poll() -> Text { send("poller", "poll\n") }

fn expect_cabin(id: Int, fields: Str) { expect_fields(cabin_line(poll(), id), fields) }

test "a new lift has every cabin in the valley garage" with scenarios {
  with_server(() => {
    fields =
      "place=valley_garage at=0.00 riders=0 faulty=no tested=none withdrawn=no garage_in=none"
    cabins = List.filled_by(64, i => "cabin id={i + 1} {fields}\n")
    status = "lift time=0 state=running speed=5 wind=0 requested=0 capacity=0 cabins=0 wanted=0 boarding=no "
      + "valley_queue=0 mountain_queue=0 boarded=0 alighted=0 aboard=0 empty=yes clear_in=0 wear_limit=80 withdrawn=0\n"
    expect send("a", "poll\n") == "{status}{cabins.join("")}end\n"
    expect send("a", "status\n") == status
  })
}

test "README.md's ordinary day runs as shown" with scenarios {
  with_server(() => {
    expect send("a", "capacity 1200\nriders valley 20\nadvance 120\n") == "ok\n".repeat(3)
    expect send("a", "status\n")
      == "lift time=120 state=running speed=5 wind=0 requested=1200 capacity=288 cabins=6 wanted=25 boarding=yes "
        + "valley_queue=0 mountain_queue=0 boarded=20 alighted=0 aboard=20 empty=no clear_in=219 wear_limit=80 withdrawn=0\n"
    expect cabin_line(poll(), 1)
      == "cabin id=1 place=uphill at=449.00 riders=8 faulty=no tested=100 withdrawn=no garage_in=none"

    expect send("a", "capacity 0\nadvance 219\n") == "ok\nok\n"
    expect send("a", "status\n")
      == "lift time=339 state=running speed=5 wind=0 requested=0 capacity=144 cabins=3 wanted=0 boarding=no "
        + "valley_queue=0 mountain_queue=0 boarded=20 alighted=20 aboard=0 empty=yes clear_in=0 wear_limit=80 withdrawn=0\n"
  })
}

test "a poll follows a cabin around the loop and back into the garage" with scenarios {
  with_server(() => {
    expect send("a", "capacity 48\nadvance 15\n") == "ok\nok\n"
    expect_cabin(1, "place=valley_departure at=12.33")
    expect send("a", "advance 100\n") == "ok\n"
    expect_cabin(1, "place=uphill at=424.00")
    expect send("a", "advance 165\n") == "ok\n"
    expect_cabin(1, "place=mountain_arrival at=4.90")
    expect send("a", "advance 60\ncapacity 0\n") == "ok\nok\n"
    expect_cabin(1, "place=downhill at=99.00")
    expect send("a", "advance 241\n") == "ok\n"
    expect_cabin(1, "place=valley_garage at=0.00")
  })
}

test "a number that's out of range changes nothing, and the connection stays open" with scenarios {
  with_server(() => {
    expect send("a", "capacity 100\ncapacity 2881\n") == "ok\nerror out_of_range\n"
    expect_lift("a", "requested=100")
  })
}

test "a line that isn't a command closes the connection" with scenarios {
  with_server(() => {
    reply = write_bytes("a", "fly\npoll\n", 1s)
    expect reply.bytes() == "error bad_command\n"
    expect reply.is_closed()

    expect send("b", "{"x".repeat(257)}\n") == "error line_too_long\n"
  })
}

test "a command may have tabs and leading zeros, but no plus sign or capitals" with scenarios {
  with_server(() => {
    expect send("a", "\tcapacity\t0048\t\n") == "ok\n"
    for (connection, line) in [("b", "capacity +96\n"), ("c", "STOP\n")] {
      reply = write_bytes(connection, line, 1s)
      expect reply.bytes() == "error bad_command\n" and reply.is_closed()
    }

    expect_lift("a", "state=running requested=48")
  })
}

test "blank lines are ignored, and the stop behind them is run" with scenarios {
  with_server(() => {
    expect send("a", "\n   \n\r\nstop\n") == "ok\n"
    reply = write_bytes("a", "fly\nstart\n", 1s)
    expect reply.bytes() == "error bad_command\n" and reply.is_closed()
    expect_lift("b", "state=stopped")
  })
}

test "every command before a bad line is run and answered, and nothing else is" (session: Session)
    with scenarios {
  with_server(() => {
    expected = session.outcome()
    reply = write_bytes("a", session.input(), 1s)
    expect reply.bytes().utf8_lossy() == expected.replies
    expect reply.is_closed() == (session.closing_line is not none)
    expect send("b", "poll\n") == expected.last_poll
  })
}

test "a whole stop is run though its sender hangs up without reading" with scenarios {
  (polls, last_line, state) =
    each((11, "stop\n", "stopped"), (199, "stop\n", "stopped"), (11, "stop", "running"))
  with_server(() => {
    send_and_hang_up("poll\n".repeat(polls) + last_line)
    expect_lift("b", "state={state}")
  })
}

// A line that has no newline, and would show in a poll if it were run.
const unfinished_line = "wind 55"

// The replies to 11 polls are more than the server holds back, so a send fails within the session.
test "each whole line in 1,000 bytes is run once and in order, though its sender hangs up" (
  drawn: Session,
  polls: u8,
) with scenarios {
  first = "poll\n".repeat(polls % 23)
  session = drawn.cut_to(1000 - first.size - unfinished_line.size)
  with_server(() => {
    send_and_hang_up(first + session.input() + unfinished_line)
    expect send("b", "poll\n") == session.outcome().last_poll
  })
}

// The polls' replies are more than a connection holds. The blank lines put up to 8 KB between them
// and the session, which is more than the server reads at once.
test "each whole line is run once and in order, though its sender never reads" (
  drawn: Session,
  blank_lines: u8,
  is_sent_later: Bool,
) with scenarios {
  session = drawn.cut_to(55 << 10)  // Past 64 KB in all, the rest would never leave the client.
  with_server(() => {
    socket = net.connect("127.0.0.1", 8090)
    socket.add("poll\n".repeat(22) + "{" ".repeat(31)}\n".repeat(blank_lines))
    if is_sent_later { wait(10s) }
    socket.add(session.input() + unfinished_line)
    wait(65s)
    expect send("b", "poll\n") == session.outcome().last_poll
    Net.close(socket)
  })
}

test "a line may have 256 bytes" with scenarios {
  with_server(() => { expect send("a", "{"stop".pad_end(256)}\n") == "ok\n" })
}

test "a line that's left unfinished for a minute closes the connection, and isn't run"
    with scenarios {
  (first, second) = each(("capacity 48\n", "stop"), ("capacity 48\nstop", ""))
  with_server(() => {
    expect send("a", first) == "ok\n"
    expect not write_bytes("a", second, 55s).is_closed()
    expect write_bytes("a", "", 10s).is_closed()
    expect_lift("b", "state=running speed=5 wind=0 requested=48")
  })
}

test "a stop after an hour's silence is run" with scenarios {
  with_server(() => {
    expect send("desk", "capacity 48\n") == "ok\n"
    wait(1h)
    expect send("desk", "stop\n") == "ok\n"
    expect_lift("desk", "state=stopped")
  })
}

// The longest is 18 hours. A pause within a line is kept under the minute that's allowed there.
test "no silence before or between lines loses a command" (pauses: List<(u16, u8)>) with scenarios {
  with_server(() => {
    expect send("desk", "") == ""
    for (between_lines, within_line) in pauses {
      wait(Duration.from_seconds(between_lines))
      expect send("desk", "adva") == ""
      wait(Duration.from_seconds(within_line % 58))
      expect send("desk", "nce 1\n") == "ok\n"
    }

    expect_lift("desk", "time={pauses.size}")
  })
}

test "closing brings everyone off, and the status counts down to empty" with scenarios {
  with_server(() => {
    expect send("a", "capacity 2880\nriders valley 20\nadvance 20\ncapacity 0\n")
      == "ok\n".repeat(4)
    expect_cabin(1, "riders=8 faulty=no tested=none withdrawn=no garage_in=none")
    expect_lift("a", "boarded=8 alighted=0 aboard=8 empty=no clear_in=271")
    expect send("a", "advance 270\n") == "ok\n"
    expect_lift("a", "aboard=8 empty=no clear_in=1")
    expect send("a", "advance 1\n") == "ok\n"
    expect_lift("a", "valley_queue=12 mountain_queue=0 boarded=8 alighted=8")
    expect_lift("a", "aboard=0 empty=yes clear_in=0")
  })
}

test "a strong wind slows the rope, and the status shows the capacity that's lost" with scenarios {
  with_server(() => {
    expect send("a", "capacity 2400\nadvance 600\nwind 55\n") == "ok\n".repeat(3)
    expect_lift("a", "speed=3 wind=55 requested=2400 capacity=1440 cabins=50")
  })
}

test "a failed grip stops the lift, and its cabin is emptied, garaged and repaired" with scenarios {
  with_server(() => {
    expect send("a", "grip 1 79\nriders valley 3\ncapacity 48\nadvance 99\n") == "ok\n".repeat(4)
    expect_lift("a", "state=grip_fault speed=0")
    expect cabin_line(poll(), 1)
      == "cabin id=1 place=valley_grip_test at=0.00 riders=3 faulty=yes tested=79 withdrawn=no garage_in=none"
    expect send("a", "repair 1\n") == "error not_in_garage\n"

    expect send("a", "start\nadvance 3\n") == "ok\nok\n"
    expect_lift("a", "state=recovering speed=0")
    expect cabin_line(poll(), 1)
      == "cabin id=1 place=valley_grip_test at=0.00 riders=0 faulty=yes tested=79 withdrawn=no garage_in=none"
    expect send("a", "advance 1\n") == "ok\n"
    expect_lift("a", "state=running speed=5")
    expect cabin_line(poll(), 1)
      == "cabin id=1 place=valley_garage at=0.00 riders=0 faulty=yes tested=79 withdrawn=no garage_in=none"

    expect send("a", "repair 1\n") == "ok\n"
    expect_cabin(1, "faulty=no tested=none withdrawn=no garage_in=none")
    expect send("a", "stop\n") == "ok\n"
    expect_lift("a", "state=stopped speed=0")
    expect send("a", "wind 90\nstart\n") == "ok\nok\n"
    expect_lift("a", "state=wind_hold speed=0")
  })
}

test "a cabin's reading is what its latest test found, whatever its grip is now" with scenarios {
  with_server(() => {
    expect send("a", "grip 1 93\ncapacity 48\nadvance 30\n") == "ok\n".repeat(3)
    expect_cabin(1, "tested=none")
    expect send("a", "advance 1\ngrip 1 80\n") == "ok\nok\n"
    expect_cabin(1, "place=uphill at=4.00 riders=0 faulty=no tested=93")
    expect send("a", "advance 290\n") == "ok\n"
    expect_cabin(1, "place=downhill at=4.00 riders=0 faulty=no tested=80")
  })
}

test "withdrawals may be repeated, but cabins and wear limits have their ranges" with scenarios {
  with_server(() => {
    expect send("a", "withdraw 0\nwithdraw 65\nrestore 65\n") == "error out_of_range\n".repeat(3)
    expect send("a", "wear_limit 79\nwear_limit 101\n") == "error out_of_range\n".repeat(2)
    expect send("a", "restore 3\nwithdraw 3\nwithdraw 3\n") == "ok\n".repeat(3)
    expect_lift("a", "wear_limit=80 withdrawn=1")
    expect send("a", "withdraw\n") == "error bad_command\n"
  })
}

test "a faulty cabin can't be restored, and the connection stays open" with scenarios {
  with_server(() => {
    expect send("a", "grip 1 79\ncapacity 48\nadvance 99\n") == "ok\n".repeat(3)
    before = send("a", "poll\n")
    expect send("a", "restore 1\n") == "error needs_repair\n"
    expect send("a", "poll\n") == before
  })
}

test "only a cabin on a departure platform is pulled, and the connection stays open"
    with scenarios {
  with_server(() => {
    expect send("a", "pull 0\npull 65\n") == "error out_of_range\n".repeat(2)
    expect send("a", "pull 1\n") == "error not_departing\n"
    expect send("a", "capacity 48\nadvance 60\npull 1\n") == "ok\nok\nerror not_departing\n"
    expect_cabin(1, "place=uphill")
    expect send("a", "advance 220\npull 1\n") == "ok\nerror not_departing\n"
    expect_cabin(1, "place=mountain_arrival")
    expect_lift("a", "withdrawn=0")
    expect send("a", "pull\n") == "error bad_command\n"
  })
}

test "a cabin with riders can't be pulled, and the connection stays open" with scenarios {
  with_server(() => {
    expect send("a", "capacity 48\nriders valley 1\nadvance 16\n") == "ok\n".repeat(3)
    before = send("a", "poll\n")
    expect send("a", "pull 1\n") == "error occupied\n"
    expect send("a", "poll\n") == before
  })
}

test "clients that add riders at once can't overfill a queue" with scenarios {
  with_server(() => {
    replies = simulate(only: [], () => {
      tasks.map_index(3, i => send("client-{i}", "riders valley 500000\n"))
    })

    expect replies.sorted() == ["error queue_full\n", "ok\n", "ok\n"]
    expect_lift("a", "valley_queue=1000000 mountain_queue=0")
  })
}

test "a restore that races a raised wear limit can't leave a worn cabin in service" with scenarios {
  with_server(() => {
    expect send("a", "grip 1 85\ncapacity 48\nadvance 60\nwithdraw 1\n") == "ok\n".repeat(4)
    lines = ["wear_limit 90\n", "restore 1\n", "advance 10\n"]
    replies = simulate(only: [], () => tasks.map_index(3, i => send("client-{i}", lines[i])))

    expect replies[0] == "ok\n" and replies[2] == "ok\n"
    expect replies[1] == "ok\n" or replies[1] == "error needs_repair\n"
    expect_cabin(1, "at=199.00 riders=0 faulty=no tested=85 withdrawn=yes")
  })
}

test "pulls that race each other and the boarding never garage a rider" with scenarios {
  with_server(() => {
    expect send("a", "capacity 48\nriders valley 8\nadvance 15\n") == "ok\n".repeat(3)
    lines = ["pull 1\n", "pull 1\n", "advance 1\n"]
    replies = simulate(only: [], () => tasks.map_index(3, i => send("client-{i}", lines[i])))

    expect replies[2] == "ok\n"
    if number(send("a", "status\n"), "boarded") == 0 {
      expect replies[..2].sorted() == ["error not_departing\n", "ok\n"]
      expect_cabin(1, "place=valley_garage at=0.00 riders=0")
    } else {
      expect replies[..2] == ["error occupied\n", "error occupied\n"]
      expect_cabin(1, "place=valley_departure at=13.16 riders=8")
    }
  })
}

test "the lift runs in real time with no client, and advance skips ahead" with scenarios {
  with_real_time_server(() => {
    wait(100.5s)
    expect_lift("a", "time=100")
    expect send("a", "advance 50\n") == "ok\n"
    expect_lift("a", "time=150")
  })
}

test "a manual clock stands still" with scenarios {
  with_server(() => {
    wait(100s)
    expect_lift("a", "time=0")
  })
}

test "a shutdown doesn't wait for an idle client" with scenarios {
  with_real_time_server(() => {
    expect send("a", "poll\n").ends_with("end\n")
    since = checkpoint()
    send_sigterm()
    expect since.exit_codes() == [0]
    elapsed_ms = checkpoint().at - since.at
    expect elapsed_ms < 1000
  })
}
