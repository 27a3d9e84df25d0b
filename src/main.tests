// These tests run the real main on a simulated network and clock.
import server/scenarios { checkpoint, send_sigterm, wait, write_bytes }

fn with_server(scenario: fn()) {
  scenarios.run(main, settings: ["--listen", "127.0.0.1:8090", "--manual-clock"], scenario)
}

fn with_real_time_server(scenario: fn()) {
  scenarios.run(main, settings: ["--listen", "127.0.0.1:8090"], scenario)
}

// Sends text on the named connection, which stays open, and returns what arrives within a second.
fn send(connection: Str, text: Str) -> Text {
  write_bytes(connection, text, 1s).bytes().utf8_lossy()
}

fn cabin_line(id: Int) -> Text { send("poller", "poll\n").lines()[id] }

test "a new lift has every cabin in the valley garage" with scenarios {
  with_server(() => {
    cabins = List.filled_by(64, i => "cabin id={i + 1} place=valley_garage at=0.00\n")
    status = "lift time=0 requested=0 capacity=0 cabins=0 wanted=0\n"
    expect send("a", "poll\n") == "{status}{cabins.join("")}end\n"
    expect send("a", "status\n") == status
  })
}

test "a poll follows a cabin around the loop and back into the garage" with scenarios {
  with_server(() => {
    expect send("a", "capacity 48\nadvance 15\n") == "ok\nok\n"
    expect cabin_line(1).contains("place=valley_departure at=12.33")
    expect send("a", "advance 100\n") == "ok\n"
    expect cabin_line(1).contains("place=uphill at=424.00")
    expect send("a", "advance 165\n") == "ok\n"
    expect cabin_line(1).contains("place=mountain_arrival at=4.90")
    expect send("a", "advance 60\ncapacity 0\n") == "ok\nok\n"
    expect cabin_line(1).contains("place=downhill at=99.00")
    expect send("a", "advance 241\n") == "ok\n"
    expect cabin_line(1).contains("place=valley_garage at=0.00")
  })
}

test "a number that's out of range changes nothing, and the connection stays open" with scenarios {
  with_server(() => {
    expect send("a", "capacity 100\ncapacity 2881\n") == "ok\nerror out_of_range\n"
    expect send("a", "status\n").contains(" requested=100 ")
  })
}

test "a line that isn't a command closes the connection" with scenarios {
  with_server(() => {
    reply = write_bytes("a", "fly\npoll\n", 1s)
    expect reply.bytes() == "error bad_command\n"
    expect reply.is_closed()

    expect send("b", "{"x".repeat(257)}\n") == "error line_too_long\n"
  })
}

test "the lift runs in real time with no client, and advance skips ahead" with scenarios {
  with_real_time_server(() => {
    wait(100.5s)
    expect send("a", "status\n").starts_with("lift time=100 ")
    expect send("a", "advance 50\nstatus\n").starts_with("ok\nlift time=150 ")
  })
}

test "a manual clock stands still" with scenarios {
  with_server(() => {
    wait(100s)
    expect send("a", "status\n").starts_with("lift time=0 ")
  })
}

test "a shutdown doesn't wait for an idle client" with scenarios {
  with_real_time_server(() => {
    expect send("a", "poll\n").ends_with("end\n")
    since = checkpoint()
    send_sigterm()
    expect since.exit_codes() == [0]
    elapsed_ms = checkpoint().at - since.at
    expect elapsed_ms < 1000
  })
}
