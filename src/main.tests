// These tests run the real main on a simulated network and clock.
import server/scenarios { checkpoint, send_sigterm, write_bytes }

fn with_server(scenario: fn()) {
  scenarios.run(main, settings: ["--listen", "127.0.0.1:8090"], scenario)
}

// Sends text on the named connection, which stays open, and returns what arrives within a second.
fn send(connection: Str, text: Str) -> Text {
  write_bytes(connection, text, 1s).bytes().utf8_lossy()
}

test "a new lift has every cabin in the valley garage" with scenarios {
  with_server(() => {
    cabins = List.filled_by(64, i => "cabin id={i + 1} place=valley_garage\n")
    expect send("a", "poll\n") == "{cabins.join("")}end\n"
  })
}

test "a line that isn't a command closes the connection" with scenarios {
  with_server(() => {
    reply = write_bytes("a", "fly\npoll\n", 1s)
    expect reply.bytes() == "error bad_command\n"
    expect reply.is_closed()

    expect send("b", "{"x".repeat(257)}\n") == "error line_too_long\n"
  })
}

test "a shutdown doesn't wait for an idle client" with scenarios {
  with_server(() => {
    expect send("a", "poll\n").ends_with("end\n")
    since = checkpoint()
    send_sigterm()
    expect since.exit_codes() == [0]
    elapsed_ms = checkpoint().at - since.at
    expect elapsed_ms < 1000
  })
}
