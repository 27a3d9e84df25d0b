// Describes whatever a client might type, and what README.md says should come of it. None of this
// calls the code that reads lines.
import ./lift { Lift }
import ./report

// A number of spaces or tabs, which takes a line up to its limit of 256 bytes.
type Padding = Int where 0 <= it <= 252

// Changing the order of `stop`, `start` and `advance` changes where the cabins end up.
pub type Line =
  | stop(Padding)
  | start
  | advance
  | poll
  | refused
  | blank(spaces: Padding, has_tabs: Bool)

// A line that closes the connection, since it's either no command or too long.
pub table ClosingLine | text: Text          | error: Str {
  unknown             | "fly"               | "bad_command"
  control             | " \r "              | "bad_command"
  long                | "stop".pad_end(257) | "line_too_long"
  long_blank          | " ".repeat(257)     | "line_too_long"
}

fn Line.text(self) -> Text {
  match self {
    :stop(spaces) => "stop" + " ".repeat(spaces)
    :start => "start"
    :advance => "advance 1"
    :poll => "poll"
    :refused => "wind 301"
    :blank(spaces, has_tabs) => " ".repeat(spaces) + if has_tabs { "\t \t\t" } else { "" }
  }
}

// All that a client sends to a new lift. The lines behind a closing one mustn't be run.
pub data Session { lines: List<Line>, closing_line: (ClosingLine, List<Line>)?, has_crlf: Bool }

pub fn Session.input(self) -> Text {
  var texts: List<Text> = ["capacity 48"]
  texts.append(@lines.map(line => line.text()))
  if @closing_line is some((closing, behind)) {
    texts.push(closing.text)
    texts.append(behind.map(line => line.text()))
  }

  texts.map(text => text + if @has_crlf { "\r\n" } else { "\n" }).join("")
}

// Leaves out lines until the input fits in `size` bytes.
pub fn Session.cut_to(take self, size: Int) -> Session {
  while @input().size > size {
    if edit @closing_line is some((_, behind)) and behind.size > 1 {
      _ = behind.pop()
    } else {
      _ = @lines.pop() else panic("a closing line and one more don't fit")
    }
  }

  self
}

pub data Outcome { replies: Text, last_poll: Text }

pub fn Session.outcome(self) -> Outcome {
  var lift = Lift.new(), replies = "ok\n"
  lift.request_capacity(48)
  for line in @lines {
    match line {
      :stop(_) => lift.stop()
      :start => lift.start()
      :advance => lift.advance(1)
      :poll | :refused | :blank(_, _) => {}
    }

    match line {
      :stop(_) | :start | :advance => replies.add("ok\n")
      :poll => replies.add("{report.poll(lift)}\n")
      :refused => replies.add("error out_of_range\n")
      :blank(_, _) => {}
    }
  }

  if @closing_line is some((closing, _)) { replies.add("error {closing.error}\n") }
  Outcome { replies, last_poll: "{report.poll(lift)}\n" }
}
