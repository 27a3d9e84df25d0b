// Reads a line of the protocol as a command.

pub type Command = poll
pub type ParseError = bad_command

pub fn parse(line: [u8]) -> Command {
  text = line.utf8() else fail ParseError.bad_command
  match text.words().list() {
    ["poll"] => :poll
    else => fail ParseError.bad_command
  }
}

expect parse("poll") == :poll
expect parse("poll now") fails :bad_command
expect parse("") fails :bad_command
expect parse([0xff]) fails :bad_command
