// Reads a line of the protocol as a command.
import ./cabin { CabinIndex, Grip, Station, WearLimit, fleet_size }
import ./lift { Crowd }
import ./pacing { Capacity }
import ./wind { Wind }

// An hour at most, so that one command doesn't keep other clients waiting.
type Seconds = Int where 0 <= it <= 3600

pub type Command =
  | poll
  | status
  | capacity(Capacity)
  | advance(Seconds)
  | riders(Station, Crowd)
  | wind(Wind)
  | grip(CabinIndex, Grip)
  | repair(CabinIndex)
  | withdraw(CabinIndex)
  | pull(CabinIndex)
  | restore(CabinIndex)
  | wear_limit(WearLimit)
  | stop
  | start

pub type ParseError = bad_command | out_of_range

// A blank line is neither a command nor a mistake.
pub fn is_blank(line: [u8]) -> Bool { line.all(byte => byte is ' ' | '\t') }

pub fn parse(line: [u8]) -> Command {
  text = line.utf8() else fail ParseError.bad_command
  match text.words().list() {
    ["poll"] => :poll
    ["status"] => :status
    ["capacity", riders] => :capacity(Capacity.of(number(riders)) else fail ParseError.out_of_range)
    ["advance", seconds] => :advance(Seconds.of(number(seconds)) else fail ParseError.out_of_range)
    ["riders", name, count] => {
      station = Station.from_name(name) else fail ParseError.bad_command
      :riders(station, Crowd.of(number(count)) else fail ParseError.out_of_range)
    }
    ["wind", speed] => :wind(Wind.of(number(speed)) else fail ParseError.out_of_range)
    ["grip", id, force] => {
      :grip(cabin_index(id), Grip.of(number(force)) else fail ParseError.out_of_range)
    }
    ["repair", id] => :repair(cabin_index(id))
    ["withdraw", id] => :withdraw(cabin_index(id))
    ["pull", id] => :pull(cabin_index(id))
    ["restore", id] => :restore(cabin_index(id))
    ["wear_limit", force] =>
      :wear_limit(WearLimit.of(number(force)) else fail ParseError.out_of_range)
    ["stop"] => :stop
    ["start"] => :start
    else => fail ParseError.bad_command
  }
}

// Clients number the cabins from 1.
fn cabin_index(word: Str) -> CabinIndex {
  id = number(word)
  if not (1 <= id <= fleet_size) { fail ParseError.out_of_range }
  id - 1
}

fn number(word: Str) -> Int {
  digits = word.trim_prefix("-")
  if digits.is_empty() or not digits.bytes.all(b => b.is_digit()) { fail ParseError.bad_command }
  word.to_int() else fail ParseError.out_of_range
}

expect parse("poll") == :poll
expect parse("poll now") fails :bad_command
expect parse("") fails :bad_command
expect parse([0xff]) fails :bad_command
expect parse(" capacity  2880 ") == :capacity(2880)
expect parse("capacity 2881") fails :out_of_range
expect parse("capacity -1") fails :out_of_range
expect parse("capacity 99999999999999999999") fails :out_of_range
expect parse("capacity 1.5") fails :bad_command
expect parse("capacity -") fails :bad_command
expect parse("advance 3600") == :advance(3600)
expect parse("advance 3601") fails :out_of_range
expect parse("riders mountain 9") == :riders(:mountain, 9)
expect parse("riders valley 1000001") fails :out_of_range
expect parse("riders moon 9") fails :bad_command
expect parse("wind 300") == :wind(300)
expect parse("wind 301") fails :out_of_range
expect parse("grip 1 0") == :grip(0, 0)
expect parse("grip 1 101") fails :out_of_range
expect parse("repair 64") == :repair(63)
expect parse("repair 0") fails :out_of_range
expect parse("repair 65") fails :out_of_range
expect parse("withdraw 1") == :withdraw(0)
expect parse("pull 64") == :pull(63)
expect parse("restore 64") == :restore(63)
expect parse("restore") fails :bad_command
expect parse("wear_limit 80") == :wear_limit(80)
expect parse("wear_limit 100") == :wear_limit(100)
expect parse("wear_limit") fails :bad_command
