// Parses a reader's line into a request. README.md lists the commands.
import time

// The client is sent "ERR" and the case's name.
pub type Rejection =
  | unknown  // There's no such command.
  | syntax   // An argument is missing, left over or malformed.

// A date of none means today.
pub type Request = day(time.Date?) | runs(time.Date?) | groups

pub fn parse(line: [u8]) -> Request fails Rejection {
  text = line.utf8() else fail :unknown
  (command, rest) = text.trim().cut(' ')
  arguments = (rest else "").trim()
  match command {
    "DAY" => :day(parse_date(arguments))
    "RUNS" => :runs(parse_date(arguments))
    "GROUPS" => if arguments.is_empty() { :groups } else { fail :syntax }
    else => fail :unknown
  }
}

fn parse_date(text: Str) -> time.Date? fails Rejection {
  if text.is_empty() { return none }
  date = time.Date.parse(text) else fail :syntax
  date
}
