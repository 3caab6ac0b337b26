// Parses the lines that remote callers send. README.md lists the commands.
import ./requests { Days, Minutes, Request, steps_in }

pub const max_line_size = 1_024

pub type Command = status | layers | energy | watch | request(Request)

// The caller gets "ERR" and the case's name.
pub type BadLine =
  | unknown    // There's no such command.
  | arguments  // An argument is missing, extra, malformed or out of range.

pub fn parse(line: [u8]) -> Command {
  text = line.utf8() else fail BadLine.unknown
  match text.words().list() {
    ["STATUS"] => :status
    ["LAYERS"] => :layers
    ["ENERGY"] => :energy
    ["WATCH"] => :watch
    ["PAUSE", minutes] => :request(:start(:pause, steps_in(parse_minutes(minutes))))
    ["PREHEAT", minutes] => :request(:start(:preheat, steps_in(parse_minutes(minutes))))
    ["RESUME"] => :request(:resume)
    ["VACATION", days] => :request(:vacation(parse_days(days)))
    ["HOME"] => :request(:home)
    [
      "STATUS" | "LAYERS" | "ENERGY" | "WATCH" | "PAUSE" | "PREHEAT" | "RESUME" | "VACATION"
        | "HOME",
      ..,
    ] => fail BadLine.arguments
    else => fail BadLine.unknown
  }
}

pub fn parse_number(word: Str) -> Int { word.parse_digits(10) else fail BadLine.arguments }

fn parse_minutes(word: Str) -> Minutes {
  Minutes.of(parse_number(word)) else fail BadLine.arguments
}

fn parse_days(word: Str) -> Days { Days.of(parse_number(word)) else fail BadLine.arguments }
