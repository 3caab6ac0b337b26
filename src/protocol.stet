// Parses the lines that remote callers send. README.md lists the commands.
import ./booking { Window }
import ./requests { BookingId, Days, DelayMinutes, Minutes, Request, steps_in }
import ./tank { steps_per_day, steps_per_hour, steps_per_minute }

pub const max_line_size = 1_024

pub type Command =
  | status
  | layers
  | energy
  | watch
  | bookings
  | booking(BookingId)
  | stagger
  | change(Change)

// A command that has to be saved before it's answered.
pub type Change = request(Request) | book(Window) | cancel(BookingId)

// The caller gets "ERR" and the case's name.
pub type BadLine =
  | unknown    // There's no such command.
  | arguments  // An argument is missing, extra, malformed or out of range.

pub fn parse(line: [u8]) -> Command {
  text = line.utf8() else fail BadLine.unknown
  match text.words().list() {
    ["STATUS"] => :status
    ["LAYERS"] => :layers
    ["ENERGY"] => :energy
    ["WATCH"] => :watch
    ["PAUSE", minutes] => :change(:request(:start(:pause, steps_in(parse_minutes(minutes)))))
    ["PREHEAT", minutes] => :change(:request(:start(:preheat, steps_in(parse_minutes(minutes)))))
    ["RESUME"] => :change(:request(:resume))
    ["VACATION", days] => :change(:request(:vacation(parse_days(days))))
    ["HOME"] => :change(:request(:home))
    ["BOOK", day, time, minutes] =>
      :change(:book(Window { start: parse_start(day, time), minutes: parse_minutes(minutes) }))
    ["CANCEL", id] => :change(:cancel(parse_number(id)))
    ["BOOKINGS"] => :bookings
    ["BOOKING", id] => :booking(parse_number(id))
    ["STAGGER"] => :stagger
    ["STAGGER", minutes] => :change(:request(:stagger(parse_delay(minutes))))
    [
      "STATUS" | "LAYERS" | "ENERGY" | "WATCH" | "PAUSE" | "PREHEAT" | "RESUME" | "VACATION"
        | "HOME" | "BOOK" | "CANCEL" | "BOOKINGS" | "BOOKING" | "STAGGER",
      ..,
    ] => fail BadLine.arguments
    else => fail BadLine.unknown
  }
}

pub fn parse_number(word: Str) -> Int { word.parse_digits(10) else fail BadLine.arguments }

fn parse_minutes(word: Str) -> Minutes {
  Minutes.of(parse_number(word)) else fail BadLine.arguments
}

fn parse_days(word: Str) -> Days { Days.of(parse_number(word)) else fail BadLine.arguments }

fn parse_delay(word: Str) -> DelayMinutes {
  DelayMinutes.of(parse_number(word)) else fail BadLine.arguments
}

// Reads a day and HH:MM, as steps since midnight on day 1.
fn parse_start(day: Str, time: Str) -> Size {
  [hour, minute] = time.split(':').list() else fail BadLine.arguments
  since_midnight = parse_two_digits(hour, below: 24) * steps_per_hour
    + parse_two_digits(minute, below: 60) * steps_per_minute
  Size.of((i128(parse_number(day)) - 1) * steps_per_day + since_midnight)
    else fail BadLine.arguments
}

fn parse_two_digits(word: Str, below: Int) -> Int {
  number = parse_number(word)
  if word.size != 2 or number >= below { fail BadLine.arguments }
  number
}
