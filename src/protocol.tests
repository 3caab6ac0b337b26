expect parse("PAUSE 1") == :change(:request(:start(:pause, steps_in(1))))
expect parse(" PAUSE  1440 ") == :change(:request(:start(:pause, steps_in(1_440))))
expect parse("PREHEAT 90") == :change(:request(:start(:preheat, steps_in(90))))
expect parse("RESUME") == :change(:request(:resume))
expect parse("VACATION 365") == :change(:request(:vacation(365)))
expect parse("VACATION 366") fails :arguments
expect parse("HOME") == :change(:request(:home))

expect parse("BOOK 1 00:00 1") == :change(:book(Window { start: 0, minutes: 1 }))
expect parse("BOOK 2 23:59 1440") == :change(:book(Window { start: 17_274, minutes: 1_440 }))
expect parse("CANCEL 7") == :change(:cancel(7))
expect parse("BOOKING 7") == :booking(7)

test "a window needs a day, a time of the form HH:MM and a length" {
  for day in ["", "0", "-1", "today", "9223372036854775807", "99999999999999999999"] {
    expect parse("BOOK {day} 06:00 60") fails :arguments
  }

  for time in [
    "6:00", "06:0", "006:00", "24:00", "06:60", "0600", "06:00:00", "+6:00", ":", "é:00",
  ] {
    expect parse("BOOK 1 {time} 60") fails :arguments
  }

  for minutes in ["0", "1441", "60 60"] { expect parse("BOOK 1 06:00 {minutes}") fails :arguments }
}

test "the other commands for bookings check their arguments too" {
  expect parse(
    each("BOOK", "BOOKINGS 1", "BOOKING", "BOOKING x", "CANCEL", "CANCEL 1 2")
  ) fails :arguments
}

test "a length of time has to be a whole number in range" {
  minutes = each("", "0", "1441", "-5", "+5", "1.5", "5 5", "soon", "99999999999999999999")
  expect parse("{each("PAUSE", "PREHEAT", "VACATION")} {minutes}") fails :arguments
}

expect parse("STAGGER 0") == :change(:request(:stagger(0)))

test "a delay has to be a whole number of minutes, up to 120" {
  minutes = each("121", "-1", "+5", "1.5", "5 5", "soon", "99999999999999999999")
  expect parse("STAGGER {minutes}") fails :arguments
}

test "any bytes are parsed or rejected" (line: List<u8>) {
  _ = parse(line) catch _ { return }
}
