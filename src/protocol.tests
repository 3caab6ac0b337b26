expect parse("PAUSE 1") == :request(:start(:pause, steps_in(1)))
expect parse(" PAUSE  1440 ") == :request(:start(:pause, steps_in(1_440)))
expect parse("PREHEAT 90") == :request(:start(:preheat, steps_in(90)))
expect parse("RESUME") == :request(:resume)
expect parse("VACATION 365") == :request(:vacation(365))
expect parse("VACATION 366") fails :arguments
expect parse("HOME") == :request(:home)

test "a length of time has to be a whole number in range" {
  minutes = each("", "0", "1441", "-5", "+5", "1.5", "5 5", "soon", "99999999999999999999")
  expect parse("{each("PAUSE", "PREHEAT", "VACATION")} {minutes}") fails :arguments
}

test "any bytes are parsed or rejected" (line: List<u8>) {
  _ = parse(line) catch _ { return }
}
