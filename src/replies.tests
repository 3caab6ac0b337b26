// Reads the `name=value` fields of a reply, for the tests of several modules.

pub fn field(reply: Str, name: Str) -> Text {
  values = reply.words().filter_map(word => word.strip_prefix("{name}="))
  values.first() else panic("no {name} in: {reply}")
}

pub fn number(reply: Str, name: Str) -> Int {
  field(reply, name).to_int() else panic("{name} isn't a number in: {reply}")
}

// The reply's `day` and `time`, in seconds since midnight on the first day.
pub fn clock_seconds(reply: Str) -> Int {
  digits = field(reply, "time").replace(":", "").to_int() else panic("bad time in: {reply}")
  (number(reply, "day") - 1) * 86_400 + digits / 100 * 3_600 + digits % 100 * 60
}

// The reply has each of these fields, which are written as it would write them.
pub fn expect_fields(reply: Str, fields: Str) {
  for wanted in fields.words() { expect reply.words().has(wanted) }
}
