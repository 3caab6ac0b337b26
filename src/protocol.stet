// Parses the lines that remote callers send. README.md lists the commands.

pub type Command = status | layers | energy

// The caller gets "ERR" and the case's name.
pub type BadLine =
  | unknown    // There's no such command.
  | arguments  // An argument is missing, extra, malformed or out of range.

pub fn parse(line: [u8]) -> Command {
  text = line.utf8() else fail BadLine.unknown
  match text.words().list() {
    ["STATUS"] => :status
    ["LAYERS"] => :layers
    ["ENERGY"] => :energy
    ["STATUS" | "LAYERS" | "ENERGY", ..] => fail BadLine.arguments
    else => fail BadLine.unknown
  }
}
