// Reads the publisher's files, and says what's wrong with them.

// `line` counts from 1.
pub data Invalid { line: Int, problem: LogLine }

Invalid is Shown {
  fn text(self) -> LogLine { "line {@line}: {@problem}" }
}

// One line of a table, split at its semicolons.
pub data Record { line: Int, fields: List<Str> }

// Leaves out blank lines and comments, which begin with `#`.
pub fn parse(file: Str) -> List<Record> {
  var records = List<Record>()
  for at, line in file.lines() {
    if line.is_blank() or line.trim().starts_with("#") { continue }
    records.push(Record { line: at + 1, fields: line.split(';').map(field => field.trim()) })
  }

  records
}

pub fn Record.invalid(self, take problem: LogLine) -> Invalid { Invalid { line: @line, problem } }

// Reads a code point in hex, such as 0628.
pub fn Record.char(self, field: Str) -> Char fails Invalid {
  char_of_hex(field) else fail @invalid("the field {field} isn't a code point in hex")
}

fn char_of_hex(hex: Str) -> Char? { Char.of(try u32.of(try hex.parse_digits(16))) }

// Names a character in a message, as in U+0628.
pub fn name_of(char: Char) -> LogLine { "U+{Int(char).hex(4).upper_ascii()}" }
