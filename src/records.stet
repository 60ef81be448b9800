// Reads the publisher's files, and says what's wrong with them.

// `line` counts from 1.
pub data Invalid { line: Int, problem: LogLine }

Invalid is Shown {
  fn text(self) -> LogLine { "line {@line}: {@problem}" }
}
