// Loads the publisher's folder. That happens once, at the start, and nothing changes it afterward.
import io
import ./manuscript { Manuscript }
import ./records { Invalid }

pub data Library { books: Map<Text, Manuscript> }

pub data BadFile { path: Text, problem: LogLine }

BadFile is Shown {
  fn text(self) -> LogLine { "{@path}: {@problem}" }
}

pub fn load(folder: Path) -> Library {
  var books = Map<Text, Manuscript>()
  for file_name in io.list_names("{folder}/books") {
    if file_name.starts_with(".") { continue }
    name = file_name.strip_suffix(".txt") else continue
    path: Path = "{folder}/books/{file_name}"
    if not is_name(name) {
      fail BadFile { path: path.display(), problem: "a name may only have A-Z a-z 0-9 . _ -" }
    }

    books[name] = parse_file(path, text => manuscript.parse(text))
  }

  Library { books }
}

fn parse_file<T: Owned>(path: Path, parse: fn(Str) -> T fails Invalid) -> T {
  parse(io.read_text(path)) catch Invalid(invalid) {
    fail BadFile { path: path.display(), problem: "{invalid}" }
  }
}

// A name has to be one word of the protocol.
fn is_name(name: Str) -> Bool {
  name.bytes.all(byte => byte.is_letter() or byte.is_digit() or byte is '.' | '_' | '-')
}
