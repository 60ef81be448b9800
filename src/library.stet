// Loads the publisher's folder. That happens once, at the start, and nothing changes it afterward.
import io
import ./book { Book }
import ./cutting { PieceSize }
import ./font { Font }
import ./joining
import ./manuscript
import ./records { Invalid }

pub data Library { books: Map<Text, Frozen<Book>> }

pub data BadFile { path: Text, problem: LogLine }

BadFile is Shown {
  fn text(self) -> LogLine { "{@path}: {@problem}" }
}

// A font is loaded once, however many books name it.
pub fn load<E>(folder: Path, piece_size: PieceSize, after_each_book: fn() fails E) -> Library {
  var books = Map<Text, Frozen<Book>>(), fonts = Map<Text, Frozen<Font>>()
  for file_name in io.list_names("{folder}/books") {
    if file_name.starts_with(".") { continue }
    name = file_name.strip_suffix(".txt") else continue
    path: Path = "{folder}/books/{file_name}"
    source = parse_file(path, text => manuscript.parse(text))
    if not is_name(name) or not is_name(source.font_name) {
      problem: LogLine = "the names of a book and its font may only have A-Z a-z 0-9 _ -"
      fail BadFile { path: path.display(), problem }
    }

    if not fonts.has(source.font_name) {
      fonts[source.font_name] = Frozen.of(load_font("{folder}/fonts/{source.font_name}"))
    }

    typeface = fonts[source.font_name]
    loaded = book.new(source, typeface, piece_size) catch invalid { fail bad_file(path, invalid) }
    books[name] = Frozen.of(loaded)
    after_each_book()
  }

  Library { books }
}

fn load_font(folder: Path) -> Font {
  joining_table = parse_file("{folder}/joining.txt", text => joining.parse(text))
  parse_file("{folder}/shapes.txt", text => font.parse(joining_table, text))
}

fn parse_file<T: Owned>(path: Path, parse: fn(Str) -> T fails Invalid) -> T {
  parse(io.read_text(path)) catch Invalid(invalid) { fail bad_file(path, invalid) }
}

fn bad_file(path: Path, invalid: Invalid) -> BadFile {
  BadFile { path: path.display(), problem: "{invalid}" }
}

// A name has to be one word of the protocol.
fn is_name(name: Str) -> Bool {
  not name.is_empty()
    and name.bytes.all(byte => byte.is_letter() or byte.is_digit() or byte is '_' | '-')
}
