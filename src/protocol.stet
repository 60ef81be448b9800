// The lines that a reader sends, and what it's sent back. README.md describes them.
import ./book { Book }
import ./delivery { Message }
import ./library { Library }
import ./piece { Kind, Piece }

pub const max_line_size = 4096

pub type Command =
  | books
  | open(name: Text)
  | read(first: Int, last: Int?)
  | answer(piece: Piece, checksum: u32?)

// A refused command changes nothing, and the connection stays open.
pub table Refusal | word: Str {
  no_such_book    | "no-such-book"
  already_open    | "already-open"
  not_open        | "not-open"
  no_such_page    | "no-such-page"
  not_in_flight   | "not-in-flight"
}

pub fn parse_command(line: [u8]) -> Command? {
  match (try line.utf8()).words().list() {
    ["books"] => :books
    ["open", name] => :open(name)
    ["read", first] => :read(try parse_number(first), none)
    ["read", first, last] => :read(try parse_number(first), try parse_number(last))
    ["ack", kind, number, sum] => :answer(try parse_piece(kind, number), try parse_checksum(sum))
    ["retry", kind, number] => :answer(try parse_piece(kind, number), none)
    else => none
  }
}

fn parse_number(word: Str) -> Size? { Size.of(try word.parse_digits(10)) }

fn parse_checksum(word: Str) -> u32? { u32.of(try word.parse_digits(16)) }

fn parse_piece(kind: Str, number: Str) -> Piece? {
  Piece { kind: try Kind.from_name(kind), number: try parse_number(number) }
}

pub fn catalog(shelf: Library) -> Text {
  var text = "books {shelf.books.size}\n"
  for name, each in shelf.books { text.add("book {name} {each.pages.size} {each.font_name}\n") }
  text
}

pub fn opened(the_book: Book) -> Text {
  text = "text {the_book.revision} {the_book.text_piece_count}"
  shapes = "shape {the_book.font.edition} {the_book.font.shapes.all.size}"
  "opened {the_book.pages.size} {text} {shapes}\n"
}

pub fn Refusal.line(self) -> Text { "error {@word}\n" }

pub fn encode(message: Message) -> Text {
  match message {
    :parcel(parcel) => {
      checksum = Int(parcel.checksum).hex(8)
      "{parcel.piece} {parcel.payload.size} {checksum}\n{parcel.payload}\n"
    }
    :ready(page_number, first_piece, piece_count) => {
      "ready {page_number} {first_piece} {piece_count}\n"
    }
  }
}
