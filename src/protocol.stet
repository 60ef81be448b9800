// The lines that a reader sends, and what it's sent back. README.md describes them.
import codec
import ./book { Book }
import ./costing { Cost }
import ./delivery { Message }
import ./library { Library }
import ./piece { Fingerprint, Kind, Piece, Span, fingerprint_of }

pub const max_line_size = 4096

pub type Command =
  | books
  | open(name: Text)
  | have(kind: Kind, version: Text, spans: List<Span>)
  | keep(kind: Kind, fingerprints: List<Fingerprint>)
  | forget(kind: Kind, spans: List<Span>)
  | read(first: Int, last: Int?)
  | cost(first: Int, last: Int?)
  | answer(piece: Piece, checksum: u32?)

// A refused command changes nothing, and the connection stays open.
pub table Refusal | word: Str {
  no_such_book    | "no-such-book"
  already_open    | "already-open"
  not_open        | "not-open"
  no_such_page    | "no-such-page"
  no_such_piece   | "no-such-piece"
  stale           | "stale"
  not_in_flight   | "not-in-flight"
}

pub fn parse_command(line: [u8]) -> Command? {
  words = (try line.utf8()).words().list()
  match words {
    ["books"] => :books
    ["open", name] => :open(name)
    ["have", kind, version, ..] =>
      :have(try Kind.from_name(kind), version, try parse_spans(words[3..]))
    ["keep", kind, _, ..] => :keep(try Kind.from_name(kind), try parse_fingerprints(words[2..]))
    ["forget", kind, _, ..] => :forget(try Kind.from_name(kind), try parse_spans(words[2..]))
    ["read", first] => :read(try parse_number(first), none)
    ["read", first, last] => :read(try parse_number(first), try parse_number(last))
    ["cost", first] => :cost(try parse_number(first), none)
    ["cost", first, last] => :cost(try parse_number(first), try parse_number(last))
    ["ack", kind, number, sum] => :answer(try parse_piece(kind, number), try parse_checksum(sum))
    ["retry", kind, number] => :answer(try parse_piece(kind, number), none)
    else => none
  }
}

fn parse_number(word: Str) -> Size? { Size.of(try word.parse_digits(10)) }

fn parse_checksum(word: Str) -> u32? { u32.of(try word.parse_digits(16)) }

fn parse_piece(kind: Str, number: Str) -> Piece? {
  Piece { kind: try Kind.from_name(kind), number: try parse_number(number) }
}

// Each word is a number such as `7`, or a span such as `7-12`.
fn parse_spans(words: [Str]) -> List<Span>? {
  var spans = List<Span>()
  for word in words {
    (from, to) = word.cut('-')
    (first, last) = (try parse_number(from), try parse_number(to else from))
    if first > last { return none }
    spans.push(Span { first, last })
  }

  spans
}

fn parse_fingerprints(words: [Str]) -> List<Fingerprint>? {
  var fingerprints = List<Fingerprint>()
  for word in words {
    if word.size != 16 or word != word.lower_ascii() { return none }
    fingerprints.push(try (try codec.from_hex(word)).be64(0))
  }

  fingerprints
}

pub fn catalog(shelf: Library) -> Text {
  var text = "books {shelf.books.size}\n"
  for name, each in shelf.books {
    text.add("book {name} {each.page_count()} {each.font_name}\n")
  }

  text
}

pub fn opened(the_book: Book) -> Text {
  text = "text {the_book.revision} {the_book.text_piece_count}"
  shapes = "shape {the_book.font.edition} {the_book.font.shapes.all.size}"
  "opened {the_book.page_count()} {text} {shapes}\n"
}

pub fn kept(found: [Bool]) -> Text { "kept {found.map(is_found => "{Int(is_found)}").join("")}\n" }

pub fn cost_line(text: Cost, shapes: Cost) -> Text {
  "cost text {text.count} {text.bytes} shape {shapes.count} {shapes.bytes}\n"
}

pub fn Refusal.line(self) -> Text { "error {@word}\n" }

pub fn encode(message: Message) -> Text {
  match message {
    :parcel(parcel) => {
      checksum = Int(parcel.checksum).hex(8)
      "{parcel.piece} {parcel.payload.size} {checksum}\n{parcel.payload}\n"
    }
    :same(parcel) => "same {parcel.piece} {fingerprint_of(parcel.payload).hex(16)}\n"
    :ready(page_number, first_piece, piece_count) => {
      "ready {page_number} {first_piece} {piece_count}\n"
    }
  }
}
