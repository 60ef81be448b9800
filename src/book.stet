// A book in its font. A page is shaped whenever a reader gets to it, so its glyphs aren't stored.
// What's stored is private. Other modules ask about pages by their numbers, which count from 1.
import bitset { BitSet }
import sha256 { Sha256 }
import ./cutting { PieceSize, TextPiece }
import ./font { Font }
import ./index { Entry, Index }
import ./manuscript { Manuscript, PageText }
import ./page { Page }
import ./piece { Fingerprint, Kind, Parcel, Piece, Span, is_listed }
import ./records { Invalid }
import ./shapes { ShapeId }
import ./shaping

// A connection has flags for each piece, so this limits its memory.
const max_text_pieces = 1 << 20

pub type Book {
  pub readonly font_name: Text,
  pub readonly font: Frozen<Font>,
  piece_size: PieceSize,
  pages: List<StoredPage>,
  pub readonly text_piece_count: Size,
  text_index: Index,
  pub readonly used_shapes: List<ShapeId>,  // those that any page needs

  // This is a hash of the pieces of text, so it also changes if they're cut or shaped another way.
  pub readonly revision: Text,
}
  // Each page's numbers end where the next page's begin. If two pieces shared a number, a reader
  // that held one would seem to hold the other.
  claim every at, stored in @pages {
    pieces_of(@font, stored.text, @piece_size) returns pieces
      and stored.first_piece + pieces.size == pieces_in_first(at + 1, @pages, @text_piece_count)
  }

  claim every stored in @pages { stored.first_piece <= @text_piece_count }

  // What's stored for `keep` and `cost` is what shaping the page gives.
  claim @text_index.entries.size == @text_piece_count
  claim every stored in @pages {
    pieces_of(@font, stored.text, @piece_size) returns pieces and every at, piece in pieces {
      @text_index.describes(stored.first_piece + at, piece.payload())
    }
  }

  claim every stored in @pages {
    pieces_of(@font, stored.text, @piece_size) returns pieces and are_drawn_in(pieces, stored.drawn)
  }

// Pieces of text are numbered from 0, through the whole book.
data StoredPage {
  text: Text,
  first_piece: Size,
  drawn: List<StoredId>,  // its glyphs' shapes, without their components
}

// A shape's number. It's narrow, since a book may have a million pages.
type StoredId = u16

claim StoredId.of(font.max_shapes - 1) is not none

spec fn has_id(ids: [StoredId], id: ShapeId) -> Bool {
  StoredId.of(id) is some(stored) and ids.has(stored)
}

// `ids` has each shape that the pieces draw, and no other.
spec fn are_drawn_in(pieces: [TextPiece], ids: [StoredId]) -> Bool {
  every id: ShapeId { has_id(ids, id) == page.is_drawn(pieces, id) }
}

// How many of the book's pieces of text are in its first `page_count` pages.
spec fn pieces_in_first(page_count: Int, pages: [StoredPage], piece_count: Int) -> Int {
  pages.get(page_count)?.first_piece else piece_count
}

// Shapes every page once, so that a character that the font lacks is found before any reader is.
pub fn new(take source: Manuscript, take typeface: Frozen<Font>, piece_size: PieceSize) -> Book {
  claim if succeeds {
    identical(result.font, old typeface)
      and result.pages.map(each => each.text) == (old source).pages.map(each => each.text)
  }

  Manuscript { font_name, pages: texts } = take source
  var pages = List<StoredPage>(), text_piece_count: Size = 0, hash = Sha256.new()
  var all_drawn = Set<ShapeId>(), text_index = Index.new()
  for each in take texts {
    pieces = pieces_of(typeface, each.text, piece_size) catch e { fail undrawable(each, e) }
    for piece in pieces {
      payload = piece.payload()
      hash.add("{payload.size}\n{payload}")
      text_index.add(payload)
    }

    drawn = drawn_in(pieces)
    for id in drawn { all_drawn.add(id) }
    pages.push(StoredPage { text: each.text, first_piece: text_piece_count, drawn })
    text_piece_count += pieces.size
    if text_piece_count > max_text_pieces {
      problem: LogLine = "a book can't have over {max_text_pieces} pieces of text"
      fail Invalid { line: each.first_line, problem }
    }
  }

  // allow(slow-guard): it passes once over the book's shapes, when the book is loaded.
  used_shapes = typeface.shapes.with_components(all_drawn.keys())
  revision = font.version_of(hash)
  Book {
    font_name,
    font: typeface,
    piece_size,
    pages,
    text_piece_count,
    text_index,
    used_shapes,
    revision,
  }
}

fn pieces_of(typeface: Font, text: Str, piece_size: PieceSize) -> List<TextPiece> {
  cutting.cut(shaping.shape_page(typeface, text.char_list()), piece_size)
}

fn drawn_in(pieces: [TextPiece]) -> List<StoredId> {
  claim are_drawn_in(pieces, result)

  ids = page.drawn_shapes(pieces)
  var drawn = Set<StoredId>()
  for at, id in ids {
    invariant every each: ShapeId {
      (StoredId.of(each) is some(stored) and drawn.has(stored)) == ids[..at].has(each)
    }

    drawn.add(StoredId(id))
  }

  drawn.keys()
}

fn undrawable(source: PageText, missing: shaping.NoShape) -> Invalid {
  Invalid {
    line: source.first_line + source.text.char_list()[..missing.at].count(char => char == '\n'),
    problem: "the font has no {missing.form.name} shape for {records.name_of(missing.char)}",
  }
}

pub spec fn Book.piece_count(self, kind: Kind) -> Int {
  if kind is :text { @text_piece_count } else { @font.shapes.all.size }
}

pub spec fn Book.is_current(self, kind: Kind, version: Str) -> Bool {
  version == if kind is :shape { @font.edition } else { @revision }
}

pub fn Book.index(self, kind: Kind) -> read Index {
  match kind {
    :text => @text_index
    :shape => @font.index
  }
}

pub fn Book.entry(self, piece: Piece) -> Entry {
  require piece.number < @index(piece.kind).entries.size

  @index(piece.kind).entries[piece.number]
}

pub spec fn Book.is_fingerprint_of(
  self,
  piece: Piece,
  kind: Kind,
  fingerprint: Fingerprint,
) -> Bool {
  kind == piece.kind and @index(kind).entries.get(piece.number)?.fingerprint == fingerprint
}

pub spec fn Book.has_fingerprint(self, kind: Kind, fingerprint: Fingerprint) -> Bool {
  any entry in @index(kind).entries { entry.fingerprint == fingerprint }
}

pub spec fn Book.has_fingerprint_in(
  self,
  kind: Kind,
  spans: [Span],
  fingerprint: Fingerprint,
) -> Bool {
  any number, entry in @index(kind).entries {
    is_listed(spans, number) and entry.fingerprint == fingerprint
  }
}

pub fn Book.page_count(self) -> Size { @pages.size }

pub fn Book.has_pages(self, first: Int, last: Int) -> Bool { 1 <= first <= last <= @pages.size }

pub fn Book.char_count_on(self, page_number: Int) -> Int {
  require @has_pages(page_number, page_number)

  @pages[page_number - 1].text.char_count()
}

// The piece of text with this number is on one of those pages.
pub spec fn Book.has_text_on(self, first: Int, last: Int, number: Int) -> Bool {
  pieces_in_first(first - 1, @pages, @text_piece_count) <= number
    and number < pieces_in_first(last, @pages, @text_piece_count)
}

// Returns the number of those pages' first piece of text, and the number after their last.
pub fn Book.text_on(self, first: Int, last: Int) -> (Size, Size) {
  require @has_pages(first, last)
  claim every number: Int {
    (result.0 <= number < result.1) == @has_text_on(first, last, number)
  }

  (@pages[first - 1].first_piece, @pages.get(last)?.first_piece else @text_piece_count)
}

// A glyph on one of those pages has this shape. Being a component doesn't count.
pub spec fn Book.has_shape_on(self, first: Int, last: Int, id: ShapeId) -> Bool {
  any at, stored in @pages { first - 1 <= at < last and has_id(stored.drawn, id) }
}

// It calls `pause` after each page.
pub fn Book.shapes_on<E>(self, first: Int, last: Int, pause: fn() fails E) -> BitSet {
  require @has_pages(first, last)
  claim if succeeds {
    every id: ShapeId { result.has(id) == @has_shape_on(first, last, id) }
  }

  var drawn = BitSet.new()
  for at in first - 1..last {
    add_drawn(edit drawn, @pages[at].drawn)
    pause()
  }

  drawn
}

fn add_drawn(edit drawn: BitSet, ids: [StoredId]) {
  claim every id: ShapeId { drawn.has(id) == ((old drawn).has(id) or has_id(ids, id)) }

  for id in ids { drawn.add(id) }
}

// What's stored for the page and its pieces is true of it once it's shaped.
pub spec fn Book.agrees_with(self, number: Int, shaped: Page) -> Bool {
  opaque

  @pages.get(number - 1) is some(stored)
    and identical(shaped.font, @font)
    and are_drawn_in(shaped.text, stored.drawn)
    and every at, piece in shaped.text {
      @text_index.describes(shaped.first_piece + at, piece.payload())
    }
}

pub fn Book.page(self, number: Int) -> Page {
  require 1 <= number <= @pages.size
  claim never panics
  claim terminates

  // Wherever the pieces are cut, they have the glyphs of the page as it's shaped in one go.
  claim cutting.all_glyphs_of(result.text)
    == shaping.shape_page(@font, @pages[number - 1].text.char_list())
  claim identical(result.font, @font) and result.first_piece == @pages[number - 1].first_piece
  claim result.first_piece + result.text.size == pieces_in_first(number, @pages, @text_piece_count)
  claim every piece in result.needs { piece.number < @piece_count(piece.kind) }

  claim @agrees_with(number, result)

  // No cut separates a letter from its vowel marks, or from the letter that it merges with.
  claim cutting.keeps_marks(result.text)
  claim every piece in result.text { shaping.has_whole_pairs(piece.glyphs) }

  // Nor does one separate a sign from its number.
  claim cutting.keeps_numbers(result.text)

  stored = @pages[number - 1]
  text = pieces_of(@font, stored.text, @piece_size) catch _ {
    panic("every page was shaped when the book was loaded")
  }

  page.new(@font, text, stored.first_piece)
}

pub proof fn index_describes(opened: Book, page_number: Int, shaped: Page, parcel: Parcel) {
  require opened.agrees_with(page_number, shaped) and shaped.is_source_of(parcel)
  claim opened.index(parcel.piece.kind).describes(parcel.piece.number, parcel.payload)
}
