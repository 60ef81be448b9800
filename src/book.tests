import ./tiny_font

fn book_of(pages: Str, piece_size: PieceSize = 2) -> Book {
  new(manuscript.parse("font: tiny\n{pages}"), Frozen.of(tiny_font.new()), piece_size)
}

test "pieces of text are numbered through the whole book" {
  book = book_of("باب\n---\n---\nتاب باب")
  expect book.pages.map(page => page.first_piece) == [0, 2, 2] and book.text_piece_count == 6
}

test "the revision changes if the text does, or is cut another way" {
  revision = book_of("باب").revision
  expect book_of("باب").revision == revision
  expect book_of("تاب").revision != revision
  expect book_of("باب", 3).revision != revision
}

test "a character that the font lacks is reported with its line" {
  expect book_of("باب\n---\nباب\nتاب!") fails e
    and "{e}" == "line 5: the font has no isolated shape for U+0021"
}

test "a page needs its text, its shapes and their components, and nothing else" {
  second = book_of("باب\n---\nتلا").page(2)
  expect second.needs.map(piece => "{piece}")
    == ["text 2", "text 3", "text 4", "shape 0", "shape 1", "shape 3", "shape 11", "shape 20"]
  expect book_of("").page(1).needs.is_empty()
}

test "a book uses the shapes of all of its pages, and their components" {
  expect book_of("ت\n---\nلا").used_shapes == [0, 1, 2, 9, 19]
}

// These checksums come from Python's zlib.crc32.
test "a piece is checked together with its name" {
  second = book_of("باب\n---\nتلا").page(2)
  expect second.parcel(1).payload == "20 +\nلا" and second.parcel(1).checksum == 0x5aeac11c
  expect second.parcel(6).payload == "3 1\no11" and second.parcel(6).checksum == 0x9c8122af
}

test "a book with too many pieces is refused" {
  full_page = " ".repeat(65_535) + "\n---\n"
  expect book_of(full_page.repeat(16) + "ب", 1) fails Invalid { line: 34, .. }
}
