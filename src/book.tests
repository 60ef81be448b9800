import ./tiny_font

fn book_of(pages: Str, piece_size: PieceSize = 2) -> Book {
  new(manuscript.parse("font: tiny\n{pages}"), Frozen.of(tiny_font.new()), piece_size)
}

test "pieces of text are numbered through the whole book" {
  book = book_of("باب\n---\n---\nتاب باب")
  expect book.pages.map(page => page.first_piece) == [0, 2, 2] and book.text_piece_count == 6
}

test "the revision changes if the text does, or is cut another way" {
  revision = book_of("باب").revision
  expect book_of("باب").revision == revision
  expect book_of("تاب").revision != revision
  expect book_of("باب", 3).revision != revision
}

test "a character that the font lacks is reported with its line" {
  expect book_of("باب\n---\nباب\nتاب!") fails e
    and "{e}" == "line 5: the font has no isolated shape for U+0021"
}
