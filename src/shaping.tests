import ./tiny_font

fn drawings(text: Str, more_rows: Str = "") -> List<Drawing> {
  shape_page(tiny_font.new(more_rows), text.char_list()).map(glyph => glyph.drawing)
}

test "each letter gets the shape for its form" {
  expect drawings("باب تب\n")
    == [:alone(7), :alone(14), :alone(5), :alone(23), :alone(11), :alone(6), :invisible]
}

test "lam and alef merge, in the form that the letter before them calls for" {
  expect drawings("لا") == [:first_of_pair(19), :second_of_pair]
  expect drawings("بلاب") == [:alone(7), :first_of_pair(20), :second_of_pair, :alone(5)]
  expect drawings("ال") == [:alone(13), :alone(15)]
}

test "a pair merges across its vowel marks, and keeps them" {
  expect drawings("ل\u{651}\u{64e}ا")
    == [:first_of_pair(19), :alone(22), :alone(21), :second_of_pair]
}

test "a joiner or a non-joiner keeps a pair from merging" {
  expect drawings("ل\u{200d}ا") == [:alone(17), :invisible, :alone(14)]
  expect drawings("ل\u{200c}ا") == [:alone(15), :invisible, :alone(13)]
}

test "a letter that could merge either way merges with the one before it" {
  expect drawings("بلا", "shape; beh-lam; ; o24\nmerge; beh.initial; lam.medial; beh-lam")
    == [:first_of_pair(24), :second_of_pair, :alone(14)]
}

test "a character that the font lacks is refused" {
  expect drawings("با x") fails NoShape { at: 3, char: 'x', form: :isolated }
  expect drawings("ب\u{650}") fails NoShape { at: 1, .. }
}
