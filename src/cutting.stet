// Cuts a page's text into pieces. The page is shaped first, and each piece carries its own glyphs,
// so a cut can't change a letter's form, even in the middle of a word.
import unicode
import ./joining { is_arabic_combining_mark }
import ./shaping { Glyph, has_whole_pairs, is_pair }

// A number of characters.
pub type PieceSize = Int where it >= 1

pub data TextPiece { glyphs: List<Glyph> }

// What a reader is sent for a piece of text: a line with a word for each character, and then the
// characters.
pub fn TextPiece.payload(self) -> Text {
  claim result.bytes == @glyphs.map(word_for).join(" ").bytes + ['\n'] + characters_of(@glyphs)

  words = @glyphs.map(glyph => match glyph.drawing {
    :alone(id) | :first_of_pair(id) => "{id}"
    :second_of_pair => "+"
    :invisible => "-"
  })

  var text = words.join(" ") + "\n"
  for at, glyph in @glyphs {
    invariant text.bytes == words.join(" ").bytes + ['\n'] + characters_of(@glyphs[..at])

    text.push_char(glyph.char)
  }

  text
}

spec fn word_for(glyph: Glyph) -> Text {
  if glyph.shape() is some(id) { return "{id}" }
  if glyph.drawing is :second_of_pair { "+" } else { "-" }
}

spec fn characters_of(glyphs: [Glyph]) -> [u8] { glyphs.flat_map(glyph => "{glyph.char}".bytes) }

// A cut may fall anywhere, so long as it takes nothing from a letter or from a sign.
spec fn may_cut_before(glyphs: [Glyph], at: Int) -> Bool {
  0 <= at < glyphs.size
    and not stays_with_its_letter(glyphs[at])
    and not stays_with_its_sign(glyphs, at)
}

const tatweel: Char = '\u{640}'

// A mark stays with its letter even if the joining table gives it the wrong type. So does a tatweel
// or an invisible character, such as a joiner, since the letter's mark may follow it.
fn stays_with_its_letter(glyph: Glyph) -> Bool {
  glyph.drawing is :second_of_pair
    or glyph.joining_type is :transparent
    or glyph.char == tatweel
    or unicode.is_default_ignorable(glyph.char)
    or joining.is_combining_mark(glyph.char)
    or is_mark_encoded_as_letter(glyph.char)
}

// Unicode calls some of Arabic's vowel marks letters, since they take up room on the line.
fn is_mark_encoded_as_letter(char: Char) -> Bool {
  match char {
    '\u{6e5}' | '\u{6e6}' | '\u{8c9}' => true  // the Quran's small waw and yehs

    // The presentation forms of marks.
    '\u{fc5e}'..='\u{fc63}' | '\u{fcf2}'..='\u{fcf4}' => true
    '\u{fe70}'..='\u{fe72}' | '\u{fe74}' | '\u{fe76}'..='\u{fe7f}' => true
    else => false
  }
}

// It's a digit of a sign's number.
spec fn stays_with_its_sign(glyphs: [Glyph], at: Int) -> Bool {
  0 <= at < glyphs.size and is_digit(glyphs[at].char) and awaits_digits(glyphs[..at])
}

// They end with a sign, and as much of its number as has come so far.
spec fn awaits_digits(glyphs: [Glyph]) -> Bool {
  any sign in 0..glyphs.size {
    joining.goes_before_number(glyphs[sign].char)
      and every later in sign + 1..glyphs.size { is_digit(glyphs[later].char) }
  }
}

fn is_digit(char: Char) -> Bool {
  char is '0'..='9' | '\u{660}'..='\u{669}' | '\u{6f0}'..='\u{6f9}'
}

// The places where one page may be cut. Its numbers are found in one pass at the start, since
// looking back for the sign at each cut would take quadratic time in a long run of digits.
type CutPoints { glyphs: [Glyph], is_in_number: List<Bool> } where is_in_number.size == glyphs.size
  claim every at in 0..@glyphs.size { @is_in_number[at] == stays_with_its_sign(@glyphs, at) }

fn CutPoints.new(glyphs: [Glyph]) -> CutPoints {
  claim identical(result.glyphs, glyphs)

  var is_in_number = List.filled(glyphs.size, false), is_awaiting = false
  for at, glyph in glyphs {
    is_in_number[at] = is_awaiting and is_digit(glyph.char)
    is_awaiting = is_in_number[at] or joining.goes_before_number(glyph.char)
  }

  CutPoints { glyphs, is_in_number }
}

fn CutPoints.has(self, at: Size) -> Bool {
  require at < @glyphs.size
  claim result == may_cut_before(@glyphs, at)

  not (@is_in_number[at] or stays_with_its_letter(@glyphs[at]))
}

// A piece has at most `size` characters, unless a letter with its marks, or a sign with its number,
// has more than that.
pub fn cut(glyphs: [Glyph], size: PieceSize) -> List<TextPiece> {
  // Nothing is lost, repeated or changed.
  claim all_glyphs_of(result) == glyphs
  claim every piece in result { not piece.glyphs.is_empty() }
  claim every at in 1..result.size { not stays_with_its_letter(result[at].glyphs[0]) }
  claim keeps_marks(result)
  claim keeps_numbers(result)

  // A pair's two letters, and the marks between them, are in one piece.
  claim every at in 1..result.size { result[at].glyphs[0].drawing is not :second_of_pair }
  claim if has_whole_pairs(glyphs) {
    every piece in result { has_whole_pairs(piece.glyphs) }
  }

  cuts = CutPoints(glyphs)
  var pieces = List<TextPiece>(), start = 0
  while start < glyphs.size {
    invariant if 0 < start < glyphs.size { may_cut_before(glyphs, start) }
    invariant if pieces.last() is some(last) and start < glyphs.size {
      not (is_digit(glyphs[start].char) and awaits_digits(last.glyphs))
    }

    invariant if has_whole_pairs(glyphs) {
      every piece in pieces { has_whole_pairs(piece.glyphs) }
    }

    end = end_of_piece(cuts, start, size)
    proof if has_whole_pairs(glyphs) { no_pair_spans_a_cut(glyphs, start, end) }
    pieces.push(TextPiece { glyphs: copy glyphs[start..end] })
    start = end
  }

  pieces
}

// Returns the last place to cut that's within `size` of `start`, or else the first one after it.
fn end_of_piece(cuts: CutPoints, start: Size, size: PieceSize) -> Size {
  require start < cuts.glyphs.size
  claim start < result <= cuts.glyphs.size
  claim result == cuts.glyphs.size or may_cut_before(cuts.glyphs, result)

  if cuts.glyphs.size - start <= size { return cuts.glyphs.size }
  for end in reverse start + 1..start + size + 1 {
    if cuts.has(end) { return end }
  }

  for end in start + size + 1..cuts.glyphs.size {
    if cuts.has(end) { return end }
  }

  cuts.glyphs.size
}

pub spec fn all_glyphs_of(pieces: [TextPiece]) -> [Glyph] {
  claim every piece in pieces {
    every glyph in piece.glyphs { result.has(glyph) }
  }

  last = pieces.last() else return []
  all_glyphs_of(pieces[..pieces.size - 1]) + last.glyphs
}

// No piece takes a vowel mark, a joiner or a non-joiner from its letter.
pub spec fn keeps_marks(pieces: [TextPiece]) -> Bool {
  every at in 1..pieces.size {
    pieces[at].glyphs.first() is some(glyph)
      and not is_arabic_combining_mark(glyph.char)
      and glyph.char is not '\u{200c}' | '\u{200d}'
      and has_each_marks_letter(pieces[at].glyphs)
  }
}

spec fn has_each_marks_letter(glyphs: [Glyph]) -> Bool {
  every at, glyph in glyphs {
    if is_arabic_combining_mark(glyph.char) {
      any before in 0..at { can_own_marks(glyphs[before].char) }
    }
  }
}

// A mark belongs to the nearest such character before it. A tatweel only stretches its letter.
spec fn can_own_marks(char: Char) -> Bool {
  not is_arabic_combining_mark(char)
    and char != '\u{640}'
    and not unicode.is_default_ignorable(char)
}

// No piece takes a digit from the sign that encloses or spans it.
pub spec fn keeps_numbers(pieces: [TextPiece]) -> Bool {
  every at in 1..pieces.size {
    pieces[at].glyphs.first() is some(glyph)
      and not (is_digit(glyph.char) and awaits_digits(pieces[at - 1].glyphs))
  }
}

// All that follows a pair's first letter, up to its second, stays with what's before it.
proof fn no_pair_spans_a_cut(glyphs: [Glyph], start: Int, end: Int) {
  require has_whole_pairs(glyphs) and 0 <= start < end <= glyphs.size
  require start == 0 or may_cut_before(glyphs, start)
  require end == glyphs.size or may_cut_before(glyphs, end)
  claim has_whole_pairs(glyphs[start..end])
}
