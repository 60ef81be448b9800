// Chooses the shape that draws each character of a page.
import unicode
import ./font { Font }
import ./joining { Form, JoiningType }
import ./shapes { ShapeId }

pub type Drawing =
  | alone(ShapeId)
  | first_of_pair(ShapeId)  // This shape draws both letters.
  | second_of_pair
  | invisible

pub data Glyph { char: Char, joining_type: JoiningType, drawing: Drawing }

pub fn Glyph.shape(self) -> ShapeId? {
  match @drawing {
    :alone(id) | :first_of_pair(id) => id
    :second_of_pair | :invisible => none
  }
}

spec fn is_in_pair(glyph: Glyph) -> Bool { glyph.drawing is :first_of_pair(_) | :second_of_pair }

// The font can't draw the character at position `at`.
pub data NoShape { at: Size, char: Char, form: Form }

// Returns a glyph for each character. `chars` has to be a whole page, so that every letter is seen
// with its neighbors.
pub fn shape_page(font: Font, chars: [Char]) -> List<Glyph> fails NoShape {
  claim if succeeds { result.size == chars.size }
  claim if succeeds {
    every at, glyph in result { glyph.char == chars[at] }
  }

  // A letter that doesn't merge gets the font's shape for the form that its neighbors give it.
  claim if succeeds {
    every at, glyph in result {
      if not is_in_pair(glyph) {
        glyph.shape() == font.letters.get((chars[at], joining.forms(types_of(font, chars))[at]))
      }
    }
  }

  types = types_of(font, chars)
  forms = joining.forms(types)
  var glyphs = List<Glyph>()
  for at, char in chars {
    invariant glyphs.size == at
    invariant every done, glyph in glyphs {
      glyph.char == chars[done] and glyph.shape() == font.letters.get((chars[done], forms[done]))
    }

    drawing = drawing_of(font, char, forms[at]) else fail NoShape { at, char, form: forms[at] }
    glyphs.push(Glyph { char, joining_type: types[at], drawing })
  }

  merge_pairs(font, edit glyphs)
  glyphs
}

fn types_of(font: Font, chars: [Char]) -> List<JoiningType> {
  chars.map(char => font.joining.type_of(char))
}

fn drawing_of(font: Font, char: Char, form: Form) -> Drawing? {
  if font.letters.get((char, form)) is some(id) { return :alone(id) }
  if char == '\n' or unicode.is_default_ignorable(char) { :invisible } else { none }
}

// Letters merge across vowel marks. Each merges at most once, and the earlier pair wins.
fn merge_pairs(font: Font, edit glyphs: List<Glyph>) {
  claim glyphs.size == (old glyphs).size
  claim every at, glyph in glyphs {
    glyph.char == (old glyphs)[at].char and if not is_in_pair(glyph) { glyph == (old glyphs)[at] }
  }

  var last_letter: Size? = none
  for at in 0..glyphs.size {
    if glyphs[at].joining_type is :transparent { continue }
    if last_letter is some(before)
        and glyphs[before].drawing is :alone(first)
        and glyphs[at].drawing is :alone(second)
        and font.merges.get((first, second)) is some(merged) {
      glyphs[before].drawing = :first_of_pair(merged)
      glyphs[at].drawing = :second_of_pair
    }

    last_letter = at
  }
}
