// Chooses the shape that draws each character of a page.
part shaping_marks

import unicode
import ./font { Font }
import ./joining { Form, JoiningType, are_joined }
import ./shapes { ShapeId }

pub type Drawing =
  | alone(ShapeId)
  | first_of_pair(ShapeId)  // This shape draws both letters.
  | second_of_pair
  | invisible

pub data Glyph { char: Char, joining_type: JoiningType, drawing: Drawing }

pub fn Glyph.shape(self) -> ShapeId? {
  match @drawing {
    :alone(id) | :first_of_pair(id) => id
    :second_of_pair | :invisible => none
  }
}

// Two letters with only marks between them.
pub spec fn are_neighbors(glyphs: [Glyph], first: Int, second: Int) -> Bool {
  0 <= first < second < glyphs.size
    and glyphs[first].joining_type is not :transparent
    and glyphs[second].joining_type is not :transparent
    and every between in first + 1..second { glyphs[between].joining_type is :transparent }
}

pub spec fn is_pair(glyphs: [Glyph], first: Int, second: Int) -> Bool {
  are_neighbors(glyphs, first, second)
    and glyphs[first].drawing is :first_of_pair(_)
    and glyphs[second].drawing is :second_of_pair
}

// Each half of a merged pair has its other half here.
pub spec fn has_whole_pairs(glyphs: [Glyph]) -> Bool {
  every at, glyph in glyphs {
    match glyph.drawing {
      :first_of_pair(_) => any second in 0..glyphs.size { is_pair(glyphs, at, second) }
      :second_of_pair => any first in 0..glyphs.size { is_pair(glyphs, first, at) }
      :alone(_) | :invisible => true
    }
  }
}

spec fn is_in_pair(glyph: Glyph) -> Bool { glyph.drawing is :first_of_pair(_) | :second_of_pair }

spec fn merged_shape(font: Font, first: ShapeId?, second: ShapeId?) -> ShapeId? {
  font.merges.get((try first, try second))
}

// Neighbors are drawn as one exactly if the font has a shape for the two, which is `merged`, and
// the first hasn't already merged with the letter before it.
spec fn follows_merge(first: Glyph, second: Glyph, merged: ShapeId?) -> Bool {
  if merged is some(id) and first.drawing is not :second_of_pair {
    first.drawing == :first_of_pair(id) and second.drawing is :second_of_pair
  } else {
    first.drawing is not :first_of_pair(_) and second.drawing is not :second_of_pair
  }
}

spec fn nothing_crosses(glyphs: [Glyph], types: [JoiningType], gap: Int) -> Bool {
  every first in 0..=gap {
    every second in gap..glyphs.size {
      not are_joined(types, first, second)
        and not (first < gap < second and is_pair(glyphs, first, second))
    }
  }
}

pub spec fn are_in_font(font: Font, glyphs: [Glyph]) -> Bool {
  every glyph in glyphs {
    if glyph.shape() is some(id) { id < font.shapes.all.size }
  }
}

spec fn needs_no_shape(char: Char) -> Bool { char == '\n' or unicode.is_default_ignorable(char) }

// The font can't draw the character at position `at`.
pub data NoShape { at: Size, char: Char, form: Form }

// Returns a glyph for each character. `chars` has to be a whole page, so that every letter is seen
// with its neighbors.
pub fn shape_page(font: Font, chars: [Char]) -> List<Glyph> fails NoShape {
  claim if succeeds { result.size == chars.size }
  claim if succeeds {
    every at, glyph in result {
      glyph.char == chars[at] and glyph.joining_type == font.joining.type_of(chars[at])
    }
  }

  // A letter that doesn't merge gets the font's shape for the form that its neighbors give it.
  claim if succeeds {
    every at, glyph in result {
      if not is_in_pair(glyph) {
        glyph.shape() == font.letters.get((chars[at], joining.forms(types_of(font, chars))[at]))
      }
    }
  }

  // No letter is merged without a partner, and a pair's shape is the one for its letters' forms.
  claim if succeeds { has_whole_pairs(result) }
  claim if succeeds {
    every second in 0..chars.size {
      every first in 0..second {
        if are_neighbors(result, first, second) {
          merged = merged_shape(
            font,
            font.letters.get((chars[first], joining.forms(types_of(font, chars))[first])),
            font.letters.get((chars[second], joining.forms(types_of(font, chars))[second])),
          )
          follows_merge(result[first], result[second], merged)
        }
      }
    }
  }

  // Letters never join or merge across a line's end, a space or a non-joiner.
  claim if succeeds {
    every gap, char in chars {
      if joining.is_gap(char) { nothing_crosses(result, types_of(font, chars), gap) }
    }
  }

  // No letter goes undrawn, and a page is refused only for a shape that it needs and the font
  // lacks.
  claim if succeeds {
    every glyph in result {
      if glyph.drawing is :invisible { needs_no_shape(glyph.char) }
    }
  }

  claim if fails missing {
    chars.get(missing.at) == missing.char
      and joining.forms(types_of(font, chars))[missing.at] == missing.form
      and not font.letters.has((missing.char, missing.form))
      and not needs_no_shape(missing.char)
  }

  claim if succeeds { are_in_font(font, result) }

  types = types_of(font, chars)
  forms = joining.forms(types)
  var glyphs = List<Glyph>()
  for at, char in chars {
    invariant glyphs.size == at
    invariant every done, glyph in glyphs {
      glyph.char == chars[done]
        and glyph.shape() == font.letters.get((chars[done], forms[done]))
        and glyph.joining_type == types[done]
        and not is_in_pair(glyph)
    }

    drawing = drawing_of(font, char, forms[at]) else fail NoShape { at, char, form: forms[at] }
    glyphs.push(Glyph { char, joining_type: types[at], drawing })
  }

  merge_pairs(font, edit glyphs)
  glyphs
}

fn types_of(font: Font, chars: [Char]) -> List<JoiningType> {
  chars.map(char => font.joining.type_of(char))
}

fn drawing_of(font: Font, char: Char, form: Form) -> Drawing? {
  if font.letters.get((char, form)) is some(id) { return :alone(id) }
  if char == '\n' or unicode.is_default_ignorable(char) { :invisible } else { none }
}

// Letters merge across vowel marks. Each merges at most once, and the earlier pair wins.
fn merge_pairs(font: Font, edit glyphs: List<Glyph>) {
  proved require every glyph in glyphs { not is_in_pair(glyph) }
  claim only_pairs_differ(old glyphs, glyphs)
  claim has_whole_pairs(glyphs)
  claim is_merged_up_to(font, old glyphs, glyphs, glyphs.size)

  var last_letter: Size? = none
  for at in 0..glyphs.size {
    invariant only_pairs_differ(old glyphs, glyphs)
    invariant every later in at..glyphs.size { not is_in_pair(glyphs[later]) }
    invariant if last_letter is some(before) {
      before < at
        and glyphs[before].joining_type is not :transparent
        and glyphs[before].drawing is not :first_of_pair(_)
    }

    invariant every mark in 0..at {
      (last_letter is some(before) and mark <= before) or glyphs[mark].joining_type is :transparent
    }

    invariant is_merged_up_to(font, old glyphs, glyphs, at)

    if glyphs[at].joining_type is :transparent { continue }
    if last_letter is some(before)
        and glyphs[before].drawing is :alone(first)
        and glyphs[at].drawing is :alone(second)
        and font.merges.get((first, second)) is some(merged) {
      glyphs[before].drawing = :first_of_pair(merged)
      glyphs[at].drawing = :second_of_pair
    }

    last_letter = at
  }
}

spec fn only_pairs_differ(unmerged: [Glyph], glyphs: [Glyph]) -> Bool {
  glyphs.size == unmerged.size and every at, glyph in glyphs {
    glyph.char == unmerged[at].char
      and glyph.joining_type == unmerged[at].joining_type
      and (is_in_pair(glyph) or glyph.drawing == unmerged[at].drawing)
  }
}

spec fn is_merged_up_to(font: Font, unmerged: [Glyph], glyphs: [Glyph], end: Int) -> Bool {
  glyphs.size == unmerged.size and every second in 0..end {
    every first in 0..second {
      if are_neighbors(unmerged, first, second) {
        merged = merged_shape(font, unmerged[first].shape(), unmerged[second].shape())
        follows_merge(glyphs[first], glyphs[second], merged)
      }
    }
  }
}
