// Proves that adding or removing a vowel mark never changes how the rest of a page is drawn.
part of shaping

pub proof fn a_mark_changes_no_other_glyph(font: Font, bare: [Char], marked: [Char], mark: Size) {
  require mark < marked.size and joining.is_arabic_combining_mark(marked[mark])
  require bare == marked[..mark] + marked[mark + 1..]
  claim if shape_page(font, bare) returns before and shape_page(font, marked) returns after {
    every at, glyph in before { glyph == after[moved(at, mark)] }
  }

  if shape_page(font, bare) returns before and shape_page(font, marked) returns after {
    (types, new_types) = (types_of(font, bare), types_of(font, marked))
    prove every at in 0..bare.size { bare[at] == marked[moved(at, mark)] }
    prove every at in 0..bare.size {
      joining.forms(types)[at] == joining.forms(new_types)[moved(at, mark)]
    } by {
      keeps_form(types, new_types, mark, at)
    }

    prove every at in 0..marked.size {
      after[at].joining_type
        == if at == mark { :transparent } else { before[moved_back(at, mark)].joining_type }
    }

    prove every second in 0..bare.size {
      every first in 0..second {
        if are_neighbors(before, first, second) {
          are_neighbors(after, moved(first, mark), moved(second, mark))
        }
      }
    }

    prove every at in 0..bare.size { is_merged_alike(before[at], after[moved(at, mark)]) } by {
      keeps_merge(before, after, mark, at)
    }
  }
}

// Where the character at `at` goes when a mark is put in at `mark`.
spec fn moved(at: Int, mark: Int) -> Int {
  if at < mark { at } else { at + 1 }
}

spec fn moved_back(at: Int, mark: Int) -> Int {
  if at < mark { at } else { at - 1 }
}

proof fn keeps_form(bare: [JoiningType], marked: [JoiningType], mark: Int, at: Int) {
  require 0 <= at < bare.size and 0 <= mark < marked.size and marked.size == bare.size + 1
  require every each in 0..marked.size {
    marked[each] == if each == mark { :transparent } else { bare[moved_back(each, mark)] }
  }

  require every each in 0..bare.size { bare[each] == marked[moved(each, mark)] }
  require joining.forms(bare) returns _ and joining.forms(marked) returns _
  claim joining.forms(bare)[at] == joining.forms(marked)[moved(at, mark)]

  new_at = moved(at, mark)
  prove every other in 0..bare.size {
    are_joined(bare, other, at) == are_joined(marked, moved(other, mark), new_at)
      and are_joined(bare, at, other) == are_joined(marked, new_at, moved(other, mark))
  }
}

// Whether a letter merges depends on whether the one before it has, so this is an induction.
proof fn keeps_merge(before: [Glyph], after: [Glyph], mark: Int, at: Int) {
  require 0 <= at < before.size and 0 <= mark < after.size and after.size == before.size + 1
  require after[mark].joining_type is :transparent
  require every each, glyph in before {
    glyph.joining_type == after[moved(each, mark)].joining_type
  }

  require has_whole_pairs(before) and has_whole_pairs(after)
  require every second in 0..before.size {
    every first in 0..second {
      if are_neighbors(before, first, second) {
        follow_one_rule(
          before[first],
          before[second],
          after[moved(first, mark)],
          after[moved(second, mark)],
        )
      }
    }
  }

  claim is_merged_alike(before[at], after[moved(at, mark)])
  decreases at

  new_at = moved(at, mark)
  prove every first in 0..at { is_merged_alike(before[first], after[moved(first, mark)]) } by {
    keeps_merge(before, after, mark, first)
  }

  prove every other in 0..after.size {
    if are_neighbors(after, other, new_at) { are_neighbors(before, moved_back(other, mark), at) }
  }

  prove every other in 0..after.size {
    if are_neighbors(after, new_at, other) { are_neighbors(before, at, moved_back(other, mark)) }
  }
}

spec fn is_merged_alike(glyph: Glyph, new_glyph: Glyph) -> Bool {
  if is_in_pair(glyph) or is_in_pair(new_glyph) { glyph.drawing == new_glyph.drawing }
}

// If the first of two neighbors is as free to merge as it was, they merge as they did.
spec fn follow_one_rule(first: Glyph, second: Glyph, new_first: Glyph, new_second: Glyph) -> Bool {
  if (first.drawing is :second_of_pair) == (new_first.drawing is :second_of_pair) {
    (second.drawing is :second_of_pair) == (new_second.drawing is :second_of_pair)
      and is_merged_alike(first, new_first)
  }
}
