// Which pieces some pages need, found from what the book stores and without shaping them. That can
// still take a while for a large book, so it calls `pause` often, to let other readers have a turn.
import bitset { BitSet }
import ./book { Book }
import ./page { Page }
import ./piece { Kind, Piece }
import ./shapes { ShapeId }

// The two public lemmas below show that this is what reading the pages one at a time needs.
pub spec fn is_needed(opened: Book, first: Int, last: Int, kind: Kind, number: Size) -> Bool {
  opaque

  match kind {
    :text => opened.has_text_on(first, last, number)
    :shape => needs_shape(opened, first, last, number)
  }
}

spec fn needs_shape(opened: Book, first: Int, last: Int, id: ShapeId) -> Bool {
  opaque

  decreases max(opened.font.shapes.all.size - id, 0)

  all = opened.font.shapes.all
  opened.has_shape_on(first, last, id) or any user in id + 1..all.size {
    all[user].components.has(id) and needs_shape(opened, first, last, user)
  }
}

// Returns the numbers of the pieces of that kind.
pub fn of_pages<E>(opened: Book, first: Int, last: Int, kind: Kind, pause: fn() fails E) -> BitSet {
  require opened.has_pages(first, last)
  claim if succeeds {
    every number: Size {
      result.has(number) == is_needed(opened, first, last, kind, number)
    }
  }

  if kind is :shape { return needed_shapes(opened, first, last, pause) }
  var text = BitSet.new()
  (start, end) = opened.text_on(first, last)
  _ = text.add_range(start, end)
  text
}

fn needed_shapes<E>(opened: Book, first: Int, last: Int, pause: fn() fails E) -> BitSet {
  require opened.has_pages(first, last)
  claim if succeeds {
    every id: ShapeId { result.has(id) == needs_shape(opened, first, last, id) }
  }

  var needed = opened.shapes_on(first, last, pause)
  all = opened.font.shapes.all

  // A component comes before each shape that uses it, so one pass backward finds every depth.
  for id in reverse 0..all.size {
    invariant every each: ShapeId { needed.has(each) == is_found(opened, first, last, each, id) }

    proof is_found_in_time(opened, first, last, id, id + 1)
    if needed.has(id) {
      add_all(edit needed, all[id].components)
      pause()
    }
  }

  needed
}

// The pages draw the shape, or they need one from `lowest` on that has it as a component.
spec fn is_found(opened: Book, first: Int, last: Int, id: ShapeId, lowest: Int) -> Bool {
  opened.has_shape_on(first, last, id) or any user, shape in opened.font.shapes.all {
    user >= lowest and shape.components.has(id) and needs_shape(opened, first, last, user)
  }
}

proof fn is_found_in_time(opened: Book, first: Int, last: Int, id: ShapeId, lowest: Int) {
  require lowest <= id + 1
  claim is_found(opened, first, last, id, lowest) == needs_shape(opened, first, last, id)
}

fn add_all(edit needed: BitSet, ids: [ShapeId]) {
  claim every id: ShapeId { needed.has(id) == ((old needed).has(id) or ids.has(id)) }

  for id in ids { needed.add(id) }
}

// One page needs just what it does when it's shaped for a reader.
pub proof fn matches_the_shaped_page(opened: Book, page_number: Int, shaped: Page, piece: Piece) {
  require 1 <= page_number <= opened.page_count() and identical(shaped, opened.page(page_number))
  claim shaped.needs.has(piece)
    == is_needed(opened, page_number, page_number, piece.kind, piece.number)

  listed_needs(shaped, piece)
  shape_matches(opened, page_number, shaped, piece.number)
}

proof fn listed_needs(shaped: Page, piece: Piece) {
  claim shaped.needs.has(piece) == match piece.kind {
    :text => 0 <= piece.number - shaped.first_piece < shaped.text.size
    :shape => shaped.shapes.has(piece.number)
  }

  at = piece.number - shaped.first_piece
  prove if piece.kind is :text and 0 <= at < shaped.text.size { shaped.needs[at] == piece }
}

proof fn shape_matches(opened: Book, page_number: Int, shaped: Page, id: ShapeId) {
  require opened.agrees_with(page_number, shaped)
  claim shaped.shapes.has(id) == needs_shape(opened, page_number, page_number, id)
  decreases max(opened.font.shapes.all.size - id, 0)

  prove every user in id + 1..opened.font.shapes.all.size {
    shaped.shapes.has(user) == needs_shape(opened, page_number, page_number, user)
  } by {
    shape_matches(opened, page_number, shaped, user)
  }
}

// One more page adds its own needs, and nothing else.
pub proof fn adds_up(opened: Book, first: Int, last: Int, kind: Kind, number: Size) {
  require 1 <= first < last <= opened.page_count()
  claim is_needed(opened, first, last, kind, number)
    == (is_needed(opened, first, last - 1, kind, number)
      or is_needed(opened, last, last, kind, number))

  shapes_add_up(opened, first, last, number)
}

proof fn shapes_add_up(opened: Book, first: Int, last: Int, id: ShapeId) {
  require first < last
  claim needs_shape(opened, first, last, id)
    == (needs_shape(opened, first, last - 1, id) or needs_shape(opened, last, last, id))
  decreases max(opened.font.shapes.all.size - id, 0)

  prove every user in id + 1..opened.font.shapes.all.size {
    needs_shape(opened, first, last, user)
      == (needs_shape(opened, first, last - 1, user) or needs_shape(opened, last, last, user))
  } by {
    shapes_add_up(opened, first, last, user)
  }
}
