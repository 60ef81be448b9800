// Works out what reading some pages would send in full, without shaping them. That can still take a
// while for a large book, so these functions call `pause` often, to let other readers have a turn.
import bitset { BitSet }
import ./book { Book }
import ./delivery { Delivery }
import ./piece { Kind, Piece }

// A number of pieces, and the size of their payloads.
pub data Tally { count: Int, bytes: u64 }

pub data Cost { text: Tally, shapes: Tally }

const pieces_between_pauses = 4096

pub fn of_pages<E>(open: Delivery, first: Int, last: Int, pause: fn() fails E) -> Cost {
  require open.book.has_pages(first, last)
  claim if succeeds { is_exact(result.text, open, first, last, :text) }
  claim if succeeds { is_exact(result.shapes, open, first, last, :shape) }

  opened = open.book
  start = opened.pages[first - 1].first_piece
  end = opened.pages.get(last)?.first_piece else opened.text_piece_count
  shapes = needed_shapes(opened, first, last, pause)
  Cost {
    text: tally(open, :text, start, end, _ => true, pause),
    shapes: tally(open, :shape, 0, opened.font.shapes.all.size, id => shapes.has(id), pause),
  }
}

// The tally has each piece that a `read` would send in full, once, and no other.
pub spec fn is_exact(total: Tally, open: Delivery, first: Int, last: Int, kind: Kind) -> Bool {
  entries = open.book.index(kind).entries
  counted = range_list(0, entries.size).filter(number => {
    is_needed(open.book, first, last, Piece { kind, number })
      and open.ledger.is_missing(Piece { kind, number })
      and not open.keeps(kind, entries[number].fingerprint)
  })

  total.count == counted.size and total.bytes == counted.sum(number => entries[number].payload_size)
}

spec fn is_needed(opened: Book, first: Int, last: Int, piece: Piece) -> Bool {
  any number in 1..=opened.pages.size {
    first <= number <= last and opened.page(number).needs.has(piece)
  }
}

fn needed_shapes<E>(opened: Book, first: Int, last: Int, pause: fn() fails E) -> BitSet {
  require opened.has_pages(first, last)

  var needed = BitSet.new()
  for at in first - 1..last {
    for id in opened.pages[at].drawn { needed.add(id) }
    pause()
  }

  // A component comes before each shape that uses it, so one pass backward finds every depth.
  for id, shape in reverse opened.font.shapes.all {
    if needed.has(id) {
      for component in shape.components { needed.add(component) }
      pause()
    }
  }

  needed
}

fn tally<E>(
  open: Delivery,
  kind: Kind,
  start: Size,
  end: Size,
  is_wanted: fn(Int) -> Bool,
  pause: fn() fails E,
) -> Tally {
  var count = 0, bytes: u64 = 0
  for number in start..end {
    piece = Piece { kind, number }
    if is_wanted(number)
        and open.ledger.is_missing(piece)
        and not open.kept.has_payload_of(open.book, piece) {
      count += 1
      bytes += open.book.entry(piece).payload_size
    }

    if number % pieces_between_pauses == 0 { pause() }
  }

  Tally { count, bytes }
}
