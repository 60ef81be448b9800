// Works out what reading some pages would send in full.
import ./delivery { Delivery }
import ./needs
import ./piece { Kind, Piece }

// A number of pieces of one kind, and the size of their payloads.
pub data Cost { count: Int, bytes: u64 }

const pieces_between_pauses = 4096

// It calls `pause` often, to let other readers have a turn.
pub fn of_pages<E>(open: Delivery, first: Int, last: Int, kind: Kind, pause: fn() fails E) -> Cost {
  require open.book.has_pages(first, last)
  claim never panics
  claim if succeeds {
    (result.count, result.bytes) == due_below(open, first, last, kind, open.book.piece_count(kind))
  }

  needed = needs.of_pages(open.book, first, last, kind, pause)
  entries = open.book.index(kind).entries
  var count = 0, bytes: u64 = 0, next = 0
  while needed.first_from(next) is some(number) and number < entries.size {
    invariant 0 <= count <= next <= entries.size and bytes <= next * 0xffff_ffff
    invariant (count, bytes) == due_below(open, first, last, kind, next)

    proof skips_what_isnt_needed(open, first, last, kind, next, number)
    piece = Piece { kind, number }
    if open.ledger.is_missing(piece) and not open.kept.has_payload_of(open.book, piece) {
      count += 1
      bytes += entries[number].payload_size
    }

    next = number + 1
    if next % pieces_between_pauses == 0 { pause() }
  }

  proof skips_what_isnt_needed(open, first, last, kind, next, entries.size)
  Cost { count, bytes }
}

// The count and the bytes of the pieces below `end` that the pages need, and that aren't held, on
// their way or kept.
spec fn due_below(open: Delivery, first: Int, last: Int, kind: Kind, end: Int) -> (Int, Int) {
  decreases max(end, 0)

  number = end - 1
  entry = open.book.index(kind).entries.get(number) else return (0, 0)
  (count, bytes) = due_below(open, first, last, kind, number)
  is_due = needs.is_needed(open.book, first, last, kind, number)
    and open.ledger.is_missing(Piece { kind, number })
    and not open.keeps(kind, entry.fingerprint)
  if is_due { (count + 1, bytes + entry.payload_size) } else { (count, bytes) }
}

proof fn skips_what_isnt_needed(
  open: Delivery,
  first: Int,
  last: Int,
  kind: Kind,
  from: Size,
  to: Size,
) {
  require from <= to <= open.book.piece_count(kind)
  require every number in from..to { not needs.is_needed(open.book, first, last, kind, number) }
  claim due_below(open, first, last, kind, to) == due_below(open, first, last, kind, from)
  decreases to

  if from < to {
    skips_what_isnt_needed(open, first, last, kind, from, to - 1)
  }
}
