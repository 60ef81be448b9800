// What each command does to a reader's session, and what it's told in reply. A session is none
// until a book is opened.
import ./costing
import ./delivery { Delivery }
import ./ledger
import ./library { Library }
import ./piece { Fingerprint, Kind, Piece, is_listed }
import ./protocol { Command, Refusal }

// Runs the command, and returns the lines of its reply or its refusal, if it has either. A cost can
// take a while, so it calls `pause` to let other readers have turns.
pub fn reply_to<E>(
  command: Command,
  shelf: Library,
  edit session: Delivery?,
  pause: fn() fails E,
) -> Text? {
  reply = run_command(command, shelf, edit session) catch refusal { return refusal.line() }
  match take reply {
    :nothing => none
    :lines(lines) => lines
    :cost(first, last) => work_out_cost(session, first, last, pause)
  }
}

type Reply =
  | nothing
  | lines(Text)
  | cost(first: Int, last: Int)  // This is left to be worked out, since `run_command` never waits.

// As a call of its own, this would make each of a long cost's pauses slower.
inline fn work_out_cost<E>(session: Delivery?, first: Int, last: Int, pause: fn() fails E) -> Text {
  proved require session is some(open) and open.book.has_pages(first, last)

  open = session else panic("only an open book has a cost")
  text = costing.of_pages(open, first, last, :text, pause)
  shapes = costing.of_pages(open, first, last, :shape, pause)
  protocol.cost_line(text, shapes)
}

fn run_command(command: Command, shelf: Library, edit session: Delivery?) -> Reply fails Refusal {
  claim never panics
  claim terminates
  claim if fails refusal { refusal_for(command, shelf, old session) == refusal }
  claim if succeeds { refusal_for(command, shelf, old session) is none }

  // A refused command changes nothing, and nor does asking for the books or a cost.
  claim if fails or command is :books | :cost(_, _) { identical(session, old session) }

  // A book is opened with nothing held, kept, on its way or asked for.
  claim if succeeds and command is :open(name) {
    session is some(open)
      and identical(open.book, shelf.books[name])
      and open.request() is none
      and every piece: Piece { open.ledger.is_missing(piece) }
      and every kind: Kind, fingerprint: Fingerprint { not open.keeps(kind, fingerprint) }
  }

  claim if succeeds and (old session) is some(before) {
    session is some(after)
      and obeys(command, before, after)
      and keeps_as_told(command, before, after)
  }

  // The server never counts on a copy that the reader threw away, until it says that it has one.
  claim if succeeds and (old session) is some(before) and session is some(after) {
    every piece: Piece {
      if forgets(command, piece) or before.has_no_copy(piece) {
        after.has_no_copy(piece) or says_it_has(command, before, piece)
      }
    }
  }

  // Only `cost` is answered with a cost, and that's of the pages that it names.
  claim if succeeds { (result is :cost(_, _)) == (command is :cost(_, _)) }
  claim if succeeds and command is :cost(first, last) {
    session is some(open) and result == :cost(first, last else open.book.page_count())
  }

  match command {
    :books => :lines(protocol.catalog(shelf))
    :open(name) => {
      if session is not none { fail :already_open }
      book = shelf.books.get(name) else fail :no_such_book
      session = delivery.new(book)
      :lines(protocol.opened(book))
    }
    :have(kind, version, spans) => {
      edit open = session else fail :not_open
      open.add_held(kind, version, spans) catch e {
        match e {
          delivery.Stale(_) => fail :stale
          ledger.NoSuchPiece(_) => fail :no_such_piece
        }
      }

      :lines("ok\n")
    }
    :keep(kind, fingerprints) => {
      edit open = session else fail :not_open
      :lines(protocol.kept(open.keep(kind, fingerprints)))
    }
    :forget(kind, spans) => {
      edit open = session else fail :not_open
      open.forget(kind, spans) catch _ { fail :no_such_piece }
      :lines("ok\n")
    }
    :read(first, last) => {
      edit open = session else fail :not_open
      open.read(first, last else open.book.page_count()) catch _ { fail :no_such_page }
      :nothing
    }
    :cost(first, last) => {
      open = session else fail :not_open
      last_page = last else open.book.page_count()
      if not open.book.has_pages(first, last_page) { fail :no_such_page }
      :cost(first, last_page)
    }
    :answer(piece, checksum) => {
      edit open = session else fail :not_open
      if open.answer(piece, checksum) is :not_in_flight { fail :not_in_flight }
      :nothing
    }
  }
}

// Why the command has to be refused, or none if it has to be accepted.
spec fn refusal_for(command: Command, shelf: Library, session: Delivery?) -> Refusal? {
  open = session else return match command {
    :books => none
    :open(name) => if shelf.books.has(name) { none } else { :no_such_book }
    else => :not_open
  }

  match command {
    :open(_) => :already_open
    :have(kind, version, _) if not open.book.is_current(kind, version) => :stale
    :have(kind, _, spans) | :forget(kind, spans)
      if spans.any(span => span.last >= open.book.piece_count(kind)) => :no_such_piece
    :read(first, last) | :cost(first, last)
      if not 1 <= first <= (last else first) <= open.book.page_count() => :no_such_page
    :answer(piece, _) if not open.ledger.in_flight.has(piece) => :not_in_flight
    else => none
  }
}

// All that an accepted command does to an open book. Only `read` changes the request, only `have`
// or the right checksum makes a piece held, only `forget` undoes that, and only its own answer ends
// the wait for a piece.
spec fn obeys(command: Command, before: Delivery, after: Delivery) -> Bool {
  request: (Int, Int)? = match command {
    :read(first, last) => (first, last else before.book.page_count())
    else => before.request()
  }

  identical(after.book, before.book) and after.request() == request and every piece: Piece {
    sent_checksum = before.ledger.in_flight.get(piece)
    is_answered = command is :answer(answered, _) and answered == piece
    is_acknowledged = match command {
      :have(kind, _, spans) => piece.kind == kind and is_listed(spans, piece.number)
      :answer(_, some(checksum)) => is_answered and sent_checksum == checksum
      else => false
    }

    is_still_held = before.ledger.holds(piece) and not forgets(command, piece)
    after.ledger.holds(piece) == (is_still_held or is_acknowledged)
      and after.ledger.in_flight.get(piece) == if is_answered { none } else { sent_checksum }
  }
}

// Only `keep` makes a fingerprint kept. Only `forget`, a retry or a wrong checksum withdraws one.
spec fn keeps_as_told(command: Command, before: Delivery, after: Delivery) -> Bool {
  every kind: Kind, fingerprint: Fingerprint {
    was_kept = before.keeps(kind, fingerprint)
    after.keeps(kind, fingerprint) == match command {
      :keep(listed_kind, listed) if listed_kind == kind and listed.has(fingerprint) =>
        before.book.has_fingerprint(kind, fingerprint)
      :forget(listed_kind, spans) if listed_kind == kind =>
        was_kept and not before.book.has_fingerprint_in(kind, spans, fingerprint)
      :answer(piece, checksum) if checksum != before.ledger.in_flight.get(piece) =>
        was_kept and not before.book.is_fingerprint_of(piece, kind, fingerprint)
      else => was_kept
    }
  }
}

spec fn forgets(command: Command, piece: Piece) -> Bool {
  command is :forget(kind, spans) and piece.kind == kind and is_listed(spans, piece.number)
}

spec fn says_it_has(command: Command, open: Delivery, piece: Piece) -> Bool {
  match command {
    :have(kind, _, spans) => piece.kind == kind and is_listed(spans, piece.number)
    :keep(kind, listed) => any each in listed { open.book.is_fingerprint_of(piece, kind, each) }
    :answer(answered, some(sum)) => answered == piece and open.ledger.in_flight.get(piece) == sum
    else => false
  }
}
