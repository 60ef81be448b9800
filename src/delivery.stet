// Decides what to send one reader of one book next. It never waits, and knows nothing of sockets.
import ./book { Book }
import ./kept { Kept }
import ./ledger { Ledger, Outcome }
import ./page { Page }
import ./piece { Fingerprint, Kind, Parcel, Piece, Span, fingerprint_of, is_listed }
import ./shapes { ShapeId, Shapes }

pub type Delivery {
  pub readonly book: Frozen<Book>,
  pub readonly ledger: Ledger,
  pub readonly kept: Kept = Kept.new(),
  reading: Reading? = none,
}
  claim if @reading is some(reading) {
    1 <= reading.number <= reading.last_number <= @book.page_count()
      and identical(reading.page, @book.page(reading.number))
      and @book.agrees_with(reading.number, reading.page)
  }

  // Nothing that the page needs is passed over.
  claim if @reading is some(reading) {
    reading.next_need <= reading.page.needs.size
      and every at in 0..reading.next_need { not @ledger.is_missing(reading.page.needs[at]) }
  }

  // The ledger has a place for each piece that may be sent.
  claim every kind: Kind { @ledger.piece_count(kind) == @book.piece_count(kind) }
  claim if @reading is some(reading) {
    every piece in reading.page.needs { piece.number < @book.piece_count(piece.kind) }
  }

  claim every method { identical(@book, old @book) }

// The page that's being sent, and the last one that the reader asked for.
type Reading { number: Int, page: Page, last_number: Int, next_need: Size = 0 }

// The first and the last of the pages that the reader is still waiting for.
pub spec fn Delivery.request(self) -> (Int, Int)? {
  reading = try @reading
  (reading.number, reading.last_number)
}

pub spec fn Delivery.keeps(self, kind: Kind, fingerprint: Fingerprint) -> Bool {
  @kept.has(@book, kind, fingerprint)
}

// As far as the server knows, the reader has this piece under neither its number nor its
// fingerprint.
pub spec fn Delivery.has_no_copy(self, piece: Piece) -> Bool {
  not @ledger.holds(piece)
    and @book.index(piece.kind).entries.get(piece.number) is some(entry)
    and not @keeps(piece.kind, entry.fingerprint)
}

pub type Message =
  | parcel(Parcel)
  | same(Parcel)  // The reader has this payload, so only its fingerprint is sent.
  | ready(page_number: Int, first_piece: Size, piece_count: Size)

pub fn new(take opened: Frozen<Book>) -> Delivery {
  claim every piece: Piece { result.ledger.is_missing(piece) }
  claim identical(result.book, old opened) and result.request() is none
  claim every kind: Kind, fingerprint: Fingerprint { not result.keeps(kind, fingerprint) }

  Delivery {
    ledger: ledger.new(opened.text_piece_count, opened.font.shapes.all.size),
    book: opened,
  }
}

pub data NoSuchPage {}

// This replaces any earlier request. Pieces that are already on their way still need an answer.
pub fn Delivery.read(edit self, first: Int, last: Int) fails NoSuchPage {
  claim identical(@ledger, old @ledger)
  claim succeeds == (1 <= first <= last <= @book.page_count())
  claim if succeeds {
    @reading is some(reading) and reading.number == first and reading.last_number == last
  }

  claim if fails { identical(self, old self) }

  if not @book.has_pages(first, last) { fail NoSuchPage {} }
  @reading = Reading { number: first, page: @book.page(first), last_number: last }
}

pub data Stale {}

// `version` is the book's revision or the font's edition that the reader's pieces came from.
pub fn Delivery.add_held(edit self, kind: Kind, version: Str, spans: [Span]) {
  // Shapes from another edition, and text from another revision, never count as held.
  claim (fails Stale) == not @book.is_current(kind, version)

  // Any other list is accepted, unless it names a piece that doesn't exist.
  claim succeeds
    == (@book.is_current(kind, version)
      and every span in spans { span.last < @book.piece_count(kind) })
  claim if fails { identical(self, old self) }

  claim every piece: Piece {
    @ledger.holds(piece)
      == ((old @ledger).holds(piece)
        or (succeeds and piece.kind == kind and is_listed(spans, piece.number)))
  }

  claim identical(@ledger.in_flight, (old @ledger).in_flight)
  claim @request() == (old self).request()

  current = match kind {
    :text => @book.revision
    :shape => @book.font.edition
  }

  if version != current { fail Stale {} }
  @ledger.add_held(kind, spans)
}

// Returns, for each fingerprint, whether any piece of that kind has it.
pub fn Delivery.keep(edit self, kind: Kind, fingerprints: [Fingerprint]) -> List<Bool> {
  claim result == fingerprints.map(each => @book.has_fingerprint(kind, each))
  claim every other_kind: Kind, each: Fingerprint {
    @keeps(other_kind, each)
      == ((old self).keeps(other_kind, each)
        or (other_kind == kind and fingerprints.has(each) and @book.has_fingerprint(kind, each)))
  }

  // It makes nothing held, and disturbs neither the pieces on their way nor the request.
  claim identical(@ledger, old @ledger) and identical(@reading, old @reading)

  var found = List<Bool>()
  for fingerprint in fingerprints { found.push(@kept.add(@book, kind, fingerprint)) }
  found
}

// The reader has no copy of these pieces, so they're neither held nor kept.
pub fn Delivery.forget(edit self, kind: Kind, spans: [Span]) {
  claim succeeds == every span in spans { span.last < @book.piece_count(kind) }
  claim if fails { identical(self, old self) }

  // Each other piece stays held, even if it has the same payload or is a component.
  claim every piece: Piece {
    @ledger.holds(piece)
      == ((old @ledger).holds(piece)
        and not (succeeds and piece.kind == kind and is_listed(spans, piece.number)))
  }

  // It withdraws their fingerprints, and no others.
  claim every other_kind: Kind, each: Fingerprint {
    @keeps(other_kind, each)
      == ((old self).keeps(other_kind, each)
        and not (succeeds and other_kind == kind and @book.has_fingerprint_in(kind, spans, each)))
  }

  claim identical(@ledger.in_flight, (old @ledger).in_flight)
  claim @request() == (old self).request()

  numbers = @ledger.forget(kind, spans)
  @kept.withdraw_all(@book, kind, numbers)

  // Going over the page again finds those that it needs.
  if edit @reading is some(reading) { reading.next_need = 0 }
}

pub fn Delivery.answer(edit self, piece: Piece, checksum: u32?) -> Outcome {
  // An answer makes a piece held only if that piece was sent, and the checksums match.
  claim every each: Piece {
    @ledger.holds(each)
      == ((old @ledger).holds(each)
        or (each == piece and checksum is some(sum) and (old @ledger).in_flight.get(piece) == sum))
  }

  // Whatever the answer, that piece is no longer waited for, and all the others still are.
  claim not @ledger.in_flight.has(piece)
  claim every other: Piece {
    other == piece or @ledger.in_flight.get(other) == (old @ledger).in_flight.get(other)
  }

  claim (result is :not_in_flight) == not (old @ledger).in_flight.has(piece)
  claim if result is :not_in_flight { identical(self, old self) }
  claim @request() == (old self).request()

  // A retry or a wrong checksum withdraws that piece's fingerprint, and no other.
  claim (result is :accepted)
    == (checksum is some(sum) and (old @ledger).in_flight.get(piece) == sum)
  claim every kind: Kind, fingerprint: Fingerprint {
    @keeps(kind, fingerprint)
      == ((old self).keeps(kind, fingerprint)
        and not (result is :damaged and @book.is_fingerprint_of(piece, kind, fingerprint)))
  }

  outcome = @ledger.answer(piece, checksum)
  if outcome is :damaged {
    @kept.withdraw(@book, piece)

    // Going over the page again finds the damaged piece, if this page needs it.
    if edit @reading is some(reading) { reading.next_need = 0 }
  }

  outcome
}

// Returns none if there's nothing to send until the reader says more.
pub fn Delivery.next_message(edit self) -> Message? {
  claim never panics
  claim terminates

  // A piece is sent only if the page needs it, and it's neither held nor on its way.
  claim if result is some(:parcel(parcel) | :same(parcel)) {
    (old @ledger).is_missing(parcel.piece)
      and @ledger.in_flight.get(parcel.piece) == parcel.checksum
      and (old @reading) is some(reading)
      and reading.page.needs.has(parcel.piece)
  }

  // It has that piece's contents.
  claim if result is some(:parcel(parcel) | :same(parcel)) {
    (old @reading) is some(reading) and reading.page.is_source_of(parcel)
  }

  // It's sent in full exactly if its fingerprint isn't kept.
  claim if result is some(:parcel(parcel) | :same(parcel)) {
    (result is some(:same(_))) == @keeps(parcel.piece.kind, fingerprint_of(parcel.payload))
  }

  // The reader is never told to use a copy that it has thrown away.
  claim if result is some(:same(parcel)) { not (old self).has_no_copy(parcel.piece) }

  claim identical(@kept, old @kept)

  // A page is ready only if the reader can draw it.
  claim if result is some(:ready(number, first_piece, piece_count)) {
    (old @reading) is some(reading)
      and number == reading.number
      and first_piece == reading.page.first_piece
      and piece_count == reading.page.text.size
      and can_draw(@ledger, reading.page)
  }

  // Pages come in order, up to the last one that was asked for.
  claim if (old @reading) is some(before) {
    follows(before, result is some(:ready(_, _, _)), @reading)
  }

  claim if (old @reading) is none { @reading is none }

  // A page whose pieces are all held is ready at once, whatever else is on its way.
  claim if (old @reading) is some(reading)
      and reading.page.needs.all(piece => @ledger.holds(piece)) {
    result is some(:ready(_, _, _))
  }

  // The server never waits for a reader that has answered every piece.
  claim if result is none { @reading is none or not @ledger.in_flight.is_empty() }

  // Nor does it wait for an answer to a piece that it didn't send.
  claim every piece, _ in @ledger.in_flight {
    (old @ledger).in_flight.has(piece)
      or (result is some(:parcel(parcel) | :same(parcel)) and parcel.piece == piece)
  }

  // Sending a piece doesn't make it held, or disturb those that are on their way.
  claim every piece, checksum in (old @ledger).in_flight {
    @ledger.in_flight.get(piece) == checksum
  }

  claim every piece: Piece { @ledger.holds(piece) == (old @ledger).holds(piece) }

  edit reading = @reading else return none
  while reading.next_need < reading.page.needs.size {
    if @ledger.is_missing(reading.page.needs[reading.next_need]) {
      if @ledger.is_window_full() { return none }
      parcel = reading.page.parcel(reading.next_need)
      proof book.index_describes(@book, reading.number, reading.page, parcel)
      @ledger.mark_sent(parcel.piece, parcel.checksum)
      return if @kept.has_payload_of(@book, parcel.piece) { :same(parcel) } else { :parcel(parcel) }
    }

    reading.next_need += 1
  }

  if not reading.page.needs.all(piece => @ledger.holds(piece)) { return none }
  proof needs_are_enough(@ledger, reading.page)
  ready = Message.ready(reading.number, reading.page.first_piece, reading.page.text.size)
  (number, last_number) = (reading.number + 1, reading.last_number)
  @reading = if number > last_number {
    none
  } else {
    Reading { number, page: @book.page(number), last_number }
  }

  ready
}

spec fn follows(before: Reading, is_ready: Bool, after: Reading?) -> Bool {
  reading = after else return is_ready and before.number == before.last_number
  reading.last_number == before.last_number
    and reading.number == before.number + (if is_ready { 1 } else { 0 })
}

// The reader holds the page's text, and can draw each of its glyphs.
spec fn can_draw(held: Ledger, page: Page) -> Bool {
  every at, text in page.text {
    held.holds(Piece { kind: :text, number: page.first_piece + at })
      and every glyph in text.glyphs {
        if glyph.drawing is :alone(id) | :first_of_pair(id) {
          holds_whole(held, page.font.shapes, id)
        }
      }
  }
}

// The reader holds this shape, its components, their components, and so on.
spec fn holds_whole(held: Ledger, shapes: Shapes, id: ShapeId) -> Bool {
  decreases id

  id < shapes.all.size
    and held.holds(Piece { kind: :shape, number: id })
    and every component in shapes.all[id].components { holds_whole(held, shapes, component) }
}

proof fn needs_are_enough(held: Ledger, page: Page) {
  require page.needs.all(piece => held.holds(piece))
  claim can_draw(held, page)

  prove every id in page.shapes { holds_whole(held, page.font.shapes, id) } by {
    closed_set_is_whole(held, page.font.shapes, page.shapes, id)
  }
}

proof fn closed_set_is_whole(held: Ledger, shapes: Shapes, ids: [ShapeId], id: ShapeId) {
  require shapes.has_every_component(ids) and ids.has(id)
  require every each in ids { held.holds(Piece { kind: :shape, number: each }) }
  claim holds_whole(held, shapes, id)
  decreases id

  prove every component in shapes.all[id].components { holds_whole(held, shapes, component) } by {
    closed_set_is_whole(held, shapes, ids, component)
  }
}
