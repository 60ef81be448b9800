// Which pieces of one book and its font a reader holds, and which are on their way.
import bitset { BitSet }
import ./piece { Kind, Piece, Span, is_listed }

// The server waits once this many pieces are unanswered. So a reader that turns to another page
// has little to read first, and its answers always fit in the socket's buffer.
pub const window = 64

pub type Ledger {
  text_piece_count: Size,
  shape_count: Size,
  held_text: BitSet = BitSet.new(),
  held_shapes: BitSet = BitSet.new(),
  pub readonly in_flight: Map<Piece, u32> = Map(),  // each with its checksum
}
  claim @in_flight.size <= window
  claim every piece, _ in @in_flight { piece.number < @piece_count(piece.kind) }
  claim every method {
    every kind: Kind { @piece_count(kind) == (old self).piece_count(kind) }
  }

pub spec fn Ledger.piece_count(self, kind: Kind) -> Int {
  if kind is :text { @text_piece_count } else { @shape_count }
}

pub fn new(text_piece_count: Size, shape_count: Size) -> Ledger {
  claim every piece: Piece { result.is_missing(piece) }
  claim result.piece_count(:text) == text_piece_count and result.piece_count(:shape) == shape_count

  Ledger { text_piece_count, shape_count }
}

pub fn Ledger.holds(self, piece: Piece) -> Bool {
  match piece.kind {
    :text => @held_text.has(piece.number)
    :shape => @held_shapes.has(piece.number)
  }
}

pub fn Ledger.is_missing(self, piece: Piece) -> Bool {
  not @holds(piece) and not @in_flight.has(piece)
}

pub fn Ledger.is_window_full(self) -> Bool { @in_flight.size == window }

pub fn Ledger.mark_sent(edit self, piece: Piece, checksum: u32) {
  proved require @is_missing(piece) and not @is_window_full()
  proved require piece.number < @piece_count(piece.kind)
  claim @in_flight.get(piece) == checksum
  claim every other: Piece { @holds(other) == (old self).holds(other) }
  claim every other: Piece {
    @is_missing(other) == (other != piece and (old self).is_missing(other))
  }

  @in_flight[piece] = checksum
}

pub type Outcome = accepted | damaged | not_in_flight

// `checksum` is the one that the reader computed, or none if it threw the piece away.
pub fn Ledger.answer(edit self, piece: Piece, checksum: u32?) -> Outcome {
  claim (result is :not_in_flight) == not (old @in_flight).has(piece)
  claim (result is :accepted) == (checksum is some(sum) and (old @in_flight).get(piece) == sum)
  claim every other: Piece {
    @holds(other) == ((old self).holds(other) or (other == piece and result is :accepted))
  }

  claim every other: Piece {
    @in_flight.has(other) == (other != piece and (old @in_flight).has(other))
  }

  claim if result is not :damaged {
    every other: Piece { @is_missing(other) == (old self).is_missing(other) }
  }

  claim if result is :not_in_flight { identical(self, old self) }

  expected = @in_flight.swap_remove(piece) else return :not_in_flight
  if checksum != expected { return :damaged }
  match piece.kind {
    :text => @held_text.add(piece.number)
    :shape => @held_shapes.add(piece.number)
  }

  :accepted
}

pub data NoSuchPiece {}

// Records pieces that the reader says it holds. One that's in flight still needs its answer.
pub fn Ledger.add_held(edit self, kind: Kind, spans: [Span]) fails NoSuchPiece {
  claim every piece: Piece {
    @holds(piece)
      == ((old self).holds(piece)
        or (succeeds and piece.kind == kind and is_listed(spans, piece.number)))
  }

  claim identical(@in_flight, old @in_flight)
  claim fails == any span in spans { span.last >= @piece_count(kind) }
  claim if fails { identical(self, old self) }

  match kind {
    :text => add_all(edit @held_text, @text_piece_count, spans)
    :shape => add_all(edit @held_shapes, @shape_count, spans)
  }
}

// Returns the numbers that the spans list. A piece that's in flight still needs its answer.
pub fn Ledger.forget(edit self, kind: Kind, spans: [Span]) -> BitSet fails NoSuchPiece {
  claim every piece: Piece {
    @holds(piece)
      == ((old self).holds(piece)
        and not (succeeds and piece.kind == kind and is_listed(spans, piece.number)))
  }

  claim if succeeds {
    every number: Size { result.has(number) == is_listed(spans, number) }
  }

  claim identical(@in_flight, old @in_flight)
  claim fails == any span in spans { span.last >= @piece_count(kind) }
  claim if fails { identical(self, old self) }

  var numbers = BitSet.new()
  add_all(edit numbers, if kind is :text { @text_piece_count } else { @shape_count }, spans)
  match kind {
    :text => @held_text.remove_all(numbers)
    :shape => @held_shapes.remove_all(numbers)
  }

  numbers
}

fn add_all(edit numbers: BitSet, piece_count: Size, spans: [Span]) fails NoSuchPiece {
  claim fails == any span in spans { span.last >= piece_count }
  claim if fails { identical(numbers, old numbers) }
  claim every number: Size {
    numbers.has(number) == ((old numbers).has(number) or (succeeds and is_listed(spans, number)))
  }

  if spans.any(span => span.last >= piece_count) { fail NoSuchPiece {} }
  for at, span in spans {
    invariant every number: Size {
      numbers.has(number) == ((old numbers).has(number) or is_listed(spans[..at], number))
    }

    _ = numbers.add_range(span.first, span.last + 1)
  }
}
