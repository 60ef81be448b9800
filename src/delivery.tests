import ./manuscript
import ./tiny_font

fn delivery_of(pages: Str) -> Delivery {
  source = manuscript.parse("font: tiny\n{pages}")
  new(Frozen.of(book.new(source, Frozen.of(tiny_font.new()), 2)))
}

// Takes all that there is to send, and names each message.
fn Delivery.drain(edit self) -> List<Text> {
  var names = List<Text>()
  while @next_message() is some(message) {
    names.push(match message {
      :parcel(parcel) => "{parcel.piece}"
      :same(parcel) => "same {parcel.piece}"
      :ready(number, _, _) => "ready {number}"
    })
  }

  names
}

fn Delivery.acknowledge(edit self, piece: Piece) {
  expect @answer(piece, @ledger.in_flight[piece]) == :accepted
}

fn Delivery.acknowledge_all(edit self) {
  for piece in @ledger.in_flight.keys() { @acknowledge(piece) }
}

const dot = Piece { kind: :shape, number: 0 }

test "a page isn't ready while any one piece is unanswered" {
  var delivery = delivery_of("ت")
  delivery.read(1, 1)
  expect delivery.drain() == ["text 0", "shape 0", "shape 1", "shape 2", "shape 9"]

  pieces = delivery.ledger.in_flight.keys()
  late = each(0..5)
  for at, piece in pieces {
    if at != late { delivery.acknowledge(piece) }
  }

  expect delivery.drain() == []
  delivery.acknowledge(pieces[late])
  expect delivery.drain() == ["ready 1"]
}

test "later pages bring only the shapes that are new" {
  var delivery = delivery_of("ا\n---\nب\n---\n---\nت\n---\nل")
  delivery.read(2, 4)
  expect delivery.drain() == ["text 1", "shape 0", "shape 2", "shape 5"]
  delivery.acknowledge_all()
  expect delivery.drain() == ["ready 2", "ready 3", "text 2", "shape 1", "shape 9"]
  delivery.acknowledge_all()
  expect delivery.drain() == ["ready 4"]
}

test "a damaged piece is sent again, and nothing else is" {
  var delivery = delivery_of("ب")
  delivery.read(1, 1)
  _ = delivery.drain()
  expect delivery.answer(dot, each(none, delivery.ledger.in_flight[dot] ^ 1)) == :damaged
  delivery.acknowledge_all()
  expect delivery.drain() == ["shape 0"]
  delivery.acknowledge_all()
  expect delivery.answer(dot, none) == :not_in_flight
  expect delivery.drain() == ["ready 1"]
}

test "turning to another page doesn't repeat a shape that's on its way" {
  var delivery = delivery_of("ب\n---\nت")
  delivery.read(1, 2)
  _ = delivery.drain()
  delivery.read(2, 2)
  expect delivery.drain() == ["text 1", "shape 1", "shape 9"]
  delivery.acknowledge_all()
  expect delivery.drain() == ["ready 2"]
}

test "a damaged piece withdraws its fingerprint, even if it came in full for another page" {
  var delivery = delivery_of("ب\n---\nا")
  delivery.read(1, 1)
  _ = delivery.drain()
  expect delivery.keep(:shape, [fingerprint_of("\no0")]) == [true]
  expect delivery.drain() == []

  delivery.read(2, 2)
  expect delivery.answer(dot, each(none, delivery.ledger.in_flight[dot] ^ 1)) == :damaged
  delivery.read(1, 1)
  expect delivery.drain() == ["shape 0"]
}

test "an answer to a piece that isn't on its way withdraws nothing" {
  var delivery = delivery_of("ب")
  _ = delivery.keep(:shape, [fingerprint_of("\no0")])
  expect delivery.answer(dot, none) == :not_in_flight
  delivery.read(1, 1)
  expect delivery.drain() == ["text 0", "same shape 0", "shape 2", "shape 5"]
}

test "no more than a window of pieces is unanswered" {
  var delivery = delivery_of(" ".repeat(200))
  delivery.read(1, 1)
  expect delivery.drain().size == 64
  delivery.acknowledge(Piece { kind: :text, number: 7 })
  expect delivery.drain() == ["text 64"]
}

test "pages outside the book are refused" {
  (first, last) = each((0, 1), (2, 1), (1, 3), (3, 3))
  var delivery = delivery_of("ب\n---\nت")
  expect delivery.read(first, last) fails NoSuchPage {}
}
