import ./book
import ./font { Font }
import ./joining
import ./manuscript
import ./model { Answer, Expected, Reader }
import ./random_book
import ./tiny_font

table Key | text: Str {
  alef    | "ا"
  beh     | "ب"
  teh     | "ت"
  lam     | "ل"
  fatha   | "\u{64e}"
  shadda  | "\u{651}"
  space   | " "
  newline | "\n"
}

type SmallSize = Int where 1 <= it <= 6

// A u8 chooses among the pages, the shapes or the unanswered pieces.
type Step = answer(u8, Answer) | keep_all | turn_to(u8) | reconnect(forgotten: u8?)

// One reader's connection, without the socket.
type Link { shelf: Library, reader: Reader, session: Delivery? = none }

fn Link.send(edit self, lines: Str) {
  for line in lines.lines() {
    command = protocol.parse_command(line) else panic("the reader sent {line}")
    @reader.receive(run_command(command, @shelf, edit @session))
    edit open = @session else panic("the reader begins by opening a book")
    while open.next_message() is some(message) { @reader.receive(protocol.encode(message)) }
  }
}

fn Link.connect(edit self, page_number: Int) {
  @session = none
  @send(@reader.connect("any") + @reader.read(page_number))
}

fn Link.keep_all(edit self) {
  for _ in 0..@reader.unanswered_count() { @send(@reader.answer(0, :keep)) }
}

fn check_session(typeface: Font, expected: Expected, piece_size: SmallSize, steps: [Step]) {
  pages = expected.pages.map(page => page.text)
  source = manuscript.parse("font: any\n" + pages.join("---\n"))
  only_book = Frozen.of(book.new(source, Frozen.of(typeface), piece_size))
  shelf = Library { books: Map.of_pairs([("any", only_book)]) }

  var link = Link { shelf, reader: Reader(expected) }, first_page = 1
  link.connect(first_page)
  for step in steps {
    match step {
      :answer(choice, answer) => {
        count = link.reader.unanswered_count()
        if count > 0 { link.send(link.reader.answer(Int(choice) % count, answer)) }
      }
      :keep_all => link.keep_all()
      :turn_to(choice) => {
        first_page = 1 + Int(choice) % pages.size
        link.send(link.reader.read(first_page))
      }
      :reconnect(forgotten) => {
        if forgotten is some(choice) {
          link.reader.forget_shape(Int(choice) % expected.shapes.size)
        }

        link.connect(first_page)
      }
    }
  }

  while link.reader.unanswered_count() > 0 { link.keep_all() }
  expect link.reader.ready_pages == [1, 2, 3].filter(page => page >= first_page)
}

test "whatever a reader does, it's sent what the model says, and gets to the end" (
  keys: [List<Key>; 3],
  piece_size: SmallSize,
  steps: [Step],
) {
  pages = keys.map(page => page.map(key => key.text).join("") + "\n")
  check_session(tiny_font.new(), model.in_tiny_font(pages), piece_size, steps)
}

test "a reader is sent what the model says, whatever the font" (
  seed: u64,
  piece_size: SmallSize,
  steps: [Step],
) {
  made_up = random_book.new(seed)
  typeface = font.parse(joining.parse(made_up.joining_file()), made_up.shapes_file())
  check_session(typeface, made_up.expected(), piece_size, steps)
}
