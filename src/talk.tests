import ./book
import ./manuscript
import ./model { Answer, Reader }
import ./tiny_font

table Key | text: Str {
  alef    | "ا"
  beh     | "ب"
  teh     | "ت"
  lam     | "ل"
  fatha   | "\u{64e}"
  shadda  | "\u{651}"
  space   | " "
  newline | "\n"
}

type SmallSize = Int where 1 <= it <= 6
type TinyShape = Int where 0 <= it < 24

// A u8 chooses among the pages or the unanswered pieces.
type Step = answer(u8, Answer) | keep_all | turn_to(u8) | reconnect(forgotten: TinyShape?)

// One reader's connection, without the socket.
type Link { shelf: Library, reader: Reader, session: Delivery? = none }

fn Link.send(edit self, lines: Str) {
  for line in lines.lines() {
    command = protocol.parse_command(line) else panic("the reader sent {line}")
    @reader.receive(run_command(command, @shelf, edit @session))
    edit open = @session else panic("the reader begins by opening a book")
    while open.next_message() is some(message) { @reader.receive(protocol.encode(message)) }
  }
}

fn Link.connect(edit self, page_number: Int) {
  @session = none
  @send(@reader.connect("any") + @reader.read(page_number))
}

fn Link.keep_all(edit self) {
  for _ in 0..@reader.unanswered_count() { @send(@reader.answer(0, :keep)) }
}

test "whatever a reader does, it's sent what the model says, and gets to the end" (
  keys: [List<Key>; 3],
  piece_size: SmallSize,
  steps: [Step],
) {
  pages = keys.map(page => page.map(key => key.text).join("") + "\n")
  source = manuscript.parse("font: tiny\n" + pages.join("---\n"))
  only_book = Frozen.of(book.new(source, Frozen.of(tiny_font.new()), piece_size))
  shelf = Library { books: Map.of_pairs([("any", only_book)]) }

  var link = Link { shelf, reader: Reader(model.in_tiny_font(pages)) }, first_page = 1
  link.connect(first_page)
  for step in steps {
    match step {
      :answer(choice, answer) => {
        count = link.reader.unanswered_count()
        if count > 0 { link.send(link.reader.answer(Int(choice) % count, answer)) }
      }
      :keep_all => link.keep_all()
      :turn_to(choice) => {
        first_page = 1 + Int(choice) % pages.size
        link.send(link.reader.read(first_page))
      }
      :reconnect(forgotten) => {
        if forgotten is some(number) { link.reader.forget_shape(number) }
        link.connect(first_page)
      }
    }
  }

  while link.reader.unanswered_count() > 0 { link.keep_all() }
  expect link.reader.ready_pages == [1, 2, 3].filter(page => page >= first_page)
}
