// Runs generated sessions against the model reader.
import ./book
import ./font
import ./joining
import ./manuscript
import ./model { Answer, Expected, ListFault, Reader }
import ./piece { Kind }
import ./random_book
import ./tiny_font

table Key | text: Str {
  alef    | "ا"
  beh     | "ب"
  teh     | "ت"
  lam     | "ل"
  fatha   | "\u{64e}"
  shadda  | "\u{651}"
  space   | " "
  newline | "\n"
}

type SmallSize = Int where 1 <= it <= 6

// A u8 chooses among the pages, the shapes or the unanswered pieces.
type Step =
  | answer(u8, Answer)
  | acknowledge_all
  | turn_to(u8)
  | reconnect(lost_shape: u8?)
  | list_shapes(u8, u8)
  | list_unanswered(u8)
  | list_wrongly(Kind, ListFault)
  | list_copies(Kind, u8)
  | copy_font
  | forget(Kind, u8, u8)
  | ask_cost(u8)
  | check_cost(u8, u8)
  | restart(redrawn: u8?, piece_size: SmallSize)

// What the server is started with.
data Setup { joining_file: Text, shapes_file: Text, pages: List<Text>, piece_size: SmallSize }

fn Setup.load(self) -> Library {
  typeface = font.parse(joining.parse(@joining_file), @shapes_file)
  source = manuscript.parse("font: any\n" + @pages.join("---\n"))
  only_book = Frozen.of(book.new(source, Frozen.of(typeface), @piece_size))
  Library { books: Map.of_pairs([("any", only_book)]) }
}

// One reader's connection, without the socket.
type Link { shelf: Library, reader: Reader, session: Delivery? = none }

fn Link.send(edit self, lines: Str) {
  for line in lines.lines() {
    command = protocol.parse_command(line) else panic("the reader sent {line}")
    if reply_to(command, @shelf, edit @session, () => {}) is some(reply) { @reader.receive(reply) }
    edit open = @session else panic("the reader begins by opening a book")
    while open.next_message() is some(message) { @reader.receive(protocol.encode(message)) }
  }
}

fn Link.connect(edit self, page_number: Int) {
  @session = none
  @send(@reader.connect("any") + @reader.read(page_number))
}

fn Link.acknowledge_all(edit self) {
  for _ in 0..@reader.unanswered_count() { @send(@reader.answer(0, :acknowledge)) }
}

fn Link.finish(edit self) {
  while @reader.unanswered_count() > 0 { @acknowledge_all() }
}

// Asks what the pages cost, and then reads them.
fn Link.check_cost(edit self, first_page: Int, last_page: Int) {
  @send("cost {first_page} {last_page}")
  @send(@reader.read(first_page, last_page))
  @finish()
  expect @reader.quoted_cost == @reader.actual_cost()
}

// The payloads come from another reader, who reads the whole book. The span may end just past them.
fn Link.forget(edit self, kind: Kind, from: u8, to: u8) {
  var second = Link { shelf: @shelf, reader: Reader(@reader.book) }
  second.connect(1)
  second.finish()
  payloads = second.reader.payloads(kind.name)
  (one, other) = (Int(from) % (payloads.size + 1), Int(to) % (payloads.size + 1))
  @send(@reader.forget(kind.name, min(one, other), max(one, other), payloads))
}

fn redraw(edit setup: Setup, edit reader: Reader, number: Int) {
  outline = reader.book.shapes[number].outline
  setup.shapes_file = setup.shapes_file.replace("; {outline}\n", "; new {outline}\n")
  reader.expect_outline(number, "new {outline}")
}

fn check_session(take setup: Setup, expected: Expected, steps: [Step]) {
  shape_count = expected.shapes.size
  var link = Link { shelf: setup.load(), reader: Reader(expected) }, first_page = 1
  link.connect(first_page)
  for step in steps {
    count = link.reader.unanswered_count()
    match step {
      :answer(choice, answer) => {
        if count > 0 { link.send(link.reader.answer(Int(choice) % count, answer)) }
      }
      :acknowledge_all => link.acknowledge_all()
      :turn_to(choice) => {
        first_page = 1 + Int(choice) % setup.pages.size
        link.send(link.reader.read(first_page))
      }
      :reconnect(lost_shape) => {
        if lost_shape is some(choice) { link.reader.lose_shape(Int(choice) % shape_count) }
        link.connect(first_page)
      }
      :list_shapes(from, to) => {
        (one, other) = (Int(from) % shape_count, Int(to) % shape_count)
        link.send(link.reader.list_shapes(min(one, other), max(one, other)))
      }
      :list_unanswered(choice) => {
        if count > 0 { link.send(link.reader.list_unanswered(Int(choice) % count)) }
      }
      :list_wrongly(kind, fault) => link.send(link.reader.list_wrongly(kind.name, fault))
      :list_copies(kind, choice) => link.send(link.reader.list_copies(kind.name, choice))
      :copy_font => link.reader.copy_font()
      :forget(kind, from, to) => link.forget(kind, from, to)
      :ask_cost(choice) => link.send("cost {1 + Int(choice) % setup.pages.size}")
      :check_cost(from, to) => {
        (one, other) = (1 + Int(from) % setup.pages.size, 1 + Int(to) % setup.pages.size)
        link.check_cost(min(one, other), max(one, other))
        link.send(link.reader.read(first_page))
      }
      :restart(redrawn, piece_size) => {
        if redrawn is some(choice) {
          redraw(edit setup, edit link.reader, Int(choice) % shape_count)
        }

        setup.piece_size = piece_size
        link.shelf = setup.load()
        link.connect(first_page)
      }
    }

    // A later `read` would hide a page that has stalled.
    expect link.reader.unanswered_count() > 0 or link.reader.ready_pages.last() == setup.pages.size
  }

  link.finish()
  expect link.reader.ready_pages == [1, 2, 3].filter(page => page >= first_page)
}

test "whatever a reader does, it's sent what the model says, and gets to the end" (
  keys: [List<Key>; 3],
  piece_size: SmallSize,
  steps: [Step],
) {
  pages = keys.map(page => page.map(key => key.text).join("") + "\n")
  setup = Setup {
    joining_file: tiny_font.joining_file,
    shapes_file: tiny_font.shapes_file,
    pages,
    piece_size,
  }

  check_session(setup, model.in_tiny_font(pages), steps)
}

fn setup_of(made_up: random_book.RandomBook, piece_size: SmallSize) -> Setup {
  Setup {
    joining_file: made_up.joining_file(),
    shapes_file: made_up.shapes_file(),
    pages: made_up.pages,
    piece_size,
  }
}

test "a reader is sent what the model says, whatever the font" (
  seed: u64,
  piece_size: SmallSize,
  steps: [Step],
) {
  made_up = random_book.new(seed)
  check_session(setup_of(made_up, piece_size), made_up.expected(), steps)
}

// Few generated sessions get this far by themselves.
test "a reader that comes back with its copies after a correction is told the exact cost" (
  seed: u64,
  piece_sizes: [SmallSize; 2],
  choices: [u8; 5],
  answers: [(u8, Answer)],
) {
  made_up = random_book.new(seed)
  var steps: List<Step> = [
    :check_cost(0, 2),
    :restart(choices[0], piece_sizes[1]),
    :list_copies(:text, ~choices[1]),
    :list_copies(:shape, ~choices[2]),
    :turn_to(1),
  ]
  for (choice, answer) in answers { steps.push(:answer(choice, answer)) }
  steps.push(:check_cost(choices[3], choices[4]))
  check_session(setup_of(made_up, piece_sizes[0]), made_up.expected(), steps)
}

test "a reader that forgets held and kept pieces partway through a page gets just those again" (
  seed: u64,
  piece_size: SmallSize,
  rounds: [(Kind, [u8; 3], Answer)],
) {
  made_up = random_book.new(seed)
  var steps: List<Step> = [:check_cost(0, 2), :list_copies(:text, 255), :list_copies(:shape, 255)]
  for at, (kind, choices, answer) in rounds {
    steps.push(:forget(kind, choices[0], choices[1]))
    steps.push(if at == 0 { :turn_to(0) } else { :answer(choices[2], answer) })
  }

  steps.push(:acknowledge_all)
  steps.push(:check_cost(0, 2))
  check_session(setup_of(made_up, piece_size), made_up.expected(), steps)
}
