// A reading app for books in the tiny font, which checks all that it's sent against the spec. It
// calls none of the server's code.
import crc
import ./tiny_font

data Received { kind: Text, number: Int, checksum: u32, payload: Text }

pub type Reader {
  pages: List<Text>,
  held: Map<(Text, Int), Text> = Map(),
  versions: Map<Text, Text> = Map(),
  input: List<u8> = [],
  unanswered: List<Received> = [],
  pub readonly ready_pages: List<Int> = [],  // since the last `read`
}

pub fn Reader.new(pages: [Text]) -> Reader { Reader { pages: copy pages } }

// Returns the lines that begin a connection. Whatever was unanswered on the last one is lost.
pub fn Reader.connect(edit self, book_name: Str) -> Text {
  @input.clear()
  @unanswered.clear()
  var lines = "open {book_name}\n"
  for (kind, number), _ in @held { lines.add("have {kind} {@versions[kind]} {number}\n") }
  lines
}

// Drops a shape from storage, as an app may between connections.
pub fn Reader.forget_shape(edit self, number: Int) { @held.swap_remove(("shape", number)) }

pub fn Reader.read(edit self, first_page: Int) -> Text {
  @ready_pages.clear()
  "read {first_page}\n"
}

pub fn Reader.unanswered_count(self) -> Int { @unanswered.size }

pub type Answer = keep | wrong_checksum | retry

pub fn Reader.answer(edit self, at: Size, answer: Answer) -> Text {
  Received { kind, number, checksum, payload } = @unanswered.remove(at)
  match answer {
    :retry => "retry {kind} {number}\n"
    :wrong_checksum => "ack {kind} {number} {Int(checksum ^ 1).hex(8)}\n"
    :keep => {
      @held[(kind, number)] = payload
      "ack {kind} {number} {Int(checksum).hex(8)}\n"
    }
  }
}

pub fn Reader.receive(edit self, bytes: [u8]) {
  @input.extend(bytes)
  while @input.find('\n') is some(line_size) {
    line = @input[..line_size].utf8_lossy()
    var size = line_size + 1
    match line.words().list() {
      ["opened", _, "text", revision, _, "shape", edition, _] => {
        @versions = Map.of_pairs([("text", revision), ("shape", edition)])
      }
      ["ok"] | ["bye", "shutdown"] => {}
      ["ready", page, first, count] => @check_ready(int(page), int(first), int(count))
      [kind, number, payload_size, checksum] => {
        payload = (@input.slice(size, size + int(payload_size) + 1) else return).utf8_lossy()
        size += payload.size
        @check_piece(kind, int(number), checksum, payload.trim_suffix("\n"))
      }
      else => panic("the server sent {line}")
    }

    @input.remove_range(0, size)
  }
}

fn int(word: Str) -> Int { word.to_int() else panic("{word} isn't a number") }

fn Reader.check_piece(edit self, kind: Str, number: Int, checksum_hex: Str, payload: Str) {
  checksum = crc.crc32(0, "{kind} {number}\n{payload}")
  expect Int(checksum).hex(8) == checksum_hex
  expect not @held.has((kind, number))
  expect not @unanswered.any(each => each.kind == kind and each.number == number)
  if kind == "shape" {
    expect payload.ends_with("\no{number}")
    expect @pages.any(page => needed_shapes(page).has(number))
  }

  @unanswered.push(Received { kind, number, checksum, payload })
}

fn Reader.check_ready(edit self, page_number: Int, first: Int, count: Int) {
  var words = List<Text>(), text = ""
  for number in first..first + count {
    (shape_line, characters) = @held[("text", number)].cut('\n')
    piece_text = characters else panic("a piece of text has no characters")
    expect number == first or not (is_mark(piece_text.char_list()[0]) or shape_line[0] == '+')
    for word in shape_line.words() { words.push(word) }
    text.add(piece_text)
  }

  page = @pages[page_number - 1]
  expect text == page and words == shape_words(page)
  expect needed_shapes(page).all(number => @held.has(("shape", number)))
  @ready_pages.push(page_number)
}

fn is_mark(char: Char) -> Bool { char is '\u{64e}' | '\u{651}' }

// The fields of each shape's row in the font.
const rows: List<List<Text>> = tiny_font.shapes_file.lines()
  .filter(line => line.starts_with("shape"))
  .map(line => line.split(';').map(field => "{field.trim()}"))

fn number_of(name: Str) -> Int {
  rows.find_where(row => row[1] == name) else panic("no {name}")
}

fn needed_shapes(page: Str) -> List<Int> {
  shape_words(page).filter_map(word => word.to_int()).flat_map(number => with_parts(number))
}

fn with_parts(number: Int) -> List<Int> {
  rows[number][2].words().list().flat_map(name => with_parts(number_of(name))) + [number]
}

fn shape_words(page: Str) -> List<Text> {
  chars = page.char_list()
  List.filled_by(chars.size, at => {
    before = chars[..at].filter(char => not is_mark(char)).last() else ' '
    after = chars[at + 1..].filter(char => not is_mark(char)).first() else ' '
    name = shape_name(before, chars[at], after)
    if name is "+" | "-" { name } else { "{number_of(name)}" }
  })
}

fn shape_name(before: Char, char: Char, after: Char) -> Text {
  is_joined = before is 'ب' | 'ت' | 'ل'
  end_form = if is_joined { "final" } else { "isolated" }
  inner_form = if is_joined { "medial" } else { "initial" }
  form = if after is 'ا' | 'ب' | 'ت' | 'ل' { inner_form } else { end_form }
  match char {
    'ا' => if before == 'ل' { "+" } else { "alef.{end_form}" }
    'ل' => if after == 'ا' { "lam-alef.{end_form}" } else { "lam.{form}" }
    'ب' => "beh.{form}"
    'ت' => "teh.{form}"
    '\u{64e}' => "fatha"
    '\u{651}' => "shadda"
    ' ' => "space"
    else => "-"
  }
}
