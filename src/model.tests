// A reading app, which checks all that it's sent against the spec. It calls none of the server's
// code.
import codec
import crc
import sha256
import ./tiny_font

// What a book should come to. A page has a word for each character, as a piece of text does.
pub data Expected { pages: List<ExpectedPage>, shapes: List<ExpectedShape> }
pub data ExpectedPage { text: Text, words: List<Text> }
pub data ExpectedShape { components: List<Int>, outline: Text }

fn Expected.needed_shapes(self, page_number: Int) -> Set<Int> {
  var needed = Set.of(@pages[page_number - 1].words.filter_map(word => word.to_int()))
  for number, shape in reverse @shapes {
    if needed.has(number) { needed.extend(shape.components) }
  }

  needed
}

fn ExpectedShape.payload(self) -> Text {
  var words = List<Text>()
  for number in @components { words.push("{number}") }
  words.join(" ") + "\n" + @outline
}

data Received { kind: Text, number: Int, checksum: u32, payload: Text }
data SentList { kind: Text, version: Text, is_in_range: Bool = true }
data SentKeep { kind: Text, fingerprints: List<Text> }

fn fingerprint_of(payload: Str) -> Text { codec.hex(sha256.sha256(payload)).first_bytes(16) }

pub type Reader {
  pub readonly book: Expected,
  held: Map<(Text, Int), Text> = Map(),
  versions: Map<Text, Text> = Map(),
  piece_counts: Map<Text, Int> = Map(),
  input: List<u8> = [],
  unanswered: List<Received> = [],
  sent_lists: List<SentList> = [],           // those that have had no reply yet
  wanted_pages: List<Int> = [],              // The first is the one that's being read.
  page_pieces: List<Int> = [],               // the numbers of the text that has come for that page
  pub readonly ready_pages: List<Int> = [],  // since the last `read`
  sent_in_full: List<Received> = [],         // since the last `read`

  // Each payload that came and isn't forgotten, from any edition or revision, by its fingerprint.
  copies: Map<Text, Text> = Map(),
  kept: Set<(Text, Text)> = Set(),  // kinds and fingerprints
  sent_keeps: List<SentKeep> = [],  // those that have had no reply yet
  pub readonly quoted_cost: Text = "",
}

pub fn Reader.new(take book: Expected) -> Reader { Reader { book } }

// Returns the lines that begin a connection. Whatever was unanswered on the last one is lost.
pub fn Reader.connect(edit self, book_name: Str) -> Text {
  @input.clear()
  @unanswered.clear()
  @sent_lists.clear()
  @sent_keeps.clear()
  @kept.clear()
  @wanted_pages.clear()
  var lines = "open {book_name}\n"
  for (kind, number) in @held.keys() { lines.add(@list(kind, "{number}")) }
  lines
}

fn Reader.list(edit self, kind: Str, spans: Str) -> Text {
  @send_list(SentList { kind, version: @versions[kind] }, spans)
}

fn Reader.send_list(edit self, list: SentList, spans: Str) -> Text {
  @sent_lists.push(list)
  "have {list.kind} {list.version} {spans}\n"
}

// Gets shapes some other way, as from another book in the same font, and lists them.
pub fn Reader.list_shapes(edit self, first: Int, last: Int) -> Text {
  for number in first..=last { @held[("shape", number)] = @book.shapes[number].payload() }
  @list("shape", "{first}-{last}")
}

// Stores a piece that has come, and lists it, though it still owes an answer.
pub fn Reader.list_unanswered(edit self, at: Size) -> Text {
  piece = @unanswered[at]
  @held[(piece.kind, piece.number)] = piece.payload
  @list(piece.kind, "{piece.number}")
}

// Lists some of its copies under this kind, whichever kind they came as. Each bit of `choice` picks
// every eighth copy.
pub fn Reader.list_copies(edit self, kind: Str, choice: u8) -> Text {
  var fingerprints: List<Text> = ["0123456789abcdef"]
  for at, fingerprint in @copies.keys() {
    if ((choice >> (at % 8)) & 1) == 1 { fingerprints.push(fingerprint) }
  }

  @sent_keeps.push(SentKeep { kind, fingerprints })
  "keep {kind} {fingerprints.join(" ")}\n"
}

// Gets a copy of each shape some other way, without learning its number.
pub fn Reader.copy_font(edit self) {
  for shape in @book.shapes { @copies[fingerprint_of(shape.payload())] = shape.payload() }
}

// What has come in full since the last `read`, in the words of a reply to `cost`.
pub fn Reader.actual_cost(self) -> Text {
  totals = ["text", "shape"].map(kind => {
    pieces = @sent_in_full.filter(piece => piece.kind == kind)
    "{kind} {pieces.size} {pieces.sum(piece => piece.payload.size)}"
  })

  "cost {totals.join(" ")}"
}

pub type ListFault = unknown_version | other_kinds_version | past_the_end

// Lists every piece of one kind, in a way that has to be refused.
pub fn Reader.list_wrongly(edit self, kind: Str, fault: ListFault) -> Text {
  version: Text = match fault {
    :unknown_version => "0123456789abcdef"
    :other_kinds_version => @versions[if kind == "text" { "shape" } else { "text" }]
    :past_the_end => @versions[kind]
  }

  count = @piece_counts[kind]
  is_in_range = fault is not :past_the_end
  numbers = List.filled_by(if is_in_range { count } else { count + 1 }, number => "{number}")
  @send_list(SentList { kind, version, is_in_range }, numbers.join(" "))
}

// The publisher has changed this shape. The app isn't told, and keeps what it holds.
pub fn Reader.expect_outline(edit self, number: Int, outline: Str) {
  @book.shapes[number].outline = outline
}

// Drops a shape from storage without telling the server, as an app may between connections.
pub fn Reader.lose_shape(edit self, number: Int) { @held.swap_remove(("shape", number)) }

// Throws those pieces away, with its copies of them. `payloads` has every piece of that kind, since
// the reader may not know which number a copy has today. A span past the end has to be refused.
pub fn Reader.forget(edit self, kind: Str, first: Int, last: Int, payloads: [Text]) -> Text {
  is_in_range = last < payloads.size
  if is_in_range {
    for number in first..=last {
      @held.swap_remove((kind, number))
      @kept.swap_remove((kind, fingerprint_of(payloads[number])))
      @copies.swap_remove(fingerprint_of(payloads[number]))
    }
  }

  @sent_lists.push(SentList { kind, version: @versions[kind], is_in_range })
  "forget {kind} {first}-{last}\n"
}

// Every piece's payload, by its number. The reader has to have read the whole book.
pub fn Reader.payloads(self, kind: Str) -> List<Text> {
  if kind == "shape" { return @book.shapes.map(shape => shape.payload()) }
  List.filled_by(@piece_counts[kind], number => @held[(kind, number)])
}

pub fn Reader.read(edit self, first_page: Int, last_page: Int? = none) -> Text {
  page_count = (last_page else @book.pages.size) + 1 - first_page
  @wanted_pages = List.filled_by(page_count, at => first_page + at)
  @page_pieces.clear()
  @ready_pages.clear()
  @sent_in_full.clear()
  if last_page is some(last) { "read {first_page} {last}\n" } else { "read {first_page}\n" }
}

pub fn Reader.unanswered_count(self) -> Int { @unanswered.size }

pub type Answer = acknowledge | wrong_checksum | retry

pub fn Reader.answer(edit self, at: Size, answer: Answer) -> Text {
  Received { kind, number, checksum, payload } = @unanswered.remove(at)
  if answer is not :acknowledge { @kept.swap_remove((kind, fingerprint_of(payload))) }
  match answer {
    :retry => "retry {kind} {number}\n"
    :wrong_checksum => "ack {kind} {number} {Int(checksum ^ 1).hex(8)}\n"
    :acknowledge => {
      @held[(kind, number)] = payload
      "ack {kind} {number} {Int(checksum).hex(8)}\n"
    }
  }
}

pub fn Reader.receive(edit self, bytes: [u8]) {
  @input.extend(bytes)
  while @input.find('\n') is some(line_size) {
    line = @input[..line_size].utf8_lossy()
    var size = line_size + 1
    match line.words().list() {
      ["opened", _, "text", revision, text_count, "shape", edition, shape_count] => {
        @note_version("text", revision, int(text_count))
        @note_version("shape", edition, int(shape_count))
      }
      ["ok"] | ["error", _] => @check_list_reply(line)
      ["bye", "shutdown"] => {}
      ["ready", page, first, count] => @check_ready(int(page), int(first), int(count))
      ["kept", digits] => @check_kept(digits)
      ["same", kind, number, fingerprint] => @check_same(kind, int(number), fingerprint)
      ["cost", ..] => @quoted_cost = line
      [kind, number, payload_size, checksum] => {
        payload = (@input.slice(size, size + int(payload_size) + 1) else return).utf8_lossy()
        size += payload.size
        @check_piece(kind, int(number), checksum, payload.trim_suffix("\n"))
      }
      else => panic("the server sent {line}")
    }

    @input.remove_range(0, size)
  }
}

fn int(word: Str) -> Int { word.to_int() else panic("{word} isn't a number") }

fn Reader.note_version(edit self, kind: Str, version: Str, piece_count: Int) {
  if @versions.get(kind) != version { @held.retain((key, _) => key.0 != kind) }
  @versions[kind] = version
  @piece_counts[kind] = piece_count
}

fn Reader.check_list_reply(edit self, line: Str) {
  list = @sent_lists.remove(0)
  if list.version != @versions[list.kind] {
    expect line == "error stale"
  } else {
    expect line == if list.is_in_range { "ok" } else { "error no-such-piece" }
  }
}

fn Reader.check_kept(edit self, digits: Str) {
  SentKeep { kind, fingerprints } = @sent_keeps.remove(0)
  expect digits.size == fingerprints.size

  in_font = @book.shapes.map(shape => fingerprint_of(shape.payload()))
  for at, fingerprint in fingerprints {
    if kind == "shape" {
      expect digits[at] == if in_font.has(fingerprint) { '1' } else { '0' }
    }

    @kept.add((kind, fingerprint))
  }
}

fn Reader.check_same(edit self, kind: Str, number: Int, fingerprint: Str) {
  expect @kept.has((kind, fingerprint))
  payload = @copies[fingerprint]
  @check_due(kind, number, crc.crc32(0, "{kind} {number}\n{payload}"), payload)
}

fn Reader.check_piece(edit self, kind: Str, number: Int, checksum_hex: Str, payload: Str) {
  checksum = crc.crc32(0, "{kind} {number}\n{payload}")
  expect Int(checksum).hex(8) == checksum_hex
  expect not @kept.has((kind, fingerprint_of(payload)))
  @copies[fingerprint_of(payload)] = payload
  @sent_in_full.push(Received { kind, number, checksum, payload })
  @check_due(kind, number, checksum, payload)
}

fn Reader.check_due(edit self, kind: Str, number: Int, checksum: u32, payload: Str) {
  expect not @held.has((kind, number))
  expect not @unanswered.any(each => each.kind == kind and each.number == number)
  expect @unanswered.size < 64

  page_number = @wanted_pages.first() else panic("{kind} {number} came, and no page was asked for")
  if kind == "shape" {
    expect payload == @book.shapes[number].payload()
    expect @book.needed_shapes(page_number).has(number)
  } else {
    @page_pieces.push(number)
  }

  @unanswered.push(Received { kind, number, checksum, payload })
}

fn Reader.check_ready(edit self, page_number: Int, first: Int, count: Int) {
  var words = List<Text>(), text = ""
  for number in first..first + count {
    (shape_line, characters) = @held[("text", number)].cut('\n')
    piece_text = characters else panic("a piece of text has no characters")
    expect number == first or not (is_attached(piece_text.char_list()[0]) or shape_line[0] == '+')
    for word in shape_line.words() { words.push(word) }
    text.add(piece_text)
  }

  page = @book.pages[page_number - 1]
  expect text == page.text and words == page.words
  for number in @book.needed_shapes(page_number) {
    expect @held.get(("shape", number)) == @book.shapes[number].payload()
  }

  expect @page_pieces.all(number => first <= number < first + count)
  expect @wanted_pages.remove(0) == page_number
  @page_pieces.clear()
  @ready_pages.push(page_number)
}

fn is_mark(char: Char) -> Bool { char is '\u{64e}' | '\u{651}' | '\u{653}' | '\u{6d6}' }

// A mark may follow a joiner, a non-joiner or a right-to-left mark.
fn is_attached(char: Char) -> Bool {
  is_mark(char) or char is '\u{200c}' | '\u{200d}' | '\u{200f}'
}

// The fields of each shape's row in the font.
const rows: List<List<Text>> = tiny_font.shapes_file.lines()
  .filter(line => line.starts_with("shape"))
  .map(line => line.split(';').map(field => "{field.trim()}"))

fn number_of(name: Str) -> Int {
  rows.find_where(row => row[1] == name) else panic("no {name}")
}

pub fn in_tiny_font(pages: [Text]) -> Expected {
  Expected {
    pages: pages.map(text => ExpectedPage { text, words: shape_words(text) }),
    shapes: rows.map(row => ExpectedShape {
      components: row[2].words().map(name => number_of(name)),
      outline: row[3],
    }),
  }
}

fn shape_words(page: Str) -> List<Text> {
  chars = page.char_list()
  List.filled_by(chars.size, at => {
    before = chars[..at].filter(char => not is_mark(char)).last() else ' '
    after = chars[at + 1..].filter(char => not is_mark(char)).first() else ' '
    name = shape_name(before, chars[at], after)
    if name is "+" | "-" { name } else { "{number_of(name)}" }
  })
}

fn shape_name(before: Char, char: Char, after: Char) -> Text {
  is_joined = before is 'ب' | 'ت' | 'ل'
  end_form = if is_joined { "final" } else { "isolated" }
  inner_form = if is_joined { "medial" } else { "initial" }
  form = if after is 'ا' | 'ب' | 'ت' | 'ل' { inner_form } else { end_form }
  match char {
    'ا' => if before == 'ل' { "+" } else { "alef.{end_form}" }
    'ل' => if after == 'ا' { "lam-alef.{end_form}" } else { "lam.{form}" }
    'ب' => "beh.{form}"
    'ت' => "teh.{form}"
    '\u{64e}' => "fatha"
    '\u{651}' => "shadda"
    ' ' => "space"
    else => "-"
  }
}
