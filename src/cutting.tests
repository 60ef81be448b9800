import ./font
import ./properties { chars_with }
import ./tiny_font

fn payloads(text: Str, size: PieceSize) -> List<Text> {
  cut(shaping.shape_page(tiny_font.new(), text.char_list()), size).map(piece => piece.payload())
}

test "letters keep their joined forms when a word is cut" {
  expect payloads("ببب\n", 9) == ["7 8 6 -\nببب\n"]
  expect payloads("ببب", 1) == ["7\nب", "8\nب", "6\nب"]
  expect payloads("", 1) == []
}

test "a cut moves back to keep a letter with its marks" {
  expect payloads("تب\u{651}\u{64e}ا", 3) == ["11\nت", "8 22 21\nب\u{651}\u{64e}", "14\nا"]
}

test "a merged pair with its marks stays whole, even if it's larger than a piece" {
  expect payloads("ل\u{64e}ا\u{64e}ب", 1) == ["19 21 + 21\nل\u{64e}ا\u{64e}", "5\nب"]
}

test "a mark that follows a joiner stays with its letter" {
  expect payloads("ب\u{200d}\u{64e}", 1) == ["7 - 21\nب\u{200d}\u{64e}"]
  expect payloads("ب\u{200c}\u{64e}", 1) == ["5 - 21\nب\u{200c}\u{64e}"]
}

fn smallest_pieces(text: Str, joining_file: Str = "") -> List<Text> {
  cut_text(text, joining_file, 1)
}

// Returns the characters of each piece. One shape draws them all.
fn cut_text(text: Str, joining_file: Str, size: PieceSize) -> List<Text> {
  rows = Set.of(text.char_list()).map(char => {
    form_count = if unicode.is_letter(char) { 1 } else { 4 }  // A joined letter would need a row.
    "\nletter; {Int(char).hex(4)}{"; dot".repeat(form_count)}"
  })

  typeface = font.parse(joining.parse(joining_file), "shape; dot; ; o" + rows.join(""))
  pieces = cut(shaping.shape_page(typeface, text.char_list()), size)
  pieces.map(piece => piece.glyphs.map(glyph => "{glyph.char}").join(""))
}

test "a mark that's written over a tatweel stays with its letter" {
  expect smallest_pieces("ه\u{64e}ـ\u{670}ذا", "0640; TATWEEL; C; None")
    == ["ه\u{64e}ـ\u{670}", "ذ", "ا"]
}

// This row is from Unicode's own table.
test "a mark that follows the end of an isolate stays with its letter" {
  row = "2069; POP DIRECTIONAL ISOLATE; U; No_Joining_Group"
  expect smallest_pieces("ب\u{2069}\u{64e}ا", row) == ["ب\u{2069}\u{64e}", "ا"]
}

test "a vowel that Unicode calls a letter stays with the letter that it's written on" {
  // The small waw, the small yeh, and the presentation form of a shadda with a fatha.
  vowel = each("\u{6e5}", "\u{6e6}", "\u{fc60}")
  expect smallest_pieces("له{vowel} ") == ["ل", "ه{vowel}", " "]
}

test "every Arabic diacritic stays with its letter, however it's encoded" {
  diacritics = Set.of(chars_with("Diacritic") + chars_with("Mark"))
  arabic = chars_with("Script_Extensions=Arabic").filter(char => {
    // A presentation form stands for its marks, over a space or a tatweel.
    marks = unicode.nfkd("{char}").char_list().filter(part => part is not ' ' | 'ـ')
    not marks.is_empty() and marks.all(mark => diacritics.has(mark))
  })

  expect ['\u{64e}', '\u{6e5}', '\u{fe77}'].all(char => arabic.has(char))
  cut_off = arabic.filter(char => smallest_pieces("ب{char}").size > 1)
  expect cut_off.map(char => Int(char).hex(4)) == []
}

test "a vowel, a madda, a hamza or a Quranic mark stays with its letter, whatever its joining type" {
  mark = each("\u{64e}\u{653}\u{654}\u{655}\u{615}\u{6d6}\u{6ed}\u{8f0}".char_list())
  var glyphs = shaping.shape_page(tiny_font.new(), ['ب', 'ا'])
  joining_type = each(joining.JoiningType.all)
  glyphs.insert(1, Glyph { char: mark, joining_type, drawing: :alone(0) })
  expect cut(glyphs, 1).map(piece => piece.payload()) == ["7 0\nب{mark}", "14\nا"]
}

test "another script's mark stays with its letter even if the joining table is wrong about it" {
  expect smallest_pieces("e\u{301}s", "0301; ACUTE; U; None") == ["e\u{301}", "s"]
}

test "a sign keeps a number that fills a page, and such digits alone are cut" {
  digits = "1".repeat(60_000)
  expect smallest_pieces("\u{6dd}{digits}\n").map(piece => piece.char_count()) == [60_001, 1]
  expect smallest_pieces(digits).size == 60_000
}

test "just the ten signs keep a number, and just the three kinds of digit make one" {
  signs = "\u{600}\u{601}\u{602}\u{603}\u{604}\u{605}\u{6dd}\u{890}\u{891}\u{8e2}"
  digits = "0123456789٠١٢٣٤٥٦٧٨٩۰۱۲۳۴۵۶۷۸۹"
  expect chars_with("Format").filter(char => smallest_pieces("{char}1").size == 1)
    == signs.char_list()

  candidates = chars_with("Number") + chars_with("Punctuation") + ['\u{6ef}', '\u{6fa}']
  expect candidates.filter(char => smallest_pieces("\u{6dd}{char}").size == 1) == digits.char_list()
}

// Each part has to stay whole, and a cut may come between any two.
table Phrase       | parts: Str {
  letter           | "ب"
  bare_number      | "،|1|١|۱"
  bare_sign        | "\u{6dd}"
  short_number     | "\u{6dd}١"
  long_number      | "\u{6dd}1١۱1"
  spaced_number    | "\u{6dd}| |1"
  marked_number    | "\u{6dd}1\u{64e}|1"
  separated_number | "\u{6dd}\u{200f}|1"
}

test "each piece has as many whole numbers as fit, whatever the sign's joining type" (
  phrases: [Phrase],
  size: SmallSize,
  joining_type: joining.JoiningType,
) {
  var text = phrases.map(phrase => phrase.parts).join("|")
  if joining_type is :transparent { text = text.replace("|\u{6dd}", "\u{6dd}") }

  var expected = List<Text>()
  for part in text.split('|') {
    if expected.last() is some(last) and last.char_count() + part.char_count() <= size {
      expected[expected.size - 1].add(part)
    } else if not part.is_empty() {
      expected.push(part)
    }
  }

  expect cut_text(text.replace("|", ""), "06DD; N; {joining_type.code}; G", size) == expected
}

table Key | char: Char {
  alef    | 'ا'
  beh     | 'ب'
  lam     | 'ل'
  fatha   | '\u{64e}'
  shadda  | '\u{651}'
  joiner  | '\u{200d}'
  space   | ' '
}

type SmallSize = Int where 1 <= it <= 6

test "pieces hold whole graphemes, and fit unless they can't be cut" (
  keys: [Key],
  size: SmallSize,
) {
  pieces = cut(shaping.shape_page(tiny_font.new(), keys.map(key => key.char)), size)
  texts = pieces.map(piece => piece.glyphs.map(glyph => "{glyph.char}").join(""))
  expect texts.sum(text => unicode.grapheme_count(text)) == unicode.grapheme_count(texts.join(""))
  for at, piece in pieces {
    merged_count = piece.glyphs.count(glyph => glyph.drawing is :first_of_pair(_))
    expect merged_count == piece.glyphs.count(glyph => glyph.drawing is :second_of_pair)
    expect piece.glyphs.size <= size or unicode.grapheme_count(texts[at]) - merged_count == 1
  }
}
