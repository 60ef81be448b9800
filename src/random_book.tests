// Makes up a font and a book in it, and works out what a reader should be sent. It calls none of
// the server's code.
import random { Rng }
import ./model { Expected, ExpectedPage, ExpectedShape }

const letters: List<Char> = ['ا', 'ب', 'ل', 'ـ']
const marks: List<Char> = ['\u{64e}', '\u{653}', '\u{6d6}']
const non_letters: List<Char> = [' ', '\u{6dd}', '\u{661}']  // They have no joining rows.
const joiner: Char = '\u{200d}'
const non_joiner: Char = '\u{200c}'
const right_to_left_mark: Char = '\u{200f}'
const forms: List<Text> = ["isolated", "final", "initial", "medial"]

pub type RandomBook {
  joining_types: Map<Char, Char> = Map(),    // each letter's D, R, L, C or U
  shapes: Map<Text, ExpectedShape> = Map(),  // A merged shape's name is FIRST+SECOND.
  pub readonly pages: List<Text> = [],
}

pub fn new(seed: u64) -> RandomBook {
  var rng = random.new(seed), book = RandomBook {}
  for letter in letters {
    book.joining_types[letter] = pick(edit rng, "DDDRLCU".char_list())
  }

  // Each part is a component of the next, so with many of them a page overflows the window.
  for at in 0..pick(edit rng, [1, 4, 4, 80]) {
    book.add_shape("part{at}", if at == 0 { [] } else { [at - 1] })
  }

  letter_forms = letters.flat_map(letter => forms.map(form => "{letter}.{form}"))
  var names = letter_forms + (marks + non_letters).map(char => "{code_point(char)}")
  for _ in 0..pick(edit rng, [0, 30, 150]) {
    names.push_unique("{pick(edit rng, letter_forms)}+{pick(edit rng, letter_forms)}")
  }

  rng.shuffle(edit names)
  for name in names {
    // With so few to pick from, a shape often uses one twice.
    parts = List.filled_by(2, _ => rng.below(book.shapes.size))
    book.add_shape(name, List.filled_by(rng.below(5), _ => pick(edit rng, parts)))
  }

  book.pages = List.filled_by(3, _ => random_page(edit rng))
  book
}

fn pick<T: Copy>(edit rng: Rng, choices: [T]) -> T { choices[rng.below(choices.size)] }

fn code_point(char: Char) -> Text { Int(char).hex(4) }

fn RandomBook.add_shape(edit self, name: Str, components: [Int]) {
  @shapes[name] = ExpectedShape { components, outline: "outline of {name}" }
}

fn random_page(edit rng: Rng) -> Text {
  invisibles = [joiner, non_joiner, right_to_left_mark, '\n']
  chars = letters + letters + letters + marks + non_letters + invisibles
  text = List.filled_by(rng.below(24), _ => "{pick(edit rng, chars)}").join("")
  if text.is_empty() { "" } else { "{text}\n" }
}

pub fn RandomBook.joining_file(self) -> Text {
  @joining_types.map((letter, code) => "{code_point(letter)}; LETTER; {code}; GROUP\n").join("")
}

pub fn RandomBook.shapes_file(self) -> Text {
  names = @shapes.keys()
  var file = ""
  for name, shape in @shapes {
    components = shape.components.map(number => names[number]).join(" ")
    file.add("shape; {name}; {components}; {shape.outline}\n")
  }

  for letter in letters {
    file.add("letter; {code_point(letter)}; {forms.map(form => "{letter}.{form}").join("; ")}\n")
  }

  for char in marks + non_letters { file.add("letter; {code_point(char)}; {code_point(char)}\n") }
  for name in names {
    if name.cut('+') is (first, some(second)) { file.add("merge; {first}; {second}; {name}\n") }
  }

  file
}

pub fn RandomBook.expected(self) -> Expected {
  Expected {
    pages: @pages.map(text => ExpectedPage { text, words: @words_for(text.char_list()) }),
    shapes: @shapes.values(),
  }
}

fn RandomBook.words_for(self, chars: [Char]) -> List<Text> {
  var names =
    chars.map(char => if (marks + non_letters).has(char) { code_point(char) } else { "-" })

  // Letters join and merge as if the marks weren't there.
  positions = List
    .filled_by(chars.size, at => at)
    .filter(at => not marks.has(chars[at]) and chars[at] != right_to_left_mark)
  bare = positions.map(at => chars[at])
  for index, at in positions {
    if not letters.has(chars[at]) { continue }
    is_joined_before = @joins(bare.get(index - 1) else ' ', chars[at])
    is_joined_after = @joins(chars[at], bare.get(index + 1) else ' ')
    names[at] = "{chars[at]}.{forms[Int(is_joined_before) + 2 * Int(is_joined_after)]}"

    before = positions.get(index - 1) else continue
    merged = "{names[before]}+{names[at]}"
    if @shapes.has(merged) {
      names[before] = merged
      names[at] = "+"
    }
  }

  numbered = @shapes.keys()
  names.map(name => if numbered.find(name) is some(number) { "{number}" } else { name })
}

fn RandomBook.joins(self, first: Char, second: Char) -> Bool {
  (first == joiner or @joining_types.get(first) is some('D' | 'L' | 'C'))
    and (second == joiner or @joining_types.get(second) is some('D' | 'R' | 'C'))
}
