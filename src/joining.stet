// Works out each letter's form from its neighbors, by section 9.2 of the Unicode Standard.
// Text is in reading order, so the letter before another is on its right.
import unicode
import ./records { Invalid }

pub table JoiningType | code: Str | joins_previous: Bool | joins_next: Bool {
  dual                | "D"       | true                 | true
  right               | "R"       | true                 | false
  left                | "L"       | false                | true
  join_causing        | "C"       | true                 | true
  non_joining         | "U"       | false                | false
  transparent         | "T"       | false                | false
}

pub type Form = isolated | final | initial | medial

table form_of(is_joined_to_previous: Bool, is_joined_to_next: Bool) -> Form {
  false | false => :isolated
  true  | false => :final
  false | true  => :initial
  true  | true  => :medial
}

pub type JoiningTable { types: Map<Char, JoiningType> }
  claim every char, listed in @types { is_safe_type(char, listed) }

// Reads a table in the format of Unicode's ArabicShaping.txt.
pub fn parse(file: Str) -> JoiningTable fails Invalid {
  var types = Map<Char, JoiningType>()
  for record in records.parse(file) {
    [code_point, _, code, _] =
      record.fields[..] else fail record.invalid("expected `CODE POINT; NAME; TYPE; GROUP`")

    char = record.char(code_point)
    if types.has(char) {
      fail record.invalid("the character {code_point} is listed twice")
    }

    listed = JoiningType.all.first_where(each => each.code == code)
      else fail record.invalid("the type has to be D, R, L, C, U or T")

    if required_type(char) is some(required) and listed != required {
      fail record.invalid("{records.name_of(char)} has to have the type {required.code}")
    }

    types[char] = listed
  }

  JoiningTable { types }
}

const zero_width_non_joiner: Char = '\u{200c}'
const zero_width_joiner: Char = '\u{200d}'

// Any other type for one of these characters would misdraw the letters around it.
fn required_type(char: Char) -> JoiningType? {
  claim every each: JoiningType {
    is_safe_type(char, each) == (result is none or result == each)
  }

  if char is '\n' | ' ' or char == zero_width_non_joiner { return :non_joining }
  if char == zero_width_joiner { return :join_causing }
  if is_combining_mark(char) and is_in_arabic_block(char) { :transparent } else { none }
}

// It may be of any script.
pub fn is_combining_mark(char: Char) -> Bool {
  unicode.category(char) is :nonspacing_mark | :spacing_mark | :enclosing_mark
}

fn is_in_arabic_block(char: Char) -> Bool {
  match char {
    '\u{600}'..='\u{6ff}' | '\u{750}'..='\u{77f}' => true      // Arabic, and its supplement
    '\u{870}'..='\u{8ff}' | '\u{10ec0}'..='\u{10eff}' => true  // the three extended blocks
    '\u{fb50}'..='\u{fdff}' | '\u{fe70}'..='\u{feff}' => true  // presentation forms
    '\u{1ee00}'..='\u{1eeff}' => true                          // mathematical symbols
    else => false
  }
}

// These signs, such as the end of an ayah, enclose or span the digits after them. They're format
// characters, but they're drawn, and Unicode's own table gives them the type U.
pub fn goes_before_number(char: Char) -> Bool {
  char is '\u{600}'..='\u{605}' | '\u{6dd}' | '\u{890}' | '\u{891}' | '\u{8e2}'
}

// Every combining mark in Unicode's Arabic blocks. They're written out, so that the claims don't
// rest on the joining table, or on the categories that the code looks up.
pub spec fn is_arabic_combining_mark(char: Char) -> Bool {
  match char {
    '\u{64b}'..='\u{652}' => true              // the tanwin, fatha, damma, kasra, shadda and sukun
    '\u{653}'..='\u{655}' => true              // the madda, and the hamzas above and below
    '\u{656}'..='\u{65f}' | '\u{670}' => true  // other vowel signs, and the dagger alef
    '\u{610}'..='\u{61a}' => true              // honorifics and small Quranic signs

    // The Quranic marks of pausing and recitation.
    '\u{6d6}'..='\u{6dc}' | '\u{6df}'..='\u{6e4}' => true
    '\u{6e7}'..='\u{6e8}' | '\u{6ea}'..='\u{6ed}' => true

    // More Quranic marks and vowel signs, from the extended blocks.
    '\u{897}'..='\u{89f}' | '\u{8ca}'..='\u{8e1}' | '\u{8e3}'..='\u{8ff}' => true
    '\u{10efa}'..='\u{10eff}' => true
    else => false
  }
}

pub fn JoiningTable.has_row_for(self, char: Char) -> Bool { @types.has(char) }

// Letters never join or merge across these: a line's end, a space and a non-joiner.
pub spec fn is_gap(char: Char) -> Bool { char is '\n' | ' ' | '\u{200c}' }

spec fn is_safe_type(char: Char, joining_type: JoiningType) -> Bool {
  if is_gap(char) { return joining_type is :non_joining }
  if is_arabic_combining_mark(char) { return joining_type is :transparent }
  char != '\u{200d}' or joining_type is :join_causing
}

// A character that the table leaves out gets Unicode's default.
pub fn JoiningTable.type_of(self, char: Char) -> JoiningType {
  claim if @types.get(char) is some(listed) { result == listed }

  // With any table, letters join across a vowel mark and to a joiner, but not across a gap.
  claim is_safe_type(char, result)

  // Unless the table says otherwise, they don't join across a digit or punctuation either, and
  // nothing else joins.
  claim if not @types.has(char) and char != '\u{200d}' {
    match char {
      '!'..='~' | '\u{a0}' | '«' | '»' => result is :non_joining
      '\u{60c}' | '\u{61b}' | '\u{61f}' | '\u{660}'..='\u{66d}' => result is :non_joining
      else => result is :transparent | :non_joining
    }
  }

  // Nor do they join across anything else that can be seen in the Arabic blocks, apart from a mark.
  claim if not @types.has(char) and is_in_arabic_block(char) {
    (result is :transparent)
      == (is_arabic_combining_mark(char) or unicode.is_default_ignorable(char))
  }

  if @types.get(char) is some(listed) { return listed }
  if char == zero_width_joiner { return :join_causing }
  if char == zero_width_non_joiner or goes_before_number(char) { return :non_joining }
  match unicode.category(char) {
    :nonspacing_mark | :enclosing_mark | :format => :transparent
    else => :non_joining
  }
}

// Two characters are joined if they reach toward each other, with only marks between them.
pub spec fn are_joined(types: [JoiningType], first: Int, second: Int) -> Bool {
  0 <= first < second < types.size
    and types[first].joins_next
    and types[second].joins_previous
    and every between in first + 1..second { types[between] is :transparent }
}

// Returns a form for each character. A mark's is `isolated`.
pub fn forms(types: [JoiningType]) -> List<Form> {
  claim result.size == types.size
  claim every at in 0..types.size {
    (result[at] is :final | :medial) == any before in 0..at { are_joined(types, before, at) }
  }

  claim every at in 0..types.size {
    (result[at] is :initial | :medial)
      == any after in 0..types.size { are_joined(types, at, after) }
  }

  List.filled_by(types.size, at => form_of(joins_back(types, at), joins_ahead(types, at)))
}

// Only a letter searches for its neighbor, so a long run of marks is crossed just twice.
fn joins_back(types: [JoiningType], at: Size) -> Bool {
  require at < types.size
  claim result == any before in 0..at { are_joined(types, before, at) }

  if not types[at].joins_previous { return false }
  for before in reverse 0..at {
    if types[before] is not :transparent { return types[before].joins_next }
  }

  false
}

fn joins_ahead(types: [JoiningType], at: Size) -> Bool {
  require at < types.size
  claim result == any after in 0..types.size { are_joined(types, at, after) }

  if not types[at].joins_next { return false }
  for after in at + 1..types.size {
    if types[after] is not :transparent { return types[after].joins_previous }
  }

  false
}
