const listed = """
  # Unicode; Schematic Name; Joining Type; Joining Group

  0627; ALEF; R; ALEF
  0628; BEH; D; BEH
  0640; TATWEEL; C; No_Joining_Group
  A872; PHAGS-PA SUPERFIXED LETTER RA; L; No_Joining_Group
  """

fn forms_in(text: Str) -> List<Form> {
  joining = parse(listed)
  forms(text.char_list().map(char => joining.type_of(char)))
}

test "a letter's form depends on both of its neighbors" {
  expect forms_in("") == []
  expect forms_in("ببب") == [:initial, :medial, :final]
  expect forms_in("باب") == [:initial, :final, :isolated]
  expect forms_in("ب\u{a872}ب") == [:isolated, :initial, :final]
  expect forms_in("ـبـ") == [:initial, :medial, :final]
}

test "letters join across vowel marks" {
  expect forms_in("ب\u{651}\u{64e}ب\u{64f}") == [:initial, :isolated, :isolated, :final, :isolated]
}

test "letters don't join across a space, a line's end, a hamza or a non-joiner" {
  gap = each(" ", "\n", "ء", "\u{200c}")
  expect forms_in("ب{gap}ب") == [:isolated, :isolated, :isolated]
}

test "a joiner gives a letter its joined form" {
  expect forms_in("\u{200d}ب\u{200d}")[1] == :medial
}

test "a bad row is refused with its line" {
  row = each("0629; TEH MARBUTA; R", "0629; X; Q; X", "D800; X; R; X", "0628; BEH; R; BEH")
  expect parse("0628; BEH; D; BEH\n\n{row}") fails Invalid { line: 3, .. }
}

// The first and last code points of the Arabic blocks, from Unicode's Blocks.txt.
const arabic_blocks: List<(Int, Int)> = [
  (0x600, 0x6ff),
  (0x750, 0x77f),
  (0x870, 0x89f),
  (0x8a0, 0x8ff),
  (0xfb50, 0xfdff),
  (0xfe70, 0xfeff),
  (0x10ec0, 0x10eff),
  (0x1ee00, 0x1eeff),
]

fn accepted_types(code_point: Int) -> Text {
  var accepted = ""
  for code in "DRLCUT".chars {
    _ = parse("{code_point.hex(4)}; NAME; {code}; GROUP") catch _ { continue }
    accepted.push_char(code)
  }

  accepted
}

test "a mark of the Arabic blocks has to be transparent, and the rest of them may have any type" {
  (first, last) = each(arabic_blocks)
  for code_point in first..=last {
    char = Char.of(u32(code_point)) else panic("it's a character")
    is_mark = unicode.category(char) is :nonspacing_mark | :spacing_mark | :enclosing_mark
    expect accepted_types(code_point) == if is_mark { "T" } else { "DRLCUT" }
  }
}

test accepted_types {
  0x000a => "U"
  0x0020 => "U"
  0x200c => "U"
  0x200d => "C"
  0x000d => "DRLCUT"
  0x00a0 => "DRLCUT"
  0x0301 => "DRLCUT"  // a Latin mark
  0x0730 => "DRLCUT"  // a Syriac mark
  0x2069 => "DRLCUT"
}
