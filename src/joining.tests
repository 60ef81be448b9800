const listed = """
  # Unicode; Schematic Name; Joining Type; Joining Group

  0627; ALEF; R; ALEF
  0628; BEH; D; BEH
  0640; TATWEEL; C; No_Joining_Group
  A872; PHAGS-PA SUPERFIXED LETTER RA; L; No_Joining_Group
  """

fn forms_in(text: Str) -> List<Form> {
  joining = parse(listed)
  forms(text.char_list().map(char => joining.type_of(char)))
}

test "a letter's form depends on both of its neighbors" {
  expect forms_in("") == []
  expect forms_in("ببب") == [:initial, :medial, :final]
  expect forms_in("باب") == [:initial, :final, :isolated]
  expect forms_in("ب\u{a872}ب") == [:isolated, :initial, :final]
  expect forms_in("ـبـ") == [:initial, :medial, :final]
}

test "letters join across vowel marks" {
  expect forms_in("ب\u{651}\u{64e}ب\u{64f}") == [:initial, :isolated, :isolated, :final, :isolated]
}

test "letters don't join across a space, a line's end, a hamza or a non-joiner" {
  gap = each(" ", "\n", "ء", "\u{200c}")
  expect forms_in("ب{gap}ب") == [:isolated, :isolated, :isolated]
}

test "a joiner gives a letter its joined form" {
  expect forms_in("\u{200d}ب\u{200d}")[1] == :medial
}

test "a bad row is refused with its line" {
  row = each("0629; TEH MARBUTA; R", "0629; X; Q; X", "D800; X; R; X", "0628; BEH; R; BEH")
  expect parse("0628; BEH; D; BEH\n\n{row}") fails Invalid { line: 3, .. }
}
