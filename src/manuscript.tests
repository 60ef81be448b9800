import ./properties { chars_with }

test "a book is split at its page breaks, and may have a blank page" {
  expect parse("\u{feff}font: naskh\r\nباب\r\n\r\nلا\r\n---\r\n--- \r\nب") == Manuscript {
    font_name: "naskh",
    pages: [
      PageText { first_line: 2, text: "باب\n\nلا\n" },
      PageText { first_line: 6, text: "" },
      PageText { first_line: 7, text: "ب\n" },
    ],
  }
}

test "a book has to name its font" {
  expect parse(each("", "باب\n")) fails Invalid { line: 1, .. }
}

test "a page may be as large as the limit, and no larger" {
  full = "font: naskh\n" + "x".repeat(max_page_bytes - 1) + "\n"
  expect parse(full).pages[0].text.size == max_page_bytes
  expect parse(full + "\n") fails Invalid { line: 3, .. }
}

fn pages_around(line: [Char]) -> List<Text> {
  parse("font: naskh\na\n{Text.from_chars(line)}\r\nb").pages.map(page => page.text)
}

fn pick(chars: [Char], choice: u16) -> Char { chars[Int(choice) % chars.size] }

fn spaces() -> List<Char> { chars_with("White_Space").filter(char => char != '\n') }

fn invisibles() -> List<Char> { chars_with("Default_Ignorable_Code_Point") }

test "every space and invisible character may stand beside a page break" {
  for char in spaces() + invisibles() {
    expect pages_around([char, '-', '-', '-', char]) == ["a\n", "b\n"]
  }
}

test "only what can be seen decides whether a line is a page break, and any other is kept whole" (
  margins: [List<u16>; 2],
  hidden: [(u8, u16)],
) {
  seen = each("---", "", "--", "----", "- --", "--\u{a0}-", "---\u{64e}", "ب---")
  (all_spaces, all_invisibles) = (spaces(), invisibles())
  margin = margins.map(choices => choices.map(choice => pick(all_spaces, choice)))
  var line = margin[0] + seen.char_list() + margin[1]
  for (place, choice) in hidden {
    line.insert(Int(place) % (line.size + 1), pick(all_invisibles, choice))
  }

  if seen == "---" {
    expect pages_around(line) == ["a\n", "b\n"]
  } else {
    expect pages_around(line) == ["a\n{Text.from_chars(line)}\nb\n"]
  }
}
