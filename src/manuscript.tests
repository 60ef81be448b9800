test "a book is split at its page breaks, and may have a blank page" {
  expect parse("\u{feff}font: naskh\r\nباب\r\n\r\nلا\r\n---\r\n--- \r\nب") == Manuscript {
    font_name: "naskh",
    pages: [
      PageText { first_line: 2, text: "باب\n\nلا\n" },
      PageText { first_line: 6, text: "" },
      PageText { first_line: 7, text: "ب\n" },
    ],
  }
}

test "a book has to name its font" {
  expect parse(each("", "باب\n")) fails Invalid { line: 1, .. }
}

test "a page may be as large as the limit, and no larger" {
  full = "font: naskh\n" + "x".repeat(max_page_bytes - 1) + "\n"
  expect parse(full).pages[0].text.size == max_page_bytes
  expect parse(full + "\n") fails Invalid { line: 3, .. }
}
