// The ten signs that go before a number, such as the end of an ayah.
import server/scenarios
import ./helpers/sample { words_by_piece, words_sent_for }

const signs = "\u{600}\u{601}\u{602}\u{603}\u{604}\u{605}\u{6dd}\u{890}\u{891}\u{8e2}"

// The sample's font, in which the sign gets shape 162, and each kind of digit 1 gets 163.
fn shapes_with_sign(sign: Char) -> Text {
  sample.shapes_file + """
    shape; sign; ; o
    shape; one; ; o
    letter; {Int(sign).hex(4)}; sign
    letter; 0661; one
    letter; 06F1; one
    letter; 0031; one
    """
}

test "letters don't join or merge across a number's sign that has no joining row" with scenarios {
  sign = each(signs.char_list())
  (page, words) = each(("ب{sign}ب", "81 162 81 -"), ("\u{644}{sign}\u{627}", "57 162 11 -"))
  sample.with_server_stopped(shapes: shapes_with_sign(sign), () => {
    expect words_sent_for(page) == words
  })
}

test "a joining row for a number's sign is believed" with scenarios {
  joining = sample.joining_file + "06DD; N; T; G"
  sample.with_server_stopped(shapes: shapes_with_sign('\u{6dd}'), joining: joining, () => {
    expect words_sent_for("ب\u{6dd}ب") == "83 162 82 -"
  })
}

test "a piece ends earlier to keep an end-of-ayah sign with its number" with scenarios {
  joining = sample.joining_file + each("", "06DD; N; U; G")
  sample.with_server_stopped(shapes: shapes_with_sign('\u{6dd}'), joining: joining, () => {
    expect words_by_piece("لا ".repeat(85) + "\u{6dd}\u{661}", piece_size: 256)
      == ["139 + 156 ".repeat(85).trim(), "162 163 -"]
  })
}

test "a sign and its number may be longer than a piece, and other digits are cut" with scenarios {
  line = "\u{628} \u{6dd}\u{661}\u{6f1}1 \u{661}\u{661}"
  (row, pieces) = each(
    ("", "81, 156, 162 163 163 163, 156, 163, 163, -"),
    ("06DD; N; T; G", "81, 156 162 163 163 163, 156, 163, 163, -"),
  )
  joining = sample.joining_file + row
  sample.with_server_stopped(shapes: shapes_with_sign('\u{6dd}'), joining: joining, () => {
    expect words_by_piece(line, piece_size: 1).join(", ") == pieces
  })
}
