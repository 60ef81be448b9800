import ./tiny_font

fn parse_shapes(file: Str, joining_file: Str = "") -> Font {
  parse(joining.parse(joining_file), file)
}

test "shapes are numbered in the order of their rows" {
  tiny = tiny_font.new()
  expect tiny.shapes.all[1] == Shape { components: [0], outline: "o1" }
  expect tiny.shapes.all[9].payload() == "2 1\no9"
  expect Form.all.map(form => tiny.letters.get(('ب', form))) == [5, 6, 7, 8]
  expect Form.all.map(form => tiny.letters.get(('ا', form))) == [13, 14, none, none]
  expect tiny.merges.get((17, 14)) == 19
}

test "the edition changes with the shapes, and with nothing else" {
  edition = parse_shapes("shape; a; ; 1\nshape; b; a; 2").edition
  expect parse_shapes("# Renamed\nshape;x;;1\nshape;y;x;2\nletter;41;x").edition == edition

  changed = each(
    "shape; a; ; 1\nshape; b; a; 3",
    "shape; a; ; 1\nshape; b; ; 2",
    "shape; a; ; 10\nshape; b; ; 2",
    "shape; a; ; 1",
  )
  expect parse_shapes(changed).edition != edition
}

test "a bad row is refused with its line" {
  row = each(
    "glyph; b; ; 1",
    "shape; b; 1",
    "shape; b; ; 1; 2",
    "shape; ; ; 1",
    "shape; a; ; 1",
    "shape; b; b; 1",
    "shape; b; later; 1",
    "shape; b; ; " + "1".repeat(max_outline_bytes + 1),
    "letter; 42",
    "letter; 41; ; a",
    "letter; 42; b",
    "letter; 42; a; a; a; a; a",
    "letter; 110000; a",
    "merge; a; a; a",
    "merge; a; b; a",
  )
  file = "shape; a; ; 1\nletter; 41; a\nmerge; a; a; a\n{row}\nshape; later; ; 1"
  expect parse_shapes(file, "41; A; D; A\n42; B; D; B") fails Invalid { line: 4, .. }
}

test "a joining row is needed exactly by a letter that has a joined shape" {
  // The letters are of each of Unicode's five kinds, with the tatweel and the small waw.
  letters = ["0041", "0061", "01C5", "0640", "06E5", "06A4", "1E922"]
  others = ["0020", "0031", "060C", "064E", "0661", "200D", "2160", "E000"]
  code_point = each(letters[..] + others[..])
  (isolated, final, initial, medial) = (each("", "a"), each("", "a"), each("", "a"), each("", "a"))
  file = "shape; a; ; 1\nletter; {code_point}; {isolated}; {final}; {initial}; {medial}"

  if letters.has(code_point) and [final, initial, medial].has("a") {
    expect parse_shapes(file, "0628; BEH; D; BEH") fails e
      and "{e}".starts_with("line 2: U+{code_point} ")
  } else {
    expect parse_shapes(file) succeeds
  }

  codes = match code_point {
    "0020" => "U"
    "064E" => "T"
    "200D" => "C"
    else => "DRLCUT"
  }

  for code in codes.chars {
    expect parse_shapes(file, "{code_point}; X; {code}; X") succeeds
  }
}

test "a font may have as many shapes as the limit, and no more" {
  full = List.filled_by(max_shapes, id => "shape; s{id}; ; 1\n").join("")
  expect parse_shapes(full).shapes.all.size == max_shapes
  expect parse_shapes(full + "shape; extra; ; 1") fails Invalid { line: 65_537, .. }
}
