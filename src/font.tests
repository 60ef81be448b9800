import ./tiny_font

fn parse_shapes(file: Str, joining_file: Str = "") -> Font {
  parse(joining.parse(joining_file), file)
}

test "shapes are numbered in the order of their rows" {
  tiny = tiny_font.new()
  expect tiny.shapes.all[1] == Shape { components: [0, 0], outline: "o1" }
  expect tiny.shapes.all[9].payload() == "2 1\no9"
  expect Form.all.map(form => tiny.letters.get(('ب', form))) == [5, 6, 7, 8]
  expect Form.all.map(form => tiny.letters.get(('ا', form))) == [13, 14, none, none]
  expect tiny.merges.get((17, 14)) == 19
}

test "the edition changes with the shapes, and with nothing else" {
  edition = parse_shapes("shape; a; ; 1\nshape; b; a; 2").edition
  expect parse_shapes("# Renamed\nshape;x;;1\nshape;y;x;2\nletter;41;x").edition == edition

  changed = each(
    "shape; a; ; 1\nshape; b; a; 3",
    "shape; a; ; 1\nshape; b; ; 2",
    "shape; a; ; 10\nshape; b; ; 2",
    "shape; a; ; 1",
  )
  expect parse_shapes(changed).edition != edition
}

test "a bad row is refused with its line" {
  row = each(
    "glyph; b; ; 1",
    "shape; b; 1",
    "shape; b; ; 1; 2",
    "shape; ; ; 1",
    "shape; a; ; 1",
    "shape; b; b; 1",
    "shape; b; later; 1",
    "shape; b; ; " + "1".repeat(max_outline_bytes + 1),
    "letter; 42",
    "letter; 41; ; a",
    "letter; 42; b",
    "letter; 42; a; a; a; a; a",
    "letter; 110000; a",
    "merge; a; a; a",
    "merge; a; b; a",
  )
  file = "shape; a; ; 1\nletter; 41; a\nmerge; a; a; a\n{row}\nshape; later; ; 1"
  expect parse_shapes(file, "41; A; D; A\n42; B; D; B") fails Invalid { line: 4, .. }
}

test "a joining row is needed exactly by a letter that has a joined shape" {
  // The letters are of each of Unicode's five kinds, with the tatweel and the small waw.
  letters = ["0041", "0061", "01C5", "0640", "06E5", "06A4", "1E922"]
  others = ["0020", "0031", "060C", "064E", "0661", "200D", "2160", "E000"]
  code_point = each(letters[..] + others[..])
  (isolated, final, initial, medial) = (each("", "a"), each("", "a"), each("", "a"), each("", "a"))
  file = "shape; a; ; 1\nletter; {code_point}; {isolated}; {final}; {initial}; {medial}"

  if letters.has(code_point) and [final, initial, medial].has("a") {
    expect parse_shapes(file, "0628; BEH; D; BEH") fails e
      and "{e}".starts_with("line 2: U+{code_point} ")
  } else {
    expect parse_shapes(file) succeeds
  }

  codes = match code_point {
    "0020" => "U"
    "064E" => "T"
    "200D" => "C"
    else => "DRLCUT"
  }

  for code in codes.chars {
    expect parse_shapes(file, "{code_point}; X; {code}; X") succeeds
  }
}

table Owner          | code_point: Str | is_skipped: Bool {
  beh                | "0628"          | false
  comma              | "060C"          | false
  joiner             | "200D"          | false
  number_sign        | "0600"          | false  // by its row
  fatha              | "064E"          | true
  right_to_left_mark | "200F"          | true
  latin_a            | "0041"          | true  // by its row
}

test "a merge is accepted exactly if both shapes are given to characters that aren't skipped" (
  rows: [(Owner, Form, Bool)],
  is_merge_first: Bool,
) {
  var letter_rows = "", owners = Set<Owner>(), unusable: List<Text> = ["a", "b"]
  for (owner, form, is_a) in rows {
    if not owners.add(owner) { continue }
    shape = if is_a { "a" } else { "b" }
    letter_rows.add("letter; {owner.code_point};{";".repeat(Int(form))} {shape}\n")
    if not owner.is_skipped { unusable.retain(name => name != shape) }
  }

  // It doesn't help a shape to be a component of a letter's.
  start = "shape; a; ; 1\nshape; b; ; 2\nshape; ab; a b; 3\nletter; 42; ab\n"
  merge_row = "merge; a; b; ab\n"
  file = start + if is_merge_first { merge_row + letter_rows } else { letter_rows + merge_row }
  joining_file = "0628; BEH; D; BEH\n0600; NUMBER SIGN; U; None\n0041; A; T; None"
  if unusable.is_empty() {
    expect parse_shapes(file, joining_file).merges.get((0, 1)) == 2
  } else {
    line = if is_merge_first { 5 } else { 5 + owners.size }
    expect parse_shapes(file, joining_file) fails e
      and unusable.any(name => "{e}".starts_with("line {line}: the shape {name} "))
  }
}

test "a row may name as many components as the limit" {
  full = parse_shapes("shape; a; ; 1\nshape; b; {"a ".repeat(65_536)}; 2")
  expect full.shapes.all[1].payload() == "0 ".repeat(65_535) + "0\n2"
}

test "a font may have as many shapes as the limit, and no more" {
  full = List.filled_by(max_shapes, id => "shape; s{id}; ; 1\n").join("")
  expect parse_shapes(full).shapes.all.size == max_shapes
  expect parse_shapes(full + "shape; extra; ; 1") fails Invalid { line: 65_537, .. }
}
