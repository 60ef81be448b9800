// Which rows of a font stop the server, and how those that it accepts are drawn.
import server/scenarios { write_file }
import ./helpers/client { ask, send, words_in }
import ./helpers/machine { expect_no_start, start_server }
import ./helpers/sample { words_sent_for }

const veh_rows = """
  shape; veh.isol; ; o
  shape; veh.fina; ; o
  shape; veh.init; ; o
  shape; veh.medi; ; o
  letter; 06A4; veh.isol; veh.fina; veh.init; veh.medi
  """

const two_lams_rows = """
  shape; ll; ; o
  shape; llh; ; o
  merge; lam-body.init; lam-body.medi; ll
  """

test "a letter with joined shapes and no joining row stops the server, though no book has it"
    with scenarios {
  sample.with_server_stopped(shapes: sample.shapes_file + veh_rows, () => {
    expect_no_start(
      sample.shapes_path,
      "line 241: U+06A4 has a joined shape, so it needs a row in joining.txt",
    )
  })
}

test "a letter is joined as its row says" with scenarios {
  (code, words) = each(("D", "133 14 164 64 84 30 -"), ("U", "133 14 162 63 84 30 -"))
  joining = sample.joining_file + "06A4; VEH; {code}; FEH"
  sample.with_server_stopped(shapes: sample.shapes_file + veh_rows, joining: joining, () => {
    expect words_sent_for("نوڤمبر") == words
  })
}

test "the tatweel needs its joining row too" with scenarios {
  without_tatweel = sample.joining_file.replace("0640; TATWEEL; C; No_Joining_Group\n", "")
  sample.with_server_stopped(joining: without_tatweel, () => {
    expect_no_start(sample.shapes_path, "line 226: U+0640 has a joined shape")
  })
}

test "a digit needs no joining row, nor does a letter with only an isolated shape" with scenarios {
  shapes = sample.shapes_file + "shape; x; ; o\nletter; 0061; x\nletter; 0031; x; x; x; x"
  sample.with_server_stopped(shapes: shapes, () => { expect words_sent_for("a1") == "162 162 -" })
}

test "a wrong type for a line's end, a space, a joiner or a mark stops the server" with scenarios {
  (code_point, wrong, right) = each(
    ("000A", "T", "U"),
    ("0020", "T", "U"),
    ("200C", "T", "U"),
    ("200D", "T", "C"),
    ("064E", "U", "T"),
  )
  sample.with_server_stopped(joining: sample.joining_file + "{code_point}; N; {wrong}; G", () => {
    expect_no_start(sample.joining_path, "line 39: U+{code_point} has to have the type {right}")
  })
}

// The last three rows are from Unicode's own table.
test "rows with the right types leave the edition and the revision as they were" with scenarios {
  rows = """
    000A; N; U; G
    0020; N; U; G
    200C; N; U; G
    200D; N; C; G
    064E; N; T; G
    0600; N; U; G
    06DD; N; U; G
    2069; N; U; G
    """
  sample.with_server_stopped(joining: sample.joining_file + rows, () => {
    start_server()
    expect send("a", "open nile\n")
      == "opened 4 text {sample.revision} 4 shape {sample.edition} 162\n"
  })
}

test "a merge of two marks stops the server" with scenarios {
  shapes = sample.shapes_file + "shape; x; ; o\nmerge; shadda; fatha; x"
  sample.with_server_stopped(shapes: shapes, () => {
    expect_no_start(sample.shapes_path, "line 238: the shape shadda can't merge")
  })
}

test "a merge of a pair and a third letter stops the server, and the pair's own doesn't"
    with scenarios {
  shapes = sample.shapes_file + "{two_lams_rows}\nmerge; ll; heh-body.fina; llh"
  sample.with_server_stopped(shapes: shapes, () => {
    expect_no_start(sample.shapes_path, "line 240: the shape ll can't merge")

    write_file(sample.shapes_path, sample.shapes_file + two_lams_rows)
    expect words_sent_for("الله") == "11 162 + 22 -"
  })
}

test "a merge may come before its letter row, and be of punctuation" with scenarios {
  shapes = sample.shapes_file + "shape; x; ; o\nshape; xx; ; o\nmerge; x; x; xx\nletter; 0021; x"
  sample.with_server_stopped(shapes: shapes, () => { expect words_sent_for("!!") == "163 + -" })
}

test "a font that's cut short above its merges is served unmerged" with scenarios {
  shapes = sample.shapes_file.lines().first_items(227).join("\n") + "\n"
  sample.with_nile_open(shapes: shapes, () => {
    expect ask("have text {sample.revision} 0") == ["error stale"]
    expect ask(sample.have_all_shapes) == ["ok"]
    expect words_in(send("a", "read 1 1\n")) == ["59 150 12 -"]
  })
}
