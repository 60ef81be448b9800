// These tests run the real main on a simulated network, disk and clock.
import tasks
import server/scenarios {
  checkpoint, close, kill, run_command, send_sigterm, start, wait, write_bytes, write_file,
}
import ./model { Reader }
import ./scenes/helpers/client { ask, expect_bad_line, pieces_in, send }
import ./scenes/helpers/machine { arguments, expect_no_start, start_server }
import ./scenes/helpers/sample { fatha, first_text, lam_alef, words_by_piece, words_sent_for }
import ./scenes/helpers/tiny
import ./tiny_font

test "the books are listed with their numbers of pages and their fonts" with scenarios {
  tiny.with_server(() => { expect send("a", "books\n") == "books 1\nbook door 3 tiny\n" })
}

// These checksums come from Python's zlib.crc32.
test "a page is sent in checked pieces, and is ready once they're acknowledged" with scenarios {
  tiny.with_server(() => {
    expect send("a", "open door\n") == "opened 3 text {tiny.revision} 6 shape {tiny.edition} 24\n"
    expect send("a", "read 2 2\n")
      == [
        "text 2 14 e85888dd\n19 21 +\nل\u{64e}ا\n",
        "text 3 3 c9710441\n-\n\n\n",
        "shape 19 4 7c3a2502\n\no19\n",
        "shape 21 4 84776603\n\no21\n",
      ].join("")

    expect send("a", "ack text 2 e85888dd\nack text 3 c9710441\nack shape 21 84776603\n") == ""
    expect send("a", "retry shape 19\n") == "shape 19 4 7c3a2502\n\no19\n"
    expect send("a", "ack shape 19 84776603\n") == "shape 19 4 7c3a2502\n\no19\n"
    expect send("a", "ack shape 19 7c3a2502\n") == "ready 2 2 2\n"
    expect send("a", "retry shape 19\n") == "error not-in-flight\n"
    expect send("a", "read 2 2\n") == "ready 2 2 2\n"
  })
}

test "a reader that reconnects after a restart gets only what it lacks" with scenarios {
  tiny.with_server(() => {
    kill()
    start([])
    _ = send("a", "open door\n")
    expect send("a", "have shape {tiny.edition} 0 2-5 14\nhave text {tiny.revision} 0\n")
      == "ok\nok\n"
    expect pieces_in(send("a", "read 1\n")) == ["text 1", "shape 7"]
  })
}

test "a reader that holds a shape but not its components gets them" with scenarios {
  tiny.with_server(() => {
    reply = send(
      "a",
      "open door\nhave shape {tiny.edition} 1-23\nhave text {tiny.revision} 0-5\nread 3\n",
    )
    expect pieces_in(reply) == ["shape 0"] and not reply.contains("ready")
  })
}

test "a reader that holds everything is only told that each page is ready" with scenarios {
  tiny.with_server(() => {
    _ = send("a", "open door\nhave shape {tiny.edition} 0-23\nhave text {tiny.revision} 0-5\n")
    expect send("a", "read 1\n") == "ready 1 0 2\nready 2 2 2\nready 3 4 2\n"
  })
}

test "a list that names a piece that doesn't exist is refused whole" with scenarios {
  tiny.with_server(() => {
    _ = send("a", "open door\n")
    expect send("a", "have shape {tiny.edition} 19 24\nhave text {tiny.revision} 2-6\n")
      == "error no-such-piece\n".repeat(2)
    expect pieces_in(send("a", "read 2 2\n")) == ["text 2", "text 3", "shape 19", "shape 21"]
  })
}

test "a new edition makes held shapes stale, and a new revision makes held text stale"
    with scenarios {
  (path, contents, replies, pieces) = each(
    (
      "fonts/tiny/shapes.txt",
      tiny_font.shapes_file.replace("o19", "redrawn"),
      "error stale\nok\n",
      "text 3, shape 19, shape 21",
    ),
    ("books/door.txt", "font: tiny\nب\n---\nلا\n", "ok\nerror stale\n", "text 1, text 2"),
  )
  tiny.with_server(() => {
    write_file("library/{path}", contents)
    start([])
    _ = send("a", "open door\n")
    expect send("a", "have shape {tiny.edition} 0-23\nhave text {tiny.revision} 0-2\n") == replies
    expect pieces_in(send("a", "read 2 2\n")).join(", ") == pieces
  })
}

test "held shapes count for another book only if it's in the same font" with scenarios {
  tiny.with_server(() => {
    write_file("library/fonts/bold/joining.txt", tiny_font.joining_file)
    write_file("library/fonts/bold/shapes.txt", tiny_font.shapes_file.replace("o19", "bold"))
    write_file("library/books/loud.txt", "font: bold\nلا\n")
    write_file("library/books/quiet.txt", "font: tiny\nلا\n")
    start([])

    quiet = send("a", "open quiet\nhave shape {tiny.edition} 19\nread 1\n")
    expect pieces_in(quiet) == ["text 0", "text 1"]

    loud = send("b", "open loud\nhave shape {tiny.edition} 19\nread 1\n")
    expect loud.contains("\nerror stale\n") and loud.ends_with("\nbold\n")
    expect pieces_in(loud) == ["text 0", "text 1", "shape 19"]
  })
}

fn door_reader() -> Reader { Reader(model.in_tiny_font(tiny.door_pages)) }

// Connects, and acknowledges each piece from `first_page` on, until the server goes quiet or away.
fn read_on(connection: Str, take reader: Reader, first_page: Int) -> Reader {
  var lines = reader.connect("door") + reader.read(first_page)
  while not lines.is_empty() {
    reply = write_bytes(connection, lines, 1s)
    reader.receive(reply.bytes())
    lines = List.filled_by(reader.unanswered_count(), _ => reader.answer(0, :keep)).join("")
    if reply.is_closed() { break }
  }

  close(connection)
  reader
}

test "readers at the same time each get their own pages and shapes" with scenarios {
  tiny.with_server(() => {
    readers = simulate(only: [], () => {
      tasks.map_index(3, i => read_on("reader-{i}", door_reader(), i + 1))
    })

    expect readers.map(reader => reader.ready_pages) == [[1, 2, 3], [2, 3], [3]]
  })
}

// A server that crashes is started again when `simulate` returns.
test "a reader continues after a crash or a lost connection" with scenarios {
  tiny.with_server(() => {
    interrupted = simulate(() => read_on("a", door_reader(), 1))
    expect read_on("b", interrupted, 1).ready_pages == [1, 2, 3]
  })
}

test "a refused command leaves the connection open" with scenarios {
  tiny.with_server(() => {
    expect send("a", "read 1\nretry text 0\n") == "error not-open\n".repeat(2)
    expect send("a", "have shape {tiny.edition} 0\n") == "error not-open\n"
    expect send("a", "open window\n") == "error no-such-book\n"
    expect send("a", "open door\n").starts_with("opened ")
    expect send("a", "open door\n") == "error already-open\n"
    expect send("a", "read 0\nread 4\nread 2 1\nread 1 4\n") == "error no-such-page\n".repeat(4)

    // A piece can't be acknowledged before it's sent, even with the right checksum.
    expect send("a", "ack shape 19 7c3a2502\nretry text 99\n") == "error not-in-flight\n".repeat(2)
  })
}

test "a line that isn't a command closes the connection" with scenarios {
  line = each(
    "",
    "borrow door",
    "x".repeat(5000),
    "read -1",
    "read 99999999999999999999",
    "ack shape 1",
    "ack shape 1 100000000",
    "retry glyph 1",
    "have shape",
    "have shape {tiny.edition} 3-2",
    "have shape {tiny.edition} 3-",
    "keep text",
    "cost",
    "cost -1",
    "cost 1 2 3",
  )
  tiny.with_server(() => { expect_bad_line(line) })
}

test "a silent reader is told why its connection ends" with scenarios {
  tiny.with_server(() => {
    _ = send("a", "books\n")
    wait(61s)
    expect send("a", "") == "bye idle\n"
  })
}

test "a shutdown doesn't wait for an idle reader" with scenarios {
  tiny.with_server(() => {
    _ = send("a", "books\n")
    since = checkpoint()
    send_sigterm()
    expect since.exit_codes() == [0] and checkpoint().at - since.at < 1000
    expect send("a", "") == "bye shutdown\n"
  })
}

test "a second server on the same port doesn't start" with scenarios {
  tiny.with_server(() => {
    outcome = run_command(arguments)
    expect outcome.exit_code == 1 and outcome.stderr.contains("already in use")
  })
}

test "a bad file stops the server from starting, and is named" with scenarios {
  (path, contents, problem) = each(
    ("books/bad.txt", "باب", "line 1: a book has to begin with `font: NAME`"),
    ("books/two words.txt", "font: tiny", "may only have"),
    ("books/bad.txt", "font: ../tiny", "may only have"),
    ("books/bad.txt", "font: tiny\nب\nx", "line 3: the font has no isolated shape for U+0078"),
    ("fonts/tiny/joining.txt", "0628; BEH", "line 1: expected"),
    ("fonts/tiny/shapes.txt", "shape; a; a; 1", "line 1: no shape above this line is called a"),
  )
  tiny.with_server_stopped(() => {
    write_file("library/{path}", contents)
    expect_no_start(path, problem)
  })
}

const veh_rows = """
  shape; veh.isol; ; o
  shape; veh.fina; ; o
  shape; veh.init; ; o
  shape; veh.medi; ; o
  letter; 06A4; veh.isol; veh.fina; veh.init; veh.medi
  """

test "a letter with joined shapes and no joining row stops the server, though no book has it"
    with scenarios {
  sample.with_server_stopped(shapes: sample.shapes_file + veh_rows, () => {
    expect_no_start(
      sample.shapes_path,
      "line 241: U+06A4 has a joined shape, so it needs a row in joining.txt",
    )
  })
}

test "a letter is joined as its row says" with scenarios {
  (code, words) = each(("D", "133 14 164 64 84 30 -"), ("U", "133 14 162 63 84 30 -"))
  joining = sample.joining_file + "06A4; VEH; {code}; FEH"
  sample.with_server_stopped(shapes: sample.shapes_file + veh_rows, joining: joining, () => {
    expect words_sent_for("نوڤمبر") == words
  })
}

test "the tatweel needs its joining row too" with scenarios {
  without_tatweel = sample.joining_file.replace("0640; TATWEEL; C; No_Joining_Group\n", "")
  sample.with_server_stopped(joining: without_tatweel, () => {
    expect_no_start(sample.shapes_path, "line 226: U+0640 has a joined shape")
  })
}

test "a digit needs no joining row, nor does a letter with only an isolated shape" with scenarios {
  shapes = sample.shapes_file + "shape; x; ; o\nletter; 0061; x\nletter; 0031; x; x; x; x"
  sample.with_server_stopped(shapes: shapes, () => { expect words_sent_for("a1") == "162 162 -" })
}

test "a wrong type for a line's end, a space, a joiner or a mark stops the server" with scenarios {
  (code_point, wrong, right) = each(
    ("000A", "T", "U"),
    ("0020", "T", "U"),
    ("200C", "T", "U"),
    ("200D", "T", "C"),
    ("064E", "U", "T"),
  )
  sample.with_server_stopped(joining: sample.joining_file + "{code_point}; N; {wrong}; G", () => {
    expect_no_start(sample.joining_path, "line 39: U+{code_point} has to have the type {right}")
  })
}

// The last three rows are from Unicode's own table.
test "rows with the right types leave the edition and the revision as they were" with scenarios {
  rows = """
    000A; N; U; G
    0020; N; U; G
    200C; N; U; G
    200D; N; C; G
    064E; N; T; G
    0600; N; U; G
    06DD; N; U; G
    2069; N; U; G
    """
  sample.with_server_stopped(joining: sample.joining_file + rows, () => {
    start_server()
    expect send("a", "open nile\n")
      == "opened 4 text {sample.revision} 4 shape {sample.edition} 162\n"
  })
}

test "a merge of two marks stops the server" with scenarios {
  shapes = sample.shapes_file + "shape; x; ; o\nmerge; shadda; fatha; x"
  sample.with_server_stopped(shapes: shapes, () => {
    expect_no_start(sample.shapes_path, "line 238: the shape shadda can't merge")
  })
}

const two_lams_rows = """
  shape; ll; ; o
  shape; llh; ; o
  merge; lam-body.init; lam-body.medi; ll
  """

test "a merge of a pair and a third letter stops the server, and the pair's own doesn't"
    with scenarios {
  shapes = sample.shapes_file + "{two_lams_rows}\nmerge; ll; heh-body.fina; llh"
  sample.with_server_stopped(shapes: shapes, () => {
    expect_no_start(sample.shapes_path, "line 240: the shape ll can't merge")

    write_file(sample.shapes_path, sample.shapes_file + two_lams_rows)
    expect words_sent_for("الله") == "11 162 + 22 -"
  })
}

test "a merge may come before its letter row, and be of punctuation" with scenarios {
  shapes = sample.shapes_file + "shape; x; ; o\nshape; xx; ; o\nmerge; x; x; xx\nletter; 0021; x"
  sample.with_server_stopped(shapes: shapes, () => { expect words_sent_for("!!") == "163 + -" })
}

test "`keep` says which fingerprints a piece of that kind has, needed or not" with scenarios {
  tatweel = "48512e9b4a070c2c"
  sample.with_nile_open(() => {
    expect send("b", "keep text {first_text}\n") == "error not-open\n"
    expect send("a", "keep text {first_text} 0000000000000000\n") == "kept 10\n"
    expect send("a", "keep shape {lam_alef} {fatha} {tatweel} {first_text}\n") == "kept 1110\n"
    expect send("a", "keep text ffffffffffffffff {first_text} {first_text}\n") == "kept 011\n"
  })
}

test "a fingerprint has to be 16 lower-case hex digits" with scenarios {
  list = each(
    "text",
    "text 394b",
    "text 394B60DF8B929736",
    "text {first_text}00",
    "text {first_text} 394b60df8b92973g",
    "text +94b60df8b929736",
    "glyph {first_text}",
  )
  sample.with_nile_open(() => { expect_bad_line("keep {list}") })
}

test "a kept piece is only named, and its page still waits for the answer" with scenarios {
  sample.with_nile_open(() => {
    _ = ask("keep text {first_text}\nkeep shape {lam_alef}\nkeep shape {fatha}")
    expect ask("read 1 1")
      == ["same text 0 {first_text}", "same shape 139 {lam_alef}", "same shape 150 {fatha}"]
    expect ask("ack text 0 88080487\nack shape 139 7df65730") == []
    expect ask("ack shape 150 4f12b3d0") == ["ready 1 0 1"]
  })
}

test "after a line is added to a book, only its last piece comes in full" with scenarios {
  sample.with_nile_open(book: sample.book_file + "لا\n", () => {
    expect ask(sample.have_everything) == ["ok", "error stale"]
    expect ask("keep text {first_text} bb4658b6e98d679f 0e304cebae57fba4 5c6c8cd18d96924a")
      == ["kept 1110"]
    expect ask("cost 1") == ["cost text 1 637 shape 0 0"]
    expect ask("read 1") == ["same text 0 {first_text}"]
    expect ask("ack text 0 88080487") == ["ready 1 0 1", "same text 1 bb4658b6e98d679f"]
    expect ask("ack text 1 34172b7c") == ["ready 2 1 1", "same text 2 0e304cebae57fba4"]
    expect ask("ack text 2 6ea2f892") == ["ready 3 2 1", "text 3 637 f077f9d7"]
  })
}

test "a renumbered shape is kept, and is acknowledged under its new number" with scenarios {
  sample.with_nile_open(shapes: "shape; x; ; o\n{sample.shapes_file}", () => {
    expect ask("keep text {first_text}\nkeep shape {lam_alef} {fatha}") == ["kept 0", "kept 11"]
    expect ask("read 1 1")
      == ["text 0 19 d50653bb", "same shape 140 {lam_alef}", "same shape 151 {fatha}"]
    expect ask("ack text 0 d50653bb\nack shape 151 d4615904") == []
    expect ask("ack shape 140 7df65730") == ["shape 140 20 a5248d5e"]
    expect ask("ack shape 140 a5248d5e") == ["ready 1 0 1"]
  })
}

test "a page waits for the changed component of a kept shape" with scenarios {
  shapes = sample.shapes_file.replace("madda; ; M0 0q3 59 -76 39z", "madda; ; o")
  sample.with_nile_open(book: sample.book_of(["\u{644}\u{622}\n"]), shapes: shapes, () => {
    expect ask("keep shape 79e4ae85698de5a6 {lam_alef} 707076caa9af0779") == ["kept 011"]
    expect ask("cost 1") == ["cost text 1 13 shape 1 2"]
    expect ask("read 1") == [
      "text 0 13 9f2c2bd3",
      "shape 10 2 b102db9b",
      "same shape 139 {lam_alef}",
      "same shape 141 707076caa9af0779",
    ]
    expect ask("ack text 0 9f2c2bd3\nack shape 139 7df65730\nack shape 141 e361964f") == []
    expect ask("ack shape 10 b102db9b") == ["ready 1 0 1"]
  })
}

test "a retry withdraws a fingerprint from each piece that has it, until it's kept again"
    with scenarios {
  sample.with_nile_open(book: sample.book_of([sample.first_page; 3]), () => {
    expect ask("{sample.have_all_shapes}\nkeep text {first_text}") == ["ok", "kept 1"]
    expect ask("read 1") == ["same text 0 {first_text}"]
    expect ask("retry text 0") == ["text 0 19 88080487"]
    expect ask("cost 1") == ["cost text 2 38 shape 0 0"]
    expect ask("ack text 0 88080487") == ["ready 1 0 1", "text 1 19 17d28719"]
    expect ask("keep text {first_text}") == ["kept 1"]
    expect ask("ack text 1 17d28719") == ["ready 2 1 1", "same text 2 {first_text}"]
  })
}

test "pieces with equal payloads each get a `same`, which counts as unanswered" with scenarios {
  alef = "81c66edc1cf42c32"
  sample.with_nile_open(book: sample.book_of(["ا".repeat(100) + "\n"]), piece_size: 1, () => {
    expect ask("keep text {alef}") == ["kept 1"]
    expect ask("read 1") == List.filled_by(64, number => "same text {number} {alef}")
    expect ask("cost 1") == ["cost text 1 3 shape 1 21"]
    expect ask("ack text 0 1d570731") == ["same text 64 {alef}"]
  })
}

test "a piece that's held or on its way gets no `same`" with scenarios {
  sample.with_nile_open(() => {
    _ = ask("have shape {sample.edition} 139\nkeep shape {lam_alef} {fatha}")
    expect ask("read 1 1") == ["text 0 19 88080487", "same shape 150 {fatha}"]
    expect ask("read 1 1") == []
  })
}

test "what one connection keeps doesn't count for another" with scenarios {
  sample.with_nile_open(() => {
    _ = ask("keep text {first_text}\nkeep shape {lam_alef} {fatha}")
    expect pieces_in(send("b", "open nile\nread 1 1\n")) == ["text 0", "shape 139", "shape 150"]
  })
}

test "`cost` counts each piece that the pages need once, unless it's kept" with scenarios {
  sample.with_nile_open(() => {
    expect ask("cost 1 1") == ["cost text 1 19 shape 2 41"]
    expect ask("cost 1") == ["cost text 4 1791 shape 103 1910"]
    _ = ask("keep text {first_text}\nkeep shape {lam_alef} {fatha}")
    expect ask("cost 1 1") == ["cost text 0 0 shape 0 0"]
  })
}

test "`cost` needs an open book, and pages that are in it" with scenarios {
  sample.with_nile_open(() => {
    expect send("b", "cost 1\n") == "error not-open\n"
    expect send("a", "cost 0\ncost 5\ncost 2 1\ncost 1 5\n") == "error no-such-page\n".repeat(4)
  })
}

test "a forgotten shape is counted, and comes again when its page is next read" with scenarios {
  sample.with_nile_open(() => {
    _ = ask("read 1 1\nack text 0 88080487\nack shape 139 7df65730")
    expect ask("ack shape 150 4f12b3d0") == ["ready 1 0 1"]
    expect ask("forget shape 150") == ["ok"]
    expect ask("cost 1 1") == ["cost text 0 0 shape 1 21"]
    expect send("a", "read 1 1\n") == "shape 150 21 4f12b3d0\n\nM0 0q-33 66 -41 -29z\n"
    expect ask("ack shape 150 4f12b3d0") == ["ready 1 0 1"]
  })
}

test "`forget` takes numbers and spans, and leaves the rest held" with scenarios {
  sample.with_nile_open(() => {
    expect ask(sample.have_everything) == ["ok", "ok"]
    expect ask("forget text 0 2-3") == ["ok"]
    expect ask("cost 1") == ["cost text 3 1108 shape 0 0"]
    expect ask("read 2 2") == ["ready 2 1 1"]
    expect send("a", "read 1 1\n") == "text 0 19 88080487\n139 150 + -\n{sample.first_page}\n"
  })
}

test "a `forget` that names a piece that doesn't exist forgets nothing" with scenarios {
  sample.with_nile_open(() => {
    expect ask(sample.have_everything) == ["ok", "ok"]
    expect ask("forget shape 139 162") == ["error no-such-piece"]
    expect ask("forget text 0-4") == ["error no-such-piece"]
    expect ask("forget text 0-{1 << 56}") == ["error no-such-piece"]
    expect ask("read 1 1") == ["ready 1 0 1"]
  })
}

test "`forget` may name a piece that isn't held, or name one twice" with scenarios {
  sample.with_nile_open(() => {
    expect ask("forget shape 0-161 150") == ["ok"]
    expect ask("cost 1") == ["cost text 4 1791 shape 103 1910"]
  })
}

test "a forgotten piece can be listed again, and another connection still holds it" with scenarios {
  sample.with_nile_open(() => {
    expect ask(sample.have_everything) == ["ok", "ok"]
    _ = send("b", "open nile\n{sample.have_everything}\n")
    expect ask("forget shape 0-161") == ["ok"]
    expect ask("cost 1") == ["cost text 0 0 shape 103 1910"]
    expect ask("have shape {sample.edition} 139") == ["ok"]
    expect ask("read 1 1") == ["shape 150 21 4f12b3d0"]
    expect send("b", "cost 1\n") == "cost text 0 0 shape 0 0\n"
  })
}

test "`forget` needs an open book, a kind, and numbers alone" with scenarios {
  list = each("text", "text 3-1", "page 1", "shape {sample.edition} 139")
  sample.with_nile_open(() => {
    expect send("b", "forget text 0\n") == "error not-open\n"
    expect_bad_line("forget {list}")
  })
}

test "the page being read gets a forgotten piece again, and waits for it" with scenarios {
  sample.with_nile_open(() => {
    _ = ask("read 1 1\nack text 0 88080487\nack shape 139 7df65730")
    expect ask("forget text 0") == ["ok", "text 0 19 88080487"]
    expect ask("ack shape 150 4f12b3d0") == []
    expect ask("ack text 0 88080487") == ["ready 1 0 1"]
  })
}

test "a forgotten piece that's on its way still needs its answer" with scenarios {
  earlier = each("", "keep shape {fatha}\n")
  (answer, reply) =
    each(("retry shape 150", "shape 150 21 4f12b3d0"), ("ack shape 150 4f12b3d0", "ready 1 0 1"))
  sample.with_nile_open(() => {
    _ = ask("{earlier}read 1 1\nack text 0 88080487\nack shape 139 7df65730")
    expect ask("forget shape 150\ncost 1 1\nread 1 1") == ["ok", "cost text 0 0 shape 0 0"]
    expect ask(answer) == [reply]
  })
}

test "`forget` withdraws a fingerprint from each piece that has it, and those held stay held"
    with scenarios {
  sample.with_nile_open(book: sample.book_of([sample.first_page; 3]), () => {
    _ = ask("{sample.have_all_shapes}\nkeep text {first_text}")
    expect ask("forget text 1 3") == ["error no-such-piece"]
    expect ask("read 1 1\nack text 0 88080487") == ["same text 0 {first_text}", "ready 1 0 1"]
    expect ask("forget text 1\ncost 1") == ["ok", "cost text 2 38 shape 0 0"]
    expect ask("read 1") == ["ready 1 0 1", "text 1 19 17d28719"]
    expect ask("keep text {first_text}") == ["kept 1"]
    expect ask("ack text 1 17d28719") == ["ready 2 1 1", "same text 2 {first_text}"]
  })
}

// The sample's font, with a shape for `!` that has these components.
fn shapes_with_components(components: Str) -> Text {
  sample.shapes_file + "shape; x; {components}; use 0, use 1, use 2\nletter; 0021; x"
}

test "a shape lists a component as often as its row does, and the component is sent once"
    with scenarios {
  (components, header, listed) = each(
    ("dot dot hamza", "shape 162 25 9006d3f3", "0 0 7"),
    ("dot hamza dot", "shape 162 25 8f58cd05", "0 7 0"),
  )
  shapes = shapes_with_components(components)
  sample.with_nile_open(book: sample.book_of(["!\n"]), shapes: shapes, () => {
    expect send("b", "open nile\nread 1\n").ends_with("{header}\n{listed}\nuse 0, use 1, use 2\n")
    expect ask("cost 1") == ["cost text 1 8 shape 3 65"]
    expect pieces_in(send("a", "read 1\n")) == ["text 0", "shape 0", "shape 7", "shape 162"]
  })
}

test "a row with over 65,536 components stops the server, though they're all the same"
    with scenarios {
  shapes = sample.shapes_file + "shape; x; {"dot ".repeat(65_537)}; o"
  sample.with_server_stopped(shapes: shapes, () => {
    expect_no_start(sample.shapes_path, "line 237: a shape can't have over 65536 components")
  })
}

test "moving a repeated component makes another edition" with scenarios {
  sample.with_nile_open(shapes: shapes_with_components("dot dot hamza"), () => {
    before = send("b", "open nile\n")
    write_file(sample.shapes_path, shapes_with_components("dot hamza dot"))
    sample.restart_and_reopen()
    expect ask("have shape {before.words().list()[6]} 162") == ["error stale"]
  })
}

const hyphen_rows = "shape; hyphen; ; o\nletter; 002D; hyphen"

test "an invisible character doesn't hide a page break, and isn't sent" with scenarios {
  middle = each("\u{200f}---", "---\u{200f}", "-\u{61c}--", "\u{202b}--- \u{202c}")
  shapes = sample.shapes_file + each(hyphen_rows, "")
  sample.with_nile_open(book: "font: naskh\nلا\n---\nلا\n", shapes: shapes, () => {
    plain = send("b", "open nile\nread 1\nread 2\n")
    expect plain.starts_with("opened 2 ") and plain.count("\n139 + -\nلا\n\n") == 2

    write_file(sample.book_path, "font: naskh\nلا\n{middle}\nلا\n")
    sample.restart_and_reopen()
    expect send("c", "open nile\nread 1\nread 2\n") == plain
  })
}

test "a line that isn't a page break keeps its invisible characters" with scenarios {
  (middle, words) = each(
    ("\u{200f}--", "- 162 162"),
    ("----", "162 162 162 162"),
    ("---\u{64e}", "162 162 162 150"),
  )
  sample.with_server_stopped(shapes: sample.shapes_file + hyphen_rows, () => {
    expect words_sent_for("لا\n{middle}\nلا") == "139 + - {words} - 139 + -"
  })
}

// The ten signs that go before a number.
const signs = "\u{600}\u{601}\u{602}\u{603}\u{604}\u{605}\u{6dd}\u{890}\u{891}\u{8e2}"

// The sample's font, in which the sign gets shape 162, and each kind of digit 1 gets 163.
fn shapes_with_sign(sign: Char) -> Text {
  sample.shapes_file + """
    shape; sign; ; o
    shape; one; ; o
    letter; {Int(sign).hex(4)}; sign
    letter; 0661; one
    letter; 06F1; one
    letter; 0031; one
    """
}

test "letters don't join or merge across a number's sign that has no joining row" with scenarios {
  sign = each(signs.char_list())
  (page, words) = each(("ب{sign}ب", "81 162 81 -"), ("\u{644}{sign}\u{627}", "57 162 11 -"))
  sample.with_server_stopped(shapes: shapes_with_sign(sign), () => {
    expect words_sent_for(page) == words
  })
}

test "a joining row for a number's sign is believed" with scenarios {
  joining = sample.joining_file + "06DD; N; T; G"
  sample.with_server_stopped(shapes: shapes_with_sign('\u{6dd}'), joining: joining, () => {
    expect words_sent_for("ب\u{6dd}ب") == "83 162 82 -"
  })
}

test "a piece ends earlier to keep an end-of-ayah sign with its number" with scenarios {
  joining = sample.joining_file + each("", "06DD; N; U; G")
  sample.with_server_stopped(shapes: shapes_with_sign('\u{6dd}'), joining: joining, () => {
    expect words_by_piece("لا ".repeat(85) + "\u{6dd}\u{661}", piece_size: 256)
      == ["139 + 156 ".repeat(85).trim(), "162 163 -"]
  })
}

test "a sign and its number may be longer than a piece, and other digits are cut" with scenarios {
  line = "\u{628} \u{6dd}\u{661}\u{6f1}1 \u{661}\u{661}"
  (row, pieces) = each(
    ("", "81, 156, 162 163 163 163, 156, 163, 163, -"),
    ("06DD; N; T; G", "81, 156 162 163 163 163, 156, 163, 163, -"),
  )
  joining = sample.joining_file + row
  sample.with_server_stopped(shapes: shapes_with_sign('\u{6dd}'), joining: joining, () => {
    expect words_by_piece(line, piece_size: 1).join(", ") == pieces
  })
}
