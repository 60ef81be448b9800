// `keep`, by which a reader lists fingerprints, and the `same` that it's then sent.
import server/scenarios
import ./helpers/client { ask, expect_bad_line, pieces_in, send }
import ./helpers/sample { fatha, first_text, lam_alef }

test "`keep` says which fingerprints a piece of that kind has, needed or not" with scenarios {
  tatweel = "48512e9b4a070c2c"
  sample.with_nile_open(() => {
    expect send("b", "keep text {first_text}\n") == "error not-open\n"
    expect send("a", "keep text {first_text} 0000000000000000\n") == "kept 10\n"
    expect send("a", "keep shape {lam_alef} {fatha} {tatweel} {first_text}\n") == "kept 1110\n"
    expect send("a", "keep text ffffffffffffffff {first_text} {first_text}\n") == "kept 011\n"
  })
}

test "a fingerprint has to be 16 lower-case hex digits" with scenarios {
  list = each(
    "text",
    "text 394b",
    "text 394B60DF8B929736",
    "text {first_text}00",
    "text {first_text} 394b60df8b92973g",
    "text +94b60df8b929736",
    "glyph {first_text}",
  )
  sample.with_nile_open(() => { expect_bad_line("keep {list}") })
}

test "a kept piece is only named, and its page still waits for the answer" with scenarios {
  sample.with_nile_open(() => {
    _ = ask("keep text {first_text}\nkeep shape {lam_alef}\nkeep shape {fatha}")
    expect ask("read 1 1")
      == ["same text 0 {first_text}", "same shape 139 {lam_alef}", "same shape 150 {fatha}"]
    expect ask("ack text 0 88080487\nack shape 139 7df65730") == []
    expect ask("ack shape 150 4f12b3d0") == ["ready 1 0 1"]
  })
}

test "after a line is added to a book, only its last piece comes in full" with scenarios {
  sample.with_nile_open(book: sample.book_file + "لا\n", () => {
    expect ask(sample.have_everything) == ["ok", "error stale"]
    expect ask("keep text {first_text} bb4658b6e98d679f 0e304cebae57fba4 5c6c8cd18d96924a")
      == ["kept 1110"]
    expect ask("cost 1") == ["cost text 1 637 shape 0 0"]
    expect ask("read 1") == ["same text 0 {first_text}"]
    expect ask("ack text 0 88080487") == ["ready 1 0 1", "same text 1 bb4658b6e98d679f"]
    expect ask("ack text 1 34172b7c") == ["ready 2 1 1", "same text 2 0e304cebae57fba4"]
    expect ask("ack text 2 6ea2f892") == ["ready 3 2 1", "text 3 637 f077f9d7"]
  })
}

test "a renumbered shape is kept, and is acknowledged under its new number" with scenarios {
  sample.with_nile_open(shapes: "shape; x; ; o\n{sample.shapes_file}", () => {
    expect ask("keep text {first_text}\nkeep shape {lam_alef} {fatha}") == ["kept 0", "kept 11"]
    expect ask("read 1 1")
      == ["text 0 19 d50653bb", "same shape 140 {lam_alef}", "same shape 151 {fatha}"]
    expect ask("ack text 0 d50653bb\nack shape 151 d4615904") == []
    expect ask("ack shape 140 7df65730") == ["shape 140 20 a5248d5e"]
    expect ask("ack shape 140 a5248d5e") == ["ready 1 0 1"]
  })
}

test "a page waits for the changed component of a kept shape" with scenarios {
  shapes = sample.shapes_file.replace("madda; ; M0 0q3 59 -76 39z", "madda; ; o")
  sample.with_nile_open(book: sample.book_of(["\u{644}\u{622}\n"]), shapes: shapes, () => {
    expect ask("keep shape 79e4ae85698de5a6 {lam_alef} 707076caa9af0779") == ["kept 011"]
    expect ask("cost 1") == ["cost text 1 13 shape 1 2"]
    expect ask("read 1") == [
      "text 0 13 9f2c2bd3",
      "shape 10 2 b102db9b",
      "same shape 139 {lam_alef}",
      "same shape 141 707076caa9af0779",
    ]
    expect ask("ack text 0 9f2c2bd3\nack shape 139 7df65730\nack shape 141 e361964f") == []
    expect ask("ack shape 10 b102db9b") == ["ready 1 0 1"]
  })
}

test "a retry withdraws a fingerprint from each piece that has it, until it's kept again"
    with scenarios {
  sample.with_nile_open(book: sample.book_of([sample.first_page; 3]), () => {
    expect ask("{sample.have_all_shapes}\nkeep text {first_text}") == ["ok", "kept 1"]
    expect ask("read 1") == ["same text 0 {first_text}"]
    expect ask("retry text 0") == ["text 0 19 88080487"]
    expect ask("cost 1") == ["cost text 2 38 shape 0 0"]
    expect ask("ack text 0 88080487") == ["ready 1 0 1", "text 1 19 17d28719"]
    expect ask("keep text {first_text}") == ["kept 1"]
    expect ask("ack text 1 17d28719") == ["ready 2 1 1", "same text 2 {first_text}"]
  })
}

test "pieces with equal payloads each get a `same`, which counts as unanswered" with scenarios {
  alef = "81c66edc1cf42c32"
  sample.with_nile_open(book: sample.book_of(["ا".repeat(100) + "\n"]), piece_size: 1, () => {
    expect ask("keep text {alef}") == ["kept 1"]
    expect ask("read 1") == List.filled_by(64, number => "same text {number} {alef}")
    expect ask("cost 1") == ["cost text 1 3 shape 1 21"]
    expect ask("ack text 0 1d570731") == ["same text 64 {alef}"]
  })
}

test "a piece that's held or on its way gets no `same`" with scenarios {
  sample.with_nile_open(() => {
    _ = ask("have shape {sample.edition} 139\nkeep shape {lam_alef} {fatha}")
    expect ask("read 1 1") == ["text 0 19 88080487", "same shape 150 {fatha}"]
    expect ask("read 1 1") == []
  })
}

test "what one connection keeps doesn't count for another" with scenarios {
  sample.with_nile_open(() => {
    _ = ask("keep text {first_text}\nkeep shape {lam_alef} {fatha}")
    expect pieces_in(send("b", "open nile\nread 1 1\n")) == ["text 0", "shape 139", "shape 150"]
  })
}
