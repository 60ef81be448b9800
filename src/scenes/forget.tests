// `forget`, by which a reader says what it has thrown away.
import server/scenarios
import ./helpers/client { ask, expect_bad_line, send }
import ./helpers/sample { fatha, first_text }

test "a forgotten shape is counted, and comes again when its page is next read" with scenarios {
  sample.with_nile_open(() => {
    _ = ask("read 1 1\nack text 0 88080487\nack shape 139 7df65730")
    expect ask("ack shape 150 4f12b3d0") == ["ready 1 0 1"]
    expect ask("forget shape 150") == ["ok"]
    expect ask("cost 1 1") == ["cost text 0 0 shape 1 21"]
    expect send("a", "read 1 1\n") == "shape 150 21 4f12b3d0\n\nM0 0q-33 66 -41 -29z\n"
    expect ask("ack shape 150 4f12b3d0") == ["ready 1 0 1"]
  })
}

test "`forget` takes numbers and spans, and leaves the rest held" with scenarios {
  sample.with_nile_open(() => {
    expect ask(sample.have_everything) == ["ok", "ok"]
    expect ask("forget text 0 2-3") == ["ok"]
    expect ask("cost 1") == ["cost text 3 1108 shape 0 0"]
    expect ask("read 2 2") == ["ready 2 1 1"]
    expect send("a", "read 1 1\n") == "text 0 19 88080487\n139 150 + -\n{sample.first_page}\n"
  })
}

test "a `forget` that names a piece that doesn't exist forgets nothing" with scenarios {
  sample.with_nile_open(() => {
    expect ask(sample.have_everything) == ["ok", "ok"]
    expect ask("forget shape 139 162") == ["error no-such-piece"]
    expect ask("forget text 0-4") == ["error no-such-piece"]
    expect ask("forget text 0-{1 << 56}") == ["error no-such-piece"]
    expect ask("read 1 1") == ["ready 1 0 1"]
  })
}

test "`forget` may name a piece that isn't held, or name one twice" with scenarios {
  sample.with_nile_open(() => {
    expect ask("forget shape 0-161 150") == ["ok"]
    expect ask("cost 1") == ["cost text 4 1791 shape 103 1910"]
  })
}

test "a forgotten piece can be listed again, and another connection still holds it" with scenarios {
  sample.with_nile_open(() => {
    expect ask(sample.have_everything) == ["ok", "ok"]
    _ = send("b", "open nile\n{sample.have_everything}\n")
    expect ask("forget shape 0-161") == ["ok"]
    expect ask("cost 1") == ["cost text 0 0 shape 103 1910"]
    expect ask("have shape {sample.edition} 139") == ["ok"]
    expect ask("read 1 1") == ["shape 150 21 4f12b3d0"]
    expect send("b", "cost 1\n") == "cost text 0 0 shape 0 0\n"
  })
}

test "`forget` needs an open book, a kind, and numbers alone" with scenarios {
  list = each("text", "text 3-1", "page 1", "shape {sample.edition} 139")
  sample.with_nile_open(() => {
    expect send("b", "forget text 0\n") == "error not-open\n"
    expect_bad_line("forget {list}")
  })
}

test "the page being read gets a forgotten piece again, and waits for it" with scenarios {
  sample.with_nile_open(() => {
    _ = ask("read 1 1\nack text 0 88080487\nack shape 139 7df65730")
    expect ask("forget text 0") == ["ok", "text 0 19 88080487"]
    expect ask("ack shape 150 4f12b3d0") == []
    expect ask("ack text 0 88080487") == ["ready 1 0 1"]
  })
}

test "a page that's ready before a `forget` is read has to be asked for again" with scenarios {
  sample.with_nile_open(() => {
    expect ask(sample.have_everything) == ["ok", "ok"]
    expect ask("read 1\nforget text 0")
      == ["ready 1 0 1", "ready 2 1 1", "ready 3 2 1", "ready 4 3 1", "ok"]
    expect ask("cost 1") == ["cost text 1 19 shape 0 0"]
    expect ask("read 1 1") == ["text 0 19 88080487"]
    expect ask("ack text 0 88080487") == ["ready 1 0 1"]
  })
}

test "a forgotten piece that's on its way still needs its answer" with scenarios {
  earlier = each("", "keep shape {fatha}\n")
  (answer, reply) = each(
    ("retry shape 150", "shape 150 21 4f12b3d0"),
    ("ack shape 150 00000000", "shape 150 21 4f12b3d0"),
    ("ack shape 150 4f12b3d0", "ready 1 0 1"),
  )
  sample.with_nile_open(() => {
    _ = ask("{earlier}read 1 1\nack text 0 88080487\nack shape 139 7df65730")
    expect ask("forget shape 150\ncost 1 1\nread 1 1") == ["ok", "cost text 0 0 shape 0 0"]
    expect ask(answer) == [reply]
  })
}

test "`forget` withdraws a fingerprint from each piece that has it, and those held stay held"
    with scenarios {
  sample.with_nile_open(book: sample.book_of([sample.first_page; 3]), () => {
    _ = ask("{sample.have_all_shapes}\nkeep text {first_text}")
    expect ask("forget text 1 3") == ["error no-such-piece"]
    expect ask("read 1 1\nack text 0 88080487") == ["same text 0 {first_text}", "ready 1 0 1"]
    expect ask("forget text 1\ncost 1") == ["ok", "cost text 2 38 shape 0 0"]
    expect ask("read 1") == ["ready 1 0 1", "text 1 19 17d28719"]
    expect ask("keep text {first_text}") == ["kept 1"]
    expect ask("ack text 1 17d28719") == ["ready 2 1 1", "same text 2 {first_text}"]
  })
}
