// `have`, by which a reader lists the pieces that it holds.
import server/scenarios { kill, start, write_file }
import /src/tiny_font
import ./helpers/client { ask, pieces_in, send }
import ./helpers/sample
import ./helpers/tiny

test "a reader that reconnects after a restart gets only what it lacks" with scenarios {
  tiny.with_server(() => {
    kill()
    start([])
    _ = send("a", "open door\n")
    expect send("a", "have shape {tiny.edition} 0 2-5 14\nhave text {tiny.revision} 0\n")
      == "ok\nok\n"
    expect pieces_in(send("a", "read 1\n")) == ["text 1", "shape 7"]
  })
}

test "a reader that holds a shape but not its components gets them" with scenarios {
  tiny.with_server(() => {
    reply = send(
      "a",
      "open door\nhave shape {tiny.edition} 1-23\nhave text {tiny.revision} 0-5\nread 3\n",
    )
    expect pieces_in(reply) == ["shape 0"] and not reply.contains("ready")
  })
}

test "a reader that holds everything is only told that each page is ready" with scenarios {
  tiny.with_server(() => {
    _ = send("a", "open door\nhave shape {tiny.edition} 0-23\nhave text {tiny.revision} 0-5\n")
    expect send("a", "read 1\n") == "ready 1 0 2\nready 2 2 2\nready 3 4 2\n"
  })
}

test "a list that names a piece that doesn't exist is refused whole" with scenarios {
  tiny.with_server(() => {
    _ = send("a", "open door\n")
    expect send("a", "have shape {tiny.edition} 19 24\nhave text {tiny.revision} 2-6\n")
      == "error no-such-piece\n".repeat(2)
    expect pieces_in(send("a", "read 2 2\n")) == ["text 2", "text 3", "shape 19", "shape 21"]
  })
}

test "a list may be empty, and is stale unless it has exactly its own kind's version"
    with scenarios {
  sample.with_nile_open(() => {
    expect ask("have shape {sample.edition}") == ["ok"]
    expect ask("have shape {sample.revision}") == ["error stale"]
    expect ask("have shape {sample.revision} 162") == ["error stale"]
    expect ask("have shape {sample.edition.upper_ascii()} 139") == ["error stale"]
    expect ask("cost 1 1") == ["cost text 1 19 shape 2 41"]
  })
}

test "a new edition makes held shapes stale, and a new revision makes held text stale"
    with scenarios {
  (path, contents, replies, pieces) = each(
    (
      "fonts/tiny/shapes.txt",
      tiny_font.shapes_file.replace("o19", "redrawn"),
      "error stale\nok\n",
      "text 3, shape 19, shape 21",
    ),
    ("books/door.txt", "font: tiny\nب\n---\nلا\n", "ok\nerror stale\n", "text 1, text 2"),
  )
  tiny.with_server(() => {
    write_file("library/{path}", contents)
    start([])
    _ = send("a", "open door\n")
    expect send("a", "have shape {tiny.edition} 0-23\nhave text {tiny.revision} 0-2\n") == replies
    expect pieces_in(send("a", "read 2 2\n")).join(", ") == pieces
  })
}

test "held shapes count for another book only if it's in the same font" with scenarios {
  tiny.with_server(() => {
    write_file("library/fonts/bold/joining.txt", tiny_font.joining_file)
    write_file("library/fonts/bold/shapes.txt", tiny_font.shapes_file.replace("o19", "bold"))
    write_file("library/books/loud.txt", "font: bold\nلا\n")
    write_file("library/books/quiet.txt", "font: tiny\nلا\n")
    start([])

    quiet = send("a", "open quiet\nhave shape {tiny.edition} 19\nread 1\n")
    expect pieces_in(quiet) == ["text 0", "text 1"]

    loud = send("b", "open loud\nhave shape {tiny.edition} 19\nread 1\n")
    expect loud.contains("\nerror stale\n") and loud.ends_with("\nbold\n")
    expect pieces_in(loud) == ["text 0", "text 1", "shape 19"]
  })
}
