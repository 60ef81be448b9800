// What ends a connection and what doesn't, and readers who share a server or outlive it.
import tasks
import server/scenarios { close, wait, write_bytes }
import /src/model { Reader }
import ./helpers/client { ask, expect_bad_line, send }
import ./helpers/sample
import ./helpers/tiny

fn door_reader() -> Reader { Reader(model.in_tiny_font(tiny.door_pages)) }

// Connects, and acknowledges each piece from `first_page` on, until the server goes quiet or away.
fn read_on(connection: Str, take reader: Reader, first_page: Int) -> Reader {
  var lines = reader.connect("door") + reader.read(first_page)
  while not lines.is_empty() {
    reply = write_bytes(connection, lines, 1s)
    reader.receive(reply.bytes())
    lines = List.filled_by(reader.unanswered_count(), _ => reader.answer(0, :acknowledge)).join("")
    if reply.is_closed() { break }
  }

  close(connection)
  reader
}

test "a refused command leaves the connection open" with scenarios {
  tiny.with_server(() => {
    expect send("a", "read 1\nretry text 0\n") == "error not-open\n".repeat(2)
    expect send("a", "have shape {tiny.edition} 0\n") == "error not-open\n"
    expect send("a", "open window\n") == "error no-such-book\n"
    expect send("a", "open door\n").starts_with("opened ")
    expect send("a", "open door\n") == "error already-open\n"
    expect send("a", "read 0\nread 4\nread 2 1\nread 1 4\n") == "error no-such-page\n".repeat(4)

    // A piece can't be acknowledged before it's sent, even with the right checksum.
    expect send("a", "ack shape 19 7c3a2502\nretry text 99\n") == "error not-in-flight\n".repeat(2)
  })
}

test "a line that isn't a command closes the connection" with scenarios {
  line = each(
    "",
    "borrow door",
    "x".repeat(5000),
    "read -1",
    "read 99999999999999999999",
    "ack shape 1",
    "ack shape 1 100000000",
    "retry glyph 1",
    "have shape",
    "have shape {tiny.edition} 3-2",
    "have shape {tiny.edition} 3-",
    "keep text",
    "cost",
    "cost -1",
    "cost 1 2 3",
  )
  tiny.with_server(() => { expect_bad_line(line) })
}

test "a page's or a piece's number may be 2^56, and a larger one makes a bad line" with scenarios {
  (command, refusal) = each(
    ("read ", "no-such-page"),
    ("cost 1 ", "no-such-page"),
    ("have text {sample.revision} ", "no-such-piece"),
    ("forget text 0-", "no-such-piece"),
    ("retry text ", "not-in-flight"),
  )
  sample.with_nile_open(() => {
    expect ask("{command}72057594037927936") == ["error {refusal}"]
    expect_bad_line("{command}72057594037927937")
  })
}

test "a line may have extra spaces and zeros, up to 4,096 bytes" with scenarios {
  sample.with_nile_open(() => {
    expect ask(" read\t01  1 \r") == sample.first_page_pieces
    expect ask("ack text 0 088080487\nack shape 139 7DF65730\nack shape 150 4f12b3d0")
      == ["ready 1 0 1"]
    expect ask("cost 1 1".pad_end(4096)) == ["cost text 0 0 shape 0 0"]
    expect_bad_line("cost 1 1".pad_end(4097))
  })
}

test "a silent reader is told why its connection ends" with scenarios {
  tiny.with_server(() => {
    _ = send("a", "books\n")
    wait(61s)
    expect send("a", "") == "bye idle\n"
  })
}

test "readers at the same time each get their own pages and shapes" with scenarios {
  tiny.with_server(() => {
    readers = simulate(only: [], () => {
      tasks.map_index(3, i => read_on("reader-{i}", door_reader(), i + 1))
    })

    expect readers.map(reader => reader.ready_pages) == [[1, 2, 3], [2, 3], [3]]
  })
}

// A server that crashes is started again when `simulate` returns.
test "a reader continues after a crash or a lost connection" with scenarios {
  tiny.with_server(() => {
    interrupted = simulate(() => read_on("a", door_reader(), 1))
    expect read_on("b", interrupted, 1).ready_pages == [1, 2, 3]
  })
}
