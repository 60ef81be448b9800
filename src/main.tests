// These tests run the real main on a simulated network, disk and clock.
import server/scenarios { checkpoint, run_command, send_sigterm, wait, write_bytes, write_file }
import ./tiny_font

const arguments = "--listen 127.0.0.1:8090 --library library --piece-size 2"

const files: List<(Text, Text)> = [
  ("library/books/door.txt", "font: tiny\nباب\n---\nلَا\n---\nتاب\n"),
  ("library/fonts/tiny/joining.txt", tiny_font.joining_file),
  ("library/fonts/tiny/shapes.txt", tiny_font.shapes_file),
  ("library/books/cover.png", "not a book"),
]

fn with_library(autostart: Bool, scenario: fn()) {
  scenarios.run(
    main,
    autostart,
    settings: arguments.words().list(),
    files: files.map(file => (file.0[..], file.1.bytes)),
    scenario,
  )
}

fn with_server(scenario: fn()) { with_library(true, scenario) }

// Sends text on the named connection, which stays open, and returns what arrives within a second.
fn send(connection: Str, text: Str) -> Text {
  write_bytes(connection, text, 1s).bytes().utf8_lossy()
}

test "the books are listed with their numbers of pages and their fonts" with scenarios {
  with_server(() => { expect send("a", "books\n") == "books 1\nbook door 3 tiny\n" })
}

test "a line that isn't a command closes the connection" with scenarios {
  line = each("", "borrow door", "x".repeat(5000))
  with_server(() => {
    reply = write_bytes("a", "{line}\nbooks\n", 1s)
    expect reply.bytes() == "bye bad-line\n" and reply.is_closed()
  })
}

test "a silent reader is told why its connection ends" with scenarios {
  with_server(() => {
    _ = send("a", "books\n")
    wait(61s)
    expect send("a", "") == "bye idle\n"
  })
}

test "a shutdown doesn't wait for an idle reader" with scenarios {
  with_server(() => {
    _ = send("a", "books\n")
    since = checkpoint()
    send_sigterm()
    expect since.exit_codes() == [0] and checkpoint().at - since.at < 1000
    expect send("a", "") == "bye shutdown\n"
  })
}

test "a bad file stops the server from starting, and is named" with scenarios {
  (path, contents, problem) = each(
    ("books/bad.txt", "باب", "line 1: a book has to begin with `font: NAME`"),
    ("books/two words.txt", "font: tiny", "may only have"),
    ("books/bad.txt", "font: ../tiny", "may only have"),
    ("books/bad.txt", "font: tiny\nب\nx", "line 3: the font has no isolated shape for U+0078"),
    ("fonts/tiny/joining.txt", "0628; BEH", "line 1: expected"),
    ("fonts/tiny/shapes.txt", "shape; a; a; 1", "line 1: no shape above this line is called a"),
  )
  with_library(false, () => {
    write_file("library/{path}", contents)
    outcome = run_command(arguments)
    expect outcome.exit_code == 1
    expect outcome.stderr.contains(path) and outcome.stderr.contains(problem)
  })
}
