// Starting the server and stopping it. Each other feature has its scenes in a file in scenes/.
import server/scenarios { checkpoint, remove_file, run_command, send_sigterm, write_file }
import ./scenes/helpers/client { ask, send }
import ./scenes/helpers/machine { arguments, expect_no_start, start_server }
import ./scenes/helpers/sample
import ./scenes/helpers/tiny

test "a library may have no books" with scenarios {
  machine.with_files([("library/books/gone.txt", "")], () => {
    remove_file("library/books/gone.txt")  // This leaves its folder.
    start_server()
    expect ask("books\nopen nile") == ["books 0", "error no-such-book"]
  })
}

test "the exit code is 1 for a library with no books/, and 2 for a bad option" with scenarios {
  (options, exit_code) =
    each(("--library library/fonts", 1), ("--library library --piece-size 0", 2), ("", 2))
  sample.with_server_stopped(() => {
    outcome = run_command("--listen 127.0.0.1:8090 {options}")
    expect outcome.exit_code == exit_code and outcome.stdout == ""
  })
}

test "a bad file stops the server from starting, and is named" with scenarios {
  (path, contents, problem) = each(
    ("books/bad.txt", "باب", "line 1: a book has to begin with `font: NAME`"),
    ("books/two words.txt", "font: tiny", "may only have"),
    ("books/bad.txt", "font: ../tiny", "may only have"),
    ("books/bad.txt", "font: tiny\nب\nx", "line 3: the font has no isolated shape for U+0078"),
    ("fonts/tiny/joining.txt", "0628; BEH", "line 1: expected"),
    ("fonts/tiny/shapes.txt", "shape; a; a; 1", "line 1: no shape above this line is called a"),
  )
  tiny.with_server_stopped(() => {
    write_file("library/{path}", contents)
    expect_no_start(path, problem)
  })
}

test "a second server on the same port doesn't start" with scenarios {
  tiny.with_server(() => {
    outcome = run_command(arguments)
    expect outcome.exit_code == 1 and outcome.stderr.contains("already in use")
  })
}

test "a shutdown doesn't wait for an idle reader" with scenarios {
  tiny.with_server(() => {
    _ = send("a", "books\n")
    since = checkpoint()
    send_sigterm()
    expect since.exit_codes() == [0] and checkpoint().at - since.at < 1000
    expect send("a", "") == "bye shutdown\n"
  })
}
