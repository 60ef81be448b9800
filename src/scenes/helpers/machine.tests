// Runs the real main on a simulated network, disk and clock. A test that does so is a scene, and it
// gets its library from tiny.tests or sample.tests.
import server/scenarios { run_command, start }
import /src/main

pub const arguments = "--listen 127.0.0.1:8090 --library library"

// `files` has each file's path and contents. The server isn't started.
pub fn with_files(files: [(Text, Text)], scene: fn()) {
  on_disk = files.map(((path, contents)) => (path[..], contents.bytes))
  scenarios.run(main.main, autostart: false, files: on_disk, scene)
}

// If the server is running, this restarts it.
pub fn start_server(piece_size: Int? = none) {
  option = if piece_size is some(size) { "--piece-size {size}" } else { "" }
  start("{arguments} {option}".words().map(word => "{word}"))
}

// The server has to exit with 1, and to name the file and its problem.
pub fn expect_no_start(path: Str, problem: Str) {
  outcome = run_command(arguments)
  expect outcome.exit_code == 1
  expect outcome.stderr.contains(path) and outcome.stderr.contains(problem)
}
