// A library whose answers can be worked out by hand. It has one book, `door`, in the tiny font.
import /src/tiny_font
import ./machine

pub const door_pages: List<Text> = ["باب\n", "لَا\n", "تاب\n"]

pub const files: List<(Text, Text)> = [
  ("library/books/door.txt", "font: tiny\n" + door_pages.join("---\n")),
  ("library/fonts/tiny/joining.txt", tiny_font.joining_file),
  ("library/fonts/tiny/shapes.txt", tiny_font.shapes_file),
  ("library/books/cover.png", "not a book"),
  ("library/books/.draft.txt", "not a book"),
]

// Readers keep these between connections, so a new release mustn't change how they're worked out.
pub const revision = "5901c15e71bfe41b"
pub const edition = "f4ebc3f0c02a95b4"

// The server is running, with two characters to a piece.
pub fn with_server(scene: fn()) {
  with_server_stopped(() => {
    machine.start_server(piece_size: 2)
    scene()
  })
}

pub fn with_server_stopped(scene: fn()) { machine.with_files(files, scene) }
