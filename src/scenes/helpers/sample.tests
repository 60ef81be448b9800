// The sample's book `nile` and its font. A scene can replace any of their three files whole, so to
// add rows it passes `shapes: sample.shapes_file + rows`.
import server/scenarios { close, write_file }
import ./client { send, words_in }
import ./machine { start_server }
import ./tiny

pub const book_file: Str = embed "../../../sample/books/nile.txt"
pub const shapes_file: Str = embed "../../../sample/fonts/naskh/shapes.txt"
pub const joining_file: Str = embed "../../../sample/fonts/naskh/joining.txt"

pub const book_path = "library/books/nile.txt"
pub const shapes_path = "library/fonts/naskh/shapes.txt"
pub const joining_path = "library/fonts/naskh/joining.txt"

pub const revision = "fcd823ef9d4e2cd3"
pub const edition = "183b2b3c1ee0170a"

// A reader sends these lines to say what it holds.
pub const have_all_shapes = "have shape {edition} 0-161"
pub const have_everything = "{have_all_shapes}\nhave text {revision} 0-3"

pub const first_page = "ل\u{64e}ا\n"

pub const first_page_pieces: List<Text> = [
  "text 0 19 88080487",
  "shape 139 20 7df65730",
  "shape 150 21 4f12b3d0",
]

// The fingerprints of those three pieces.
pub const first_text = "394b60df8b929736"
pub const lam_alef = "33fa5bfe31078745"  // shape 139
pub const fatha = "37e9a3ab5ee687d9"     // shape 150

// The file of a book in the sample's font. Each page but the last has to end with a newline.
pub fn book_of(pages: [Str]) -> Text { "font: naskh\n" + pages.join("---\n") }

// The server is running, and "a" has opened `nile`.
pub fn with_nile_open(
  book: Str = book_file,
  shapes: Str = shapes_file,
  piece_size: Int? = none,
  scene: fn(),
) {
  with_server_stopped(book: book, shapes: shapes, () => {
    start_server(piece_size)
    open_nile()
    scene()
  })
}

// The tiny library is on the disk too, so each book has to be given its own font.
pub fn with_server_stopped(
  book: Str = book_file,
  shapes: Str = shapes_file,
  joining: Str = joining_file,
  scene: fn(),
) {
  files: List<(Text, Text)> = [(book_path, book), (shapes_path, shapes), (joining_path, joining)]
  machine.with_files(tiny.files + files, scene)
}

// Restarts the server, so that it reads the files again, and opens the book on a new "a".
pub fn restart_and_reopen() {
  close("a")
  start_server()
  open_nile()
}

fn open_nile() { expect send("a", "open nile\n").starts_with("opened ") }

// Adds a book of this one page, starts the server, and returns the words of each piece of text.
pub fn words_by_piece(page: Str, piece_size: Int) -> List<Text> {
  write_file("library/books/page.txt", book_of([page]))
  start_server(piece_size)
  words_in(send("a", "open page\nread 1\n"))
}

// Those words put together. The pieces are small, so that the page is cut inside its words.
pub fn words_sent_for(page: Str) -> Text { words_by_piece(page, piece_size: 2).join(" ") }
