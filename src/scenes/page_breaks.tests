// Which lines of a book end a page.
import server/scenarios { write_file }
import ./helpers/client { ask, send }
import ./helpers/sample { words_sent_for }

const hyphen_rows = "shape; hyphen; ; o\nletter; 002D; hyphen"

test "a page break at either end of a book adds a blank page, which has no pieces" with scenarios {
  book = sample.book_file.replace("font: naskh\n", "font: naskh\n---\n") + "---\n"
  sample.with_nile_open(book: book, () => {
    expect send("b", "open nile\n")
      == "opened 6 text {sample.revision} 4 shape {sample.edition} 162\n"
    expect ask("read 1 1") == ["ready 1 0 0"]
    expect ask("read 6") == ["ready 6 4 0"]
    expect ask("cost 6") == ["cost text 0 0 shape 0 0"]
    expect ask("read 2 2") == sample.first_page_pieces
  })
}

test "an invisible character doesn't hide a page break, and isn't sent" with scenarios {
  middle = each("\u{200f}---", "---\u{200f}", "-\u{61c}--", "\u{202b}--- \u{202c}")
  shapes = sample.shapes_file + each(hyphen_rows, "")
  sample.with_nile_open(book: "font: naskh\nلا\n---\nلا\n", shapes: shapes, () => {
    plain = send("b", "open nile\nread 1\nread 2\n")
    expect plain.starts_with("opened 2 ") and plain.count("\n139 + -\nلا\n\n") == 2

    write_file(sample.book_path, "font: naskh\nلا\n{middle}\nلا\n")
    sample.restart_and_reopen()
    expect send("c", "open nile\nread 1\nread 2\n") == plain
  })
}

test "a line that isn't a page break keeps its invisible characters" with scenarios {
  (middle, words) = each(
    ("\u{200f}--", "- 162 162"),
    ("----", "162 162 162 162"),
    ("---\u{64e}", "162 162 162 150"),
  )
  sample.with_server_stopped(shapes: sample.shapes_file + hyphen_rows, () => {
    expect words_sent_for("لا\n{middle}\nلا") == "139 + - {words} - 139 + -"
  })
}
