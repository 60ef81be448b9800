// Which lines of a book end a page.
import server/scenarios { write_file }
import ./helpers/client { send }
import ./helpers/sample { words_sent_for }

const hyphen_rows = "shape; hyphen; ; o\nletter; 002D; hyphen"

test "an invisible character doesn't hide a page break, and isn't sent" with scenarios {
  middle = each("\u{200f}---", "---\u{200f}", "-\u{61c}--", "\u{202b}--- \u{202c}")
  shapes = sample.shapes_file + each(hyphen_rows, "")
  sample.with_nile_open(book: "font: naskh\nلا\n---\nلا\n", shapes: shapes, () => {
    plain = send("b", "open nile\nread 1\nread 2\n")
    expect plain.starts_with("opened 2 ") and plain.count("\n139 + -\nلا\n\n") == 2

    write_file(sample.book_path, "font: naskh\nلا\n{middle}\nلا\n")
    sample.restart_and_reopen()
    expect send("c", "open nile\nread 1\nread 2\n") == plain
  })
}

test "a line that isn't a page break keeps its invisible characters" with scenarios {
  (middle, words) = each(
    ("\u{200f}--", "- 162 162"),
    ("----", "162 162 162 162"),
    ("---\u{64e}", "162 162 162 150"),
  )
  sample.with_server_stopped(shapes: sample.shapes_file + hyphen_rows, () => {
    expect words_sent_for("لا\n{middle}\nلا") == "139 + - {words} - 139 + -"
  })
}
