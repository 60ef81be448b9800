// A book's file: a line that names its font, and then its pages, with `---` on a line between each
// page and the next.
import unicode
import ./records { Invalid }

// A connection holds one shaped page at a time, so this limits its memory.
pub const max_page_bytes = 64 << 10

pub data Manuscript { font_name: Text, pages: List<PageText> }

// Each line of `text` ends with a newline. `first_line` is where the page starts in the file.
pub data PageText { first_line: Int, text: Text = "" }

pub fn parse(file: Str) -> Manuscript fails Invalid {
  lines = file.lines()
  font_name = lines.first()?.strip_prefix("font:")
    else fail Invalid { line: 1, problem: "a book has to begin with `font: NAME`" }

  var pages = List<PageText>(), page = PageText { first_line: 2 }
  for at in 1..lines.size {
    line = at + 1
    if is_page_break(lines[at]) {
      pages.push(replace(edit page, PageText { first_line: line + 1 }))
      continue
    }

    page.text.add("{lines[at]}\n")
    if page.text.size > max_page_bytes {
      fail Invalid { line, problem: "a page can't have more than {max_page_bytes} bytes" }
    }
  }

  pages.push(page)
  Manuscript { font_name: font_name.trim(), pages }
}

// It goes by what the publisher sees, since an editor may add a direction mark unasked.
fn is_page_break(line: Str) -> Bool {
  if not line.has('-') { return false }  // This spares most lines the copying below.
  visible = line.char_list().filter(char => not unicode.is_default_ignorable(char))
  unicode.trim(Text.from_chars(visible)) == "---"
}
