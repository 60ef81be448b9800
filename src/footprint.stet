// Estimates the most memory that one connection takes, in bytes, which decides how many fit. It
// depends on the library, and runs from a few hundred KB to about 17 MB.
import ./book { Book }
import ./library { Library }
import ./protocol

const base_bytes = 256 << 10

// These allow for two pages, since a reader's page is kept until the next has been shaped.
// The scripts test/full_*.py check that they're enough.
const bytes_per_character = 48
const bytes_per_text_piece = 112
const bytes_per_shape = 64

// A message is built, encoded and buffered.
const copies_of_a_message = 3

// This is for each character, shape or component, and is freed before the next reader's turn.
const working_bytes = 96

pub fn of_connection(shelf: Library) -> Int {
  largest_book = shelf.books.map((_, each) => of_reading(each)).max() else 0
  base_bytes + copies_of_a_message * protocol.catalog(shelf).size + largest_book
}

fn of_reading(opened: Book) -> Int {
  all_shapes = opened.font.shapes.all

  // A byte for each piece covers three growing sets of bits: what's held, what's kept, and what the
  // pages of a `cost` need or a `forget` names.
  ledger = opened.text_piece_count + all_shapes.size
  largest_shape = opened.used_shapes.map(id => all_shapes[id].payload().size).max() else 0
  shapes = bytes_per_shape * opened.used_shapes.size + copies_of_a_message * largest_shape
  ledger + shapes + of_largest_text(opened)
}

fn of_largest_text(opened: Book) -> Int {
  var largest = 0
  for at, page in opened.pages {
    end = opened.pages.get(at + 1)?.first_piece else opened.text_piece_count
    pieces = bytes_per_text_piece * (end - page.first_piece)
    largest = max(largest, bytes_per_character * page.text.char_count() + pieces)
  }

  largest
}

// What shaping a page or building a payload takes, on top of the connection's own memory. Readers
// take turns, so only one needs it at a time.
pub fn of_a_turn(shelf: Library) -> Int {
  shelf.books.map((_, each) => of_a_turn_in(each)).max() else 0
}

fn of_a_turn_in(opened: Book) -> Int {
  most_characters = opened.pages.map(page => page.text.char_count()).max() else 0
  all_shapes = opened.font.shapes.all
  most_components = opened.used_shapes.map(id => all_shapes[id].components.size).max() else 0
  working_bytes * max(most_characters + opened.used_shapes.size, most_components)
}
