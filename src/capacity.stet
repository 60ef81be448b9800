// Decides how many readers fit in memory. The library is measured, and what a reader adds to it is
// estimated. The scripts test/full_*.py check that the estimates are large enough.
import runtime
import server/listener
import ./book { Book }
import ./library { Library }
import ./protocol

pub data NoRoom {}

NoRoom is Shown {
  fn text(self) -> LogLine {
    "the library leaves no memory for even one reader, so raise STET_MEMORY or remove some books"
  }
}

// Readers get what the library leaves of three quarters of the memory, and half of it at most.
pub fn limit_readers(edit options: listener.Options, shelf: Library) fails NoRoom {
  options.memory_per_connection = bytes_per_reader(shelf)
  set_aside = scratch_bytes(shelf)
  room = room_for_readers() else return
  beside_library = (room - set_aside) / options.memory_per_connection
  if beside_library < 1 { fail NoRoom {} }

  // The listener works out the half, and also allows for its limit on open files.
  in_half = options.effective_max_connections()
  options.max_connections = min(beside_library, in_half)
}

// Nothing else stops a library from loading past the limit, where a container would kill the server
// with no reason given.
pub fn check_while_loading() fails NoRoom {
  if room_for_readers() is some(bytes) and bytes <= 0 { fail NoRoom {} }
}

// The runtime starts to end connections once three quarters of the memory is in use. This returns
// none if memory has no limit.
fn room_for_readers() -> Int? {
  limit = try runtime.read(:memory_limit)
  in_use = runtime.read(:memory_long_lived) else panic("memory that's limited is measured")
  limit / 4 * 3 - in_use
}

const base_bytes_per_reader = 256 << 10

// These allow for two pages, since a reader's page is kept until the next has been shaped.
const bytes_per_character = 48
const bytes_per_text_piece = 112
const bytes_per_shape = 64

// A message is built, encoded and buffered.
const copies_of_a_message = 3

// The most that one connection takes, which runs from a few hundred KB to about 17 MB.
fn bytes_per_reader(shelf: Library) -> Int {
  largest_book = shelf.books.map((_, each) => bytes_to_read(each)).max() else 0
  base_bytes_per_reader + copies_of_a_message * protocol.catalog(shelf).size + largest_book
}

fn bytes_to_read(opened: Book) -> Int {
  all_shapes = opened.font.shapes.all

  // A byte for each piece covers three growing sets of bits: what's held, what's kept, and what the
  // pages of a `cost` need or a `forget` names.
  bit_set_bytes = opened.text_piece_count + all_shapes.size
  largest_shape = opened.used_shapes.map(id => all_shapes[id].payload().size).max() else 0
  shape_bytes = bytes_per_shape * opened.used_shapes.size + copies_of_a_message * largest_shape
  bit_set_bytes + shape_bytes + largest_page_bytes(opened)
}

fn largest_page_bytes(opened: Book) -> Int {
  var largest = 0
  for number in 1..=opened.page_count() {
    (start, end) = opened.text_on(number, number)
    piece_bytes = bytes_per_text_piece * (end - start)
    largest = max(largest, bytes_per_character * opened.char_count_on(number) + piece_bytes)
  }

  largest
}

// An item is a character or a shape of the page being shaped, or a component in the payload being
// built.
const scratch_bytes_per_item = 96

// Shaping a page or building a payload briefly takes this much, on top of the reader's own memory.
// It's freed before the next reader's turn, so it's set aside just once.
fn scratch_bytes(shelf: Library) -> Int {
  scratch_bytes_per_item * (shelf.books.map((_, each) => most_scratch_items(each)).max() else 0)
}

fn most_scratch_items(opened: Book) -> Int {
  var most_characters = 0
  for number in 1..=opened.page_count() {
    most_characters = max(most_characters, opened.char_count_on(number))
  }

  all_shapes = opened.font.shapes.all
  most_components = opened.used_shapes.map(id => all_shapes[id].components.size).max() else 0
  max(most_characters + opened.used_shapes.size, most_components)
}
