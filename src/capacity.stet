// Decides how many readers fit in memory beside the library, which is measured and not estimated.
import runtime

pub data NoRoom {}

NoRoom is Shown {
  fn text(self) -> LogLine {
    "the library leaves no memory for even one reader, so raise STET_MEMORY or remove some books"
  }
}

// Call this once the library is loaded. It returns none if memory has no limit.
pub fn max_readers(bytes_per_reader: Int, bytes_for_a_turn: Int) -> Int? fails NoRoom {
  room = try room_for_readers()
  count = (room - bytes_for_a_turn) / bytes_per_reader
  if count < 1 { fail NoRoom {} }
  count
}

// Nothing else stops a library from loading past the limit, where a container would kill the server
// with no reason given.
pub fn check_while_loading() fails NoRoom {
  if room_for_readers() is some(bytes) and bytes <= 0 { fail NoRoom {} }
}

// The runtime starts to end connections once three quarters of the memory is in use.
fn room_for_readers() -> Int? {
  limit = try runtime.read(:memory_limit)
  in_use = runtime.read(:memory_long_lived) else panic("memory that's limited is measured")
  limit / 4 * 3 - in_use
}
