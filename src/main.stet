// Sends Arabic books page by page, with just the letter shapes that each page needs.

import cli
import net
import tasks
import server/listener
import ./capacity
import ./cutting { PieceSize }
import ./library
import ./talk

data Options is cli.Cli {
  listen: net.Address,          // where readers connect
  library: cli.File,            // the folder that has books/ and fonts/
  piece_size: PieceSize = 256,  // how many characters go in a piece of text
}

// The exit code is 2 for a bad option, and 1 for any other failure.
fn main() {
  Options { listen: address, library: folder, piece_size } = cli.read<Options>("letters")
  shelf = library.load(folder.path(), piece_size, after_each_book: capacity.check_while_loading)
  var listener_options = talk.options()
  capacity.limit_readers(edit listener_options, shelf)
  has_listened = listener.serve(
    address.host,
    address.port,
    listener_options,
    port => Console.line("listening on {address.line_with_port(port)}"),
    connection => talk.handle_connection(edit connection, shelf),
    talk.send_goodbye,
  )
  if not has_listened { tasks.quit(1) }
}
