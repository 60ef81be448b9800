// Handles one connection: it reads each line, and sends the replies.
import net
import tasks
import server/listener
import ./library { Library }

const max_line_size = 4096

pub const options: listener.Options = listener.Options {
  shutdown_timeout: 4s,
  files_per_connection: 0,
  limits: tasks.Limits { cpu: :per_slice(10s), memory: 16 << 20 },
}

pub fn handle_connection(edit connection: listener.Connection, shelf: Library) {
  loop {
    connection.mark_idle()  // A shutdown doesn't wait for a connection that is between requests.

    // A bad line closes the connection, since the client may be speaking some other protocol.
    if connection.read_line(max_line_size) != "books" { return connection.send("bye bad-line\n") }
    connection.send("books {shelf.books.size}\n")
    for name, book in shelf.books {
      connection.send("book {name} {book.pages.size} {book.font_name}\n")
    }
  }
}

// The listener calls this whenever a connection ends, unless handle_connection returned normally.
pub fn send_goodbye(socket: net.Conn, reason: listener.EndReason) {
  line = match reason {
    :full => "bye full\n"
    :idle => "bye idle\n"
    :draining => "bye shutdown\n"
    :too_long => "bye bad-line\n"
    :stopped(_) | :closed | :aborted => return
  }

  _ = Net.write(socket, line)
}
