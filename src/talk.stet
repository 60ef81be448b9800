// Handles one connection: it reads each line, and sends the replies.
import net
import tasks
import server/listener
import ./delivery { Delivery }
import ./ledger
import ./library { Library }
import ./protocol { Command, Refusal }

// A connection to a large font's book holds a flag for each shape, and one shaped page. Turning
// between the largest pages takes about 12 MB.
pub const options: listener.Options = listener.Options {
  shutdown_timeout: 4s,
  files_per_connection: 0,
  memory_per_connection: 256 << 10,
  limits: tasks.Limits { cpu: :per_slice(10s), memory: 32 << 20 },
}

pub fn handle_connection(edit connection: listener.Connection, shelf: Library) {
  var session: Delivery? = none  // This is none until a book is opened.
  loop {
    connection.mark_idle()  // A shutdown doesn't wait for a connection that is between requests.
    line = connection.read_line(protocol.max_line_size)

    // A bad line closes the connection, since the client may be speaking some other protocol.
    command = protocol.parse_command(line) else return connection.send("bye bad-line\n")
    reply = run_command(command, shelf, edit session) catch refusal { refusal.line() }
    if not reply.is_empty() { connection.send(reply) }

    give_others_a_turn()
    if edit session is some(open) { send_what_is_due(edit connection, edit open) }
  }
}

// Returns the command's reply, which is empty if it has none.
fn run_command(command: Command, shelf: Library, edit session: Delivery?) -> Text fails Refusal {
  match command {
    :books => protocol.catalog(shelf)
    :open(name) => {
      if session is not none { fail :already_open }
      book = shelf.books.get(name) else fail :no_such_book
      session = delivery.new(book)
      protocol.opened(book)
    }
    :have(kind, version, spans) => {
      edit open = session else fail :not_open
      open.add_held(kind, version, spans) catch e {
        match e {
          delivery.Stale(_) => fail :stale
          ledger.NoSuchPiece(_) => fail :no_such_piece
        }
      }

      "ok\n"
    }
    :read(first, last) => {
      edit open = session else fail :not_open
      open.read(first, last else open.book.pages.size) catch _ { fail :no_such_page }
      ""
    }
    :answer(piece, checksum) => {
      edit open = session else fail :not_open
      if open.answer(piece, checksum) is :not_in_flight { fail :not_in_flight }
      ""
    }
  }
}

fn send_what_is_due(edit connection: listener.Connection, edit open: Delivery) {
  while open.next_message() is some(message) {
    connection.send(protocol.encode(message))
    give_others_a_turn()
  }
}

// Neither a read nor a send has to wait, so one busy reader could otherwise hold up the rest.
fn give_others_a_turn() {
  if not tasks.yield_now() { fail listener.EndReason.aborted }
}

// The listener calls this whenever a connection ends, unless handle_connection returned normally.
pub fn send_goodbye(socket: net.Conn, reason: listener.EndReason) {
  line = match reason {
    :full => "bye full\n"
    :idle => "bye idle\n"
    :draining => "bye shutdown\n"
    :too_long => "bye bad-line\n"
    :stopped(_) | :closed | :aborted => return
  }

  _ = Net.write(socket, line)
}
