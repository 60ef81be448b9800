// Handles one connection: it reads each line, and sends the reply and any pieces that are then due.
import net
import tasks
import server/listener
import ./commands
import ./delivery { Delivery }
import ./library { Library }
import ./protocol

pub fn options() -> listener.Options {
  listener.Options {
    shutdown_timeout: 4s,
    files_per_connection: 0,

    // Turning between the largest pages takes about 12 MB.
    limits: tasks.Limits { cpu: :per_slice(10s), memory: 32 << 20 },

    // Readers take turns. In the listener's queue, one could wait 100 ms for each that's busy.
    queues_new_callers: false,
  }
}

pub fn handle_connection(edit connection: listener.Connection, shelf: Library) {
  var session: Delivery? = none  // This is none until a book is opened.
  loop {
    // Whenever the server waits for a line, it has sent all that it can.
    invariant if session is some(open) { is_readers_turn(open) }

    connection.mark_idle()  // A shutdown doesn't wait for a connection that is between requests.
    line = connection.read_line(protocol.max_line_size)

    // A bad line closes the connection, since the client may be speaking some other protocol.
    command = protocol.parse_command(line) else return connection.send("bye bad-line\n")
    reply = commands.reply_to(command, shelf, edit session, give_others_a_turn)
    if reply is some(lines) { connection.send(lines) }

    give_others_a_turn()
    if edit session is some(open) { send_what_is_due(edit connection, edit open) }
  }
}

// The reader has every page that it asked for, or else it owes an answer.
spec fn is_readers_turn(open: Delivery) -> Bool {
  open.request() is none or not open.ledger.in_flight.is_empty()
}

fn send_what_is_due(edit connection: listener.Connection, edit open: Delivery) {
  claim if succeeds { is_readers_turn(open) }

  // Each message that's due is sent once, before the next is taken, and nothing else is sent.
  claim before listener.Connection.send(_, bytes) {
    last Delivery.next_message returned some(message) and bytes == protocol.encode(message).bytes
  }

  claim before Delivery.next_message(_) {
    listener.Connection.send.calls.size == Delivery.next_message.calls.size
  }

  claim if succeeds { last Delivery.next_message returned none }

  while open.next_message() is some(message) {
    connection.send(protocol.encode(message))
    give_others_a_turn()
  }
}

// Neither a read nor a send has to wait, so one busy reader could otherwise hold up the rest.
fn give_others_a_turn() {
  if not tasks.yield_now() { fail listener.EndReason.aborted }
}

// The listener calls this whenever a connection ends, unless handle_connection returned normally.
pub fn send_goodbye(socket: net.Conn, reason: listener.EndReason) {
  line = match reason {
    :full => "bye full\n"
    :idle => "bye idle\n"
    :draining => "bye shutdown\n"
    :too_long => "bye bad-line\n"
    :stopped(_) | :closed | :aborted => return
  }

  _ = Net.write(socket, line)
}
