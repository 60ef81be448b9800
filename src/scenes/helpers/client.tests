// Talks to the server in a scene, and takes its replies apart. Each connection has a name, and a
// scene with just one calls it "a".
import server/scenarios { write_bytes }

// Sends text on the named connection, which stays open, and returns what arrives within a second.
pub fn send(connection: Str, text: Str) -> Text {
  write_bytes(connection, text, 1s).bytes().utf8_lossy()
}

// Sends lines on "a", and returns the reply's lines without the payloads.
pub fn ask(lines: Str) -> List<Text> {
  messages_in(send("a", "{lines}\n")).map(message => message.line)
}

// The server has to close "a" at this line, and to ignore the next.
pub fn expect_bad_line(line: Str) {
  reply = write_bytes("a", "{line}\nbooks\n", 1s)
  expect reply.bytes() == "bye bad-line\n" and reply.is_closed()
}

// The names of the pieces that came in full, such as "text 0".
pub fn pieces_in(reply: Str) -> List<Text> {
  full_pieces_in(reply).map(piece => "{piece.kind} {piece.number}")
}

// The first line of each piece of text, which has a word for each character.
pub fn words_in(reply: Str) -> List<Text> {
  texts = full_pieces_in(reply).filter(piece => piece.kind == "text")
  texts.map(piece => "{piece.payload.cut('\n').0}")
}

data Message { line: Text, piece: FullPiece? = none }
data FullPiece { kind: Text, number: Text, payload: Text }

fn full_pieces_in(reply: Str) -> List<FullPiece> {
  messages_in(reply).filter_map(message => message.piece)
}

fn messages_in(reply: Str) -> List<Message> {
  var messages = List<Message>(), rest = reply
  while rest.cut('\n') is (line, some(after)) {
    match line.words().list() {
      [kind, number, size, _] if kind is "text" | "shape" => {
        end = size.to_int() else panic("{line} has no size")
        messages.push(Message { line, piece: FullPiece { kind, number, payload: after[..end] } })
        rest = after[end + 1..]
      }
      else => {
        messages.push(Message { line })
        rest = after
      }
    }
  }

  messages
}
