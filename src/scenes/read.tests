// `books`, `open`, `read` and the answers to pieces.
import server/scenarios
import ./helpers/client { send }
import ./helpers/tiny

test "the books are listed with their numbers of pages and their fonts" with scenarios {
  tiny.with_server(() => { expect send("a", "books\n") == "books 1\nbook door 3 tiny\n" })
}

// These checksums come from Python's zlib.crc32.
test "a page is sent in checked pieces, and is ready once they're acknowledged" with scenarios {
  tiny.with_server(() => {
    expect send("a", "open door\n") == "opened 3 text {tiny.revision} 6 shape {tiny.edition} 24\n"
    expect send("a", "read 2 2\n")
      == [
        "text 2 14 e85888dd\n19 21 +\nل\u{64e}ا\n",
        "text 3 3 c9710441\n-\n\n\n",
        "shape 19 4 7c3a2502\n\no19\n",
        "shape 21 4 84776603\n\no21\n",
      ].join("")

    expect send("a", "ack text 2 e85888dd\nack text 3 c9710441\nack shape 21 84776603\n") == ""
    expect send("a", "retry shape 19\n") == "shape 19 4 7c3a2502\n\no19\n"
    expect send("a", "ack shape 19 84776603\n") == "shape 19 4 7c3a2502\n\no19\n"
    expect send("a", "ack shape 19 7c3a2502\n") == "ready 2 2 2\n"
    expect send("a", "retry shape 19\n") == "error not-in-flight\n"
    expect send("a", "read 2 2\n") == "ready 2 2 2\n"
  })
}
