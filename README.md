# Letters Before the Page

This is a TCP server for a publisher's reading app. It sends Arabic books page by page, with just the
letter shapes that each page needs, so reading starts before the large font has arrived. An Arabic
letter's shape depends on its neighbors, and some pairs of letters merge. The server works all of that
out, and tells the app which shape to draw for each character.

These words are used throughout:
- A **reader** is an app that's connected to the server.
- A **shape** is one numbered drawing in a font. It may use other shapes, such as a dot, which are its
  **components**.
- A **piece** is what the server sends in one go, which is either a short stretch of a page's text or
  one shape. Its contents are its **payload**.
- A reader **holds** a piece once it has acknowledged it with the right checksum. A page is **ready**
  when the reader holds every piece that it takes to draw it.
- An **edition** is a hash that stands for a font's shapes, and a **revision** is one that stands for a
  book's pieces of text. The server remembers nothing between connections, so a reader that comes back
  lists the pieces that it holds, and says which edition or revision they came from.
- A **fingerprint** is a hash of one payload. After a new edition or revision, a reader can list the
  fingerprints of its old copies. They're then **kept**, so the payloads that didn't change needn't be
  sent again.

## Run it, and read a page
You need Stet and Python 3. From the project's top folder, these commands build the server, start it
on the sample library, and have a small client read page 1 of the book `nile`.

```sh
stet build
tmp/main --listen 127.0.0.1:9000 --library sample &
sleep 1
python3 test/helpers/reader.py 127.0.0.1:9000 nile 1
```

The server says that it's listening, and then the client prints this session, with a `>` before each
line that it sent.

```
> open nile
opened 4 text fcd823ef9d4e2cd3 4 shape 183b2b3c1ee0170a 162
> read 1 1
text 0 19 88080487
139 150 + -
لَا

> ack text 0 88080487
shape 139 20 7df65730

M0 0q-53 86 49 -84z
> ack shape 139 7df65730
shape 150 21 4f12b3d0

M0 0q-33 66 -41 -29z
> ack shape 150 4f12b3d0
ready 1 0 1
```

The `opened` line says that the book has 4 pages. It then gives the revision of its 4 pieces of text,
and the edition of its font's 162 shapes. The first page is لَا, where lam and alef merge across a
fatha, so it needs just two of those shapes. Shape 139 draws the pair, and shape 150 draws the fatha.
Each piece begins with its number, its size and its checksum. Once all three pieces are acknowledged,
`ready 1 0 1` says that page 1 can be drawn, and that its text starts at piece 0 and is 1 piece long.

The protocol is plain text, so you can also connect with a tool such as `nc`, and type the marked
lines yourself. To stop the server, run `kill $!` in the same shell.

## What's proved, and what's only tested
The compiler proves the following for every font, book and command. The numbers are those of the
rules in NOTES.md, and the commands are described under [The protocol](#the-protocol).

Here "held" and "kept" mean what the server has recorded from the lines that it has read so far. It
believes a reader's lists, and a `forget` counts only from its `ok`, so a `ready` or a `same` that
comes before that may rely on a piece that's been thrown away.
- **Ready (1).** A page is declared ready only when the reader holds its text, each shape in it, and
  their components at every depth. A piece has the text or the shape that its number stands for, and
  no two pieces of a book share a number.
- **Forms (2).** A letter is joined exactly where it and its neighbor, past any marks, have joining
  types that meet. Unless it merges, it gets the font's shape for that form. Neighboring letters
  merge exactly if the font has a shape for their two forms and the first hasn't merged already, and
  they get that shape. Only newlines and default-ignorable characters go undrawn. A page's pieces,
  put together, have just the characters and shapes of the uncut page. Of the characters in Unicode's
  Arabic blocks that the joining table leaves out, joining skips just the combining marks and the
  default-ignorable ones. So letters don't join or merge across one of the ten signs that has no row.
- **Cuts (3).** A merged pair and the marks inside it are in one piece. Each combining mark of
  Unicode's Arabic blocks, including the madda, the hamzas and the Quranic marks, is in the same
  piece as its letter, even across tatweels and invisible characters, and whatever the joining table
  says. No piece but a page's first begins with a joiner or a non-joiner.
- **Numbers (3).** A sign that goes before a number is in one piece with all the digits directly
  after it. Which characters count as those signs and digits is only tested.
- **Components (5).** When a `shape` row is read, its shape gets just the components that it names,
  in order and with repeats. That its payload then lists them so is only tested.
- **What's sent (4).** A piece that's held or on its way is never sent. A shape is sent only if
  the page being read draws it, or another of that page's shapes has it as a component.
- **What's held (6).** A piece's checksum is the CRC-32 of its name and payload. It becomes held
  exactly when it's acknowledged with that checksum while it's on its way, or is in an accepted
  list. A list for an open book is accepted exactly if it has the current edition or revision, and
  all of its pieces exist.
- **Progress (7).** Pages become ready in order, each as soon as its pieces are held. No command but
  `read` changes which pages are wanted. Each piece or `ready` that's due is handed to the
  connection once. While any page is left, the server never waits for a line from a reader that has
  answered every piece that it was sent.
- **Gaps and marks (2).** No letters join or merge across a newline, a space or U+200C. Adding a
  combining mark of Unicode's Arabic blocks anywhere in a page, or removing one, changes no other
  character's shape, provided that the font can draw both pages.
- **What's kept (4).** A piece that's due comes as a `same` exactly if its payload's fingerprint is
  kept for its kind, and all that's said above of a piece holds for a `same` too. A fingerprint that
  a piece has is kept from when it's listed until a piece with it is forgotten, or gets a `retry` or
  a wrong checksum. `keep` finds exactly the fingerprints that pieces of that kind have, and changes
  nothing else.
- **Cost (8).** A cost has the number and the payloads' total size of just the pieces that those
  pages need, and that aren't held, on their way or kept. Asking for it changes nothing.
- **What's forgotten (9).** A forgotten piece is neither held nor kept, so it comes in full when
  a page needs it, unless the reader has since listed it by `have` or `keep`, or acknowledged it. One
  that's already on its way comes again only after a `retry` or a wrong checksum. Every other held
  piece stays held, and only the forgotten pieces' fingerprints are withdrawn.
- **Fonts.** A font that's accepted breaks none of the three rules for rows above.
- **Commands.** A command is refused exactly when one of the protocol's errors applies, with that
  error, and then changes nothing. Running a command and choosing the next message never panic.
  They always finish too, but for `cost` that's only tested.

The proofs assume that memory doesn't run out, and don't cover a connection's limits on memory and
time. They start from the parsed files and commands, and stop at the message that's encoded and
handed to the connection. They trust an accepted joining table, and Stet's tables of Unicode
characters. They don't show that different contents get different editions, revisions or fingerprints.

So the following are only tested:
- The library's files are read correctly, a book's page breaks are found, and each book gets its font.
- A font that keeps the rules is accepted, and one that doesn't gets the right file, line and reason.
- Each joining type reaches toward the right sides.
- Joining skips the right ones of the characters that the table leaves out. That's proved only for the
  Arabic blocks, the joiners, the space, digits and common punctuation.
- The small waw and yehs, and the presentation forms of marks, stay with their letter.
- An edition or a revision changes when the shapes or the text do.
- A fingerprint is the start of the payload's SHA-256.
- The totals of a whole `read` match the `cost` before it (8). The proofs cover the cost, and each
  message by itself.
- Pieces have the right size, and a page's shapes come in the right order.
- Each line is parsed correctly, and runs on its own connection's state and no other's.
- Each reply, such as `cost` or `kept`, reports the proved answer for what was asked. A shape's payload
  and each message are spelled correctly, and get through the socket.
- Busy readers don't hold up the rest, and the server is full before its memory is (10).

Outside the code that's proved not to panic, indexes and sums are checked at run time where the
compiler can't prove them safe.

## The protocol
A command is a line of at most 4,096 bytes, not counting its newline. Pages count from 1. A piece's
KIND is `text` or `shape`, and its NUMBER counts from 0 within the book or the font. A line that's too
long or isn't a command is a bad line, which closes the connection. A page's or a piece's number over
2^56 makes a bad line too.

| What the reader sends | What the server does |
|-|-|
| `books` | It replies `books COUNT`, and `book NAME PAGES FONT` for each. |
| `open NAME` | It replies `opened PAGES text REVISION COUNT shape EDITION COUNT`. A connection opens one book. |
| `have shape EDITION 0-40 52 …`, `have text REVISION 0-3 …` | It counts those pieces as held, and replies `ok`. Send as many of these as it takes, before `read`. |
| `keep KIND FINGERPRINT …` | It notes that the reader has those payloads, and replies `kept` and one word, with a digit for each: 1 if any piece of that kind in the book or its font has it, and otherwise 0. |
| `forget KIND 0-40 52 …` | It notes that the reader has thrown those pieces away and has no copy, and replies `ok`. `cost` then counts them, and they come in full when a page needs them, even the page being read. |
| `cost FIRST [LAST]` | It replies `cost text COUNT BYTES shape COUNT BYTES`, for the pieces that those pages need and that aren't held, on their way or kept. BYTES adds up their payloads. It changes nothing. |
| `read FIRST [LAST]` | It sends the missing pieces of each page in turn, up to LAST or the end. A new `read` replaces the last. |
| `ack KIND NUMBER CHECKSUM` | It counts the piece as held if the checksum is right, and otherwise does as for `retry`. |
| `retry KIND NUMBER` | It withdraws the piece's fingerprint until it's kept again, and sends the piece again when a page needs it. |

- A piece is the line `KIND NUMBER SIZE CHECKSUM`, SIZE bytes of payload, and a newline. The checksum
  is the CRC-32, in hex, of `KIND NUMBER`, a newline and the payload.
- A shape's payload is a line with its components' numbers, and then its outline. They're listed as
  its row names them, in order and with repeats, though each is sent once and `cost` counts it once.
- A text's payload is a line with a word for each character, and then the characters in UTF-8. A
  word is the number of the shape to draw, `+` if the character is merged into the letter before
  it, or `-` if it's invisible. So a reader never works out a form itself.
- A fingerprint is the first 16 hex digits, in lower case, of the SHA-256 of a payload alone. Lists
  of them add up, may come at any time, and last for the connection. They make nothing held.
- The line `same KIND NUMBER FINGERPRINT` takes the place of a piece whose fingerprint is kept for
  that kind. The reader works out the checksum from its own copy and this number.
- `forget` may come at any time after `open`. It needs at least one number, and may name a piece
  twice, or one that isn't held. It withdraws each piece's fingerprint too, but any other piece that's
  held stays held. A reader that finds a copy after all can list it again, by `have` or `keep`.
- A `forget` counts only from its `ok`. So an app has to check each `ready` that comes before that
  `ok`, and `read` that page again if it lacks a piece.
- A reader has to answer every piece and every `same` with `ack` or `retry`, even after turning to
  another page or forgetting it. Until then it's on its way, so it's neither sent again nor counted by
  `cost`. The server waits while 64 are unanswered.
- A piece that's forgotten on its way comes back only after a `retry` or a wrong checksum. A right
  `ack` makes it held.
- `ready PAGE FIRST COUNT` says that the page can be drawn, from COUNT pieces of text starting at FIRST.
- A refused command changes nothing, and gets `error` with one of `no-such-book`, `already-open`,
  `not-open`, `no-such-page`, `no-such-piece`, `not-in-flight` or `stale` (another edition or revision).
- Before it closes a connection, the server says `bye` with `bad-line`, `idle` (after a minute),
  `full` or `shutdown`, if it can.
- An app has to go on reading while it sends. The server reads no commands while it's waiting to
  send, so otherwise each end can be left waiting for the other.
- A reader that seems to take nothing of what it's sent for a minute is dropped, and has to
  reconnect. A very slow link can seem so: with 64 KiB outlines, 1.5 KB/s did, and 4 KB/s didn't.

### A session after a lost connection
Had the first example's connection dropped before its last shape arrived, the next would go like this:

```
> open nile
opened 4 text fcd823ef9d4e2cd3 4 shape 183b2b3c1ee0170a 162
> have shape 183b2b3c1ee0170a 139
ok
> have text fcd823ef9d4e2cd3 0
ok
> read 1 1
shape 150 21 4f12b3d0

M0 0q-33 66 -41 -29z
> ack shape 150 4f12b3d0
ready 1 0 1
```

### A session after a correction
A correction makes a reader's lists stale, but it can still use the payloads that didn't change. Here
the publisher has added the line لا at the sample's end, and the reader had the whole book and font.
It lists its four payloads of text by their fingerprints, learns the cost, and fetches only the last.

```
> open nile
opened 4 text d1f5a29a9ff15c88 4 shape 183b2b3c1ee0170a 162
> have shape 183b2b3c1ee0170a 0-161
ok
> have text fcd823ef9d4e2cd3 0-3
error stale
> keep text 394b60df8b929736 bb4658b6e98d679f 0e304cebae57fba4 5c6c8cd18d96924a
kept 1110
> cost 1
cost text 1 637 shape 0 0
> read 1
same text 0 394b60df8b929736
> ack text 0 88080487
ready 1 0 1
same text 1 bb4658b6e98d679f
> ack text 1 34172b7c
ready 2 1 1
same text 2 0e304cebae57fba4
> ack text 2 6ea2f892
ready 3 2 1
text 3 637 f077f9d7
…
> ack text 3 f077f9d7
ready 4 3 1
```

## The library
The library is the folder that `--library` names, and sample/ is an example. It's read once, at the
start. If a file is wrong, the server says where, and doesn't start. `--piece-size N` sets how many
characters go in a piece of text, which is 256 by default.

- **books/NAME.txt** begins with the line `font: FONT`. A line of `---` goes between two pages, so
  one at the end of the file adds a blank page. That line isn't sent. It may have white space at
  either end, and default-ignorable characters, such as a right-to-left mark, anywhere.
- **fonts/FONT/joining.txt** is in the format of Unicode's ArabicShaping.txt. Ten signs go before a
  number: U+0600 to U+0605, U+06DD (the end of an ayah), U+0890, U+0891 and U+08E2. One that has no
  row has the type U, as in Unicode's own table.
- **fonts/FONT/shapes.txt** has the rows below, and comment lines that begin with `#`. A row may only
  name shapes from the rows above it. An outline is any text without a semicolon.

```
shape; NAME; COMPONENT COMPONENT …; OUTLINE
letter; CODE POINT; ISOLATED; FINAL; INITIAL; MEDIAL
merge; FIRST SHAPE; SECOND SHAPE; MERGED SHAPE
```

**Add new shapes at a font's end.** A shape's number is its place among the `shape` rows, and
renumbering a shape changes every payload that names it, so readers have to fetch those again.

A font's file has no end mark, so one that's cut short above its merges is served unmerged.

Some rows would misdraw a book, so they count as wrong too, in every font that a book names, and
whether or not a book has their characters:
- **A `letter` row** may give a final, initial or medial shape to a letter only if that letter has a
  row in joining.txt. A letter is what Unicode calls one, which includes the tatweel. A letter with
  only an isolated shape needs no row, nor does a mark, a digit or punctuation.
- **A row of joining.txt** has to give the newline, the space and U+200C the type U, U+200D the type
  C, and each combining mark of Unicode's Arabic blocks the type T. Any other row is believed, so
  Unicode's own table is accepted.
- **A `merge` row's** first two shapes each have to be given, by a `letter` row above or below it, to
  a character whose type, listed or by default, isn't T. So marks don't merge, and nor does a merged
  pair with a third letter.

A font may have 65,536 shapes, and a book 1,048,576 pieces of text. An outline or a page may have 64 KiB.
A `shape` row may name 65,536 components, counting repeats.

## Memory, and the number of readers
The environment variable `STET_MEMORY`, as in `STET_MEMORY=2G`, sets the memory, which is otherwise
the container's or the machine's. The whole library is kept there, and all readers share it. Ordinary
books take about twice the size of their files, so 80 novels of 1.5 MB take 230 MB. Very small parts
take more than that: about 1 KB for each title, 100 bytes for each page or shape, 50 for each piece
of text, and 8 for each component that a row names. Memory is checked after each book is loaded, so
one huge book or font can overrun it before the server gives its reason.

Readers get what the library leaves of three quarters of the memory, and never more than half of it.
The server takes as many as fit there, and tells the rest `bye full`. If not even one fits, it says
so, and exits with 1. It supposes that each reader turns to the library's largest page, and asks for
`books`. So each counts for 256 KB, plus about 50 bytes for each character of that page, 64 for each
shape that its book uses, and 120 for each title in the library.

| The library | Memory | Readers, roughly |
|-|-|-|
| A few novels, with pages of 2,000 characters | `256M` | 360 |
| 40 novels | `256M` | 210 |
| 80 novels | `256M` | none, so it doesn't start |
| Up to 80 novels | `1G` | 1,400 |
| A few novels, and 10,000 very short books | `1G` | 335 |
| A page, a book and a font at the limits below | `1G` | 30 |

Once the server is three quarters full, one Internet address (for IPv6, one /48) gets no more places
if it holds half of them, and the last eighth is for addresses that hold fewer than eight. An address
on the server's own machine or a private network isn't held to half. One loopback address can take
every place, including the last eighth.

## Working on the code
A change has to pass `stet prove --thorough`, and then `stet test --thorough --scripts`. While you
work, `stet test` is quicker. Always give `--scripts` a `--thorough`, since the scripts otherwise get a
slower build, which can miss their time limits. NOTES.md has the rules that a change has to keep.

| To see how the server | Read these modules in src/ |
|-|-|
| starts, and decides how many readers fit | main, capacity |
| loads the library | library, manuscript, font, shapes, records |
| turns a page's text into pieces | joining, shaping, cutting, page, piece |
| stores a book | book, index |
| talks to a reader | talk, protocol, commands |
| chooses what to send next | delivery, ledger, kept |
| works out a cost | costing, needs |

A module's claims are beside its code, and its tests are in the .tests file of the same name. Three
kinds of test cover more than one module:
- **Generated sessions,** in src/commands.tests, run against a separately written reader in
  src/model.tests, which accepts only what the page being read needs. They use made-up fonts with
  every joining type, and have damaged pieces, stale lists, lists while pieces are on their way, kept
  copies, forgotten pieces, costs, reconnections and new editions.
- **Scenes** run the whole server on a simulated network and disk, including crashes and several
  readers at once. src/scenes/ has a file for each feature, and what they share is in its helpers/.
- **The scripts in test/** run the built server, and what they share is in test/helpers/. They check
  the first example above and the sample's forms, and run the largest font, page and book. They list
  six million fingerprints, and time one reader beside 100 busy ones. Those whose names begin with
  `full_` fill the server with readers, beside small libraries and ones that barely fit.
