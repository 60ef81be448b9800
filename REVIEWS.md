# Reviews

## 2027-01-08, of 32559d7, which added `forget`
**No bug was found.**

### What was tried
All of it ran against the built server.
- 270,000 random commands from three readers at once, in 150 made-up fonts, with every reply compared
  to a newly written model's. They mixed `forget`, `have`, `keep`, `cost`, `read` and right and wrong
  answers, with equal payloads, blank pages, outlines that look like replies, and 64 pieces unanswered.
- The ticket's six cases, odd spans, numbers up to 2^64, lines of 4,095 to 4,097 bytes, and a line
  cut short. A number over 2^56 gets `bye bad-line` and not `error no-such-piece`, which is harmless.
- A book of 1,048,576 pages, where forgetting everything took 5 ms and `cost 1` took 0.1 s. A 64 KiB
  page that needs a chain of 65,536 shapes, which arrived in 1.5 s from a full server of 512 MB.
- Books with CRLF or a byte order mark, one that's empty, one cut inside a character, and one reached
  through a link. A font replaced while in use, a shutdown, a restart, and idle and slow readers.

### For the owner to decide
None of these breaks a rule as README.md and NOTES.md give it, but each could hurt a reader.
1. **A `ready` can cross a `forget`.** With everything of `nile` held, send `read 1` and at once
   `forget text 3`. The replies end with `ready 4 3 1` and then `ok`, and text 3 doesn't come. So an
   app that frees space while it reads ahead can still get `ready` with nothing to draw. It has to
   check each `ready` that comes before the `ok`, and `read` that page again. Should README.md's
   protocol tell it to?
2. **A late `ack` undoes a `forget`.** Send `read 1 1`, acknowledge text 0 and shape 139, and send
   `forget shape 150`. `cost 1 1` gets `cost text 0 0 shape 0 0`, though the ticket says that `cost`
   counts what's forgotten. `ack shape 150 4f12b3d0` then gets `ready 1 0 1`, as does the next
   `read 1 1`. NOTES.md chooses this. But the protocol says to answer a forgotten piece "with `ack` or
   `retry`", and only `retry` brings it back. Should it say so, or should that `ack` not count?
3. **A reader that sends a `forget` after each `ready` can stall.** Hold all of a book whose pages
   are each لا, set the socket's two buffers to 16 KiB, and send `read 1 100000`. Follow each `ready`
   with a blocking send of `forget text` for its piece. After about 20,000 pages both ends were waiting
   to send, and a minute later the reader was dropped as one that takes nothing, with no `bye`. It
   finished within 3 s without the `forget`s, with default buffers, or with `read 1 20000`, so an
   ordinary book is unlikely to meet this. Must an app go on reading while it sends?
4. **Letters join across an end-of-ayah sign that has no joining row.** Add `shape; ayah; ; o` and
   `letter; 06DD; ayah` to the sample's font. The server starts, and U+0628 U+06DD U+0628 gets the
   joined forms, `83 162 82`. With Unicode's row for 06DD, of type U, it gets `81 162 81`. That follows
   NOTES.md's default for format characters. Should a font that draws such a sign need its row?
5. **Many readers forgetting a huge book delay the rest.** Beside 1,000 that repeat
   `forget text 0-1048575`, a page of `nile` took up to 5 s. It took up to 1 s when they repeated the
   same span as a `have`, or `cost 1`, or forgot a book of 2,000 pages. Is that acceptable?

## 2027-01-08, of ebafe42, looking where the review above didn't
**One bug was found.** No wrong piece, form or `ready` was seen.

### The bug: with a large library, memory runs out before the server says that it's full
- **Input.** Add 80 books, `b0` to `b79`, to the sample library. Each is in `naskh` and has 400 pages,
  and each page is line 4 of nile.txt, 35 times. That's 124 MB of files. Start the server with
  `STET_MEMORY=256M`. Connect readers that each send `open b0`, until one gets `bye full`. Then have
  them all send `read 1 1`, and two seconds later acknowledge their pieces.
- **The right answer.** Each reader that was let in gets `ready 1 0 9`, and those that there's no
  memory for get `bye full`. README.md says that "the server is full before its memory is", and
  NOTES.md that "a full server drops no reader to make room". Neither limits a library's size. If a
  library leaves no room for readers, the server should tell them `bye full`, or not start.
- **What it did.** It let in 357 readers, nearly the 361 that it takes with one such book. In two runs,
  301 and 303 of them had their connections reset, with no `ready` and no `bye`, and the log said
  `task stopped: Memory`. The only notice beforehand is the runtime's log at the start, which warns
  that 232 MB is in use.
- **With 84 books** it prints `listening on …` and goes on running, but serves nobody. A lone reader's
  `books` got no reply and no `bye` in 75 s.
- **Other sizes.** With 320 books in `1G`, 1,089 of 1,377 readers were reset. With 60 books of 25 pages
  of 560 such lines (93 MB) in `256M`, 18 of 70 were. With one book in `256M`, or 80 in `512M`, none was.

### What else was tried
All of it ran against the built server.
- 1,000 random pages from the Arabic blocks, with Unicode 14's joining types, at piece sizes 1, 3 and
  256. All 95,078 joining letters had the form that FriBidi gives them. The cuts were compared with
  Perl's grapheme clusters, and differed only as in point 2 below.
- Libraries that are empty, nested, reached through a link or named in Arabic, and one of 50,000
  titles. File names that aren't UTF-8, and a folder, a pipe and a dead link in a book's place. A font
  with CRLF and a byte order mark, and the ends of `--piece-size`. A link that leads out of the library
  stops the server, which says why.
- Changing only a `letter` row, a joining row, the merges or an outline. Just the right lists went stale.
- A half-closed connection, lines sent a byte at a time, 100,000 lines behind a bad one, a repeated
  `ack`, a limit of 256 open files, and 20,000 resets in mid-page, which leaked nothing.
- An Internet address's share is still untried. One loopback address could fill the server, even the
  last eighth, though README.md exempts it only from being held to half.

### For the owner to decide
1. **Many titles leave room for few readers.** In `1G`, a library of ordinary pages took 1,460 readers
   with 4 titles, 1,094 with 1,000 more, 336 with 10,000 more and 82 with 50,000 more. Each added book
   was one line, with a name of 27 characters, and each reader had its own address. README.md gives
   about 1,200, and says that it depends on the largest page. Should it say that titles count too?
2. **A piece can end between an end-of-ayah sign and its number.** Give U+06DD and U+0661 shapes, and
   06DD Unicode's joining row. On a page of لا and a space, 85 times, and then those two, text 0 ends
   with the sign and text 1 begins with the digit that it encloses. U+0600 to U+0605 are cut likewise.
   No rule forbids it, but an app that draws a piece at a time would misdraw them. Should they stay together?
3. **An invisible character beside `---` joins two pages, with no warning.** Give the font a hyphen,
   and put a right-to-left mark (U+200F) before or after the `---` between two pages. The book has one
   page, with three hyphens drawn in it. Should that line be a page break, or be refused?
4. **A font that's cut short above its merges is served, with no warning.** Keep the first 227 lines of
   the sample's shapes.txt. The server starts with the same edition, and page 1 of `nile` is
   `59 150 12 -`, with lam and alef unmerged. Should the file have a row that marks its end?
