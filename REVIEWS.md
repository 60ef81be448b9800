# Reviews

## 2027-01-08, of 32559d7, which added `forget`
**No bug was found.**

### What was tried
All of it ran against the built server.
- 270,000 random commands from three readers at once, in 150 made-up fonts, with every reply compared
  to a newly written model's. They mixed `forget`, `have`, `keep`, `cost`, `read` and right and wrong
  answers, with equal payloads, blank pages, outlines that look like replies, and 64 pieces unanswered.
- The ticket's six cases, odd spans, numbers up to 2^64, lines of 4,095 to 4,097 bytes, and a line
  cut short. A number over 2^56 gets `bye bad-line` and not `error no-such-piece`, which is harmless.
- A book of 1,048,576 pages, where forgetting everything took 5 ms and `cost 1` took 0.1 s. A 64 KiB
  page that needs a chain of 65,536 shapes, which arrived in 1.5 s from a full server of 512 MB.
- Books with CRLF or a byte order mark, one that's empty, one cut inside a character, and one reached
  through a link. A font replaced while in use, a shutdown, a restart, and idle and slow readers.

### For the owner to decide
None of these breaks a rule as README.md and NOTES.md give it, but each could hurt a reader.
1. **A `ready` can cross a `forget`.** With everything of `nile` held, send `read 1` and at once
   `forget text 3`. The replies end with `ready 4 3 1` and then `ok`, and text 3 doesn't come. So an
   app that frees space while it reads ahead can still get `ready` with nothing to draw. It has to
   check each `ready` that comes before the `ok`, and `read` that page again. Should README.md's
   protocol tell it to?
2. **A late `ack` undoes a `forget`.** Send `read 1 1`, acknowledge text 0 and shape 139, and send
   `forget shape 150`. `cost 1 1` gets `cost text 0 0 shape 0 0`, though the ticket says that `cost`
   counts what's forgotten. `ack shape 150 4f12b3d0` then gets `ready 1 0 1`, as does the next
   `read 1 1`. NOTES.md chooses this. But the protocol says to answer a forgotten piece "with `ack` or
   `retry`", and only `retry` brings it back. Should it say so, or should that `ack` not count?
3. **A reader that sends a `forget` after each `ready` can stall.** Hold all of a book whose pages
   are each لا, set the socket's two buffers to 16 KiB, and send `read 1 100000`. Follow each `ready`
   with a blocking send of `forget text` for its piece. After about 20,000 pages both ends were waiting
   to send, and a minute later the reader was dropped as one that takes nothing, with no `bye`. It
   finished within 3 s without the `forget`s, with default buffers, or with `read 1 20000`, so an
   ordinary book is unlikely to meet this. Must an app go on reading while it sends?
4. **Letters join across an end-of-ayah sign that has no joining row.** Add `shape; ayah; ; o` and
   `letter; 06DD; ayah` to the sample's font. The server starts, and U+0628 U+06DD U+0628 gets the
   joined forms, `83 162 82`. With Unicode's row for 06DD, of type U, it gets `81 162 81`. That follows
   NOTES.md's default for format characters. Should a font that draws such a sign need its row?
5. **Many readers forgetting a huge book delay the rest.** Beside 1,000 that repeat
   `forget text 0-1048575`, a page of `nile` took up to 5 s. It took up to 1 s when they repeated the
   same span as a `have`, or `cost 1`, or forgot a book of 2,000 pages. Is that acceptable?
