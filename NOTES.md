# Notes

## Open questions
None.

## Rules that must always hold
1. I'm told that a page is ready only when I've acknowledged its text, all of its shapes, and all
   of their components, however deep. Whatever I keep, those are today's pieces, under today's
   numbers, so I never draw an old word or shape.
2. Each letter has the form that its neighbors give it, wherever the pieces are cut.
3. No piece separates a letter from its vowel marks, or from a letter that it merges with.
4. I'm never sent a shape that I already hold for this edition of the font.
5. I'm sent only the shapes that the page needs.
6. A damaged piece, or one from another edition, never counts as held.
7. If I answer each piece, my page does become ready, wherever I open the book or reconnect.
8. In any font that the server accepts, letters never join or merge across a line's end, a space or
   U+200C, and adding or removing an Arabic combining mark never changes a letter's shape.
9. I'm never sent a piece in full while its fingerprint is kept.
10. `cost` is exactly what a `read` of those pages would then send in full, if I did nothing but
    acknowledge each piece.
11. What I've forgotten comes in full when I next need it, unless I've since said that I have it.
12. Forgetting some pieces never makes the server send me others that I still hold.
13. However large the library is, the server is full before its memory is.
14. A shape reaches me with just the components that its row names, in that order.
15. No piece separates one of the ten signs that go before a number from its number.

## Other rules
- Anyone who connects may read any book. A book names its font, and a reader can't choose another.
- No address's pace is limited, since many phones can share one address. Readers take turns.
- A full server drops no reader to make room. Only a connection that hasn't yet sent its first
  command can lose its place to a new one.
- An edition is a hash of a font's shapes, in order, so changing one shape makes them all stale.
  Renaming a shape, or changing a comment, a letter, a merge or the joining table, doesn't.
- A revision is a hash of a book's pieces of text, so a new `--piece-size` can make held text stale.
  It doesn't cover the pages' numbers, which a new blank page changes, so only `ready` gives those.
- Books in the same font share their shapes: a reader lists them when it opens the next book.
- A `have` list is believed, counts as an acknowledgment, and only adds.
- Only `keep` makes a fingerprint kept. Holding a piece doesn't, so another piece with the same
  payload still comes in full, and `cost` counts it.
- `forget` withdraws the fingerprint of each piece that it names, held or not, since the reader has
  no copy. Another piece with that payload stays held if it was, and otherwise comes in full too.
- A forgotten piece that's on its way still needs its answer, and `cost` leaves it out until then.
  The right checksum says that the reader has it after all.
- If the page being read needs a forgotten piece, it comes with no new `read`, and the page waits for
  it. A page that was already ready isn't sent again until a `read` asks for it.
- A held shape's components are still sent if the reader lacks them. Forgetting a shape forgets
  neither its components nor the shapes that use it.
- A page's text is sent first, and then each shape after its components. The next page starts once
  this one is ready.
- A piece may end inside a word. It's longer than `--piece-size` only if one letter or merged pair,
  with its marks, is, or a sign with its number. Tatweels, invisible characters and any character of
  type T stay with the character before them too.
- A sign's number is the unbroken run of digits directly after it, whatever the joining table says.
  The digits are 0 to 9, U+0660 to U+0669 and U+06F0 to U+06F9, in any mix. Even a mark or an invisible
  character ends the run, and a piece may end between any other digits.
- The Quran's small waw and yehs, and the presentation forms of vowel marks, stay with the letter
  before them. Letters don't join across them, since Unicode calls them letters.
- The white space around a page break is any that Unicode lists, including a no-break space. Every
  other line keeps its invisible characters.
- Letters don't join across lines or pages. Each line of a page is sent with one newline at its end.
- A character that the joining table leaves out gets Unicode's default: marks and format characters
  are skipped over, U+200D joins, and U+200C, the ten signs that go before a number, and the rest don't.
- A pair merges across vowel marks, but not across U+200C or U+200D. A letter merges at most once,
  and the earlier pair wins. A space or punctuation can be half of a pair, if a `merge` row says so.
- A mark from outside the Arabic blocks stays with its letter, whatever the joining table says.
- There's no fallback shape. A book that needs a form that its font lacks stops the server from
  starting. Only newlines and Unicode's default-ignorable characters need no shape.
- The names of books and fonts have only ASCII letters, digits, `_` and `-`. Files in books/ that are
  hidden, or don't end in `.txt`, are ignored.
