# Notes

## Open questions
None.

## Rules that must always hold
1. I'm told that a page is ready only when I've acknowledged its text, all of its shapes, and all
   of their components, however deep. Whatever I keep, those are today's pieces, under today's
   numbers, so I never draw an old word or shape.
2. Each letter has the form that its neighbors give it, wherever the pieces are cut. In any font that
   the server accepts, letters never join or merge across a line's end, a space or U+200C, and adding
   or removing an Arabic combining mark never changes a letter's shape.
3. No piece separates a letter from its vowel marks or from a letter that it merges with, or one of
   the ten signs that go before a number from its number.
4. I'm sent only the shapes that the page needs, and never one that I already hold for this edition
   of the font. No piece comes in full while its fingerprint is kept.
5. A shape reaches me with just the components that its row names, in that order.
6. A damaged piece, or one from another edition, never counts as held.
7. If I answer each piece, my page does become ready, wherever I open the book or reconnect.
8. `cost` is exactly what a `read` of those pages would then send in full, if I did nothing but
   acknowledge each piece.
9. What I've forgotten comes in full when I next need it, unless I've since said that I have it.
   Forgetting it never makes the server send me other pieces that I still hold.
10. However large the library is, the server is full before its memory is.

## Other rules

### Readers
- Anyone who connects may read any book. A book names its font, and a reader can't choose another.
- No address's pace is limited, since many phones can share one address. Readers take turns.
- A full server drops no reader to make room. Only a connection that hasn't yet sent its first
  command can lose its place to a new one.

### What's held and what's sent
- Changing one shape, or the shapes' order, makes a new edition. Renaming a shape, or changing a
  comment, a letter, a merge or the joining table, doesn't.
- A new `--piece-size` can make a new revision. A revision doesn't cover the pages' numbers, which a
  new blank page changes, so only `ready` gives those.
- A `have` list counts as an acknowledgment, and only adds. It may name shapes that came with another
  book in the same font.
- Only `keep` makes a fingerprint kept. Holding a piece doesn't, so another piece with the same
  payload still comes in full, and `cost` counts it.
- A page's text is sent first, and then each shape after its components. A held shape's components
  are still sent if the reader lacks them. The next page starts once this one is ready.
- `forget` withdraws the fingerprint of each piece that it names, held or not, so another piece with
  that payload comes in full too, unless it's held. Forgetting a shape forgets neither its components
  nor the shapes that use it. The page being read waits for a forgotten piece that it needs, but one
  that was already ready isn't sent again until a `read` asks for it.

### Letters and pieces
- Letters don't join across pages. Each line of a page is sent with one newline at its end.
- A character that the joining table leaves out gets Unicode's default. U+200D joins, and marks and
  format characters are skipped over, apart from U+200C and the ten signs. Letters don't join across
  anything else, including the Quran's small waw and yehs and the presentation forms of vowel marks,
  which Unicode calls letters.
- A pair merges across vowel marks, but not across U+200D. A space or punctuation can be half of a
  pair, if a `merge` row says so.
- A piece may end anywhere, even inside a word, except before one of the following. It's longer than
  `--piece-size` only if it has no earlier place to end.
  - A mark of any script, whatever the joining table says. The small waw and yehs, and the
    presentation forms of vowel marks, count as marks here.
  - The second letter of a merged pair, a tatweel, an invisible character or any character of type T.
  - A digit in the unbroken run directly after one of the ten signs, whatever the joining table says.
    The digits are 0 to 9, U+0660 to U+0669 and U+06F0 to U+06F9, in any mix. Even a mark or an
    invisible character ends the run.

### The library's files
- The white space around a page break is any that Unicode lists, including a no-break space.
- There's no fallback shape. A book that needs a form that its font lacks stops the server from
  starting.
- The names of books and fonts have only ASCII letters, digits, `_` and `-`. Files in books/ that are
  hidden, or don't end in `.txt`, are ignored.
