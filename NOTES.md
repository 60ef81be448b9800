# Notes

## Open questions
- **The spec supplies no tables, shapes or books.** So the server reads them from a folder, in
  formats of our own, except that the joining table is in Unicode's format. Does the publisher
  already have formats?
- **May anyone read any book?** The spec has no accounts, so anyone who can connect may.
- **Does a reconnecting reader's list count as an acknowledgment?** We say yes. Otherwise a page
  could only become ready by sending held shapes again.
- **May a reader choose the font?** We say no: each book names its own.

## Rules that must always hold
1. I'm told that a page is ready only when I've acknowledged its text, all of its shapes, and all
   of their components, however deep.
2. Each letter has the form that its neighbors give it, wherever the pieces are cut.
3. No piece separates a letter from its vowel marks, or from a letter that it merges with.
4. I'm never sent a shape that I already hold for this edition of the font.
5. I'm sent only the shapes that the page needs.
6. A damaged piece, or one from another edition, never counts as held.
7. If I answer each piece, my page does become ready, wherever I open the book or reconnect.
