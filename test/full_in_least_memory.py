#!/usr/bin/env python3
"""Searches for the least memory that the built server starts in, with libraries that are large in
each way. At every size on the way, it has to serve all that it lets in, or else refuse to start."""
import bisect

from helpers.crowds import readers_served
from helpers.libraries import book, font, write_library

# Each library takes 20 to 30 MB, so it can't fit in the least of these, and has to in the most.
MEGABYTES = range(16, 80)

FONT = ["shape; x; ; o", "letter; 78; x"]


def check(name, bulk, page="x" * 2000, rows=(), piece_size=256):
    """`bulk` has the files that fill the memory. Readers ask for `page`, in a font with `rows`."""
    wanted = book("b0", "plain", [page + "\n"]) | font("plain", [*FONT, *rows])
    library = write_library(name, bulk | wanted)

    def starts(megabytes):
        return readers_served(library, megabytes, len(page) // piece_size + 1, piece_size) > 0

    least = bisect.bisect_left(MEGABYTES, True, key=starts)
    assert 0 < least < len(MEGABYTES), name
    print(f"{name}: starts in {MEGABYTES[least]}M")


LONG_PAGES = book("long", "plain", ["x" * 60_000 + "\n"] * 150)
SHORT_PAGES = book("short", "plain", ["x\n"] * 200_000)
TITLES = {f"books/title-{number}.txt": "font: plain\nx\n" for number in range(30_000)}
LARGE_FONT = font("large", [f"shape; s{number}; ; {'o' * 60_000}" for number in range(400)])
LARGE_FONT |= book("blank", "large", ["\n"])

check("long-pages", LONG_PAGES)
check("short-pages", SHORT_PAGES)
check("titles", TITLES)
check("large-font", LARGE_FONT)

# In these, each reader is large too.
PARTS = [f"part{number}" for number in range(5000)]
PART_ROWS = [f"shape; {part}; ; o" for part in PARTS] + [f"shape; y; {' '.join(PARTS)}; o"]

check("full-page", LARGE_FONT, page="x" * 65_535)
check("one-piece", LARGE_FONT, page="x" * 65_535, piece_size=65_536)
check("many-pieces", LARGE_FONT, page="x" * 10_000, piece_size=1)
check("many-shapes", LARGE_FONT, page="y", rows=PART_ROWS + ["letter; 79; y"])
check("many-repeats", LARGE_FONT, page="y", rows=[f"shape; y; {'x ' * 65_536}; o", "letter; 79; y"])

# Loading stops when the memory is full, so the reason given isn't this later book.
write_library("large-font", {"books/wrong.txt": "no font"})
assert readers_served("large-font", MEGABYTES[0], piece_count=8) == 0
