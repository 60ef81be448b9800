#!/usr/bin/env python3
"""Checks that the built server takes only the readers that it can serve beside many novels."""
import os
import shutil

from helpers.crowds import readers_served
from helpers.libraries import book, sample, write_library

LINE = sample()["books/nile.txt"].splitlines(keepends=True)[3]


def write_novels(book_count, pages):
    """They're all links to one file, to spare the disk."""
    library = write_library(f"{book_count}-novels", sample() | book("b0", "naskh", pages))
    for number in range(1, book_count):
        os.link(library / "books/b0.txt", library / f"books/b{number}.txt")

    return library


def served(book_count, megabytes=256, page_count=400, line_count=35, piece_count=9):
    library = write_novels(book_count, [LINE * line_count] * page_count)
    count = readers_served(library, megabytes, piece_count, seconds_to_answer=2)
    print(f"{library} in {megabytes}M: {count} readers")
    shutil.rmtree(library)
    return count


# The server needn't start with these, but if it does, it has to serve all that it lets in.
served(80)
served(84)
served(60, page_count=25, line_count=560, piece_count=132)

assert served(1) >= 340
assert served(40) >= 100
assert served(100) == 0
assert served(80, megabytes=512) >= 200
