#!/usr/bin/env python3
"""Runs the largest font, page and book through the built server, and many readers at once."""
import concurrent.futures
import contextlib
import os
import time

from helpers.libraries import book, font, write_library
from helpers.reader import Reader
from helpers.server import ADDRESS, server

# This makes room for 100 readers of the largest book. The test uses far less.
os.environ["STET_MEMORY"] = "4G"

MAX_SHAPES = MAX_PAGE_BYTES = MAX_OUTLINE_BYTES = 1 << 16
MAX_TEXT_PIECES = 1 << 20

# At one character to a piece, this page has the most pieces, and its x needs every shape.
FULL_PAGE = "x" * (MAX_PAGE_BYTES - 1) + "\n"
MARKED_PAGE = "ب" + "\u064e" * (MAX_PAGE_BYTES // 2 - 2) + "\n"
NUMBER_PAGE = "\u06dd" + "1" * (MAX_PAGE_BYTES - 3) + "\n"
SHORT_PAGE = "بب ب\u064eب " * 9 + "\n"
SHORT_PAGE_COUNT = MAX_TEXT_PIECES // 55

NOTHING = {"text": [0, 0], "shape": [0, 0]}


def large_font():
    last = MAX_SHAPES - 1
    rows = [f"shape; s{n}; ; {'o' * MAX_OUTLINE_BYTES}" for n in range(100)]
    rows += [f"shape; s{n}; s{n - 1}; {'o' * 200}" for n in range(100, last)]
    rows += [f"shape; s{last}; {' '.join(f's{n}' for n in range(last))}; o"]
    rows += [f"letter; 78; s{last}", "letter; 628; s0; s1; s2; s3"]
    rows += ["letter; 64E; s4", "letter; 20; s5", "letter; 6DD; s6", "letter; 31; s7"]
    return font("large", rows, joining="0628; BEH; D; BEH")


def large_books():
    return (
        book("full", "large", [FULL_PAGE] * (MAX_TEXT_PIECES // MAX_PAGE_BYTES))
        | book("marked", "large", [MARKED_PAGE])
        | book("number", "large", [NUMBER_PAGE])
        | book("long", "large", [SHORT_PAGE] * SHORT_PAGE_COUNT)
    )


@contextlib.contextmanager
def timed(what):
    start = time.monotonic()
    yield
    print(f"{what}: {time.monotonic() - start:.2f} s")


def read_texts(reader, book_name, first, last):
    reader.open(book_name)
    return [text for text, _ in reader.read(first, last)]


def read_short_pages(first):
    assert read_texts(Reader(ADDRESS), "long", first, first + 2) == [SHORT_PAGE] * 3


def main():
    library = write_library("library", large_font() | large_books())
    with server(library, "--piece-size", "1"):
        reader = Reader(ADDRESS)
        with timed("two of the largest pages"):
            assert read_texts(reader, "full", 15, 16) == [FULL_PAGE] * 2
            assert len(reader.held["shape"]) == MAX_SHAPES

        with timed("listing all of that again"):
            assert read_texts(reader, "full", 16, 16) == [FULL_PAGE]

        with timed("the cost of the largest book"):
            newcomer = Reader(ADDRESS)
            newcomer.open("full")
            cost = newcomer.cost(1, 16)
            assert (cost["text"][0], cost["shape"][0]) == (MAX_TEXT_PIECES, MAX_SHAPES)

        with timed("keeping all of its payloads"):
            newcomer.copies = reader.copies
            for kind, copies in newcomer.copies.items():
                assert newcomer.list_fingerprints(kind, list(copies)) == "1" * len(copies)

        with timed("one of the largest pages, from those copies"):
            assert newcomer.cost(1, 16) == NOTHING
            assert [text for text, _ in newcomer.read(1, 1)] == [FULL_PAGE]
            assert newcomer.sent_in_full == NOTHING

        with timed("forgetting all of it"):
            newcomer.forget_all("text")
            newcomer.forget_all("shape")

        assert newcomer.cost(1, 16) == cost

        with timed("one letter with a page of marks"):
            assert read_texts(reader, "marked", 1, 1) == [MARKED_PAGE]
            assert len(reader.held["text"]) == 2

        with timed("one sign with a page of digits"):
            assert read_texts(reader, "number", 1, 1) == [NUMBER_PAGE]
            assert len(reader.held["text"]) == 2

        with timed("a long book that's already held"):
            reader.open("long")
            reader.send(f"have text {reader.versions['text']} 0-{55 * SHORT_PAGE_COUNT - 1}")
            reader.send("read 1")
            assert reader.receive() == ["ok"]
            for page in range(SHORT_PAGE_COUNT):
                assert reader.receive() == ["ready", str(page + 1), str(55 * page), "55"]

        # This reader asks for the largest page over and over, and never reads it.
        greedy = Reader(ADDRESS)
        greedy.open("full")
        greedy.send("\n".join(["read 1"] * 100))
        with timed("100 readers beside a greedy one"):
            with concurrent.futures.ThreadPoolExecutor(100) as pool:
                list(pool.map(read_short_pages, range(1, 101)))


main()
