#!/usr/bin/env python3
"""Fills the built server with readers whose pages, books or fonts are as large as they can be. It
has to turn them away before its memory runs out."""
import os

from helpers.crowds import open_until_full
from helpers.libraries import book, font, write_library
from helpers.reader import fingerprint
from helpers.server import server

os.environ["STET_MEMORY"] = "256M"

SMALL_FONT = ["shape; x; ; o", "letter; 78; x"]

# Its x needs every shape, and its y needs one.
PARTS = [f"part{number}" for number in range(65_535)]
LARGE_FONT = [f"shape; {part}; ; o" for part in PARTS]
LARGE_FONT += [f"shape; x; {' '.join(PARTS)}; o", "letter; 78; x", "letter; 79; part0"]

FULL_PAGE = "x" * 65_535 + "\n"


def turn_to(reader, last_page):
    """The reader asks for the first page and then the last, and answers nothing."""
    # The refusal of this `open` shows that the server has sent all that it will.
    reader.send(f"read 1\nread {last_page}\nopen any")
    while (reply := reader.receive()) != ["error", "already-open"]:
        reader.receive_payload(int(reply[2]))


def check(name, min_readers, pages, shapes=SMALL_FONT, piece_size=256):
    library = write_library(name, font("any", shapes) | book("any", "any", pages))
    with server(library, "--piece-size", str(piece_size)):
        readers = []
        for reader in open_until_full("any"):
            turn_to(reader, len(pages))
            readers.append(reader)

        print(f"{name}: {len(readers)} readers")
        assert len(readers) >= min_readers

        for reader in readers:
            assert reader.list_fingerprints("shape", [fingerprint(b"\no")]) == "1"
            reader.cost(1, len(pages))
            reader.forget_all("text")
            reader.forget_all("shape")

        # None was dropped to make room for the rest.
        for reader in readers:
            reader.send("open any")
            assert reader.receive() == ["error", "already-open"]


# Each of these is as large as it can be in one way, and the last in all of them.
check("long-pages", 30, pages=[FULL_PAGE] * 2)
check("many-pieces", 10, pages=[FULL_PAGE] * 2, piece_size=1)
check("long-book", 80, pages=["x" * 63 + "\n"] * 16_384, piece_size=1)
check("many-shapes", 20, shapes=LARGE_FONT, pages=["x\n"] * 2)
check("largest", 7, shapes=LARGE_FONT, pages=[FULL_PAGE] * 16, piece_size=1)

# A large font leaves room for many readers, if their books use little of it.
check("ordinary", 300, shapes=LARGE_FONT, pages=["y" * 2000 + "\n"] * 300)
