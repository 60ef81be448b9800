#!/usr/bin/env python3
"""Checks that readers who keep the built server busy don't hold up another's pages."""
import time

from helpers.libraries import book, sample, write_library
from helpers.reader import Reader
from helpers.server import ADDRESS, server

PAGE = "عَلَى ضِفَّةِ النِّيلِ بَيْتٌ صَغِيرٌ، لَهُ بَابٌ أَزْرَقُ.\n" * 35
PAGE_COUNT = 2000
BUSY_COUNT = 100

# If readers take turns, a page takes about a millisecond for each busy one.
MAX_SECONDS = 3


def repeat_a_read(_):
    return ["read 1"] * 9000


def leaf_through_the_book(_):
    return [f"read {number}" for number in range(1, PAGE_COUNT + 1)] * 3


def reopen_a_held_book(reader):
    lists = [
        f"have {kind} {reader.versions[kind]} 0-{count - 1}"
        for kind, count in reader.piece_counts.items()
    ]
    return lists + ["read 1"]


def ask_the_cost(_):
    return ["cost 1"] * 9000


def slowest_page(library, busy_lines):
    """Returns the seconds that it took, while each of the other readers sent `busy_lines`."""
    seconds = []
    with server(library):
        reader, *busy = readers = [Reader(ADDRESS) for _ in range(1 + BUSY_COUNT)]
        for each in readers:
            each.open("long")

        for each in busy:
            each.send("\n".join(busy_lines(each)))

        time.sleep(0.5)  # By now, they've all begun.
        for number in range(1, 21):
            start = time.monotonic()
            [(text, _)] = reader.read(number, number)
            seconds.append(time.monotonic() - start)
            assert text == PAGE

    return round(max(seconds), 2)


def main():
    library = write_library("library", sample() | book("long", "naskh", [PAGE] * PAGE_COUNT))
    loads = [repeat_a_read, leaf_through_the_book, reopen_a_held_book, ask_the_cost]
    seconds = {load.__name__: slowest_page(library, load) for load in loads}
    assert max(seconds.values()) < MAX_SECONDS, seconds


main()
