#!/usr/bin/env python3
"""Checks that readers who keep the built server busy don't hold up another's pages."""
import time

from helpers.crowds import open_beside_busy_readers, slowest_page
from helpers.libraries import book, sample, write_library
from helpers.server import server

PAGE = "عَلَى ضِفَّةِ النِّيلِ بَيْتٌ صَغِيرٌ، لَهُ بَابٌ أَزْرَقُ.\n" * 35
PAGE_COUNT = 2000

# If readers take turns, a page takes about a millisecond for each busy one.
MAX_SECONDS = 3


def repeat_a_read(_):
    return ["read 1"] * 9000


def leaf_through_the_book(_):
    return [f"read {number}" for number in range(1, PAGE_COUNT + 1)] * 3


def reopen_a_held_book(reader):
    lists = [
        f"have {kind} {reader.versions[kind]} 0-{count - 1}"
        for kind, count in reader.piece_counts.items()
    ]
    return lists + ["read 1"]


def ask_the_cost(_):
    return ["cost 1"] * 9000


def check_turns(library, busy_lines):
    with server(library):
        reader, busy = open_beside_busy_readers("long", busy_lines)
        time.sleep(0.5)  # By now, they've all begun.
        seconds = slowest_page(reader, [PAGE] * 20)

    print(f"a page beside {len(busy)} who {busy_lines.__name__}: {seconds:.2f} s")
    assert seconds < MAX_SECONDS


def main():
    library = write_library("library", sample() | book("long", "naskh", [PAGE] * PAGE_COUNT))
    for busy_lines in [repeat_a_read, leaf_through_the_book, reopen_a_held_book, ask_the_cost]:
        check_turns(library, busy_lines)


main()
