#!/usr/bin/env python3
"""Runs `keep`, `cost` and `forget` through the built server, on a book with the most pages and
pieces, which all differ."""
import os

from helpers.crowds import open_beside_busy_readers, slowest_page
from helpers.libraries import book, font, write_library
from helpers.reader import Reader, fingerprint
from helpers.server import ADDRESS, server

os.environ["STET_MEMORY"] = "512M"

PAGE_COUNT = 1 << 20

# If readers take turns, a page takes a few milliseconds for each busy one.
MAX_SECONDS = 3

# Each hex digit's shape has that digit's value as its number.
HEX_ROWS = [f"shape; s{n}; ; o{n}\nletter; {ord(f'{n:x}'):x}; s{n}" for n in range(16)]


def payload_of(page):
    words = [str(int(digit, 16)) for digit in page.strip()]
    return f"{' '.join(words)} -\n{page}".encode()


def check_a_correction(old_pages, corrected):
    reader = Reader(ADDRESS)
    reader.open("count")
    reader.copies["text"] = {fingerprint(each): each for each in map(payload_of, old_pages)}
    digits = reader.list_fingerprints("text", list(reader.copies["text"]))
    assert digits == "1" * (PAGE_COUNT - 1) + "0"

    # A connection wouldn't have room to remember these.
    for start in range(0, 5_000_000, 100_000):
        unknown = [f"{n:016x}" for n in range(start, start + 100_000)]
        assert reader.list_fingerprints("text", unknown) == "0" * len(unknown)

    assert reader.cost(1, PAGE_COUNT)["text"] == [1, len(payload_of(corrected))]
    cost = reader.cost(PAGE_COUNT - 9, PAGE_COUNT)
    pages = reader.read(PAGE_COUNT - 9, PAGE_COUNT)
    assert [text for text, _ in pages] == old_pages[-10:-1] + [corrected]
    assert reader.sent_in_full == cost


def ask_the_cost(_):
    return ["cost 1"] * 100


def forget_the_book(reader):
    return [reader.longest_forget("text")] * 10


def check_turns(pages, busy_lines):
    reader, busy = open_beside_busy_readers("count", busy_lines)
    seconds = slowest_page(reader, pages[:5])
    print(f"a page beside {len(busy)} who {busy_lines.__name__}: {seconds:.2f} s")
    assert seconds < MAX_SECONDS


def main():
    old_pages, corrected = [f"{n:05x}\n" for n in range(PAGE_COUNT)], "c0ffee\n"
    new_pages = old_pages[:-1] + [corrected]
    library = write_library("library", font("hex", HEX_ROWS) | book("count", "hex", new_pages))
    with server(library):
        check_a_correction(old_pages, corrected)
        check_turns(old_pages, ask_the_cost)

    with server(library):
        check_turns(old_pages, forget_the_book)


main()
