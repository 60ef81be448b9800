#!/usr/bin/env python3
"""Checks that readers who keep the built server busy don't hold up another's pages."""
import pathlib
import shutil
import time

from reader import Reader, server

SAMPLE = pathlib.Path(__file__).resolve().parent.parent / "sample"
LIBRARY = pathlib.Path("library")
PAGE = "عَلَى ضِفَّةِ النِّيلِ بَيْتٌ صَغِيرٌ، لَهُ بَابٌ أَزْرَقُ.\n" * 35
PAGE_COUNT = 2000
BUSY_COUNT = 100

# If readers take turns, a page takes about a millisecond for each busy one.
MAX_SECONDS = 3


def repeat_a_read(_):
    return ["read 1"] * 9000


def check(busy_lines):
    with server(LIBRARY):
        reader, *busy = readers = [Reader() for _ in range(1 + BUSY_COUNT)]
        for each in readers:
            each.open("long")

        for each in busy:
            each.send("\n".join(busy_lines(each)))

        time.sleep(0.5)  # By now, they've all begun.
        for number in range(1, 21):
            start = time.monotonic()
            [(text, _)] = reader.read(number, number)
            seconds = time.monotonic() - start
            assert text == PAGE
            assert seconds < MAX_SECONDS, f"{busy_lines.__name__}: a page took {seconds:.1f} s"


def main():
    shutil.copytree(SAMPLE, LIBRARY)
    book = "font: naskh\n" + "---\n".join([PAGE] * PAGE_COUNT)
    (LIBRARY / "books/long.txt").write_text(book, "utf-8")
    check(repeat_a_read)


main()
