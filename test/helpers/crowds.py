"""Puts many readers on the built server, either to fill it or to keep it busy."""
import os
import pathlib
import time

from helpers.reader import Full, Reader
from helpers.server import ADDRESS, NotStarted, server

LOG = pathlib.Path("server.log")
BUSY_COUNT = 100


def readers_served(library, megabytes, piece_count, piece_size=256, seconds_to_answer=0):
    """Returns how many got the first page of the book b0, or 0 if there was no room to start."""
    env = {**os.environ, "STET_MEMORY": f"{megabytes}M"}
    flags = ["--piece-size", str(piece_size)]
    try:
        with LOG.open("w") as log, server(library, *flags, env=env, stderr=log):
            return fill_and_read(piece_count, seconds_to_answer)
    except NotStarted:
        assert "STET_MEMORY" in LOG.read_text()
        return 0
    except Exception:
        print(f"{library} in {megabytes}M:\n{LOG.read_text()[:1500]}")
        raise


def fill_and_read(piece_count, seconds_to_answer):
    readers = list(open_until_full("b0"))
    assert readers, "the server started, and let nobody in"
    for reader in readers:
        reader.send("read 1 1")

    # They all have the page on its way before any answers.
    for reader in readers:
        assert reader.input.peek(1), "a reader was dropped"

    time.sleep(seconds_to_answer)
    for reader in readers:
        reader.receive_pages(1, 1)
        assert reader.last_ready == (1, 0, piece_count)

    return len(readers)


def open_until_full(book_name):
    """Yields each reader that gets in."""
    while True:
        reader = Reader(ADDRESS)
        try:
            reader.open(book_name)
        except Full:
            return

        yield reader


def open_beside_busy_readers(book_name, busy_lines):
    """Returns a reader, and the others, who have each sent `busy_lines`. They stay connected only
    while the caller keeps them."""
    reader, *busy = readers = [Reader(ADDRESS) for _ in range(1 + BUSY_COUNT)]
    for each in readers:
        each.open(book_name)

    for each in busy:
        each.send("\n".join(busy_lines(each)))

    return reader, busy


def slowest_page(reader, pages):
    """Reads the book's first pages, which have to be these. Returns the slowest one's seconds."""
    seconds = []
    for number, page in enumerate(pages, 1):
        start = time.monotonic()
        [(text, _)] = reader.read(number, number)
        seconds.append(time.monotonic() - start)
        assert text == page

    return max(seconds)
