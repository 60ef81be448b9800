"""Fills the built server with readers, and checks that it serves each one that it let in."""
import os
import pathlib
import time

from helpers.reader import Full, Reader
from helpers.server import ADDRESS, NotStarted, server

LOG = pathlib.Path("server.log")


def readers_served(library, megabytes, piece_count, piece_size=256, seconds_to_answer=0):
    """Returns how many got the first page of the book b0, or 0 if there was no room to start."""
    env = {**os.environ, "STET_MEMORY": f"{megabytes}M"}
    flags = ["--piece-size", str(piece_size)]
    try:
        with LOG.open("w") as log, server(library, *flags, env=env, stderr=log):
            return fill_and_read(piece_count, seconds_to_answer)
    except NotStarted:
        assert "STET_MEMORY" in LOG.read_text()
        return 0
    except Exception:
        print(f"{library} in {megabytes}M:\n{LOG.read_text()[:1500]}")
        raise


def fill_and_read(piece_count, seconds_to_answer):
    readers = list(open_until_full())
    assert readers, "the server started, and let nobody in"
    for reader in readers:
        reader.send("read 1 1")

    # They all have the page on its way before any answers.
    for reader in readers:
        assert reader.input.peek(1), "a reader was dropped"

    time.sleep(seconds_to_answer)
    for reader in readers:
        reader.receive_pages(1, 1)
        assert reader.last_ready == (1, 0, piece_count)

    return len(readers)


def open_until_full():
    while True:
        reader = Reader(ADDRESS)
        try:
            reader.open("b0")
        except Full:
            return

        yield reader
