#!/usr/bin/env python3
"""Reads the sample books from the built server, and checks each letter's shape against the
presentation forms in Python's Unicode data."""
import unicodedata

from helpers.libraries import SAMPLE
from helpers.reader import Reader
from helpers.server import ADDRESS, server

FORMS = {"<isolated>": "isol", "<final>": "fina", "<initial>": "init", "<medial>": "medi"}


def has_form(char, form):
    return (form, char) in PRESENTATION_FORMS


def presentation_forms():
    for code in range(0xFB50, 0xFF00):
        tag, *letters = unicodedata.decomposition(chr(code)).split() or [None]
        if tag in FORMS and len(letters) == 1:
            yield FORMS[tag], chr(int(letters[0], 16))


PRESENTATION_FORMS = set(presentation_forms())


def check_forms(text, words, names):
    letters = [(char, word) for char, word in zip(text, words) if not unicodedata.combining(char)]
    padded = " " + "".join(char for char, _ in letters) + " "
    for (char, word), before, after in zip(letters, padded, padded[2:]):
        assert (word == "+") == (before == "ل" and char in "اآأإ"), (before, char, word)
        if word == "+" or not has_form(char, "fina"):
            continue

        is_merged = char == "ل" and after in "اآأإ"
        joins_next = has_form(char, "init") and has_form(after, "fina") and not is_merged
        form = ["isol", "fina", "init", "medi"][has_form(before, "init") + 2 * joins_next]
        assert names[int(word)].endswith("." + form), (before, char, after, names[int(word)])


def main():
    rows = (SAMPLE / "fonts/naskh/shapes.txt").read_text("utf-8").splitlines()
    names = [row.split("; ")[1] for row in rows if row.startswith("shape")]
    with server(SAMPLE, "--piece-size", "5"):
        reader = Reader(ADDRESS)  # It keeps its shapes from one book to the next.
        for path in sorted((SAMPLE / "books").iterdir()):
            pages = path.read_text("utf-8").split("\n", 1)[1].split("---\n")
            reader.open(path.stem)
            for page, (text, words) in zip(pages, reader.read(1, len(pages))):
                assert text == page and len(words) == len(text)
                check_forms(text, words, names)

        assert len(reader.held["shape"]) < len(names)


main()
