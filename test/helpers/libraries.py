"""Writes libraries. A book, a font or the sample is a dict of paths and texts, and `|` adds two."""
import pathlib

SAMPLE = pathlib.Path(__file__).resolve().parents[2] / "sample"


def book(name, font_name, pages):
    """Each page has to end with a newline."""
    return {f"books/{name}.txt": f"font: {font_name}\n" + "---\n".join(pages)}


def font(name, rows, joining=""):
    return {f"fonts/{name}/shapes.txt": "\n".join(rows), f"fonts/{name}/joining.txt": joining}


def sample():
    paths = SAMPLE.rglob("*.txt")
    return {str(path.relative_to(SAMPLE)): path.read_text("utf-8") for path in paths}


def write_library(name, files):
    """Returns the folder's path."""
    library = pathlib.Path(name)
    for path, text in files.items():
        (library / path).parent.mkdir(parents=True, exist_ok=True)
        (library / path).write_text(text, "utf-8")

    return library
