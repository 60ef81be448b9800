#!/usr/bin/env python3
"""Runs the client as README.md says to, and checks that it prints just the session shown there."""
import pathlib
import subprocess

from helpers.libraries import SAMPLE
from helpers.server import ADDRESS, server

PROJECT = pathlib.Path(__file__).resolve().parent.parent


def main():
    readme = (PROJECT / "README.md").read_text("utf-8")
    [command] = [line for line in readme.splitlines() if line.startswith("python3 ")]
    words = command.replace("127.0.0.1:9000", "%s:%d" % ADDRESS).split()
    with server(SAMPLE):
        session = subprocess.check_output(words, cwd=PROJECT).decode()

    assert session.endswith("\nready 1 0 1\n") and f"```\n{session}```" in readme, session


main()
