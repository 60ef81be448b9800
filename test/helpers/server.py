"""Starts and stops the built server. `stet test --scripts` sets PROGRAM and PORT."""
import contextlib
import os
import subprocess

ADDRESS = ("127.0.0.1", int(os.environ["PORT"]))


class NotStarted(Exception):
    """The server exited with 1, and printed nothing."""


@contextlib.contextmanager
def server(library, *flags, **options):
    command = [os.environ["PROGRAM"], "--listen", "%s:%d" % ADDRESS, "--library", library, *flags]
    with subprocess.Popen(command, stdout=subprocess.PIPE, **options) as process:
        try:
            line = process.stdout.readline()
            if not line and process.wait() == 1:
                raise NotStarted

            assert line.startswith(b"listening"), "the server didn't start"
            yield
        finally:
            process.terminate()

    assert process.returncode == 0, "the server didn't stop cleanly"
