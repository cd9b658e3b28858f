#!/usr/bin/env python3
"""The output can't replace the file on standard input, however that was opened."""
import itertools
import os
import pty
import socket

import pngs
from command import run

FORECAST = b"# header\n270/5\n"
pngs.write("map.png", 40, [b"\xff" * 3 * 40] * 30)
os.symlink("wind.txt", "soft")


def write(path):
    with open(path, "wb") as file:
        file.write(FORECAST)


def read(path):
    with open(path, "rb") as file:
        return file.read()


def files_are_kept():
    modes = (os.O_RDONLY, os.O_RDWR, os.O_RDWR | os.O_APPEND)
    for case in itertools.product(("-", "/dev/stdin"), modes, (0, 9), ("kept", "moved", "removed")):
        wind, mode, offset, fate = case
        write("wind.txt")
        write("copy.txt")

        # It's opened by a second name, which may then be moved or removed.
        os.link("wind.txt", "kept")
        stdin = os.open("kept", mode)
        os.lseek(stdin, offset, os.SEEK_SET)
        if fate == "removed":
            os.remove("kept")
        else:
            os.rename("kept", fate)

        for out in ("wind.txt", os.path.abspath("wind.txt"), "soft"):
            outcome = run(wind, "map.png", out=out, stdin=stdin)
            assert outcome.returncode == 2 and b"would overwrite" in outcome.stderr, (case, outcome)
            assert read("wind.txt") == FORECAST, case

        outcome = run(wind, "map.png", out="copy.txt", stdin=stdin)
        assert outcome.returncode == 0 and read("copy.txt").startswith(pngs.SIGNATURE), (case, outcome)
        os.close(stdin)
        if fate != "removed":
            os.remove(fate)


def streams_still_work():
    """A stream keeps nothing that could be overwritten, so the picture may go back down it."""
    write("out.png")
    reader, writer = os.pipe()
    os.write(writer, FORECAST)
    os.close(writer)
    assert run("-", "map.png", stdin=reader).returncode == 0
    assert read("out.png").startswith(pngs.SIGNATURE)

    ours, theirs = socket.socketpair()
    ours.sendall(FORECAST)
    ours.shutdown(socket.SHUT_WR)
    assert run("-", "map.png", out="/dev/stdout", stdin=theirs, stdout=theirs).returncode == 0
    assert ours.recv(8) == pngs.SIGNATURE

    keyboard, terminal = pty.openpty()
    os.write(keyboard, FORECAST + b"\x04")
    assert run("-", "map.png", out="/dev/stdout", stdin=terminal, stdout=terminal).returncode == 0


files_are_kept()
streams_still_work()
