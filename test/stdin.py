#!/usr/bin/env python3
"""The output can't replace the file on standard input, however that was opened."""
import itertools
import os
import pty
import socket
import subprocess

import pngs

FORECAST = b"# header\n270/5\n"
pngs.write("map.png", 40, [b"\xff" * 3 * 40] * 30)
os.symlink("wind.txt", "soft")


def run(stdin, out, wind="-", stdout=None):
    command = [os.environ["PROGRAM"], wind, "map.png", "-o", out]
    return subprocess.run(command, stdin=stdin, stdout=stdout, stderr=subprocess.PIPE, timeout=60)


def write(path):
    with open(path, "wb") as file:
        file.write(FORECAST)


def read(path):
    with open(path, "rb") as file:
        return file.read()


def files_are_kept():
    modes = (os.O_RDONLY, os.O_RDWR, os.O_RDWR | os.O_APPEND)
    for case in itertools.product(("-", "/dev/stdin"), modes, (0, 9), ("kept", "moved", "removed")):
        wind, mode, offset, fate = case
        write("wind.txt")
        write("copy.txt")

        # It's opened by a second name, which may then be moved or removed.
        os.link("wind.txt", "kept")
        stdin = os.open("kept", mode)
        os.lseek(stdin, offset, os.SEEK_SET)
        if fate == "removed":
            os.remove("kept")
        else:
            os.rename("kept", fate)

        for out in ("wind.txt", os.path.abspath("wind.txt"), "soft"):
            outcome = run(stdin, out, wind)
            assert outcome.returncode == 2 and b"would overwrite" in outcome.stderr, (case, outcome)
            assert read("wind.txt") == FORECAST, case

        outcome = run(stdin, "copy.txt", wind)
        assert outcome.returncode == 0 and read("copy.txt").startswith(pngs.SIGNATURE), (case, outcome)
        os.close(stdin)
        if fate != "removed":
            os.remove(fate)


def streams_still_work():
    """A stream keeps nothing that could be overwritten, so the picture may go back down it."""
    write("out.png")
    reader, writer = os.pipe()
    os.write(writer, FORECAST)
    os.close(writer)
    assert run(reader, "out.png").returncode == 0 and read("out.png").startswith(pngs.SIGNATURE)

    ours, theirs = socket.socketpair()
    ours.sendall(FORECAST)
    ours.shutdown(socket.SHUT_WR)
    assert run(theirs, "/dev/stdout", stdout=theirs).returncode == 0
    assert ours.recv(8) == pngs.SIGNATURE

    keyboard, terminal = pty.openpty()
    os.write(keyboard, FORECAST + b"\x04")
    assert run(terminal, "/dev/stdout", stdout=terminal).returncode == 0


files_are_kept()
streams_still_work()
