"""Reads and writes PNG files with Python's own zlib, so that the scripts don't rely on the program."""
import struct
import zlib

SIGNATURE = b"\x89PNG\r\n\x1a\n"


def write(path, width, rows):
    def chunk(kind, body):
        return struct.pack(">I", len(body)) + kind + body + struct.pack(">I", zlib.crc32(kind + body))

    header = struct.pack(">IIBBBBB", width, len(rows), 8, 2, 0, 0, 0)
    packed = zlib.compress(b"".join(b"\0" + row for row in rows))
    with open(path, "wb") as file:
        file.write(SIGNATURE + chunk(b"IHDR", header) + chunk(b"IDAT", packed) + chunk(b"IEND", b""))


def unpack(path):
    """Returns the width, the height and the rows, which are still filtered."""
    with open(path, "rb") as file:
        data = file.read()
    assert data[:8] == SIGNATURE
    at, pieces = 8, []
    while at < len(data):
        end = at + 8 + int.from_bytes(data[at : at + 4], "big")
        assert zlib.crc32(data[at + 4 : end]) == int.from_bytes(data[end : end + 4], "big")
        if data[at + 4 : at + 8] == b"IDAT":
            pieces.append(data[at + 8 : end])
        at = end + 4
    width, height = struct.unpack(">II", data[16:24])
    lines = zlib.decompress(b"".join(pieces))
    assert len(lines) == height * (1 + 3 * width)
    return width, height, lines


def read(path):
    width, height, lines = unpack(path)
    size = 3 * width
    rows, above = [], bytearray(3 + size)
    for y in range(height):
        assert lines[y * (size + 1)] == 4, "only the Paeth filter is expected"
        row = bytearray(3) + lines[y * (size + 1) + 1 : (y + 1) * (size + 1)]
        for i in range(3, 3 + size):
            a, b, c = row[i - 3], above[i], above[i - 3]
            guess = a if b == c else min((a, b, c), key=lambda near: abs(a + b - c - near))
            row[i] = (row[i] + guess) % 256
        rows.append(bytes(row[3:]))
        above = row
    return rows
