#!/usr/bin/env python3
"""A decoding helper for the PPM pictures that server.py sends. A real one would read JPEG or WebP."""
import re
import sys


def decode(file, width, height):
    """Returns the picture as RGBA at this size, or None if it can't be read."""
    header = re.match(rb"P6\s+(\d+)\s+(\d+)\s+255\s", file)
    if not header:
        return None

    file_width, file_height = int(header[1]), int(header[2])
    rgb = file[header.end():]
    if not rgb or len(rgb) != file_width * file_height * 3:
        return None

    if (file_width, file_height) != (width, height):
        starts = (
            3 * (y * file_height // height * file_width + x * file_width // width)
            for y in range(height)
            for x in range(width)
        )
        rgb = b"".join(rgb[start:start + 3] for start in starts)

    rgba = bytearray(b"\xff" * (width * height * 4))
    for channel in range(3):
        rgba[channel::4] = rgb[channel::3]
    return rgba


if __name__ == "__main__":
    while request := sys.stdin.buffer.readline():
        width, height, size = map(int, request.split())
        pixels = decode(sys.stdin.buffer.read(size), width, height)
        sys.stdout.buffer.write(b"no\n" if pixels is None else b"ok\n" + pixels)
        sys.stdout.buffer.flush()
