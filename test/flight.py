#!/usr/bin/env python3
"""Flies the built program past hundreds of titles, with the demo's real server and helper."""
import base64
import time
from pathlib import Path

from harness import assert_counts, demo_decoder, demo_server, running_worker, work_bytes

# With the default sizes this leaves room for 80 small pictures, so it's always freeing some.
WORK_BYTES = work_bytes(largest_picture=230_400)
BUDGET = WORK_BYTES + 80 * 14_400

# Neither has a picture that's larger than a plain one, so the same budget serves.
SHAPES = ["--shape", "banner:1:2:160x45:480x120", "--shape", "poster:8:1:40x60:80x120"]
SIZES = {
    "small": (80, 45), "small:banner": (160, 45), "small:poster": (40, 60),
    "sharp": (320, 180), "sharp:banner": (480, 120), "sharp:poster": (80, 120),
}


def expected_pixels(title, quality):
    size = demo_server.SIZES[quality.partition(":")[0]]
    if ":" not in quality:
        return demo_server.rgb_pixels(title, *size)

    file = b"P6 %d %d 255 " % size + demo_server.rgb_pixels(title, *size)
    pixels = demo_decoder.decode(file, *SIZES[quality])
    del pixels[3::4]
    return pixels


def title_at(row, column):
    return f"title-{row * 100 + column}"


def run(row_count, row_size, presses, pause, suffixes=("",), options=()):
    """Returns the output's lines, for a viewer who holds the right button.

    The rows take the suffixes in turn, each of which is :NAME or nothing.
    """
    options = ["--budget", str(BUDGET), *options]
    with open("out", "w") as out, running_worker(demo_server.Handler, *options, stdout=out) as worker:
        for row in range(row_count):
            titles = " ".join(title_at(row, column) for column in range(row_size))
            worker.stdin.write(f"row {row}{suffixes[row % len(suffixes)]} {titles}\n")
        for _ in range(presses):
            worker.stdin.write("right\n")
            time.sleep(pause)
        worker.stdin.close()
        assert worker.wait(60) == 0

    return Path("out").read_text().splitlines()


def check(lines, last_column, suffixes=("",), visible_columns=(6, 6, 6)):
    loaded, painted = {}, {}
    for line in lines:
        match line.split():
            case ["load", title, quality, width, height, text]:
                pixels = bytearray(base64.b64decode(text, validate=True))
                assert (title, quality) not in loaded
                loaded[title, quality] = len(pixels)
                del pixels[3::4]
                assert (int(width), int(height)) == SIZES[quality]
                assert pixels == expected_pixels(title, quality)
                assert sum(loaded.values()) + WORK_BYTES <= BUDGET
            case ["paint", row, column, title, quality]:
                assert title == title_at(int(row), int(column)) and (title, quality) in loaded
                suffix = suffixes[int(row) % len(suffixes)]
                assert quality in ("small" + suffix, "sharp" + suffix)
                painted[int(row), int(column)] = (title, quality)
            case ["clear", row, column]:
                del painted[int(row), int(column)]
            case ["free", title, quality]:
                assert (title, quality) not in painted.values()
                del loaded[title, quality]
            case ["report", *_]:
                assert_counts(line, failed=0, picture_bytes=sum(loaded.values()))
            case _:
                raise AssertionError(line[:80])

    firsts = [last_column, 0, 0]
    assert set(painted) == {
        (row, firsts[row] + step) for row in range(3) for step in range(visible_columns[row])
    }
    assert lines[-1].startswith("report ")
    print(lines[-1])


check(run(row_count=5, row_size=400, presses=300, pause=0.03), last_column=300)

# Far more than a television has: 500,000 tiles, and presses as fast as a pipe can bring them.
check(run(row_count=100, row_size=5000, presses=4000, pause=0), last_column=4000)

# The banner flies through the titles that the two rows below it are showing.
mixed = dict(suffixes=(":banner", ":poster", ""), options=["--rows", "4", *SHAPES])
for row_count, row_size, presses, pause in [(5, 400, 203, 0.03), (100, 5000, 4000, 0)]:
    lines = run(row_count, row_size, presses, pause, **mixed)
    check(lines, presses, mixed["suffixes"], visible_columns=(1, 8, 6))
