#!/usr/bin/env python3
"""Has the built program load as many pictures as 290 MB would usually hold, and then free them."""
import time
from http.server import BaseHTTPRequestHandler

from harness import assert_counts, running_worker, work_bytes

COLUMNS, SCREENS = 10, 1000

# Every picture is one pixel of 4 bytes, so that loading them is quick.
LEAST_BUDGET = work_bytes(largest_picture=4) + COLUMNS * 4
FILE = b"P6 1 1 255 rgb"


class Handler(BaseHTTPRequestHandler):
    protocol_version = "HTTP/1.1"

    def do_GET(self):
        self.wfile.write(b"HTTP/1.1 200 OK\r\nContent-Length: %d\r\n\r\n%s" % (len(FILE), FILE))


def show(worker, titles):
    worker.stdin.write(f"row 0 {' '.join(titles)}\n")
    for _ in titles:
        next(line for line in worker.stdout if line.endswith(" sharp\n"))


options = ["--small", "1x1", "--sharp", "1x1", "--columns", str(COLUMNS), "--rows", "1"]
with running_worker(Handler, *options) as worker:
    for screen in range(SCREENS):
        show(worker, [f"title-{screen}-{column}" for column in range(COLUMNS)])

    started = time.monotonic()
    *drawing, report = worker.communicate(f"budget {LEAST_BUDGET}\n")[0].splitlines()
    seconds = time.monotonic() - started

freed = 2 * SCREENS * COLUMNS - COLUMNS
print(f"freed {freed} pictures in {seconds:.3f} s")
assert [line.split()[0] for line in drawing] == ["paint"] * COLUMNS + ["free"] * freed
assert_counts(report, failed=0, picture_bytes=COLUMNS * 4)
assert worker.returncode == 0 and seconds < 2
