#!/usr/bin/env python3
"""Tries the built program with the default options, and a screen that's late to begin reading."""
import os
import subprocess
import threading
import time
from concurrent.futures import ThreadPoolExecutor
from contextlib import contextmanager, suppress
from http.server import BaseHTTPRequestHandler, ThreadingHTTPServer
from pathlib import Path

DEMO = Path(__file__).resolve().parent.parent / "demo"
PIECE_BYTES = 1400


class Dripping(BaseHTTPRequestHandler):
    protocol_version = "HTTP/1.1"
    disable_nagle_algorithm = True

    def do_GET(self):
        size = 2800 if self.path.startswith("/small/") else 140_000
        body = b"P6" + b"1 1 255 rgb".rjust(size - 2)
        time.sleep(1.5 if self.path == "/small/z" else 0.06)
        self.wfile.write(b"HTTP/1.1 200 OK\r\nContent-Length: %d\r\n\r\n" % size)
        for start in range(0, size, PIECE_BYTES):
            time.sleep(0.005)
            self.wfile.write(body[start:start + PIECE_BYTES])

    def handle(self):
        with suppress(ConnectionError):  # The worker has exited.
            super().handle()


@contextmanager
def unread_worker():
    """The pipe holds three small pictures, and is full partway through the first sharp one."""
    command = [
        os.environ["PROGRAM"], "--server", f"http://127.0.0.1:{artwork.server_port}",
        "--decoder", str(DEMO / "decoder.py"),
    ]
    pipes = dict(stdin=subprocess.PIPE, stdout=subprocess.PIPE, stderr=subprocess.PIPE)
    with subprocess.Popen(command, text=True, bufsize=1, **pipes) as worker:
        watchdog = threading.Timer(50, worker.kill)
        watchdog.start()
        try:
            yield worker
        finally:
            watchdog.cancel()
            worker.kill()


def read_all(worker):
    lines = worker.stdout.read().splitlines()
    log = worker.stderr.read()
    assert log == "", log
    return lines


def a_pause_fails_no_download():
    with unread_worker() as worker:
        worker.stdin.write("row 0 a b c\n")
        worker.stdin.close()
        time.sleep(12)
        *drawing, report = read_all(worker)
        assert {"paint 0 0 a sharp", "paint 0 1 b sharp", "paint 0 2 c sharp"} <= set(drawing)
        assert report.endswith(" downloads=6 canceled=0 spared=0 failed=0 picture_bytes=734400")


def nor_one_behind_many_lines():
    with unread_worker() as worker:
        worker.stdin.write("row 0 a z\n")
        time.sleep(1)
        worker.stdin.write("left\n" * 70)
        worker.stdin.close()
        time.sleep(11)
        *drawing, report = read_all(worker)
        assert {"paint 0 0 a sharp", "paint 0 1 z sharp"} <= set(drawing)
        assert report.endswith(" failed=0 picture_bytes=489600")


def a_budget_behind_presses_is_obeyed_at_a_signal(presses):
    with unread_worker() as worker:
        worker.stdin.write("row 0 a b c\n")
        time.sleep(2)
        worker.stdin.write("left\n" * presses + "budget 2820000\n")
        time.sleep(1)
        worker.terminate()
        time.sleep(0.5)
        *drawing, report = read_all(worker)
        sharp = [line.split()[:2] for line in drawing if line.split()[2] == "sharp"]
        assert sharp and all(["free", title] in sharp for _, title in sharp)
        assert report.endswith(" picture_bytes=43200")


def a_report_adds_no_blank_time_to_a_tile_that_came_and_went():
    with unread_worker() as worker:
        worker.stdin.write("row 0 a b c\n")
        time.sleep(2)
        worker.stdin.write("row 1 b\nreport\nremove 1\n")
        time.sleep(5)
        worker.stdin.close()
        first, last = [line for line in read_all(worker) if line.startswith("report ")]
        for report in first, last:
            assert report.startswith("report shown=4 late=3 "), report
            assert int(report.partition("longest_blank_ms=")[2].split()[0]) < 500, report


ThreadingHTTPServer.request_queue_size = 64
artwork = ThreadingHTTPServer(("127.0.0.1", 0), Dripping)
threading.Thread(target=artwork.serve_forever, daemon=True).start()

# The cases mostly wait, so they run side by side.
with ThreadPoolExecutor(max_workers=3) as pool:
    runs = [pool.submit(a_pause_fails_no_download), pool.submit(nor_one_behind_many_lines)]
    for presses in [0, 70, 10_000]:
        runs.append(pool.submit(a_budget_behind_presses_is_obeyed_at_a_signal, presses))
    runs.append(pool.submit(a_report_adds_no_blank_time_to_a_tile_that_came_and_went))
    for run in runs:
        run.result()
