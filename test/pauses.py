"""Two ways to have the program wait for a screen that isn't reading, on a real pipe that fills."""
import time
from concurrent.futures import ThreadPoolExecutor
from contextlib import contextmanager, suppress
from http.server import BaseHTTPRequestHandler
from subprocess import PIPE

from harness import demo_server, running_worker

PIECE_BYTES = 1400

# In base64 that's 2.7 MB, which is more than a pipe holds.
LARGE_PICTURE_BYTES = 960 * 540 * 4


class Dripping(BaseHTTPRequestHandler):
    protocol_version = "HTTP/1.1"
    disable_nagle_algorithm = True

    def do_GET(self):
        size = 2800 if self.path.startswith("/small/") else 140_000
        body = b"P6" + b"1 1 255 rgb".rjust(size - 2)
        time.sleep(1.5 if self.path == "/small/z" else 0.06)
        self.wfile.write(b"HTTP/1.1 200 OK\r\nContent-Length: %d\r\n\r\n" % size)
        for start in range(0, size, PIECE_BYTES):
            time.sleep(0.005)
            self.wfile.write(body[start:start + PIECE_BYTES])

    def handle(self):
        with suppress(ConnectionError):  # The worker has exited.
            super().handle()


def paused_during_downloads():
    """Nothing is read, and the server is slow enough that files are on their way as the pipe fills.

    It holds three small pictures, and is full partway through the first sharp one.
    """
    return running_worker(Dripping, stderr=PIPE, kill_after=50)


@contextmanager
def paused_in_large_picture(log=PIPE):
    """Shows one title, and stops reading just before its sharp picture's pixels."""
    options = ["--sharp", "960x540", "--timeout", "60s"]
    with running_worker(demo_server.Handler, *options, stderr=log, kill_after=90) as worker:
        worker.stdin.write("row 0 alien\n")

        # A buffered read would take some pixels too, and could leave a write half done.
        pipe = worker.stdout.buffer.raw
        assert pipe.readline().startswith(b"load alien small ")
        assert pipe.readline() == b"paint 0 0 alien small\n"
        start = b"load alien sharp 960 540 "
        assert pipe.read(len(start)) == start
        yield worker


def resume(worker):
    """Returns the rest of the output's lines, and checks that they're whole and nothing was logged."""
    *lines, rest = worker.stdout.read().split("\n")
    log = worker.stderr.read()
    assert rest == "" and log == "", log
    return lines


def side_by_side(cases, at_once):
    """The cases mostly wait, so several can run together."""
    with ThreadPoolExecutor(at_once) as pool:
        for run in [pool.submit(case) for case in cases]:
            run.result()
