"""What the scripts here share: starting the built program with a server, and reading its reports."""
import os
import subprocess
import sys
import threading
from contextlib import ExitStack, contextmanager
from http.server import ThreadingHTTPServer
from pathlib import Path
from subprocess import PIPE

DEMO = Path(__file__).resolve().parent.parent / "demo"
sys.dont_write_bytecode = True
sys.path.insert(0, str(DEMO))
import decoder as demo_decoder
import server as demo_server

COUNT_NAMES = [
    "shown", "late", "blank_ms", "longest_blank_ms", "downloads", "canceled", "spared", "failed",
    "picture_bytes",
]


class Server(ThreadingHTTPServer):
    request_queue_size = 64  # A connection that finds the queue full is held up for a second.


def work_bytes(largest_picture):
    """Returns how much of the budget isn't for loaded pictures, with the default downloads."""
    return 4 * 524_288 + 2 * largest_picture


@contextmanager
def running_worker(handler, *options, stdout=PIPE, stderr=None, kill_after=300):
    """Starts the program with the demo's helper, and with a server of its own that uses `handler`."""
    with ExitStack() as cleanup:
        server = cleanup.enter_context(Server(("127.0.0.1", 0), handler))
        threading.Thread(target=server.serve_forever, daemon=True).start()
        cleanup.callback(server.shutdown)

        command = [
            os.environ["PROGRAM"], "--server", f"http://127.0.0.1:{server.server_port}",
            "--decoder", str(DEMO / "decoder.py"), *options,
        ]
        worker = cleanup.enter_context(
            subprocess.Popen(command, stdin=PIPE, stdout=stdout, stderr=stderr, text=True, bufsize=1)
        )
        cleanup.callback(worker.kill)

        watchdog = threading.Timer(kill_after, worker.kill)
        watchdog.start()
        cleanup.callback(watchdog.cancel)
        yield worker


def counts_in(report):
    """Returns a report's numbers by their names."""
    word, *fields = report.split(" ")
    pairs = [field.split("=") for field in fields]
    assert word == "report" and [pair[0] for pair in pairs] == COUNT_NAMES, report[:200]
    return {name: int(number) for name, number in pairs}


def assert_counts(report, **expected):
    assert expected.items() <= counts_in(report).items(), report
