#!/usr/bin/env python3
"""Tries the built program while its screen isn't reading, which takes a real pipe that fills."""
import base64
import os
import subprocess
import sys
import threading
import time
from concurrent.futures import ThreadPoolExecutor
from contextlib import contextmanager
from http.server import ThreadingHTTPServer
from pathlib import Path
from signal import SIG_DFL, SIGHUP, SIGINT, SIGTERM, signal

DEMO = Path(__file__).resolve().parent.parent / "demo"
sys.dont_write_bytecode = True
sys.path.insert(0, str(DEMO))
import server

SIGNALS = [SIGINT, SIGTERM, SIGHUP]

# In base64 that's 2.7 MB, which is more than a pipe holds.
SHARP_BYTES = 960 * 540 * 4


@contextmanager
def stalled_worker(log=subprocess.PIPE):
    """Starts a worker, and stops reading just before a sharp picture's pixels."""
    command = [
        os.environ["PROGRAM"], "--server", f"http://127.0.0.1:{artwork.server_port}",
        "--decoder", str(DEMO / "decoder.py"), "--sharp", "960x540", "--timeout", "60s",
    ]
    pipes = dict(stdin=subprocess.PIPE, stdout=subprocess.PIPE, stderr=log, bufsize=0)
    with subprocess.Popen(command, **pipes) as worker:
        watchdog = threading.Timer(90, worker.kill)
        watchdog.start()
        try:
            worker.stdin.write(b"row 0 alien\n")
            assert worker.stdout.readline().startswith(b"load alien small ")
            assert worker.stdout.readline() == b"paint 0 0 alien small\n"
            start = b"load alien sharp 960 540 "
            assert worker.stdout.read(len(start)) == start
            yield worker
        finally:
            watchdog.cancel()
            worker.kill()


def a_screen_that_reads_again_gets_whole_lines_and_the_report(kind):
    with stalled_worker() as worker:
        worker.send_signal(kind)
        time.sleep(2)
        pixels, report, rest = worker.stdout.read().split(b"\n")
        assert len(base64.b64decode(pixels, validate=True)) == SHARP_BYTES
        assert report.startswith(b"report shown=1 ") and rest == b""
        assert worker.wait(5) == -kind and worker.stderr.read() == b""


def a_screen_that_never_reads_again_is_given_up(kind):
    with stalled_worker() as worker:
        # These overfill the inbox, so the task that reads them is stuck too.
        worker.stdin.write(b"right\n" * 21_000)
        worker.send_signal(kind)
        assert worker.wait(7) == -kind

        # The helper has the log open too, so this only ends once the helper has.
        assert b"output was lost" in worker.communicate(timeout=5)[1]


def a_log_that_has_stalled_too_is_given_up_after_8_seconds():
    with stalled_worker(log=subprocess.STDOUT) as worker:
        worker.send_signal(SIGTERM)
        assert worker.wait(10) == -SIGTERM


def a_report_that_had_to_wait_leaves_out_the_time_after_it():
    with stalled_worker() as worker:
        worker.stdin.write(b"row 0 brazil\nreport\nrow 0\nreport\n")
        time.sleep(2)
        lines = worker.communicate(timeout=30)[0].decode().splitlines()
        reports = [line.split()[1:] for line in lines if line.startswith("report ")]
        first, second, _ = [dict(count.split("=") for count in report) for report in reports]
        assert first["shown"] == "2" and first["downloads"] == "3"
        assert int(first["blank_ms"]) <= int(second["blank_ms"])


def a_lower_budget_is_obeyed_before_the_report_that_follows_a_signal():
    with stalled_worker() as worker:
        work_bytes = 4 * 524_288 + 2 * SHARP_BYTES
        worker.stdin.write(b"budget %d\n" % (work_bytes + SHARP_BYTES))
        time.sleep(1)
        worker.send_signal(SIGTERM)
        time.sleep(1)
        _, *drawing, report = worker.stdout.read().splitlines()
        assert drawing == [b"free alien sharp"] and report.endswith(b" picture_bytes=14400")


def a_backlog_that_would_take_minutes_delays_neither_the_stop_nor_a_budget():
    with stalled_worker() as worker:
        titles = " ".join(f"t{column}" for column in range(400))
        lines = [f"row {row} {titles}" for row in range(1, 500)]
        lines += ["remove 499", "row 499"] * 9000
        lines += [f"budget {4 * 524_288 + 3 * SHARP_BYTES}", ""]
        worker.stdin.write("\n".join(lines).encode())
        time.sleep(1)
        worker.send_signal(SIGTERM)
        *_, free, report = worker.communicate(timeout=3)[0].splitlines()
        assert free == b"free alien sharp" and report.endswith(b" picture_bytes=14400")


artwork = ThreadingHTTPServer(("127.0.0.1", 0), server.Handler)
threading.Thread(target=artwork.serve_forever, daemon=True).start()

# A job in the background ignores some of these, and the worker would inherit that.
for kind in SIGNALS:
    signal(kind, SIG_DFL)

# The cases mostly wait, so they run side by side.
with ThreadPoolExecutor(max_workers=10) as pool:
    runs = [
        pool.submit(a_log_that_has_stalled_too_is_given_up_after_8_seconds),
        pool.submit(a_report_that_had_to_wait_leaves_out_the_time_after_it),
        pool.submit(a_lower_budget_is_obeyed_before_the_report_that_follows_a_signal),
        pool.submit(a_backlog_that_would_take_minutes_delays_neither_the_stop_nor_a_budget),
    ]
    for kind in SIGNALS:
        runs.append(pool.submit(a_screen_that_reads_again_gets_whole_lines_and_the_report, kind))
        runs.append(pool.submit(a_screen_that_never_reads_again_is_given_up, kind))
    for run in runs:
        run.result()
