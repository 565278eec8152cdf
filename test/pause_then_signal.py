#!/usr/bin/env python3
"""A signal comes while the screen isn't reading. The worker has to stop, and obey its last budget."""
import base64
import time
from functools import partial
from signal import SIG_DFL, SIGHUP, SIGINT, SIGTERM, signal
from subprocess import STDOUT

from harness import assert_counts, work_bytes
from pauses import (
    LARGE_PICTURE_BYTES, paused_during_downloads, paused_in_large_picture, resume, side_by_side,
)

SIGNALS = [SIGINT, SIGTERM, SIGHUP]

# The large picture doesn't fit beside its small one.
LOWER_BUDGET = work_bytes(LARGE_PICTURE_BYTES) + LARGE_PICTURE_BYTES


def a_screen_that_reads_again_gets_whole_lines_and_the_report(kind):
    with paused_in_large_picture() as worker:
        worker.send_signal(kind)
        time.sleep(2)
        pixels, report = resume(worker)
        assert len(base64.b64decode(pixels, validate=True)) == LARGE_PICTURE_BYTES
        assert_counts(report, shown=1)
        assert worker.wait(5) == -kind


def a_screen_that_never_reads_again_is_given_up(kind):
    with paused_in_large_picture() as worker:
        # These overfill the inbox, so the task that reads them is stuck too.
        worker.stdin.write("right\n" * 21_000)
        worker.send_signal(kind)
        assert worker.wait(7) == -kind

        # The helper has the log open too, so this only ends once the helper has.
        assert "output was lost" in worker.communicate(timeout=5)[1]


def a_write_that_is_half_done_is_given_up_before_the_signal_ends_the_worker():
    with paused_in_large_picture() as worker:
        time.sleep(0.5)
        worker.stdout.buffer.raw.read(8192)
        time.sleep(0.5)

        # That write gets 2 s more than the usual 5 s.
        worker.send_signal(SIGTERM)
        assert worker.wait(8) == -SIGTERM
        assert "output was lost" in worker.communicate(timeout=5)[1]


def a_log_that_has_stalled_too_is_given_up_after_8_seconds():
    with paused_in_large_picture(log=STDOUT) as worker:
        worker.send_signal(SIGTERM)
        assert worker.wait(10) == -SIGTERM


def a_lower_budget_is_obeyed_before_the_report_that_follows_a_signal():
    with paused_in_large_picture() as worker:
        worker.stdin.write(f"budget {LOWER_BUDGET}\n")
        time.sleep(1)
        worker.send_signal(SIGTERM)
        time.sleep(1)
        _, *drawing, report = resume(worker)
        assert drawing == ["free alien sharp"]
        assert_counts(report, picture_bytes=14400)


def a_budget_behind_presses_is_obeyed_at_a_signal(presses):
    with paused_during_downloads() as worker:
        worker.stdin.write("row 0 a b c\n")
        time.sleep(2)
        worker.stdin.write("left\n" * presses + "budget 2820000\n")
        time.sleep(1)
        worker.send_signal(SIGTERM)
        time.sleep(0.5)
        *drawing, report = resume(worker)
        sharp = [line.split()[:2] for line in drawing if line.split()[2] == "sharp"]
        assert sharp and all(["free", title] in sharp for _, title in sharp)
        assert_counts(report, picture_bytes=43200)


def a_backlog_that_would_take_minutes_delays_neither_the_stop_nor_a_budget():
    with paused_in_large_picture() as worker:
        titles = " ".join(f"t{column}" for column in range(400))
        lines = [f"row {row} {titles}" for row in range(1, 500)]
        lines += ["remove 499", "row 499"] * 9000
        lines += [f"budget {LOWER_BUDGET}", ""]
        worker.stdin.write("\n".join(lines))
        time.sleep(1)
        worker.send_signal(SIGTERM)
        *_, free, report = worker.communicate(timeout=3)[0].splitlines()
        assert free == "free alien sharp"
        assert_counts(report, picture_bytes=14400)


# A job in the background ignores some of these, and the worker would inherit that.
for kind in SIGNALS:
    signal(kind, SIG_DFL)

cases = [
    *(partial(a_screen_that_reads_again_gets_whole_lines_and_the_report, kind) for kind in SIGNALS),
    *(partial(a_screen_that_never_reads_again_is_given_up, kind) for kind in SIGNALS),
    a_write_that_is_half_done_is_given_up_before_the_signal_ends_the_worker,
    a_log_that_has_stalled_too_is_given_up_after_8_seconds,
    a_lower_budget_is_obeyed_before_the_report_that_follows_a_signal,
    a_backlog_that_would_take_minutes_delays_neither_the_stop_nor_a_budget,
    *(partial(a_budget_behind_presses_is_obeyed_at_a_signal, presses) for presses in [0, 70, 10_000]),
]
side_by_side(cases, at_once=9)
