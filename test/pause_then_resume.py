#!/usr/bin/env python3
"""The screen stops reading, and then goes on. Nothing may fail or be miscounted for that."""
import time

from harness import assert_counts, counts_in
from pauses import paused_during_downloads, paused_in_large_picture, resume, side_by_side


def reports_in(lines):
    return [line for line in lines if line.startswith("report ")]


def a_pause_fails_no_download():
    with paused_during_downloads() as worker:
        worker.stdin.write("row 0 a b c\n")
        worker.stdin.close()
        time.sleep(12)
        *drawing, report = resume(worker)
        assert {"paint 0 0 a sharp", "paint 0 1 b sharp", "paint 0 2 c sharp"} <= set(drawing)
        assert_counts(report, downloads=6, canceled=0, spared=0, failed=0, picture_bytes=734400)


def a_pause_fails_no_download_behind_many_lines():
    with paused_during_downloads() as worker:
        worker.stdin.write("row 0 a z\n")
        time.sleep(1)
        worker.stdin.write("left\n" * 70)
        worker.stdin.close()
        time.sleep(11)
        *drawing, report = resume(worker)
        assert {"paint 0 0 a sharp", "paint 0 1 z sharp"} <= set(drawing)
        assert_counts(report, failed=0, picture_bytes=489600)


def a_report_adds_no_blank_time_to_a_tile_that_came_and_went():
    with paused_during_downloads() as worker:
        worker.stdin.write("row 0 a b c\n")
        time.sleep(2)
        worker.stdin.write("row 1 b\nreport\nremove 1\n")
        time.sleep(5)
        worker.stdin.close()
        first, last = reports_in(resume(worker))
        for report in first, last:
            assert_counts(report, shown=4, late=3)
            assert counts_in(report)["longest_blank_ms"] < 500, report


def a_report_that_had_to_wait_leaves_out_the_time_after_it():
    with paused_in_large_picture() as worker:
        worker.stdin.write("row 0 brazil\nreport\nrow 0\nreport\n")
        time.sleep(2)
        first, second, _ = reports_in(worker.communicate(timeout=30)[0].splitlines())
        assert_counts(first, shown=2, downloads=3)
        assert counts_in(first)["blank_ms"] <= counts_in(second)["blank_ms"]


cases = [
    a_pause_fails_no_download,
    a_pause_fails_no_download_behind_many_lines,
    a_report_adds_no_blank_time_to_a_tile_that_came_and_went,
    a_report_that_had_to_wait_leaves_out_the_time_after_it,
]
side_by_side(cases, at_once=3)
