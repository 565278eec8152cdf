#!/usr/bin/env python3
"""Makes up a PPM picture for any title, and sends it as slowly as a home network might.

usage: server.py PORT
"""
import colorsys
import sys
import time
import zlib
from http.server import BaseHTTPRequestHandler, ThreadingHTTPServer
from urllib.parse import unquote

SIZES = {"small": (80, 45), "sharp": (320, 180)}
LATENCY_SECONDS = 0.06
BYTES_PER_SECOND = 1_000_000
PIECE_BYTES = 8192


def rgb_pixels(title, width, height):
    """A sky that fades toward the ground, in a hue of the title's own."""
    hue = zlib.crc32(title.encode()) / 2**32
    lines = (colorsys.hsv_to_rgb(hue, 0.8, 1 - 0.8 * y / height) for y in range(height))
    return b"".join(bytes(int(part * 255) for part in color) * width for color in lines)


class Handler(BaseHTTPRequestHandler):
    protocol_version = "HTTP/1.1"
    disable_nagle_algorithm = True

    def do_GET(self):
        quality, _, title = self.path[1:].partition("/")
        if quality not in SIZES:
            return self.send_error(404)

        width, height = SIZES[quality]
        body = b"P6\n%d %d\n255\n" % (width, height) + rgb_pixels(unquote(title), width, height)
        time.sleep(LATENCY_SECONDS)
        self.send_response(200)
        self.send_header("Content-Length", str(len(body)))
        self.end_headers()
        for start in range(0, len(body), PIECE_BYTES):
            time.sleep(PIECE_BYTES / BYTES_PER_SECOND)
            self.wfile.write(body[start:start + PIECE_BYTES])

    def handle(self):
        try:
            super().handle()
        except ConnectionError:
            pass  # The worker abandoned the download.

    def log_message(self, *_):
        pass


if __name__ == "__main__":
    ThreadingHTTPServer(("127.0.0.1", int(sys.argv[1])), Handler).serve_forever()
