#!/usr/bin/env python3
"""Checks that the words over the picture can be read, however bright or dark it is behind them,
and that the timeline's Before line shows over any color, but less than the diamond's.

A page test can't ask for an element's styles, so this opens the built site in Chromium, where
legible_words.js does the measuring.
"""
import functools
import html
import http.server
import os
import pathlib
import re
import shutil
import subprocess
import sys
import tempfile
import threading

# This is the same choice as for the page tests.
sandbox_flags = ["--no-sandbox"] if os.environ.get("STET_NO_BROWSER_SANDBOX") == "1" else []

with tempfile.TemporaryDirectory(ignore_cleanup_errors=True) as folder:
    site = pathlib.Path(shutil.copytree(os.environ["SITE"], f"{folder}/site"))
    shutil.copy(pathlib.Path(__file__).with_suffix(".js"), site)
    (site / "check.html").write_text('<body><script type="module" src="legible_words.js"></script>')
    handler = functools.partial(http.server.SimpleHTTPRequestHandler, directory=site)
    server = http.server.ThreadingHTTPServer(("127.0.0.1", 0), handler)
    threading.Thread(target=server.serve_forever, daemon=True).start()
    page = subprocess.run(
        [
            os.environ.get("CHROME") or os.environ.get("CHROME_PATH") or "chromium",
            "--headless",
            *sandbox_flags,
            "--disable-gpu",
            f"--user-data-dir={folder}/profile",
            "--virtual-time-budget=60000",
            "--dump-dom",
            f"http://127.0.0.1:{server.server_port}/check.html",
        ],
        stdout=subprocess.PIPE,
        text=True,
        timeout=240,
    ).stdout

found = re.search("<pre>(.*)</pre>", page, re.DOTALL)
report = html.unescape(found[1]) if found else "The page wasn't measured."
print(report)
sys.exit(report != "ok")
