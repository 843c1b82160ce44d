#!/usr/bin/env python3
"""Gives the built page a 9 MB file with one mistake in 25,000 rows, and times its group and its fix.

Python's csv module checks what's downloaded.
"""
import csv
import io
import os
import pathlib
import sys
import tempfile
import time

sys.dont_write_bytecode = True
from support.chromium import find_browser, open_site

MOST_SECONDS = 10
HEADER = "id,name,date,amount,status\n"
ROWS = [f"{n},{'Ann Smith' if n % 10 else 'Lee, Bo'},2026-03-01,9.50,paid\n" for n in range(1, 250_001)]


def check(page, folder):
    def expect_soon(selector, text):
        start = time.monotonic()
        page.wait_for(selector, text)
        seconds = time.monotonic() - start
        print(f"{text} took {seconds:.1f} s", flush=True)
        assert seconds < MOST_SECONDS

    text = HEADER + "".join(ROWS)
    (folder / "sales.csv").write_text(text)
    page.wait_for(".file h2", "orders.csv")
    page.choose_file(str(folder / "sales.csv"))
    page.wait_for(".file h2", "sales.csv")
    page.click("Findings")
    expect_soon(".extent", "25,000 rows in name, first at record 11, line 11")

    sound = page.download("Sound rows", folder / "sales-sound.csv")
    assert sound == HEADER + "".join(row for row in ROWS if "Lee" not in row)
    rejects = page.download("Rejects", folder / "sales-rejects.csv")
    assert list(csv.reader(io.StringIO(rejects))) == [["record", "line", "cause", "text"]] + [
        [f"{n}", f"{n}", "Unquoted comma in a value", row.strip()]
        for n, row in enumerate(ROWS, start=2) if "Lee" in row
    ]

    page.click("Fix 25,000 rows")
    page.wait_for(".where", "record 11, line 11")
    page.click("Confirm")
    expect_soon(".verdict h2", "Every record has 5 fields.")
    assert page.download("Download", folder / "sales-fixed.csv") == text.replace("Lee, Bo", '"Lee, Bo"')


if not find_browser():
    pathlib.Path(os.environ["SKIP_FILE"]).write_text("There's no Chromium.")
    sys.exit(0)

with open_site(os.environ["SITE"]) as opened, tempfile.TemporaryDirectory() as scratch:
    check(opened, pathlib.Path(scratch))
