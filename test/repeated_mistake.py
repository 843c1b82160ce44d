#!/usr/bin/env python3
"""Gives the built page a 9 MB file with one mistake in 25,000 rows, and times its group and its fix.

Python's csv module checks what's downloaded.
"""
import csv
import io
import sys

sys.dont_write_bytecode = True
from support.chromium import open_page, time_limit

MOST_SECONDS = 10
HEADER = "id,name,date,amount,status\n"
ROWS = [f"{n},{'Ann Smith' if n % 10 else 'Lee, Bo'},2026-03-01,9.50,paid\n" for n in range(1, 250_001)]

with open_page() as page:
    text = HEADER + "".join(ROWS)
    page.open_file("sales.csv", text)
    page.click("Findings")
    with time_limit("The group", MOST_SECONDS):
        page.wait_for(".extent", "25,000 rows in name, first at record 11, line 11")

    sound = page.download("Sound rows", "sales-sound.csv")
    assert sound == HEADER + "".join(row for row in ROWS if "Lee" not in row)
    rejects = page.download("Rejects", "sales-rejects.csv")
    assert list(csv.reader(io.StringIO(rejects))) == [["record", "line", "cause", "text"]] + [
        [f"{n}", f"{n}", "Unquoted comma in a value", row.strip()]
        for n, row in enumerate(ROWS, start=2) if "Lee" in row
    ]

    page.click("Fix 25,000 rows")
    page.wait_for(".where", "record 11, line 11")
    page.click("Confirm")
    with time_limit("Its fix", MOST_SECONDS):
        page.wait_for(".verdict h2", "Every record has 5 fields.")
    assert page.download("Download", "sales-fixed.csv") == text.replace("Lee, Bo", '"Lee, Bo"')
