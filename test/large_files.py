#!/usr/bin/env python3
"""Gives the built page the largest files that it takes, and some that are just too large.

The record and line numbers that it should show come from Python's csv module.
"""
import csv
import io
import sys

sys.dont_write_bytecode = True
from support.chromium import open_page

MOST_BYTES = 50_000_000


def largest_file():
    notes = ["", "gift", '"say ""hi"", then go"', '"two\r\nlines"', '"three\nshort\rlines"']
    address = "Unit 7 on the long road that runs between the harbor and the old market hall"
    rows = [f"{n},Name {n % 977},{address},{n % 900}.50,{notes[n % 5]}\r\n" for n in range(460_000)]
    rows[400_001] = rows[400_001].replace("Name", '"Name')
    text = "id,name,address,paid,note\r\n" + "".join(rows)
    assert len(text) >= MOST_BYTES
    return text[:MOST_BYTES]


def as_python_reads(text):
    """Returns the record and line of the first bad row, and how many there are of each."""
    reader, first_bad, line = csv.reader(io.StringIO(text, newline="")), None, 1
    for record, row in enumerate(reader, start=1):
        if len(row) != 5 and not first_bad:
            first_bad = (record, line)
        line = reader.line_num + 1
    return first_bad, (record, reader.line_num)


with open_page() as page:
    text = largest_file()
    (record, line), (records, lines) = as_python_reads(text)
    page.open_file("largest.csv", text)
    page.wait_for(".size", f"{records:,} records on {lines:,} lines")
    page.wait_for(".place", f"record {record:,}, line {line:,}, character 8")
    page.wait_for(".line:has(mark) .line-number", f"{line:,}")

    # This cuts just after a row that has an LF and a lone CR in its note.
    skipped = 1 + 8 * 1000
    rest = "".join(io.StringIO(text, newline="").readlines()[skipped:])
    (record, line), (records, lines) = as_python_reads(rest)
    page.enter(".skip input", f"{skipped}")
    page.wait_for(".size", f"{records:,} records on {lines:,} lines, below {skipped:,} skipped")
    page.wait_for(".place", f"record {record:,}, line {skipped + line:,}, character 8")
    page.wait_for(".line:has(mark) .line-number", f"{skipped + line:,}")

    row = "abc,12," * 200
    page.open_file("wide.csv", f"{row}x\n{row}x\n{row}x, y\n" * 300)
    page.wait_for(".place", "record 3, line 3, character 1,402")

    page.open_file("folders.csv", '"id","folder"\n' + '"1","C:\\in\\"\n' * 100_000)
    page.wait_for(".verdict h2", "Every record has 2 fields.")

    for name, contents, complaint in [
        ("heavy.csv", text + "x", "is over 50 MB"),
        ("tall.csv", "1,2\n" * 2_000_001, "has over 2,000,000 lines"),
        ("flat.json", "1," * 500_001, "has a line of over 1 MB"),
    ]:
        page.choose_file(name, contents)
        page.wait_for(".toasts", f"{name} {complaint}", is_part=True)
