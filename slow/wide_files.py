#!/usr/bin/env python3
"""Times the built page's findings and report on files with hundreds of columns."""
import os
import pathlib
import sys
import tempfile
import time

sys.dont_write_bytecode = True
sys.path.insert(0, str(pathlib.Path(__file__).resolve().parent.parent / "test"))
from support.chromium import open_site

MOST_SECONDS = 5


def wide_file(sound, damaged):
    """Returns a header and 400 rows, which are sound and damaged by turns."""
    header = [f"q{n + 1}" for n in range(len(sound))]
    return "".join(",".join(row) + "\n" for row in [header] + [sound, damaged] * 200)


# The columns are alike, so a row may have slipped at any of them.
NUMBERS = [f"{n + 100}" for n in range(991)]
WORDS = ["somewhat agree with this", "neither agree nor disagree"] * 495
SPARSE = ["", "", "1"] * 330
FILES = {
    "short.csv": wide_file(["1"] * 990, ["1"] * 989),
    "abandoned.csv": wide_file(WORDS, WORDS[:500]),
    "long.csv": wide_file(["1"] * 990, ["1"] * 991),
    "distinct.csv": wide_file(NUMBERS[:990], NUMBERS),
    "sparse.csv": wide_file(SPARSE, SPARSE + [""]),
    "phrase.csv": wide_file(WORDS, WORDS[:500] + [" mostly"] + WORDS[500:]),
    "comment.csv": wide_file(NUMBERS[:989] + ['"a\nb"'], NUMBERS[:990] + ['"a\nb"']),
}


def check(page, path):
    def press(button, selector, text):
        start = time.monotonic()
        page.click(button)
        page.wait_for(selector, text, is_part=True)
        seconds = time.monotonic() - start
        print(f"{path.name}: {button} took {seconds:.1f} s", flush=True)
        assert seconds < MOST_SECONDS

    page.wait_for(".file h2", "orders.csv")
    page.choose_file(str(path))
    page.wait_for(".file h2", path.name)
    press("Findings", ".entry small", "record 3, line")
    assert page.text(".total") == "200 findings"
    press("Copy report", ".toasts", "The report is copied.")


for name, contents in FILES.items():
    with open_site(os.environ["SITE"]) as opened, tempfile.TemporaryDirectory() as scratch:
        file = pathlib.Path(scratch) / name
        file.write_text(contents)
        check(opened, file)
