#!/usr/bin/env python3
"""Times the built page's findings and report on files with hundreds of columns."""
import pathlib
import sys

sys.dont_write_bytecode = True
sys.path.insert(0, str(pathlib.Path(__file__).resolve().parent.parent / "test"))
from support.chromium import open_page, time_limit

MOST_SECONDS = 5


def wide_file(sound, damaged):
    """Returns a header and 400 rows, which are sound and damaged by turns."""
    header = [f"q{n + 1}" for n in range(len(sound))]
    return "".join(",".join(row) + "\n" for row in [header] + [sound, damaged] * 200)


# The columns are alike, so a row may have slipped at any of them.
NUMBERS = [f"{n + 100}" for n in range(991)]
WORDS = ["somewhat agree with this", "neither agree nor disagree"] * 495
SPARSE = ["", "", "1"] * 330
FILES = {
    "short.csv": wide_file(["1"] * 990, ["1"] * 989),
    "abandoned.csv": wide_file(WORDS, WORDS[:500]),
    "long.csv": wide_file(["1"] * 990, ["1"] * 991),
    "distinct.csv": wide_file(NUMBERS[:990], NUMBERS),
    "sparse.csv": wide_file(SPARSE, SPARSE + [""]),
    "phrase.csv": wide_file(WORDS, WORDS[:500] + [" mostly"] + WORDS[500:]),
    "comment.csv": wide_file(NUMBERS[:989] + ['"a\nb"'], NUMBERS[:990] + ['"a\nb"']),
}

for name, contents in FILES.items():
    with open_page() as page:
        page.open_file(name, contents)
        with time_limit(f"{name}: Findings", MOST_SECONDS):
            page.click("Findings")
            page.wait_for(".entry small", "record 3, line", is_part=True)
        assert page.text(".total") == "200 findings"

        with time_limit(f"{name}: Copy report", MOST_SECONDS):
            page.click("Copy report")
            page.wait_for(".toasts", "The report is copied.", is_part=True)
