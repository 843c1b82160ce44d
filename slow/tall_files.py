#!/usr/bin/env python3
"""Gives the built page in SITE files with the most lines that it takes. The gate doesn't run this."""
import pathlib
import sys

sys.dont_write_bytecode = True
sys.path.insert(0, str(pathlib.Path(__file__).resolve().parent.parent / "test"))
from support.chromium import open_page

with open_page() as page:
    page.open_file("tallest.csv", "1,2\n" * 1_999_999 + "1,,2\n")
    page.wait_for(".line:has(mark) .line-number", "2,000,000")
    page.enter(".skip input", "2000000")
    page.wait_for(".refusal", "Skipping that many would leave no lines.")
    page.enter(".skip input", "1999990")
    page.wait_for(".place", "record 10, line 2,000,000, character 2")
    page.wait_for(".line:has(mark) .line-number", "2,000,000")

    page.open_file("ledger.csv", "id,name,amount,status\n1,Ann,950.00,paid\n" + "19,Ivy Lee,5,600.00,paid\n" * 1_999_998)
    page.wait_for(".place", "record 3, line 3, character 13")

    rows = "id,name,amount\r\n" + "7,Ann Lee,9.50\r\n" * 999_999
    page.open_file("doubled.csv", rows.replace("\r", "\r\r"))
    page.click("Findings")
    page.wait_for(".extent", "1,000,000 rows, first at record 2, line 2")
    assert page.download("Sound rows", "doubled-sound.csv") == rows
    page.click("Fix 1,000,000 rows")
    page.wait_for(".where", "record 2, line 2")
    page.click("Confirm")
    page.wait_for(".verdict h2", "Every record has 3 fields.")
    assert page.download("Download", "doubled-fixed.csv") == rows

    page.open_file("noted.csv", "1,2\n" * 1_999_997 + '1,"a\nb"\n1,2\n')
    page.enter(".skip input", "1999998")
    page.wait_for(".refusal", "from line 1,999,998 to line 1,999,999", is_part=True)
