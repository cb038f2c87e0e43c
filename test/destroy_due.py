#!/usr/bin/env python3
"""Destroys every other box of a large archive with D, in the time that's allowed, and undoes it."""
import csv
import datetime
import json
import sys
import time

sys.dont_write_bytecode = True
from desk import HEADINGS, OUTLINE, Desk

# The built program goes by the real date. The even boxes fall due on the next 31 December.
year = (datetime.date.today() + datetime.timedelta(days=1)).year
with open("in.csv", "w", newline="") as file:
    out = csv.writer(file)
    out.writerow(HEADINGS)
    for box in range(1, 5001):
        start = f"{year - (9 if box % 2 else 7)}-12-31"
        for slot in range(10):
            out.writerow([f"B{box}", 300, f"F{box}-{slot}", "", 30, 7, "", start, ""])


def saved_with(box_count):
    for _ in range(600):
        with open("archive.json") as file:
            archive = json.load(file)
        if len(archive["boxes"]) == box_count:
            return archive
        time.sleep(0.1)
    raise AssertionError(f"{box_count} boxes were never saved")


with Desk() as desk:
    desk.press(b"", OUTLINE)
    question = desk.press(b"D", b"yes", most_seconds=2)
    before = saved_with(5000)
    assert all(word in question for word in ["2,500", "25,000", "B1,", "B7,", "B9", "2,495"])
    desk.press(b"y", b"Recorded", most_seconds=2)
    assert saved_with(2500) == {**before, "boxes": before["boxes"][1::2]}
    desk.press(b"u", b"Und")  # Only changed cells are sent, and "Recorded" has left its o.
    assert saved_with(5000) == before
    desk.quit()
