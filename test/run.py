#!/usr/bin/env python3
"""Imports a large archive into the built program, $PROGRAM, on a pseudo-terminal. It accepts a
gathering and undoes it, accepts every suggestion and prints the slips twice, and then checks both
saved plans against its own arithmetic."""
import csv
import datetime
import json
import random
import re
import sys
import time

sys.dont_write_bytecode = True
from desk import HEADINGS, OUTLINE, Desk

BOXES = int(sys.argv[1]) if len(sys.argv) > 1 else 5000
CAPACITY = 380

random.seed(1)
today = datetime.date.today()
with open("in.csv", "w", newline="") as file:
    out = csv.writer(file)
    out.writerow(HEADINGS)
    for box in range(BOXES):
        for slot in range(10):
            start = f"{today.year - random.randint(1, 8)}-{random.randint(1, 12):02}-15"
            years = 30 if random.random() < 0.08 else random.choice([3, 5, 7])
            start = "" if random.random() < 0.01 else start
            hold = "audit" if random.random() < 0.01 else ""
            size = random.randint(20, 38)
            out.writerow([f"B{box}", CAPACITY, f"F{box}-{slot}", "Loans", size, years, "repaid", start, hold])


def saved_gathering():
    for _ in range(600):
        with open("archive.json") as file:
            boxes = json.load(file)["boxes"]
        if len(boxes) > BOXES:
            return boxes
        time.sleep(0.1)
    raise AssertionError("the gathering was never saved")


with Desk() as desk:
    desk.press(b"", OUTLINE)
    desk.press(b"\x1b[Bm", b"which")
    desk.press(b"\x1b", OUTLINE)
    desk.press(b"g", b"preview")
    preview = desk.press(b"\r", b"scroll")
    desk.press(b"\r", b"Gathered")
    gathered = saved_gathering()
    desk.press(b"u", b"Undone")
    desk.press(b"s", b"Suggested")
    desk.press(b"A", b"Accepted")
    desk.press(b"\x1b", OUTLINE)
    desk.press(b"p", b"BOX")
    desk.press(b"p", b"Printed")
    desk.press(b"\x1b", OUTLINE)
    desk.press(b"pp", b"Printed")
    desk.quit()


def months_left(folder):
    if "event_date" not in folder:
        return 60 + folder["retention"]
    year, month, _ = map(int, folder["event_date"].split("-"))
    left = (year - today.year) * 12 + month - today.month + folder["retention"]
    return max(left, 60 if "hold" in folder else 0)


def is_undated(folder):
    return "hold" in folder or "event_date" not in folder


def checked_plan(boxes):
    """Returns the cents that the plan saves, and how many folders it moves and boxes it opens."""
    before, after, moved, opened, ids = {}, 0, 0, set(), []
    for box in boxes:
        assert sum(folder["thickness"] for folder in box["folders"]) <= CAPACITY
        after += max(map(months_left, box["folders"]), default=0)
        for folder in box["folders"]:
            ids.append(folder["id"])
            before[folder["home"]] = max(before.get(folder["home"], 0), months_left(folder))
            if folder["home"] != box["label"]:
                moved += 1
                opened |= {folder["home"], box["label"]}

    assert len(ids) == len(set(ids)) == BOXES * 10
    saved_cents = 60 * (sum(before.values()) - after) - 500 * len(opened) - 150 * moved
    print(f"{moved} folders moved, saving {saved_cents} of {60 * sum(before.values())} cents")
    assert saved_cents > 0
    return saved_cents, moved, len(opened)


saved_cents, _, _ = checked_plan(gathered)
assert re.findall(r"\$[\d,]+\.\d\d", preview).count(f"${saved_cents / 100:,.2f}") == 1
for box in gathered[BOXES:]:
    assert len(set(map(is_undated, box["folders"]))) == 1

with open("archive.json") as file:
    archive = json.load(file)
assert "slips_out_since" in archive
boxes = archive["boxes"]
assert len(boxes) == BOXES
_, moved, opened_count = checked_plan(boxes)

# Every folder that's on hold or awaiting its event is in a box that had no date to lose.
undated = [
    (folder["home"], box["label"]) for box in boxes for folder in box["folders"] if is_undated(folder)
]
assert {label for _, label in undated} <= {home for home, _ in undated}

with open("slips.txt") as file:
    slips = file.read()
assert slips.count("[ ]") == 2 * moved and slips.count("\nBOX ") == opened_count
