#!/usr/bin/env python3
"""Checks that a level and a seed still make the first version's puzzle, on either paper.

A teacher who has lost a key reprints it from the foot of the sheet. So if this fails, the change
has spoiled sheets that are already printed: mend the code, and leave reprints.txt as it is.

Each line there has a level, a seed, a digest of the puzzle and its answer. The digest covers the
islands' names and places, the start, home and the timetables, but not how the pages look.
"""
import hashlib
import json
import re
from pathlib import Path

from pages import Sheet, prose, texts
from program import PAPERS, make


def digest(page):
    sheet = Sheet(page)
    facts = [sheet.places, sheet.start, sheet.home, sheet.cycles, sheet.stops]
    return hashlib.sha256(json.dumps(facts, sort_keys=True).encode()).hexdigest()[:12]


def record(level, seed, paper):
    page, key = make(level, seed, paper)
    assert texts(page)[-1] == texts(key)[-1] == f"Puzzle {seed}, {level}", "a wrong foot"
    assert digest(page) == digest(key), "the key is for another puzzle"
    day, ships = re.search(r"on day (\d+)\. It goes by (.*?)\.", prose(key, "answer")).groups()
    return f"{level} {seed} {digest(page)} day {day} by {ships}"


if __name__ == "__main__":
    lines = Path(__file__).with_name("reprints.txt").read_text().splitlines()
    assert len(lines) >= 60
    for line in lines:
        for paper in PAPERS:
            today = record(*line.split()[:2], paper)
            assert today == line, f"this was\n{line}\nand is now\n{today}"
