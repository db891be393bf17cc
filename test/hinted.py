#!/usr/bin/env python3
"""Solves puzzles from their plain sheets, and compares that with what --hint fills in.

An argument sets how many seeds to try at each level, besides those in KNOWN_COLUMNS.
"""
import sys
from xml.etree.ElementTree import tostring

from pages import SVG, Sheet, groups, texts
from program import LEVELS, PAPERS, make
from shapes import frames
from solver import legs_of, solve

# How some answers begin, written out so that they don't depend on the solver.
KNOWN_COLUMNS = {
    ("medium", 599): [["Kittiwake", "2", "Dagger Point", "3"], ["Seahorse", "7", "Iron Rock", "9"]],
    ("hard", 77): [["Rambler", "3", "Honey Point", "7"], ["Seahorse", "12", "Drizzle Reef", "13"]],
    ("easy", 4): [["Mermaid", "2", "Amber Rock", "4"]],
}


def answer_columns(sheet):
    """Returns what a pupil who solves the sheet writes in each column, from the top down."""
    [journey] = solve(sheet)
    return [[str(entry) for entry in leg] for leg in legs_of(journey)]


def type_of(text):
    return {name: value for name, value in text.items() if name not in ("x", "y")}


def rub_out(page, plain):
    """Removes the route's words that the plain sheet lacks. Returns them by column and row."""
    [route] = groups(page, "your-route")
    printed = set(map(tostring, groups(plain, "your-route")[0]))
    boxes = sorted(frames(route))
    a_timetable_day = groups(plain, "stop")[0].findall(SVG + "text")[1]
    found = {}
    for text in [text for text in route.findall(SVG + "text") if tostring(text) not in printed]:
        x, y = float(text.get("x")), float(text.get("y"))
        [at] = [i for i, box in enumerate(boxes) if box[0] < x < box[2] and box[1] < y < box[3]]
        assert divmod(at, 4) not in found, "two entries in one box"
        assert type_of(text) == type_of(a_timetable_day), "not the timetables' type"
        found[divmod(at, 4)] = text.text
        route.remove(text)
    return found


def check_puzzle(level, seed, paper):
    """Returns the number of legs in the answer."""
    plain, plain_key = make(level, seed, paper)
    sheet = Sheet(plain)
    columns = answer_columns(sheet)
    known = KNOWN_COLUMNS.get((level, seed), [])
    assert columns[: len(known)] == known

    for hint in 1, 2:
        page, key = make(level, seed, paper, hint)
        assert sheet.home not in texts(groups(page, "your-route")[0]), "a giveaway"
        assert rub_out(page, plain) == {
            (column, row): word
            for column, words in enumerate(columns[:-1][:hint])
            for row, word in enumerate(words)
        }
        assert tostring(page) == tostring(plain), "the hint changes the rest of the sheet"
        assert tostring(key) == tostring(plain_key), "the hint changes the key"
    return len(columns)


if __name__ == "__main__":
    seeds = range(int(sys.argv[1]) if sys.argv[1:] else 8)
    puzzles = {*KNOWN_COLUMNS, *((level, seed) for level in LEVELS for seed in seeds)}
    lengths = {check_puzzle(*puzzle, paper) for puzzle in sorted(puzzles) for paper in PAPERS}
    assert lengths == {2, 3, 4}, "some length of answer wasn't tried"
