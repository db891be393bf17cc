"""Runs the built program, and lists the papers, levels and puzzles that the scripts try."""
import math
import os
import subprocess
from collections import namedtuple
from xml.etree import ElementTree

PAPERS = {"a4": (210, 297), "letter": (215.9, 279.4)}  # In millimetres.

# The table in README.md.
Level = namedtuple("Level", "islands ships carriers last_day filled")
LEVELS = {
    "easy": Level(6, 4, [2, 3], 18, math.inf),
    "medium": Level(8, 5, [3], 24, 2),
    "hard": Level(9, 6, [4], 28, 1),
}

HARD_CASES = [
    ("medium", 599),  # These two have tracks that head for the same spot on a coast.
    ("hard", 187),
    ("hard", 1290),  # These two have diary entries that are too long for one line.
    ("medium", 205),
    ("hard", 367),  # So does this, in a diary of the most days.
    ("hard", 79),  # The longest island's name is in the prose.
]


def save(level, seed, paper, hint=None):
    """Runs the program, and returns the names of the sheet and the key. A4 is the default."""
    print(level, seed, paper, flush=True)
    options = ["--level", level, "--seed", str(seed)]
    options += [] if paper == "a4" else ["--paper", paper]
    options += ["--hint", str(hint)] if hint else []
    names = subprocess.check_output([os.environ["PROGRAM"], *options, "."], text=True).split()
    sheet = f"hint{hint}-sheet" if hint else "sheet"
    assert names == [f"{level}-{seed}-{sheet}.svg", f"{level}-{seed}-key.svg"]
    return names


def make(level, seed, paper, hint=None):
    """Returns the sheet's page and the key's."""
    return [ElementTree.parse(name).getroot() for name in save(level, seed, paper, hint)]
