#!/usr/bin/env python3
"""Prints pages from Chromium on both papers, as a teacher would, and measures every word.

An argument sets how many seeds to try at each level, besides the hard cases.
"""
import base64
import math
import os
import re
import sys
from pathlib import Path

import chromium
from program import HARD_CASES, LEVELS, PAPERS, save

MEASURE_WORDS = Path(__file__).with_name("words.js").read_text()
EDGE = 6  # In millimetres, like every box here.

# These are also printed with --hint 2. The easy one's hint has the longest island's name.
HINTED = [("medium", 599), ("hard", 77), ("easy", 338)]


def print_to_pdf(tab, paper, **settings):
    width, height = (side / 25.4 for side in PAPERS[paper])
    reply = tab.call("Page.printToPDF", paperWidth=width, paperHeight=height, **settings)
    return base64.b64decode(reply["data"])


def check_printing(tab, paper):
    """The page takes one sheet, and isn't shrunk to fit inside the browser's usual margins."""
    usual = print_to_pdf(tab, paper)
    full_size = print_to_pdf(tab, paper, marginTop=0, marginRight=0, marginBottom=0, marginLeft=0)
    assert len(re.findall(rb"/Type /Page\b", usual)) == 1, "not one sheet"

    drawn = [re.findall(rb"\bstream\n(.*?)endstream", pdf, re.S) for pdf in (usual, full_size)]
    assert drawn[0] and drawn[0] == drawn[1], "not printed at full size"

    asked_for = print_to_pdf(tab, paper, preferCSSPageSize=True)
    sheets = re.findall(rb"/MediaBox \[0 0 (\S+) (\S+)\]", asked_for)
    [size] = [[float(points) * 25.4 / 72 for points in sheet] for sheet in sheets]
    assert math.dist(size, PAPERS[paper]) < 0.5, "it asks the printer for another paper"


def overlap(box, other):
    return all(box[i] < other[i + 2] and other[i] < box[i + 2] for i in (0, 1))


def is_inside(box, frame):
    return all(frame[i] <= box[i] and box[i + 2] <= frame[i + 2] for i in (0, 1))


def check_words(paper, lines, frames):
    width, height = PAPERS[paper]
    assert lines
    for i, line in enumerate(lines):
        words, box = line["words"], line["box"]
        assert is_inside(box, [EDGE, EDGE, width - EDGE, height - EDGE]), f"at the edge: {words}"
        assert line["fits"], f"outside its own box: {words}"
        assert line["contrast"] >= 3, f"faint or hidden: {words}"
        for frame in frames:
            assert is_inside(box, frame) or not overlap(box, frame), f"across a border: {words}"
        for other in lines[:i]:
            assert not overlap(box, other["box"]), f"{words} runs into {other['words']}"

        # The smallest type elsewhere is the N of the compass, on the key's chart.
        assert line["points"] >= (7 if line["in_diary"] else 5), f"tiny type: {words}"


def check_page(tab, name, paper):
    tab.open(name)
    check_words(paper, **tab.evaluate(MEASURE_WORDS))
    check_printing(tab, paper)


if __name__ == "__main__":
    if not chromium.COMMAND:
        Path(os.environ["SKIP_FILE"]).write_text("it needs Chromium")
        sys.exit()

    seeds = range(int(sys.argv[1]) if sys.argv[1:] else 2)
    with chromium.new_tab() as tab:
        for level, seed in HARD_CASES + [(level, seed) for level in LEVELS for seed in seeds]:
            for paper in PAPERS:
                for name in save(level, seed, paper):
                    check_page(tab, name, paper)
        for level, seed in HINTED:
            for paper in PAPERS:
                sheet, _ = save(level, seed, paper, hint=2)
                check_page(tab, sheet, paper)
