#!/usr/bin/env python3
"""Prints pages from Chromium on both papers, as a teacher would.

An argument sets how many seeds to try at each level, besides the hard cases.
"""
import base64
import os
import re
import sys
from pathlib import Path

import chromium
from pupil import HARD_CASES, LEVELS, PAPERS, save


def print_to_pdf(tab, paper, **settings):
    width, height = (side / 25.4 for side in PAPERS[paper])
    reply = tab.call("Page.printToPDF", paperWidth=width, paperHeight=height, **settings)
    return base64.b64decode(reply["data"])


def check_printing(tab, paper):
    """The page takes one sheet, and isn't shrunk to fit inside the browser's usual margins."""
    usual = print_to_pdf(tab, paper)
    full_size = print_to_pdf(tab, paper, marginTop=0, marginRight=0, marginBottom=0, marginLeft=0)
    assert len(re.findall(rb"/Type /Page\b", usual)) == 1, "not one sheet"

    drawn = [re.findall(rb"\bstream\n(.*?)endstream", pdf, re.S) for pdf in (usual, full_size)]
    assert drawn[0] and drawn[0] == drawn[1], "not printed at full size"


if __name__ == "__main__":
    if not chromium.COMMAND:
        Path(os.environ["SKIP_FILE"]).write_text("it needs Chromium")
        sys.exit()

    seeds = range(int(sys.argv[1]) if sys.argv[1:] else 2)
    with chromium.new_tab() as tab:
        for level, seed in HARD_CASES + [(level, seed) for level in LEVELS for seed in seeds]:
            for paper in PAPERS:
                for name in save(level, seed, paper):
                    tab.open(name)
                    check_printing(tab, paper)
