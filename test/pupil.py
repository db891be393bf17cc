#!/usr/bin/env python3
"""Solves puzzles from their printed sheets alone, and compares the answers with their keys.

This shares no code or method with the program: it reads the SVG files with a real XML parser, and
moves the letter forward a day at a time. An argument sets how many seeds to try at each level.
"""
import itertools
import math
import re
import sys

from pages import SVG, Sheet, groups, numbers, prose, texts
from program import HARD_CASES, LEVELS, PAPERS, make
from shapes import are_apart, arrowhead, first_letter, frames, outlines
from solver import legs_of, solve

HIGHLIGHT = "#ffd93b"
POINT = 4 * 25.4 / 72
ORDINALS = "1st 2nd 3rd 4th 5th 6th 7th".split()

# Diary entries that take two lines, by level, seed and day.
LONG_ENTRIES = {
    ("hard", 1290, 11): "Thistle drops it off at Bramble Sands."
    " Just misses Kingfisher and Starling.",
    ("medium", 205, 10): "Wanderer drops it off at Heron Sands."
    " Just misses Kittiwake and Tempest.",
}

# These are the rules that solver.py plays by, so if their meaning changes, it has to change too.
RULES = [
    "1. A ship can collect the letter from a barrel only on a later day than it was dropped off,"
    " never on the same day.",
    "2. The letter may wait in a barrel while ships come and go."
    " It may stay aboard past other islands, and into the next voyage.",
    "3. Each ship calls at its islands in order and then starts again,"
    " so add its number of days to find its next visit.",
]


def check_words(sheet, page, edition):
    """Every word outside the timetables is one that any answer would have had."""
    expected = [
        "Letters by Passing Ships",
        "Name",
        f"On day 0 you drop a letter in the mail barrel at {sheet.start}."
        " Passing ships can carry it from barrel to barrel.",
        f"How soon can it get home to {sheet.home}, and which ships must carry it?",
        *texts(groups(page, "ornaments")[0]),
        *texts(groups(page, "islands")[0]),
        *texts(groups(page, "tracks")[0]),
        *RULES,
        *(word for table in groups(page, "timetable") for word in texts(table)),
        "Your route",
        "The letter gets home on day",
        *["Ship", *ORDINALS[:5], "Collects on day", "Drops it off at", "on day"],
        edition,
    ]
    assert texts(page) == expected
    assert texts(groups(page, "ornaments")[0]) in ([], ["N"])
    assert len(texts(groups(page, "islands")[0])) == 2 * len(sheet.places) + 2


def check_timetables(sheet, page, last_day, filled):
    """Each has just the voyages that it takes to reach the last day, and this many filled in."""
    for table in groups(page, "timetable"):
        ship = texts(table)[1]
        voyages = math.ceil(last_day / sheet.cycles[ship])
        assert texts(groups(table, "voyages")[0]) == ["Days for each voyage:", *ORDINALS[:voyages]]
        for row in groups(table, "stop"):
            boxes, words = frames(row), row.findall(SVG + "text")
            assert len(boxes) == 1 + voyages and len(words) == 1 + min(filled, voyages)
            for (left, top, right, bottom), word in zip(boxes, words):
                assert left < float(word.get("x")) < right and top < float(word.get("y")) < bottom

        first_days = [day for _, day in sheet.stops[ship]]
        assert first_days == sorted(set(first_days))
        assert 1 <= first_days[0] and first_days[-1] <= sheet.cycles[ship]


def check_paper(page, paper):
    width, height = PAPERS[paper]
    assert [page.get("width"), page.get("height")] == [f"{width}mm", f"{height}mm"], "wrong paper"
    assert numbers(page.get("viewBox"))[2:] == [4 * width, 4 * height], "not 4 units to the mm"


def check_all_show(page, boxes):
    """Each box is on the page, and none covers another by more than rounding to a tenth can."""
    x, y, width, height = numbers(page.get("viewBox"))
    for i, (left, top, right, bottom) in enumerate(boxes):
        assert x <= left < right <= x + width and y <= top < bottom <= y + height, "off the page"
        for other in boxes[:i]:
            across = min(right, other[2]) - max(left, other[0])
            down = min(bottom, other[3]) - max(top, other[1])
            assert min(across, down) < 0.15, "one part hides another"


def check_layout(page, boxes):
    """The chart, the timetables, the prose and these boxes all show. Returns the chart's scale."""
    [placed] = [group for group in page.findall(SVG + "g") if groups(group, "chart")]
    x, y, scale = numbers(placed.get("transform"))
    left, top, right, bottom = outlines(placed, "chart")[0]
    chart = (x + scale * left, y + scale * top, x + scale * right, y + scale * bottom)

    roles = ["question", "rules", "answer", "notes"]
    parts = [page, *(group for role in roles for group in groups(page, role))]
    lines = [first_letter(text) for part in parts for text in part.findall(SVG + "text")]
    check_all_show(page, [chart, *outlines(page, "timetable"), *lines, *boxes])
    return scale


def check_sheet(sheet, page):
    boxes = frames(groups(page, "your-route")[0])
    assert len(set(boxes)) == 4 * 5 and len({box[0] for box in boxes}) == 5, "not five columns"
    assert check_layout(page, boxes) == 1, "the wrong way isn't 15 mm on this chart"

    assert all(HIGHLIGHT not in part.attrib.values() for part in page.iter()), "a giveaway"
    assert len(groups(page, "route")[0]) == 0, "a giveaway"


def check_tracks(sheet, page):
    """The chart shows each crossing in its timetable's color, and points the way that it goes."""
    colors = {texts(bar)[0]: bar.find(SVG + "path").get("fill") for bar in groups(page, "ship")}
    assert len(set(colors.values())) == len(sheet.cycles), "two ships look alike"

    drawn = []
    for line, arrow, boat, initial in groups(page, "track"):
        start, end = sheet.ends_of(line)
        drawn.append((initial.text, start, end))
        assert line.get("stroke") == arrow.get("fill") == boat.get("fill") == colors[initial.text]

        (x1, y1), (x2, y2) = sheet.places[start], sheet.places[end]
        course = math.atan2(y2 - y1, x2 - x1)
        for marker in arrow, boat:
            heading = math.radians(numbers(marker.get("transform"))[2])
            assert math.cos(heading - course) > 0.8, "it points the wrong way"
        tip = numbers(arrow.get("transform"))[:2]
        assert math.dist(tip, sheet.places[end]) < 50, "the arrow isn't at the next island"

    listed = [
        (ship[0], stops[i - 1][0], stops[i][0])
        for ship, stops in sheet.stops.items()
        for i in range(len(stops))
    ]
    assert sorted(drawn) == sorted(listed), "the chart and the timetables disagree"


def check_arrowheads(page):
    heads = [arrowhead(arrow) for _, arrow, *_ in groups(page, "track")]
    for head, other in itertools.combinations(heads, 2):
        assert are_apart(head, other), f"two arrowheads overlap at {head[0]}"


def check_fleet(sheet, level):
    assert (len(sheet.places), len(sheet.cycles)) == (level.islands, level.ships)
    assert len(set(sheet.cycles.values())) == len(sheet.cycles), "two ships share a cycle"
    served = {island for stops in sheet.stops.values() for island, _ in stops}
    assert served == set(sheet.places), "an island has no ship"


def diary_entry(row):
    """Returns the row's day and its words, which may take several lines of 7 points or more."""
    words = row.findall(SVG + "text")
    day, *lines = words[1:] if len(words[0].text) == 1 else words  # A boat's initial comes first.
    for line in lines:
        assert float(line.get("font-size")) >= 7 * POINT, f"tiny type: {line.text}"
    return day.text, " ".join(line.text for line in lines)


def diary_line(sheet, journey, day):
    before, after = journey[day - 1], journey[day]
    if day == 0:
        return f"Posted in the barrel at {after}."
    if before in sheet.stops and after in sheet.stops:
        island = sheet.island(after, day)
        return f"Stays aboard {after} at {island}." if island else f"At sea aboard {after}."
    if after in sheet.stops:
        return f"{after} collects it from {before}."
    if after == sheet.home:
        return f"{before} brings it home to {after}!"
    others = " and ".join(ship for ship in sheet.ships_at(after, day) if ship != before)
    if before == after:
        return f"Waits in the barrel at {after}." + (others and f" Lets {others} go.")
    return f"{before} drops it off at {after}." + (others and f" Just misses {others}.")


def check_answer(sheet, key):
    """Returns the one quickest journey."""
    journeys = solve(sheet)
    assert len(journeys) == 1, f"{len(journeys)} answers"
    journey = journeys[0]
    assert all(len(slow) > len(journey) for slow in solve(sheet, takes_next_ship=True))

    legs = legs_of(journey)
    ships = ", then ".join(leg.ship for leg in legs)
    assert prose(key, "answer").startswith(
        f"The letter gets home to {sheet.home} on day {len(journey) - 1}. It goes by {ships}."
    )
    assert [diary_entry(row) for row in groups(key, "day")] == [
        (f"Day {day}", diary_line(sheet, journey, day)) for day in range(len(journey))
    ]
    check_layout(key, outlines(key, "day"))

    marked = [
        (int(text.text), texts(table)[1])
        for table in groups(key, "timetable")
        for row in groups(table, "stop")
        for box, text in zip(row, row[1:])
        if box.get("fill") == HIGHLIGHT
    ]
    handovers = [(day, leg.ship) for leg in legs for day in (leg.collected, leg.dropped)]
    assert sorted(marked) == handovers

    crossings = []
    for leg in legs:
        days = range(leg.collected, leg.dropped + 1)
        calls = list(filter(None, (sheet.island(leg.ship, day) for day in days)))
        crossings += zip(calls, calls[1:])
    assert {sheet.ends_of(path) for path in groups(key, "route")[0]} == set(crossings)
    return journey


def check_standards(sheet, journey, level):
    """The answer is of the kind that README.md and NOTES.md promise."""
    legs = legs_of(journey)
    assert len(legs) in level.carriers and legs[-1].dropped <= level.last_day
    assert len({leg.ship for leg in legs}) == len(legs), "a ship is used twice"
    assert any(leg.collected > sheet.cycles[leg.ship] for leg in legs), "no later voyage"
    if level != LEVELS["easy"]:
        callers = [sheet.ships_at(leg.island, leg.dropped) for leg in legs[:-1]]
        assert any(len(ships) > 1 for ships in callers), "no near miss"


def check_notes(sheet, key, journey):
    notes = prose(key, "notes")
    ship, boarded, barrel, _ = legs_of(journey)[0]
    if f"Go the wrong way. {ship} takes the letter to {barrel}," in notes:
        assert sheet.is_visibly_farther(barrel, sheet.start)
        assert sheet.is_visibly_farther(sheet.next_island(ship, boarded), sheet.start)
    else:
        assert "Let the first ship leave." in notes and f"{ship} calls on day {boarded}." in notes
        assert any(sheet.ships_at(sheet.start, day) for day in range(1, boarded))

    decoy, day, ending = re.search(r"(\w+) sets off toward home on day (\d+), (.*)", notes).groups()
    assert sheet.island(decoy, int(day)) == sheet.start
    assert decoy != ship and int(day) <= boarded + 2, "the tempting ship leaves too late"
    assert sheet.is_visibly_farther(sheet.start, sheet.next_island(decoy, int(day)))
    arrival = len(solve(sheet, beginning=[sheet.start] * int(day) + [decoy])[0]) - 1
    assert arrival > len(journey) - 1
    if late := re.search(r"still isn't there on day (\d+)", ending):
        assert arrival > int(late[1])
    else:
        assert f"gets there on day {arrival} at the earliest" in ending


def check_puzzle(name, seed, paper):
    """Returns the puzzle, and the words on its pages."""
    level = LEVELS[name]
    page, key = make(name, seed, paper)
    sheet = Sheet(page)
    check_paper(page, paper)
    check_paper(key, paper)
    check_words(sheet, page, f"Puzzle {seed}, {name}")
    check_timetables(sheet, page, level.last_day, level.filled)
    check_timetables(sheet, key, level.last_day, math.inf)
    check_sheet(sheet, page)
    check_tracks(sheet, page)
    check_tracks(sheet, key)
    check_arrowheads(page)
    check_arrowheads(key)
    check_fleet(sheet, level)
    assert vars(Sheet(key)) == vars(sheet), "the key is for another puzzle"
    journey = check_answer(sheet, key)
    check_standards(sheet, journey, level)
    check_notes(sheet, key, journey)
    return vars(sheet), texts(page), texts(key)


def check_long_entries(paper):
    for (name, seed, day), words in LONG_ENTRIES.items():
        _, key = make(name, seed, paper)
        assert diary_entry(groups(key, "day")[day]) == (f"Day {day}", words)


if __name__ == "__main__":
    seeds = range(int(sys.argv[1]) if sys.argv[1:] else 25)
    for name, seed in HARD_CASES + [(name, seed) for name in LEVELS for seed in seeds]:
        on_a4, on_letter = (check_puzzle(name, seed, paper) for paper in PAPERS)
        assert on_a4 == on_letter, "the paper changes the puzzle or its words"
    for paper in PAPERS:
        check_long_entries(paper)
