#!/usr/bin/env python3
"""Marks made-up classes from the printed sheets alone, and compares that with --mark's reports.

This shares no code or method with the program: it lists a route's collections and drops, and finds
each earliest arrival by moving the letter a day at a time. An argument sets how many seeds to try
at each level.
"""
import itertools
import os
import random
import subprocess
import sys
from collections import Counter, namedtuple
from pathlib import Path

from pages import Sheet, texts
from program import LEVELS, PAPERS, make

Leg = namedtuple("Leg", "ship first_day island last_day")
VERDICTS = ["right", "late", "unfinished", "broken"]
MAX_TYPED_DAY = 999


def earliest(sheet, place, day):
    """Returns how soon a letter that ends this day in this barrel or ship can be home."""
    places = {place}
    while sheet.home not in places:
        day += 1
        calls = [(ship, sheet.island(ship, day)) for ship in sheet.stops]
        places |= {end for call in calls if all(call) and places & set(call) for end in call}
    return day


def days(count):
    return "1 day" if count == 1 else f"{count} days"


def steps(legs):
    """Returns each collection, drop and stop aboard, with its leg and that leg's number."""
    found = []
    for number, leg in enumerate(legs, 1):
        before = found[-1][2] if found else None
        if before and (before.ship, before.last_day) == (leg.ship, leg.first_day):
            found[-1] = ("stop", number - 1, before)
        else:
            found.append(("collection", number, leg))
        found.append(("drop", number, leg))
    return found


def mark(sheet, legs):
    """Returns the verdict, and the lines that go under it."""
    barrel, dropped, lines, lost = sheet.start, 0, [], 0
    answer = possible = earliest(sheet, barrel, dropped)
    for kind, number, leg in steps(legs):
        collects = kind == "collection"
        island, day = (barrel, leg.first_day) if collects else (leg.island, leg.last_day)
        mistakes = [
            collects and barrel == sheet.home and "The letter is already home.",
            collects
            and day <= dropped
            and f"{leg.ship} can't collect it until after day {dropped}.",
            not collects
            and day <= leg.first_day
            and f"{leg.ship} can't drop it off until after day {leg.first_day}.",
            sheet.island(leg.ship, day) != island and f"{leg.ship} isn't at {island} on day {day}.",
        ]
        if any(mistakes):
            return f"broken in leg {number}", lines + [next(filter(None, mistakes))]
        if kind == "stop":
            continue
        if not collects:
            barrel, dropped = island, day
        before, possible = possible, earliest(sheet, leg.ship if collects else island, day)
        if possible > before:
            move = f"Taking {leg.ship}" if collects else f"Getting off at {island}"
            lines.append(f"{move} on day {day} loses {days(possible - before)}.")
            lost += possible - before

    if barrel != sheet.home:
        return f"unfinished at {barrel}", lines
    assert lost == dropped - answer
    return f"late by {days(lost)}" if lost else "right", lines


def invent_route(sheet, rng):
    """Returns the legs of a pupil who may dawdle, list every stop, give up, overshoot or slip."""
    care, listing = rng.choice([0, 0.7, 0.9, 1]), rng.choice([0, 0.5, 1])
    place, legs, boarded = sheet.start, [], None
    first_day = rng.choice([1, 1, 1, rng.randint(1, MAX_TYPED_DAY), MAX_TYPED_DAY - 15])
    for day in range(first_day, MAX_TYPED_DAY + 1):
        island = sheet.island(place, day) if boarded else place
        moves = [place, *filter(None, [island] if boarded else sheet.ships_at(place, day))]
        best = min(moves, key=lambda each: earliest(sheet, each, day))
        move = best if rng.random() < care else rng.choice(moves)
        if boarded and island and (move != place or rng.random() < listing):
            legs.append(Leg(place, boarded, island, day))
            boarded = day if move == place else None
        elif move != place:
            boarded = day
        place = move
        if rng.random() < (0.8 if place == sheet.home else 0.01):
            break

    if legs and rng.random() < 0.4:
        at = rng.randrange(len(legs))
        nearby = [0, legs[at - 1].last_day, legs[at].first_day, rng.randint(0, MAX_TYPED_DAY)]
        choices = {"ship": sheet.stops, "island": sheet.places}
        field = rng.choice(Leg._fields)
        legs[at] = legs[at]._replace(**{field: rng.choice(list(choices.get(field, nearby)))})
    return legs


def typed(legs, rng):
    def loosely(name):
        form = rng.choice([name, name.split()[0], name[0]])
        return rng.choice([form, form.lower(), form.upper()])

    return ", ".join(f"{loosely(s)} {first} {loosely(i)} {last}" for s, first, i, last in legs)


def check(classes, rng):
    """Each class is a sheet's page and its pupils' routes. Returns the report."""
    lines, expected, tally = [], [], Counter()
    for page, routes in classes:
        sheet, foot = Sheet(page), texts(page)[-1]
        lines.append(foot)
        expected.append(f"{foot}: home on day {earliest(sheet, sheet.start, 0)}.")
        for number, legs in enumerate(routes):
            verdict, notes = mark(sheet, legs)
            lines.append(f"Pupil {number}: {typed(legs, rng)}")
            expected += [f"Pupil {number}: {verdict}.", *(f"  {note}" for note in notes)]
            tally[verdict.split()[0]] += 1
    counts = ", ".join(f"{tally[verdict]} {verdict}" for verdict in VERDICTS)
    expected.append(f"{sum(tally.values())} marked: {counts}.")

    Path("class.txt").write_text("\n".join(lines))
    files = sorted(os.listdir())
    report = subprocess.check_output([os.environ["PROGRAM"], "--mark", "class.txt"], text=True)
    for got, wanted in itertools.zip_longest(report.splitlines(), expected):
        assert got == wanted, f"the report has\n{got}\nin place of\n{wanted}"
    assert sorted(os.listdir()) == files, "marking saved something"
    return report


def longest_route(sheet):
    """Returns legs that take every next ship for one stop, and keep away from home, to day 999."""
    legs, island, day = [], sheet.start, 1
    while day <= MAX_TYPED_DAY:
        for ship in sheet.ships_at(island, day)[:1]:
            later = range(day + 1, MAX_TYPED_DAY + 1)
            for end in [d for d in later if sheet.island(ship, d) not in (None, sheet.home)][:1]:
                legs.append(Leg(ship, day, sheet.island(ship, end), end))
                island, day = legs[-1].island, end
        day += 1
    return legs


if __name__ == "__main__":
    rng, classes = random.Random(0), []
    for seed, level in itertools.product(range(int(sys.argv[1]) if sys.argv[1:] else 10), LEVELS):
        page, _ = make(level, seed, rng.choice(list(PAPERS)))
        sheet = Sheet(page)
        routes = [longest_route(sheet), *(invent_route(sheet, rng) for _ in range(99))]
        classes.append((page, routes))

    # The pupils have to be varied enough to bring out every kind of line.
    report = check(classes, rng)
    for words in [
        ": right.", "late by 1 day.", "unfinished at", "Taking", "Getting off", "loses 1 day.",
        "loses 1000 days.", "already home", "can't collect", "can't drop", "isn't at",
    ]:
        assert words in report, f"no pupil's report has: {words}"
    print(report.splitlines()[-1])
