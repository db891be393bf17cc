"""Solves a sheet by moving the letter forward a day at a time, which isn't the program's way."""
from collections import namedtuple

# In the order of a column on the sheet: the ship, the day it collects, the island and the day.
Leg = namedtuple("Leg", "ship collected island dropped")


def solve(sheet, beginning=None, takes_next_ship=False):
    """Returns quickest journeys, each a list of the barrel or ship that ends each day.

    Keeping two for each place is enough to tell whether there's more than one.
    """
    journeys = [beginning or [sheet.start]]
    for day in range(len(journeys[0]), 200):
        ways = {}
        for journey in journeys:
            place = journey[-1]
            if place in sheet.stops:
                moves = [place, sheet.island(place, day)]
            else:
                ships = sheet.ships_at(place, day)
                moves = ships if ships and takes_next_ship else ships + [place]
            for move in filter(None, moves):
                ways.setdefault(move, []).append(journey + [move])
        if sheet.home in ways:
            return ways[sheet.home]
        journeys = [journey for found in ways.values() for journey in found[:2]]
    return []


def legs_of(journey):
    """A journey begins and ends in a barrel, so its changes of place collect and drop by turns."""
    changes = [day for day in range(1, len(journey)) if journey[day] != journey[day - 1]]
    collections, drops = changes[::2], changes[1::2]
    return [
        Leg(journey[collected], collected, journey[dropped], dropped)
        for collected, dropped in zip(collections, drops)
    ]
