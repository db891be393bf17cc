"""Reads the words, the chart and the timetables off a saved page."""
import math
import re

SVG = "{http://www.w3.org/2000/svg}"
VISIBLE_GAP = 60 - 0.3  # 15 mm, less what rounding three places to a tenth can take off.


def groups(element, role):
    return [group for group in element.iter(SVG + "g") if group.get("class") == role]


def texts(element):
    return [text.text for text in element.iter(SVG + "text")]


def prose(page, role):
    return " ".join(texts(groups(page, role)[0]))


def numbers(text):
    return [float(number) for number in re.findall(r"-?[\d.]+", text)]


class Sheet:
    """What a pupil can read off a page's chart and timetables."""

    def __init__(self, page):
        self.places, self.cycles, self.stops, banners = {}, {}, {}, {}
        for island in groups(page, "island"):
            word, kind, *banner = texts(island)
            label = island.find(SVG + "text")
            self.places[f"{word} {kind}"] = (float(label.get("x")), float(label.get("y")) - 5)
            banners.update({text: f"{word} {kind}" for text in banner})
        self.start, self.home = banners["START"], banners["HOME"]

        for table in groups(page, "timetable"):
            _, ship, repeats = texts(groups(table, "ship")[0])
            cycle = self.cycles[ship] = int(re.fullmatch(r"repeats every (\d+) days", repeats)[1])
            self.stops[ship] = []
            for island, *days in map(texts, groups(table, "stop")):
                assert days == [str(int(days[0]) + i * cycle) for i in range(len(days))]
                self.stops[ship].append((island, int(days[0])))

    def island(self, ship, day):
        for island, first in self.stops[ship]:
            if day >= first and (day - first) % self.cycles[ship] == 0:
                return island

    def ships_at(self, island, day):
        return [ship for ship in self.stops if self.island(ship, day) == island]

    def from_home(self, island):
        return math.dist(self.places[island], self.places[self.home])

    def next_island(self, ship, day):
        later = range(day + 1, day + self.cycles[ship] + 1)
        return next(filter(None, (self.island(ship, each) for each in later)))

    def is_visibly_farther(self, far, near):
        return self.from_home(far) >= self.from_home(near) + VISIBLE_GAP

    def ends_of(self, path):
        """Returns the islands that a drawn curve joins."""
        curve = numbers(path.get("d"))
        return tuple(
            min(self.places, key=lambda island: math.dist(self.places[island], end))
            for end in (curve[:2], curve[-2:])
        )
