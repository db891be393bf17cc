"""Finds where the parts of a page are, and whether they touch."""
import cmath
import itertools
import math

from pages import SVG, groups, numbers


def frames(element):
    """Returns the left, top, right and bottom of each rectangle that's directly in the element."""
    sides = ["x", "y", "width", "height"]
    boxes = [[float(box.get(side)) for side in sides] for box in element.findall(SVG + "rect")]
    return [(x, y, x + width, y + height) for x, y, width, height in boxes]


def outlines(page, role):
    return [frames(group)[0] for group in groups(page, role)]


def first_letter(text):
    """Returns roughly the box of a line's first letter, or its last if it's set to the right."""
    x, y, size = (float(text.get(name)) for name in ["x", "y", "font-size"])
    left = x - size / 2 if text.get("text-anchor") == "end" else x
    return (left, y - 0.75 * size, left + size / 2, y + 0.25 * size)


def arrowhead(arrow):
    """Returns the corners of the arrowhead, where they are on the chart."""
    x, y, degrees = numbers(arrow.get("transform"))
    outline = numbers(arrow.get("d"))
    turn = cmath.rect(1, math.radians(degrees))
    return [complex(x, y) + turn * complex(*corner) for corner in zip(outline[::2], outline[1::2])]


def are_apart(shape, other):
    """A straight line can be drawn between them. If any can, one is parallel to two corners."""
    directions = (a - b for a, b in itertools.permutations(shape + other, 2) if a != b)
    return any(
        max((a / along).imag for a in shape) < min((b / along).imag for b in other)
        for along in directions
    )
