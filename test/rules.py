#!/usr/bin/env python3
"""Checks the rules in NOTES.md on the SVG that $PROGRAM writes for random figures.

This knows nothing of how characters are classified. It only compares the source with the output.
"""
import math
import os
import random
import re
import subprocess
from collections import defaultdict
from xml.etree import ElementTree

CELL_WIDTH, CELL_HEIGHT = 10, 20
FIGURES = 600
ALPHABETS = [
    "---|||++  ",
    "---|||..''+   ",
    "---||..''(())     ",
    "//\\\\__||--   ",
    "----|||<>^v+*o  ",
    "abvoé----+|. ",
    "──││┌┐└┘├┼╭╯►▼-|+a  ",
    "--||/\\_=+.,'`<>^vV*o()a1&\"    ",
]

# Where each line points, as a step in columns and rows. It points the opposite way too.
AXES = {"-": (1, 0), "=": (1, 0), "─": (1, 0), "_": (1, 0), "|": (0, 1), "│": (0, 1),
        "/": (1, -1), "\\": (1, 1)}


def run(source, *options):
    command = [os.environ["PROGRAM"], *options]
    return subprocess.run(command, input=source.encode(), capture_output=True, check=True).stdout


def layer(svg, name):
    return list(svg.find(f".//*[@class='{name}']"))


def characters_of(text):
    column, row = int(text.get("x")) // CELL_WIDTH, int(text.get("y")) // CELL_HEIGHT
    return [((column + i, row), symbol) for i, symbol in enumerate(text.text) if symbol != " "]


def pixels_between(start, end):
    dx, dy = end[0] - start[0], end[1] - start[1]
    steps = math.gcd(dx, dy)
    return [(start[0] + dx * i // steps, start[1] + dy * i // steps) for i in range(steps + 1)]


def curve_between(start, corner, end):
    def at(t):
        return tuple((1 - t) ** 2 * a + 2 * t * (1 - t) * b + t * t * c
                     for a, b, c in zip(start, corner, end))
    return [at(i / 16) for i in range(17)]


def pieces_of(path):
    """Yields (is_straight, points) for each segment and curve."""
    first = at = None
    for verb, arguments in re.findall(r"([A-Z])([^A-Z]*)", path.get("d")):
        numbers = [int(number) for number in arguments.replace(",", " ").split()]
        end = tuple(numbers[-2:]) or first
        if verb == "M":
            first = end
        elif verb == "Q":
            yield False, curve_between(at, numbers[:2], end)
        elif verb == "A":
            starts_level = ((end[0] - at[0]) * (end[1] - at[1]) > 0) == bool(numbers[4])
            corner = (end[0], at[1]) if starts_level else (at[0], end[1])
            yield False, curve_between(at, corner, end)
        elif verb == "L" or at != end:
            yield True, pixels_between(at, end)
        at = end


def steps_of(points):
    return [frozenset(pair) for pair in zip(points, points[1:])]


def check_runs_are_whole(pieces):
    """No two segments with the same slope touch or overlap."""
    seen = set()
    for is_straight, points in pieces:
        if is_straight:
            (x0, y0), (x1, y1) = sorted(points[:2])
            marked = {(point, x1 - x0, y1 - y0) for point in points}
            assert not seen & marked, f"a straight run is split at {seen & marked}"
            seen |= marked


def group_by_contact(pieces):
    """Gives two pieces the same number if exactly shared points connect them."""
    groups, owners = list(range(len(pieces))), {}
    for index, (is_straight, points) in enumerate(pieces):
        for point in points if is_straight else (points[0], points[-1]):
            old, new = groups[index], groups[owners.setdefault(point, index)]
            if old != new:
                groups = [new if group == old else group for group in groups]
    return groups


def pieces_by_cell(pieces, drawn):
    """The pieces that pass inside each cell, or for an underscore, along its floor."""
    found = defaultdict(set)
    for index, (_, points) in enumerate(pieces):
        for x, y in points:
            cell = (x // CELL_WIDTH, math.ceil(y / CELL_HEIGHT) - 1)
            if x % CELL_WIDTH and (y % CELL_HEIGHT == 0) == (drawn.get(cell) == "_"):
                found[cell].add(index)
    return found


def check_strokes(pieces, drawn):
    check_runs_are_whole(pieces)
    ink, groups = pieces_by_cell(pieces, drawn), group_by_contact(pieces)
    for cell, symbol in drawn.items():
        assert ink[cell], f"{cell} is neither text nor drawn"
        if symbol not in AXES:
            continue
        dx, dy = AXES[symbol]
        for other in (cell[0] + dx, cell[1] + dy), (cell[0] - dx, cell[1] - dy):
            target = drawn.get(other)
            runs_into_it = symbol in "-=─|│" and target not in (None, "_")
            if target == symbol or runs_into_it:
                shared = {groups[i] for i in ink[cell]} & {groups[i] for i in ink[other]}
                assert shared, f"{cell} doesn't meet {other}"
    return ink


def check_overlays(source, visible, written):
    roles = {}
    for tag in layer(ElementTree.fromstring(run(source, "--overlay")), "overlay")[:len(visible)]:
        [(cell, symbol)] = characters_of(tag.find("{*}text"))
        assert visible[cell] == symbol
        roles[cell] = tag.find("{*}title").text
    assert roles.keys() == visible.keys()
    assert {cell for cell, role in roles.items() if role == "text"} == written.keys()

    codes, lines = {}, run(source, "--explain").decode().splitlines()[:-2]
    for numbered, below in zip(lines[::2], lines[1::2]):
        row = int(numbered[0]) - 1
        assert numbered[3:] == source.split("\n")[row].rstrip()
        codes |= {(column, row): code.lower() for column, code in enumerate(below[3:]) if code != " "}
    assert codes == {cell: role[0] for cell, role in roles.items()}


def check(rows):
    source = "\n".join(rows)
    svg = ElementTree.fromstring(run(source))
    visible = {(column, row): symbol for row, line in enumerate(rows)
               for column, symbol in enumerate(line) if symbol != " "}
    labels = [pair for text in layer(svg, "labels") for pair in characters_of(text)]
    written = dict(labels)
    assert len(written) == len(labels) and written.items() <= visible.items(), "text was changed"

    for row, line in enumerate(rows):
        for hyphen in re.finditer(r"(?<=[^\W_])-(?=[^\W_])", line):
            assert (hyphen.start(), row) in written, "a hyphen in a word was drawn"

    pieces = [piece for path in layer(svg, "strokes") for piece in pieces_of(path)]
    ink = check_strokes(pieces, {cell: visible[cell] for cell in visible if cell not in written})
    assert not any(ink[cell] for cell in written), "a stroke runs through text"

    stroked = {step for _, points in pieces for step in steps_of(points)}
    for shape in layer(svg, "shapes"):
        assert shape.get("d").endswith("Z")
        for _, points in pieces_of(shape):
            assert stroked.issuperset(steps_of(points)), "a shaded shape has an open side"

    check_overlays(source, visible, written)


generator = random.Random(1)
for number in range(FIGURES):
    alphabet = ALPHABETS[number % len(ALPHABETS)]
    width, height = generator.randint(0, 24), generator.randint(0, 9)
    figure = ["".join(generator.choices(alphabet, k=width)) for _ in range(height)]
    try:
        check(figure)
    except Exception:
        print("This figure failed:", *figure, sep="\n")
        raise
