"""Runs $PROGRAM for the random checks, and reads back its SVG and its overlays."""
import math
import os
import re
import subprocess
from collections import namedtuple
from xml.etree import ElementTree

from cells import ACCENTS, DIRECTIONS, by_column, lay_out, visible_in

CELL_WIDTH, CELL_HEIGHT = 10, 20
CODES = {"text": "t", "stroke": "S", "junction": "J", "curve": "C", "arrowhead": "A", "dot": "D",
         "dashed": "d", "heavy": "h"}

# A segment or a curve. `points` follow its ink, and `route` goes by the corner that a curve rounds.
Piece = namedtuple("Piece", "corner points route")

# What --overlay writes, and the role that it gives each visible character, by cell.
Overlay = namedtuple("Overlay", "svg roles")


def run(source, *options):
    command = [os.environ["PROGRAM"], *options]
    return subprocess.run(command, input=source.encode(), capture_output=True, check=True).stdout


def layer(svg, name):
    return list(svg.find(f".//*[@class='{name}']"))


def numbers_in(mark, *attributes):
    return tuple(int(number) for name in attributes for number in re.findall(r"-?\d+", mark.get(name)))


def pixel(cell, direction=(0, 0)):
    """The center of a cell, or the point of its edge that's in this direction."""
    return ((2 * cell[0] + 1 + direction[0]) * CELL_WIDTH // 2,
            (2 * cell[1] + 1 + direction[1]) * CELL_HEIGHT // 2)


def characters_of(text):
    column, row = int(text.get("x")) // CELL_WIDTH, int(text.get("y")) // CELL_HEIGHT
    cells = lay_out(text.text, row, column)
    assert int(text.get("textLength")) == (max(by_column(cells))[0] + 1 - column) * CELL_WIDTH

    # A browser drops leading and repeated spaces, and gives an accent no room of its own.
    shifts = text.text[0] in " " + ACCENTS or "  " in text.text
    assert len(cells) == 1 or not shifts, f"{text.text!r} would leave its columns"
    return list(cells.items())


def pixels_between(start, end):
    dx, dy = end[0] - start[0], end[1] - start[1]
    steps = math.gcd(dx, dy)
    return [(start[0] + dx * i // steps, start[1] + dy * i // steps) for i in range(steps + 1)]


def segment(start, end):
    points = pixels_between(start, end)
    return Piece(None, points, points)


def curve(start, corner, end):
    def at(t):
        return tuple((1 - t) ** 2 * a + 2 * t * (1 - t) * b + t * t * c
                     for a, b, c in zip(start, corner, end))
    route = pixels_between(start, corner) + pixels_between(corner, end)[1:]
    return Piece(corner, [at(i / 16) for i in range(17)], route)


def pieces_of(path):
    first = at = None
    for verb, arguments in re.findall(r"([A-Z])([^A-Z]*)", path.get("d")):
        numbers = [int(number) for number in arguments.replace(",", " ").split()]
        end = tuple(numbers[-2:]) or first
        if verb == "M":
            first = end
        elif verb == "Q":
            yield curve(at, tuple(numbers[:2]), end)
        elif verb == "A":
            assert numbers[0] == numbers[1] == abs(end[0] - at[0]) == abs(end[1] - at[1])
            starts_level = ((end[0] - at[0]) * (end[1] - at[1]) > 0) == bool(numbers[4])
            corner = (end[0], at[1]) if starts_level else (at[0], end[1])
            yield curve(at, corner, end)
        elif verb == "L" or at != end:
            yield segment(at, end)
        at = end


def steps_of(points):
    return [frozenset(pair) for pair in zip(points, points[1:])]


class Routes:
    """Where the strokes would go if no corner were rounded."""

    def __init__(self, pieces):
        self.steps = {each for piece in pieces for each in steps_of(piece.route)}

    def join(self, *points):
        return all(self.steps.issuperset(steps_of(pixels_between(start, end)))
                   for start, end in zip(points, points[1:]) if start != end)

    def arms(self, cell):
        return {each for each in DIRECTIONS if self.join(pixel(cell), pixel(cell, each))}


def check_runs_are_whole(pieces):
    """No two segments with the same slope touch or overlap."""
    seen = set()
    for corner, points, _ in pieces:
        if corner is None:
            (x0, y0), (x1, y1) = sorted(points[:2])
            marked = {(point, x1 - x0, y1 - y0) for point in points}
            assert not seen & marked, f"a straight run is split at {seen & marked}"
            seen |= marked


def read_overlay(source, *options):
    """Also checks that --overlay and --explain show the source's own characters, in the same roles."""
    visible, roles = visible_in(source), {}
    svg = ElementTree.fromstring(run(source, "--overlay", *options))
    for tag in layer(svg, "overlay")[:len(visible)]:  # The rest are its legend.
        [(cell, symbol)] = characters_of(tag.find("{*}text"))
        assert visible[cell] == symbol
        roles[cell] = tag.find("{*}title").text
    assert list(roles) == list(visible)

    # Each line number is padded to the width of the last, and has two spaces after it.
    gutter = len(str(max((row + 1 for _, row in visible), default=0))) + 2
    shown, codes, lines = {}, {}, run(source, "--explain", *options).decode().splitlines()[:-2]
    for numbered, below in zip(lines[::2], lines[1::2]):
        row = int(numbered[:gutter]) - 1
        shown |= lay_out(numbered[gutter:], row)
        codes |= lay_out(below[gutter:], row)

    # An accent that has no letter is shown on a space.
    assert shown == {cell: " " * (symbol[0] in ACCENTS) + symbol for cell, symbol in visible.items()}
    assert codes == {column: CODES[role] for cell, role in roles.items()
                     for column in by_column({cell: visible[cell]})}
    return Overlay(svg, roles)
