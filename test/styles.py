#!/usr/bin/env python3
"""Checks what $PROGRAM draws with --styles for random figures, against the same ones typed solid."""
import math
import random
import re
import unicodedata
from collections import Counter
from itertools import accumulate
from xml.etree import ElementTree

from cells import (BOX_DRAWING, EAST, ENDS, NORTH, SOUTH, WEST, by_column, named_ends, step, visible_in,
                   width_of)
from picture import (CELL_HEIGHT, CELL_WIDTH, Routes, check_runs_are_whole, layer, numbers_in, pieces_of, pixel,
                     pixels_between, read_overlay, run, steps_of)
from trials import FIGURES, GALLERY, insist

DASHED_BOX = "".join(each for each in map(chr, range(0x2500, 0x2580)) if "DASH" in unicodedata.name(each))
SOLID = {each: "─" if EAST in named_ends(each) else "│" for each in DASHED_BOX} | {".": "-", ":": "|"}
VOCABULARIES = [
    ["- ", "- - ", "- - -", " ", " ", "+", "|", ":", ">", "<", "a", "--"],
    ["- ", "- - -", " ", "  ", ":", ":", ".", "'", "v", "^", "/", "\\", "(", ")", "o", "*", "=", "_", "日", "|"],
    [":", ":", ":", " ", "  ", "   ", "+", "a", "1", "..", "....", "--", "|"],
    ["==", "=", "--", "┃", "┃", "╎", "╌", "|", "+", ".", "'", ">", "<", "^", "v", "*", "/", " ", " "],
    [*BOX_DRAWING, *DASHED_BOX * 3, *"=+>v:      " * 6],
]
CORNERS = ["/ - - - \\", "\\ - - - /", "+", "+", "+", " ", " ", "|", ":", "a", "a_", "--"]


def heavy_ends(symbol):
    """Reads them from a name such as BOX DRAWINGS DOWN LIGHT AND HORIZONTAL HEAVY."""
    if symbol not in BOX_DRAWING:
        return [EAST, WEST] if symbol == "=" else []
    ends = {"UP": [NORTH], "DOWN": [SOUTH], "LEFT": [WEST], "RIGHT": [EAST],
            "VERTICAL": [NORTH, SOUTH], "HORIZONTAL": [EAST, WEST]}
    found, is_heavy = [], False
    for part in unicodedata.name(symbol).split(" AND "):
        is_heavy = bool(re.search("HEAVY|DOUBLE", part)) or is_heavy and not re.search("LIGHT|SINGLE", part)
        found += [end for word in part.split() for end in ends.get(word, []) if is_heavy]
    return found


def lines_of(columns):
    width, height = (max((cell[axis] + 1 for cell in columns), default=0) for axis in (0, 1))
    return ["".join(columns.get((column, row), " ") for column in range(width)) for row in range(height)]


def dashed_hyphens(lines, roles):
    """Returns the cells of the dashed lines that are made of hyphens, with their gaps."""
    found = set()
    for row, line in enumerate(lines):
        for match in re.finditer(r"(?<!-)-( -)+(?!-)", line):
            ends = [((match.start() - 1, row), WEST), ((match.end(), row), EAST)]
            if len(match[0]) == 3 and all(roles.get(cell) != "arrowhead" for cell, _ in ends):
                continue
            found |= {(column, row) for column in range(*match.span())}
            found |= {gap for gap, side in ends
                      if gap not in roles and roles.get(step(gap, side), "text") not in ("text", "dot")}
    return found


def dashed_colons(columns, roles, level_dashes):
    def is_free(cell):
        return columns.get(cell) == ":" and not any(
            columns.get(step(cell, side), " ").isalnum() for side in (WEST, EAST))

    def holds(cell):
        return cell in level_dashes or roles.get(cell) in ("curve", "junction", "arrowhead") or (
            roles.get(cell, "text") != "text" and columns[cell] in "|│┃║╽╿")

    def is_clear(cell):
        return all(step(cell, EAST, count) not in columns for count in (-2, -1, 1, 2))

    found = set()
    for top in [cell for cell in columns if is_free(cell) and not is_free(step(cell, NORTH))]:
        column = [top]
        while is_free(step(column[-1], SOUTH)):
            column.append(step(column[-1], SOUTH))
        if holds(step(top, NORTH)) or holds(step(column[-1], SOUTH)) or len(column) > 1 and any(map(is_clear, column)):
            found.update(column)
    return found


def dashed_cells(visible, roles):
    """Applies README.md's rules, taking what's a corner or an arrowhead from the overlay."""
    columns = by_column(visible)
    lines = lines_of(columns)
    roles = {column: roles[cell] for cell in visible for column in by_column({cell: visible[cell]})}
    found = dashed_hyphens(lines, roles) | {cell for cell in visible if visible[cell] in DASHED_BOX}
    for row, line in enumerate(lines):
        found |= {(column, row) for match in re.finditer(r"\.{4,}", line) for column in range(*match.span())}
    return found | dashed_colons(columns, roles, found)


def typed_solid(source, dashed):
    lines = []
    for row, line in enumerate(source.splitlines()):
        columns = accumulate(map(width_of, line), initial=0)
        lines.append("".join(SOLID.get(symbol, "-") if (column, row) in dashed else symbol
                             for column, symbol in zip(columns, line)))
    return "\n".join(lines)


def check_corners(source, visible, dashed):
    """No dashed line stops one space short of a slash that it would make the corner of a drawn wall."""
    for cell, symbol in visible.items():
        for side in (WEST, EAST) if symbol in "/\\" else ():
            gap, end = step(cell, side), step(cell, side, 2)
            if end in dashed and visible.get(end) == "-" and gap not in dashed | by_column(visible).keys():
                roles = read_overlay(typed_solid(source, dashed | {gap})).roles
                wall = step(cell, SOUTH if (symbol == "/") == (side == EAST) else NORTH)
                assert roles[cell] not in ("curve", "junction") or roles.get(wall, "text") == "text", (
                    "a dashed line stops short of its corner")


def ink_of(paths):
    return Counter(each for path in paths for piece in pieces_of(path) for each in steps_of(piece.points))


def check_same_places(svg, solid):
    assert svg.attrib == solid.attrib
    for name in "shapes", "marks", "labels":
        styled, plain = ([(each.tag, each.attrib, each.text) for each in layer(whole, name)] for whole in (svg, solid))
        assert styled == plain, f"the {name} aren't those of the solid figure"
    assert ink_of(layer(svg, "strokes")) == ink_of(layer(solid, "strokes")), "a line has moved"


def length_of(path):
    total = 0
    for piece in pieces_of(path):
        start, end = piece.points[0], piece.points[-1]
        is_arc = piece.corner and all(0 in step(piece.corner, point, -1) for point in (start, end))
        total += math.dist(start, piece.corner) * math.pi / 2 if is_arc else sum(
            map(math.dist, piece.points, piece.points[1:]))
    return total


def check_paths(paths):
    for style in None, "dashed", "heavy":
        check_runs_are_whole([piece for path in paths if path.get("class") == style for piece in pieces_of(path)])
    for path in paths:
        assert path.get("stroke-width") == ("4" if path.get("class") == "heavy" else None)
        assert ("stroke-dasharray" in path.attrib) == (path.get("class") == "dashed")
        if path.get("class") == "dashed":
            dash, gap = map(float, path.get("stroke-dasharray").split())
            assert abs(length_of(path) % (dash + gap) - dash) < 0.2, "a line doesn't end with a dash"


def check_styles(paths, marks, visible, roles, dashed):
    """Each line has its style in its cell, and on to the center of a joint, but for curves and tips."""
    straight = {each: path.get("class") for path in paths for piece in pieces_of(path) if not piece.corner
                for each in steps_of(piece.points)}
    tips = {numbers_in(mark, "transform")[:2] for mark in marks if mark.tag.endswith("polygon")}
    lines = {cell: SOLID.get(visible.get(cell), "-") for cell in dashed} | {
        cell: symbol for cell, symbol in visible.items() if roles[cell] in ("stroke", "heavy") and symbol != "_"}
    for cell, symbol in lines.items():
        for end in ENDS[symbol]:
            style = "dashed" if cell in dashed else "heavy" if end in heavy_ends(symbol) else None
            target, edge = step(cell, end), pixel(cell, end)
            ends = ENDS.get(lines.get(target, visible.get(target)), [])
            is_end_to_end = step((0, 0), end, -1) in ends and (target in lines or len(ends) == 1)
            arms = [(pixel(cell), edge)] + [(edge, pixel(target))] * (not is_end_to_end)
            for arm in [arm for arm in arms if not tips.intersection(arm)]:
                assert all(straight.get(each, style) == style for each in steps_of(pixels_between(*arm))), (
                    f"{cell} isn't {style} toward {end}")


def check_tips(paths, marks):
    """A heavy line only reaches the tip of its arrow to go on past it."""
    heavy = Routes([piece for path in paths if path.get("class") == "heavy" for piece in pieces_of(path)])
    for x, y, degrees in [numbers_in(mark, "transform") for mark in marks if mark.tag.endswith("polygon")]:
        if heading := {0: EAST, 90: SOUTH, 180: WEST, -90: NORTH}.get(degrees):
            if heavy.join((x, y), step((x, y), heading, -1)):
                is_at_center = (x % CELL_WIDTH, y % CELL_HEIGHT) == pixel((0, 0))
                assert heavy.join((x, y), step((x, y), heading)) and not is_at_center, "a tip is blunt"


def check(figure):
    source = "\n".join(map("".join, figure))
    visible, roles = visible_in(source), read_overlay(source, "--styles").roles
    svg = ElementTree.fromstring(run(source, "--styles"))
    paths, marks = layer(svg, "strokes"), layer(svg, "marks")
    dashed = dashed_cells(visible, roles)
    inked = {style: Routes([piece for path in paths if path.get("class") == style for piece in pieces_of(path)])
             for style in ("dashed", "heavy")}
    assert {cell for cell in roles if roles[cell] == "dashed"} <= dashed, "the wrong lines are dashed"

    check_corners(source, visible, dashed)

    solid = typed_solid(source, dashed)
    check_same_places(svg, ElementTree.fromstring(run(solid)))
    for cell, role in read_overlay(solid).roles.items():
        style = "dashed" if cell in dashed else "heavy" if role == "stroke" and heavy_ends(visible[cell]) else None
        shown = style if style and inked[style].arms(cell) else role
        assert roles.get(cell, shown) == shown, f"the overlays don't show what was drawn at {cell}"
        assert role == "stroke" or cell not in dashed

    check_paths(paths)
    check_styles(paths, marks, visible, roles, dashed)
    check_tips(paths, marks)


def check_weights():
    """By itself, each box-drawing character is heavy in just the arms that Unicode says."""
    paths = layer(ElementTree.fromstring(run(" ".join(BOX_DRAWING), "--styles")), "strokes")
    heavy = Routes([piece for path in paths if path.get("class") == "heavy" for piece in pieces_of(path)])
    for index, symbol in enumerate(BOX_DRAWING):
        edges = {end: pixel((2 * index, 0), end) for end in (EAST, SOUTH, WEST, NORTH)}
        found = {end for end, edge in edges.items() if heavy.join(edge, step(edge, end, -1))}
        assert found == set(heavy_ends(symbol)), f"{symbol} has the wrong weight"


def noise(generator, vocabulary):
    width = generator.randint(1, 14)
    return [list("".join(generator.choices(vocabulary, k=width))) for _ in range(generator.randint(1, 9))]


def restyled_gallery(generator, _):
    """Noise seldom spells a box, so this retypes the lines in a part of a real figure."""
    def retyped(match):
        length = len(match[0])
        if match[0] in "|│":
            return generator.choice(":::╎┃|")
        return (generator.choice(["- ", " -", ".", "=", "╌", "-"]) * length)[:length]

    top, left = generator.randrange(len(GALLERY) - 8), generator.randrange(45)
    return [list(re.sub("[-─]{2,}|[|│]", retyped, line[left:left + 30])) for line in GALLERY[top:top + 9]]


check_weights()
check(["   - - -|", "      :_ - - -"])  # The line turns in the gap that it crosses.
generator = random.Random(1)
for number in range(FIGURES):
    [make] = generator.choices([noise, restyled_gallery], weights=[3, 1])
    insist(check, make(generator, VOCABULARIES[number % len(VOCABULARIES)]))
for _ in range(FIGURES // 6):
    insist(check, noise(generator, CORNERS))
