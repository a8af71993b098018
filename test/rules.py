#!/usr/bin/env python3
"""Checks the rules in NOTES.md on the SVG that $PROGRAM writes for random figures.

This takes from the output which characters were drawn. It checks that the picture is true to them, and,
with its own model of the rules for labels, that none of them should have stayed text.
"""
import math
import random
import re
import unicodedata
from collections import Counter, defaultdict
from xml.etree import ElementTree

from cells import (ACCENTS, BOX_DRAWING, DIRECTIONS, EAST, ENDS, NORTH, SOUTH, WEST, ZERO_WIDTH_SPACE,
                   by_column, by_symbol, step, visible_in)
from picture import (CELL_HEIGHT, CELL_WIDTH, Routes, characters_of, check_runs_are_whole, layer, numbers_in,
                     pieces_of, pixel, pixels_between, read_overlay, run, steps_of)
from trials import FIGURES, GALLERY, insist

ALPHABETS = [
    "---|||++  ",
    "---|||..''+   ",
    "---||..''(())     ",
    "//\\\\__||--   ",
    "----|||<>^v+*o  ",
    "abvoé----+|. ",
    "──││┌┐└┘├┼╭╯►▼-|+a  ",
    "--||/\\_=+.,'`<>^vV*o()a1&\"    ",
    "///\\\\\\+*o.'-|<>^v      ",
    "━═┃║┤┬┴╮╰╔╝╱╲╳◄▲/\\_*     ",
    "-------ae日本한ßЖ٣7😀、 \t" + ACCENTS,
    "---|||++/\\>vo.日Ａ😀e  \t\u00a0\u3000" + ACCENTS + ZERO_WIDTH_SPACE,
    BOX_DRAWING + "-|+/_>a     " * 10,
    "//\\aaa1||---+.o(│       ",
    "-----<<>>aaa1ov||/\\ ",
]
BORDERS = [["+-"], ["--", "-", "+"], ["-+-", "=", "_", "|", "/", "\\", " "], [" "]]
LABEL_PARTS = ["a", "a", "1", " ", " ", " ", "|", *".,'`+*ov", "_", "a__", "__a", "/", "/", "\\", "-*", "-*-", "-", "="]

FRONTS = by_symbol({">►": EAST, "<◄": WEST, "^▲": NORTH, "vV▼": SOUTH})
OPENINGS = by_symbol({".,": SOUTH, "'`": NORTH})

STRAIGHTS = "─━═╼╾│┃║╽╿"
PIECES = "".join(each for each in BOX_DRAWING if each not in STRAIGHTS)

# The characters that the overlay may show in each role but text.
ROLE_SYMBOLS = {
    "stroke": "-=|/╱\\╲_" + STRAIGHTS,
    "junction": "+.,'`/\\" + PIECES + "".join(FRONTS),
    "curve": "+.,'`/\\()" + "".join(each for each in PIECES if len(ENDS[each]) <= 2) + "".join(FRONTS),
    "arrowhead": "".join(FRONTS),
    "dot": "*o",
}


def check_curves_leave_nothing_hanging(pieces):
    """Nothing else touches the part of a corner that a curve cuts off."""
    visits = Counter(point for piece in pieces for point in piece.route)
    for corner, _, route in pieces:
        if corner:
            assert all(visits[point] == 1 for point in route[1:-1]), f"{corner} is cut too far"


def inked_cells(pieces, drawn):
    """The cells that ink passes inside, or for an underscore, along its floor."""
    found = set()
    for piece in pieces:
        for x, y in piece.points:
            cell = (int(x // CELL_WIDTH), math.ceil(y / CELL_HEIGHT) - 1)
            if x % CELL_WIDTH and (y % CELL_HEIGHT == 0) == (drawn.get(cell) == "_"):
                found.add(cell)
    return found


def meetings(drawn, roles, routes):
    """Yields, for each two characters that meet in the source, the points of the way between them."""
    def ends(cell):
        is_box_corner = drawn.get(cell) in tuple("/\\╱╲") and roles[cell] != "stroke"
        return [] if is_box_corner else ENDS.get(drawn.get(cell), [])

    for cell, symbol in drawn.items():
        if symbol == "_":
            yield pixel(cell, (-1, 1)), pixel(cell, (1, 1))
        for side in EAST, SOUTH:
            if symbol in "+*o" and drawn.get(step(cell, side)) in ("+", "*", "o"):
                yield pixel(cell), pixel(step(cell, side))

        for end in ends(cell):
            dx, dy = end
            floor = cell[1] + min(dy, 0)
            sides = (0, dx) if symbol == "╳" else (-1, 0, 1)  # A cross has an end on each side.
            for underscore in [(cell[0] + side, floor) for side in sides if dy]:
                if drawn.get(underscore) == "_":
                    yield pixel(cell), pixel(cell, end), pixel(underscore, SOUTH)

            is_apex = False
            for side, mirrored in ((dx, 0), (-dx, dy)), ((0, dy), (dx, -dy)):
                other = step(cell, side)
                if dx and dy and mirrored in ends(other) and "╳" not in (symbol, drawn[other]):
                    is_apex = True
                    yield pixel(cell), pixel(cell, end), pixel(other)

            # NOTES.md gives the two cases in which a diagonal doesn't meet what it points at.
            target = step(cell, end)
            if drawn.get(target, "_") == "_":
                continue
            front = FRONTS.get(drawn[target], (0, 0))
            is_beside_tip = dx and dy and dot_product(end, front) < 0 and end not in routes.arms(target)
            if ends(target) == ends(cell) or not (is_apex or is_beside_tip):
                yield pixel(cell), pixel(target)


def check_blank(cell, drawn, routes):
    """All that crosses a blank cell is the curve from a period or an apostrophe to its wall."""
    arms, allowed = routes.arms(cell), set()
    for side in arms & {WEST, EAST}:
        opening = OPENINGS.get(drawn.get(step(cell, side)))
        if opening and step(cell, opening) in drawn:
            allowed |= {side, opening}
    assert allowed and arms == allowed, f"the gap at {cell} is bridged"


def check_strokes(pieces, drawn, written, roles, routes):
    check_runs_are_whole(pieces)
    check_curves_leave_nothing_hanging(pieces)
    inked = inked_cells(pieces, drawn)
    assert inked >= drawn.keys(), f"{drawn.keys() - inked} is neither text nor drawn"
    assert not inked & written.keys(), "a stroke runs through text"
    for cell in inked - drawn.keys():
        check_blank(cell, drawn, routes)
    for points in meetings(drawn, roles, routes):
        assert routes.join(*points), f"there's a break along {points}"


def dot_product(first, second):
    return first[0] * second[0] + first[1] * second[1]


def is_turn(arms):
    return len(arms) == 2 and step(*arms) != (0, 0)


def check_arrowhead(polygon, cell, front, routes):
    x, y, degrees = numbers_in(polygon, "transform")
    [heading] = [(dx, dy) for dx, dy in DIRECTIONS
                 if round(math.degrees(math.atan2(dy * CELL_HEIGHT, dx * CELL_WIDTH))) == degrees]
    assert dot_product(heading, front) > 0, f"{cell} points the wrong way"

    arms = routes.arms(cell)
    shafts = [arm for arm in arms if dot_product(arm, front) < 0]
    assert shafts, f"{cell} has no shaft"
    follows_shaft = len(shafts) == 1 and front not in arms
    assert heading == (step((0, 0), shafts[0], -1) if follows_shaft else front), f"{cell} is askew"

    tips = [pixel(cell), pixel(cell, heading)]
    if routes.join(pixel(cell), pixel(step(cell, heading))):
        tips.append(pixel(step(cell, heading)))
    assert (x, y) in tips, f"the tip of {cell} is adrift"


def check_marks(marks, drawn, roles, routes):
    """Each arrowhead, dot and tick in the picture has its own character, in reading order."""
    def marks_of(name):
        return [mark for mark in marks if mark.tag.endswith("}" + name)]

    def cells_of(role):
        return [cell for cell in drawn if roles[cell] == role]

    polygons, circles, lines = map(marks_of, ["polygon", "circle", "line"])
    assert len(marks) == len(polygons + circles + lines)
    for polygon, cell in zip(polygons, cells_of("arrowhead"), strict=True):
        check_arrowhead(polygon, cell, FRONTS[drawn[cell]], routes)

    for circle, cell in zip(circles, cells_of("dot"), strict=True):
        assert numbers_in(circle, "cx", "cy") == pixel(cell) and int(circle.get("r")) > 0
        assert (circle.get("class") == "hollow") == (drawn[cell] == "o")

    # Without its tick, a plus where nothing turns or branches couldn't be seen.
    ticked = [cell for cell in cells_of("junction") if drawn[cell] == "+" and len(routes.arms(cell)) < 3]
    for line, cell in zip(lines, ticked, strict=True):
        x1, y1, x2, y2 = numbers_in(line, "x1", "y1", "x2", "y2")
        assert step((x1, y1), (x2, y2)) == step(pixel(cell), pixel(cell))
        assert all(dx * (y2 - y1) != dy * (x2 - x1) for dx, dy in routes.arms(cell)), "a tick is hidden"


def check_roles(pieces, drawn, roles, routes):
    """What the overlay calls a curve is rounded in the picture, and nothing else is."""
    corners = {piece.corner for piece in pieces}
    for cell, symbol in drawn.items():
        role, arms = roles[cell], routes.arms(cell)
        assert symbol in ROLE_SYMBOLS[role], f"{cell} can't be a {role}"
        if role == "curve" and not is_turn(arms):
            # It's part of a wide curve, which turns in a blank cell.
            beside = [step(cell, side) for side in (WEST, EAST)]
            assert symbol in "()" or symbol in ".,'`" and any(
                other not in drawn and routes.arms(other) for other in beside), f"{cell} is no curve"
        else:
            assert (pixel(cell) in corners) == (role == "curve"), f"{cell} isn't drawn as a {role}"
        assert not (role == "junction" and is_turn(arms)), f"{cell} only turns"


def check_overlay(overlay, svg, written):
    for name in "shapes", "strokes", "marks":
        below, plain = ([(each.tag, each.attrib) for each in layer(whole, name)] for whole in (overlay.svg, svg))
        assert below == plain, "the overlay lies over another picture"
    assert {cell for cell, role in overlay.roles.items() if role == "text"} == written.keys()


def check_hyphens(visible, written):
    columns = by_column(visible)
    for cell, symbol in visible.items():
        if symbol == "-" and all(columns.get(step(cell, side), " ")[0].isalnum() for side in (WEST, EAST)):
            assert cell in written, "a hyphen in a word was drawn"


def check_arrows_in_words(visible, written):
    columns, letters = by_column(visible), by_column(written)
    for cell, symbol in visible.items():
        arrow = [cell, step(cell, EAST)]
        if symbol + columns.get(arrow[1], " ") in ("->", "<-") and all(
                letters.get(step(cell, EAST, count), " ")[0].isalnum() for count in (-1, 2)):
            assert written.keys() >= set(arrow), "an arrow in a word was drawn"


def is_diagonal(cell, drawn, roles):
    return drawn.get(cell) == "╳" or (drawn.get(cell) in tuple("/\\╱╲") and roles[cell] == "stroke")


def meets_diagonal(cell, direction, drawn, roles):
    other = step(cell, direction)
    if not is_diagonal(other, drawn, roles):
        return False
    if 0 in direction:
        return ENDS[drawn[other]] != ENDS[drawn[cell]]
    return direction in ENDS[drawn[cell]] + ENDS[drawn[other]]


def check_label_slashes(visible, drawn, roles, routes):
    """A slash between a word and a wall is only drawn to another diagonal, or between two corners."""
    columns = by_column(visible)

    def is_in_label(cell, side):
        beyond = [step(cell, side, -count) for count in range(1, max(columns)[0] + 1)]
        wall = next((visible[each] for each in beyond if each in visible), " ")
        return (step(cell, side) not in columns and columns.get(step(cell, side, 2), " ")[0].isalnum()
                and (wall in tuple("|+()") or unicodedata.name(wall[-1]).startswith("BOX DRAWINGS")))

    for cell, symbol in drawn.items():
        if symbol in "/\\" and (is_in_label(cell, WEST) or is_in_label(cell, EAST)):
            ends = ENDS[symbol] if roles[cell] == "stroke" else routes.arms(cell)
            is_side = sum(roles.get(step(cell, end)) in ("junction", "curve", "dot") for end in ends) >= 2
            assert is_side or any(meets_diagonal(cell, each, drawn, roles) for each in DIRECTIONS), (
                "a label's slash was drawn")


def matches(pattern, visible):
    """Yields the cells of each match in a row. The pattern sees every letter and digit as an a."""
    columns = by_column(visible)
    for row in {row for _, row in columns}:
        symbols = [columns.get((column, row), " ") for column in range(max(columns)[0] + 1)]
        line = "".join("a" if each[0].isalnum() else each if len(each) == 1 else "?" for each in symbols)
        for match in re.finditer(pattern, line):
            yield [(column, row) for column in range(*match.span())]


def check_names(visible, drawn, roles):
    """A name's underscores and slash are only drawn if that's a corner, or leads on out of the name."""
    names = [*matches(r"(?<=a)__?(?!_)[/\\╱╲]?", visible), *matches(r"[/\\╱╲]?(?<!_)__?(?=a)", visible)]
    named = {cell for name in names for cell in name}

    def leads_on(slash, direction):
        other = step(slash, direction)
        return other not in named and (
            drawn.get(other) == "_" and direction[1] <= 0
            or meets_diagonal(slash, direction, drawn, roles))

    for name in names:
        if any(drawn.get(cell) in tuple("_/\\") for cell in name):
            slashes = [cell for cell in name if drawn.get(cell, "_") != "_"]
            assert any(roles[slash] != "stroke" or any(leads_on(slash, each) for each in DIRECTIONS)
                       for slash in slashes), "a part of a name was drawn"


def check_patterns(visible, written, drawn, routes):
    """Stars and single hyphens that touch a written letter are only drawn if something else meets them."""
    letters = {cell for cell, symbol in by_column(written).items() if symbol[0].isalnum()}
    for pattern in matches(r"((?<!-)-)?\*(-\*)*(-(?!-))?", visible):
        if len(pattern) > 1 and letters & {step(pattern[0], WEST), step(pattern[-1], EAST)}:
            met = {step(cell, arm) for cell in pattern for arm in routes.arms(cell)} & drawn.keys()
            assert met - set(pattern) or not drawn.keys() & pattern, "a pattern was drawn"


def check_label_punctuation(drawn, routes):
    """Punctuation between two level lines is only drawn if more than their pluses meet it."""
    def runs_past(cell):
        return routes.join(pixel(step(cell, WEST)), pixel(step(cell, EAST))) or all(
            drawn.get(step(cell, EAST, count)) == "_" for count in (-1, 0, 1))

    for cell, symbol in drawn.items():
        if symbol in ".,'`+*o" and runs_past(step(cell, NORTH)) and runs_past(step(cell, SOUTH)):
            pluses = {end for end in (NORTH, SOUTH) if drawn[step(cell, end)] == "+"}
            assert routes.arms(cell) - pluses, "a label's punctuation cuts its box"


def check_frame(svg, visible):
    left, top, width, height = numbers_in(svg, "viewBox")
    for cell in by_column(visible):
        (x0, y0), (x1, y1) = pixel(cell, (-1, -1)), pixel(cell, (1, 1))
        assert left <= x0 and top <= y0 and x1 <= left + width and y1 <= top + height, f"{cell} is cut off"


def count_loops(routes):
    """How many steps join two points that the steps before them had already connected."""
    groups, loops = {}, 0
    for ends in routes.steps:
        smaller, larger = sorted((groups.setdefault(point, [point]) for point in ends), key=len)
        if smaller is larger:
            loops += 1
        else:
            larger += smaller
            groups |= dict.fromkeys(smaller, larger)
    return loops


def leads_to(start, goal, steps):
    neighbors = defaultdict(list)
    for one, other in steps:
        neighbors[one].append(other)
        neighbors[other].append(one)
    reached, pending = {start}, [start]
    while pending:
        found = set(neighbors[pending.pop()]) - reached
        reached |= found
        pending += found
    return goal in reached


def check_merges(shapes, drawn, roles, routes):
    """A v between two diagonals is the point of a shaded shape, or else has a head."""
    def arm(cell, direction):
        return set(steps_of(pixels_between(pixel(cell), pixel(cell, direction))))

    outlines = [Routes(pieces_of(shape)) for shape in shapes]
    plain = routes.steps.difference(*(arm(cell, each) for cell in drawn if roles[cell] == "arrowhead"
                                      for each in DIRECTIONS))
    left, right = (-1, -1), (1, -1)
    for cell in [cell for cell, symbol in drawn.items() if FRONTS.get(symbol) == SOUTH]:
        arms = routes.arms(cell)
        if {each for each in arms if each[1] < 0} != {left, right}:
            continue
        if roles[cell] != "arrowhead":
            assert any(outline.arms(cell) == {left, right} for outline in outlines), "a merge has no head"
        elif len(arms) == 2:
            assert not leads_to(pixel(cell, left), pixel(cell, right), plain), "a shape lost its point"


def check(figure):
    source = "\n".join(map("".join, figure))
    svg = ElementTree.fromstring(run(source))
    visible, overlay = visible_in(source), read_overlay(source)
    roles = overlay.roles

    labels = [pair for text in layer(svg, "labels") for pair in characters_of(text)]
    written = dict(labels)
    assert len(written) == len(labels) and written.items() <= visible.items(), "text was changed"
    check_hyphens(visible, written)
    check_arrows_in_words(visible, written)
    assert not set(written.values()) & set(BOX_DRAWING), "a box-drawing character was written"
    check_frame(svg, visible)
    check_overlay(overlay, svg, written)
    drawn = {cell: visible[cell] for cell in visible if cell not in written}
    pieces = [piece for path in layer(svg, "strokes") for piece in pieces_of(path)]
    routes = Routes(pieces)
    check_strokes(pieces, drawn, written, roles, routes)
    check_roles(pieces, drawn, roles, routes)
    check_label_slashes(visible, drawn, roles, routes)
    check_label_punctuation(drawn, routes)
    check_names(visible, drawn, roles)
    check_patterns(visible, written, drawn, routes)
    check_marks(layer(svg, "marks"), drawn, roles, routes)
    check_merges(layer(svg, "shapes"), drawn, roles, routes)

    if "arrowhead" not in roles.values():
        assert len(layer(svg, "shapes")) == count_loops(routes), "a closed shape isn't shaded once"

    stroked = {each for piece in pieces for each in steps_of(piece.points)}
    for shape in layer(svg, "shapes"):
        assert shape.get("d").endswith("Z")
        for piece in pieces_of(shape):
            assert stroked.issuperset(steps_of(piece.points)), "a shaded shape has an open side"


def check_box_drawing():
    """By itself, each has just the arms that Unicode names."""
    svg = ElementTree.fromstring(run(" ".join(BOX_DRAWING)))
    routes = Routes([piece for path in layer(svg, "strokes") for piece in pieces_of(path)])
    wrong = [each for index, each in enumerate(BOX_DRAWING) if routes.arms((2 * index, 0)) != set(ENDS[each])]
    assert not wrong, f"{len(wrong)} aren't drawn as they look: {''.join(wrong)}"


def noise(generator, alphabet):
    width, height = generator.randint(0, 24), generator.randint(0, 9)
    return [generator.choices(alphabet, k=width) for _ in range(height)]


def damaged_gallery(generator, alphabet):
    """Noise seldom spells a circle or a diamond, so this mistypes a part of a real figure."""
    top, left = generator.randrange(len(GALLERY) - 8), generator.randrange(45)
    return [[generator.choice(alphabet) if generator.random() < 0.05 else symbol
             for symbol in line[left:left + 24]] for line in GALLERY[top:top + 9]]


def damaged_net(generator, alphabet):
    """Nor does it spell arrows that merge, so this tears holes in a net of diamonds."""
    tile, damage = ["v   ", " \\ /", "  v ", " / \\"], generator.uniform(0.02, 0.2)
    return [[generator.choice([" ", generator.choice(alphabet)]) if generator.random() < damage
             else generator.choice("vv▼+^") if symbol == "v" else symbol
             for symbol in tile[row % 4] * 6] for row in range(9)]


def labeled_boxes(generator):
    """Nor does it spell labels, so this strings their parts together, between borders or not."""
    def row(parts):
        return list("".join(generator.choices(parts, k=24))[:24])

    return [row(generator.choice(BORDERS) if generator.random() < 0.8 - 0.7 * (number % 2) else LABEL_PARTS)
            for number in range(generator.randint(1, 9))]


check_box_drawing()
check(GALLERY)  # Its line numbers have two digits, which no random figure's do.
generator = random.Random(1)
for number in range(FIGURES):
    [make] = generator.choices([noise, damaged_gallery, damaged_net], weights=[8, 2, 1])
    figure = make(generator, ALPHABETS[number % len(ALPHABETS)])
    insist(check, [row + generator.choice([[], ["\r"]]) for row in figure])  # LF or CR LF
for _ in range(FIGURES // 3):
    insist(check, labeled_boxes(generator))
