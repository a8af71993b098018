"""A figure's source as the random checks see it: which character is in each cell, and where a line runs."""
import re
import unicodedata

TAB_WIDTH = 8
ACCENTS, ZERO_WIDTH_SPACE = "\u0301\u0308", "\u200b"
BOX_DRAWING = "".join(each for each in map(chr, range(0x2500, 0x2580)) if "DASH" not in unicodedata.name(each))

EAST, SOUTH, WEST, NORTH = (1, 0), (0, 1), (-1, 0), (0, -1)
RISING, FALLING = [(1, -1), (-1, 1)], [(1, 1), (-1, -1)]
DIRECTIONS = [EAST, SOUTH, WEST, NORTH, *RISING, *FALLING]


def by_symbol(table):
    return {symbol: value for symbols, value in table.items() for symbol in symbols}


def named_ends(symbol):
    """Reads them from a name such as BOX DRAWINGS DOWN LIGHT AND HORIZONTAL HEAVY."""
    ends = {"UP": [NORTH], "DOWN": [SOUTH], "LEFT": [WEST], "RIGHT": [EAST],
            "VERTICAL": [NORTH, SOUTH], "HORIZONTAL": [EAST, WEST]}
    return [end for word in unicodedata.name(symbol).split() for end in ends.get(word, [])]


# Where each line runs to from the center of its cell, as a step in columns and rows.
ENDS = {symbol: named_ends(symbol) for symbol in BOX_DRAWING} | by_symbol({
    "-=": [EAST, WEST], "|": [NORTH, SOUTH], "/╱": RISING, "\\╲": FALLING, "╳": RISING + FALLING,
})


def step(cell, direction, count=1):
    return cell[0] + direction[0] * count, cell[1] + direction[1] * count


def width_of(character):
    return 2 if unicodedata.east_asian_width(character[0]) in "WF" else 1


def lay_out(line, row, column=0):
    """The visible characters of a line, each with its accents, by the cell where an editor puts it."""
    cells = {}
    for character in re.findall(f"[\t{ZERO_WIDTH_SPACE}]|.[{ACCENTS}]*", line):
        if character == "\t":
            column += TAB_WIDTH - column % TAB_WIDTH
        elif character != ZERO_WIDTH_SPACE:
            if not character.isspace():
                cells[column, row] = character
            column += width_of(character)
    return cells


def by_column(cells):
    """Repeats a wide character in its second column."""
    return {step(cell, EAST, offset): character for cell, character in cells.items()
            for offset in range(width_of(character))}


def visible_in(source):
    return {cell: symbol for row, line in enumerate(source.splitlines()) for cell, symbol in lay_out(line, row).items()}
