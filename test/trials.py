"""Tries a check on a figure, and shrinks one that fails. A figure is a list of rows of characters."""
import os
from pathlib import Path

FIGURES = int(os.environ.get("FIGURES", 1300))
GALLERY = (Path(__file__).resolve().parents[1] / "examples/gallery.txt").read_text("utf-8").splitlines()


def fails(check, rows):
    try:
        check(rows)
    except Exception:
        return True
    return False


def shrunk(check, rows):
    """Blanks out each character that the failure doesn't need."""
    for row, line in enumerate(rows):
        for index in range(len(line)):
            simpler = [*rows[:row], [*rows[row][:index], " ", *rows[row][index + 1:]], *rows[row + 1:]]
            if fails(check, simpler):
                rows = simpler
    return rows


def insist(check, figure):
    if fails(check, figure):
        figure = shrunk(check, figure)
        print("This figure failed:", *(repr("".join(row)) for row in figure), sep="\n", flush=True)
        check(figure)
        raise AssertionError("it passed the second time")
