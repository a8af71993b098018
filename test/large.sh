#!/bin/sh
# Runs figures of about a million characters through $PROGRAM. They take seconds, unless some part
# of the work has become quadratic.
set -eu

repeat() { yes -- "$2" | head -n "$1"; }
repeat_in_row() { repeat "$1" "$2" | tr -d '\n'; }

# Draws standard input, and checks how many shapes and strokes it has in all. A third argument is
# an option.
expect_paths() {
  timeout 120 "$PROGRAM" ${3-} -o out.svg
  count=$(awk '/^<path/ { count++ } END { print count + 0 }' out.svg)
  [ "$count" = "$2" ] || { echo "$1: expected $2 paths, but got $count"; exit 1; }
}

repeat_in_row 1000000 - | expect_paths 'a long line' 1
grep -qF 'd="M0,10 L10000000,10"' out.svg

repeat 500000 '|' | expect_paths 'a tall line' 1
repeat_in_row 1000000 '>' | expect_paths 'arrowheads with no shaft' 0

# There's a shape for each cell, and a stroke for the border and for each inner line.
repeat 1000 "$(repeat_in_row 500 +-)+" | expect_paths 'a table' $((999 * 500 + 1 + 998 + 499))

# Each merge is an arrow in the outline of the next, so none closes a shape.
{ echo '+   +'; repeat 160000 "$(printf '%s\n' ' \ /|' '  v |' '  | |' '+-+ +')"; } > chain
timeout 120 "$PROGRAM" chain -o out.svg
[ "$(grep -c '^<polygon' out.svg)" = 40000 ] || { echo 'a chain of merges lost a head'; exit 1; }

{ printf a; repeat_in_row 500000 '-*'; } | expect_paths 'a long pattern' 0
repeat 250000 'a__/' | expect_paths 'a tall listing' 0
repeat 1000 "$(repeat_in_row 500 +-)+$(printf '\n|')$(repeat_in_row 499 ' ,') |" \
  | head -n 999 | expect_paths 'a packet full of commas' $((499 + 1 + 498))

{ repeat_in_row 500000 '- '; echo '>'; } | expect_paths 'a long dashed arrow' 1 --styles
repeat 500000 ':' | expect_paths 'a tall dashed line' 1 --styles
repeat_in_row 250000 '==--' | expect_paths 'a line of many styles' 500000 --styles

# Each colon hangs from the gap that leads to the one before, so they're all lines or all text.
zigzag() { repeat 80000 "$(printf '%s\n' '       : - - -' '  - - - :')"; }
{ echo '       +'; zigzag; } > chain
timeout 120 "$PROGRAM" chain --styles -o out.svg
! grep -q '^<text' out.svg || { echo 'a chain of colons has text'; exit 1; }
zigzag | expect_paths 'a chain of colons that hangs from nothing' 80000 --styles

# Each slash is drawn only because it ends in the gap of the next row.
{ repeat 100000 '- - - /'; echo '- - - |'; } > chain
timeout 120 "$PROGRAM" chain --styles -o out.svg
! grep -q '^<text' out.svg || { echo 'a chain of slashes has text'; exit 1; }
