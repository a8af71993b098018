# strokes

Turns a text illustration into SVG. It decides from each character's neighbors whether it's a stroke, a curve, an arrowhead or ordinary writing. Then it joins strokes into long paths, rounds corners and shades closed shapes. This is [examples/gallery.txt](examples/gallery.txt):

![Boxes, arrows, shapes and trees, drawn from text](examples/gallery.svg)

## Running it

    stet build -o tmp/strokes
    tmp/strokes examples/gallery.txt -o tmp/gallery.svg
    tmp/strokes examples/gallery.txt --overlay -o tmp/overlay.svg

It reads standard input if there's no file, and prints if there's no `-o`. `--overlay` lays the source over the picture, with each character colored by how it was read. `--explain` says the same in plain text, in place of the SVG:

    $ printf 'read-only --.\n            v\n' | tmp/strokes --explain
    1  read-only --.
       ttttttttt SSC
    2              v
                   A

    t text, S stroke, J junction, C curve, A arrowhead, D dot

It exits with 1 if the input isn't plain UTF-8 text, with 2 for a wrong command line or a file that can't be read, and with 3 if the output can't be written.

A page that includes the SVG inline can restyle its classes: `paper`, `shapes`, `strokes`, `marks`, `hollow` and `labels`.

## What's drawn

| Characters | Become |
|-|-|
| `-` `=` `_` `\|` `/` `\` | strokes |
| `+` | a junction, a slightly rounded corner, or a tick on a straight line |
| `.` `,` `'` `` ` ``, and `/` `\` at a box's corners | rounded corners |
| `(` `)` between such corners | the sides of a circle or a pill |
| `<` `>` `^` `v` `V` `◄` `►` `▲` `▼` | arrowheads, or the points of a diamond |
| `*` `o` | solid and hollow dots on a line |
| `─` `│` `┌` `┼` `╭` and the like | what they look like |

Where they're part of writing they stay text, as in `well-known`, `--verbose`, `and/or` and `C++`. If one is misread, a space on the side where it was joined usually parts it from the drawing.

## What's proved and what's tested

Proved, for every input:
- A hyphen between two letters or digits is classed as text, whatever else is around it. Laying the text out in columns, and telling which characters are letters, are only tested.
- The rule for which kinds of neighbors connect gives the same answer from either side, and strokes that two neighboring cells draw toward each other end at the same point.
- The rule that steers the pen never stops or turns it in the middle of a straight run.
- Only a point where exactly two strokes meet is chosen for rounding.

Only tested:
- What the finished SVG holds. test/rules.py checks, on random figures, that it's well formed, that every visible character is either drawn or written, that hyphens in words are written, that no straight run is split, that a line shares a point with what it runs into, that every shaded shape is closed, and that both overlays agree with the picture.
- That every closed shape is found, that other punctuation is told from drawing, and that `-o` never replaces the input.
- Size. There's no limit but memory. A million characters take up to about 4 seconds and 500 MB.

Indexes and arithmetic that the compiler couldn't prove safe are checked at run time.
