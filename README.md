# strokes

`strokes` turns a figure that's drawn in plain text into SVG, so that a writer can keep the text and publish a smooth picture. It decides from each character's neighbors whether that's drawing or ordinary writing. Then it joins the lines, rounds the corners and shades the closed shapes. This is [examples/gallery.txt](examples/gallery.txt):

![Boxes, arrows, shapes and trees, drawn from text](examples/gallery.svg)

To build the program and draw that figure, run these commands in the project's folder:

    stet build -o tmp/strokes
    tmp/strokes examples/gallery.txt -o tmp/gallery.svg

The main steps of the work are proved: a character is never both drawn and written, a hyphen between two letters stays text, and a straight run becomes one segment. Which other characters count as drawing, and what the finished SVG holds, are only tested. [The details](#whats-proved-and-whats-tested) are at the end.

## Using it

The program reads standard input if you name no file, and prints the SVG if there's no `-o`. It exits with 1 if the input isn't plain UTF-8 text, with 2 for a wrong command line or a file that can't be read, and with 3 if the output can't be written.

`--overlay` lays the source over the picture, with each character colored by how it was read. `--explain` says the same in plain text, in place of the SVG:

    $ printf 'read-only --.\n            v\n' | tmp/strokes --explain
    1  read-only --.
       ttttttttt SSC
    2              v
                   A

    t text, S stroke, J junction, C curve, A arrowhead, D dot

A page that includes the SVG inline can restyle its classes, which are `paper`, `shapes`, `strokes`, `marks`, `hollow`, `labels`, `dashed` and `heavy`.

### What's drawn

| Characters | Become |
|-|-|
| `-` `=` `_` `\|` `/` `\` | strokes |
| `+` | a junction, a slightly rounded corner, or a tick on a straight line |
| `.` `,` `'` `` ` ``, and `/` `\` at a box's corners | fully rounded corners |
| `(` `)` between such corners | the sides of a circle or a pill |
| `<` `>` `^` `v` `V` `◄` `►` `▲` `▼` | arrowheads, or the points of a diamond or a triangle |
| `*` `o` | solid and hollow dots on a line |
| `─` `│` `┌` `┼` `╭` and every other solid box-drawing character | what they look like |

They stay text where they're part of writing, as in `well-known`, `--verbose`, `and/or`, `C++`, `p->next`, `__pycache__/`, `logs-*-*` and `| GET / |`. If one is misread, a space on the side where it was joined usually parts it from the drawing.

### Dashed and heavy lines

`--styles` draws these, and works with all the other options. Without it, dashed lines stay text, and `=`, `═` and `━` look like `-`.

    tmp/strokes --styles examples/dashed.txt -o tmp/dashed.svg

These are [examples/dashed.txt](examples/dashed.txt) and [examples/heavy.txt](examples/heavy.txt):

![Lifelines, replies and planned boxes, drawn with dashes](examples/dashed.svg)
![A heading, a table and boxes, drawn with heavy lines](examples/heavy.svg)

A dashed line is read as if it had been typed solid, and begins and ends with a dash. Only these are dashed:
- Three or more single hyphens, one space apart, as in `- - -`. Two will do if one touches an arrowhead, as in `- ->`. Such a line crosses one space at either end to reach a line, a corner, a junction or an arrowhead, but never a label.
- Four or more periods in a row.
- A column of one or more colons, none with a letter or digit right beside it, that has a corner, junction, arrowhead, upright line or dashed line right above or below it.
- Any other such column of two or more, if one of its colons has two blank columns on each side. The margin counts as blank.
- The dashed box-drawing characters, such as `╌ ┄ ┈ ╎ ┆ ┊`.

Heavy lines are twice as thick. They're `=` wherever it's a stroke, and the solid heavy or double box-drawing lines, such as `━ ┃ ═ ║`. A line keeps its style up to the center of what it runs into, and arrowheads and dots stay solid. The overlays give these lines the roles `d dashed` and `h heavy`.

### Many figures at once

`--beside` saves each figure's picture in that figure's folder, in order, and prints each path once it's saved. It doesn't go with `-o`, `--explain` or `-`. This draws the two pictures above again:

    $ tmp/strokes --styles --beside examples/dashed.txt examples/heavy.txt
    examples/dashed.svg
    examples/heavy.svg

The picture has `.svg` in place of the figure's last extension, so `v1.2.txt` gives `v1.2.svg`, `flow` gives `flow.svg` and `.plan` gives `.plan.svg`. It replaces an older picture.

A figure that fails is named on standard error and keeps its older picture, and the rest are still done. The exit code is the first failure's. A figure fails with 2 if its picture would replace a figure of the run, so name `*.txt` and not `*`. Different figures that would share a picture, as `step.1` and `step.2` would, each fail with 2 as well.

## Limits

The text can't always settle how a character should be read.

| What happens | A way round |
|-|-|
| In a box, a slash between two spaces is drawn, unless it has a word on one side and a word or a wall on the other. So it cuts `\| / \|`, `\| Path: / \|`, `\| / (root) \|`, `\| mount = / \|` and `\| GET / -> home \|`. | Put it in quotes: `"/"`. |
| The slash of `\| GET / \|` is drawn if it runs from one border's `+` to the other's, as in a packet diagram. | Move the label by a column, or put the slash in quotes. |
| Two labels' slashes are drawn if they line up as a diagonal, as when `POST /` is above `GET /`, or two rows begin with `//`. | Indent one label, or leave a blank row between them. |
| A name's slash is drawn if it touches a line of underscores, as in a box that's drawn with them. | Draw the box with hyphens, or leave a blank row. |
| A label's bar is a wall, as in `\| a \| wc \|`. | Use `¦`. |
| Stars and single hyphens that touch a word are text, so `A-*-B` isn't a graph. | Double the hyphens: `A--*--B`. |
| An `=` that touches such a pattern is a line, so `key=*-*-gnu` is drawn. | Leave a space after the `=`. |
| A wall that's only a `+`, a `.` or the like is text between two borders' pluses, as the middle one of `+ a + b +` is. | Use `\|`. |
| Marks that are side by side and touch no word are drawn at a border's plus, as in `x ** y`. | Let them touch: `x**y`. |
| A `v` that closes a loop of plain lines is a point. | Join the diagonals at a `+`, and put the `v` below that. |
| The `V` of `V+` right under a line is an arrowhead, and so are the `v` of `v->next`, and the `V` of `5 V` under a border's `+`. | Move the label by a column, or leave a blank row above it. |
| A lone `o` beside an arrow is a dot, so `p->o` is drawn. | Use a longer name. |
| Boxes whose `+` corners touch are joined, and the strip between them is shaded. | Leave a space between them, or use rounded or box-drawing corners. |
| An expression tree loses its operators. A `-`, `=`, `/` or `+` at the top of `/ \` is only a peak, and a `*` is a dot. | Put it in quotes: `"-"`. |
| The plus of `(+)` is a level tick if an arrow points at it from below, so it looks like `(-)`. | Leave a blank row between them. |
| A sequence diagram has a shaded patch where two messages both cross the same two lifelines. | Break those lifelines for a row between the messages. |
| A box of three rows loses a whole wall if an arrowhead takes the place of its `\|`. Corners of `.` and `'` are then text. | Let the arrow end beside the wall: `-->\|`. |
| An emoji that's made of several characters, or `☰`, may take another number of columns than in your editor. | Keep it at the end of its row. |

With `--styles`, there are these too.

| What happens | A way round |
|-|-|
| Any four periods are a line, as in `Wait....` and `Preface ..... 5`. | Use three, or `…`. |
| Any single hyphens that fit the rule are a line, as in `x <- -1` and the last one of `- - - -5`. | Leave two spaces before the number. |
| `- -` and `- - >` are text. | Add a hyphen, or let one touch the arrowhead. |
| A dashed line doesn't cross a space to a dot, as in `o - - - o`, or to a `>` that touches a label, as in `- - - >B`. | Let it touch: `o- - -o`, `- - ->B`. |
| A label's lone `+`, `\|` or `>` one space from a dashed line is drawn. | Leave two spaces. |
| A label's colon is a line if it's right under or over a junction, a bar or a dashed line, as `id : int` may be in a dashed box. So are two that line up with wide spaces around one. | Let it touch its word: `id: int`. |
| A colon that touches a label is text, which opens the wall of `:cache:`. | Leave a space, or use `╎`. |
| A single colon is text between two plain borders, or beside a wide curve. So is a column of them that has a label within two columns of each. | Put a `+` at one end, or use `╎`. |
| The walls of `:....:` stick out below it, as those of `\|----\|` do. | Use `'....'` or `+....+`. |
| A line that joins the side of a dashed one may land between two dashes. | None. It still ends exactly on that line. |
| A very long row of `- - >- - >` is slow: 32,000 characters take about two minutes. | Let the arrowheads touch: `- ->`. |

And these are about files.

| What happens | A way round |
|-|-|
| `cat fig \| strokes -o fig` replaces the figure, and `strokes fig >> fig` adds the SVG to it. | Name both files: `strokes fig -o fig.svg`. |
| With `--beside`, an older picture that's a link has the file at its end replaced, unless that's a figure of the run. | Remove the link first. |
| On a disk that ignores case, only the second of `Step.1` and `step.2` fails, unless there's an older picture. The first one's picture is kept. | Rename one. |

Size is limited only by memory, and running out of it ends the whole run. A million characters take up to about 7 seconds, or 10 with `--styles`, and 550 MB, or 1 GB with `--overlay`. `--beside` holds one figure at a time, and takes about 4 seconds for 60,000 small ones.

## What's proved and what's tested

Each of these is proved of one step of the work, for every input on which the program finishes. That each step is handed the right thing, and that its answer reaches the output unchanged, is only tested.

- **Text is written once, in its place.** The picture's labels hold each character that wasn't drawn exactly once, in its row and column, and no other.
- **A character is drawing or text, and never both.** One that's drawn has a stroke in its cell, and no stroke passes through one that's text. This is about the strokes before they're rounded, and leaves out arrowheads, dots and ticks.
- **A hyphen between two letters or digits is text.** So is one between `=` and a letter or digit, and a colon right beside a letter or digit. So is a `v`, `V` or `o` that's right beside one, or is joined to one by a single `-`, `_` or `=`.
- **An unbroken straight run is one segment.** When pieces of line are joined into strokes, each is used exactly once, none is added, and no segment ends where its line goes on.
- **Lines meet what they run into.** A level or upright line is joined, center to center, to the drawn character that it points at, and a diagonal to more of itself. Underscores and a diagonal's other joins are only tested, and nothing here rules out a join that shouldn't be there.
- **Rounding doesn't pull strokes apart.** Only a point where exactly two strokes meet is rounded. A curve ends on its two lines, no further than where another stroke meets them, and at most halfway to the next curve.
- **Arrowheads and dots are what the overlay says.** A character that's read as one gets exactly one, and no other character gets any.
- **A dashed line is read as a solid one.** Its characters and gaps are swapped for solid ones, nothing else is changed, and the figure is then drawn as usual.
- **Nothing is saved without a check that it isn't the input.** With `--beside`, there are also checks that it's no other figure of the run, and no other figure's picture. Given which file each path is, the figures that are picked out as sharing a picture are exactly those that do. Telling which file a path is, and the checks' answers, are only tested.
- **With `--beside`, a failure doesn't stop the run.** There are as many tries as figures, and the exit code is 0 exactly when each saved a picture and then printed a line. Each picture is made by the same code as a single run's.
- **The code that draws uses no file.** Only `read_source`, `file_ids.existing` and `file_ids.foreseen` read or look at files, and only the library's two ways to save change any.
- **Every character that XML forbids counts as unprintable.** That a figure with one is refused is only tested.

Everything else is only tested. A program that wrote every character as text would meet the claims above, so that includes which characters are drawing, and what each is drawn as. It also includes the layout in columns, the shading, the shape of a curve, where an arrow points, finding the dashed lines, the styles, the overlays' text, which files are read and saved, and that the program finishes. Indexes and arithmetic that the compiler couldn't prove safe are checked at run time.

`stet prove` proves the claims, and `stet test --scripts` runs these tests:
- The `.tests` files in src/ have the examples of each rule, beside its module. Those of `--beside` try generated links, a disk that ignores case, and a failure of each change to the disk.
- test/rules.py checks the finished SVG and both overlays against the rules in [NOTES.md](NOTES.md), on about 1,700 random figures.
- test/styles.py checks about 1,500 more with `--styles`, against the rules above and the same figures typed solid.
- The shell scripts in test/ try real files, and figures of a million characters.

The random checks need Python 3.10, and try more figures if `FIGURES` is above 1,300. With other seeds, they can object to a label's slash between two merging `▼`s, and to a colon under a slash that's a corner only while the colon is text.
