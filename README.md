# strokes

Turns a text illustration into SVG. It decides from each character's neighbors whether it's a stroke, a curve, an arrowhead or ordinary writing. Then it joins strokes into long paths, rounds corners and shades closed shapes. This is [examples/gallery.txt](examples/gallery.txt):

![Boxes, arrows, shapes and trees, drawn from text](examples/gallery.svg)

## Running it

    stet build -o tmp/strokes
    tmp/strokes examples/gallery.txt -o tmp/gallery.svg
    tmp/strokes examples/gallery.txt --overlay -o tmp/overlay.svg

It reads standard input if there's no file, and prints if there's no `-o`. `--overlay` lays the source over the picture, with each character colored by how it was read. `--explain` says the same in plain text, in place of the SVG:

    $ printf 'read-only --.\n            v\n' | tmp/strokes --explain
    1  read-only --.
       ttttttttt SSC
    2              v
                   A

    t text, S stroke, J junction, C curve, A arrowhead, D dot

It exits with 1 if the input isn't plain UTF-8 text, with 2 for a wrong command line or a file that can't be read, and with 3 if the output can't be written.

A page that includes the SVG inline can restyle its classes: `paper`, `shapes`, `strokes`, `marks`, `hollow` and `labels`, and with `--styles`, `dashed` and `heavy`.

## Many figures at once

`--beside` takes one or more files, and saves each one's picture in that figure's folder:

    $ tmp/strokes --beside docs/login.txt docs/net/layers.txt
    docs/login.svg
    docs/net/layers.svg

The picture has `.svg` in place of the figure's last extension, so `v1.2.txt` gives `v1.2.svg`, `flow` gives `flow.svg` and `.plan` gives `.plan.svg`. An older picture is replaced. The figures are done in order, and each path is printed once it's saved.

A figure that fails is named on standard error and keeps its older picture, and the rest are still done. The exit code is the first failure's. A figure fails with 2 if its picture would replace a file that's named as a figure, so name `docs/*.txt` and not `docs/*`, which has the old pictures in it. Different figures that would be saved in one file, as `step.1` and `step.2` would, each fail with 2, by whatever path or link. One figure may be named twice.

`--styles` and `--overlay` apply to every figure. `-o`, `--explain` and `-` don't go with `--beside`.

## What's drawn

| Characters | Become |
|-|-|
| `-` `=` `_` `\|` `/` `\` | strokes |
| `+` | a junction, a slightly rounded corner, or a tick on a straight line |
| `.` `,` `'` `` ` ``, and `/` `\` at a box's corners | rounded corners |
| `(` `)` between such corners | the sides of a circle or a pill |
| `<` `>` `^` `v` `V` `◄` `►` `▲` `▼` | arrowheads, or the points of a diamond or a triangle |
| `*` `o` | solid and hollow dots on a line |
| `─` `│` `┌` `┼` `╭` and every other solid box-drawing character | what they look like |

Where they're part of writing they stay text, as in `well-known`, `RISC-V`, `--verbose`, `and/or`, `C++`, `p->next`, `__pycache__/`, `x<=-1`, `logs-*-*` and the label of `| GET / |`. A label's punctuation stays text between the pluses of two borders, as in a packet diagram. If one is misread, a space on the side where it was joined usually parts it from the drawing.

Two diagonals that lead into a `v` are arrows that merge, and get a head, unless they're sides of one closed shape.

## Dashed and heavy lines

`--styles` draws them, and works with all the other options. Without it, dashed lines stay text and `===` looks like `---`. These are [examples/dashed.txt](examples/dashed.txt) and [examples/heavy.txt](examples/heavy.txt):

![Lifelines, replies and planned boxes, drawn with dashes](examples/dashed.svg)
![A heading, a table and boxes, drawn with heavy lines](examples/heavy.svg)

    tmp/strokes --styles examples/dashed.txt -o tmp/dashed.svg

These are dashed, and nothing else is:
- Three or more single hyphens, one space apart: `- - -`. Two will do if one touches an arrowhead: `- ->`. At either end, such a line crosses one space to reach a line, a corner, a junction or an arrowhead, as in `+ - - - +`, but never to reach a label.
- Four or more periods in a row.
- A column of one or more colons, none with a letter or digit right beside it, that has a corner, junction, arrowhead, upright line or dashed line right above or below it.
- Any other such column of two or more, if one of its colons has two blank columns on each side. The margin is blank.
- The dashed box-drawing characters of any weight, such as `╌ ┄ ┈ ╎ ┆ ┊`.

Each is read as if it had been typed solid, gaps included. It's drawn as one stroke that begins and ends with a dash.

Heavy lines are twice as thick. They're `=` wherever it's a stroke, and the solid heavy or double box-drawing lines, such as `━ ┃ ═ ║`.

A line keeps its style up to the center of what it runs into, and arrowheads and dots stay solid. In the overlays, these strokes have the roles `d dashed` and `h heavy`. One that's drawn with none of its style, as `=` is at the top of `/ \`, is an `S stroke`.

## Limits

The text can't always settle how a character should be read.

| What happens | A way round |
|-|-|
| In a box, a slash between two spaces is drawn, unless it has a word on one side and a word or a wall on the other. So it cuts `\| / \|`, `\| Path: / \|`, `\| / (root) \|`, `\| mount = / \|` and `\| GET / -> home \|`. | Put it in quotes: `"/"`. |
| Two labels' slashes are drawn if they line up as a diagonal, as when `POST /` is above `GET /`, or two rows begin with `//`. | Indent one label, or leave a blank row between them. |
| A name's slash is drawn if it touches a line of underscores, as in a box that's drawn with them. | Draw the box with hyphens, or leave a blank row. |
| A label's bar is a wall, as in `\| a \| wc \|`. | Use `¦`. |
| Stars and single hyphens that touch a word are text, so `A-*-B` isn't a graph. | Double the hyphens: `A--*--B`. |
| An `=` that touches such a pattern is a line, so `key=*-*-gnu` is drawn. | Leave a space after the `=`. |
| A wall that's only a `+`, a `.` or the like is text between two borders' pluses, as the middle one of `+ a + b +` is. | Use `\|`. |
| Marks that are side by side and touch no word are drawn at a border's plus, as in `x ** y`. | Let them touch: `x**y`. |
| A `v` that closes a loop of plain lines is a point. | Join the diagonals at a `+`, and put the `v` below that. |
| The `V` of `V+` right under a line is an arrowhead, and so are the `v` of `v->next`, and the `V` of `5 V` under a border's `+`. | Move the label by a column, or leave a blank row above it. |
| A lone `o` beside an arrow is a dot, so `p->o` is drawn. | Use a longer name. |
| Boxes whose `+` corners touch are joined, and the strip between them is shaded. | Leave a space between them, or use rounded or box-drawing corners. |
| An expression tree loses its operators. A `-`, `=`, `/` or `+` at the top of `/ \` is only a peak, and a `*` is a dot. | Put it in quotes: `"-"`. |
| The plus of `(+)` is a level tick if an arrow points at it from below, so it looks like `(-)`. | Leave a blank row between them. |
| A sequence diagram has a shaded patch where two messages both cross the same two lifelines. | Break those lifelines for a row between the messages. |
| A box of three rows loses a whole wall if an arrowhead takes the place of its `\|`. Corners of `.` and `'` are then text. | Let the arrow end beside the wall: `-->\|`. |
| An emoji that's made of several characters, or `☰`, may take another number of columns than in your editor. | Keep it at the end of its row. |

With `--styles`, there are these too.

| What happens | A way round |
|-|-|
| Any four periods are a line, as in `Wait....` and `Preface ..... 5`. | Use three, or `…`. |
| Any single hyphens that fit the rule are a line, as in `x <- -1` and the last one of `- - - -5`. | Leave two spaces before the number. |
| `- -` and `- - >` are text. | Add a hyphen, or let one touch the arrowhead. |
| A dashed line doesn't cross a space to a dot, as in `o - - - o`, or to a `>` that touches a label, as in `- - - >B`. | Let it touch: `o- - -o`, `- - ->B`. |
| A label's lone `+`, `\|` or `>` one space from a dashed line is drawn. | Leave two spaces. |
| A label's colon is a line if it's right under or over a junction, a bar or a dashed line, as `id : int` may be in a dashed box. So are two that line up with wide spaces around one. | Let it touch its word: `id: int`. |
| A colon that touches a label is text, which opens the wall of `:cache:`. | Leave a space, or use `╎`. |
| A single colon is text between two plain borders, or beside a wide curve. So is a column of them that has a label within two columns of each. | Put a `+` at one end, or use `╎`. |
| The walls of `:....:` stick out below it, as those of `\|----\|` do. | Use `'....'` or `+....+`. |
| A line that joins the side of a dashed one may land between two dashes. | None. It still ends exactly on that line. |
| A very long row of `- - >- - >` is slow: 32,000 characters take about two minutes. | Let the arrowheads touch: `- ->`. |

And these are about files.

| What happens | A way round |
|-|-|
| `cat fig \| strokes -o fig` replaces the figure, and `strokes fig >> fig` adds the SVG to it. | Name both files: `strokes fig -o fig.svg`. |
| With `--beside`, an older picture that's a link has the file at its end replaced, unless that's a figure of the run. | Remove the link first. |
| On a disk that ignores case, only the second of `Step.1` and `step.2` fails, unless there's an older picture. The first one's picture is kept. | Rename one. |

## What's proved and what's tested

These are proved for every input on which the program finishes. Each is about one step of the work. That each step is handed the right thing, and that its answer reaches the SVG or the overlay unchanged, is only tested.

- **Text is written once, in its place.** The picture's labels hold each character that wasn't drawn exactly once, in its row and its column, and no other character. The characters that `--overlay` and `--explain` show are only tested.
- **Drawing or text, never both.** A character that's drawn has a stroke from the center of its cell or along its floor. No stroke passes through the cell of a character that's text. This is about the strokes before their corners are rounded, and leaves out arrowheads, dots and ticks.
- **A hyphen between two letters or digits is text,** whatever else is around it. So is one between `=` and a letter or digit, and a colon right beside a letter or digit. So is a `v`, `V` or `o` that's right beside one, or is joined to one by a single `-`, `_` or `=`. This holds with `--styles` too.
- **An unbroken straight run is one segment.** When short pieces of line are joined into strokes, each is used exactly once, none is added, and no segment ends where its line goes on. Cutting a stroke where its style changes is only tested.
- **A dashed line is read as a solid one.** With `--styles`, the characters and gaps of the dashed lines are swapped for solid ones, nothing else is changed, and the figure is then drawn as usual. Finding the dashed lines, choosing their solid characters and giving the strokes their looks are only tested.
- **Lines meet what they run into.** A level or upright line is joined, center to center, to the drawn character that it points at. A diagonal is joined to more of the same diagonal. Whenever two characters are joined, each draws its half, and the halves end at the same point. Underscores, the point of `/\` and a diagonal's other joins are only tested. Nothing here rules out a join that shouldn't be there.
- **Rounding doesn't pull strokes apart.** Only a point where exactly two strokes meet is rounded. A curve ends on its two lines, no further than the next point where another stroke meets them, and at most halfway to the next curve. Its shape between those ends is only tested.
- **Arrowheads and dots are what the overlay says.** A character that's read as an arrowhead or a dot gets exactly one, and no other character gets any. Where an arrow points is only tested.
- **Nothing is saved without a check that it isn't the input.** With `--beside`, there's also a check that it isn't another figure of the run. That those checks give the right answer, and that the file saved is the one you asked for, are only tested. They can't see through a pipe, so `cat fig | strokes -o fig` does replace the figure.
- **With `--beside`, figures that would share a file are refused.** Given which file each figure and each picture is, the ones that are picked out are exactly those whose picture is a different figure's too. Nothing is saved without a check that its figure isn't one of those, and a check that the file isn't another's picture from this run. Telling which file a path leads to, and that those two checks give the right answer, are only tested.
- **Only four functions read files.** `read_source` reads a figure, and `Source.is_at`, `identify` and `Figures.objection` tell which file a path leads to. None of them changes a file, and nothing else uses one but the library's two ways to save. So the code that draws can't read or write any. Which files those four are given is only tested.
- **With `--beside`, a failure doesn't stop the run.** There are as many tries as figures, and the exit code is 0 exactly when each try saved a picture and printed a line. A path is printed only after its picture is saved, and each picture is made by the same code as a single run's. Which files are read, their order, and which failure gives the code are only tested.
- **Every character that XML forbids counts as unprintable.** That a figure with one is refused is only tested.

Only tested:
- Which characters are taken for drawing, apart from the hyphens, colons and letters above, and what each is drawn as. That includes a label's slash, the arrow of `p->next`, punctuation between pluses, the underscores of a name, the stars of a pattern and the `==` of `rc==-1`. A program that wrote everything as text would meet the claims above, so this rests on the examples in src/*.tests and on the gallery.
- That without `--styles` the output is what it was before that option, apart from the labels that have been mended since. The gallery and the older tests pin it.
- Whether a `v` between two diagonals is an arrowhead or a point.
- Laying the text out in columns, and telling which characters are letters.
- That every closed shape is found, that only closed ones are shaded, and that neither `-o` nor `--beside` replaces a figure.
- That each picture of `--beside` is what its figure prints alone, and that a figure that fails keeps its older picture, whichever change to the disk fails.
- That no picture of a run replaces another. That's tried on generated lists of figures with links of every kind, and on a disk that ignores case.
- What the finished SVG holds. test/rules.py, which needs Python 3.10, checks it on about 1,700 random figures, and on more if `FIGURES` is above 1,300. Some are mistyped parts of the gallery or of a net of diamonds, some are boxes full of labels, and they have wide characters, accents, tabs and CR LF. It checks that:
  - the SVG is well formed, and every visible character is either drawn or written in its column;
  - hyphens in words are written, and so is an arrow between two written letters;
  - a slash between a word and a wall is drawn only to another diagonal, or between two corners or dots;
  - punctuation between two borders, a name's underscores and slash, and a pattern's stars are drawn only if something else meets them;
  - no straight run is split;
  - characters that meet are joined right there, diagonals and underscores included, and no curve cuts off such a point;
  - no stroke crosses a blank cell but a wide curve, and each solid box-drawing character is drawn with the arms that Unicode names;
  - each arrowhead, dot, tick and curve matches its character and its role in both overlays;
  - a `v` between two diagonals is a shaded shape's point or has a head, and has none if it only closes a loop of plain lines;
  - every shaded shape is closed, and a figure with no arrowhead has as many as its strokes enclose.
- What the SVG holds with `--styles`. test/styles.py checks on about 1,500 random figures that:
  - the dashed lines are those of the rules above, given what the overlay calls a corner or an arrowhead, and none stops short of a slash that it would make a corner;
  - the strokes, marks, shading, labels and roles are those of the same figure typed solid;
  - the overlays call a character dashed or heavy just if the picture has that style in its cell;
  - each line has its style up to the center of what it runs into, and no straight run of one style is split;
  - each dashed stroke ends with a whole dash, and no heavy one ends at its arrow's tip.
- That the program finishes, and at what size. There's no limit but memory. A million characters take up to about 7 seconds and 550 MB, or 1 GB with `--overlay`. With `--styles` it's up to about 10 seconds, since a figure is drawn again if some of what looked dashed turns out to be text. If each such finding leads to another, it's far slower: one row of `- - >- - >`, 32,000 characters long, takes about two minutes. `--beside` holds one figure at a time, and takes about 4 seconds for 60,000 small ones. Running out of memory ends the whole run.

Indexes and arithmetic that the compiler couldn't prove safe are checked at run time.
