# Reviews

## 2027-01-07, at 6d9f39a

### What I tried
- About a hundred hand-typed figures, with and without `--styles`: flowcharts, sequence and packet diagrams, tables, trees, class boxes and code in labels. I looked at most of them through librsvg, and at none in a browser.
- `--beside` on odd names, links, a pipe, folders, a file cut short, a limit on file size, closed and full output streams, and six runs at once. I didn't try a kill during a save, or an unwritable folder.
- 30,000 random figures with odd Unicode, through `--beside` alone, with `--styles`, and with `--overlay` too. None failed, and the samples that I checked were well formed and the same as a single run's.
- test/rules.py and test/styles.py with `FIGURES=12000`. Both passed.
- 8,000 repeating patterns, to look for slow ones, and five figures of a million characters. Those five kept to the README's time and memory.

### Bugs

**1. A label's punctuation becomes a wall if there's a `+` above and below it.** A packet diagram has a `+` in every other column, so this is easy to meet:

    +-+-+-+-+-+-+-+-+        +-+-+-+-+-+-+-+-+
    |  Data ...     |        |  Src, Dst     |
    +-+-+-+-+-+-+-+-+        +-+-+-+-+-+-+-+-+

Each should be one field with its whole label. With no options and the exit code 0, the first becomes three shaded fields that say `Data`, `.` and nothing. The second becomes two, `Src` and `Dst`, and loses its comma. So the picture shows a packet that's laid out differently from the one that was typed.

The same happens in a flowchart's box that has a line in and a line out:

       |            |              |
    +--+--+     +---+---+     +----+----+
    | C++ |     | x * y |     | yes, no |
    +--+--+     +---+---+     +----+----+
       |            |              |

Each should be one box with its label. Instead, the line runs right through all three. The first plus of `C++` becomes a tick on it, the `*` becomes a dot, and the comma is gone.

README.md says that punctuation stays text where it's part of writing, and names `C++`. Its limits don't list this, and its way round, a space on that side, would take a blank row in the field. NOTES.md does say that a label's punctuation is drawn if it "touches a line, and could be either drawing or text". But no line points at the periods of `Data ...`, and the owner has called the same harm a fault when a slash did it, in `| GET / |`.

### For the owner to decide
The README or the notes name each of these gaps, except the last. I saw them all.

- **Two figures can share a picture, with no warning.** `--beside step.1 step.2` prints `step.svg` twice, keeps only the second picture and exits with 0. If `a.txt` fails and `a.art` doesn't, the older picture of `a.txt` is replaced, against the words of rule 12. This is the open question in NOTES.md. I'd refuse such a pair.
- **An older picture that's a link can cost another file.** If `k.svg` is a link to `other.txt`, then `--beside k.txt` replaces `other.txt` with SVG and exits with 0. Only the figures that are named in that run are protected.
- **Some labels are misread more widely than the limits suggest.** The `V` of `| 5 V |` becomes an arrowhead under a border's `+`, so the unit is lost. Two rows that begin with `//` each have a slash drawn. The bar of `| a | wc |` is a wall.
- **A long row of `- - >- - >- - >` is slow with `--styles`.** 8,000 characters took 7 seconds, and 32,000 took 135. A hundred rows of 120 took 0.3, so I doubt that a real figure is affected.
- **`cat fig | strokes -o fig` replaces the figure,** and exits with 0, though rule 7 says never. The program can't see where a pipe's text came from. `strokes -o fig < fig` is refused.

## 2027-01-07, at 56d2ce2

The code is the same as at the review above, so I didn't repeat its findings.

### What I tried
- 388,000 different words with punctuation in them, from Python's library and from C headers. Each stood alone, with no line near it. I left out those with a bar, a long arrow or a run of three, which are meant to be drawn. About 110 had a part drawn, and they led to the first two bugs.
- About 200 small hand-typed figures: git graphs, folder listings, circuits, timing diagrams, plots, expression trees, UML arrows, merges, cylinders and dashed sequence diagrams. I looked at them through librsvg, and at none in a browser.
- The columns of 37 samples of other scripts, spaces and emoji, against the C library's widths. They differ only for emoji made of several characters, and for `☰`.
- 40 runs of `-o` and `--beside`, each sent SIGINT, SIGTERM or SIGKILL around the save of a 44 MB picture. The picture was always the older one or the whole new one. A stopped save may leave a temporary file, and none was left after the next save.
- Names of 255 bytes, `link/../a.txt`, older pictures with other modes or a hard link, a byte order mark, and the program piped into itself. All were right. I didn't try an unwritable folder.

### Bugs
Each exits with 0 and gives no warning.

**1. A folder's name that ends in `__/` loses its end to the drawing.** With no options:

    app/                    +--------------+
    ├── __pycache__/        | __pycache__/ |
    ├── __tests__/          +--------------+
    └── __init__.py

Each name should be written whole, as `__init__.py` is. README.md says that characters stay text where they're part of writing. NOTES.md makes an exception for two underscores that end at a part of the drawing, but there's no drawing here for them to end at. `__tests__/` is misread even when it's all of the input.

The listing says `__pycache` and `__tests`, and one zigzag line runs from the end of the first name to the end of the second. The box says `__pycache`, and a diagonal wall cuts it into two shaded shapes, which is the harm of `| GET / |`. `__eq__/__ne__` is cut too. Such names are common in Python and JavaScript projects, and the README's way round, a space, would misspell them.

**2. A comparison or a pattern becomes a line or an arrow, though no line touches it.** With no options, alone in a box:

| The label | The picture |
|-|-|
| `rc==-1` | `rc`, a plain line, and `1` |
| `x<=-1` | `x`, an arrow that points at it, and `1` |
| `logs-*-*` | `logs`, and a line with two dots |
| `arm-*-linux` | `arm` and `linux`, joined by a line with a dot |

Each should be written whole, as `rc!=-1`, `x>=-1`, `x<-1` and `logs-*` are. They're part of writing, none has a run of three of one character, and the README's limits don't list them. The first two are the worst, since a flowchart's test loses both its operator and its minus sign. Spaces mend those two, but would change what a pattern means.

**3. The overlays call a stroke heavy where the picture has no heavy stroke.** With `--styles`:

      =
     / \
    a   b

`--explain` marks the `=` with `h`, and `--overlay` calls it heavy. But the picture's only stroke is the plain `M10,40 L25,10 L40,40`. By rule 6 they should agree, and README.md says that `=` is twice as thick wherever it's a stroke.

### For the owner to decide
The README or the notes allow each of these. I saw them all.

- **An expression tree loses its operators.** With `-`, `=` or `/` at the top of the tree in bug 3, the SVG is the same byte for byte: a bare peak over `a` and `b`. A `+` gives a slightly rounded peak, even as `(+)`, and a `*` gives a dot. The notes say that punctuation which touches a line is drawn, but here nothing shows which character it was. I'd add it to the README's limits, at least.
- **An adder looks like a subtractor.** In `--->(+)--->` with an arrow coming up from below, the `+` becomes a level tick at the arrow's tip, so it reads as `(-)`.
- **More slashes cut their boxes than the README's limits say.** They give only a slash that's alone in its box, or lined up with another. But `| Path: / |`, `| / (root) |`, `| mount = / |` and `| GET / -> home |` each get a diagonal wall. That follows the rule for slashes as you wrote it.
- **A sequence diagram gets a shaded patch** where two messages both cross the same two lifelines, since no arrowhead is on that patch's outline. It looks like a box that was never typed.
- **A box of three rows loses a whole wall** if an arrowhead takes the place of its `|`, as in `---->  c   |`. The notes say only that it's left open. With `.` and `'` for corners, those two are written as text as well.
- **`strokes fig >> fig` adds the SVG to the figure,** and exits with 0. With `-o /dev/stdout` as well, it's refused. Only `-o` and `--beside` are checked against rule 7.
