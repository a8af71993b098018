# Reviews

## 2027-01-07, at 6d9f39a

### What I tried
- About a hundred hand-typed figures, with and without `--styles`: flowcharts, sequence and packet diagrams, tables, trees, class boxes and code in labels. I looked at most of them through librsvg, and at none in a browser.
- `--beside` on odd names, links, a pipe, folders, a file cut short, a limit on file size, closed and full output streams, and six runs at once. I didn't try a kill during a save, or an unwritable folder.
- 30,000 random figures with odd Unicode, through `--beside` alone, with `--styles`, and with `--overlay` too. None failed, and the samples that I checked were well formed and the same as a single run's.
- test/rules.py and test/styles.py with `FIGURES=12000`. Both passed.
- 8,000 repeating patterns, to look for slow ones, and five figures of a million characters. Those five kept to the README's time and memory.

### Bugs

**1. A label's punctuation becomes a wall if there's a `+` above and below it.** A packet diagram has a `+` in every other column, so this is easy to meet:

    +-+-+-+-+-+-+-+-+        +-+-+-+-+-+-+-+-+
    |  Data ...     |        |  Src, Dst     |
    +-+-+-+-+-+-+-+-+        +-+-+-+-+-+-+-+-+

Each should be one field with its whole label. With no options and the exit code 0, the first becomes three shaded fields that say `Data`, `.` and nothing. The second becomes two, `Src` and `Dst`, and loses its comma. So the picture shows a packet that's laid out differently from the one that was typed.

The same happens in a flowchart's box that has a line in and a line out:

       |            |              |
    +--+--+     +---+---+     +----+----+
    | C++ |     | x * y |     | yes, no |
    +--+--+     +---+---+     +----+----+
       |            |              |

Each should be one box with its label. Instead, the line runs right through all three. The first plus of `C++` becomes a tick on it, the `*` becomes a dot, and the comma is gone.

README.md says that punctuation stays text where it's part of writing, and names `C++`. Its limits don't list this, and its way round, a space on that side, would take a blank row in the field. NOTES.md does say that a label's punctuation is drawn if it "touches a line, and could be either drawing or text". But no line points at the periods of `Data ...`, and the owner has called the same harm a fault when a slash did it, in `| GET / |`.

### For the owner to decide
The README or the notes name each of these gaps, except the last. I saw them all.

- **Two figures can share a picture, with no warning.** `--beside step.1 step.2` prints `step.svg` twice, keeps only the second picture and exits with 0. If `a.txt` fails and `a.art` doesn't, the older picture of `a.txt` is replaced, against the words of rule 12. This is the open question in NOTES.md. I'd refuse such a pair.
- **An older picture that's a link can cost another file.** If `k.svg` is a link to `other.txt`, then `--beside k.txt` replaces `other.txt` with SVG and exits with 0. Only the figures that are named in that run are protected.
- **Some labels are misread more widely than the limits suggest.** The `V` of `| 5 V |` becomes an arrowhead under a border's `+`, so the unit is lost. Two rows that begin with `//` each have a slash drawn. The bar of `| a | wc |` is a wall.
- **A long row of `- - >- - >- - >` is slow with `--styles`.** 8,000 characters took 7 seconds, and 32,000 took 135. A hundred rows of 120 took 0.3, so I doubt that a real figure is affected.
- **`cat fig | strokes -o fig` replaces the figure,** and exits with 0, though rule 7 says never. The program can't see where a pipe's text came from. `strokes -o fig < fig` is refused.
