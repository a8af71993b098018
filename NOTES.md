# Notes

## Rules that must always hold
1. Every character that I can see in my figure is in the picture, as drawing or as text, and never as both.
2. A label that these rules call text is written whole, and never cuts its box:
    - A hyphen between two letters or digits is text, and so is a colon right beside one.
    - A single hyphen between `=` and a letter or digit is text, and the rest is read as it would be without it, so `x<=-1` as `x<=1`.
    - A period, comma, apostrophe, backtick, `+`, `*` or `o` is text if nothing but pluses above or below meets it, and it lies right between two level lines that both run on past it on both sides.
    - One or two underscores that touch a letter or digit are text, and so is a slash beside them, unless it's a corner, or leads on to a diagonal or underscore outside any such name.
    - Stars that alternate with single hyphens are text, hyphens included, if either end touches a written letter or digit, and no other line or arrowhead meets them.
3. An unbroken straight run is one segment, for as long as its style lasts.
4. Strokes that meet in my figure meet at exactly the same point in the picture, and so do the two parts of a line whose style changes.
5. Only closed shapes are shaded.
6. The overlay shows what was really done with each character.
7. Whatever my labels say, the output is a well-formed SVG.
8. The output never replaces my figure's file. With `--beside`, it replaces no figure of the run, earlier or later and by whatever link, and no other figure's picture from that run.
9. With `--styles`, my lines, arrowheads, shading and labels lie where they would if I had typed every line solid. Only their look differs.
10. Each picture that `--beside` saves is exactly what a run on that figure alone prints, with the same options.
11. With `--beside`, a figure that fails leaves its older picture as it was, and doesn't stop the others.

## Other rules that a user would notice
The text:
- Tabs stop every 8 columns, a wide character takes two, and an accent with no letter under it takes one. Lines end in LF or CR LF, and any other control character is refused.
- An invisible character, such as a joiner, doesn't change the one that it follows. But a `▶` that's made an emoji is text.

Labels:
- Digits count as letters, and so do `o` and `v`. So `o-o` is text, though `o--o` is drawn. `→`, `●` and an `X` where diagonals cross are always text.
- Three or more hyphens or underscores are a line even where they touch a word. One or two hyphens that touch a word are text, unless they end at a part of the drawing, as in `+-Title` or `A-->B`.
- A `->` or `<-` with a letter or digit right on each side is read as if no line pointed at it. So it's text, as in `x<-1`, unless it's joined to one of those letters that's itself drawn, as in `o->o`.
- A single `|`, `/` or `\` that touches no other stroke is drawn only if it leads from one character to another, and isn't in a sentence.
- A `/` or `\` is text if a letter or digit is one space away on one side, and the next visible character on the other is a wall: `|`, `+`, a parenthesis or a box-drawing character, even a dashed one. That doesn't apply to a slash that meets another diagonal, or runs from one corner or dot to another. Any drawn `+` counts as a corner, and so does a diamond's point, but a label's punctuation doesn't.
- For rule 2, underscores are a level line too, and only what's drawn can meet a character. Marks that are side by side meet each other, unless they touch a word, as in `C++,`.
- A name's slash may be a `\` too. It doesn't lead on to a box's corner, or to another label's slash or underscore that would be text without it, so `__tests__/` and `fixtures/` may line up.
- A line meets a pattern's stars and hyphens through a joint too, as in `A-*-o--o`. Another pattern doesn't count, and nor do the pluses of two level lines that it lies between.
- Any other punctuation of a label that touches a line, and could be either drawing or text, is drawn.

The picture:
- A line meets the drawn character that it points at. A diagonal has two exceptions: it doesn't join an arrowhead beside its tip, unless it continues the arrow's shaft, and the point of `/\` doesn't run on into what's beyond it, unless that's more of the same diagonal. So a `+` or an `o` above `/\` isn't joined to it, and a diagonal arrow stops half a cell short of a box's corner. An underscore meets only the lines that end on its level.
- The bar of a T stays one segment, and the stem ends exactly on it.
- A corner is rounded only if it has a character of its own, so `/\` and `|_` stay sharp. So does a point where three or more strokes meet.
- A `v`, `V` or `▼` that two diagonals lead into is a point only if they're sides of one shaded shape, at its tip or in a notch, and a box around them isn't enough. Otherwise its head points down, and opens the loops that it's in, as any arrow does. A `^`, `<` or `>` between two diagonals is always a point.
- Only a dashed line's gaps are bridged, so a box with a title in its border isn't closed. All else that crosses a blank cell is a wide curve, from a `.` or a `'` to the wall that's diagonally next to it.
- A loop that has an arrow in it isn't shaded, so an arrowhead that takes the place of a wall right beside a `+` leaves its box open. Any other enclosed region is shaded, even between two plain lines that join two boxes.
- The picture has a white background, and an empty input gives an empty picture.

With `--styles`:
- A character counts as a line, a corner, a junction or an arrowhead if it's drawn as one once the dashed line is solid. So `- -v`, `- - - +1` and a colon under `done.` take nothing from their labels.
- A `-`, `=`, `_`, `/` or `\` one space from a dashed line is a label unless it's drawn anyway, or is a slash that the line makes the corner of a drawn wall. So `--verbose` and `GET /` stay text, and so does a `>` or `<` that has text right at its tip, as in `>5`.
- A colon beside a letter or digit cuts its column in two, and each part is judged by itself. A dot, a diagonal or the blank cell of a wide curve doesn't make a column dashed, but a dashed line's gap does.
- A dashed box-drawing character is never heavy. Each arm of a solid one has its own weight, unless it's a corner's or a junction's and a line runs into it. `╼` and the like are shown as heavy in the overlays.
- A curve between two styles is dashed if either is, and otherwise plain.
- The overlays call a character heavy or dashed only if the picture has that style in its cell. Otherwise it's a stroke, as any line is at the top of `/ \`, or when lighter curves take all of it, as in `.=.` over two bars.
- An arrow's style lasts to its tip. A heavy one is plain for the last half cell, under its head, unless it's a head in the middle of a heavy line, as in `==>==`.

With `--beside`:
- Figures that would share a picture are refused before they're read. A name that's missing or is a folder counts as a figure, so that rule 11 holds for it.
- Two names for one file are one file, even by a hard link. So one figure may be named twice, and two figures both fail if their older pictures are hard links of each other.
- A figure that's a link gets its picture beside the link. An older picture that's a link stays one, and one that's a pipe can't be written.
- If a path can't be printed, its picture stays saved and the rest are still done. That counts as a failure with the code 3.
- A picture is replaced whole, but isn't synced to the disk, so a power cut just after the run may leave it incomplete. Running again mends it.
