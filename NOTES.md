# Notes

## Open questions
- Should marks that are side by side be text between pluses? The rule is for a mark that nothing but pluses above or below meets. I took those that touch a word, as in `C++,`, not to meet each other, so they're text. Others do, so `| x ** y |` is drawn as before.
- Should two older pictures that are hard links of each other count as one file? I took "by whatever path or link" to say so, as it does for rule 7, so both figures fail. A save would part them, and lose nothing.

## Rules that must always hold
1. Every character that I can see in my figure is in the picture, as drawing or as text, and never as both.
2. A hyphen between two letters stays text.
3. An unbroken straight run is one segment, for as long as its style lasts. Where the style changes, the two parts share exactly the same point.
4. Strokes that meet in my figure meet at exactly the same point in the picture.
5. Only closed shapes are shaded.
6. The overlay shows what was really done with each character.
7. Whatever my labels say, the output is a well-formed SVG, and it never replaces my figure's file.
8. With `--styles`, my lines, arrowheads, shading and labels lie where they would if I had typed every line solid. Only their look differs.
9. A colon right beside a letter or digit stays text.
10. Without `--styles`, every figure gives exactly the output that it did before there was such an option, apart from the labels of rule 13.
11. Each picture that `--beside` saves is exactly what a run on that figure alone prints, with the same options.
12. With `--beside`, a figure that fails leaves its older picture as it was, and doesn't stop the others.
13. A label that these rules call text is written whole, and never cuts its box:
    - A period, comma, apostrophe, backtick, `+`, `*` or `o` is text if nothing but pluses above or below meets it, and it lies right between two level lines that both run on past it on both sides.
    - One or two underscores that touch a letter or digit are text, and so is a slash beside them, unless it's a corner, or leads on to a diagonal or underscore outside any such name.
    - A single hyphen between `=` and a letter or digit is text, and the rest is read as it would be without it, so `x<=-1` as `x<=1`.
    - Stars that alternate with single hyphens are text, hyphens included, if either end touches a written letter or digit, and no other line or arrowhead meets them.
14. With `--beside`, no figure's picture ever replaces another's from the same run.

## Other rules that a user would notice
- Tabs stop every 8 columns, a wide character takes two, and an accent with no letter under it takes one. Lines end in LF or CR LF, and any other control character is refused.
- Digits count as letters, so a date keeps its hyphens. So do `o` and `v`, so `o-o` is text, though `o--o` is drawn.
- An invisible character, such as a joiner, doesn't change the one that it follows. But a `▶` that's made an emoji is text.
- Three or more hyphens or underscores are a line even where they touch a word. One or two hyphens that touch a word are text, unless they end at a part of the drawing, as in `+-Title` or `A-->B`.
- A `->` or `<-` with a letter or digit right on each side is read as if no line pointed at it. So it's text, as in `p->next` and `x<-1`, unless it's joined to one of those letters that's itself drawn, as in `o->o`.
- A single `|`, `/` or `\` that touches no other stroke is drawn only if it leads from one character to another, and isn't in a sentence.
- A `/` or `\` is text if a letter or digit is one space away on one side, and the next visible character on the other is a wall: `|`, `+`, a parenthesis or a box-drawing character, even a dashed one. That doesn't apply to a slash that meets another diagonal, or runs from one corner or dot to another. Any drawn `+` counts as a corner, and so does a diamond's point, but a label's punctuation doesn't.
- For rule 13, underscores are a level line too, and only what's drawn can meet a character.
- A name's slash may be a `\` too. It doesn't lead on to a box's corner, or to another label's slash or underscore that would be text without it, so `__tests__/` and `fixtures/` may line up.
- A line meets a pattern's stars and hyphens through a joint too, as in `A-*-o--o`. Another pattern doesn't count, and nor do the pluses of two level lines that it lies between.
- Any other punctuation of a label that touches a line, and could be either drawing or text, is drawn.
- A line meets the drawn character that it points at. A diagonal has two exceptions: it doesn't join an arrowhead beside its tip, unless it continues the arrow's shaft, and the point of `/\` doesn't run on into what's beyond it, unless that's more of the same diagonal. So a `+` or an `o` above `/\` isn't joined to it, and a diagonal arrow stops half a cell short of a box's corner. An underscore meets only the lines that end on its level.
- The bar of a T stays one segment, and the stem ends exactly on it.
- A corner is rounded if it has a character of its own: a `+` slightly, and a `.` or a `'` fully. `/\` and `|_` stay sharp, and so does a point where three or more strokes meet.
- A `v`, `V` or `▼` that two diagonals lead into is an arrowhead that points down. It's a point only if those diagonals are sides of one shaded shape, at its tip or in a notch, and a box around them isn't enough. Such a head is an arrow like any other, so it opens the loops that it's in. A `^`, `<` or `>` between two diagonals is always a point.
- Without `--styles`, all strokes have one weight, so `=`, `═` and `━` look like `-`, and dashed lines such as `- - -`, `╌` and `:` stay text. `→`, `●` and an `X` where diagonals cross always stay text.
- Only a dashed line's gaps are bridged, so a box with a title in its border isn't closed, and isn't shaded. All else that crosses a blank cell is a wide curve, from a `.` or a `'` to the wall that's diagonally next to it.
- An arrowhead that takes the place of a wall right beside a `+` leaves its box open.
- A loop that has an arrow in it isn't shaded. Any other enclosed region is, even between two plain lines that join two boxes.
- The picture has a white background, and an empty input gives an empty picture.

With `--styles`:
- A character counts as a line, a corner, a junction or an arrowhead if it's drawn as one once the dashed line is solid. So `- -v`, `- - - +1` and a colon under `done.` take nothing from their labels.
- A dashed line crosses a space to a junction too, but not to a dot. A `-`, `=`, `_`, `/` or `\` across the space is a label unless it's drawn anyway, as in `--verbose` and `GET /`, or is a slash that the line makes the corner of a drawn wall. So is a `>` or `<` that has text right at its tip, as in `>5`.
- A colon beside a letter or digit cuts its column in two, and each part is judged by itself. A dot, a diagonal or the blank cell of a wide curve doesn't make a column dashed, but a dashed line's gap does.
- A dashed box-drawing character is never heavy. Each arm of a solid one has its own weight, unless it's a corner's or a junction's and a line runs into it. `╼` and the like are shown as heavy in the overlays.
- A curve between two styles is dashed if either is, and otherwise plain.
- The overlays call a character heavy or dashed only if the picture has that style in its cell. Otherwise it's a stroke, as any line is at the top of `/ \`, or when lighter curves take all of it, as in `.=.` over two bars.
- An arrow's style lasts to its tip. A heavy one is plain for the last half cell, under its head, unless it's a head in the middle of a heavy line, as in `==>==`.

With `--beside`:
- Rule 7 covers every file that's named as a figure, earlier or later, and by whatever link. A figure whose picture would replace one fails with 2, as it does when `-o` is the input.
- Different figures that would be saved in one file each fail with 2, before they're read. A name that's missing or is a folder counts as a figure, so that rule 12 holds for it. Two names for one file are one figure, even by a hard link.
- A figure that's a link gets its picture beside the link. An older picture that's a link stays one, and the file that it leads to is replaced. One that's a pipe can't be written.
- If a path can't be printed, its picture stays saved and the rest are still done. That counts as a failure with the code 3.
- A picture is replaced whole, but isn't synced to the disk, so a power cut just after the run may leave it incomplete. Running again mends it.
