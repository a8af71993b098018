# Notes

## Open questions
- **What is the "text overlay"?** It could be a layer of the picture, or a plain text. There is one of each: `--overlay` and `--explain`.
- **Where is the shared endpoint of a T?** Splitting the bar of the T would break "one segment". So the bar stays whole, and the stem ends exactly on it.
- **Which corners are rounded?** All of them: a `+` slightly, and a `.` or a `'` fully. A point where three or more strokes meet isn't rounded, since they would no longer meet.

## Rules that must always hold
1. Every character that I can see in my figure is in the picture, as drawing or as text, and never as both.
2. A hyphen between two letters stays text.
3. An unbroken straight run is one segment.
4. Strokes that meet in my figure meet at exactly the same point in the picture.
5. Only closed shapes are shaded.
6. The overlay shows what was really done with each character.
7. Whatever my labels say, the output is a well-formed SVG, and it never replaces my figure's file.
