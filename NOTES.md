# Notes

## Open questions
None.

## Rules that must always hold
1. Exactly one offered patch continues the pattern in each hole, even when the patches are turned. That means the four quarter turns, and no flipping.
2. Every wrong patch disagrees somewhere along the hole's edge, where a child can see it, whichever way it's turned. That means a break 2 mm wide and 1 mm deep.
3. No hole crosses a seam, and no two holes touch.
4. Every hole has a wrong patch with a smaller difference than any on a sheet of a lower level.
5. Keys and answers always go with their sheet. A key shows the sheet's own bear, mended with the patches that it names, and `key` makes it from the seed and level on any sheet. A year never leaves a sheet beside another's key. What's printed or shown as a child's answers or key solves the sheet that has their name, as a browser draws it.
6. The same seed and level always give the same puzzle and answers, in later releases too, so that a new key matches an old sheet. The puzzle is the bear, holes, patches, letters and grade. The rest of a page may change only where a ticket asks for it.
7. With a browser's default settings, every page prints as one landscape page of A4 or US Letter, at full size and with nothing cut off. So its holes and patches are 24 mm wide. A class's document has no blank pages.
8. A wrong patch, turned as the key says and laid in the hole of its color, disagrees at its red bar, which marks its widest break at that turn and may be wider than its difference. The key names the turn that gets the least of the edge wrong, and on paper no other turn is better by over 5 mm. The edge is the whole first millimeter of each side, averaged over its depth.
9. Children who are next to each other in a class's list never have the same seed, nor the same letter at the same hole number.
10. No two children in a class have names that differ only in format characters (Cf), and none has a name made only of those and spaces.
11. `--letters` only adds tags to sheets. The letter on a tag is the one under its patch, which the key and the answers use.

## Other rules
- Every bear has stripes, checks and spots. Each hole is in a different piece, of a different color, and every pattern gets a hole before any gets a second.
- A hole has 2.5 mm of its own fabric around it. On a sheet, no line or lettering covers the millimeter of fabric along a hole's or a patch's edge.
- Any two different shades are at least 60 of 255 apart in gray.
- A tag has no outline, and its letter is upright, bold and 4 mm or more by its font size.
- A seed is from 0 to 2^64 − 1, and gives a different bear at each level. A year has 1 to 53 weeks, and prints each week's level and seed.
- Only a name that's exactly sheet-NN.svg or key-NN.svg, with two digits and up to 53, counts as a later week's page.
- A year that fails reports only its failure, and one that stops partway may leave one key as a page that says that it wasn't finished. Years that are saved in one folder at once take turns.
- A name's characters are counted as Unicode code points, and the control characters are Unicode's (Cc), which include the tab. Any kind of space is ignored around a name or a level, but a tab is refused there. A line of only white space and format characters is blank. A format character after the comma is refused.
- Two names are the same only if they match once their format characters, and then the spaces at either end, are left out. It makes no difference whether an accent was typed as part of its letter.
- A line that lacks a level's comma is refused for that, even if it's also too long for a name or has a tab. A list with no children is refused at line 1.
- A name is shown whole and clear of everything else, apart from piled accents. One that might not fit is narrowed or widened to a width that does, and keeps its height. The page of answers has lettering of 3 mm or more, by its font size.
- The exit code is 2 for a wrong command line. It's 1 if a page can't be saved, a list can't be read or is refused, or `class`'s `--out` names its own list. A `class` that fails in those ways prints nothing on standard output, and leaves an earlier file as it was.
- If standard output can't be written, the exit code is 101, though `year` and `class` still save their pages. A `sheet` or a `key` that can't write its page there exits with 1.
- Two faults only get a line on standard error, and the exit code is 0: a year that's saved can't list its folder, or a class's file is in place but its folder can't be synced, so that a power cut could undo it.
