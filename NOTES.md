# Notes

## Open questions
None.

## Rules that must always hold
1. Exactly one offered patch continues the pattern in each hole, even when the patches are turned. That means the four quarter turns, and no flipping.
2. Every wrong patch disagrees somewhere along the hole's edge, where a child can see it, whichever way it's turned. That means a break 2 mm wide and 1 mm deep.
3. No hole crosses a seam, and no two holes touch.
4. Every hole has a wrong patch with a smaller difference than any on a sheet of a lower level.
5. The key shows the sheet's own bear, mended with the patches that it names. A year never leaves a sheet beside another's key.
6. The same seed and level always give the same puzzle and answers, in later releases too, so that a new key matches an old sheet. The puzzle is the bear, holes, patches, letters and grade. The rest of a page may change where a ticket asks for it.
7. With a browser's default settings, every page prints as one landscape page of A4 or US Letter, at full size and with nothing cut off. So its holes and patches are 24 mm wide. A class's document has no blank pages.
8. A wrong patch, turned as the key says and laid in the hole of its color, disagrees at its red bar.
9. Children who are next to each other in a class's list never have the same seed, nor the same letter at the same hole number.
10. What's printed or shown as a child's answers or key solves the sheet that has their name, as a browser draws it in the document.
11. `key`, given the seed and level on a child's sheet, makes that sheet's key.
12. The letter on a patch is the one under it, which the key and the answers use for that patch.
13. `--letters` only adds tags to sheets. Without it, every page is byte for byte as it was before the option, until a ticket asks for a change.
14. No two children in a class have names that differ only in format characters (Cf), and none has a name made only of those and spaces.
15. No turn of a wrong patch gets over 5 mm less of the edge wrong than the one that the key names. The edge is the whole first millimeter of each 24 mm side, averaged over its depth.

## Other rules
- Every bear has stripes, checks and spots. Each hole is in a different piece, of a different color, and every pattern gets a hole before any gets a second.
- The pattern crosses at least two sides of a hole, and no stripe or dot ends within 1 mm of its edge for more than 4 mm, where the true patch would look wrong.
- Each hole is offered two wrong patches of its own color. They have different flaws, and differ visibly from each other.
- A striped patch is never mirrored, since it would fit again once it's turned.
- From level 3, every sheet has a shifted patch, a mirrored one and one with another repeat. Levels 1 and 2 may lack a kind.
- A red bar on the key marks a patch's widest break at the turn that looks best, which is the one that gets the least of its first millimeter wrong. The bar may be wider than the patch's difference.
- A patch's tag is 1.5 mm in from its top and left edges, since in the very corner it could hide the break that rule 2 promises. It has no outline, and its letter is 4 mm or more by its font size.
- A seed is from 0 to 2^64 − 1, and gives a different bear at each level. A year has 1 to 53 weeks, and prints each week's level and seed.
- Saving replaces a file of the same name, and leaves a folder's other files alone.
- Only a name that's exactly sheet-NN.svg or key-NN.svg, with two digits and up to 53, counts as a later week's page. A year that fails reports only its failure. One that's saved but can't list its folder says so, and its exit code is 0.
- A year that stops partway may leave one key as a page that says that it wasn't finished. Years that are saved in one folder at once take turns.
- A name's characters are counted as Unicode code points, and the control characters are Unicode's (Cc), which include the tab. Any kind of space is ignored around a name or a level, but a tab is refused there. A line of only white space and format characters is blank. A format character after the comma is refused.
- Two names are the same only if they match once their format characters, and then the spaces at either end, are left out. It makes no difference whether an accent was typed as part of its letter. So "Ana" and "ana" are different.
- A line that lacks a level's comma is refused for that, even if it's also too long for a name or has a tab.
- A list with no children is refused at line 1.
- A name is shown whole, as typed, and clear of everything else. One that might not fit is narrowed or widened to a width that does, and keeps its height. Only piled accents, which are drawn as typed too, can reach another line. The page of answers has lettering of 3 mm or more, by its font size.
- `class` refuses an `--out` that names its own list, with exit code 1.
- The exit code is 2 for a wrong command line, and 1 if a page can't be saved, or a list can't be read or is refused. A `class` that fails in those ways prints nothing on standard output, and leaves an earlier file as it was.
- A class's file that's in place, but whose folder can't be synced, counts as saved. A line on standard error says that a power cut could undo it, and the exit code is 0.
