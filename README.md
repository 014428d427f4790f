# Patch the Teddy Bear

Makes missing-patch puzzles for preschoolers. From a seed it sews a bear out of striped, checked and spotted fabrics, and cuts square holes in it. Beside the bear it offers the true patches, among others that are shifted, mirrored or woven with a different repeat. The key shows the mended bear, and where each wrong patch goes wrong.

Build it with `stet release -o out/teddy`, and then:

    out/teddy sheet --seed 7 --level 3 > sheet.svg
    out/teddy sheet --seed 7 --level 3 --letters > tagged.svg
    out/teddy key --seed 7 --level 3 --out key.svg
    out/teddy year bears --seed 2027 --weeks 36
    out/teddy class list.txt --seed 2027 --week 18 --keys --out week.html

`year` saves bears/sheet-01.svg, bears/key-01.svg and so on, from level 1 up to level 5. Every page shows its seed and level, so it can be made again. If the folder also has pages for later weeks, as from a longer year, they're left alone, and a line on standard error lists those weeks:

    teddy: the folder also has pages for later weeks, which were left alone: 37, 38

Print the pages from a browser, with its default settings, on A4 or US Letter. Each sets itself up as one landscape page at full size. Holes and patches are then 24 mm wide, and children can cut the patches out and try them. If you print in another way, choose landscape, full size and no margins, since shrinking a page shrinks its differences too.

On the key, a wrong patch has a red bar, the name of its flaw, and a sign for how to turn it: ↱ is a quarter turn right (clockwise), ↻½ a half turn, and ↰ a quarter turn left. With no sign, it goes in as printed. Turn it that way and lay it in the hole of its color, and the pattern breaks at the bar. That's the turn that gets the least of the edge wrong, averaged over the patch's first millimeter.

## Letters on the patches
The letters under the patches are lost once the patches are cut out. With `--letters`, which `sheet`, `year` and `class` take, each patch also carries its own letter, on a white tag 6 mm square. The tag is at the top left as printed, so it shows which way up to hold a patch before turning it as the key says. It's set 1.5 mm in from the edges, to leave the fabric that a child has to compare.

The puzzle, the keys and the answers are the same with or without it, so `key` doesn't take it.

## A whole class
`class` saves one week for a whole class as one HTML file, to print from a browser in one go. It has a sheet for each child, with the child's name and the week, and then one page of everyone's answers. With `--keys`, each child's key follows. `--seed` and `--weeks` are as for `year`.

The list is UTF-8 text, with 1 to 40 children in seating order, one on each line:

    Ana
    Ben, +1
    Cleo, 2

A name has 1 to 30 characters, with no comma or control character, and can't be there twice, though "Ana" and "ana" are different names. After a comma, `1` to `5` fixes the child's level, and `+1` to `+4` or `-1` to `-4` moves it from the week's, stopping at 1 and 5. Blank lines and spaces around either part are ignored. A list with anything else is refused, with the reason and the first bad line.

A level needs its comma. A line that has none is refused if it ends in `+1` to `+4`, in `-1` to `-4`, or in a semicolon and `1` to `5`, as `Ben +1` and `Ana; 2` do. Other slips aren't caught: `Child 2` is a name, and so `Ana 2` is one too. For a name that really ends like a level, put a comma after it, as in `Table-1,`.

Unicode's format characters (Cf), such as a zero-width space or a byte order mark, are ignored in deciding whether a line is blank, a name is missing, two names are the same, or a line ends like a level. A name that's accepted is still counted, printed and drawn as typed, since some scripts need them. Other lookalikes aren't caught, such as a Cyrillic "А" in place of a Latin "A", or a blank Braille cell.

The first child gets the week's seed. Each later child gets the seed before plus 100, as many times as it takes for the two sheets to have different letters at every hole number that both have. Once the file is saved, there's a line for each child, and `key` can make that child's key from the seed and the level:

    Ana: level 3, seed 5257418: 1 = A, 2 = B, 3 = H

**Changing the list can change that child's sheet and every later one.** That goes for adding, taking out or moving a child, and for changing a level. The answers and keys that are then made may not fit the sheets that you've printed, even though they have the same names and week. So leave a child who's away on the list.

To get the key to a sheet that's already printed, run `class` again with the same list and options, and add `--keys`. Or give `key` the seed and the level at the foot of that sheet:

    out/teddy key --seed 5257418 --level 3 --out key.svg

## Levels
A wrong patch's *difference* is the widest break in the pattern that it leaves along the hole's edge, when it's turned to make that as narrow as it can be. A break only counts if it's in shade (light, medium or dark), and 1 mm deep on both sides of the edge. It ends at a corner, and wherever the bear's fabric changes shade, so breaks in a row count separately, and a patch that has them can look easier than its level. It's measured at every quarter of a millimeter, and a thin sliver of fabric can pass between those points. So a rare patch looks a little harder, or much easier, than its grade.

| Level | Difference | Holes | Patches | Offered turned |
|-|-|-|-|-|
| 1 (the default) | 6 mm or more | 2 | 6 | no |
| 2 | 5 to under 6 mm | 3 | 9 | no |
| 3 | 4 to under 5 mm | 3 | 9 | yes |
| 4 | 3 to under 4 mm | 4 | 12 | yes |
| 5 | 2 to under 3 mm | 5 | 15 | yes |

## What you can rely on
**Checked on every run.** A search proposes puzzles, and one is only drawn if it passes a check (src/puzzle.stet). It's proved that in any puzzle that passes:
- Exactly one offered patch continues the pattern in each hole, whichever of the four ways the patches are turned.
- Every other patch, turned any of those ways, leaves a break as wide as the level's lower limit or wider, and so at least 2 mm.
- Each hole has a wrong patch whose difference is within the level's range, and so too small for any lower level.
- Each hole, with 2.5 mm around it, lies in one piece of fabric with no other piece over it, and no two holes touch.

**Proved of every puzzle that the search returns** (src/offer.stet):
- It has the numbers of holes and patches above, and on levels 1 and 2 no patch is turned.
- Each hole has its true patch and two wrong ones of its own color, and both of their differences are in the level's range. The two have different flaws, and differ from each other by a break of 2 mm or more, however they're turned.
- Each wrong patch has the flaw that's recorded for it. Stripes are never mirrored, and from level 3 a sheet has all three flaws.
- The pattern crosses at least two sides of each hole, and no stripe or dot ends within 1 mm of its edge for more than 4 mm.

**Proved of every class** (src/seating.stet):
- Children who are next to each other in the list never have the same seed, nor the same answer at the same hole number. So a neighbor's answer for hole 1 never fits a child's own hole 1, and so on. It may fit another hole.
- Each child's puzzle is the one that the search gives for that child's seed and level.
- The children keep their order, and each gets the level that was read for them. The first has the week's seed, and every seed ends in the same two digits as that.
- A list that's accepted has 1 to 40 children (src/roster.stet). No two have names that differ only in format characters, and none has a name made only of those and spaces. The rest of reading the list is only tested, such as which lines are refused and that a name is kept as typed.

**Also proved:**
- Every hole has a wrong patch with a smaller difference than any wrong patch of any puzzle of a lower level.
- A puzzle's "smallest difference" is the least that any wrong patch has in any hole, and is in the level's range.
- Any two different shades are at least 60 of 255 apart when they're copied in gray.
- The square that's set aside for a tag is inside its patch, and clear of the first millimeter, where breaks are measured. That the tag is drawn there is only tested.
- A year's plan starts at level 1 and never goes down a level, and it ends at level 5 if it has more than one week.
- The program never deletes a file of yours, though saving replaces one of the same name. It only reads, looks at and saves files, and makes, locks and lists folders.
- `class` doesn't save its document until its list is accepted, and prints no answers until it has tried to save. That it stops there if the save fails is only tested.

**Where the proofs stop:**
- They're about the puzzle that's worked out, and not what's drawn or printed from it: the fabrics, stitches, letters, answers and grade.
- Breaks, and stripes or dots that end near an edge, are measured at every quarter of a millimeter. Nothing is proved about them between those points.
- That each command uses the right seed and level, from your options and the year's plan, is only tested. So is that `key` makes the key to a child's sheet.

**Only tested:**
- That the pages show the puzzle. test/solver.stet reads both pages back, tries every patch in every hole, and compares what it finds with the key's answers, tags, turns, frames and red bars. It tries each bar at just the turn that the key names, and no other turn may get over 5 mm less of the edge wrong, measured at 600 depths of the first millimeter. It also checks that no line or lettering covers the millimeter on each side of an edge. The gate does this for over 250 sheets, over 50 of them with `--letters`, with a small viewer of our own and not a printer.
- That the program measures a turn rightly. On random fabrics of every kind, it has to be within a quarter of a millimeter of a count at every micrometer of depth. That it picks the best turn by its own measure is proved (src/key.stet).
- That every kind of page prints as one landscape page at full size, with nothing within 5 mm of the paper's edge. test/browser.py has Chromium print them to PDF, so the gate needs Chromium and Python 3. No other browser has been tried.
- That a key's lettering is clear of other lettering, patches, frames and bars, on seven keys as Chromium draws them in the fonts that it finds.
- That `--letters` gives every patch the letter that's under it, and changes nothing else. With its tags taken out, the largest class's document is byte for byte the one without them. In Chromium, the letters A to O are upright, bold and inside their tags.
- That a class's sheets and keys are drawn as `sheet` and `key` draw them. Chromium's pictures of 17 pages are compared exactly, apart from their headings. The page of answers is compared with what's printed.
- That names are whole and clear of everything else, for a class of 40 with very wide names and several scripts, in the fonts that Chromium finds. A long name is narrowed to fit. A name that piles several accents on one letter can reach the line above or below.
- That a child gets the first seed that will do, and that a `class` that fails leaves an earlier file as it was.
- That the key names each flaw rightly, on one sheet.
- That the search finds a puzzle, that the patches are shuffled and from level 3 turned, and that the holes differ in color and take in every pattern.
- That a seed and a level still give the puzzle that they always did. The first release's checksums of 61 sheets are pinned, in src/sheet.tests and test/run.sh, and cover all but the line that sets a page up for printing. The checksums of 53 keys and the largest class are pinned too, though a key's signs and bars may differ from an earlier release's.
- That saving replaces only the pages that it names, and that `year` leaves no sheet beside another's key, even if it's stopped or run twice at once.
- That `year` does the same whether or not its folder's path ends in `/.`.
- That `year` lists just the later weeks that its folder has pages for.

To solve more sheets than the gate does, such as 80 years of them, which takes a few minutes:

    stet build
    stet build test/many_sheets.stet -o tmp/many_sheets
    PROGRAM=tmp/main tmp/many_sheets 80
