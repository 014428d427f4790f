# Patch the Teddy Bear

This program makes missing-patch puzzles for a preschool teacher to print, at five levels that get harder through the year. From a number that you choose, the *seed*, it sews a bear out of striped, checked and spotted fabrics, and cuts square holes in it. Beside the bear it offers the true patches, among wrong ones that are shifted, mirrored or woven with a different repeat. A child finds the patch that continues the pattern in each hole. The *key* shows the mended bear, and where each wrong patch goes wrong.

## Making sheets
From the top of this project, build the program, and then make one sheet and its key:

    stet release -o out/teddy
    out/teddy sheet --seed 7 --level 3 --out sheet.svg
    out/teddy key --seed 7 --level 3 --out key.svg

Every sheet shows its seed and level, and those always give the same puzzle, so you can make its key later. Saving replaces a file of the same name, and leaves other files alone. Without `--out`, the page goes to standard output.

To make a whole year, give it a folder:

    out/teddy year bears --seed 2027 --weeks 36

That saves bears/sheet-01.svg, bears/key-01.svg and so on, from level 1 up to level 5. If the folder also has pages for later weeks, as from a longer year, they're left alone, and a line on standard error lists those weeks:

    teddy: the folder also has pages for later weeks, which were left alone: 37, 38

Print the pages from a browser, with its default settings, on A4 or US Letter. Each sets itself up as one landscape page at full size. Holes and patches are then 24 mm wide, and children can cut the patches out and try them. If you print in another way, choose landscape, full size and no margins, since shrinking a page shrinks its differences too.

On the key, a wrong patch has a red bar, the name of its flaw, and a sign for how to turn it: ↱ is a quarter turn right (clockwise), ↻½ a half turn, and ↰ a quarter turn left. With no sign, it goes in as printed. Turn it that way and lay it in the hole of its color, and the pattern breaks at the bar. That's the turn that gets the least of the edge wrong, averaged over the patch's first millimeter.

## Letters on the patches
The letters under the patches are lost once the patches are cut out. With `--letters`, which `sheet`, `year` and `class` take, each patch also carries its own letter, on a white tag 6 mm square. The tag is at the top left as printed, so it shows which way up to hold a patch before turning it as the key says. It's set 1.5 mm in from the edges, to leave the fabric that a child has to compare. The puzzle, the keys and the answers are the same with or without the option, so `key` doesn't take it.

## A whole class
`class` saves one week for a whole class as one HTML file, to print from a browser in one go. It has a sheet for each child, with the child's name and the week, and then one page of everyone's answers. With `--keys`, each child's key follows. `--seed` and `--weeks` are as for `year`.

It needs a list of 1 to 40 children in seating order, one on each line, as UTF-8 text. These commands write a list of three, and make their week 18:

    printf 'Ana\nBen, +1\nCleo, 2\n' > list.txt
    out/teddy class list.txt --seed 2027 --week 18 --keys --out week.html

Once the file is saved, `class` prints each child's answers:

    Ana: level 3, seed 5257418: 1 = A, 2 = B, 3 = H
    Ben: level 4, seed 5257518: 1 = H, 2 = D, 3 = L, 4 = I
    Cleo: level 2, seed 5257618: 1 = G, 2 = C, 3 = D

### The list
A name has 1 to 30 characters, with no comma or control character, and can't be there twice, though "Ana" and "ana" are different names. After a comma, `1` to `5` fixes the child's level, and `+1` to `+4` or `-1` to `-4` moves it from the week's, stopping at 1 and 5. Blank lines and spaces around either part are ignored. A list with anything else is refused, with the reason and the first bad line.

A level needs its comma. A line that has none is refused if it ends in `+1` to `+4`, in `-1` to `-4`, or in a semicolon and `1` to `5`, as `Ben +1` and `Ana; 2` do. Other slips aren't caught: `Child 2` is a name, and so `Ana 2` is one too. For a name that really ends like a level, put a comma after it, as in `Table-1,`.

Unicode's format characters (Cf), such as a zero-width space or a byte order mark, are ignored in deciding whether a line is blank, a name is missing, two names are the same, or a line ends like a level. A name that's accepted is still counted, printed and drawn as typed, since some scripts need them. Other lookalikes aren't caught, such as a Cyrillic "А" in place of a Latin "A", or a blank Braille cell.

### Each child's seed
The first child gets the week's seed. Each later child gets the seed before plus 100, as many times as it takes for the two sheets to have different letters at every hole number that both have.

Two years' seeds can give a class many of the same sheets, as 2030 and 2033 do. For 20 children in week 1, those share 14.

**Changing the list can change that child's sheet and every later one.** That goes for adding, taking out or moving a child, and for changing a level. The answers and keys that are then made may not fit the sheets that you've printed, even though they have the same names and week. So leave a child who's away on the list.

To get the key to a sheet that's already printed, run `class` again with the same list and options, and add `--keys`. Or give `key` the seed and the level at the foot of that sheet:

    out/teddy key --seed 5257418 --level 3 --out key.svg

## Levels
A wrong patch's *difference* is the widest break in the pattern that it leaves along the hole's edge, when it's turned to make that as narrow as it can be. A break only counts if it's in shade (light, medium or dark), and 1 mm deep on both sides of the edge. It ends at a corner, and wherever the bear's fabric changes shade. The foot of a sheet gives the smallest difference that any wrong patch has in any hole.

| Level | Difference | Holes | Patches | Offered turned |
|-|-|-|-|-|
| 1 (the default) | 6 mm or more | 2 | 6 | no |
| 2 | 5 to under 6 mm | 3 | 9 | no |
| 3 | 4 to under 5 mm | 3 | 9 | yes |
| 4 | 3 to under 4 mm | 4 | 12 | yes |
| 5 | 2 to under 3 mm | 5 | 15 | yes |

A patch doesn't always look like its grade:
- Patches that look easier than their grade aren't rare, since breaks in a row count separately. About a quarter of the sheets at levels 2 and 3 have one.
- Breaks are measured at every quarter of a millimeter, and a thin sliver of fabric can pass between those points. So a patch can look harder too. Very rarely, its widest break on paper is under 2 mm (1.4 mm for B on seed 242805, level 5), though much of its edge is wrong.

## What's proved
The proofs are about the puzzle that's worked out, and not the page that's drawn from it. What they say of breaks and of a hole's edge holds only at the points that are measured.

- **Each hole has one answer.** Exactly one patch continues its pattern, at any quarter turn, and every other leaves a break of at least the level's lower limit. No hole crosses a seam or touches another. Each has a wrong patch whose difference is smaller than any at a lower level. Every puzzle is checked for this before it's drawn, and the check is proved.
- **A puzzle has the table's numbers of holes and patches.** Each hole has its true patch and two wrong ones of its color, which are in the level's range, have different flaws and differ from each other by 2 mm or more. Stripes are never mirrored, and from level 3 a puzzle has all three flaws.
- **The holes are fair.** The pattern crosses at least two sides of each, and no stripe or dot ends within 1 mm of its edge for more than 4 mm. Different shades still differ when they're copied in gray.
- **Neighbors in a class** never have the same seed, nor the same answer at the same hole number. An accepted list has 1 to 40 children. No two of their names differ only in format characters, and none is made only of those and spaces.
- **A year's plan** starts at level 1 and never goes down. It ends at level 5 if it has more than one week.
- **Your files** are never deleted, though saving replaces one of the same name. `class` saves nothing for a list that it refuses.

## What's only tested
- The pages show the puzzle. A separate solver reads over 250 sheets back, tries every patch in every hole, and checks the key's answers, turns and red bars.
- The search finds a puzzle, shuffles its patches, and from level 3 turns them. A seed still gives the puzzle that it gave in the first release.
- Each command uses the right seed and level, `key` makes the key to a child's sheet, and `--letters` only adds the right tags.
- Pages print whole and at full size, with names and a key's lettering clear of everything else. That's been tried in Chromium, but not in another browser or on paper. A name that piles several accents on one letter can reach the line above or below.
- The rest of a list's rules hold, and each child gets the first seed that will do.
- A `class` that can't read its list or save its file leaves an earlier file as it was. A `year` leaves no sheet beside another's key, even if it's stopped or run twice at once.

## Working on the program
The command line is in src/main.stet. src/maker.stet searches for a puzzle, src/puzzle.stet checks it, and src/sheet.stet and src/key.stet draw it. NOTES.md has the rules that a change has to keep, and `stet prove --list-claims` lists every claim.

These commands run the proofs and the tests, which need Chromium and Python 3:

    stet prove --thorough
    stet test --thorough --scripts

These solve more sheets than the tests do, here 80 years of them, which takes a few minutes:

    stet build
    stet build test/many_sheets.stet -o tmp/many_sheets
    PROGRAM=tmp/main tmp/many_sheets 80
