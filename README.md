# Patch the Teddy Bear

Makes missing-patch puzzles for preschoolers. From a seed it sews a bear out of striped, checked and spotted fabrics, and cuts square holes in it. Beside the bear it offers the true patches, among others that are shifted, mirrored or woven with a different repeat. The key shows the mended bear, and where each wrong patch goes wrong.

Build it with `stet release -o out/teddy`, and then:

    out/teddy sheet --seed 7 --level 3 > sheet.svg
    out/teddy key --seed 7 --level 3 --out key.svg
    out/teddy year bears --seed 2027 --weeks 36

`year` saves bears/sheet-01.svg, bears/key-01.svg and so on, from level 1 up to level 5. Every page shows its seed and level, so it can be made again.

Print the pages in landscape, at full size and with no margins, on A4 or US Letter. Holes and patches are then 24 mm wide, and children can cut the patches out and try them.

## Levels
A wrong patch's *difference* is the widest break in the pattern that it leaves along the hole's edge, when it's turned to fit best. A break only counts if it's in shade (light, medium or dark), and 1 mm deep on both sides of the edge. It's measured at every quarter of a millimeter.

| Level | Difference | Holes | Patches | Offered turned |
|-|-|-|-|-|
| 1 (the default) | 6 mm or more | 2 | 6 | no |
| 2 | 5 to under 6 mm | 3 | 9 | no |
| 3 | 4 to under 5 mm | 3 | 9 | yes |
| 4 | 3 to under 4 mm | 4 | 12 | yes |
| 5 | 2 to under 3 mm | 5 | 15 | yes |

## What you can rely on
**Checked on every run.** A search proposes puzzles, and one is only drawn if it passes a check (src/puzzle.stet). It's proved that in any puzzle that passes:
- Exactly one offered patch continues the pattern in each hole, whichever of the four ways the patches are turned.
- Every other patch, turned any of those ways, leaves a break as wide as the level's lower limit or wider, and so at least 2 mm.
- Each hole has a wrong patch whose difference is within the level's range, and so too small for any lower level.
- Each hole, with 2.5 mm around it, lies in one piece of fabric with nothing sewn over it, and no two holes touch.

**Also proved:** any two different shades are at least 60 of 255 apart when they're copied in gray. A year starts at level 1 and never gets easier, and it ends at level 5 if it has more than one week.

**Only tested:**
- That the pages show the puzzle that was checked, and that the key's letters, turns and remarks are right. The tests read the SVG back, and solve it by trying every patch in every hole.
- That the search finds a puzzle, with the numbers of holes and patches above, and with both of a hole's wrong patches in the level's range.
- That the same seed and level give the same page.
