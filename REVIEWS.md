# Reviews

## 2027-01-08, at 4d07f7d
One small bug, in the key's advice. I found no wrong answer, lost data or panic.

**Tried**
- 3,500 sheets with `--letters` and their keys (seeds 910001 to 910700, at every level), with a separate solver that reads Chromium's pixels at 20 to the millimeter. Every answer, turn of a true patch, tag and red bar was right, and no hole met a seam. All 23,800 wrong patches disagree along the edge of the hole of their color for at least their level's lower limit, however they're turned.
- Lists with each kind of line end, byte order marks, UTF-16, tabs, spreadsheet commas and bad levels, from a pipe, and the program's own document as a list.
- A class of 40 at level 5, with keys and tags, whose names had markup, emoji, right-to-left text and very wide letters. It took 5 s, and printed as 81 pages on A4 and Letter. Every printed line agrees with `key`.
- `--out` as the list by a link, a hard link and standard input, and as a folder, a pipe and a device. Seeds and weeks at and past their limits.
- Two years in one folder at once, and 400 years killed partway. No sheet was left beside another's key.
- Not tried: paper, other browsers, Verdana, and fonts for Chinese or Indian scripts.

**Bug**
1. The key can name a turn for a wrong patch that's over 5 mm worse than another.
   - Input: `key --seed 910060 --level 5`, patch J, in hole 5.
   - Right answer: "J shifted ↰". NOTES.md says that the key's turn "gets the least of its first millimeter wrong", and that "no other turn gets over 5 mm less of the edge wrong". Averaged over the whole first millimeter, a left turn gets 40.4 mm wrong, and a right turn 52.0 mm. At the very edge, the left turn is better too.
   - What it did: "J shifted ↱", with the bar for that turn.
   - Also `key --seed 910504 --level 2`, patch H (a half turn, 50.2 mm, against 40.6 mm as printed), and `key --seed 910228 --level 2`, patch A (as printed, 49.8 mm, against 41.0 mm after a half turn). These figures are from the SVG's own shapes, at 200 depths. By Chromium's pixels, 16 of the 23,800 wrong patches miss by over 5 mm.
   - The harm is small: the patch does disagree at its bar, and the answers are right.

**For the owner to decide**
- The key's turn may not be the one that a child would try. On `key --seed 910073 --level 2`, it turns H so that its stripes run across the bear's. And if "the edge" in the 5 mm rule means just where the fabrics meet, and not the first millimeter, 475 of the 3,500 keys miss it.
- A tag can sit right behind a wrong patch's only clear break, which then shows in a strip 1.5 mm deep. That meets rule 2. It happened on 2 of the 23,800, such as I on `sheet --seed 910449 --level 3 --letters`.
- Invisible characters count in a name. A line with only a zero-width space becomes a child with a blank name. "Ana" is accepted twice if the second has a byte order mark before it, as when two lists are joined. A teacher can't tell such sheets apart by name.
- A level without its comma becomes part of the name, with no warning: "Ben +1" and "Ana;2" get the week's level.

Two gaps that the owner has settled are as README.md says. Twelve accents on one letter reach the title and the rows above, and A on `sheet --seed 585 --level 5` leaves a break of 8 mm.
