# Reviews

## 2027-01-08, at 4d07f7d
One small bug, in the key's advice. I found no wrong answer, lost data or panic.

**Tried**
- 3,500 sheets with `--letters` and their keys (seeds 910001 to 910700, at every level), with a separate solver that reads Chromium's pixels at 20 to the millimeter. Every answer, turn of a true patch, tag and red bar was right, and no hole met a seam. All 23,800 wrong patches disagree along the edge of the hole of their color for at least their level's lower limit, however they're turned.
- Lists with each kind of line end, byte order marks, UTF-16, tabs, spreadsheet commas and bad levels, from a pipe, and the program's own document as a list.
- A class of 40 at level 5, with keys and tags, whose names had markup, emoji, right-to-left text and very wide letters. It took 5 s, and printed as 81 pages on A4 and Letter. Every printed line agrees with `key`.
- `--out` as the list by a link, a hard link and standard input, and as a folder, a pipe and a device. Seeds and weeks at and past their limits.
- Two years in one folder at once, and 400 years killed partway. No sheet was left beside another's key.
- Not tried: paper, other browsers, Verdana, and fonts for Chinese or Indian scripts.

**Bug**
1. The key can name a turn for a wrong patch that's over 5 mm worse than another.
   - Input: `key --seed 910060 --level 5`, patch J, in hole 5.
   - Right answer: "J shifted ↰". NOTES.md says that the key's turn "gets the least of its first millimeter wrong", and that "no other turn gets over 5 mm less of the edge wrong". Averaged over the whole first millimeter, a left turn gets 40.4 mm wrong, and a right turn 52.0 mm. At the very edge, the left turn is better too.
   - What it did: "J shifted ↱", with the bar for that turn.
   - Also `key --seed 910504 --level 2`, patch H (a half turn, 50.2 mm, against 40.6 mm as printed), and `key --seed 910228 --level 2`, patch A (as printed, 49.8 mm, against 41.0 mm after a half turn). These figures are from the SVG's own shapes, at 200 depths. By Chromium's pixels, 16 of the 23,800 wrong patches miss by over 5 mm.
   - The harm is small: the patch does disagree at its bar, and the answers are right.

**For the owner to decide**
- The key's turn may not be the one that a child would try. On `key --seed 910073 --level 2`, it turns H so that its stripes run across the bear's. And if "the edge" in the 5 mm rule means just where the fabrics meet, and not the first millimeter, 475 of the 3,500 keys miss it.
- A tag can sit right behind a wrong patch's only clear break, which then shows in a strip 1.5 mm deep. That meets rule 2. It happened on 2 of the 23,800, such as I on `sheet --seed 910449 --level 3 --letters`.
- Invisible characters count in a name. A line with only a zero-width space becomes a child with a blank name. "Ana" is accepted twice if the second has a byte order mark before it, as when two lists are joined. A teacher can't tell such sheets apart by name.
- A level without its comma becomes part of the name, with no warning: "Ben +1" and "Ana;2" get the week's level.

Two gaps that the owner has settled are as README.md says. Twelve accents on one letter reach the title and the rows above, and A on `sheet --seed 585 --level 5` leaves a break of 8 mm.

## 2027-01-08, at bb1170f
A second look at the same code, where the review above didn't go. One very small bug, in naming a year's folder. I found no wrong answer, lost data or panic. I didn't try the bug above again, and no code has changed since.

**Tried**
- The grade and the flaws' names, measured from the SVG's own shapes at every 0.1 mm, on 5,000 sheets (seeds 230001 to 230400 at every level, and 240001 to 243000 at level 5). The keys name all 43,600 flaws rightly. For the grade, see below.
- 10,500 keys from a release build, with seeds from 0, around 2^32 and 2^63, up to 2^64 − 1, and at random. The search never failed, no bear came twice, and the answers to hole 1 are spread evenly over the letters. The slowest took 4 s on a busy machine. A class of 40 at level 2, where the search is slowest, took 16 s.
- Numbers written in other ways, repeated and misspelled options, and `-w` in place of `--week`.
- Folders and files with odd names, with `.` and `..`, and behind links. A year whose pages are links is refused, and changes nothing.
- A failed write, rename, sync and lock in the built program, and a limit on a file's size. A `class` that couldn't save always left the earlier file. With standard output full, `year` and `class` save, say that they couldn't print, and exit with 101, which NOTES.md doesn't list.
- Forty more names in Chromium: mixed directions, Arabic and Hebrew with vowels, joined emoji, and text like the page's own. Also lists of 50 MB or more.
- Still not tried: paper, other browsers, Verdana, and fonts for Chinese or Indian scripts.

**Bug**
1. `year` refuses a folder whose path ends in `/.`.
   - Input: `year bears/. --seed 1 --weeks 1`, whether or not bears is there. Also `./.` and `"$PWD/."`.
   - Right answer: the pages saved in bears, since that path names the same folder. `bears/`, `.`, `bears/..` and `p/./q` all work.
   - What it did: it made the folder, saved nothing, and exited with 1. The message doesn't name the folder: `teddy: "(an invalid path, such as one with a name that's empty, . or .., or contains a slash)": the path or the operation is invalid`.
   - The harm is small: nothing is lost, and it works without the dot.

**For the owner to decide**
- Making a week again from a changed list gives children each other's sheets, with no warning. With Ana, Ben, Cleo and Dev, `class list.txt -s 1 --week 1 -o week.html` gives Cleo "1 = C, 2 = E". Take out Ben, who's away, and run it again with `--keys`: week.html is replaced, and its answers and key for "Cleo", "Week 1" say "1 = E, 2 = C". Only the small seed shows that they aren't for the sheet that she has. That's the rule for seeds, but README.md doesn't warn of it.
- A patch that looks easier than its grade isn't as rare as README.md says. Counting breaks in a row as one, a wrong patch leaves a break at least 2 mm over its level's range, however it's turned, on 114 of 400 sheets at level 2, 98 at level 3, 60 at level 4 and 22 at level 5. That's 6% of the wrong patches at level 2. The worst was 13.5 mm, for C on `sheet -s 230302 -l 5`. The way of counting is settled, so this is only about the word "rare".
- "A little harder than its grade" can mean under rule 2's 2 mm. At its best turn, B on `sheet -s 242805 -l 5` leaves no break that's 1 mm deep and over 1.4 mm wide, though the sheet says 2 mm. It's 3 of 30,000 wrong patches in the run at level 5, with H on seed 240406 (1.6 mm) and F on 242890 (1.8 mm). Each still gets over 30 mm of the edge wrong in all, so a child can probably see it.
- Rarely, two year seeds give a class mostly the same sheets. For 20 children in week 1, `--seed 2030` and `--seed 2033` share 14, so a teacher who uses the calendar year would hand them out again.
