#!/bin/sh
# Has the built program, $PROGRAM, make the largest class, with the longest names, at the hardest
# level. It runs in an empty folder.
set -eu

seq -f '%030g, 5' 40 > list.txt
"$PROGRAM" class list.txt -s 18446744073709551615 --week 53 -w 53 --keys -o week.html > out
[ "$(grep -c '<svg ' week.html)" -eq 81 ]
[ "$(grep -c '^[0-9]*: level 5, seed [0-9]*53: 1 = ., 2 = ., 3 = ., 4 = ., 5 = .$' out)" -eq 40 ]

# No line has the seed of the one above it, in field 5, or one of its letters, in 8, 11 and so on.
awk '{ for (i = 5; i <= NF; i += 3) { if ($i == above[i]) exit 1; above[i] = $i } }' out ||
  { echo "neighbors share a seed or an answer: $(cat out)"; exit 1; }

# The document may only change where a ticket asks for it.
[ "$(cksum < week.html)" = '2837554436 8245363' ] || { echo "the document has changed"; exit 1; }

# With --letters, each of the sheets' 600 patches gains a tag, and nothing else changes.
"$PROGRAM" class list.txt -s 18446744073709551615 --week 53 -w 53 --keys --letters -o tagged.html |
  cmp - out
tag='<path d="M-10.5 -10.5H-4.5V-4.5H-10.5Z" fill="#ffffff"/><text[^>]*><tspan[^>]*>[A-O]</tspan></text>'
[ "$(grep -o "$tag" tagged.html | wc -l)" -eq 600 ]
sed "s|$tag||g" tagged.html | cmp - week.html
