# Notes

## Open questions
- **How small a difference can a preschooler see?** The spec doesn't say. We take it to be 2 mm along the hole's edge and 1 mm deep, in clearly different shades. Nobody has tried that on children.
- **What does "turned" cover?** Holes are square, so a patch goes into one in four ways. Flipping it over doesn't count, since the back of the paper is blank.

## Rules that must always hold
1. Exactly one offered patch continues the pattern in each hole, even when the patches are turned.
2. Every wrong patch disagrees somewhere along the hole's edge, where a child can see it, whichever way it's turned.
3. No hole crosses a seam, and no two holes touch.
4. A sheet of a higher level has smaller differences than any sheet of a lower level.
5. The key shows the sheet's own bear, mended with the patches that it names.
6. The same seed and level always give the same sheet.
