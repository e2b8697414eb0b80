# Notes

## Open questions
None.

## Rules that must always hold
1. A span with too few measurements is never reported as clear.
2. A point near two spans is checked against both, so no span with a tree too close is reported as clear.
3. A point near the line is stored once, under the nearest span.
4. Coordinates never overflow when their origin changes. A point keeps its place, or the run is refused.
5. Header counts match the points exactly, in the files that are read and in the one that's written.
6. Every piece of vegetation that's too close is in one work site, and the closest sites come first.
7. A failed run leaves my surveys as they were, and my earlier span file too, unless only printing the
   list failed. Then the file is whole and new, and the message says so. It's also whole and new after
   a run that's killed, or whose disk fails, at the very end of the save.
8. On a clear span, every place where a tree could be too close shares its square with a ground or
   vegetation point that was read.
9. A span is never clear if one of its wires fails the check against the wire points.
10. Every point that's too close to a span is in exactly one of that span's cuts: on its side, between
    `from` and `to`, and no closer than its `clearance`.
11. Every span is on the sheet, with the same statuses as in the span file.
12. The order of the surveys never changes a cut.
13. A wires table with no `clearance` column, or with all of its cells blank, gives the same answers as
    one with `--clearance` in every cell, unless it's refused for a heading that's nearly `clearance`.
14. Changing one span's clearance never changes another span's status.
15. A span is never clear if one of its wires has its midpoint below all the ground points by its middle
    third.
16. In a table that's accepted, each line that isn't blank is a row of its own.

## Other rules
- One bad record, or a count that's off by one, refuses the whole run. Nothing is skipped.
- So does a survey file whose size or time changes while it's read, even by `touch`. One that's replaced
  by a rename is read as it was.
- Equal records from overlapping surveys are all stored, and all count in a site's points. Naming the
  same file twice is refused.
- A point isn't counted in a patch if it's under 10 cm, both east-west and north-south, from one that
  was counted earlier. So a copy at a scale under 10 cm doesn't count again in the same patch, and the
  order of the surveys can decide a patch that has barely enough.
- A span's own clearance also sets how wide its patches are, which squares it needs and how far to each
  side its wire points and their ground are taken. So its status is the one that a run with that
  `--clearance` gives.
- A site's or a cut's row names only spans that it's too close to, even if another span's wire is nearer.
- A `clearance` cell is at most 2,000 km, as `--clearance` is. Spaces and tabs around a heading don't
  count, but a no-break space does.
- `--corridor` can't be under `--clearance`, even if every wire has a figure of its own.
- A square's distance from a wire is measured to its nearest edge, even the east or north one. A square
  that's exactly at the clearance isn't needed.
- The ends of a wire's middle third are rounded to the millimeter too, so on a 10 m wire it runs from
  3.333 m to 6.667 m. Equal wire points all count toward the five.
- `--out` can't be an input, any other file that starts as a survey does, or a file that can't be read
  to find that out. Any other file is replaced.
- An option that's given twice is refused, except for `--sheet`, which has no value to lose. A run has
  one table of poles and one of wires.
- No file has a checksum, so a damaged byte that still makes a valid record isn't noticed.
- The extra bytes of a longer record aren't kept.
- Distances are rounded to the millimeter before they're compared. A point that's equally near two
  spans is stored under the first, and sites with equal clearance go from west to east.
- A coordinate has to be within a million kilometers of zero, a kept point within 2,147 km of its
  span's first pole on each axis, and a span at most 2,000 km long.
- On the sheet, a point that's under half a millimeter to the left of the line is `right`.
- The `clearance` in a clear row is that of the vegetation in the span's corridor, or within its own
  figure as seen from above if that's wider. It's blank if there's none.
- A line break in a cell is an LF or a CR. A line of nothing but empty cells, which is how a spreadsheet
  saves a blank row, counts as blank.
- A pole that no wire names is ignored. A pole, or a span's wire, that's listed twice is refused.
- The CSV is safe to open in a spreadsheet: a name that looks like a formula gets a `'` before it, and
  a row of the list or the sheet that has a negative number is quoted.
- A cut's `height` is negative if its closest point is below all the ground in its square.
