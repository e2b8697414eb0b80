# Notes

## Open questions
None.

## Rules that must always hold
1. A span is never clear if:
   - it has too few measurements;
   - a tree is too close to it, even one that's stored under another span;
   - a place where a tree could be too close shares its square with no ground or vegetation point that
     was read;
   - one of its wires fails the check against the wire points;
   - or one of its wires has its midpoint below all the ground points by its middle third.
2. A span is judged by its own clearance alone. Its status is the one that a run with that `--clearance`
   gives, whatever the other spans' figures are.
3. A point near the line is stored once, under the nearest span.
4. Coordinates never overflow when their origin changes. A point keeps its place, or the run is refused.
5. Header counts match the points exactly, in the files that are read and in the one that's written.
6. Every piece of vegetation that's too close is in one work site, and the closest sites come first.
7. Every point that's too close to a span is in exactly one of that span's cuts: on its side, between
   `from` and `to`, and no closer than its `clearance`. The order of the surveys never changes a cut.
8. Every span is on the sheet, with the same statuses as in the span file.
9. A failed run leaves my surveys as they were, and my earlier span file too, unless only printing the
   list failed. Then the file is whole and new, and the message says so. It's also whole and new after
   a run that's killed, or whose disk fails, at the very end of the save.
10. In a table that's accepted, each line that isn't blank is a row of its own.

## Other rules
### The command line
- An option that's given twice is refused, except for `--sheet`, which has no value to lose. So is a
  survey that's named twice.
- `--out` is refused if it can't be read to find out whether it's a survey.

### The tables
- A `clearance` cell is at most 2,000 km, as `--clearance` is. Spaces and tabs around a heading don't
  count, but a no-break space does.
- A line break in a cell is an LF or a CR. A line of nothing but empty cells, which is how a spreadsheet
  saves a blank row, counts as blank.
- A pole that no wire names is ignored. A pole, or a span's wire, that's listed twice is refused.

### The surveys
- Even `touch` on a survey while it's read refuses the run, but one that's replaced by a rename is read as
  it was.
- Equal records from overlapping surveys are all stored. They all count in a site's points, and toward
  the five that it takes to doubt a wire.
- The extra bytes of a longer record aren't kept.
- A coordinate has to be within a million kilometers of zero, a kept point within 2,147 km of its
  span's first pole on each axis, and a span at most 2,000 km long.

### Measuring
- Distances are rounded to the millimeter before they're compared. So on the sheet, a point that's under
  half a millimeter to the left of the line is `right`.
- The ends of a wire's middle third are rounded too, so on a 10 m wire it runs from 3.333 m to 6.667 m.
- The 10 cm between a patch's points is measured east-west and north-south, and either is enough. The
  earlier point is the one that counts, so the order of the surveys can decide a patch that has barely
  enough.
- A square's distance from a wire is measured to its nearest edge, even the east or north one.

### The list and the sheet
- Sites with equal clearance go from west to east.
- A site's or a cut's row names only spans that it's too close to, even if another span's wire is nearer.
- The `clearance` in a clear row is that of the vegetation in the span's corridor, or within its own
  figure as seen from above if that's wider. It's blank if there's none.
- A cut's `height` is negative if its closest point is below all the ground in its square.
- The CSV is safe to open in a spreadsheet: a name that looks like a formula gets a `'` before it, and
  a row of the list or the sheet that has a negative number is quoted.
