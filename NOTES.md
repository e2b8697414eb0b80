# Notes

## Open questions
- **Should a span be clear when some of the land around it wasn't flown?** It can be now, in two ways.
  A patch's points may be bunched: a survey with a 9 m gap across the line was clear, and so was a
  strip 40 cm wide under the wire. And nothing is asked of the land beyond a wire's ends, as past the
  last pole or outside a corner, though a tree there can be too close. Smaller patches, and patches
  around the ends, would narrow both gaps, but would send more spans for a new survey.
- **Should the tables be checked against the surveys?** They're trusted now, so a mistake in them can
  make a span clear with no warning. A tree 1 m from a wire was clear when the sag was typed as 15, and
  one at 0.5 m when the survey's heights were 30 m off the poles'. A span could be flagged if ground is
  measured above its wire, or its wire returns are far from it. That needs a tolerance for stray points.
- **Should a run keep the earlier span file if its list can't be printed?** Rule 7 says so, but the
  list is printed after the save, so such a run exits with 3 and has replaced the file with a whole new
  one. Its message says that. Printing first would keep rule 7, but a list could then go out for a file
  that's never saved, and `| head` could cancel the save.
- **How few measurements are too few?** SPEC.md gives no number. A total for the span would pass one
  whose middle was never flown, so each wire is cut into equal stretches of at most 5 m, and each side
  of each stretch needs 5 ground or vegetation points. Someone who knows the scanners should confirm that.
- **How near is "near the line", and how close is "close"?** They're taken as 15 m from a wire on the
  map, and under 3 m from a wire in space. The real clearance depends on the voltage, so both are options.
- **Should a branch high above a wire count as too close?** Only its distance counts now. A scanner
  sees mostly the top of a crown, so the underside of an overhang may be nearer than any point shows.
- **Can ground and vegetation come in separate files?** Well-measured bare ground is clear, so leaving
  out a file that has all the vegetation can't be told from a line with no trees.
- **Should the files have checksums?** None has one. A damaged byte in the scratch file can move a point
  in the span file with no warning, though the list and the statuses stay right. Checking that file alone
  would leave the same gap in the surveys and the span file, whose formats would have to change.

## Rules that must always hold
1. A span with too few measurements is never reported as clear.
2. A point near two spans is checked against both, so no span with a tree too close is reported as clear.
3. A point near the line is stored once, under the nearest span.
4. Coordinates never overflow when their origin changes. A point keeps its place, or the run is refused.
5. Header counts match the points exactly, in the files that are read and in the one that's written.
6. Every piece of vegetation that's too close is in one work site, and the closest sites come first.
7. A run that fails leaves my surveys and my earlier output as they were.

## Other rules
- One bad record, or a count that's off by one, refuses the whole run. Nothing is skipped.
- So does a survey file whose size or time changes while it's read, even by `touch`. One that's replaced
  by a rename is read as it was.
- Equal records from overlapping surveys are all stored, and all count in a site's points. Naming the
  same file twice is refused.
- A point isn't counted in a patch if it's under 10 cm, both east-west and north-south, from one that
  was counted earlier. So a copy at a scale under 10 cm doesn't count again in the same patch, and the
  order of the surveys can decide a patch that has barely enough.
- `--out` can't be an input, any other file that starts as a survey does, or a file that can't be read
  to find that out. Any other file is replaced.
- An option that's given twice is refused. A run has one table of poles and one of wires.
- The extra bytes of a longer record aren't kept.
- Distances are rounded to the millimeter before they're compared. A point that's equally near two
  spans is stored under the first, and sites with equal clearance go from west to east.
- A coordinate has to be within a million kilometers of zero, a kept point within 2,147 km of its
  span's first pole on each axis, and a span at most 2,000 km long.
- A clear span's clearance is that of the vegetation in its corridor, and is blank if there's none.
- A pole that no wire names is ignored. A pole, or a span's wire, that's listed twice is refused.
- The CSV is safe to open in a spreadsheet: a name that looks like a formula gets a `'` before it, and
  a row of the list that has a negative number is quoted.
