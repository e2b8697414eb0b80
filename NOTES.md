# Notes

## Open questions
- **How few measurements are too few?** SPEC.md gives no number. A total for the span would pass one
  whose middle was never flown, so each wire is cut into equal stretches of at most 5 m, and each side
  of each stretch needs 5 ground or vegetation points. Someone who knows the scanners should confirm that.
- **How near is "near the line", and how close is "close"?** They're taken as 15 m from a wire on the
  map, and under 3 m from a wire in space. The real clearance depends on the voltage, so both are options.

## Rules that must always hold
1. A span with too few measurements is never reported as clear.
2. A point near two spans is checked against both, so no span with a tree too close is reported as clear.
3. A point near the line is stored once, under the nearest span.
4. Coordinates never overflow when their origin changes. A point keeps its place, or the run is refused.
5. Header counts match the points exactly, in the files that are read and in the one that's written.
6. Every piece of vegetation that's too close is in one work site, and the closest sites come first.
7. A run that fails leaves my surveys and my earlier output as they were.
