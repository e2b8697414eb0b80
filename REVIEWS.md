# Reviews

## 2027-01-09, at f2f452a
I found one bug, which costs time. I found no answer that SPEC.md, README.md or NOTES.md rules out.

### Bug: one mistyped pole turns a run of seconds into minutes
**Input.** A town of 19,800 spans, with one ground point in each square meter:

    import struct
    with open("poles.csv", "w") as poles, open("wires.csv", "w") as wires, open("town", "wb") as town:
        poles.write("pole,x,y,z\n")
        wires.write("from,to,wire,from_height,to_height,offset,sag\n")
        town.write(struct.pack("<8sQH", b"LASERSV1", 4000 * 4000, 13))
        town.write(struct.pack("<IqIqIq", 10**6, 511_980 * 10**6, 10**6, 4_179_980 * 10**6, 10**6, 0))
        for x in range(4000):
            town.write(b"".join(struct.pack("<3iB", x, y, 0, 1) for y in range(4000)))
        for i in range(100):
            for j in range(100):
                poles.write(f"P{i}_{j},{512_000 + 40 * i},{4_180_000 + 40 * j},0\n")
                if i: wires.write(f"P{i - 1}_{j},P{i}_{j},mid,10,10,0,1\n")
                if j: wires.write(f"P{i}_{j - 1},P{i}_{j},mid,10,10,0,1\n")

Then one pole's x loses a digit, which makes four spans about 460 km long:

    sed 's/^P50_50,514000,/P50_50,51400,/' poles.csv > typo.csv
    tmp/main sort --poles typo.csv --wires wires.csv --out out town

**The right answer** is 19,796 clear spans and 4 to resurvey, in a few seconds. The table is allowed,
only four spans have changed, and README.md gives 12 s for a run of about this size.

**What it did.** It gave those statuses, after a long wait with no message.

| Run | Without the typo | With it |
|-|-|-|
| As above | 2.0 s | 74 s |
| With `--sheet` | 2.6 s | 124 s |
| The same tables, with 30 million points of ground and trees | 5.8 s | 132 s |

### Gaps for the owner to decide
README.md or NOTES.md allows each of these, so none is a bug. Unless it says otherwise, each has one 30 m
span with a level wire 10 m up, well-flown ground and the default options.

These give `clear` with no warning:
1. **A heading of `Clearance` or `clearance (m)` is ignored.** With 5 in that column, a tree at 4 m gives
   `clear,4.000`. So does `clearance` followed by a no-break space, which can't be seen. Should a heading
   that's nearly right be refused, or the summary say whether the column was found?
2. **Swapped heights pass the wire check,** since the two wires cross in the middle. With heights of 8 and
   14 in the table, and a well-measured wire that runs from 14 to 8, a tree that touches the real wire near
   the second pole gives `clear,5.687`. One height that's 2.9 m too high passes too. README.md's example of
   a wrong row that passes is only one that's near another wire.
3. **A smaller figure weakens the wire check.** With the real wire 2 m to one side and a tree 0.2 m from it,
   a figure of 3 gives `trim` and `resurvey`, but 1.5 gives `clear,2.200`. Should the search for wire
   points stay as wide when a span's figure is small?
4. **A thin survey passes if it's delivered again at a coarse scale.** One survey, and its copy at a scale
   of 0.25 m, each give `too few points in 6 of 12 patches`. Together they give `clear`.
5. **The owner has already accepted these,** and they behave as README.md says: a strip 3.8 m wide that
   wasn't flown, a wire that's confirmed by its neighbor's points, a wrong wire with only four points, an
   overhang, a missing vegetation file, and a damaged byte that turns a tree into ground.

These cost a flight or some data:

6. **A small figure needs a denser survey, and README.md doesn't say so.** Points in even rows 1.4 m apart,
   which it says are enough for the squares, give `clear` at 3 m. At 1.5 m they give `too few points in 12
   of 12 patches`, and raising `--square` doesn't help.
7. **With a figure above `--corridor`, a tree is on the list and not in the span file.** I saw that with a
   figure of 20 and a tree at 18 m. It's the open question in NOTES.md.
8. **`--out` replaces any file that isn't an input or a survey,** such as a file of notes, without asking.

### What I tried
- **Tables:** about 40 spellings of a `clearance` cell, figures at and 1 mm past a tree's distance, wires
  listed from both ends, short and long rows, repeated and padded headings, a byte-order mark, stray
  quotes, and names with formulas or line breaks.
- **Distances:** 5,000 trees against a separate search, on wires from 5 mm to 2 km long with sags of up to
  300 m. All agreed to the millimeter.
- **Limits:** 2,500 random runs at the edges of the grid and of each option. None panicked or was slow.
- **Files:** surveys that were empty, cut short, joined, piped, named twice, or renamed over or written over
  during a run. `--out` as a link, a pipe, a folder and an input. A span file as a survey, and the reverse.
  Six runs at once, four signals, a full or closed output, and a missing `$TMPDIR`.
- **Size:** 30 million points over 19,800 spans, with one work site across all of them, took 6 s, or 8 s
  with `--sheet`.
