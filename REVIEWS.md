# Reviews

## 2027-01-09, at f2f452a
I found one bug, which costs time. I found no answer that SPEC.md, README.md or NOTES.md rules out.

### Bug: one mistyped pole turns a run of seconds into minutes
**Input.** A town of 19,800 spans, with one ground point in each square meter:

    import struct
    with open("poles.csv", "w") as poles, open("wires.csv", "w") as wires, open("town", "wb") as town:
        poles.write("pole,x,y,z\n")
        wires.write("from,to,wire,from_height,to_height,offset,sag\n")
        town.write(struct.pack("<8sQH", b"LASERSV1", 4000 * 4000, 13))
        town.write(struct.pack("<IqIqIq", 10**6, 511_980 * 10**6, 10**6, 4_179_980 * 10**6, 10**6, 0))
        for x in range(4000):
            town.write(b"".join(struct.pack("<3iB", x, y, 0, 1) for y in range(4000)))
        for i in range(100):
            for j in range(100):
                poles.write(f"P{i}_{j},{512_000 + 40 * i},{4_180_000 + 40 * j},0\n")
                if i: wires.write(f"P{i - 1}_{j},P{i}_{j},mid,10,10,0,1\n")
                if j: wires.write(f"P{i}_{j - 1},P{i}_{j},mid,10,10,0,1\n")

Then one pole's x loses a digit, which makes four spans about 460 km long:

    sed 's/^P50_50,514000,/P50_50,51400,/' poles.csv > typo.csv
    tmp/main sort --poles typo.csv --wires wires.csv --out out town

**The right answer** is 19,796 clear spans and 4 to resurvey, in a few seconds. The table is allowed,
only four spans have changed, and README.md gives 12 s for a run of about this size.

**What it did.** It gave those statuses, after a long wait with no message.

| Run | Without the typo | With it |
|-|-|-|
| As above | 2.0 s | 74 s |
| With `--sheet` | 2.6 s | 124 s |
| The same tables, with 30 million points of ground and trees | 5.8 s | 132 s |

### Gaps for the owner to decide
README.md or NOTES.md allows each of these, so none is a bug. Unless it says otherwise, each has one 30 m
span with a level wire 10 m up, well-flown ground and the default options.

These give `clear` with no warning:
1. **A heading of `Clearance` or `clearance (m)` is ignored.** With 5 in that column, a tree at 4 m gives
   `clear,4.000`. So does `clearance` followed by a no-break space, which can't be seen. Should a heading
   that's nearly right be refused, or the summary say whether the column was found?
2. **Swapped heights pass the wire check,** since the two wires cross in the middle. With heights of 8 and
   14 in the table, and a well-measured wire that runs from 14 to 8, a tree that touches the real wire near
   the second pole gives `clear,5.687`. One height that's 2.9 m too high passes too. README.md's example of
   a wrong row that passes is only one that's near another wire.
3. **A smaller figure weakens the wire check.** With the real wire 2 m to one side and a tree 0.2 m from it,
   a figure of 3 gives `trim` and `resurvey`, but 1.5 gives `clear,2.200`. Should the search for wire
   points stay as wide when a span's figure is small?
4. **A thin survey passes if it's delivered again at a coarse scale.** One survey, and its copy at a scale
   of 0.25 m, each give `too few points in 6 of 12 patches`. Together they give `clear`.
5. **The owner has already accepted these,** and they behave as README.md says: a strip 3.8 m wide that
   wasn't flown, a wire that's confirmed by its neighbor's points, a wrong wire with only four points, an
   overhang, a missing vegetation file, and a damaged byte that turns a tree into ground.

These cost a flight or some data:

6. **A small figure needs a denser survey, and README.md doesn't say so.** Points in even rows 1.4 m apart,
   which it says are enough for the squares, give `clear` at 3 m. At 1.5 m they give `too few points in 12
   of 12 patches`, and raising `--square` doesn't help.
7. **With a figure above `--corridor`, a tree is on the list and not in the span file.** I saw that with a
   figure of 20 and a tree at 18 m. It's the open question in NOTES.md.
8. **`--out` replaces any file that isn't an input or a survey,** such as a file of notes, without asking.

### What I tried
- **Tables:** about 40 spellings of a `clearance` cell, figures at and 1 mm past a tree's distance, wires
  listed from both ends, short and long rows, repeated and padded headings, a byte-order mark, stray
  quotes, and names with formulas or line breaks.
- **Distances:** 5,000 trees against a separate search, on wires from 5 mm to 2 km long with sags of up to
  300 m. All agreed to the millimeter.
- **Limits:** 2,500 random runs at the edges of the grid and of each option. None panicked or was slow.
- **Files:** surveys that were empty, cut short, joined, piped, named twice, or renamed over or written over
  during a run. `--out` as a link, a pipe, a folder and an input. A span file as a survey, and the reverse.
  Six runs at once, four signals, a full or closed output, and a missing `$TMPDIR`.
- **Size:** 30 million points over 19,800 spans, with one work site across all of them, took 6 s, or 8 s
  with `--sheet`.

## 2027-01-09, a second review, at 5a08546
I looked where the first review didn't, and found one more bug that costs time. I found no answer that
SPEC.md, README.md or NOTES.md rules out.

### Bug: a wide `--corridor` takes minutes to give the answer that a narrow one gives in seconds
**Input.** A town of 1,740 spans, 1.2 km across, with 5.76 million points and no mistake in it:

    import struct
    with open("poles.csv", "w") as poles, open("wires.csv", "w") as wires, open("town", "wb") as town:
        poles.write("pole,x,y,z\n")
        wires.write("from,to,wire,from_height,to_height,offset,sag\n")
        town.write(struct.pack("<8sQH", b"LASERSV1", 2400 * 2400, 13))
        town.write(struct.pack("<IqIqIq", 500_000, -20 * 10**6, 500_000, -20 * 10**6, 10**6, 0))
        for x in range(2400):
            for y in range(2400):
                is_tree = (x + y) % 3 == 0
                town.write(struct.pack("<3iB", x, y, 5 * is_tree, 3 if is_tree else 1))
        for i in range(30):
            for j in range(30):
                poles.write(f"P{i}_{j},{40 * i},{40 * j},0\n")
                if i: wires.write(f"P{i - 1}_{j},P{i}_{j},mid,10,10,0,1\n")
                if j: wires.write(f"P{i}_{j - 1},P{i}_{j},mid,10,10,0,1\n")

No option says "keep every point", so a user who wants a merged file with nothing dropped widens the
corridor:

    tmp/main sort --poles poles.csv --wires wires.csv --out out --corridor 1000 town

**The right answer** is 1,740 clear spans and all the points kept, in a few seconds. Every point is within
30 m of a wire, so `--corridor 30` gives the same span file and list, byte for byte. `--help` allows up to
2,000 km, and README.md's "Speed" doesn't name the corridor as a cost.

**What it did.** It gave that answer after nearly five minutes, with no message.

| `--corridor` | 30 | 100 | 500 | 1000 |
|-|-|-|-|-|
| Time | 2.3 s | 12 s | 136 s | 288 s |

A straight line has it too. With 5 million points over 400 spans of three wires, a corridor of 30 took
1.5 s, and one of 2000000 took 119 s to print the same list.

### Gaps for the owner to decide
None is a bug, since the documents allow each. Unless it says otherwise, each has one 30 m span with a level
wire 10 m up, well-flown ground and the default options.

These give `clear` with no warning:
1. **A wire that's left out of the table isn't noticed,** however well it was measured. With 301 wire points
   on a second wire 6.5 m up, a tree 0.1 m from it gives `clear,3.600`. README.md doesn't list this. Should
   many wire points that are far from every listed wire cause a resurvey?
2. **Ditto marks in a column of notes drop rows.** If two rows in a hand-typed wires table each end in `,"`,
   CSV takes the second row as part of the first one's note. A span of three wires lost its lowest, and
   `trim,0.100` became `clear,4.100`. A whole span can go the same way, and the later ones are renumbered.
   Should a cell that holds a line break be refused, or the summary count the wires?
3. **One survey with its heights on another datum passes beside a good one.** The first has the ground and
   the wire. The second has the same ground and a tree 0.1 m from the wire, all 30 m too low. That gives
   `clear,30.100`, though the two disagree on the ground by 30 m.
4. **A wire under the ground is clear, if the survey has no wire points.** With the poles' `z` left at 0 and
   the ground at 100, a tree at the real wire gives `clear,99.900`. A height of -10 and a sag of 150 pass
   too. Should a wire that's below the measured ground cause a resurvey?
5. **An offset with the wrong sign passes once it's over half the clearance.** That's an easy slip in a row
   that's listed from the other end. With a well-measured wire, 1.4 for -1.4 gives `resurvey`, but 1.6 for
   -1.6 gives `clear,3.300` for a tree 0.1 m from the real wire.
6. **A survey that adds nothing isn't named.** A vegetation file with no records, or with all of them 5 km
   from the line, passes beside a good ground file. The summary counts only all the surveys together.
7. **A wires table that's cut short in its last cell is accepted.** A sag of `1.8` cut to `1`, with no wire
   points, turned `trim,2.700` into `clear,3.500`.

These cost a flight, or mislead a crew:

8. **A very short span seldom passes.** At the 3 random points per square meter that README.md asks for, a
   0.5 m span needed a resurvey in 86 of 100 surveys, and a 1 m span in 9.
9. **A line that crosses overhead causes a resurvey,** if the span's own wire gave no points. The note is
   `wire mid is 10.000 m from the nearest wire point`, though the table is right.
10. **The sheet's total isn't the length of the work.** A 10 m hedge under the line counts as 20 m, and a
    crown 2 m wide just past the last pole counts as 0 m.
11. **One stray ground point sets a cut's `height`.** One at -40 m made an 8 m tree 48 m tall.

### What I tried
- **Ties:** 600 lines with the poles, wires and points on a half-meter lattice around the grid's zero, so
  that many fall exactly on an edge or a limit. All agreed with test/model.py, whose own lines seldom tie.
- **The ticket's "same answers as today":** 300 of those, with no `clearance` column, gave the same bytes as
  the program at 967bf57, with and without `--sheet`.
- **`show`:** about 2,900 span files that were cut short or had an extreme number written into them. None
  panicked.
- **Tables:** other line endings and encodings, semicolons, blank rows, a table joined to itself, the two
  tables swapped, and names that look like numbers or hold control characters.
- **Files:** 20,000 surveys in one run, one of 4.8 GB with the longest records, and one that trickles through
  a pipe. Names of 255 bytes or not in UTF-8, `--out` through `..` and a dangling link, a relative or linked
  `$TMPDIR`, and a limit on file size, which left the old span file whole.
- **Size:** very small and large `--square` and `--site-gap`, and `--min-points 1000`, were all quick. Two
  unlikely inputs were slow. A `clearance` column in millimeters took 49 s in place of 1 s on 400 spans. One
  unbroken hedge took 8 s along 50,000 spans, 26 s along 100,000 and 94 s along 200,000.
