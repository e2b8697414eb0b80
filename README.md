# spansort
spansort finds the trees that have grown too close to a power line. It's a command for a tree trimming
contractor, whose office uses it to plan the work and to tell each crew where to cut.

The contractor has the line flown with a laser scanner, and receives *surveys*: files of millions of
measured points, each labeled as ground, wire or vegetation. spansort reads those with two tables that
say where the poles stand and how the wires hang. It works by *span*, which is the stretch of line
between two poles. Each span has a *clearance*, which is the room that its wires need, and any vegetation
nearer than that has to be trimmed.

A run prints a work list, which starts where the trees come closest. The list also says which spans are
clear, and which weren't measured well enough to tell. The run saves the points near the line in one
*span file*, sorted by span, even if the surveys used different scales and origins.
[FORMATS.md](FORMATS.md) describes the surveys and the span file.

## Make a work list
You need Stet to build the program, and Python 3 for this example. Run these commands in the project's
top folder. They build the program, make up two surveys of the four spans in example/, and sort them.

    stet build -o tmp/spansort
    python3 example/make_surveys.py tmp
    tmp/spansort sort --poles example/poles.csv --wires example/wires.csv \
      --out tmp/line.spans tmp/west.survey tmp/east.survey

The list is printed as CSV on standard output:

    rank,status,clearance,span,poles,wire,x,y,z,points,other_spans,note
    1,trim,0.946,1,P1 to P2,right,512018.410,4179998.340,108.490,269,,5.250 m east-west by 3.560 m north-south
    2,trim,1.288,2,P2 to P3,left,512040.520,4180003.280,109.924,300,1,4.276 m east-west by 3.444 m north-south
    ,resurvey,,4,P4 to P5,,,,,,,too few points in 16 of 36 patches
    ,clear,5.492,3,P3 to P4,left,512090.697,4180035.388,108.207,,,

Each row has one of three statuses:
- A **trim** row is a *work site*, which is a group of vegetation that's too close. The row gives the site's
  closest point, and its `clearance` is how far that point is from the wire, in meters. `other_spans` are
  the other spans that the site is too close to.
- A **resurvey** row is a span that the surveys can't vouch for, and the note says why. The span may have
  work sites as well.
- A **clear** row is a span that was measured well and has no close tree. The row gives its closest
  vegetation. Read [how a span can be wrongly clear](#how-a-span-can-be-wrongly-clear) before you rely on it.

A summary goes to standard error:

    Points: 63178 read, 31167 kept. Work sites: 2.
    Spans: 1 clear, 2 trim, 1 resurvey, 0 trim and resurvey.

`--out` can't be an input, or any other file that starts as a survey does. Any other file is replaced.
Don't send the list to the span file's own name. `--out x > x` loses the list, and still exits with 0.

The `show` command prints the span file's index, or one span's points:

    tmp/spansort show tmp/line.spans
    tmp/spansort show tmp/line.spans --span 2

The exit code is 0 for a finished run, whatever it found, 1 for a bad input, 2 for a wrong command
line and 3 if output couldn't be written.

## A crew's sheet
With `--sheet`, `sort` prints the work span by span, in place of the list. The span file is the same.
For the example above, it prints this:

    rank,status,span,poles,side,from,to,clearance,wire,x,y,z,height,points,site,other_spans,note
    1,trim,1,P1 to P2,right,15.470,20.720,0.946,right,512018.410,4179998.340,108.490,8.040,269,1,,
    1,trim,1,P1 to P2,left,37.090,40.000,2.002,left,512039.340,4180002.900,110.270,9.310,111,2,2,
    2,trim,2,P2 to P3,left,0.792,5.002,1.288,left,512040.520,4180003.280,109.924,8.923,271,2,1,
    ,resurvey,4,P4 to P5,,,,,,,,,,,,,too few points in 16 of 36 patches
    ,clear,3,P3 to P4,,,,5.492,left,512090.697,4180035.388,108.207,,,,,

The summary gains a last line, with the sum of `to` less `from`: `Cuts: 3, 12.370 m in all.`

Each **trim** row is a *cut*: vegetation that's too close to that span's wires, on one side, with no step
along the line of more than `--site-gap`. A point that's too close to two spans counts in both, and a
tree under the line may make a cut on each side.
- `side` is as seen from the first of the `poles`, looking toward the second. A point on the straight
  line between them is `right`.
- `from` and `to` are measured along that line from the first pole, and stop at the poles.
- `clearance`, `wire`, `x`, `y` and `z` give the cut's closest point. `site` is the rank, in the list, of
  the work site that holds that point.
- `height` is how far that point is above the lowest ground point in its square (`--square`), even one
  that's outside the corridor. It's blank if the square has no ground.
- `other_spans` are the other spans that any of the cut's `points` are too close to.

Spans with cuts come first, by their least clearance and then by number, and `rank` numbers them. A
span's cuts go by `from`, with left before right. If a **resurvey** row follows them for the same span,
there may be more to cut. Then come the list's other resurvey rows, and its clear rows.

## The tables and the options
Lengths are in meters, with at most three decimals, on the same grid as the surveys. Each row is one line.
A table is refused if any cell has a line break, even a note in a column that's ignored, since that's
what two ditto marks (`"`) make of the rows between them.
- [poles.csv](example/poles.csv) gives each pole's name and the position of its foot.
- [wires.csv](example/wires.csv) has a row for each wire between two poles: its height above each
  foot, its `offset` to the right when looking from `from` to `to`, and its `sag` at the middle.
  A wire hangs as a parabola. The line may branch, and spans are numbered as they first appear.
- The wires table may also have a `clearance` column, for spans that need more or less room than others:

      from,to,wire,from_height,to_height,offset,sag,clearance
      A,B,mid,10,10,0,0,5
      B,C,mid,10,10,0,0,
      C,D,mid,10,10,0,0,1.5

  A figure has to be above zero. A blank cell, or a table without the column, stands for `--clearance`.
  **A span's clearance is the largest among its wires,** whichever end they're listed from, so with the
  default, wires of 1.5 and blank make a span of 3. Vegetation nearer than that to any of the span's wires
  is too close to it, and "the clearance" in the checks below is that figure too. The `clearance` in a
  printed row is always a measured distance.

  A table without the column is refused if another heading has that word in it, in any capitals, as
  `Clearance` and `clearance (m)` do. A table that has the column may have any others.

These options change the checks.

| Option | Default | Meaning |
|-|-|-|
| `--clearance` | 3 | Vegetation nearer than this to a wire, in any direction, needs trimming, unless the wires table gives its span another figure. |
| `--corridor` | 15 | Points within this of a wire, as seen from above, are kept. It can't be under `--clearance`. A span with a larger figure is still checked that far out, but the points beyond the corridor aren't kept. |
| `--site-gap` | 2 | The map is cut into squares of this size. Touching squares with close vegetation are one site. On the sheet, a longer step starts a new cut. |
| `--min-points` | 5 | Each patch of land beside a wire needs this many points. |
| `--square` | 2 | The map is cut into squares of this size. Each one near a wire needs a point. |
| `--wire-tolerance` | 1 | A wire may be this far from the nearest of its wire points. |

## When a span needs a resurvey
A span has at most one resurvey row, whose note is the first of these that applies.

- `wire mid is 5.352 m from the nearest wire point`. Each wire is checked against the points labeled
  wire that lie along its middle third and within the clearance to either side, as seen from above,
  edges included. It fails if there are at least five, and the nearest is more than `--wire-tolerance`
  from it in space. The note names the span's first such wire in the table. Look for a mistake in the
  tables, or in the survey's heights. Trees are still measured against the table's wires.
- `wire mid is 90.000 m below the ground`. The ground points are taken along the same strip. If there are
  any, and the lowest is higher than the wire's midpoint, the note gives the difference for the span's
  first such wire. The midpoint is rounded to the millimeter, with halves going up. Look at the poles' `z`
  and the sag. Here too, trees are still measured against the table's wires.
- `too few points in 16 of 36 patches`. Each wire is cut into equal stretches of at most 5 m. A *patch*
  is the land on one side of a stretch, as wide as the clearance. Only ground and vegetation count, and
  a point that's under 10 cm from one that was counted doesn't. One thin patch is enough.
- `no points in the square at 14.000 east 6.000 north`. The squares start from the grid's zero, and
  include their west and south edges. A span needs each one that has any part nearer than the clearance
  to one of its wires, as seen from above, including around the wire's ends. Each must hold a ground or
  vegetation point, which counts whichever span stores it, and even outside the corridor. The note gives
  the south-west corner of the westernmost empty square, and the southernmost of those.

## How a span can be wrongly clear
The tables may be wrong in a way that the checks miss:
- **A wire that's left out of the table isn't noticed,** however well it was measured.
- **Swapped heights pass the wire check,** since it covers only the middle third, where the listed wire
  crosses the real one. One height that's nearly 3 m too high can pass too.
- **A wire is confirmed by any one nearby wire point, even a neighbor's.** So a wrong row can pass if it
  puts its wire near another.
- **With fewer than five wire points, the table is trusted.** That happens when the real wire is more than
  the clearance to one side, so a small clearance weakens the check. An offset with the wrong sign passes
  once it's over half the clearance.
- **Poles that are listed too high, or only a little too low, still pass without wire points.** The ground
  only shows up a wire whose midpoint is under all of it, so one stray low ground point hides that too.
- **A misspelled heading like `clearence` is ignored,** as any other column is. Every span then gets
  `--clearance`.
- **A table that's cut short in its last cell is accepted,** so a sag of `1.8` can be read as `1`.

So may the surveys:
- **A hole can pass if it empties no whole square.** With the default, that's a strip just under 4 m
  wide along the grid, a little more at a slant, or a round hole up to 5.6 m across. Those grow in
  proportion to `--square`.
- **An overhang is judged only by its measured points.** A scanner sees mostly the top of a crown, so
  its underside may be nearer than any point shows.
- **A missing vegetation file can't be detected.** Well-measured bare ground is clear, so if the trees
  come in a file of their own and it's left out, the line looks as if it had none. Nor is a survey named
  if it's empty or far from the line, since the summary counts all the surveys together.
- **A survey whose heights are on another datum passes beside a good one.** Its trees are measured at the
  wrong height, even if the two disagree on the ground by 30 m.
- **A thin survey can pass if it's delivered again at a coarse scale.** At a scale such as 0.25 m, the
  copy's points move far enough to count as new ones.
- **No file has a checksum,** so a damaged byte that turns a tree into ground isn't noticed.

## What can cost a flight or mislead a crew
These can send a span for a resurvey that it doesn't need:
- **The default square needs about 3 ground or vegetation points per square meter,** if they fall at
  random. Chance alone then leaves a square empty on about one 50 m span in 1,000. At 2 points it's one
  span in 20, and at 1 point it's most of them. Points in even rows can be up to 1.4 m apart. For a thinner
  survey, raise `--square`.
- **A small clearance needs a denser survey,** since its patches are narrower. Rows 1.4 m apart are enough
  at 3 m, but not at 1.5 m, and raising `--square` doesn't help.
- **A very short span seldom passes.** At 3 random points per square meter, a span of 0.5 m needed a
  resurvey 86 times in 100, and one of 1 m needed it 9 times.
- **Open water may return no points,** so a span over it can need a resurvey however often it's flown.
- **A line that crosses overhead fails the wire check,** if the span's own wire gave no points.

These can mislead a crew:
- **The sheet's total isn't the length of the work.** A 10 m hedge under the line counts on both sides, as
  20 m, and a crown just past the last pole counts as 0 m.
- **One stray low ground point sets a cut's `height`.** A point 40 m down makes an 8 m tree 48 m tall.
- **A tree can be on the list and not in the span file,** if its span's clearance is above `--corridor`.

## Speed
25 million points over 400 spans took 4 s and 25 MB. Memory grows with the line and the land to trim:
10 million shuffled points over 20,000 spans took 12 s and 345 MB. It also grows with a very small
`--square`: at 1 mm, the 25 million took 8 s and 300 MB. Past a million kept points, it needs 13 bytes
for each in `$TMPDIR`.

A few very long spans cost little: a town of 19,800 spans and 16 million points took under 3 s, with or
without a pole that's 460 km out of place. So does a wide `--corridor`: a town of 1,740 spans and 5.76
million points took 1.6 s at 30 m, and 1.8 s at 2,000 km.

`--sheet` keeps a little more for each square near a wire and each `--site-gap` of close vegetation, and
nothing for each point. With a hedge all along 400 spans, 25 million points took about 10% longer, and
46 MB in place of 37 MB. On 20,000 such spans it added 40% to both.

Two unlikely inputs are still slow:
- **A huge clearance on every span,** since every point within it is checked against that span. A
  `clearance` column that was typed in millimeters took 49 s in place of 1 s on 400 spans.
- **One unbroken hedge along very many spans.** It took 8 s along 50,000 spans, and 94 s along 200,000.

## What's proved
The compiler proves these rules for every input. They rely on the jobs that the next section lists, and
above all on the program's geometry. Here a *tree* is any one point that's labeled vegetation.

- **Coordinates never overflow.** A survey's point lands on the nearest millimeter for any scale and
  origin in its header, and a stored record decodes to the same point. A point is refused only if it's
  out of range or has an unknown label.
- **A span's clearance is the largest in its own rows of the table,** with the default for a blank. The
  rules below hold for each span's own figure, even one above the corridor.
- **A span with too few measurements is never clear,** and it always has a resurvey row. A patch's
  measurements are ground or vegetation points that were read, and are at least 10 cm apart.
- **A span with unflown land is never clear.** On a clear span, every place where a tree would be too
  close by more than 2 mm shares its square with a ground or vegetation point that was read.
- **A span is never clear if one of its wires fails the check** against all the wire points that were
  read, and it always has a resurvey row.
- **A span is never clear if one of its wires is below the ground,** by all the ground points that were read,
  and it always has a resurvey row.
- **A span with a tree too close is never clear,** wherever the tree is stored. A point is checked against
  every span that it could be too close to, and a narrow corridor can't hide a tree that's too close.
- **Every tree that's too close is in a work site.** The site names each span that the tree is too close
  to, and its `clearance` is no more than the tree's. The sites' `points` add up to the number of such
  trees, and each site's closest point is one of them.
- **The list is complete.** It starts with a row for each site, in order of clearance, and each clear
  span has a clear row. A finished run has printed the list, or with `--sheet`, the sheet.
- **Every tree that's too close to a span is in exactly one of that span's cuts.** It's on the cut's side,
  between `from` and `to`, and no closer than the cut's `clearance`.
- **Every span is on the sheet, with the same statuses as in the span file's index.** It has a trim,
  resurvey or clear row if its status calls for one, and not otherwise.
- **A point in the corridor is filed once,** under the nearest span, however wide the corridor is, and no
  other point is filed.
- **The counts agree.** A survey is accepted only if it has exactly the records that its header counts,
  provided that it doesn't change while it's read. The index and the list take in the points of every
  survey. The index counts each span's kept points, and is followed by as many records as its header
  says. Each span's records are where its entry says, provided that the scratch file gives back what was
  written to it.
- **The span file isn't saved if a survey is refused,** or before all have been read, and no list is
  printed unless it was saved. No file is written but the scratch file and `--out`, which was first
  checked to be none of the inputs.

## What's only tested
The proofs rely on these jobs, which are only tested:
- **The geometry.** The proofs take the program's word for where a wire hangs, how far a point is from it,
  how it's cut into patches and thirds, and where a point lies along a span and on which side.
- **Reading the inputs.** That covers the options and the tables' cells, putting each wire in the right span
  whichever end it's listed from, passing all that on to the checks, and accepting a good survey's header.
- **The last step of the output.** The proofs cover the index and the rows as the program builds them. They
  don't cover the names and notes in a row, turning it all into bytes and CSV text, or getting those bytes
  onto the disk.

These rules are only tested too:
- Land that wasn't flown can't hide a tree that's too close by 2 mm or less.
- Only a needed, empty square causes a resurvey for unflown land. A good wire never causes a resurvey, and
  only a buried one is said to be below the ground.
- Changing one span's clearance never changes another's status.
- Sites are grouped by `--site-gap`, and a site's note gives its size.
- Cuts are split by `--site-gap`, and the order of the surveys never changes one. A cut's other cells and
  the order of the sheet's rows are as described above.
- A point that's equally near two spans is stored under the first.
- An `--out` that's some other survey is refused.
- `show` prints what's in the span file.
- Kills, power cuts and disk failures leave the span file either old or new, and never a part of one. A run
  that's refused leaves the old one. One that only fails to print the list leaves the whole new one, and
  says so. A kill or a disk failure at the very end of the save leaves it too.

Every run also checks for a malformed survey, table or option, and stops at one without skipping
anything. It stops as well if a survey's size or time changes while it's read, or if the scratch file has
been cut short. Other damage to the scratch file would go unnoticed.

## Run the checks
`stet prove --thorough` proves the rules, and `stet test --thorough --scripts` runs all the tests.
- Each module's tests are beside it in src/. Generated tables check that each line is a row, and that a
  heading with the word `clearance` is either used or refused.
- The tests in src/runs/ run the whole command on a simulated machine, where its disk and power can fail.
- test/model.py compares the whole span file, every cell of the list and the sheet, and the summary with
  a separate, slow model. Its 220 random lines have random options, sags of up to 25 m, wires listed
  from either end, and repeated surveys. They reach each of the four reasons for a resurvey. Each
  line's cuts are also checked with its surveys in reverse order. 80 have a `clearance` column, some
  all blank, and there each span's status is also compared with a run of the whole line at its figure.
- test/towns.py times the two towns above, and test/corridors.py times wide corridors on 24 random lines.
- test/large.py checks every record of a run that needs the scratch file, and that run's sheet.
