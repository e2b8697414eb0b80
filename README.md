# spansort
Merges laser surveys that have different scales, origins and record lengths, and files the points
near a power line by span. It saves one indexed file, and prints a work list that starts where trees
come closest. [FORMATS.md](FORMATS.md) describes both binary formats.

## Try it
    stet build -o tmp/spansort
    python3 example/make_surveys.py tmp
    tmp/spansort sort --poles example/poles.csv --wires example/wires.csv \
      --out tmp/line.spans tmp/west.survey tmp/east.survey

The list is CSV on standard output, and a summary goes to standard error.

    rank,status,clearance,span,poles,wire,x,y,z,points,other_spans,note
    1,trim,0.946,1,P1 to P2,right,512018.410,4179998.340,108.490,269,,5.250 m east-west by 3.560 m north-south
    2,trim,1.288,2,P2 to P3,left,512040.520,4180003.280,109.924,300,1,4.276 m east-west by 3.444 m north-south
    ,resurvey,,4,P4 to P5,,,,,,,too few points in 16 of 36 patches
    ,clear,5.492,3,P3 to P4,left,512090.697,4180035.388,108.207,,,

- **trim** is a work site, with its closest point. `other_spans` are the other spans that it's too close to.
- **resurvey** is a span with too few measurements. It may have work sites as well.
- **clear** is a span that was measured well and has no close tree, with its closest vegetation.

To read the file's index, or one span's points:

    tmp/spansort show tmp/line.spans
    tmp/spansort show tmp/line.spans --span 2

## The line
Lengths are in meters, with at most three decimals, on the same grid as the surveys.
- [poles.csv](example/poles.csv) gives each pole's name and the position of its foot.
- [wires.csv](example/wires.csv) has a row for each wire between two poles: its height above each
  foot, its `offset` to the right when looking from `from` to `to`, and its `sag` at the middle.
  A wire hangs as a parabola. The line may branch, and spans are numbered as they first appear.

| Option | Default | Meaning |
|-|-|-|
| `--clearance` | 3 | Vegetation nearer than this to a wire, in any direction, needs trimming. |
| `--corridor` | 15 | Points within this of a wire, as seen from above, are kept. It can't be under the clearance. |
| `--site-gap` | 2 | The map is cut into squares of this size. Touching squares with close vegetation are one site. |
| `--min-points` | 5 | The points that each patch needs. |

Each wire is cut into equal stretches of at most 5 m. A *patch* is the land on one side of a stretch,
as wide as the clearance. Only ground and vegetation count, and points in the same 10 cm square count
once. One thin patch is enough to keep its span from being clear.

The exit code is 0 for a finished run, whatever it found, 1 for a bad input, 2 for a wrong command
line and 3 if output couldn't be written.

25 million points over 400 spans took 4 s and 23 MB. Memory grows with the line and the land to trim:
10 million shuffled points over 20,000 spans took 18 s and 490 MB. Past a million kept points, it
needs 13 bytes for each in `$TMPDIR`.

## What's proved
- **Coordinates never overflow.** A survey's point lands on the nearest millimeter for any scale and
  origin, and a stored record decodes to the same point. Each step refuses just the points that don't
  fit or have an unknown label. Reading the scales and origins from the header is only tested.
- **A span with too few measurements is never clear,** in the index or the list's rows. A point counts
  at most once for each wire, in its own patch, and wire returns never count.
- **A point is checked against every span that it's near,** and is given to the nearest. No vegetation
  that was checked against a clear span is too close to any of its wires.
- **The counts agree.** A filed record is counted once, each span's count matches the bytes kept for
  it, and the index's counts and offsets add up to its total.
- **Work sites are in order of clearance,** and their counts add up to the close points that were added.
- **Nothing is saved after a survey is refused,** and no list is printed unless the file was saved.

## What's only tested
The proofs take the geometry as given: distances to a wire, which patch a point is in, and that the
rectangle around a span holds its whole corridor. That's tested, as are which points form a site,
reading the tables, and the bytes and text that finally come out. test/model.py compares whole runs
with a separate, slow model. Simulated kills, power cuts and disk failures leave the span file either
old or new. A survey's count is checked against its records on every run.
