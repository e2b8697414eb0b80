#!/usr/bin/env python3
# Runs five million points through the built program, which is enough to need its scratch file, and
# checks every byte of the records that come out. Give a number of spans to try another size.
import csv, os, random, struct, subprocess, sys

SPANS = int(sys.argv[1]) if len(sys.argv) > 1 else 80
POINTS_PER_SPAN = 62_500
PROGRAM = os.environ["PROGRAM"]

# Each span is 50 m long. Its survey has these same records, from an origin at its first pole.
rng = random.Random(1)
tile = struct.pack("<3iB", 25_000, 0, 7000, 3) + b"".join(
    struct.pack("<3iB", rng.randint(500, 49_500), rng.randint(-15_000, 15_000), height, label)
    for height, label in rng.choices([(0, 1), (4000, 3)], k=POINTS_PER_SPAN - 1)
)


def survey(span):
    axes = struct.pack("<IqIqIq", 1000, span * 50_000_000, 1000, 0, 1000, 0)
    return struct.pack("<8sQH", b"LASERSV1", POINTS_PER_SPAN, 13) + axes + tile


with open("poles.csv", "w") as poles, open("wires.csv", "w") as wires:
    poles.write("pole,x,y,z\nP0,0,0,0\n")
    wires.write("from,to,wire,from_height,to_height,offset,sag\n")
    for span in range(SPANS):
        poles.write(f"P{span + 1},{50 * (span + 1)},0,0\n")
        for name, offset in zip("ABC", (-1, 0, 1)):
            wires.write(f"P{span},P{span + 1},{name},10,10,{offset},1\n")

# The first survey comes through a pipe.
names = ["/dev/stdin"] + [f"{span}.survey" for span in range(1, SPANS)]
for span in range(1, SPANS):
    with open(names[span], "wb") as file:
        file.write(survey(span))

command = [PROGRAM, *"sort --poles poles.csv --wires wires.csv --out out".split(), *names]
rows = subprocess.check_output(command, input=survey(0)).decode().splitlines()[1:]
assert [row.split(",")[:4] for row in rows[:SPANS]] == [
    [str(span), "trim", "2.000", str(span)] for span in range(1, SPANS + 1)
]

# Each span's ends are covered by its neighbors' points, but nothing was flown beyond the line's.
assert [(cells[1], cells[3], cells[-1]) for cells in csv.reader(rows[SPANS:])] == [
    ("resurvey", "1", "no points in the square at -4.000 east -4.000 north"),
    ("resurvey", str(SPANS), f"no points in the square at {50 * SPANS}.000 east -4.000 north"),
]

# The sheet has the same trees, with a resurvey row after the first span's cut and the last's.
sheet = subprocess.check_output(command + ["--sheet"], input=survey(0)).decode().splitlines()[1:]
assert [cells[1] for cells in csv.reader([sheet.pop(1), sheet.pop()])] == ["resurvey"] * 2
assert sheet == [
    f"{span},trim,{span},P{span - 1} to P{span},right,25.000,25.000,2.000,B,"
    f"{50 * span - 25}.000,0.000,7.000,7.000,1,{span},,"
    for span in range(1, SPANS + 1)
]


def expect_refused(extra_surveys, env, exit_code, message):
    run = subprocess.run(command + extra_surveys, input=survey(1), env=env, capture_output=True)
    assert (run.returncode, run.stdout) == (exit_code, b"") and message in run.stderr, run.stderr


# Runs that fail late, with records already in the scratch file or with nowhere to put them, have to
# leave the output for the checks below. The first survey is moved, so that theirs would differ.
with open("cut.survey", "wb") as file:
    file.write(survey(1)[:-1])
expect_refused(["cut.survey"], os.environ, 1, b"counts 62500 points, but it has 62499")
if SPANS * POINTS_PER_SPAN > 1_000_000:
    no_scratch = {**os.environ, "TMPDIR": os.path.abspath("poles.csv")}
    expect_refused([], no_scratch, 3, b"can't write a scratch file")

with open("out", "rb") as file:
    _, span_count, point_count, index_size = struct.unpack("<8s3Q", file.read(32))
    assert (span_count, point_count) == (SPANS, SPANS * POINTS_PER_SPAN)
    file.read(index_size)
    for span in range(SPANS):
        assert file.read(len(tile)) == tile, f"span {span + 1} has the wrong records"
    assert file.read() == b""

shown = subprocess.check_output([PROGRAM, "show", "out", "--span", "2"], text=True)
assert shown.splitlines()[1:] == [
    f"{x / 1000 + 50:.3f},{y / 1000:.3f},{z / 1000:.3f},{'ground' if label == 1 else 'vegetation'}"
    for x, y, z, label in struct.iter_unpack("<3iB", tile)
]
