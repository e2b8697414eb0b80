#!/usr/bin/env python3
# Runs five million points through the built program, which is enough to need its scratch file, and
# checks every byte of the records that come out. Give a number of spans to try another size.
import csv, os, random, struct, sys
from helpers import program
from helpers.program import GROUND, RECORD, VEGETATION

SPANS = int(sys.argv[1]) if len(sys.argv) > 1 else 80
POINTS_PER_SPAN = 62_500

# Each span is 50 m long. Its survey has these same records, from an origin at its first pole.
rng = random.Random(1)
tile = RECORD.pack(25_000, 0, 7000, VEGETATION) + b"".join(
    RECORD.pack(rng.randint(500, 49_500), rng.randint(-15_000, 15_000), height, label)
    for height, label in rng.choices([(0, GROUND), (4000, VEGETATION)], k=POINTS_PER_SPAN - 1)
)


def header(span):
    return program.survey_header(POINTS_PER_SPAN, origins=(span * 50_000_000, 0, 0))


program.write_poles([f"P{pole}", 50 * pole, 0, 0] for pole in range(SPANS + 1))
program.write_wires(
    [f"P{span}", f"P{span + 1}", name, 10, 10, offset, 1]
    for span in range(SPANS)
    for name, offset in zip("ABC", (-1, 0, 1))
)

# The first survey comes through a pipe.
names, piped = ["/dev/stdin"] + [f"{span}.survey" for span in range(1, SPANS)], header(0) + tile
for span in range(1, SPANS):
    program.write_survey(names[span], header(span), [tile])

rows = program.sort(names, input=piped)[0].splitlines()[1:]
assert [row.split(",")[:4] for row in rows[:SPANS]] == [
    [str(span), "trim", "2.000", str(span)] for span in range(1, SPANS + 1)
]

# Each span's ends are covered by its neighbors' points, but nothing was flown beyond the line's.
assert [(cells[1], cells[3], cells[-1]) for cells in csv.reader(rows[SPANS:])] == [
    ("resurvey", "1", "no points in the square at -4.000 east -4.000 north"),
    ("resurvey", str(SPANS), f"no points in the square at {50 * SPANS}.000 east -4.000 north"),
]

# The sheet has the same trees, with a resurvey row after the first span's cut and the last's.
sheet = program.sort([*names, "--sheet"], input=piped)[0].splitlines()[1:]
assert [cells[1] for cells in csv.reader([sheet.pop(1), sheet.pop()])] == ["resurvey"] * 2
assert sheet == [
    f"{span},trim,{span},P{span - 1} to P{span},right,25.000,25.000,2.000,B,"
    f"{50 * span - 25}.000,0.000,7.000,7.000,1,{span},,"
    for span in range(1, SPANS + 1)
]


def expect_refused(extra_surveys, env, exit_code, message):
    moved = header(1) + tile
    printed = program.sort(names + extra_surveys, exit_code=exit_code, input=moved, env=env)
    assert printed[0] == "" and message in printed[1], printed


# Runs that fail late, with records already in the scratch file or with nowhere to put them, have to
# leave the output for the checks below. The first survey is moved, so that theirs would differ.
program.write_survey("cut.survey", header(1), [tile[:-1]])
expect_refused(["cut.survey"], os.environ, 1, "counts 62500 points, but it has 62499")
if SPANS * POINTS_PER_SPAN > 1_000_000:
    no_scratch = {**os.environ, "TMPDIR": os.path.abspath("poles.csv")}
    expect_refused([], no_scratch, 3, "can't write a scratch file")

with open("out", "rb") as file:
    _, span_count, point_count, index_size = struct.unpack("<8s3Q", file.read(32))
    assert (span_count, point_count) == (SPANS, SPANS * POINTS_PER_SPAN)
    file.read(index_size)
    for span in range(SPANS):
        assert file.read(len(tile)) == tile, f"span {span + 1} has the wrong records"
    assert file.read() == b""

shown, _ = program.run(["show", "out", "--span", "2"])
words = {GROUND: "ground", VEGETATION: "vegetation"}
assert shown.splitlines()[1:] == [
    f"{x / 1000 + 50:.3f},{y / 1000:.3f},{z / 1000:.3f},{words[label]}"
    for x, y, z, label in RECORD.iter_unpack(tile)
]
