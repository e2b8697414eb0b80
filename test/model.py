#!/usr/bin/env python3
# Compares the built program with a slow model, on random branching lines with random options. It
# compares all of the span file, the list, the sheet and the summary.
import collections, concurrent.futures, csv, os, random, shutil, struct
from helpers import program
from helpers.program import RECORD
from helpers.random_lines import make_line, make_options, make_survey
from helpers.slow_model import CLEAR, COLUMNS, RESURVEY, SHEET_COLUMNS, TRIM, TRIM_AND_RESURVEY
from helpers.slow_model import clearance_of, in_meters, inspect, map_distance, points_by_span, summary

# `has_column` says whether the wires table has a clearance column. The land is `lift` higher than the
# poles say. If `woods` isn't zero, the trees are scattered that far, in a corridor up to as wide.
Kind = collections.namedtuple("Kind", "name has_column lift woods", defaults=[False, 0, 0])

# A line's seed is its place in this list, so add new ones at the end.
LINES = [
    *[Kind("a plain line")] * 120,
    *[Kind("a line with clearances", has_column=True)] * 60,
    *[Kind("high land", has_column=i % 2, lift=15_000 + 1000 * i) for i in range(20)],
    *[Kind("distant woods", has_column=i % 2, woods=250_000) for i in range(20)],
]


# Returns each span's name, origin, status and points.
def read_span_file(name):
    with open(name, "rb") as file:
        data = file.read()
    magic, span_count, point_count, index_size = struct.unpack_from("<8s3Q", data)
    records = list(RECORD.iter_unpack(data[32 + index_size :]))
    spans, at, total = [], 32, 0
    for _ in range(span_count):
        x, y, z, first, count, status, name_size = struct.unpack_from("<3q2QBQ", data, at)
        assert first == total
        own = [(x + r[0], y + r[1], z + r[2], r[3]) for r in records[first : first + count]]
        spans.append((data[at + 49 : at + 49 + name_size].decode(), (x, y, z), status, own))
        at, total = at + 49 + name_size, total + count
    assert (magic, at, total, total) == (b"SPANPTS1", 32 + index_size, point_count, len(records))
    return spans


# Returns the rows and the summary that a run printed.
def run(arguments):
    output, messages = program.sort(arguments)
    return list(csv.reader(output.splitlines())), messages


# Each span's status has to be the one that it gets when the whole line is run with its figure.
def check_splice(arguments, spans, options, statuses):
    with open("wires.csv", newline="") as file:
        _, *rows = csv.reader(file)
    program.write_wires(cells[:-1] for cells in rows)
    for i, span in enumerate(spans):
        figure = clearance_of(span, options)
        whole = options._replace(clearance=figure, corridor=max(options.corridor, figure))
        run(arguments + option_arguments(whole))
        assert read_span_file("out")[i][2] == statuses[i], f"span {i + 1} differs"


def option_arguments(options):
    arguments = []
    for name, value in options._asdict().items():
        text = str(value) if name == "min_points" else in_meters([value])[0]
        arguments += ["--" + name.replace("_", "-"), text]
    return arguments


# Returns whether this line reached each of the cases that some line has to.
def check(seed, kind):
    _, has_column, lift, woods = kind
    rng = random.Random(seed)
    options = make_options(rng)
    if woods:
        options = options._replace(corridor=rng.randint(woods // 10, woods))
    figures = []
    if has_column:
        figures = [None] + [rng.randint(500, 9000) for _ in range(rng.choice([0, 2, 4, 6]))]
    poles, spans = make_line(rng, figures)
    count = rng.choice([200, 400, 1200])
    surveys = {name: make_survey(rng, name, poles, spans, count, lift, woods) for name in "abc"}
    if rng.random() < 0.2:
        shutil.copy("a", "again")
        surveys["again"] = surveys["a"]
    points = [point for survey in surveys.values() for point in survey]

    arguments = option_arguments(options)

    stored = points_by_span(spans, points, options)
    statuses, rows, (sheet, last_line) = inspect(spans, points, options)
    expected = [(span.name, span.origin, *rest) for span, *rest in zip(spans, statuses, stored)]
    totals = summary(points, stored, statuses, rows)
    for flags, output in [
        ([], ([COLUMNS] + rows, totals)),
        (["--sheet"], ([SHEET_COLUMNS] + sheet, totals + last_line)),
    ]:
        printed = run([*arguments, *flags, *surveys])
        assert printed == output, f"expected {output}, but got {printed}"
        assert read_span_file("out") == expected, "the span files differ"
        os.remove("out")

    reordered, _ = run([*arguments, "--sheet", *reversed(surveys)])
    trim_rows = [cells for cells in sheet if cells[1] == "trim"]
    assert [cells for cells in reordered if cells[1] == "trim"] == trim_rows, "the cuts differ"
    if has_column:
        check_splice(list(surveys), spans, options, statuses)

    cuts = [dict(zip(SHEET_COLUMNS, cells)) for cells in trim_rows]
    sides = [(cut["span"], cut["side"]) for cut in cuts]
    clear = [dict(zip(COLUMNS, cells)) for cells in rows if cells[1] == "clear"]
    order = [cells["span"] for cells in clear]
    return {
        "a clear span": CLEAR in statuses,
        "a span to trim": TRIM in statuses,
        "a span to resurvey": RESURVEY in statuses,
        "a span to trim and resurvey": TRIM_AND_RESURVEY in statuses,
        "a site that names another span": any(cells[-2] for cells in rows),
        "a misplaced wire": any(cells[-1].endswith("wire point") for cells in rows),
        "a buried wire": any(cells[-1].endswith("below the ground") for cells in rows),
        "a thin patch": any(cells[-1].startswith("too few") for cells in rows),
        "an empty square": any(cells[-1].startswith("no points") for cells in rows),
        "clear rows that aren't in their spans' order": order != sorted(order),
        "clear rows with and without a tree": len({not cells["clearance"] for cells in clear}) == 2,
        "a clear row with a distant tree": any(float(row["clearance"] or 0) > 60 for row in clear),
        "a cut with a length": any(cut["from"] != cut["to"] for cut in cuts),
        "two cuts on one side": len(set(sides)) < len(sides),
        "a cut that names another span": any(cut["other_spans"] for cut in cuts),
        "cuts with and without a height": len({not cut["height"] for cut in cuts}) == 2,
        "a column of blanks": figures == [None],
        "spans with different figures": len({clearance_of(span, options) for span in spans}) > 1,
        "a cut beyond the corridor": any(
            map_distance(spans[int(cut["span"]) - 1], [1000 * float(cut[axis]) for axis in "xy"])
            > options.corridor
            for cut in cuts
        ),
    }


# The lines are checked side by side, so each has a folder of its own.
def check_in_folder(folder, seed, kind):
    os.mkdir(folder)
    os.chdir(folder)
    try:
        return check(seed, kind)
    except AssertionError as failure:
        raise AssertionError(f"seed {seed}, {kind}: {failure}") from failure


if __name__ == "__main__":
    seeds = range(len(LINES))
    folders = [os.path.abspath(str(seed)) for seed in seeds]
    with concurrent.futures.ProcessPoolExecutor() as cores:
        results = list(cores.map(check_in_folder, folders, seeds, LINES))
    missed = [case for case in results[0] if not any(reached[case] for reached in results)]
    assert not missed, f"no line reaches these cases: {missed}"
