#!/usr/bin/env python3
# Compares the built program with a slow model of README.md and FORMATS.md, on random branching
# lines with random options. It compares all of the span file, the list, the sheet and the summary.
# The model measures every point against every wire. Lengths are in millimeters.
import collections, csv, itertools, math, os, random, shutil, struct
from helpers import program
from helpers.program import GROUND, RECORD, VEGETATION, WIRE

CLEAR, TRIM, RESURVEY, TRIM_AND_RESURVEY = 1, 2, 3, 4
COLUMNS = "rank status clearance span poles wire x y z points other_spans note".split()
SHEET_COLUMNS = (
    "rank status span poles side from to clearance wire x y z height points site other_spans note"
).split()
OPTIONS = "corridor clearance site_gap min_points square wire_tolerance".split()

Options = collections.namedtuple("Options", OPTIONS)
Span = collections.namedtuple("Span", "name origin end wires")
# How near a tree comes to a wire. `tree` is its place among all the points that were read.
Approach = collections.namedtuple("Approach", "clearance position span wire tree")
# `trees` has the nearest approach of each of its points.
Cut = collections.namedtuple("Cut", "start side stop trees")


# Places on the map are complex numbers here.
def is_left(place, a, b):
    return ((place - a) / (b - a)).imag > 0


def crosses(one, other):
    pairs = [(one, other), (other, one)]
    return all(is_left(a, *line) != is_left(b, *line) for (a, b), line in pairs)


def segment_distance(place, a, b):
    return abs(a + (b - a) * min(max(((place - a) / (b - a)).real, 0), 1) - place)


class Wire:
    def __init__(self, name, a, b, from_height, to_height, offset, sag, figure):
        self.name, self.figure = name, figure
        self.length = math.dist(a[:2], b[:2])
        self.way = complex(b[0] - a[0], b[1] - a[1]) / self.length
        start = complex(*a[:2]) - 1j * self.way * offset
        self.start = complex(round(start.real), round(start.imag))
        self.from_z, self.to_z, self.sag = a[2] + from_height, b[2] + to_height, sag

    def ahead_and_left(self, point):
        seen = (complex(*point[:2]) - self.start) / self.way
        return seen.real, seen.imag

    def map_distance(self, point):
        ahead, left = self.ahead_and_left(point)
        return round(math.hypot(max(-ahead, 0, ahead - self.length), left))

    def height(self, part):
        return self.from_z + (self.to_z - self.from_z) * part - 4 * self.sag * part * (1 - part)

    def place(self, part):
        on_map = self.start + self.way * self.length * part
        return on_map.real, on_map.imag, self.height(part)

    def clearance(self, point):
        ahead, left = self.ahead_and_left(point)

        def distance(part):
            return math.hypot(part * self.length - ahead, left, self.height(part) - point[2])

        def least_near(best):
            for zoom in range(10):
                parts = (best + step / 200 / 5**zoom for step in range(-5, 6))
                best = min((min(max(part, 0), 1) for part in parts), key=distance)
            return distance(best)

        # Above a deep sag there are two dips, so each one along the wire is searched.
        walk = [math.inf] + [distance(step / 40) for step in range(41)] + [math.inf]
        dips = [step for step in range(41) if walk[step] >= walk[step + 1] <= walk[step + 2]]
        return round(min(least_near(step / 40) for step in dips))

    # The points with this label that are along the middle third.
    def by_middle_third(self, points, label, options):
        for point in points:
            ahead, left = self.ahead_and_left(point)
            is_in_middle = round(self.length / 3) <= round(ahead) <= round(self.length * 2 / 3)
            if point[3] == label and is_in_middle and round(abs(left)) <= options.clearance:
                yield point

    # The distance on the map to a square, by its south-west corner.
    def square_distance(self, corner, side):
        start, end = self.start, self.start + self.way * self.length
        corners = [complex(*corner) + side * step for step in (0, 1, 1 + 1j, 1j)]
        edges = list(zip(corners, corners[1:] + corners[:1]))
        is_inside = all(is_left(start, *edge) for edge in edges)
        if is_inside or any(crosses((start, end), edge) for edge in edges):
            return 0
        from_corners = [segment_distance(corner, start, end) for corner in corners]
        from_ends = [segment_distance(place, *edge) for place in (start, end) for edge in edges]
        return round(min(from_corners + from_ends))

    # Returns whether each patch has enough points.
    def patches(self, points, options):
        stretches = math.ceil(self.length / 5000)
        counted = {(stretch, side): [] for stretch in range(stretches) for side in (False, True)}
        for point in points:
            ahead, left = self.ahead_and_left(point)
            if point[3] != WIRE and 0 <= ahead < self.length and abs(left) <= options.clearance:
                seen = counted[int(ahead / self.length * stretches), left > 0]
                if all(max(abs(point[0] - x), abs(point[1] - y)) >= 100 for x, y in seen):
                    seen.append(point[:2])
        return [len(seen) >= options.min_points for seen in counted.values()]


def in_meters(lengths):
    return [f"{length / 1000:.3f}" for length in lengths]


def make_options(rng):
    if rng.random() < 0.3:
        return Options(8000, 3000, 2000, 2, 2000, 1000)
    clearance = rng.randint(1000, 6000)
    corridor = clearance + rng.choice([0, rng.randint(1, 12000)])
    square = rng.choice([rng.randint(500, 4000), rng.randint(4000, 30000)])
    site_gap, min_points = rng.randint(300, 6000), rng.randint(1, 4)
    return Options(corridor, clearance, site_gap, min_points, square, rng.randint(1, 3000))


# The wires are listed in any order, and each from either of its poles. `figures` are the cells to
# draw from for the clearance column, with None for a blank. If there are none, there's no column.
def make_line(rng, figures):
    poles = [(rng.randint(-10**11, 10**11), rng.randint(-10**11, 10**11), 0)]
    max_sag = rng.choice([2000, 2000, 25000])
    listed = []
    for to in range(1, 5):
        start = rng.randrange(to)
        x, y, _ = poles[start]
        poles.append((x + rng.randint(-20000, 20000), y + rng.randint(-20000, 20000), to * 700))
        for name in "ABC"[: rng.randint(1, 3)]:
            heights = [rng.randint(8000, 12000) for _ in range(2)]
            shape = heights + [rng.randint(-1500, 1500), rng.randint(0, max_sag)]
            listed.append((*rng.sample([start, to], 2), name, shape))
    rng.shuffle(listed)

    spans, rows = {}, []
    for a, b, name, shape in listed:
        span = spans.setdefault(frozenset([a, b]), Span(f"P{a} to P{b}", poles[a], poles[b], []))
        figure = rng.choice(figures) if figures else None
        span.wires.append(Wire(name, poles[a], poles[b], *shape, figure))
        cell = in_meters([figure]) if figure else [""] if figures else []
        rows.append([f"P{a}", f"P{b}", name] + in_meters(shape) + cell)
    program.write_poles([f"P{i}"] + in_meters(pole) for i, pole in enumerate(poles))
    program.write_wires(rows, ["clearance"] if figures else [])
    return poles, list(spans.values())


# Points are scattered around the poles, and a few more are near each wire. The land is `lift` higher
# than the poles say. If `woods` isn't zero, the trees are scattered that far instead.
def make_survey(rng, name, poles, spans, count, lift, woods):
    labels = rng.choices([GROUND, WIRE, VEGETATION], [80, 10, rng.choice([0, 1, 9])], k=count)
    feet = [(x, y, z + lift) for x, y, z in poles]
    spreads = {GROUND: 15000, WIRE: 15000, VEGETATION: woods or 15000}
    shots = [(rng.choice(feet), spreads[label], label) for label in labels]
    for wire in (wire for span in spans for wire in span.wires):
        shots += [(wire.place(rng.random()), 700, WIRE) for _ in range(rng.randint(0, 6))]

    scales = [rng.choice([100, 250, 1000, 3048, 10000]) for _ in range(3)]
    origins = [1000 * c + rng.randint(-10**11, 10**11) for c in poles[0]]
    extra = rng.randint(0, 20)
    header = program.survey_header(len(shots), scales, origins, RECORD.size + extra)
    records, points = [], []
    for middle, spread, label in shots:
        place = [c + rng.uniform(-spread, spread) for c in middle]
        numbers = [int((1000 * c - o) / s) for c, o, s in zip(place, origins, scales)]
        records.append(RECORD.pack(*numbers, label) + b"\xff" * extra)
        exact = (o + s * n for o, s, n in zip(origins, scales, numbers))
        points.append((*((micrometers + 500) // 1000 for micrometers in exact), label))
    program.write_survey(name, header, records)
    return points


# Returns each span's name, origin, status and points.
def read_span_file(name):
    with open(name, "rb") as file:
        data = file.read()
    magic, span_count, point_count, index_size = struct.unpack_from("<8s3Q", data)
    records = list(RECORD.iter_unpack(data[32 + index_size :]))
    spans, at, total = [], 32, 0
    for _ in range(span_count):
        x, y, z, first, count, status, name_size = struct.unpack_from("<3q2QBQ", data, at)
        assert first == total
        own = [(x + r[0], y + r[1], z + r[2], r[3]) for r in records[first : first + count]]
        spans.append((data[at + 49 : at + 49 + name_size].decode(), (x, y, z), status, own))
        at, total = at + 49 + name_size, total + count
    assert (magic, at, total, total) == (b"SPANPTS1", 32 + index_size, point_count, len(records))
    return spans


def map_distance(span, point):
    return min(wire.map_distance(point) for wire in span.wires)


def clearance_of(span, options):
    return max(wire.figure or options.clearance for wire in span.wires)


def points_by_span(spans, points, options):
    stored = [[] for _ in spans]
    for point in points:
        distances = [map_distance(span, point) for span in spans]
        if min(distances) <= options.corridor:
            stored[distances.index(min(distances))].append(point)
    return stored


# Every tree is measured against every wire, however far from the corridor it is.
def approaches_to(spans, points):
    return sorted(
        Approach(wire.clearance(point), point[:3], span, place, tree)
        for tree, point in enumerate(points)
        if point[3] == VEGETATION
        for span in range(len(spans))
        for place, wire in enumerate(spans[span].wires)
    )


def sites_of(close, gap):
    def touch(a, b):
        return all(abs(a.position[axis] // gap - b.position[axis] // gap) <= 1 for axis in (0, 1))

    left = list(close)
    while left:
        site = [left.pop(0)]
        for member in site:
            site += [other for other in left if touch(member, other)]
            left = [other for other in left if not touch(member, other)]
        yield site


def row(spans, status, span, closest=None, **cells):
    cells.update(status=status, span=span + 1, poles=spans[span].name)
    if closest:
        cells.update(zip(["clearance", *"xyz"], in_meters([closest.clearance, *closest.position])))
        cells.update(wire=spans[span].wires[closest.wire].name)
    return [str(cells.get(column, "")) for column in COLUMNS]


def site_row(spans, site, rank):
    closest = site[0]
    others = sorted({approach.span + 1 for approach in site} - {closest.span + 1})
    xs, ys, _ = zip(*(approach.position for approach in site))
    east_west, north_south = in_meters([max(xs) - min(xs), max(ys) - min(ys)])
    cells = {
        "rank": rank,
        "points": len({approach.tree for approach in site}),
        "other_spans": " and ".join(map(str, others)),
        "note": f"{east_west} m east-west by {north_south} m north-south",
    }
    return row(spans, "trim", closest.span, closest, **cells)


# The south-west corners of the squares that a span needs and that hold no point.
def empty_squares(span, points, options):
    side = options.square
    flown = {(x // side * side, y // side * side) for x, y, _, label in points if label != WIRE}
    for wire in span.wires:
        reach = int(wire.length + options.clearance) // side + 2
        x, y = int(wire.start.real) // side, int(wire.start.imag) // side
        for column, row in itertools.product(range(-reach, reach + 1), repeat=2):
            corner = ((x + column) * side, (y + row) * side)
            if corner in flown or wire.map_distance(corner) > options.clearance + 2 * side:
                continue
            if wire.square_distance(corner, side) < options.clearance:
                yield corner


# Returns why a span needs a new survey, or None.
def resurvey_note(span, points, options):
    for wire in span.wires:
        distances = [wire.clearance(point) for point in wire.by_middle_third(points, WIRE, options)]
        if len(distances) >= 5 and min(distances) > options.wire_tolerance:
            return f"wire {wire.name} is {min(distances) / 1000:.3f} m from the nearest wire point"
    for wire in span.wires:
        land = [point[2] for point in wire.by_middle_third(points, GROUND, options)]
        if land and (depth := min(land) - math.floor(wire.height(0.5) + 0.5)) > 0:
            return f"wire {wire.name} is {depth / 1000:.3f} m below the ground"
    patches = [is_full for wire in span.wires for is_full in wire.patches(points, options)]
    if not all(patches):
        return f"too few points in {patches.count(False)} of {len(patches)} patches"
    if corner := min(empty_squares(span, points, options), default=None):
        return "no points in the square at {} east {} north".format(*in_meters(corner))


def side_and_distance(span, position):
    first, second = complex(*span.origin[:2]), complex(*span.end[:2])
    length = abs(second - first)
    seen = (complex(*position[:2]) - first) / (second - first) * length
    return "left" if round(seen.imag) > 0 else "right", round(min(max(seen.real, 0), length))


def cuts_of(span, approaches, gap):
    nearest = {approach.tree: approach for approach in sorted(approaches, reverse=True)}
    placed = sorted((*side_and_distance(span, tree.position), tree) for tree in nearest.values())
    cuts = []
    for side, distance, tree in placed:
        if cuts and cuts[-1].side == side and distance - cuts[-1].stop <= gap:
            cuts[-1] = cuts[-1]._replace(stop=distance, trees=cuts[-1].trees + [tree])
        else:
            cuts.append(Cut(distance, side, distance, [tree]))
    return sorted(cuts)


def height(tree, points, side):
    square = (tree[0] // side, tree[1] // side)
    land = [z for x, y, z, label in points if label == GROUND and (x // side, y // side) == square]
    return in_meters([tree[2] - min(land)])[0] if land else ""


# Returns the rows of the sheet, and the summary's last line.
def crew_sheet(spans, points, options, close, sites, list_rows):
    def sheet_row(list_row, cells={}):
        cells = {**dict(zip(COLUMNS, list_row)), **cells}
        return [str(cells.get(column, "")) for column in SHEET_COLUMNS]

    def cut_row(cut, rank):
        closest, trees = min(cut.trees), {approach.tree for approach in cut.trees}
        others = {approach.span + 1 for approach in close if approach.tree in trees}
        cells = {
            **dict(zip(["from", "to"], in_meters([cut.start, cut.stop]))),
            "rank": rank,
            "side": cut.side,
            "height": height(closest.position, points, options.square),
            "points": len(trees),
            "site": next(number for number, site in enumerate(sites, 1) if closest in site),
            "other_spans": " and ".join(map(str, sorted(others - {closest.span + 1}))),
        }
        return sheet_row(row(spans, "trim", closest.span, closest), cells)

    own = [[approach for approach in close if approach.span == i] for i in range(len(spans))]
    ranked = sorted((min(trees).clearance, i) for i, trees in enumerate(own) if trees)
    rest = [sheet_row(cells) for cells in list_rows if cells[1] != "trim"]
    rows, lengths = [], []
    for rank, (_, i) in enumerate(ranked, 1):
        for cut in cuts_of(spans[i], own[i], options.site_gap):
            rows.append(cut_row(cut, rank))
            lengths.append(cut.stop - cut.start)
        rows += [cells for cells in rest if cells[1:3] == ["resurvey", str(i + 1)]]
    rows += [cells for cells in rest if cells not in rows]
    return rows, f"Cuts: {len(lengths)}, {sum(lengths) / 1000:.3f} m in all.\n"


# Returns each span's status, the rows of the work list, and the sheet.
def inspect(spans, points, options):
    approaches = approaches_to(spans, points)
    limits = [clearance_of(span, options) for span in spans]
    close = [approach for approach in approaches if approach.clearance < limits[approach.span]]
    sites = list(sites_of(close, options.site_gap))
    rows = [site_row(spans, site, rank) for rank, site in enumerate(sites, 1)]

    statuses, clear = [], []
    for i, span in enumerate(spans):
        has_tree = any(approach.span == i for approach in close)
        if note := resurvey_note(span, points, options._replace(clearance=limits[i])):
            statuses.append(TRIM_AND_RESURVEY if has_tree else RESURVEY)
            rows.append(row(spans, "resurvey", i, note=note))
        elif has_tree:
            statuses.append(TRIM)
        else:
            statuses.append(CLEAR)
            own = (approach for approach in approaches if approach.span == i)
            reach = max(options.corridor, limits[i])
            near = (tree for tree in own if map_distance(span, tree.position) <= reach)
            clear.append((i, next(near, None)))

    clear.sort(key=lambda pair: pair[1].clearance if pair[1] else math.inf)
    rows += [row(spans, "clear", i, closest) for i, closest in clear]
    return statuses, rows, crew_sheet(spans, points, options, close, sites, rows)


def summary(points, stored, statuses, rows):
    kept, sites = sum(map(len, stored)), sum(cells[1] == "trim" for cells in rows)
    words = ["clear", "trim", "resurvey", "trim and resurvey"]
    counts = ", ".join(f"{statuses.count(code)} {word}" for code, word in enumerate(words, 1))
    return f"Points: {len(points)} read, {kept} kept. Work sites: {sites}.\nSpans: {counts}.\n"


# Returns the rows and the summary that a run printed.
def run(arguments):
    output, messages = program.sort(arguments)
    return list(csv.reader(output.splitlines())), messages


# Each span's status has to be the one that it gets when the whole line is run with its figure.
def check_splice(seed, arguments, spans, options, statuses):
    with open("wires.csv", newline="") as file:
        _, *rows = csv.reader(file)
    program.write_wires(cells[:-1] for cells in rows)
    for i, span in enumerate(spans):
        figure = clearance_of(span, options)
        whole = options._replace(clearance=figure, corridor=max(options.corridor, figure))
        run(arguments + option_arguments(whole))
        assert read_span_file("out")[i][2] == statuses[i], f"seed {seed}: span {i + 1} differs"


def option_arguments(options):
    arguments = []
    for name, value in options._asdict().items():
        text = str(value) if name == "min_points" else in_meters([value])[0]
        arguments += ["--" + name.replace("_", "-"), text]
    return arguments


# Returns the cases that this line reached.
def check(seed, has_column=False, lift=0, woods=0):
    rng = random.Random(seed)
    options = make_options(rng)
    if woods:
        options = options._replace(corridor=rng.randint(woods // 10, woods))
    figures = []
    if has_column:
        figures = [None] + [rng.randint(500, 9000) for _ in range(rng.choice([0, 2, 4, 6]))]
    poles, spans = make_line(rng, figures)
    count = rng.choice([200, 400, 1200])
    surveys = {name: make_survey(rng, name, poles, spans, count, lift, woods) for name in "abc"}
    if rng.random() < 0.2:
        shutil.copy("a", "again")
        surveys["again"] = surveys["a"]
    points = [point for survey in surveys.values() for point in survey]

    arguments = option_arguments(options)

    stored = points_by_span(spans, points, options)
    statuses, rows, (sheet, last_line) = inspect(spans, points, options)
    expected = [(span.name, span.origin, *rest) for span, *rest in zip(spans, statuses, stored)]
    totals = summary(points, stored, statuses, rows)
    for flags, output in [
        ([], ([COLUMNS] + rows, totals)),
        (["--sheet"], ([SHEET_COLUMNS] + sheet, totals + last_line)),
    ]:
        printed = run([*arguments, *flags, *surveys])
        assert printed == output, f"seed {seed}: expected {output}, but got {printed}"
        assert read_span_file("out") == expected, f"seed {seed}: the span files differ"
        os.remove("out")

    reordered, _ = run([*arguments, "--sheet", *reversed(surveys)])
    trim_rows = [cells for cells in sheet if cells[1] == "trim"]
    assert [cells for cells in reordered if cells[1] == "trim"] == trim_rows, f"seed {seed}"
    if has_column:
        check_splice(seed, list(surveys), spans, options, statuses)

    cuts = [dict(zip(SHEET_COLUMNS, cells)) for cells in trim_rows]
    sides = [(cut["span"], cut["side"]) for cut in cuts]
    clear = [dict(zip(COLUMNS, cells)) for cells in rows if cells[1] == "clear"]
    order = [cells["span"] for cells in clear]
    cases = {
        "a site that names another span": any(cells[-2] for cells in rows),
        "a misplaced wire": any(cells[-1].endswith("wire point") for cells in rows),
        "a buried wire": any(cells[-1].endswith("below the ground") for cells in rows),
        "a thin patch": any(cells[-1].startswith("too few") for cells in rows),
        "an empty square": any(cells[-1].startswith("no points") for cells in rows),
        "clear rows that aren't in their spans' order": order != sorted(order),
        "clear rows with and without a tree": len({not cells["clearance"] for cells in clear}) == 2,
        "a clear row with a distant tree": any(float(row["clearance"] or 0) > 60 for row in clear),
        "a cut with a length": any(cut["from"] != cut["to"] for cut in cuts),
        "two cuts on one side": len(set(sides)) < len(sides),
        "a cut that names another span": any(cut["other_spans"] for cut in cuts),
        "cuts with and without a height": len({not cut["height"] for cut in cuts}) == 2,
        "a column of blanks": figures == [None],
        "spans with different figures": len({clearance_of(span, options) for span in spans}) > 1,
        "a cut beyond the corridor": any(
            map_distance(spans[int(cut["span"]) - 1], [1000 * float(cut[axis]) for axis in "xy"])
            > options.corridor
            for cut in cuts
        ),
    }
    return {*statuses, *(case for case, is_reached in cases.items() if is_reached)}


reached = set().union(
    *(check(seed, has_column=seed >= 120) for seed in range(180)),
    *(check(seed, has_column=seed % 2, lift=1000 * (seed - 165)) for seed in range(180, 200)),
    *(check(seed, has_column=seed % 2, woods=250_000) for seed in range(200, 220)),
)
assert len(reached) == 4 + 15, f"the lines should reach every status and case, but reach {reached}"
