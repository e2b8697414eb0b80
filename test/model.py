#!/usr/bin/env python3
# Compares the built program with a slow model of README.md and FORMATS.md, on random branching
# lines. The model measures every point against every wire. Lengths are in millimeters.
import collections, csv, math, os, random, struct, subprocess

CORRIDOR, CLEARANCE, SITE_GAP, MIN_POINTS = 8000, 3000, 2000, 2
GROUND, WIRE, VEGETATION = 1, 2, 3
CLEAR, TRIM, RESURVEY, TRIM_AND_RESURVEY = 1, 2, 3, 4


class Wire:
    def __init__(self, a, b, from_height, to_height, offset, sag):
        self.length = math.dist(a[:2], b[:2])
        self.way = complex(b[0] - a[0], b[1] - a[1]) / self.length
        start = complex(*a[:2]) - 1j * self.way * offset
        self.start = complex(round(start.real), round(start.imag))
        self.from_z, self.to_z, self.sag = a[2] + from_height, b[2] + to_height, sag

    def ahead_and_left(self, point):
        seen = (complex(*point[:2]) - self.start) / self.way
        return seen.real, seen.imag

    def map_distance(self, point):
        ahead, left = self.ahead_and_left(point)
        return round(math.hypot(max(-ahead, 0, ahead - self.length), left))

    def clearance(self, point):
        ahead, left = self.ahead_and_left(point)

        def distance(part):
            z = self.from_z + (self.to_z - self.from_z) * part - 4 * self.sag * part * (1 - part)
            return math.hypot(part * self.length - ahead, left, z - point[2])

        best = 0.5
        for zoom in range(8):
            parts = (best + step / 20 / 10**zoom for step in range(-10, 11))
            best = min((min(max(part, 0), 1) for part in parts), key=distance)
        return round(distance(best))

    def is_measured(self, points):
        stretches = math.ceil(self.length / 5000)
        patches = collections.defaultdict(set)
        for point in points:
            ahead, left = self.ahead_and_left(point)
            if point[3] != WIRE and 0 <= ahead < self.length and abs(left) <= CLEARANCE:
                patch = int(ahead / self.length * stretches), left > 0
                patches[patch].add((point[0] // 100, point[1] // 100))
        return sum(len(squares) >= MIN_POINTS for squares in patches.values()) == 2 * stretches


def in_meters(lengths):
    return [f"{length / 1000:.3f}" for length in lengths]


def write_table(name, header, rows):
    with open(name, "w", newline="") as file:
        csv.writer(file).writerows([header.split()] + rows)


def make_line(rng):
    poles = [(rng.randint(-10**11, 10**11), rng.randint(-10**11, 10**11), 0)]
    spans, rows = [], []
    for to in range(1, 5):
        start = rng.randrange(to)
        x, y, _ = poles[start]
        poles.append((x + rng.randint(-20000, 20000), y + rng.randint(-20000, 20000), to * 700))
        spans.append([])
        for name in "ABC"[: rng.randint(1, 3)]:
            heights = [rng.randint(8000, 12000) for _ in range(2)]
            shape = heights + [rng.randint(-1500, 1500), rng.randint(0, 2000)]
            spans[-1].append(Wire(poles[start], poles[to], *shape))
            rows.append([f"P{start}", f"P{to}", name] + in_meters(shape))
    write_table("poles.csv", "pole x y z", [[f"P{i}"] + in_meters(p) for i, p in enumerate(poles)])
    write_table("wires.csv", "from to wire from_height to_height offset sag", rows)
    return poles, spans


def make_survey(rng, name, poles, count):
    scales = [rng.choice([100, 250, 1000, 3048, 10000]) for _ in range(3)]
    origins = [1000 * c + rng.randint(-10**11, 10**11) for c in poles[0]]
    extra = rng.randint(0, 20)
    data = struct.pack("<8sQH", b"LASERSV1", count, 13 + extra)
    data += b"".join(struct.pack("<Iq", *axis) for axis in zip(scales, origins))
    points = []
    for label in rng.choices([GROUND, WIRE, VEGETATION], [80, 10, rng.choice([0, 1, 9])], k=count):
        place = [c + rng.uniform(-15000, 15000) for c in rng.choice(poles)]
        numbers = [int((1000 * c - o) / s) for c, o, s in zip(place, origins, scales)]
        data += struct.pack("<3iB", *numbers, label) + b"\xff" * extra
        exact = (o + s * n for o, s, n in zip(origins, scales, numbers))
        points.append((*((micrometers + 500) // 1000 for micrometers in exact), label))
    with open(name, "wb") as file:
        file.write(data)
    return points


# Returns each span's status and points.
def read_span_file(name):
    with open(name, "rb") as file:
        data = file.read()
    magic, span_count, point_count, index_size = struct.unpack_from("<8s3Q", data)
    records = list(struct.iter_unpack("<3iB", data[32 + index_size :]))
    spans, at, total = [], 32, 0
    for _ in range(span_count):
        x, y, z, first, count, status, name_size = struct.unpack_from("<3q2QBQ", data, at)
        assert first == total
        own = records[first : first + count]
        spans.append((status, [(x + r[0], y + r[1], z + r[2], r[3]) for r in own]))
        at, total = at + 49 + name_size, total + count
    assert (magic, at, total, total) == (b"SPANPTS1", 32 + index_size, point_count, len(records))
    return spans


# Returns each span's status and points, and the approaches that are too close.
def inspect(spans, points):
    stored, close = [[] for _ in spans], []
    for point in points:
        distances = [min(wire.map_distance(point) for wire in wires) for wires in spans]
        if min(distances) <= CORRIDOR:
            stored[distances.index(min(distances))].append(point)
        for span, wires in enumerate(spans):
            for name, wire in zip("ABC", wires):
                if point[3] == VEGETATION and wire.clearance(point) < CLEARANCE:
                    close.append((wire.clearance(point), point[:3], span + 1, name))
    statuses = []
    for span, wires in enumerate(spans):
        has_tree = any(approach[2] == span + 1 for approach in close)
        if all(wire.is_measured(points) for wire in wires):
            statuses.append(TRIM if has_tree else CLEAR)
        else:
            statuses.append(TRIM_AND_RESURVEY if has_tree else RESURVEY)
    return list(zip(statuses, stored)), close


def site_rows(close):
    def touch(a, b):
        return all(abs(a[1][axis] // SITE_GAP - b[1][axis] // SITE_GAP) <= 1 for axis in (0, 1))

    left = sorted(close)
    while left:
        site = [left.pop(0)]
        for member in site:
            site += [other for other in left if touch(member, other)]
            left = [other for other in left if not touch(member, other)]
        clearance, position, span, wire = site[0]
        count = len({approach[1] for approach in site})
        others = " and ".join(map(str, sorted({approach[2] for approach in site} - {span})))
        yield in_meters([clearance, *position]) + [str(span), wire, str(count), others]


def check(seed):
    rng = random.Random(seed)
    poles, spans = make_line(rng)
    count = rng.choice([200, 400, 1200])
    points = [point for name in "abc" for point in make_survey(rng, name, poles, count)]
    command = "sort --poles poles.csv --wires wires.csv --out out --corridor 8 --min-points 2 a b c"
    printed = subprocess.check_output([os.environ["PROGRAM"], *command.split()], text=True)
    rows = list(csv.DictReader(printed.splitlines()))

    expected, close = inspect(spans, points)
    assert read_span_file("out") == expected, f"seed {seed}: the span files differ"
    columns = "clearance x y z span wire points other_spans".split()
    sites = [[row[column] for column in columns] for row in rows if row["status"] == "trim"]
    assert sites == list(site_rows(close)), f"seed {seed}: the sites differ"
    for word, codes in [("clear", [CLEAR]), ("resurvey", [RESURVEY, TRIM_AND_RESURVEY])]:
        listed = sorted(int(row["span"]) for row in rows if row["status"] == word)
        assert listed == [i + 1 for i, span in enumerate(expected) if span[0] in codes], seed
    return {status for status, _ in expected}


statuses_seen = set().union(*(check(seed) for seed in range(80)))
assert len(statuses_seen) == 4, "the random lines should reach every status"
