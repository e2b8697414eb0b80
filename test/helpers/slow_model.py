# A slow model of README.md, which measures every point against every wire. It shares nothing with
# the program. Lengths are in millimeters.
import collections, itertools, math
from .program import GROUND, VEGETATION, WIRE

CLEAR, TRIM, RESURVEY, TRIM_AND_RESURVEY = 1, 2, 3, 4
COLUMNS = "rank status clearance span poles wire x y z points other_spans note".split()
SHEET_COLUMNS = (
    "rank status span poles side from to clearance wire x y z height points site other_spans note"
).split()
OPTIONS = "corridor clearance site_gap min_points square wire_tolerance".split()

# A search along a wire tries these steps from its best place so far, in ever smaller parts of it.
ZOOMS = [[step / 200 / 5**zoom for step in range(-5, 6)] for zoom in range(10)]

Options = collections.namedtuple("Options", OPTIONS)
Span = collections.namedtuple("Span", "name origin end wires")
# How near a tree comes to a wire. `tree` is its place among all the points that were read.
Approach = collections.namedtuple("Approach", "distance position span wire tree")
# `trees` has the nearest approach of each of its points.
Cut = collections.namedtuple("Cut", "start side stop trees")


# Places on the map are complex numbers here.
def is_left(place, a, b):
    return ((place - a) / (b - a)).imag > 0


def crosses(one, other):
    pairs = [(one, other), (other, one)]
    return all(is_left(a, *line) != is_left(b, *line) for (a, b), line in pairs)


def segment_distance(place, a, b):
    return abs(a + (b - a) * min(max(((place - a) / (b - a)).real, 0), 1) - place)


class Wire:
    def __init__(self, name, a, b, from_height, to_height, offset, sag, figure):
        self.name, self.figure = name, figure
        self.length = math.dist(a[:2], b[:2])
        self.way = complex(b[0] - a[0], b[1] - a[1]) / self.length
        start = complex(*a[:2]) - 1j * self.way * offset
        self.start = complex(round(start.real), round(start.imag))
        self.from_z, self.to_z, self.sag = a[2] + from_height, b[2] + to_height, sag

    def ahead_and_left(self, point):
        seen = (complex(*point[:2]) - self.start) / self.way
        return seen.real, seen.imag

    def map_distance(self, point):
        ahead, left = self.ahead_and_left(point)
        return round(math.hypot(max(-ahead, 0, ahead - self.length), left))

    def height(self, part):
        return self.from_z + (self.to_z - self.from_z) * part - 4 * self.sag * part * (1 - part)

    def place(self, part):
        on_map = self.start + self.way * self.length * part
        return on_map.real, on_map.imag, self.height(part)

    def distance(self, point):
        ahead, left = self.ahead_and_left(point)

        def distance_at(part):
            return math.hypot(part * self.length - ahead, left, self.height(part) - point[2])

        def least_near(best):
            for steps in ZOOMS:
                parts = [best + step for step in steps]
                best = min([0 if p < 0 else 1 if p > 1 else p for p in parts], key=distance_at)
            return distance_at(best)

        # Above a deep sag there are two dips, so each one along the wire is searched.
        walk = [math.inf] + [distance_at(step / 40) for step in range(41)] + [math.inf]
        dips = [step for step in range(41) if walk[step] >= walk[step + 1] <= walk[step + 2]]
        return round(min(least_near(step / 40) for step in dips))

    # The points with this label that are along the middle third.
    def by_middle_third(self, points, label, options):
        first, last = round(self.length / 3), round(self.length * 2 / 3)
        for point in (point for point in points if point[3] == label):
            ahead, left = self.ahead_and_left(point)
            if first <= round(ahead) <= last and round(abs(left)) <= options.clearance:
                yield point

    # The distance on the map to a square, by its south-west corner.
    def square_distance(self, corner, side):
        start, end = self.start, self.start + self.way * self.length
        corners = [complex(*corner) + side * step for step in (0, 1, 1 + 1j, 1j)]
        edges = list(zip(corners, corners[1:] + corners[:1]))
        is_inside = all(is_left(start, *edge) for edge in edges)
        if is_inside or any(crosses((start, end), edge) for edge in edges):
            return 0
        from_corners = [segment_distance(corner, start, end) for corner in corners]
        from_ends = [segment_distance(place, *edge) for place in (start, end) for edge in edges]
        return round(min(from_corners + from_ends))

    # Returns whether each patch has enough points.
    def patches(self, points, options):
        stretches = math.ceil(self.length / 5000)
        counted = {(stretch, side): [] for stretch in range(stretches) for side in (False, True)}
        for point in points:
            ahead, left = self.ahead_and_left(point)
            if point[3] != WIRE and 0 <= ahead < self.length and abs(left) <= options.clearance:
                seen = counted[int(ahead / self.length * stretches), left > 0]
                if all(max(abs(point[0] - x), abs(point[1] - y)) >= 100 for x, y in seen):
                    seen.append(point[:2])
        return [len(seen) >= options.min_points for seen in counted.values()]


def in_meters(lengths):
    return [f"{length / 1000:.3f}" for length in lengths]


def map_distance(span, point):
    return min(wire.map_distance(point) for wire in span.wires)


def clearance_of(span, options):
    return max(wire.figure or options.clearance for wire in span.wires)


def points_by_span(spans, points, options):
    stored = [[] for _ in spans]
    for point in points:
        distances = [map_distance(span, point) for span in spans]
        if min(distances) <= options.corridor:
            stored[distances.index(min(distances))].append(point)
    return stored


# Every tree is measured against every wire, however far from the corridor it is.
def approaches_to(spans, points):
    return sorted(
        Approach(wire.distance(point), point[:3], span, place, tree)
        for tree, point in enumerate(points)
        if point[3] == VEGETATION
        for span in range(len(spans))
        for place, wire in enumerate(spans[span].wires)
    )


def sites_of(close, gap):
    def touch(a, b):
        return all(abs(a.position[axis] // gap - b.position[axis] // gap) <= 1 for axis in (0, 1))

    left = list(close)
    while left:
        site = [left.pop(0)]
        for member in site:
            site += [other for other in left if touch(member, other)]
            left = [other for other in left if not touch(member, other)]
        yield site


def row(spans, status, span, closest=None, **cells):
    cells.update(status=status, span=span + 1, poles=spans[span].name)
    if closest:
        cells.update(zip(["clearance", *"xyz"], in_meters([closest.distance, *closest.position])))
        cells.update(wire=spans[span].wires[closest.wire].name)
    return [str(cells.get(column, "")) for column in COLUMNS]


def site_row(spans, site, rank):
    closest = site[0]
    others = sorted({approach.span + 1 for approach in site} - {closest.span + 1})
    xs, ys, _ = zip(*(approach.position for approach in site))
    east_west, north_south = in_meters([max(xs) - min(xs), max(ys) - min(ys)])
    cells = {
        "rank": rank,
        "points": len({approach.tree for approach in site}),
        "other_spans": " and ".join(map(str, others)),
        "note": f"{east_west} m east-west by {north_south} m north-south",
    }
    return row(spans, "trim", closest.span, closest, **cells)


# The south-west corners of the squares that a span needs and that hold no point.
def empty_squares(span, points, options):
    side = options.square
    flown = {(x // side * side, y // side * side) for x, y, _, label in points if label != WIRE}
    for wire in span.wires:
        reach = int(wire.length + options.clearance) // side + 2
        x, y = int(wire.start.real) // side, int(wire.start.imag) // side
        for column, row in itertools.product(range(-reach, reach + 1), repeat=2):
            corner = ((x + column) * side, (y + row) * side)
            if corner in flown or wire.map_distance(corner) > options.clearance + 2 * side:
                continue
            if wire.square_distance(corner, side) < options.clearance:
                yield corner


# Returns why a span needs a new survey, or None.
def resurvey_note(span, points, options):
    for wire in span.wires:
        distances = [wire.distance(point) for point in wire.by_middle_third(points, WIRE, options)]
        if len(distances) >= 5 and min(distances) > options.wire_tolerance:
            return f"wire {wire.name} is {min(distances) / 1000:.3f} m from the nearest wire point"
    for wire in span.wires:
        land = [point[2] for point in wire.by_middle_third(points, GROUND, options)]
        if land and (depth := min(land) - math.floor(wire.height(0.5) + 0.5)) > 0:
            return f"wire {wire.name} is {depth / 1000:.3f} m below the ground"
    patches = [is_full for wire in span.wires for is_full in wire.patches(points, options)]
    if not all(patches):
        return f"too few points in {patches.count(False)} of {len(patches)} patches"
    if corner := min(empty_squares(span, points, options), default=None):
        return "no points in the square at {} east {} north".format(*in_meters(corner))


def side_and_distance(span, position):
    first, second = complex(*span.origin[:2]), complex(*span.end[:2])
    length = abs(second - first)
    seen = (complex(*position[:2]) - first) / (second - first) * length
    return "left" if round(seen.imag) > 0 else "right", round(min(max(seen.real, 0), length))


def cuts_of(span, approaches, gap):
    nearest = {approach.tree: approach for approach in sorted(approaches, reverse=True)}
    placed = sorted((*side_and_distance(span, tree.position), tree) for tree in nearest.values())
    cuts = []
    for side, distance, tree in placed:
        if cuts and cuts[-1].side == side and distance - cuts[-1].stop <= gap:
            cuts[-1] = cuts[-1]._replace(stop=distance, trees=cuts[-1].trees + [tree])
        else:
            cuts.append(Cut(distance, side, distance, [tree]))
    return sorted(cuts)


def height(tree, points, side):
    square = (tree[0] // side, tree[1] // side)
    land = [z for x, y, z, label in points if label == GROUND and (x // side, y // side) == square]
    return in_meters([tree[2] - min(land)])[0] if land else ""


# Returns the rows of the sheet, and the summary's last line.
def crew_sheet(spans, points, options, close, sites, list_rows):
    def sheet_row(list_row, cells={}):
        cells = {**dict(zip(COLUMNS, list_row)), **cells}
        return [str(cells.get(column, "")) for column in SHEET_COLUMNS]

    def cut_row(cut, rank):
        closest, trees = min(cut.trees), {approach.tree for approach in cut.trees}
        others = {approach.span + 1 for approach in close if approach.tree in trees}
        cells = {
            **dict(zip(["from", "to"], in_meters([cut.start, cut.stop]))),
            "rank": rank,
            "side": cut.side,
            "height": height(closest.position, points, options.square),
            "points": len(trees),
            "site": next(number for number, site in enumerate(sites, 1) if closest in site),
            "other_spans": " and ".join(map(str, sorted(others - {closest.span + 1}))),
        }
        return sheet_row(row(spans, "trim", closest.span, closest), cells)

    own = [[approach for approach in close if approach.span == i] for i in range(len(spans))]
    ranked = sorted((min(trees).distance, i) for i, trees in enumerate(own) if trees)
    rest = [sheet_row(cells) for cells in list_rows if cells[1] != "trim"]
    rows, lengths = [], []
    for rank, (_, i) in enumerate(ranked, 1):
        for cut in cuts_of(spans[i], own[i], options.site_gap):
            rows.append(cut_row(cut, rank))
            lengths.append(cut.stop - cut.start)
        rows += [cells for cells in rest if cells[1:3] == ["resurvey", str(i + 1)]]
    rows += [cells for cells in rest if cells not in rows]
    return rows, f"Cuts: {len(lengths)}, {sum(lengths) / 1000:.3f} m in all.\n"


# Returns each span's status, the rows of the work list, and the sheet.
def inspect(spans, points, options):
    approaches = approaches_to(spans, points)
    limits = [clearance_of(span, options) for span in spans]
    close = [approach for approach in approaches if approach.distance < limits[approach.span]]
    sites = list(sites_of(close, options.site_gap))
    rows = [site_row(spans, site, rank) for rank, site in enumerate(sites, 1)]

    statuses, clear = [], []
    for i, span in enumerate(spans):
        has_tree = any(approach.span == i for approach in close)
        if note := resurvey_note(span, points, options._replace(clearance=limits[i])):
            statuses.append(TRIM_AND_RESURVEY if has_tree else RESURVEY)
            rows.append(row(spans, "resurvey", i, note=note))
        elif has_tree:
            statuses.append(TRIM)
        else:
            statuses.append(CLEAR)
            own = (approach for approach in approaches if approach.span == i)
            reach = max(options.corridor, limits[i])
            near = (tree for tree in own if map_distance(span, tree.position) <= reach)
            clear.append((i, next(near, None)))

    clear.sort(key=lambda pair: pair[1].distance if pair[1] else math.inf)
    rows += [row(spans, "clear", i, closest) for i, closest in clear]
    return statuses, rows, crew_sheet(spans, points, options, close, sites, rows)


def summary(points, stored, statuses, rows):
    kept, sites = sum(map(len, stored)), sum(cells[1] == "trim" for cells in rows)
    words = ["clear", "trim", "resurvey", "trim and resurvey"]
    counts = ", ".join(f"{statuses.count(code)} {word}" for code, word in enumerate(words, 1))
    return f"Points: {len(points)} read, {kept} kept. Work sites: {sites}.\nSpans: {counts}.\n"
