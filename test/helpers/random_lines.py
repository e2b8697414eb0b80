# Draws options, branching lines and their surveys, and writes them as the program's inputs.
from . import program
from .program import GROUND, RECORD, VEGETATION, WIRE
from .slow_model import Options, Span, Wire, in_meters


def make_options(rng):
    if rng.random() < 0.3:
        return Options(8000, 3000, 2000, 2, 2000, 1000)
    clearance = rng.randint(1000, 6000)
    corridor = clearance + rng.choice([0, rng.randint(1, 12000)])
    square = rng.choice([rng.randint(500, 4000), rng.randint(4000, 30000)])
    site_gap, min_points = rng.randint(300, 6000), rng.randint(1, 4)
    return Options(corridor, clearance, site_gap, min_points, square, rng.randint(1, 3000))


# The wires are listed in any order, and each from either of its poles. `figures` are the cells to
# draw from for the clearance column, with None for a blank. If there are none, there's no column.
def make_line(rng, figures):
    poles = [(rng.randint(-10**11, 10**11), rng.randint(-10**11, 10**11), 0)]
    max_sag = rng.choice([2000, 2000, 25000])
    listed = []
    for to in range(1, 5):
        start = rng.randrange(to)
        x, y, _ = poles[start]
        poles.append((x + rng.randint(-20000, 20000), y + rng.randint(-20000, 20000), to * 700))
        for name in "ABC"[: rng.randint(1, 3)]:
            heights = [rng.randint(8000, 12000) for _ in range(2)]
            shape = heights + [rng.randint(-1500, 1500), rng.randint(0, max_sag)]
            listed.append((*rng.sample([start, to], 2), name, shape))
    rng.shuffle(listed)

    spans, rows = {}, []
    for a, b, name, shape in listed:
        span = spans.setdefault(frozenset([a, b]), Span(f"P{a} to P{b}", poles[a], poles[b], []))
        figure = rng.choice(figures) if figures else None
        span.wires.append(Wire(name, poles[a], poles[b], *shape, figure))
        cell = in_meters([figure]) if figure else [""] if figures else []
        rows.append([f"P{a}", f"P{b}", name] + in_meters(shape) + cell)
    program.write_poles([f"P{i}"] + in_meters(pole) for i, pole in enumerate(poles))
    program.write_wires(rows, ["clearance"] if figures else [])
    return poles, list(spans.values())


# Points are scattered around the poles, and a few more are near each wire. The land is `lift` higher
# than the poles say. If `woods` isn't zero, the trees are scattered that far instead.
def make_survey(rng, name, poles, spans, count, lift, woods):
    labels = rng.choices([GROUND, WIRE, VEGETATION], [80, 10, rng.choice([0, 1, 9])], k=count)
    feet = [(x, y, z + lift) for x, y, z in poles]
    spreads = {GROUND: 15000, WIRE: 15000, VEGETATION: woods or 15000}
    shots = [(rng.choice(feet), spreads[label], label) for label in labels]
    for wire in (wire for span in spans for wire in span.wires):
        shots += [(wire.place(rng.random()), 700, WIRE) for _ in range(rng.randint(0, 6))]

    scales = [rng.choice([100, 250, 1000, 3048, 10000]) for _ in range(3)]
    origins = [1000 * c + rng.randint(-10**11, 10**11) for c in poles[0]]
    extra = rng.randint(0, 20)
    header = program.survey_header(len(shots), scales, origins, RECORD.size + extra)
    records, points = [], []
    for middle, spread, label in shots:
        place = [c + rng.uniform(-spread, spread) for c in middle]
        numbers = [int((1000 * c - o) / s) for c, o, s in zip(place, origins, scales)]
        records.append(RECORD.pack(*numbers, label) + b"\xff" * extra)
        exact = (o + s * n for o, s, n in zip(origins, scales, numbers))
        points.append((*((micrometers + 500) // 1000 for micrometers in exact), label))
    program.write_survey(name, header, records)
    return points
