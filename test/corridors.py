#!/usr/bin/env python3
# Draws lines and surveys of many shapes, and checks that a wide corridor never makes a run much slower
# than the default one does. test/model.py checks the answers.
import cmath, random, resource
from helpers import program
from helpers.program import GROUND, RECORD, VEGETATION

POINTS = 200_000


# Returns the poles' places, as complex numbers of meters, and the pairs that have wires.
def make_line(rng):
    columns, rows = rng.choice([(30, 30), (900, 1), (100, 9)])
    turn = cmath.rect(1, rng.choice([0, rng.uniform(0, cmath.tau)]))
    poles = {(i, j): 40 * complex(i, j) * turn for i in range(columns) for j in range(rows)}
    pairs = [((i, j), to) for i, j in poles for to in [(i + 1, j), (i, j + 1)] if to in poles]
    return poles, pairs


def write_tables(rng, poles, pairs):
    z = rng.choice([0, 0, 900, -900])  # The poles may be listed far above or below the land.
    offsets = rng.choice([[0], [-1, 0, 1]])
    program.write_poles(
        [f"P{i}_{j}", f"{place.real:.3f}", f"{place.imag:.3f}", z] for (i, j), place in poles.items()
    )
    program.write_wires(
        [f"P{a}_{b}", f"P{c}_{d}", offset, 10, 10, offset, 1]
        for (a, b), (c, d) in pairs
        for offset in offsets
    )


# The survey may reach far beyond the line, have its trees at one end, and come in order or shuffled.
def write_survey(rng, poles):
    feet, spread = list(poles.values()), rng.choice([20, 1500])
    places = [
        foot + complex(rng.uniform(-spread, spread), rng.uniform(-spread, spread))
        for foot in rng.choices(feet, k=POINTS)
    ]
    places.sort(key=lambda place: place.real)
    wooded = rng.choice([POINTS, POINTS // 4])
    records = []
    for i, place in enumerate(places):
        z, label = (rng.randint(0, 5000), VEGETATION) if i < wooded and i % 4 else (0, GROUND)
        records.append(RECORD.pack(int(1000 * place.real), int(1000 * place.imag), z, label))
    rng.choice([rng.shuffle, list.reverse, lambda _: None])(records)
    program.write_survey("survey", program.survey_header(POINTS), records)


# Returns the processor time, so that the other scripts don't count.
def seconds_with(options):
    before = resource.getrusage(resource.RUSAGE_CHILDREN).ru_utime
    program.sort([*options.split(), "survey"])
    return resource.getrusage(resource.RUSAGE_CHILDREN).ru_utime - before


for seed in range(24):
    rng = random.Random(seed)
    poles, pairs = make_line(rng)
    write_tables(rng, poles, pairs)
    write_survey(rng, poles)
    corridor = rng.choice([1000, 2_000_000])
    narrow, wide = seconds_with(""), seconds_with(f"--corridor {corridor}")
    assert wide < 1 + 10 * narrow, f"seed {seed}: {wide:.1f} s at {corridor}, and {narrow:.1f} s at 15"
