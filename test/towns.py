#!/usr/bin/env python3
# Times the built program on whole towns: one with a mistyped pole, and one with a wide corridor. The
# limits are in seconds of processor time, so that the other scripts don't count against them.
import filecmp, itertools, os, resource, struct
from helpers import program
from helpers.program import GROUND, RECORD, VEGETATION


# The poles are 40 m apart, in a square. `moved` has another place for some of them.
def write_town(side, east, north, moved={}):
    places = list(itertools.product(range(side), repeat=2))
    program.write_poles(
        [f"P{i}_{j}", *moved.get((i, j), (east + 40 * i, north + 40 * j)), 0] for i, j in places
    )
    program.write_wires(
        [f"P{a}_{b}", f"P{i}_{j}", "mid", 10, 10, 0, 1]
        for i, j in places
        for a, b in [(i - 1, j), (i, j - 1)]
        if min(a, b) >= 0
    )


# A square of points, `step` meters apart, from west to east. Its columns repeat those of `pattern`,
# each of which has heights and labels from south to north.
def write_survey(step, east, north, pattern):
    side, scale = len(pattern[0]), int(step * 10**6)
    packed = [
        bytearray(b"".join(RECORD.pack(0, y, *point) for y, point in enumerate(column)))
        for column in pattern
    ]

    # Changing just the x of each record is far quicker than packing them again.
    def column_at(x):
        column = packed[x % len(packed)]
        for at, byte in enumerate(struct.pack("<i", x)):
            column[at :: RECORD.size] = bytes([byte]) * side
        return bytes(column)

    origins = (east * 10**6, north * 10**6, 0)
    header = program.survey_header(side * side, (scale, scale, 10**6), origins)
    program.write_survey("town", header, map(column_at, range(side)))


# Returns the list and the summary. A run that reaches the limit is killed, and ends with -9.
def run(seconds, options):
    def limit_time():
        resource.setrlimit(resource.RLIMIT_CPU, (seconds, seconds))

    return program.sort([*options.split(), "town"], preexec_fn=limit_time)


def check_mistyped_pole():
    write_survey(1, 511_980, 4_179_980, [[(0, GROUND)] * 4000])
    write_town(100, 512_000, 4_180_000, moved={(50, 50): (51_400, 4_182_000)})
    for options in ["", "--sheet"]:
        _, summary = run(15, options)
        assert "Spans: 19796 clear, 0 trim, 4 resurvey, 0 trim and resurvey." in summary, summary


def check_wide_corridor():
    woods = [
        [(5, VEGETATION) if (x + y) % 3 == 0 else (0, GROUND) for y in range(2400)] for x in range(3)
    ]
    write_survey(0.5, -20, -20, woods)
    write_town(30, 0, 0)
    narrow = run(20, "--corridor 30")
    assert "5760000 kept" in narrow[1] and "1740 clear" in narrow[1], narrow[1]
    os.rename("out", "narrow")
    for corridor in [500, 1000]:
        assert run(20, f"--corridor {corridor}") == narrow, f"the list differs at {corridor}"
        assert filecmp.cmp("out", "narrow", shallow=False), f"the span file differs at {corridor}"


check_mistyped_pole()
check_wide_corridor()
