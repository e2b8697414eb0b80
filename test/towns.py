#!/usr/bin/env python3
# Times the built program on whole towns, as REVIEWS.md gives them. The limits are in seconds of
# processor time, so that the other scripts don't count against them.
import filecmp, os, resource, struct, subprocess

GROUND, VEGETATION = 1, 3


# The poles are 40 m apart, in a square. `moved` has another place for some of them.
def write_town(side, east, north, moved={}):
    with open("poles.csv", "w") as poles, open("wires.csv", "w") as wires:
        poles.write("pole,x,y,z\n")
        wires.write("from,to,wire,from_height,to_height,offset,sag\n")
        for i in range(side):
            for j in range(side):
                x, y = moved.get((i, j), (east + 40 * i, north + 40 * j))
                poles.write(f"P{i}_{j},{x},{y},0\n")
                if i:
                    wires.write(f"P{i - 1}_{j},P{i}_{j},mid,10,10,0,1\n")
                if j:
                    wires.write(f"P{i}_{j - 1},P{i}_{j},mid,10,10,0,1\n")


# A square of points, `step` meters apart, from west to east. `column_at` gives the heights and labels
# of one column, from south to north.
def write_survey(side, step, east, north, column_at):
    scale, encoded = int(step * 10**6), {}
    with open("town", "wb") as file:
        file.write(struct.pack("<8sQH", b"LASERSV1", side * side, 13))
        file.write(struct.pack("<IqIqIq", scale, east * 10**6, scale, north * 10**6, 10**6, 0))
        for x in range(side):
            column = column_at(x)
            if id(column) not in encoded:
                records = (struct.pack("<3iB", 0, y, *point) for y, point in enumerate(column))
                encoded[id(column)] = bytearray(b"".join(records))
            for at, byte in enumerate(struct.pack("<i", x)):
                encoded[id(column)][at::13] = bytes([byte]) * side
            file.write(encoded[id(column)])


# Returns the list and the summary.
def run(seconds, options):
    command = f"sort --poles poles.csv --wires wires.csv --out out {options} town"
    done = subprocess.run(
        [os.environ["PROGRAM"], *command.split()],
        preexec_fn=lambda: resource.setrlimit(resource.RLIMIT_CPU, (seconds, seconds)),
        capture_output=True,
        text=True,
    )
    assert done.returncode >= 0, f"{command}: it was stopped, with a limit of {seconds} s"
    assert done.returncode == 0, f"{command}: {done.stderr}"
    return done.stdout, done.stderr


def check_mistyped_pole():
    bare = [(0, GROUND)] * 4000
    write_survey(4000, 1, 511_980, 4_179_980, lambda _: bare)
    write_town(100, 512_000, 4_180_000, moved={(50, 50): (51_400, 4_182_000)})
    for options in ["", "--sheet"]:
        _, summary = run(15, options)
        assert "Spans: 19796 clear, 0 trim, 4 resurvey, 0 trim and resurvey." in summary, summary


def check_wide_corridor():
    woods = [
        [(5, VEGETATION) if (x + y) % 3 == 0 else (0, GROUND) for y in range(2400)] for x in range(3)
    ]
    write_survey(2400, 0.5, -20, -20, lambda x: woods[x % 3])
    write_town(30, 0, 0)
    narrow = run(20, "--corridor 30")
    assert "5760000 kept" in narrow[1] and "1740 clear" in narrow[1], narrow[1]
    os.rename("out", "narrow")
    for corridor in [500, 1000]:
        assert run(20, f"--corridor {corridor}") == narrow, f"the list differs at {corridor}"
        assert filecmp.cmp("out", "narrow", shallow=False), f"the span file differs at {corridor}"


check_mistyped_pole()
check_wide_corridor()
