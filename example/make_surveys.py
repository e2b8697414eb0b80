# Writes two made-up surveys of the line in this folder: python3 make_surveys.py FOLDER
import random, struct, sys

GROUND, VEGETATION = 1, 3
EAST, NORTH = 512_000, 4_180_000

# The middle and the radius of each crown, in meters. The second tree is beside pole P2.
TREES = [(18, -3, 106, 3), (39, 5, 109, 2.5), (90, 38, 107, 3)]


def save(name, points, scale, origin, record_size):
    """The scale is in micrometers, and the origin in whole meters."""
    with open(f"{sys.argv[1]}/{name}", "wb") as file:
        file.write(struct.pack("<8sQH", b"LASERSV1", len(points), record_size))
        for start in origin:
            file.write(struct.pack("<Iq", scale, start * 1_000_000))
        for x, y, z, label in points:
            place = (EAST + x, NORTH + y, z)
            numbers = [round((c - start) * 1_000_000 / scale) for c, start in zip(place, origin)]
            file.write(struct.pack("<3iB", *numbers, label).ljust(record_size, b"\0"))


rng = random.Random(1)
points = []
for _ in range(60_000):
    x = rng.uniform(-20, 140)  # The flight stopped 20 m short of the last pole.
    points.append((x, rng.uniform(-20, 50), 100 + x / 40, GROUND))
for x, y, z, radius in TREES:
    for _ in range(2000):
        dx, dy, dz = (rng.uniform(-radius, radius) for _ in range(3))
        if dx * dx + dy * dy + dz * dz < radius * radius:
            points.append((x + dx, y + dy, z + dz, VEGETATION))

save("west.survey", [p for p in points if p[0] < 40], 10_000, (500_000, 4_000_000, 0), 13)
save("east.survey", [p for p in points if p[0] >= 40], 250, (EAST, NORTH, 100), 28)
