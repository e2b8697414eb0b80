# Writes the built program's inputs in the current folder, as FORMATS.md and README.md give them, and
# runs it.
import csv, os, struct, subprocess

GROUND, WIRE, VEGETATION = 1, 2, 3
RECORD = struct.Struct("<3iB")

PROGRAM = os.environ["PROGRAM"]
SORT = "sort --poles poles.csv --wires wires.csv --out out".split()


def write_table(name, headings, rows):
    with open(name, "w", newline="") as file:
        csv.writer(file).writerows([headings, *rows])


def write_poles(rows):
    write_table("poles.csv", "pole x y z".split(), rows)


def write_wires(rows, more_columns=()):
    headings = "from to wire from_height to_height offset sag".split()
    write_table("wires.csv", [*headings, *more_columns], rows)


# The scales and the origins are in micrometers.
def survey_header(count, scales=(1000, 1000, 1000), origins=(0, 0, 0), record_size=RECORD.size):
    axes = b"".join(struct.pack("<Iq", *axis) for axis in zip(scales, origins))
    return struct.pack("<8sQH", b"LASERSV1", count, record_size) + axes


# Each of `pieces` is the bytes of one or more records.
def write_survey(name, header, pieces):
    with open(name, "wb") as file:
        file.write(header)
        file.writelines(pieces)


# Returns what a run printed on standard output and standard error. `settings` are subprocess.run's.
def run(arguments, exit_code=0, **settings):
    done = subprocess.run([PROGRAM, *arguments], capture_output=True, **settings)
    output, messages = done.stdout.decode(), done.stderr.decode()
    assert done.returncode == exit_code, f"{arguments} ended with {done.returncode}: {messages}"
    return output, messages


def sort(arguments, **settings):
    return run([*SORT, *arguments], **settings)
