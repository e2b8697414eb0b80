// Helpers for the tests in runs/, which run the real main on a simulated machine.
import server/scenarios { CommandResult, read_file, run_command, write_file }
import ./points { Point }
import ./samples { Layout, lawn, leaf, other_layout, wires_table }

pub const sort_line = "sort --poles poles.csv --wires wires.csv"

pub fn with_tool(scene: fn()) {
  files: [(Str, [u8])] = [
    ("poles.csv", samples.corner_poles),
    ("wires.csv", samples.corner_wires),
    ("out", "old"),
  ]
  scenarios.run(main, autostart: false, files: files, () => {
    write_file("lawn", Layout {}.survey(lawn()))
    write_file("trees", other_layout.survey([leaf(10_000, 1000, 7000), leaf(90_000, 0, 9000)]))
    scene()
  })
}

pub fn write_wires(rows: [Str], more_columns: [Str] = []) {
  write_file("wires.csv", wires_table(rows, more_columns))
}

// The poles are named from A. Their places are in whole meters, as are those of the helpers below.
pub fn write_line(poles: [(Int, Int)], wires: [Str], more_columns: [Str] = []) {
  rows = List.filled_by(poles.size, i => "{Char(u8('A' + i))},{poles[i].0},{poles[i].1},0")
  write_file("poles.csv", "pole,x,y,z\n{rows.join("\n")}")
  write_wires(wires, more_columns)
}

// They're 10 m apart, eastward from 10 m east and north.
pub fn poles_in_a_row(count: Size) -> List<(Int, Int)> {
  List.filled_by(count, i => (10 + 10 * i, 10))
}

// A ground point every `step`, from one corner to the other.
pub fn land(
  from: (Int, Int),
  to: (Int, Int),
  step: Int = 2,
  z: Int = 0,
  holes: [(Int, Int)] = [],
) -> List<Point> {
  samples.ground_grid(
    (from.0 * 1000, from.1 * 1000),
    (to.0 * 1000, to.1 * 1000),
    step * 1000,
    z * 1000,
  ).filter(point => not holes.has((point.position.x / 1000, point.position.y / 1000)))
}

pub fn leaves(places: [(Int, Int, Int)]) -> List<Point> {
  places.map(((x, y, z)) => leaf(x * 1000, y * 1000, z * 1000))
}

pub fn write_survey(name: Str, measured: [Point]) {
  write_file(name, Layout { scales: [1_000_000; 3] }.survey(measured))
}

pub fn rows_of(arguments: Str) -> List<Text> {
  run = run_command("{sort_line} --out out {arguments}")
  expect run.exit_code == 0
  run.stdout.lines()[1..].map(row => "{row}")
}

pub const clear_row = ",clear,,1,A to B,,,,,,,"

pub fn resurvey_row(note: Str) -> Text { ",resurvey,,1,A to B,,,,,,,{note}" }

pub fn expect_sheet(arguments: Str, rows: [Str], summary: Str) {
  run = run_command("{sort_line} --sheet --out out --min-points 1 {arguments}")
  expect run.exit_code == 0 and run.stdout.lines()[1..] == rows
  expect run.stderr.ends_with("\n{summary}\n")
}

pub fn expect_refused(arguments: Str, exit_code: u8, message: Str) {
  expect run_command(arguments) == CommandResult { exit_code, stderr: "spansort: {message}\n" }
  expect read_file("out") == "old"
}
