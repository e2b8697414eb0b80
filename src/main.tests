// These tests run the real main on a simulated machine.
import server/scenarios {
  CommandResult, check_all_or_nothing, check_concurrent, read_file, read_file_bytes, run_command,
  start_command, write_file,
}
import ./points { Point }
import ./samples {
  Layout, ground, lawn, leaf, other_layout, wire_point, wires_heading, wires_table,
}

const sort_line = "sort --poles poles.csv --wires wires.csv"

fn with_tool(scene: fn()) {
  files: [(Str, [u8])] = [
    ("poles.csv", samples.corner_poles),
    ("wires.csv", samples.corner_wires),
    ("out", "old"),
  ]
  scenarios.run(main, autostart: false, files: files, () => {
    write_file("lawn", Layout {}.survey(lawn()))
    write_file("trees", other_layout.survey([leaf(10_000, 1000, 7000), leaf(90_000, 0, 9000)]))
    scene()
  })
}

fn write_wires(rows: [Str], more_columns: [Str] = []) {
  write_file("wires.csv", wires_table(rows, more_columns))
}

// The poles are named from A. Their places are in whole meters, as are those of the helpers below.
fn write_line(poles: [(Int, Int)], wires: [Str], more_columns: [Str] = []) {
  rows = List.filled_by(poles.size, i => "{Char(u8('A' + i))},{poles[i].0},{poles[i].1},0")
  write_file("poles.csv", "pole,x,y,z\n{rows.join("\n")}")
  write_wires(wires, more_columns)
}

// They're 10 m apart, eastward from 10 m east and north.
fn poles_in_a_row(count: Size) -> List<(Int, Int)> { List.filled_by(count, i => (10 + 10 * i, 10)) }

// A ground point every `step`, from one corner to the other.
fn land(
  from: (Int, Int),
  to: (Int, Int),
  step: Int = 2,
  z: Int = 0,
  holes: [(Int, Int)] = [],
) -> List<Point> {
  samples.ground_grid(
    (from.0 * 1000, from.1 * 1000),
    (to.0 * 1000, to.1 * 1000),
    step * 1000,
    z * 1000,
  ).filter(point => not holes.has((point.position.x / 1000, point.position.y / 1000)))
}

fn leaves(places: [(Int, Int, Int)]) -> List<Point> {
  places.map(((x, y, z)) => leaf(x * 1000, y * 1000, z * 1000))
}

fn write_survey(name: Str, measured: [Point]) {
  write_file(name, Layout { scales: [1_000_000; 3] }.survey(measured))
}

fn rows_of(arguments: Str) -> List<Text> {
  run = run_command("{sort_line} --out out {arguments}")
  expect run.exit_code == 0
  run.stdout.lines()[1..].map(row => "{row}")
}

const clear_row = ",clear,,1,A to B,,,,,,,"

fn resurvey_row(note: Str) -> Text { ",resurvey,,1,A to B,,,,,,,{note}" }

fn expect_sheet(arguments: Str, rows: [Str], summary: Str) {
  run = run_command("{sort_line} --sheet --out out --min-points 1 {arguments}")
  expect run.exit_code == 0 and run.stdout.lines()[1..] == rows
  expect run.stderr.ends_with("\n{summary}\n")
}

fn expect_refused(arguments: Str, exit_code: u8, message: Str) {
  expect run_command(arguments) == CommandResult { exit_code, stderr: "spansort: {message}\n" }
  expect read_file("out") == "old"
}

test "two surveys with different layouts are merged" with scenarios {
  with_tool(() => {
    stdout = """
      rank,status,clearance,span,poles,wire,x,y,z,points,other_spans,note
      1,trim,2.000,1,P1 to P2,north,10.000,1.000,7.000,1,,0.000 m east-west by 0.000 m north-south
      ,clear,10.376,2,P2 to P3,middle,10.000,1.000,7.000,,,

      """
    stderr = """
      Points: 678 read, 621 kept. Work sites: 1.
      Spans: 1 clear, 1 trim, 0 resurvey, 0 trim and resurvey.

      """
    expect run_command("{sort_line} --out out lawn trees") == CommandResult { stdout, stderr }
    expect read_file_bytes("out")?.size == 32 + 2 * 57 + 621 * 13
  })
}

test "--sheet changes what's printed, and neither the span file nor the rest of the summary"
    with scenarios {
  with_tool(() => {
    stdout = """
      rank,status,span,poles,side,from,to,clearance,wire,x,y,z,height,points,site,other_spans,note
      1,trim,1,P1 to P2,left,10.000,10.000,2.000,north,10.000,1.000,7.000,7.000,1,1,,
      ,clear,2,P2 to P3,,,,10.376,middle,10.000,1.000,7.000,,,,,

      """
    stderr = run_command("{sort_line} --out plain lawn trees").stderr + "Cuts: 1, 0.000 m in all.\n"
    expect run_command("{sort_line} --sheet --out out lawn trees")
      == CommandResult { stdout, stderr }
    expect read_file_bytes("out") == read_file_bytes("plain")
  })
}

test "the options change what's close, what's kept and what's enough" with scenarios {
  with_tool(() => {
    command = "{sort_line} --out out lawn trees"
    expect run_command("{command} --clearance 2").stderr.contains("Spans: 2 clear")
    expect run_command("{command} --corridor 70").stderr.contains("678 kept")
    expect run_command("{command} --min-points 10").stderr.contains("1 clear, 1 trim")
    expect run_command("{command} --min-points 11").stderr.contains("1 clear, 0 trim")
    expect run_command("{command} --min-points 15").stderr.contains("1 clear, 0 trim")
    expect run_command("{command} --min-points 16").stderr.contains("1 resurvey, 1 trim and")

    write_file("more", Layout {}.survey([leaf(5000, 1000, 8000)]))
    expect run_command("{command} more").stderr.contains("Work sites: 2.")
    expect run_command("{command} more --site-gap 5").stderr.contains("Work sites: 1.")
  })
}

test "a survey with no points leaves every span to be surveyed again" with scenarios {
  with_tool(() => {
    write_file("empty", Layout {}.header(0))
    expect run_command("{sort_line} --out out empty").stdout.lines()[1..] == [
      ",resurvey,,1,P1 to P2,,,,,,,too few points in 16 of 16 patches",
      ",resurvey,,2,P2 to P3,,,,,,,too few points in 8 of 8 patches",
    ]
    expect run_command("show out").stdout
      == "span,poles,status,points\n1,P1 to P2,resurvey,0\n2,P2 to P3,resurvey,0\n"
  })
}

test "a second copy of a thin survey doesn't make a span clear" with scenarios {
  with_tool(() => {
    write_file("copy", other_layout.survey(lawn()))
    expect run_command("{sort_line} --out out --min-points 16 lawn copy").stderr
      .contains(" 0 clear")
  })
}

test "a copy at another scale doesn't make a thinly measured span clear" with scenarios {
  with_tool(() => {
    // Rounding these to the centimeter gives the lawn.
    exact = lawn().map(point => ground(point.position.x - 2, point.position.y))
    write_file("exact", Layout {}.survey(exact))
    write_file("rounded", other_layout.survey(lawn()))
    surveys = each("exact", "rounded", "exact rounded", "rounded exact")
    expect run_command("{sort_line} --out out --min-points 16 {surveys}").stdout.lines()[1..] == [
      ",resurvey,,1,P1 to P2,,,,,,,too few points in 16 of 16 patches",
      ",resurvey,,2,P2 to P3,,,,,,,too few points in 8 of 8 patches",
    ]
  })
}

// One span of 15 m, whose land was flown in three parts. The surveys are in whole meters.
fn with_one_span(scene: fn()) {
  with_tool(() => {
    write_file("poles.csv", "pole,x,y,z\nA,10.5,10.5,0\nB,25.5,10.5,0\n")
    write_wires(["A,B,mid,10,10,0,0"])
    write_survey("west", land((6, 6), (9, 13), step: 1))
    write_survey("main", land((10, 6), (12, 13), step: 1) + land((19, 6), (29, 13), step: 1))
    write_survey("strip", land((13, 6), (18, 13), step: 1))

    // Four of these are in the wire's middle third.
    write_survey("wire", [12, 16, 17, 18, 19, 24].map(x => wire_point(x * 1000, 10_000, 10_000)))
    write_survey("fifth", [wire_point(20_000, 10_000, 10_000)])
    write_survey("tree", [leaf(18_000, 10_000, 9000)])
    scene()
  })
}

test "a span with a gap across the line isn't clear" with scenarios {
  with_one_span(() => {
    expect rows_of("west main")
      == [resurvey_row("no points in the square at 14.000 east 6.000 north")]
  })
}

test "a span with nothing beyond a pole isn't clear" with scenarios {
  with_one_span(() => {
    expect rows_of("main strip")
      == [resurvey_row("no points in the square at 6.000 east 8.000 north")]
  })
}

test "a gap that's narrower than the squares can pass" with scenarios {
  with_one_span(() => { expect rows_of("--square 8 west main") == [clear_row] })
}

test "a point fills its square even if it's outside the corridor, and isn't stored" with scenarios {
  with_one_span(() => {
    expect rows_of("--corridor 3 west main strip") == [clear_row]
    expect run_command("show out").stdout == "span,poles,status,points\n1,A to B,clear,122\n"
  })
}

test "a span isn't clear if its sag was mistyped" with scenarios {
  with_one_span(() => {
    write_wires(["A,B,mid,10,10,0,15"])
    expect rows_of("west main strip wire fifth tree")
      == [resurvey_row("wire mid is 5.352 m from the nearest wire point")]
  })
}

test "a span isn't clear if the survey's heights are 30 m off the poles'" with scenarios {
  with_one_span(() => {
    write_wires(["A,B,mid,40,40,0,0"])
    expect rows_of("west main strip wire fifth tree")
      == [resurvey_row("wire mid is 30.004 m from the nearest wire point")]
  })
}

test "a wire that's exactly at the tolerance is confirmed" with scenarios {
  with_one_span(() => {
    write_wires(["A,B,mid,12,12,0,0"])
    expect rows_of("--wire-tolerance 2.062 west main strip wire fifth") == [clear_row]
    expect rows_of("--wire-tolerance 2.061 west main strip wire fifth")
      == [resurvey_row("wire mid is 2.062 m from the nearest wire point")]
  })
}

test "the square and the wire tolerance have the range of the site gap" with scenarios {
  with_one_span(() => {
    command = "{sort_line} --out out main wire {each("--site-gap", "--square", "--wire-tolerance")}"
    codes = ["0", "0.0005", "0.001", "2000000", "2000000.001"].map(
      value => run_command("{command} {value}").exit_code
    )
    expect codes == [2, 2, 0, 0, 2]
  })
}

test "the table is trusted if only four wire points are in the middle third" with scenarios {
  with_one_span(() => {
    write_wires(["A,B,mid,12,12,0,0"])
    expect rows_of("west main strip wire") == [clear_row]
  })
}

test "a misplaced wire is noted before thin patches, and its span keeps its sites" with scenarios {
  with_one_span(() => {
    write_wires(["A,B,mid,12,12,0,0"])
    expect rows_of("--clearance 4 wire fifth tree") == [
      "1,trim,3.041,1,A to B,mid,18.000,10.000,9.000,1,,0.000 m east-west by 0.000 m north-south",
      resurvey_row("wire mid is 2.062 m from the nearest wire point"),
    ]
    expect run_command("show out").stdout.contains("1,A to B,trim and resurvey,8")
  })
}

test "a hedgerow is one site, with a cut in each span" with scenarios {
  with_tool(() => {
    write_line(poles_in_a_row(4), ["A,B,mid,10,10,0,0", "B,C,mid,10,10,0,0", "C,D,mid,10,10,0,0"])
    hedge = List.filled_by(14, i => (12 + 2 * i, 12, 9))
    write_survey(
      "all",
      land((6, 6), (42, 12)) + leaves(hedge) + leaves([(25, 11, 10), (36, 12, 10)]),
    )
    rows = [
      "1,trim,2,B to C,left,0.000,10.000,1.000,mid,25.000,11.000,10.000,10.000,7,1,1 and 3,",
      "2,trim,3,C to D,left,0.000,8.000,2.000,mid,36.000,12.000,10.000,10.000,6,1,2,",
      "3,trim,1,A to B,left,2.000,10.000,2.236,mid,12.000,12.000,9.000,9.000,5,1,2,",
    ]
    expect_sheet("all", rows, "Cuts: 3, 26.000 m in all.")

    site = "1,trim,1.000,2,B to C,mid,25.000,11.000,10.000,16,1 and 3"
    expect rows_of("--min-points 1 all") == ["{site},26.000 m east-west by 1.000 m north-south"]
  })
}

test "each side has its own cuts, which --site-gap splits" with scenarios {
  with_tool(() => {
    write_line([(10, 10), (30, 10)], ["A,B,mid,10,10,0,0"])
    left = leaves([(13, 11, 8), (15, 11, 9), (18, 11, 8), (27, 13, 10)])
    right = leaves([(13, 10, 8), (14, 9, 8), (14, 9, 8), (24, 8, 10)])
    write_survey("all", land((6, 6), (32, 12)) + left + right)
    rows = [
      "1,trim,1,A to B,left,3.000,5.000,1.414,mid,15.000,11.000,9.000,9.000,2,1,,",
      "1,trim,1,A to B,right,3.000,4.000,2.000,mid,13.000,10.000,8.000,8.000,3,1,,",
      "1,trim,1,A to B,left,8.000,8.000,2.236,mid,18.000,11.000,8.000,8.000,1,3,,",
      "1,trim,1,A to B,right,14.000,14.000,2.000,mid,24.000,8.000,10.000,10.000,1,2,,",
    ]
    expect_sheet("all", rows, "Cuts: 4, 3.000 m in all.")

    joined = "1,trim,1,A to B,left,3.000,8.000,1.414,mid,15.000,11.000,9.000,9.000,3,1,,"
    expect_sheet("--site-gap 3 all", [joined, rows[1], rows[3]], "Cuts: 3, 6.000 m in all.")
  })
}

test "a tree at a corner is in a cut of each span, as seen from that span's first pole"
    with scenarios {
  with_tool(() => {
    write_line(
      [(10, 10), (20, 10), (20, 20)],
      ["A,B,mid,10,10,0,0", "C,B,west,10,10,1,0", "B,C,east,10,10,1,0"],
    )
    trees = leaves([(8, 11, 10), (21, 9, 10), (23, 16, 10), (18, 19, 9)])
    write_survey("all", land((6, 6), (24, 22)) + trees)
    rows = [
      "1,trim,2,C to B,right,1.000,1.000,1.414,west,18.000,19.000,9.000,9.000,1,2,,",
      "1,trim,2,C to B,left,4.000,4.000,2.000,east,23.000,16.000,10.000,10.000,1,3,,",
      "1,trim,2,C to B,left,10.000,10.000,1.000,east,21.000,9.000,10.000,10.000,1,1,1,",
      "2,trim,1,A to B,left,0.000,0.000,2.236,mid,8.000,11.000,10.000,10.000,1,4,,",
      "2,trim,1,A to B,right,10.000,10.000,1.414,mid,21.000,9.000,10.000,10.000,1,1,2,",
    ]
    expect_sheet("all", rows, "Cuts: 5, 0.000 m in all.")
  })
}

test "a height is from the lowest ground, even outside the corridor, or is blank" with scenarios {
  with_tool(() => {
    write_line([(10, 10), (30, 10)], ["A,B,mid,10,10,0,0"])
    trees = leaves([(14, 12, 10), (20, 12, 9), (20, 12, 1), (26, 12, 10)])
    plateau = land((6, 6), (32, 12), z: 3, holes: [(20, 12), (26, 12)])
    others = [
      ground(15_000, 13_000, 2000),
      wire_point(15_000, 12_000, 0),
      ground(27_000, 13_000, 4000),
    ]
    write_survey("all", trees + plateau + others)
    rows = [
      "1,trim,1,A to B,left,4.000,4.000,2.000,mid,14.000,12.000,10.000,8.000,1,1,,",
      "1,trim,1,A to B,left,10.000,10.000,2.236,mid,20.000,12.000,9.000,,1,3,,",
      "1,trim,1,A to B,left,16.000,16.000,2.000,mid,26.000,12.000,10.000,6.000,1,2,,",
    ]
    expect_sheet(
      "--corridor {each("3", "2.5")} --clearance 2.5 all",
      rows,
      "Cuts: 3, 0.000 m in all.",
    )
  })
}

test "a span's resurvey row follows its cuts, and the other rows come last" with scenarios {
  with_tool(() => {
    pairs = ["A,B", "B,C", "C,D", "D,E", "E,F", "F,G"]
    wires = pairs.map(pair => "{pair},mid,10,10,0,0")
    write_line(poles_in_a_row(7), wires.map(wire => wire[..]))
    write_survey("land", land((6, 6), (72, 12), holes: [(24, 8), (44, 8)]))
    write_survey("crowns", leaves([(45, 10, 8), (55, 12, 10), (35, 10, 6)]))
    rows = [
      "1,trim,4,D to E,right,5.000,5.000,2.000,mid,45.000,10.000,8.000,8.000,1,1,,",
      ",resurvey,4,D to E,,,,,,,,,,,,,no points in the square at 44.000 east 8.000 north",
      "2,trim,5,E to F,left,5.000,5.000,2.000,mid,55.000,12.000,10.000,10.000,1,2,,",
      ",resurvey,2,B to C,,,,,,,,,,,,,no points in the square at 24.000 east 8.000 north",
      ",clear,3,C to D,,,,4.000,mid,35.000,10.000,6.000,,,,,",
      ",clear,1,A to B,,,,,,,,,,,,,",
      ",clear,6,F to G,,,,,,,,,,,,,",
    ]
    expect_sheet(
      "--corridor 4 {each("land crowns", "crowns land")}",
      rows,
      "Cuts: 2, 0.000 m in all.",
    )
  })
}

test "a slanted span's cuts are measured along it" with scenarios {
  with_tool(() => {
    write_line([(10, 10), (22, 26)], ["A,B,mid,10,10,0,2"])
    trees = leaves([(16, 18, 7), (15, 20, 8), (19, 20, 8), (18, 21, 7)])
    write_survey("all", land((6, 6), (24, 28)) + trees)
    rows = [
      "1,trim,1,A to B,right,10.000,10.000,1.000,mid,16.000,18.000,7.000,7.000,1,1,,",
      "1,trim,1,A to B,left,11.000,11.000,2.000,mid,15.000,20.000,8.000,8.000,1,1,,",
      "1,trim,1,A to B,right,13.400,13.400,1.222,mid,19.000,20.000,8.000,8.000,1,1,,",
      "1,trim,1,A to B,left,13.600,13.600,1.263,mid,18.000,21.000,7.000,7.000,1,1,,",
    ]
    expect_sheet("all", rows, "Cuts: 4, 0.000 m in all.")
  })
}

test "the sheet is safe to open in a spreadsheet, with or without cuts" with scenarios {
  with_tool(() => {
    write_line(poles_in_a_row(2), [`A,B,"=1,2",10,10,0,0`])
    write_survey("hill", land((6, 6), (22, 12), z: 9))
    expect_sheet("hill", [",clear,1,A to B,,,,,,,,,,,,,"], "Cuts: 0, 0.000 m in all.")

    write_survey("sunken", leaves([(15, 10, 8)]))
    row = `"1","trim","1","A to B","right","5.000","5.000","2.000","'=1,2","15.000","10.000",`
      + `"8.000","-1.000","1","1","",""`
    expect_sheet("hill sunken", [row], "Cuts: 1, 0.000 m in all.")
  })
}

test "a wire that's under the ground isn't clear" with scenarios {
  with_tool(() => {
    write_line(poles_in_a_row(2), ["A,B,mid,10,10,0,0"])
    write_survey("plateau", land((6, 6), (22, 12), z: 100) + leaves([(15, 10, 109)]))
    expect rows_of("--min-points 1 plateau")
      == [resurvey_row("wire mid is 90.000 m below the ground")]

    write_line(poles_in_a_row(2), ["A,B,mid,10,10,0,150"])
    write_survey("plain", land((6, 6), (22, 12)))
    expect rows_of("--min-points 1 plain")
      == [resurvey_row("wire mid is 140.000 m below the ground")]
  })
}

test "a wire may touch the lowest ground by its middle third" with scenarios {
  with_tool(() => {
    write_line(poles_in_a_row(4), [
      "A,B,mid,10,10,0,5", "B,C,mid,10,10,0,5.001", "C,D,mid,10,10,0,0",
    ])
    (pit, spike) = (ground(25_000, 14_000, 0), ground(35_000, 10_000, 50_000))
    write_survey("all", land((6, 6), (42, 12), z: 5) + [pit, spike])
    expect rows_of("--min-points 1 all") == [
      ",resurvey,,2,B to C,,,,,,,wire mid is 0.001 m below the ground",
      clear_row,
      ",clear,,3,C to D,,,,,,,",
    ]
  })
}

test "a buried wire is noted after any misplaced one, and before thin patches" with scenarios {
  with_tool(() => {
    write_line(poles_in_a_row(2), [
      "A,B,top,10,10,0,0", "B,A,low,-8,-8,0,0.5", "A,B,lowest,-9,-9,3,0",
    ])
    slope = [ground(15_000, 13_000, 2000), ground(14_000, 11_000, 3000)]
    write_survey("all", slope + leaves([(15, 11, 9)]))
    rows = [
      "1,trim,1,A to B,left,5.000,5.000,1.414,top,15.000,11.000,9.000,6.000,1,1,,",
      ",resurvey,1,A to B,,,,,,,,,,,,,wire low is 10.500 m below the ground",
    ]
    expect_sheet("all", rows, "Cuts: 1, 0.000 m in all.")

    write_survey("wire", List.filled(5, wire_point(15_000, 6000, -6000)))
    expect rows_of("all wire").last()
      == resurvey_row("wire lowest is 3.162 m from the nearest wire point")
  })
}

const mixed_wires: [Str] = ["A,B,mid,10,10,0,0,5", "B,C,mid,10,10,0,0,", "C,D,mid,10,10,0,0,1.5"]
const no_extent = "0.000 m east-west by 0.000 m north-south"

test "each span has its own clearance, and a blank one follows --clearance" with scenarios {
  with_tool(() => {
    write_line(poles_in_a_row(4), mixed_wires, ["clearance"])
    write_survey("all", land((3, 3), (47, 17)) + leaves([(15, 10, 6), (25, 10, 6), (35, 10, 8)]))
    first = "1,trim,4.000,1,A to B,mid,15.000,10.000,6.000,1,,{no_extent}"
    last = ",clear,2.000,3,C to D,mid,35.000,10.000,8.000,,,"
    expect rows_of("--min-points 1 all")
      == [first, last, ",clear,4.000,2,B to C,mid,25.000,10.000,6.000,,,"]
    expect rows_of("--min-points 1 --clearance 4.5 all")
      == [first, "2,trim,4.000,2,B to C,mid,25.000,10.000,6.000,1,,{no_extent}", last]
  })
}

test "a tree exactly at its span's clearance is in no site or cut" with scenarios {
  with_tool(() => {
    write_line(poles_in_a_row(4), mixed_wires, ["clearance"])
    trees = leaves([(14, 12, 10), (15, 14, 10), (16, 15, 10), (35, 9, 10), (35, 8, 10)])
    write_survey("all", land((3, 3), (47, 17)) + trees)
    expect rows_of("--min-points 1 all") == [
      "1,trim,1.000,3,C to D,mid,35.000,9.000,10.000,1,,{no_extent}",
      "2,trim,2.000,1,A to B,mid,14.000,12.000,10.000,2,,1.000 m east-west by 2.000 m north-south",
      ",clear,5.099,2,B to C,mid,35.000,9.000,10.000,,,",
    ]
    rows = [
      "1,trim,3,C to D,right,5.000,5.000,1.000,mid,35.000,9.000,10.000,10.000,1,1,,",
      "2,trim,1,A to B,left,4.000,5.000,2.000,mid,14.000,12.000,10.000,10.000,2,2,,",
      ",clear,2,B to C,,,,5.099,mid,35.000,9.000,10.000,,,,,",
    ]
    expect_sheet("all", rows, "Cuts: 2, 1.000 m in all.")
  })
}

test "a span's largest clearance holds for all of its wires" with scenarios {
  with_tool(() => {
    write_line(
      poles_in_a_row(4),
      ["A,B,north,10,10,-1,0,2", "B,A,south,10,10,-1,0,5"],
      ["clearance"],
    )
    write_survey("all", land((3, 3), (27, 17)) + leaves([(15, 15, 10)]))
    expect rows_of("--min-points 1 all")
      == ["1,trim,4.000,1,A to B,north,15.000,15.000,10.000,1,,{no_extent}"]

    write_line(
      poles_in_a_row(4),
      ["A,B,north,10,10,-1,0,1.5", "A,B,south,10,10,1,0,"],
      ["clearance"],
    )
    write_survey("all", land((3, 3), (27, 17)) + leaves([(15, 13, 10), (15, 14, 10)]))
    expect rows_of("--min-points 1 all")
      == ["1,trim,2.000,1,A to B,north,15.000,13.000,10.000,1,,{no_extent}"]
  })
}

test "a site names the span that it's too close to, and not a nearer one" with scenarios {
  with_tool(() => {
    write_line(poles_in_a_row(4), ["A,B,mid,10,10,0,0,5", "B,C,mid,10,10,0,0,1.5"], ["clearance"])
    write_survey("all", land((3, 3), (37, 17)) + leaves([(23, 10, 8)]))
    expect rows_of("--min-points 1 all") == [
      "1,trim,3.606,1,A to B,mid,23.000,10.000,8.000,1,,{no_extent}",
      ",clear,2.000,2,B to C,mid,23.000,10.000,8.000,,,",
    ]
  })
}

test "a span needs land to have been flown as far out as its own clearance" with scenarios {
  with_tool(() => {
    write_line(poles_in_a_row(4), mixed_wires, ["clearance"])
    write_survey("narrow", land((3, 3), (47, 11)))
    expect rows_of("--min-points 1 narrow") == [
      resurvey_row("no points in the square at 4.000 east 12.000 north"),
      ",resurvey,,2,B to C,,,,,,,no points in the square at 16.000 east 12.000 north",
      ",clear,,3,C to D,,,,,,,",
    ]
  })
}

test "a wire is checked against the wire points within its span's clearance" with scenarios {
  with_tool(() => {
    write_survey("all", land((3, 3), (27, 17)) + List.filled(5, wire_point(15_000, 14_000, 10_000)))
    write_line(poles_in_a_row(4), ["A,B,mid,10,10,0,0,4"], ["clearance"])
    expect rows_of("--min-points 1 all")
      == [resurvey_row("wire mid is 4.000 m from the nearest wire point")]
    write_line(poles_in_a_row(4), ["A,B,mid,10,10,0,0,3.999"], ["clearance"])
    expect rows_of("--min-points 1 all") == [clear_row]
  })
}

test "a corridor that's narrower than a span's clearance hides no tree" with scenarios {
  with_tool(() => {
    write_line(poles_in_a_row(4), ["A,B,mid,10,10,0,0,7"], ["clearance"])
    write_survey("all", land((3, 3), (27, 17)) + leaves([(15, 16, 10)]))
    row = "1,trim,1,A to B,left,5.000,5.000,6.000,mid,15.000,16.000,10.000,10.000,1,1,,"
    expect_sheet("--corridor 3 all", [row], "Cuts: 1, 0.000 m in all.")
    expect run_command("show out").stdout == "span,poles,status,points\n1,A to B,trim,24\n"
  })
}

test "a wide corridor keeps every point, and each span has its nearest tree" with scenarios {
  with_tool(() => {
    write_line(
      poles_in_a_row(4),
      ["A,B,mid,10,10,0,0,", "B,C,mid,10,10,0,0,", "C,D,mid,10,10,0,0,"],
      ["clearance"],
    )
    write_survey(
      "all",
      land((6, 6), (42, 12)) + leaves([(35, 100, 10), (15, 60, 110), (100, 10, 10)]),
    )
    run = run_command("{sort_line} --out out --min-points 1 --corridor 1000 all")
    expect run.stderr.contains("79 read, 79 kept")
      and run.stdout.lines()[1..] == [
        ",clear,60.000,3,C to D,mid,100.000,10.000,10.000,,,",
        ",clear,70.000,2,B to C,mid,100.000,10.000,10.000,,,",
        ",clear,80.000,1,A to B,mid,100.000,10.000,10.000,,,",
      ]
  })
}

test "a bad clearance is refused, and nothing is written" with scenarios {
  with_tool(() => {
    command = "{sort_line} --out out lawn"
    write_line(poles_in_a_row(4), ["A,B,mid,10,10,0,0,0.000"], ["clearance"])
    expect_refused(command, 1, "wires.csv: clearance: must be 0.001 to 2000000, on line 2")
    write_line(poles_in_a_row(4), ["A,B,mid,10,10,0,0,5m"], ["clearance"])
    problem = "must be a number with at most 3 decimal places"
    expect_refused(command, 1, "wires.csv: clearance: {problem}, on line 2")
  })
}

test "a heading that's nearly `clearance` is refused" with scenarios {
  with_tool(() => {
    heading = each("Clearance", "clearance (m)", "Clearance (m)")
    write_wires(["P1,P2,mid,10,10,0,0,5,2"], [heading, "ground_clearance"])
    problem = "the heading \"{heading}\" must be `clearance`"
    expect_refused("{sort_line} --out out lawn", 1, "wires.csv: {problem}")
  })
}

test "a table with a clearance column may have any others, and quoted cells" with scenarios {
  with_tool(() => {
    write_line(poles_in_a_row(2), [])
    header = "{wires_heading},ground_clearance,clearance,notes"
    row = `A,B,mid,10,10,0,0,2,5,"new, with a 6"" bolt"`
    write_file("wires.csv", "{header}\r\n\r\n{row}\r\n")
    write_survey("all", land((3, 3), (27, 17)) + leaves([(15, 10, 6)]))
    expect rows_of("--min-points 1 all")
      == ["1,trim,4.000,1,A to B,mid,15.000,10.000,6.000,1,,{no_extent}"]
  })
}

test "a cell with a line break is refused, so that ditto marks drop no row" with scenarios {
  with_tool(() => {
    command = "{sort_line} --out out lawn"
    problem = "a cell has a line break or a stray quote"
    dittos = """
      {wires_heading},notes
      P1,P2,top,16,16,0,0,new
      P1,P2,mid,12,12,0,0,"
      P1,P2,low,7,7,0,0,"

      """
    write_file("wires.csv", dittos)
    expect_refused(command, 1, "wires.csv: {problem}, on line 3")

    note = "\"gate locked\nask at the farm\""
    write_file("poles.csv", "pole,x,y,z,notes\nP1,10,10,0,{note}\nP2,20,10,0,\n")
    expect_refused(command, 1, "poles.csv: {problem}, on line 2")
  })
}

test "a bad input is named, and nothing is written" with scenarios {
  with_tool(() => {
    command = "{sort_line} --out out {each("lawn", "--sheet lawn")}"
    expect_refused("{command} bad", 1, "bad: no such file or folder")
    expect_refused("{command} poles.csv", 1, "poles.csv: it isn't a survey file")
    write_file("bad", Layout {}.header(2))
    expect_refused("{command} bad", 1, "bad: its header counts 2 points, but it has 0")
    write_file("bad", Layout {}.header(0) + Layout {}.record([0, 0, 0], 1))
    expect_refused(
      "{command} bad",
      1,
      "bad: its header counts 0 points, but there's more after them",
    )
    write_file("bad", Layout {}.header(1) + Layout {}.record([0, 0, 0], 4))
    expect_refused("{command} bad", 1, "bad: point 1: its label isn't ground, wire or vegetation")
    write_file("bad", Layout { scales: [1000, 1000, 2000] }.survey([ground(0, 0, 1 << 31)]))
    expect_refused(
      "{command} bad",
      1,
      "bad: a point is over 2,147 km from the first pole of P1 to P2",
    )
    write_wires([])
    expect_refused(command, 1, "wires.csv: there are no wires")
    write_file("poles.csv", "pole,x,y,z\nA,0,0,0\nA,1,1,1\n")
    expect_refused(command, 1, "poles.csv: pole A is listed twice")
  })
}

test "a command line that would lose or repeat data is refused" with scenarios {
  with_tool(() => {
    for input in ["lawn", "poles.csv", "wires.csv"] {
      expect_refused(
        "{sort_line} --out ./{input} lawn",
        2,
        "--out would replace {input}, which is an input",
      )
    }

    expect_refused("{sort_line} --out out lawn ./lawn", 2, "./lawn is given twice")
    narrow = run_command("{sort_line} --out out --corridor 2 lawn")
    expect narrow.exit_code == 2 and narrow.stderr.contains("--corridor can't be less")
  })
}

test "an option that's given twice is refused, so that no table is ignored" with scenarios {
  with_tool(() => {
    write_file("high.csv", wires_table(["P1,P2,top,20,20,0,1"]))
    (option, value) = each(("--wires", "high.csv"), ("--poles", "poles.csv"), ("--out", "other"))
    expect_refused(
      "{sort_line} --out out {option} {value} lawn trees",
      2,
      "{option} was given twice (see --help)",
    )
  })
}

// This is what the shell makes of `--out *.survey`, when the output's name is forgotten.
test "a survey isn't replaced, even if it's not an input" with scenarios {
  with_tool(() => {
    survey = read_file_bytes("trees")
    expect_refused(
      "{sort_line} --out trees lawn",
      2,
      "--out would replace trees, which is a survey",
    )
    expect read_file_bytes("trees") == survey
  })
}

test "whatever --out names, the surveys stay, and other files are replaced" with scenarios {
  with_tool(() => {
    write_file("no_points", Layout {}.header(0))
    write_file("cut_short", Layout {}.header(9)[..8])
    write_file("blank", "")
    expect run_command("{sort_line} --out spans trees").exit_code == 0
    surveys = ["lawn", "trees", "no_points", "cut_short"]
    before = surveys.map(name => read_file_bytes(name))

    out = each("lawn", "trees", "no_points", "cut_short", "spans", "blank", "new", "/dev/null")
    run = run_command("{sort_line} --out {out} {each("trees", "no_points")}")
    expect surveys.map(name => read_file_bytes(name)) == before
    expect run.exit_code == if surveys.has(out) { 2 } else { 0 }
  })
}

test "a list that can't be printed is a failure, which says that the file was saved"
    with scenarios {
  with_tool(() => {
    process = start_command("{sort_line} --out out {each("trees", "--sheet trees")}")
    process.close_output()
    expect process.wait_for_exit(1m) == 3
    expect process.stderr().starts_with("spansort: the points were saved, but the list is")

    expect run_command("{sort_line} --out whole trees").exit_code == 0
    expect read_file_bytes("out") == read_file_bytes("whole")
  })
}

test "whatever fails, the span file is the old one or the new one" with scenarios {
  with_tool(() => check_all_or_nothing("{sort_line} --out out trees"))
}

test "two runs with one output act as if one ran after the other" with scenarios {
  command = "{sort_line} --out out trees"
  with_tool(() => check_concurrent(command, "{command} --corridor 80"))
}

test "show prints the index, or one span's points" with scenarios {
  with_tool(() => {
    write_file("more", Layout {}.survey([ground(20_001, 15_000, -250), ground(1, 2, 3)]))
    expect run_command("{sort_line} --out spans trees more").exit_code == 0
    expect run_command("show spans").stdout
      == "span,poles,status,points\n1,P1 to P2,trim and resurvey,2\n2,P2 to P3,resurvey,1\n"
    expect run_command("show spans --span 1").stdout
      == "x,y,z,label\n10.000,1.000,7.000,vegetation\n0.001,0.002,0.003,ground\n"
    expect run_command("show spans --span 2").stdout == "x,y,z,label\n20.001,15.000,-0.250,ground\n"
    for number in [0, 3] {
      expect_refused("show spans --span {number}", 2, "--span has to be from 1 to 2")
    }
  })
}

test "show refuses a damaged file" with scenarios {
  with_tool(() => {
    expect_refused("show lawn", 1, "lawn: it isn't a span file")
    expect run_command("{sort_line} --out spans trees").exit_code == 0
    whole = read_file_bytes("spans") else panic("it was just saved")
    write_file("spans", whole[..whole.size - 1])
    expect_refused("show spans", 1, "spans: its size doesn't match its header")
    write_file("spans", whole[..whole.size - 1] + [0])
    expect run_command("show spans --span 1").stderr
      == "spansort: spans: one of its points is damaged\n"
  })
}
