// What --sheet prints.
import server/scenarios
import ../main {
  expect_sheet, land, leaves, poles_in_a_row, rows_of, with_tool, write_line, write_survey,
}
import ../samples { ground, wire_point }

test "a hedgerow is one site, with a cut in each span" with scenarios {
  with_tool(() => {
    write_line(poles_in_a_row(4), ["A,B,mid,10,10,0,0", "B,C,mid,10,10,0,0", "C,D,mid,10,10,0,0"])
    hedge = List.filled_by(14, i => (12 + 2 * i, 12, 9))
    write_survey(
      "all",
      land((6, 6), (42, 12)) + leaves(hedge) + leaves([(25, 11, 10), (36, 12, 10)]),
    )
    rows = [
      "1,trim,2,B to C,left,0.000,10.000,1.000,mid,25.000,11.000,10.000,10.000,7,1,1 and 3,",
      "2,trim,3,C to D,left,0.000,8.000,2.000,mid,36.000,12.000,10.000,10.000,6,1,2,",
      "3,trim,1,A to B,left,2.000,10.000,2.236,mid,12.000,12.000,9.000,9.000,5,1,2,",
    ]
    expect_sheet("all", rows, "Cuts: 3, 26.000 m in all.")

    site = "1,trim,1.000,2,B to C,mid,25.000,11.000,10.000,16,1 and 3"
    expect rows_of("--min-points 1 all") == ["{site},26.000 m east-west by 1.000 m north-south"]
  })
}

test "each side has its own cuts, which --site-gap splits" with scenarios {
  with_tool(() => {
    write_line([(10, 10), (30, 10)], ["A,B,mid,10,10,0,0"])
    left = leaves([(13, 11, 8), (15, 11, 9), (18, 11, 8), (27, 13, 10)])
    right = leaves([(13, 10, 8), (14, 9, 8), (14, 9, 8), (24, 8, 10)])
    write_survey("all", land((6, 6), (32, 12)) + left + right)
    rows = [
      "1,trim,1,A to B,left,3.000,5.000,1.414,mid,15.000,11.000,9.000,9.000,2,1,,",
      "1,trim,1,A to B,right,3.000,4.000,2.000,mid,13.000,10.000,8.000,8.000,3,1,,",
      "1,trim,1,A to B,left,8.000,8.000,2.236,mid,18.000,11.000,8.000,8.000,1,3,,",
      "1,trim,1,A to B,right,14.000,14.000,2.000,mid,24.000,8.000,10.000,10.000,1,2,,",
    ]
    expect_sheet("all", rows, "Cuts: 4, 3.000 m in all.")

    joined = "1,trim,1,A to B,left,3.000,8.000,1.414,mid,15.000,11.000,9.000,9.000,3,1,,"
    expect_sheet("--site-gap 3 all", [joined, rows[1], rows[3]], "Cuts: 3, 6.000 m in all.")
  })
}

test "a tree at a corner is in a cut of each span, as seen from that span's first pole"
    with scenarios {
  with_tool(() => {
    write_line(
      [(10, 10), (20, 10), (20, 20)],
      ["A,B,mid,10,10,0,0", "C,B,west,10,10,1,0", "B,C,east,10,10,1,0"],
    )
    trees = leaves([(8, 11, 10), (21, 9, 10), (23, 16, 10), (18, 19, 9)])
    write_survey("all", land((6, 6), (24, 22)) + trees)
    rows = [
      "1,trim,2,C to B,right,1.000,1.000,1.414,west,18.000,19.000,9.000,9.000,1,2,,",
      "1,trim,2,C to B,left,4.000,4.000,2.000,east,23.000,16.000,10.000,10.000,1,3,,",
      "1,trim,2,C to B,left,10.000,10.000,1.000,east,21.000,9.000,10.000,10.000,1,1,1,",
      "2,trim,1,A to B,left,0.000,0.000,2.236,mid,8.000,11.000,10.000,10.000,1,4,,",
      "2,trim,1,A to B,right,10.000,10.000,1.414,mid,21.000,9.000,10.000,10.000,1,1,2,",
    ]
    expect_sheet("all", rows, "Cuts: 5, 0.000 m in all.")
  })
}

test "a height is from the lowest ground, even outside the corridor, or is blank" with scenarios {
  with_tool(() => {
    write_line([(10, 10), (30, 10)], ["A,B,mid,10,10,0,0"])
    trees = leaves([(14, 12, 10), (20, 12, 9), (20, 12, 1), (26, 12, 10)])
    plateau = land((6, 6), (32, 12), z: 3, holes: [(20, 12), (26, 12)])
    others = [
      ground(15_000, 13_000, 2000),
      wire_point(15_000, 12_000, 0),
      ground(27_000, 13_000, 4000),
    ]
    write_survey("all", trees + plateau + others)
    rows = [
      "1,trim,1,A to B,left,4.000,4.000,2.000,mid,14.000,12.000,10.000,8.000,1,1,,",
      "1,trim,1,A to B,left,10.000,10.000,2.236,mid,20.000,12.000,9.000,,1,3,,",
      "1,trim,1,A to B,left,16.000,16.000,2.000,mid,26.000,12.000,10.000,6.000,1,2,,",
    ]
    expect_sheet(
      "--corridor {each("3", "2.5")} --clearance 2.5 all",
      rows,
      "Cuts: 3, 0.000 m in all.",
    )
  })
}

test "a span's resurvey row follows its cuts, and the other rows come last" with scenarios {
  with_tool(() => {
    pairs = ["A,B", "B,C", "C,D", "D,E", "E,F", "F,G"]
    wires = pairs.map(pair => "{pair},mid,10,10,0,0")
    write_line(poles_in_a_row(7), wires.map(wire => wire[..]))
    write_survey("land", land((6, 6), (72, 12), holes: [(24, 8), (44, 8)]))
    write_survey("crowns", leaves([(45, 10, 8), (55, 12, 10), (35, 10, 6)]))
    rows = [
      "1,trim,4,D to E,right,5.000,5.000,2.000,mid,45.000,10.000,8.000,8.000,1,1,,",
      ",resurvey,4,D to E,,,,,,,,,,,,,no points in the square at 44.000 east 8.000 north",
      "2,trim,5,E to F,left,5.000,5.000,2.000,mid,55.000,12.000,10.000,10.000,1,2,,",
      ",resurvey,2,B to C,,,,,,,,,,,,,no points in the square at 24.000 east 8.000 north",
      ",clear,3,C to D,,,,4.000,mid,35.000,10.000,6.000,,,,,",
      ",clear,1,A to B,,,,,,,,,,,,,",
      ",clear,6,F to G,,,,,,,,,,,,,",
    ]
    expect_sheet(
      "--corridor 4 {each("land crowns", "crowns land")}",
      rows,
      "Cuts: 2, 0.000 m in all.",
    )
  })
}

test "a slanted span's cuts are measured along it" with scenarios {
  with_tool(() => {
    write_line([(10, 10), (22, 26)], ["A,B,mid,10,10,0,2"])
    trees = leaves([(16, 18, 7), (15, 20, 8), (19, 20, 8), (18, 21, 7)])
    write_survey("all", land((6, 6), (24, 28)) + trees)
    rows = [
      "1,trim,1,A to B,right,10.000,10.000,1.000,mid,16.000,18.000,7.000,7.000,1,1,,",
      "1,trim,1,A to B,left,11.000,11.000,2.000,mid,15.000,20.000,8.000,8.000,1,1,,",
      "1,trim,1,A to B,right,13.400,13.400,1.222,mid,19.000,20.000,8.000,8.000,1,1,,",
      "1,trim,1,A to B,left,13.600,13.600,1.263,mid,18.000,21.000,7.000,7.000,1,1,,",
    ]
    expect_sheet("all", rows, "Cuts: 4, 0.000 m in all.")
  })
}

test "the sheet is safe to open in a spreadsheet, with or without cuts" with scenarios {
  with_tool(() => {
    write_line(poles_in_a_row(2), [`A,B,"=1,2",10,10,0,0`])
    write_survey("hill", land((6, 6), (22, 12), z: 9))
    expect_sheet("hill", [",clear,1,A to B,,,,,,,,,,,,,"], "Cuts: 0, 0.000 m in all.")

    write_survey("sunken", leaves([(15, 10, 8)]))
    row = `"1","trim","1","A to B","right","5.000","5.000","2.000","'=1,2","15.000","10.000",`
      + `"8.000","-1.000","1","1","",""`
    expect_sheet("hill sunken", [row], "Cuts: 1, 0.000 m in all.")
  })
}
