// The four reasons for a resurvey.
import server/scenarios { run_command, write_file }
import ../main {
  clear_row, expect_sheet, land, leaves, poles_in_a_row, resurvey_row, rows_of, sort_line,
  with_tool, write_line, write_survey, write_wires,
}
import ../samples { Layout, ground, lawn, leaf, other_layout, wire_point }

test "a survey with no points leaves every span to be surveyed again" with scenarios {
  with_tool(() => {
    write_file("empty", Layout {}.header(0))
    expect run_command("{sort_line} --out out empty").stdout.lines()[1..] == [
      ",resurvey,,1,P1 to P2,,,,,,,too few points in 16 of 16 patches",
      ",resurvey,,2,P2 to P3,,,,,,,too few points in 8 of 8 patches",
    ]
    expect run_command("show out").stdout
      == "span,poles,status,points\n1,P1 to P2,resurvey,0\n2,P2 to P3,resurvey,0\n"
  })
}

test "a second copy of a thin survey doesn't make a span clear" with scenarios {
  with_tool(() => {
    write_file("copy", other_layout.survey(lawn()))
    expect run_command("{sort_line} --out out --min-points 16 lawn copy").stderr
      .contains(" 0 clear")
  })
}

test "a copy at another scale doesn't make a thinly measured span clear" with scenarios {
  with_tool(() => {
    // Rounding these to the centimeter gives the lawn.
    exact = lawn().map(point => ground(point.position.x - 2, point.position.y))
    write_file("exact", Layout {}.survey(exact))
    write_file("rounded", other_layout.survey(lawn()))
    surveys = each("exact", "rounded", "exact rounded", "rounded exact")
    expect run_command("{sort_line} --out out --min-points 16 {surveys}").stdout.lines()[1..] == [
      ",resurvey,,1,P1 to P2,,,,,,,too few points in 16 of 16 patches",
      ",resurvey,,2,P2 to P3,,,,,,,too few points in 8 of 8 patches",
    ]
  })
}

// One span of 15 m, whose land was flown in three parts. The surveys are in whole meters.
fn with_one_span(scene: fn()) {
  with_tool(() => {
    write_file("poles.csv", "pole,x,y,z\nA,10.5,10.5,0\nB,25.5,10.5,0\n")
    write_wires(["A,B,mid,10,10,0,0"])
    write_survey("west", land((6, 6), (9, 13), step: 1))
    write_survey("main", land((10, 6), (12, 13), step: 1) + land((19, 6), (29, 13), step: 1))
    write_survey("strip", land((13, 6), (18, 13), step: 1))

    // Four of these are in the wire's middle third.
    write_survey("wire", [12, 16, 17, 18, 19, 24].map(x => wire_point(x * 1000, 10_000, 10_000)))
    write_survey("fifth", [wire_point(20_000, 10_000, 10_000)])
    write_survey("tree", [leaf(18_000, 10_000, 9000)])
    scene()
  })
}

test "a span with a gap across the line isn't clear" with scenarios {
  with_one_span(() => {
    expect rows_of("west main")
      == [resurvey_row("no points in the square at 14.000 east 6.000 north")]
  })
}

test "a span with nothing beyond a pole isn't clear" with scenarios {
  with_one_span(() => {
    expect rows_of("main strip")
      == [resurvey_row("no points in the square at 6.000 east 8.000 north")]
  })
}

test "a gap that's narrower than the squares can pass" with scenarios {
  with_one_span(() => { expect rows_of("--square 8 west main") == [clear_row] })
}

test "a point fills its square even if it's outside the corridor, and isn't stored" with scenarios {
  with_one_span(() => {
    expect rows_of("--corridor 3 west main strip") == [clear_row]
    expect run_command("show out").stdout == "span,poles,status,points\n1,A to B,clear,122\n"
  })
}

test "a span isn't clear if its sag was mistyped" with scenarios {
  with_one_span(() => {
    write_wires(["A,B,mid,10,10,0,15"])
    expect rows_of("west main strip wire fifth tree")
      == [resurvey_row("wire mid is 5.352 m from the nearest wire point")]
  })
}

test "a span isn't clear if the survey's heights are 30 m off the poles'" with scenarios {
  with_one_span(() => {
    write_wires(["A,B,mid,40,40,0,0"])
    expect rows_of("west main strip wire fifth tree")
      == [resurvey_row("wire mid is 30.004 m from the nearest wire point")]
  })
}

test "a wire that's exactly at the tolerance is confirmed" with scenarios {
  with_one_span(() => {
    write_wires(["A,B,mid,12,12,0,0"])
    expect rows_of("--wire-tolerance 2.062 west main strip wire fifth") == [clear_row]
    expect rows_of("--wire-tolerance 2.061 west main strip wire fifth")
      == [resurvey_row("wire mid is 2.062 m from the nearest wire point")]
  })
}

test "the square and the wire tolerance have the range of the site gap" with scenarios {
  with_one_span(() => {
    command = "{sort_line} --out out main wire {each("--site-gap", "--square", "--wire-tolerance")}"
    codes = ["0", "0.0005", "0.001", "2000000", "2000000.001"].map(
      value => run_command("{command} {value}").exit_code
    )
    expect codes == [2, 2, 0, 0, 2]
  })
}

test "the table is trusted if only four wire points are in the middle third" with scenarios {
  with_one_span(() => {
    write_wires(["A,B,mid,12,12,0,0"])
    expect rows_of("west main strip wire") == [clear_row]
  })
}

test "a misplaced wire is noted before thin patches, and its span keeps its sites" with scenarios {
  with_one_span(() => {
    write_wires(["A,B,mid,12,12,0,0"])
    expect rows_of("--clearance 4 wire fifth tree") == [
      "1,trim,3.041,1,A to B,mid,18.000,10.000,9.000,1,,0.000 m east-west by 0.000 m north-south",
      resurvey_row("wire mid is 2.062 m from the nearest wire point"),
    ]
    expect run_command("show out").stdout.contains("1,A to B,trim and resurvey,8")
  })
}

test "a wire that's under the ground isn't clear" with scenarios {
  with_tool(() => {
    write_line(poles_in_a_row(2), ["A,B,mid,10,10,0,0"])
    write_survey("plateau", land((6, 6), (22, 12), z: 100) + leaves([(15, 10, 109)]))
    expect rows_of("--min-points 1 plateau")
      == [resurvey_row("wire mid is 90.000 m below the ground")]

    write_line(poles_in_a_row(2), ["A,B,mid,10,10,0,150"])
    write_survey("plain", land((6, 6), (22, 12)))
    expect rows_of("--min-points 1 plain")
      == [resurvey_row("wire mid is 140.000 m below the ground")]
  })
}

test "a wire may touch the lowest ground by its middle third" with scenarios {
  with_tool(() => {
    write_line(poles_in_a_row(4), [
      "A,B,mid,10,10,0,5", "B,C,mid,10,10,0,5.001", "C,D,mid,10,10,0,0",
    ])
    (pit, spike) = (ground(25_000, 14_000, 0), ground(35_000, 10_000, 50_000))
    write_survey("all", land((6, 6), (42, 12), z: 5) + [pit, spike])
    expect rows_of("--min-points 1 all") == [
      ",resurvey,,2,B to C,,,,,,,wire mid is 0.001 m below the ground",
      clear_row,
      ",clear,,3,C to D,,,,,,,",
    ]
  })
}

test "a buried wire is noted after any misplaced one, and before thin patches" with scenarios {
  with_tool(() => {
    write_line(poles_in_a_row(2), [
      "A,B,top,10,10,0,0", "B,A,low,-8,-8,0,0.5", "A,B,lowest,-9,-9,3,0",
    ])
    slope = [ground(15_000, 13_000, 2000), ground(14_000, 11_000, 3000)]
    write_survey("all", slope + leaves([(15, 11, 9)]))
    rows = [
      "1,trim,1,A to B,left,5.000,5.000,1.414,top,15.000,11.000,9.000,6.000,1,1,,",
      ",resurvey,1,A to B,,,,,,,,,,,,,wire low is 10.500 m below the ground",
    ]
    expect_sheet("all", rows, "Cuts: 1, 0.000 m in all.")

    write_survey("wire", List.filled(5, wire_point(15_000, 6000, -6000)))
    expect rows_of("all wire").last()
      == resurvey_row("wire lowest is 3.162 m from the nearest wire point")
  })
}
