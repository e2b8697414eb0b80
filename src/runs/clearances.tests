// A span's own clearance, and corridors that are narrower or wider than it.
import server/scenarios { run_command, write_file }
import ../main {
  clear_row, expect_sheet, land, leaves, poles_in_a_row, resurvey_row, rows_of, sort_line,
  with_tool, write_line, write_survey,
}
import ../samples { wire_point, wires_heading }

const mixed_wires: [Str] = ["A,B,mid,10,10,0,0,5", "B,C,mid,10,10,0,0,", "C,D,mid,10,10,0,0,1.5"]
const no_extent = "0.000 m east-west by 0.000 m north-south"

test "each span has its own clearance, and a blank one follows --clearance" with scenarios {
  with_tool(() => {
    write_line(poles_in_a_row(4), mixed_wires, ["clearance"])
    write_survey("all", land((3, 3), (47, 17)) + leaves([(15, 10, 6), (25, 10, 6), (35, 10, 8)]))
    first = "1,trim,4.000,1,A to B,mid,15.000,10.000,6.000,1,,{no_extent}"
    last = ",clear,2.000,3,C to D,mid,35.000,10.000,8.000,,,"
    expect rows_of("--min-points 1 all")
      == [first, last, ",clear,4.000,2,B to C,mid,25.000,10.000,6.000,,,"]
    expect rows_of("--min-points 1 --clearance 4.5 all")
      == [first, "2,trim,4.000,2,B to C,mid,25.000,10.000,6.000,1,,{no_extent}", last]
  })
}

test "a tree exactly at its span's clearance is in no site or cut" with scenarios {
  with_tool(() => {
    write_line(poles_in_a_row(4), mixed_wires, ["clearance"])
    trees = leaves([(14, 12, 10), (15, 14, 10), (16, 15, 10), (35, 9, 10), (35, 8, 10)])
    write_survey("all", land((3, 3), (47, 17)) + trees)
    expect rows_of("--min-points 1 all") == [
      "1,trim,1.000,3,C to D,mid,35.000,9.000,10.000,1,,{no_extent}",
      "2,trim,2.000,1,A to B,mid,14.000,12.000,10.000,2,,1.000 m east-west by 2.000 m north-south",
      ",clear,5.099,2,B to C,mid,35.000,9.000,10.000,,,",
    ]
    rows = [
      "1,trim,3,C to D,right,5.000,5.000,1.000,mid,35.000,9.000,10.000,10.000,1,1,,",
      "2,trim,1,A to B,left,4.000,5.000,2.000,mid,14.000,12.000,10.000,10.000,2,2,,",
      ",clear,2,B to C,,,,5.099,mid,35.000,9.000,10.000,,,,,",
    ]
    expect_sheet("all", rows, "Cuts: 2, 1.000 m in all.")
  })
}

test "a span's largest clearance holds for all of its wires" with scenarios {
  with_tool(() => {
    write_line(
      poles_in_a_row(4),
      ["A,B,north,10,10,-1,0,2", "B,A,south,10,10,-1,0,5"],
      ["clearance"],
    )
    write_survey("all", land((3, 3), (27, 17)) + leaves([(15, 15, 10)]))
    expect rows_of("--min-points 1 all")
      == ["1,trim,4.000,1,A to B,north,15.000,15.000,10.000,1,,{no_extent}"]

    write_line(
      poles_in_a_row(4),
      ["A,B,north,10,10,-1,0,1.5", "A,B,south,10,10,1,0,"],
      ["clearance"],
    )
    write_survey("all", land((3, 3), (27, 17)) + leaves([(15, 13, 10), (15, 14, 10)]))
    expect rows_of("--min-points 1 all")
      == ["1,trim,2.000,1,A to B,north,15.000,13.000,10.000,1,,{no_extent}"]
  })
}

test "a site names the span that it's too close to, and not a nearer one" with scenarios {
  with_tool(() => {
    write_line(poles_in_a_row(4), ["A,B,mid,10,10,0,0,5", "B,C,mid,10,10,0,0,1.5"], ["clearance"])
    write_survey("all", land((3, 3), (37, 17)) + leaves([(23, 10, 8)]))
    expect rows_of("--min-points 1 all") == [
      "1,trim,3.606,1,A to B,mid,23.000,10.000,8.000,1,,{no_extent}",
      ",clear,2.000,2,B to C,mid,23.000,10.000,8.000,,,",
    ]
  })
}

test "a span needs land to have been flown as far out as its own clearance" with scenarios {
  with_tool(() => {
    write_line(poles_in_a_row(4), mixed_wires, ["clearance"])
    write_survey("narrow", land((3, 3), (47, 11)))
    expect rows_of("--min-points 1 narrow") == [
      resurvey_row("no points in the square at 4.000 east 12.000 north"),
      ",resurvey,,2,B to C,,,,,,,no points in the square at 16.000 east 12.000 north",
      ",clear,,3,C to D,,,,,,,",
    ]
  })
}

test "a wire is checked against the wire points within its span's clearance" with scenarios {
  with_tool(() => {
    write_survey("all", land((3, 3), (27, 17)) + List.filled(5, wire_point(15_000, 14_000, 10_000)))
    write_line(poles_in_a_row(4), ["A,B,mid,10,10,0,0,4"], ["clearance"])
    expect rows_of("--min-points 1 all")
      == [resurvey_row("wire mid is 4.000 m from the nearest wire point")]
    write_line(poles_in_a_row(4), ["A,B,mid,10,10,0,0,3.999"], ["clearance"])
    expect rows_of("--min-points 1 all") == [clear_row]
  })
}

test "a corridor that's narrower than a span's clearance hides no tree" with scenarios {
  with_tool(() => {
    write_line(poles_in_a_row(4), ["A,B,mid,10,10,0,0,7"], ["clearance"])
    write_survey("all", land((3, 3), (27, 17)) + leaves([(15, 16, 10)]))
    row = "1,trim,1,A to B,left,5.000,5.000,6.000,mid,15.000,16.000,10.000,10.000,1,1,,"
    expect_sheet("--corridor 3 all", [row], "Cuts: 1, 0.000 m in all.")
    expect run_command("show out").stdout == "span,poles,status,points\n1,A to B,trim,24\n"
  })
}

test "a wide corridor keeps every point, and each span has its nearest tree" with scenarios {
  with_tool(() => {
    write_line(
      poles_in_a_row(4),
      ["A,B,mid,10,10,0,0,", "B,C,mid,10,10,0,0,", "C,D,mid,10,10,0,0,"],
      ["clearance"],
    )
    write_survey(
      "all",
      land((6, 6), (42, 12)) + leaves([(35, 100, 10), (15, 60, 110), (100, 10, 10)]),
    )
    run = run_command("{sort_line} --out out --min-points 1 --corridor 1000 all")
    expect run.stderr.contains("79 read, 79 kept")
      and run.stdout.lines()[1..] == [
        ",clear,60.000,3,C to D,mid,100.000,10.000,10.000,,,",
        ",clear,70.000,2,B to C,mid,100.000,10.000,10.000,,,",
        ",clear,80.000,1,A to B,mid,100.000,10.000,10.000,,,",
      ]
  })
}

test "a table with a clearance column may have any others, and quoted cells" with scenarios {
  with_tool(() => {
    write_line(poles_in_a_row(2), [])
    header = "{wires_heading},ground_clearance,clearance,notes"
    row = `A,B,mid,10,10,0,0,2,5,"new, with a 6"" bolt"`
    write_file("wires.csv", "{header}\r\n\r\n{row}\r\n")
    write_survey("all", land((3, 3), (27, 17)) + leaves([(15, 10, 6)]))
    expect rows_of("--min-points 1 all")
      == ["1,trim,4.000,1,A to B,mid,15.000,10.000,6.000,1,,{no_extent}"]
  })
}
