// Small runs whose whole output the owner has given.
import server/scenarios { read_file_bytes, run_command, write_file }
import ../main {
  expect_refused, expect_sheet, land, leaves, poles_in_a_row, sort_line, with_tool, write_line,
  write_survey,
}
import ../samples { Layout, ground }

const two_wires: [Str] = ["A,B,mid,10,10,0,0", "B,C,mid,10,10,0,0"]

test "two surveys are merged and shown, and later runs that are refused change nothing"
    with scenarios {
  with_tool(() => {
    write_line(poles_in_a_row(3), two_wires)
    write_survey("first", land((7, 7), (23, 13)) + [ground(20_000, 12_000), ground(60_000, 60_000)])
    fine = Layout { scales: [10_000, 10_000, 100], origins: [8_000_000; 3], record_size: 16 }
    records = fine.record([790, 300, 5125], 3) + fine.record([1540, 256, 20_000], 2)
    write_file("second", fine.header(2) + records)
    write_file("short", fine.header(3) + records)

    command = "{sort_line} --min-points 1"
    run = run_command("{command} --out spans first second")
    expect run.exit_code == 0 and run.stderr.contains("40 read, 39 kept")
    expect run.stdout.lines()[1..] == [
      "1,trim,1.792,1,A to B,mid,15.900,11.000,8.513,1,,0.000 m east-west by 0.000 m north-south",
      ",resurvey,,2,B to C,,,,,,,too few points in 2 of 4 patches",
    ]

    before = ["spans", "second"].map(name => read_file_bytes(name))
    problem = "short: its header counts 3 points, but it has 2"
    expect_refused("{command} --out spans short", 1, problem)
    expect_refused(
      "{command} --out second first",
      2,
      "--out would replace second, which is a survey",
    )
    expect ["spans", "second"].map(name => read_file_bytes(name)) == before

    expect run_command("show spans").stdout
      == "span,poles,status,points\n1,A to B,trim,30\n2,B to C,resurvey,9\n"
    expect run_command("show spans --span 2").stdout == """
      x,y,z,label
      21.000,7.000,0.000,ground
      21.000,9.000,0.000,ground
      21.000,11.000,0.000,ground
      21.000,13.000,0.000,ground
      23.000,7.000,0.000,ground
      23.000,9.000,0.000,ground
      23.000,11.000,0.000,ground
      23.000,13.000,0.000,ground
      23.400,10.560,10.000,wire

      """
  })
}

test "a clear row's tree is the nearest in space of those in its own span's corridor"
    with scenarios {
  with_tool(() => {
    write_line(poles_in_a_row(3), two_wires)
    write_survey("all", land((7, 7), (33, 13)) + leaves([(15, 40, 70), (15, 60, 10), (25, 61, 10)]))
    run = run_command("{sort_line} --out out --min-points 1 --corridor 50 all")
    expect run.exit_code == 0 and run.stderr.contains("59 read, 58 kept")
    expect run.stdout.lines()[1..] == [
      ",clear,50.000,1,A to B,mid,15.000,60.000,10.000,,,",
      ",clear,67.268,2,B to C,mid,15.000,40.000,70.000,,,",
    ]
  })
}

test "a tree beyond the corridor is on the list, though it isn't kept" with scenarios {
  with_tool(() => {
    write_line(poles_in_a_row(2), ["A,B,mid,10,10,0,0,7"], ["clearance"])
    write_survey("all", land((3, 3), (27, 17)) + leaves([(15, 16, 10)]))
    run = run_command("{sort_line} --out out --min-points 1 --corridor 3 all")
    expect run.exit_code == 0 and run.stderr.contains("105 read, 24 kept")
    expect run.stdout.lines()[1..] == [
      "1,trim,6.000,1,A to B,mid,15.000,16.000,10.000,1,,0.000 m east-west by 0.000 m north-south",
    ]
  })
}

test "a cut that's below the ground, by a wire that's named like a formula, is quoted"
    with scenarios {
  with_tool(() => {
    write_line(poles_in_a_row(2), ["A,B,=top,10,10,0,0"])
    write_survey("all", land((7, 7), (23, 13), z: 9) + leaves([(15, 11, 8)]))
    row = `"1","trim","1","A to B","left","5.000","5.000","2.236","'=top","15.000","11.000",`
      + `"8.000","-1.000","1","1","",""`
    expect_sheet("all", [row], "Cuts: 1, 0.000 m in all.")
  })
}
