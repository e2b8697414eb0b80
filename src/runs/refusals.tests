// Tables, surveys and command lines that are refused.
import server/scenarios { run_command, write_file }
import ../main { expect_refused, poles_in_a_row, sort_line, with_tool, write_line, write_wires }
import ../samples { Layout, ground, wires_heading, wires_table }

test "a bad clearance is refused, and nothing is written" with scenarios {
  with_tool(() => {
    command = "{sort_line} --out out lawn"
    write_line(poles_in_a_row(4), ["A,B,mid,10,10,0,0,0.000"], ["clearance"])
    expect_refused(command, 1, "wires.csv: clearance: must be 0.001 to 2000000, on line 2")
    write_line(poles_in_a_row(4), ["A,B,mid,10,10,0,0,5m"], ["clearance"])
    problem = "must be a number with at most 3 decimal places"
    expect_refused(command, 1, "wires.csv: clearance: {problem}, on line 2")
  })
}

test "a heading that's nearly `clearance` is refused" with scenarios {
  with_tool(() => {
    heading = each("Clearance", "clearance (m)", "Clearance (m)")
    write_wires(["P1,P2,mid,10,10,0,0,5,2"], [heading, "ground_clearance"])
    problem = "the heading \"{heading}\" must be `clearance`"
    expect_refused("{sort_line} --out out lawn", 1, "wires.csv: {problem}")
  })
}

test "a cell with a line break is refused, so that ditto marks drop no row" with scenarios {
  with_tool(() => {
    command = "{sort_line} --out out lawn"
    problem = "a cell has a line break or a stray quote"
    dittos = """
      {wires_heading},notes
      P1,P2,top,16,16,0,0,new
      P1,P2,mid,12,12,0,0,"
      P1,P2,low,7,7,0,0,"

      """
    write_file("wires.csv", dittos)
    expect_refused(command, 1, "wires.csv: {problem}, on line 3")

    note = "\"gate locked\nask at the farm\""
    write_file("poles.csv", "pole,x,y,z,notes\nP1,10,10,0,{note}\nP2,20,10,0,\n")
    expect_refused(command, 1, "poles.csv: {problem}, on line 2")
  })
}

test "a bad input is named, and nothing is written" with scenarios {
  with_tool(() => {
    command = "{sort_line} --out out {each("lawn", "--sheet lawn")}"
    expect_refused("{command} bad", 1, "bad: no such file or folder")
    expect_refused("{command} poles.csv", 1, "poles.csv: it isn't a survey file")
    write_file("bad", Layout {}.header(2))
    expect_refused("{command} bad", 1, "bad: its header counts 2 points, but it has 0")
    write_file("bad", Layout {}.header(0) + Layout {}.record([0, 0, 0], 1))
    expect_refused(
      "{command} bad",
      1,
      "bad: its header counts 0 points, but there's more after them",
    )
    write_file("bad", Layout {}.header(1) + Layout {}.record([0, 0, 0], 4))
    expect_refused("{command} bad", 1, "bad: point 1: its label isn't ground, wire or vegetation")
    write_file("bad", Layout { scales: [1000, 1000, 2000] }.survey([ground(0, 0, 1 << 31)]))
    expect_refused(
      "{command} bad",
      1,
      "bad: a point is over 2,147 km from the first pole of P1 to P2",
    )
    write_wires([])
    expect_refused(command, 1, "wires.csv: there are no wires")
    write_file("poles.csv", "pole,x,y,z\nA,0,0,0\nA,1,1,1\n")
    expect_refused(command, 1, "poles.csv: pole A is listed twice")
  })
}

test "a command line that would lose or repeat data is refused" with scenarios {
  with_tool(() => {
    for input in ["lawn", "poles.csv", "wires.csv"] {
      expect_refused(
        "{sort_line} --out ./{input} lawn",
        2,
        "--out would replace {input}, which is an input",
      )
    }

    expect_refused("{sort_line} --out out lawn ./lawn", 2, "./lawn is given twice")
    narrow = run_command("{sort_line} --out out --corridor 2 lawn")
    expect narrow.exit_code == 2 and narrow.stderr.contains("--corridor can't be less")
  })
}

test "an option that's given twice is refused, so that no table is ignored" with scenarios {
  with_tool(() => {
    write_file("high.csv", wires_table(["P1,P2,top,20,20,0,1"]))
    (option, value) = each(("--wires", "high.csv"), ("--poles", "poles.csv"), ("--out", "other"))
    expect_refused(
      "{sort_line} --out out {option} {value} lawn trees",
      2,
      "{option} was given twice (see --help)",
    )
  })
}
