// What a run may replace, and what it leaves when it fails.
import server/scenarios {
  check_all_or_nothing, check_concurrent, read_file_bytes, run_command, start_command, write_file,
}
import ../main { expect_refused, sort_line, with_tool }
import ../samples { Layout }

// This is what the shell makes of `--out *.survey`, when the output's name is forgotten.
test "a survey isn't replaced, even if it's not an input" with scenarios {
  with_tool(() => {
    survey = read_file_bytes("trees")
    expect_refused(
      "{sort_line} --out trees lawn",
      2,
      "--out would replace trees, which is a survey",
    )
    expect read_file_bytes("trees") == survey
  })
}

test "whatever --out names, the surveys stay, and other files are replaced" with scenarios {
  with_tool(() => {
    write_file("no_points", Layout {}.header(0))
    write_file("cut_short", Layout {}.header(9)[..8])
    write_file("blank", "")
    expect run_command("{sort_line} --out spans trees").exit_code == 0
    surveys = ["lawn", "trees", "no_points", "cut_short"]
    before = surveys.map(name => read_file_bytes(name))

    out = each("lawn", "trees", "no_points", "cut_short", "spans", "blank", "new", "/dev/null")
    run = run_command("{sort_line} --out {out} {each("trees", "no_points")}")
    expect surveys.map(name => read_file_bytes(name)) == before
    expect run.exit_code == if surveys.has(out) { 2 } else { 0 }
  })
}

test "a list that can't be printed is a failure, which says that the file was saved"
    with scenarios {
  with_tool(() => {
    process = start_command("{sort_line} --out out {each("trees", "--sheet trees")}")
    process.close_output()
    expect process.wait_for_exit(1m) == 3
    expect process.stderr().starts_with("spansort: the points were saved, but the list is")

    expect run_command("{sort_line} --out whole trees").exit_code == 0
    expect read_file_bytes("out") == read_file_bytes("whole")
  })
}

test "whatever fails, the span file is the old one or the new one" with scenarios {
  with_tool(() => check_all_or_nothing("{sort_line} --out out trees"))
}

test "two runs with one output act as if one ran after the other" with scenarios {
  command = "{sort_line} --out out trees"
  with_tool(() => check_concurrent(command, "{command} --corridor 80"))
}
