// Whole runs on several surveys, and what the options change.
import server/scenarios { CommandResult, read_file_bytes, run_command, write_file }
import ../main { sort_line, with_tool }
import ../samples { Layout, leaf }

test "two surveys with different layouts are merged" with scenarios {
  with_tool(() => {
    stdout = """
      rank,status,clearance,span,poles,wire,x,y,z,points,other_spans,note
      1,trim,2.000,1,P1 to P2,north,10.000,1.000,7.000,1,,0.000 m east-west by 0.000 m north-south
      ,clear,10.376,2,P2 to P3,middle,10.000,1.000,7.000,,,

      """
    stderr = """
      Points: 678 read, 621 kept. Work sites: 1.
      Spans: 1 clear, 1 trim, 0 resurvey, 0 trim and resurvey.

      """
    expect run_command("{sort_line} --out out lawn trees") == CommandResult { stdout, stderr }
    expect read_file_bytes("out")?.size == 32 + 2 * 57 + 621 * 13
  })
}

test "--sheet changes what's printed, and neither the span file nor the rest of the summary"
    with scenarios {
  with_tool(() => {
    stdout = """
      rank,status,span,poles,side,from,to,clearance,wire,x,y,z,height,points,site,other_spans,note
      1,trim,1,P1 to P2,left,10.000,10.000,2.000,north,10.000,1.000,7.000,7.000,1,1,,
      ,clear,2,P2 to P3,,,,10.376,middle,10.000,1.000,7.000,,,,,

      """
    stderr = run_command("{sort_line} --out plain lawn trees").stderr + "Cuts: 1, 0.000 m in all.\n"
    expect run_command("{sort_line} --sheet --out out lawn trees")
      == CommandResult { stdout, stderr }
    expect read_file_bytes("out") == read_file_bytes("plain")
  })
}

test "the options change what's close, what's kept and what's enough" with scenarios {
  with_tool(() => {
    command = "{sort_line} --out out lawn trees"
    expect run_command("{command} --clearance 2").stderr.contains("Spans: 2 clear")
    expect run_command("{command} --corridor 70").stderr.contains("678 kept")
    expect run_command("{command} --min-points 10").stderr.contains("1 clear, 1 trim")
    expect run_command("{command} --min-points 11").stderr.contains("1 clear, 0 trim")
    expect run_command("{command} --min-points 15").stderr.contains("1 clear, 0 trim")
    expect run_command("{command} --min-points 16").stderr.contains("1 resurvey, 1 trim and")

    write_file("more", Layout {}.survey([leaf(5000, 1000, 8000)]))
    expect run_command("{command} more").stderr.contains("Work sites: 2.")
    expect run_command("{command} more --site-gap 5").stderr.contains("Work sites: 1.")
  })
}
