// The `show` command.
import server/scenarios { read_file_bytes, run_command, write_file }
import ../main { expect_refused, sort_line, with_tool }
import ../samples { Layout, ground }

test "show prints the index, or one span's points" with scenarios {
  with_tool(() => {
    write_file("more", Layout {}.survey([ground(20_001, 15_000, -250), ground(1, 2, 3)]))
    expect run_command("{sort_line} --out spans trees more").exit_code == 0
    expect run_command("show spans").stdout
      == "span,poles,status,points\n1,P1 to P2,trim and resurvey,2\n2,P2 to P3,resurvey,1\n"
    expect run_command("show spans --span 1").stdout
      == "x,y,z,label\n10.000,1.000,7.000,vegetation\n0.001,0.002,0.003,ground\n"
    expect run_command("show spans --span 2").stdout == "x,y,z,label\n20.001,15.000,-0.250,ground\n"
    for number in [0, 3] {
      expect_refused("show spans --span {number}", 2, "--span has to be from 1 to 2")
    }
  })
}

test "show refuses a damaged file" with scenarios {
  with_tool(() => {
    expect_refused("show lawn", 1, "lawn: it isn't a span file")
    expect run_command("{sort_line} --out spans trees").exit_code == 0
    whole = read_file_bytes("spans") else panic("it was just saved")
    write_file("spans", whole[..whole.size - 1])
    expect_refused("show spans", 1, "spans: its size doesn't match its header")
    write_file("spans", whole[..whole.size - 1] + [0])
    expect run_command("show spans --span 1").stderr
      == "spansort: spans: one of its points is damaged\n"
  })
}
