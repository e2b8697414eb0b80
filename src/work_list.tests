import ./inspection { Inspection, Limits }
import ./points { Point }
import ./samples { corner_spans, lawn, leaf }

fn rows_for(measured: [Point]) -> List<Text> {
  limits = Limits { corridor: 5000, clearance: 3000, site_gap: 2000, min_points: 5 }
  var checked = Inspection.new(corner_spans(), limits)
  for point in measured { _ = checked.add(point) }
  list = to_csv(checked.findings, checked.work_sites())
  expect list.starts_with("rank,status,clearance,span,poles,wire,x,y,z,points,other_spans,note\n")
  list.lines()[1..].map(row => "{row}")
}

test "sites are ranked by clearance, and name every span that they threaten" {
  trees = [leaf(10_000, -1000, 6500), leaf(10_200, -1300, 6400), leaf(19_000, 1500, 9723)]
  expect rows_for(lawn() + trees) == [
    "1,trim,0.507,1,P1 to P2,north,19.000,1.500,9.723,1,2,0.000 m east-west by 0.000 m north-south",
    // The writer quotes a row that has a minus sign, so that no spreadsheet sees a formula in it.
    `"2","trim","2.500","1","P1 to P2","south","10.000","-1.000","6.500","2","",`
      + `"0.200 m east-west by 0.300 m north-south"`,
  ]
}

test "clear spans go by clearance, and one with no vegetation comes last" {
  expect rows_for(lawn() + [leaf(20_000, 10_000, 4000)])
    == [",clear,5.000,2,P2 to P3,middle,20.000,10.000,4.000,,,", ",clear,,1,P1 to P2,,,,,,,"]
}

test "a thinly measured span comes before the clear ones, even if it also has a site" {
  near_half = lawn().filter(point => point.position.y < 10_000)
  expect rows_for(near_half + [leaf(20_000, 10_000, 8000)])[1..]
    == [",resurvey,,2,P2 to P3,,,,,,,too few points in 4 of 8 patches", ",clear,,1,P1 to P2,,,,,,,"]
}
