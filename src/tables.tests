import ./samples { spans_from, three_pole_spans, three_poles, wires_heading, wires_table }

fn wire_problem(rows: Str) -> Text { table_problem(wires_table([rows])) }

fn table_problem(text: Str) -> Text {
  _ = read_spans(text, read_poles(three_poles), 3000) catch e { return e.message }
  "accepted"
}

fn pole_problem(text: Str) -> Text {
  _ = read_poles(text) catch e { return e.message }
  "accepted"
}

test "wires between the same two poles share a span, whichever way they're listed" {
  spans = three_pole_spans("P1,P2,A,10,9,1,0.5\nP2,P3,A,9,9,0,0.5\nP2,P1,B,9,10,1,0.7\n")
  expect spans.map(span => span.name) == ["P1 to P2", "P2 to P3"]
  expect spans[0].origin == Position { x: 100_000, y: 200_000, z: 5000 }
  expect spans[0].wires[0].end == Position { x: 140_000, y: 199_000, z: 15_250 }
  expect spans[0].wires[1].start == Position { x: 140_000, y: 201_000, z: 15_250 }
  expect spans[0].map_distance(Position { x: 120_000, y: each(196_000, 204_000), z: 0 }) == 3000
}

test "each wire has its own sag" {
  spans = three_pole_spans("P1,P2,A,10,8.75,0,0.5\nP1,P2,B,10,8.75,0,2\n")
  below = Position { x: 120_000, y: 200_000, z: 10_000 }
  expect spans[0].wires.map(wire => wire.distance(below)) == [4500, 3000]
}

// The cells are those of one span's wires, which are listed from each end in turn.
fn clearance_of(cells: [Str]) -> Length {
  var table = wires_table([], ["clearance"])
  for i, cell in cells {
    table.add("{["P1,P2", "P2,P1"][i % 2]},{i},9,9,0,1,{cell}\n")
  }

  spans_from(three_poles, table)[0].clearance
}

test "a span's clearance is the largest among its wires, and a blank is the default" {
  expect three_pole_spans("P1,P2,A,9,9,0,1")[0].clearance == 3000
  expect clearance_of([each("", " ")]) == 3000
  expect clearance_of(["1.5", " 2 ", "0.001"]) == 2000
  expect clearance_of(["1.5", ""]) == 3000 and clearance_of(["", "1.5"]) == 3000
  expect clearance_of(["5", ""]) == 5000 and clearance_of(["", "5"]) == 5000
  expect clearance_of(["0.001"]) == 1 and clearance_of(["2000000"]) == 2_000_000_000
}

test "a bad clearance is named, even if another wire's is larger" {
  expect clearance_of(["9", each("0", "0.000", "-1", "2000000.001")]) fails BadTable {
    message: "clearance: must be 0.001 to 2000000, on line 3",
  }

  expect clearance_of([
    "9",
    each("5m", "1.2345", "0.0001", "NaN", "inf", "-", `"1,5"`),
  ]) fails BadTable {
    message: "clearance: must be a number with at most 3 decimal places, on line 3",
  }
}

type Choice = Int where 0 <= it <= 6

const affixes: [Str] = ["", " ", "\t", "\u{a0}", " (m)", "ground_", "s"]

// The word, with a capital for each bit that's set.
data Heading { before: Choice, capitals: u16, after: Choice }

fn Heading.text(self) -> Text {
  var word = ""
  for i, letter in "clearance".bytes {
    word.push_char(Char(if ((@capitals >> i) & 1) == 1 { letter.upper_ascii() } else { letter }))
  }

  affixes[@before] + word + affixes[@after]
}

// Each column has its own figure, and none has the default's.
test "a table that speaks of a clearance has its figure used, or is refused" (
  drawn: List<Heading>,
) {
  var headings = List<Text>(), names = List<Text>()
  for heading in drawn {
    name = "{heading.text().trim()}"
    if not names.has(name) {
      headings.push(heading.text())
      names.push(name)
    }
  }

  first = names.first() else return
  figures = List.filled_by(names.size, i => "{4 + i}").join(",")
  table = wires_table(["P1,P2,A,9,9,0,1,{figures}"], [headings.join(",")])
  if names.find("clearance") is some(column) {
    expect spans_from(three_poles, table)[0].clearance == 1000 * (4 + column)
  } else {
    expect spans_from(three_poles, table) fails BadTable {
      message: "the heading \"{first}\" must be `clearance`",
    }
  }
}

test "a misspelled heading is ignored, and so is a clearance in the poles or in a cell" {
  table = wires_table(["P1,P2,Clearance,9,9,0,1,5"], ["clearence"])
  poles = read_poles("pole,x,y,z,Clearance\nP1,0,0,0,5\nP2,9,0,0,5")
  expect read_spans(table, poles, 3000)[0].clearance == 3000
}

type Note = blank | ditto | quoted | inches | two_lines

table note_text(note: Note) -> Str {
  :blank     => ""
  :ditto     => `"`
  :quoted    => `"new, with a 6"" bolt"`
  :inches    => `6"`
  :two_lines => "\"gate locked\nask at the farm\""
}

data TypedLine { before: Note, after: Note, ends_in_cr_lf: Bool, has_blank_line: Bool }

// Puts a note at each end of each line. The first line's are headings.
fn with_notes(lines: [TypedLine], header: Str, row: fn(Int) -> Text) -> Text {
  var table = ""
  for i, typed in lines {
    cells = if i == 0 { "{header}" } else { row(i) }
    ending = if typed.ends_in_cr_lf { "\r\n" } else { "\n" }
    table.add("{note_text(typed.before)},{cells},{note_text(typed.after)}{ending}")
    if typed.has_blank_line { table.add(ending) }
  }

  table
}

fn filled_lines(table: Str) -> Int { table.lines().count(line => not line.is_blank()) }

test "in a table that's accepted, each line that isn't blank is a row" (lines: List<TypedLine>) {
  pole_table = with_notes(lines, "pole,x,y,z", i => "P{i},{i},0,0")
  wire_table = with_notes(lines, wires_heading, i => "P1,P2,{i},9,9,0,1")
  is_tidy = lines.size > 1
    and lines[0].before != lines[0].after
    and lines.all(typed => typed.before is :blank | :quoted and typed.after is :blank | :quoted)

  (table, rows) = if each(true, false) {
    (pole_table, read_poles(pole_table).size catch _ { none })
  } else {
    (wire_table, spans_from(three_poles, wire_table)[0].wires.size catch _ { none })
  }

  if rows is some(count) { expect count == filled_lines(table) - 1 } else { expect not is_tidy }
}

test "a line break is named by the line where its row starts, whichever cell holds it" {
  (cell, ending) = (each("\"a\nb\"", "\"\r\n\"", "\"1\r\""), each("\n", "\r\n"))
  problem = "a cell has a line break or a stray quote, on line"
  start = "{each("", "\u{feff}")}{ending}pole,x,y,z"
  expect pole_problem("{start},{cell}{ending}P1,0,0,0,") == "{problem} 2"
  for row in ["{cell},0,0,0", "P2,{cell},0,0", "P2,0,0,0,{cell}", cell] {
    expect pole_problem([start, "P1,0,0,0", "", row].join(ending)) == "{problem} 5"
  }

  table = "{wires_heading},\"Clearance{ending}(m)\""
  expect read_spans(table, Map(), 3000) fails BadTable { message: "{problem} 1" }
}

test "of several mistakes, a line break comes first, then a heading, and then the earliest" {
  (bad_cell, broken, invalid) =
    ("P1,P2,A,9,9,0,x,1", "P1,P2,B,9,9,0,1,\"\n\"", `P1,P2,C,9,9,0,1,6"`)
  expect table_problem(wires_table([bad_cell, broken, invalid], ["Clearance"]))
    == "a cell has a line break or a stray quote, on line 3"

  // Nothing after invalid CSV can be read, so a line break there isn't seen.
  expect table_problem(wires_table([bad_cell, invalid, broken], ["Clearance"]))
    == "the heading \"Clearance\" must be `clearance`"
  expect table_problem(wires_table([bad_cell, invalid, broken], ["clearance"]))
    == "sag: must be a number with at most 3 decimal places, on line 2"
  expect table_problem(wires_table([invalid, bad_cell, broken], ["clearance"]))
    .starts_with("an unquoted cell contains a quote, on line 2")
}

test "headings that aren't valid CSV are named as that, in either table" {
  table = "Clearance,\"pole\nP1,0,0,0"
  expect table_problem(table) == "a quote isn't closed, on line 1"
  expect pole_problem(table) == "a quote isn't closed, on line 1"
}

test "a mistake in the wires is named" {
  expect wire_problem("") == "there are no wires"
  expect wire_problem("P1,P9,A,9,9,0,1") == "wire A from P1 to P9: there's no pole P9"
  expect wire_problem("P1,P2,A,9,9,0,1\nP2,P1,A,8,8,0,1")
    == "wire A from P2 to P1: it's listed twice"
  expect wire_problem("P1,P1,A,9,8,0,1")
    == "wire A from P1 to P1: its ends have to be on the grid, apart, and within 2,000 km"
  expect wire_problem("P1,P2,A,9,9,0,-1") == "sag: must be 0 to 2000000, on line 2"
}

test "a mistake in the poles is named" {
  expect pole_problem("pole,x,y,z\nP1,0,0,0\nP1,5,5,0") == "pole P1 is listed twice"
  expect pole_problem("pole,x,y\nP1,0,0") == "z: there's no column with this name, on line 1"
  expect pole_problem("pole,x,y,z\nP1,0.0001,0,0")
    == "x: must be a number with at most 3 decimal places, on line 2"
}
