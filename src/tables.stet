// Reads the tables of poles and wires, and makes the line's spans from them.
import csv
import ./line { Span }
import ./points { Coordinate, Distance, Meters, Position }
import ./wires { Length, Wire }

pub type BadTable { pub readonly message: Text }

type GridMeters = Meters where -1_000_000_000 <= it <= 1_000_000_000
type SagMeters = Meters where 0 <= it <= 2_000_000
type Name = Text where not it.is_empty(), "can't be blank"

data PoleRow { pole: Name, x: GridMeters, y: GridMeters, z: GridMeters }

data WireRow {
  from: Name,
  to: Name,
  wire: Name,
  from_height: GridMeters,
  to_height: GridMeters,
  offset: GridMeters,
  sag: SagMeters,
  clearance: Distance?,
}

PoleRow is csv.Csv
WireRow is csv.Csv

// What `trim_cells` takes off a cell or a heading.
const padding = ascii_set(" \t")

fn read_rows<T: csv.Csv + Owned>(text: Str, optional_columns: [Str] = []) -> List<T>
    fails BadTable {
  check_for_lost_cells(text, optional_columns)
  csv.decode<T>(text, ',', csv.RecordOptions {
    allow_missing: optional_columns,
    trim_cells: true,
  }) catch e {
    fail BadTable { message: "{e}" }
  }
}

// Refuses the two mistakes that `decode` would take without a word, a line break first. It reads
// only as far as the CSV is valid, and leaves it to `decode` to name every other mistake.
fn check_for_lost_cells(text: Str, optional_columns: [Str]) fails BadTable {
  var reader = csv.reader(text, ','), headings = List<Text>()
  while (reader.next() catch csv.ParseError(_) { false }) {
    // CSV takes all that's between two ditto marks as one cell, so the rows in it would be lost.
    if reader.row.any(cell => cell.has('\n') or cell.has('\r')) {
      fail BadTable { message: "a cell has a line break or a stray quote, on line {reader.line}" }
    }

    if headings.is_empty() {
      headings = reader.row.map(cell => "{cell.trim_chars(padding)}")
    }
  }

  for column in optional_columns { check_spelling(headings, column) }
}

// Other columns are ignored, so an optional one whose heading is nearly right would be lost.
fn check_spelling(headings: [Text], column: Str) fails BadTable {
  if headings.has(column) { return }
  if headings.first_where(heading => heading.lower_ascii().contains(column)) is some(heading) {
    fail BadTable { message: "the heading \"{heading}\" must be `{column}`" }
  }
}

// Returns the foot of each pole, by its name.
pub fn read_poles(text: Str) -> Map<Text, Position> fails BadTable {
  var poles = Map<Text, Position>()
  for row in read_rows<PoleRow>(text) {
    if poles.has(row.pole) { fail BadTable { message: "pole {row.pole} is listed twice" } }
    poles[row.pole] = Position { x: row.x.units, y: row.y.units, z: row.z.units }
  }

  poles
}

// Returns a span for each pair of poles that a wire joins, in the order that they first appear.
// A span's clearance is the largest among its wires, with the default for a wire that has none.
pub fn read_spans(text: Str, poles: Map<Text, Position>, default_clearance: Length) -> List<Span>
    fails BadTable {
  rows = read_rows<WireRow>(text, optional_columns: ["clearance"])
  spans = spans_by_pair(rows, poles, default_clearance)
  if spans.is_empty() { fail BadTable { message: "there are no wires" } }
  spans.values()
}

// The names of a span's poles, in the same order whichever end a wire is listed from.
type Pair = (Text, Text)

fn WireRow.pair(self) -> Pair {
  if @from < @to { (@from, @to) } else { (@to, @from) }
}

fn spans_by_pair(
  rows: [WireRow],
  poles: Map<Text, Position>,
  default_clearance: Length,
) -> Map<Pair, Span> fails BadTable {
  // No wire gets less room than its row asks for.
  claim if succeeds {
    every row in rows {
      result.get(row.pair()) is some(span)
        and span.clearance >= (row.clearance?.units else default_clearance)
    }
  }

  // A span's clearance comes from one of its own rows, and never from another span's.
  claim if succeeds {
    every pair, span in result {
      any row in rows {
        row.pair() == pair and span.clearance == (row.clearance?.units else default_clearance)
      }
    }
  }

  var spans = Map<Pair, Span>()
  for row in rows {
    from = poles.get(row.from) else fail row.problem("there's no pole {row.from}")
    to = poles.get(row.to) else fail row.problem("there's no pole {row.to}")
    wire = row.hang(from, to)
      else fail row.problem("its ends have to be on the grid, apart, and within 2,000 km")

    clearance = row.clearance?.units else default_clearance
    pair = row.pair()
    if edit spans.get(pair) is some(span) {
      if span.wires.any(other => other.name == wire.name) { fail row.problem("it's listed twice") }
      span.wires.push(wire)
      span.clearance = max(span.clearance, clearance)
    } else {
      spans[pair] = Span { name: "{row.from} to {row.to}", origin: from, wires: [wire], clearance }
    }
  }

  spans
}

fn WireRow.hang(self, from: Position, to: Position) -> Wire? {
  start = Position { ..from, z: try Coordinate.of(from.z + @from_height.units) }
  end = Position { ..to, z: try Coordinate.of(to.z + @to_height.units) }
  wires.hang(@wire, start, end, @offset.units, @sag.units)
}

fn WireRow.problem(self, reason: Str) -> BadTable {
  BadTable { message: "wire {@wire} from {@from} to {@to}: {reason}" }
}
