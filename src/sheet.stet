// The crew's sheet: the cuts span by span, the spans to survey again, and the clear spans.
import csv
import ./cuts { Cut }
import ./details { Details }
import ./findings { Findings, Status }
import ./inspection { Inspection }
import ./points { Meters, meters }
import ./sites { SiteRanks }
import ./wires { Side }
import ./work_list

data Row {
  rank: Int? = none,
  status: Status,
  span: Int,
  poles: Text,
  side: Side? = none,
  from: Meters? = none,
  to: Meters? = none,
  clearance: Meters?,
  wire: Text,
  x: Meters?,
  y: Meters?,
  z: Meters?,
  height: Meters? = none,
  points: Int? = none,
  site: Int? = none,
  other_spans: Text = "",
  note: Text,
}

Row is csv.Csv

pub type Sheet { rows: List<Row> }

pub fn Sheet.of(checked: Inspection) -> Sheet {
  details = checked.details else panic("the inspection was made for a sheet")
  sites = checked.thickets.site_ranks()
  var rows = List<Row>()
  for at, span in by_urgency(checked.findings) {
    found = checked.findings[span]
    rows.append(checked.cuts(span).map(cut => cut_row(cut, at + 1, found, details, sites)))
    rows.append(from_list(work_list.resurvey_rows(checked.findings[span..span + 1], checked.flown)))
  }

  Sheet { rows: rows + from_list(work_list.clear_rows(checked.findings, checked.flown)) }
}

pub fn Sheet.to_csv(self) -> Text { work_list.csv_of(@rows) }

pub fn Sheet.summary(self) -> Text {
  var count = 0, length = 0
  for row in @rows {
    if row.from is some(from) and row.to is some(to) {
      count += 1
      length += to.units - from.units
    }
  }

  "Cuts: {count}, {meters(length)} m in all."
}

// The spans with cuts come first, by their least clearance. Ties, and all the rest, go by number.
fn by_urgency(spans: [Findings]) -> List<Int> {
  List.filled_by(spans.size, span => span).sorted_by(span => urgency(spans[span]))
}

fn urgency(found: Findings) -> Int {
  if found.closest is some(tree) and tree.clearance < found.clearance {
    tree.clearance
  } else {
    Int.max_value()
  }
}

fn cut_row(cut: Cut, rank: Int, found: Findings, details: Details, sites: SiteRanks) -> Row {
  Row {
    ..with_cells_of(work_list.span_row(:trim, found, cut.closest)),
    rank,
    side: cut.side,
    from: meters(cut.from),
    to: meters(cut.to),
    height: details.terrain.height(cut.closest.position).map(height => meters(height)),
    points: cut.points,
    site: sites.of(cut.closest.position),
    other_spans: work_list.span_numbers(work_list.other_spans(cut.spans, cut.closest)),
  }
}

fn from_list(rows: [work_list.Row]) -> List<Row> { rows.map(row => with_cells_of(row)) }

fn with_cells_of(row: work_list.Row) -> Row {
  work_list.Row { status, span, poles, clearance, wire, x, y, z, note, .. } = row
  Row { status, span, poles, clearance, wire, x, y, z, note }
}
