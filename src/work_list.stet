// The list that the crews work from: the sites, the spans to survey again, and the clear spans.
import csv
import ./findings { Findings, Status }
import ./points { Meters, meters }
import ./sites { Approach, Site }

data Row {
  rank: Int? = none,
  status: Status,
  clearance: Meters? = none,
  span: Int,
  poles: Text,
  wire: Text = "",
  x: Meters? = none,
  y: Meters? = none,
  z: Meters? = none,
  points: Int? = none,
  other_spans: Text = "",
  note: Text = "",
}

Row is csv.Csv

pub fn to_csv(spans: [Findings], ranked_sites: [Site]) -> Text {
  var writer = csv.Writer.for_people(',', line_ending: :lf)
  writer.write_header<Row>()
  site_rows = List.filled_by(ranked_sites.size, i => site_row(spans, ranked_sites[i], i + 1))
  for row in site_rows + resurvey_rows(spans) + clear_rows(spans) {
    writer.write_record(row) catch _ { panic("each field of a Row fits in a cell") }
  }

  writer.take_text()
}

fn site_row(spans: [Findings], site: Site, rank: Int) -> Row {
  claim result.status == :trim

  others = site.spans.filter(span => span != site.closest.span).sorted()
  east_west = meters(site.area.east - site.area.west)
  north_south = meters(site.area.north - site.area.south)
  Row {
    ..span_row(:trim, spans[site.closest.span], site.closest),
    rank,
    points: site.points,
    other_spans: others.map(span => "{span + 1}").join(" and "),
    note: "{east_west} m east-west by {north_south} m north-south",
  }
}

// These show no clearance, since the closest tree may be one that the survey missed.
fn resurvey_rows(spans: [Findings]) -> List<Row> {
  claim every row in result { row.status == :resurvey }

  var rows = List<Row>()
  for found in spans {
    if found.status() is not :resurvey | :trim_and_resurvey { continue }
    patches = found.span.wires.sum(wire => Int(wire.patch_count()))
    note = "too few points in {found.thin_patches()} of {patches} patches"
    rows.push(Row { ..span_row(:resurvey, found, none), note })
  }

  rows
}

fn clear_rows(spans: [Findings]) -> List<Row> {
  claim every row in result {
    any found in spans {
      row.span == found.span_index + 1 and found.status() == :clear and found.is_well_measured()
    }
  }

  var rows = List<Row>()
  for found in spans {
    if found.status() is :clear { rows.push(span_row(:clear, found, found.closest)) }
  }

  rows.sorted_by(row => row.clearance?.units else Int.max_value())
}

fn span_row(status: Status, found: Findings, closest: Approach?) -> Row {
  row = Row { status, span: found.span_index + 1, poles: found.span.name }
  approach = closest else return row
  Row {
    ..row,
    clearance: meters(approach.clearance),
    wire: found.span.wires[approach.wire].name,
    x: meters(approach.position.x),
    y: meters(approach.position.y),
    z: meters(approach.position.z),
  }
}
