// The list that the crews work from: the sites, the spans to survey again, and the clear spans.
import csv
import ./findings { Findings, Status }
import ./points { Meters, meters }
import ./sites { Approach, Site }

data Row {
  rank: Int? = none,
  status: Status,
  clearance: Meters? = none,
  span: Int,
  poles: Text,
  wire: Text = "",
  x: Meters? = none,
  y: Meters? = none,
  z: Meters? = none,
  points: Int? = none,
  other_spans: Text = "",
  note: Text = "",
}

Row is csv.Csv

pub fn to_csv(spans: [Findings], ranked_sites: [Site]) -> Text {
  proved require every i, found in spans { found.span_index == i }

  csv_of(list_rows(spans, ranked_sites))
}

fn csv_of(rows: [Row]) -> Text {
  // Each row is written once, in order.
  claim before csv.Writer.write_record<Row>(_, row) {
    rows.get(csv.Writer.write_record.calls.size) == row
  }

  claim csv.Writer.write_record.calls.size == rows.size

  var writer = csv.Writer.for_people(',', line_ending: :lf)
  writer.write_header<Row>()
  for row in rows {
    writer.write_record(row) catch _ { panic("each field of a Row fits in a cell") }
  }

  writer.take_text()
}

spec fn has_row(rows: [Row], status: Status, found: Findings) -> Bool {
  any row in rows { row.status == status and row.span == found.span_index + 1 }
}

fn list_rows(spans: [Findings], ranked_sites: [Site]) -> List<Row> {
  proved require every i, found in spans { found.span_index == i }

  // The list starts with the sites, in their order, and has no other work.
  claim ranked_sites.size <= result.size
  claim every i, site in ranked_sites { result[i].describes(site, i + 1) }
  claim every row in result[ranked_sites.size..] { row.status != :trim }

  // Each thinly measured span is listed for a new survey, and just the clear spans are called so.
  claim every found in spans {
    has_row(result, :resurvey, found) == not found.is_well_measured()
  }

  claim every found in spans { has_row(result, :clear, found) == (found.status() == :clear) }

  site_rows = List.filled_by(ranked_sites.size, i => site_row(spans, ranked_sites[i], i + 1))
  site_rows + resurvey_rows(spans) + clear_rows(spans)
}

spec fn Row.shows(self, approach: Approach) -> Bool {
  @clearance?.units == approach.clearance
    and @x?.units == approach.position.x
    and @y?.units == approach.position.y
    and @z?.units == approach.position.z
}

spec fn Row.describes(self, site: Site, rank: Int) -> Bool {
  @status == :trim
    and @rank == rank
    and @span == site.closest.span + 1
    and @points == site.points
    and @shows(site.closest)
}

fn site_row(spans: [Findings], site: Site, rank: Int) -> Row {
  proved require every i, found in spans { found.span_index == i }

  claim result.describes(site, rank)
  claim result.other_spans == span_numbers(other_spans(site))

  east_west = meters(site.area.east - site.area.west)
  north_south = meters(site.area.north - site.area.south)
  Row {
    ..span_row(:trim, spans[site.closest.span], site.closest),
    rank,
    points: site.points,
    other_spans: span_numbers(other_spans(site)),
    note: "{east_west} m east-west by {north_south} m north-south",
  }
}

fn other_spans(site: Site) -> List<Size> {
  claim every span: Size {
    result.has(span) == (site.spans.has(span) and span != site.closest.span)
  }

  site.spans.filter(span => span != site.closest.span).sorted()
}

fn span_numbers(spans: [Size]) -> Text { spans.map(span => "{span + 1}").join(" and ") }

// These show no clearance, since the closest tree may be one that the survey missed.
fn resurvey_rows(spans: [Findings]) -> List<Row> {
  claim every row in result { row.status == :resurvey }
  claim every found in spans {
    found.is_well_measured() or has_row(result, :resurvey, found)
  }

  claim every row in result {
    any found in spans {
      row.span == found.span_index + 1 and not found.is_well_measured()
    }
  }

  var rows = List<Row>()
  for found in spans {
    if found.status() is not :resurvey | :trim_and_resurvey { continue }
    patches = found.span.wires.sum(wire => Int(wire.patch_count()))
    note = "too few points in {found.thin_patches()} of {patches} patches"
    rows.push(Row { ..span_row(:resurvey, found, none), note })
  }

  rows
}

fn clear_rows(spans: [Findings]) -> List<Row> {
  claim every row in result {
    any found in spans {
      row.span == found.span_index + 1
        and found.status() == :clear
        and found.is_well_measured()
        and row.status == :clear
        and if found.closest is some(tree) { row.shows(tree) } else { row.clearance is none }
    }
  }

  claim every found in spans { found.status() != :clear or has_row(result, :clear, found) }

  // The closest come first, and those with no vegetation last.
  claim every i in 1..result.size {
    if result[i].clearance is some(later) {
      result[i - 1].clearance is some(earlier) and earlier <= later
    }
  }

  var rows = List<Row>()
  for found in spans {
    if found.status() is :clear { rows.push(span_row(:clear, found, found.closest)) }
  }

  rows.sorted_by(row => row.clearance?.units else Int.max_value())
}

fn span_row(status: Status, found: Findings, closest: Approach?) -> Row {
  row = Row { status, span: found.span_index + 1, poles: found.span.name }
  approach = closest else return row
  Row {
    ..row,
    clearance: meters(approach.clearance),
    wire: found.span.wires[approach.wire].name,
    x: meters(approach.position.x),
    y: meters(approach.position.y),
    z: meters(approach.position.z),
  }
}
