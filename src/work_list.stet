// The list that the crews work from: the sites, the spans to survey again, and the clear spans.
import csv
import ./findings { Findings, Status }
import ./flown { Flown }
import ./points { Meters, meters }
import ./reporting { clear_spans, csv_of, note_for, other_spans, span_numbers }
import ./sites { Approach, Site }

data Row {
  rank: Int? = none,
  status: Status,
  clearance: Meters? = none,
  span: Int,
  poles: Text,
  wire: Text = "",
  x: Meters? = none,
  y: Meters? = none,
  z: Meters? = none,
  points: Int? = none,
  other_spans: Text = "",
  note: Text = "",
}

Row is csv.Csv

pub fn to_csv(findings: [Findings], flown: Flown, ranked_sites: [Site]) -> Text {
  proved require every i, found in findings { found.span_index == i }

  csv_of(list_rows(findings, flown, ranked_sites))
}

spec fn has_row(rows: [Row], status: Status, found: Findings) -> Bool {
  any row in rows { row.status == status and row.span == found.span_index + 1 }
}

fn list_rows(findings: [Findings], flown: Flown, ranked_sites: [Site]) -> List<Row> {
  proved require every i, found in findings { found.span_index == i }

  // The list starts with the sites, in their order, and has no other work.
  claim ranked_sites.size <= result.size
  claim every i, site in ranked_sites { result[i].describes(site, i + 1) }
  claim every row in result[ranked_sites.size..] { row.status != :trim }

  // Each span that's in doubt is listed for a new survey, and just the clear spans are called so.
  claim every found in findings {
    has_row(result, :resurvey, found) == not found.is_beyond_doubt(flown)
  }

  claim every found in findings {
    has_row(result, :clear, found) == (found.status(flown) == :clear)
  }

  site_rows = List.filled_by(ranked_sites.size, i => site_row(findings, ranked_sites[i], i + 1))
  site_rows + resurvey_rows(findings, flown) + clear_rows(findings, flown)
}

spec fn Row.shows(self, approach: Approach) -> Bool {
  @clearance?.units == approach.distance
    and @x?.units == approach.position.x
    and @y?.units == approach.position.y
    and @z?.units == approach.position.z
}

spec fn Row.describes(self, site: Site, rank: Int) -> Bool {
  @status == :trim
    and @rank == rank
    and @span == site.closest.span_index + 1
    and @points == site.points
    and @shows(site.closest)
}

fn site_row(findings: [Findings], site: Site, rank: Int) -> Row {
  proved require every i, found in findings { found.span_index == i }

  claim result.describes(site, rank)
  claim result.other_spans == span_numbers(other_spans(site.span_indexes, site.closest))

  east_west = meters(site.area.east - site.area.west)
  north_south = meters(site.area.north - site.area.south)
  Row {
    ..span_row(:trim, findings[site.closest.span_index], site.closest),
    rank,
    points: site.points,
    other_spans: span_numbers(other_spans(site.span_indexes, site.closest)),
    note: "{east_west} m east-west by {north_south} m north-south",
  }
}

// These show no clearance, since the closest tree may be one that the survey missed.
fn resurvey_rows(findings: [Findings], flown: Flown) -> List<Row> {
  claim every row in result { row.status == :resurvey }
  claim every found in findings {
    found.is_beyond_doubt(flown) or has_row(result, :resurvey, found)
  }

  claim every row in result {
    any found in findings {
      row.span == found.span_index + 1 and not found.is_beyond_doubt(flown)
    }
  }

  var rows = List<Row>()
  for found in findings {
    doubt = found.doubt(flown) else continue
    rows.push(Row { ..span_row(:resurvey, found, none), note: note_for(doubt, found, flown) })
  }

  rows
}

fn clear_rows(findings: [Findings], flown: Flown) -> List<Row> {
  claim every row in result {
    any found in findings {
      row.span == found.span_index + 1
        and found.status(flown) == :clear
        and found.is_beyond_doubt(flown)
        and row.status == :clear
        and if found.closest is some(tree) { row.shows(tree) } else { row.clearance is none }
    }
  }

  claim every found in findings {
    found.status(flown) != :clear or has_row(result, :clear, found)
  }

  // The closest come first, and those with no vegetation last.
  claim every i in 1..result.size {
    if result[i].clearance is some(later) {
      result[i - 1].clearance is some(earlier) and earlier <= later
    }
  }

  clear_spans(findings, flown).map(i => span_row(:clear, findings[i], findings[i].closest))
}

fn span_row(status: Status, found: Findings, closest: Approach?) -> Row {
  row = Row { status, span: found.span_index + 1, poles: found.span.name }
  approach = closest else return row
  Row {
    ..row,
    clearance: meters(approach.distance),
    wire: found.span.wires[approach.wire_index].name,
    x: meters(approach.position.x),
    y: meters(approach.position.y),
    z: meters(approach.position.z),
  }
}
