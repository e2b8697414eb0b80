// The crew's sheet: the cuts span by span, the spans to survey again, and the clear spans.
import csv
import ./cuts { Cut }
import ./findings { Findings, Status }
import ./flown { Flown }
import ./inspection { Inspection }
import ./points { Meters, Point, meters }
import ./reporting { clear_spans, csv_of, note_for, other_spans, span_numbers }
import ./sites { Approach, SiteRanks }
import ./terrain { Terrain }
import ./wires { Place, Side }

data Row {
  rank: Int? = none,
  status: Status,
  span: Int,
  poles: Text,
  side: Side? = none,
  from: Meters? = none,
  to: Meters? = none,
  clearance: Meters? = none,
  wire: Text = "",
  x: Meters? = none,
  y: Meters? = none,
  z: Meters? = none,
  height: Meters? = none,
  points: Int? = none,
  site: Int? = none,
  other_spans: Text = "",
  note: Text = "",
}

Row is csv.Csv

pub type Sheet { rows: List<Row> }

// Whether the row is a cut of this span that takes in the place.
spec fn Row.holds(self, span: Int, place: Place) -> Bool {
  @status == :trim
    and @span == span + 1
    and @side == place.side
    and (@from is some(from) and from.units <= place.along)
    and (@to is some(to) and place.along <= to.units)
}

// Whether each tree that's too close to the span is in a cut, and is no closer than that cut says.
spec fn has_every_tree(rows: [Row], found: Findings, seen: [Point]) -> Bool {
  every point in seen {
    every wire in found.span.wires {
      if point.label == :vegetation and wire.distance(point.position) < found.span.clearance {
        any row in rows {
          row.holds(found.span_index, found.span.place(point.position))
            and row.clearance is some(least)
            and least.units <= wire.distance(point.position)
        }
      }
    }
  }
}

spec fn has_row(rows: [Row], status: Status, span: Int) -> Bool {
  any row in rows { row.status == status and row.span == span + 1 }
}

// Whether the span has trim and resurvey rows just if its status calls for them.
spec fn shows_work(rows: [Row], span: Int, status: Status) -> Bool {
  has_row(rows, :trim, span) == (status is :trim | :trim_and_resurvey)
    and has_row(rows, :resurvey, span) == (status is :resurvey | :trim_and_resurvey)
}

// The inspection has to have been made for a sheet.
pub fn Sheet.of(checked: Inspection) -> Sheet {
  // Every tree that's too close to a span is in exactly one of that span's cuts.
  claim every found in checked.findings { has_every_tree(result.rows, found, checked.seen) }
  claim every span: Int, place: Place { result.rows.count(row => row.holds(span, place)) <= 1 }

  // Every span is on the sheet, with the status that the span file gives it.
  claim every span, found in checked.findings {
    shows_work(result.rows, span, found.status(checked.flown))
      and has_row(result.rows, :clear, span) == (found.status(checked.flown) == :clear)
  }

  Sheet { rows: work_rows(checked) + clear_rows(checked.findings, checked.flown) }
}

fn work_rows(checked: Inspection) -> List<Row> {
  claim every found in checked.findings { has_every_tree(result, found, checked.seen) }
  claim every span: Int, place: Place { result.count(row => row.holds(span, place)) <= 1 }
  claim every row in result { row.status != :clear }
  claim every span, found in checked.findings {
    shows_work(result, span, found.status(checked.flown))
  }

  sites = checked.thickets.site_ranks()
  order = by_urgency(checked.findings)
  var rows = List<Row>()
  for at, span in order {
    invariant every row in rows { row.status != :clear and order[..at].has(row.span - 1) }
    invariant every done in order[..at] {
      has_every_tree(rows, checked.findings[done], checked.seen)
        and shows_work(rows, done, checked.findings[done].status(checked.flown))
    }

    invariant every any_span: Int, place: Place {
      rows.count(row => row.holds(any_span, place)) <= order[..at].count(done => done == any_span)
    }

    rows.append(span_rows(checked, span, rank: at + 1, sites))
  }

  rows
}

// The span's cuts, and then its resurvey row, if it has those.
fn span_rows(checked: Inspection, span: Size, rank: Int, sites: SiteRanks) -> List<Row> {
  proved require span < checked.findings.size

  claim every row in result { row.span == span + 1 and row.status != :clear }
  claim has_every_tree(result, checked.findings[span], checked.seen)
  claim every any_span: Int, place: Place {
    result.count(row => row.holds(any_span, place)) <= Int(any_span == span)
  }

  claim shows_work(result, span, checked.findings[span].status(checked.flown))

  var rows = cut_rows(checked, span, rank, sites)
  if resurvey_row(checked.findings[span], checked.flown) is some(row) { rows.push(row) }
  rows
}

fn cut_rows(checked: Inspection, span: Size, rank: Int, sites: SiteRanks) -> List<Row> {
  proved require span < checked.findings.size

  claim every row in result { row.span == span + 1 and row.status == :trim }
  claim has_every_tree(result, checked.findings[span], checked.seen)
  claim every place: Place { result.count(row => row.holds(span, place)) <= 1 }
  claim result.is_empty() == not checked.findings[span].has_close_tree()

  terrain = checked.sheet_details().terrain
  checked.cuts(span).map(cut => cut_row(cut, rank, checked.findings[span], terrain, sites))
}

pub fn Sheet.to_csv(self) -> Text { csv_of(@rows) }

pub fn Sheet.summary(self) -> Text {
  var count = 0, length = 0
  for row in @rows {
    if row.from is some(from) and row.to is some(to) {
      count += 1
      length += to.units - from.units
    }
  }

  "Cuts: {count}, {meters(length)} m in all."
}

// The spans with cuts come first, by their least clearance. Ties, and all the rest, go by number.
fn by_urgency(findings: [Findings]) -> List<Int> {
  claim every span: Int {
    result.count(each => each == span) == Int(0 <= span < findings.size)
  }

  List.filled_by(findings.size, span => span).sorted_by(span => urgency(findings[span]))
}

fn urgency(found: Findings) -> Int {
  if found.closest is some(tree) and tree.distance < found.span.clearance {
    tree.distance
  } else {
    Int.max_value()
  }
}

fn cut_row(cut: Cut, rank: Int, found: Findings, terrain: Terrain, sites: SiteRanks) -> Row {
  claim result.status == :trim and result.span == found.span_index + 1
  claim result.side == cut.side and result.from?.units == cut.from and result.to?.units == cut.to
  claim result.clearance?.units == cut.closest.distance

  Row {
    ..span_row(:trim, found, cut.closest),
    rank,
    side: cut.side,
    from: meters(cut.from),
    to: meters(cut.to),
    height: terrain.height(cut.closest.position).map(height => meters(height)),
    points: cut.points,
    site: sites.of(cut.closest.position),
    other_spans: span_numbers(other_spans(cut.span_indexes, cut.closest)),
  }
}

// It shows no clearance, since the closest tree may be one that the survey missed.
fn resurvey_row(found: Findings, flown: Flown) -> Row? {
  claim (result is none) == found.is_beyond_doubt(flown)
  claim if result is some(row) { row.status == :resurvey and row.span == found.span_index + 1 }

  doubt = try found.doubt(flown)
  Row { ..span_row(:resurvey, found, none), note: note_for(doubt, found, flown) }
}

spec fn Row.shows(self, tree: Approach) -> Bool {
  @clearance?.units == tree.distance
    and @x?.units == tree.position.x
    and @y?.units == tree.position.y
    and @z?.units == tree.position.z
}

fn clear_rows(findings: [Findings], flown: Flown) -> List<Row> {
  claim every row in result {
    row.status == :clear and any found in findings {
      row.span == found.span_index + 1
        and found.status(flown) == :clear
        and if found.closest is some(tree) { row.shows(tree) } else { row.clearance is none }
    }
  }

  claim every found in findings {
    found.status(flown) != :clear or has_row(result, :clear, found.span_index)
  }

  // The closest come first, and those with no vegetation last.
  claim every i in 1..result.size {
    if result[i].clearance is some(later) {
      result[i - 1].clearance is some(earlier) and earlier <= later
    }
  }

  clear_spans(findings, flown).map(i => span_row(:clear, findings[i], findings[i].closest))
}

fn span_row(status: Status, found: Findings, closest: Approach?) -> Row {
  row = Row { status, span: found.span_index + 1, poles: found.span.name }
  tree = closest else return row
  Row {
    ..row,
    clearance: meters(tree.distance),
    wire: found.span.wires[tree.wire_index].name,
    x: meters(tree.position.x),
    y: meters(tree.position.y),
    z: meters(tree.position.z),
  }
}
