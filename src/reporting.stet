// What the list and the sheet have in common: their CSV, the wording of their cells, and the order
// of their clear rows.
import csv
import ./findings { Doubt, Findings }
import ./flown { Flown }
import ./points { meters }
import ./sites { Approach }

pub fn csv_of<T: csv.Csv + Equal>(rows: [T]) -> Text {
  // Each row is written once, in order.
  claim before csv.Writer.write_record<T>(_, row) {
    rows.get(csv.Writer.write_record.calls.size) == row
  }

  claim csv.Writer.write_record.calls.size == rows.size

  var writer = csv.Writer.for_people(',', line_ending: :lf)
  writer.write_header<T>()
  for row in rows {
    writer.write_record(row) catch _ { panic("each field of a row fits in a cell") }
  }

  writer.take_text()
}

pub fn other_spans(span_indexes: [Size], closest: Approach) -> List<Size> {
  claim every span: Size {
    result.has(span) == (span_indexes.has(span) and span != closest.span_index)
  }

  span_indexes.filter(span => span != closest.span_index).sorted()
}

pub fn span_numbers(span_indexes: [Size]) -> Text {
  span_indexes.map(span => "{span + 1}").join(" and ")
}

pub fn note_for(doubt: Doubt, found: Findings, flown: Flown) -> Text {
  match doubt {
    :misplaced_wire(name, distance) =>
      "wire {name} is {meters(distance)} m from the nearest wire point"
    :buried_wire(name, depth) => "wire {name} is {meters(depth)} m below the ground"
    :thin_patches => {
      patches = found.span.wires.sum(wire => Int(wire.patch_count()))
      "too few points in {found.thin_patches()} of {patches} patches"
    }
    :empty_square(square) => {
      land = square.land(flown.size)
      "no points in the square at {meters(land.west)} east {meters(land.south)} north"
    }
  }
}

// Returns the indexes of the clear spans.
pub fn clear_spans(findings: [Findings], flown: Flown) -> List<Size> {
  claim every i in result {
    i < findings.size and findings[i].status(flown) == :clear and findings[i].is_beyond_doubt(flown)
  }

  claim every i, found in findings { found.status(flown) != :clear or result.has(i) }

  // The closest come first, and those with no vegetation last.
  claim every at in 1..result.size {
    if findings[result[at]].closest is some(later) {
      findings[result[at - 1]].closest is some(earlier) and earlier.distance <= later.distance
    }
  }

  var clear = List<Size>()
  for i, found in findings {
    if found.status(flown) is :clear { clear.push(i) }
  }

  clear.sorted_by(i => findings[i].closest?.distance else Int.max_value())
}
