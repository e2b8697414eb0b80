// The `show` command, which prints part of a span file as CSV.
import cli
import csv
import io
import ./failures { Failure, bad_file }
import ./points { Position, meters }
import ./span_file { Damaged, Entry, Header, Index, header_size, record_size }

const batch_points = 50_000

pub data Options {
  file: cli.File,
  span: Int?,  // print the points of the span with this number
}

pub Options is cli.Cli { file as "FILE" }

pub fn run(options: Options) fails Failure {
  show(io.open(options.file.path()), options.span) catch e {
    fail match e {
      Damaged(damage) => bad_file(options.file, damage.message)
      io.Error(problem) => Failure.bad_input("{problem.unquoted()}")
      Failure(failure) => failure
    }
  }
}

fn show(file: io.File, span: Int?) {
  start = file.read_exact(0, header_size) else fail Damaged.not_a_span_file
  header = span_file.decode_header(start, file.size())
  index = span_file.decode_index(read_part(file, header_size, header.index_size), header)

  number = span else return print(index_csv(index))
  if not (1 <= number <= index.entries.size) {
    fail Failure.bad_usage("--span has to be from 1 to {index.entries.size}")
  }

  print_points(file, header, index.entries[number - 1])
}

fn index_csv(index: Index) -> Text {
  var writer = csv.Writer.for_people(',', line_ending: :lf)
  writer.write_row(["span", "poles", "status", "points"])
  for i, entry in index.entries {
    writer.write_row(["{i + 1}", entry.name, entry.status.words, "{entry.point_count}"])
  }

  writer.take_text()
}

fn print_points(file: io.File, header: Header, entry: Entry) {
  print("x,y,z,label\n")
  for done in 0..entry.point_count by batch_points {
    count = min(batch_points, entry.point_count - done)
    batch = read_part(file, header.offset_of(entry.first_point + done), count * record_size)
    var rows = ""
    for record in batch.chunks(record_size) {
      point = span_file.decode_record(record, entry.origin) else fail Damaged.bad_record
      Position { x, y, z } = point.position
      rows.add("{meters(x)},{meters(y)},{meters(z)},{point.label.name}\n")
    }

    print(rows)
  }
}

fn read_part(file: io.File, at: Int, size: Int) -> List<u8> {
  file.read_exact(at, size) else fail Damaged.wrong_size
}

fn print(text: Str) {
  io.write_stdout(text) catch e {
    fail Failure.lost_output("the output is incomplete: {e.unquoted()}")
  }
}
