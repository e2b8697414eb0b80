// Reads a survey from a file or a pipe, with one batch of it in memory at a time.
import io
import system
import ./points { Point }
import ./survey { BadHeader, BadRecord }

pub type Damaged =
  | header(BadHeader)
  | record(number: u64, BadRecord)
  | too_short(promised: u64, found: u64)
  | too_long(promised: u64)

pub fn Damaged.message(self) -> Text {
  match self {
    :header(problem) => problem.message
    :record(number, problem) => "point {number}: {problem.message}"
    :too_short(promised, found) => "its header counts {promised} points, but it has {found}"
    :too_long(promised) => "its header counts {promised} points, but there's more after them"
  }
}

// Returns how many points there were. Damage may be found after `visit` has seen some of them.
pub fn each_point<E>(path: Path, batch_bytes: Size = 1 << 20, visit: fn(Point) fails E) -> u64 {
  claim never uses files except [files.read, visit]

  // A survey is accepted only if it holds exactly as many records as its header counts.
  claim every contents: List<u8> {
    if succeeds and io.holds(path.display(), contents) {
      contents.le64(8) == result
        and contents.le16(16) is some(size)
        and contents.size == 54 + result * size
    }
  }

  // The records are decoded in order, each once, by the file's own header.
  claim if succeeds { survey.Header.read_point.calls.size == result }
  claim before survey.Header.read_point(header, record) {
    every contents: List<u8> {
      if io.holds(path.display(), contents) {
        header.is_read_from(contents)
          and appears_at(contents, record, 54 + survey.Header.read_point.calls.size * record.size)
      }
    }
  }

  file = io.open(path)
  at_start = file.stat()
  var input = file.reader()
  _ = input.fill(survey.header_size)
  header = survey.read_header(input.buffered()) catch e { fail Damaged.header(e) }
  input.skip(survey.header_size)

  size = header.record_size
  batch_points = u64(max(batch_bytes / size, 1))
  var done = u64(0)
  while done < header.point_count {
    invariant input.name == path.display() and input.end == system.no_limit
    invariant done <= header.point_count and survey.Header.read_point.calls.size == done
    invariant input.position() == 54 + done * size
    invariant every contents: List<u8> {
      if io.holds(path.display(), contents) {
        header.is_read_from(contents) and appears_at(contents, input.buffered(), input.position())
      }
    }

    wanted = Int(min(batch_points, header.point_count - done)) * size
    found = input.fill(wanted)
    if found < wanted {
      fail Damaged.too_short(header.point_count, done + u64(found / size))
    }

    for record in input.buffered()[..wanted].chunks(size) {
      done += 1
      visit(header.read_point(record) catch e { fail Damaged.record(done, e) })
    }

    input.skip(wanted)
  }

  if input.fill(1) > 0 { fail Damaged.too_long(header.point_count) }

  // A file that's written over gives part of each version. A pipe's time changes as it's filled.
  if at_start.kind is :file and file.stat() != at_start { fail file.error(:changed) }
  done
}

// Whether a file starts as a survey does, even if the rest is damaged. A pipe or a device isn't
// read.
pub fn is_survey(path: Path) -> Bool {
  io.stat(path)?.kind == :file
    and io.open(path).read_exact(0, survey.magic.size) is some(start)
    and start == survey.magic.bytes
}
