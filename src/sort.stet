// The `sort` command: surveys go in, and a span file and a work list come out.
import cli
import io
import ./coverage { MinPoints }
import ./failures { Failure, bad_file }
import ./filing { Filing, Sent }
import ./findings { Status }
import ./flown { could_be_too_close, is_seen_in }
import ./inspection { Inspection, Kept, Limits }
import ./line { Span }
import ./points { Distance, Point, Position }
import ./sheet { Sheet }
import ./span_file { header_size, record_size }
import ./survey { Header }
import ./survey_reader
import ./tables
import ./work_list

type Surveys = List<cli.File> where it.size > 0

pub data Options {
  surveys: Surveys,
  poles: cli.File,               // a CSV table of the poles
  wires: cli.File,               // a CSV table of the wires
  out: cli.File,                 // where to save the points, by span
  clearance: Distance = 3,       // trim nearer than this to a wire, unless its row has a figure
  corridor: Distance = 15,       // keep the points within this of a wire, as seen from above
  site_gap: Distance = 2,        // close vegetation this near together is one site
  square: Distance = 2,          // each square of this size near a wire needs a point
  wire_tolerance: Distance = 1,  // how far a wire may be from its nearest wire point
  min_points: MinPoints = 5,     // the points needed on each side of each 5 m of wire
  sheet: Bool,                   // print a crew's sheet, span by span, in place of the list
} where clearance <= corridor, "--corridor can't be less than --clearance"

pub Options is cli.Cli {
  surveys as "SURVEY",
  clearance as "--clearance METERS",
  corridor as "--corridor METERS",
  site_gap as "--site-gap METERS",
  square as "--square METERS",
  wire_tolerance as "--wire-tolerance METERS"
}

fn Options.limits(self) -> Limits {
  Limits {
    corridor: @corridor.units,
    site_gap: @site_gap.units,
    min_points: @min_points,
    square: @square.units,
    wire_tolerance: @wire_tolerance.units,
  }
}

pub fn run(options: Options) fails Failure {
  // Nothing is saved if a survey was bad, and there's no list unless the points were saved.
  claim before save(_, _, _) { check_files returned _ and read_survey never failed }
  claim before io.write_stdout(_) { save returned _ }

  // Each survey is read once, and the only file that's replaced is the one that was checked.
  claim before read_survey(survey, _, _) {
    options.surveys.get(read_survey.calls.size) is some(next) and identical(survey, next)
  }

  claim before save(out, _, _) {
    read_survey.calls.size == options.surveys.size and identical(out, options.out)
  }

  // The index and the list both come from an inspection that has forgotten no survey.
  claim before index_of(inspected, _) { has_every_survey(inspected) }
  claim before Inspection.work_sites(inspected) { has_every_survey(inspected) }
  claim before save(_, index, _) {
    any index_of(_, _) returned made { index == made }
  }

  // The list is of the spans and the sites that were inspected, and a finished run has printed it.
  claim before work_list.to_csv(findings, flown, sites) {
    any Inspection.work_sites(inspected) returned ranked {
      identical(findings, inspected.findings)
        and identical(flown, inspected.flown)
        and sites == ranked
    }
  }

  claim if succeeds and not options.sheet {
    any work_list.to_csv(_, _, _) returned list { io.printed() == list.bytes }
  }

  // With --sheet, it has printed the sheet of that inspection instead.
  claim before Sheet.of(inspected) { has_every_survey(inspected) }
  claim before Sheet.to_csv(printed) {
    any Sheet.of(_) returned made { made == printed }
  }

  claim if succeeds and options.sheet {
    any Sheet.to_csv(_) returned text { io.printed() == text.bytes }
  }

  check_files(options) catch io.Error(e) { fail :bad_input("{e.unquoted()}") }
  spans = read_line(options) catch io.Error(e) { fail :bad_input("{e.unquoted()}") }

  var checked = Inspection.new(spans, options.limits(), for_sheet: options.sheet)
  var filed = Filing.new(spans.size, io.temp_folder())
  var points_read = u64(0)
  for survey in options.surveys { points_read += read_survey(survey, edit checked, edit filed) }
  checked.catch_up()

  index = index_of(checked, filed)
  save(options.out, index, filed) catch e { fail :lost_output("{e.unquoted()}") }

  sites = checked.work_sites()
  crew_sheet: Sheet? = if options.sheet { Sheet.of(checked) } else { none }
  list = crew_sheet?.to_csv() else work_list.to_csv(checked.findings, checked.flown, sites)
  io.write_stdout(list) catch e {
    fail :lost_output("the points were saved, but the list is incomplete: {e.unquoted()}")
  }

  io.print_error("Points: {points_read} read, {index.point_count} kept. Work sites: {sites.size}.")
  io.print_error("Spans: {status_counts(index)}.")
  if crew_sheet is some(printed) { io.print_error(printed.summary()) }
}

// Whether it has every survey's points, and no tree is still waiting to be checked.
spec fn has_every_survey(inspected: Inspection) -> Bool {
  inspected.has_checked_all()
    and every read_survey(_, then, _) returned _ { then.seen.is_prefix_of(inspected.seen) }
}

spec fn is_apart(input: cli.File, out: cli.File) -> Bool {
  any io.is_same_file(one, other) returned is_same {
    one == input.path() and other == out.path() and not is_same
  }
}

fn check_files(options: Options) {
  // The output is none of the inputs.
  claim if succeeds {
    is_apart(options.poles, options.out)
      and is_apart(options.wires, options.out)
      and every survey in options.surveys { is_apart(survey, options.out) }
  }

  for input in options.surveys + [options.poles, options.wires] {
    if io.is_same_file(input.path(), options.out.path()) {
      fail Failure.bad_usage("--out would replace {input.text()}, which is an input")
    }
  }

  // `--out *.survey` names a survey that isn't an input.
  if survey_reader.is_survey(options.out.path()) {
    fail Failure.bad_usage("--out would replace {options.out.text()}, which is a survey")
  }

  var seen = Set<(Int, Int)>()
  for survey in options.surveys {
    stat = io.stat(survey.path()) else fail io.error(survey.path(), :missing)
    if seen.has((stat.device, stat.inode)) {
      fail Failure.bad_usage("{survey.text()} is given twice")
    }

    seen.add((stat.device, stat.inode))
  }
}

fn read_line(options: Options) -> List<Span> {
  poles = tables.read_poles(io.read_text(options.poles.path())) catch tables.BadTable(e) {
    fail bad_file(options.poles, e.message)
  }

  table = io.read_text(options.wires.path())
  tables.read_spans(table, poles, options.clearance.units) catch tables.BadTable(e) {
    fail bad_file(options.wires, e.message)
  }
}

// The records of the points whose home is this span, in the order that they were read.
spec fn records_of(kept: [Kept], span: Int, origin: Position) -> [u8] {
  kept.filter(each => each.home == span).flat_map(each => record_of(each.point, origin))
}

spec fn record_of(point: Point, origin: Position) -> [u8] {
  if span_file.encode_record(point, origin) is some(record) { record[..] } else { [] }
}

// Each kept point is filed once, under the span that was chosen for it, and nothing else is.
spec fn is_all_filed(checked: Inspection, filed: Filing) -> Bool {
  filed.span_count() == checked.findings.size and every span, found in checked.findings {
    filed.contents(span) == records_of(checked.kept, span, found.span.origin)
      and filed.contents(span).size == record_size * checked.kept.count(each => each.home == span)
  }
}

fn sort_point(point: Point, survey: cli.File, edit checked: Inspection, edit filed: Filing)
    fails Failure {
  claim if succeeds and is_all_filed(old checked, old filed) { is_all_filed(checked, filed) }
  claim checked.seen == old checked.seen + [point]

  home = checked.add(point) else return
  span = checked.findings[home].span
  record = span_file.encode_record(point, span.origin)
    else fail bad_file(survey, "a point is over 2,147 km from the first pole of {span.name}")
  filed.add(home, record) catch e {
    fail Failure.lost_output("can't write a scratch file: {e.unquoted()}")
  }
}

// Returns how many points the survey has.
fn read_survey(survey: cli.File, edit checked: Inspection, edit filed: Filing) -> u64
    fails Failure {
  proved require is_all_filed(checked, filed)

  claim if succeeds { is_all_filed(checked, filed) }

  // As many points are inspected as the survey has, and the earlier ones stay.
  claim if succeeds { (old checked.seen).is_prefix_of(checked.seen) }
  claim if succeeds { checked.seen.size == (old checked.seen).size + result }
  claim if succeeds {
    any survey_reader.each_point(path, _, _) returned count {
      path == survey.path() and count == result
    }
  }

  // Each is the point that was just decoded.
  claim before sort_point(point, _, _, _) { last Header.read_point returned point }

  survey_reader.each_point(survey.path(), visit: point => {
    invariant is_all_filed(checked, filed)

    sort_point(point, survey, edit checked, edit filed)
  }) catch e {
    fail match e {
      survey_reader.Damaged(damage) => bad_file(survey, damage.message())
      io.Error(problem) => Failure.bad_input("{problem.unquoted()}")
      Failure(failure) => failure
    }
  }
}

fn index_of(checked: Inspection, filed: Filing) -> span_file.Index {
  proved require is_all_filed(checked, filed)

  claim result.entries.size == checked.findings.size
  claim every i, found in checked.findings {
    result.entries[i].name == found.span.name
      and result.entries[i].origin == found.span.origin
      and result.entries[i].status == found.status(checked.flown)
      and result.entries[i].point_count == filed.count(i)
      and result.entries[i].point_count == checked.kept.count(each => each.home == i)
  }

  // A span is marked clear only if it was measured well, and no point that was read, wherever it's
  // stored, is a tree that's too close to it.
  claim every i, found in checked.findings {
    if result.entries[i].status is :clear {
      found.is_well_measured() and every point in checked.seen { not found.is_too_close(point) }
    }
  }

  // It's sent for a new survey if the points that were read show that a wire is misplaced.
  claim every i, found in checked.findings {
    if found.has_misplaced_wire(checked.seen) {
      result.entries[i].status is :resurvey | :trim_and_resurvey
    }
  }

  // So it is if they show that a wire is below the ground.
  claim every i, found in checked.findings {
    if found.has_buried_wire(checked.seen) {
      result.entries[i].status is :resurvey | :trim_and_resurvey
    }
  }

  // Wherever a tree could be too close to a clear span, land was measured in the same square.
  claim every i, found in checked.findings {
    every place: Position {
      if result.entries[i].status is :clear and could_be_too_close(place, found.span) {
        is_seen_in(checked.seen, checked.flown.square_of(place), checked.flown.size)
      }
    }
  }

  var index = span_file.Index.new()
  for i, found in checked.findings {
    index.add(found.span.name, found.span.origin, found.status(checked.flown), filed.count(i))
  }

  index
}

spec fn counts_agree(index: span_file.Index, filed: Filing) -> Bool {
  index.entries.size == filed.span_count() and every span, entry in index.entries {
    entry.point_count * record_size == filed.contents(span).size
  }
}

fn save(out: cli.File, index: span_file.Index, filed: Filing) {
  proved require counts_agree(index, filed)

  // It writes no other file, and succeeds only if this one was saved.
  claim never uses files except [files.read, io.save_with]
  claim before io.save_with(path, _, _) { path == out.path() }
  claim if succeeds { io.save_with returned _ }
  claim if succeeds {
    write_span_file.calls.size == 1 and write_span_file never failed
  }

  io.save_with(out.path(), add => { _ = write_span_file(index, filed, add) })
}

// Passes the whole file to `output`.
fn write_span_file(index: span_file.Index, filed: Filing, output: fn([u8]) fails io.Error) -> Sent {
  proved require counts_agree(index, filed)

  // The index is followed by just as many records as the header counts.
  claim if succeeds {
    result.le64(16) == index.point_count
      and result.le64(24) is some(index_size)
      and result.size == header_size + index_size + index.point_count * record_size
  }

  // Each span's records are where its entry says.
  claim if succeeds and filed.is_intact() {
    every span, entry in index.entries {
      appears_at(
        result,
        filed.contents(span),
        result.size - (index.point_count - entry.first_point) * record_size,
      )
    }
  }

  start = index.encode()
  var sent: Sent = proof_only([])
  filing.send(start, output, edit sent)
  for span in 0..index.entries.size {
    invariant sent.size
      == start.size + record_size * index.entries[..span].sum(entry => entry.point_count)
    invariant if filed.is_intact() {
      every done in 0..span {
        appears_at(
          sent,
          filed.contents(done),
          start.size + record_size * index.entries[done].first_point,
        )
      }
    }

    filed.write(span, output, edit sent)
  }

  sent
}

fn status_counts(index: span_file.Index) -> Text {
  Status.all
    .map(status => "{index.entries.count(entry => entry.status == status)} {status.words}")
    .join(", ")
}
