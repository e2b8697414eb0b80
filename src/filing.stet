// Sorts records by span, and moves them to a scratch file whenever too many are in memory.
import file_changes
import io
import ./span_file { Record, record_size }

// A run of bytes in the scratch file.
type Extent { at: Size, size: Size, bytes: ProofOnly<List<u8>> }
  claim @bytes.size == @size

// One span's records: the older ones in the scratch file, and then those in memory.
type Shelf { count: Size = 0, spilled: List<Extent> = [], held: List<u8> = [] }
  claim @count * record_size == @contents().size

spec fn Shelf.contents(self) -> [u8] { bytes_of(@spilled) + @held }
spec fn bytes_of(extents: [Extent]) -> [u8] { extents.flat_map(extent => extent.bytes) }

spec fn Shelf.is_backed_by(self, written: [u8]) -> Bool {
  every extent in @spilled { appears_at(written, extent.bytes, extent.at) }
}

fn Shelf.add(edit self, record: Record) {
  claim @contents() == (old self).contents() + record

  @held.extend(record)
  @count += 1
}

// The file has no name, so it's gone however the program ends.
type Scratch {
  folder: Path,
  file: io.File? = none,
  size: Size = 0,
  written: ProofOnly<List<u8>> = proof_only([]),
}
  claim @written.size == @size

// Whether each read of the file has given back what was written there.
spec fn Scratch.is_intact(self) -> Bool {
  if @file is some(file) { io.holds(file.name, @written) } else { true }
}

fn Scratch.append(edit self, bytes: [u8]) -> Extent {
  claim never uses files except [file_changes.create_unnamed, io.File.write_at]
  claim before io.File.write_at(_, at, data) { at == old @size and data == bytes }
  claim if succeeds { io.File.write_at returned _ }
  claim if succeeds { result.at == old @size and result.bytes == bytes }
  claim @written == if succeeds { old @written + bytes } else { old @written }

  if @file is none { @file = file_changes.create_unnamed(@folder) }
  file = @file else panic("it was just created")
  file.write_at(@size, bytes)
  @size += bytes.size
  @written = proof_only(@written + bytes)
  Extent { at: @size - bytes.size, size: bytes.size, bytes: proof_only(bytes) }
}

fn Scratch.read(self, extent: Extent) -> List<u8> {
  proved require appears_at(@written, extent.bytes, extent.at)

  claim if succeeds { result.size == extent.size }
  claim if succeeds and @is_intact() { result == extent.bytes }

  file = @file else panic("an extent comes from an append")
  file.read_exact(extent.at, extent.size) else fail file.error(:changed)
}

fn Shelf.spill(edit self, edit scratch: Scratch) {
  proved require @is_backed_by(scratch.written)

  claim @count == old @count and @contents() == (old self).contents()
  claim @is_backed_by(scratch.written) and (old scratch.written).is_prefix_of(scratch.written)

  if @held.is_empty() { return }
  extent = scratch.append(@held)
  @spilled.push(extent)
  @held = []  // Clearing it would keep its memory, though the survey has probably moved on.
}

pub type Filing { shelves: List<Shelf>, scratch: Scratch, held: Size, max_held: Size }
  claim every shelf in @shelves { shelf.is_backed_by(@scratch.written) }

pub spec fn Filing.span_count(self) -> Int { @shelves.size }

// The bytes of a span's records, in the order that they were added.
pub spec fn Filing.contents(self, span: Int) -> [u8] {
  if @shelves.get(span) is some(shelf) { shelf.contents() } else { [] }
}

pub spec fn Filing.is_intact(self) -> Bool { @scratch.is_intact() }

// `max_held` is the most records that are kept in memory.
pub fn Filing.new(span_count: Size, scratch_folder: Path, max_held: Size = 1_000_000) -> Filing {
  claim every span in 0..span_count { result.count(span) == 0 and result.contents(span).is_empty() }
  claim result.span_count() == span_count

  Filing {
    shelves: List.filled(span_count, Shelf {}),
    scratch: Scratch { folder: scratch_folder },
    held: 0,
    max_held,
  }
}

pub fn Filing.count(self, span: Size) -> Size {
  claim result * record_size == @contents(span).size

  @shelves[span].count
}

pub fn Filing.add(edit self, span: Size, record: Record) {
  // The record is counted once, under that span and no other.
  claim if succeeds {
    every other in 0..@shelves.size {
      @count(other) == (old self).count(other) + Int(other == span)
    }
  }

  // It goes after that span's other records, and no record is lost or changed by a spill.
  claim @span_count() == (old self).span_count()
  claim if succeeds {
    @contents(span) == (old self).contents(span) + record and every other in 0..@span_count() {
      other == span or @contents(other) == (old self).contents(other)
    }
  }

  if @held >= @max_held {
    for edit shelf in @shelves { shelf.spill(edit @scratch) }
    @held = 0
  }

  @shelves[span].add(record)
  @held += 1
}

// All the bytes that an output has accepted so far.
pub type Sent = ProofOnly<List<u8>>

// The proofs only see the bytes that reach `output` through here.
pub fn send(bytes: [u8], output: fn([u8]) fails io.Error, edit sent: Sent) {
  claim if succeeds { sent == old sent + bytes }

  output(bytes)
  sent = proof_only(sent + bytes)
}

// Passes a span's records to `output`, in the order that they were added.
pub fn Filing.write(self, span: Size, output: fn([u8]) fails io.Error, edit sent: Sent) {
  claim if succeeds {
    (old sent).is_prefix_of(sent) and sent.size == (old sent).size + @contents(span).size
  }

  claim if succeeds and @is_intact() { sent == old sent + @contents(span) }
  claim never uses files except [files.read, output]

  shelf = @shelves[span]
  for at, extent in shelf.spilled {
    invariant if @is_intact() { sent == old sent + bytes_of(shelf.spilled[..at]) }

    send(@scratch.read(extent), output, edit sent)
  }

  send(shelf.held, output, edit sent)
}
