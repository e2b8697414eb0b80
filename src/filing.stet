// Sorts records by span, and moves them to a scratch file whenever too many are in memory.
import file_changes
import io
import ./span_file { Record, record_size }

// A run of bytes in the scratch file.
data Extent { at: Size, size: Size }

// One span's records: the older ones in the scratch file, and then those in memory.
type Shelf { count: Size = 0, spilled: List<Extent> = [], held: List<u8> = [] }
  claim @count * record_size == @spilled.sum(extent => extent.size) + @held.size

fn Shelf.add(edit self, record: Record) {
  @held.extend(record)
  @count += 1
}

// The file has no name, so it's gone however the program ends.
type Scratch { folder: Path, file: io.File? = none, size: Size = 0 }

fn Scratch.append(edit self, bytes: [u8]) -> Extent {
  claim if succeeds { result.size == bytes.size }

  if @file is none { @file = file_changes.create_unnamed(@folder) }
  file = @file else panic("it was just created")
  file.write_at(@size, bytes)
  @size += bytes.size
  Extent { at: @size - bytes.size, size: bytes.size }
}

fn Scratch.read(self, extent: Extent) -> List<u8> {
  claim if succeeds { result.size == extent.size }

  file = @file else panic("an extent comes from an append")
  file.read_exact(extent.at, extent.size) else fail file.error(:changed)
}

fn Shelf.spill(edit self, edit scratch: Scratch) {
  claim @count == old @count

  if @held.is_empty() { return }
  extent = scratch.append(@held)
  @spilled.push(extent)
  @held = []  // Clearing it would keep its memory, though the survey has probably moved on.
}

pub type Filing { shelves: List<Shelf>, scratch: Scratch, held: Size, max_held: Size }

// `max_held` is the most records that are kept in memory.
pub fn Filing.new(span_count: Size, scratch_folder: Path, max_held: Size = 1_000_000) -> Filing {
  claim every span in 0..span_count { result.count(span) == 0 }

  Filing {
    shelves: List.filled(span_count, Shelf {}),
    scratch: Scratch { folder: scratch_folder },
    held: 0,
    max_held,
  }
}

pub fn Filing.count(self, span: Size) -> Size { @shelves[span].count }

pub fn Filing.add(edit self, span: Size, record: Record) {
  // The record is counted once, under that span and no other.
  claim if succeeds {
    every other in 0..@shelves.size {
      @count(other) == (old self).count(other) + Int(other == span)
    }
  }

  if @held >= @max_held {
    for edit shelf in @shelves { shelf.spill(edit @scratch) }
    @held = 0
  }

  @shelves[span].add(record)
  @held += 1
}

// Passes a span's records to `output`, in the order that they were added.
pub fn Filing.write(self, span: Size, output: fn([u8]) fails io.Error) {
  shelf = @shelves[span]
  for extent in shelf.spilled { output(@scratch.read(extent)) }
  output(shelf.held)
}
