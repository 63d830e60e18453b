// Reads the worksheet from top to bottom, to find who should supply each variable and which blocks
// are current.

import ./blocks { Block }
import ./memory { Value }

// `writers` has the positions of each variable's writers, from the top down.
pub type Outline { pub readonly blocks: [Block], writers: Map<Text, List<Size>> }

pub fn Outline.new(blocks: [Block]) -> Outline {
  var writers = Map<Text, List<Size>>()
  for at, block in blocks {
    for name in block.expected.writes { writers.get_or_insert(name, []).push(at) }
  }

  Outline { blocks, writers }
}

pub fn Outline.written_names(self) -> List<Text> { @writers.keys() }

// Returns the position of the nearest block above `at` that writes the variable.
pub fn Outline.writer_above(self, name: Str, at: Size) -> Size? {
  positions = try @writers.get(name)
  count_above = positions.partition_point(position => position < at)
  if count_above == 0 { none } else { positions[count_above - 1] }
}

// Flags the target, and each block that it's expected to read from, directly or through others.
pub fn Outline.with_ancestors(self, target: Size) -> List<Bool> {
  var flags = List.filled(@blocks.size, false)
  flags[target] = true
  for at in reverse 0..target + 1 {
    if not flags[at] { continue }
    for name in @blocks[at].expected.reads {
      if @writer_above(name, at) is some(writer) { flags[writer] = true }
    }
  }

  flags
}

// Whether the value is the one that this writer last gave the variable. With no writer, the
// variable should be unset.
pub fn Outline.is_latest_from(self, writer: Size?, name: Str, value: Value) -> Bool {
  at = writer else return value is :unset
  @blocks[at].last_run.writes.get(name) == value
}

// Says for each block whether it's current.
pub fn Outline.find_current(self) -> List<Bool> {
  var current = List<Bool>()
  for at, block in @blocks {
    has_valid_reads = block.last_run.reads.all((name, value) => @is_valid(name, value, at, current))
    current.push(block.has_run_as_written() and has_valid_reads)
  }

  current
}

// Whether a block at this position is right to see this value. `current` has to cover the blocks
// above it.
pub fn Outline.is_valid(self, name: Str, value: Value, at: Size, current: [Bool]) -> Bool {
  writer = @writer_above(name, at)
  if writer is some(above) and not current[above] { return false }
  @is_latest_from(writer, name, value)
}
