// Reads the worksheet from top to bottom, to find who should supply each variable and which blocks
// are current.

import ./blocks { Block }
import ./claims/meaning
import ./memory { Value }

// `writers` has the positions of each variable's writers, from the top down.
pub type Outline { pub readonly blocks: [Block], writers: Map<Text, List<Size>> }
  claim every name: Text {
    positions_of(@writers, name) == writers_up_to(@blocks, name, @blocks.size)
  }
  claim every _, positions in @writers { not positions.is_empty() }

pub fn Outline.new(blocks: [Block]) -> Outline {
  claim identical(result.blocks, blocks)

  var writers = Map<Text, List<Size>>()
  for at, block in blocks {
    invariant every name: Text {
      positions_of(writers, name) == writers_up_to(blocks, name, at)
    }

    for name in block.expected.writes {
      invariant every other: Text {
        positions_of(writers, other)
          == writers_up_to(blocks, other, if _rest.has(other) { at } else { at + 1 })
      }

      writers.get_or_insert(name, []).push(at)
    }
  }

  Outline { blocks, writers }
}

pub fn Outline.written_names(self) -> List<Text> {
  claim every block in @blocks {
    every name in block.expected.writes { result.has(name) }
  }

  claim every name in result {
    meaning.nearest_writer(@blocks, name, @blocks.size) is not none
  }

  @writers.keys()
}

// Returns the position of the nearest block above `at` that writes the variable.
pub fn Outline.writer_above(self, name: Str, at: Size) -> Size? {
  claim result == meaning.nearest_writer(@blocks, name, at)

  positions = try @writers.get(name)
  count_above = positions.partition_point(position => position < at)
  if count_above == 0 { none } else { positions[count_above - 1] }
}

// Flags the target, and each block that it's expected to read from, directly or through others.
pub fn Outline.with_ancestors(self, target: Size) -> List<Bool> {
  proved require target < @blocks.size
  claim result.size == @blocks.size and result[target]
  claim every at in 0..@blocks.size {
    if result[at] { meaning.flags_writers(result, @blocks, at) }
  }

  claim if meaning.is_current(@blocks, target)
      and every block in @blocks { meaning.is_faithful(block) } {
    every at, flag in result {
      if flag { meaning.is_current(@blocks, at) }
    }
  }

  var flags = List.filled(@blocks.size, false)
  flags[target] = true
  for at in reverse 0..target + 1 {
    // A block's writers are all above it, so one pass from the bottom is enough.
    invariant every below in at..@blocks.size {
      if flags[below] { meaning.flags_writers(flags, @blocks, below) }
    }

    if not flags[at] { continue }
    reads = @blocks[at].expected.reads
    for name in reads {
      invariant every below in at + 1..@blocks.size {
        if flags[below] { meaning.flags_writers(flags, @blocks, below) }
      }

      invariant every done in reads {
        _rest.has(done)
          or if meaning.nearest_writer(@blocks, done, at) is some(writer) { flags[writer] }
      }

      if @writer_above(name, at) is some(writer) { flags[writer] = true }
    }
  }

  flags
}

// Whether the value is the one that this writer last gave the variable. With no writer, the
// variable should be undefined.
pub fn Outline.is_latest_from(self, writer: Size?, name: Str, value: Value) -> Bool {
  proved require if writer is some(position) { position < @blocks.size }

  at = writer else return value.is_undefined()
  @blocks[at].last_run.has_left(name, value)
}

// Whether the readers of this writer are expected to find the variable undefined. After a failure
// or a declaration, that can differ from `last_run_removed`.
pub fn Outline.expects_undefined(self, writer: Size?, name: Str) -> Bool {
  proved require if writer is some(position) { position < @blocks.size }

  at = writer else return true
  @blocks[at].expected.removes.has(name)
}

// Whether a plan can use this value without rerunning this writer, which may be stale.
pub fn Outline.can_keep(self, writer: Size, name: Str, value: Value) -> Bool {
  proved require writer < @blocks.size

  block = @blocks[writer]
  if block.has_run_as_written() and block.last_run.writes.get(name) is some(latest) {
    return latest == value
  }

  // Its last run may not show all that it wrote, so any of its runs will do.
  value.is_from(block.key)
}

// Whether this writer's last run left the variable undefined by removing it.
pub fn Outline.last_run_removed(self, writer: Size, name: Str) -> Bool {
  proved require writer < @blocks.size

  @blocks[writer].last_run.writes.get(name) is some(value) and value.is_undefined()
}

// Says for each block whether it's current.
pub fn Outline.find_current(self) -> List<Bool> {
  claim meaning.flags_current(result, @blocks)

  var current = List<Bool>()
  for at, block in @blocks {
    invariant current.size == at
    invariant every above, flag in current { flag == meaning.is_current(@blocks, above) }

    has_valid_reads = block.last_run.reads.all((name, value) => @is_valid(name, value, at, current))
    current.push(block.has_run_as_written() and has_valid_reads)
  }

  current
}

// Whether a block at this position is right to see this value. `current` has to cover the blocks
// above it.
pub fn Outline.is_valid(self, name: Str, value: Value, at: Size, current: [Bool]) -> Bool {
  proved require at <= current.size
  proved require every above, flag in current { flag == meaning.is_current(@blocks, above) }
  claim result == meaning.is_valid(@blocks, name, value, at)

  writer = @writer_above(name, at)
  if writer is some(above) and not current[above] { return false }
  @is_latest_from(writer, name, value)
}

spec fn positions_of(writers: Map<Text, List<Size>>, name: Text) -> [Int] {
  if writers.get(name) is some(positions) { positions } else { [] }
}

spec fn writers_up_to(blocks: [Block], name: Text, end: Int) -> [Int] {
  claim every at in result { at < end and meaning.writes(blocks, at, name) }
  claim every at in 0..end {
    if meaning.writes(blocks, at, name) { result.has(at) }
  }

  claim every i in 0..result.size {
    every j in 0..i { result[j] < result[i] }
  }

  if end <= 0 { return [] }
  above = writers_up_to(blocks, name, end - 1)
  if meaning.writes(blocks, end - 1, name) { above + [end - 1] } else { above }
}
