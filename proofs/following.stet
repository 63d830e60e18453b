// Why a plan's forecast comes true: after each step, whatever the forecast calls settled or
// valid really is.

part of worksheets

// The same blocks are in the same order, and are expected to read and write the same variables.
// Each is still expected to remove what it was.
spec fn has_same_shape(start: [Block], now: [Block]) -> Bool {
  now.size == start.size and every at, block in start {
    now[at].key == block.key and every name: Text {
      now[at].expected.reads.has(name) == block.expected.reads.has(name)
        and now[at].expected.writes.has(name) == block.expected.writes.has(name)
        and if block.expected.writes.has(name) and block.expected.removes.has(name) {
          now[at].expected.removes.has(name)
        }
    }
  }
}

// The value is now the nearest earlier writer's latest, whether or not that writer is current.
spec fn is_latest(start: [Block], now: [Block], name: Text, value: Value, at: Int) -> Bool {
  writer = meaning.nearest_writer(start, name, at) else return meaning.is_undefined(value)
  writer < now.size and meaning.has_left(now[writer].last_run, name, value)
}

// The block is current if those that it reads from are.
spec fn is_up_to_date(start: [Block], now: [Block], at: Int) -> Bool {
  0 <= at < now.size
    and now[at].has_run_as_written()
    and every name, value in now[at].last_run.reads {
      start.size == now.size
        and start[at].expected.reads.has(name)
        and is_latest(start, now, name, value, at)
    }
}

spec fn has_followed(
  start: [Block],
  start_memory: Memory,
  steps: [Step],
  now: [Block],
  memory: Memory,
) -> Bool {
  has_same_shape(start, now)
    and (every at, block in start {
      if steps.has(:run(block.key.id)) {
        now[at].has_run_as_written()
      } else {
        identical(now[at], block)
      }
    })
    and (every block in now { meaning.is_faithful(block) })
    and keeps_settled(start, steps, now)
    and keeps_valid(start, start_memory, steps, now, memory)
    and keeps_undefined(start, start_memory, steps, memory)
}

spec fn keeps_settled(start: [Block], steps: [Step], now: [Block]) -> Bool {
  every at in 0..start.size {
    if meaning.is_settled(start, steps, at) { is_up_to_date(start, now, at) }
  }
}

spec fn keeps_valid(
  start: [Block],
  start_memory: Memory,
  steps: [Step],
  now: [Block],
  memory: Memory,
) -> Bool {
  every name: Text {
    every at in 0..=start.size {
      if meaning.is_valid_after(start, start_memory, steps, name, at) {
        is_latest(start, now, name, meaning.value_of(memory, name), at)
      }
    }
  }
}

spec fn keeps_undefined(
  start: [Block],
  start_memory: Memory,
  steps: [Step],
  memory: Memory,
) -> Bool {
  every name: Text {
    if meaning.is_undefined_after(start, start_memory, steps, name) {
      meaning.is_undefined(meaning.value_of(memory, name))
    }
  }
}

// The block at `at` has read what was in memory, and memory now has what it wrote.
spec fn has_run(
  before: [Block],
  before_memory: Memory,
  at: Int,
  after: [Block],
  memory: Memory,
) -> Bool {
  if not (0 <= at < before.size and has_same_shape(before, after)) { return false }
  run = after[at].last_run
  after[at].has_run_as_written()
    and meaning.is_faithful(after[at])
    and (every other in 0..before.size { other == at or identical(after[other], before[other]) })
    and (every name, value in run.reads {
      before[at].expected.reads.has(name) and value == meaning.value_of(before_memory, name)
    })
    and every name: Text {
      if before[at].expected.writes.has(name) {
        run.writes.get(name) == meaning.value_of(memory, name)
      } else {
        meaning.value_of(memory, name) == meaning.value_of(before_memory, name)
      }
    }
}

proof fn removal_followed(
  start: [Block],
  start_memory: Memory,
  steps: [Step],
  now: [Block],
  before: Memory,
  name: Text,
  after: Memory,
) {
  require has_followed(start, start_memory, steps, now, before)
  require recording.sets(before, after, name, :unset)
  claim has_followed(start, start_memory, steps + [Step.remove(name)], now, after)
}

proof fn run_followed(
  start: [Block],
  start_memory: Memory,
  steps: [Step],
  before: [Block],
  before_memory: Memory,
  at: Int,
  after: [Block],
  memory: Memory,
) {
  require 0 <= at < start.size and meaning.has_unique_ids(start)
  require has_followed(start, start_memory, steps, before, before_memory)
  require has_run(before, before_memory, at, after, memory)
  require meaning.gives_valid_inputs(start, start_memory, steps + [Step.run(start[at].key.id)])
  claim has_followed(start, start_memory, steps + [Step.run(start[at].key.id)], after, memory)
}

proof fn prefix_gives_valid_inputs(blocks: [Block], memory: Memory, steps: [Step], end: Int) {
  require meaning.gives_valid_inputs(blocks, memory, steps) and 0 <= end <= steps.size
  claim meaning.gives_valid_inputs(blocks, memory, steps[..end])
}

proof fn forecast_comes_true(start: [Block], steps: [Step], now: [Block], end: Int) {
  require has_same_shape(start, now) and keeps_settled(start, steps, now) and 0 <= end <= start.size
  claim every at in 0..end {
    if meaning.ends_current(start, steps, at) { meaning.is_current(now, at) }
  }

  if end > 0 { forecast_comes_true(start, steps, now, end - 1) }
}
