// The rules of SPEC.md and NOTES.md, as definitions for claims to use. None of this is compiled.
//
// An input is held to one of two standards. It's "from its writer" if the nearest writer above gave
// it, even if that block is stale, and that's all that a selection promises. It's "valid" if that
// writer is current too, as catching up promises. Each standard has three definitions:
//
//   Of a value        Of a variable after some steps    Of every input of a plan's runs
//   is_from_writer    is_from_writer_after              gives_inputs_from_writers
//   is_valid          is_valid_after                    gives_valid_inputs

import ../blocks { Block, BlockKey, Run }
import ../memory { Memory, Value }
import ../planning { MissingInput, Plan, Step }
import ../staleness { Reason, StaleBlock }

pub spec fn writes(blocks: [Block], at: Int, name: Text) -> Bool {
  0 <= at < blocks.size and blocks[at].expected.writes.has(name)
}

// The position of the last block above `at` that writes the variable.
pub spec fn nearest_writer(blocks: [Block], name: Text, at: Int) -> Int? {
  claim if result is some(writer) {
    writer < at
      and writes(blocks, writer, name)
      and every between in writer + 1..at { not writes(blocks, between, name) }
  } else {
    every above in 0..at { not writes(blocks, above, name) }
  }

  if at <= 0 { return none }
  if writes(blocks, at - 1, name) { at - 1 } else { nearest_writer(blocks, name, at - 1) }
}

// A block is current if it's unedited, and every read came from the nearest earlier writer, itself
// current.
pub spec fn is_current(blocks: [Block], at: Int) -> Bool {
  decreases (max(at, 0), 1)

  if not (0 <= at < blocks.size) { return false }
  block = blocks[at]
  block.progress is :finished
    and not block.is_edited
    and every name, value in block.last_run.reads { is_valid(blocks, name, value, at) }
}

// The nearest writer above `at` is current, and its last run left this value. If there's no such
// writer, the variable is undefined.
pub spec fn is_valid(blocks: [Block], name: Text, value: Value, at: Int) -> Bool {
  decreases (max(at, 0), 0)

  writer = nearest_writer(blocks, name, at) else return is_undefined(value)
  has_left(blocks[writer].last_run, name, value) and is_current(blocks, writer)
}

// This is the value that the run last gave the variable, or it's undefined and the run removed it.
pub spec fn has_left(run: Run, name: Text, value: Value) -> Bool {
  run.writes.get(name) is some(latest) and are_alike(latest, value)
}

pub spec fn are_alike(value: Value, other: Value) -> Bool {
  if is_undefined(value) { is_undefined(other) } else { value == other }
}

// It never matters what left a variable undefined. A disputed read, which is on record as
// `:outside(none)`, doesn't count, since its run had also read or written a value.
pub spec fn is_undefined(value: Value) -> Bool {
  value is :unset or (value is :written(write) and write.version is none)
}

// The ids of the blocks above `end` that aren't current, from the top down.
pub spec fn stale_ids(blocks: [Block], end: Int) -> [Text] {
  if not (0 < end <= blocks.size) { return [] }
  above = stale_ids(blocks, end - 1)
  if is_current(blocks, end - 1) { above } else { above + [blocks[end - 1].key.id] }
}

// Each of these has all the reasons of the block with its id.
pub spec fn explains(blocks: [Block], stale: [StaleBlock]) -> Bool {
  every entry in stale {
    any at, block in blocks {
      block.key.id == entry.id and has_reasons(blocks, at, entry.reasons)
    }
  }
}

// The reasons say how far the block's latest run got and whether it's been edited since. They name
// each input that its last run got wrong once, and no other.
pub spec fn has_reasons(blocks: [Block], at: Int, reasons: [Reason]) -> Bool {
  if not (0 <= at < blocks.size) { return false }
  block = blocks[at]
  reasons.has(:never_run) == (block.progress is :never_run)
    and reasons.has(:running) == (block.progress is :running)
    and reasons.has(:failed) == (block.progress is :failed)
    and reasons.has(:edited) == (block.is_edited and block.progress is not :never_run)
    and every name: Text {
      times_named(reasons, name) == if got_wrong(blocks, at, name) { 1 } else { 0 }
    }
}

pub spec fn times_named(reasons: [Reason], name: Text) -> Int {
  reasons.count(reason => reason is :bad_read(input) and input.name == name)
}

pub spec fn got_wrong(blocks: [Block], at: Int, name: Text) -> Bool {
  0 <= at < blocks.size
    and blocks[at].last_run.reads.get(name) is some(value)
    and not is_valid(blocks, name, value, at)
}

// The variable is defined, but a block below all the others would be wrong to read it.
pub spec fn is_stale_variable(blocks: [Block], memory: Memory, name: Text) -> Bool {
  memory.values.get(name) is some(value)
    and value.version() is not none
    and not is_valid(blocks, name, value, blocks.size)
}

// The block's last run left the variable undefined by removing it.
pub spec fn last_run_removed(blocks: [Block], at: Int, name: Text) -> Bool {
  0 <= at < blocks.size
    and blocks[at].last_run.writes.get(name) is some(value)
    and is_undefined(value)
}

// Every block is current, each variable holds any value that its last writer gave it, and the rest
// are undefined.
pub spec fn is_restored(blocks: [Block], memory: Memory) -> Bool {
  (every at in 0..blocks.size { is_current(blocks, at) }) and every name: Text {
    if nearest_writer(blocks, name, blocks.size) is some(writer)
        and not last_run_removed(blocks, writer, name) {
      blocks[writer].last_run.writes.get(name) == value_of(memory, name)
    } else {
      is_undefined(value_of(memory, name))
    }
  }
}

pub spec fn has_unique_ids(blocks: [Block]) -> Bool {
  every at in 0..blocks.size {
    every above in 0..at { blocks[above].key.id != blocks[at].key.id }
  }
}

pub spec fn is_run_by(run: Run, key: BlockKey) -> Bool {
  every _, value in run.writes { value is :written(write) and write.by == key }
}

// The variable is defined, and this block gave it the value.
pub spec fn is_value_from(value: Value, key: BlockKey) -> Bool {
  value is :written(write) and write.by == key and write.version is not none
}

// The run read a value from this block, or its record can't rule that out.
pub spec fn may_have_reused(run: Run, key: BlockKey, name: Text) -> Bool {
  run.reads.get(name) is some(value) and (is_value_from(value, key) or value is :outside(_))
}

// A block's writes carry its own key, and it has no reads until it has run. Once it has run as it's
// written, it's expected to read, write and remove just what it really did, except that it may
// still be expected to write a variable in which it found its own earlier value.
pub spec fn is_faithful(block: Block) -> Bool {
  is_run_by(block.last_run, block.key)
    and (block.progress is not :never_run or block.last_run.reads.is_empty())
    and if block.progress is :finished and not block.is_edited {
      every name: Text {
        block.expected.reads.has(name) == block.last_run.reads.has(name)
          and (if block.last_run.writes.has(name) { block.expected.writes.has(name) })
          and (if block.expected.writes.has(name) {
            block.last_run.writes.has(name) or may_have_reused(block.last_run, block.key, name)
          })
          and block.expected.removes.has(name)
            == (block.last_run.writes.get(name) is some(value) and is_undefined(value))
      }
    } else {
      true
    }
}

// All that a worksheet claims of a block that isn't running.
pub spec fn is_at_rest(block: Block) -> Bool {
  is_faithful(block)
    and block.progress is not :running
    and (if block.has_run_as_written() { block.evidence is :finished_run })
    and if block.is_redeclared { block.is_edited }
}

pub spec fn flags_current(flags: [Bool], blocks: [Block]) -> Bool {
  flags.size == blocks.size and every at, flag in flags { flag == is_current(blocks, at) }
}

// Each block that this one is expected to read from is flagged.
pub spec fn flags_writers(flags: [Bool], blocks: [Block], at: Int) -> Bool {
  flags.size == blocks.size and 0 <= at < blocks.size and every name in blocks[at].expected.reads {
    if nearest_writer(blocks, name, at) is some(writer) { flags[writer] }
  }
}

pub spec fn runs_known_blocks(blocks: [Block], steps: [Step]) -> Bool {
  every step in steps {
    if step is :run(id) {
      any block in blocks { block.key.id == id }
    }
  }
}

// No step runs a block once that block, or one below it, has been run.
pub spec fn runs_in_order(blocks: [Block], steps: [Step]) -> Bool {
  last = steps.last() else return true
  before = steps[..steps.size - 1]
  runs_in_order(blocks, before) and every at, block in blocks {
    if last == :run(block.key.id) {
      every below in at..blocks.size { not before.has(:run(blocks[below].key.id)) }
    }
  }
}

pub spec fn reads_from(blocks: [Block], reader: Int, writer: Int) -> Bool {
  0 <= reader < blocks.size
    and any name in blocks[reader].expected.reads { nearest_writer(blocks, name, reader) == writer }
}

// One of these steps runs a block that's expected to read from the one at `at`.
pub spec fn runs_a_reader(blocks: [Block], steps: [Step], at: Int) -> Bool {
  any reader, block in blocks {
    steps.has(:run(block.key.id)) and reads_from(blocks, reader, at)
  }
}

pub spec fn runs_stale_blocks(blocks: [Block], steps: [Step]) -> Bool {
  every at, block in blocks { is_current(blocks, at) or steps.has(:run(block.key.id)) }
}

// These steps leave the block current, if each of them has valid inputs. That's so even if
// every rerun writes new versions.
pub spec fn ends_current(blocks: [Block], steps: [Step], at: Int) -> Bool {
  decreases max(at, 0)

  if not (0 <= at < blocks.size) { return false }
  is_settled(blocks, steps, at) and every name in blocks[at].expected.reads {
    if nearest_writer(blocks, name, at) is some(writer) { ends_current(blocks, steps, writer) }
  }
}

// The block was current or one of these steps runs it, and no block that it reads from runs later.
pub spec fn is_settled(blocks: [Block], steps: [Step], at: Int) -> Bool {
  if not (0 <= at < blocks.size) { return false }
  last = steps.last() else return is_current(blocks, at)
  if last == :run(blocks[at].key.id) { return true }
  is_settled(blocks, steps[..steps.size - 1], at) and every name in blocks[at].expected.reads {
    if nearest_writer(blocks, name, at) is some(writer) { last != :run(blocks[writer].key.id) }
  }
}

// After these steps, each variable holds what its last writer gives it, and the rest are undefined.
pub spec fn ends_with_right_memory(blocks: [Block], memory: Memory, steps: [Step]) -> Bool {
  every name: Text {
    if should_end_undefined(blocks, steps, name) {
      is_undefined_after(blocks, memory, steps, name)
    } else {
      is_valid_after(blocks, memory, steps, name, blocks.size)
    }
  }
}

// No block writes the variable, or its last writer removed it and none of these steps reruns that.
pub spec fn should_end_undefined(blocks: [Block], steps: [Step], name: Text) -> Bool {
  writer = nearest_writer(blocks, name, blocks.size) else return true
  last_run_removed(blocks, writer, name) and not steps.has(:run(blocks[writer].key.id))
}

// These steps leave the variable undefined, if each block removes what it's expected to.
pub spec fn is_undefined_after(blocks: [Block], memory: Memory, steps: [Step], name: Text) -> Bool {
  step = last_change(blocks, steps, name) else return is_undefined(value_of(memory, name))
  step is :remove(_) or any block in blocks {
    step == :run(block.key.id) and block.expected.removes.has(name)
  }
}

// No step removes a variable that will already be undefined.
pub spec fn removes_only_defined(blocks: [Block], memory: Memory, steps: [Step]) -> Bool {
  last = steps.last() else return true
  before = steps[..steps.size - 1]
  removes_only_defined(blocks, memory, before)
    and if last is :remove(name) { not is_undefined_after(blocks, memory, before, name) }
}

// No block above `at` writes the variable, or the nearest is expected to remove it.
pub spec fn is_unsupplied(blocks: [Block], name: Text, at: Int) -> Bool {
  writer = nearest_writer(blocks, name, at) else return true
  blocks[writer].expected.removes.has(name)
}

// One of these steps runs a block that would read the variable, and should find it undefined.
pub spec fn is_in_the_way(blocks: [Block], steps: [Step], name: Text) -> Bool {
  any at, block in blocks {
    steps.has(:run(block.key.id))
      and block.expected.reads.has(name)
      and is_unsupplied(blocks, name, at)
  }
}

pub spec fn removes_only_obstacles(blocks: [Block], steps: [Step]) -> Bool {
  every name: Text {
    if steps.has(:remove(name)) { is_in_the_way(blocks, steps, name) }
  }
}

pub spec fn removes_only_obstacles_and_leftovers(blocks: [Block], steps: [Step]) -> Bool {
  every name: Text {
    if steps.has(:remove(name)) {
      is_in_the_way(blocks, steps, name) or should_end_undefined(blocks, steps, name)
    }
  }
}

// Whenever a step runs a block, the steps before it have left each of its inputs valid.
pub spec fn gives_valid_inputs(blocks: [Block], memory: Memory, steps: [Step]) -> Bool {
  last = steps.last() else return true
  before = steps[..steps.size - 1]
  gives_valid_inputs(blocks, memory, before) and every at, block in blocks {
    if last == :run(block.key.id) {
      every name in block.expected.reads { is_valid_after(blocks, memory, before, name, at) }
    }
  }
}

// After these steps, the variable holds what the nearest writer above `at` gives it, and that
// writer is current or has been rerun. If there's no such writer, or it's expected to remove the
// variable, then the variable is undefined, whichever step left it so.
pub spec fn is_valid_after(
  blocks: [Block],
  memory: Memory,
  steps: [Step],
  name: Text,
  at: Int,
) -> Bool {
  step =
    last_change(blocks, steps, name) else return is_valid(blocks, name, value_of(memory, name), at)

  runs_writer(blocks, step, name, at)
    or (is_undefined_after(blocks, memory, steps, name)
      and is_unsupplied(blocks, name, at)
      and has_fresh_writer(blocks, steps, name, at))
}

// The nearest writer above `at`, if there is one, is current or is run by one of these steps.
pub spec fn has_fresh_writer(blocks: [Block], steps: [Step], name: Text, at: Int) -> Bool {
  writer = nearest_writer(blocks, name, at) else return true
  is_current(blocks, writer) or steps.has(:run(blocks[writer].key.id))
}

pub spec fn runs_writer(blocks: [Block], step: Step, name: Text, at: Int) -> Bool {
  nearest_writer(blocks, name, at) is some(writer) and step == :run(blocks[writer].key.id)
}

// The same as `gives_valid_inputs`, except that an input may come from a stale writer.
pub spec fn gives_inputs_from_writers(blocks: [Block], memory: Memory, steps: [Step]) -> Bool {
  last = steps.last() else return true
  before = steps[..steps.size - 1]
  gives_inputs_from_writers(blocks, memory, before) and every at, block in blocks {
    if last == :run(block.key.id) {
      every name in block.expected.reads { is_from_writer_after(blocks, memory, before, name, at) }
    }
  }
}

// The same as `is_valid_after`, except that a writer which doesn't run needn't be current.
pub spec fn is_from_writer_after(
  blocks: [Block],
  memory: Memory,
  steps: [Step],
  name: Text,
  at: Int,
) -> Bool {
  step = last_change(blocks, steps, name)
    else return is_from_writer(blocks, name, value_of(memory, name), at)

  runs_writer(blocks, step, name, at)
    or (is_undefined_after(blocks, memory, steps, name) and is_unsupplied(blocks, name, at))
}

// The variable is undefined just if it's expected to be at `at`. Any value is from the nearest
// writer above, current or not, and is the latest if that block has run as it's written.
pub spec fn is_from_writer(blocks: [Block], name: Text, value: Value, at: Int) -> Bool {
  writer = nearest_writer(blocks, name, at) else return is_undefined(value)
  block = blocks[writer]
  if block.expected.removes.has(name) {
    is_undefined(value)
  } else if block.progress is :finished
      and not block.is_edited
      and block.last_run.writes.has(name) {
    block.last_run.writes.get(name) == value
  } else {
    is_value_from(value, block.key)
  }
}

// The variable is undefined, or a block that's now above `at` gave it this value.
pub spec fn is_from_above(blocks: [Block], value: Value, at: Int) -> Bool {
  is_undefined(value)
    or any above, block in blocks { above < at and is_value_from(value, block.key) }
}

pub spec fn last_change(blocks: [Block], steps: [Step], name: Text) -> Step? {
  last = try steps.last()
  changes_it = match last {
    :run(id) => any at, block in blocks { block.key.id == id and writes(blocks, at, name) }
    :remove(other) => other == name
  }

  if changes_it { last } else { last_change(blocks, steps[..steps.size - 1], name) }
}

pub spec fn value_of(memory: Memory, name: Text) -> Value { memory.values.get(name) else :unset }

// The block is expected to read the variable, and hasn't shown that it can do without. No block
// above is expected to write it, or the nearest is expected to remove it and is named for that.
pub spec fn lacks(blocks: [Block], at: Int, input: MissingInput) -> Bool {
  0 <= at < blocks.size
    and blocks[at].key.id == input.block
    and blocks[at].expected.reads.has(input.name)
    and not blocks[at].can_do_without.has(input.name)
    and if nearest_writer(blocks, input.name, at) is some(writer) {
      blocks[writer].expected.removes.has(input.name) and input.removed_by == blocks[writer].key.id
    } else {
      input.removed_by is none
    }
}

// One of these steps runs the block, which lacks the variable.
pub spec fn is_missing(blocks: [Block], steps: [Step], input: MissingInput) -> Bool {
  steps.has(:run(input.block)) and any at in 0..blocks.size { lacks(blocks, at, input) }
}

pub spec fn warns_exactly(blocks: [Block], plan: Plan) -> Bool {
  every input: MissingInput {
    plan.missing.has(input) == is_missing(blocks, plan.steps, input)
  }
}

// Whenever a step runs a block, it has a warning for just those of its inputs that will be gone and
// that it hasn't shown that it can do without. This goes by what memory will hold, and not by who
// should supply it.
pub spec fn warns_of_undefined_inputs(
  blocks: [Block],
  memory: Memory,
  steps: [Step],
  missing: [MissingInput],
) -> Bool {
  last = steps.last() else return true
  before = steps[..steps.size - 1]
  warns_of_undefined_inputs(blocks, memory, before, missing) and every block in blocks {
    every name in block.expected.reads {
      if last == :run(block.key.id) {
        warns_of(missing, block.key.id, name)
          == (is_undefined_after(blocks, memory, before, name)
            and not block.can_do_without.has(name))
      }
    }
  }
}

pub spec fn warns_of(missing: [MissingInput], id: Text, name: Text) -> Bool {
  any input in missing { input.block == id and input.name == name }
}
