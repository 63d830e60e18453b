// What each report has to do to the record, as definitions for claims to use. None of this is
// compiled.

import ../blocks { ActiveRun, Block, BlockKey, Footprint, Run }
import ../memory { Memory, Value, Version, Write }
import ./meaning { value_of }

pub spec fn version_of(value: Value) -> Version? {
  match value {
    :unset => none
    :outside(version) => version
    :written(write) => write.version
  }
}

pub spec fn outside_value(version: Version?) -> Value {
  if version is none { :unset } else { :outside(version) }
}

pub spec fn written_value(memory: Memory, by: BlockKey, version: Version?) -> Value {
  :written(Write { by, session: memory.session, version })
}

// A read is traced to the write that memory holds, but only if their versions agree.
pub spec fn value_seen(memory: Memory, name: Text, version: Version?) -> Value {
  held = value_of(memory, name)
  if version_of(held) == version { held } else { outside_value(version) }
}

// The variable now holds this value, and nothing else in memory has changed.
pub spec fn sets(before: Memory, after: Memory, name: Text, value: Value) -> Bool {
  after.session == before.session and every other: Text {
    value_of(after, other) == if other == name { value } else { value_of(before, other) }
  }
}

// Each variable keeps its origin if it has the version that it had, and was otherwise set or
// removed from outside. Those that aren't listed are undefined.
pub spec fn observes_all(before: Memory, after: Memory, defined: [(Text, Version)]) -> Bool {
  after.session == before.session
    and (every (name, version) in defined {
      value_of(after, name) == value_seen(before, name, version)
    })
    and every name: Text {
      is_listed(defined, name) or value_of(after, name) == value_seen(before, name, none)
    }
}

pub spec fn is_listed(defined: [(Text, Version)], name: Text) -> Bool {
  any variable in defined { variable.0 == name }
}

pub spec fn is_blank(run: Run) -> Bool {
  run.reads.is_empty() and run.writes.is_empty() and run.found_undefined.is_empty()
}

pub spec fn is_new(block: Block, id: Text) -> Bool {
  block.key.id == id
    and block.progress is :never_run
    and not block.is_redeclared
    and block.evidence is :guess
    and is_blank(block.last_run)
    and block.expected.reads.is_empty()
    and block.expected.writes.is_empty()
    and block.expected.removes.is_empty()
    and block.can_do_without.is_empty()
}

// A declaration only changes what's expected of a block. It can't overrule a whole run of its
// present code, or take back a write of its run in progress. It leaves no removal expected.
pub spec fn declares(
  before: Block,
  after: Block,
  reads: [Text],
  writes: [Text],
  active: Run?,
) -> Bool {
  if before.evidence is :finished_run { return identical(after, before) }
  declared = Block {
    ..before,
    is_redeclared: before.is_edited,
    expected: after.expected,
    evidence: :declaration,
  }

  identical(after, declared) and after.expected.removes.is_empty() and every name: Text {
    has_written = before.progress is :running and active is some(run) and run.writes.has(name)
    after.expected.reads.has(name) == reads.has(name)
      and after.expected.writes.has(name) == (writes.has(name) or has_written)
  }
}

// A run depends on all that it reads, other than its own latest write. If it has already written
// the variable or read another value of it, no block gets the credit.
pub spec fn adds_read(before: Run, after: Run, name: Text, value: Value) -> Bool {
  if meaning.has_left(before, name, value) { return identical(after, before) }
  is_consistent =
    not before.writes.has(name) and meaning.are_alike(before.reads.get(name) else value, value)
  input: Value = if is_consistent { value } else { :outside(version_of(value)) }
  identical(after.writes, before.writes) and every other: Text {
    is_newly_undefined = other == name and version_of(value) is none
    after.reads.get(other) == (if other == name { input } else { before.reads.get(other) })
      and after.found_undefined.has(other)
        == (before.found_undefined.has(other) or is_newly_undefined)
  }
}

// These names include each variable whose read is credited to the run's own block, and any other is
// one whose reads disagreed.
pub spec fn lists_reused(active: ActiveRun) -> Bool {
  (every name in active.reused { meaning.may_have_reused(active.run, active.key, name) })
    and every name, value in active.run.reads {
      if meaning.is_value_from(value, active.key) { active.reused.has(name) }
    }
}

pub spec fn adds_write(before: Run, after: Run, name: Text, value: Value) -> Bool {
  identical(after, Run { ..before, writes: after.writes }) and every other: Text {
    after.writes.get(other) == if other == name { value } else { before.writes.get(other) }
  }
}

// The same blocks are in the same order, and only the one with this id may have changed.
pub spec fn changes_only(before: [Block], after: [Block], id: Text) -> Bool {
  after.size == before.size and every at, block in before {
    after[at].key == block.key and (block.key.id == id or identical(after[at], block))
  }
}

// The block is now expected to write this variable too, and is otherwise the same.
pub spec fn adds_output(before: Block, after: Block, name: Text) -> Bool {
  identical(after, Block { ..before, expected: after.expected })
    and identical(after.expected, Footprint { ..before.expected, writes: after.expected.writes })
    and every other: Text {
      after.expected.writes.has(other) == (other == name or before.expected.writes.has(other))
    }
}

// The run is now on record as the block's last. What was expected of the block before still is,
// unless this run shows all that its present code does. A run that reached its end says just what
// the block removes. Neither its reads nor its removals count if the block was edited and declared
// meanwhile. It stays a writer of each variable in which it `reused` its own earlier value.
pub spec fn ends_run(before: Block, after: Block, active: ActiveRun, has_finished: Bool) -> Bool {
  run = active.run
  is_partial = not has_finished or before.is_edited
  identical(after.last_run, run)
    and after.progress == (if has_finished { :finished } else { :failed })
    and after.is_edited == before.is_edited
    and after.is_redeclared == before.is_redeclared
    and after.evidence == (if is_partial { before.evidence } else { :finished_run })
    and every name: Text {
      is_read = run.reads.has(name) and not before.is_redeclared
      keeps_write = before.expected.writes.has(name) and (is_partial or active.reused.has(name))
      after.expected.reads.has(name)
          == (is_read or (is_partial and before.expected.reads.has(name)))
        and after.expected.writes.has(name) == (run.writes.has(name) or keeps_write)
        and after.expected.removes.has(name)
          == if has_finished and not before.is_redeclared {
            run.writes.get(name) is some(value) and version_of(value) is none
          } else {
            before.expected.removes.has(name)
          }
    }
}

// Any run by this block has ended, and no other block has changed.
pub spec fn ends_run_of(
  before: [Block],
  after: [Block],
  active: ActiveRun,
  has_finished: Bool,
) -> Bool {
  after.size == before.size and every at, block in before {
    after[at].key == block.key
      and if block.key == active.key {
        ends_run(block, after[at], active, has_finished)
      } else {
        identical(after[at], block)
      }
  }
}
