// Tracks what each block of a worksheet read and wrote when it ran, finds the stale results, and
// plans the reruns that restore the worksheet's top-to-bottom meaning.

pub module

// A saved text may be handmade, so each index is proved for any worksheet that it could give.
must only panic explicitly

part saving
part claims/following, claims/histories, claims/reopening
part proofs/following, proofs/reopening

import ./blocks { ActiveRun, Block, BlockKey, Footprint, Run }
import ./claims/meaning
import ./claims/recording
import ./envelope
import ./memory { Memory, Value }
import ./outline { Outline }
import ./planning
import ./snapshots { SavedBlock, Snapshot }
import ./staleness

// The host's number for a value, such as a count of writes or a hash of its contents. Until the
// kernel restarts, two values of a variable may share a version only if they're the same, even if
// the variable was removed in between.
pub type Version = memory.Version

pub type StaleBlock = staleness.StaleBlock
pub type Reason = staleness.Reason
pub type StaleValue = staleness.StaleValue
pub type Problem = staleness.Problem
pub type Plan = planning.Plan
pub type Step = planning.Step
pub type MissingInput = planning.MissingInput

// A block's stamp is any text that changes when its code does, such as a hash.
pub data BlockStamp { id: Text, stamp: Text }

// The kernel that a worksheet is reopened with. If it's the `same` one as at the save, and hasn't
// restarted since, that lists the name and version of each variable that's now defined.
pub type Kernel = new | same(List<(Text, Version)>)

// Why a call was refused. A refused call changes nothing.
pub type Refusal =
  | unknown_block(Text)
  | duplicate_block(Text)
  | bad_position(Int)
  | already_running(Text)
  | nothing_running
  | wrong_ids
  | duplicate_variable(Text)
  | damaged_save
  | unknown_format

Refusal is Shown {
  fn text(self) -> Text {
    match self {
      :unknown_block(id) => "there is no block with the id {id}"
      :duplicate_block(id) => "there is already a block with the id {id}"
      :bad_position(position) => "position {position} is outside the worksheet"
      :already_running(id) => "the block {id} is still running"
      :nothing_running => "no block is running"
      :wrong_ids => "those aren't the worksheet's ids from top to bottom"
      :duplicate_variable(name) => "the variable {name} is listed twice"
      :damaged_save => "the saved worksheet is damaged"
      :unknown_format => "the worksheet was saved in a format that this version doesn't know"
    }
  }
}

pub type Worksheet {
  blocks: List<Block> = [],
  next_serial: Int = 0,
  memory: Memory = Memory(),
  active: ActiveRun? = none,
}
  claim meaning.has_unique_ids(@blocks)
  claim every block in @blocks {
    block.key.serial < @next_serial and meaning.is_faithful(block)
  }
  claim every block in @blocks {
    if block.has_run_as_written() { block.evidence is :finished_run }
  }
  claim every block in @blocks {
    if block.is_redeclared { block.is_edited }
  }
  claim if @active is some(active) {
    active.key.serial < @next_serial and meaning.is_run_by(active.run, active.key)
  }
  claim if @active is some(active) { recording.lists_reused(active) }

  // Just one block is running, and it already counts as a writer of all that it has written.
  claim every block in @blocks {
    if @active is some(active) and active.key == block.key {
      block.progress is :running
        and every name, _ in active.run.writes { block.expected.writes.has(name) }
    } else {
      block.progress is not :running
    }
  }

  // A deleted block never comes back, even if its id does.
  claim every pub method {
    every key: BlockKey {
      if (old self).has_deleted(key) { @has_deleted(key) }
    }
  }

  // An edit is remembered until the block starts another run.
  claim every pub method except [start_run] {
    every before in (old self).blocks {
      every block in @blocks {
        if block.key == before.key and before.is_edited { block.is_edited }
      }
    }
  }

  // Only a run that reaches its end can make a block count as having run as it's written, and what
  // that run read and wrote stays on record for as long as it does.
  claim every pub method except [finish_run] {
    every block in @blocks {
      if block.has_run_as_written() {
        any before in (old self).blocks { identical(block, before) }
      }
    }
  }

  // Only a run that reaches its end changes what a block has shown that it can do without.
  claim every pub method except [finish_run] {
    every key: BlockKey, name: Text {
      @has_deleted(key) or @can_do_without(key, name) == (old self).can_do_without(key, name)
    }
  }

pub fn Worksheet.new() -> Worksheet { Worksheet {} }

// Returns the blocks' ids from top to bottom.
pub fn Worksheet.ids(self) -> List<Text> {
  claim result.size == @blocks.size and every at, id in result { id == @blocks[at].key.id }

  @blocks.map(block => block.key.id)
}

// Adds a block that hasn't run yet. Position 0 is the top.
pub fn Worksheet.insert(edit self, id: Str, position: Int) fails Refusal {
  claim if fails { identical(self, old self) }
  claim succeeds == (not (old self).has_block(id) and 0 <= position <= old @blocks.size)
  claim if succeeds { @has_inserted(old self, id, position) }

  if @blocks.any(block => block.key.id == id) { fail :duplicate_block(id) }
  if not (0 <= position <= @blocks.size) { fail :bad_position(position) }
  @blocks.insert(position, Block { key: BlockKey { id, serial: @next_serial } })
  @next_serial += 1
}

// Adds a block at the bottom.
pub fn Worksheet.append(edit self, id: Str) fails Refusal {
  claim if fails { identical(self, old self) }
  claim fails == (old self).has_block(id)
  claim if succeeds { @has_inserted(old self, id, old @blocks.size) }

  @insert(id, @blocks.size)
}

// Moves a block so that it ends up at the given position.
pub fn Worksheet.move(edit self, id: Str, position: Int) fails Refusal {
  claim if fails { identical(self, old self) }
  claim succeeds == ((old self).has_block(id) and 0 <= position < old @blocks.size)
  claim @keeps_kernel(old self) and every at, block in old @blocks {
    if succeeds and block.key.id == id {
      identical(@blocks[position], block)
        and identical(@blocks.without(position), (old @blocks).without(at))
    }
  }

  from = @position_of(id)
  if not (0 <= position < @blocks.size) { fail :bad_position(position) }
  block = @blocks.remove(from)
  @blocks.insert(position, block)
}

// Deletes a block. The values that it wrote stay in memory, but are never valid again.
pub fn Worksheet.delete(edit self, id: Str) fails Refusal {
  claim if fails { identical(self, old self) }
  claim succeeds == (old self).has_block(id)
  claim @keeps_kernel(old self) and every at, block in old @blocks {
    if block.key.id == id { identical(@blocks, (old @blocks).without(at)) }
  }

  claim every block in old @blocks {
    if block.key.id == id { @has_deleted(block.key) }
  }

  _ = @blocks.remove(@position_of(id))
}

// Reports that a block's code has changed.
pub fn Worksheet.mark_edited(edit self, id: Str) fails Refusal {
  claim if fails { identical(self, old self) }
  claim succeeds == (old self).has_block(id)
  claim @keeps_kernel(old self) and recording.changes_only(old @blocks, @blocks, id)
  claim every at, block in old @blocks {
    if block.key.id == id {
      identical(@blocks[at], Block { ..block, is_edited: true, evidence: :guess })
    }
  }

  claim every at, block in @blocks {
    if block.key.id == id { not meaning.is_current(@blocks, at) }
  }

  at = @position_of(id)
  @blocks[at].mark_edited()
}

// Says what a new or edited block will read and write, for a host that can tell from its code. A
// plan can then restore its inputs before its first run. This has no effect once the block's
// present code has run to its end, since that run is better evidence. Otherwise the block is
// expected to remove nothing until a run shows that it does, since `writes` can't say so.
pub fn Worksheet.declare(edit self, id: Str, reads: [Text], writes: [Text]) fails Refusal {
  claim if fails { identical(self, old self) }
  claim succeeds == (old self).has_block(id)
  claim @keeps_kernel(old self) and recording.changes_only(old @blocks, @blocks, id)
  claim every at, block in old @blocks {
    if block.key.id == id {
      recording.declares(block, @blocks[at], reads, writes, @active?.run)
    }
  }

  at = @position_of(id)
  if @blocks[at].evidence is :finished_run { return }
  @blocks[at].evidence = :declaration
  @blocks[at].is_redeclared = @blocks[at].is_edited
  @blocks[at].expected = Footprint { reads: Set.of(reads), writes: Set.of(writes) }
  if @active is some(active) and active.key == @blocks[at].key {
    @blocks[at].expected.writes.extend(active.run.writes.keys())
  }
}

// Reports that a block has begun to run, with the code that it has now. Runs can't overlap, since
// there would be no telling whose reads were whose.
pub fn Worksheet.start_run(edit self, id: Str) fails Refusal {
  claim if fails { identical(self, old self) }
  claim succeeds == (old @active is none and (old self).has_block(id))
  claim identical(@memory, old @memory) and recording.changes_only(old @blocks, @blocks, id)
  claim every at, block in old @blocks {
    if succeeds and block.key.id == id {
      started = Block { ..block, progress: :running, is_edited: false, is_redeclared: false }
      identical(@blocks[at], started)
        and @active is some(active)
        and active.key == block.key
        and recording.is_blank(active.run)
        and active.reused.is_empty()
    }
  }

  if @active is some(active) { fail :already_running(active.key.id) }
  at = @position_of(id)
  @blocks[at].progress = :running
  @blocks[at].is_edited = false
  @blocks[at].is_redeclared = false
  @active = ActiveRun { key: @blocks[at].key, started_at: at }
}

// Reports that the running block read a variable. The version is none if it wasn't defined.
pub fn Worksheet.record_read(edit self, name: Str, version: Version?) fails Refusal {
  claim if fails { identical(self, old self) }
  claim fails == (old @active is none)
  claim identical(@blocks, old @blocks)
  claim if old @active is some(before) {
    value = recording.value_seen(old @memory, name, version)
    recording.sets(old @memory, @memory, name, value)
      and @active is some(after)
      and after.key == before.key
      and recording.adds_read(before.run, after.run, name, value)
      and every other: Text {
        is_reused = meaning.is_value_from(value, before.key) and not before.run.writes.has(name)
        after.reused.has(other) == (before.reused.has(other) or (other == name and is_reused))
      }
  }

  edit active = @active else fail :nothing_running
  active.add_read(name, @memory.observe(name, version))
}

// Reports that the running block wrote a variable. The version is none if it removed it.
pub fn Worksheet.record_write(edit self, name: Str, version: Version?) fails Refusal {
  claim if fails { identical(self, old self) }
  claim fails == (old @active is none)
  claim if old @active is some(before) {
    value = recording.written_value(old @memory, before.key, version)
    recording.sets(old @memory, @memory, name, value)
      and @active is some(after)
      and after.key == before.key
      and identical(after.reused, before.reused)
      and recording.adds_write(before.run, after.run, name, value)
  }

  claim @blocks.size == old @blocks.size and every at, block in old @blocks {
    if old @active is some(active) and active.key == block.key {
      recording.adds_output(block, @blocks[at], name)
    } else {
      identical(@blocks[at], block)
    }
  }

  edit active = @active else fail :nothing_running
  active.run.writes[name] = @memory.write(name, version, active.key)

  // The block is a writer from now on, and not just once it ends, which may be hours away.
  if active.position_in(@blocks) is some(at) { @blocks[at].expected.writes.add(name) }
}

// Reports that the running block reached its end.
pub fn Worksheet.finish_run(edit self) fails Refusal {
  claim if fails { identical(self, old self) }
  claim fails == (old @active is none)
  claim @has_ended_run(old self, has_finished: true) and identical(@memory, old @memory)
  claim every block in @blocks {
    every name: Text {
      block.can_do_without.has(name)
        == if old @active is some(active) and active.key == block.key {
          active.run.found_undefined.has(name)
        } else {
          (old self).can_do_without(block.key, name)
        }
    }
  }

  // A block that finds its own earlier value doesn't stop being that variable's writer.
  claim every at, block in old @blocks {
    every name in block.expected.writes {
      if @blocks[at].last_run.reads.get(name) is some(value)
          and meaning.is_value_from(value, block.key) {
        @blocks[at].expected.writes.has(name)
      }
    }
  }

  if @active is none { fail :nothing_running }
  @end_any_run(has_finished: true)
}

// Reports that the running block stopped early, by an error or an interrupt.
pub fn Worksheet.fail_run(edit self) fails Refusal {
  claim if fails { identical(self, old self) }
  claim fails == (old @active is none)
  claim @has_ended_run(old self, has_finished: false) and identical(@memory, old @memory)

  if @active is none { fail :nothing_running }
  @end_any_run(has_finished: false)
}

// Reports a write that no block made, such as one from a console. The version is none if the
// variable was removed.
pub fn Worksheet.record_outside_write(edit self, name: Str, version: Version?) {
  claim identical(self, Worksheet { ..old self, memory: @memory })
  claim recording.sets(old @memory, @memory, name, recording.outside_value(version))

  @memory.write_outside(name, version)
}

// Reports that the kernel has lost all its variables. A run that was in progress has failed.
pub fn Worksheet.record_restart(edit self) {
  claim @has_ended_run(old self, has_finished: false)
  claim @memory.values.is_empty() and @memory.session > old @memory.session

  @end_any_run(has_finished: false)
  @memory.restart()
}

// Whether the block is unedited, and each of its reads came from the nearest earlier writer, which
// is current too.
pub fn Worksheet.is_current(self, id: Str) -> Bool fails Refusal {
  claim fails == not @ids().has(id)
  claim if succeeds {
    any at, block in @blocks {
      block.key.id == id and result == meaning.is_current(@blocks, at)
    }
  }

  // A block that read a deleted block's value is never current.
  claim every block in @blocks {
    every _, value in block.last_run.reads {
      if succeeds and block.key.id == id and @is_from_deleted(value) { not result }
    }
  }

  at = @position_of(id)
  Outline(@blocks).find_current()[at]
}

// Returns the blocks that aren't current, from top to bottom, each with all of its reasons.
pub fn Worksheet.stale_blocks(self) -> List<StaleBlock> {
  claim result.map(block => block.id) == meaning.stale_ids(@blocks, @blocks.size)
  claim meaning.explains(@blocks, result)

  staleness.stale_blocks(@blocks)
}

// Returns the variables whose values a run from top to bottom wouldn't have left in memory, such as
// those from deleted blocks. A variable that isn't defined is never listed.
pub fn Worksheet.stale_variables(self) -> List<StaleValue> {
  claim every name: Text {
    result.any(stale => stale.name == name) == meaning.is_stale_variable(@blocks, @memory, name)
  }

  // A value that a deleted block left is always listed.
  claim every name, value in @memory.values {
    if @is_from_deleted(value) { result.any(stale => stale.name == name) }
  }

  staleness.stale_variables(@blocks, @memory)
}

// Plans the steps that make every block current, and leave memory as a run from top to bottom
// would. It assumes that each block will read and write what it's expected to, so take one step,
// report it, and ask again.
pub fn Worksheet.plan(self) -> Plan {
  claim meaning.runs_known_blocks(@blocks, result.steps)
  claim meaning.gives_valid_inputs(@blocks, @memory, result.steps)
  claim meaning.runs_stale_blocks(@blocks, result.steps)
  claim every at in 0..@blocks.size { meaning.ends_current(@blocks, result.steps, at) }
  claim meaning.ends_with_right_memory(@blocks, @memory, result.steps)
  claim meaning.removes_only_obstacles_and_leftovers(@blocks, result.steps)
  claim meaning.removes_only_defined(@blocks, @memory, result.steps)
  claim if meaning.is_restored(@blocks, @memory) { result.steps.is_empty() }
  claim meaning.warns_exactly(@blocks, result)
  claim meaning.warns_of_undefined_inputs(@blocks, @memory, result.steps, result.missing) by {
    planning.undefined_inputs_are_missing(@blocks, @memory, result, result.steps)
  }

  planning.plan_all(@blocks, @memory)
}

// Plans just the steps that make one block current. Other blocks may stay stale, or become so.
pub fn Worksheet.plan_for(self, id: Str) -> Plan fails Refusal {
  claim fails == not @ids().has(id)
  claim if succeeds { meaning.runs_known_blocks(@blocks, result.steps) }
  claim if succeeds { meaning.gives_valid_inputs(@blocks, @memory, result.steps) }
  claim if succeeds { meaning.removes_only_obstacles(@blocks, result.steps) }
  claim if succeeds { meaning.removes_only_defined(@blocks, @memory, result.steps) }
  claim if succeeds { meaning.warns_exactly(@blocks, result) }
  claim if succeeds {
    meaning.warns_of_undefined_inputs(@blocks, @memory, result.steps, result.missing)
  } by {
    planning.undefined_inputs_are_missing(@blocks, @memory, result, result.steps)
  }

  claim every at, block in @blocks {
    if succeeds and block.key.id == id {
      meaning.is_current(@blocks, at) or result.steps.has(:run(id))
    }
  }

  claim every at, block in @blocks {
    if succeeds and block.key.id == id { meaning.ends_current(@blocks, result.steps, at) }
  }

  claim every at, block in @blocks {
    if succeeds and block.key.id == id and meaning.is_current(@blocks, at) {
      result.steps.is_empty()
    }
  }

  planning.plan_block(@blocks, @memory, @position_of(id))
}

// Plans a run of each of these blocks from top to bottom, whether or not it's current. Another
// block is only added to restore an input, so even the selected ones may be stale afterward. To
// follow the plan, take one step, report it, drop any block that it ran from the list, and ask
// again.
pub fn Worksheet.plan_selected(self, ids: [Text]) -> Plan fails Refusal {
  claim succeeds == every id in ids { @has_block(id) }
  claim every at, id in ids {
    if not @has_block(id) and every earlier in ids[..at] { @has_block(earlier) } {
      fails :unknown_block(named) and named == id
    }
  }

  claim if succeeds { meaning.runs_known_blocks(@blocks, result.steps) }
  claim if succeeds { meaning.runs_in_order(@blocks, result.steps) }
  claim every id in ids {
    if succeeds { result.steps.has(:run(id)) }
  }

  claim every at, block in @blocks {
    if succeeds and result.steps.has(:run(block.key.id)) {
      ids.has(block.key.id) or meaning.runs_a_reader(@blocks, result.steps, at)
    }
  }

  claim if ids.is_empty() {
    succeeds and result.steps.is_empty() and result.missing.is_empty()
  }

  claim if succeeds {
    meaning.gives_inputs_from_writers(@blocks, @memory, result.steps)
  }

  claim if succeeds { meaning.removes_only_obstacles(@blocks, result.steps) }
  claim if succeeds { meaning.removes_only_defined(@blocks, @memory, result.steps) }
  claim if succeeds { meaning.warns_exactly(@blocks, result) }
  claim if succeeds {
    meaning.warns_of_undefined_inputs(@blocks, @memory, result.steps, result.missing)
  } by {
    planning.undefined_inputs_are_missing(@blocks, @memory, result, result.steps)
  }

  // The step that a host takes next never hands a block a value from the console, from a deleted
  // block, from farther down or from its own last run.
  claim every at, block in @blocks {
    every name in block.expected.reads {
      if succeeds and result.steps.first() == Step.run(block.key.id) {
        meaning.is_from_above(@blocks, meaning.value_of(@memory, name), at)
      }
    }
  } by {
    planning.first_inputs_are_from_writers(@blocks, @memory, result.steps)
  }

  known = Set.of(@ids())
  if ids.first_where(id => not known.has(id)) is some(id) { fail :unknown_block(id) }
  planning.plan_selected(@blocks, @memory, Set.of(ids))
}

// Returns the worksheet as one line of printable ASCII, to keep in the notebook's file. `stamps`
// has to list every block from top to bottom. This changes nothing, and is allowed during a run.
pub fn Worksheet.save(self, stamps: [BlockStamp]) -> Text fails Refusal {
  claim succeeds == @has_ids_of(stamps)
  claim if succeeds { envelope.is_printable(result) and envelope.is_intact(result) }

  if stamps.map(listed => listed.id) != @ids() { fail :wrong_ids }

  // No run outlasts a reopening, so one that's in progress is saved as having failed.
  @at_rest().snapshot(stamps).to_text()
}

// Returns a saved worksheet, as if it had been told what has changed. A run that was in progress
// has failed, and a new kernel counts as a restart. `stamps` lists the blocks that the file now has
// from top to bottom, so a saved block that it leaves out is deleted, an id that wasn't saved is a
// new block, and a block whose stamp differs is edited.
pub fn Worksheet.reopen(text: Str, stamps: [BlockStamp], kernel: Kernel) -> Worksheet
    fails Refusal {
  claim if not lists_nothing_twice(stamps, kernel) { fails }
  claim if lists_nothing_twice(stamps, kernel) and not envelope.is_sealed(text) {
    fails :damaged_save
  }

  claim if succeeds { result.has_ids_of(stamps) and result.active is none }

  if first_repeat(stamps.map(listed => listed.id)) is some(id) { fail :duplicate_block(id) }
  if kernel is :same(defined) and first_repeat(defined.map(((name, _)) => name)) is some(name) {
    fail :duplicate_variable(name)
  }

  Worksheet.restore(snapshots.from_text(text), stamps, kernel)
}

fn Worksheet.end_any_run(edit self, has_finished: Bool) {
  active = @active.take() else return
  at = active.position_in(@blocks) else return
  @blocks[at].end_run(active, has_finished)
}

fn Worksheet.position_of(self, id: Str) -> Size fails Refusal {
  @blocks.find_where(block => block.key.id == id) else fail :unknown_block(id)
}

spec fn Worksheet.has_block(self, id: Text) -> Bool {
  any block in @blocks { block.key.id == id }
}

// Memory and any run in progress are as they were before.
spec fn Worksheet.keeps_kernel(self, before: Worksheet) -> Bool {
  identical(@memory, before.memory) and identical(@active, before.active)
}

// The only change is a block at this position that has no past.
spec fn Worksheet.has_inserted(self, before: Worksheet, id: Text, position: Int) -> Bool {
  @keeps_kernel(before)
    and 0 <= position < @blocks.size
    and recording.is_new(@blocks[position], id)
    and identical(@blocks.without(position), before.blocks)
}

// Any run that was in progress before is now on record as its block's last.
spec fn Worksheet.has_ended_run(self, before: Worksheet, has_finished: Bool) -> Bool {
  @active is none
    and if before.active is some(active) {
      recording.ends_run_of(before.blocks, @blocks, active, has_finished)
    } else {
      identical(@blocks, before.blocks)
    }
}

spec fn Worksheet.has_deleted(self, key: BlockKey) -> Bool {
  key.serial < @next_serial and every block in @blocks { block.key != key }
}

spec fn Worksheet.is_from_deleted(self, value: Value) -> Bool {
  value is :written(write) and write.version is not none and @has_deleted(write.by)
}

spec fn Worksheet.can_do_without(self, key: BlockKey, name: Text) -> Bool {
  any block in @blocks { block.key == key and block.can_do_without.has(name) }
}
