// What the package remembers about each block and its latest run.

import ./claims/meaning
import ./memory { Value }

// Identifies a block for good. The host may give a deleted block's id to a new one, but a serial
// number is never used twice.
pub data BlockKey { id: Text, serial: Int }

// The names of the variables that a block is expected to read and write when it next runs.
// `removes` has those of its writes that are expected to leave the variable undefined.
pub data Footprint {
  reads: Set<Text> = Set(),
  writes: Set<Text> = Set(),
  removes: Set<Text> = Set(),
}

// The values that a run took from other code, and those that it left behind. `found_undefined` has
// each variable that any of those reads found undefined, even if another read found a value.
pub data Run {
  reads: Map<Text, Value> = Map(),
  writes: Map<Text, Value> = Map(),
  found_undefined: Set<Text> = Set(),
}

fn Run.add_read(edit self, name: Str, value: Value) {
  // Reading back its own write doesn't make a run depend on anything.
  if @has_left(name, value) { return }
  if value.is_undefined() or value.is_disputed() { @found_undefined.add(name) }
  disagrees =
    @writes.has(name) or (@reads.get(name) is some(earlier) and not earlier.matches(value))
  @reads[name] = if disagrees { value.after_disagreement() } else { value }
}

// Whether the run's latest write of the variable left it with this value.
pub fn Run.has_left(self, name: Str, value: Value) -> Bool {
  @writes.get(name) is some(latest) and latest.matches(value)
}

fn Run.removed_names(self) -> Set<Text> {
  claim every name: Text {
    result.has(name) == (@writes.get(name) is some(value) and meaning.is_undefined(value))
  }

  var names = Set<Text>()
  for name, value in @writes {
    if value.is_undefined() { names.add(name) }
  }

  names
}

// A run in progress. It's kept apart from its block, which may be deleted while it runs.
//
// `reused` has each variable in which it has found a value from an earlier run of that block.
// `run.reads` can't show that, since a later read that disagrees replaces the entry. It isn't part
// of the Run, which is saved, because it's only needed until the run ends.
pub data ActiveRun { key: BlockKey, started_at: Size, run: Run = Run {}, reused: Set<Text> = Set() }

pub fn ActiveRun.add_read(edit self, name: Str, value: Value) {
  if value.is_from(@key) and not @run.writes.has(name) { @reused.add(name) }
  @run.add_read(name, value)
}

// Returns the block's position, unless it has been deleted. This is needed for each write, so it
// only searches if the block is no longer where it started.
pub fn ActiveRun.position_in(self, blocks: [Block]) -> Size? {
  if blocks.get(@started_at) is some(block) and block.key == @key { return @started_at }
  blocks.find_where(block => block.key == @key)
}

pub type Progress = never_run | running | failed | finished

// The best evidence so far of what a block's present code reads and writes.
pub type Evidence = guess | declaration | finished_run

pub data Block {
  key: BlockKey,
  progress: Progress = :never_run,
  is_edited: Bool = false,      // This counts edits since the latest run started.
  is_redeclared: Bool = false,  // It was declared after one of those edits.
  last_run: Run = Run {},
  expected: Footprint = Footprint {},
  evidence: Evidence = :guess,
  can_do_without: Set<Text> = Set(),  // Its latest run that reached the end found these undefined.
}

// Whether the block has run to its end with the code that it has now.
pub fn Block.has_run_as_written(self) -> Bool { @progress is :finished and not @is_edited }

pub fn Block.mark_edited(edit self) {
  @is_edited = true
  @evidence = :guess
}

pub fn Block.end_run(edit self, take active: ActiveRun, has_finished: Bool) {
  run = take active.run
  @progress = if has_finished { :finished } else { :failed }
  if has_finished { @can_do_without = run.found_undefined }

  // A run that stopped early, or ran old code, doesn't show all that the next one will do.
  if @has_run_as_written() {
    // It may only have skipped a write because its earlier value was still there.
    @expected = Footprint { writes: @expected.writes.intersection(active.reused) }
    @evidence = :finished_run
  }

  if not @is_redeclared { @expected.reads.extend(run.reads.keys()) }
  @expected.writes.extend(run.writes.keys())
  if has_finished and not @is_redeclared { @expected.removes = run.removed_names() }
  @last_run = run
}

// Whether the block isn't running, and the parts of its record agree with each other.
pub fn Block.is_sound_at_rest(self) -> Bool {
  claim result == meaning.is_at_rest(self)

  if @progress is :running or (@is_redeclared and not @is_edited) { return false }
  if @progress is :never_run and not @last_run.reads.is_empty() { return false }
  owns_writes = @last_run.writes.all((_, value) => value is :written(write) and write.by == @key)
  if not @has_run_as_written() { return owns_writes }
  owns_writes
    and @evidence is :finished_run
    and @expected.reads == Set.of(@last_run.reads.keys())
    and @last_run.writes.all((name, _) => @expected.writes.has(name))
    and @expected.writes.all(name => @last_run.writes.has(name) or @may_have_reused(name))
    and @expected.removes == @last_run.removed_names()
}

// A run that went on to read another value has both on record as one read from outside.
fn Block.may_have_reused(self, name: Str) -> Bool {
  @last_run.reads.get(name) is some(value) and (value.is_from(@key) or value is :outside(_))
}
