// A small notebook with a real kernel, which reports to a Worksheet as a host would. It keeps its
// own records too, so that tests can judge the package's answers without using its code.

import random
import worksheets { BlockStamp, Kernel, MissingInput, Step, Worksheet }
import ./programs { Code, mix, names, random_code }

// Says where a value came from. The author is a cell's number, or `console`.
pub data Origin { author: Int, session: Int, version: Int? }

const console = -1

pub fn Origin.is_from_console(self) -> Bool { @author == console }

// It doesn't matter what left a variable undefined.
pub fn are_alike(origin: Origin?, other: Origin?) -> Bool {
  origin == other or (origin?.version is none and other?.version is none)
}

// A read of anything but the run's own latest write.
pub data Input { name: Text, origin: Origin?, missed_own_write: Bool }

pub data Cell {
  id: Text,
  number: Int,
  code: Code,
  edit_count: Int = 0,
  output: Int? = none,
  is_clean: Bool = false,           // It ran to its end, and hasn't been edited since.
  has_finished_code: Bool = false,  // Some run of its present code reached the end.
  failed_on: Text? = none,          // Its latest run needed this variable, which was undefined.
  saw: List<Input> = [],
  wrote: Map<Text, Origin> = Map(),
  may_read: Set<Text> = Set(),
  may_write: Set<Text> = Set(),
  will_remove: List<Text> = [],
  did_without: List<Text> = [],  // These had no value for its latest run that reached the end.
}

// A run in progress, of the code that its cell had when it started.
pub data Job {
  id: Text,
  number: Int,
  code: Code,
  result: Int,
  next: Int = 0,
  is_edited: Bool = false,
  is_superseded: Bool = false,  // Newer code has been declared for its cell.
  saw: List<Input> = [],
  wrote: Map<Text, Origin> = Map(),
}

// Whether it read a value that an earlier run of its cell gave this variable.
fn Job.found_own_value(self, name: Str) -> Bool {
  @saw.any(input => {
    input.name == name and input.origin?.author == @number and input.origin?.version is not none
  })
}

pub data Options {
  hashes_values: Bool,
  has_branches: Bool,
  declares: Bool,
  declares_some: Bool = false,  // Even without `declares`, about half of all code is declared.
  can_fail: Bool,
  is_tidy: Bool,   // Code often removes variables.
  overlaps: Bool,  // The user carries on while a cell runs.
}

pub data Notebook {
  options: Options,
  sheet: Worksheet = Worksheet(),
  cells: List<Cell> = [],
  job: Job? = none,
  values: Map<Text, Int> = Map(),
  origins: Map<Text, Origin> = Map(),
  session: Int = 0,
  write_count: Int = 0,
  cell_count: Int = 0,
}

// Makes a notebook that ran from top to bottom, and was then used carelessly.
pub fn messy_notebook(edit rng: random.Rng, options: Options) -> Notebook {
  var notebook = Notebook { options }
  for at in 0..2 + rng.below(5) {
    notebook.insert("{at}", at, notebook.new_code(edit rng))
    notebook.run(at)
  }

  for _ in 0..rng.below(if options.overlaps { 40 } else { 6 }) { notebook.act(edit rng) }
  notebook.finish()
  notebook
}

// Does one thing that a user might, or lets the run in progress go on a little. Ids are few, so
// those of deleted cells get used again.
pub fn Notebook.act(edit self, edit rng: random.Rng) {
  var id = "{rng.below(7)}"
  if @job is some(job) {
    match rng.below(8) {
      0..=4 => return @advance()
      5 => return @meddle(edit rng)
      6 => id = job.id
      else => {}
    }
  }

  at = @cells.find_where(cell => cell.id == id) else {
    @insert(id, rng.below(@cells.size + 1), @new_code(edit rng))
    return
  }

  match rng.below(14) {
    0 | 1 => @rewrite(at, @new_code(edit rng))
    2 | 3 => @move(at, rng.below(@cells.size))
    4 => @delete(at)
    5 => {
      if @job is none { @start_and_advance(at, edit rng) }
      @interrupt()
    }
    6 => @meddle(edit rng)
    7 => @restart()
    else => if @job is some(job) {
      expect @sheet.start_run(id) fails :already_running(running) and running == job.id
    } else if @options.overlaps {
      @start(at)
    } else {
      @run(at)
    }
  }
}

fn Notebook.move(edit self, at: Int, to: Int) {
  cell = @cells.remove(at)
  @sheet.move(cell.id, to)
  @cells.insert(to, cell)
}

fn Notebook.delete(edit self, at: Int) { @sheet.delete(@cells.remove(at).id) }

// Saves the worksheet, changes the kernel and the cells, and returns that save reopened. The
// notebook keeps its own worksheet, which is told of each change by the usual reports.
pub fn Notebook.close_and_reopen(edit self, edit rng: random.Rng) -> Worksheet {
  text = @sheet.save(@block_stamps())
  @interrupt()
  kernel = @change_kernel(edit rng)
  @change_file(edit rng)
  Worksheet.reopen(text, @block_stamps(), kernel)
}

fn Notebook.block_stamps(self) -> List<BlockStamp> {
  @cells.map(cell => BlockStamp { id: cell.id, stamp: "{cell.edit_count}" })
}

fn Notebook.change_kernel(edit self, edit rng: random.Rng) -> Kernel {
  if rng.below(3) == 0 {
    @restart()
    return :new
  }

  // Only one is removed, since the order of two removals would decide the order of some answers.
  lost = names[rng.below(names.size)]
  if @values.has(lost) and rng.below(2) == 0 { @take_step(:remove(lost)) }
  var defined = List<(Text, Int)>()
  for name in names {
    if name != lost and rng.below(5) == 0 {
      other_value = mix(1, @values.get(name))
      @sheet.record_outside_write(name, @store(name, other_value, console).version)
    }

    if @origins.get(name)?.version is some(version) { defined.push((name, version)) }
  }

  :same(defined)
}

// A text editor declares nothing, and can't give a deleted cell's id to a new one.
fn Notebook.change_file(edit self, edit rng: random.Rng) {
  declares = replace(edit @options.declares, false)
  for number in 0..7 {
    id = "{number}"
    match (@cells.find_where(cell => cell.id == id), rng.below(8)) {
      (none, 0 | 1) => @insert(id, rng.below(@cells.size + 1), @new_code(edit rng))
      (some(at), 0) => @delete(at)
      (some(at), 1) => @move(at, rng.below(@cells.size))
      (some(at), 2) => @rewrite(at, @new_code(edit rng))
      else => {}
    }
  }

  @options.declares = declares
}

// Leaves the cell partway through its run, unless it fails first.
pub fn Notebook.start_and_advance(edit self, at: Int, edit rng: random.Rng) {
  @start(at)
  for _ in 0..rng.below(@cells[at].code.statements.size + 1) { @advance() }
}

// Sets or removes a variable from the console.
fn Notebook.meddle(edit self, edit rng: random.Rng) {
  name = names[rng.below(names.size)]
  if rng.below(2) == 0 { return @take_step(:remove(name)) }
  @sheet.record_outside_write(name, @store(name, rng.below(1000), console).version)
}

pub fn Notebook.rewrite(edit self, at: Int, code: Code) {
  @cells[at].code = code
  @cells[at].edit_count += 1
  @cells[at].is_clean = false
  @cells[at].has_finished_code = false
  if edit @job is some(job) and job.number == @cells[at].number { job.is_edited = true }
  @sheet.mark_edited(@cells[at].id)
  @declare(at)
}

pub fn Notebook.new_code(self, edit rng: random.Rng) -> Code {
  random_code(edit rng, @options.has_branches, @options.can_fail, @options.is_tidy)
}

fn Notebook.insert(edit self, id: Str, at: Int, code: Code) {
  @cells.insert(at, Cell { id, number: @cell_count, code })
  @cell_count += 1
  @sheet.insert(id, at)
  @declare(at)
}

// Declares what the code always does, which leaves out its branches.
fn Notebook.declare(edit self, at: Int) {
  edit cell = @cells[at]
  if not (@options.declares or (@options.declares_some and cell.code.salt % 2 == 0)) { return }
  cell.may_read = Set.of(cell.code.inputs())
  cell.may_write = Set.of(cell.code.outputs())
  cell.will_remove = []
  if edit @job is some(job) and job.number == cell.number {
    cell.may_write.extend(job.wrote.keys())
    job.is_superseded = true
  }

  @sheet.declare(cell.id, cell.code.inputs(), cell.code.outputs())
}

pub fn Notebook.position_of(self, id: Str) -> Int {
  @cells.find_where(cell => cell.id == id) else panic("no such cell")
}

pub fn Notebook.take_step(edit self, step: Step) {
  match step {
    :run(id) => @run(@position_of(id))
    :remove(name) => {
      @values.swap_remove(name)
      @origins.swap_remove(name)
      @sheet.record_outside_write(name, none)
    }
  }
}

pub fn Notebook.restart(edit self) {
  if @job.take() is some(job) { @end(job, has_finished: false) }
  @values.clear()
  @origins.clear()
  @session += 1
  @write_count = 0
  @sheet.record_restart()
}

pub fn Notebook.run(edit self, at: Int) {
  @start(at)
  @finish()
}

pub fn Notebook.start(edit self, at: Int) {
  edit cell = @cells[at]
  cell.is_clean = false
  @job = Job { id: cell.id, number: cell.number, code: cell.code, result: cell.code.salt }
  @sheet.start_run(cell.id)
}

// Lets any run in progress go on until it ends.
pub fn Notebook.finish(edit self) {
  while @job is not none { @advance() }
}

// Carries out the next statement of any run in progress, or ends it if there are no more.
pub fn Notebook.advance(edit self) {
  var job = @job.take() else return
  statement = job.code.statements.get(job.next) else {
    @sheet.finish_run()
    return @end(job, has_finished: true)
  }

  if not statement.is_branch or job.result % 2 == 1 {
    match statement.action {
      :load | :need => job.result = mix(job.result, @load(statement.name, edit job))
      :save => @save(statement.name, job.result, edit job)
      :remove => @save(statement.name, none, edit job)
    }

    if statement.action is :need and not @values.has(statement.name) {
      @sheet.fail_run()
      return @end(job, has_finished: false, failed_on: statement.name)
    }
  }

  job.next += 1
  @job = job
}

pub fn Notebook.interrupt(edit self) {
  job = @job.take() else return
  @sheet.fail_run()
  @end(job, has_finished: false)
}

fn Notebook.end(edit self, job: Job, has_finished: Bool, failed_on: Text? = none) {
  edit cell = @cells.first_where(each => each.number == job.number) else return
  cell.output = job.result
  cell.is_clean = has_finished and not job.is_edited
  cell.failed_on = failed_on
  cell.saw = job.saw
  cell.wrote = job.wrote
  if has_finished {
    cell.did_without =
      job.saw.filter(input => input.origin?.version is none).map(input => input.name)
  }

  if cell.is_clean {
    cell.has_finished_code = true
    cell.may_read.clear()
    cell.may_write.retain(name => job.found_own_value(name))
  }

  if not job.is_superseded { cell.may_read.extend(job.saw.map(input => input.name)) }
  cell.may_write.extend(job.wrote.keys())
  if has_finished and not job.is_superseded {
    cell.will_remove = job.wrote.keys().filter(name => job.wrote[name].version is none)
  }
}

fn Notebook.load(edit self, name: Str, edit job: Job) -> Int? {
  origin = @origins.get(name)
  own = job.wrote.get(name)
  if own is none or not are_alike(own, origin) {
    job.saw.push(Input { name, origin, missed_own_write: own is not none })
  }

  @sheet.record_read(name, origin?.version)
  @values.get(name)
}

fn Notebook.save(edit self, name: Str, value: Int?, edit job: Job) {
  origin = @store(name, value, job.number)
  job.wrote[name] = origin
  if edit @cells.first_where(each => each.number == job.number) is some(cell) {
    cell.may_write.add(name)
  }

  @sheet.record_write(name, origin.version)
}

fn Notebook.store(edit self, name: Str, value: Int?, author: Int) -> Origin {
  if value is some(number) { @values[name] = number } else { @values.swap_remove(name) }
  @write_count += 1
  version = value.map(number => if @options.hashes_values { number } else { @write_count })
  origin = Origin { author, session: @session, version }
  @origins[name] = origin
  origin
}

// Returns the position of the nearest cell above `at` that's expected to write the variable.
pub fn Notebook.writer_above(self, name: Str, at: Int) -> Int? {
  @cells[..at].find_last_where(cell => cell.may_write.has(name))
}

// The same, but none if that cell is expected to remove it.
pub fn Notebook.supplier_above(self, name: Str, at: Int) -> Int? {
  writer = try @writer_above(name, at)
  if @cells[writer].will_remove.has(name) { none } else { writer }
}

// Whether the kernel has the variable from its supplier above `at`, stale or not, or has it
// undefined if there's none.
pub fn Notebook.has_input(self, name: Str, at: Int) -> Bool {
  supplier = @supplier_above(name, at) else return not @values.has(name)
  @values.has(name) and @origins[name].author == @cells[supplier].number
}

// SPEC.md's definition: a block is current if it is unedited, and every read came from the nearest
// earlier writer, itself current.
pub fn Notebook.is_current(self, at: Int) -> Bool { @cells[at].is_clean and @had_valid_inputs(at) }

pub fn Notebook.had_valid_inputs(self, at: Int) -> Bool { @wrong_inputs(at).is_empty() }

pub fn Notebook.wrong_inputs(self, at: Int) -> Set<Text> {
  wrong = @cells[at].saw.filter(input => {
    input.missed_own_write or not @is_valid(input.name, input.origin, at)
  })

  Set.of(wrong.map(input => input.name))
}

pub fn Notebook.is_valid(self, name: Str, origin: Origin?, at: Int) -> Bool {
  writer = @writer_above(name, at) else return origin?.version is none
  @cells[writer].wrote.get(name) is some(latest)
    and are_alike(latest, origin)
    and @is_current(writer)
}

// The warnings that a plan with these steps should have.
pub fn Notebook.warnings(self, steps: [Step]) -> List<MissingInput> {
  var warnings = List<MissingInput>()
  for at, cell in @cells {
    if not steps.has(:run(cell.id)) { continue }
    for name in cell.may_read {
      if @supplier_above(name, at) is not none or cell.did_without.has(name) { continue }
      removed_by = @writer_above(name, at).map(writer => copy @cells[writer].id)
      warnings.push(MissingInput { block: cell.id, name, removed_by })
    }
  }

  warnings
}

// Returns the notebook as it would be after a restart and a run of every cell in order.
pub fn Notebook.fresh_run(self) -> Notebook {
  var fresh = copy self
  fresh.restart()
  for at in 0..@cells.size { fresh.run(at) }
  fresh
}
