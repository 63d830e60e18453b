// A small notebook with a real kernel, which reports to a Worksheet as a host would. It keeps its
// own records too, so that tests can judge the package's answers without using its code.

import random
import worksheets { MissingInput, Step, Worksheet }
import ./programs { Code, mix, names, random_code }

// Says where a value came from. The author is a cell's number, or `console`.
pub data Stamp { author: Int, session: Int, version: Int? }

const console = -1

// A read of anything but the run's own latest write.
data Input { name: Text, stamp: Stamp? }

pub data Cell {
  id: Text,
  number: Int,
  code: Code,
  output: Int? = none,
  is_clean: Bool = false,   // It ran to its end, and hasn't been edited since.
  failed_on: Text? = none,  // Its latest run needed this variable, which was undefined.
  saw: List<Input> = [],
  wrote: Map<Text, Stamp> = Map(),
  may_read: Set<Text> = Set(),
  may_write: Set<Text> = Set(),
  did_without: List<Text> = [],  // These had no value for its latest run that reached the end.
}

pub data Options { hashes_values: Bool, has_branches: Bool, declares: Bool, can_fail: Bool }

pub data Notebook {
  options: Options,
  sheet: Worksheet = Worksheet(),
  cells: List<Cell> = [],
  values: Map<Text, Int> = Map(),
  stamps: Map<Text, Stamp> = Map(),
  session: Int = 0,
  write_count: Int = 0,
  cell_count: Int = 0,
}

// Makes a notebook that ran from top to bottom, and was then used carelessly.
pub fn messy_notebook(edit rng: random.Rng, options: Options) -> Notebook {
  var notebook = Notebook { options }
  for at in 0..2 + rng.below(5) {
    notebook.insert("{at}", at, notebook.new_code(edit rng))
    notebook.run(at)
  }

  for _ in 0..rng.below(6) { notebook.act(edit rng) }
  notebook
}

// Does one thing that a user might. Ids are few, so those of deleted cells get used again.
pub fn Notebook.act(edit self, edit rng: random.Rng) {
  id = "{rng.below(7)}"
  at = @cells.find_where(cell => cell.id == id) else {
    @insert(id, rng.below(@cells.size + 1), @new_code(edit rng))
    return
  }

  match rng.below(14) {
    0 | 1 => {
      @cells[at].code = @new_code(edit rng)
      @cells[at].is_clean = false
      @sheet.mark_edited(id)
      @declare(at)
    }
    2 | 3 => {
      to = rng.below(@cells.size)
      cell = @cells.remove(at)
      @cells.insert(to, cell)
      @sheet.move(id, to)
    }
    4 => {
      _ = @cells.remove(at)
      @sheet.delete(id)
    }
    5 => @run(at, interrupt_at: rng.below(@cells[at].code.statements.size + 1))
    6 => {
      name = names[rng.below(names.size)]
      @sheet.record_outside_write(name, @store(name, rng.below(1000), console).version)
    }
    7 => @restart()
    else => @run(at)
  }
}

fn Notebook.new_code(self, edit rng: random.Rng) -> Code {
  random_code(edit rng, @options.has_branches, @options.can_fail)
}

fn Notebook.insert(edit self, id: Str, at: Int, code: Code) {
  @cells.insert(at, Cell { id, number: @cell_count, code })
  @cell_count += 1
  @sheet.insert(id, at)
  @declare(at)
}

// Declares what the code always does, which leaves out its branches.
fn Notebook.declare(edit self, at: Int) {
  if not @options.declares { return }
  edit cell = @cells[at]
  cell.may_read = Set.of(cell.code.inputs())
  cell.may_write = Set.of(cell.code.outputs())
  @sheet.declare(cell.id, cell.code.inputs(), cell.code.outputs())
}

pub fn Notebook.position_of(self, id: Str) -> Int {
  @cells.find_where(cell => cell.id == id) else panic("no such cell")
}

pub fn Notebook.take_step(edit self, step: Step) {
  match step {
    :run(id) => @run(@position_of(id))
    :remove(name) => {
      @values.swap_remove(name)
      @stamps.swap_remove(name)
      @sheet.record_outside_write(name, none)
    }
  }
}

pub fn Notebook.restart(edit self) {
  @values.clear()
  @stamps.clear()
  @session += 1
  @write_count = 0
  @sheet.record_restart()
}

pub fn Notebook.run(edit self, at: Int, interrupt_at: Int? = none) {
  var cell = @cells[at]
  code = cell.code
  cell.saw.clear()
  cell.wrote.clear()
  cell.failed_on = none
  @sheet.start_run(cell.id)

  var result = code.salt
  for statement in code.statements[..interrupt_at else code.statements.size] {
    if statement.is_branch and result % 2 == 0 { continue }
    match statement.action {
      :load | :need => result = mix(result, @load(statement.name, edit cell))
      :save => @save(statement.name, result, edit cell)
      :remove => @save(statement.name, none, edit cell)
    }

    if statement.action is :need and not @values.has(statement.name) {
      cell.failed_on = statement.name
      break
    }
  }

  has_finished = interrupt_at is none and cell.failed_on is none
  if has_finished {
    cell.may_read.clear()
    cell.may_write.clear()
    cell.did_without =
      cell.saw.filter(input => input.stamp?.version is none).map(input => input.name)
    @sheet.finish_run()
  } else {
    @sheet.fail_run()
  }

  cell.may_read.extend(cell.saw.map(input => input.name))
  cell.may_write.extend(cell.wrote.keys())
  cell.is_clean = has_finished
  cell.output = result
  @cells[at] = cell
}

fn Notebook.load(edit self, name: Str, edit cell: Cell) -> Int? {
  stamp = @stamps.get(name)
  if not cell.wrote.has(name) { cell.saw.push(Input { name, stamp }) }
  @sheet.record_read(name, stamp?.version)
  @values.get(name)
}

fn Notebook.save(edit self, name: Str, value: Int?, edit cell: Cell) {
  stamp = @store(name, value, cell.number)
  cell.wrote[name] = stamp
  @sheet.record_write(name, stamp.version)
}

fn Notebook.store(edit self, name: Str, value: Int?, author: Int) -> Stamp {
  if value is some(number) { @values[name] = number } else { @values.swap_remove(name) }
  @write_count += 1
  version = value.map(number => if @options.hashes_values { number } else { @write_count })
  stamp = Stamp { author, session: @session, version }
  @stamps[name] = stamp
  stamp
}

// SPEC.md's definition: a block is current if it is unedited, and every read came from the nearest
// earlier writer, itself current.
pub fn Notebook.is_current(self, at: Int) -> Bool { @cells[at].is_clean and @had_valid_inputs(at) }

pub fn Notebook.had_valid_inputs(self, at: Int) -> Bool {
  @cells[at].saw.all(input => @is_valid(input.name, input.stamp, at))
}

pub fn Notebook.is_valid(self, name: Str, stamp: Stamp?, at: Int) -> Bool {
  writer = @cells[..at].find_last_where(cell => cell.may_write.has(name)) else return stamp is none
  stamp is not none and @cells[writer].wrote.get(name) == stamp and @is_current(writer)
}

// The warnings that a plan with these steps should have.
pub fn Notebook.warnings(self, steps: [Step]) -> List<MissingInput> {
  var warnings = List<MissingInput>()
  for at, cell in @cells {
    if not steps.has(:run(cell.id)) { continue }
    for name in cell.may_read {
      if @cells[..at].any(above => above.may_write.has(name)) { continue }
      if not cell.did_without.has(name) { warnings.push(MissingInput { block: cell.id, name }) }
    }
  }

  warnings
}

// Returns the notebook as it would be after a restart and a run of every cell in order.
pub fn Notebook.fresh_run(self) -> Notebook {
  var fresh = copy self
  fresh.restart()
  for at in 0..@cells.size { fresh.run(at) }
  fresh
}
