// A small notebook with a real kernel, which reports to a Worksheet as a host would. It keeps its
// own records too, so that tests can judge the package's answers without using its code.

import random
import worksheets { MissingInput, Step, Worksheet }

pub const names: List<Text> = ["w", "x", "y", "z"]

// Code reads its inputs, mixes them with its salt, and writes the result. If the result so far is
// odd, it makes its odd reads and writes too, so that what it touches can depend on its data.
pub data Code {
  salt: Int,
  reads: List<Text>,
  odd_reads: List<Text>,
  writes: List<Text>,
  odd_writes: List<Text>,
  removes: List<Text>,
}

// Says where a value came from. The author is a cell's number, or `console`.
pub data Stamp { author: Int, session: Int, version: Int? }

const console = -1

pub data Cell {
  id: Text,
  number: Int,
  code: Code,
  output: Int? = none,
  is_clean: Bool = false,  // It ran to its end, and hasn't been edited since.
  saw: Map<Text, Stamp?> = Map(),
  wrote: Map<Text, Stamp> = Map(),
  may_read: Set<Text> = Set(),
  may_write: Set<Text> = Set(),
  did_without: List<Text> = [],  // These had no value for its latest run that wasn't interrupted.
}

pub data Options { hashes_values: Bool, has_branches: Bool, declares: Bool }

pub data Notebook {
  options: Options,
  sheet: Worksheet = Worksheet(),
  cells: List<Cell> = [],
  values: Map<Text, Int> = Map(),
  stamps: Map<Text, Stamp> = Map(),
  session: Int = 0,
  write_count: Int = 0,
  cell_count: Int = 0,
}

// Makes a notebook that ran from top to bottom, and was then used carelessly.
pub fn messy_notebook(edit rng: random.Rng, options: Options) -> Notebook {
  var notebook = Notebook { options }
  for at in 0..2 + rng.below(5) {
    notebook.insert("{at}", at, random_code(edit rng, options))
    notebook.run(at)
  }

  for _ in 0..rng.below(6) { notebook.act(edit rng) }
  notebook
}

// Does one thing that a user might. Ids are few, so those of deleted cells get used again.
pub fn Notebook.act(edit self, edit rng: random.Rng) {
  id = "{rng.below(7)}"
  at = @cells.find_where(cell => cell.id == id) else {
    @insert(id, rng.below(@cells.size + 1), random_code(edit rng, @options))
    return
  }

  match rng.below(14) {
    0 | 1 => {
      @cells[at].code = random_code(edit rng, @options)
      @cells[at].is_clean = false
      @sheet.mark_edited(id)
      @declare(at)
    }
    2 | 3 => {
      to = rng.below(@cells.size)
      cell = @cells.remove(at)
      @cells.insert(to, cell)
      @sheet.move(id, to)
    }
    4 => {
      _ = @cells.remove(at)
      @sheet.delete(id)
    }
    5 => @run(at, is_interrupted: true)
    6 => {
      name = names[rng.below(names.size)]
      @sheet.record_outside_write(name, @store(name, rng.below(1000), console).version)
    }
    7 => @restart()
    else => @run(at)
  }
}

fn Notebook.insert(edit self, id: Str, at: Int, code: Code) {
  @cells.insert(at, Cell { id, number: @cell_count, code })
  @cell_count += 1
  @sheet.insert(id, at)
  @declare(at)
}

// Declares what the code always does, which leaves out its odd branch.
fn Notebook.declare(edit self, at: Int) {
  if not @options.declares { return }
  edit cell = @cells[at]
  writes = cell.code.writes + cell.code.removes
  cell.may_read = Set.of(cell.code.reads)
  cell.may_write = Set.of(writes)
  @sheet.declare(cell.id, cell.code.reads, writes)
}

pub fn Notebook.take_step(edit self, step: Step) {
  match step {
    :run(id) => @run(@cells.find_where(cell => cell.id == id) else panic("no such cell"))
    :remove(name) => {
      @values.swap_remove(name)
      @stamps.swap_remove(name)
      @sheet.record_outside_write(name, none)
    }
  }
}

pub fn Notebook.restart(edit self) {
  @values.clear()
  @stamps.clear()
  @session += 1
  @write_count = 0
  @sheet.record_restart()
}

pub fn Notebook.run(edit self, at: Int, is_interrupted: Bool = false) {
  var cell = @cells[at]
  code = cell.code
  cell.saw.clear()
  cell.wrote.clear()
  @sheet.start_run(cell.id)

  var result = code.salt
  for name in code.reads { result = mix(result, @load(name, edit cell)) }
  is_odd = result % 2 == 1
  if is_odd {
    for name in code.odd_reads { result = mix(result, @load(name, edit cell)) }
  }

  undefined = cell.saw.keys().filter(name => not @values.has(name))
  for name in code.writes { @save(name, result, edit cell) }
  if is_interrupted {
    @sheet.fail_run()
  } else {
    if is_odd {
      for name in code.odd_writes { @save(name, result + 1, edit cell) }
    }

    for name in code.removes { @save(name, none, edit cell) }
    cell.may_read.clear()
    cell.may_write.clear()
    cell.did_without = undefined
    @sheet.finish_run()
  }

  cell.may_read.extend(cell.saw.keys())
  cell.may_write.extend(cell.wrote.keys())
  cell.is_clean = not is_interrupted
  cell.output = result
  @cells[at] = cell
}

fn Notebook.load(edit self, name: Str, edit cell: Cell) -> Int? {
  cell.saw[name] = @stamps.get(name)
  @sheet.record_read(name, @stamps.get(name)?.version)
  @values.get(name)
}

fn Notebook.save(edit self, name: Str, value: Int?, edit cell: Cell) {
  stamp = @store(name, value, cell.number)
  cell.wrote[name] = stamp
  @sheet.record_write(name, stamp.version)
}

fn Notebook.store(edit self, name: Str, value: Int?, author: Int) -> Stamp {
  if value is some(number) { @values[name] = number } else { @values.swap_remove(name) }
  @write_count += 1
  version = value.map(number => if @options.hashes_values { number } else { @write_count })
  stamp = Stamp { author, session: @session, version }
  @stamps[name] = stamp
  stamp
}

// SPEC.md's definition: a block is current if it is unedited, and every read came from the nearest
// earlier writer, itself current.
pub fn Notebook.is_current(self, at: Int) -> Bool {
  @cells[at].is_clean and @cells[at].saw.all((name, stamp) => @is_valid(name, stamp, at))
}

pub fn Notebook.is_valid(self, name: Str, stamp: Stamp?, at: Int) -> Bool {
  writer = @cells[..at].find_last_where(cell => cell.may_write.has(name)) else return stamp is none
  stamp is not none and @cells[writer].wrote.get(name) == stamp and @is_current(writer)
}

// The warnings that a plan with these steps should have.
pub fn Notebook.warnings(self, steps: [Step]) -> List<MissingInput> {
  var warnings = List<MissingInput>()
  for at, cell in @cells {
    if not steps.has(:run(cell.id)) { continue }
    for name in cell.may_read {
      if @cells[..at].any(above => above.may_write.has(name)) { continue }
      if not cell.did_without.has(name) { warnings.push(MissingInput { block: cell.id, name }) }
    }
  }

  warnings
}

// Returns the notebook as it would be after a restart and a run of every cell in order.
pub fn Notebook.fresh_run(self) -> Notebook {
  var fresh = copy self
  fresh.restart()
  for at in 0..@cells.size { fresh.run(at) }
  fresh
}

fn mix(result: Int, input: Int?) -> Int { (result * 31 + (input else -1) + 1) % 1_000_003 }

fn random_code(edit rng: random.Rng, options: Options) -> Code {
  branch_percent = if options.has_branches { 20 } else { 0 }
  Code {
    salt: rng.below(1000),
    reads: some_names(edit rng, 25),
    odd_reads: some_names(edit rng, branch_percent),
    writes: some_names(edit rng, 30),
    odd_writes: some_names(edit rng, branch_percent),
    removes: some_names(edit rng, 4),
  }
}

fn some_names(edit rng: random.Rng, percent: Int) -> List<Text> {
  names.filter(_ => rng.below(100) < percent)
}
