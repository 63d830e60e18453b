// A tiny notebook, to show what a host has to report. Each block is one sum, such as
// "total = price + 5".

import worksheets { BlockStamp, MissingInput, Plan, Worksheet }

data Variable { value: Int, version: Int }

pub data Undefined { name: Text }

// What a real host would keep on disk. `code` has the blocks from top to bottom, by their ids.
pub data NotebookFile { code: Map<Text, Text>, worksheet: Text }

pub type Notebook {
  pub readonly sheet: Worksheet = Worksheet(),
  code: Map<Text, Text> = Map(),
  variables: Map<Text, Variable> = Map(),
  write_count: Int = 0,
}

pub fn Notebook.new() -> Notebook { Notebook {} }

pub fn Notebook.close(take self) -> NotebookFile {
  code = Map.of(@sheet.ids(), id => (copy id, copy @code[id]))
  worksheet = @sheet.save(stamps(code))
  NotebookFile { code, worksheet }
}

// The variables were lost when it was closed, so this is a new kernel.
pub fn Notebook.open(file: NotebookFile) -> Notebook {
  Notebook { sheet: Worksheet.reopen(file.worksheet, stamps(file.code), :new), code: file.code }
}

// Code that's this short can be its own stamp. A real host would hash it.
fn stamps(code: Map<Text, Text>) -> List<BlockStamp> {
  code.map((id, stamp) => BlockStamp { id, stamp })
}

pub fn Notebook.append(edit self, id: Str, code: Str) {
  @sheet.append(id)
  @code[id] = code
}

pub fn Notebook.rewrite(edit self, id: Str, code: Str) {
  @sheet.mark_edited(id)
  @code[id] = code
}

pub fn Notebook.delete(edit self, id: Str) {
  @sheet.delete(id)
  @code.swap_remove(id)
}

// Runs a block, and returns whether it reached its end.
pub fn Notebook.run(edit self, id: Str) -> Bool {
  @sheet.start_run(id)
  code = @code[id]
  (target, sum) = code.cut_text(" = ")
  value = @evaluate(sum else panic("every block is an assignment")) catch Undefined(e) {
    @sheet.fail_run()
    Console.print("  [{id}] {code} fails, as {e.name} is undefined")
    return false
  }

  @write_count += 1
  @variables[target] = Variable { value, version: @write_count }
  @sheet.record_write(target, @write_count)
  @sheet.finish_run()
  Console.print("  [{id}] {code} gives {value}")
  true
}

fn Notebook.evaluate(edit self, sum: Str) -> Int {
  var total = 0
  for term in sum.split_text(" + ") { total += term.to_int() else @load(term) }
  total
}

fn Notebook.load(edit self, name: Str) -> Int {
  variable = @variables.get(name)
  @sheet.record_read(name, variable?.version)
  variable?.value else fail Undefined { name }
}

// Plans again after each step, since a block may not read and write what it did last time. So any
// plan may have a new warning, and a real host would ask there whether to go on. It stops when
// a block fails on the right inputs, because every later plan would include that block again.
pub fn Notebook.catch_up(edit self) {
  var shown = Set<MissingInput>()
  loop {
    plan = @sheet.plan()
    warn(plan, edit shown)
    step = plan.steps.first() else return
    match step {
      :run(id) => if not @run(id) and not @had_wrong_input(id) { return }
      :remove(name) => @remove(name)
    }
  }
}

// Runs these blocks even if they're current. It plans again after each step, for those that are
// still to run, and stops at any failure.
pub fn Notebook.run_selected(edit self, take left: List<Text>) {
  var shown = Set<MissingInput>()
  loop {
    plan = @sheet.plan_selected(left)
    warn(plan, edit shown)
    step = plan.steps.first() else return
    match step {
      :run(id) => {
        if not @run(id) { return }
        left.retain(other => other != id)
      }
      :remove(name) => @remove(name)
    }
  }
}

fn warn(plan: Plan, edit shown: Set<MissingInput>) {
  for input in plan.missing {
    if shown.add(input) { Console.print("  warning: {input}") }
  }
}

fn Notebook.remove(edit self, name: Str) {
  @variables.swap_remove(name)
  @sheet.record_outside_write(name, none)
  Console.print("  {name} is removed")
}

// If so, the plan didn't know that the block needs it, and the next plan will restore it.
fn Notebook.had_wrong_input(self, id: Str) -> Bool {
  @sheet.stale_blocks().any(block => {
    block.id == id and block.reasons.any(reason => reason is :bad_read(_))
  })
}
