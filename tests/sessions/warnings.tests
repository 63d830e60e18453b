// Which inputs the plans of a random session warn of.

import worksheets { Plan }
import ./notebook { Notebook }
import ./programs { names }
import ./sessions { Kind, all_plans, each_session }

test "a plan warns of just the inputs that the rule gives, once each and from the top down" {
  each_session(each(Kind.surprising, :strict_surprising, :hectic), (edit notebook, edit rng) => {
    for _ in 0..3 {
      notebook.act(edit rng)
      for plan in all_plans(notebook) {
        wanted = notebook.warnings(plan.steps)
        expect Set.of(plan.missing) == Set.of(wanted)
        expect plan.missing.map(input => input.block) == wanted.map(input => input.block)
      }
    }
  })
}

test "if each edit is declared, a plan only warns of what a block's present code can read" {
  each_session(:hectic, (edit notebook, edit rng) => {
    if not notebook.options.declares { return }
    for _ in 0..30 {
      notebook.act(edit rng)
      for input in notebook.sheet.plan().missing {
        code = notebook.cells[notebook.position_of(input.block)].code
        expect code.statements.any(each => each.name == input.name and each.action is :load | :need)
      }
    }
  })
}

test "warnings follow the rule when only some of the edits during a run are declared" {
  each_session(:hectic, (edit notebook, edit rng) => {
    if notebook.cells.is_empty() { return }
    notebook.options.declares_some = true
    at = rng.below(notebook.cells.size)
    notebook.start_and_advance(at, edit rng)
    for _ in 0..3 { notebook.rewrite(at, notebook.new_code(edit rng)) }
    if rng.below(2) == 0 { notebook.finish() } else { notebook.interrupt() }
    plan = notebook.sheet.plan()
    expect Set.of(plan.missing) == Set.of(notebook.warnings(plan.steps))
  })
}

fn warns_of(plan: Plan, id: Str, name: Str) -> Bool {
  plan.missing.any(input => input.block == id and input.name == name)
}

// A host that plans again after each step always gets this last chance to warn its user.
test "a plan warns of just the needed inputs that its first step would find undefined" {
  each_session(each(Kind.strict, :strict_surprising, :hectic), (edit notebook, edit _rng) => {
    for _ in 0..10 {
      for plan in all_plans(notebook) {
        some(:run(id)) = plan.steps.first() else continue
        cell = notebook.cells[notebook.position_of(id)]
        for name in names {
          is_needed = cell.may_read.has(name) and not cell.did_without.has(name)
          expect warns_of(plan, id, name) == (is_needed and not notebook.values.has(name))
        }
      }

      notebook.take_step(notebook.sheet.plan().steps.first() else break)
    }
  })
}

// Whether the variable's nearest writer above this block has code that has only been declared. A
// declaration doesn't say whether that's a removal.
fn is_only_declared(notebook: Notebook, id: Str, name: Str) -> Bool {
  writer = notebook.writer_above(name, notebook.position_of(id)) else return false
  not notebook.cells[writer].has_finished_code
}

// This goes by what the kernel holds when the block's turn comes, and not by who writes what.
test "following a plan leaves a block without an input it needs just when the plan said so" {
  each_session(each(Kind.predictable, :tidy), (edit notebook, edit _rng) => {
    for plan in all_plans(notebook) {
      var trial = copy notebook
      for step in plan.steps {
        if step is :run(id) and trial.cells.first_where(cell => cell.id == id) is some(cell) {
          for name in cell.code.inputs() {
            is_lacking = not trial.values.has(name) and not cell.did_without.has(name)
            is_due = is_lacking and not is_only_declared(notebook, id, name)
            expect warns_of(plan, id, name) == is_due
          }
        }

        trial.take_step(step)
      }
    }
  })
}

test "a block that fails for want of an input was warned of, and still is afterward" {
  each_session(:strict, (edit notebook, edit _rng) => {
    for plan in all_plans(notebook) {
      var trial = copy notebook
      for step in plan.steps {
        trial.take_step(step)
        :run(id) = step else continue
        cell = trial.cells[trial.position_of(id)]
        name = cell.failed_on else continue
        if cell.wrote.has(name) { break }  // It removed the variable itself.

        // There's no warning if older code did without it.
        is_due = not cell.did_without.has(name)
        expect warns_of(plan, id, name) == (is_due and not is_only_declared(notebook, id, name))
        expect warns_of(trial.sheet.plan(), id, name) == is_due
        break
      }
    }
  })
}
