// The plans of a random session have no step that they could do without.

import worksheets { Plan, Step }
import ./notebook { Notebook }
import ./programs { names }
import ./sessions { Kind, all_plans, each_session, keep_to_declarations }
import ./stand_ins { stands_in_for }

test "a plan only removes a variable that will be defined" {
  each_session(:tidy, (edit notebook, edit _rng) => {
    keep_to_declarations(edit notebook)
    for plan in all_plans(notebook) {
      var trial = copy notebook
      for step in plan.steps {
        if step is :remove(name) { expect trial.values.has(name) }
        trial.take_step(step)
      }
    }
  })
}

// The steps that remove those of the cell's inputs that nothing above it writes.
fn removals_before(notebook: Notebook, at: Int) -> List<Step> {
  notebook.cells[at].code.inputs()
    .filter(name => notebook.writer_above(name, at) is none)
    .map(name => Step.remove(name))
}

// Runs the cells whose bits are set, each after those removals.
fn after_running(notebook: Notebook, chosen: Int) -> Notebook {
  var trial = copy notebook
  for at in 0..notebook.cells.size {
    if ((chosen >> at) & 1) == 0 { continue }
    for step in removals_before(trial, at) { trial.take_step(step) }

    // A removal has no version to change, so here the rerun gives that variable a value instead.
    trial.cells[at].code.replace_removals()
    trial.run(at)
  }

  trial
}

// Whether no more reruns are needed. A variable that should be undefined can simply be removed.
fn is_restored(notebook: Notebook) -> Bool {
  bottom = notebook.cells.size
  written = names.filter(name => {
    writer = notebook.writer_above(name, bottom) else return false
    notebook.cells[writer].wrote.get(name)?.version is not none
  })

  (every at in 0..bottom { notebook.is_current(at) })
    and written.all(name => notebook.is_valid(name, notebook.origins.get(name), bottom))
}

// Whether the choice leaves out one of the plan's reruns. There may be several ways to undefine a
// variable, so it doesn't count if a removal for some other block stands in for one of those.
fn skips_a_step(notebook: Notebook, chosen: Int, plan: Plan) -> Bool {
  var skipped = List<Step>(), extra = List<Step>()
  for at, cell in notebook.cells {
    match (plan.steps.has(:run(cell.id)), (chosen >> at) & 1) {
      (true, 0) => skipped.push(:run(cell.id))
      (false, 1) => extra.append(removals_before(notebook, at))
      else => {}
    }
  }

  not skipped.is_empty() and not extra.any(step => stands_in_for(notebook, step, skipped))
}

// A plan has to allow for every rerun writing new versions, so the trials' reruns all do.
test "any choice of reruns that would work includes all of the plan's" {
  each_session(each(Kind.predictable, :tidy), (edit notebook, edit _rng) => {
    if notebook.options.hashes_values { return }
    plan = notebook.sheet.plan()
    block_plans = notebook.cells.map(cell => notebook.sheet.plan_for(cell.id))
    for chosen in 0..1 << notebook.cells.size {
      trial = after_running(notebook, chosen)
      if is_restored(trial) { expect not skips_a_step(notebook, chosen, plan) }
      for at, block_plan in block_plans {
        if trial.is_current(at) { expect not skips_a_step(notebook, chosen, block_plan) }
      }
    }
  })
}
