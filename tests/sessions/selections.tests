// Plans for the blocks that are selected in a random session.

import worksheets { Step }
import ./notebook { Notebook }
import ./sessions { Kind, each_session, keep_to_declarations, random_selection }

fn run_ids(steps: [Step]) -> List<Text> {
  steps.filter_map(step => if step is :run(id) { copy id } else { none })
}

test "a plan for a selection runs each selected block, and its blocks once each and in order" {
  each_session(:hectic, (edit notebook, edit rng) => {
    for _ in 0..10 {
      notebook.act(edit rng)
      selected = random_selection(notebook, edit rng)
      ids = run_ids(notebook.sheet.plan_selected(selected).steps)
      expect ids == notebook.sheet.ids().filter(id => selected.has(id) or ids.has(id))
    }
  })
}

fn has_its_inputs(notebook: Notebook, at: Int) -> Bool {
  notebook.cells[at].may_read.all(name => notebook.has_input(name, at))
}

// Takes the steps, and says whether each cell had its inputs when its turn came.
fn goes_well(notebook: Notebook, steps: [Step]) -> Bool {
  var trial = copy notebook
  for step in steps {
    if step is :run(id) and not has_its_inputs(trial, trial.position_of(id)) { return false }
    trial.take_step(step)
  }

  true
}

test "a plan for a selection gives each block its inputs, and adds no step that it could skip" {
  each_session(each(Kind.predictable, :tidy), (edit notebook, edit rng) => {
    for _ in 0..5 {
      notebook.act(edit rng)
      selected = random_selection(notebook, edit rng)
      steps = notebook.sheet.plan_selected(selected).steps
      expect goes_well(notebook, steps)

      var declared = copy notebook
      keep_to_declarations(edit declared)
      added = List
        .filled_by(steps.size, at => at)
        .filter(at => not (steps[at] is :run(id) and selected.has(id)))
      for chosen in 1..1 << added.size {
        var kept = copy steps
        for bit, at in reverse added {
          if ((chosen >> bit) & 1) == 1 { _ = kept.remove(at) }
        }

        expect not goes_well(declared, kept)
      }
    }
  })
}

test "running selected blocks of a worksheet that's all current gives them their fresh outputs" {
  each_session(each(Kind.predictable, :tidy), (edit notebook, edit rng) => {
    for step in notebook.sheet.plan().steps { notebook.take_step(step) }
    for step in notebook.sheet.plan_selected(random_selection(notebook, edit rng)).steps {
      notebook.take_step(step)
    }

    fresh = notebook.fresh_run()
    expect notebook.cells.map(cell => cell.output) == fresh.cells.map(cell => cell.output)
  })
}

// Follows the plans for a selection as README.md says, and returns the steps that it took.
fn run_selected(edit notebook: Notebook, take left: List<Text>) -> List<Step> {
  var taken = List<Step>()
  for _ in 0..100 {
    step = notebook.sheet.plan_selected(left).steps.first() else return taken
    if step is :run(id) { expect has_its_inputs(notebook, notebook.position_of(id)) }
    notebook.take_step(step)
    taken.push(step)
    :run(id) = step else continue
    if notebook.cells[notebook.position_of(id)].failed_on is not none { return taken }
    left.retain(other => other != id)
  }

  panic("the plans never end")
}

test "planning again for the rest of a selection takes just the first plan's steps" {
  each_session(each(Kind.predictable, :tidy), (edit notebook, edit rng) => {
    keep_to_declarations(edit notebook)
    selected = random_selection(notebook, edit rng)
    steps = notebook.sheet.plan_selected(selected).steps
    expect run_selected(edit notebook, selected) == steps
  })
}

test "planning again for the rest of a selection runs it all or meets a failure, despite surprises" {
  each_session(each(Kind.surprising, :strict_surprising, :hectic), (edit notebook, edit rng) => {
    for _ in 0..5 {
      notebook.act(edit rng)
      notebook.finish()
      selected = random_selection(notebook, edit rng)
      ids = run_ids(run_selected(edit notebook, selected))
      last = ids.last() else continue
      has_failed = notebook.cells[notebook.position_of(last)].failed_on is not none
      expect has_failed or selected.all(id => ids.has(id))
    }
  })
}
