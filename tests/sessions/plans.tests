// Following the plans of a random session gives what a fresh run does.

import ./notebook { Notebook }
import ./sessions { Kind, each_session, expect_restored }

test "a whole plan runs each block on the right inputs, and ends as a fresh run does" {
  each_session(each(Kind.predictable, :tidy), (edit notebook, edit _rng) => {
    for step in notebook.sheet.plan().steps {
      notebook.take_step(step)
      if step is :run(id) { expect notebook.sheet.is_current(id) }
    }

    expect_restored(notebook)
  })
}

test "a plan that's made in the middle of a run is right once that run is interrupted" {
  each_session(:predictable, (edit notebook, edit rng) => {
    if notebook.cells.is_empty() { return }
    notebook.start_and_advance(rng.below(notebook.cells.size), edit rng)
    plan = notebook.sheet.plan()
    notebook.interrupt()
    for step in plan.steps { notebook.take_step(step) }
    expect_restored(notebook)
  })
}

test "planning again after each step ends as a fresh run does, despite surprises" {
  each_session(:surprising, (edit notebook, edit _rng) => {
    for _ in 0..100 {
      step = notebook.sheet.plan().steps.first() else break
      notebook.take_step(step)
    }

    expect_restored(notebook)
  })
}

// Plans again after each step, until the plan is empty or a cell fails on the right inputs. Returns
// that cell's position.
fn catch_up(edit notebook: Notebook) -> Int? {
  for _ in 0..100 {
    step = try notebook.sheet.plan().steps.first()
    notebook.take_step(step)
    :run(id) = step else continue
    at = notebook.position_of(id)

    // A host has only the package's word for this.
    reasons = notebook.sheet.stale_blocks().first_where(block => block.id == id)?.reasons else []
    had_wrong_input = reasons.any(reason => reason is :bad_read(_))
    expect had_wrong_input == not notebook.had_valid_inputs(at)

    // Only an unexpected read can give a cell a wrong input.
    if had_wrong_input {
      expect notebook.options.has_branches
    } else if notebook.cells[at].failed_on is not none {
      return at
    }
  }

  panic("the plans never end")
}

test "following the plans gets as far as a fresh run does, and fails just where it does" {
  each_session(each(Kind.strict, :strict_surprising, :hectic), (edit notebook, edit _rng) => {
    fresh = notebook.fresh_run()
    failure = catch_up(edit notebook)
    expect failure == fresh.cells.find_where(cell => cell.failed_on is not none)
    at = failure else return expect_restored(notebook)
    expect notebook.cells[at].failed_on == fresh.cells[at].failed_on
    expect every above in 0..at { notebook.cells[above].output == fresh.cells[above].output }
    expect notebook.sheet.stale_blocks()[0].id == notebook.cells[at].id
  })
}

test "a plan for one block runs each block on the right inputs, and gives it its fresh output" {
  each_session(each(Kind.predictable, :tidy), (edit notebook, edit _rng) => {
    fresh = notebook.fresh_run()
    for at, cell in notebook.cells {
      var trial = copy notebook
      for step in notebook.sheet.plan_for(cell.id).steps {
        trial.take_step(step)
        if step is :run(id) { expect trial.sheet.is_current(id) }
      }

      expect trial.is_current(at) and trial.cells[at].output == fresh.cells[at].output
    }
  })
}

test "planning again for one block makes it current, despite surprises" {
  each_session(:surprising, (edit notebook, edit _rng) => {
    for at, cell in notebook.cells {
      var trial = copy notebook
      for _ in 0..100 {
        step = trial.sheet.plan_for(cell.id).steps.first() else break
        trial.take_step(step)
      }

      expect trial.is_current(at)
    }
  })
}
