// There may be several ways to undefine a variable, so a step that stands in for another may appear
// when a host plans again. The new plan may only add that step, and what it calls for.

import worksheets { Step }
import ./notebook { Notebook }
import ./sessions { Kind, each_session, expect_restored, with_session }

// Whether this step removes a variable that one of these dropped steps would have removed.
pub fn stands_in_for(notebook: Notebook, step: Step, dropped: [Step]) -> Bool {
  dropped.any(other => removals(notebook, other).has_any(removals(notebook, step)))
}

fn removals(notebook: Notebook, step: Step) -> Set<Text> {
  match step {
    :run(id) => Set.of(notebook.cells[notebook.position_of(id)].will_remove)
    :remove(name) => Set.of([name])
  }
}

fn changes(notebook: Notebook, step: Step) -> Set<Text> {
  match step {
    :run(id) => notebook.cells[notebook.position_of(id)].may_write
    :remove(name) => Set.of([name])
  }
}

// A variable that has to be right at this position.
data Need { name: Text, at: Int }

fn needs(notebook: Notebook, step: Step) -> List<Need> {
  :run(id) = step else return []
  at = notebook.position_of(id)
  notebook.cells[at].may_read.map(name => Need { name, at })
}

fn runs_writer(notebook: Notebook, step: Step, need: Need) -> Bool {
  writer = notebook.writer_above(need.name, need.at) else return false
  step == :run(notebook.cells[writer].id)
}

fn meets(notebook: Notebook, step: Step, need: Need) -> Bool {
  runs_writer(notebook, step, need)
    or (step == :remove(need.name) and notebook.supplier_above(need.name, need.at) is none)
}

// Whether `cause` is a reason for the step at this index of the plan. That step has to restore an
// input that the cause would lack, read what the cause writes, or put right what the cause spoils.
fn calls_for(notebook: Notebook, cause: Step, plan: [Step], index: Int) -> Bool {
  step = plan[index]
  earlier = plan[..index]
  if not earlier.has(cause) {
    return needs(notebook, cause).any(need => {
      is_lacking = not notebook.has_input(need.name, need.at)
        or earlier.any(other => changes(notebook, other).has(need.name))
      is_lacking and meets(notebook, step, need)
    })
  }

  if needs(notebook, step).any(need => runs_writer(notebook, cause, need)) { return true }
  changed = changes(notebook, cause)
  later_needs = plan[index + 1..].flat_map(later => needs(notebook, later))
    + changed.map(name => Need { name, at: notebook.cells.size })
  later_needs.any(need => {
    is_removed_twice = [cause, step].all(each => removals(notebook, each).has(need.name))
    changed.has(need.name) and meets(notebook, step, need) and not is_removed_twice
  })
}

// Returns the steps that `next` adds to `rest`, apart from stand-ins and what their reruns call
// for.
fn added_work(notebook: Notebook, rest: [Step], next: [Step]) -> List<Step> {
  dropped = rest.filter(step => not next.has(step))
  var added = next.filter(step => not rest.has(step))
  stand_ins = added.filter(step => stands_in_for(notebook, step, dropped))
  added.retain(step => not stand_ins.has(step))
  var excused = stand_ins.filter(step => step is :run(_))
  while excused.pop() is some(cause) {
    added.retain(step => step != cause)
    for index, step in next {
      if added.has(step) and calls_for(notebook, cause, next, index) { excused.push(step) }
    }
  }

  added
}

fn expect_no_added_work(edit notebook: Notebook) {
  var steps = notebook.sheet.plan().steps
  while steps.first() is some(step) {
    notebook.take_step(step)
    next = notebook.sheet.plan().steps
    expect added_work(notebook, steps[1..], next) == []
    steps = next
  }

  expect_restored(notebook)
}

test "planning again after a step never adds work, unless a block does something unexpected" {
  each_session(each(Kind.predictable, :tidy), (edit notebook, edit _rng) => {
    expect_no_added_work(edit notebook)
  })
}

// A stand-in rarely calls for anything, so these sessions were found by a longer search. Here it
// needs an input, has a reader, spoils another block's input and leaves a leftover.
test "a rerun that stands in only adds the work that it calls for" {
  with_session(:tidy, each(64_355, 2_604, 5_241, 187_534), (edit notebook, edit _rng) => {
    expect_no_added_work(edit notebook)
  })
}
