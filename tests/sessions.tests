// Tries the package on many random sessions of a real notebook.

import random
import worksheets { Plan, StaleValue, Step, Worksheet }
import ./notebook { Notebook, Options, Origin, are_alike, messy_notebook }
import ./programs { names }

// In a predictable session, the package is told just what each block will read and write. In a
// strict one, code may fail on an undefined variable. In a hectic one, the user also edits, moves,
// deletes and uses the console while a cell runs. In a tidy one, code often removes variables.
table Kind          | is_predictable: Bool | is_strict: Bool | overlaps: Bool | is_tidy: Bool {
  predictable       | true                 | false           | false          | false
  tidy              | true                 | false           | false          | true
  surprising        | false                | false           | false          | false
  strict            | true                 | true            | false          | false
  strict_surprising | false                | true            | false          | false
  hectic            | false                | true            | true           | false
  tidy_hectic       | false                | true            | true           | true
}

fn each_session(kind: Kind, check: fn(edit Notebook, edit random.Rng)) {
  for seed in 0..1000 {
    var rng = random.new(u64(seed))
    options = Options {
      hashes_values: seed % 2 == 0,
      has_branches: not kind.is_predictable,
      declares: kind.is_predictable or seed % 3 == 0,
      can_fail: kind.is_strict,
      is_tidy: kind.is_tidy,
      overlaps: kind.overlaps,
    }

    var notebook = messy_notebook(edit rng, options)
    check(edit notebook, edit rng)
  }
}

test "stale blocks and variables are just those that the spec's definition gives" {
  each_session(each(Kind.surprising, :strict_surprising, :hectic), (edit notebook, edit rng) => {
    for _ in 0..if notebook.options.overlaps { 30 } else { 10 } {
      notebook.act(edit rng)
      stale = notebook.sheet.stale_blocks()
      expect stale.all(block => not block.reasons.is_empty())
      for at, cell in notebook.cells {
        expect notebook.sheet.is_current(cell.id) == notebook.is_current(at)
        expect stale.any(block => block.id == cell.id) == not notebook.is_current(at)
      }

      bottom = notebook.cells.size
      invalid = notebook.values.keys().filter(name => {
        not notebook.is_valid(name, notebook.origins.get(name), bottom)
      })

      expect notebook.sheet.stale_variables().map(value => value.name).sorted() == invalid.sorted()
    }
  })
}

// Whether the problem says something true of this value, as seen from this position.
fn is_true(notebook: Notebook, stale: StaleValue, origin: Origin?, at: Int) -> Bool {
  cells = notebook.cells
  writer = notebook.writer_above(stale.name, at)
  if origin?.version is none {
    nearest = cells[writer else return false]
    has_removed = nearest.wrote.get(stale.name) is some(latest) and latest.version is none
    return stale.problem
      == if has_removed { :stale_writer(nearest.id) } else { :missed_writer(nearest.id) }
  }

  source = cells.find_where(cell => cell.number == origin?.author) else return match stale.problem {
    :from_deleted(_) => origin is some(known) and not known.is_from_console()
    :from_outside => origin is some(known) and known.is_from_console()
    else => false
  }

  author = cells[source]
  is_latest = author.wrote.get(stale.name) == origin
  is_running = notebook.job?.number == author.number
  match stale.problem {
    :from_deleted(_) | :from_outside => false
    :from_below(id) => id == author.id and source > at
    :from_itself => source == at
    :missed_writer(id) => writer == notebook.position_of(id) and source < notebook.position_of(id)
    :stale_writer(id) => id == author.id and writer == source and (is_latest or is_running)
    :outdated(id) =>
      id == author.id and source < at and (writer != source or not (is_latest or is_running))
  }
}

test "each reason that's given for a stale value is true" {
  each_session(each(Kind.hectic, :tidy_hectic), (edit notebook, edit rng) => {
    for _ in 0..20 {
      notebook.act(edit rng)
      for stale in notebook.sheet.stale_variables() {
        expect is_true(notebook, stale, notebook.origins.get(stale.name), notebook.cells.size)
      }

      for block in notebook.sheet.stale_blocks() {
        at = notebook.position_of(block.id)
        for reason in block.reasons {
          :bad_read(stale) = reason else continue
          inputs = notebook.cells[at].saw.filter(input => input.name == stale.name)
          if inputs.any(
            input => input.missed_own_write or not are_alike(input.origin, inputs[0].origin)
          ) {
            expect stale.problem is :from_outside
          } else {
            expect is_true(notebook, stale, inputs[0].origin, at)
          }
        }
      }
    }
  })
}

test "a stale block's reasons name each input that it got wrong once, and no other" {
  each_session(each(Kind.hectic, :tidy_hectic), (edit notebook, edit rng) => {
    for _ in 0..20 {
      notebook.act(edit rng)
      for block in notebook.sheet.stale_blocks() {
        named = block.reasons.filter_map(reason => {
          if reason is :bad_read(stale) { copy stale.name } else { none }
        })

        wrong = notebook.wrong_inputs(notebook.position_of(block.id))
        expect named.sorted() == wrong.keys().sorted()
      }
    }
  })
}

// A stale block might write anything when it next runs, so this stops at the first of those.
test "the outputs above the first stale block are those of a fresh run" {
  each_session(each(Kind.surprising, :strict_surprising, :hectic), (edit notebook, edit _rng) => {
    fresh = notebook.fresh_run()
    for at, cell in notebook.cells {
      if not notebook.sheet.is_current(cell.id) { break }
      expect cell.output == fresh.cells[at].output
    }
  })
}

fn expect_restored(notebook: Notebook) {
  fresh = notebook.fresh_run()
  expect notebook.cells.map(cell => cell.output) == fresh.cells.map(cell => cell.output)
  expect notebook.values == fresh.values
  expect notebook.sheet.stale_blocks() == [] and notebook.sheet.stale_variables() == []
  expect notebook.sheet.plan().steps == []
}

test "a whole plan runs each block on the right inputs, and ends as a fresh run does" {
  each_session(each(Kind.predictable, :tidy), (edit notebook, edit _rng) => {
    for step in notebook.sheet.plan().steps {
      notebook.take_step(step)
      if step is :run(id) { expect notebook.sheet.is_current(id) }
    }

    expect_restored(notebook)
  })
}

test "a plan that's made in the middle of a run is right once that run is interrupted" {
  each_session(:predictable, (edit notebook, edit rng) => {
    if notebook.cells.is_empty() { return }
    notebook.start_and_advance(rng.below(notebook.cells.size), edit rng)
    plan = notebook.sheet.plan()
    notebook.interrupt()
    for step in plan.steps { notebook.take_step(step) }
    expect_restored(notebook)
  })
}

// Whether this step removes a variable that one of these dropped steps would have removed.
fn stands_in_for(notebook: Notebook, step: Step, dropped: [Step]) -> Bool {
  dropped.any(other => removals(notebook, other).has_any(removals(notebook, step)))
}

fn removals(notebook: Notebook, step: Step) -> Set<Text> {
  match step {
    :run(id) => Set.of(notebook.cells[notebook.position_of(id)].will_remove)
    :remove(name) => Set.of([name])
  }
}

test "planning again after a step never adds work, unless a block does something unexpected" {
  each_session(each(Kind.predictable, :tidy), (edit notebook, edit _rng) => {
    var steps = notebook.sheet.plan().steps
    while steps.first() is some(step) {
      notebook.take_step(step)
      next = notebook.sheet.plan().steps
      dropped = steps[1..].filter(later => not next.has(later))
      added = next.filter(later => not steps[1..].has(later))
      stand_ins = added.filter(later => stands_in_for(notebook, later, dropped))

      // A block that stands in may need its own inputs restored.
      expect added == stand_ins or stand_ins.any(later => later is :run(_))
      steps = next
    }

    expect_restored(notebook)
  })
}

test "planning again after each step ends as a fresh run does, despite surprises" {
  each_session(:surprising, (edit notebook, edit _rng) => {
    for _ in 0..100 {
      step = notebook.sheet.plan().steps.first() else break
      notebook.take_step(step)
    }

    expect_restored(notebook)
  })
}

// Plans again after each step, until the plan is empty or a cell fails on the right inputs. Returns
// that cell's position.
fn catch_up(edit notebook: Notebook) -> Int? {
  for _ in 0..100 {
    step = try notebook.sheet.plan().steps.first()
    notebook.take_step(step)
    :run(id) = step else continue
    at = notebook.position_of(id)

    // A host has only the package's word for this.
    reasons = notebook.sheet.stale_blocks().first_where(block => block.id == id)?.reasons else []
    had_wrong_input = reasons.any(reason => reason is :bad_read(_))
    expect had_wrong_input == not notebook.had_valid_inputs(at)

    // Only an unexpected read can give a cell a wrong input.
    if had_wrong_input {
      expect notebook.options.has_branches
    } else if notebook.cells[at].failed_on is not none {
      return at
    }
  }

  panic("the plans never end")
}

test "following the plans gets as far as a fresh run does, and fails just where it does" {
  each_session(each(Kind.strict, :strict_surprising, :hectic), (edit notebook, edit _rng) => {
    fresh = notebook.fresh_run()
    failure = catch_up(edit notebook)
    expect failure == fresh.cells.find_where(cell => cell.failed_on is not none)
    at = failure else return expect_restored(notebook)
    expect notebook.cells[at].failed_on == fresh.cells[at].failed_on
    expect every above in 0..at { notebook.cells[above].output == fresh.cells[above].output }
    expect notebook.sheet.stale_blocks()[0].id == notebook.cells[at].id
  })
}

test "a plan for one block runs each block on the right inputs, and gives it its fresh output" {
  each_session(each(Kind.predictable, :tidy), (edit notebook, edit _rng) => {
    fresh = notebook.fresh_run()
    for at, cell in notebook.cells {
      var trial = copy notebook
      for step in notebook.sheet.plan_for(cell.id).steps {
        trial.take_step(step)
        if step is :run(id) { expect trial.sheet.is_current(id) }
      }

      expect trial.is_current(at) and trial.cells[at].output == fresh.cells[at].output
    }
  })
}

test "planning again for one block makes it current, despite surprises" {
  each_session(:surprising, (edit notebook, edit _rng) => {
    for at, cell in notebook.cells {
      var trial = copy notebook
      for _ in 0..100 {
        step = trial.sheet.plan_for(cell.id).steps.first() else break
        trial.take_step(step)
      }

      expect trial.is_current(at)
    }
  })
}

// Some of the cells' ids, in any order and perhaps with repeats.
fn random_selection(notebook: Notebook, edit rng: random.Rng) -> List<Text> {
  cells = notebook.cells
  List.filled_by(min(cells.size, 1 + rng.below(4)), _ => copy cells[rng.below(cells.size)].id)
}

// The plan for the whole notebook, the plan for each cell, and the plan for a selection.
fn all_plans(notebook: Notebook) -> List<Plan> {
  var rng = random.new(u64(notebook.write_count))
  sheet = notebook.sheet
  selected = sheet.plan_selected(random_selection(notebook, edit rng))
  [sheet.plan()] + notebook.cells.map(cell => sheet.plan_for(cell.id)) + [selected]
}

test "a plan warns of just the inputs that the rule gives, once each and from the top down" {
  each_session(each(Kind.surprising, :strict_surprising, :hectic), (edit notebook, edit rng) => {
    for _ in 0..3 {
      notebook.act(edit rng)
      for plan in all_plans(notebook) {
        wanted = notebook.warnings(plan.steps)
        expect Set.of(plan.missing) == Set.of(wanted)
        expect plan.missing.map(input => input.block) == wanted.map(input => input.block)
      }
    }
  })
}

test "if each edit is declared, a plan only warns of what a block's present code can read" {
  each_session(:hectic, (edit notebook, edit rng) => {
    if not notebook.options.declares { return }
    for _ in 0..30 {
      notebook.act(edit rng)
      for input in notebook.sheet.plan().missing {
        code = notebook.cells[notebook.position_of(input.block)].code
        expect code.statements.any(each => each.name == input.name and each.action is :load | :need)
      }
    }
  })
}

test "warnings follow the rule when only some of the edits during a run are declared" {
  each_session(:hectic, (edit notebook, edit rng) => {
    if notebook.cells.is_empty() { return }
    notebook.options.declares_some = true
    at = rng.below(notebook.cells.size)
    notebook.start_and_advance(at, edit rng)
    for _ in 0..3 { notebook.rewrite(at, notebook.new_code(edit rng)) }
    if rng.below(2) == 0 { notebook.finish() } else { notebook.interrupt() }
    plan = notebook.sheet.plan()
    expect Set.of(plan.missing) == Set.of(notebook.warnings(plan.steps))
  })
}

test "declaring code that has run to its end changes no answer, whatever has happened since" {
  each_session(:hectic, (edit notebook, edit rng) => {
    for _ in 0..10 {
      notebook.act(edit rng)
      var sheet = copy notebook.sheet
      for cell in notebook.cells {
        if cell.has_finished_code { sheet.declare(cell.id, [], []) }
      }

      expect sheet.stale_blocks() == notebook.sheet.stale_blocks()
      expect sheet.plan() == notebook.sheet.plan()
    }
  })
}

fn warns_of(plan: Plan, id: Str, name: Str) -> Bool {
  plan.missing.any(input => input.block == id and input.name == name)
}

// A host that plans again after each step always gets this last chance to warn its user.
test "a plan warns of just the needed inputs that its first step would find undefined" {
  each_session(each(Kind.strict, :strict_surprising, :hectic), (edit notebook, edit _rng) => {
    for _ in 0..10 {
      for plan in all_plans(notebook) {
        some(:run(id)) = plan.steps.first() else continue
        cell = notebook.cells[notebook.position_of(id)]
        for name in names {
          is_needed = cell.may_read.has(name) and not cell.did_without.has(name)
          expect warns_of(plan, id, name) == (is_needed and not notebook.values.has(name))
        }
      }

      notebook.take_step(notebook.sheet.plan().steps.first() else break)
    }
  })
}

// Whether the variable's nearest writer above this block has code that has only been declared. A
// declaration doesn't say whether that's a removal.
fn is_only_declared(notebook: Notebook, id: Str, name: Str) -> Bool {
  writer = notebook.writer_above(name, notebook.position_of(id)) else return false
  not notebook.cells[writer].has_finished_code
}

// A declaration makes a removal look like a write, so this has such code do just what it said.
fn keep_to_declarations(edit notebook: Notebook) {
  for edit cell in notebook.cells {
    if not cell.has_finished_code { cell.code.replace_removals() }
  }
}

// This goes by what the kernel holds when the block's turn comes, and not by who writes what.
test "following a plan leaves a block without an input it needs just when the plan said so" {
  each_session(each(Kind.predictable, :tidy), (edit notebook, edit _rng) => {
    for plan in all_plans(notebook) {
      var trial = copy notebook
      for step in plan.steps {
        if step is :run(id) and trial.cells.first_where(cell => cell.id == id) is some(cell) {
          for name in cell.code.inputs() {
            is_lacking = not trial.values.has(name) and not cell.did_without.has(name)
            is_due = is_lacking and not is_only_declared(notebook, id, name)
            expect warns_of(plan, id, name) == is_due
          }
        }

        trial.take_step(step)
      }
    }
  })
}

test "a block that fails for want of an input was warned of, and still is afterward" {
  each_session(:strict, (edit notebook, edit _rng) => {
    for plan in all_plans(notebook) {
      var trial = copy notebook
      for step in plan.steps {
        trial.take_step(step)
        :run(id) = step else continue
        cell = trial.cells[trial.position_of(id)]
        name = cell.failed_on else continue
        if cell.wrote.has(name) { break }  // It removed the variable itself.

        // There's no warning if older code did without it.
        is_due = not cell.did_without.has(name)
        expect warns_of(plan, id, name) == (is_due and not is_only_declared(notebook, id, name))
        expect warns_of(trial.sheet.plan(), id, name) == is_due
        break
      }
    }
  })
}

test "a plan only removes a variable that will be defined" {
  each_session(:tidy, (edit notebook, edit _rng) => {
    keep_to_declarations(edit notebook)
    for plan in all_plans(notebook) {
      var trial = copy notebook
      for step in plan.steps {
        if step is :remove(name) { expect trial.values.has(name) }
        trial.take_step(step)
      }
    }
  })
}

// The steps that remove those of the cell's inputs that nothing above it writes.
fn removals_before(notebook: Notebook, at: Int) -> List<Step> {
  notebook.cells[at].code.inputs()
    .filter(name => notebook.writer_above(name, at) is none)
    .map(name => Step.remove(name))
}

// Runs the cells whose bits are set, each after those removals.
fn after_running(notebook: Notebook, chosen: Int) -> Notebook {
  var trial = copy notebook
  for at in 0..notebook.cells.size {
    if ((chosen >> at) & 1) == 0 { continue }
    for step in removals_before(trial, at) { trial.take_step(step) }

    // A removal has no version to change, so here the rerun gives that variable a value instead.
    trial.cells[at].code.replace_removals()
    trial.run(at)
  }

  trial
}

// Whether no more reruns are needed. A variable that should be undefined can simply be removed.
fn is_restored(notebook: Notebook) -> Bool {
  bottom = notebook.cells.size
  written = names.filter(name => {
    writer = notebook.writer_above(name, bottom) else return false
    notebook.cells[writer].wrote.get(name)?.version is not none
  })

  (every at in 0..bottom { notebook.is_current(at) })
    and written.all(name => notebook.is_valid(name, notebook.origins.get(name), bottom))
}

// Whether the choice leaves out one of the plan's reruns. There may be several ways to undefine a
// variable, so it doesn't count if a removal for some other block stands in for one of those.
fn skips_a_step(notebook: Notebook, chosen: Int, plan: Plan) -> Bool {
  var skipped = List<Step>(), extra = List<Step>()
  for at, cell in notebook.cells {
    match (plan.steps.has(:run(cell.id)), (chosen >> at) & 1) {
      (true, 0) => skipped.push(:run(cell.id))
      (false, 1) => extra.append(removals_before(notebook, at))
      else => {}
    }
  }

  not skipped.is_empty() and not extra.any(step => stands_in_for(notebook, step, skipped))
}

// A plan has to allow for every rerun writing new versions, so the trials' reruns all do.
test "any choice of reruns that would work includes all of the plan's" {
  each_session(each(Kind.predictable, :tidy), (edit notebook, edit _rng) => {
    if notebook.options.hashes_values { return }
    plan = notebook.sheet.plan()
    block_plans = notebook.cells.map(cell => notebook.sheet.plan_for(cell.id))
    for chosen in 0..1 << notebook.cells.size {
      trial = after_running(notebook, chosen)
      if is_restored(trial) { expect not skips_a_step(notebook, chosen, plan) }
      for at, block_plan in block_plans {
        if trial.is_current(at) { expect not skips_a_step(notebook, chosen, block_plan) }
      }
    }
  })
}

fn run_ids(steps: [Step]) -> List<Text> {
  steps.filter_map(step => if step is :run(id) { copy id } else { none })
}

test "a plan for a selection runs each selected block, and its blocks once each and in order" {
  each_session(:hectic, (edit notebook, edit rng) => {
    for _ in 0..10 {
      notebook.act(edit rng)
      selected = random_selection(notebook, edit rng)
      ids = run_ids(notebook.sheet.plan_selected(selected).steps)
      expect ids == notebook.sheet.ids().filter(id => selected.has(id) or ids.has(id))
    }
  })
}

// Whether the kernel has each of the cell's inputs from the nearest writer above, stale or not, and
// has it undefined just if there's no such writer or it's expected to remove it.
fn has_its_inputs(notebook: Notebook, at: Int) -> Bool {
  notebook.cells[at].may_read.all(name => {
    if notebook.supplier_above(name, at) is some(writer) {
      notebook.values.has(name) and notebook.origins[name].author == notebook.cells[writer].number
    } else {
      not notebook.values.has(name)
    }
  })
}

// Takes the steps, and says whether each cell had its inputs when its turn came.
fn goes_well(notebook: Notebook, steps: [Step]) -> Bool {
  var trial = copy notebook
  for step in steps {
    if step is :run(id) and not has_its_inputs(trial, trial.position_of(id)) { return false }
    trial.take_step(step)
  }

  true
}

test "a plan for a selection gives each block its inputs, and adds no step that it could skip" {
  each_session(each(Kind.predictable, :tidy), (edit notebook, edit rng) => {
    for _ in 0..5 {
      notebook.act(edit rng)
      selected = random_selection(notebook, edit rng)
      steps = notebook.sheet.plan_selected(selected).steps
      expect goes_well(notebook, steps)

      var declared = copy notebook
      keep_to_declarations(edit declared)
      added = List
        .filled_by(steps.size, at => at)
        .filter(at => not (steps[at] is :run(id) and selected.has(id)))
      for chosen in 1..1 << added.size {
        var kept = copy steps
        for bit, at in reverse added {
          if ((chosen >> bit) & 1) == 1 { _ = kept.remove(at) }
        }

        expect not goes_well(declared, kept)
      }
    }
  })
}

test "running selected blocks of a worksheet that's all current gives them their fresh outputs" {
  each_session(each(Kind.predictable, :tidy), (edit notebook, edit rng) => {
    for step in notebook.sheet.plan().steps { notebook.take_step(step) }
    for step in notebook.sheet.plan_selected(random_selection(notebook, edit rng)).steps {
      notebook.take_step(step)
    }

    fresh = notebook.fresh_run()
    expect notebook.cells.map(cell => cell.output) == fresh.cells.map(cell => cell.output)
  })
}

// Follows the plans for a selection as README.md says, and returns the steps that it took.
fn run_selected(edit notebook: Notebook, take left: List<Text>) -> List<Step> {
  var taken = List<Step>()
  for _ in 0..100 {
    step = notebook.sheet.plan_selected(left).steps.first() else return taken
    if step is :run(id) { expect has_its_inputs(notebook, notebook.position_of(id)) }
    notebook.take_step(step)
    taken.push(step)
    :run(id) = step else continue
    if notebook.cells[notebook.position_of(id)].failed_on is not none { return taken }
    left.retain(other => other != id)
  }

  panic("the plans never end")
}

test "planning again for the rest of a selection takes just the first plan's steps" {
  each_session(each(Kind.predictable, :tidy), (edit notebook, edit rng) => {
    keep_to_declarations(edit notebook)
    selected = random_selection(notebook, edit rng)
    steps = notebook.sheet.plan_selected(selected).steps
    expect run_selected(edit notebook, selected) == steps
  })
}

test "planning again for the rest of a selection runs it all or meets a failure, despite surprises" {
  each_session(each(Kind.surprising, :strict_surprising, :hectic), (edit notebook, edit rng) => {
    for _ in 0..5 {
      notebook.act(edit rng)
      notebook.finish()
      selected = random_selection(notebook, edit rng)
      ids = run_ids(run_selected(edit notebook, selected))
      last = ids.last() else continue
      has_failed = notebook.cells[notebook.position_of(last)].failed_on is not none
      expect has_failed or selected.all(id => ids.has(id))
    }
  })
}

fn expect_same_answers(sheet: Worksheet, other: Worksheet) {
  expect sheet.ids() == other.ids()
  expect sheet.stale_blocks() == other.stale_blocks()
  expect sheet.stale_variables() == other.stale_variables()
  expect sheet.plan() == other.plan()
  for id in sheet.ids() {
    expect sheet.is_current(id) == other.is_current(id) and sheet.plan_for(id) == other.plan_for(id)
    expect sheet.plan_selected([id]) == other.plan_selected([id])
  }
}

test "a worksheet that's reopened again and again answers like one that was told of each change" {
  set_time_limit(120s)
  each_session(:hectic, (edit told, edit rng) => {
    // The same random numbers have the two users do the same things.
    var reopened = copy told, same_rng = copy rng
    for turn in 1..=24 {
      if turn % 7 == 0 {
        _ = told.close_and_reopen(edit rng)
        reopened.sheet = reopened.close_and_reopen(edit same_rng)
      } else {
        told.act(edit rng)
        reopened.act(edit same_rng)
      }

      expect_same_answers(reopened.sheet, told.sheet)
    }
  })
}
