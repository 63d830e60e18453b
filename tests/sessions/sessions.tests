// Makes the random sessions of a real notebook that the tests in this folder are tried on.

import random
import worksheets { Plan }
import ./notebook { Notebook, Options, messy_notebook }

// In a predictable session, the package is told just what each block will read and write. In a
// strict one, code may fail on an undefined variable. In a hectic one, the user also edits, moves,
// deletes and uses the console while a cell runs. In a tidy one, code often removes variables.
pub table Kind      | is_predictable: Bool | is_strict: Bool | overlaps: Bool | is_tidy: Bool {
  predictable       | true                 | false           | false          | false
  tidy              | true                 | false           | false          | true
  surprising        | false                | false           | false          | false
  strict            | true                 | true            | false          | false
  strict_surprising | false                | true            | false          | false
  hectic            | false                | true            | true           | false
  tidy_hectic       | false                | true            | true           | true
}

pub fn each_session(kind: Kind, check: fn(edit Notebook, edit random.Rng)) {
  for seed in 0..1000 { with_session(kind, seed, check) }
}

pub fn with_session(kind: Kind, seed: Int, check: fn(edit Notebook, edit random.Rng)) {
  var rng = random.new(u64(seed))
  options = Options {
    hashes_values: seed % 2 == 0,
    has_branches: not kind.is_predictable,
    declares: kind.is_predictable or seed % 3 == 0,
    can_fail: kind.is_strict,
    is_tidy: kind.is_tidy,
    overlaps: kind.overlaps,
  }

  var notebook = messy_notebook(edit rng, options)
  check(edit notebook, edit rng)
}

// Some of the cells' ids, in any order and perhaps with repeats.
pub fn random_selection(notebook: Notebook, edit rng: random.Rng) -> List<Text> {
  cells = notebook.cells
  List.filled_by(min(cells.size, 1 + rng.below(4)), _ => copy cells[rng.below(cells.size)].id)
}

// The plan for the whole notebook, the plan for each cell, and the plan for a selection.
pub fn all_plans(notebook: Notebook) -> List<Plan> {
  var rng = random.new(u64(notebook.write_count))
  sheet = notebook.sheet
  selected = sheet.plan_selected(random_selection(notebook, edit rng))
  [sheet.plan()] + notebook.cells.map(cell => sheet.plan_for(cell.id)) + [selected]
}

// A declaration makes a removal look like a write, so this has such code do just what it said.
pub fn keep_to_declarations(edit notebook: Notebook) {
  for edit cell in notebook.cells {
    if not cell.has_finished_code { cell.code.replace_removals() }
  }
}

pub fn expect_restored(notebook: Notebook) {
  fresh = notebook.fresh_run()
  expect notebook.cells.map(cell => cell.output) == fresh.cells.map(cell => cell.output)
  expect notebook.values == fresh.values
  expect notebook.sheet.stale_blocks() == [] and notebook.sheet.stale_variables() == []
  expect notebook.sheet.plan().steps == []
}
