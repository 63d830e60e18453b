// Tries the package on many random sessions of a real notebook.

import random
import ./notebook { Notebook, Options, messy_notebook }

fn each_session(has_branches: Bool, check: fn(edit Notebook, edit random.Rng)) {
  for seed in 0..1000 {
    var rng = random.new(u64(seed))
    var notebook = messy_notebook(edit rng, Options { hashes_values: seed % 2 == 0, has_branches })
    check(edit notebook, edit rng)
  }
}

test "stale blocks and variables are just those that the spec's definition gives" {
  each_session(true, (edit notebook, edit rng) => {
    for _ in 0..10 {
      notebook.act(edit rng)
      stale = notebook.sheet.stale_blocks()
      expect stale.all(block => not block.reasons.is_empty())
      for at, cell in notebook.cells {
        expect notebook.sheet.is_current(cell.id) == notebook.is_current(at)
        expect stale.any(block => block.id == cell.id) == not notebook.is_current(at)
      }

      bottom = notebook.cells.size
      invalid = notebook.values.keys().filter(name => {
        not notebook.is_valid(name, notebook.stamps.get(name), bottom)
      })

      expect notebook.sheet.stale_variables().map(value => value.name).sorted() == invalid.sorted()
    }
  })
}

// A stale block might write anything when it next runs, so this stops at the first of those.
test "the outputs above the first stale block are those of a fresh run" {
  each_session(true, (edit notebook, edit _rng) => {
    fresh = notebook.fresh_run()
    for at, cell in notebook.cells {
      if not notebook.sheet.is_current(cell.id) { break }
      expect cell.output == fresh.cells[at].output
    }
  })
}
