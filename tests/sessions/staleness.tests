// Which blocks and variables are stale in a random session, and why.

import worksheets { StaleValue }
import ./notebook { Notebook, Origin, are_alike }
import ./sessions { Kind, each_session }

test "stale blocks and variables are just those that the spec's definition gives" {
  each_session(each(Kind.surprising, :strict_surprising, :hectic), (edit notebook, edit rng) => {
    for _ in 0..if notebook.options.overlaps { 30 } else { 10 } {
      notebook.act(edit rng)
      stale = notebook.sheet.stale_blocks()
      expect stale.all(block => not block.reasons.is_empty())
      for at, cell in notebook.cells {
        expect notebook.sheet.is_current(cell.id) == notebook.is_current(at)
        expect stale.any(block => block.id == cell.id) == not notebook.is_current(at)
      }

      bottom = notebook.cells.size
      invalid = notebook.values.keys().filter(name => {
        not notebook.is_valid(name, notebook.origins.get(name), bottom)
      })

      expect notebook.sheet.stale_variables().map(value => value.name).sorted() == invalid.sorted()
    }
  })
}

// Whether the problem says something true of this value, as seen from this position.
fn is_true(notebook: Notebook, stale: StaleValue, origin: Origin?, at: Int) -> Bool {
  cells = notebook.cells
  writer = notebook.writer_above(stale.name, at)
  if origin?.version is none {
    nearest = cells[writer else return false]
    has_removed = nearest.wrote.get(stale.name) is some(latest) and latest.version is none
    return stale.problem
      == if has_removed { :stale_writer(nearest.id) } else { :missed_writer(nearest.id) }
  }

  source = cells.find_where(cell => cell.number == origin?.author) else return match stale.problem {
    :from_deleted(_) => origin is some(known) and not known.is_from_console()
    :from_outside => origin is some(known) and known.is_from_console()
    else => false
  }

  author = cells[source]
  is_latest = author.wrote.get(stale.name) == origin
  is_running = notebook.job?.number == author.number
  match stale.problem {
    :from_deleted(_) | :from_outside => false
    :from_below(id) => id == author.id and source > at
    :from_itself => source == at
    :missed_writer(id) => writer == notebook.position_of(id) and source < notebook.position_of(id)
    :stale_writer(id) => id == author.id and writer == source and (is_latest or is_running)
    :outdated(id) =>
      id == author.id and source < at and (writer != source or not (is_latest or is_running))
  }
}

test "each reason that's given for a stale value is true" {
  each_session(each(Kind.hectic, :tidy_hectic), (edit notebook, edit rng) => {
    for _ in 0..20 {
      notebook.act(edit rng)
      for stale in notebook.sheet.stale_variables() {
        expect is_true(notebook, stale, notebook.origins.get(stale.name), notebook.cells.size)
      }

      for block in notebook.sheet.stale_blocks() {
        at = notebook.position_of(block.id)
        for reason in block.reasons {
          :bad_read(stale) = reason else continue
          inputs = notebook.cells[at].saw.filter(input => input.name == stale.name)
          if inputs.any(
            input => input.missed_own_write or not are_alike(input.origin, inputs[0].origin)
          ) {
            expect stale.problem is :from_outside
          } else {
            expect is_true(notebook, stale, inputs[0].origin, at)
          }
        }
      }
    }
  })
}

test "a stale block's reasons name each input that it got wrong once, and no other" {
  each_session(each(Kind.hectic, :tidy_hectic), (edit notebook, edit rng) => {
    for _ in 0..20 {
      notebook.act(edit rng)
      for block in notebook.sheet.stale_blocks() {
        named = block.reasons.filter_map(reason => {
          if reason is :bad_read(stale) { copy stale.name } else { none }
        })

        wrong = notebook.wrong_inputs(notebook.position_of(block.id))
        expect named.sorted() == wrong.keys().sorted()
      }
    }
  })
}

// A stale block might write anything when it next runs, so this stops at the first of those.
test "the outputs above the first stale block are those of a fresh run" {
  each_session(each(Kind.surprising, :strict_surprising, :hectic), (edit notebook, edit _rng) => {
    fresh = notebook.fresh_run()
    for at, cell in notebook.cells {
      if not notebook.sheet.is_current(cell.id) { break }
      expect cell.output == fresh.cells[at].output
    }
  })
}

test "declaring code that has run to its end changes no answer, whatever has happened since" {
  each_session(:hectic, (edit notebook, edit rng) => {
    for _ in 0..10 {
      notebook.act(edit rng)
      var sheet = copy notebook.sheet
      for cell in notebook.cells {
        if cell.has_finished_code { sheet.declare(cell.id, [], []) }
      }

      expect sheet.stale_blocks() == notebook.sheet.stale_blocks()
      expect sheet.plan() == notebook.sheet.plan()
    }
  })
}
