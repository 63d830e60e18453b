import random
import system { FakeStdout }

test "a warning that only a later plan has is shown once, before the steps that it's about" {
  var notebook = Notebook(), stdout = FakeStdout.new()
  notebook.append("post", "postage = 5")
  notebook.append("bill", "total = postage + 100")
  with Console = FakeStdout.new() { notebook.catch_up() }

  // Until it runs again, post is still expected to write postage.
  notebook.rewrite("post", "shipping = 5")
  expect notebook.sheet.plan().missing == []
  with Console = edit stdout { notebook.catch_up() }
  expect stdout.out.utf8_lossy().lines() == [
    "  [post] shipping = 5 gives 5",
    "  warning: bill reads postage, which no block above it writes",
    "  postage is removed",
    "  [bill] total = postage + 100 fails, as postage is undefined",
  ]
}

test "catching up goes on if a block fails on an input that the plan didn't know it needs" {
  var notebook = Notebook()
  with Console = FakeStdout.new() {
    notebook.append("top", "first = price")
    notebook.append("list", "price = 100")
    notebook.append("bill", "total = 1")
    notebook.append("sale", "price = 80")
    for id in ["list", "top", "bill", "sale"] { _ = notebook.run(id) }

    // This removes price for top, which fails.
    notebook.catch_up()

    // Nothing is wrong with the code now, but bill isn't yet known to read price.
    notebook.rewrite("top", "first = 1")
    notebook.rewrite("bill", "total = price + 5")
    notebook.catch_up()
  }

  expect notebook.sheet.stale_blocks() == []
  expect notebook.variables["total"].value == 105
}

// Returns a notebook that has run from top to bottom, so sale has overwritten the price.
fn billed() -> Notebook {
  var notebook = Notebook()
  notebook.append("list", "price = 100")
  notebook.append("post", "postage = 5")
  notebook.append("bill", "total = price + postage")
  notebook.append("sale", "price = 80")
  with Console = FakeStdout.new() { notebook.catch_up() }
  notebook
}

test "selected blocks run once each, on restored inputs, and then the host stops" {
  var notebook = billed(), stdout = FakeStdout.new()
  notebook.rewrite("post", "postage = 7")
  with Console = edit stdout { notebook.run_selected(["sale", "bill", "sale"]) }
  expect stdout.out.utf8_lossy().lines() == [
    "  [list] price = 100 gives 100",
    "  [bill] total = price + postage gives 105",
    "  [sale] price = 80 gives 80",
  ]

  expect notebook.sheet.stale_blocks().map(block => block.id) == ["post", "bill"]
}

test "running selected blocks stops at a failure" {
  var notebook = billed(), stdout = FakeStdout.new()
  notebook.delete("post")
  with Console = edit stdout { notebook.run_selected(["bill", "sale"]) }
  expect stdout.out.utf8_lossy().lines() == [
    "  warning: bill reads postage, which no block above it writes",
    "  [list] price = 100 gives 100",
    "  postage is removed",
    "  [bill] total = price + postage fails, as postage is undefined",
  ]
}

fn random_sum(edit rng: random.Rng) -> Text {
  names = ["x", "y", "z"]
  var code = "{names[rng.below(names.size)]} = {rng.below(100)}"
  for name in names {
    if rng.below(4) == 0 { code += " + {name}" }
  }

  code
}

// Runs the same code in order in a new notebook. Returns that, and the first block that failed.
fn Notebook.fresh_run(self) -> (Notebook, Text?) {
  var fresh = Notebook()
  for id in @sheet.ids() {
    fresh.append(id, @code[id])
    if not fresh.run(id) { return (fresh, id) }
  }

  (fresh, none)
}

fn Notebook.values(self) -> List<(Text, Int)> {
  @variables.map((name, variable) => (name, variable.value)).sorted()
}

test "catching up gets just as far as a fresh run does" with Console = FakeStdout.new() {
  for seed in 0..300 {
    var rng = random.new(u64(seed)), notebook = Notebook()
    for _ in 0..40 {
      id = "{rng.below(5)}"
      if not notebook.code.has(id) { notebook.append(id, random_sum(edit rng)) }
      match rng.below(8) {
        0 => notebook.delete(id)
        1 | 2 => _ = notebook.run(id)
        3..=5 => notebook.rewrite(id, random_sum(edit rng))
        else => {
          notebook.catch_up()
          (fresh, failure) = notebook.fresh_run()
          expect notebook.sheet.stale_blocks().first()?.id == failure
          if failure is none { expect notebook.values() == fresh.values() }
        }
      }
    }
  }
}
