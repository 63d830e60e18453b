// Which inputs a plan lists as missing.

import worksheets { Plan, Worksheet }
import ./helpers { run, sheet_of, steps, warnings }

fn no_writer(id: Str, name: Str) -> Text { "{id} reads {name}, which no block above it writes" }

// Reports a run that finds the variable undefined, and stops early.
fn fail_without(edit sheet: Worksheet, id: Str, name: Str) {
  sheet.start_run(id)
  sheet.record_read(name, none)
  sheet.fail_run()
}

test "a declared read of a deleted block's value is warned of" {
  var sheet = sheet_of("train")
  run(edit sheet, "train", "> model1")
  sheet.delete("train")
  sheet.append("score")
  sheet.declare("score", ["model"], ["result"])
  for plan in [sheet.plan(), sheet.plan_for("score")] {
    expect steps(plan) == "remove model, run score"
    expect warnings(plan) == ["score reads model, which no block above it writes"]
  }
}

test "a declared read of a value from farther down is warned of, if the plan runs the reader" {
  var sheet = sheet_of("load")
  run(edit sheet, "load", "> df1")
  sheet.insert("peek", 0)
  sheet.declare("peek", ["df"], [])
  expect steps(sheet.plan()) == "remove df, run peek, run load"
  expect warnings(sheet.plan()) == [no_writer("peek", "df")]
  expect sheet.plan_for("load") == Plan {}
}

test "a declared write only supplies the blocks below it" {
  var sheet = sheet_of("peek load")
  sheet.declare("peek", ["df"], [])
  sheet.declare("load", [], ["df"])
  expect steps(sheet.plan()) == "run peek, run load"
  expect warnings(sheet.plan()) == [no_writer("peek", "df")]
  sheet.move("load", 0)
  expect steps(sheet.plan()) == "run load, run peek"
  expect warnings(sheet.plan()) == []
}

test "a warning stays after the block fails for want of the variable" {
  var sheet = sheet_of("train score")
  run(edit sheet, "train", "> model1")
  run(edit sheet, "score", "model1")
  sheet.delete("train")
  sheet.record_outside_write("model", none)
  fail_without(edit sheet, "score", "model")
  expect steps(sheet.plan()) == "run score"
  expect warnings(sheet.plan()) == [no_writer("score", "model")]
}

test "a block that finished without a variable isn't warned of, even after an edit or a failure" {
  var sheet = sheet_of("options")
  run(edit sheet, "options", "debug-")
  sheet.mark_edited("options")
  expect steps(sheet.plan()) == "run options"
  expect warnings(sheet.plan()) == []
  fail_without(edit sheet, "options", "debug")
  expect steps(sheet.plan()) == "run options"
  expect warnings(sheet.plan()) == []
}

test "a first run that fails on a variable is warned of, until the read is no longer expected" {
  var sheet = sheet_of("sum")
  fail_without(edit sheet, "sum", "totl")
  expect steps(sheet.plan()) == "run sum"
  expect warnings(sheet.plan()) == [no_writer("sum", "totl")]
  sheet.mark_edited("sum")
  sheet.declare("sum", [], [])
  expect steps(sheet.plan()) == "run sum"
  expect warnings(sheet.plan()) == []
}

test "each block and variable is listed once, with blocks from top to bottom" {
  var sheet = sheet_of("a b")
  sheet.declare("a", ["x"], [])
  sheet.declare("b", ["x", "y", "x"], [])
  fail_without(edit sheet, "b", "x")
  sheet.move("b", 0)
  expect warnings(sheet.plan()) == [no_writer("b", "x"), no_writer("b", "y"), no_writer("a", "x")]
}

test "only the latest run that reached its end shows what a block can do without" {
  var sheet = sheet_of("a")
  run(edit sheet, "a", "x-")
  run(edit sheet, "a", each("x1", ""))
  fail_without(edit sheet, "a", "x")
  expect warnings(sheet.plan()) == [no_writer("a", "x")]
}

test "a run that reaches its end counts even if the block was edited while it ran" {
  var sheet = sheet_of("a")
  sheet.start_run("a")
  sheet.record_read("x", none)
  sheet.mark_edited("a")
  sheet.finish_run()
  expect steps(sheet.plan()) == "run a" and warnings(sheet.plan()) == []
}

test "a run that's in progress, or that a restart cut short, shows nothing" {
  var sheet = sheet_of("a")
  run(edit sheet, "a", "x-")
  sheet.mark_edited("a")
  sheet.declare("a", ["x", "y"], [])
  sheet.start_run("a")
  sheet.record_read("y", none)
  expect warnings(sheet.plan()) == [no_writer("a", "y")]
  sheet.record_restart()
  expect warnings(sheet.plan()) == [no_writer("a", "y")]
}

test "a run has found a variable undefined if any of its reads did" {
  var sheet = sheet_of("a")
  run(edit sheet, "a", each("x- x1", "x1 x-"))
  expect steps(sheet.plan()).ends_with("run a") and warnings(sheet.plan()) == []
}

test "reading back its own removal doesn't show that a block can do without" {
  var sheet = sheet_of("a")
  sheet.start_run("a")
  sheet.record_read("x", 1)
  sheet.record_write("x", none)
  sheet.record_read("x", none)
  sheet.finish_run()
  expect warnings(sheet.plan()) == [no_writer("a", "x")]
}

test "a new block has shown nothing, even if it has a deleted block's id" {
  var sheet = sheet_of("a")
  run(edit sheet, "a", "x-")
  sheet.delete("a")
  sheet.append("a")
  sheet.declare("a", ["x"], [])
  expect warnings(sheet.plan()) == [no_writer("a", "x")]
}

test "a block above that removes a variable doesn't supply it" {
  var sheet = sheet_of("a b")
  run(edit sheet, "a", "> x-")
  fail_without(edit sheet, "b", "x")
  expect steps(sheet.plan()) == "run b" and warnings(sheet.plan()) == ["b reads x, which a removes"]
}

test "a built-in name is warned of until its reader finishes, and a block above can hide it" {
  var sheet = sheet_of("a b")
  run(edit sheet, "a", "")
  sheet.declare("b", ["p"], [])
  expect warnings(sheet.plan()) == [no_writer("b", "p")]
  run(edit sheet, "b", "p-")
  expect sheet.plan() == Plan {}
  run(edit sheet, "a", "> p1")
  expect steps(sheet.plan()) == "run b" and warnings(sheet.plan()) == []
}
