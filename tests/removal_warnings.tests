// When a plan warns of an input that a block above removes.

import worksheets { MissingInput, Plan, Worksheet }
import ./helpers { run, sheet_of, steps, warnings }

const warning: Text = "plot reads df, which train removes"

fn start_train(edit sheet: Worksheet) {
  sheet.start_run("train")
  sheet.record_read("df", 1)
}

fn finish_train(edit sheet: Worksheet) {
  sheet.record_write("model", 1)
  sheet.record_write("df", none)
  sheet.finish_run()
}

// Returns a worksheet in which load has written df, and train has used it and then removed it.
fn trained() -> Worksheet {
  var sheet = sheet_of("load train plot")
  run(edit sheet, "load", "> df1")
  run(edit sheet, "train", "df1 > model1 df-")
  sheet
}

// The same, with plot declared to read df.
fn ready_to_plot() -> Worksheet {
  var sheet = trained()
  sheet.declare("plot", ["df"], [])
  sheet
}

test "a read below a removal is warned of, if the plan runs the reader" {
  var sheet = ready_to_plot()
  for plan in [sheet.plan(), sheet.plan_for("plot")] {
    expect steps(plan) == "run plot" and warnings(plan) == [warning]
  }

  expect sheet.plan_for("train") == Plan {}
  sheet.move("plot", 1)
  expect steps(sheet.plan()) == "run load, run plot, run train" and warnings(sheet.plan()) == []
}

test "a plan warns before it removes a variable again that was restored by hand" {
  var sheet = trained()
  run(edit sheet, "load", "> df1")
  run(edit sheet, "plot", "df1")
  expect steps(sheet.plan()) == "run train, run plot" and warnings(sheet.plan()) == [warning]
}

test "a removed input is warned of until its reader has finished without it" {
  var sheet = trained()
  sheet.start_run("plot")
  sheet.record_read("df", none)
  sheet.fail_run()
  expect steps(sheet.plan()) == "run plot" and warnings(sheet.plan()) == [warning]
  run(edit sheet, "plot", "df-")
  sheet.mark_edited("plot")
  expect steps(sheet.plan()) == "run plot" and warnings(sheet.plan()) == []
}

test "a removal is still expected after an edit, until a declaration takes effect" {
  var sheet = ready_to_plot()
  sheet.declare("train", ["df"], ["df", "model"])
  expect steps(sheet.plan()) == "run plot" and warnings(sheet.plan()) == [warning]
  sheet.mark_edited("train")
  expect steps(sheet.plan()) == "run load, run train, run plot"
  expect warnings(sheet.plan()) == [warning]
  sheet.declare("train", ["df"], ["df", "model"])
  expect steps(sheet.plan()) == "run load, run train, run plot" and warnings(sheet.plan()) == []
}

test "a removal is still expected after a failed run, and only the nearest writer's counts" {
  var sheet = ready_to_plot()
  sheet.start_run("train")
  sheet.fail_run()
  expect steps(sheet.plan()) == "run load, run train, run plot"
  expect warnings(sheet.plan()) == [warning]
  sheet.insert("reload", 2)
  sheet.declare("reload", [], ["df"])
  expect steps(sheet.plan()) == "run load, run train, run reload, run plot"
  expect warnings(sheet.plan()) == []
}

test "a removal doesn't count if its block was edited and declared during that run" {
  var sheet = ready_to_plot()
  run(edit sheet, "load", "> df1")
  start_train(edit sheet)
  sheet.mark_edited("train")
  sheet.declare("train", ["df"], ["model"])
  finish_train(edit sheet)
  expect steps(sheet.plan()) == "run load, run train, run plot" and warnings(sheet.plan()) == []
}

test "a host can get the removing block's id, and is warned of each pair once from the top down" {
  var sheet = ready_to_plot()
  sheet.insert("peek", 0)
  sheet.declare("peek", ["df"], [])
  sheet.start_run("plot")
  sheet.record_read("df", none)
  sheet.fail_run()
  expect sheet.plan().missing == [
    MissingInput { block: "peek", name: "df", removed_by: none },
    MissingInput { block: "plot", name: "df", removed_by: "train" },
  ]
}

test "an edit during a run only discounts its removal if a declaration follows" {
  var sheet = ready_to_plot()
  sheet.mark_edited("train")
  run(edit sheet, "load", "> df1")
  start_train(edit sheet)
  sheet.declare("train", ["df"], ["df", "model"])
  sheet.mark_edited("train")
  finish_train(edit sheet)
  expect warnings(sheet.plan()) == [warning]
}

test "a further edit doesn't bring back a discounted removal, but the next whole run does" {
  var sheet = ready_to_plot()
  run(edit sheet, "load", "> df1")
  start_train(edit sheet)
  sheet.mark_edited("train")
  sheet.declare("train", ["df"], ["df", "model"])
  sheet.mark_edited("train")
  finish_train(edit sheet)
  expect warnings(sheet.plan()) == []
  run(edit sheet, "load", "> df1")
  run(edit sheet, "train", "df1 > model1 df-")
  expect warnings(sheet.plan()) == [warning]
}

test "a run that hasn't reached its end doesn't change what a block is expected to remove" {
  var sheet = trained()
  sheet.declare("plot", ["df", "model"], [])
  sheet.start_run("train")
  sheet.record_write("df", 2)
  sheet.record_write("model", none)
  expect warnings(sheet.plan()) == [warning]
  if each(true, false) { sheet.fail_run() } else { sheet.record_restart() }
  expect warnings(sheet.plan()) == [warning]
}

test "a block that removes a variable and then writes it again supplies it" {
  var sheet = ready_to_plot()
  run(edit sheet, "train", "> df- df2 model2")
  expect steps(sheet.plan()) == "run plot" and warnings(sheet.plan()) == []
}
