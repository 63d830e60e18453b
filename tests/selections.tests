// Plans for the blocks that the user has selected.

import worksheets { Worksheet }
import ./helpers {
  chain, charted, described, run, sheet_of, stale_blocks, stale_variables, stamps_of, steps,
}

// Returns the plan's steps and then its warnings, for ids that are separated by spaces.
fn planned(sheet: Worksheet, ids: Str) -> Text {
  described(sheet.plan_selected(ids.words().map(id => copy id)))
}

test "a current block runs if it's selected, and asking changes nothing" {
  sheet = charted("chart table")
  stamps = stamps_of("load=a clean=b chart=c table=d")
  text = sheet.save(stamps)
  expect planned(sheet, "chart") == "run chart"
  expect sheet.stale_blocks() == []
  expect steps(sheet.plan()) == "" and steps(sheet.plan_for("chart")) == ""
  expect sheet.save(stamps) == text
}

test "selected blocks run once each, from top to bottom" {
  sheet = charted("chart table")
  expect planned(sheet, "table chart table") == "run chart, run table"
  expect planned(sheet, "table chart clean load") == "run load, run clean, run chart, run table"
}

test "a selected block's readers are left to go stale, and an empty list gives an empty plan" {
  var sheet = charted("chart table")
  expect planned(sheet, "load") == "run load"
  run(edit sheet, "load", "> raw3")
  expect stale_blocks(sheet) == [
    "clean: raw came from an outdated run of load",
    "chart: df came from clean, which is stale",
    "table: df came from clean, which is stale",
  ]

  expect planned(sheet, "") == ""
}

test "other stale blocks and leftovers are left alone" {
  var sheet = charted("chart table")
  sheet.mark_edited("chart")
  sheet.record_outside_write("tmp", 9)
  expect planned(sheet, "table") == "run table"
  expect planned(sheet, "chart table") == "run chart, run table"
  expect steps(sheet.plan()) == "run chart, remove tmp" and sheet.plan().missing == []
}

test "a missing input is warned of if its reader is selected" {
  var sheet = charted("chart table")
  sheet.append("score")
  sheet.declare("score", ["df", "model"], [])
  expect planned(sheet, "score chart")
    == "run chart, run score; score reads model, which no block above it writes"
  expect planned(sheet, "chart") == "run chart"
}

test "the refusal names the first unknown id in the list" {
  var sheet = charted("chart table")
  sheet.delete("table")
  expect sheet.plan_selected(["chart", "table", "plot"]) fails refusal
    and "{refusal}" == "there is no block with the id table"
  expect sheet.plan_selected(["plot", "table"]) fails :unknown_block("plot")
}

test "asking is allowed during a run, which goes on" {
  var sheet = charted("chart table")
  sheet.start_run("table")
  sheet.record_read("df", 2)
  expect planned(sheet, "chart") == "run chart"
  sheet.finish_run()
  expect sheet.stale_blocks() == []
}

test "an overwritten input is restored first, and the later value isn't put back" {
  var sheet = chain()
  sheet.append("d")
  run(edit sheet, "d", "> x2")
  expect planned(sheet, "b") == "run a, run b"
  expect planned(sheet, "c") == "run c"
}

test "a block that updates a variable starts again from the first value" {
  var sheet = sheet_of("a b c")
  run(edit sheet, "a", "> x1")
  run(edit sheet, "b", "x1 > x2")
  run(edit sheet, "c", "x2 > x3")
  expect planned(sheet, "c") == "run a, run b, run c"
}

test "an input that a selected block would overwrite is restored" {
  var sheet = sheet_of("a b c")
  run(edit sheet, "a", "> x1")
  run(edit sheet, "b", "> x2")
  run(edit sheet, "c", "x2")
  expect planned(sheet, "a c") == "run a, run b, run c"
}

test "an input that the console changed or removed is restored" {
  var sheet = chain()
  sheet.record_outside_write("y", each(some(9), none))
  expect planned(sheet, "c") == "run b, run c"
}

test "inputs that a restart lost are restored" {
  var sheet = charted("chart table")
  sheet.record_restart()
  expect planned(sheet, "table") == "run load, run clean, run table"
}

test "a new block runs if a selected one needs what it's declared to write" {
  var sheet = chain()
  sheet.insert("new", 2)
  sheet.declare("new", [], ["y"])
  expect planned(sheet, "c") == "run new, run c"
}

test "a deleted block's value is removed before a selected block can read it" {
  var sheet = chain()
  sheet.delete("b")
  expect planned(sheet, "c") == "remove y, run c; c reads y, which no block above it writes"
  expect planned(sheet, "a") == "run a"
}

test "a block between two selected ones isn't added, before or after it goes stale" {
  var sheet = charted("chart table")
  expect planned(sheet, "load chart") == "run load, run chart"
  run(edit sheet, "load", "> raw3")
  expect planned(sheet, "chart") == "run chart"
}

test "an edited writer isn't added while its value is still there" {
  var sheet = chain()
  sheet.mark_edited("b")
  expect planned(sheet, "c") == "run c"
  sheet.record_outside_write("y", 9)
  expect planned(sheet, "c") == "run b, run c"
}

test "nor is a writer that's running or has failed, whether or not that run wrote the variable" {
  var sheet = chain()
  sheet.start_run("b")
  if each(true, false) { sheet.record_write("y", 2) }
  if each(true, false) { sheet.fail_run() }
  expect planned(sheet, "c") == "run c"
}

test "an input is restored if its writer failed just after removing it" {
  var sheet = chain()
  sheet.start_run("b")
  sheet.record_write("y", none)
  sheet.fail_run()
  expect planned(sheet, "c") == "run b, run c"
}

test "an input that its writer is expected to remove is warned of, and will be undefined" {
  var sheet = chain()
  run(edit sheet, "b", "> y2 y-")
  sheet.mark_edited("b")
  expect planned(sheet, "c") == "run c; c reads y, which b removes"
  sheet.start_run("b")
  sheet.record_write("y", 3)
  sheet.fail_run()
  expect planned(sheet, "c") == "run b, run c; c reads y, which b removes"
}

test "restoring an input can overwrite a lower block's work, with no warning" {
  var sheet = sheet_of("load chart train")
  run(edit sheet, "load", "> df1 model2")
  run(edit sheet, "chart", "df1")
  run(edit sheet, "train", "df1 model2 > df3 model4")
  expect planned(sheet, "chart") == "run load, run chart"
  run(edit sheet, "load", "> df5 model6")
  run(edit sheet, "chart", "df5")
  expect stale_variables(sheet)
    == ["df should have come from train", "model should have come from train"]
  expect described(sheet.plan()) == "run train"
}

test "a later plan may run a selected block again, if another does something unexpected" {
  var sheet = sheet_of("a b m c")
  run(edit sheet, "a", "> x1 y2")
  run(edit sheet, "b", "> x3")
  run(edit sheet, "m", "> y4")
  run(edit sheet, "c", "x3 y4")
  sheet.mark_edited("m")
  expect planned(sheet, "b m c") == "run b, run m, run c"
  run(edit sheet, "b", "> x5")
  run(edit sheet, "m", "")
  expect planned(sheet, "c") == "run a, run b, run c"
}
