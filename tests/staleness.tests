import worksheets { StaleBlock, StaleValue, Worksheet }
import ./helpers { chain, run, sheet_of, stale_blocks, stale_variables, steps }

test "nothing is stale in an empty worksheet, or in one that ran in order" {
  sheet = if each(true, false) { chain() } else { Worksheet() }
  expect sheet.stale_blocks() == [] and sheet.stale_variables() == []
}

test "an edit makes its readers and their values stale" {
  var sheet = chain()
  sheet.mark_edited("b")
  y = StaleValue { name: "y", problem: :stale_writer("b") }
  expect sheet.stale_variables() == [y]
  expect sheet.stale_blocks()
    == [StaleBlock { id: "b", reasons: [:edited] }, StaleBlock { id: "c", reasons: [:bad_read(y)] }]
}

test "a deleted block's value is exposed, whether it was read before or after the deletion" {
  var sheet = chain()
  sheet.delete("b")
  if each(true, false) { run(edit sheet, "c", "y1") }
  expect stale_blocks(sheet) == ["c: y came from the deleted block b"]
  expect stale_variables(sheet) == ["y came from the deleted block b"]
}

test "a read from farther down is exposed, even if the version is the same" {
  var sheet = sheet_of("a b c")
  run(edit sheet, "a", "> x1")
  run(edit sheet, "c", "> x1")
  run(edit sheet, "b", "x1")
  expect stale_blocks(sheet) == ["b: x came from c, which is farther down"]
  expect stale_variables(sheet) == []
}

test "an update is current once, but not when it reads its own result" {
  var sheet = sheet_of("a b")
  run(edit sheet, "a", "> x1")
  run(edit sheet, "b", "x1 > x2")
  expect stale_blocks(sheet) == []
  run(edit sheet, "b", "x2 > x3")
  expect stale_blocks(sheet) == ["b: x came from an earlier run of the same block"]
}

test "a read that skipped a nearer writer is exposed" {
  var sheet = sheet_of("a b c")
  run(edit sheet, "b", "> x1")
  run(edit sheet, "a", "> x2")
  run(edit sheet, "c", "x2")
  expect stale_blocks(sheet) == ["c: x should have come from b"]
  expect stale_variables(sheet) == ["x should have come from b"]
}

test "finding a variable undefined is right until a block above writes it" {
  var sheet = sheet_of("a b")
  run(edit sheet, "b", "x-")
  expect stale_blocks(sheet) == ["a: it hasn't run"]
  run(edit sheet, "a", "> x1")
  expect stale_blocks(sheet) == ["b: x should have come from a"]
}

test "removing a variable is a write" {
  var sheet = sheet_of("a b c")
  run(edit sheet, "a", "> x1")
  run(edit sheet, "b", "> x-")
  run(edit sheet, "c", "x-")
  expect stale_blocks(sheet) == []
  sheet.delete("b")
  expect stale_blocks(sheet) == ["c: x should have come from a"]
  expect stale_variables(sheet) == []
}

test "a value is outdated once its block stops writing it" {
  var sheet = chain()
  run(edit sheet, "b", "x1")
  expect stale_blocks(sheet) == ["c: y came from an outdated run of b"]
  expect stale_variables(sheet) == ["y came from an outdated run of b"]
}

test "a value that a running block has just written is stale, but not outdated" {
  var sheet = chain()
  sheet.start_run("b")
  sheet.record_write("y", 2)
  sheet.record_write("z", 1)
  expect stale_variables(sheet)
    == ["y came from b, which is stale", "z came from b, which is stale"]
}

test "a value from outside is never valid, whether or not its write was reported" {
  var sheet = chain()
  if each(true, false) { sheet.record_outside_write("y", 7) }
  run(edit sheet, "c", "y7")
  expect stale_blocks(sheet) == ["c: y came from outside the worksheet"]
  expect stale_variables(sheet) == ["y came from outside the worksheet"]
}

test "a block gives all of its reasons" {
  var sheet = chain()
  sheet.start_run("a")
  expect stale_blocks(sheet)[0] == "a: it's running"
  sheet.record_write("x", 2)
  sheet.fail_run()
  sheet.mark_edited("b")
  expect stale_blocks(sheet) == [
    "a: its last run stopped early",
    "b: it was edited; x came from an outdated run of a",
    "c: y came from b, which is stale",
  ]
}

test "a block's reasons name each of its wrong inputs" {
  var sheet = sheet_of("old bill sale")
  run(edit sheet, "old", "> rate1")
  run(edit sheet, "sale", "> price1")
  run(edit sheet, "bill", "rate1 price1")
  sheet.delete("old")
  expect stale_blocks(sheet)
    == ["bill: rate came from the deleted block old; price came from sale, which is farther down"]
}

test "a block that has failed and been edited still names its wrong input" {
  var sheet = sheet_of("load sum")
  run(edit sheet, "load", "> df1")
  sheet.record_restart()
  sheet.start_run("sum")
  sheet.record_read("df", none)
  sheet.mark_edited("sum")
  sheet.fail_run()
  expect stale_blocks(sheet)
    == ["sum: its last run stopped early; it was edited; df should have come from load"]
  expect steps(sheet.plan()) == "run load, run sum" and sheet.plan().missing == []
}
