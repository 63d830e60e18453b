// It never matters what left a variable undefined.

import worksheets { Worksheet }
import ./helpers { described, run, sheet_of, stale_blocks, stamps_of }

// Returns a worksheet in which train finds list undefined, and scratch uses and removes that name.
fn run_twice() -> Worksheet {
  var sheet = sheet_of("train chart scratch")
  for version in [1, 3] {
    run(edit sheet, "train", "list- > model{version}")
    run(edit sheet, "chart", "model{version}")
    run(edit sheet, "scratch", "> list{version + 1} list-")
  }

  sheet
}

// An earlier version saved that worksheet as this, which names scratch in train's read of list. So
// never write it again.
const run_twice_file: Str = embed "run_twice.txt"

// Returns a worksheet in which train has used df and removed it, and report has found it undefined.
fn reported() -> Worksheet {
  var sheet = sheet_of("load train report")
  run(edit sheet, "load", "> df1")
  run(edit sheet, "train", "df1 > model2 df-")
  run(edit sheet, "report", "df- model2")
  sheet
}

test "a variable with no writer above is rightly undefined, if a lower or deleted block removed it" {
  var sheet = run_twice()
  if each(false, true) { sheet.delete("scratch") }
  expect stale_blocks(sheet) == [] and described(sheet.plan()) == ""
}

test "that goes for an old save too" {
  stamps = stamps_of("train=1 chart=1 scratch=1")
  sheet = Worksheet.reopen(run_twice_file.trim(), stamps, :same([("model", 3)]))
  expect stale_blocks(sheet) == [] and described(sheet.plan()) == ""
}

test "a variable that its nearest writer removed is rightly undefined, whatever did so last" {
  var sheet = reported()
  sheet.append("check")
  match each(0..3) {
    0 => sheet.record_outside_write("df", none)
    1 => sheet.record_restart()
    else => run(edit sheet, "check", "> df3 df-")
  }

  run(edit sheet, "check", "df-")
  expect stale_blocks(sheet) == []
  sheet.mark_edited("train")
  expect stale_blocks(sheet).last() == "check: df came from train, which is stale"
}

test "a variable that's wrongly undefined should have come from its nearest writer" {
  var sheet = reported()
  sheet.insert("peek", 1)
  run(edit sheet, "peek", "df-")
  expect stale_blocks(sheet) == ["peek: df should have come from load"]
  expect described(sheet.plan_for("peek")) == "run load, run peek"
}

test "it should have come from that writer if its last run failed before the removal" {
  var sheet = reported()
  sheet.start_run("train")
  sheet.fail_run()
  expect stale_blocks(sheet)[1].starts_with("report: df should have come from train;")
}

test "removing a variable again doesn't spoil a run that has found it undefined, or removed it" {
  var sheet = reported()
  sheet.start_run("report")
  if each(true, false) { sheet.record_read("df", none) } else { sheet.record_write("df", none) }
  sheet.record_outside_write("df", none)
  sheet.record_read("df", none)
  sheet.finish_run()
  expect stale_blocks(sheet) == []
}

test "a run that read a deleted block's value is stale, even if it found it undefined too" {
  var sheet = sheet_of("gone use")
  run(edit sheet, "gone", "> df1")
  sheet.delete("gone")
  run(edit sheet, "use", "df1 df- df-")
  expect stale_blocks(sheet) == ["use: df came from outside the worksheet"]
}

test "a plan doesn't remove a variable that a lower or deleted block has removed" {
  var sheet = run_twice()
  if each(false, true) { sheet.delete("scratch") }
  expect described(sheet.plan_selected(["train"])) == "run train"
  sheet.mark_edited("train")
  expect described(sheet.plan()) == "run train, run chart"
}

test "a block isn't rerun to remove a variable that a plan has removed" {
  var sheet = reported()
  run(edit sheet, "load", "> df1")
  expect described(sheet.plan()) == "remove df"
  expect described(sheet.plan_selected(["report"])) == "run train, run report"
  sheet.record_outside_write("df", none)
  expect described(sheet.plan_selected(["report"])) == "run report"
  run(edit sheet, "report", "df- model2")
  expect stale_blocks(sheet) == [] and described(sheet.plan()) == ""
  sheet.mark_edited("train")
  expect stale_blocks(sheet) == [
    "train: it was edited",
    "report: df came from train, which is stale; model came from train, which is stale",
  ]
}

test "it is rerun if the plan itself defines the variable" {
  expect described(reported().plan_selected(["load", "report"]))
    == "run load, run train, run report"
}

// Blocks a and c each remove t, which top, b and d find undefined. The console has since set it.
fn removed_twice() -> Worksheet {
  var sheet = sheet_of("top make a b c d")
  run(edit sheet, "top", "t-")
  run(edit sheet, "make", "> t1")
  for (remover, reader) in [("a", "b"), ("c", "d")] {
    run(edit sheet, remover, "> t-")
    run(edit sheet, reader, "t-")
  }

  sheet.record_outside_write("t", 2)
  sheet
}

test "a block isn't rerun to remove what an earlier step will have removed" {
  sheet = removed_twice()
  expect described(sheet.plan_selected(["d"])) == "run c, run d"
  expect described(sheet.plan_selected(["a", "d"])) == "run a, run d"
  expect described(sheet.plan_selected(["b", "d"])) == "run a, run b, run d"
  expect described(sheet.plan_selected(["top", "d"])) == "remove t, run top, run d"
  expect described(sheet.plan_selected(["make", "a", "d"])) == "run make, run a, run d"
  expect described(sheet.plan_selected(["top", "make", "d"]))
    == "remove t, run top, run make, run c, run d"
}

test "a leftover is only removed at the end if it will be defined then" {
  var sheet = removed_twice()
  if each(false, true) { sheet.record_outside_write("t", none) }
  sheet.mark_edited("make")
  expect described(sheet.plan()) == "run make, remove t"
  sheet.mark_edited("a")
  expect described(sheet.plan()) == "run make, run a, run b"
  sheet.declare("a", [], ["t"])
  expect described(sheet.plan()) == "run make, run a, run b, remove t"
}

test "a variable is just removed if rerunning its remover would take that removal anyway" {
  var sheet = sheet_of("cache train report")
  run(edit sheet, "cache", "df- > df1")
  run(edit sheet, "train", "df1 > df-")
  run(edit sheet, "report", "df-")
  sheet.record_outside_write("df", 2)
  expect described(sheet.plan_selected(["report"])) == "remove df, run report"
}

test "a lower block's value is put back after such a removal" {
  var sheet = sheet_of("clear report load")
  run(edit sheet, "clear", "df- > df-")
  run(edit sheet, "report", "df-")
  run(edit sheet, "load", "> df1")
  sheet.mark_edited("report")
  expect described(sheet.plan()) == "remove df, run report, run load"
}

test "reads that disagreed differ from a read that found nothing, even once reopened" {
  var sheet = sheet_of("load use peek")
  run(edit sheet, "load", "> df1")
  run(edit sheet, "use", "df1 df-")
  run(edit sheet, "peek", "df-")
  stamps = stamps_of("load=a use=b peek=c")
  if each(false, true) {
    sheet = Worksheet.reopen(sheet.save(stamps), stamps, :same([]))
  }

  expect stale_blocks(sheet)
    == ["use: df came from outside the worksheet", "peek: df should have come from load"]
  expect described(sheet.plan()) == "run load, run use, run peek"
}
