// Blocks that only load what's missing, and so may find their own earlier value and leave it there.

import worksheets { Worksheet }
import ./helpers { described, run, sheet_of, stale_blocks, stamps_of, steps, warnings }

const warning = "cache reads df, which no block above it writes"
const unloaded = "remove df, run use; use reads df, which no block above it writes"

// Returns a worksheet in which cache has found df undefined and loaded it, and use has read that.
fn loaded() -> Worksheet {
  var sheet = sheet_of("cache use")
  run(edit sheet, "cache", "df- > df1")
  run(edit sheet, "use", "df1")
  sheet
}

// The same, once each block has run again and only read df.
fn reused() -> Worksheet {
  var sheet = loaded()
  run(edit sheet, "cache", "df1")
  run(edit sheet, "use", "df1")
  sheet
}

test "a block that finds its own earlier value is still that variable's writer" {
  var sheet = reused()
  if each(false, true) { run(edit sheet, "cache", "df1") }
  stamps = stamps_of("cache=a use=b")
  if each(false, true) {
    sheet = Worksheet.reopen(sheet.save(stamps), stamps, :same([("df", 1)]))
  }

  expect stale_blocks(sheet) == [
    "cache: df came from an earlier run of the same block",
    "use: df came from an outdated run of cache",
  ]

  expect described(sheet.plan_selected(["use"])) == "run use"
  for plan in [sheet.plan(), sheet.plan_for("use")] {
    expect described(plan) == "remove df, run cache, run use; {warning}"
  }
}

test "a reused value is loaded again once it's lost" {
  var sheet = reused()
  if each(true, false) { sheet.record_outside_write("df", none) } else { sheet.record_restart() }
  expect described(sheet.plan_selected(["use"])) == "run cache, run use; {warning}"
}

test "a block stops being a writer when a run neither reads nor writes the variable" {
  var sheet = reused()
  sheet.mark_edited("cache")
  run(edit sheet, "cache", "")
  expect described(sheet.plan_for("use")) == unloaded
}

test "an edited block that finds its own value is still a writer, unless it was declared not to be" {
  var sheet = reused()
  sheet.mark_edited("cache")
  run(edit sheet, "cache", "df1")
  expect described(sheet.plan_selected(["use"])) == "run use"
  sheet.mark_edited("cache")
  sheet.declare("cache", ["df"], [])
  run(edit sheet, "cache", "df1")
  expect described(sheet.plan_selected(["use"])) == unloaded
}

test "a run has found its own value even if another of its reads found the console's" {
  var sheet = loaded()
  run(edit sheet, "cache", each("df1 df2", "df1 df-"))
  expect described(sheet.plan_for("use")).contains("run cache, run use")
}

test "a deleted block's value isn't that of a new block with its id" {
  var sheet = loaded()
  sheet.delete("cache")
  sheet.insert("cache", 0)
  sheet.declare("cache", ["df"], ["df"])
  run(edit sheet, "cache", "df1")
  expect described(sheet.plan_selected(["use"])) == unloaded
}

test "a block that finds another's value stops being a writer" {
  var sheet = loaded()
  sheet.append("update")
  run(edit sheet, "update", "df1 > df2")
  run(edit sheet, "cache", "df2")
  expect described(sheet.plan_selected(["use"])) == unloaded
  expect steps(sheet.plan()) == "remove df, run cache, run use, run update"
  expect warnings(sheet.plan())
    == ["cache", "use", "update"].map(id => "{id} reads df, which no block above it writes")
}
