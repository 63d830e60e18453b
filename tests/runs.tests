import ./helpers { chain, current_ids, run, sheet_of, steps }

test "blocks that ran from top to bottom are current, and a new one isn't" {
  var sheet = chain()
  sheet.insert("new", 1)
  expect current_ids(sheet) == "a b c"
  expect sheet.is_current("z") fails :unknown_block("z")
}

test "an edit spreads to every block that depends on it" {
  var sheet = chain()
  sheet.mark_edited("b")
  expect current_ids(sheet) == "a"
}

test "a rerun keeps its readers current only if it writes the same version" {
  var sheet = chain()
  run(edit sheet, "a", "> x1")
  expect current_ids(sheet) == "a b c"
  run(edit sheet, "a", "> x2")
  expect current_ids(sheet) == "a"
}

test "moving a block back makes it current again" {
  var sheet = chain()
  sheet.move("b", 0)
  expect current_ids(sheet) == "a"
  sheet.move("b", 1)
  expect current_ids(sheet) == "a b c"
}

test "a new block doesn't inherit the readers of a deleted one with its id" {
  var sheet = chain()
  sheet.delete("a")
  sheet.insert("a", 0)
  run(edit sheet, "a", "> x1")
  expect current_ids(sheet) == "a"
}

test "a block may read back what it wrote" {
  var sheet = sheet_of("a")
  sheet.start_run("a")
  sheet.record_write("x", 1)
  sheet.record_read("x", 1)
  sheet.finish_run()
  expect sheet.is_current("a")
}

test "a block that's edited while it runs isn't current" {
  var sheet = sheet_of("a")
  sheet.start_run("a")
  sheet.mark_edited("a")
  sheet.finish_run()
  expect not sheet.is_current("a")
}

test "a running block's new write makes the readers below it stale at once" {
  var sheet = chain()
  sheet.insert("new", 1)
  sheet.start_run("new")
  if each(true, false) { sheet.insert("top", 0) }
  expect current_ids(sheet) == "a b c"
  sheet.record_write("x", 2)
  expect current_ids(sheet) == "a"
  sheet.declare("new", [], [])
  expect current_ids(sheet) == "a"
}

test "a run doesn't count for a block that replaced the running one" {
  var sheet = sheet_of("a b")
  sheet.start_run("a")
  sheet.delete("a")
  sheet.insert("a", 0)
  sheet.record_write("x", 1)
  sheet.finish_run()
  run(edit sheet, "b", "x1")
  expect current_ids(sheet) == ""
}

test "a block isn't current if a variable changed between two of its reads" {
  var sheet = sheet_of("a")
  sheet.record_outside_write("x", 1)
  run(edit sheet, "a", "x1 x-")
  expect not sheet.is_current("a")
}

test "a block isn't current if its own write was removed before it read it back" {
  var sheet = sheet_of("a b")
  sheet.start_run("a")
  sheet.record_write("x", 1)
  if each(true, false) { sheet.record_outside_write("x", none) }
  sheet.record_read("x", none)
  sheet.finish_run()
  run(edit sheet, "b", "> x2")
  expect current_ids(sheet) == "b"
  expect steps(sheet.plan()) == "remove x, run a, run b"
}

test "outputs survive a restart, but a version that's used again isn't trusted" {
  var sheet = chain()
  sheet.start_run("c")
  sheet.record_restart()
  expect current_ids(sheet) == "a b"
  run(edit sheet, "a", "> x1")
  expect current_ids(sheet) == "a"
}

test "reports that don't fit the run in progress are refused" {
  var sheet = chain()
  expect sheet.record_read("x", 1) fails :nothing_running
  expect sheet.record_write("x", 2) fails :nothing_running
  expect sheet.finish_run() fails :nothing_running
  expect sheet.fail_run() fails :nothing_running
  expect sheet.start_run("z") fails :unknown_block("z")
  expect sheet.mark_edited("z") fails :unknown_block("z")
  sheet.start_run("c")
  expect sheet.start_run("a") fails :already_running("c")
  expect current_ids(sheet) == "a b"
}
