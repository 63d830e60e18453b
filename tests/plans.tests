import worksheets { MissingInput, Worksheet }
import ./helpers { chain, run, sheet_of, steps, warnings }

// Block b needs a's x, which c has overwritten.
fn overwritten() -> Worksheet {
  var sheet = sheet_of("a b c d")
  run(edit sheet, "a", "> x1")
  run(edit sheet, "b", "x1 > y1")
  run(edit sheet, "c", "> x2")
  run(edit sheet, "d", "> z1")
  sheet
}

test "a worksheet that ran in order needs nothing" {
  expect steps(Worksheet().plan()) == ""
  expect steps(overwritten().plan()) == ""
}

test "an edit reruns the block and its readers, but not a writer whose value is still there" {
  var sheet = chain()
  sheet.mark_edited("b")
  expect steps(sheet.plan()) == "run b, run c"
}

test "an overwritten input is restored first, and the later value is put back afterward" {
  var sheet = overwritten()
  sheet.mark_edited("b")
  expect steps(sheet.plan()) == "run a, run b, run c"
}

test "an edited update starts again from the first value" {
  var sheet = sheet_of("a b c")
  run(edit sheet, "a", "> x1")
  run(edit sheet, "b", "x1 > x2")
  run(edit sheet, "c", "x2 > x3")
  sheet.mark_edited("c")
  expect steps(sheet.plan()) == "run a, run b, run c"
}

test "an input that the plan itself would overwrite is restored too" {
  var sheet = sheet_of("a b c")
  run(edit sheet, "a", "> x1")
  run(edit sheet, "b", "> x2")
  run(edit sheet, "c", "x2")
  sheet.mark_edited("a")
  sheet.mark_edited("c")
  expect steps(sheet.plan()) == "run a, run b, run c"
}

test "a restored block's other readers drop out if it writes the same version" {
  var sheet = overwritten()
  sheet.insert("e", 1)
  run(edit sheet, "a", "> x1")
  run(edit sheet, "e", "x1")
  run(edit sheet, "c", "> x2")
  sheet.mark_edited("b")
  expect steps(sheet.plan()) == "run a, run e, run b, run c"
  run(edit sheet, "a", "> x1")
  expect steps(sheet.plan()) == "run b, run c"
}

test "a deleted block's value is removed before its reader runs, or else at the end" {
  var sheet = overwritten()
  sheet.delete("d")
  sheet.delete("c")
  sheet.delete("a")
  expect steps(sheet.plan()) == "remove x, run b, remove z"
}

test "deleting a later writer brings back the earlier one's value" {
  var sheet = overwritten()
  sheet.delete("c")
  expect steps(sheet.plan()) == "run a, run b"
}

// Blocks a and b each use t and then remove it, and c shows what b made.
fn tidy() -> Worksheet {
  var sheet = sheet_of("a b c")
  run(edit sheet, "a", "> t1 t-")
  run(edit sheet, "b", "> t2 m1 t-")
  run(edit sheet, "c", "m1")
  sheet
}

test "a block isn't rerun to remove a variable that's already undefined" {
  var sheet = tidy()
  run(edit sheet, "a", "> t3 t-")
  expect sheet.stale_blocks() == [] and sheet.stale_variables() == []
  expect steps(sheet.plan()) == ""
}

test "a variable that its last writer removed is a leftover if it comes back" {
  var sheet = tidy()
  sheet.record_outside_write("t", 3)
  expect steps(sheet.plan()) == "remove t"
  sheet.record_outside_write("t", none)
  sheet.mark_edited("a")
  expect steps(sheet.plan()) == "run a"
  sheet.mark_edited("b")
  expect steps(sheet.plan()) == "run a, run b, run c"
}

test "a removal that's reported as a read too has its variable restored first" {
  var sheet = sheet_of("a b")
  run(edit sheet, "a", "> x1")
  run(edit sheet, "b", "x1 > x-")
  sheet.mark_edited("b")
  expect steps(sheet.plan()) == "run a, run b"
}

test "a value from farther down is removed for its reader, and then written again" {
  var sheet = chain()
  sheet.move("c", 0)
  expect steps(sheet.plan()) == "remove y, run c, run b"
}

test "a block that failed is still expected to write what it used to" {
  var sheet = chain()
  sheet.start_run("b")
  sheet.fail_run()
  expect steps(sheet.plan()) == "run b, run c"
}

test "what a running block has just written isn't a leftover, or missing for a block below" {
  var sheet = sheet_of("a b")
  sheet.declare("b", ["x"], [])
  sheet.start_run("a")
  sheet.record_write("x", 1)
  expect steps(sheet.plan()) == "run a, run b" and sheet.plan().missing == []
}

test "after a restart, every variable is written again" {
  var sheet = chain()
  sheet.record_restart()
  expect steps(sheet.plan()) == "run a, run b, run c"
}

test "a new block's declared inputs are restored, and its declared writes reach its readers" {
  var sheet = overwritten()
  sheet.insert("new", 1)
  expect steps(sheet.plan()) == "run new"
  sheet.declare("new", ["x"], ["x"])
  expect not sheet.is_current("b")
  expect steps(sheet.plan()) == "run a, run new, run b, run c"
}

test "an undeclared read is restored by the next plan" {
  var sheet = overwritten()
  sheet.insert("new", 2)
  run(edit sheet, "new", "x2")
  expect steps(sheet.plan()) == "run a, run b, run new, run c"
}

test "a declaration can't hide what a run really did" {
  var sheet = overwritten()
  sheet.declare("a", [], [])
  expect steps(sheet.plan()) == ""
  expect sheet.declare("z", [], []) fails :unknown_block("z")
}

test "a declaration is still ignored while its block runs again, or after that run fails" {
  var sheet = overwritten()
  sheet.start_run("b")
  if each(true, false) { sheet.fail_run() }
  sheet.declare("b", [], [])
  expect steps(sheet.plan_for("b")) == "run a, run b"
}

test "a run of old code doesn't bring back a read that the new code was declared not to have" {
  var sheet = sheet_of("peek load")
  run(edit sheet, "load", "> x1")
  sheet.start_run("peek")
  sheet.record_read("x", 1)
  sheet.mark_edited("peek")
  sheet.declare("peek", [], [])
  if each(true, false) { sheet.finish_run() } else { sheet.fail_run() }
  expect steps(sheet.plan()) == "run peek" and sheet.plan().missing == []
}

test "a further edit doesn't bring back the reads of a run that was edited and declared" {
  var sheet = chain()
  sheet.start_run("c")
  sheet.record_read("y", 1)
  sheet.record_read("old", none)
  sheet.mark_edited("c")
  sheet.declare("c", ["y"], [])
  sheet.mark_edited("c")
  sheet.fail_run()
  expect steps(sheet.plan()) == "run c" and sheet.plan().missing == []
}

test "a run's reads still count if its block was declared and only then edited" {
  var sheet = sheet_of("peek load")
  run(edit sheet, "load", "> x1")
  sheet.start_run("peek")
  sheet.record_read("x", 1)
  sheet.declare("peek", [], [])
  sheet.mark_edited("peek")
  if each(true, false) { sheet.finish_run() } else { sheet.fail_run() }
  expect steps(sheet.plan()) == "remove x, run peek, run load"
}

test "a plan for one block restores its inputs, and leaves the rest alone" {
  var sheet = overwritten()
  expect steps(sheet.plan_for("b")) == ""
  sheet.mark_edited("b")
  sheet.delete("d")
  expect steps(sheet.plan_for("b")) == "run a, run b"
  expect steps(sheet.plan_for("c")) == ""
  expect sheet.plan_for("d") fails :unknown_block("d")
}

test "a plan warns of an input that nothing above can supply" {
  var sheet = chain()
  if each(true, false) { sheet.delete("b") } else { sheet.move("b", 2) }
  expect sheet.plan().missing == [MissingInput { block: "c", name: "y" }]
  expect sheet.plan_for("c").missing == sheet.plan().missing
  expect sheet.plan_for("a").missing == []
}

test "a variable that was undefined all along isn't missing" {
  var sheet = sheet_of("a")
  run(edit sheet, "a", "x-")
  sheet.mark_edited("a")
  expect steps(sheet.plan()) == "run a" and sheet.plan().missing == []
}

test "leftovers go in the order that they were set, and those that the plan defines go last" {
  var sheet = sheet_of("peek make drop")
  run(edit sheet, "make", "> t1")
  run(edit sheet, "drop", "> t-")
  for name in ["p", "r", "q"] { sheet.record_outside_write(name, 2) }
  sheet.declare("peek", ["p"], [])
  sheet.mark_edited("make")
  expect steps(sheet.plan()) == "remove p, run peek, run make, remove r, remove q, remove t"
  expect warnings(sheet.plan()) == ["peek reads p, which no block above it writes"]
}

test "a leftover that a step removes and a block defines again goes with that block's" {
  var sheet = sheet_of("peek make drop")
  run(edit sheet, "make", "> u1 t2")
  run(edit sheet, "drop", "> t- u-")
  for name in ["t", "q"] { sheet.record_outside_write(name, 3) }
  sheet.mark_edited("make")
  expect steps(sheet.plan()) == "run peek, run make, remove t, remove q, remove u"
  sheet.declare("peek", ["t"], [])
  expect steps(sheet.plan()) == "remove t, run peek, run make, remove q, remove u, remove t"
}
