const load = BlockKey { id: "load", serial: 0 }

test "a read is traced to the write that it saw" {
  var memory = Memory()
  expect memory.observe("x", none) == :unset
  written = memory.write("x", 1, load)
  expect memory.observe("x", 1) == written
  removed = memory.write("x", none, load)
  expect memory.observe("x", none) == removed
}

test "a read of an unreported version is from outside, and replaces what was known" {
  var memory = Memory()
  _ = memory.write("x", 1, load)
  expect memory.observe("x", 2) == :outside(2)
  expect memory.observe("x", 1) == :outside(1)
  expect memory.observe("x", none) == :unset
}

test "a version that is used again after a restart is another value" {
  var memory = Memory()
  before = memory.write("x", 1, load)
  expect memory.write("x", 1, load) == before
  memory.restart()
  expect memory.get("x") == :unset
  expect memory.write("x", 1, load) != before
}

test "observing every variable only changes those whose versions differ" {
  var memory = Memory()
  for name in ["lost", "changed", "also lost"] { _ = memory.write(name, 1, load) }
  kept = memory.write("kept", 1, load)
  removed = memory.write("removed", none, load)
  _ = memory.write("revived", none, load)
  memory.observe_all([("kept", 1), ("changed", 2), ("revived", 3)])
  expect memory.get("kept") == kept and memory.get("removed") == removed
  expect memory.get("changed") == :outside(2) and memory.get("revived") == :outside(3)
  expect memory.get("lost") == :unset and memory.get("also lost") == :unset
}

test "a removal is as undefined as a variable that was never set, but a disputed read isn't" {
  var memory = Memory()
  removed = memory.write("x", none, load)
  expect removed.is_undefined() and removed.matches(:unset)
  disputed = removed.after_disagreement()
  expect disputed.is_disputed() and not disputed.is_undefined() and not disputed.matches(removed)
}
