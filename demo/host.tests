import system { FakeStdout }

test "a warning that only a later plan has is shown once, before the steps that it's about" {
  var notebook = Notebook(), stdout = FakeStdout.new()
  notebook.append("post", "postage = 5")
  notebook.append("bill", "total = postage + 100")
  with Console = FakeStdout.new() { notebook.catch_up() }

  // Until it runs again, post is still expected to write postage.
  notebook.rewrite("post", "shipping = 5")
  expect notebook.sheet.plan().missing == []
  with Console = edit stdout { notebook.catch_up() }
  expect stdout.out.utf8_lossy().lines() == [
    "  [post] shipping = 5 gives 5",
    "  warning: bill reads postage, which no block above it writes",
    "  postage is removed",
    "  [bill] total = postage + 100 fails, as postage is undefined",
  ]
}
