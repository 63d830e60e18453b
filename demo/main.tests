import system { FakeLog, FakeStdout }

test "the demo exposes each mistake, and ends with everything current" {
  var stdout = FakeStdout.new()
  code = with Console = edit stdout, Log = FakeLog.new() { main() }
  expect code == 0

  printed = stdout.out.utf8_lossy()
  expect printed.contains("stale block bill: price came from sale, which is farther down")
  expect printed.contains("plan: run list, run bill, run sale")
  expect printed.contains("warning: bill reads postage, which no block above it writes")
  expect printed.contains("plan: run list, remove postage, run bill, run sale")
  expect printed.contains(
    "gives 107\n  [sale] price = 80 gives 80\n  everything is current\n\nClose"
  )
  expect printed.contains(
    "reopen it.\n  stale block bill: it was edited\n  plan: run list, run bill, run sale\n"
  )
  expect printed.ends_with("gives 107\n  [sale] price = 80 gives 80\n  everything is current\n")
}
