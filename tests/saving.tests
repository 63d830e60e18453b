// Saving a worksheet, and reopening it.

import worksheets { BlockStamp, Worksheet }
import ./helpers { sheet_of, stamps_of, steps }

const stamps: List<BlockStamp> = stamps_of("load=a clean=b chart=c")

// Returns a worksheet in which load has written raw, clean has made df from it, and chart read df.
fn charted() -> Worksheet {
  var sheet = sheet_of("load clean chart")
  run_load(edit sheet)
  sheet.start_run("clean")
  sheet.record_read("raw", 1)
  sheet.record_write("df", 2)
  sheet.finish_run()
  start_chart(edit sheet)
  sheet.finish_run()
  sheet
}

fn run_load(edit sheet: Worksheet) {
  sheet.start_run("load")
  sheet.record_write("raw", 1)
  sheet.finish_run()
}

fn start_chart(edit sheet: Worksheet) {
  sheet.start_run("chart")
  sheet.record_read("df", 2)
}

test "saving is refused unless it's given just the worksheet's ids, in order" {
  wrong = each(
    "",
    "load=a clean=b",
    "clean=b load=a chart=c",
    "load=a clean=b plot=c",
    "load=a clean=b chart=c chart=c",
  )

  expect charted().save(stamps_of(wrong)) fails :wrong_ids
}

test "saving during a run gives the same text twice, and the run goes on" {
  var sheet = charted()
  start_chart(edit sheet)
  text = sheet.save(stamps)
  expect sheet.save(stamps) == text
  sheet.finish_run()
  expect steps(sheet.plan()) == ""
}

test "a save doesn't grow with the number of runs" {
  var sheet = charted()
  for _ in 0..1000 { run_load(edit sheet) }
  expect sheet.save(stamps) == charted().save(stamps)
}
