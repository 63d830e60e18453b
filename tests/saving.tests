// Saving a worksheet, and reopening it.

import worksheets { BlockStamp, Kernel, Worksheet }
import ./helpers {
  charted, described, run, sheet_of, stale_blocks, stale_variables, stamps_of, steps, warnings,
}

const stamps: List<BlockStamp> = stamps_of("load=a clean=b chart=c")
const same_kernel = Kernel.same([("raw", 1), ("df", 2)])

fn start_chart(edit sheet: Worksheet) {
  sheet.start_run("chart")
  sheet.record_read("df", 2)
}

test "saving is refused unless it's given just the worksheet's ids, in order" {
  wrong = each(
    "",
    "load=a clean=b",
    "clean=b load=a chart=c",
    "load=a clean=b plot=c",
    "load=a clean=b chart=c chart=c",
  )

  expect charted().save(stamps_of(wrong)) fails :wrong_ids
}

test "saving during a run gives the same text twice, and the run goes on" {
  var sheet = charted()
  start_chart(edit sheet)
  text = sheet.save(stamps)
  expect sheet.save(stamps) == text
  sheet.finish_run()
  expect steps(sheet.plan()) == ""
}

test "a save doesn't grow with the number of runs" {
  var sheet = charted()
  for _ in 0..1000 { run(edit sheet, "load", "> raw1") }
  expect sheet.save(stamps) == charted().save(stamps)
}

test "a new kernel counts as a restart" {
  original = charted()
  var sheet = Worksheet.reopen(original.save(stamps), stamps, :new)
  expect stale_blocks(sheet) == [] and stale_variables(sheet) == []
  expect steps(sheet.plan()) == "run load, run clean, run chart"
  expect steps(original.plan()) == ""
  run(edit sheet, "load", "> raw1")
  expect stale_blocks(sheet)
    == ["clean: raw came from an outdated run of load", "chart: df came from clean, which is stale"]
}

test "in the same kernel, a variable keeps its origin only if it has the version that it had" {
  text = charted().save(stamps)
  kept = Worksheet.reopen(text, stamps, same_kernel)
  expect steps(kept.plan()) == "" and stale_blocks(kept) == []

  lost = Worksheet.reopen(text, stamps, :same([("df", 2)]))
  expect steps(lost.plan()) == "run load, run clean, run chart" and stale_blocks(lost) == []

  changed = Worksheet.reopen(text, stamps, :same([("raw", 1), ("df", 7), ("tmp", 8)]))
  expect steps(changed.plan()) == "run clean, run chart, remove tmp" and stale_blocks(changed) == []
  expect stale_variables(changed)
    == ["df came from outside the worksheet", "tmp came from outside the worksheet"]
}

test "blocks may have been added, moved and edited while the notebook was closed" {
  listed = stamps_of("load=a note=n chart=c clean=b2")
  sheet = Worksheet.reopen(charted().save(stamps), listed, :new)
  expect sheet.ids() == ["load", "note", "chart", "clean"]
  expect stale_blocks(sheet) == [
    "note: it hasn't run",
    "chart: df came from clean, which is farther down",
    "clean: it was edited",
  ]

  expect steps(sheet.plan()) == "run load, run note, run chart, run clean"
  expect warnings(sheet.plan()) == ["chart reads df, which no block above it writes"]
}

test "a block that isn't listed is deleted, even if its id comes back at the next reopening" {
  fewer = stamps_of("load=a chart=c")
  first = Worksheet.reopen(charted().save(stamps), fewer, same_kernel)
  expect stale_blocks(first) == ["chart: df came from the deleted block clean"]

  second = Worksheet.reopen(first.save(fewer), stamps, same_kernel)
  expect stale_blocks(second)
    == ["clean: it hasn't run", "chart: df came from the deleted block clean"]
  expect stale_variables(second) == ["df came from the deleted block clean"]
}

test "a run that was in progress at the save has failed" {
  var original = charted()
  original.start_run("clean")
  original.record_read("raw", 1)
  original.record_write("df", 3)
  text = original.save(stamps)
  original.finish_run()

  var sheet = Worksheet.reopen(text, stamps, :same([("raw", 1), ("df", 3)]))
  expect stale_blocks(sheet)
    == ["clean: its last run stopped early", "chart: df came from an outdated run of clean"]
  expect steps(sheet.plan()) == "run clean, run chart"
  expect sheet.finish_run() fails :nothing_running
}

test "declarations, expected removals and what a block can do without all survive" {
  var original = charted()
  run(edit original, "chart", "df2 font-")
  original.mark_edited("chart")
  original.append("free")
  run(edit original, "free", "df2 > df-")
  original.append("late")
  original.declare("late", ["df"], [])

  listed = stamps + stamps_of("free=d late=e")
  sheet = Worksheet.reopen(original.save(listed), listed, :new)
  expect stale_blocks(sheet) == ["chart: it was edited", "late: it hasn't run"]
  expect steps(sheet.plan()) == "run load, run clean, run chart, run free, run late"
  expect warnings(sheet.plan()) == ["late reads df, which free removes"]
}

test "a changed stamp is an edit until the block runs, whatever stamp it has next time" {
  changed = stamps_of("load=a clean=b chart=c2")
  first = Worksheet.reopen(charted().save(stamps), changed, same_kernel)
  var second = Worksheet.reopen(first.save(changed), each(changed, stamps), same_kernel)
  expect stale_blocks(second) == ["chart: it was edited"]
  run(edit second, "chart", "df2")
  expect stale_blocks(second) == []
}

test "reopening is refused if an id or a variable is listed twice" {
  text = each(charted().save(stamps), "")
  twice = Kernel.same([("raw", 1), ("df", 2), ("raw", each(1, 3))])
  expect Worksheet.reopen(text, stamps, twice) fails :duplicate_variable("raw")
  kernel = each(twice, :new)
  expect Worksheet.reopen(text, stamps + stamps_of("load=a"), kernel) fails :duplicate_block("load")
  expect Worksheet.reopen(text, stamps_of("note=m note=n"), kernel) fails :duplicate_block("note")
}

test "a save that's empty, cut short or changed in any one character is damaged" {
  text = charted().save(stamps)
  for at in 0..text.size {
    expect Worksheet.reopen(text[..at], stamps, :new) fails :damaged_save
    for code in 0..=128 {
      changed = "{text[..at]}{Char(u8(code))}{text[at + 1..]}"
      if changed != text {
        expect Worksheet.reopen(changed, stamps, :new) fails :damaged_save
      }
    }
  }
}

fn expect_one_line_that_reopens(id: Str, stamp: Str, name: Str, version: Int) {
  var original = charted()
  original.append(id)
  original.start_run(id)
  original.record_write(name, version)
  original.finish_run()
  listed = stamps + [BlockStamp { id, stamp }]
  text = original.save(listed)
  expect text.bytes.all(byte => byte is ' '..='~')

  sheet = Worksheet.reopen(text, listed, :same([("raw", 1), ("df", 2), (name, version)]))
  expect sheet.ids() == ["load", "clean", "chart", id] and steps(sheet.plan()) == ""
}

test "a save is one line of printable ASCII, whatever the ids, names and stamps hold" {
  expect_one_line_that_reopens("\"caf\né", "", "", Int.min_value())
  expect_one_line_that_reopens("", "\r\n\t.é", "\\ 🙂\n", Int.max_value())
}

test "a worksheet may have no blocks when it's saved, or when it's reopened" {
  filled = Worksheet.reopen(Worksheet().save([]), stamps, :new)
  expect steps(filled.plan()) == "run load, run clean, run chart"
  emptied = Worksheet.reopen(charted().save(stamps), [], same_kernel)
  expect steps(emptied.plan()) == "remove raw, remove df"
}

test "a run that was edited, declared and edited again has no reads that count once reopened" {
  var original = charted()
  start_chart(edit original)
  original.record_read("old", none)
  original.mark_edited("chart")
  original.declare("chart", ["df"], [])
  original.mark_edited("chart")
  reopened = Worksheet.reopen(original.save(stamps), stamps, same_kernel)
  original.fail_run()
  for sheet in [original, reopened] {
    expect steps(sheet.plan()) == "run chart" and warnings(sheet.plan()) == []
  }
}

test "a block that was deleted during the run in progress at the save stays deleted" {
  var original = sheet_of("scratch")
  original.start_run("scratch")
  original.record_write("x", 1)
  original.delete("scratch")
  original.record_write("y", 2)

  sheet = Worksheet.reopen(original.save([]), stamps_of("scratch=a"), :same([("x", 1), ("y", 2)]))
  expect stale_blocks(sheet) == ["scratch: it hasn't run"]
  expect stale_variables(sheet)
    == ["x came from the deleted block scratch", "y came from the deleted block scratch"]
  expect described(sheet.plan()) == "run scratch, remove x, remove y"
}
