// Texts that this version didn't write: one that an earlier version did, and handmade ones.

import bytes { Bytes }
import ./tests/helpers { run, sheet_of, stale_blocks, stamps_of, steps }

// Every later version has to open this, so never write it again. It's what `varied` gave.
const format_1_file: Str = embed "tests/format_1.txt"
const format_1: Text = format_1_file.trim()

const stamps: List<BlockStamp> = stamps_of("a=1 b=2 c=3 d=4 e=5")
const same_kernel = Kernel.same([("g", 3), ("o", -4), ("y", 2), ("z", 5)])

// Returns a worksheet that uses every part of the format.
fn varied() -> Worksheet {
  var sheet = sheet_of("gone a b c d e")
  sheet.record_restart()
  run(edit sheet, "gone", "> g3")
  sheet.delete("gone")
  run(edit sheet, "a", "u- > x1")
  run(edit sheet, "b", "x1 > y2 x-")
  sheet.record_outside_write("o", -4)
  run(edit sheet, "c", "g3 o-4")
  sheet.declare("d", ["x"], ["w"])
  sheet.start_run("e")
  sheet.record_write("z", 5)
  sheet.mark_edited("e")
  sheet.declare("e", ["y"], [])
  sheet
}

test "a text that was saved in format 1 still opens, with all that it held" {
  sheet = Worksheet.reopen(format_1, stamps, same_kernel)
  expect stale_blocks(sheet) == [
    "c: g came from the deleted block gone; o came from outside the worksheet",
    "d: it hasn't run",
    "e: its last run stopped early; it was edited",
  ]

  expect steps(sheet.plan()) == "remove g, remove o, run c, run d, run e"
  expect sheet.save(stamps) == varied().save(stamps)
}

fn ask_everything(sheet: Worksheet) {
  expect sheet.stale_blocks().all(block => not block.reasons.is_empty())
  _ = sheet.stale_variables()
  _ = sheet.plan()
  _ = sheet.plan_selected(sheet.ids())
  for id in sheet.ids() {
    expect sheet.is_current(id) == sheet.plan_for(id).steps.is_empty()
  }
}

fn use_every_call(take sheet: Worksheet) {
  ask_everything(sheet)
  _ = sheet.save(stamps)
  sheet.append("f")
  sheet.declare("f", ["z"], ["x"])
  sheet.move("e", 0)
  sheet.mark_edited("c")
  run(edit sheet, "b", "x- > y6")
  sheet.start_run("a")
  sheet.fail_run()
  sheet.delete("d")
  sheet.record_outside_write("g", none)
  ask_everything(sheet)
  sheet.record_restart()
}

test "a save with a changed byte and a new seal is damaged, or gives a worksheet that works" {
  contents = envelope.unwrap(format_1)
  var opened_count = 0
  for at, byte in contents {
    for other in [0, 255, byte +% 1, byte -% 1, byte ^ 32, byte ^ 64, byte ^ 128] {
      var changed = copy contents
      changed[at] = other
      sheet = Worksheet.reopen(envelope.wrap(changed), stamps, same_kernel) catch :damaged_save {
        continue
      }

      ask_everything(Worksheet.reopen(sheet.save(stamps), stamps_of("new=1 b=2 a=0"), :new))
      use_every_call(sheet)
      if other != byte { opened_count += 1 }
    }
  }

  expect opened_count > 100
}

// This has the bytes of a Memory, whose session can't otherwise be set.
data HandmadeMemory is Bytes { session: Int }

fn text_with_counts(next_serial: Int, session: Int) -> Text {
  memory =
    bytes.try_decode<Memory>(bytes.encode(HandmadeMemory { session })) else panic("no Memory")
  Snapshot { blocks: Map(), next_serial, memory }.to_text()
}

test "a handmade count of blocks or restarts can't overflow, then or later" {
  allowed = each(Int.min_value(), 0, 1 << 62)
  use_every_call(Worksheet.reopen(text_with_counts(allowed, allowed), stamps, :new))
  too_high = each((1 << 62) + 1, Int.max_value())
  expect Worksheet.reopen(text_with_counts(too_high, 0), stamps, :new) fails :damaged_save
  expect Worksheet.reopen(text_with_counts(0, too_high), stamps, :new) fails :damaged_save
}

test "a host can tell a later format from damage" {
  expect Worksheet.reopen("worksheet 2 aGk=e5aa61fe.", stamps, :new) fails :unknown_format
  renumbered = format_1.replace("worksheet 1", "worksheet 2")
  expect Worksheet.reopen(renumbered, stamps, :new) fails :damaged_save
}
