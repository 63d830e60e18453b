// Times a worksheet that's far larger than any real one. Every block updates one variable, so an
// edit at the bottom calls for a rerun of each block above it.

import worksheets { BlockStamp, Worksheet }

const block_count = 10_000

data WrongAnswer { question: Text }

fn timed<E>(question: Str, is_right: fn() -> Bool fails E) {
  start = Clock.monotonic()
  if not is_right() { fail WrongAnswer { question } }
  Console.print("{question}: {(Clock.monotonic() - start).ms()} ms")
}

fn time_saving(sheet: Worksheet) {
  stamps = sheet.ids().map(id => BlockStamp { id, stamp: "old" })
  timed("save", () => not sheet.save(stamps).is_empty())
  text = sheet.save(stamps)
  Console.print("the saved text: {text.size.with_commas()} bytes")

  var defined = List.filled_by(block_count, at => ("value {at}", 1))
  defined.push(("table", block_count - 1))
  timed("reopen, and an empty plan", () => {
    Worksheet.reopen(text, stamps, :same(defined)).plan().steps.is_empty()
  })

  reversed = sheet.ids().reversed()
  changed = reversed.map(id => BlockStamp { id, stamp: "new" })
  timed("reopen reversed and edited", () => Worksheet.reopen(text, changed, :new).ids() == reversed)

  others = reversed.map(id => BlockStamp { id: "other {id}", stamp: "old" })
  renamed = defined.map(((name, version)) => ("other {name}", version))
  timed("reopen with other blocks and variables", () => {
    Worksheet.reopen(text, others, :same(renamed)).stale_variables().size == renamed.size
  })
}

// Each pair of blocks loads the table if it's missing and then removes it, so once the console has
// set it, each pair needs the one above. The plan follows that chain, and then just removes it.
fn time_removals() {
  var sheet = Worksheet()
  for at in 0..block_count {
    sheet.append("block {at}")
    sheet.start_run("block {at}")
    is_load = at % 2 == 1
    if at > 0 {
      sheet.record_read("table", if is_load { none } else { at - 1 })
    }

    sheet.record_write("table", if is_load { at } else { none })
    sheet.finish_run()
  }

  sheet.record_outside_write("table", -1)
  timed("plan_selected below many removals", () => {
    sheet.plan_selected(["block {block_count - 1}"]).steps.size == 2
  })
}

fn time_leftovers() {
  var sheet = Worksheet()
  count = 10 * block_count
  for at in 0..count { sheet.record_outside_write("value {at}", 1) }
  timed("a plan that only removes leftovers", () => sheet.plan().steps.size == count)
}

fn main() {
  var sheet = Worksheet()
  for at in 0..block_count {
    sheet.append("block {at}")
    sheet.start_run("block {at}")
    if at > 0 {
      sheet.record_read("table", at - 1)
      for above in [at - 1, at / 2, at / 3, 0] { sheet.record_read("value {above}", 1) }
    }

    sheet.record_write("table", at)
    sheet.record_write("value {at}", 1)
    sheet.finish_run()
  }

  last = "block {block_count - 1}"
  timed("is_current", () => sheet.is_current(last))
  timed("an empty plan", () => sheet.plan().steps.is_empty())
  all = sheet.ids().reversed()
  timed("plan_selected of all", () => sheet.plan_selected(all).steps.size == block_count)
  timed("plan_selected of the last", () => sheet.plan_selected([last]).steps.size == block_count)
  time_saving(sheet)
  sheet.mark_edited(last)
  timed("plan", () => sheet.plan().steps.size == block_count)
  timed("plan_for", () => sheet.plan_for(last).steps.size == block_count)
  sheet.delete("block 0")
  timed("stale_blocks", () => sheet.stale_blocks().size == block_count - 1)
  timed("stale_variables", () => sheet.stale_variables().size == block_count + 1)

  // Every block that's left reads value 0, and the first of them has lost the table too.
  timed("a plan with warnings", () => sheet.plan().missing.size == block_count)
  timed("plan_for with warnings", () => sheet.plan_for(last).missing.size == block_count)

  // Now a block at the top removes both.
  sheet.insert("free", 0)
  sheet.start_run("free")
  for name in ["table", "value 0"] { sheet.record_write(name, none) }
  sheet.finish_run()
  timed("a plan with removed inputs", () => {
    sheet.plan().missing.count(input => input.removed_by == "free") == block_count
  })

  time_removals()
  time_leftovers()
}
