// Claims about a host that saves a worksheet and reopens it, and the definitions that they use.
// Nothing calls these functions. They make the real calls, and so go through the saved text.

part of worksheets

// A save opens, and gives the saved worksheet with just the changes that the host describes.
fn save_and_reopen(
  sheet: Worksheet,
  saved_stamps: [BlockStamp],
  stamps: [BlockStamp],
  kernel: Kernel,
) -> Worksheet fails Refusal {
  proved require snapshots.has_room(sheet.next_serial, sheet.memory)
  claim succeeds == (sheet.has_ids_of(saved_stamps) and lists_nothing_twice(stamps, kernel))
  claim if succeeds { result.has_ids_of(stamps) and result.active is none }
  claim if succeeds { follows_kernel(sheet.memory, result.memory, kernel) }
  claim if succeeds { result.follows_file(sheet.at_rest(), saved_stamps, stamps) }

  // A deleted block doesn't come back, even if its id does.
  claim every key: BlockKey {
    if succeeds and sheet.has_deleted(key) { result.has_deleted(key) }
  }

  text = sheet.save(saved_stamps)
  reopened = Worksheet.reopen(text, stamps, kernel)
  spec closed = sheet.at_rest()
  spec written = closed.snapshot(saved_stamps)
  spec read_back = snapshots.from_text(text)
  prove read_back == written
  proof equal_memory_follows_kernel(read_back.memory, sheet.memory, reopened.memory, kernel)
  proof equal_map_lists_blocks(read_back.blocks, written.blocks, closed.blocks, saved_stamps)
  proof restoring_follows_file(closed, saved_stamps, read_back, stamps, reopened)
  reopened
}

// Whatever follows a reopening, a block whose stamp had changed isn't current until it has run.
fn changed_stamp_lasts_until_rerun(
  sheet: Worksheet,
  saved_stamps: [BlockStamp],
  stamps: [BlockStamp],
  kernel: Kernel,
  id: Str,
  calls: [Call],
) -> Worksheet fails Refusal {
  proved require snapshots.has_room(sheet.next_serial, sheet.memory)
  proved require any before in saved_stamps {
    any after in stamps {
      before.id == id and after.id == id and before.stamp != after.stamp
    }
  }

  claim if succeeds {
    every at, block in result.blocks {
      if block.key.id == id and meaning.is_current(result.blocks, at) {
        rerun_after(calls, id) is :finished
      }
    }
  }

  var reopened = save_and_reopen(sheet, saved_stamps, stamps, kernel)
  stays_edited_until_rerun(edit reopened, id, calls)
  reopened
}

// A save is refused if it's empty, cut short or changed in any one character.
fn damaged_save_is_refused(
  sheet: Worksheet,
  saved_stamps: [BlockStamp],
  text: Str,
  stamps: [BlockStamp],
  kernel: Kernel,
) -> Text fails Refusal {
  claim if succeeds { not envelope.is_damaged_copy(text, result) }

  saved = sheet.save(saved_stamps)
  _ = Worksheet.reopen(text, stamps, kernel)
  prove if envelope.is_damaged_copy(text, saved) { not envelope.is_sealed(text) } by {
    envelope.damage_shows(saved, text)
  }

  saved
}

spec fn Worksheet.has_ids_of(self, stamps: [BlockStamp]) -> Bool {
  stamps.size == @blocks.size and every at, block in @blocks { block.key.id == stamps[at].id }
}

spec fn lists_nothing_twice(stamps: [BlockStamp], kernel: Kernel) -> Bool {
  stamps.all_distinct(listed => listed.id)
    and if kernel is :same(defined) { defined.all_distinct(variable => variable.0) }
}

spec fn follows_kernel(before: Memory, after: Memory, kernel: Kernel) -> Bool {
  match kernel {
    :new => after.values.is_empty() and after.session > before.session
    :same(defined) => recording.observes_all(before, after, defined)
  }
}

// A block that was saved is just as it was, but edited if its stamp differs. Any other is new, and
// has a serial that no earlier block had.
spec fn Worksheet.follows_file(
  self,
  saved: Worksheet,
  saved_stamps: [BlockStamp],
  stamps: [BlockStamp],
) -> Bool {
  @next_serial >= saved.next_serial and every at, block in @blocks {
    (saved.has_block(block.key.id) or is_new_since(block, saved.next_serial))
      and every from, before in saved.blocks {
        if before.key.id == block.key.id {
          carries_over(before, block, stamps.get(at)?.stamp != saved_stamps.get(from)?.stamp)
        }
      }
  }
}

spec fn carries_over(before: Block, after: Block, has_changed: Bool) -> Bool {
  after == if has_changed { Block { ..before, is_edited: true, evidence: :guess } } else { before }
}

spec fn is_new_since(block: Block, serial: Int) -> Bool {
  recording.is_new(block, block.key.id) and block.key.serial >= serial
}

spec fn Worksheet.is_held_in(self, snapshot: Snapshot, stamps: [BlockStamp]) -> Bool {
  snapshot.next_serial == @next_serial
    and identical(snapshot.memory, @memory)
    and lists_blocks(snapshot.blocks, @blocks, stamps)
}

spec fn lists_blocks(saved: Map<Text, SavedBlock>, blocks: [Block], stamps: [BlockStamp]) -> Bool {
  (every id, _ in saved {
    any block in blocks { block.key.id == id }
  })
    and every at, block in blocks {
      saved.get(block.key.id) is some(entry)
        and entry.block == block
        and entry.stamp == stamps.get(at)?.stamp
    }
}

spec fn is_restored_from(snapshot: Snapshot, listed: BlockStamp, block: Block) -> Bool {
  saved = snapshot.blocks.get(listed.id) else return is_new_since(block, snapshot.next_serial)
  carries_over(saved.block, block, listed.stamp != saved.stamp)
}
