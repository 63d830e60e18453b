// The workings of `save` and `reopen`: how a worksheet becomes a snapshot, and is made from one.

part of worksheets

fn Worksheet.at_rest(self) -> Worksheet {
  claim result.has_ended_run(self, has_finished: false)
  claim identical(result.memory, @memory) and result.next_serial == @next_serial
  claim every at, block in @blocks { result.blocks[at].can_do_without == block.can_do_without }

  var sheet = self
  sheet.end_any_run(has_finished: false)
  sheet
}

fn Worksheet.snapshot(self, stamps: [BlockStamp]) -> Snapshot {
  proved require @active is none and @has_ids_of(stamps)
  claim @is_held_in(result, stamps) and snapshots.is_consistent(result)

  var blocks = Map<Text, SavedBlock>()
  for at, block in @blocks {
    invariant lists_blocks(blocks, @blocks[..at], stamps)

    blocks[block.key.id] = SavedBlock { block, stamp: stamps[at].stamp }
  }

  Snapshot { blocks, next_serial: @next_serial, memory: @memory }
}

// This builds the list of blocks in one pass, since a call of `move` or `delete` for each block
// would take quadratic time.
fn Worksheet.restore(snapshot: Snapshot, stamps: [BlockStamp], kernel: Kernel) -> Worksheet {
  proved require snapshots.is_consistent(snapshot) and lists_nothing_twice(stamps, kernel)
  claim result.has_ids_of(stamps) and result.active is none
  claim result.next_serial >= snapshot.next_serial
  claim follows_kernel(snapshot.memory, result.memory, kernel)
  claim every at, block in result.blocks { is_restored_from(snapshot, stamps[at], block) }

  var memory = snapshot.memory
  match kernel {
    :new => memory.restart()
    :same(defined) => memory.observe_all(defined)
  }

  var blocks = List<Block>(), next_serial = snapshot.next_serial
  for done, listed in stamps {
    invariant blocks.size == done and next_serial >= snapshot.next_serial
    invariant every at, block in blocks {
      block.key.id == stamps[at].id and block.key.serial < next_serial and meaning.is_at_rest(block)
    }

    // Each block so far is the saved one with its id, or else a new one.
    invariant every at, block in blocks { is_restored_from(snapshot, stamps[at], block) }

    if snapshot.blocks.get(listed.id) is some(saved) {
      var block = saved.block
      if listed.stamp != saved.stamp { block.mark_edited() }
      blocks.push(block)
    } else {
      blocks.push(Block { key: BlockKey { id: listed.id, serial: next_serial } })
      next_serial += 1
    }
  }

  Worksheet { blocks, next_serial, memory }
}

fn first_repeat(items: [Text]) -> Text? {
  claim (result is none) == items.all_distinct(item => item)

  var seen = Set<Text>()
  for done, item in items {
    invariant every other: Text { seen.has(other) == items[..done].has(other) }

    if not seen.add(item) { return item }
  }

  none
}
