import ./blocks { ActiveRun, BlockKey }

// Its one block has found y undefined, written x and removed z.
fn sample() -> Snapshot {
  var block = Block { key: BlockKey { id: "a", serial: 0 } }, memory = Memory()
  var active = ActiveRun { key: block.key, started_at: 0 }
  active.add_read("y", :unset)
  active.run.writes["x"] = memory.write("x", 1, block.key)
  active.run.writes["z"] = memory.write("z", none, block.key)
  block.end_run(active, has_finished: true)
  blocks: Map<Text, SavedBlock> = Map.of_pairs([("a", SavedBlock { block, stamp: "1" })])
  Snapshot { blocks, next_serial: 1, memory }
}

test "a snapshot is read back as it was written" {
  expect from_text(sample().to_text()) == sample()
}

test "a right seal isn't enough if the bytes aren't just one snapshot" {
  whole = bytes.encode(sample())
  expect from_text(envelope.wrap(whole + [0])) fails :damaged_save
  for size in 0..whole.size {
    expect from_text(envelope.wrap(whole[..size])) fails :damaged_save
  }
}

test "a snapshot is damaged if a count could overflow, or a serial could be used again" {
  expect from_text(
    Snapshot { ..sample(), next_serial: each(0, Int.max_value()) }.to_text()
  ) fails :damaged_save
}

test "a snapshot is damaged if a block's record contradicts itself" {
  var snapshot = sample()
  edit block = snapshot.blocks["a"].block
  match each(0..12) {
    0 => block = Block { key: BlockKey { id: "b", serial: 0 } }
    1 => block.key.serial = -1
    2 => block.progress = :running
    3 => block.progress = :never_run
    4 => block.is_redeclared = true
    5 => block.evidence = :guess
    6 => block.last_run.writes["x"] = :outside(1)
    7 => block.expected.reads.clear()
    8 => block.expected.reads.add("w")
    9 => block.expected.writes.clear()
    10 => block.expected.writes.add(each("w", "y"))
    else => block.expected.removes.clear()
  }

  expect from_text(snapshot.to_text()) fails :damaged_save
}
