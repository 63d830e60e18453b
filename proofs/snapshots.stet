// Why a snapshot that's read back is as good as the one that was written.

part of snapshots

proof fn equal_is_consistent(snapshot: Snapshot, saved: Snapshot) {
  require snapshot == saved and is_consistent(saved)
  claim is_consistent(snapshot)

  prove every id, entry in snapshot.blocks { meaning.is_at_rest(entry.block) } by {
    equal_is_at_rest(entry.block, saved.blocks[id].block)
  }
}

proof fn equal_is_at_rest(block: Block, saved: Block) {
  require block == saved and meaning.is_at_rest(saved)
  claim meaning.is_at_rest(block)
}
