// Lemmas that join what's known of saving to what's known of reopening.

part of worksheets

proof fn equal_memory_follows_kernel(before: Memory, same: Memory, after: Memory, kernel: Kernel) {
  require before == same and follows_kernel(before, after, kernel)
  claim follows_kernel(same, after, kernel)

  prove every name: Text {
    meaning.value_of(before, name) == meaning.value_of(same, name)
  }
}

proof fn equal_map_lists_blocks(
  same: Map<Text, SavedBlock>,
  saved: Map<Text, SavedBlock>,
  blocks: [Block],
  stamps: [BlockStamp],
) {
  require same == saved and lists_blocks(saved, blocks, stamps)
  claim lists_blocks(same, blocks, stamps)

  prove every id: Text { same.get(id) == saved.get(id) }
}

proof fn restoring_follows_file(
  saved: Worksheet,
  saved_stamps: [BlockStamp],
  snapshot: Snapshot,
  stamps: [BlockStamp],
  reopened: Worksheet,
) {
  require lists_blocks(snapshot.blocks, saved.blocks, saved_stamps) and reopened.has_ids_of(stamps)
  require saved.next_serial == snapshot.next_serial and saved.next_serial <= reopened.next_serial
  require every at, block in reopened.blocks { is_restored_from(snapshot, stamps[at], block) }
  claim reopened.follows_file(saved, saved_stamps, stamps)
}
