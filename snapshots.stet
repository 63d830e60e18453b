// What a save holds, and how that becomes text and is read back.

part proofs/snapshots

import bytes { Bytes }
import ./blocks { Block }
import ./claims/meaning
import ./envelope
import ./memory { Memory }
import ./worksheets { Refusal }

pub data SavedBlock { block: Block, stamp: Text }

// A worksheet in which nothing is running. Its blocks are listed under their ids.
pub data Snapshot { blocks: Map<Text, SavedBlock>, next_serial: Int, memory: Memory }

pub Snapshot is Bytes { is_saved = true }

// No host could ever count this far, or from here to where an Int overflows.
const max_count = 1 << 62

pub fn Snapshot.to_text(self) -> Text {
  claim spells(result, self) and envelope.is_intact(result)

  envelope.wrap(bytes.encode(self))
}

pub fn from_text(text: Str) -> Snapshot fails Refusal {
  claim if succeeds { is_consistent(result) }
  claim if not envelope.is_sealed(text) { fails :damaged_save }
  claim every saved: Snapshot {
    if spells(text, saved) and is_consistent(saved) and has_room(saved.next_serial, saved.memory) {
      succeeds and result == saved
    }
  }

  snapshot = bytes.try_decode<Snapshot>(envelope.unwrap(text)) else fail :damaged_save
  prove every saved: Snapshot {
    if spells(text, saved) and is_consistent(saved) {
      snapshot == saved and is_consistent(snapshot)
    }
  } by {
    equal_is_consistent(snapshot, saved)
  }

  if not snapshot.is_sound() { fail :damaged_save }
  snapshot
}

// Anyone can work out a checksum, so this tests all that a worksheet takes for granted.
fn Snapshot.is_sound(self) -> Bool {
  claim result == (has_room(@next_serial, @memory) and is_consistent(self))

  @next_serial <= max_count and @memory.session <= max_count and @blocks.all((id, saved) => {
    key = saved.block.key
    key.id == id and key.serial < @next_serial and saved.block.is_sound_at_rest()
  })
}

pub spec fn is_consistent(snapshot: Snapshot) -> Bool {
  every id, saved in snapshot.blocks {
    saved.block.key.id == id
      and saved.block.key.serial < snapshot.next_serial
      and meaning.is_at_rest(saved.block)
  }
}

pub spec fn has_room(next_serial: Int, memory: Memory) -> Bool {
  next_serial <= 1 << 62 and memory.session <= 1 << 62
}

// This is the text that's written for the snapshot.
pub spec fn spells(text: [u8], snapshot: Snapshot) -> Bool {
  envelope.is_printable(text) and any contents: List<u8> {
    text == envelope.wrapped(contents) and bytes.spells(contents, snapshot)
  }
}
