// What a save holds, and how that becomes text and is read back.

import bytes { Bytes }
import ./blocks { Block }
import ./envelope
import ./meaning
import ./memory { Memory }
import ./worksheets { Refusal }

pub data SavedBlock { block: Block, stamp: Text }

// A worksheet in which nothing is running. Its blocks are listed under their ids.
pub data Snapshot { blocks: Map<Text, SavedBlock>, next_serial: Int, memory: Memory }

pub Snapshot is Bytes { is_saved = true }

// No host could ever count this far, or from here to where an Int overflows.
const max_count = 1 << 62

pub fn Snapshot.to_text(self) -> Text { envelope.wrap(bytes.encode(self)) }

pub fn from_text(text: Str) -> Snapshot fails Refusal {
  claim if succeeds { is_consistent(result) }

  snapshot = bytes.try_decode<Snapshot>(envelope.unwrap(text)) else fail :damaged_save
  if not snapshot.is_sound() { fail :damaged_save }
  snapshot
}

// Anyone can work out a checksum, so this tests all that a worksheet takes for granted.
fn Snapshot.is_sound(self) -> Bool {
  claim result
    == (@next_serial <= max_count and @memory.session <= max_count and is_consistent(self))

  @next_serial <= max_count and @memory.session <= max_count and @blocks.all((id, saved) => {
    key = saved.block.key
    key.id == id and key.serial < @next_serial and saved.block.is_sound_at_rest()
  })
}

pub spec fn is_consistent(snapshot: Snapshot) -> Bool {
  every id, saved in snapshot.blocks {
    saved.block.key.id == id
      and saved.block.key.serial < snapshot.next_serial
      and meaning.is_at_rest(saved.block)
  }
}
