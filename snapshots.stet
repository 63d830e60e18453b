// What a save holds, and how that becomes text and is read back.

import bytes { Bytes }
import ./blocks { Block }
import ./envelope
import ./memory { Memory }
import ./worksheets { Refusal }

pub data SavedBlock { block: Block, stamp: Text }

// A worksheet in which nothing is running. Its blocks are listed under their ids.
pub data Snapshot { blocks: Map<Text, SavedBlock>, next_serial: Int, memory: Memory }

pub Snapshot is Bytes { is_saved = true }

// No host could ever count this far, or from here to where an Int overflows.
const max_count = 1 << 62

pub fn Snapshot.to_text(self) -> Text { envelope.wrap(bytes.encode(self)) }

pub fn from_text(text: Str) -> Snapshot fails Refusal {
  snapshot = bytes.try_decode<Snapshot>(envelope.unwrap(text)) else fail :damaged_save
  if not snapshot.is_sound() { fail :damaged_save }
  snapshot
}

// Anyone can work out a checksum, so this tests all that a worksheet takes for granted.
fn Snapshot.is_sound(self) -> Bool {
  @next_serial <= max_count and @memory.session <= max_count and @blocks.all((id, saved) => {
    key = saved.block.key
    key.id == id and key.serial < @next_serial and saved.block.is_sound_at_rest()
  })
}
