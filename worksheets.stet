// Tracks what each block of a worksheet read and wrote when it ran, finds the stale results, and
// plans the reruns that restore the worksheet's top-to-bottom meaning.

pub module

import ./blocks { Block, BlockKey }

// Why a call was refused. A refused call changes nothing.
pub type Refusal = unknown_block(Text) | duplicate_block(Text) | bad_position(Int)

Refusal is Shown {
  fn text(self) -> Text {
    match self {
      :unknown_block(id) => "there is no block with the id {id}"
      :duplicate_block(id) => "there is already a block with the id {id}"
      :bad_position(position) => "position {position} is outside the worksheet"
    }
  }
}

pub type Worksheet { blocks: List<Block> = [], next_serial: Int = 0 }

pub fn Worksheet.new() -> Worksheet { Worksheet {} }

// Returns the blocks' ids from top to bottom.
pub fn Worksheet.ids(self) -> List<Text> { @blocks.map(block => block.key.id) }

// Adds a block that hasn't run yet. Position 0 is the top.
pub fn Worksheet.insert(edit self, id: Str, position: Int) fails Refusal {
  claim if fails { identical(self, old self) }

  if @blocks.any(block => block.key.id == id) { fail :duplicate_block(id) }
  if not (0 <= position <= @blocks.size) { fail :bad_position(position) }
  @blocks.insert(position, Block { key: BlockKey { id, serial: @next_serial } })
  @next_serial += 1
}

// Adds a block at the bottom.
pub fn Worksheet.append(edit self, id: Str) fails Refusal {
  claim if fails { identical(self, old self) }

  @insert(id, @blocks.size)
}

// Moves a block so that it ends up at the given position.
pub fn Worksheet.move(edit self, id: Str, position: Int) fails Refusal {
  claim if fails { identical(self, old self) }

  from = @position_of(id)
  if not (0 <= position < @blocks.size) { fail :bad_position(position) }
  block = @blocks.remove(from)
  @blocks.insert(position, block)
}

pub fn Worksheet.delete(edit self, id: Str) fails Refusal {
  claim if fails { identical(self, old self) }

  _ = @blocks.remove(@position_of(id))
}

fn Worksheet.position_of(self, id: Str) -> Size fails Refusal {
  @blocks.find_where(block => block.key.id == id) else fail :unknown_block(id)
}
