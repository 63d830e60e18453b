// What the package remembers about each block.

// Identifies a block for good. The host may give a deleted block's id to a new one, but a serial
// number is never used twice.
pub data BlockKey { id: Text, serial: Int }

pub data Block { key: BlockKey }
