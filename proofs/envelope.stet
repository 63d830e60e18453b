// Why a seal shows any one changed byte.

part of envelope

proof fn change_shows(text: [u8], at: Int, byte: u8) {
  require is_sealed(text) and 0 <= at < text.size and byte != text[at]
  claim not is_sealed(text.with_item_at(at, byte))

  end = text.size - seal_size
  if at < end {
    crc.crc32_shows_change(0, text[..end], at, byte)
    seals_differ(text[..end], text.with_item_at(at, byte)[..end])
  }
}

proof fn seals_differ(body: [u8], other: [u8]) {
  require crc.crc32_of(0, body) != crc.crc32_of(0, other)
  claim seal_of(body) != seal_of(other)

  codec.hex_round_trip(crc.crc32_of(0, body).be_bytes())
}
