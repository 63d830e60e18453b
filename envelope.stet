// Wraps saved bytes in one line of printable ASCII that shows any damage, such as
// "worksheet 1 aGk=" followed by a seal.
//
// The seal is a CRC-32 in hex, which shows any one changed byte, and then the line's only period,
// which shows that it wasn't cut short.

part proofs/envelope

import codec
import crc
import ./worksheets { Refusal }

// A later version has to open this one's saves, so it only needs a new number here if it has to
// tell them from its own. This version needn't open a later one's, and may call them damaged.
const heading = "worksheet 1 "

const seal_size = 9

pub fn wrap(contents: [u8]) -> Text {
  claim result == wrapped(contents)
  claim is_printable(result) and is_intact(result)

  body = heading + codec.base64(contents)
  body + seal(body)
}

pub fn unwrap(text: Str) -> List<u8> fails Refusal {
  claim if succeeds { text == wrapped(result) }
  claim every contents: List<u8> {
    if text == wrapped(contents) and is_printable(text) { succeeds and result == contents }
  } by {
    codec.base64_round_trip(contents, codec.base64_standard)
  }

  claim if not is_sealed(text) { fails :damaged_save }

  body = without_seal(text) else fail :damaged_save
  encoded = body.strip_prefix(heading) else fail :unknown_format
  codec.from_base64_exact(encoded, codec.base64_standard) else fail :damaged_save
}

fn seal(body: [u8]) -> Text {
  claim result == seal_of(body)

  codec.hex(crc.crc32(0, body).be_bytes()) + "."
}

// Returns none unless the seal is right.
fn without_seal(text: [u8]) -> [u8]? {
  claim (result is not none) == is_sealed(text)
  claim if result is some(found) { found == text[..text.size - seal_size] }

  // A character outside ASCII takes several bytes, so the checksum might miss that change.
  if text.size < seal_size or not text.is_ascii() { return none }
  body = text[..text.size - seal_size]
  if text[body.size..] == seal(body).bytes { body } else { none }
}

pub spec fn is_printable(text: [u8]) -> Bool {
  every byte in text { ' ' <= byte <= '~' }
}

pub spec fn wrapped(contents: [u8]) -> [u8] {
  body = heading.bytes + codec.standard_base64_of(contents)
  body + seal_of(body)
}

pub spec fn is_sealed(text: [u8]) -> Bool {
  end = text.size - seal_size
  end >= 0 and text[end..] == seal_of(text[..end]) and every byte in text { byte < 128 }
}

spec fn seal_of(body: [u8]) -> [u8] {
  claim result.size == seal_size and result.last() == '.'
  claim every byte in result[..seal_size - 1] { byte is '0'..='9' | 'a'..='f' } by {
    codec.hex_digits_match_bytes(crc.crc32_of(0, body).be_bytes())
  }

  codec.hex_of(crc.crc32_of(0, body).be_bytes()).bytes + ['.']
}

// The text is sealed, and its only period is at its end.
pub spec fn is_intact(text: [u8]) -> Bool {
  is_sealed(text) and every at in 0..text.size - 1 { text[at] != '.' }
}

// `other` is a shorter start of this ASCII text, or has one of its characters replaced. That
// changes just one byte, or else brings in some that aren't ASCII.
pub spec fn is_damaged_copy(other: [u8], text: [u8]) -> Bool {
  other != text
    and (other.is_prefix_of(text)
      or (any byte in other { byte >= 128 })
      or other.size == text.size and any at, byte in other { other == text.with_item_at(at, byte) })
}

pub proof fn damage_shows(text: [u8], other: [u8]) {
  require is_intact(text) and is_damaged_copy(other, text)
  claim not is_sealed(other)

  // A text that was cut short has no period to end with.
  prove if is_sealed(other) { other[other.size - 1] == '.' }
  prove every at, byte in other {
    if other.size == text.size and other == text.with_item_at(at, byte) { not is_sealed(other) }
  } by {
    change_shows(text, at, byte)
  }
}
