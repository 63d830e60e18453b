// Wraps saved bytes in one line of printable ASCII that shows any damage, such as
// "worksheet 1 aGk=" followed by a seal.
//
// The seal is a CRC-32 in hex, which shows any one changed byte, and then the line's only period,
// which shows that it wasn't cut short. Later formats have to keep the seal as it is, since that's
// how this version tells them from damage.

import codec
import crc
import ./worksheets { Refusal }

// A version that saves anything that this one can't read needs a new number here.
const heading = "worksheet 1 "

const seal_size = 9

pub fn wrap(contents: [u8]) -> Text {
  body = heading + codec.base64(contents)
  body + seal(body)
}

pub fn unwrap(text: Str) -> List<u8> fails Refusal {
  body = without_seal(text) else fail :damaged_save
  encoded = body.strip_prefix(heading) else fail :unknown_format
  codec.from_base64_exact(encoded, codec.base64_standard) else fail :damaged_save
}

fn seal(body: [u8]) -> Text { codec.hex(crc.crc32(0, body).be_bytes()) + "." }

// Returns none unless the seal is right.
fn without_seal(text: [u8]) -> [u8]? {
  // A character outside ASCII takes several bytes, so the checksum might miss that change.
  if text.size < seal_size or not text.is_ascii() { return none }
  body = text[..text.size - seal_size]
  if text[body.size..] == seal(body).bytes { body } else { none }
}
