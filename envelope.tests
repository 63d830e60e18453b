fn sealed(body: Str) -> Text { body + seal(body) }

test "any bytes make one printable line, and are read back from it" (contents: List<u8>) {
  text = wrap(contents)
  expect text.bytes.all(byte => byte is ' '..='~')
  expect unwrap(text) == contents
}

test "a line that has lost its end, its start or one character is damaged" (contents: List<u8>) {
  text = wrap(contents)
  for at in 0..text.size {
    expect unwrap(text[..at]) fails :damaged_save
    expect unwrap(text[at + 1..]) fails :damaged_save
    expect unwrap(text[..at] + text[at + 1..]) fails :damaged_save
  }
}

test "a line with one character replaced or added is damaged" {
  text = wrap(each("", "a", "ab", "abc"))
  for code in 0..256 {
    other = "{Char(u8(code))}"
    expect unwrap(text + other) fails :damaged_save
    for at in 0..text.size {
      expect unwrap(text[..at] + other + text[at..]) fails :damaged_save
      changed = text[..at] + other + text[at + 1..]
      if changed != text { expect unwrap(changed) fails :damaged_save }
    }
  }
}

test "a line is only in an unknown format if its seal is right" {
  expect unwrap(sealed("worksheet 1 aGk=")) == "hi".bytes
  expect unwrap(sealed("worksheet 1 aGk")) fails :damaged_save
  later = sealed(each("worksheet 2 aGk=", "worksheet 10 aGk=", "worksheet 2 [not base64]"))
  expect unwrap(later) fails :unknown_format
  expect unwrap(later[..later.size - 1]) fails :damaged_save
}
