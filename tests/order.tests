import worksheets { Worksheet }

test "blocks are inserted, moved and deleted by id" {
  var sheet = Worksheet()
  sheet.append("b")
  sheet.append("c")
  sheet.insert("a", 0)
  expect sheet.ids() == ["a", "b", "c"]
  sheet.move("a", 2)
  expect sheet.ids() == ["b", "c", "a"]
  sheet.move("c", 0)
  expect sheet.ids() == ["c", "b", "a"]
  sheet.delete("b")
  expect sheet.ids() == ["c", "a"]
}

test "a bad id or position is refused, and leaves the order alone" {
  var sheet = Worksheet()
  sheet.append("a")
  sheet.append("b")
  expect sheet.append("a") fails :duplicate_block("a")
  expect sheet.insert("c", 3) fails :bad_position(3)
  expect sheet.insert("c", -1) fails :bad_position(-1)
  expect sheet.move("a", 2) fails :bad_position(2)
  expect sheet.move("a", -1) fails :bad_position(-1)
  expect sheet.move("c", 0) fails :unknown_block("c")
  expect sheet.delete("c") fails :unknown_block("c")
  expect sheet.ids() == ["a", "b"]
}
