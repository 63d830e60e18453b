// Saving and reopening in the middle of a random session.

import worksheets { Worksheet }
import ./sessions { each_session }

fn expect_same_answers(sheet: Worksheet, other: Worksheet) {
  expect sheet.ids() == other.ids()
  expect sheet.stale_blocks() == other.stale_blocks()
  expect sheet.stale_variables() == other.stale_variables()
  expect sheet.plan() == other.plan()
  for id in sheet.ids() {
    expect sheet.is_current(id) == other.is_current(id) and sheet.plan_for(id) == other.plan_for(id)
    expect sheet.plan_selected([id]) == other.plan_selected([id])
  }
}

test "a worksheet that's reopened again and again answers like one that was told of each change" {
  set_time_limit(120s)
  each_session(:hectic, (edit told, edit rng) => {
    // The same random numbers have the two users do the same things.
    var reopened = copy told, same_rng = copy rng
    for turn in 1..=24 {
      if turn % 7 == 0 {
        _ = told.close_and_reopen(edit rng)
        reopened.sheet = reopened.close_and_reopen(edit same_rng)
      } else {
        told.act(edit rng)
        reopened.act(edit same_rng)
      }

      expect_same_answers(reopened.sheet, told.sheet)
    }
  })
}
