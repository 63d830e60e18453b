import worksheets { Worksheet }
import ./helpers { sheet_of }

test "a refusal says in words what was wrong" {
  var sheet = sheet_of("a")
  expect sheet.append("a") fails e and "{e}" == "there is already a block with the id a"
  expect sheet.insert("b", 2) fails e and "{e}" == "position 2 is outside the worksheet"
  expect sheet.finish_run() fails e and "{e}" == "no block is running"
  sheet.start_run("a")
  expect sheet.start_run("a") fails e and "{e}" == "the block a is still running"
  expect sheet.save([]) fails e and "{e}" == "those aren't the worksheet's ids from top to bottom"
  expect Worksheet.reopen("zz", [], :new) fails e and "{e}" == "the saved worksheet is damaged"
  expect Worksheet.reopen("zz", [], :same([("x", 1), ("x", 2)])) fails e
    and "{e}" == "the variable x is listed twice"
}
