// Whether it's enough for a host to report what README.md tells it to.

import ./host { Counting, Host }

test "an edit reaches the reader of a variable that's removed afterward" {
  var host = Host(each(Counting.all))
  host.enter("set", [:set("r", 5)])
  host.enter("show", [:show("r")])
  host.enter("drop", [:remove("r")])
  host.rewrite("set", [:set("r", 7)])
  expect host.catch_up() is none
  expect host.outputs["show"] == "[7]"
}
