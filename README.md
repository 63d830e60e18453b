# worksheets
A Stet package for notebook hosts. People run a notebook's blocks in any order, edit or delete some, and lose track of what the results mean. You report the order of the blocks, the edits, and the variable versions that each run read and wrote. The package says which outputs and variables are stale and why, and plans the reruns that restore top-to-bottom meaning. It never runs or parses code itself.

Add it to your project with `stet add DIR local/worksheets`, where DIR is this folder.

```stet
import local/worksheets { Worksheet }

fn main() {
  var sheet = Worksheet()
  for id in ["list", "bill", "sale"] { sheet.append(id) }

  sheet.start_run("list")  // price = 100
  sheet.record_write("price", 1)  // This is the value's version, not the value.
  sheet.finish_run()

  sheet.start_run("sale")  // price = 80
  sheet.record_write("price", 2)
  sheet.finish_run()

  sheet.start_run("bill")  // print(price)
  sheet.record_read("price", 2)
  sheet.finish_run()

  for block in sheet.stale_blocks() { Console.print("{block}") }
  for step in sheet.plan().steps { Console.print("{step}") }
}
```
```text
bill: price came from sale, which is farther down
run list
run bill
run sale
```
demo/host.stet is a whole small host to start from, and demo/main.stet puts it through some mistakes.

## What you report
| Call | When |
|-|-|
| `append(id)`, `insert(id, position)`, `move(id, position)`, `delete(id)` | The order changes. Position 0 is the top. |
| `mark_edited(id)` | A block's code changes, even while it runs. |
| `declare(id, reads, writes)` | Optionally, after an insert or an edit, if you can tell from the code what it will read and write. |
| `start_run(id)`, and then `finish_run()` or `fail_run()` | A block runs. Only one runs at a time. |
| `record_read(name, version)`, `record_write(name, version)` | The running block uses a variable. Report these in the order they happen, or all the reads first if you leave out those of its own writes. |
| `record_outside_write(name, version)` | A console sets a variable, or you remove one for a plan. |
| `record_restart()` | The kernel loses all its variables. |

A version is any Int that changes when the value does, such as a count of writes or a hash. With hashes, a rerun that gives the same value leaves its readers current. The version is `none` for a variable that isn't defined, or is being removed. Report a change in place, such as appending to a list, as a read and a write of each name that holds the list.

An unknown or duplicate id, a bad position, or a report that doesn't fit the run in progress fails with a `Refusal`.

## What you can ask
| Call | Answer |
|-|-|
| `is_current(id)` | Whether the block ran to its end, is unedited, and got every read from the nearest earlier writer, which is current too. |
| `stale_blocks()` | The other blocks, each with its reasons, such as an edit, a read from farther down or a read from a deleted block. |
| `stale_variables()` | The values in memory that a run from the top wouldn't have left, such as those from deleted blocks. |
| `plan()` | The steps that make every block current and put memory right. |
| `plan_for(id)` | The steps that make just one block current. |
| `ids()` | The blocks in order. |

Each takes time roughly in proportion to the worksheet's reads and writes. With 10,000 blocks and 70,000 of those, a plan takes about 0.1 s.

## Following a plan
A step is `:run(id)` or `:remove(name)`. A variable is removed if it's left over, or if a block would read it though nothing above writes it. A removal can't be undone, so show the user the plan's [warnings](#warnings) first.

A plan is a forecast. It expects each block to read and write what it did last time, or what you declared. So **take the first step, report it, and plan again,** until the plan is empty or a block fails, as `catch_up` does in demo/host.stet. If a block reads something unexpected and gets the wrong value, it stays stale, and the next plan restores that input. Let the user interrupt that loop, since it may never end if something else, such as a background thread, keeps changing a variable.

## Warnings
A plan's `missing` warns of the blocks that will probably fail for want of an input, as in "score reads model, which no block above it writes". It lists a block and a variable exactly when all of these hold:
- The plan runs the block, and the block is expected to read the variable.
- No block above it is expected to write the variable. A block that removes a variable counts as writing it, so the readers below it get no warning.
- The block hasn't shown that it can do without. It has shown that if the latest of its runs that reached the end found the variable undefined, even if the block has since been edited or has failed.

Each pair is listed once, with blocks from top to bottom. An edit that drops the read doesn't clear its warning until you `declare` the new code or it runs to its end. A step that does something unexpected can bring a new warning, so look at `missing` each time that you plan again.

**The reports can't tell a built-in name from a missing variable.** If you report or declare a read of a name such as `print`, it's warned of until the block has reached its end with that name undefined. So drop the warnings for your language's built-in names before you show the rest. Report a read of one with the version `none` unless a variable hides it, so that the reader goes stale if a block above defines that name. You can instead leave built-in names out of your reports and declarations, but then the package won't see that happen. Either way, the user isn't warned when a block loses their own `print` and falls back on the built-in one.

## What's proved
These hold for the runs and expectations that the package has on record.
- A block is called current exactly when it meets the definition above, and `stale_blocks` lists exactly the rest. `stale_variables` lists exactly the defined variables that a block at the very bottom would be wrong to read.
- A block that read a deleted block's value is never current, and such a value is always listed as stale while a variable holds it. That stays true if the id is used again.
- Whenever a plan runs a block, each of its expected inputs is in place: it's valid in memory and no earlier step changes it, or the last step to change it ran the nearest earlier writer, or removed it if there's no such writer.
- `plan` runs every stale block, and `plan_for` runs its block if that's stale.
- A plan's `missing` has exactly the pairs that meet the three conditions above. If a plan runs a block while an expected input is undefined, it warns of that, unless the block has shown that it can do without or a block above removed the variable.
- What a block has shown that it can do without changes only when its own run reaches the end, and is then what that run found undefined.
- A refused call changes nothing.

## What's only tested
- Keeping the order, refusing the right calls, tracing each reported read to its write, noting which reads found a variable undefined, and the reasons given for staleness.
- A plan lists each warning once, with blocks from top to bottom.
- Following a plan gives the outputs and variables of a fresh run, and so does planning again after each step when blocks do the unexpected.
- No rerun in a plan could be left out, supposing that every rerun writes new versions.

Most of that is tested on thousands of random sessions with a small real kernel, in tests/. Some indexes are checked at run time, where only a bug in the package could fail them.
