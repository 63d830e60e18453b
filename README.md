# worksheets
A Stet package for notebook hosts. People run a notebook's blocks in any order, edit or delete some, and lose track of what the results mean. You report the order of the blocks, the edits, and the variable versions that each run read and wrote. The package says which outputs and variables are stale and why, and plans the reruns that restore top-to-bottom meaning. It never runs or parses code itself.

Add it to your project with `stet add DIR local/worksheets`, where DIR is this folder.

```stet
import local/worksheets { Worksheet }

fn main() {
  var sheet = Worksheet()
  for id in ["list", "bill", "sale"] { sheet.append(id) }

  sheet.start_run("list")  // price = 100
  sheet.record_write("price", 1)  // This is the value's version, not the value.
  sheet.finish_run()

  sheet.start_run("sale")  // price = 80
  sheet.record_write("price", 2)
  sheet.finish_run()

  sheet.start_run("bill")  // print(price)
  sheet.record_read("price", 2)
  sheet.finish_run()

  for block in sheet.stale_blocks() { Console.print("{block}") }
  for step in sheet.plan().steps { Console.print("{step}") }
}
```
```text
bill: price came from sale, which is farther down
run list
run bill
run sale
```
demo/host.stet is a whole small host to start from, and demo/main.stet puts it through some mistakes, and then closes and reopens it.

## What you report
| Call | When |
|-|-|
| `append(id)`, `insert(id, position)`, `move(id, position)`, `delete(id)` | The order changes. Position 0 is the top. |
| `mark_edited(id)` | A block's code changes, even while it runs. |
| `declare(id, reads, writes)` | Optionally, after an insert or an edit, if you can tell from the code what it will read and write. |
| `start_run(id)`, and then `finish_run()` or `fail_run()` | A block runs. Only one runs at a time. |
| `record_read(name, version)`, `record_write(name, version)` | The running block uses a variable. Report these in the order they happen, or all the reads first if you leave out those of its own writes. |
| `record_outside_write(name, version)` | A console sets a variable, or you remove one for a plan. |
| `record_restart()` | The kernel loses all its variables. |

A version is an Int that stands for a value. **Until a restart, a version must never come back for another value of that variable, even after a removal.** The package can't check this, and would call an old output current. So it's best to keep one count of writes for the whole kernel. A hash of the value will also do, and then a rerun that gives the same value leaves its readers current.

The version is `none` for a variable that isn't defined, or is being removed. If a removal needs the variable to be there, as Python's `del` does, report a read of it first, so that a plan restores it.

Report a change in place, such as appending to a list, as a read and a write of each name that holds the list. **Also report a read of each name that held the list earlier,** at that name's present version, which is `none` if it has been removed. Without those reads, catching up can leave a wrong output current, since such a name may still hold the list at this point in a run from the top. Count writes for such a value, since a hash can't tell the list from a new copy that the other names don't share.

An unknown or duplicate id, a bad position, or a report that doesn't fit the run in progress fails with a `Refusal`.

## What you can ask
| Call | Answer |
|-|-|
| `is_current(id)` | Whether the block ran to its end, is unedited, and got every read from the nearest earlier writer, which is current too. |
| `stale_blocks()` | The other blocks, each with its reasons, such as an edit, a read from farther down or a read from a deleted block. |
| `stale_variables()` | The values in memory that a run from the top wouldn't have left, such as those from deleted blocks. |
| `plan()` | The steps that make every block current and put memory right. |
| `plan_for(id)` | The steps that make just one block current. |
| `plan_selected(ids)` | The steps that [run these blocks](#running-selected-blocks), even if they're current. |
| `ids()` | The blocks in order. |

A block counts as a writer of what it's [expected](#following-a-plan) to write. A stale block may write something new when it next runs, so a current block below it can still differ from a fresh run's, and `plan_for` won't see that. `plan` will, once that block has run.

It never matters what left a variable undefined: any block, even a deleted one, a plan, a console or a restart. Finding it undefined is right if no block above writes it, or if its nearest writer is current and left it removed. Otherwise the reason names that writer: "came from train, which is stale" if its last run left it removed, and else "should have come from train".

Each takes time roughly in proportion to the worksheet's reads and writes. With 10,000 blocks and 70,000 of those, a plan takes about 0.1 s, even with every block selected. Planning again after each step adds up, to about 1 s for a rerun of 1,000 blocks and 8 s for 3,000.

## Following a plan
A step is `:run(id)` or `:remove(name)`. A variable is removed if it's left over, or if a block would read it though it should find it undefined. A removal can't be undone, so first show the user the plan's removals and its [warnings](#warnings). A leftover, such as a variable from the console, is removed with no warning.

A plan adds no step to make undefined what will already be so, going by what its earlier steps are expected to remove. If a variable will still be defined for a block whose nearest writer removes it, the plan reruns that writer. But if restoring that writer's inputs would mean removing the variable anyway, the plan just removes it.

A plan is a forecast. It expects each block to read and write what it did last time, or what you declared. So with `plan` or `plan_for`, **take the first step, report it, and plan again,** until the plan is empty or a block fails on the right inputs, as `catch_up` does in demo/host.stet. If a block reads something unexpected and gets the wrong value, `stale_blocks` gives a `:bad_read` among its reasons, and the next plan restores that input. So go on in that case, even if the block failed. Let the user interrupt that loop, since it may never end if something else, such as a background thread, keeps changing a variable.

A block that only loads what's missing writes nothing on its second run. So if a run reads a value that its own block's earlier run left, and the block was expected to write that variable, it still is afterward. The block is stale, and catching up removes the value and loads it again. But while that value is in memory, a plan for selected blocks below it doesn't restore it.

## Running selected blocks
`plan_selected(ids)` is for "run selected blocks", or for running a block again though it's current, as when the file that it loads has changed. Its plan runs each of those blocks once, from top to bottom, and has the usual warnings. An id that's listed twice counts once, an empty list gives an empty plan, and the first id that isn't in the worksheet is refused with `:unknown_block`. Asking changes nothing, and is allowed during a run.

It isn't a catch-up. Another block is only added to restore an input that's been overwritten or lost, or that hasn't been written yet. A variable is only removed if a block in the plan should find it undefined. A stale writer isn't rerun while its value is still in memory, so a selected block may run on that value, and be stale afterward. So may the blocks that read what it writes.

The same list would never give an empty plan, so **keep a list of the selected blocks that are still to run,** as `run_selected` does in demo/host.stet:
1. Ask for that list's plan. If it's empty, you're done, which is just when the list is empty too.
2. Show any new warnings and removals, take the first step, and report it.
3. If that step ran a block and it failed, stop. Don't go on because of a `:bad_read`, as you would for the other plans, since this plan may never mend it.
4. If it ran a block that's in the list, drop that id. Drop the id of any block that has been deleted too, and go back to 1.

Let the user interrupt this loop as well. If a block does something unexpected, a later plan may run a selected block a second time to restore an input. A block that reads something unexpected may get an overwritten value. `stale_blocks` then shows that, and selecting it again restores that input.

## Warnings
A plan's `missing` warns of the blocks that will probably fail for want of an input, as in "score reads model, which no block above it writes" or "plot reads df, which train removes". It lists a block and a variable exactly when all of these hold:
- The plan runs the block, and the block is expected to read the variable.
- No block above it is expected to write the variable, or the nearest such block is expected to remove it.
- The block hasn't shown that it can do without. It has shown that if the latest of its runs that reached the end found the variable undefined, even if the block has since been edited or has failed.

Each warning has the reader's id in `block`, the variable in `name`, and the removing block's id, if there is one, in `removed_by`. Each pair is listed once, with blocks from top to bottom. An edit that drops the read doesn't clear its warning until you `declare` the new code or it runs to its end. A step that does something unexpected can bring a new warning, so look at `missing` each time that you plan again.

A block is expected to remove a variable if the latest of its runs that reached the end left it removed, even if the block has since been edited or has failed. **A declaration can't tell a removal from a write.** So once one takes effect, the block is expected to remove nothing until a run reaches its end, and a run during which the block was edited and then declared doesn't count. Until then, its readers get no warning. If you plan again after each step, the warning comes once the block has run, and before its reader does.

**The reports can't tell a built-in name from a missing variable.** If you report or declare a read of a name such as `print`, it's warned of until the block has reached its end with that name undefined. So drop the warnings for your language's built-in names before you show the rest. Report a read of one with the version `none` unless a variable hides it, so that the reader goes stale if a block above defines that name. You can instead leave built-in names out of your reports and declarations, but then the package won't see that happen. Either way, the user isn't warned when a block loses their own `print` and falls back on the built-in one.

## Saving and reopening
`save` gives a worksheet as one line of printable ASCII, for you to keep in the notebook's file, and `Worksheet.reopen` reads that back. The package touches no files. Both calls take the blocks from top to bottom, each with a *stamp*: any text that changes when its code does, such as a hash.

```stet
import local/worksheets { BlockStamp, Worksheet }

fn main() {
  var sheet = Worksheet()
  for id in ["load", "chart"] { sheet.append(id) }

  sheet.start_run("load")
  sheet.record_write("df", 1)
  sheet.finish_run()

  sheet.start_run("chart")
  sheet.record_read("df", 1)
  sheet.finish_run()

  var stamps = [BlockStamp { id: "load", stamp: "5e1f" }, BlockStamp { id: "chart", stamp: "90ab" }]
  text = sheet.save(stamps)

  // By next morning, the kernel has gone, and a text editor has changed chart.
  stamps[1].stamp = "c47d"
  reopened = Worksheet.reopen(text, stamps, :new)
  for block in reopened.stale_blocks() { Console.print("{block}") }
  for step in reopened.plan().steps { Console.print("{step}") }
}
```
```text
chart: it was edited
run load
run chart
```
Saving changes nothing, and is allowed during a run. Report any edits first, since each stamp is taken to be that of the code that the worksheet knows of. The text holds what the worksheet now remembers, so it doesn't grow with each run.

Reopening gives the saved worksheet with these changes, in this order. It then takes reports as any other does, and can be saved again.
1. A run that was in progress has failed.
2. A `:new` kernel counts as a restart. If it's the same one as at the save, as after a browser reload, list every variable that's now defined with its version, as in `:same([("df", 1)])`. One that has the version it had, or is still undefined, keeps its origin. Any other was set or removed from outside.
3. A saved block that isn't listed is deleted, and an id that wasn't saved is a new block. The blocks take the list's order, which isn't an edit. A block whose stamp differs is edited, and a matching stamp doesn't undo an earlier edit.

| `Refusal` | When |
|-|-|
| `:wrong_ids` | `save` isn't given just the worksheet's ids, in its order. |
| `:duplicate_block(id)`, `:duplicate_variable(name)` | `reopen` is given one twice. |
| `:damaged_save` | The text is empty, cut short or changed. |
| `:unknown_format` | The text is whole, but this version doesn't know its format. Later versions will open today's texts. |

There are two limits:
- **The package can't check that a kernel is the same one.** Another kernel may use the same versions for other values, which would then count as valid. So say `:new` if it has restarted since that text was saved, or if you aren't sure, and then report any variables that it has as outside writes.
- **It can't see a change that keeps its stamp.** Such a block isn't counted as edited.

Both calls take time roughly in proportion to the worksheet's size, however the file has changed. With 10,000 blocks and 70,000 reads and writes, the text is 6 MB. Saving it takes about 0.06 s, and reopening it with the order reversed and every stamp changed takes about 0.04 s.

## Limits
- A save grows with each new variable name until a restart, even if that variable is removed. It can also carry a deleted block's id and its variables' names.
- Without declarations, catching up can take many more runs than a fresh run.
- Restoring a selected block's input can overwrite a lower block's work, with no warning.
- To mark every block, ask `stale_blocks` once, and not `is_current` of each.
- A block that only loads what's missing stops being a writer if it finds another block's value.

## What's proved
The proofs stop at your reports. They're about versions and not values, and know nothing of a read, write or edit that you leave out, or of a version that you use for two values. A variable's writers, and a planned block's inputs, go by what each block is [expected](#following-a-plan) to do.

**The record follows your reports** (worksheets.stet, claims/recording.stet and claims/histories.stet).
- Each call is refused just when it should be, and a refused call changes nothing. An accepted one makes its own change to the order, the runs, the expectations or memory, and no other.
- A read is credited to the write that memory holds only if their versions agree. When a run ends, its block's record is just what that run read and wrote. A read of its own latest write is left out.
- If a block is current when its run finishes, each read that you reported had the version that it should: the run's own latest write, or else the nearest earlier writer's, or none if there's no writer. That holds whatever else you reported during the run.
- After an edit, whatever calls follow, a block isn't current until a run that started after its latest edit has reached its end.
- What a block has shown that it can do without changes only when its own run reaches the end, and is then what that run found undefined.
- What a block is expected to remove changes only when a declaration takes effect or its own run reaches the end, as [described above](#warnings).
- A block that reads a value from its own earlier run is still expected to write that variable, if it was before.

**The answers follow the record** (worksheets.stet and claims/meaning.stet).
- A block is called current exactly when it ran to its end, is unedited, and got every read from the latest run of the nearest earlier writer, which is current too. If there's no such writer, or that run left the variable removed, it must have found it undefined, whatever left it so.
- `stale_blocks` lists exactly the blocks that aren't current. `stale_variables` lists exactly the defined variables that a block at the very bottom would be wrong to read.
- A stale block's reasons have one `:bad_read` for each input that its last run got wrong, and none for any other. They also say just when it hasn't run, is running, has failed or was edited since it ran.
- A block that read a deleted block's value is never current, and such a value is always listed as stale while a variable holds it. That stays true if the id is used again.

**Plans give each block its inputs** (worksheets.stet and claims/meaning.stet). That a plan has no needless rerun is only tested.
- `plan` runs every stale block, and `plan_for` runs its block if that's stale. `plan` is empty if every block is current and memory is right, and `plan_for` is empty if its block is current.
- When either runs a block, each input is from the nearest earlier writer, or undefined if there's no such writer or it's expected to remove it. That writer was current, or an earlier step has run it.
- `plan_selected` runs every selected block, and adds only the nearest earlier writers of inputs that the plan uses. It runs no block twice or out of order, though a later plan may run one again.
- `plan_selected` also gives each block its inputs from the nearest earlier writer, but that writer may be stale. So an input may come from old code, or from a run that failed or hasn't ended.
- The first step of `plan_selected` never runs a block on a value from outside, from a deleted block, from farther down or from that block itself.
- `plan_selected` is refused just when an id is unknown, and names the first such id. An empty list gives an empty plan.
- `plan_for` and `plan_selected` only remove a variable that a planned block should find undefined. `plan` may also remove one that no block writes, or that its last writer removed.
- No plan has a `:remove` step for a variable that will already be undefined, if the earlier steps remove just what they're expected to.
- A plan's `missing` has exactly the pairs that meet the three conditions above, each with the right `removed_by`.
- A plan warns of just the inputs that will be undefined when their block runs, unless that block has shown that it can do without. That supposes that the earlier steps remove just what they're expected to.

**Following one plan to its end works, for `plan` and `plan_for`** (claims/following.stet). Planning again after each step is only tested. Suppose that no run is in progress, and that you report each of the plan's steps and nothing else. Suppose too that each block reads and then writes just what it's expected to, removes at least what it's expected to, and reaches its end. It may write any versions.
- Every one of those reports is accepted.
- After `plan`, every block is current and memory is right: each variable is as its last writer left it, and one with no writer is undefined. The next plan is empty.
- After `plan_for`, its block is current.

**A save reopens as it should** (claims/reopening.stet, worksheets.stet, snapshots.stet and envelope.stet). This is for worksheets that have had at most 2^62 blocks and restarts.
- Saving is refused just when the ids are wrong, and gives printable ASCII. Reopening that text is refused just when an id or a variable is listed twice.
- The reopened worksheet has the saved one's record of each block and variable, with just the [three changes above](#saving-and-reopening). That it lists variables in the same order is only tested.
- A block whose stamp changed isn't current until it has run again, whatever reports follow. A deleted block stays deleted.
- A saved text is refused if it's been emptied, cut short or had any one character replaced.
- Any text that opens at all, even a handmade one, gives a worksheet that keeps all the rules above. But a handmade text is believed, so it can make a block current that never ran.

Every index is proved to be in range, but it isn't proved that every call returns. Two things are checked at run time, and would panic: overflow in the counts of blocks and restarts, and one assumption behind the reasons for staleness, which only a bug in the package could break.

## What's only tested
- Following `plan` gives the outputs and values of a fresh run. So does planning again after each step, as described above, when blocks do the unexpected, and it gets just as far as a fresh run when a block fails on an undefined variable.
- A host that reports just as this page says gets a fresh run's outputs by catching up, even with shared and nested lists, removals and blocks that only load what's missing.
- No rerun in `plan` or `plan_for` could be left out, supposing that every rerun writes new versions. In particular, no plan reruns a block to remove what will already be undefined.
- `plan_selected` adds no step that the inputs don't call for, so it adds no block just for being stale.
- Following `plan_selected` one step at a time, as described above, takes just the first plan's steps if each block does what's expected. The rare exception is that one plan may just remove a variable where another reruns its remover. If a block does something else, it still runs every selected block or stops at a failure, and gives each block its expected inputs.
- A version from before a restart never matches one from after it.
- Which `Problem` is given for a wrong input or a stale variable, the order of a block's reasons, and which `Refusal` a refused call fails with, other than where that's said above.
- A plan lists each warning once, with blocks from top to bottom, and words it as shown above.
- A reopened worksheet gives the very same answers, in the same order, as one that was told of each change, then and after later reports and reopenings.
- Saving twice gives the same text, which doesn't grow with reruns that use the same names. Texts that earlier versions saved, which are kept in tests/, still open.
- A handmade text can't fail those run-time checks, then or later.

Most of that is tested on thousands of random sessions with a small real kernel, in tests/. Its code branches, reads back its own writes and fails on undefined variables. Its user also edits, moves, deletes, uses the console, restarts and asks questions in the middle of a run. A second kernel has lists that several names can share.
