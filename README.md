# worksheets
People run a notebook's blocks in any order, edit or delete some, and lose track of what the results mean. This Stet package is for the *host*, which is the program that runs such a notebook.

As the host, you report the order of the blocks, the edits, and what each run read and wrote. The package tells you which outputs and variables are stale, and why. It also plans the reruns that *catch up*, so that the notebook shows what a fresh run from top to bottom would. It never runs or parses code itself.

## An example
Add the package to your project with `stet add DIR local/worksheets`, where DIR is this folder. This host runs three blocks out of order, asks what's wrong, and catches up.

```stet
import local/worksheets { Worksheet }

// The notebook has one variable, price. Its version goes up with each write.
type Notebook { sheet: Worksheet = Worksheet(), price: Int? = none, version: Int = 0 }

fn Notebook.run(edit self, id: Str) {
  @sheet.start_run(id)
  match id {
    "list" => @set_price(100)
    "sale" => @set_price(80)
    else => @print_bill()
  }

  @sheet.finish_run()
}

fn Notebook.set_price(edit self, price: Int) {
  @price = price
  @version += 1
  @sheet.record_write("price", @version)
}

fn Notebook.print_bill(edit self) {
  @sheet.record_read("price", if @price is none { none } else { @version })
  if @price is some(price) { Console.print("You owe {price}.") }
}

fn Notebook.catch_up(edit self) {
  loop {
    plan = @sheet.plan()
    step = plan.steps.first() else return
    Console.print("{step}")
    match step {
      :run(id) => @run(id)
      :remove(name) => {
        @price = none
        @sheet.record_outside_write(name, none)
      }
    }
  }
}

fn main() {
  var notebook = Notebook {}
  for id in ["list", "bill", "sale"] { notebook.sheet.append(id) }
  for id in ["list", "sale", "bill"] { notebook.run(id) }
  for block in notebook.sheet.stale_blocks() { Console.print("{block}") }
  notebook.catch_up()
}
```
```text
You owe 80.
bill: price came from sale, which is farther down
run list
run bill
You owe 100.
run sale
```
For a real host, start from demo/host.stet, which also handles failures, warnings and saving. demo/main.stet shows it in use.

## Reporting what happens
| Call | When to make it |
|-|-|
| `append(id)`, `insert(id, position)`, `move(id, position)`, `delete(id)` | The order changes. Position 0 is the top. |
| `mark_edited(id)` | A block's code changes, even while it runs. Moving a block isn't an edit. |
| `declare(id, reads, writes)` | You can tell from a new or edited block's code what it will read and write. This is optional. |
| `start_run(id)`, and then `finish_run()` or `fail_run()` | A block runs. Only one runs at a time. |
| `record_read(name, version)`, `record_write(name, version)` | The running block uses a variable. |
| `record_outside_write(name, version)` | A console sets a variable, or you remove one for a plan. |
| `record_restart()` | The kernel, which runs the code, loses all its variables. |

A *version* is an Int that stands for a value, or `none` if the variable is undefined or is being removed. **Until a restart, a version must never come back for another value of that variable, even after a removal.** The package can't check this, and would call an old output current. So it's best to keep one count of writes for the whole kernel. Removals, changes in place and built-in names need [a little more care](#reports-that-need-care).

A call fails with a `Refusal` if its id is unknown or already taken, its position is bad, or it doesn't fit the run in progress.

## Catching up
A block is *current* if it ran to its end, hasn't been edited since, and got each input from its *nearest writer*, which is current too. That's the closest block above it that writes the variable. Any other block is *stale*.

| Call | What it tells you |
|-|-|
| `stale_blocks()` | It lists the stale blocks, each with its reasons. |
| `is_current(id)` | It says whether one block is current. |
| `stale_variables()` | It lists the values that a fresh run wouldn't have left, such as a deleted block's. |
| `plan()` | It gives the steps that make every block current and put the variables right. |
| `plan_for(id)` | It gives the steps that make just one block current. |
| `plan_selected(ids)` | It gives the steps that [run these blocks](#running-selected-blocks), even if they're current. |
| `ids()` | It lists the blocks in order. |

A step is `:run(id)` or `:remove(name)`. A removal can't be undone, so first show the user the plan's removals and its [warnings](#warnings).

A plan is a forecast, based on what each block is [expected](#what-a-block-is-expected-to-do) to do. So with `plan` or `plan_for`, **take the first step, report it, and plan again,** until the plan is empty or a block fails on the right inputs. If the failed block has a `:bad_read` among its reasons in `stale_blocks`, go on, since the next plan restores that input. Let the user interrupt this loop, since it may never end if something else, such as a background thread, keeps changing a variable.

## What's proved
The proofs stop at your reports. They know nothing of a read, write or edit that you leave out, or of a version that you use for two values. What they say of writers and plans goes by what each block is expected to do. The claims are in worksheets.stet and claims/, and their lemmas are in proofs/. Nothing in those two folders runs.

**The record follows your reports.**
- A call is refused just when it should be, and then changes nothing. An accepted call makes its own change and no other.
- If a block is current when its run finishes, each read had the version that the run itself or the nearest writer last wrote, or none if there's no writer.
- An edited block isn't current until a run that started after its latest edit has reached its end.

**The answers follow the record.**
- A block is called current or stale exactly as defined above, and a defined variable is stale just if a block at the very bottom would be wrong to read it.
- A stale block's reasons name each input that it got wrong, and no other. They also say just when it hasn't run, is running, has failed or was edited.
- A deleted block's value is always stale, and so is a block that read it, even if the id is used again.

**Plans give each block its inputs.**
- When a plan runs a block, each input is from its nearest writer, or is undefined if there's none or that writer removes it. In `plan` and `plan_for`, that writer is current or has been rerun.
- `plan` runs every stale block, and `plan_for` runs its block if that's stale. Each is empty if there's nothing to put right.
- `plan_selected` runs every selected block, adds only the nearest writers of inputs, and runs no block twice or out of order. Its first step never runs a block on a value from outside, from a deleted block, from farther down or from that block itself.
- A plan only removes a variable that will be defined and shouldn't be, either for a block that it runs or, in `plan`, at the end.
- A plan warns of just the inputs that will be undefined, unless their block has shown that it can do without, and it names the right remover.
- Following one `plan` to its end makes every block current and every variable right, and following one `plan_for` makes its block current. This supposes that nothing else is running or reported, and that each block reads and then writes as expected, and reaches its end.

**A save reopens as it should,** if the worksheet has had at most 2^62 blocks and restarts.
- The reopened worksheet has the saved record of each block and variable, with just the [changes that you describe](#saving-and-reopening). A block whose stamp changed isn't current until it has run again, and a deleted block stays deleted.
- A saved text is printable ASCII, and is refused if it's been emptied, cut short or had any one character replaced.
- Any text that opens gives a worksheet that keeps all these rules. But a handmade text is believed, so it can make a block current that never ran.

Every index is proved to be in range, but it isn't proved that every call returns. Two things are checked at run time, and would panic: overflow in the counts of blocks and restarts, and one assumption behind the reasons for staleness, which only a bug in the package could break.

## What's only tested
Most of these are tested on thousands of random sessions with small real kernels, in tests/.
- A host that reports as this page says, and plans again after each step, gets a fresh run's outputs and values, or fails just where a fresh run does. That's so even with surprises, shared and nested lists, removals and blocks that only load what's missing.
- No plan has a rerun that it could leave out, supposing that every rerun writes new versions.
- Planning again for a selection runs every selected block on its expected inputs, or stops at a failure. With no surprises it takes just the first plan's steps, except that in rare cases one plan removes a variable where another reruns its remover.
- The right `Problem` is given for a stale value, and the right `Refusal` for a refused call. Reasons and warnings have the right order and words, and no warning is repeated.
- A version from before a restart never matches one from after it.
- A reopened worksheet gives the very same answers, in the same order, as one that was told of each change.
- Saving twice gives the same text, which doesn't grow with reruns that use the same names. Texts from earlier versions still open, and a handmade text can't fail the checks at run time.

## Limits
- A current block below a stale one can still differ from a fresh run's, since the stale one may write something new when it next runs. `plan_for` won't see that, but `plan` will once that block has run.
- Without declarations, catching up can take many more runs than a fresh run.
- Restoring a selected block's input can overwrite a lower block's work, with no warning.
- A block that only loads what's missing stops being a writer if it finds another block's value. Catching up still ends right, but a plan for just its reader removes the variable and doesn't load it again, with a warning.
- A save grows with each new variable name until a restart, even if that variable is removed. It can also carry a deleted block's id and its variables' names.
- The package can't check that a reopened notebook's kernel is the same one, and another kernel may use the same versions for other values. Nor can it see an edit that keeps its block's stamp.
- To mark every block, ask `stale_blocks` once, and not `is_current` of each. Every question takes time roughly in proportion to the whole worksheet's reads and writes, and so do saving and reopening.
- With 10,000 blocks and 70,000 reads and writes, a plan takes about 0.1 s. A save is then 6 MB, and takes about 0.05 s to write or reopen. Planning again after each step adds up, to about 1 s for a rerun of 1,000 blocks and 8 s for 3,000.

## Fine points
### What a block is expected to do
A block is *expected* to read, write and remove what it did last time, or what you declared. It counts as a writer of each variable that it's expected to write or remove.
- A new block is expected to do nothing, and an edit doesn't change what's expected.
- A running block is a writer from the moment that it reports a write.
- A run that reaches its end replaces what was expected. If it fails, or its block is edited meanwhile, it only adds its reads and writes. Removals go by the latest run that reached its end.
- A block that only loads what's missing writes nothing on its second run. So a block that reads its own earlier value stays that variable's writer, if it was one. It's stale, and catching up removes the value and loads it again.
- A declaration replaces what was expected, apart from what a run in progress has written. It's ignored if the block's present code has already run to its end, even if a later run failed.
- **A declaration can't tell a removal from a write.** So a declared block is expected to remove nothing, and its readers get no warning, until a run reaches its end.
- If a block is edited and then declared while it runs, that run's reads and removals don't count, however it ends, and even if the block is edited again.

### Reports that need care
Report reads and writes in the order that they happen. You may instead report all the reads first, if you leave out those of the run's own writes.

A hash of a value will also do as its version. A rerun keeps its readers current only if it reports the same version, so hashes can save reruns.

If a removal needs the variable to be there, as Python's `del` does, report a read of it first, so that a plan restores it.

Report a change in place, such as appending to a list, as a read and a write of each name that holds the list. **Also report a read of each name that held the list earlier,** at that name's present version, which is `none` if it has been removed. Such a name may still hold the list at this point in a fresh run, so without those reads, catching up can leave a wrong output current. Count writes for such a value, since a hash can't tell the list from an unshared copy.

A value that no reported run wrote is never valid, and a plan removes or replaces it. So report injected parameters as a block at the top.

**The reports can't tell a built-in name from a missing variable.** Report a read of a name such as `print` with the version `none` unless a variable hides it, and drop the warnings for such names before you show the rest. If you leave them out of your reports instead, the package won't see a block above define one. Either way, the user isn't warned when a block loses their own `print` and falls back on the built-in one.

### Undefined variables
It never matters what left a variable undefined. A block is right to find it so if no block above writes it, or if its nearest writer is current and left it removed. Otherwise the reason names that writer. It says "came from train, which is stale" if that block's last run left it removed, and else "should have come from train".

A plan removes a variable that one of its blocks would read but should find undefined. `plan` also removes leftovers, such as a variable from the console, with no warning. No plan adds a step to make undefined what will already be so.

If a variable will still be defined for a block whose nearest writer removes it, the plan reruns that writer. But if restoring that writer's inputs would mean removing the variable anyway, the plan just removes it.

### Warnings
A plan's `missing` warns of the blocks that will probably fail for want of an input, as in "score reads model, which no block above it writes" or "plot reads df, which train removes". It lists a block and a variable exactly when all of these hold:
- The plan runs the block, and the block is expected to read the variable.
- The variable has no writer above, or its nearest writer is expected to remove it.
- The block hasn't shown that it can do without. It has shown that if the latest of its runs that reached the end found the variable undefined, even if the block has since been edited or has failed.

Each warning has the reader's id in `block`, the variable in `name`, and any removing block's id in `removed_by`. Each pair is listed once, with blocks from top to bottom. A step can bring a new warning, so look at `missing` each time that you plan again.

### Running selected blocks
`plan_selected(ids)` is for "run selected blocks", or for running a current block again, as when the file that it loads has changed. Its plan runs each of those blocks once, from top to bottom, even if an id is listed twice. The first unknown id is refused with `:unknown_block`. You may ask during a run.

This plan isn't a catch-up. It only adds a block to restore an input that's been overwritten or lost, that the plan itself would overwrite, or that hasn't been written yet. A stale writer isn't rerun while its value is still in memory, so a selected block may run on that value, and be stale afterward. So may its readers.

The same list would never give an empty plan, so **keep a list of the selected blocks that are still to run,** as `run_selected` does in demo/host.stet:
1. Ask for that list's plan. If it's empty, the list is empty too, and you're done.
2. Show any new warnings and removals, take the first step, and report it.
3. If that step ran a block and it failed, stop. Don't go on because of a `:bad_read`, since this plan may never mend it.
4. Drop from the list any block that it ran, and any that has been deleted, and go back to 1.

Let the user interrupt this loop as well. If a block does something unexpected, a later plan may run a selected block a second time to restore an input. An unexpected read may get an overwritten value. `stale_blocks` then shows that, and selecting the block again restores its input.

### Saving and reopening
`save` gives a worksheet as one line of printable ASCII, for you to keep in the notebook's file, and `Worksheet.reopen` reads that back. The package touches no files. Both calls take the blocks from top to bottom, each with a *stamp*, which is any text that changes when its code does, such as a hash.

```stet
import local/worksheets { BlockStamp, Worksheet }

fn main() {
  var sheet = Worksheet()
  for id in ["load", "chart"] { sheet.append(id) }

  sheet.start_run("load")
  sheet.record_write("df", 1)
  sheet.finish_run()

  sheet.start_run("chart")
  sheet.record_read("df", 1)
  sheet.finish_run()

  var stamps = [BlockStamp { id: "load", stamp: "5e1f" }, BlockStamp { id: "chart", stamp: "90ab" }]
  text = sheet.save(stamps)

  // By next morning, the kernel has gone, and a text editor has changed chart.
  stamps[1].stamp = "c47d"
  reopened = Worksheet.reopen(text, stamps, :new)
  for block in reopened.stale_blocks() { Console.print("{block}") }
  for step in reopened.plan().steps { Console.print("{step}") }
}
```
```text
chart: it was edited
run load
run chart
```
Saving changes nothing, and is allowed during a run. Report any edits first, since each stamp is taken to be that of the code that the worksheet knows of.

Reopening gives the saved worksheet with these changes, in this order:
1. A run that was in progress has failed.
2. A `:new` kernel counts as a restart. **Say `:new` if it has restarted since the save, or if you aren't sure,** and then report any variables that it has as outside writes. If it's the same kernel, as after a browser reload, list every defined variable with its version, as in `:same([("df", 1)])`. One that's unchanged keeps its origin, and any other was set or removed from outside.
3. A saved block that isn't listed is deleted, and an id that wasn't saved is a new block. The blocks take the list's order. A block whose stamp differs is edited, and a matching stamp doesn't undo an earlier edit.

| `Refusal` | When it's given |
|-|-|
| `:wrong_ids` | `save` isn't given just the worksheet's ids, in its order. |
| `:duplicate_block(id)`, `:duplicate_variable(name)` | `reopen` is given one twice. |
| `:damaged_save` | The text is empty, cut short or changed. |
| `:unknown_format` | The text is whole, but this version doesn't know its format. |

Later versions will open today's texts, but this version may refuse a later one's text, and may call it damaged.
