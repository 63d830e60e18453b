# Reviews

## 2027-01-07, at eff4556
I found two bugs, both mild. Neither loses data or calls a stale block current.

### What I tried
All of it was from a separate project that added the package as README.md says.
- README.md's examples and the demo, and some twenty cases by hand on removals, failed runs, declarations, restarts and selections.
- 100,000 random sessions on a kernel of my own, with branches, computed names, `del`, failures, hashes with many ties, and reopenings. Every step-by-step loop ended, and catching up always matched a fresh run.
- Odd ids, names and versions, and a save used as a stamp. A save was refused with any one character dropped or added. Of a million handmade texts with right checksums, 33,281 opened, and none crashed.
- 40,000 blocks, and one block with 40,000 variables. Each plan, list, save and reopening took under half a second.

### Bugs
**1. A block that rightly finds a variable undefined is called stale, if a lower or deleted block once removed that variable.**

Input: the blocks are `train`, `chart` and `scratch`. `train` reads `list` with the version `none`, as README.md says to report a built-in name, and writes `model`. `chart` reads that. `scratch` writes `list` and then removes it, as in `list = [1]; del list`. Run all three from top to bottom, twice.

Right answer: nothing is stale and the plan is empty, as after the first time. No block above `train` writes `list`, and it found that undefined, just as a fresh run does. NOTES.md says that such a read goes stale "once a block above writes that variable", and rule 5 forbids a needless rerun.

What it did: the stale blocks are "train: list came from scratch, which is farther down" and "chart: model came from train, which is stale". The plan is "remove list, run train, run chart", which trains again on the same inputs.

It also happens if `scratch` runs and is deleted, and only then do the others run for the first time. The reason is then "list came from the deleted block scratch", though `list` has no value. The tests' own model gives the same answers, but no ticket or note that I read asks for them.

**2. A save grows with every run of a block that uses a new temporary name each time.**

Input: there's one block. Its run number n writes `tmp_n`, removes it and finishes. No variable is defined between runs.

Right answer: the text stays about the same size. README.md says that it "doesn't grow with each run", and the ticket for saving ruled out "a growing log of every run".

What it did: the text is 213 bytes after 1 run, 37,417 after 1,001 and 385,425 after 10,001. The plan is empty all along, and reopening with `:same([])` sheds none of it. Reopening with `:new` does.

### For the owner to decide
I tried each of these. All but the first follow from README.md or NOTES.md.
1. **A plan may remove a variable that's already undefined,** as in bug 1. Only a comment in the code says so, and a host that takes the step with Python's `del` would get an error.
2. **A selected block may run on a half-made or old value, with no warning.** `b` writes `y` and then fails, or is edited. Selecting its reader `c` gives "run c", and `c` is only shown as stale afterward. This is the open question in NOTES.md.
3. **Running a selected block can throw away later work, with no warning.** `load` writes `df` and `model`, `chart` reads `df`, and `train` updates both. Selecting `chart` gives "run load, run chart", which resets the trained model.
4. **A selected block may run twice,** which matters if it sends or appends something. `a` writes `x` and `y`, `b` writes `x`, `m` writes `y`, and `c` reads both. Edit `m` to write nothing, and select `b`, `m` and `c`. README.md's loop runs `b`, `m`, `a`, `b` and `c`.
5. **Running all of 10,000 selected blocks spends about 4 minutes on planning,** by README.md's loop. For 3,000 it's 9 s, about what README.md gives.
6. **A declared `del` gives its readers no warning** in the first plan.

These gaps are as your earlier tickets settled them, and can still hurt:
- A console variable is removed with no warning. That's so even if an edited block now needs it, when its old code did without. The plan is then "remove r, run a", and there's still no warning after `a` has failed.
- A block below an edited one is current, and its plan is empty, though the edit may overwrite its input.
- The package believes a host that says `:same` of another kernel, or gives changed code its old stamp.

## 2027-01-07, a second review, at 6e2580c
I found two more bugs. The first is rare, but shows a wrong output as current. The second is mild.

### What I tried
I looked where the review above didn't, from a separate project with real Python as its kernel.
- About 775,000 random sessions, with lists that several names share, nested lists and copies, functions that read globals, loops that may not run, `except … as` and values that are only computed if undefined. Each was caught up by README.md's loop and compared with plain Python's fresh run. Every loop ended, half of them at the block where the fresh run fails too. One session ended with wrong values, in the way of bug 1.
- Cases by hand on README.md's advice to hosts, on other ways to number versions, and on a save that's older than its kernel.
- How many blocks catching up really runs, and the time to ask about each block in turn.
- The package's tests as JavaScript and as Wasm, for a host in a browser. All 163 pass in each.

### Bugs
**1. After a change in place, a wrong output is called current, if a lower block has reused or removed the list's other name.**

Input: these four blocks have run from top to bottom.

| Block | Code | Reports |
|-|-|-|
| `load` | `data = [3, 1, 2]` | writes version 1 of `data` |
| `pick` | `rows = data` | reads that, and writes version 2 of `rows` |
| `chart` | `print(rows)` | reads that |
| `other` | `rows = [9]` | writes version 3 of `rows` |

Insert `sort`, which is `data.sort()`, just above `chart`, and follow the plan, "run sort". README.md says to report "a read and a write of each name that holds the list". By now that's only `data`, so `sort` reads version 1 of it and writes version 4.

Right answer: catching up ends with `chart` showing `[1, 2, 3]`, as a fresh run does. That's rule 4 in NOTES.md. The host did just what README.md asks, and neither file gives this limit.

What it did: `chart` still shows `[3, 1, 2]` and is current. No block or variable is stale, the plan is empty, and there was never a warning.

It's the same if `other` is `del rows`, or if `sort` is declared to read and write `data`. If `other` leaves `rows` alone, `chart` is rerun. No claim is broken, since the answers agree with the reports.

**2. Once a plan has removed a leftover, later plans rerun blocks to remove it again, though it's still undefined.**

Input: `load` writes version 1 of `df`. `train` reads it, writes `model` and removes `df`. `report` finds `df` undefined, reads `model` and finishes. With `report` selected, the plan is "run report". Now run `load` again, which writes version 1 again, as with hashes. The whole plan is "remove df". Take that step, and the plan is empty. Select `report` again.

Right answer: "run report", as before. Every block is current, and memory is just as it was. README.md says that a block is "only added to restore an input", and rule 5 forbids a needless rerun.

What it did: the plan is "run load, run train, run report", which trains again only to leave `df` undefined. If `report` is run by hand instead, it goes stale with "df should have come from train", and the whole plan has those same three runs.

It also happens if a console sets `df` and the plan removes it. This is the reverse of the first review's bug 1: here the block that removes the variable is above the reader.

### For the owner to decide
I tried each of these.
1. **README.md asks less of a version than the package needs.** It allows "any Int that changes when the value does, such as a count of writes". Only the comment on `Version` says that a number mustn't come back for another value. Take a host that keeps a count on each variable, which goes when that's removed, and the blocks `r = 5`, `print(r)` and `del r`. Run them, edit the first to `r = 7`, and catch up. Both values are version 1, so the output stays 5 and is current.
2. **Catching up can run far more than the plan shows, or than a fresh run would.** `load` writes `df`, and 30 pairs of blocks follow: `limit = n`, and `df = df + 1`. Run them, and replace each `+ 1` with `+ limit`, declaring nothing. The plan has 31 steps, and a fresh run has 61. README.md's loop ends right, but makes 930 runs, 30 of them of `load`. With declarations it makes 61.
3. **A block that only loads a missing value stops counting as its writer.** `cache` sets `df` only if it's undefined, and `use` reads it. Run both twice. The plan for `use`, or with it selected, is "remove df, run use", which throws the data away and fails. It does warn. The whole plan works, but warns of both blocks.
4. **Asking `is_current` of each of 10,000 blocks takes 50 s,** as a host might to draw their marks. One `stale_blocks` takes 6 ms. README.md gives the time for one call, but doesn't steer a host to the other.
5. **A save can carry a deleted block's id and its variables' names,** in plain base64, into a file that's shared.
