# Reviews

## 2027-01-07, at eff4556
I found two bugs, both mild. Neither loses data or calls a stale block current.

### What I tried
All of it was from a separate project that added the package as README.md says.
- README.md's examples and the demo, and some twenty cases by hand on removals, failed runs, declarations, restarts and selections.
- 100,000 random sessions on a kernel of my own, with branches, computed names, `del`, failures, hashes with many ties, and reopenings. Every step-by-step loop ended, and catching up always matched a fresh run.
- Odd ids, names and versions, and a save used as a stamp. A save was refused with any one character dropped or added. Of a million handmade texts with right checksums, 33,281 opened, and none crashed.
- 40,000 blocks, and one block with 40,000 variables. Each plan, list, save and reopening took under half a second.

### Bugs
**1. A block that rightly finds a variable undefined is called stale, if a lower or deleted block once removed that variable.**

Input: the blocks are `train`, `chart` and `scratch`. `train` reads `list` with the version `none`, as README.md says to report a built-in name, and writes `model`. `chart` reads that. `scratch` writes `list` and then removes it, as in `list = [1]; del list`. Run all three from top to bottom, twice.

Right answer: nothing is stale and the plan is empty, as after the first time. No block above `train` writes `list`, and it found that undefined, just as a fresh run does. NOTES.md says that such a read goes stale "once a block above writes that variable", and rule 5 forbids a needless rerun.

What it did: the stale blocks are "train: list came from scratch, which is farther down" and "chart: model came from train, which is stale". The plan is "remove list, run train, run chart", which trains again on the same inputs.

It also happens if `scratch` runs and is deleted, and only then do the others run for the first time. The reason is then "list came from the deleted block scratch", though `list` has no value. The tests' own model gives the same answers, but no ticket or note that I read asks for them.

**2. A save grows with every run of a block that uses a new temporary name each time.**

Input: there's one block. Its run number n writes `tmp_n`, removes it and finishes. No variable is defined between runs.

Right answer: the text stays about the same size. README.md says that it "doesn't grow with each run", and the ticket for saving ruled out "a growing log of every run".

What it did: the text is 213 bytes after 1 run, 37,417 after 1,001 and 385,425 after 10,001. The plan is empty all along, and reopening with `:same([])` sheds none of it. Reopening with `:new` does.

### For the owner to decide
I tried each of these. All but the first follow from README.md or NOTES.md.
1. **A plan may remove a variable that's already undefined,** as in bug 1. Only a comment in the code says so, and a host that takes the step with Python's `del` would get an error.
2. **A selected block may run on a half-made or old value, with no warning.** `b` writes `y` and then fails, or is edited. Selecting its reader `c` gives "run c", and `c` is only shown as stale afterward. This is the open question in NOTES.md.
3. **Running a selected block can throw away later work, with no warning.** `load` writes `df` and `model`, `chart` reads `df`, and `train` updates both. Selecting `chart` gives "run load, run chart", which resets the trained model.
4. **A selected block may run twice,** which matters if it sends or appends something. `a` writes `x` and `y`, `b` writes `x`, `m` writes `y`, and `c` reads both. Edit `m` to write nothing, and select `b`, `m` and `c`. README.md's loop runs `b`, `m`, `a`, `b` and `c`.
5. **Running all of 10,000 selected blocks spends about 4 minutes on planning,** by README.md's loop. For 3,000 it's 9 s, about what README.md gives.
6. **A declared `del` gives its readers no warning** in the first plan.

These gaps are as your earlier tickets settled them, and can still hurt:
- A console variable is removed with no warning. That's so even if an edited block now needs it, when its old code did without. The plan is then "remove r, run a", and there's still no warning after `a` has failed.
- A block below an edited one is current, and its plan is empty, though the edit may overwrite its input.
- The package believes a host that says `:same` of another kernel, or gives changed code its old stamp.
