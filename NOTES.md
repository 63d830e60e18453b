# Notes

## Rules that must always hold
The rules about writers and plans go by what each block is expected to do, which README.md defines.

1. A block is shown as current exactly when it ran to its end, I haven't edited it since, and everything it read came from the nearest block above that writes it, which is current too. It was right to find a variable undefined if that block left it removed, or if there's no such block, whatever actually left it undefined.
2. A value from a block that I deleted never counts as valid, even if a new block gets the same id.
3. A stale block's reasons name every input that it got wrong, and no other.
4. A plan never runs a block on an overwritten input: it restores the input first.
5. If my host reports just as README.md says, following the whole worksheet's plan gives the outputs and variables of a fresh run from top to bottom, even with shared lists, removals and blocks that only load what's missing.
6. A plan reruns nothing that it could leave out, and adds no step to make undefined what will already be so.
7. If a plan will run a block without an input, I'm warned first, even where a block above removes it, unless the block has shown that it can do without. I'm never warned of an input that its nearest writer above will leave defined.
8. Every block that I select is in its plan exactly once, in the worksheet's order, whether it's current or stale.
9. A selection doesn't rerun a stale writer whose value is still in memory, unless it's expected to remove that variable. The selected block runs on that value, with no warning, and is shown as stale afterward.
10. Neither a refused report nor asking for a plan changes any answer.
11. A reopened worksheet answers, then and after any later reports, just as the saved one would have if it had been told what changed: that its run in progress failed, then what became of the kernel, and then what became of the blocks. So a block whose stamp changed isn't current until it has run again.
12. A damaged save is refused, and never half read. One that's empty, cut short or changed in any one character is always refused.
13. No text, even a handmade one, crashes the package, when it's reopened or later.
14. A text that one version saved opens in every later version. An earlier version needn't open a later one's text, or tell it from damage.

## Other rules
- Undoing an edit doesn't make a block current. Only a run does.
- Until a running block ends, a value that it has written is said to come from a stale block, and not from an outdated run.
- A block may be deleted while it runs. The rest of its reports are accepted, and its writes are a deleted block's.
- A read of a version that the variable wasn't known to hold is accepted, as a value from outside.
- A run may read back its own write. If something else changed or removed that value in between, the read is of a value from outside. So it is if two of its reads disagree, even if one found the variable undefined.
- A run has found a variable undefined, or found its block's own earlier value, if any of its reads did. Reading back its own removal isn't finding it undefined, and an earlier run's removal isn't an earlier value.
- A restart leaves outputs current, and fails a run in progress.
- If a variable's last writer removed it, and it's defined again, it's a leftover. A plan removes it, and doesn't rerun that block for it.
- A plan that makes blocks current allows for a rerun defining a variable that it used to remove, so it lists that variable's readers too. They drop out of the next plan if it was removed again.
- A selection uses a value from the nearest writer even if that block was edited, has failed or is running. But it restores a variable that such a block left undefined and is expected to define, since the warnings go by what's expected.
- A block that's left out of one reopening is deleted for good. If its id is listed when that worksheet is saved and reopened, it's a new block.
- If a reopening has several faults, an id that's listed twice is reported first, then a variable that's listed twice, and then the text.
- A text is only said to be in an unknown format if its checksum is right. Any other is damaged, even if the damage is to its format's number, or it never was a save.
- A handmade text with a right checksum is damaged if it breaks a rule that the package relies on, or counts more than 2^62 blocks or restarts.
