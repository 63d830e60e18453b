# Notes

## Open questions
- Should a block that only loads what's missing also stay a writer when it finds a value that isn't its own, as when a lower block has updated the data? The rule in README.md only covers its own value, so it doesn't. Catching up still ends right, but a plan for just its reader removes the variable and doesn't load it, with a warning.
- Should a plan ever rerun a block only so that it removes a variable that's still defined? It does, as README.md says, though a step that just removed the variable would be cheaper.
- Do earlier versions have to tell today's saves from damage? Saves are still in format 1, and an earlier version calls one damaged if it has a block that's only a writer because it found its own earlier value.

## Rules that must always hold
1. A block is shown as current only if I haven't edited it since it ran, and everything it read came from the nearest block above that writes it, which is current too. If it found a variable undefined, that block left it removed, or there's no such block.
2. A value from a block that I deleted never counts as valid, even if a new block gets the same id.
3. A plan never runs a block on an overwritten input: it restores the input first.
4. Once I've followed the whole worksheet's plan, my outputs and variables are those of a fresh run from top to bottom.
5. A plan reruns nothing that it could leave out, and a block that meets rule 1 isn't called stale.
6. A report that's refused changes nothing.
7. If a plan will run a block without an input that it's expected to read, I'm warned first, even where a block above is expected to remove it, unless it has shown that it can do without.
8. I'm never warned of an input whose nearest writer above is expected to leave it defined.
9. A stale block's reasons name every input that it got wrong, and no other.
10. A reopened worksheet answers, then and after any later reports, just as the saved one would have if it had been told what changed: that its run in progress failed, then what became of the kernel, and then what became of the blocks.
11. A block whose stamp changed while my notebook was closed isn't current until it has run again.
12. A damaged save is refused, and never half read. One that's empty, cut short or changed in any one character is always refused.
13. No text, even a handmade one, crashes the package, when it's reopened or later.
14. A text that one version saved opens in every later version.
15. Every block that I select is in its plan exactly once, in the worksheet's order, whether it's current or stale.
16. Asking for a plan changes no other answer.
17. A selection doesn't rerun a stale writer whose value is still in memory, unless it's expected to remove that variable. The selected block runs on that value, with no warning, and is shown as stale afterward.
18. If my host reports just as README.md says, catching up gives a fresh run's outputs, even with shared lists, removals and blocks that only load what's missing.
19. Whether a block was right to find a variable undefined never depends on what left it undefined.
20. A plan adds no step to make undefined what will already be so.

Rules 3 to 5, 7, 8 and 20 are about what each block is expected to read, write and remove. That's what it last did or what was declared, as README.md says, and nothing for a new block with no declaration. So a block below a stale one can be current until a run shows a new write, and the plan for one block doesn't run every stale block above it.

A plan for selected blocks isn't a catch-up, so rule 4 isn't about it. Rules 3, 5, 7, 8 and 20 are.

## Other rules
- A rerun keeps its readers current only if it reports the same version.
- If no block above is expected to write a block's input, a plan removes that variable and runs the block, as a fresh run from the top would. It warns of that as README.md says.
- If a variable's last writer removed it, and it's defined again, it's a leftover. A plan removes it, and doesn't rerun that block for it.
- A plan that makes blocks current allows for a rerun defining a variable that it used to remove, so it lists that variable's readers too. They drop out of the next plan if it was removed again.
- A leftover, such as a variable from the console, is removed by a step, with no warning. A plan for one block or for selected blocks only removes one that a block in it would read.
- A plan for selected blocks adds another block only to restore an input: one that's been overwritten or lost, that the plan itself would overwrite, or that its nearest writer has yet to write.
- For that plan, a value from the nearest writer needs no restoring even if that block was edited, has failed or is running. But a variable that it left undefined is restored if it's expected to define it, since the warnings go by what's expected.
- A run has found a variable undefined if any of its reads did, even if another found a value. Reading back its own removal doesn't count.
- A run has read its block's own earlier value if any of its reads did, even if another found something else. Finding that an earlier run removed the variable doesn't count.
- Undoing an edit doesn't make a block current. Only a run does.
- Moving a block isn't an edit, so it's current wherever its reads still have the same nearest writers.
- A block that failed or is still running is stale, and a plan includes it. After a failure, it's expected to use the names that it was expected to before, and those that it just used.
- A running block is a writer of each variable from the moment that it reports the write. Until it ends, such a value is said to come from a stale block, and not from an outdated run.
- A declaration replaces what a block was expected to do, apart from what its run in progress has written. It's ignored if the block has already run to its end with its present code, even if a later run failed.
- If a block is edited and then declared while it runs, that run's reads and removals don't count toward what it's expected to do, however the run ends, and even if it's edited again.
- A value that no reported run wrote is never valid, and a plan removes or replaces it. So a host treats injected parameters as a block at the top, and built-in names as README.md says.
- A read of a version that the variable wasn't known to hold is accepted, as a value from outside.
- A run may read back its own write. If something else changed or removed that value in between, the read is of a value from outside. So it is if two of its reads disagree, even if one found the variable undefined.
- A block may be deleted while it runs. The rest of its reports are accepted, and its writes are a deleted block's.
- A restart leaves outputs current, and fails a run in progress. A version from before it never matches one from after it.
- A block that's left out of one reopening is deleted for good. If its id is listed when that worksheet is saved and reopened, it's a new block.
- If a reopening has several faults, an id that's listed twice is reported first, then a variable that's listed twice, and then the text.
- A text is only said to be in an unknown format if its checksum is right. Any other is damaged, even if the damage is to its format's number, or it never was a save.
- A handmade text with a right checksum is damaged if it breaks a rule that the package relies on, or counts more than 2^62 blocks or restarts. Otherwise it's believed.
