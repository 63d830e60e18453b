# Notes

## Open questions
- **What should a plan do with a read that no earlier block can supply,** because its writer is deleted or farther down? A rerun alone would read the same wrong value again. For now the plan removes the variable and runs the block, as a fresh run from the top would find it, and warns that the block is likely to fail. A removed value from a deleted block can't be brought back.
- **What does a new or edited block read and write before it has run?** SPEC.md has only reports of runs. For now it's expected to do what it did last, or nothing if it's new, unless the host declares otherwise. So a block below it can be current until that run shows a new write.
- **Is a block still current when its writer runs again?** For now, only if the writer reports the same version, since a rerun may give another value.

## Rules that must always hold
1. A block is shown as current only if I haven't edited it since it ran, and everything it read came from the nearest block above that writes it, which is current too.
2. A value from a block that I deleted never counts as valid, even if a new block gets the same id.
3. A plan never runs a block on an overwritten input: it restores the input first.
4. Once I've followed a plan, my outputs and variables are those of a fresh run from top to bottom.
5. A plan reruns nothing that it could leave out, and a block that meets rule 1 isn't called stale.
6. A report that's refused changes nothing.
