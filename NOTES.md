# Notes

## Open questions
- **What should a plan do with a read that no earlier block can supply,** because its writer is deleted or farther down? A rerun alone would read the same wrong value again. For now the plan removes the variable and runs the block, as a fresh run from the top would find it, and warns that the block is likely to fail. A removed value from a deleted block can't be brought back.
- **What does a new or edited block read and write before it has run?** SPEC.md has only reports of runs. For now it's expected to do what it did last, or nothing if it's new, unless the host declares otherwise. So a block below it can be current until that run shows a new write.
- **Is a block still current when its writer runs again?** For now, only if the writer reports the same version, since a rerun may give another value.

## Rules that must always hold
1. A block is shown as current only if I haven't edited it since it ran, and everything it read came from the nearest block above that writes it, which is current too.
2. A value from a block that I deleted never counts as valid, even if a new block gets the same id.
3. A plan never runs a block on an overwritten input: it restores the input first.
4. Once I've followed a plan, my outputs and variables are those of a fresh run from top to bottom.
5. A plan reruns nothing that it could leave out, and a block that meets rule 1 isn't called stale.
6. A report that's refused changes nothing.

Rules 3 to 5 are about what each block is expected to read and write (see the second question).

## Other rules
- Undoing an edit doesn't make a block current. Only a run does.
- Moving a block isn't an edit, so it's current wherever its reads still have the same nearest writers.
- A block that failed or is still running is stale, and a plan includes it. After a failure, it's expected to use the names that it was expected to before, and those that it just used.
- A declaration replaces what a block was expected to do. It's ignored if the block has already run to its end with its present code.
- A value that no reported run wrote is never valid, and a plan removes or replaces it. So a host leaves built-in names unreported, or reports them as undefined, and treats injected parameters as a block at the top.
- A read of a version that the variable wasn't known to hold is accepted, as a value from outside.
- Finding a variable undefined is a read, which goes stale once a block above writes that variable.
- A block may be deleted while it runs. The rest of its reports are accepted, and its writes are a deleted block's.
- A restart leaves outputs current, and fails a run in progress. A version from before it never matches one from after it.
