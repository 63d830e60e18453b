// Ends the whole worksheet's plan by removing its leftovers, which are the variables that would
// still be defined, though a run from the top wouldn't leave them so.

part of planning

fn remove_leftovers(take draft: Draft, outline: Outline, memory: Memory, facts: Set<Fact>) -> Plan {
  spec blocks = outline.blocks
  spec reruns = old draft.plan.steps

  proved require lists_defined(draft.defined, blocks, memory, draft.plan.steps)
  proved require has_runs_of(draft.plan.steps, facts, blocks)
  claim result.missing == old draft.plan.missing
  claim only_adds_leftovers(blocks, memory, reruns, result.steps)
  claim every name: Text {
    if meaning.should_end_undefined(blocks, reruns, name) {
      meaning.is_undefined_after(blocks, memory, result.steps, name)
    }
  }

  var plan = take draft.plan
  defined = arranged(take draft.defined, removal_order(outline.blocks, memory, facts, plan.steps))
  for done, name in defined {
    invariant only_adds_leftovers(blocks, memory, reruns, plan.steps)
    invariant every other: Text {
      if meaning.should_end_undefined(blocks, reruns, other) {
        defined[done..].has(other)
          == not meaning.is_undefined_after(blocks, memory, plan.steps, other)
      }
    }

    if should_end_undefined(outline, facts, name) { plan.steps.push(:remove(name)) }
  }

  plan
}

// A remover that's rerun may define the variable this time, so it has the last word.
fn should_end_undefined(outline: Outline, facts: Set<Fact>, name: Str) -> Bool {
  last = outline.writer_above(name, outline.blocks.size) else return true
  not facts.has(:runs(last)) and outline.last_run_removed(last, name)
}

// What's in memory comes first, unless one of these steps removes it, and then what the plan's runs
// write. This only gives an order, so it has no say in which variables are removed.
fn removal_order(blocks: [Block], memory: Memory, facts: Set<Fact>, steps: [Step]) -> List<Text> {
  removals = Set.of(steps.filter(step => step is :remove(_)))
  var order = memory.values.filter_map((name, value) => {
    if value.is_undefined() or removals.has(:remove(name)) { none } else { copy name }
  })

  for at, block in blocks {
    if facts.has(:runs(at)) { order.append(block.expected.writes.keys()) }
  }

  order
}

// Lists each of the names once, where `order` first has it, or else at the end.
fn arranged(take names: Set<Text>, take order: List<Text>) -> List<Text> {
  claim result.all_distinct(name => name)
  claim every name: Text { result.has(name) == (old names).has(name) }

  var listed = List<Text>()
  for name in take order {
    invariant listed.all_distinct(each => each) and every each in listed { not names.has(each) }
    invariant every each: Text {
      (old names).has(each) == (listed.has(each) or names.has(each))
    }

    if names.swap_remove(name) { listed.push(name) }
  }

  listed.append(names.into_list())
  listed
}
