// Why a plan restores its inputs and leaves its blocks current: the rules cover every read and
// write, facts that obey them are enough, and the steps follow the facts.

part of planning

spec fn has_implication(rules: [Rule<Fact>], given: Fact, then: Fact) -> Bool {
  rules.has(Rule { given, also: given, then })
}

spec fn stays_idle(before: [Rule<Fact>], after: [Rule<Fact>]) -> Bool {
  if inference.is_idle(Fact.always, before) { inference.is_idle(Fact.always, after) }
}

spec fn changes_above(blocks: [Block], name: Text, at: Size) -> Fact {
  if meaning.nearest_writer(blocks, name, at) is some(writer) {
    :changes(name, writer)
  } else {
    :changes(name, none)
  }
}

spec fn restores(blocks: [Block], name: Text, at: Size) -> Fact {
  if meaning.nearest_writer(blocks, name, at) is some(writer)
      and not meaning.is_unsupplied(blocks, name, at) {
    :runs(writer)
  } else {
    changes_above(blocks, name, at)
  }
}

spec fn is_in_memory(blocks: [Block], memory: Memory, name: Text, at: Size) -> Bool {
  not meaning.is_unsupplied(blocks, name, at)
    and meaning.is_from_writer(blocks, name, meaning.value_of(memory, name), at)
}

spec fn has_restoring_rule(
  rules: [Rule<Fact>],
  blocks: [Block],
  memory: Memory,
  need: Fact,
  name: Text,
  at: Size,
) -> Bool {
  also: Fact = if is_in_memory(blocks, memory, name, at) {
    changes_above(blocks, name, at)
  } else {
    need
  }

  rules.has(Rule { given: need, also, then: restores(blocks, name, at) })
}

spec fn has_write_rules(rules: [Rule<Fact>], blocks: [Block], name: Text, at: Size) -> Bool {
  has_implication(rules, :runs(at), :changes(name, at))
    and has_implication(rules, changes_above(blocks, name, at), :changes(name, at))
}

spec fn has_input_rules(rules: [Rule<Fact>], blocks: [Block], memory: Memory, at: Size) -> Bool {
  at < blocks.size
    and (every name in blocks[at].expected.reads {
      has_restoring_rule(rules, blocks, memory, :runs(at), name, at)
    })
    and every name in blocks[at].expected.writes { has_write_rules(rules, blocks, name, at) }
}

// The right value for this position is either kept in memory or restored. If the variable should be
// undefined, the plan is free to remove it.
spec fn supplies(facts: Set<Fact>, blocks: [Block], memory: Memory, name: Text, at: Size) -> Bool {
  is_kept =
    is_in_memory(blocks, memory, name, at) and not facts.has(changes_above(blocks, name, at))
  is_kept or facts.has(restores(blocks, name, at))
}

// The variable's last writer runs, or its value is kept in memory.
spec fn ends_supplied(facts: Set<Fact>, blocks: [Block], memory: Memory, name: Text) -> Bool {
  blocks.size <= 1 << 56
    and meaning.nearest_writer(blocks, name, blocks.size) is some(last)
    and (facts.has(:runs(last))
      or (is_in_memory(blocks, memory, name, blocks.size) and not facts.has(:changes(name, last))))
}

spec fn is_enough_for(facts: Set<Fact>, blocks: [Block], memory: Memory, at: Size) -> Bool {
  if at >= blocks.size { return false }
  has_inputs = every name in blocks[at].expected.reads {
    if facts.has(:runs(at)) { supplies(facts, blocks, memory, name, at) }
  }

  has_inputs and every name in blocks[at].expected.writes {
    if facts.has(:runs(at)) or facts.has(changes_above(blocks, name, at)) {
      facts.has(:changes(name, at))
    }
  }
}

spec fn is_enough(facts: Set<Fact>, blocks: [Block], memory: Memory) -> Bool {
  blocks.size <= 1 << 56 and every at in 0..blocks.size { is_enough_for(facts, blocks, memory, at) }
}

// The facts obey each of these rules that has no exception.
spec fn obeys(facts: Set<Fact>, rules: [Rule<Fact>]) -> Bool {
  every rule in rules { rule.unless is not none or inference.is_obeyed(rule, facts) }
}

proof fn obeying_is_enough(rules: [Rule<Fact>], blocks: [Block], memory: Memory, facts: Set<Fact>) {
  require blocks.size <= 1 << 56
  require every at in 0..blocks.size { has_input_rules(rules, blocks, memory, at) }
  require obeys(facts, rules)
  claim is_enough(facts, blocks, memory)
}

// What the steps for the blocks above `at` have done to a variable.
spec fn follows(steps: [Step], facts: Set<Fact>, blocks: [Block], name: Text, at: Size) -> Bool {
  last = meaning.last_change(blocks, steps, name)
  if last is not none and not facts.has(changes_above(blocks, name, at)) { return false }
  writer = meaning.nearest_writer(blocks, name, at) else return true
  not facts.has(:runs(writer)) or last == Step.run(blocks[writer].key.id)
}

spec fn lists_defined(defined: Set<Text>, blocks: [Block], memory: Memory, steps: [Step]) -> Bool {
  every name: Text {
    defined.has(name) == not meaning.is_undefined_after(blocks, memory, steps, name)
  }
}

spec fn has_reader_rule(rules: [Rule<Fact>], blocks: [Block], name: Text, at: Size) -> Bool {
  writer = meaning.nearest_writer(blocks, name, at) else return true
  has_implication(rules, :runs(writer), :runs(at))
}

spec fn has_reader_rules(rules: [Rule<Fact>], blocks: [Block], at: Size) -> Bool {
  at < blocks.size
    and every name in blocks[at].expected.reads { has_reader_rule(rules, blocks, name, at) }
}

spec fn has_catch_up_rules(rules: [Rule<Fact>], blocks: [Block], at: Size) -> Bool {
  has_reader_rules(rules, blocks, at)
    and (meaning.is_current(blocks, at) or has_implication(rules, :always, :runs(at)))
}

// The block runs if it's stale, or if any block that it reads from runs.
spec fn keeps_up(facts: Set<Fact>, blocks: [Block], at: Size) -> Bool {
  if at >= blocks.size { return false }
  facts.has(:runs(at))
    or (meaning.is_current(blocks, at) and every name in blocks[at].expected.reads {
      if meaning.nearest_writer(blocks, name, at) is some(writer) { not facts.has(:runs(writer)) }
    })
}

proof fn targets_keep_up(rules: [Rule<Fact>], blocks: [Block], facts: Set<Fact>, targets: [Bool]) {
  require blocks.size <= 1 << 56 and targets.size == blocks.size and facts.has(:always)
  require obeys(facts, rules)
  require every at in 0..blocks.size {
    if targets[at] { has_catch_up_rules(rules, blocks, at) }
  }

  claim every at in 0..blocks.size {
    if targets[at] { keeps_up(facts, blocks, at) }
  }
}

// A block that keeps up is settled, unless its own step is still to come.
spec fn settles_up_to(steps: [Step], facts: Set<Fact>, blocks: [Block], end: Size) -> Bool {
  blocks.size <= 1 << 56 and every at in 0..blocks.size {
    if keeps_up(facts, blocks, at) and (at < end or not facts.has(:runs(at))) {
      meaning.is_settled(blocks, steps, at)
    }
  }
}

proof fn settled_is_enough(blocks: [Block], steps: [Step], targets: [Bool], end: Int) {
  require targets.size == blocks.size and 0 <= end <= blocks.size
  require every at in 0..blocks.size {
    if targets[at] {
      meaning.is_settled(blocks, steps, at) and meaning.flags_writers(targets, blocks, at)
    }
  }

  claim every at in 0..end {
    if targets[at] { meaning.ends_current(blocks, steps, at) }
  }

  if end > 0 { settled_is_enough(blocks, steps, targets, end - 1) }
}

spec fn restores_input(rule: Rule<Fact>, blocks: [Block]) -> Bool {
  rule.given is :runs(reader)
    and rule.then is :runs(writer)
    and meaning.reads_from(blocks, reader, writer)
}

// Each block that runs is called for by one of these rules, or supplies another that runs.
spec fn runs_follow_from(rules: [Rule<Fact>], blocks: [Block], facts: Set<Fact>) -> Bool {
  every fact in facts {
    if fact is :runs(at) {
      inference.is_implied(fact, rules, facts) or any reader: Size {
        facts.has(:runs(reader)) and meaning.reads_from(blocks, reader, at)
      }
    }
  }
}

// Each block that runs is flagged, or supplies another that runs.
spec fn runs_only_for(facts: Set<Fact>, blocks: [Block], flags: [Bool]) -> Bool {
  blocks.size <= 1 << 56 and flags.size == blocks.size and every at in 0..blocks.size {
    if facts.has(:runs(at)) and not flags[at] {
      any reader in at + 1..blocks.size {
        facts.has(:runs(reader)) and meaning.reads_from(blocks, reader, at)
      }
    }
  }
}

proof fn runs_are_called_for(
  rules: [Rule<Fact>],
  blocks: [Block],
  facts: Set<Fact>,
  flags: [Bool],
) {
  require blocks.size <= 1 << 56 and flags.size == blocks.size
  require runs_follow_from(rules, blocks, facts)
  require every rule in rules {
    if rule.then is :runs(at) { flags.get(at) == true or restores_input(rule, blocks) }
  }

  claim runs_only_for(facts, blocks, flags)
}

proof fn only_targets_run(blocks: [Block], facts: Set<Fact>, targets: [Bool], start: Int) {
  decreases blocks.size - start
  require runs_only_for(facts, blocks, targets) and 0 <= start <= blocks.size
  require every at in 0..blocks.size {
    if targets[at] { meaning.flags_writers(targets, blocks, at) }
  }

  claim every at in start..blocks.size {
    if facts.has(:runs(at)) { targets[at] }
  }

  if start < blocks.size { only_targets_run(blocks, facts, targets, start + 1) }
}

// A block that's only a writer because it found its own earlier value isn't current.
proof fn current_blocks_wrote(blocks: [Block]) {
  require meaning.has_unique_ids(blocks) and every block in blocks { meaning.is_faithful(block) }
  claim every at, block in blocks {
    every name in block.expected.writes {
      if meaning.is_current(blocks, at) { block.last_run.writes.has(name) }
    }
  }
}

proof fn fresh_writers_value_is_valid(
  blocks: [Block],
  memory: Memory,
  steps: [Step],
  name: Text,
  at: Int,
) {
  require meaning.has_unique_ids(blocks) and every block in blocks { meaning.is_faithful(block) }
  require meaning.has_fresh_writer(blocks, steps, name, at)
  claim if meaning.is_from_writer_after(blocks, memory, steps, name, at) {
    meaning.is_valid_after(blocks, memory, steps, name, at)
  }

  current_blocks_wrote(blocks)
}

// A plan that runs each stale writer before its readers never uses a stale writer's old value.
proof fn inputs_from_fresh_writers_are_valid(blocks: [Block], memory: Memory, steps: [Step]) {
  require meaning.has_unique_ids(blocks) and meaning.runs_in_order(blocks, steps)
  require every block in blocks { meaning.is_faithful(block) }
  require meaning.gives_inputs_from_writers(blocks, memory, steps)
  require every at, block in blocks {
    every name in block.expected.reads {
      if steps.has(:run(block.key.id)) { meaning.has_fresh_writer(blocks, steps, name, at) }
    }
  }

  claim meaning.gives_valid_inputs(blocks, memory, steps)

  last = steps.last() else return
  before = steps[..steps.size - 1]
  inputs_from_fresh_writers_are_valid(blocks, memory, before)
  prove every at, block in blocks {
    every name in block.expected.reads {
      if last == :run(block.key.id) { meaning.is_valid_after(blocks, memory, before, name, at) }
    }
  } by {
    fresh_writers_value_is_valid(blocks, memory, before, name, at)
  }
}

pub proof fn first_inputs_are_from_writers(blocks: [Block], memory: Memory, steps: [Step]) {
  require meaning.gives_inputs_from_writers(blocks, memory, steps)
  claim every at, block in blocks {
    every name in block.expected.reads {
      if steps.first() == Step.run(block.key.id) {
        meaning.is_from_writer(blocks, name, meaning.value_of(memory, name), at)
      }
    }
  }

  if steps.size > 1 {
    first_inputs_are_from_writers(blocks, memory, steps[..steps.size - 1])
  }
}

spec fn has_final_value_rule(
  rules: [Rule<Fact>],
  blocks: [Block],
  memory: Memory,
  name: Text,
) -> Bool {
  blocks.size <= 1 << 56
    and (meaning.should_end_undefined(blocks, [], name)
      or has_restoring_rule(rules, blocks, memory, :always, name, blocks.size))
}

// The steps run just the blocks that the facts say.
spec fn has_runs_of(steps: [Step], facts: Set<Fact>, blocks: [Block]) -> Bool {
  blocks.size <= 1 << 56
    and every at, block in blocks { steps.has(:run(block.key.id)) == facts.has(:runs(at)) }
}

proof fn final_values_are_supplied(
  rules: [Rule<Fact>],
  blocks: [Block],
  memory: Memory,
  facts: Set<Fact>,
  steps: [Step],
) {
  require facts.has(:always) and obeys(facts, rules) and has_runs_of(steps, facts, blocks)
  require meaning.runs_stale_blocks(blocks, steps)
    and every block in blocks { meaning.is_faithful(block) }
  require every name: Text { has_final_value_rule(rules, blocks, memory, name) }
  claim every name: Text {
    meaning.should_end_undefined(blocks, steps, name) or ends_supplied(facts, blocks, memory, name)
  }
}

proof fn final_values_are_valid(blocks: [Block], memory: Memory, steps: [Step]) {
  require meaning.has_unique_ids(blocks) and every block in blocks { meaning.is_faithful(block) }
  require meaning.runs_stale_blocks(blocks, steps)
  claim every name: Text {
    if meaning.is_from_writer_after(blocks, memory, steps, name, blocks.size) {
      meaning.is_valid_after(blocks, memory, steps, name, blocks.size)
    }
  } by {
    fresh_writers_value_is_valid(blocks, memory, steps, name, blocks.size)
  }
}

// These steps do all that the reruns did, and only go on to remove what should end undefined.
spec fn only_adds_leftovers(
  blocks: [Block],
  memory: Memory,
  reruns: [Step],
  steps: [Step],
) -> Bool {
  (every id: Text { steps.has(:run(id)) == reruns.has(:run(id)) })
    and (if meaning.runs_known_blocks(blocks, reruns) { meaning.runs_known_blocks(blocks, steps) })
    and (every at in 0..blocks.size {
      if meaning.is_settled(blocks, reruns, at) { meaning.is_settled(blocks, steps, at) }
    })
    and (if meaning.gives_inputs_from_writers(blocks, memory, reruns) {
      meaning.gives_inputs_from_writers(blocks, memory, steps)
    })
    and (if meaning.gives_valid_inputs(blocks, memory, reruns) {
      meaning.gives_valid_inputs(blocks, memory, steps)
    })
    and (if meaning.removes_only_defined(blocks, memory, reruns) {
      meaning.removes_only_defined(blocks, memory, steps)
    })
    and (if reruns.is_empty() and meaning.is_restored(blocks, memory) { steps.is_empty() })
    and every name: Text {
      if not meaning.should_end_undefined(blocks, reruns, name) {
        steps.has(:remove(name)) == reruns.has(:remove(name))
          and meaning.last_change(blocks, steps, name) == meaning.last_change(blocks, reruns, name)
      }
    }
}

// The plan has the warnings for its steps so far, and those for the block at `at`, apart from the
// reads that are left to look at.
spec fn is_warning_of(plan: Plan, blocks: [Block], at: Size, left: SpecSet<Text>) -> Bool {
  at < blocks.size and every input: MissingInput {
    is_new = not left.has(input.name) and meaning.lacks(blocks, at, input)
    plan.missing.has(input) == (is_new or meaning.is_missing(blocks, plan.steps, input))
  }
}

proof fn unsupplied_inputs_are_gone(
  blocks: [Block],
  memory: Memory,
  steps: [Step],
  name: Text,
  at: Int,
) {
  require meaning.has_unique_ids(blocks) and every block in blocks { meaning.is_faithful(block) }
  claim if meaning.is_from_writer_after(blocks, memory, steps, name, at) {
    meaning.is_undefined_after(blocks, memory, steps, name)
      == meaning.is_unsupplied(blocks, name, at)
  }
}

proof fn unsupplied_inputs_are_missing(blocks: [Block], plan: Plan, name: Text, at: Int) {
  require meaning.has_unique_ids(blocks) and meaning.warns_exactly(blocks, plan)
  require 0 <= at < blocks.size and plan.steps.has(:run(blocks[at].key.id))
  require blocks[at].expected.reads.has(name)
  claim meaning.warns_of(plan.missing, blocks[at].key.id, name)
    == (meaning.is_unsupplied(blocks, name, at) and not blocks[at].can_do_without.has(name))

  removed_by: Text? = if meaning.nearest_writer(blocks, name, at) is some(writer) {
    blocks[writer].key.id
  } else {
    none
  }

  input = MissingInput { block: blocks[at].key.id, name, removed_by }
  prove if meaning.lacks(blocks, at, input) { plan.missing.has(input) }
}

// This holds for any steps that are among the plan's, so that it can go by one step at a time.
pub proof fn undefined_inputs_are_missing(
  blocks: [Block],
  memory: Memory,
  plan: Plan,
  steps: [Step],
) {
  require meaning.has_unique_ids(blocks) and every block in blocks { meaning.is_faithful(block) }
  require meaning.warns_exactly(blocks, plan) and every step in steps { plan.steps.has(step) }
  require meaning.gives_inputs_from_writers(blocks, memory, steps)
  claim meaning.warns_of_undefined_inputs(blocks, memory, steps, plan.missing)

  last = steps.last() else return
  before = steps[..steps.size - 1]
  undefined_inputs_are_missing(blocks, memory, plan, before)
  prove every at, block in blocks {
    every name in block.expected.reads {
      if last == :run(block.key.id) {
        meaning.warns_of(plan.missing, block.key.id, name)
          == (meaning.is_undefined_after(blocks, memory, before, name)
            and not block.can_do_without.has(name))
      }
    }
  } by {
    // An input will be gone just if it's unsupplied, and that's just when it's warned of.
    unsupplied_inputs_are_gone(blocks, memory, before, name, at)
    unsupplied_inputs_are_missing(blocks, plan, name, at)
  }
}
