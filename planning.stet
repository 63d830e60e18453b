// Chooses the reruns that restore a worksheet's top-to-bottom meaning.
//
// A plan runs blocks in their order, each at most once, so planning comes down to which of them
// run. One rerun can call for others both below it and above it, so each such need is written as a
// rule, and the plan has just the runs that those call for.

part planning/removers, proofs/planning

import ./blocks { Block }
import ./claims/meaning
import ./inference { Rule, consequences }
import ./memory { Memory }
import ./outline { Outline }

// Runs the block with this id, or removes the variable with this name if it's defined.
pub type Step = run(Text) | remove(Text)

Step is Shown {
  fn text(self) -> Text {
    match self {
      :run(id) => "run {id}"
      :remove(name) => "remove {name}"
    }
  }
}

// A variable that the block is expected to read, and that no block above is expected to write, or
// that the nearest such block is expected to remove. In that case `removed_by` is the latter's id.
// It isn't missing if the reader's latest run that reached the end found it undefined.
pub data MissingInput { block: Text, name: Text, removed_by: Text? = none }

MissingInput is Shown {
  fn text(self) -> Text {
    remover = @removed_by else return "{@block} reads {@name}, which no block above it writes"
    "{@block} reads {@name}, which {remover} removes"
  }
}

// A block that's named in `missing` will find that variable undefined, and will probably fail. No
// rerun can mend that, so the user has to move, edit or add a block.
pub data Plan { steps: List<Step> = [], missing: List<MissingInput> = [] }

// `changes` says that the plan changes the variable at or above this writer. The top of the
// worksheet counts as a writer too, with the position none, and "runs" by removing the variable.
// `defined` says that the variable may be defined once the plan has passed this writer, and
// `cleared` says that a step makes sure that it isn't.
type Fact = always | runs(Size) | changes(Text, Size?) | defined(Text, Size?) | cleared(Text, Size?)

pub fn plan_all(blocks: [Block], memory: Memory) -> Plan {
  proved require meaning.has_unique_ids(blocks)
  proved require every block in blocks { meaning.is_faithful(block) }
  claim meaning.runs_known_blocks(blocks, result.steps)
  claim meaning.gives_inputs_from_writers(blocks, memory, result.steps)
  claim meaning.gives_valid_inputs(blocks, memory, result.steps)
  claim meaning.runs_stale_blocks(blocks, result.steps)
  claim every at in 0..blocks.size { meaning.ends_current(blocks, result.steps, at) }
  claim meaning.ends_with_right_memory(blocks, memory, result.steps)
  claim meaning.removes_only_obstacles_and_leftovers(blocks, result.steps)
  claim if meaning.is_restored(blocks, memory) { result.steps.is_empty() }
  claim meaning.removes_only_defined(blocks, memory, result.steps)
  claim meaning.warns_exactly(blocks, result)

  outline = Outline(blocks)
  current = outline.find_current()
  wanted = List.filled(blocks.size, true)
  var rules = block_rules(outline, memory, current, wanted)

  // At the end, memory has to be right for a block below all the others.
  names = outline.written_names()
  for done, name in names {
    invariant every at in 0..blocks.size {
      meaning.is_current(blocks, at) or has_implication(rules, :always, :runs(at))
    }

    invariant every at in 0..blocks.size { has_reader_rules(rules, blocks, at) }
    invariant if meaning.is_restored(blocks, memory) { inference.is_idle(Fact.always, rules) }
    invariant every earlier in names[..done] {
      meaning.is_unwanted(blocks, [], earlier)
        or has_restoring_rule(rules, blocks, memory, :always, earlier, blocks.size)
    }

    // It takes no rerun to leave a variable undefined.
    if outline.writer_above(name, blocks.size) is some(last)
        and outline.last_run_removed(last, name) {
      continue
    }

    rules.push(restoring_rule(outline, memory, :always, name, blocks.size))
  }

  spec needs = rules
  facts = facts_from(outline, memory, rules)
  proof obeying_is_enough(needs, blocks, memory, facts)

  // Without this, the proof takes a far longer search.
  proof wanted_blocks_keep_up(needs, blocks, facts, wanted)
  draft = plan_from(outline, memory, facts)
  var plan = draft.plan
  proof inputs_from_fresh_writers_are_valid(blocks, memory, plan.steps)
  prove every name: Text {
    if meaning.is_from_writer_after(blocks, memory, plan.steps, name, blocks.size) {
      meaning.is_valid_after(blocks, memory, plan.steps, name, blocks.size)
    }
  } by {
    fresh_writers_value_is_valid(blocks, memory, plan.steps, name, blocks.size)
  }

  // Leftovers that weren't in any block's way go last.
  spec reruns = plan.steps
  planned = Set.of(plan.steps)
  candidates = defined_after(blocks, memory, planned)
  proof the_rest_are_undefined(blocks, memory, reruns, planned, candidates)
  proof the_wanted_are_supplied(needs, blocks, memory, facts, reruns, names)
  for name in candidates {
    invariant every at in 0..blocks.size { meaning.is_settled(blocks, plan.steps, at) }
    invariant every id: Text { plan.steps.has(:run(id)) == reruns.has(:run(id)) }
    invariant if meaning.is_restored(blocks, memory) { plan.steps.is_empty() }
    invariant meaning.removes_only_defined(blocks, memory, plan.steps)
    invariant every other: Text {
      if _rest.has(other) {
        meaning.last_change(blocks, plan.steps, other) == meaning.last_change(blocks, reruns, other)
      }
    }

    invariant meaning.removes_only_obstacles_and_leftovers(blocks, plan.steps)
    invariant every other: Text {
      if meaning.is_unwanted(blocks, reruns, other) {
        _rest.has(other) or meaning.is_undefined_after(blocks, memory, plan.steps, other)
      } else {
        meaning.is_valid_after(blocks, memory, plan.steps, other, blocks.size)
      }
    }

    is_wanted = outline.writer_above(name, blocks.size) is some(last)
      and (planned.has(:run(blocks[last].key.id)) or not outline.last_run_removed(last, name))
    if draft.defined.has(name) and not is_wanted { plan.steps.push(:remove(name)) }
  }

  proof settled_is_enough(blocks, plan.steps, wanted, blocks.size)
  plan
}

// Returns the variables that may be defined once these steps have been taken, in the order that a
// plan removes its leftovers.
fn defined_after(blocks: [Block], memory: Memory, steps: Set<Step>) -> Set<Text> {
  claim every name: Text {
    result.has(name) == may_be_defined(blocks, memory, steps, name, blocks.size)
  }

  var names = Set<Text>()
  for name, value in memory.values {
    invariant every other: Text {
      names.has(other) == (not _rest.has(other) and may_be_defined(blocks, memory, steps, other, 0))
    }

    if not value.is_undefined() and not steps.has(:remove(name)) { names.add(name) }
  }

  for at, block in blocks {
    invariant every name: Text {
      names.has(name) == may_be_defined(blocks, memory, steps, name, at)
    }

    if steps.has(:run(block.key.id)) { names.add_all(block.expected.writes) }
  }

  names
}

pub fn plan_block(blocks: [Block], memory: Memory, target: Size) -> Plan {
  proved require meaning.has_unique_ids(blocks) and target < blocks.size
  proved require every block in blocks { meaning.is_faithful(block) }
  claim meaning.runs_known_blocks(blocks, result.steps)
  claim meaning.gives_inputs_from_writers(blocks, memory, result.steps)
  claim meaning.gives_valid_inputs(blocks, memory, result.steps)
  claim meaning.is_current(blocks, target) or result.steps.has(:run(blocks[target].key.id))
  claim meaning.ends_current(blocks, result.steps, target)
  claim meaning.removes_only_obstacles(blocks, result.steps)
  claim if meaning.is_current(blocks, target) { result.steps.is_empty() }
  claim meaning.removes_only_defined(blocks, memory, result.steps)
  claim meaning.warns_exactly(blocks, result)

  outline = Outline(blocks)
  wanted = outline.with_ancestors(target)
  rules = block_rules(outline, memory, outline.find_current(), wanted)
  spec needs = rules
  facts = facts_from(outline, memory, rules)
  proof obeying_is_enough(needs, blocks, memory, facts)

  // Without this, the proof takes a far longer search.
  proof wanted_blocks_keep_up(needs, blocks, facts, wanted)
  proof runs_are_called_for(needs, blocks, facts, wanted)
  proof only_wanted_blocks_run(blocks, facts, wanted, 0)
  plan = plan_from(outline, memory, facts).plan
  proof inputs_from_fresh_writers_are_valid(blocks, memory, plan.steps)
  proof settled_is_enough(blocks, plan.steps, wanted, blocks.size)
  plan
}

// Runs the blocks with these ids, and any others that it takes to restore their inputs.
pub fn plan_selected(blocks: [Block], memory: Memory, selected: Set<Text>) -> Plan {
  proved require meaning.has_unique_ids(blocks)
  claim meaning.runs_known_blocks(blocks, result.steps)
  claim meaning.runs_in_order(blocks, result.steps)
  claim every block in blocks {
    if selected.has(block.key.id) { result.steps.has(:run(block.key.id)) }
  }

  claim every at, block in blocks {
    if result.steps.has(:run(block.key.id)) {
      selected.has(block.key.id) or meaning.runs_a_reader(blocks, result.steps, at)
    }
  }

  claim meaning.gives_inputs_from_writers(blocks, memory, result.steps)
  claim meaning.removes_only_obstacles(blocks, result.steps)
  claim if selected.is_empty() { result.steps.is_empty() }
  claim meaning.removes_only_defined(blocks, memory, result.steps)
  claim meaning.warns_exactly(blocks, result)

  // No block has to end up current, so none runs for being stale or for reading from one that runs.
  outline = Outline(blocks)
  wanted = List.filled(blocks.size, false)
  var rules = block_rules(outline, memory, outline.find_current(), wanted)
  spec flags = blocks.map(block => selected.has(block.key.id))
  for at, block in blocks {
    invariant every above in 0..at {
      if selected.has(blocks[above].key.id) { has_implication(rules, :always, :runs(above)) }
    }

    if selected.has(block.key.id) { rules.push(implies(:always, :runs(at))) }
  }

  spec needs = rules
  facts = facts_from(outline, memory, rules)
  proof obeying_is_enough(needs, blocks, memory, facts)
  proof runs_are_called_for(needs, blocks, facts, flags)
  plan_from(outline, memory, facts).plan
}

// Returns the rules for giving any block that runs its inputs, and for making the wanted blocks
// current. Their writers have to be wanted too.
fn block_rules(
  outline: Outline,
  memory: Memory,
  current: [Bool],
  wanted: [Bool],
) -> List<Rule<Fact>> {
  spec blocks = outline.blocks

  proved require meaning.flags_current(current, blocks) and wanted.size == blocks.size
  claim every at in 0..blocks.size { has_block_rules(result, blocks, memory, at) }
  claim every rule in result {
    if rule.then is :runs(at) { wanted.get(at) == true or restores_input(rule, blocks) }
  }

  claim every at in 0..blocks.size {
    if wanted[at] and not current[at] { has_implication(result, :always, :runs(at)) }
  }

  claim every at in 0..blocks.size {
    if wanted[at] { has_reader_rules(result, blocks, at) }
  }

  claim if every at in 0..blocks.size { current[at] or not wanted[at] } {
    inference.is_idle(Fact.always, result)
  }

  var rules = List<Rule<Fact>>()
  for at in 0..outline.blocks.size {
    invariant every above in 0..at { has_block_rules(rules, blocks, memory, above) }

    rules.append(rules_for(outline, memory, current, at, wanted[at]))
  }

  rules
}

fn rules_for(
  outline: Outline,
  memory: Memory,
  current: [Bool],
  at: Size,
  is_wanted: Bool,
) -> List<Rule<Fact>> {
  spec blocks = outline.blocks

  proved require meaning.flags_current(current, blocks) and at < blocks.size
  claim has_block_rules(result, blocks, memory, at)
  claim every rule in result {
    if rule.then is :runs(other) { (is_wanted and other == at) or restores_input(rule, blocks) }
  }

  claim if is_wanted and not current[at] { has_implication(result, :always, :runs(at)) }
  claim if is_wanted { has_reader_rules(result, blocks, at) }
  claim if current[at] or not is_wanted { inference.is_idle(Fact.always, result) }

  expected = outline.blocks[at].expected
  var rules = List<Rule<Fact>>()
  for name in expected.reads {
    invariant every done in expected.reads {
      _rest.has(done) or has_restoring_rule(rules, blocks, memory, :runs(at), done, at)
    }

    invariant every done in expected.reads {
      if is_wanted and not _rest.has(done) { has_reader_rule(rules, blocks, done, at) }
    }

    rules.push(restoring_rule(outline, memory, :runs(at), name, at))

    // A rerun may write a new version, even when it's only there to restore the old one.
    if is_wanted and outline.writer_above(name, at) is some(writer) {
      rules.push(implies(:runs(writer), :runs(at)))
    }
  }

  for name in expected.writes {
    invariant every done in expected.reads {
      has_restoring_rule(rules, blocks, memory, :runs(at), done, at)
    }

    invariant if is_wanted { has_reader_rules(rules, blocks, at) }
    invariant every done in expected.writes {
      _rest.has(done) or has_write_rules(rules, blocks, done, at)
    }

    rules.push(implies(:runs(at), :changes(name, at)))
    rules.push(implies(:changes(name, outline.writer_above(name, at)), :changes(name, at)))
  }

  if is_wanted and not current[at] { rules.push(implies(:always, :runs(at))) }
  rules
}

// If a variable is needed at this position, its writer has to run, unless that writer's value is in
// memory now and the plan won't overwrite it on the way down. Whether a stale writer runs anyway is
// up to the other rules. If it has to be undefined, any value that it has now will be lost.
fn restoring_rule(outline: Outline, memory: Memory, need: Fact, name: Str, at: Size) -> Rule<Fact> {
  proved require at <= outline.blocks.size

  writer = outline.writer_above(name, at) else return implies(need, :changes(name, none))
  if outline.expects_undefined(writer, name) {
    implies(need, :changes(name, writer))
  } else if outline.can_keep(writer, name, memory.get(name)) {
    Rule { given: need, also: :changes(name, writer), then: :runs(writer) }
  } else {
    implies(need, :runs(writer))
  }
}

fn implies(given: Fact, then: Fact) -> Rule<Fact> { Rule { given, also: given, then } }

// `defined` has the variables that will be defined after the plan.
data Draft { plan: Plan, defined: Set<Text> }

// A removal can't be undone, so each one comes as late as it can.
fn plan_from(outline: Outline, memory: Memory, facts: Set<Fact>) -> Draft {
  spec blocks = outline.blocks

  proved require meaning.has_unique_ids(blocks) and is_enough(facts, blocks, memory)
  claim meaning.runs_known_blocks(blocks, result.plan.steps)
  claim meaning.runs_in_order(blocks, result.plan.steps)
  claim meaning.gives_inputs_from_writers(blocks, memory, result.plan.steps)
  claim every at, block in blocks {
    result.plan.steps.has(:run(block.key.id)) == facts.has(:runs(at))
  }

  claim every at in 0..blocks.size {
    if keeps_up(facts, blocks, at) { meaning.is_settled(blocks, result.plan.steps, at) }
  }

  claim every name: Text {
    if ends_supplied(facts, blocks, memory, name) {
      meaning.is_from_writer_after(blocks, memory, result.plan.steps, name, blocks.size)
    }
  }

  claim meaning.removes_only_obstacles(blocks, result.plan.steps)
  claim if every fact in facts { fact is :always } { result.plan.steps.is_empty() }
  claim meaning.removes_only_defined(blocks, memory, result.plan.steps)
  claim lists_defined(result.defined, blocks, memory, result.plan.steps)
  claim meaning.warns_exactly(blocks, result.plan)

  var plan = Plan {}, defined = memory.defined_names()
  for at, block in outline.blocks {
    invariant meaning.gives_inputs_from_writers(blocks, memory, plan.steps)
    invariant meaning.removes_only_defined(blocks, memory, plan.steps)
    invariant lists_defined(defined, blocks, memory, plan.steps)
    invariant every other in 0..blocks.size {
      plan.steps.has(:run(blocks[other].key.id)) == (other < at and facts.has(:runs(other)))
    }

    invariant every name: Text { follows(plan.steps, facts, blocks, name, at) }
    invariant settles_up_to(plan.steps, facts, blocks, at)
    invariant meaning.warns_exactly(blocks, plan)
    invariant meaning.removes_only_obstacles(blocks, plan.steps)

    if not facts.has(:runs(at)) { continue }
    for name in block.expected.reads {
      invariant meaning.gives_inputs_from_writers(blocks, memory, plan.steps)
      invariant meaning.removes_only_defined(blocks, memory, plan.steps)
      invariant lists_defined(defined, blocks, memory, plan.steps)
      invariant every other in 0..blocks.size {
        plan.steps.has(:run(blocks[other].key.id)) == (other < at and facts.has(:runs(other)))
      }

      invariant every other: Text { follows(plan.steps, facts, blocks, other, at) }
      invariant every done in block.expected.reads {
        _rest.has(done) or meaning.is_from_writer_after(blocks, memory, plan.steps, done, at)
      }

      invariant settles_up_to(plan.steps, facts, blocks, at)
      invariant is_warning_of(plan, blocks, at, _rest)
      invariant meaning.removes_only_obstacles(blocks, plan.steps + [Step.run(block.key.id)])

      writer = outline.writer_above(name, at)
      if outline.expects_undefined(writer, name) and defined.swap_remove(name) {
        plan.steps.push(:remove(name))
      }

      if missing_input(outline.blocks, at, name, writer) is some(input) { plan.missing.push(input) }
    }

    plan.steps.push(:run(block.key.id))
    spec before = defined
    for name in block.expected.writes {
      invariant every other: Text {
        defined.has(other)
          == if block.expected.writes.has(other) and not _rest.has(other) {
            not block.expected.removes.has(other)
          } else {
            before.has(other)
          }
      }

      if block.expected.removes.has(name) { defined.swap_remove(name) } else { defined.add(name) }
    }
  }

  Draft { plan, defined }
}

// Returns any warning for an input of the block at `at`, given its nearest writer above.
fn missing_input(blocks: [Block], at: Size, name: Str, writer: Size?) -> MissingInput? {
  proved require at < blocks.size and if writer is some(position) { position < at }

  reader = blocks[at]
  if reader.can_do_without.has(name) { return none }
  above = writer else return MissingInput { block: reader.key.id, name }
  if not blocks[above].expected.removes.has(name) { return none }
  MissingInput { block: reader.key.id, name, removed_by: blocks[above].key.id }
}
