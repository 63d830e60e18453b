// Chooses the reruns that restore a worksheet's top-to-bottom meaning.
//
// A plan runs blocks in their order, each at most once, so planning comes down to which of them
// run. One rerun can call for others both below it and above it, so each such need is written as a
// rule, and the plan has just the runs that those call for.

part planning/rules, planning/removers, planning/leftovers
part proofs/planning

import ./blocks { Block }
import ./claims/meaning
import ./inference { Rule, consequences }
import ./memory { Memory }
import ./outline { Outline }

// Runs the block with this id, or removes the variable with this name if it's defined.
pub type Step = run(Text) | remove(Text)

Step is Shown {
  fn text(self) -> Text {
    match self {
      :run(id) => "run {id}"
      :remove(name) => "remove {name}"
    }
  }
}

// A variable that the block is expected to read, and that no block above is expected to write, or
// that the nearest such block is expected to remove. In that case `removed_by` is the latter's id.
// It isn't missing if the reader's latest run that reached the end found it undefined.
pub data MissingInput { block: Text, name: Text, removed_by: Text? = none }

MissingInput is Shown {
  fn text(self) -> Text {
    remover = @removed_by else return "{@block} reads {@name}, which no block above it writes"
    "{@block} reads {@name}, which {remover} removes"
  }
}

// A block that's named in `missing` will find that variable undefined, and will probably fail. No
// rerun can mend that, so the user has to move, edit or add a block.
pub data Plan { steps: List<Step> = [], missing: List<MissingInput> = [] }

pub fn plan_all(blocks: [Block], memory: Memory) -> Plan {
  proved require meaning.has_unique_ids(blocks)
  proved require every block in blocks { meaning.is_faithful(block) }
  claim meaning.runs_known_blocks(blocks, result.steps)
  claim meaning.gives_inputs_from_writers(blocks, memory, result.steps)
  claim meaning.gives_valid_inputs(blocks, memory, result.steps)
  claim meaning.runs_stale_blocks(blocks, result.steps)
  claim every at in 0..blocks.size { meaning.ends_current(blocks, result.steps, at) }
  claim meaning.ends_with_right_memory(blocks, memory, result.steps)
  claim meaning.removes_only_obstacles_and_leftovers(blocks, result.steps)
  claim if meaning.is_restored(blocks, memory) { result.steps.is_empty() }
  claim meaning.removes_only_defined(blocks, memory, result.steps)
  claim meaning.warns_exactly(blocks, result)

  outline = Outline(blocks)
  targets = List.filled(blocks.size, true)
  var rules = input_rules(outline, memory)
  add_catch_up_rules(edit rules, outline, targets)
  add_final_value_rules(edit rules, outline, memory)
  spec needs = rules
  facts = facts_from(outline, memory, rules)
  proof obeying_is_enough(needs, blocks, memory, facts)

  // Without this, the proof takes a far longer search.
  proof targets_keep_up(needs, blocks, facts, targets)
  draft = draft_from(outline, memory, facts)
  spec reruns = draft.plan.steps
  proof inputs_from_fresh_writers_are_valid(blocks, memory, reruns)
  proof final_values_are_supplied(needs, blocks, memory, facts, reruns)
  proof final_values_are_valid(blocks, memory, reruns)
  plan = remove_leftovers(draft, outline, memory, facts)
  proof settled_is_enough(blocks, plan.steps, targets, blocks.size)
  plan
}

pub fn plan_block(blocks: [Block], memory: Memory, target: Size) -> Plan {
  proved require meaning.has_unique_ids(blocks) and target < blocks.size
  proved require every block in blocks { meaning.is_faithful(block) }
  claim meaning.runs_known_blocks(blocks, result.steps)
  claim meaning.gives_inputs_from_writers(blocks, memory, result.steps)
  claim meaning.gives_valid_inputs(blocks, memory, result.steps)
  claim meaning.is_current(blocks, target) or result.steps.has(:run(blocks[target].key.id))
  claim meaning.ends_current(blocks, result.steps, target)
  claim meaning.removes_only_obstacles(blocks, result.steps)
  claim if meaning.is_current(blocks, target) { result.steps.is_empty() }
  claim meaning.removes_only_defined(blocks, memory, result.steps)
  claim meaning.warns_exactly(blocks, result)

  outline = Outline(blocks)
  targets = outline.with_ancestors(target)
  var rules = input_rules(outline, memory)
  add_catch_up_rules(edit rules, outline, targets)
  spec needs = rules
  facts = facts_from(outline, memory, rules)
  proof obeying_is_enough(needs, blocks, memory, facts)

  // Without this, the proof takes a far longer search.
  proof targets_keep_up(needs, blocks, facts, targets)
  proof runs_are_called_for(needs, blocks, facts, targets)
  proof only_targets_run(blocks, facts, targets, 0)
  plan = draft_from(outline, memory, facts).plan
  proof inputs_from_fresh_writers_are_valid(blocks, memory, plan.steps)
  proof settled_is_enough(blocks, plan.steps, targets, blocks.size)
  plan
}

// Runs the blocks with these ids, and any others that it takes to restore their inputs.
pub fn plan_selected(blocks: [Block], memory: Memory, selected: Set<Text>) -> Plan {
  proved require meaning.has_unique_ids(blocks)
  claim meaning.runs_known_blocks(blocks, result.steps)
  claim meaning.runs_in_order(blocks, result.steps)
  claim every block in blocks {
    if selected.has(block.key.id) { result.steps.has(:run(block.key.id)) }
  }

  claim every at, block in blocks {
    if result.steps.has(:run(block.key.id)) {
      selected.has(block.key.id) or meaning.runs_a_reader(blocks, result.steps, at)
    }
  }

  claim meaning.gives_inputs_from_writers(blocks, memory, result.steps)
  claim meaning.removes_only_obstacles(blocks, result.steps)
  claim if selected.is_empty() { result.steps.is_empty() }
  claim meaning.removes_only_defined(blocks, memory, result.steps)
  claim meaning.warns_exactly(blocks, result)

  // No block has to end up current, so none runs for being stale or for reading from one that runs.
  outline = Outline(blocks)
  var rules = input_rules(outline, memory)
  spec flags = blocks.map(block => selected.has(block.key.id))
  for at, block in blocks {
    invariant every above in 0..at {
      if selected.has(blocks[above].key.id) { has_implication(rules, :always, :runs(above)) }
    }

    if selected.has(block.key.id) { rules.push(implies(:always, :runs(at))) }
  }

  spec needs = rules
  facts = facts_from(outline, memory, rules)
  proof obeying_is_enough(needs, blocks, memory, facts)
  proof runs_are_called_for(needs, blocks, facts, flags)
  draft_from(outline, memory, facts).plan
}

// `defined` has the variables that will be defined after the plan.
data Draft { plan: Plan, defined: Set<Text> }

// A removal can't be undone, so each one comes as late as it can.
fn draft_from(outline: Outline, memory: Memory, facts: Set<Fact>) -> Draft {
  spec blocks = outline.blocks

  proved require meaning.has_unique_ids(blocks) and is_enough(facts, blocks, memory)
  claim meaning.runs_known_blocks(blocks, result.plan.steps)
  claim meaning.runs_in_order(blocks, result.plan.steps)
  claim meaning.gives_inputs_from_writers(blocks, memory, result.plan.steps)
  claim every at, block in blocks {
    result.plan.steps.has(:run(block.key.id)) == facts.has(:runs(at))
  }

  claim every at in 0..blocks.size {
    if keeps_up(facts, blocks, at) { meaning.is_settled(blocks, result.plan.steps, at) }
  }

  claim every name: Text {
    if ends_supplied(facts, blocks, memory, name) {
      meaning.is_from_writer_after(blocks, memory, result.plan.steps, name, blocks.size)
    }
  }

  claim meaning.removes_only_obstacles(blocks, result.plan.steps)
  claim if every fact in facts { fact is :always } { result.plan.steps.is_empty() }
  claim meaning.removes_only_defined(blocks, memory, result.plan.steps)
  claim lists_defined(result.defined, blocks, memory, result.plan.steps)
  claim meaning.warns_exactly(blocks, result.plan)

  var plan = Plan {}, defined = memory.defined_names()
  for at, block in outline.blocks {
    invariant meaning.gives_inputs_from_writers(blocks, memory, plan.steps)
    invariant meaning.removes_only_defined(blocks, memory, plan.steps)
    invariant lists_defined(defined, blocks, memory, plan.steps)
    invariant every other in 0..blocks.size {
      plan.steps.has(:run(blocks[other].key.id)) == (other < at and facts.has(:runs(other)))
    }

    invariant every name: Text { follows(plan.steps, facts, blocks, name, at) }
    invariant settles_up_to(plan.steps, facts, blocks, at)
    invariant meaning.warns_exactly(blocks, plan)
    invariant meaning.removes_only_obstacles(blocks, plan.steps)

    if not facts.has(:runs(at)) { continue }
    for name in block.expected.reads {
      invariant meaning.gives_inputs_from_writers(blocks, memory, plan.steps)
      invariant meaning.removes_only_defined(blocks, memory, plan.steps)
      invariant lists_defined(defined, blocks, memory, plan.steps)
      invariant every other in 0..blocks.size {
        plan.steps.has(:run(blocks[other].key.id)) == (other < at and facts.has(:runs(other)))
      }

      invariant every other: Text { follows(plan.steps, facts, blocks, other, at) }
      invariant every done in block.expected.reads {
        _rest.has(done) or meaning.is_from_writer_after(blocks, memory, plan.steps, done, at)
      }

      invariant settles_up_to(plan.steps, facts, blocks, at)
      invariant is_warning_of(plan, blocks, at, _rest)
      invariant meaning.removes_only_obstacles(blocks, plan.steps + [Step.run(block.key.id)])

      writer = outline.writer_above(name, at)
      if outline.expects_undefined(writer, name) and defined.swap_remove(name) {
        plan.steps.push(:remove(name))
      }

      if missing_input(outline.blocks, at, name, writer) is some(input) { plan.missing.push(input) }
    }

    plan.steps.push(:run(block.key.id))
    spec before = defined
    for name in block.expected.writes {
      invariant every other: Text {
        defined.has(other)
          == if block.expected.writes.has(other) and not _rest.has(other) {
            not block.expected.removes.has(other)
          } else {
            before.has(other)
          }
      }

      if block.expected.removes.has(name) { defined.swap_remove(name) } else { defined.add(name) }
    }
  }

  Draft { plan, defined }
}

// Returns any warning for an input of the block at `at`, given its nearest writer above.
fn missing_input(blocks: [Block], at: Size, name: Str, writer: Size?) -> MissingInput? {
  proved require at < blocks.size and if writer is some(position) { position < at }

  reader = blocks[at]
  if reader.can_do_without.has(name) { return none }
  above = writer else return MissingInput { block: reader.key.id, name }
  if not blocks[above].expected.removes.has(name) { return none }
  MissingInput { block: reader.key.id, name, removed_by: blocks[above].key.id }
}
