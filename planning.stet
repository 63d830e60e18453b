// Chooses the reruns that restore a worksheet's top-to-bottom meaning.
//
// A plan runs blocks in their order, each at most once, so planning comes down to which of them
// run. One rerun can call for others both below it and above it, so each such need is written as a
// rule, and the plan is the least that obeys them all.

import ./blocks { Block }
import ./inference { Rule, consequences }
import ./memory { Memory }
import ./outline { Outline }

// Runs the block with this id, or removes the variable with this name if it's defined.
pub type Step = run(Text) | remove(Text)

Step is Shown {
  fn text(self) -> Text {
    match self {
      :run(id) => "run {id}"
      :remove(name) => "remove {name}"
    }
  }
}

// A variable that had a value when the block last read it, but that no block above writes.
pub data MissingInput { block: Text, name: Text }

MissingInput is Shown {
  fn text(self) -> Text { "{@block} reads {@name}, which no block above it writes" }
}

// A block that's named in `missing` will find that variable undefined, and will probably fail. No
// rerun can mend that, so the user has to move, edit or add a block.
pub data Plan { steps: List<Step> = [], missing: List<MissingInput> = [] }

// `changes` says that the plan changes the variable at or above this writer. The top of the
// worksheet counts as a writer too, with the position none, and "runs" by removing the variable.
type Fact = always | runs(Size) | changes(Text, Size?)

pub fn plan_all(blocks: [Block], memory: Memory) -> Plan {
  outline = Outline(blocks)
  var rules = block_rules(outline, memory, List.filled(blocks.size, true))

  // At the end, memory has to be right for a block below all the others.
  for name in outline.written_names() {
    rules.push(restoring_rule(outline, memory, :always, name, blocks.size))
  }

  var plan = plan_from(outline, memory, consequences(Fact.always, rules))

  // Leftovers that weren't in any block's way go last.
  planned = Set.of(plan.steps)
  for name, value in memory.values {
    is_leftover = value.version() is not none and outline.writer_above(name, blocks.size) is none
    if is_leftover and not planned.has(:remove(name)) { plan.steps.push(:remove(name)) }
  }

  plan
}

pub fn plan_block(blocks: [Block], memory: Memory, target: Size) -> Plan {
  outline = Outline(blocks)
  rules = block_rules(outline, memory, outline.with_ancestors(target))
  plan_from(outline, memory, consequences(Fact.always, rules))
}

// Returns the rules for making the wanted blocks current. Their writers have to be wanted too.
fn block_rules(outline: Outline, memory: Memory, wanted: [Bool]) -> List<Rule<Fact>> {
  current = outline.find_current()
  var rules = List<Rule<Fact>>()
  for at, block in outline.blocks {
    if wanted[at] and not current[at] { rules.push(implies(:always, :runs(at))) }
    for name in block.expected.reads {
      rules.push(restoring_rule(outline, memory, :runs(at), name, at))

      // A rerun may write a new version, even when it's only there to restore the old one.
      if wanted[at] and outline.writer_above(name, at) is some(writer) {
        rules.push(implies(:runs(writer), :runs(at)))
      }
    }

    for name in block.expected.writes {
      rules.push(implies(:runs(at), :changes(name, at)))
      rules.push(implies(:changes(name, outline.writer_above(name, at)), :changes(name, at)))
    }
  }

  rules
}

// If a variable is needed at this position, its writer has to run, unless that writer's value is in
// memory now and the plan won't overwrite it on the way down.
fn restoring_rule(outline: Outline, memory: Memory, need: Fact, name: Str, at: Size) -> Rule<Fact> {
  writer = outline.writer_above(name, at)
  restores: Fact = if writer is some(above) { :runs(above) } else { :changes(name, none) }
  if outline.is_latest_from(writer, name, memory.get(name)) {
    Rule { given: need, also: :changes(name, writer), then: restores }
  } else {
    implies(need, restores)
  }
}

fn implies(given: Fact, then: Fact) -> Rule<Fact> { Rule { given, also: given, then } }

// A removal can't be undone, so each one comes as late as it can.
fn plan_from(outline: Outline, memory: Memory, facts: Set<Fact>) -> Plan {
  var plan = Plan {}, removed = Set<Text>()
  for at, block in outline.blocks {
    if not facts.has(:runs(at)) { continue }
    for name in block.expected.reads {
      if outline.writer_above(name, at) is not none { continue }
      if memory.get(name) is not :unset and removed.add(name) { plan.steps.push(:remove(name)) }
      if block.last_run.reads.get(name) is some(value) and value.version() is not none {
        plan.missing.push(MissingInput { block: block.key.id, name })
      }
    }

    plan.steps.push(:run(block.key.id))
  }

  plan
}
