// Chooses the blocks that are rerun to remove a variable that a later step has to find undefined.
//
// This is the one need that another step can take away, so it goes by what will be defined as the
// plan goes down the worksheet. No input depends on getting it right, since `draft_from` adds a
// removal for any variable that's still in the way.

part of planning

// Returns what follows from these rules, together with those for rerunning a remover.
fn facts_from(outline: Outline, memory: Memory, take rules: List<Rule<Fact>>) -> Set<Fact> {
  claim result.has(:always)
  claim obeys(result, old rules)
  claim runs_follow_from(old rules, outline.blocks, result)
  claim if inference.is_idle(Fact.always, old rules) {
    every fact in result { fact is :always }
  }

  // If nothing has to run, it doesn't matter what's defined.
  if rules.all(rule => rule.given != :always or rule.also != :always) {
    return Set.of([Fact.always])
  }

  rules.append(removal_rules(outline, memory))
  loop {
    invariant every rule in old rules { rule.unless is not none or rules.has(rule) }
    invariant every rule in rules {
      if rule.then is :runs(_) {
        (old rules).has(rule) or restores_input(rule, outline.blocks)
      }
    }

    facts = consequences(Fact.always, rules)

    // A remover's own inputs may call for a step that clears its variable sooner. Then it's better
    // just to clear that, so this starts again without supposing that it stays defined.
    rule_count = rules.size
    rules.retain(rule => not rule.is_overturned(facts))
    if rules.size == rule_count { return facts }
  }
}

// A variable stays defined unless it's cleared. These rules go from the top down, so that a remover
// that's added can save adding a lower one. They only cover the variables that have a remover.
fn removal_rules(outline: Outline, memory: Memory) -> List<Rule<Fact>> {
  claim every rule in result {
    if rule.then is :runs(_) { restores_input(rule, outline.blocks) }
  }

  var names = Set<Text>(), rules = List<Rule<Fact>>()
  for block in outline.blocks { names.add_all(block.expected.removes) }
  for name in names {
    if not memory.get(name).is_undefined() { rules.push(staying_rule(:always, name, none)) }
  }

  for at, block in outline.blocks {
    for name in block.expected.reads.intersection(names) {
      writer = outline.writer_above(name, at)
      if not outline.expects_undefined(writer, name) { continue }
      rules.push(implies(:runs(at), :cleared(name, writer)))
      remover = writer else continue
      also = defined_above(outline, name, remover)
      rules.push(Rule { given: :runs(at), also, then: :runs(remover) })
    }

    for name in block.expected.writes.intersection(names) {
      if block.expected.removes.has(name) {
        rules.push(implies(:runs(at), :cleared(name, at)))
        rules.push(staying_rule(defined_above(outline, name, at), name, at))
      } else {
        rules.push(implies(:runs(at), :defined(name, at)))
        rules.push(implies(defined_above(outline, name, at), :defined(name, at)))
      }
    }
  }

  rules
}

fn staying_rule(given: Fact, name: Str, writer: Size?) -> Rule<Fact> {
  Rule { given, also: given, then: :defined(name, writer), unless: Fact.cleared(name, writer) }
}

fn defined_above(outline: Outline, name: Str, at: Size) -> Fact {
  :defined(name, outline.writer_above(name, at))
}
