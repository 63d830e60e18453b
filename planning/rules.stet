// The rules that say which blocks a plan has to run.

part of planning

// `changes` says that the plan changes the variable at or above this writer. The top of the
// worksheet counts as a writer too, with the position none, and "runs" by removing the variable.
// `defined` says that the variable may be defined once the plan has passed this writer, and
// `cleared` says that a step makes sure that it isn't.
type Fact = always | runs(Size) | changes(Text, Size?) | defined(Text, Size?) | cleared(Text, Size?)

// Returns the rules for giving any block that runs its inputs. They call for no run by themselves.
fn input_rules(outline: Outline, memory: Memory) -> List<Rule<Fact>> {
  spec blocks = outline.blocks

  claim every at in 0..blocks.size { has_input_rules(result, blocks, memory, at) }
  claim every rule in result {
    if rule.then is :runs(_) { restores_input(rule, blocks) }
  }

  claim inference.is_idle(Fact.always, result)

  var rules = List<Rule<Fact>>()
  for at in 0..outline.blocks.size {
    invariant every above in 0..at { has_input_rules(rules, blocks, memory, above) }

    rules.append(input_rules_for(outline, memory, at))
  }

  rules
}

fn input_rules_for(outline: Outline, memory: Memory, at: Size) -> List<Rule<Fact>> {
  spec blocks = outline.blocks

  proved require at < blocks.size
  claim has_input_rules(result, blocks, memory, at)
  claim every rule in result {
    if rule.then is :runs(_) { restores_input(rule, blocks) }
  }

  claim inference.is_idle(Fact.always, result)

  expected = outline.blocks[at].expected
  var rules = List<Rule<Fact>>()
  for name in expected.reads {
    invariant every done in expected.reads {
      _rest.has(done) or has_restoring_rule(rules, blocks, memory, :runs(at), done, at)
    }

    rules.push(restoring_rule(outline, memory, :runs(at), name, at))
  }

  for name in expected.writes {
    invariant every done in expected.reads {
      has_restoring_rule(rules, blocks, memory, :runs(at), done, at)
    }

    invariant every done in expected.writes {
      _rest.has(done) or has_write_rules(rules, blocks, done, at)
    }

    rules.push(implies(:runs(at), :changes(name, at)))
    rules.push(implies(:changes(name, outline.writer_above(name, at)), :changes(name, at)))
  }

  rules
}

// Adds the rules for making the blocks that `targets` flags current. It has to flag their
// writers too.
fn add_catch_up_rules(edit rules: List<Rule<Fact>>, outline: Outline, targets: [Bool]) {
  spec blocks = outline.blocks

  proved require targets.size == blocks.size
  claim every at in 0..blocks.size {
    if targets[at] { has_catch_up_rules(rules, blocks, at) }
  }

  claim every rule in old rules { rules.has(rule) }
  claim every rule in rules {
    (old rules).has(rule) or (rule.then is :runs(at) and targets.get(at) == true)
  }

  claim if every at in 0..blocks.size { meaning.is_current(blocks, at) or not targets[at] } {
    stays_idle(old rules, rules)
  }

  current = outline.find_current()
  for at, block in outline.blocks {
    if not targets[at] { continue }
    for name in block.expected.reads {
      invariant every done in block.expected.reads {
        _rest.has(done) or has_reader_rule(rules, blocks, done, at)
      }

      // A rerun may write a new version, even when it's only there to restore the old one.
      writer = outline.writer_above(name, at) else continue
      rules.push(implies(:runs(writer), :runs(at)))
    }

    if not current[at] { rules.push(implies(:always, :runs(at))) }
  }
}

// Adds the rules for leaving each variable with the value that its last writer gives it.
fn add_final_value_rules(edit rules: List<Rule<Fact>>, outline: Outline, memory: Memory) {
  spec blocks = outline.blocks

  proved require every block in blocks { meaning.is_faithful(block) }
  claim every name: Text { has_final_value_rule(rules, blocks, memory, name) }
  claim every rule in old rules { rules.has(rule) }
  claim if meaning.is_restored(blocks, memory) { stays_idle(old rules, rules) }

  bottom = outline.blocks.size
  names = outline.written_names()
  for done, name in names {
    invariant every earlier in names[..done] {
      has_final_value_rule(rules, blocks, memory, earlier)
    }

    invariant if meaning.is_restored(blocks, memory) { stays_idle(old rules, rules) }

    // It takes no rerun to leave a variable undefined.
    if outline.writer_above(name, bottom) is some(last) and outline.last_run_removed(last, name) {
      continue
    }

    rules.push(restoring_rule(outline, memory, :always, name, bottom))
  }
}

// If a variable is needed at this position, its writer has to run, unless that writer's value is in
// memory now and the plan won't overwrite it on the way down. Whether a stale writer runs anyway is
// up to the other rules. If it has to be undefined, any value that it has now will be lost.
fn restoring_rule(outline: Outline, memory: Memory, need: Fact, name: Str, at: Size) -> Rule<Fact> {
  proved require at <= outline.blocks.size

  writer = outline.writer_above(name, at) else return implies(need, :changes(name, none))
  if outline.expects_undefined(writer, name) {
    implies(need, :changes(name, writer))
  } else if outline.can_keep(writer, name, memory.get(name)) {
    Rule { given: need, also: :changes(name, writer), then: :runs(writer) }
  } else {
    implies(need, :runs(writer))
  }
}

fn implies(given: Fact, then: Fact) -> Rule<Fact> { Rule { given, also: given, then } }
