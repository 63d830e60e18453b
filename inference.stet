// Works out everything that follows from a list of rules, in time roughly proportional to their
// number.

// If both `given` and `also` hold, then so does `then`, unless the exception holds.
pub data Rule<Fact: Owned> { given: Fact, also: Fact, then: Fact, unless: Fact? = none }

// Whether the exception holds as well as the conclusion, as when it was found too late.
pub fn Rule.is_overturned<Fact: Owned + Key>(self, known: Set<Fact>) -> Bool {
  @is_excepted(known) and known.has(@then)
}

fn Rule.is_excepted<Fact: Owned + Key>(self, known: Set<Fact>) -> Bool {
  @unless is some(exception) and known.has(exception)
}

// Returns a set of facts that has `start` and obeys every rule. Without exceptions, it's the
// smallest. A fact is never taken back, so a rule with an exception waits until no other kind
// applies, and then the earliest in the list goes first.
pub fn consequences<Fact: Owned + Key + Copy>(start: Fact, rules: [Rule<Fact>]) -> Set<Fact> {
  claim result.has(start)
  claim every rule in rules { is_obeyed(rule, result) }
  claim every fact in result { fact == start or is_implied(fact, rules, result) }
  claim if is_idle(start, rules) {
    every fact in result { fact == start }
  }

  var watchers = Map<Fact, List<Size>>()
  for at, rule in rules {
    invariant every _, watching in watchers {
      every position in watching { position < at }
    }

    invariant every earlier in 0..at {
      watches(watchers, rules[earlier].given, earlier)
        and watches(watchers, rules[earlier].also, earlier)
    }

    watchers.get_or_insert(rule.given, []).push(at)
    if rule.also != rule.given { watchers.get_or_insert(rule.also, []).push(at) }
  }

  var known = Set<Fact>(), pending = List<Fact>(), doubtful = Heap<Size>()
  known.add(start)
  pending.push(start)
  loop {
    invariant every index in doubtful.items() { applies(rules, index, known) }
    invariant every index, rule in rules {
      is_obeyed(rule, known) or is_waiting(rule, pending) or doubtful.items().has(index)
    }

    fact = pending.pop() else {
      rule = rules[doubtful.pop(is_earlier) else return known]
      if not rule.is_excepted(known) and known.add(rule.then) { pending.push(rule.then) }
      continue
    }

    positions = watchers.get(fact) else continue
    for done, at in positions {
      invariant known.has(start)
      invariant every index in doubtful.items() { applies(rules, index, known) }
      invariant every index, rule in rules {
        is_obeyed(rule, known)
          or is_waiting(rule, pending)
          or doubtful.items().has(index)
          or positions[done..].has(index)
      }

      rule = rules[at]
      if not (known.has(rule.given) and known.has(rule.also)) { continue }
      if rule.unless is not none {
        doubtful.push(at, is_earlier)
      } else if known.add(rule.then) {
        pending.push(rule.then)
      }
    }
  }
}

fn is_earlier(position: Size, other: Size) -> Bool { position < other }

pub spec fn is_obeyed<Fact: Owned + Key>(rule: Rule<Fact>, known: Set<Fact>) -> Bool {
  known.has(rule.then)
    or not known.has(rule.given)
    or not known.has(rule.also)
    or (rule.unless is some(exception) and known.has(exception))
}

pub spec fn is_implied<Fact: Owned + Key>(
  fact: Fact,
  rules: [Rule<Fact>],
  known: Set<Fact>,
) -> Bool {
  any rule in rules { rule.then == fact and known.has(rule.given) }
}

// No rule applies to `start` alone.
pub spec fn is_idle<Fact: Owned + Key>(start: Fact, rules: [Rule<Fact>]) -> Bool {
  every rule in rules { rule.given != start or rule.also != start }
}

spec fn applies<Fact: Owned + Key>(rules: [Rule<Fact>], at: Int, known: Set<Fact>) -> Bool {
  0 <= at < rules.size and known.has(rules[at].given) and known.has(rules[at].also)
}

spec fn is_waiting<Fact: Owned + Key>(rule: Rule<Fact>, pending: [Fact]) -> Bool {
  pending.has(rule.given) or pending.has(rule.also)
}

spec fn watches<Fact: Owned + Key>(watchers: Map<Fact, List<Size>>, fact: Fact, at: Int) -> Bool {
  watchers.get(fact) is some(positions) and any position in positions { position == at }
}
