// Works out everything that follows from a list of rules, in time proportional to their number.

// If both `given` and `also` hold, then so does `then`.
pub data Rule<Fact: Owned> { given: Fact, also: Fact, then: Fact }

// Returns the smallest set of facts that has `start` and obeys every rule.
pub fn consequences<Fact: Owned + Key + Copy>(start: Fact, rules: [Rule<Fact>]) -> Set<Fact> {
  var watchers = Map<Fact, List<Size>>()
  for at, rule in rules {
    watchers.get_or_insert(rule.given, []).push(at)
    if rule.also != rule.given { watchers.get_or_insert(rule.also, []).push(at) }
  }

  var known = Set<Fact>(), pending = List<Fact>()
  known.add(start)
  pending.push(start)
  while pending.pop() is some(fact) {
    positions = watchers.get(fact) else continue
    for at in positions {
      rule = rules[at]
      if known.has(rule.given) and known.has(rule.also) and known.add(rule.then) {
        pending.push(rule.then)
      }
    }
  }

  known
}
