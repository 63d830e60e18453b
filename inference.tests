test "a rule needs both of its premises, and a cycle proves nothing by itself" {
  rules = [
    Rule { given: 1, also: 2, then: 3 },
    Rule { given: 1, also: 1, then: 2 },
    Rule { given: 0, also: 0, then: 1 },
    Rule { given: 3, also: 4, then: 5 },
    Rule { given: 5, also: 5, then: 4 },
  ]

  expect consequences(0, rules) == Set.of([0, 1, 2, 3])
}

type Small = Int where 0 <= it < 5

test "it agrees with applying every rule over and over" (triples: List<(Small, Small, Small)>) {
  rules = triples.map(((given, also, then)) => Rule<Int> { given, also, then })
  var known = Set.of([0])
  for _ in rules {
    for rule in rules {
      if known.has(rule.given) and known.has(rule.also) { known.add(rule.then) }
    }
  }

  expect consequences(0, rules) == known
}

test "a rule with an exception waits for the other kind, and for any earlier one" {
  rules = [
    Rule { given: 0, also: 0, then: 1, unless: 2 },
    Rule { given: 2, also: 2, then: 3, unless: 4 },
    Rule { given: 0, also: 0, then: 4, unless: 5 },
    Rule { given: 0, also: 0, then: 2 },
    Rule { given: 3, also: 3, then: 5 },
  ]

  expect consequences(0, rules) == Set.of([0, 2, 3, 5])
}
