// The code that the cells of a test notebook hold.

import random

pub const names: List<Text> = ["w", "x", "y", "z"]

// A `need` is a load that fails if the variable is undefined.
pub type Action = load | need | save | remove

// A branch is only taken if the result so far is odd, so what code touches can depend on its data.
pub data Statement { action: Action, name: Text, is_branch: Bool }

// The result starts as the salt. A load mixes a variable into it, and a save writes it out.
pub data Code { salt: Int, statements: List<Statement> }

pub fn mix(result: Int, input: Int?) -> Int { (result * 31 + (input else -1) + 1) % 1_000_003 }

// The names that the code always reads, other than after writing them itself.
pub fn Code.inputs(self) -> List<Text> {
  var inputs = List<Text>(), written = Set<Text>()
  for statement in @statements {
    if statement.is_branch { continue }
    if statement.changes_it() { written.add(statement.name) }
    if not written.has(statement.name) { inputs.push(statement.name) }
  }

  inputs
}

// The names that the code always writes or removes.
pub fn Code.outputs(self) -> List<Text> {
  @statements.filter(each => each.changes_it() and not each.is_branch).map(each => each.name)
}

// Has the code give a value to each variable that it would have removed.
pub fn Code.replace_removals(edit self) {
  for edit statement in @statements {
    if statement.action is :remove { statement.action = :save }
  }
}

fn Statement.changes_it(self) -> Bool { @action is :save | :remove }

// Code has a second, thinner round of statements, so that it may read or write a name again.
pub fn random_code(
  edit rng: random.Rng,
  has_branches: Bool,
  can_fail: Bool,
  is_tidy: Bool,
) -> Code {
  branch_percent = if has_branches { 20 } else { 0 }
  rounds: List<(Action, Bool, Int)> = [
    (:load, false, 25),
    (:load, true, branch_percent),
    (:save, false, 30),
    (:save, true, branch_percent),
    (:remove, false, if is_tidy { 35 } else { 4 }),
    (:load, false, 15),
    (:save, false, 5),
  ]

  var statements = List<Statement>()
  for (action, is_branch, percent) in rounds {
    for name in names {
      if rng.below(100) >= percent { continue }
      is_strict = can_fail and action is :load and rng.below(2) == 0
      statements.push(Statement { action: if is_strict { :need } else { action }, name, is_branch })
    }
  }

  Code { salt: rng.below(1000), statements }
}
