// Whether it's enough for a host to report what README.md tells it to.

import random
import ./helpers { described, run, sheet_of, stale_blocks }
import ./host { Counting, Host, Line }

test "an edit reaches the reader of a variable that's removed afterward" {
  var host = Host(each(Counting.all))
  host.enter("set", [:set("r", 5)])
  host.enter("show", [:show("r")])
  host.enter("drop", [:remove("r")])
  host.rewrite("set", [:set("r", 7)])
  expect host.catch_up() is none
  expect host.outputs["show"] == "[7]"
}

test "with one count for the whole kernel, a removed variable's next value is a new one" {
  var sheet = sheet_of("set show drop")
  run(edit sheet, "set", "> r1")
  run(edit sheet, "show", "r1")
  run(edit sheet, "drop", "r1 > r-")
  sheet.mark_edited("set")
  run(edit sheet, "set", "> r2")
  expect described(sheet.plan()) == "run show, run drop"
}

test "a change in place reaches the reader of a name that a lower block reuses or removes" {
  var host = Host()
  host.enter("load", [:set("data", 1)])
  host.enter("pick", [:share("rows", "data")])
  host.enter("chart", [:show("rows")])
  host.enter("other", [each(Line.set("rows", 9), :remove("rows"))])
  host.insert("grow", 2, [:append("data", 2)])
  expect host.catch_up() is none
  expect host.outputs["chart"] == "[1, 2]"
}

test "a read of a list's earlier name has the plan restore that name before the change" {
  (reuse, found, problem) = each(
    ("> rows3", "rows3", "came from other, which is farther down"),
    ("rows2 > rows-", "rows-", "should have come from pick"),
  )

  var sheet = sheet_of("load pick chart other")
  run(edit sheet, "load", "> data1")
  run(edit sheet, "pick", "data1 > rows2")
  run(edit sheet, "chart", "rows2")
  run(edit sheet, "other", reuse)
  sheet.insert("sort", 2)
  run(edit sheet, "sort", "data1 {found} > data4")
  expect stale_blocks(sheet) == ["sort: rows {problem}"]
  expect described(sheet.plan()) == "run load, run pick, run sort, run chart, run other"
}

fn random_name(edit rng: random.Rng) -> Text { "v{rng.below(3)}" }

fn random_code(edit rng: random.Rng) -> List<Line> {
  List.filled_by(if rng.below(4) == 0 { 2 } else { 1 }, _ => random_line(edit rng))
}

fn random_line(edit rng: random.Rng) -> Line {
  name = random_name(edit rng)
  match rng.below(15) {
    0 | 1 => :set(name, rng.below(100))
    2 => :clone(name, random_name(edit rng))
    3 => :probe(name)
    4 => :remove(name)
    5 => :discard(name)
    6 | 7 => :share(name, random_name(edit rng))
    8 => :wrap(name, random_name(edit rng))
    9 | 10 => :append(name, rng.below(100))
    11 | 12 => :set_if_missing(name, rng.below(100))
    else => :show(name)
  }
}

// Returns a host whose blocks have all run from top to bottom, without a failure.
fn working_host(edit rng: random.Rng, counting: Counting) -> Host {
  var host = Host(counting)
  while host.sheet.ids().size < 8 {
    id = "{host.sheet.ids().size}"
    var trial = copy host
    trial.enter(id, random_code(edit rng))
    if trial.sheet.is_current(id) { host = trial }
  }

  host
}

// Does one thing that a user might.
fn act(edit host: Host, edit rng: random.Rng) {
  id = "{rng.below(16)}"
  ids = host.sheet.ids()
  if not ids.has(id) {
    return host.insert(id, rng.below(ids.size + 1), random_code(edit rng))
  }

  match rng.below(12) {
    0 | 1 => host.rewrite(id, random_code(edit rng))
    2 | 3 => host.sheet.move(id, rng.below(ids.size))
    4 => host.sheet.delete(id)
    5 => host.take_step(:remove(random_name(edit rng)))
    6 => host.restart()
    else => host.take_step(:run(id))
  }
}

fn expect_to_catch_up(edit host: Host) {
  var fresh = copy host
  fresh.restart()
  failure = host.catch_up()
  for id in host.sheet.ids() {
    has_finished = fresh.take_step(:run(id))
    expect host.outputs.get(id) == fresh.outputs.get(id)
    expect has_finished == (failure != id)
    if not has_finished { break }
  }
}

test "catching up gives a fresh run's outputs, and fails just where it does" {
  counting = each(Counting.all)
  for seed in 0..5000 {
    var rng = random.new(u64(seed)), host = working_host(edit rng, counting)
    for _ in 0..4 {
      for _ in 0..1 + rng.below(3) { act(edit host, edit rng) }
      expect_to_catch_up(edit host)
    }
  }
}

// The blocks below it haven't run in this kernel, so the second run can't have found their values.
test "running a block twice in a row leaves the blocks below it with a writer for each input" {
  for seed in 0..1000 {
    var rng = random.new(u64(seed)), host = working_host(edit rng, :per_kernel)
    host.restart()
    for id in host.sheet.ids() {
      host.take_step(:run(id))
      var again = copy host
      again.take_step(:run(id))
      expect again.sheet.plan().missing.filter(input => input.block != id) == []
    }
  }
}
