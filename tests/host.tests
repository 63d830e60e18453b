// A host for a few lines of Python, which reports no more than README.md asks for. It has no idea
// of its own about what's stale, so it can only be judged by what it prints.

import worksheets { Step, Worksheet }

pub type Line =
  | set(Text, Int)             // x = [5]
  | clone(Text, Text)          // x = y.copy()
  | share(Text, Text)          // x = y
  | wrap(Text, Text)           // x = [y]
  | append(Text, Int)          // x.append(5)
  | show(Text)                 // print(x)
  | probe(Text)                // print("x" in globals())
  | remove(Text)               // del x
  | discard(Text)              // if "x" in globals(): del x
  | set_if_missing(Text, Int)  // if "x" not in globals(): x = [5]

// A version is a count of all the kernel's writes, or of that variable's. Only a restart resets it.
pub type Counting = per_kernel | per_variable

// Lists refer to each other, as variables do to them, by their positions in the host's `lists`.
// `holders` has every name that has held this one, even inside another.
data PythonList { inner: Int? = none, items: List<Int> = [], holders: Set<Text> = Set() }

data Variable { list: Int, version: Int }
data Undefined {}

pub type Host {
  counting: Counting,
  pub sheet: Worksheet = Worksheet(),
  pub readonly outputs: Map<Text, Text> = Map(),
  code: Map<Text, List<Line>> = Map(),
  lists: List<PythonList> = [],
  variables: Map<Text, Variable> = Map(),
  write_counts: Map<Text, Int> = Map(),
}

pub fn Host.new(counting: Counting = :per_kernel) -> Host { Host { counting } }

pub fn Host.insert(edit self, id: Str, at: Int, take code: List<Line>) {
  @sheet.insert(id, at)
  @code[id] = code
}

// Adds a block at the bottom, and runs it.
pub fn Host.enter(edit self, id: Str, take code: List<Line>) {
  @insert(id, @sheet.ids().size, code)
  @take_step(:run(id))
}

pub fn Host.rewrite(edit self, id: Str, take code: List<Line>) {
  @sheet.mark_edited(id)
  @code[id] = code
}

pub fn Host.restart(edit self) {
  @sheet.record_restart()
  @variables.clear()
  @write_counts.clear()
}

// Returns false if the step ran a block, and that failed.
pub fn Host.take_step(edit self, step: Step) -> ignorable Bool {
  match step {
    :run(id) => @run(id)
    :remove(name) => {
      @variables.swap_remove(name)
      @sheet.record_outside_write(name, none)
      true
    }
  }
}

// Follows README.md's loop, and returns the id of any block that failed on the right inputs.
pub fn Host.catch_up(edit self) -> Text? {
  for _ in 0..200 {
    step = try @sheet.plan().steps.first()
    if not @take_step(step) and step is :run(id) and not @had_wrong_input(id) { return copy id }
  }

  panic("the plans never end")
}

fn Host.had_wrong_input(self, id: Str) -> Bool {
  @sheet.stale_blocks().any(block => {
    block.id == id and block.reasons.any(reason => reason is :bad_read(_))
  })
}

fn Host.run(edit self, id: Str) -> Bool {
  @sheet.start_run(id)
  @outputs[id] = ""
  for line in copy @code[id] {
    @execute(id, line) catch Undefined(_) {
      @sheet.fail_run()
      return false
    }
  }

  @sheet.finish_run()
  true
}

fn Host.execute(edit self, id: Str, line: Line) {
  match line {
    :set(name, item) => @create(name, PythonList { items: [item] })
    :clone(name, source) => {
      list = @need(source)
      @create(name, PythonList { ..@lists[list], holders: Set() })
    }
    :share(name, source) => @assign(name, @need(source))
    :wrap(name, source) => @create(name, PythonList { inner: @need(source) })
    :append(name, item) => {
      list = @need(name)
      @lists[list].items.push(item)
      @report_change(list)
    }
    :show(name) => {
      text = @text_of(@need(name))
      @outputs[id].add(text)
    }
    :probe(name) => {
      is_defined = @load(name) is not none
      @outputs[id].add("{is_defined}")
    }
    :remove(name) => {
      _ = @need(name)
      @remove(name)
    }
    :discard(name) => if @load(name) is not none { @remove(name) }
    :set_if_missing(name, item) => if @load(name) is none {
      @create(name, PythonList { items: [item] })
    }
  }
}

fn Host.report_change(edit self, list: Int) {
  for name in copy @lists[list].holders {
    if @load(name) is some(held) and @lists_within(held).has(list) { @assign(name, held) }
  }
}

// Returns the list, any that's inside it, any that's inside that, and so on.
fn Host.lists_within(self, list: Int) -> List<Int> {
  inner = @lists[list].inner else return [list]
  [list] + @lists_within(inner)
}

fn Host.text_of(self, list: Int) -> Text {
  @lists_within(list).map(each => "{@lists[each].items}").join(" around ")
}

fn Host.load(edit self, name: Str) -> Int? {
  variable = @variables.get(name)
  @sheet.record_read(name, variable?.version)
  variable?.list
}

fn Host.need(edit self, name: Str) -> Int { @load(name) else fail Undefined {} }

fn Host.create(edit self, name: Str, take list: PythonList) {
  @lists.push(list)
  @assign(name, @lists.size - 1)
}

fn Host.assign(edit self, name: Str, list: Int) {
  counter = if @counting is :per_variable { name } else { "" }
  @write_counts.increment(counter)
  version = @write_counts[counter]
  @variables[name] = Variable { list, version }
  for held in @lists_within(list) { @lists[held].holders.add(name) }
  @sheet.record_write(name, version)
}

fn Host.remove(edit self, name: Str) {
  @variables.swap_remove(name)
  @sheet.record_write(name, none)
}
