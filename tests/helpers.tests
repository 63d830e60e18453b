import worksheets { BlockStamp, Plan, Worksheet }

// Makes a worksheet from ids that are separated by spaces.
pub fn sheet_of(ids: Str) -> Worksheet {
  var sheet = Worksheet()
  for id in ids.words() { sheet.append(id) }
  sheet
}

// In "a=1 b=2", the block a has the stamp "1", and b has "2".
pub fn stamps_of(words: Str) -> List<BlockStamp> {
  words.words().map(word => {
    (id, stamp) = word.cut('=')
    BlockStamp { id, stamp: stamp else "" }
  })
}

// Reports a whole run. In "x1 y2 > z3", it reads version 1 of x and version 2 of y, and then writes
// version 3 of z. "x-" has no version.
pub fn run(edit sheet: Worksheet, id: Str, accesses: Str) {
  sheet.start_run(id)
  (reads, writes) = accesses.cut('>')
  for word in reads.words() { sheet.record_read(name_in(word), version_in(word)) }
  for word in (writes else "").words() { sheet.record_write(name_in(word), version_in(word)) }
  sheet.finish_run()
}

const letters = ascii_set_where(c => c is 'a'..='z')

fn name_in(word: Str) -> Str { word[..word.skip(0, letters)] }

fn version_in(word: Str) -> Int? { word[name_in(word).size..].to_int() }

// Returns a worksheet in which a writes x, b makes y from it, and c shows y. All are current.
pub fn chain() -> Worksheet {
  var sheet = sheet_of("a b c")
  run(edit sheet, "a", "> x1")
  run(edit sheet, "b", "x1 > y1")
  run(edit sheet, "c", "y1")
  sheet
}

// Returns a worksheet in which load has written raw, clean has made df from it, and each of these
// blocks below them has read df.
pub fn charted(readers: Str = "chart") -> Worksheet {
  var sheet = sheet_of("load clean {readers}")
  run(edit sheet, "load", "> raw1")
  run(edit sheet, "clean", "raw1 > df2")
  for id in readers.words() { run(edit sheet, id, "df2") }
  sheet
}

pub fn current_ids(sheet: Worksheet) -> Text {
  sheet.ids().filter(id => sheet.is_current(id)).join(" ")
}

pub fn steps(plan: Plan) -> Text { plan.steps.map(step => "{step}").join(", ") }

pub fn warnings(plan: Plan) -> List<Text> { plan.missing.map(input => "{input}") }

// Returns the plan's steps, and then any warnings.
pub fn described(plan: Plan) -> Text { ([steps(plan)] + warnings(plan)).join("; ") }

pub fn stale_blocks(sheet: Worksheet) -> List<Text> { sheet.stale_blocks().map(block => "{block}") }

pub fn stale_variables(sheet: Worksheet) -> List<Text> {
  sheet.stale_variables().map(value => "{value}")
}
