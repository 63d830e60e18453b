// Explains what's wrong with each block that isn't current, and with each value in memory that a
// run from top to bottom wouldn't have left there.

import ./blocks { Block, BlockKey }
import ./claims/meaning
import ./memory { Memory, Value }
import ./outline { Outline }

// Why a value isn't valid where it was seen. The text in each case is a block's id.
pub type Problem =
  | from_deleted(Text)
  | from_below(Text)
  | from_itself          // An earlier run of the same block left it.
  | from_outside         // No reported run produced it.
  | missed_writer(Text)  // This is the nearest earlier writer, and the value isn't from it.
  | outdated(Text)       // It's from this block, which has since written another or dropped it.
  | stale_writer(Text)   // It's from the right block, but that one isn't current.

Problem is Shown {
  fn text(self) -> Text {
    match self {
      :from_deleted(id) => "came from the deleted block {id}"
      :from_below(id) => "came from {id}, which is farther down"
      :from_itself => "came from an earlier run of the same block"
      :from_outside => "came from outside the worksheet"
      :missed_writer(id) => "should have come from {id}"
      :outdated(id) => "came from an outdated run of {id}"
      :stale_writer(id) => "came from {id}, which is stale"
    }
  }
}

pub data StaleValue { name: Text, problem: Problem }

StaleValue is Shown {
  fn text(self) -> Text { "{@name} {@problem}" }
}

pub type Reason = never_run | running | failed | edited | bad_read(StaleValue)

Reason is Shown {
  fn text(self) -> Text {
    match self {
      :never_run => "it hasn't run"
      :running => "it's running"
      :failed => "its last run stopped early"
      :edited => "it was edited"
      :bad_read(value) => value.text()
    }
  }
}

pub data StaleBlock { id: Text, reasons: List<Reason> }

StaleBlock is Shown {
  fn text(self) -> Text { "{@id}: {@reasons.map(reason => reason.text()).join("; ")}" }
}

pub fn stale_blocks(blocks: [Block]) -> List<StaleBlock> {
  proved require every block in blocks { meaning.is_faithful(block) }
  claim result.map(block => block.id) == meaning.stale_ids(blocks, blocks.size)
  claim meaning.explains(blocks, result)

  review = Review(blocks)
  var stale = List<StaleBlock>()
  for at, block in blocks {
    if not review.current[at] {
      stale.push(StaleBlock { id: block.key.id, reasons: review.reasons(block, at) })
    }
  }

  stale
}

// Each variable is judged as a read by a block below all the others.
pub fn stale_variables(blocks: [Block], memory: Memory) -> List<StaleValue> {
  claim every name: Text {
    result.any(stale => stale.name == name) == meaning.is_stale_variable(blocks, memory, name)
  }

  review = Review(blocks)
  var stale = List<StaleValue>()
  for name, value in memory.values {
    invariant every other: Text {
      stale.any(each => each.name == other)
        == (not _rest.has(other) and meaning.is_stale_variable(blocks, memory, other))
    }

    if value.is_undefined() or value.is_disputed() { continue }
    if review.problem(name, value, blocks.size) is some(problem) {
      stale.push(StaleValue { name, problem })
    }
  }

  stale
}

type Review { outline: Outline, current: List<Bool>, positions: Map<BlockKey, Size> }
  claim meaning.flags_current(@current, @outline.blocks)

fn Review.new(blocks: [Block]) -> Review {
  claim identical(result.outline.blocks, blocks)

  outline = Outline(blocks)
  current = outline.find_current()
  var positions = Map<BlockKey, Size>()
  for at, block in blocks { positions[block.key] = at }
  Review { outline, current, positions }
}

fn Review.reasons(self, block: Block, at: Size) -> List<Reason> {
  spec blocks = @outline.blocks

  proved require at < blocks.size and identical(block, blocks[at]) and meaning.is_faithful(block)
  claim meaning.has_reasons(blocks, at, result)

  var reasons: List<Reason> = match block.progress {
    :never_run => return [:never_run]
    :running => [:running]
    :failed => [:failed]
    :finished => []
  }

  if block.is_edited { reasons.push(:edited) }
  for name, value in block.last_run.reads {
    invariant every other: Text {
      meaning.times_named(reasons, other)
        == if not _rest.has(other) and meaning.got_wrong(blocks, at, other) { 1 } else { 0 }
    }

    if @problem(name, value, at) is some(problem) {
      reasons.push(:bad_read(StaleValue { name, problem }))
    }
  }

  reasons
}

fn Review.problem(self, name: Str, value: Value, at: Size) -> Problem? {
  proved require at <= @outline.blocks.size
  claim (result is none) == meaning.is_valid(@outline.blocks, name, value, at)

  if @outline.is_valid(name, value, at, @current) { return none }
  writer = @outline.writer_above(name, at)
  if value.is_undefined() {
    nearest = writer else panic("a variable with no writer is right to be undefined")
    id = @id_at(nearest)
    return if @outline.last_run_removed(nearest, name) {
      :stale_writer(id)
    } else {
      :missed_writer(id)
    }
  }

  :written(write) = value else return :from_outside
  author = write.by
  origin = @positions.get(author) else return :from_deleted(author.id)
  if origin > at { return :from_below(author.id) }
  if origin == at { return :from_itself }
  if writer is some(nearest) and nearest > origin { return :missed_writer(@id_at(nearest)) }
  if @outline.is_latest_from(writer, name, value) { return :stale_writer(author.id) }

  // Which of a running block's values is its latest isn't settled until it ends.
  is_being_written = writer == origin and @outline.blocks[origin].progress is :running
  if is_being_written { :stale_writer(author.id) } else { :outdated(author.id) }
}

fn Review.id_at(self, at: Size) -> Text {
  proved require at < @outline.blocks.size

  @outline.blocks[at].key.id
}
