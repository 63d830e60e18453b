// Claims about a host that follows a plan. Nothing calls these functions. They make the real calls,
// so they don't depend on how meaning.stet supposes that a plan's steps will work out.

part of worksheets

// The version that each step gives each variable, by the step's position and the variable's name. A
// variable is removed if it's left out, or if the block is expected to remove it. The claims hold
// for any choice of these.
type Versions = Map<(Int, Text), Version>

// A plan's steps are all accepted. Afterward every block is current and memory is right, so the
// next plan is empty.
fn follow_plan(edit sheet: Worksheet, versions: Versions) fails Refusal {
  proved require sheet.active is none
  claim succeeds
  claim meaning.is_restored(sheet.blocks, sheet.memory)
  claim if sheet.plan() returns next { next.steps.is_empty() }

  spec start = sheet
  steps = sheet.plan().steps
  follow(edit sheet, steps, versions)
  proof forecast_comes_true(start.blocks, steps, sheet.blocks, start.blocks.size)
}

// The same goes for a plan for one block, after which that block is current.
fn follow_plan_for(edit sheet: Worksheet, id: Str, versions: Versions) fails Refusal {
  proved require sheet.active is none and sheet.has_block(id)
  claim succeeds and sheet.has_block(id)
  claim every at, block in sheet.blocks {
    if block.key.id == id { meaning.is_current(sheet.blocks, at) }
  }

  spec start = sheet
  steps = sheet.plan_for(id).steps
  follow(edit sheet, steps, versions)
  proof forecast_comes_true(start.blocks, steps, sheet.blocks, start.blocks.size)
}

fn follow(edit sheet: Worksheet, steps: [Step], versions: Versions) fails Refusal {
  proved require sheet.active is none and meaning.runs_known_blocks(sheet.blocks, steps)
  proved require meaning.gives_valid_inputs(sheet.blocks, sheet.memory, steps)
  claim succeeds
  claim has_followed(old sheet.blocks, old sheet.memory, steps, sheet.blocks, sheet.memory)

  spec start = sheet
  for done, step in steps {
    invariant has_followed(start.blocks, start.memory, steps[..done], sheet.blocks, sheet.memory)

    spec before = sheet
    match step {
      :remove(name) => {
        sheet.record_outside_write(name, none)
        proof removal_followed(
          start.blocks,
          start.memory,
          steps[..done],
          before.blocks,
          before.memory,
          name,
          sheet.memory,
        )
      }
      :run(id) => {
        at = sheet.position_of(id)
        run_as_expected(edit sheet, at, done, versions)
        proof prefix_gives_valid_inputs(start.blocks, start.memory, steps, done + 1)
        proof run_followed(
          start.blocks,
          start.memory,
          steps[..done],
          before.blocks,
          before.memory,
          at,
          sheet.blocks,
          sheet.memory,
        )
      }
    }
  }
}

// The block reads each variable that it's expected to, writes each that it's expected to, and ends.
fn run_as_expected(edit sheet: Worksheet, at: Size, step: Int, versions: Versions) fails Refusal {
  proved require sheet.active is none and at < sheet.blocks.size
  claim succeeds and sheet.active is none
  claim has_run(old sheet.blocks, old sheet.memory, at, sheet.blocks, sheet.memory)

  spec start = sheet
  block = copy sheet.blocks[at]
  sheet.start_run(block.key.id)
  spec started = sheet.blocks
  for name in block.expected.reads {
    invariant identical(sheet.blocks, started) and identical(sheet.memory, start.memory)
    invariant sheet.active is some(active)
      and active.key == block.key
      and active.run.writes.is_empty()
      and every other: Text {
        active.run.reads.get(other)
          == if block.expected.reads.has(other) and not _rest.has(other) {
            meaning.value_of(start.memory, other)
          } else {
            none
          }
      }

    sheet.record_read(name, sheet.memory.get(name).version())
  }

  for name in block.expected.writes {
    invariant recording.changes_only(start.blocks, sheet.blocks, block.key.id)
      and not sheet.blocks[at].is_edited
    invariant every other in sheet.blocks[at].expected.writes { block.expected.writes.has(other) }
    invariant sheet.active is some(active) and active.key == block.key and every other: Text {
      active.run.reads.get(other)
        == if block.expected.reads.has(other) {
          meaning.value_of(start.memory, other)
        } else {
          none
        }
    }

    invariant sheet.active is some(active) and every other: Text {
      if block.expected.writes.has(other) and not _rest.has(other) {
        active.run.writes.get(other) == meaning.value_of(sheet.memory, other)
          and if block.expected.removes.has(other) {
            meaning.is_undefined(meaning.value_of(sheet.memory, other))
          }
      } else {
        not active.run.writes.has(other)
          and meaning.value_of(sheet.memory, other) == meaning.value_of(start.memory, other)
      }
    }

    version = if block.expected.removes.has(name) { none } else { versions.get((step, name)) }
    sheet.record_write(name, version)
  }

  sheet.finish_run()
}
