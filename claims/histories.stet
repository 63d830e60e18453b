// Claims about any series of calls that a host might make. Nothing calls these functions. They make
// the real calls, so that what's proved of them is true of the package.

part of worksheets

// A refused call changes nothing, so a history only has to list those that were accepted.
type Call =
  | insert(Text, Int)
  | move(Text, Int)
  | delete(Text)
  | mark_edited(Text)
  | declare(Text, List<Text>, List<Text>)
  | start_run(Text)
  | record_read(Text, Version?)
  | record_write(Text, Version?)
  | finish_run
  | fail_run
  | record_outside_write(Text, Version?)
  | record_restart

fn Worksheet.make(edit self, call: Call) fails Refusal {
  match call {
    :insert(id, position) => @insert(id, position)
    :move(id, position) => @move(id, position)
    :delete(id) => @delete(id)
    :mark_edited(id) => @mark_edited(id)
    :declare(id, reads, writes) => @declare(id, reads, writes)
    :start_run(id) => @start_run(id)
    :record_read(name, version) => @record_read(name, version)
    :record_write(name, version) => @record_write(name, version)
    :finish_run => @finish_run()
    :fail_run => @fail_run()
    :record_outside_write(name, version) => @record_outside_write(name, version)
    :record_restart => @record_restart()
  }
}

// Whatever follows an edit, the block isn't current until a run that started after its latest edit
// has reached its end.
fn edit_lasts_until_rerun(edit sheet: Worksheet, id: Str, calls: [Call]) fails Refusal {
  claim every at, block in sheet.blocks {
    if succeeds and block.key.id == id and meaning.is_current(sheet.blocks, at) {
      rerun_after(calls, id) is :finished
    }
  }

  sheet.mark_edited(id)
  stays_edited_until_rerun(edit sheet, id, calls)
}

fn stays_edited_until_rerun(edit sheet: Worksheet, id: Str, calls: [Call]) fails Refusal {
  proved require every block in sheet.blocks {
    if block.key.id == id { block.is_edited }
  }

  claim every at, block in sheet.blocks {
    if succeeds and block.key.id == id and meaning.is_current(sheet.blocks, at) {
      rerun_after(calls, id) is :finished
    }
  }

  for done, call in calls {
    invariant every block in sheet.blocks {
      if block.key.id == id and not block.is_edited {
        (if block.progress is :running { rerun_after(calls[..done], id) is :started })
          and if block.progress is :finished { rerun_after(calls[..done], id) is :finished }
      }
    }

    sheet.make(call)
  }
}

type Rerun = needed | started | finished

// How far an edited block's rerun has got, going by the calls alone.
spec fn rerun_after(calls: [Call], id: Text) -> Rerun {
  last = calls.last() else return :needed
  before = rerun_after(calls[..calls.size - 1], id)
  match last {
    :mark_edited(edited) if edited == id => :needed
    :start_run(started) if started == id => :started
    :finish_run if before is :started => :finished
    :fail_run | :record_restart if before is :started => :needed
    else => before
  }
}

// A block that's current after a run has read just the versions that a run from the top would have
// given it, and what's on record for the blocks below is just what it last wrote. This goes by the
// reports, whatever else the host does in between.
fn current_run_read_right_versions(edit sheet: Worksheet, id: Str, calls: [Call]) fails Refusal {
  proved require every call in calls { call is not (:finish_run | :fail_run | :record_restart) }
  claim every at, block in sheet.blocks {
    if succeeds and block.key.id == id and meaning.is_current(sheet.blocks, at) {
      has_writes_of(block.last_run, calls) and every index, call in calls {
        if call is :record_read(name, version) {
          version == version_due(sheet.blocks, at, calls[..index], name)
        }
      }
    }
  }

  sheet.start_run(id)
  for done, call in calls {
    invariant sheet.active is some(active)
      and has_writes_of(active.run, calls[..done])
      and has_reads_of(active.run, calls[..done])
    invariant every block in sheet.blocks {
      if block.key.id == id { block.progress is :running | :never_run }
    }

    sheet.make(call)
  }

  sheet.finish_run()
}

// The version that a block should find, after these calls in its run: its own latest write, or else
// the nearest earlier writer's.
spec fn version_due(blocks: [Block], at: Int, calls: [Call], name: Text) -> Version? {
  if last_write(calls, name) is some(:record_write(_, version)) { return version }
  writer = meaning.nearest_writer(blocks, name, at) else return none
  recording.version_of(blocks[writer].last_run.writes.get(name) else :unset)
}

spec fn last_write(calls: [Call], name: Text) -> Call? {
  last = try calls.last()
  if last is :record_write(written, _) and written == name { return last }
  last_write(calls[..calls.size - 1], name)
}

spec fn has_writes_of(run: Run, calls: [Call]) -> Bool {
  every name: Text {
    if run.writes.get(name) is some(value) {
      last_write(calls, name) == Call.record_write(name, recording.version_of(value))
    } else {
      last_write(calls, name) is none
    }
  }
}

// Each read is of the run's own latest write or is on record, unless the run is spoiled anyway.
spec fn has_reads_of(run: Run, calls: [Call]) -> Bool {
  every index, call in calls {
    if call is :record_read(name, version) {
      run.reads.get(name) is some(:outside(_))
        or if last_write(calls[..index], name) is some(own) {
          own == :record_write(name, version)
        } else {
          run.reads.get(name) is some(value) and recording.version_of(value) == version
        }
    }
  }
}
