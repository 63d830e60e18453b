// Claims about any series of calls that a host might make. Nothing calls these functions. They make
// the real calls, so that what's proved of them is true of the package.

part of worksheets

// A refused call changes nothing, so a history only has to list those that were accepted.
type Call =
  | insert(Text, Int)
  | move(Text, Int)
  | delete(Text)
  | mark_edited(Text)
  | declare(Text, List<Text>, List<Text>)
  | start_run(Text)
  | record_read(Text, Version?)
  | record_write(Text, Version?)
  | finish_run
  | fail_run
  | record_outside_write(Text, Version?)
  | record_restart

fn Worksheet.make(edit self, call: Call) fails Refusal {
  match call {
    :insert(id, position) => @insert(id, position)
    :move(id, position) => @move(id, position)
    :delete(id) => @delete(id)
    :mark_edited(id) => @mark_edited(id)
    :declare(id, reads, writes) => @declare(id, reads, writes)
    :start_run(id) => @start_run(id)
    :record_read(name, version) => @record_read(name, version)
    :record_write(name, version) => @record_write(name, version)
    :finish_run => @finish_run()
    :fail_run => @fail_run()
    :record_outside_write(name, version) => @record_outside_write(name, version)
    :record_restart => @record_restart()
  }
}

// Whatever follows an edit, the block isn't current until a run that started after its latest edit
// has reached its end.
fn edit_lasts_until_rerun(edit sheet: Worksheet, id: Str, calls: [Call]) fails Refusal {
  claim every at, block in sheet.blocks {
    if succeeds and block.key.id == id and meaning.is_current(sheet.blocks, at) {
      rerun_after(calls, id) is :finished
    }
  }

  sheet.mark_edited(id)
  for done, call in calls {
    invariant every block in sheet.blocks {
      if block.key.id == id and not block.is_edited {
        (if block.progress is :running { rerun_after(calls[..done], id) is :started })
          and if block.progress is :finished { rerun_after(calls[..done], id) is :finished }
      }
    }

    sheet.make(call)
  }
}

type Rerun = needed | started | finished

// How far an edited block's rerun has got, going by the calls alone.
spec fn rerun_after(calls: [Call], id: Text) -> Rerun {
  last = calls.last() else return :needed
  before = rerun_after(calls[..calls.size - 1], id)
  match last {
    :mark_edited(edited) if edited == id => :needed
    :start_run(started) if started == id => :started
    :finish_run if before is :started => :finished
    :fail_run | :record_restart if before is :started => :needed
    else => before
  }
}
