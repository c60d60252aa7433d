// What's never offered for removal.
part of proved

pub fn leftovers_in(world: World, edit record: Record, tasks: [Text]) -> Leftovers {
  // Whatever can't be looked at, there's an answer. It neither offers that for removal nor loses
  // track of it.
  claim succeeds and every name in world.unreadable {
    not result.untouched.has(name) and record.last_written(name) == (old record).last_written(name)
  }

  // A harm behind the rule on leftovers: a tool removes what's untouched, and a task that was up to
  // date no longer is.
  claim if succeeds {
    every task in tasks {
      if (old record).traces(task).first() is some(latest)
          and world.holds(latest.inputs)
          and world.holds(latest.outputs) {
        every name in result.untouched {
          not latest.inputs.has(name) and not latest.outputs.has(name)
        }
      }
    }
  }

  record.leftovers(tasks, name => world.look(name))
}

// A harm behind the rule on leftovers: a run writes something, and however it ends, that's offered
// for removal while its task still exists.
pub fn leftovers_after_writing(
  world: World,
  edit record: Record,
  take run: Run,
  name: Str,
  fingerprint: Str,
  is_abandoned: Bool,
  tasks: [Text],
) -> Leftovers {
  claim if succeeds and tasks.has((old run).task) { not result.names().has(name) }

  run.wrote(name, fingerprint)
  end_in(world, edit record, take run, is_abandoned)
  leftovers_in(world, edit record, tasks)
}

// Says that a task had given a name this fingerprint, in an earlier run or in one of these reports.
spec fn was_made(record: Record, reports: [Report], name: Str, fingerprint: Str?) -> Bool {
  record.last_written(name) == fingerprint or any report in reports {
    report.is_write and report.name == name and report.fingerprint == fingerprint
  }
}

// Says that these reports write a name, and that the last to do so leaves something else there.
spec fn displaces(reports: [Report], name: Str, fingerprint: Str) -> Bool {
  reports.last_where(report => report.is_write and report.name == name) is some(last)
    and last.fingerprint != fingerprint
}

// Starts a run, which makes any reports at all and then reads `theirs` under a name.
fn start_and_read(edit record: Record, task: Str, before: [Report], name: Str, theirs: Str) -> Run {
  var run = record.start(task, "recipe")
  for at, report in before {
    invariant every done in before[..at] { not done.is_write or run.outputs.has(done.name) }
    invariant if run.outputs.get(name) is some(written) {
      any done in before[..at] {
        done.is_write and done.name == name and done.fingerprint == written
      }
    }

    pass_on(report, edit run)
  }

  run.read(name, theirs)
  run
}

// A harm behind the rule on a person's work: at any point, a run reads something that no task made,
// and what it turns that into is offered for removal as a task's own work.
pub fn leftovers_after_rewriting(
  world: World,
  edit record: Record,
  task: Str,
  before: [Report],
  name: Str,
  theirs: Str,
  after: [Report],
  is_abandoned: Bool,
  tasks: [Text],
) -> Leftovers {
  claim if succeeds
      and not was_made(old record, before, name, theirs)
      and result.untouched.has(name) {
    was_made(old record, before, name, world.present.get(name))
  }

  var run = start_and_read(edit record, task, before, name, theirs)
  spec is_theirs = not was_made(old record, before, name, theirs)
  for report in after {
    invariant if is_theirs {
      run.has_intrusion(name) or (run.inputs.has(name) and run.inputs[name] == theirs)
    }

    pass_on(report, edit run)
  }

  end_in(world, edit record, take run, is_abandoned)
  prove if is_theirs {
    record.last_written(name) is none
      or record.last_written(name) == (old record).last_written(name)
  }

  leftovers_in(world, edit record, tasks)
}

// The other harm behind that rule: at any point, a run reads something that no task made, and
// its last write to that name doesn't put it back. The only copy may now be in anything that the
// run wrote, so however it ends, the record takes none of that for a task's work.
pub fn end_after_moving(
  world: World,
  edit record: Record,
  task: Str,
  before: [Report],
  name: Str,
  theirs: Str,
  after: [Report],
  is_abandoned: Bool,
) {
  claim if not was_made(old record, before, name, theirs) and displaces(after, name, theirs) {
    every report in before + after {
      not report.is_write or record.last_written(report.name) is none
    }
  }

  var run = start_and_read(edit record, task, before, name, theirs)
  spec is_theirs = not was_made(old record, before, name, theirs)
  for at, report in after {
    invariant every done in before { not done.is_write or run.outputs.has(done.name) }
    invariant every done in after[..at] { not done.is_write or run.outputs.has(done.name) }
    invariant if is_theirs { run.has_met(name, theirs) }
    invariant if is_theirs and displaces(after[..at], name, theirs) {
      run.overwrote(name, theirs) and run.outputs.has(name) and run.outputs[name] != theirs
    }

    pass_on(report, edit run)
  }

  end_in(world, edit record, take run, is_abandoned)
}
