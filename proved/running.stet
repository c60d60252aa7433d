// Which runs are recorded, and what a forced one gets rid of.
part of proved

pub fn finish_in(world: World, edit record: Record, take run: Run) -> Outcome {
  record.finish(take run, name => world.look(name))
}

fn end_in(world: World, edit record: Record, take run: Run, is_abandoned: Bool) {
  claim every name: Text, theirs: Text {
    if (old run).overwrote(name, theirs)
        and (old run).outputs.get(name) != some(some(theirs))
        and (old record).last_written(name) != theirs {
      every output, _ in (old run).outputs { record.last_written(output) is none }
    }
  }

  if is_abandoned {
    record.abandon(take run)
  } else {
    _ = finish_in(world, edit record, take run) catch _ {}
  }
}

// The harm behind the rule on changes midway: a run reads an input, does anything else, and then
// either sees it differently or ends with it changed. That run is never recorded.
pub fn change_midway(
  world: World,
  edit record: Record,
  name: Str,
  first: Str?,
  reports: [Report],
) -> Outcome {
  claim if succeeds and result is :recorded {
    world.present.get(name) == first
      and every report in reports { report.name != name or report.fingerprint == first }
  }

  var run = record.start("task", "recipe")
  run.read(name, first)
  for at, report in reports {
    invariant run.inputs.has(name) and run.inputs[name] == first
    invariant if run.conflicts.is_empty() {
      (not run.outputs.has(name) or run.outputs[name] == first)
        and every done in reports[..at] { done.name != name or done.fingerprint == first }
    }

    pass_on(report, edit run)
  }

  finish_in(world, edit record, take run)
}

// Discarding every run would keep that rule too. So a run whose reports all agree with what's there
// is always recorded, and the task is then skipped.
pub fn run_undisturbed(
  world: World,
  edit record: Record,
  task: Str,
  recipe: Str,
  reports: [Report],
) -> Decision {
  require every report in reports { report.fingerprint == world.present.get(report.name) }
  require world.unreadable.is_empty()
  claim if succeeds { result is :skip }

  var run = record.start(task, recipe)
  for report in reports {
    invariant run.task == task and run.recipe == recipe and run.conflicts.is_empty()
    invariant not record.has_overtaken(run)
    invariant every name, found in run.inputs { found == world.present.get(name) }
    invariant every name, written in run.outputs { written == world.present.get(name) }

    pass_on(report, edit run)
  }

  _ = finish_in(world, edit record, take run)
  prove record.traces(task).size > 0
  spec trace = record.traces(task)[0]
  prove trace.recipe == recipe
  prove world.holds(trace.inputs) and world.holds(trace.outputs)
  decide_in(world, edit record, task, recipe)
}

// A harm behind the rule on forcing: a person forces a task to be rid of a result, and a trace
// that could have given it stays behind the new one. No call brings back a trace that has gone.
pub fn force(
  world: World,
  edit record: Record,
  task: Str,
  recipe: Str,
  reports: [Report],
) -> Outcome {
  claim if succeeds and result is :recorded {
    every earlier in record.traces(task)[1..] {
      not (earlier.recipe == recipe and world.holds(earlier.inputs))
    }
  }

  var run = record.start(task, recipe)
  for report in reports {
    invariant run.task == task and run.recipe == recipe and run.reasons == [:forced]

    pass_on(report, edit run)
  }

  finish_in(world, edit record, take run)
}

// The other harm behind that rule: a run is still open when its task is forced, and brings the
// bad result back. This returns the traces that the forced run left, if it was recorded.
pub fn finish_after_forcing(
  world: World,
  later: World,
  edit record: Record,
  task: Str,
  slow_recipe: Str,
  slow_reasons: Reasons,
  slow_reports: [Report],
  recipe: Str,
  reports: [Report],
) -> List<Trace>? {
  claim if succeeds and result is some(left) { identical(record.traces(task), left) }

  var run = record.start(task, slow_recipe, slow_reasons)
  for report in slow_reports { pass_on(report, edit run) }
  if force(world, edit record, task, recipe, reports) is not :recorded { return none }
  left = copy record.traces(task)
  _ = finish_in(later, edit record, take run) catch _ {}
  left
}
