// This file is only here for its proofs, and the package's users can't import it. A function that
// takes a closure is proved for those that it's given, so these give it one for any world at all.
import crc
import ./choice {
  is_borne_out, is_complete, is_first_repeated, is_repeated, is_restorable, is_up_to_date, restores,
}
import ./outlook { is_clear, is_foreseen, sight, will_apply, will_be_restorable, will_restore }
import ./remembered {
  Action, Decision, Leftovers, Outcome, Plan, Reasons, Record, RepeatedTask, Run, Step, Task,
}
import ./trace { Change, Contents, Fingerprint, Trace, is_same_run }

pub data World {
  present: Map<Text, Fingerprint>,
  unreadable: Set<Text>,
  copies: Set<(Text, Text)>,
  unreadable_copies: Set<(Text, Text)>,
}

pub data Unreadable {}

fn World.look(self, name: Str) -> Fingerprint? {
  if @unreadable.has(name) { fail Unreadable {} }
  @present.get(name)
}

fn World.has_copy(self, name: Str, fingerprint: Str) -> Bool {
  if @unreadable_copies.has((name, fingerprint)) { fail Unreadable {} }
  @copies.has((name, fingerprint))
}

spec fn World.holds(self, contents: Contents) -> Bool {
  every name, recorded in contents { not @unreadable.has(name) and @present.get(name) == recorded }
}

pub fn decide_in(world: World, edit record: Record, task: Str, recipe: Str) -> Decision {
  // This is the rule on skips, in terms that share nothing with the package's own claims.
  claim if succeeds {
    (result is :skip) == any trace in (old record).traces(task) {
      trace.recipe == recipe and world.holds(trace.inputs) and world.holds(trace.outputs)
    }
  }

  // Whatever can't be looked at, there's an answer.
  claim if world.unreadable_copies.is_empty() { succeeds }

  // The harm behind the rule on unchecked names: that answer takes something on trust.
  claim if succeeds and result is not :run(_) {
    record.traces(task).first() is some(used) and every name in world.unreadable {
      not used.inputs.has(name) and not used.outputs.has(name)
    }
  }

  decision =
    record.decide(task, recipe, name => world.look(name), (name, it) => world.has_copy(name, it))
  prove if decision is not :run(_) {
    record.traces(task).first() is some(used) and world.holds(used.inputs)
  }

  prove if decision is not :run(_) {
    every name, _ in record.traces(task)[0].outputs { not world.unreadable.has(name) }
  }

  decision
}

pub fn preview_in(world: World, record: Record, task: Str, recipe: Str) -> Decision {
  claim if world.unreadable_copies.is_empty() { succeeds }

  record.preview(task, recipe, name => world.look(name), (name, it) => world.has_copy(name, it))
}

pub fn plan_in(world: World, record: Record, tasks: [Task]) -> Plan {
  record.plan(tasks, name => world.look(name), (name, it) => world.has_copy(name, it))
}

// Says that these steps could turn what `look` sees into what `later` does: their restores are
// done, the names that they made unsettled are any way at all, and nothing else has changed.
spec fn can_lead_to<E>(
  steps: [Step],
  record: Record,
  look: fn(Str) -> Fingerprint? fails E,
  later: fn(Str) -> Fingerprint? fails E,
) -> Bool {
  every name: Text {
    expected = record.after(steps, name, sight(name, look))
    expected is :unsettled or sight(name, later) == expected
  }
}

spec fn comes_true(action: Action, decision: Decision) -> Bool {
  match action {
    :skip => decision is :skip
    :restore(planned) => decision is :restore(changes)
      and (every change in planned { changes.has(change) })
      and every change in changes { planned.has(change) }
    :run(planned) => decision is :run(reasons) and every why in planned { reasons.has(why) }
    :wait(_) => true
  }
}

// A trace leaves no choice in what a restore changes.
proof fn restores_agree<E>(
  action: Action,
  decision: Decision,
  trace: Trace,
  look: fn(Str) -> Fingerprint? fails E,
) {
  claim if action is :restore(planned)
      and decision is :restore(changes)
      and restores(planned, trace, look)
      and restores(changes, trace, look) {
    comes_true(action, decision)
  }
}

// The harm behind the rule on plans: a dry run says one thing, and the build does another.
// `record_then` is the record when the step's turn comes, in which other tasks may have changed.
fn decide_as_planned<E>(
  record: Record,
  tasks: [Task],
  at: Size,
  edit record_then: Record,
  look: fn(Str) -> Fingerprint? fails E,
  later: fn(Str) -> Fingerprint? fails E,
  has_copy: fn(Str, Str) -> Bool fails E,
) -> (Plan, Decision) fails E | RepeatedTask {
  claim if succeeds
      and result.0.steps.get(at) is some(step)
      and not step.task.is_forced
      and can_lead_to(result.0.steps[..at], record, look, later)
      and (old record_then).has_history_of(step.task.name, record) {
    comes_true(step.action, result.1)
  }

  plan = record.plan(tasks, look, has_copy)
  step = plan.steps[at]
  recipe = step.task.recipe
  decision = record_then.decide(step.task.name, recipe, later, has_copy)

  spec earlier = plan.steps[..at]
  spec past = record.traces(step.task.name)
  prove if not step.task.is_forced
      and can_lead_to(earlier, record, look, later)
      and (old record_then).has_history_of(step.task.name, record) {
    comes_true(step.action, decision)
  } by {
    prove is_foreseen(
      step.action,
      step.task,
      record.history(step.task.name),
      name => record.after(earlier, name, sight(name, look)),
      has_copy,
    )
    prove identical(record.history(step.task.name).traces, past)
    prove identical((old record_then).traces(step.task.name), past)
    prove if step.action is :skip {
      any trace in past { is_up_to_date(trace, recipe, later) }
    }

    // No trace that applies later has an unsettled name, so each stands just as the plan saw it.
    prove if step.action is :restore(_) | :run(_) {
      every trace in past {
        if is_repeated(trace, recipe, later) {
          is_clear(trace, name => record.after(earlier, name, sight(name, look)))
        }
      }
    }

    prove if step.action is :restore(_) | :run(_) {
      every trace in past {
        is_repeated(trace, recipe, later)
          == will_apply(trace, recipe, name => record.after(earlier, name, sight(name, look)))
      }
    }

    prove if step.action is :restore(_) | :run(_) {
      every trace in past { not is_up_to_date(trace, recipe, later) }
    }

    prove if step.action is :restore(_) | :run(_) {
      every trace in past {
        is_restorable(trace, recipe, later, has_copy) == will_be_restorable(
          trace,
          recipe,
          name => record.after(earlier, name, sight(name, look)),
          has_copy,
        )
      }
    }

    prove if step.action is :restore(planned) {
      every trace in past {
        if will_be_restorable(
          trace,
          recipe,
          name => record.after(earlier, name, sight(name, look)),
          has_copy,
        ) and will_restore(planned, trace, name => record.after(earlier, name, sight(name, look))) {
          restores(planned, trace, later)
        }
      }
    }

    prove if step.action is :restore(planned) {
      any first in 0..past.size {
        is_restorable(past[first], recipe, later, has_copy)
          and restores(planned, past[first], later)
          and every newer in past[..first] { not is_restorable(newer, recipe, later, has_copy) }
      }
    }

    prove if step.action is :run(planned) {
      every why in planned {
        why is :last_run(_) or is_borne_out(why, past, recipe, later, has_copy)
      }
    }

    prove if step.action is :skip { decision is :skip }
    prove if step.action is :restore(_) { decision is :restore(_) }
    prove if step.action is :run(_) { decision is :run(_) }
    prove if step.action is :restore(planned) {
      restores(planned, record_then.traces(step.task.name)[0], later)
    }

    prove if step.action is :restore(_) { comes_true(step.action, decision) } by {
      restores_agree(step.action, decision, record_then.traces(step.task.name)[0], later)
    }

    // Each planned reason is still true, and `decide` leaves out no reason that is.
    prove if decision is :run(reasons) { is_complete(reasons, past, recipe, later, has_copy) }
    prove if decision is :run(reasons) {
      every why in reasons {
        why is :last_run(_) or is_borne_out(why, past, recipe, later, has_copy)
      }
    }

    prove if decision is :run(reasons) {
      every change: Change {
        if is_borne_out(:input_changed(change), past, recipe, later, has_copy) {
          reasons.has(:input_changed(change))
        }
      }
    }

    prove if decision is :run(reasons) {
      every change: Change {
        if is_borne_out(:output_lost(change), past, recipe, later, has_copy) {
          reasons.has(:output_lost(change))
        }
      }
    }

    prove if decision is :run(reasons) {
      every name: Text {
        if is_borne_out(:unchecked(name), past, recipe, later, has_copy) {
          reasons.has(:unchecked(name))
        }
      }
    }

    prove if step.action is :run(planned) and decision is :run(reasons) {
      every why in planned {
        if why is :last_run(_) | :no_trace | :recipe_changed { reasons.has(why) }
      }
    }

    prove if step.action is :run(planned) and decision is :run(reasons) {
      every why in planned { reasons.has(why) }
    }
  }

  (plan, decision)
}

pub fn decide_as_planned_in(
  world: World,
  later: World,
  record: Record,
  tasks: [Task],
  at: Size,
  edit record_then: Record,
) -> (Plan, Decision) {
  decide_as_planned(
    record,
    tasks,
    at,
    edit record_then,
    name => world.look(name),
    name => later.look(name),
    (name, it) => world.has_copy(name, it),
  )
}

pub fn finish_in(world: World, edit record: Record, take run: Run) -> Outcome {
  record.finish(take run, name => world.look(name))
}

fn end_in(world: World, edit record: Record, take run: Run, is_abandoned: Bool) {
  claim every name: Text, theirs: Text {
    if (old run).overwrote(name, theirs)
        and (old run).outputs.get(name) != some(some(theirs))
        and (old record).last_written(name) != theirs {
      every output, _ in (old run).outputs { record.last_written(output) is none }
    }
  }

  if is_abandoned {
    record.abandon(take run)
  } else {
    _ = finish_in(world, edit record, take run) catch _ {}
  }
}

// The harm behind the rule on order: a run comes to nothing, and the next plan again has it read
// another task's output before that task has had its turn.
pub fn plan_after_failing(
  world: World,
  later: World,
  edit record: Record,
  take run: Run,
  is_abandoned: Bool,
  tasks: [Task],
) -> Plan {
  claim if succeeds
      and (is_abandoned
        or not (old run).conflicts.is_empty()
        or not world.holds((old run).inputs)) {
    every at, step in result.steps {
      every next in result.steps[at + 1..] {
        if step.task.name == (old run).task
            and any name, _ in (old run).inputs { record.produces(next.task.name, name) } {
          any cycle in result.cycles { cycle.has(step.task.name) and cycle.has(next.task.name) }
        }
      }
    }
  }

  end_in(world, edit record, take run, is_abandoned)
  plan_in(later, record, tasks)
}

pub fn leftovers_in(world: World, edit record: Record, tasks: [Text]) -> Leftovers {
  // Whatever can't be looked at, there's an answer. It neither offers that for removal nor loses
  // track of it.
  claim succeeds and every name in world.unreadable {
    not result.untouched.has(name) and record.last_written(name) == (old record).last_written(name)
  }

  // A harm behind the rule on leftovers: a tool removes what's untouched, and a task that was up to
  // date no longer is.
  claim if succeeds {
    every task in tasks {
      if (old record).traces(task).first() is some(latest)
          and world.holds(latest.inputs)
          and world.holds(latest.outputs) {
        every name in result.untouched {
          not latest.inputs.has(name) and not latest.outputs.has(name)
        }
      }
    }
  }

  record.leftovers(tasks, name => world.look(name))
}

pub proof fn restart_changes_nothing(record: Record) {
  claim Record.from_bytes(record.to_bytes()) == record
}

// Nothing loads without the header and a checksum of all that follows.
pub proof fn loading_checks_every_byte(saved: [u8]) {
  claim if Record.from_bytes(saved) succeeds {
    saved.starts_with("remembered\n") and saved.le32(11) == crc.crc32(0, saved[15..])
  }
}

pub data Report { is_write: Bool, name: Text, fingerprint: Fingerprint? }

fn pass_on(report: Report, edit run: Run) {
  if report.is_write {
    run.wrote(report.name, report.fingerprint)
  } else {
    run.read(report.name, report.fingerprint)
  }
}

// The harm behind the rule on changes midway: a run reads an input, does anything else, and then
// either sees it differently or ends with it changed. That run is never recorded.
pub fn change_midway(
  world: World,
  edit record: Record,
  name: Str,
  first: Str?,
  reports: [Report],
) -> Outcome {
  claim if succeeds and result is :recorded {
    world.present.get(name) == first
      and every report in reports { report.name != name or report.fingerprint == first }
  }

  var run = record.start("task", "recipe")
  run.read(name, first)
  for at, report in reports {
    invariant run.inputs.has(name) and run.inputs[name] == first
    invariant if run.conflicts.is_empty() {
      (not run.outputs.has(name) or run.outputs[name] == first)
        and every done in reports[..at] { done.name != name or done.fingerprint == first }
    }

    pass_on(report, edit run)
  }

  finish_in(world, edit record, take run)
}

// Discarding every run would keep that rule too. So a run whose reports all agree with what's there
// is always recorded, and the task is then skipped.
pub fn run_undisturbed(
  world: World,
  edit record: Record,
  task: Str,
  recipe: Str,
  reports: [Report],
) -> Decision {
  require every report in reports { report.fingerprint == world.present.get(report.name) }
  require world.unreadable.is_empty()
  claim if succeeds { result is :skip }

  var run = record.start(task, recipe)
  for report in reports {
    invariant run.task == task and run.recipe == recipe and run.conflicts.is_empty()
    invariant not record.has_overtaken(run)
    invariant every name, found in run.inputs { found == world.present.get(name) }
    invariant every name, written in run.outputs { written == world.present.get(name) }

    pass_on(report, edit run)
  }

  _ = finish_in(world, edit record, take run)
  prove record.traces(task).size > 0
  spec trace = record.traces(task)[0]
  prove trace.recipe == recipe
  prove world.holds(trace.inputs) and world.holds(trace.outputs)
  decide_in(world, edit record, task, recipe)
}

// A harm behind the rule on forcing: a person forces a task to be rid of a result, and a trace
// that could have given it stays behind the new one. No call brings back a trace that has gone.
pub fn force(
  world: World,
  edit record: Record,
  task: Str,
  recipe: Str,
  reports: [Report],
) -> Outcome {
  claim if succeeds and result is :recorded {
    every earlier in record.traces(task)[1..] {
      not (earlier.recipe == recipe and world.holds(earlier.inputs))
    }
  }

  var run = record.start(task, recipe)
  for report in reports {
    invariant run.task == task and run.recipe == recipe and run.reasons == [:forced]

    pass_on(report, edit run)
  }

  finish_in(world, edit record, take run)
}

// The other harm behind that rule: a run is still open when its task is forced, and brings the
// bad result back. This returns the traces that the forced run left, if it was recorded.
pub fn finish_after_forcing(
  world: World,
  later: World,
  edit record: Record,
  task: Str,
  slow_recipe: Str,
  slow_reasons: Reasons,
  slow_reports: [Report],
  recipe: Str,
  reports: [Report],
) -> List<Trace>? {
  claim if succeeds and result is some(left) { identical(record.traces(task), left) }

  var run = record.start(task, slow_recipe, slow_reasons)
  for report in slow_reports { pass_on(report, edit run) }
  if force(world, edit record, task, recipe, reports) is not :recorded { return none }
  left = copy record.traces(task)
  _ = finish_in(later, edit record, take run) catch _ {}
  left
}

// Says that a trace could be of the inputs that a run met, for all that can be seen once it has
// written these outputs.
spec fn World.may_have_held(self, inputs: Contents, outputs: Contents) -> Bool {
  every name, recorded in inputs {
    @unreadable.has(name) or outputs.has(name) or @present.get(name) == recorded
  }
}

// The harm that pins guard against: a later run, however it ends, loses a pinned result. One only
// goes if that run has done it again, and is now pinned in its place.
pub fn run_past_a_pin(world: World, edit record: Record, take run: Run, kept: Trace) -> Outcome {
  spec task = (old run).task

  claim if kept.is_pinned and any trace in (old record).traces(task) { identical(trace, kept) } {
    (any trace in record.traces(task) { identical(trace, kept) })
      or (record.traces(task).first() is some(heir)
        and heir.is_pinned
        and heir.recipe == kept.recipe
        and if (old run).reasons.has(:forced) {
          world.may_have_held(kept.inputs, heir.outputs)
        } else {
          heir.inputs == kept.inputs
        })
  }

  // No run makes a pin out of nothing.
  claim if every trace in (old record).traces(task) { not trace.is_pinned } {
    every trace in record.traces(task) { not trace.is_pinned }
  }

  finish_in(world, edit record, take run)
}

// This is the rule on pins, for a decision about any task. The answer after pinning is a right one
// for the record as it was before.
fn decide_after_pinning<E>(
  edit record: Record,
  pinned: Str,
  task: Str,
  recipe: Str,
  look: fn(Str) -> Fingerprint? fails E,
  has_copy: fn(Str, Str) -> Bool fails E,
) -> Decision fails E {
  claim if succeeds { (old record).justifies(result, task, recipe, look, has_copy) }

  spec before = record.traces(task)
  _ = record.pin(pinned)
  spec past = record.traces(task)
  decision = record.decide(task, recipe, look, has_copy)
  prove past.size == before.size and every at in 0..past.size { is_same_run(past[at], before[at]) }
  prove every at in 0..past.size {
    is_repeated(past[at], recipe, look) == is_repeated(before[at], recipe, look)
  }

  prove every at in 0..past.size {
    is_first_repeated(past, at, recipe, look) == is_first_repeated(before, at, recipe, look)
  }

  prove if decision is :run(reasons) { is_complete(reasons, before, recipe, look, has_copy) }
  prove if decision is :run(reasons) {
    every why in reasons {
      why is :last_run(_) or is_borne_out(why, before, recipe, look, has_copy)
    }
  }

  decision
}

pub fn decide_after_pinning_in(
  world: World,
  edit record: Record,
  pinned: Str,
  task: Str,
  recipe: Str,
) -> Decision {
  decide_after_pinning(
    edit record,
    pinned,
    task,
    recipe,
    name => world.look(name),
    (name, it) => world.has_copy(name, it),
  )
}

// This is the rule on pins, for leftovers.
pub fn leftovers_around_pinning(
  world: World,
  edit record: Record,
  pinned: Str,
  tasks: [Text],
) -> (Leftovers, Leftovers) {
  claim every name: Text {
    result.0.untouched.has(name) == result.1.untouched.has(name)
      and result.0.still_read.has(name) == result.1.still_read.has(name)
      and result.0.edited.has(name) == result.1.edited.has(name)
      and result.0.unchecked.has(name) == result.1.unchecked.has(name)
  }

  var unpinned = copy record
  _ = record.pin(pinned)
  (leftovers_in(world, edit unpinned, tasks), leftovers_in(world, edit record, tasks))
}

// The harm behind the rule on absence: every trace saw nothing where there's now something.
pub fn decide_after_appearance(
  world: World,
  edit record: Record,
  task: Str,
  recipe: Str,
  name: Str,
) -> Decision {
  claim if succeeds
      and world.present.has(name)
      and (old record).traces(task).all(trace => trace.inputs.get(name) is some(none)) {
    result is :run(_)
  }

  decide_in(world, edit record, task, recipe)
}

// A harm behind the rule on leftovers: a run writes something, and however it ends, that's offered
// for removal while its task still exists.
pub fn leftovers_after_writing(
  world: World,
  edit record: Record,
  take run: Run,
  name: Str,
  fingerprint: Str,
  is_abandoned: Bool,
  tasks: [Text],
) -> Leftovers {
  claim if succeeds and tasks.has((old run).task) { not result.names().has(name) }

  run.wrote(name, fingerprint)
  end_in(world, edit record, take run, is_abandoned)
  leftovers_in(world, edit record, tasks)
}

// Says that a task had given a name this fingerprint, in an earlier run or in one of these reports.
spec fn was_made(record: Record, reports: [Report], name: Str, fingerprint: Str?) -> Bool {
  record.last_written(name) == fingerprint or any report in reports {
    report.is_write and report.name == name and report.fingerprint == fingerprint
  }
}

// A harm behind the rule on a person's work: at any point, a run reads something that no task made,
// and what it turns that into is offered for removal as a task's own work.
pub fn leftovers_after_rewriting(
  world: World,
  edit record: Record,
  task: Str,
  before: [Report],
  name: Str,
  theirs: Str,
  after: [Report],
  is_abandoned: Bool,
  tasks: [Text],
) -> Leftovers {
  claim if succeeds
      and not was_made(old record, before, name, theirs)
      and result.untouched.has(name) {
    was_made(old record, before, name, world.present.get(name))
  }

  var run = record.start(task, "recipe")
  for at, report in before {
    invariant if run.outputs.get(name) is some(written) {
      any done in before[..at] {
        done.is_write and done.name == name and done.fingerprint == written
      }
    }

    pass_on(report, edit run)
  }

  spec is_theirs = not was_made(old record, before, name, theirs)
  run.read(name, theirs)
  for report in after {
    invariant if is_theirs {
      run.has_intrusion(name) or (run.inputs.has(name) and run.inputs[name] == theirs)
    }

    pass_on(report, edit run)
  }

  end_in(world, edit record, take run, is_abandoned)
  prove if is_theirs {
    record.last_written(name) is none
      or record.last_written(name) == (old record).last_written(name)
  }

  leftovers_in(world, edit record, tasks)
}

// The other harm behind that rule: at any point, a run reads something that no task made, and
// its last write to that name doesn't put it back. The only copy may now be in anything that the
// run wrote, so however it ends, the record takes none of that for a task's work.
pub fn end_after_moving(
  world: World,
  edit record: Record,
  task: Str,
  before: [Report],
  name: Str,
  theirs: Str,
  after: [Report],
  is_abandoned: Bool,
) {
  claim if not was_made(old record, before, name, theirs) and displaces(after, name, theirs) {
    every report in before + after {
      not report.is_write or record.last_written(report.name) is none
    }
  }

  var run = record.start(task, "recipe")
  for at, report in before {
    invariant every done in before[..at] { not done.is_write or run.outputs.has(done.name) }
    invariant if run.outputs.get(name) is some(written) {
      any done in before[..at] {
        done.is_write and done.name == name and done.fingerprint == written
      }
    }

    pass_on(report, edit run)
  }

  spec is_theirs = not was_made(old record, before, name, theirs)
  run.read(name, theirs)
  for at, report in after {
    invariant every done in before { not done.is_write or run.outputs.has(done.name) }
    invariant every done in after[..at] { not done.is_write or run.outputs.has(done.name) }
    invariant if is_theirs { run.has_met(name, theirs) }
    invariant if is_theirs and displaces(after[..at], name, theirs) {
      run.overwrote(name, theirs) and run.outputs.has(name) and run.outputs[name] != theirs
    }

    pass_on(report, edit run)
  }

  end_in(world, edit record, take run, is_abandoned)
}

// Says that these reports write a name, and that the last to do so leaves something else there.
spec fn displaces(reports: [Report], name: Str, fingerprint: Str) -> Bool {
  reports.last_where(report => report.is_write and report.name == name) is some(last)
    and last.fingerprint != fingerprint
}
