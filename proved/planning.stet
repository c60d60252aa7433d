// That a plan comes true, and doesn't repeat the order that made a run fail.
part of proved

import /outlook { is_clear, is_foreseen, sight, will_apply, will_be_restorable, will_restore }

pub fn plan_in(world: World, record: Record, tasks: [Task]) -> Plan {
  record.plan(tasks, name => world.look(name), (name, it) => world.has_copy(name, it))
}

// The harm behind the rule on order: a run comes to nothing, and the next plan again has it read
// another task's output before that task has had its turn.
pub fn plan_after_failing(
  world: World,
  later: World,
  edit record: Record,
  take run: Run,
  is_abandoned: Bool,
  tasks: [Task],
) -> Plan {
  claim if succeeds
      and (is_abandoned
        or not (old run).conflicts.is_empty()
        or not world.holds((old run).inputs)) {
    every at, step in result.steps {
      every next in result.steps[at + 1..] {
        if step.task.name == (old run).task
            and any name, _ in (old run).inputs { record.produces(next.task.name, name) } {
          any cycle in result.cycles { cycle.has(step.task.name) and cycle.has(next.task.name) }
        }
      }
    }
  }

  end_in(world, edit record, take run, is_abandoned)
  plan_in(later, record, tasks)
}

// Says that these steps could turn what `look` sees into what `later` does: their restores are
// done, the names that they made unsettled are any way at all, and nothing else has changed.
spec fn can_lead_to<E>(
  steps: [Step],
  record: Record,
  look: fn(Str) -> Fingerprint? fails E,
  later: fn(Str) -> Fingerprint? fails E,
) -> Bool {
  every name: Text {
    expected = record.after(steps, name, sight(name, look))
    expected is :unsettled or sight(name, later) == expected
  }
}

spec fn comes_true(action: Action, decision: Decision) -> Bool {
  match action {
    :skip => decision is :skip
    :restore(planned) => decision is :restore(changes)
      and (every change in planned { changes.has(change) })
      and every change in changes { planned.has(change) }
    :run(planned) => decision is :run(reasons) and every why in planned { reasons.has(why) }
    :wait(_) => true
  }
}

// A trace leaves no choice in what a restore changes.
proof fn restores_agree<E>(
  action: Action,
  decision: Decision,
  trace: Trace,
  look: fn(Str) -> Fingerprint? fails E,
) {
  claim if action is :restore(planned)
      and decision is :restore(changes)
      and restores(planned, trace, look)
      and restores(changes, trace, look) {
    comes_true(action, decision)
  }
}

// A name has at most one true reason as an input and one as an output. So reasons that are all
// true, and that name each difference, are all the true ones.
proof fn gives_each_true_reason<E>(
  decision: Decision,
  past: [Trace],
  recipe: Str,
  look: fn(Str) -> Fingerprint? fails E,
  has_copy: fn(Str, Str) -> Bool fails E,
) {
  claim if decision is :run(reasons)
      and is_complete(reasons, past, recipe, look, has_copy)
      and every why in reasons {
        why is :last_run(_) or is_borne_out(why, past, recipe, look, has_copy)
      } {
    every why: Reason {
      if is_borne_out(why, past, recipe, look, has_copy) { reasons.has(why) }
    }
  }
}

// The harm behind the rule on plans: a dry run says one thing, and the build does another.
// `record_then` is the record when the step's turn comes, in which other tasks may have changed.
fn decide_as_planned<E>(
  record: Record,
  tasks: [Task],
  at: Size,
  edit record_then: Record,
  look: fn(Str) -> Fingerprint? fails E,
  later: fn(Str) -> Fingerprint? fails E,
  has_copy: fn(Str, Str) -> Bool fails E,
) -> (Plan, Decision) fails E | RepeatedTask {
  claim if succeeds
      and result.0.steps.get(at) is some(step)
      and not step.task.is_forced
      and can_lead_to(result.0.steps[..at], record, look, later)
      and (old record_then).has_history_of(step.task.name, record) {
    comes_true(step.action, result.1)
  }

  plan = record.plan(tasks, look, has_copy)
  step = plan.steps[at]
  recipe = step.task.recipe
  decision = record_then.decide(step.task.name, recipe, later, has_copy)

  spec earlier = plan.steps[..at]
  spec past = record.traces(step.task.name)
  prove if not step.task.is_forced
      and can_lead_to(earlier, record, look, later)
      and (old record_then).has_history_of(step.task.name, record) {
    comes_true(step.action, decision)
  } by {
    prove is_foreseen(
      step.action,
      step.task,
      record.history(step.task.name),
      name => record.after(earlier, name, sight(name, look)),
      has_copy,
    )
    prove identical(record.history(step.task.name).traces, past)
    prove identical((old record_then).traces(step.task.name), past)
    prove if step.action is :skip {
      any trace in past { is_up_to_date(trace, recipe, later) }
    }

    // No trace that applies later has an unsettled name, so each stands just as the plan saw it.
    prove if step.action is :restore(_) | :run(_) {
      every trace in past {
        if is_repeated(trace, recipe, later) {
          is_clear(trace, name => record.after(earlier, name, sight(name, look)))
        }
      }
    }

    prove if step.action is :restore(_) | :run(_) {
      every trace in past {
        is_repeated(trace, recipe, later)
          == will_apply(trace, recipe, name => record.after(earlier, name, sight(name, look)))
      }
    }

    prove if step.action is :restore(_) | :run(_) {
      every trace in past { not is_up_to_date(trace, recipe, later) }
    }

    prove if step.action is :restore(_) | :run(_) {
      every trace in past {
        is_restorable(trace, recipe, later, has_copy) == will_be_restorable(
          trace,
          recipe,
          name => record.after(earlier, name, sight(name, look)),
          has_copy,
        )
      }
    }

    prove if step.action is :restore(planned) {
      every trace in past {
        if will_be_restorable(
          trace,
          recipe,
          name => record.after(earlier, name, sight(name, look)),
          has_copy,
        ) and will_restore(planned, trace, name => record.after(earlier, name, sight(name, look))) {
          restores(planned, trace, later)
        }
      }
    }

    prove if step.action is :restore(planned) {
      any first in 0..past.size {
        is_restorable(past[first], recipe, later, has_copy)
          and restores(planned, past[first], later)
          and every newer in past[..first] { not is_restorable(newer, recipe, later, has_copy) }
      }
    }

    prove if step.action is :run(planned) {
      every why in planned {
        why is :last_run(_) or is_borne_out(why, past, recipe, later, has_copy)
      }
    }

    prove if step.action is :skip { decision is :skip }
    prove if step.action is :restore(_) { decision is :restore(_) }
    prove if step.action is :run(_) { decision is :run(_) }
    prove if step.action is :restore(planned) {
      restores(planned, record_then.traces(step.task.name)[0], later)
    }

    prove if step.action is :restore(_) { comes_true(step.action, decision) } by {
      restores_agree(step.action, decision, record_then.traces(step.task.name)[0], later)
    }

    // Each planned reason is still true, and `decide` leaves out no reason that is.
    prove if decision is :run(reasons) { is_complete(reasons, past, recipe, later, has_copy) }
    prove if decision is :run(reasons) {
      every why in reasons {
        why is :last_run(_) or is_borne_out(why, past, recipe, later, has_copy)
      }
    }

    prove if decision is :run(reasons) {
      every why: Reason {
        if is_borne_out(why, past, recipe, later, has_copy) { reasons.has(why) }
      }
    } by {
      gives_each_true_reason(decision, past, recipe, later, has_copy)
    }

    prove if step.action is :run(planned) and decision is :run(reasons) {
      every why in planned {
        if why is :last_run(_) | :no_trace | :recipe_changed { reasons.has(why) }
      }
    }

    prove if step.action is :run(planned) and decision is :run(reasons) {
      every why in planned { reasons.has(why) }
    }
  }

  (plan, decision)
}

pub fn decide_as_planned_in(
  world: World,
  later: World,
  record: Record,
  tasks: [Task],
  at: Size,
  edit record_then: Record,
) -> (Plan, Decision) {
  decide_as_planned(
    record,
    tasks,
    at,
    edit record_then,
    name => world.look(name),
    name => later.look(name),
    (name, it) => world.has_copy(name, it),
  )
}
