// The rules for a plan's steps, as the claims state them. None of this is ever built.
import ./choice { can_put_back }
import ./forecast { Action, Task }
import ./history { History }
import ./reason { Reason }
import ./trace { Change, Contents, Fingerprint, Trace }

// How a name will be when a step's turn comes.
pub type Outlook = found(Fingerprint?) | unchecked | unsettled

// How a name is before the first step.
pub spec fn sight<E>(name: Str, look: fn(Str) -> Fingerprint? fails E) -> Outlook {
  if look(name) returns found { :found(found) } else { :unchecked }
}

pub spec fn after_step(action: Action, known: History, name: Str, before: Outlook) -> Outlook {
  if before is :unsettled { return before }
  match action {
    :skip => before
    :restore(changes) => {
      change = changes.last_where(it => it.name == name) else return before
      :found(change.recorded)
    }
    :run(_) | :wait(_) => if known.can_change(name) { :unsettled } else { before }
  }
}

spec fn will_hold(contents: Contents, outlook: fn(Str) -> Outlook) -> Bool {
  every name, recorded in contents { outlook(name) == :found(recorded) }
}

pub spec fn will_apply(trace: Trace, recipe: Str, outlook: fn(Str) -> Outlook) -> Bool {
  trace.recipe == recipe and will_hold(trace.inputs, outlook)
}

pub spec fn is_skippable(trace: Trace, recipe: Str, outlook: fn(Str) -> Outlook) -> Bool {
  will_apply(trace, recipe, outlook) and will_hold(trace.outputs, outlook)
}

// Says that a trace has no unsettled input or output.
pub spec fn is_clear(trace: Trace, outlook: fn(Str) -> Outlook) -> Bool {
  (every name, _ in trace.inputs { outlook(name) is not :unsettled })
    and every name, _ in trace.outputs { outlook(name) is not :unsettled }
}

pub spec fn is_ruled_out(trace: Trace, recipe: Str, outlook: fn(Str) -> Outlook) -> Bool {
  trace.recipe != recipe or any name, recorded in trace.inputs {
    outlook(name) is not :unsettled and outlook(name) != :found(recorded)
  }
}

pub spec fn will_be_restorable<E>(
  trace: Trace,
  recipe: Str,
  outlook: fn(Str) -> Outlook,
  has_copy: fn(Str, Str) -> Bool fails E,
) -> Bool {
  will_apply(trace, recipe, outlook) and every name, recorded in trace.outputs {
    outlook(name) is :found(found) and (found == recorded or can_put_back(has_copy, name, recorded))
  }
}

spec fn will_differ(change: Change, contents: Contents, outlook: fn(Str) -> Outlook) -> Bool {
  contents.has(change.name)
    and contents[change.name] == change.recorded
    and change.found != change.recorded
    and outlook(change.name) == :found(change.found)
}

pub spec fn will_restore(changes: [Change], trace: Trace, outlook: fn(Str) -> Outlook) -> Bool {
  changes.all(change => will_differ(change, trace.outputs, outlook))
    and every name, recorded in trace.outputs {
      outlook(name) == :found(recorded) or any change in changes { change.name == name }
    }
}

pub spec fn will_apply_first(
  past: [Trace],
  at: Int,
  recipe: Str,
  outlook: fn(Str) -> Outlook,
) -> Bool {
  0 <= at < past.size
    and will_apply(past[at], recipe, outlook)
    and every newer in 0..at { not will_apply(past[newer], recipe, outlook) }
}

// Says that a reason will be true, whatever becomes of the unsettled names.
pub spec fn will_be_true<E>(
  reason: Reason,
  known: History,
  recipe: Str,
  outlook: fn(Str) -> Outlook,
  has_copy: fn(Str, Str) -> Bool fails E,
) -> Bool {
  past = known.traces
  match reason {
    :no_trace => past.is_empty()
    :recipe_changed => past.size > 0 and past[0].recipe != recipe
    :input_changed(change) => past.size > 0 and will_differ(change, past[0].inputs, outlook)
    :output_lost(change) => change.recorded is some(wanted)
      and has_copy(change.name, wanted) returns false
      and any at in 0..past.size {
        will_apply_first(past, at, recipe, outlook)
          and will_differ(change, past[at].outputs, outlook)
      }
    :unchecked(name) => outlook(name) is :unchecked
      and ((past.size > 0 and past[0].inputs.has(name)) or any at in 0..past.size {
        will_apply_first(past, at, recipe, outlook) and past[at].outputs.has(name)
      })
    :last_run(setback) => known.setback == setback
    :forced => false
  }
}

// Says what makes each action a right one.
pub spec fn is_foreseen<E>(
  action: Action,
  task: Task,
  known: History,
  outlook: fn(Str) -> Outlook,
  has_copy: fn(Str, Str) -> Bool fails E,
) -> Bool {
  if task.is_forced { return action is :run(reasons) and reasons == [:forced] }
  past = known.traces
  can_skip = any trace in past { is_skippable(trace, task.recipe, outlook) }
  must_wait = any trace in past {
    not is_clear(trace, outlook) and not is_ruled_out(trace, task.recipe, outlook)
  }

  match action {
    :skip => can_skip
    :wait(_) => not can_skip and must_wait
    :restore(changes) => not can_skip and not must_wait and any at in 0..past.size {
      will_be_restorable(past[at], task.recipe, outlook, has_copy)
        and will_restore(changes, past[at], outlook)
        and every newer in past[..at] {
          not will_be_restorable(newer, task.recipe, outlook, has_copy)
        }
    }
    :run(reasons) => not can_skip
      and not must_wait
      and (every trace in past {
        not will_be_restorable(trace, task.recipe, outlook, has_copy)
      })
      and every why in reasons { will_be_true(why, known, task.recipe, outlook, has_copy) }
  }
}
