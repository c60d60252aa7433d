// Chooses the trace that saves a task from running, or works out why there's none.
import ./reason { Reason }
import ./trace {
  Change, Fingerprint, Mismatch, Survey, Trace, finds, finds_all, is_change_of, is_mismatch_of,
}

// `at` is the position of the trace that was chosen.
pub type Choice = skip(at: Size) | restore(at: Size, changes: List<Change>) | run(List<Reason>)

// Says that a trace's recipe and inputs are the present ones.
pub spec fn is_repeated<E>(
  trace: Trace,
  recipe: Str,
  look: fn(Str) -> Fingerprint? fails E,
) -> Bool {
  trace.recipe == recipe and finds_all(look, trace.inputs)
}

pub spec fn is_up_to_date<E>(
  trace: Trace,
  recipe: Str,
  look: fn(Str) -> Fingerprint? fails E,
) -> Bool {
  is_repeated(trace, recipe, look) and finds_all(look, trace.outputs)
}

// Says that the changes are just what it takes to bring back a trace's outputs.
pub spec fn restores<E>(
  changes: [Change],
  trace: Trace,
  look: fn(Str) -> Fingerprint? fails E,
) -> Bool {
  changes.all(change => is_change_of(change, trace.outputs, look))
    and every name, recorded in trace.outputs {
      finds(look, name, recorded) or any change in changes { change.name == name }
    }
}

// Says that the caller could make a name as it was recorded. Removing it needs no copy.
pub spec fn can_put_back<E>(
  has_copy: fn(Str, Str) -> Bool fails E,
  name: Str,
  recorded: Fingerprint?,
) -> Bool {
  if recorded is some(wanted) { has_copy(name, wanted) returns true }
}

pub spec fn can_fail<E>(has_copy: fn(Str, Str) -> Bool fails E) -> Bool {
  any name: Text {
    any fingerprint: Text { has_copy(name, fingerprint) fails }
  }
}

// Says that an output is no bar to a restore: it could be checked, and is right or can be put back.
spec fn is_settled<E>(
  name: Str,
  recorded: Fingerprint?,
  look: fn(Str) -> Fingerprint? fails E,
  has_copy: fn(Str, Str) -> Bool fails E,
) -> Bool {
  look(name) returns found and (found == recorded or can_put_back(has_copy, name, recorded))
}

// Says that a trace would do once its outputs were put back, and that the caller could do that.
pub spec fn is_restorable<E>(
  trace: Trace,
  recipe: Str,
  look: fn(Str) -> Fingerprint? fails E,
  has_copy: fn(Str, Str) -> Bool fails E,
) -> Bool {
  is_repeated(trace, recipe, look)
    and every name, recorded in trace.outputs { is_settled(name, recorded, look, has_copy) }
}

// Says that a restore can't mend a mismatch: the caller has no copy, or it couldn't be checked.
spec fn is_beyond_repair<E>(mismatch: Mismatch, has_copy: fn(Str, Str) -> Bool fails E) -> Bool {
  if mismatch is :changed(change) {
    change.recorded is some(wanted) and has_copy(change.name, wanted) returns false
  }
}

// Says that a mismatch is in an output of the first trace that would otherwise do, and that a
// restore can't mend it.
pub spec fn is_lost<E>(
  mismatch: Mismatch,
  traces: [Trace],
  recipe: Str,
  look: fn(Str) -> Fingerprint? fails E,
  has_copy: fn(Str, Str) -> Bool fails E,
) -> Bool {
  is_beyond_repair(mismatch, has_copy) and any at in 0..traces.size {
    is_first_repeated(traces, at, recipe, look)
      and is_mismatch_of(mismatch, traces[at].outputs, look)
  }
}

pub spec fn is_first_repeated<E>(
  traces: [Trace],
  at: Int,
  recipe: Str,
  look: fn(Str) -> Fingerprint? fails E,
) -> Bool {
  0 <= at < traces.size
    and is_repeated(traces[at], recipe, look)
    and every newer in 0..at { not is_repeated(traces[newer], recipe, look) }
}

// Says that a reason is borne out by the traces and by what's there now.
pub spec fn is_borne_out<E>(
  reason: Reason,
  traces: [Trace],
  recipe: Str,
  look: fn(Str) -> Fingerprint? fails E,
  has_copy: fn(Str, Str) -> Bool fails E,
) -> Bool {
  match reason {
    :no_trace => traces.is_empty()
    :recipe_changed => traces.size > 0 and traces[0].recipe != recipe
    :input_changed(change) => traces.size > 0 and is_change_of(change, traces[0].inputs, look)
    :output_lost(change) => is_lost(:changed(change), traces, recipe, look, has_copy)
    :unchecked(name) => (traces.size > 0
        and is_mismatch_of(:unchecked(name), traces[0].inputs, look))
      or is_lost(:unchecked(name), traces, recipe, look, has_copy)
    :last_run(_) | :forced => false
  }
}

// Says that the reasons leave out no difference from the latest trace's recipe and inputs, and no
// output that stopped a restore.
pub spec fn is_complete<E>(
  reasons: [Reason],
  traces: [Trace],
  recipe: Str,
  look: fn(Str) -> Fingerprint? fails E,
  has_copy: fn(Str, Str) -> Bool fails E,
) -> Bool {
  latest = traces.first() else return reasons.has(:no_trace)
  (latest.recipe == recipe or reasons.has(:recipe_changed))
    and (every name, recorded in latest.inputs {
      finds(look, name, recorded) or names_input(reasons, name)
    })
    and every at in 0..traces.size {
      if is_first_repeated(traces, at, recipe, look) {
        every name, recorded in traces[at].outputs {
          is_settled(name, recorded, look, has_copy) or names_output(reasons, name)
        }
      }
    }
}

spec fn names_input(reasons: [Reason], name: Str) -> Bool {
  any reason in reasons {
    (reason is :input_changed(change) and change.name == name) or reason == :unchecked(name)
  }
}

spec fn names_output(reasons: [Reason], name: Str) -> Bool {
  any reason in reasons {
    (reason is :output_lost(change) and change.name == name) or reason == :unchecked(name)
  }
}

// The traces are in order of preference, but any skip is better than a restore.
pub fn choose<E>(
  edit survey: Survey,
  traces: [Trace],
  recipe: Str,
  look: fn(Str) -> Fingerprint? fails E,
  has_copy: fn(Str, Str) -> Bool fails E,
) -> Choice fails E {
  spec was_right = (old survey).agrees_with(look)

  claim if fails { can_fail(has_copy) }
  claim if was_right and succeeds { survey.agrees_with(look) }
  claim if was_right and succeeds {
    match result {
      :skip(at) => at < traces.size and is_up_to_date(traces[at], recipe, look)
      :restore(at, changes) => at < traces.size
        and is_restorable(traces[at], recipe, look, has_copy)
        and restores(changes, traces[at], look)
      :run(reasons) => reasons.size > 0
        and every reason in reasons { is_borne_out(reason, traces, recipe, look, has_copy) }
    }
  }

  claim if was_right and succeeds and result is not :skip(_) {
    every trace in traces { not is_up_to_date(trace, recipe, look) }
  }

  claim if was_right and succeeds and result is :run(_) {
    every trace in traces { not is_restorable(trace, recipe, look, has_copy) }
  }

  claim if was_right and succeeds and result is :run(reasons) {
    is_complete(reasons, traces, recipe, look, has_copy)
  }

  // Among equals, the first wins.
  claim if was_right and succeeds and result is :skip(at) {
    every newer in traces[..at] { not is_up_to_date(newer, recipe, look) }
  }

  claim if was_right and succeeds and result is :restore(at, _) {
    every newer in traces[..at] { not is_restorable(newer, recipe, look, has_copy) }
  }

  latest = traces.first() else return :run([:no_trace])

  for at, trace in traces {
    if applies(edit survey, trace, recipe, look) and survey.matches(trace.outputs, look) {
      return :skip(at)
    }
  }

  var lost = List<Mismatch>()
  for at, trace in traces {
    invariant if was_right { survey.agrees_with(look) }
    invariant if was_right {
      lost.is_empty() == every newer in 0..at { not is_repeated(traces[newer], recipe, look) }
    }

    invariant if was_right {
      every newer in traces[..at] { not is_restorable(newer, recipe, look, has_copy) }
    }

    invariant if was_right {
      every mismatch in lost { is_lost(mismatch, traces, recipe, look, has_copy) }
    }

    invariant every first in 0..at {
      if was_right and is_first_repeated(traces, first, recipe, look) {
        every name, recorded in traces[first].outputs {
          is_settled(name, recorded, look, has_copy)
            or any mismatch in lost { mismatch.name() == name }
        }
      }
    }

    if not applies(edit survey, trace, recipe, look) { continue }
    mismatches = survey.mismatches(trace.outputs, look)
    unmendable = beyond_repair(mismatches, has_copy)
    if unmendable.is_empty() { return :restore(at, changes_among(mismatches)) }
    if lost.is_empty() { lost = unmendable }
  }

  :run(reasons_for(latest.recipe != recipe, survey.mismatches(latest.inputs, look), lost))
}

// A name that couldn't be checked may be both an input and an output, and is only given once.
fn reasons_for(is_new_recipe: Bool, inputs: [Mismatch], lost: [Mismatch]) -> List<Reason> {
  claim result.size <= inputs.size + lost.size + if is_new_recipe { 1 } else { 0 }
  claim every name: Text { result.count_of(:unchecked(name)) <= 1 }
  claim every reason in result {
    match reason {
      :recipe_changed => is_new_recipe
      :input_changed(change) => inputs.has(:changed(change))
      :output_lost(change) => lost.has(:changed(change))
      :unchecked(name) => inputs.has(:unchecked(name)) or lost.has(:unchecked(name))
      :no_trace | :last_run(_) | :forced => false
    }
  }

  claim if is_new_recipe { result.has(:recipe_changed) }
  claim every mismatch in inputs { names_input(result, mismatch.name()) }
  claim every mismatch in lost { names_output(result, mismatch.name()) }

  var reasons = List<Reason>(), unchecked = Set<Text>()
  if is_new_recipe { reasons.push(:recipe_changed) }
  for mismatch in inputs {
    match mismatch {
      :changed(change) => reasons.push(:input_changed(change))
      :unchecked(name) => if unchecked.add(name) { reasons.push(:unchecked(name)) }
    }
  }

  for mismatch in lost {
    match mismatch {
      :changed(change) => reasons.push(:output_lost(change))
      :unchecked(name) => if unchecked.add(name) { reasons.push(:unchecked(name)) }
    }
  }

  reasons
}

// Says whether running the task now would repeat this trace.
fn applies<E>(
  edit survey: Survey,
  trace: Trace,
  recipe: Str,
  look: fn(Str) -> Fingerprint? fails E,
) -> Bool {
  trace.recipe == recipe and survey.matches(trace.inputs, look)
}

// An output that was recorded as absent is restored by removing it, which needs no copy.
fn beyond_repair<E>(
  mismatches: [Mismatch],
  has_copy: fn(Str, Str) -> Bool fails E,
) -> List<Mismatch> fails E {
  claim if fails { can_fail(has_copy) }
  claim if succeeds {
    every mismatch in result {
      mismatches.has(mismatch) and is_beyond_repair(mismatch, has_copy)
    }
  }

  claim if succeeds {
    every mismatch in mismatches {
      result.has(mismatch)
        or (mismatch is :changed(change) and can_put_back(has_copy, change.name, change.recorded))
    }
  }

  mismatches.filter(mismatch => match mismatch {
    :changed(change) => change.recorded is some(wanted) and not has_copy(change.name, wanted)
    :unchecked(_) => true
  })
}

fn changes_among(mismatches: [Mismatch]) -> List<Change> {
  mismatches.filter_map(mismatch => if mismatch is :changed(change) { change } else { none })
}
