// Chooses the trace that saves a task from running, or works out why there's none.
import ./reason { Reason }
import ./trace { Change, Fingerprint, Survey, Trace }

// `at` is the position of the trace that was chosen.
pub type Choice = skip(at: Size) | restore(at: Size, changes: List<Change>) | run(List<Reason>)

// The traces are in order of preference, but any skip is better than a restore.
pub fn choose<E>(
  traces: [Trace],
  recipe: Str,
  look: fn(Str) -> Fingerprint? fails E,
  has_copy: fn(Str, Str) -> Bool fails E,
) -> Choice fails E {
  latest = traces.first() else return :run([:no_trace])

  var survey = Survey.new()
  for at, trace in traces {
    if applies(edit survey, trace, recipe, look) and survey.matches(trace.outputs, look) {
      return :skip(at)
    }
  }

  var lost = List<Change>()
  for at, trace in traces {
    if not applies(edit survey, trace, recipe, look) { continue }
    changes = survey.changes(trace.outputs, look)
    missing = without_copy(changes, has_copy)
    if missing.is_empty() { return :restore(at, changes) }
    if lost.is_empty() { lost = missing }
  }

  var reasons = List<Reason>()
  if latest.recipe != recipe { reasons.push(:recipe_changed) }
  for change in survey.changes(latest.inputs, look) { reasons.push(:input_changed(change)) }
  for change in lost { reasons.push(:output_lost(change)) }
  :run(reasons)
}

// Says whether running the task now would repeat this trace.
fn applies<E>(
  edit survey: Survey,
  trace: Trace,
  recipe: Str,
  look: fn(Str) -> Fingerprint? fails E,
) -> Bool fails E {
  trace.recipe == recipe and survey.matches(trace.inputs, look)
}

// An output that was recorded as absent is restored by removing it, which needs no copy.
fn without_copy<E>(changes: [Change], has_copy: fn(Str, Str) -> Bool fails E) -> List<Change>
    fails E {
  changes.filter(change => change.recorded is some(wanted) and not has_copy(change.name, wanted))
}
