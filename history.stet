// What's remembered about one task.
import ./reason { Reason, Reasons, Setback }
import ./trace { Trace }

pub type TraceLimit = Int where it >= 1

pub data History {
  traces: List<Trace>,    // The one that was used most recently comes first.
  last_reasons: Reasons,  // Why the latest run was started.
  setback: Setback?,      // It's none again once the task has been skipped, restored or recorded.
}

pub fn History.new(take last_reasons: Reasons) -> History {
  History { traces: [], last_reasons, setback: none }
}

// Adds the trace of a run that has just finished. An older trace with the same recipe and inputs is
// replaced, or a forced rerun could never get rid of a bad output.
pub fn History.add(edit self, take trace: Trace, limit: TraceLimit) {
  @traces.retain(older => older.recipe != trace.recipe or older.inputs != trace.inputs)
  @traces.insert(0, trace)
  @traces.truncate(limit)
  @setback = none
}

// Notes that the task was skipped or restored by one of its traces.
pub fn History.reuse(edit self, at: Size) {
  require at < @traces.size

  trace = @traces.remove(at)
  @traces.insert(0, trace)
  @setback = none
}

// Adds to the reasons for a rerun that the last one came to nothing, if it did.
pub fn History.with_setback(self, take reasons: List<Reason>) -> List<Reason> {
  if @setback is some(setback) { reasons.push(:last_run(setback)) }
  reasons
}
