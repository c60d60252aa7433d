// What's remembered about one task.
import ./reason { Reason, Reasons, Setback }
import ./trace { Contents, Trace }

pub type TraceLimit = Int where it >= 1

pub data History {
  // The one that was used most recently comes first.
  traces: List<Trace>,
  // What the task is taken to produce: the outputs of its first trace, and whatever runs have
  // written since without leaving a trace.
  produces: Set<Text>,
  // Why the latest run was started.
  last_reasons: Reasons,
  // It's none again once the task has been skipped, restored or recorded.
  setback: Setback?,
}

pub fn History.new(take last_reasons: Reasons) -> History {
  History { traces: [], produces: Set(), last_reasons, setback: none }
}

// Adds the trace of a run that has just finished. An older trace with the same recipe and inputs is
// replaced, or a forced rerun could never get rid of a bad output.
pub fn History.add(edit self, take trace: Trace, limit: TraceLimit) {
  @traces.retain(older => older.recipe != trace.recipe or older.inputs != trace.inputs)
  @put_first(trace)
  @traces.truncate(limit)
}

// Notes that the task was skipped or restored by one of its traces.
pub fn History.reuse(edit self, at: Size) {
  require at < @traces.size

  trace = @traces.remove(at)
  @put_first(trace)
}

fn History.put_first(edit self, take trace: Trace) {
  @produces.clear()
  @add_products(trace.outputs)
  @traces.insert(0, trace)
  @setback = none
}

// An output that a run removed isn't something that it produces.
pub fn History.add_products(edit self, outputs: Contents) {
  for name, output in outputs {
    if output is not none { @produces.add(name) }
  }
}

// Adds to the reasons for a rerun that the last one came to nothing, if it did.
pub fn History.with_setback(self, take reasons: List<Reason>) -> List<Reason> {
  if @setback is some(setback) { reasons.push(:last_run(setback)) }
  reasons
}
