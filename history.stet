// What's remembered about one task.
import bytes { Bytes }
import ./reason { Reason, Reasons, Setback }
import ./trace { Contents, Fingerprint, Trace, leaves }

pub type TraceLimit = Int where it >= 1

pub type History {
  // The one that was used most recently comes first.
  pub readonly traces: List<Trace>,
  // What the task is taken to produce: the outputs of its first trace, and whatever runs have
  // written since without leaving a trace.
  pub readonly produces: Set<Text>,
  // Why the latest run was started.
  pub last_reasons: Reasons,
  // It's none again once the task has been skipped, restored or recorded.
  pub setback: Setback?,
}
  claim if @traces.size > 0 {
    every name, output in @traces[0].outputs { output is none or @produces.has(name) }
  }

pub History is Bytes

pub fn History.new(take last_reasons: Reasons) -> History {
  History { traces: [], produces: Set(), last_reasons, setback: none }
}

// Says that the task produces just what its first trace does, and has had no setback since.
pub spec fn History.starts_afresh(self) -> Bool {
  @setback is none
    and @traces.size > 0
    and every name: Text { @produces.has(name) == leaves(@traces[0].outputs, name) }
}

// Says that an older trace outlasts a new one. If that was forced, it takes another recipe, or a
// name that both read and found different things under.
spec fn outlasts(older: Trace, added: Trace, is_forced: Bool) -> Bool {
  older.recipe != added.recipe
    or if is_forced {
      any name, found in older.inputs { added.inputs.has(name) and added.inputs[name] != found }
    } else {
      older.inputs != added.inputs
    }
}

// The traces that stay behind a new one: the most recent of those that outlast it.
pub spec fn kept(traces: [Trace], added: Trace, is_forced: Bool, limit: Int) -> [Trace] {
  others = traces.filter(older => outlasts(older, added, is_forced))
  others[..min(others.size, max(limit - 1, 0))]
}

// Adds the trace of a run that has just finished. It takes over the pin of any that it replaces.
pub fn History.add<E>(
  edit self,
  take trace: Trace,
  is_forced: Bool,
  limit: TraceLimit,
  look: fn(Str) -> Fingerprint? fails E,
) {
  claim identical(@traces, [old trace] + kept(old @traces, old trace, is_forced, limit))
  claim every older in @traces[1..] {
    any earlier in old @traces { identical(older, earlier) }
  }

  claim @starts_afresh()

  pins = @traces.count(older => older.is_pinned)
  @traces.retain(older => not replaces(trace, older, is_forced) or is_spared(older, trace, look))
  trace.is_pinned = @traces.count(older => older.is_pinned) < pins
  @produces = products(trace.outputs)
  @traces.insert(0, trace)
  @setback = none
  @trim(limit)
}

// Any run replaces the trace that it repeats. A forced one replaces each that could apply at the
// same time as it does, since any of those may hold the bad output that it's meant to get rid of.
fn replaces(added: Trace, older: Trace, is_forced: Bool) -> Bool {
  claim result == not outlasts(older, added, is_forced)

  if older.recipe != added.recipe { return false }
  if not is_forced { return older.inputs == added.inputs }
  older.inputs.all((name, found) => added.inputs.get(name) is not some(now) or now == found)
}

// A pin saves a trace from a forced run only if one of its inputs is seen to be different now, so
// that forcing still gets rid of a bad output. What the run read is the same in both. What it wrote
// may have matched until then, and so may what can't be checked.
fn is_spared<E>(older: Trace, added: Trace, look: fn(Str) -> Fingerprint? fails E) -> Bool {
  if not older.is_pinned { return false }
  for name, recorded in older.inputs {
    if added.inputs.has(name) or added.outputs.has(name) { continue }
    found = look(name) catch _ { continue }
    if found != recorded { return true }
  }

  false
}

// Drops the least recently used of the unpinned traces, until there are no more than `limit`.
pub fn History.trim(edit self, limit: TraceLimit) {
  var unpinned = 0
  @traces.retain(trace => {
    if not trace.is_pinned { unpinned += 1 }
    trace.is_pinned or unpinned <= limit
  })
}

// Pins the first trace, and says whether there is one.
pub fn History.pin(edit self) -> Bool {
  edit latest = @traces.first() else return false
  latest.is_pinned = true
  true
}

pub fn History.unpin(edit self, limit: TraceLimit) {
  @traces.truncate(limit)
  for edit trace in @traces { trace.is_pinned = false }
}

// Notes that the task was skipped or restored by one of its traces.
pub fn History.reuse(edit self, at: Size) {
  require at < @traces.size
  claim identical(@traces, [(old @traces)[at]] + (old @traces)[..at] + (old @traces)[at + 1..])
  claim @starts_afresh()

  trace = @traces.remove(at)
  @produces = products(trace.outputs)
  @traces.insert(0, trace)
  @setback = none
}

pub fn History.add_products(edit self, outputs: Contents) {
  claim every name: Text {
    @produces.has(name) == ((old @produces).has(name) or leaves(outputs, name))
  }

  @produces.add_all(products(outputs))
}

// An output that a run removed isn't something that it produces.
fn products(outputs: Contents) -> Set<Text> {
  claim every name: Text { result.has(name) == leaves(outputs, name) }

  var names = Set<Text>()
  for name, output in outputs {
    if output is not none { names.add(name) }
  }

  names
}

// What a plan takes the task to read: the inputs of its first trace, absent ones too.
pub fn History.reads(self) -> List<Text> {
  latest = @traces.first() else return []
  latest.inputs.keys()
}

// What a plan takes the task to write: what it produces, and what its first trace removed.
pub fn History.writes(self) -> Set<Text> {
  var names = @produces
  if @traces.first() is some(latest) { names.extend(latest.outputs.keys()) }
  names
}

pub spec fn History.can_change(self, name: Str) -> Bool {
  @produces.has(name) or any trace in @traces { trace.outputs.has(name) }
}

// All that the task is known to change, whichever trace its next run or restore follows.
pub fn History.may_write(self) -> Set<Text> {
  claim every name: Text { result.has(name) == @can_change(name) }

  var names = @produces
  for trace in @traces {
    for name, _ in trace.outputs { names.add(name) }
  }

  names
}

// Adds to the reasons for a rerun that the last one came to nothing, if it did.
pub fn History.with_setback(self, take reasons: List<Reason>) -> List<Reason> {
  if @setback is some(setback) { reasons.push(:last_run(setback)) }
  reasons
}
