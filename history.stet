// What's remembered about one task.
import bytes { Bytes }
import ./reason { Reason, Reasons, Setback }
import ./trace { Contents, Fingerprint, Trace, finds_all, is_same_run, leaves }

pub type TraceLimit = Int where it >= 1

pub type History {
  // The one that was used most recently comes first.
  pub readonly traces: List<Trace>,
  // What the task is taken to produce: the outputs of its first trace, and whatever runs have
  // written since without leaving a trace.
  pub readonly produces: Set<Text>,
  // The inputs of those runs, absent ones too.
  pub readonly tried_inputs: Set<Text> = Set(),
  // Why the latest run was started.
  pub last_reasons: Reasons,
  // It's none again once the task has been skipped, restored or recorded.
  pub setback: Setback?,
  // The number of the latest forced run that was recorded, or 0 if there was none.
  pub last_forced: Int = 0,
}
  claim if @traces.size > 0 {
    every name, output in @traces[0].outputs { output is none or @produces.has(name) }
  }

pub History is Bytes

pub fn History.new(take last_reasons: Reasons) -> History {
  History { traces: [], produces: Set(), last_reasons, setback: none }
}

// Says that the task produces just what its first trace does, and has had no setback since.
pub spec fn History.starts_afresh(self) -> Bool {
  @setback is none
    and @tried_inputs.is_empty()
    and @traces.size > 0
    and every name: Text { @produces.has(name) == leaves(@traces[0].outputs, name) }
}

pub spec fn pinned(traces: [Trace]) -> [Trace] { traces.filter(trace => trace.is_pinned) }
pub spec fn unpinned_count(traces: [Trace]) -> Int { traces.count(trace => not trace.is_pinned) }

// The traces that a limit leaves: each that's pinned, and the most recent of the others.
pub spec fn within(traces: [Trace], limit: Int) -> [Trace] {
  claim every at, trace in result {
    any earlier in traces[min(at, traces.size)..] { identical(trace, earlier) }
  }

  claim every earlier in traces {
    not earlier.is_pinned or any trace in result { identical(trace, earlier) }
  }

  claim if traces.size > 0 and limit > 0 { result.size > 0 and identical(result[0], traces[0]) }
  claim identical(pinned(result), pinned(traces))
  claim unpinned_count(result) == min(unpinned_count(traces), max(limit, 0))
  claim if traces.all(trace => not trace.is_pinned) {
    identical(result, traces[..min(traces.size, max(limit, 0))])
  }

  oldest = traces.last() else return []
  newer = traces[..traces.size - 1]
  if oldest.is_pinned or unpinned_count(newer) < limit {
    within(newer, limit) + [oldest]
  } else {
    within(newer, limit)
  }
}

// Says that a new trace doesn't replace an older one. If it was forced, that takes another recipe,
// or a name that both read and found different things under.
spec fn is_told_apart(older: Trace, added: Trace, is_forced: Bool) -> Bool {
  older.recipe != added.recipe
    or if is_forced {
      any name, found in older.inputs { added.inputs.has(name) and added.inputs[name] != found }
    } else {
      older.inputs != added.inputs
    }
}

// Says that an older trace has an input that's different now, and that a new one left alone.
spec fn is_outdated<E>(older: Trace, added: Trace, look: fn(Str) -> Fingerprint? fails E) -> Bool {
  any name, recorded in older.inputs {
    not added.inputs.has(name)
      and not added.outputs.has(name)
      and look(name) returns found
      and found != recorded
  }
}

spec fn outlasts<E>(
  older: Trace,
  added: Trace,
  is_forced: Bool,
  look: fn(Str) -> Fingerprint? fails E,
) -> Bool {
  is_told_apart(older, added, is_forced) or (older.is_pinned and is_outdated(older, added, look))
}

// Says that a new trace is of an older one's recipe and inputs, or if it was forced, may be.
spec fn redoes<E>(
  added: Trace,
  older: Trace,
  is_forced: Bool,
  look: fn(Str) -> Fingerprint? fails E,
) -> Bool {
  added.recipe == older.recipe
    and if is_forced {
      every name, recorded in older.inputs {
        added.outputs.has(name) or not (look(name) returns found and found != recorded)
      }
    } else {
      added.inputs == older.inputs
    }
}

// Says that a run has added the first of `after` to `before`. Behind it are those that outlast it,
// as far as the limit leaves them, and it's pinned if one of the others was.
pub spec fn adds_first<E>(
  after: [Trace],
  before: [Trace],
  is_forced: Bool,
  limit: Int,
  look: fn(Str) -> Fingerprint? fails E,
) -> Bool {
  opaque

  claim if result {
    every older in after[1..] {
      any earlier in before { identical(older, earlier) }
    }
  }

  claim if result {
    after.size > 0 and (not after[0].is_pinned or before.any(it => it.is_pinned))
  }

  // A forced run leaves no older trace that applies, pinned or not.
  claim if result and is_forced and finds_all(look, after[0].inputs) {
    every older in after[1..] {
      older.recipe != after[0].recipe or not finds_all(look, older.inputs)
    }
  }

  claim if result and finds_all(look, after[0].inputs) {
    every older in before {
      not older.is_pinned
        or (any trace in after { identical(trace, older) })
        or (after[0].is_pinned and redoes(after[0], older, is_forced, look))
    }
  }

  added = after.first() else return false
  others = before.filter(older => outlasts(older, added, is_forced, look))
  prove if is_forced and finds_all(look, added.inputs) {
    every older in others {
      older.recipe != added.recipe or not finds_all(look, older.inputs)
    }
  }

  prove if identical(after, within([added] + others, limit)) {
    every older in after[1..] {
      any other in others { identical(older, other) }
    }
  }

  identical(after, within([added] + others, limit))
    and added.is_pinned == any older in before {
      older.is_pinned and not outlasts(older, added, is_forced, look)
    }
}

// Adds the trace of a run that has just finished. It takes over the pin of any that it replaces.
pub fn History.add<E>(
  edit self,
  take trace: Trace,
  is_forced: Bool,
  limit: TraceLimit,
  look: fn(Str) -> Fingerprint? fails E,
) {
  claim @traces.size > 0 and is_same_run(@traces[0], old trace)
  claim adds_first(@traces, old @traces, is_forced, limit, look)
  claim unpinned_count(@traces) <= limit
  claim every older in @traces[1..] {
    any earlier in old @traces { identical(older, earlier) }
  }

  claim @starts_afresh()

  spec added = trace
  var others = @traces.take()
  is_pinned = drop_replaced(edit others, trace, is_forced, look)
  trace.is_pinned = is_pinned

  // What outlasts the new trace doesn't depend on whether that's pinned.
  prove every older in old @traces {
    outlasts(older, trace, is_forced, look) == outlasts(older, added, is_forced, look)
  }

  proof filter_same(
    old @traces,
    older => outlasts(older, trace, is_forced, look),
    older => outlasts(older, added, is_forced, look),
  )
  @put_first(trace, others)
  @trim(limit)
}

// Drops the traces that a new one replaces, and says whether any of them was pinned.
fn drop_replaced<E>(
  edit traces: List<Trace>,
  added: Trace,
  is_forced: Bool,
  look: fn(Str) -> Fingerprint? fails E,
) -> Bool {
  claim identical(traces, (old traces).filter(older => outlasts(older, added, is_forced, look)))
  claim result == any older in old traces {
    older.is_pinned and not outlasts(older, added, is_forced, look)
  }

  // This one holds even if `look` uses ports.
  claim every older in traces {
    any earlier in old traces { identical(older, earlier) }
  }

  var was_pinned = false
  for older in traces.take() {
    if not replaces(added, older, is_forced) or is_spared(older, added, look) {
      traces.push(older)
    } else if older.is_pinned {
      was_pinned = true
    }
  }

  was_pinned
}

// Any run replaces the trace that it repeats. A forced one replaces each that could apply at the
// same time as it does, since any of those may hold the bad output that it's meant to get rid of.
fn replaces(added: Trace, older: Trace, is_forced: Bool) -> Bool {
  claim result == not is_told_apart(older, added, is_forced)

  if older.recipe != added.recipe { return false }
  if not is_forced { return older.inputs == added.inputs }
  older.inputs.all((name, found) => added.inputs.get(name) is not some(now) or now == found)
}

// A pin saves a trace from a forced run only if one of its inputs is seen to be different now, so
// that forcing still gets rid of a bad output. What the run read is the same in both. What it wrote
// may have matched until then, and so may what can't be checked.
fn is_spared<E>(older: Trace, added: Trace, look: fn(Str) -> Fingerprint? fails E) -> Bool {
  claim result == (older.is_pinned and is_outdated(older, added, look))

  if not older.is_pinned { return false }
  for name, recorded in older.inputs {
    if added.inputs.has(name) or added.outputs.has(name) { continue }
    found = look(name) catch _ { continue }
    if found != recorded { return true }
  }

  false
}

pub spec fn History.is_trimmed(self, earlier: History, limit: Int) -> Bool {
  identical(@traces, within(earlier.traces, limit))
    and identical(@produces, earlier.produces)
    and identical(@tried_inputs, earlier.tried_inputs)
    and identical(@setback, earlier.setback)
    and identical(@last_reasons, earlier.last_reasons)
    and @last_forced == earlier.last_forced
}

// Drops the least recently used of the unpinned traces, until there are no more than `limit`.
pub fn History.trim(edit self, limit: TraceLimit) {
  claim identical(@traces, within(old @traces, limit))

  var unpinned = 0
  @traces.retain(trace => {
    if not trace.is_pinned { unpinned += 1 }
    trace.is_pinned or unpinned <= limit
  })
}

// Says that the first trace, if there is one, has been pinned, and that nothing else has changed.
pub spec fn pins_first(after: [Trace], before: [Trace]) -> Bool {
  after.size == before.size and every at, trace in after {
    is_same_run(trace, before[at]) and trace.is_pinned == (at == 0 or before[at].is_pinned)
  }
}

// Says that the traces are the same, but that none is pinned.
pub spec fn unpins(after: [Trace], before: [Trace]) -> Bool {
  after.size == before.size
    and every at, trace in after { is_same_run(trace, before[at]) and not trace.is_pinned }
}

// Pins the first trace, and says whether there is one.
pub fn History.pin(edit self) -> Bool {
  claim result == ((old @traces).size > 0) and pins_first(@traces, old @traces)
  claim unpinned_count(@traces) <= unpinned_count(old @traces)

  edit latest = @traces.first() else return false
  latest.is_pinned = true
  true
}

pub fn History.unpin(edit self, limit: TraceLimit) {
  claim unpins(@traces, (old @traces).first_items(limit))

  @traces.truncate(limit)
  for edit trace in @traces { trace.is_pinned = false }
}

// Notes that the task was skipped or restored by one of its traces.
pub fn History.reuse(edit self, at: Size) {
  require at < @traces.size
  claim identical(@traces, [(old @traces)[at]] + (old @traces)[..at] + (old @traces)[at + 1..])
  claim unpinned_count(@traces) == unpinned_count(old @traces)
  claim @starts_afresh()

  var others = @traces.take()
  trace = others.remove(at)
  @put_first(trace, others)
}

// Puts a trace before the others, and has the task go by it, and no longer by the runs that came to
// nothing. Callers take the others out to work on, since `produces` must always cover the first.
fn History.put_first(edit self, take trace: Trace, take others: List<Trace>) {
  claim identical(@traces, [old trace] + old others) and @starts_afresh()

  @produces = products(trace.outputs)
  @tried_inputs = Set()
  @setback = none
  others.insert(0, trace)
  @traces = others
}

// Notes what a run read and wrote, though it leaves no trace.
pub fn History.add_attempt(edit self, inputs: Contents, outputs: Contents) {
  claim every name: Text {
    @produces.has(name) == ((old @produces).has(name) or leaves(outputs, name))
      and @tried_inputs.has(name) == ((old @tried_inputs).has(name) or inputs.has(name))
  }

  for name, _ in inputs { @tried_inputs.add(name) }
  @produces.add_all(products(outputs))
}

// An output that a run removed isn't something that it produces.
fn products(outputs: Contents) -> Set<Text> {
  claim every name: Text { result.has(name) == leaves(outputs, name) }

  var names = Set<Text>()
  for name, output in outputs {
    if output is not none { names.add(name) }
  }

  names
}

// What a plan takes the task to read: the inputs of its first trace, and of the runs that have
// left no trace since, absent ones too. A name may be listed twice.
pub fn History.reads(self) -> List<Text> {
  var names = @tried_inputs.keys()
  if @traces.first() is some(latest) { names.append(latest.inputs.keys()) }
  names
}

// What a plan takes the task to write: what it produces, and what its first trace removed.
pub fn History.writes(self) -> Set<Text> {
  var names = @produces
  if @traces.first() is some(latest) { names.extend(latest.outputs.keys()) }
  names
}

pub spec fn History.can_change(self, name: Str) -> Bool {
  @produces.has(name) or any trace in @traces { trace.outputs.has(name) }
}

// All that the task is known to change, whichever trace its next run or restore follows.
pub fn History.may_write(self) -> Set<Text> {
  claim every name: Text { result.has(name) == @can_change(name) }

  var names = @produces
  for trace in @traces {
    for name, _ in trace.outputs { names.add(name) }
  }

  names
}

// Adds to the reasons for a rerun that the last one came to nothing, if it did.
pub fn History.with_setback(self, take reasons: List<Reason>) -> List<Reason> {
  if @setback is some(setback) { reasons.push(:last_run(setback)) }
  reasons
}
