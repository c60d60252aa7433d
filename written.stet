// Remembers which outputs are the tasks' own work, so that one can be found even after the trace or
// the task that made it is gone. A person's work is kept out, or it would be offered for removal.
//
// When a run ends, or a trace is used again, the first of these that fits an output applies:
// 1. The run may have moved a person's work. Any of its outputs could hold the only copy, so all
//    are forgotten. This never fits a trace, since a run that changes what it read leaves none.
// 2. The output was removed. It's forgotten, since a later file of that name is someone else's.
// 3. The task only rewrote someone else's work, as a formatter does a source file. That still
//    belongs to whoever made it, so what's remembered of the name stays as it was.
// 4. Otherwise it's the task's own, and its fingerprint is remembered.
import ./run { Run, has_displaced_work }
import ./trace { Contents, Fingerprint, Trace, finds }

// The fingerprint that each output was last given.
pub type Written = Map<Text, Fingerprint>

// Outputs that may still be there, though no task produces them. Each list is sorted.
pub data Leftovers {
  untouched: List<Text>,   // These are just as a task left them, and no task reads them.
  still_read: List<Text>,  // These are just as a task left them, but some task needs them.
  edited: List<Text>,      // These were changed since, so they may hold someone's work.
  unchecked: List<Text>,   // `look` failed on these, so they could be any of the above, or gone.
}

internal spec fn Leftovers.names(self) -> [Text] { @untouched + @still_read + @edited + @unchecked }

// Says that `after` has what it should for one name, if no work was moved.
spec fn notes_output(
  after: Written,
  before: Written,
  name: Str,
  outputs: Contents,
  was_anothers: Bool,
) -> Bool {
  match outputs.get(name) {
    none => after.get(name) == before.get(name)
    some(none) => not after.has(name)
    some(some(output)) => if was_anothers {
      after.get(name) == before.get(name)
    } else {
      after.get(name) == output
    }
  }
}

spec fn began_as_anothers(name: Str, inputs: Contents, before: Written) -> Bool {
  inputs.get(name) is some(some(found)) and before.get(name) != found
}

// Says that `after` is `before` once a trace has been used again.
pub spec fn notes_reuse(after: Written, before: Written, trace: Trace) -> Bool {
  every name: Text {
    notes_output(after, before, name, trace.outputs, began_as_anothers(name, trace.inputs, before))
  }
}

// Says that `after` is `before` once a run has ended.
pub spec fn notes_run(after: Written, before: Written, run: Run) -> Bool {
  may_have_moved_work = any name: Text, theirs: Text {
    run.overwrote(name, theirs)
      and run.outputs.get(name) != some(some(theirs))
      and before.get(name) != theirs
  }

  if may_have_moved_work {
    every name: Text {
      if run.outputs.has(name) { not after.has(name) } else { after.get(name) == before.get(name) }
    }
  } else {
    every name: Text {
      was_anothers = run.has_intrusion(name) or began_as_anothers(name, run.inputs, before)
      notes_output(after, before, name, run.outputs, was_anothers)
    }
  }
}

// Notes the outputs of a run that has ended, however it did.
pub fn note_run(edit written: Written, run: Run) {
  claim notes_run(written, old written, run)

  if has_displaced_work(run, written) {
    for name, _ in run.outputs { written.swap_remove(name) }
    return
  }

  for name, output in run.outputs {
    invariant every other: Text {
      if _rest.has(other) {
        written.get(other) == (old written).get(other)
      } else {
        was_anothers = run.has_intrusion(other) or began_as_anothers(other, run.inputs, old written)
        notes_output(written, old written, other, run.outputs, was_anothers)
      }
    }

    is_rewrite = run.has_intrusion(name) or is_anothers_input(name, run.inputs, written)
    note_output(edit written, name, output, is_rewrite)
  }
}

// Notes the outputs of a trace by which a task is skipped or restored.
pub fn note_reuse(edit written: Written, trace: Trace) {
  claim notes_reuse(written, old written, trace)

  for name, output in trace.outputs {
    invariant every other: Text {
      if _rest.has(other) {
        written.get(other) == (old written).get(other)
      } else {
        was_anothers = began_as_anothers(other, trace.inputs, old written)
        notes_output(written, old written, other, trace.outputs, was_anothers)
      }
    }

    is_rewrite = is_anothers_input(name, trace.inputs, written)
    note_output(edit written, name, output, is_rewrite)
  }
}

fn note_output(edit written: Written, name: Str, output: Fingerprint?, is_rewrite: Bool) {
  match output {
    none => { written.swap_remove(name) }
    some(fingerprint) => if not is_rewrite { written[name] = fingerprint }
  }
}

// Says that a task first found something under this name that no task had made.
fn is_anothers_input(name: Str, inputs: Contents, written: Written) -> Bool {
  inputs.get(name) is some(some(found)) and written.get(name) != found
}

// Says that a name is listed by what's there now, or else is gone and has been forgotten.
pub spec fn sorts_out<E>(
  listed: Leftovers,
  after: Written,
  name: Str,
  fingerprint: Str,
  is_read: Bool,
  look: fn(Str) -> Fingerprint? fails E,
) -> Bool {
  is_listed_rightly(listed, name, fingerprint, is_read, look)
    and if finds(look, name, none) { not after.has(name) } else { after.get(name) == fingerprint }
}

spec fn is_listed_rightly<E>(
  listed: Leftovers,
  name: Str,
  fingerprint: Str,
  is_read: Bool,
  look: fn(Str) -> Fingerprint? fails E,
) -> Bool {
  is_as_written = look(name) returns some(found) and found == fingerprint
  listed.untouched.has(name) == (is_as_written and not is_read)
    and listed.still_read.has(name) == (is_as_written and is_read)
    and listed.edited.has(name) == (look(name) returns some(_) and not is_as_written)
    and listed.unchecked.has(name) == (look(name) fails)
}

// Says that a name is neither listed nor forgotten.
pub spec fn passes_over(listed: Leftovers, after: Written, name: Str, before: Written) -> Bool {
  not listed.names().has(name) and after.get(name) == before.get(name)
}

// Sorts out what was written but is no longer produced. It forgets what has since been removed, so
// that a later file of the same name isn't taken for a leftover.
pub fn sweep<E>(
  edit written: Written,
  produced: Set<Text>,
  needed: Set<Text>,
  look: fn(Str) -> Fingerprint? fails E,
) -> Leftovers {
  claim every name in result.names() { (old written).has(name) and not produced.has(name) }
  claim every name, _ in written { (old written).has(name) }
  claim every name: Text {
    if (old written).has(name) and not produced.has(name) {
      sorts_out(result, written, name, (old written)[name], needed.has(name), look)
    } else {
      passes_over(result, written, name, old written)
    }
  }

  var listed = Leftovers { untouched: [], still_read: [], edited: [], unchecked: [] }
  var gone = Set<Text>()
  for name, fingerprint in written {
    // This one holds even if `look` uses ports.
    invariant every other in listed.names() { written.has(other) and not produced.has(other) }

    invariant every other: Text {
      if written.has(other) and not produced.has(other) and not _rest.has(other) {
        is_listed_rightly(listed, other, written[other], needed.has(other), look)
          and gone.has(other) == finds(look, other, none)
      } else {
        not gone.has(other) and not listed.names().has(other)
      }
    }

    if produced.has(name) { continue }
    found = look(name) catch _ {
      listed.unchecked.push(name)
      continue
    }

    if found is none {
      gone.add(name)
    } else if found != fingerprint {
      listed.edited.push(name)
    } else if needed.has(name) {
      listed.still_read.push(name)
    } else {
      listed.untouched.push(name)
    }
  }

  written.retain((name, _) => not gone.has(name))
  listed.untouched.sort()
  listed.still_read.sort()
  listed.edited.sort()
  listed.unchecked.sort()
  listed
}
