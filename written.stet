// Remembers everything that tasks have written, so that an output can be found even after the trace
// or the task that made it is gone.
import ./run { Run }
import ./trace { Contents, Fingerprint, finds }

// The fingerprint that each output was last given.
pub type Written = Map<Text, Fingerprint>

// Outputs that may still be there, though no task produces them. Each list is sorted.
pub data Leftovers {
  untouched: List<Text>,   // These are just as a task left them, and no task reads them.
  still_read: List<Text>,  // These are just as a task left them, but some task needs them.
  edited: List<Text>,      // These were changed since, so they may hold someone's work.
  unchecked: List<Text>,   // `look` failed on these, so they could be any of the above, or gone.
}

internal spec fn Leftovers.names(self) -> [Text] { @untouched + @still_read + @edited + @unchecked }

// Says that `after` is `before` with one run's outputs noted, and nothing else.
pub spec fn notes(
  after: Written,
  before: Written,
  inputs: Contents,
  outputs: Contents,
  disturbed: Set<Text>,
) -> Bool {
  every name: Text {
    was_anothers =
      disturbed.has(name) or (inputs.get(name) is some(some(found)) and before.get(name) != found)
    match outputs.get(name) {
      none => after.get(name) == before.get(name)
      some(none) => not after.has(name)
      some(some(output)) => if was_anothers {
        after.get(name) == before.get(name)
      } else {
        after.get(name) == output
      }
    }
  }
}

// Notes a run's outputs. What it only rewrote, as a formatter does a source file, still belongs to
// whoever made it, and mustn't be offered for removal when the formatter goes. That holds too for
// the `disturbed` names, which someone made or edited during the run. What it removed is forgotten,
// since a later file of that name is someone else's.
pub fn note_outputs(
  edit written: Written,
  inputs: Contents,
  outputs: Contents,
  disturbed: Set<Text>,
) {
  claim notes(written, old written, inputs, outputs, disturbed)

  for name, output in outputs {
    fingerprint = output else {
      written.swap_remove(name)
      continue
    }

    if disturbed.has(name) { continue }
    if inputs.get(name) is some(some(before)) and written.get(name) != before { continue }
    written[name] = fingerprint
  }
}

// Says that `after` is `before` once a run has ended.
pub spec fn notes_run(after: Written, before: Written, run: Run) -> Bool {
  has_displaced_work = any name: Text, theirs: Text {
    run.overwrote(name, theirs)
      and run.outputs.get(name) != some(some(theirs))
      and before.get(name) != theirs
  }

  if has_displaced_work {
    every name: Text {
      if run.outputs.has(name) { not after.has(name) } else { after.get(name) == before.get(name) }
    }
  } else {
    notes(after, before, run.inputs, run.outputs, run.disturbed)
  }
}

// Notes the outputs of a run that has ended. But if it may have moved a person's work, any of them
// could hold the only copy, so they're all disowned.
pub fn note_run(edit written: Written, run: Run) {
  claim notes_run(written, old written, run)

  if may_have_moved_work(run, written) {
    for name, _ in run.outputs { written.swap_remove(name) }
  } else {
    note_outputs(edit written, run.inputs, run.outputs, run.disturbed)
  }
}

// Says that a run removed or left changed something that it read, and that no task had made.
fn may_have_moved_work(run: Run, written: Written) -> Bool {
  run.overwritten.any(
    (name, lost) => lost.any(
      theirs => run.outputs.get(name) != some(some(theirs)) and written.get(name) != theirs
    )
  )
}

// Says that a name is listed by what's there now, or else is gone and has been forgotten.
pub spec fn sorts_out<E>(
  listed: Leftovers,
  after: Written,
  name: Str,
  fingerprint: Str,
  is_read: Bool,
  look: fn(Str) -> Fingerprint? fails E,
) -> Bool {
  is_listed_rightly(listed, name, fingerprint, is_read, look)
    and if finds(look, name, none) { not after.has(name) } else { after.get(name) == fingerprint }
}

spec fn is_listed_rightly<E>(
  listed: Leftovers,
  name: Str,
  fingerprint: Str,
  is_read: Bool,
  look: fn(Str) -> Fingerprint? fails E,
) -> Bool {
  is_as_written = look(name) returns some(found) and found == fingerprint
  listed.untouched.has(name) == (is_as_written and not is_read)
    and listed.still_read.has(name) == (is_as_written and is_read)
    and listed.edited.has(name) == (look(name) returns some(_) and not is_as_written)
    and listed.unchecked.has(name) == (look(name) fails)
}

// Says that a name is neither listed nor forgotten.
pub spec fn passes_over(listed: Leftovers, after: Written, name: Str, before: Written) -> Bool {
  not listed.names().has(name) and after.get(name) == before.get(name)
}

// Sorts out what was written but is no longer produced. It forgets what has since been removed, so
// that a later file of the same name isn't taken for a leftover.
pub fn sweep<E>(
  edit written: Written,
  produced: Set<Text>,
  needed: Set<Text>,
  look: fn(Str) -> Fingerprint? fails E,
) -> Leftovers {
  claim every name in result.names() { (old written).has(name) and not produced.has(name) }
  claim every name, _ in written { (old written).has(name) }
  claim every name: Text {
    if (old written).has(name) and not produced.has(name) {
      sorts_out(result, written, name, (old written)[name], needed.has(name), look)
    } else {
      passes_over(result, written, name, old written)
    }
  }

  var listed = Leftovers { untouched: [], still_read: [], edited: [], unchecked: [] }
  var gone = Set<Text>()
  for name, fingerprint in written {
    // This one holds even if `look` uses ports.
    invariant every other in listed.names() { written.has(other) and not produced.has(other) }

    invariant every other: Text {
      if written.has(other) and not produced.has(other) and not _rest.has(other) {
        is_listed_rightly(listed, other, written[other], needed.has(other), look)
          and gone.has(other) == finds(look, other, none)
      } else {
        not gone.has(other) and not listed.names().has(other)
      }
    }

    if produced.has(name) { continue }
    found = look(name) catch _ {
      listed.unchecked.push(name)
      continue
    }

    if found is none {
      gone.add(name)
    } else if found != fingerprint {
      listed.edited.push(name)
    } else if needed.has(name) {
      listed.still_read.push(name)
    } else {
      listed.untouched.push(name)
    }
  }

  written.retain((name, _) => not gone.has(name))
  listed.untouched.sort()
  listed.still_read.sort()
  listed.edited.sort()
  listed.unchecked.sort()
  listed
}
