// Remembers everything that tasks have written, so that an output can be found even after the trace
// or the task that made it is gone.
import ./trace { Contents, Fingerprint, finds }

// The fingerprint that each output was last given.
pub type Written = Map<Text, Fingerprint>

// Outputs that are still there, though no task produces them. Each list is sorted.
pub data Leftovers {
  untouched: List<Text>,   // These are just as a task left them, and no task reads them.
  still_read: List<Text>,  // These are just as a task left them, but some task needs them.
  edited: List<Text>,      // These were changed since, so they may hold someone's work.
}

internal spec fn Leftovers.lists(self, name: Str) -> Bool {
  @untouched.has(name) or @still_read.has(name) or @edited.has(name)
}

// Says that `after` is `before` with one run's outputs noted, and nothing else.
pub spec fn notes(
  after: Written,
  before: Written,
  inputs: Contents,
  outputs: Contents,
  disturbed: Set<Text>,
) -> Bool {
  every name: Text {
    was_anothers =
      disturbed.has(name) or (inputs.get(name) is some(some(found)) and before.get(name) != found)
    match outputs.get(name) {
      none => after.get(name) == before.get(name)
      some(none) => not after.has(name)
      some(some(output)) => if was_anothers {
        after.get(name) == before.get(name)
      } else {
        after.get(name) == output
      }
    }
  }
}

// Notes a run's outputs. What it only rewrote, as a formatter does a source file, still belongs to
// whoever made it, and mustn't be offered for removal when the formatter goes. That holds too for
// the `disturbed` names, which someone made or edited during the run. What it removed is forgotten,
// since a later file of that name is someone else's.
pub fn note_outputs(
  edit written: Written,
  inputs: Contents,
  outputs: Contents,
  disturbed: Set<Text>,
) {
  claim notes(written, old written, inputs, outputs, disturbed)

  for name, output in outputs {
    fingerprint = output else {
      written.swap_remove(name)
      continue
    }

    if disturbed.has(name) { continue }
    if inputs.get(name) is some(some(before)) and written.get(name) != before { continue }
    written[name] = fingerprint
  }
}

// Says that a name is listed by what's there now, or else is gone and has been forgotten.
pub spec fn sorts_out<E>(
  listed: Leftovers,
  after: Written,
  name: Str,
  fingerprint: Str,
  is_read: Bool,
  look: fn(Str) -> Fingerprint? fails E,
) -> Bool {
  look(name) returns found
    and listed.untouched.has(name) == (found == fingerprint and not is_read)
    and listed.still_read.has(name) == (found == fingerprint and is_read)
    and listed.edited.has(name) == (found is not none and found != fingerprint)
    and if found is none { not after.has(name) } else { after.get(name) == fingerprint }
}

// Says that a name is neither listed nor forgotten.
pub spec fn passes_over(listed: Leftovers, after: Written, name: Str, before: Written) -> Bool {
  not listed.lists(name) and after.get(name) == before.get(name)
}

// Sorts out what was written but is no longer produced. It forgets what has since been removed, so
// that a later file of the same name isn't taken for a leftover.
pub fn sweep<E>(
  edit written: Written,
  produced: Set<Text>,
  needed: Set<Text>,
  look: fn(Str) -> Fingerprint? fails E,
) -> Leftovers fails E {
  claim if succeeds {
    every name in result.untouched + result.still_read + result.edited {
      (old written).has(name) and not produced.has(name)
    }
  }

  claim every name, _ in written { (old written).has(name) }
  claim if fails { identical(written, old written) }
  claim if succeeds {
    every name: Text {
      if (old written).has(name) and not produced.has(name) {
        sorts_out(result, written, name, (old written)[name], needed.has(name), look)
      } else {
        passes_over(result, written, name, old written)
      }
    }
  }

  var untouched = List<Text>(), still_read = List<Text>(), edited = List<Text>()
  var gone = Set<Text>()
  for name, fingerprint in written {
    // This one holds even if `look` uses ports.
    invariant every other in untouched + still_read + edited {
      written.has(other) and not produced.has(other)
    }

    invariant every other: Text {
      if written.has(other) and not produced.has(other) and not _rest.has(other) {
        look(other) returns found
          and gone.has(other) == (found is none)
          and untouched.has(other) == (found == written[other] and not needed.has(other))
          and still_read.has(other) == (found == written[other] and needed.has(other))
          and edited.has(other) == (found is not none and found != written[other])
      } else {
        not gone.has(other)
          and not untouched.has(other)
          and not still_read.has(other)
          and not edited.has(other)
      }
    }

    if produced.has(name) { continue }
    match look(name) {
      none => gone.add(name)
      some(found) if found != fingerprint => edited.push(name)
      some(_) => if needed.has(name) { still_read.push(name) } else { untouched.push(name) }
    }
  }

  written.retain((name, _) => not gone.has(name))
  untouched.sort()
  still_read.sort()
  edited.sort()
  Leftovers { untouched, still_read, edited }
}
