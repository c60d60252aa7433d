// Remembers everything that tasks have written, so that an output can be found even after the trace
// or the task that made it is gone.
import ./trace { Contents, Fingerprint, finds }

// The fingerprint that each output was last given.
pub type Written = Map<Text, Fingerprint>

// Outputs that are still there, though no task produces them. Both lists are sorted.
pub data Leftovers {
  untouched: List<Text>,  // These are just as a task left them.
  edited: List<Text>,     // These were changed since, so they may hold someone's work.
}

// Says that `after` is `before` with one run's outputs noted, and nothing else.
pub spec fn notes(after: Written, before: Written, inputs: Contents, outputs: Contents) -> Bool {
  every name: Text {
    was_anothers = inputs.get(name) is some(some(found)) and before.get(name) != found
    match outputs.get(name) {
      none => after.get(name) == before.get(name)
      some(none) => not after.has(name)
      some(some(output)) => if was_anothers {
        after.get(name) == before.get(name)
      } else {
        after.get(name) == output
      }
    }
  }
}

// Notes a run's outputs. What it only rewrote, as a formatter does a source file, still belongs to
// whoever made it, and mustn't be offered for removal when the formatter goes. What it removed is
// forgotten, since a later file of that name is someone else's.
pub fn note_outputs(edit written: Written, inputs: Contents, outputs: Contents) {
  claim notes(written, old written, inputs, outputs)

  for name, output in outputs {
    fingerprint = output else {
      written.swap_remove(name)
      continue
    }

    if inputs.get(name) is some(some(before)) and written.get(name) != before { continue }
    written[name] = fingerprint
  }
}

// Sorts out what was written but is no longer produced. It forgets what has since been removed, so
// that a later file of the same name isn't taken for a leftover.
pub fn sweep<E>(
  edit written: Written,
  produced: Set<Text>,
  look: fn(Str) -> Fingerprint? fails E,
) -> Leftovers fails E {
  claim if succeeds {
    every name in result.untouched + result.edited {
      (old written).has(name) and not produced.has(name)
    }
  }

  claim if succeeds {
    every name in result.untouched { finds(look, name, (old written)[name]) }
  }

  claim if fails { identical(written, old written) }
  claim if succeeds {
    every name: Text {
      if not produced.has(name) and finds(look, name, none) {
        not written.has(name)
      } else {
        written.get(name) == (old written).get(name)
      }
    }
  }

  var untouched = List<Text>(), edited = List<Text>(), gone = Set<Text>()
  for name, fingerprint in written {
    invariant every done: Text {
      gone.has(done)
        == (written.has(done)
          and not _rest.has(done)
          and not produced.has(done)
          and finds(look, done, none))
    }

    invariant every done in untouched {
      written.has(done) and not produced.has(done) and finds(look, done, written[done])
    }

    invariant every done in edited { written.has(done) and not produced.has(done) }

    if produced.has(name) { continue }
    match look(name) {
      none => gone.add(name)
      some(found) => if found == fingerprint { untouched.push(name) } else { edited.push(name) }
    }
  }

  written.retain((name, _) => not gone.has(name))
  untouched.sort()
  edited.sort()
  Leftovers { untouched, edited }
}
