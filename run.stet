// Collects what a task reads and writes while it runs, and notices if its inputs change or it meets
// someone else's work.
import ./reason { Reasons }
import ./trace { Change, Contents, Fingerprint, changes_to, finds_all, is_change_of }

// A run can't be copied, because a copy would miss the later reads, and finishing it would record a
// trace that ignores those inputs.
pub unique type Run {
  pub readonly task: Text,
  pub readonly recipe: Fingerprint,
  pub readonly reasons: Reasons,
  // A run that starts later has a higher number.
  internal readonly number: Int,
  pub readonly inputs: Contents,
  pub readonly outputs: Contents,
  // The first report for each name that contradicted an earlier one.
  pub readonly conflicts: Map<Text, Change>,
  // A name is here once a read has shown that someone else made or changed it during the run.
  intrusions: Map<Text, Intrusion>,
}

// What those reads found under one name, before and since the run's last write to it.
type Intrusion { before_write: Set<Fingerprint> = Set(), since_write: Set<Fingerprint> = Set() }

// This isn't Run.new, so that the package's users can only get a run from a record.
pub fn new_run(task: Str, recipe: Str, take reasons: Reasons, number: Int) -> Run {
  claim result.number == number
  claim result.task == task and result.recipe == recipe and result.reasons == old reasons
  claim result.has_no_reports()

  Run {
    task,
    recipe,
    reasons,
    number,
    inputs: Map(),
    outputs: Map(),
    conflicts: Map(),
    intrusions: Map(),
  }
}

internal spec fn Run.has_no_reports(self) -> Bool {
  @inputs.is_empty() and @outputs.is_empty() and @conflicts.is_empty() and @intrusions.is_empty()
}

internal fn Run.has_intrusion(self, name: Str) -> Bool { @intrusions.has(name) }

// Says that the run has read this under a name, and wasn't just reading back what it wrote.
internal spec fn Run.has_met(self, name: Str, fingerprint: Str) -> Bool {
  (@inputs.get(name) is some(some(first)) and first == fingerprint)
    or (@intrusions.get(name) is some(it)
      and (it.before_write.has(fingerprint) or it.since_write.has(fingerprint)))
}

// Says that the run met this under a name, and then wrote or removed that name.
internal spec fn Run.overwrote(self, name: Str, fingerprint: Str) -> Bool {
  @outputs.has(name)
    and ((@inputs.get(name) is some(some(first)) and first == fingerprint)
      or (@intrusions.get(name) is some(it) and it.before_write.has(fingerprint)))
}

// Says that no report is taken back: an input keeps what it was first read as, and a conflict
// stays.
spec fn Run.extends(self, earlier: Run) -> Bool {
  @task == earlier.task
    and @recipe == earlier.recipe
    and @reasons == earlier.reasons
    and @number == earlier.number
    and (every name, found in earlier.inputs { @inputs.has(name) and @inputs[name] == found })
    and (earlier.conflicts.is_empty() or not @conflicts.is_empty())
}

// Says that a report about a name added a conflict just if it contradicted `known`, and that the
// conflict gives both sides.
spec fn Run.notes_conflict(self, earlier: Run, name: Str, known: Contents, found: Str?) -> Bool {
  if known.has(name) and known[name] != found and not earlier.conflicts.has(name) {
    @conflicts.get(name) is some(change)
      and change.name == name
      and change.recorded == known[name]
      and change.found == found
      and every other: Text {
        other == name or @conflicts.get(other) == earlier.conflicts.get(other)
      }
  } else {
    identical(@conflicts, earlier.conflicts)
  }
}

// Reports the fingerprint of what the task read, or none if it looked and found nothing. What the
// run itself wrote earlier isn't an input, but it has to read back as it was written.
pub fn Run.read(edit self, name: Str, found: Str?) {
  spec reported = if (old @outputs).has(name) { old @outputs } else { old @inputs }

  claim @extends(old self) and identical(@outputs, old @outputs)
  claim if @conflicts.is_empty() {
    if @outputs.has(name) {
      @outputs[name] == found
    } else {
      @inputs.has(name) and @inputs[name] == found
    }
  }

  claim @notes_conflict(old self, name, reported, found)
  claim every other: Text {
    @has_intrusion(other)
      == ((old self).has_intrusion(other)
        or (other == name and found is not none and reported.has(name) and reported[name] != found))
  }

  claim every other: Text, fingerprint: Text {
    @overwrote(other, fingerprint) == (old self).overwrote(other, fingerprint)
  }

  claim every other: Text, fingerprint: Text {
    @has_met(other, fingerprint)
      == ((old self).has_met(other, fingerprint)
        or (other == name and found == fingerprint and @outputs.get(name) != some(found)))
  }

  // Nothing else becomes an input, and inputs stay in the order in which they were first read.
  claim if @outputs.has(name) or (old @inputs).has(name) {
    identical(@inputs, old @inputs)
  } else {
    @inputs.keys() == (old @inputs).keys() + [name] and @inputs.get(name) == some(found)
  }

  earlier = if @outputs.has(name) { @outputs.get(name) } else { @inputs.get(name) }
  if earlier is some(known) {
    if known == found { return }
    @note_conflict(Change { name, recorded: known, found })
    if found is some(theirs) {
      @intrusions.get_or_insert(name, Intrusion {}).since_write.add(theirs)
    }
  } else {
    @inputs[name] = found
  }
}

// Reports the fingerprint of what the task wrote, or none if it removed it. The last report for a
// name counts. Changing something that the run has already read is a change of its inputs.
pub fn Run.wrote(edit self, name: Str, written: Str?) {
  claim @extends(old self) and @outputs.has(name) and @outputs[name] == written
  claim every other: Text {
    other == name or @outputs.get(other) == (old @outputs).get(other)
  }

  claim if @conflicts.is_empty() and @inputs.has(name) { @inputs[name] == written }
  claim identical(@inputs, old @inputs) and @notes_conflict(old self, name, @inputs, written)
  claim every other: Text { @has_intrusion(other) == (old self).has_intrusion(other) }
  claim every other: Text, fingerprint: Text {
    @has_met(other, fingerprint) == (old self).has_met(other, fingerprint)
      and @overwrote(other, fingerprint)
        == if other == name {
          @has_met(name, fingerprint)
        } else {
          (old self).overwrote(other, fingerprint)
        }
  }

  if @inputs.get(name) is some(known) and known != written {
    @note_conflict(Change { name, recorded: known, found: written })
  }

  if edit @intrusions.get(name) is some(intrusion) {
    intrusion.before_write.add_all(replace(edit intrusion.since_write, Set()))
  }

  @outputs[name] = written
}

fn Run.note_conflict(edit self, take change: Change) {
  if not @conflicts.has(change.name) { @conflicts[change.name] = change }
}

// Says that the run removed or left changed something that it read, and that isn't what `made` has
// for that name.
pub fn has_displaced_work(run: Run, made: Map<Text, Fingerprint>) -> Bool {
  claim result == any name: Text, theirs: Text {
    run.overwrote(name, theirs)
      and run.outputs.get(name) != some(some(theirs))
      and made.get(name) != theirs
  }

  for name, output in run.outputs {
    // An input is always read before it's written, or it wouldn't be one.
    if run.inputs.get(name) is some(some(first)) and output != first and made.get(name) != first {
      prove run.overwrote(name, first)
      return true
    }

    intrusion = run.intrusions.get(name) else continue
    for theirs in intrusion.before_write {
      prove run.overwrote(name, theirs)
      if output != theirs and made.get(name) != theirs { return true }
    }
  }

  false
}

// Lists what changed under a run: what its own reports showed, and then each other input that's no
// longer as it was read.
pub fn changed_midway<E>(run: Run, look: fn(Str) -> Fingerprint? fails E) -> List<Change> fails E {
  claim if succeeds {
    result.is_empty() == (run.conflicts.is_empty() and finds_all(look, run.inputs))
  }

  claim if succeeds {
    every change in result {
      run.conflicts.values().has(change) or is_change_of(change, run.inputs, look)
    }
  }

  since_read = changes_to(run.inputs, look)
  run.conflicts.values() + since_read.filter(change => not run.conflicts.has(change.name))
}
