// The terms in which the claims about a record are stated. None of this is ever built.
part of remembered

// ## What's remembered of a task
// These don't call `history`, so that they don't share a slip in how it treats an unknown task.

spec fn Record.setback(self, task: Str) -> Setback? {
  known = @histories.get(task) else return none
  known.setback
}

internal spec fn Record.produces(self, task: Str, name: Str) -> Bool {
  @histories.get(task) is some(known) and known.produces.has(name)
}

// Says that a run of a task read this name and left no trace, since the task last used one.
internal spec fn Record.has_tried(self, task: Str, name: Str) -> Bool {
  @histories.get(task) is some(known) and known.tried_inputs.has(name)
}

// Says that a task produces just what a trace left in place, and has tried no other inputs.
spec fn Record.goes_by(self, task: Str, trace: Trace) -> Bool {
  every name: Text {
    @produces(task, name) == leaves(trace.outputs, name) and not @has_tried(task, name)
  }
}

// ## What a call changes

spec fn Record.has_traces_of(self, other: Record) -> Bool {
  every task: Text { identical(@traces(task), other.traces(task)) }
}

internal spec fn Record.has_history_of(self, task: Str, other: Record) -> Bool {
  identical(@histories.get(task), other.histories.get(task))
}

spec fn Record.has_last_run_of(self, task: Str, earlier: Record) -> Bool {
  @setback(task) == earlier.setback(task) and @why_last_ran(task) == earlier.why_last_ran(task)
}

// Says that a task produces the same names as before, and has tried the same inputs.
spec fn Record.has_names_of(self, task: Str, earlier: Record) -> Bool {
  every name: Text {
    @produces(task, name) == earlier.produces(task, name)
      and @has_tried(task, name) == earlier.has_tried(task, name)
  }
}

// Says that the limit is the same, and so is all that's remembered about every other task.
spec fn Record.differs_only_in(self, task: Str, earlier: Record) -> Bool {
  @max_traces == earlier.max_traces and every other: Text {
    other == task or identical(@histories.get(other), earlier.histories.get(other))
  }
}

spec fn Record.differs_only_in_traces(self, task: Str, earlier: Record) -> Bool {
  @differs_only_in(task, earlier)
    and identical(@written, earlier.written)
    and @has_names_of(task, earlier)
    and @has_last_run_of(task, earlier)
}

// Says that a run's task also produces what the run left in place, and has also tried its inputs.
spec fn Record.adds_attempt(self, run: Run, earlier: Record) -> Bool {
  every name: Text {
    @produces(run.task, name) == (earlier.produces(run.task, name) or leaves(run.outputs, name))
      and @has_tried(run.task, name) == (earlier.has_tried(run.task, name) or run.inputs.has(name))
  }
}

// ## Deciding

// Says what makes each answer a right one.
internal spec fn Record.justifies<E>(
  self,
  decision: Decision,
  task: Str,
  recipe: Str,
  look: fn(Str) -> Fingerprint? fails E,
  has_copy: fn(Str, Str) -> Bool fails E,
) -> Bool {
  past = @traces(task)
  can_skip = any trace in past { is_up_to_date(trace, recipe, look) }
  can_restore = any trace in past { is_restorable(trace, recipe, look, has_copy) }
  match decision {
    :skip => can_skip
    :restore(changes) => not can_skip and any trace in past {
      is_restorable(trace, recipe, look, has_copy) and restores(changes, trace, look)
    }
    :run(reasons) => not can_skip
      and not can_restore
      and reasons.size > 0
      and is_complete(reasons, past, recipe, look, has_copy)
      and (if @setback(task) is some(setback) { reasons.has(:last_run(setback)) })
      and every why in reasons {
        if why is :last_run(setback) {
          @setback(task) == setback
        } else {
          is_borne_out(why, past, recipe, look, has_copy)
        }
      }
  }
}

// ## Leftovers

// The fingerprint that a leftover of this name must have to be `untouched`.
internal spec fn Record.last_written(self, name: Str) -> Fingerprint? { @written.get(name) }

// Says that a task wrote this name, and that none of `tasks` produces it.
spec fn Record.is_stray(self, name: Str, tasks: [Text]) -> Bool {
  @written.has(name) and every task in tasks { not @produces(task, name) }
}

// Says that one of `tasks` found something under this name, in the trace that it used most
// recently.
spec fn Record.is_read(self, name: Str, tasks: [Text]) -> Bool {
  any task in tasks {
    @traces(task).first() is some(trace) and trace.inputs.get(name) is some(some(_))
  }
}

// Says that a name could become a leftover with no further run, as a skip or a restore can make a
// trace's outputs count again.
spec fn Record.has_output(self, name: Str) -> Bool {
  @written.has(name) or any task: Text {
    any trace in @traces(task) { leaves(trace.outputs, name) }
  }
}

// Says that what a run wrote has been noted, and that no other name has become an output.
spec fn Record.notes_outputs_of(self, run: Run, earlier: Record) -> Bool {
  notes_run(@written, earlier.written, run) and every name: Text {
    if @has_output(name) { earlier.has_output(name) or leaves(run.outputs, name) }
  }
}
