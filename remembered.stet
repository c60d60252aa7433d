// Decides whether to skip, restore or rerun a task, from the fingerprints of what its past runs
// read and wrote. The package touches no files, and a name means whatever the caller takes it to
// mean.
//
// Several calls take a `look`, which returns the fingerprint that a name has now, or none if it's
// absent. If it can't tell, it should fail, and each call says what it makes of that.
//
// The terms that the claims use are in terms.stet, and the claims about several calls in
// proved.stet.

pub module

part plan, terms

import bytes { Bytes }
import ./checksum
import ./choice {
  Choice, can_fail, choose, is_borne_out, is_complete, is_repeated, is_restorable, is_up_to_date,
  restores,
}
import ./history { History, adds_first, pinned, pins_first, unpinned_count, unpins, within }
import ./reason
import ./run as runs
import ./trace as traces { Survey, finds, finds_all, is_change_of, is_same_run, leaves }
import ./written {
  Written, note_reuse, note_run, notes_reuse, notes_run, passes_over, sorts_out, sweep,
}

pub type Change = traces.Change
pub type Fingerprint = traces.Fingerprint
pub type Leftovers = written.Leftovers
pub type Reason = reason.Reason
pub type Reasons = reason.Reasons
pub type Run = runs.Run
pub type Setback = reason.Setback
pub type Trace = traces.Trace
pub type TraceLimit = history.TraceLimit

// To restore, give each change's name its `recorded` fingerprint again, or remove it if that's
// none.
pub type Decision = skip | restore(List<Change>) | run(Reasons)

// A run is overtaken if a forced run of its task started later, and has been recorded. Otherwise
// it's discarded if its inputs changed midway.
pub type Outcome = recorded | discarded(List<Change>) | overtaken

pub type Record {
  pub readonly max_traces: TraceLimit,
  histories: Map<Text, History>,
  written: Written,
  // The number of the latest run to start. It's for all tasks, since a run may outlast `forget`.
  last_started: Int = 0,
}
  claim every _, known in @histories { unpinned_count(known.traces) <= @max_traces }

  // Only `finish` makes a trace, so each one came from a recorded run of its task.
  claim every pub method except [finish] {
    every task: Text {
      every trace in @traces(task) {
        any earlier in (old self).traces(task) { is_same_run(trace, earlier) }
      }
    }
  }

  // No other call makes, drops or moves a pin.
  claim every pub method except [finish, pin, unpin, forget] {
    every task: Text {
      (every trace in @traces(task) {
        any earlier in (old self).traces(task) { identical(trace, earlier) }
      })
        and every earlier in (old self).traces(task) {
          not earlier.is_pinned or any trace in @traces(task) { identical(trace, earlier) }
        }
    }
  }

  // Only the end of a run can make a name an output, so each one was written by some task.
  claim every pub method except [finish, abandon] {
    every name: Text {
      if @has_output(name) { (old self).has_output(name) }
    }
  }

  // Runs are numbered in the order in which they start, whatever calls come between them.
  claim every pub method except [start] { @last_started == old @last_started }

  // Only `finish` overtakes a run, and only `forget` takes that back.
  claim every pub method except [finish, forget] {
    every task: Text { @last_forced(task) == (old self).last_forced(task) }
  }

pub Record is Equal
Record is Bytes { is_saved = true }

// An incompatible record is whole, but this version of the package can't read it.
pub type LoadError = damaged | incompatible

pub LoadError is Shown {
  fn text(self) -> Text {
    match self {
      :damaged => "the record of task results is damaged"
      :incompatible => "the record of task results is from an incompatible version"
    }
  }
}

// Each task keeps up to `max_traces` unpinned traces, and drops the one that it used least
// recently.
pub fn Record.new(max_traces: TraceLimit = 8) -> Record {
  claim result.max_traces == max_traces
    and result.histories.is_empty()
    and result.written.is_empty()

  Record { max_traces, histories: Map(), written: Map() }
}

// ## Deciding

// Decides what to do about a task, and notes which trace a skip or a restore uses. `recipe` is the
// fingerprint of how the task is done, such as its command, options and tool's version.
// `has_copy(name, fingerprint)` says whether the caller could put that output back, and its failure
// is passed on. A name on which `look` fails matches nothing, so no trace that has it is used.
pub fn Record.decide<E>(
  edit self,
  task: Str,
  recipe: Str,
  look: fn(Str) -> Fingerprint? fails E,
  has_copy: fn(Str, Str) -> Bool fails E,
) -> Decision fails E {
  spec past = (old self).traces(task)

  claim if succeeds { (old self).justifies(result, task, recipe, look, has_copy) }
  claim if fails { can_fail(has_copy) }
  claim if fails or result is :run(_) { identical(self, old self) }
  claim @differs_only_in(task, old self) and @why_last_ran(task) == (old self).why_last_ran(task)

  // The trace that was used comes first afterward, which is what `leftovers` goes by.
  claim if succeeds and result is not :run(_) {
    @traces(task).first() is some(used)
      and is_repeated(used, recipe, look)
      and notes_reuse(@written, old @written, used)
      and @goes_by(task, used)
      and if result is :restore(changes) {
        restores(changes, used, look) and is_restorable(used, recipe, look, has_copy)
      } else {
        finds_all(look, used.outputs)
      }
  }

  // It's the most recent one that would do, and the others keep their order.
  claim if succeeds and result is not :run(_) {
    @setback(task) is none and any at in 0..past.size {
      identical(@traces(task), [past[at]] + past[..at] + past[at + 1..])
        and every newer in past[..at] {
          not is_up_to_date(newer, recipe, look)
            and (result is :skip or not is_restorable(newer, recipe, look, has_copy))
        }
    }
  }

  var survey = Survey.new()
  chosen = choose(edit survey, @traces(task), recipe, look, has_copy)
  decision = @decision(task, chosen)
  if chosen is :skip(at) | :restore(at, _) {
    edit known = @histories[task]
    note_reuse(edit @written, known.traces[at])
    known.reuse(at)
  }

  decision
}

// Gives the answer that `decide` would, and changes nothing. It's for a dry run.
pub fn Record.preview<E>(
  self,
  task: Str,
  recipe: Str,
  look: fn(Str) -> Fingerprint? fails E,
  has_copy: fn(Str, Str) -> Bool fails E,
) -> Decision fails E {
  claim if succeeds { @justifies(result, task, recipe, look, has_copy) }
  claim if fails { can_fail(has_copy) }

  var survey = Survey.new()
  @decision(task, choose(edit survey, @traces(task), recipe, look, has_copy))
}

// Puts reasons on one line, for a person to read.
pub fn explain(reasons: [Reason]) -> Text { reason.explain(reasons) }

// ## Running

// Starts a run, for the reasons that `decide` gave or else by force. Report its reads and writes to
// the result, and then pass that to `finish` or `abandon`. Until then it counts as unfinished.
pub fn Record.start(edit self, task: Str, recipe: Str, reasons: Reasons = [:forced]) -> Run {
  claim @has_traces_of(old self) and @differs_only_in(task, old self)
  claim identical(@written, old @written)
  claim @has_names_of(task, old self)
  claim @setback(task) == :unfinished and @why_last_ran(task) == reasons
  claim result.task == task and result.recipe == recipe and result.reasons == reasons
  claim result.has_no_reports()
  claim result.number == @last_started and result.number > old @last_started
  claim not @has_overtaken(result)

  // A forced run may have started after this record was exported, and been finished on it anyway.
  @last_started = max(@last_started, @last_forced(task)) + 1
  run = runs.new_run(task, recipe, reasons, @last_started)
  @set_last_run(run, setback: :unfinished)
  run
}

// Ends a run that succeeded. Its inputs are looked at again, and it's only recorded if none of them
// changed. If `look` fails, the run stays unfinished. Recording a forced run drops each older trace
// of its recipe, unless the two found different things under a name that both read. It also spares
// a pinned trace if `look` shows that one of its other inputs is different now. And it overtakes
// each run of its task that started earlier. Finishing one of those looks at nothing.
pub fn Record.finish<E>(edit self, take run: Run, look: fn(Str) -> Fingerprint? fails E) -> Outcome
    fails E {
  spec is_overtaken = (old self).has_overtaken(old run)

  claim is_overtaken == (succeeds and result is :overtaken)
  claim @last_forced((old run).task)
    == if succeeds and result is :recorded and (old run).reasons.has(:forced) {
      (old run).number
    } else {
      (old self).last_forced((old run).task)
    }

  claim if succeeds and not is_overtaken {
    (result is :recorded) == ((old run).conflicts.is_empty() and finds_all(look, (old run).inputs))
  }

  claim if succeeds and result is :recorded {
    @traces((old run).task).first() is some(trace)
      and trace.recipe == (old run).recipe
      and identical(trace.inputs, (old run).inputs)
      and identical(trace.outputs, (old run).outputs)
      and @goes_by((old run).task, trace)
  } else {
    @has_traces_of(old self) and @adds_attempt(old run, old self)
  }

  claim if succeeds and result is :recorded {
    adds_first(
      @traces((old run).task),
      (old self).traces((old run).task),
      (old run).reasons.has(:forced),
      @max_traces,
      look,
    )
  }

  claim @differs_only_in((old run).task, old self)
  claim @notes_outputs_of(old run, old self)

  claim if succeeds and result is :discarded(changes) {
    changes.size > 0 and every change in changes {
      (old run).conflicts.values().has(change) or is_change_of(change, (old run).inputs, look)
    }
  }

  claim is_overtaken or @why_last_ran((old run).task) == (old run).reasons
  claim if is_overtaken {
    @has_last_run_of((old run).task, old self)
  } else if fails {
    @setback((old run).task) == :unfinished
  } else if result is :discarded(changes) {
    @setback((old run).task) == :inputs_changed(changes)
  } else {
    @setback((old run).task) is none
  }

  // It can't be recorded, so it ends as if it had failed.
  if @has_overtaken(run) {
    @abandon(take run)
    return :overtaken
  }

  changes = runs.changed_midway(run, look) catch e {
    @end_without_trace(run, :unfinished)
    fail e
  }

  if not changes.is_empty() {
    @end_without_trace(run, :inputs_changed(changes))
    return :discarded(changes)
  }

  @end_with_trace(take run, look)
  :recorded
}

// Ends a run that failed. The task's earlier traces are still good.
pub fn Record.abandon(edit self, take run: Run) {
  claim @has_traces_of(old self) and @differs_only_in((old run).task, old self)
  claim @notes_outputs_of(old run, old self) and @adds_attempt(old run, old self)
  claim if (old self).has_overtaken(old run) {
    @has_last_run_of((old run).task, old self)
  } else {
    @setback((old run).task) == :failed and @why_last_ran((old run).task) == (old run).reasons
  }

  @end_without_trace(run, :failed)
}

// ## Leftovers

// Lists the outputs that are still there, though none of `tasks` produces them. Pass every task
// that exists, and not just those that were built this time. Call it after the runs have ended.
// One on which `look` fails is listed as unchecked, and is still remembered.
pub fn Record.leftovers<E>(
  edit self,
  tasks: [Text],
  look: fn(Str) -> Fingerprint? fails E,
) -> Leftovers {
  claim every name in result.names() {
    (old @written).has(name) and every task in tasks {
      not (@traces(task).first() is some(trace) and trace.outputs.get(name) is some(some(_)))
    }
  }

  claim every name: Text {
    if (old self).is_stray(name, tasks) {
      sorts_out(result, @written, name, (old @written)[name], (old self).is_read(name, tasks), look)
    } else {
      passes_over(result, @written, name, old @written)
    }
  }

  claim identical(self, Record { ..old self, written: @written })

  sweep(edit @written, @produced_by(tasks), @outputs_read_by(tasks), look)
}

// Stops listing a leftover until a task produces it again. Call it for one that's meant to stay,
// and for each that you remove, or a file that someone then puts there may be listed in its place.
pub fn Record.disown(edit self, name: Str) {
  claim identical(self, Record { ..old self, written: @written })
  claim not @written.has(name)
  claim every other: Text {
    other == name or @written.get(other) == (old @written).get(other)
  }

  @written.swap_remove(name)
}

// ## Pins

// Pins the trace that a task used most recently, so that the limit never drops it. Returns false if
// the task has no trace. A run that replaces a pinned trace takes over its pin.
pub fn Record.pin(edit self, task: Str) -> Bool {
  claim result == ((old self).traces(task).size > 0)
  claim pins_first(@traces(task), (old self).traces(task))
    and @differs_only_in_traces(task, old self)
  claim result or identical(self, old self)

  edit known = @histories.get(task) else return false
  known.pin()
}

// Takes off all of a task's pins, and drops any traces that are then over the limit.
pub fn Record.unpin(edit self, task: Str) {
  claim unpins(@traces(task), (old self).traces(task).first_items(@max_traces))
  claim @differs_only_in_traces(task, old self)

  edit known = @histories.get(task) else return
  known.unpin(@max_traces)
}

// Returns a task's pinned traces, with the one that it used most recently first. Keep a copy of
// each of their outputs, or they can't be restored.
pub fn Record.pinned_traces(self, task: Str) -> List<Trace> {
  claim identical(result, pinned(@traces(task)))

  @traces(task).filter(trace => trace.is_pinned)
}

// ## Showing and trimming what's remembered

// Lists every task that the record knows of.
pub fn Record.tasks(self) -> List<Text> { @histories.keys().sorted() }

// Returns a task's traces, with the one that it used most recently first.
pub fn Record.traces(self, task: Str) -> [Trace] { @history(task).traces }

// Returns the reasons that a task's latest run was started for, or none if it never ran.
pub fn Record.why_last_ran(self, task: Str) -> Reasons? { @histories.get(task)?.last_reasons }

// Drops a task's reasons and traces, pinned or not. Its outputs count as leftovers until it has run
// again, so to have it done again, force it instead.
pub fn Record.forget(edit self, task: Str) {
  claim not @histories.has(task) and @differs_only_in(task, old self)
  claim identical(@written, old @written)

  @histories.swap_remove(task)
}

// Changes how many unpinned traces each task keeps, and drops any that are over the new limit.
pub fn Record.set_max_traces(edit self, max_traces: TraceLimit) {
  claim @max_traces == max_traces and identical(@written, old @written)
  claim every task: Text {
    identical(@traces(task), within((old self).traces(task), max_traces))
      and @has_names_of(task, old self)
      and @has_last_run_of(task, old self)
  }

  for _, edit known in @histories {
    invariant every task: Text {
      if (old @histories).get(task) is some(before) {
        @histories.get(task) is some(now)
          and if _rest.has(task) {
            identical(now, before)
          } else {
            now.is_trimmed(before, max_traces)
          }
      } else {
        not @histories.has(task)
      }
    }

    known.trim(max_traces)
  }

  @max_traces = max_traces
}

// ## Saving

// Exports the whole record, for the caller to keep until its next start.
pub fn Record.to_bytes(self) -> List<u8> { checksum.wrap(bytes.encode(self)) }

pub fn Record.from_bytes(saved: [u8]) -> Record fails LoadError {
  body = checksum.unwrap(saved) else fail :damaged
  bytes.try_decode<Record>(body) else fail :incompatible
}

// A restart gives an equal record. But `==` ignores the order of a trace's inputs and outputs,
// which answers and looks follow, so it's also a copy, which has the same entries in the same
// order.
pub proof fn restart_keeps_order(record: Record) {
  claim Record.from_bytes(record.to_bytes()) == record
  claim bytes.is_copy(Record.from_bytes(record.to_bytes()), record)
}

// ## Helpers

// A saved history must have a reason for its last run, so this has one, though there was no run.
// Nothing shows it, since `why_last_ran` doesn't come here.
const no_history = History.new([:no_trace])

// A task that the record doesn't know reads as one with an empty history. Only a run adds a task,
// so a call that edits a history gets it from `histories`, and does nothing if there's none.
internal fn Record.history(self, task: Str) -> read History { @histories.get(task) else no_history }

fn Record.last_forced(self, task: Str) -> Int { @history(task).last_forced }

internal fn Record.has_overtaken(self, run: Run) -> Bool { run.number <= @last_forced(run.task) }

fn Record.decision(self, task: Str, take chosen: Choice) -> Decision {
  match take chosen {
    :skip(_) => :skip
    :restore(_, changes) => :restore(changes)
    :run(reasons) => :run(@history(task).with_setback(reasons))
  }
}

// Makes a run the one that explanations speak of. This adds its task if that's new, or was
// forgotten while the run was open.
fn Record.set_last_run(edit self, run: Run, take setback: Setback?) {
  edit known = @histories.get_or_insert(run.task, History.new(run.reasons))
  known.last_reasons = run.reasons
  known.setback = setback
}

// Ends a run by making it its task's latest trace.
fn Record.end_with_trace<E>(edit self, take run: Run, look: fn(Str) -> Fingerprint? fails E) {
  @set_last_run(run, setback: none)
  note_run(edit @written, run)
  trace = Trace { recipe: run.recipe, inputs: run.inputs, outputs: run.outputs }
  is_forced = run.reasons.has(:forced)
  edit known = @histories[run.task]
  known.add(trace, is_forced, limit: @max_traces, look)
  if is_forced { known.last_forced = run.number }
}

// Ends a run that leaves no trace. What it wrote is out there all the same, and what it read shows
// which tasks have to come before its own. If it was overtaken, it isn't its task's last run.
fn Record.end_without_trace(edit self, run: Run, take setback: Setback) {
  claim @has_traces_of(old self) and @differs_only_in(run.task, old self)
  claim @last_forced(run.task) == (old self).last_forced(run.task)
  claim notes_run(@written, old @written, run) and @adds_attempt(run, old self)
  claim if (old self).has_overtaken(run) {
    @has_last_run_of(run.task, old self)
  } else {
    @setback(run.task) == old setback and @why_last_ran(run.task) == run.reasons
  }

  if not @has_overtaken(run) { @set_last_run(run, setback) }
  note_run(edit @written, run)
  @histories[run.task].add_attempt(run.inputs, run.outputs)
}

fn Record.produced_by(self, tasks: [Text]) -> Set<Text> {
  claim every name: Text {
    result.has(name) == any task in tasks { @produces(task, name) }
  }

  var produced = Set<Text>()
  for task in tasks { produced.add_all(@history(task).produces) }
  produced
}

// Most inputs are sources, which can't be leftovers, so those aren't gathered.
fn Record.outputs_read_by(self, tasks: [Text]) -> Set<Text> {
  claim every name: Text {
    result.has(name) == (@written.has(name) and @is_read(name, tasks))
  }

  var names = Set<Text>()
  for task in tasks {
    latest = @traces(task).first() else continue
    for name, found in latest.inputs {
      if found is not none and @written.has(name) { names.add(name) }
    }
  }

  names
}
