// What a pin keeps, and that it changes no answer.
part of proved

// Says that a trace could be of the inputs that a run met, for all that can be seen once it has
// written these outputs.
spec fn World.may_have_held(self, inputs: Contents, outputs: Contents) -> Bool {
  every name, recorded in inputs {
    @unreadable.has(name) or outputs.has(name) or @present.get(name) == recorded
  }
}

// The harm that pins guard against: a later run, however it ends, loses a pinned result. One only
// goes if that run has done it again, and is now pinned in its place.
pub fn run_past_a_pin(world: World, edit record: Record, take run: Run, kept: Trace) -> Outcome {
  spec task = (old run).task

  claim if kept.is_pinned and any trace in (old record).traces(task) { identical(trace, kept) } {
    (any trace in record.traces(task) { identical(trace, kept) })
      or (record.traces(task).first() is some(heir)
        and heir.is_pinned
        and heir.recipe == kept.recipe
        and if (old run).reasons.has(:forced) {
          world.may_have_held(kept.inputs, heir.outputs)
        } else {
          heir.inputs == kept.inputs
        })
  }

  // No run makes a pin out of nothing.
  claim if every trace in (old record).traces(task) { not trace.is_pinned } {
    every trace in record.traces(task) { not trace.is_pinned }
  }

  finish_in(world, edit record, take run)
}

// This is the rule on pins, for a decision about any task. The answer after pinning is a right one
// for the record as it was before.
fn decide_after_pinning<E>(
  edit record: Record,
  pinned: Str,
  task: Str,
  recipe: Str,
  look: fn(Str) -> Fingerprint? fails E,
  has_copy: fn(Str, Str) -> Bool fails E,
) -> Decision fails E {
  claim if succeeds { (old record).justifies(result, task, recipe, look, has_copy) }

  spec before = record.traces(task)
  _ = record.pin(pinned)
  spec past = record.traces(task)
  decision = record.decide(task, recipe, look, has_copy)
  prove past.size == before.size and every at in 0..past.size { is_same_run(past[at], before[at]) }
  prove every at in 0..past.size {
    is_repeated(past[at], recipe, look) == is_repeated(before[at], recipe, look)
  }

  prove every at in 0..past.size {
    is_first_repeated(past, at, recipe, look) == is_first_repeated(before, at, recipe, look)
  }

  prove if decision is :run(reasons) { is_complete(reasons, before, recipe, look, has_copy) }
  prove if decision is :run(reasons) {
    every why in reasons {
      why is :last_run(_) or is_borne_out(why, before, recipe, look, has_copy)
    }
  }

  decision
}

pub fn decide_after_pinning_in(
  world: World,
  edit record: Record,
  pinned: Str,
  task: Str,
  recipe: Str,
) -> Decision {
  decide_after_pinning(
    edit record,
    pinned,
    task,
    recipe,
    name => world.look(name),
    (name, it) => world.has_copy(name, it),
  )
}

// This is the rule on pins, for leftovers.
pub fn leftovers_around_pinning(
  world: World,
  edit record: Record,
  pinned: Str,
  tasks: [Text],
) -> (Leftovers, Leftovers) {
  claim every name: Text {
    result.0.untouched.has(name) == result.1.untouched.has(name)
      and result.0.still_read.has(name) == result.1.still_read.has(name)
      and result.0.edited.has(name) == result.1.edited.has(name)
      and result.0.unchecked.has(name) == result.1.unchecked.has(name)
  }

  var unpinned = copy record
  _ = record.pin(pinned)
  (leftovers_in(world, edit unpinned, tasks), leftovers_in(world, edit record, tasks))
}
