// What a decision can rest on.
part of proved

pub fn decide_in(world: World, edit record: Record, task: Str, recipe: Str) -> Decision {
  // This is the rule on skips, in terms that share nothing with the package's own claims.
  claim if succeeds {
    (result is :skip) == any trace in (old record).traces(task) {
      trace.recipe == recipe and world.holds(trace.inputs) and world.holds(trace.outputs)
    }
  }

  // Whatever can't be looked at, there's an answer.
  claim if world.unreadable_copies.is_empty() { succeeds }

  // The harm behind the rule on unchecked names: that answer takes something on trust.
  claim if succeeds and result is not :run(_) {
    record.traces(task).first() is some(used) and every name in world.unreadable {
      not used.inputs.has(name) and not used.outputs.has(name)
    }
  }

  decision =
    record.decide(task, recipe, name => world.look(name), (name, it) => world.has_copy(name, it))
  prove if decision is not :run(_) {
    record.traces(task).first() is some(used) and world.holds(used.inputs)
  }

  prove if decision is not :run(_) {
    every name, _ in record.traces(task)[0].outputs { not world.unreadable.has(name) }
  }

  decision
}

pub fn preview_in(world: World, record: Record, task: Str, recipe: Str) -> Decision {
  claim if world.unreadable_copies.is_empty() { succeeds }

  record.preview(task, recipe, name => world.look(name), (name, it) => world.has_copy(name, it))
}

// The harm behind the rule on absence: every trace saw nothing where there's now something.
pub fn decide_after_appearance(
  world: World,
  edit record: Record,
  task: Str,
  recipe: Str,
  name: Str,
) -> Decision {
  claim if succeeds
      and world.present.has(name)
      and (old record).traces(task).all(trace => trace.inputs.get(name) is some(none)) {
    result is :run(_)
  }

  decide_in(world, edit record, task, recipe)
}
