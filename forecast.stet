// Works out what each task of a plan will do, as things will be after the earlier steps.
import ./choice { can_fail, choose }
import ./history { History }
import ./outlook {
  Outlook, after_step, is_clear, is_foreseen, is_ruled_out, is_skippable, sight, will_apply,
  will_apply_first, will_be_true,
}
import ./reason { Reason, Reasons }
import ./trace { Change, Contents, Fingerprint, Survey, Trace }

pub data Task { name: Text, recipe: Fingerprint, is_forced: Bool = false }

// A task waits if what it has to do depends on what these earlier tasks will write.
pub type Action = skip | restore(List<Change>) | run(Reasons) | wait(List<Text>)

pub data Step { task: Task, action: Action }

// The names that earlier steps may change, each with the positions of those steps.
type Unsettled = Map<Text, List<Size>>

pub type Forecast {
  pub readonly steps: List<Step>,
  restored: Contents,
  unsettled: Unsettled,
  survey: Survey,
}

pub fn Forecast.new() -> Forecast {
  Forecast { steps: [], restored: Map(), unsettled: Map(), survey: Survey.new() }
}

pub spec fn Forecast.agrees_with<E>(self, look: fn(Str) -> Fingerprint? fails E) -> Bool {
  @survey.agrees_after(@restored, look)
}

pub spec fn Forecast.outlook<E>(self, name: Str, look: fn(Str) -> Fingerprint? fails E) -> Outlook {
  if @unsettled.has(name) { return :unsettled }
  if @restored.get(name) is some(restored) { :found(restored) } else { sight(name, look) }
}

// Adds the next task's step.
pub fn Forecast.add<E>(
  edit self,
  task: Task,
  known: History,
  look: fn(Str) -> Fingerprint? fails E,
  has_copy: fn(Str, Str) -> Bool fails E,
) fails E {
  spec was_right = (old self).agrees_with(look)
  spec at = (old @steps).size

  claim if fails { can_fail(has_copy) }
  claim if succeeds {
    @steps.size == at + 1 and identical(@steps[..at], old @steps) and @steps[at].task == task
  }

  claim if was_right and succeeds {
    @agrees_with(look)
      and is_foreseen(
        @steps[at].action,
        task,
        known,
        name => (old self).outlook(name, look),
        has_copy,
      )
  }

  claim if succeeds {
    every name: Text {
      @outlook(name, look)
        == after_step(@steps[at].action, known, name, (old self).outlook(name, look))
    }
  }

  action = @foresee(task, known, look, has_copy)
  match action {
    :skip => {}
    :restore(changes) => for done, change in changes {
      invariant if was_right { @agrees_with(look) }
      invariant every name: Text {
        @restored.get(name)
          == if changes[..done].last_where(it => it.name == name) is some(last) {
            some(last.recorded)
          } else {
            (old @restored).get(name)
          }
      }

      @restored[change.name] = change.recorded
      @survey.forget(change.name)
    }
    :run(_) | :wait(_) => @unsettle(known.may_write())
  }

  @steps.push(Step { task, action })
}

// Notes that the next step may change these names.
fn Forecast.unsettle(edit self, names: Set<Text>) {
  claim every name: Text {
    @unsettled.has(name) == ((old @unsettled).has(name) or names.has(name))
  }

  for name in names { @unsettled.get_or_insert(name, []).push(@steps.size) }
}

fn Forecast.foresee<E>(
  edit self,
  task: Task,
  known: History,
  look: fn(Str) -> Fingerprint? fails E,
  has_copy: fn(Str, Str) -> Bool fails E,
) -> Action fails E {
  spec was_right = (old self).agrees_with(look)

  claim if fails { can_fail(has_copy) }
  claim if was_right and succeeds {
    @agrees_with(look)
      and is_foreseen(result, task, known, name => (old self).outlook(name, look), has_copy)
  }

  if task.is_forced { return :run([:forced]) }

  var awaited = Set<Text>()
  for at, trace in known.traces {
    invariant if was_right { @agrees_with(look) }
    invariant if was_right {
      every newer in known.traces[..at] {
        not is_skippable(newer, task.recipe, name => (old self).outlook(name, look))
      }
    }

    invariant if was_right {
      awaited.is_empty() == every newer in known.traces[..at] {
        is_clear(newer, name => (old self).outlook(name, look))
          or is_ruled_out(newer, task.recipe, name => (old self).outlook(name, look))
      }
    }

    if trace.recipe != task.recipe or not @may_match(trace.inputs, look) { continue }
    names = @unsettled_in(trace.inputs) + @unsettled_in(trace.outputs)
    if names.is_empty() and @may_match(trace.outputs, look) { return :skip }
    awaited.extend(names)
  }

  if not awaited.is_empty() { return :wait(@unsettlers(awaited)) }
  @decide(task, known, look, has_copy)
}

// Decides as `Record.decide` does. Each trace with an unsettled name has been ruled out, so such a
// name can only show in the reasons.
fn Forecast.decide<E>(
  edit self,
  task: Task,
  known: History,
  look: fn(Str) -> Fingerprint? fails E,
  has_copy: fn(Str, Str) -> Bool fails E,
) -> Action fails E {
  spec was_right = (old self).agrees_with(look)
    and not task.is_forced
    and every trace in known.traces {
      is_clear(trace, name => (old self).outlook(name, look))
        or is_ruled_out(trace, task.recipe, name => (old self).outlook(name, look))
    }

  claim if fails { can_fail(has_copy) }
  claim if was_right and succeeds {
    @agrees_with(look)
      and is_foreseen(result, task, known, name => (old self).outlook(name, look), has_copy)
  }

  prove if was_right {
    every trace in known.traces {
      will_apply(trace, task.recipe, name => (old self).outlook(name, look))
        == (trace.recipe == task.recipe and every name, recorded in trace.inputs {
          look_after(@restored, name, look) returns found and found == recorded
        })
    }
  }

  chosen = choose(
    edit @survey,
    known.traces,
    task.recipe,
    name => look_after(@restored, name, look),
    has_copy,
  )
  match take chosen {
    :skip(_) => :skip
    :restore(_, changes) => :restore(changes)
    :run(reasons) => {
      prove if was_right {
        every why in reasons {
          is_in_doubt(why, @unsettled)
            or will_be_true(
              why,
              known,
              task.recipe,
              name => (old self).outlook(name, look),
              has_copy,
            )
        }
      }

      :run(known.with_setback(reasons.filter(it => not is_in_doubt(it, @unsettled))))
    }
  }
}

fn look_after<E>(
  restored: Contents,
  name: Str,
  look: fn(Str) -> Fingerprint? fails E,
) -> Fingerprint? fails E {
  if restored.get(name) is some(fingerprint) { fingerprint } else { look(name) }
}

// Says that all will be as recorded, apart from what's unsettled. It stops at the first mismatch.
fn Forecast.may_match<E>(
  edit self,
  contents: Contents,
  look: fn(Str) -> Fingerprint? fails E,
) -> Bool {
  claim if (old self).agrees_with(look) {
    @agrees_with(look)
      and result == every name, recorded in contents {
        (old self).outlook(name, look) is :unsettled
          or (old self).outlook(name, look) == :found(recorded)
      }
  }

  for name, recorded in contents {
    if @unsettled.has(name) { continue }
    if not @survey.has(name, recorded, it => look_after(@restored, it, look)) { return false }
  }

  true
}

fn Forecast.unsettled_in(self, contents: Contents) -> List<Text> {
  claim result.is_empty() == every name, _ in contents { not @unsettled.has(name) }

  contents.filter_map((name, _) => if @unsettled.has(name) { name } else { none })
}

// Lists the tasks that made any of these names unsettled, once each and in the plan's order.
fn Forecast.unsettlers(self, names: Set<Text>) -> List<Text> {
  var positions = Set<Size>()
  for name in names { positions.extend(@unsettled[name]) }
  positions.keys().sorted().map(at => @steps[at].task.name)
}

// Says that an earlier step may make a reason untrue.
fn is_in_doubt(reason: Reason, unsettled: Unsettled) -> Bool {
  match reason {
    :input_changed(change) => unsettled.has(change.name)
    :unchecked(name) => unsettled.has(name)
    :no_trace | :recipe_changed | :output_lost(_) | :last_run(_) | :forced => false
  }
}
