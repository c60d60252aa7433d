// Works out what each task of a plan will do, as things will be after the earlier steps.
import ./choice { choose }
import ./history { History }
import ./reason { Reason, Reasons }
import ./trace { Change, Contents, Fingerprint, Survey, Trace }

pub data Task { name: Text, recipe: Fingerprint, is_forced: Bool = false }

// A task waits if what it has to do depends on what these earlier tasks will write.
pub type Action = skip | restore(List<Change>) | run(Reasons) | wait(List<Text>)

pub data Step { task: Task, action: Action }

// The names that earlier steps may change, each with the positions of those steps.
type Unsettled = Map<Text, List<Size>>

pub type Forecast {
  pub readonly steps: List<Step>,
  restored: Contents,
  unsettled: Unsettled,
  survey: Survey,
}

pub fn Forecast.new() -> Forecast {
  Forecast { steps: [], restored: Map(), unsettled: Map(), survey: Survey.new() }
}

// Adds the next task's step.
pub fn Forecast.add<E>(
  edit self,
  task: Task,
  known: History,
  look: fn(Str) -> Fingerprint? fails E,
  has_copy: fn(Str, Str) -> Bool fails E,
) fails E {
  action = foresee(
    edit @survey,
    task,
    known,
    @unsettled,
    @steps,
    name => if @restored.get(name) is some(restored) { restored } else { look(name) },
    has_copy,
  )

  match action {
    :skip => {}
    :restore(changes) => for change in changes {
      @restored[change.name] = change.recorded
      @survey.forget(change.name)
    }
    :run(_) | :wait(_) => for name in known.may_write() {
      @unsettled.get_or_insert(name, []).push(@steps.size)
    }
  }

  @steps.push(Step { task, action })
}

// `look` answers as it will after the earlier steps, for a name that isn't unsettled.
fn foresee<E>(
  edit survey: Survey,
  task: Task,
  known: History,
  unsettled: Unsettled,
  earlier: [Step],
  look: fn(Str) -> Fingerprint? fails E,
  has_copy: fn(Str, Str) -> Bool fails E,
) -> Action fails E {
  if task.is_forced { return :run([:forced]) }

  var awaited = Set<Text>()
  for trace in known.traces {
    if trace.recipe != task.recipe { continue }
    names = unsettled_in(trace, unsettled)
    if names.is_empty() {
      if survey.matches(trace.inputs, look) and survey.matches(trace.outputs, look) { return :skip }
    } else if survey.matches(trace.inputs.filter((name, _) => not unsettled.has(name)), look) {
      awaited.extend(names)
    }
  }

  if not awaited.is_empty() { return :wait(unsettlers(awaited, unsettled, earlier)) }

  // Each trace with an unsettled name is ruled out, so such a name can only show in the reasons.
  match take choose(edit survey, known.traces, task.recipe, look, has_copy) {
    :skip(_) => :skip
    :restore(_, changes) => :restore(changes)
    :run(reasons) => :run(known.with_setback(reasons.filter(it => not is_in_doubt(it, unsettled))))
  }
}

fn unsettled_in(trace: Trace, unsettled: Unsettled) -> List<Text> {
  var names = List<Text>()
  for name, _ in trace.inputs {
    if unsettled.has(name) { names.push(name) }
  }

  for name, _ in trace.outputs {
    if unsettled.has(name) { names.push(name) }
  }

  names
}

// Lists the tasks that made any of these names unsettled, once each and in the plan's order.
fn unsettlers(names: Set<Text>, unsettled: Unsettled, earlier: [Step]) -> List<Text> {
  var positions = Set<Size>()
  for name in names { positions.extend(unsettled[name]) }
  positions.keys().sorted().map(at => earlier[at].task.name)
}

// Says that an earlier step may make a reason untrue.
fn is_in_doubt(reason: Reason, unsettled: Unsettled) -> Bool {
  match reason {
    :input_changed(change) => unsettled.has(change.name)
    :unchecked(name) => unsettled.has(name)
    :no_trace | :recipe_changed | :output_lost(_) | :last_run(_) | :forced => false
  }
}
