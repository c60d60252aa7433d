// Plans a whole build.
part of remembered

import printf { replace_control_chars }
import ./forecast as forecasts { Forecast }
import ./order as orders { Footprint, needs, order_of }
import ./outlook { Outlook, after_step, is_foreseen, sight, will_apply, will_apply_first }

pub type Action = forecasts.Action
pub type Step = forecasts.Step
pub type Task = forecasts.Task

// The clashes are sorted by name. All else is in the order in which to take the steps.
pub data Plan { steps: List<Step>, cycles: List<List<Text>>, clashes: List<Clash> }

// A name that several tasks write.
pub data Clash { name: Text, tasks: List<Text> }

// The first entry in a list of tasks that repeats an earlier one.
pub data RepeatedTask { name: Text }

pub RepeatedTask is Shown {
  fn text(self) -> Text {
    "the task {replace_control_chars(@name)} is listed more than once"
  }
}

// How a name will be after these steps, given how it is before them.
internal spec fn Record.after(self, steps: [Step], name: Str, before: Outlook) -> Outlook {
  last = steps.last() else return before
  after_step(
    last.action,
    @history(last.task.name),
    name,
    @after(steps[..steps.size - 1], name, before),
  )
}

// Says that a step is the right one, as things will be after the earlier ones.
spec fn Record.foresees<E>(
  self,
  step: Step,
  earlier: [Step],
  look: fn(Str) -> Fingerprint? fails E,
  has_copy: fn(Str, Str) -> Bool fails E,
) -> Bool {
  opaque
  is_foreseen(
    step.action,
    step.task,
    @history(step.task.name),
    name => @after(earlier, name, sight(name, look)),
    has_copy,
  )
}

spec fn Record.reads(self, task: Str, name: Str) -> Bool {
  @has_tried(task, name) or (@traces(task).first() is some(latest) and latest.inputs.has(name))
}

spec fn Record.writes(self, task: Str, name: Str) -> Bool {
  @produces(task, name) or (@traces(task).first() is some(latest) and latest.outputs.has(name))
}

internal spec fn Record.needs(self, task: Str, other: Str) -> Bool {
  any name: Text { @reads(task, name) and @writes(other, name) }
}

// Plans a whole build: the order of the tasks, and what each will do after those before it. It goes
// by past runs, so it can't foresee new reads or writes. It looks at each name once at most, and
// treats failures of `look` and `has_copy` as `decide` does.
pub fn Record.plan<E>(
  self,
  tasks: [Task],
  look: fn(Str) -> Fingerprint? fails E,
  has_copy: fn(Str, Str) -> Bool fails E,
) -> Plan fails E | RepeatedTask {
  claim if succeeds {
    every at, step in result.steps { @foresees(step, result.steps[..at], look, has_copy) }
  }

  claim (fails RepeatedTask)
    == any at, task in tasks { tasks[..at].any(it => it.name == task.name) }
  claim if fails { fails RepeatedTask or can_fail(has_copy) }
  claim if succeeds {
    every task in tasks {
      any step in result.steps { step.task == task }
    }
  }

  // No task comes before one that it needs, unless they share a cycle.
  claim if succeeds {
    every at, step in result.steps {
      every later in result.steps[at + 1..] {
        if @needs(step.task.name, later.task.name) {
          any cycle in result.cycles { cycle.has(step.task.name) and cycle.has(later.task.name) }
        }
      }
    }
  }

  if first_repeat(tasks) is some(name) { fail RepeatedTask { name } }
  footprints = tasks.map(task => @footprint(task.name))
  order = order_of(footprints)
  steps = @steps_for(order.turns.map(at => tasks[at]), look, has_copy)
  cycles = order.cycles.map(cycle => cycle.map(at => tasks[at].name))
  prove steps.size == order.turns.size
    and every at in 0..steps.size { steps[at].task == tasks[order.turns[at]] }
  prove every task in 0..tasks.size {
    every other in 0..tasks.size {
      if @needs(tasks[task].name, tasks[other].name) { needs(footprints, task, other) }
    }
  }

  prove every cycle in order.cycles {
    any named in cycles {
      every at in cycle { named.has(tasks[at].name) }
    }
  }

  Plan { steps, cycles, clashes: @clashes(steps) }
}

fn Record.steps_for<E>(
  self,
  tasks: [Task],
  look: fn(Str) -> Fingerprint? fails E,
  has_copy: fn(Str, Str) -> Bool fails E,
) -> List<Step> fails E {
  claim if fails { can_fail(has_copy) }
  claim if succeeds { result.map(step => step.task) == tasks }
  claim if succeeds {
    every at, step in result { @foresees(step, result[..at], look, has_copy) }
  }

  var forecast = Forecast.new()
  for at, task in tasks {
    invariant forecast.steps.map(step => step.task) == tasks[..at]
    invariant forecast.agrees_with(look)
    invariant every name: Text {
      forecast.outlook(name, look) == @after(forecast.steps, name, sight(name, look))
    }

    invariant every done in 0..at {
      @foresees(forecast.steps[done], forecast.steps[..done], look, has_copy)
    }

    spec before = forecast
    forecast.add(task, @history(task.name), look, has_copy)
    spec past = @history(task.name).traces
    prove every done in 0..=at { identical(forecast.steps[..done], before.steps[..done]) }
    prove every trace in past {
      will_apply(trace, task.recipe, name => before.outlook(name, look))
        == will_apply(trace, task.recipe, name => @after(before.steps, name, sight(name, look)))
    }

    prove every first in 0..past.size {
      will_apply_first(past, first, task.recipe, name => before.outlook(name, look))
        == will_apply_first(
          past,
          first,
          task.recipe,
          name => @after(before.steps, name, sight(name, look)),
        )
    }

    prove @foresees(forecast.steps[at], before.steps, look, has_copy)
  }

  forecast.steps
}

fn Record.clashes(self, steps: [Step]) -> List<Clash> {
  var writers = Map<Text, List<Text>>()
  for step in steps {
    for name in @history(step.task.name).writes() {
      writers.get_or_insert(name, []).push(step.task.name)
    }
  }

  writers.retain((_, tasks) => tasks.size > 1)
  writers.map((name, tasks) => Clash { name, tasks }).sorted_by(clash => clash.name[..])
}

fn first_repeat(tasks: [Task]) -> Text? {
  var listed = Set<Text>()
  for task in tasks {
    if not listed.add(task.name) { return task.name }
  }

  none
}

fn Record.footprint(self, task: Str) -> Footprint {
  claim every name: Text { result.reads.has(name) == @reads(task, name) }
  claim every name: Text { result.writes.has(name) == @writes(task, name) }

  known = @history(task)
  Footprint { reads: known.reads(), writes: known.writes() }
}
