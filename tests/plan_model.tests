// Plans random projects, and compares each plan with a plain model of the rules. Then it carries
// the plan out, to see that it comes true.
import random
import remembered { Action, Clash, Decision, Plan, Record, Step, Task, Trace }

const task_names: List<Text> = ["t0", "t1", "t2", "t3", "t4", "t5", "t6", "t7"]
const file_names: List<Text> = ["j", "i", "h", "g", "f", "e", "d", "c", "b", "a"]

type Unreadable {}

// A name that's missing from `present` can't be checked.
type Files { present: Map<Text, Text?> }

fn Files.look(self, name: Str) -> Text? { @present.get(name) else fail Unreadable {} }

type Project {
  rng: random.Rng,
  record: Record = Record.new(max_traces: 3),
  files: Files = Files { present: Map() },
  // What each task's failed or discarded runs have left since it last used a trace.
  left: Map<Text, List<Text>> = Map(),
  // What those runs read.
  tried: Map<Text, List<Text>> = Map(),
}

// Whether there's a copy depends on both arguments, and never changes.
fn has_copy(name: Str, fingerprint: Str) -> Bool { name > "c" or fingerprint == "1" }

fn Project.any_of(edit self, names: [Text]) -> Text { names[@rng.below(names.size)] }

fn Project.any_content(edit self) -> Text? {
  if @rng.below(5) == 0 { none } else { "{1 + @rng.below(2)}" }
}

fn Project.disturb(edit self, name: Str) {
  if @rng.below(12) == 0 {
    @files.present.swap_remove(name)
  } else {
    @files.present[name] = @any_content()
  }
}

// Runs a task that reads and writes a few names at random. Neighboring tasks favor the same names,
// so that a project can have several cycles.
fn Project.run(edit self, number: Size) {
  task = task_names[number]
  var names = copy if @rng.below(4) == 0 {
    file_names[..]
  } else {
    file_names[number / 4 * 5..][..5]
  }

  @rng.shuffle(edit names)
  var run = @record.start(task, if @rng.below(12) == 0 { "old" } else { "r" }, [:no_trace])
  for name in names[..@rng.below(5)] {
    run.read(name, @files.look(name) catch _ { continue })
  }

  for name in names.last_items(@rng.below(4)) {
    content = @any_content()
    @files.present[name] = content
    run.wrote(name, content)
  }

  @left.get_or_insert(task, []).extend(run.outputs.filter((_, it) => it is not none).keys())
  @tried.get_or_insert(task, []).extend(run.inputs.keys())
  if @rng.below(8) == 0 { return @record.abandon(take run) }
  if @record.finish(take run, name => @files.look(name)) is :recorded { @note_use(task) }
}

fn Project.note_use(edit self, task: Str) {
  @left.swap_remove(task)
  @tried.swap_remove(task)
}

fn Project.decide(edit self, task: Task) -> Decision {
  decision = @record.decide(task.name, task.recipe, name => @files.look(name), has_copy)
  if decision is not :run(_) { @note_use(task.name) }
  if decision is :restore(changes) {
    for change in changes { @files.present[change.name] = change.recorded }
  }

  decision
}

fn Project.any_tasks(edit self) -> List<Task> {
  var names = task_names
  @rng.shuffle(edit names)
  names[@rng.below(3)..].map(name => Task { name, recipe: "r", is_forced: @rng.below(15) == 0 })
}

// The model starts here.
fn Project.reads(self, task: Task) -> List<Text> {
  @record.traces(task.name).first_items(1).flat_map(trace => trace.inputs.keys())
    + (@tried.get(task.name) else [])
}

fn Project.writes(self, task: Task) -> List<Text> {
  @record.traces(task.name).first_items(1).flat_map(trace => trace.outputs.keys())
    + (@left.get(task.name) else [])
}

fn Project.needs(self, task: Task, other: Task) -> Bool {
  task != other and @reads(task).any(name => @writes(other).has(name))
}

// The task itself, and all that it needs, directly or through others.
fn Project.reached(self, task: Task, tasks: [Task]) -> List<Task> {
  var reached: List<Task> = [task]
  while tasks.first_where(it => not reached.has(it) and reached.any(from => @needs(from, it)))
      is some(next) {
    reached.push(next)
  }

  reached
}

fn Project.group(self, task: Task, tasks: [Task]) -> List<Task> {
  reached = @reached(task, tasks)
  tasks.filter(other => reached.has(other) and @reached(other, tasks).has(task))
}

fn Project.place(self, task: Task, tasks: [Task], edit placed: List<List<Task>>) {
  if placed.any(group => group.has(task)) { return }
  group = @group(task, tasks)
  for other in tasks {
    if not group.has(other) and group.any(member => @needs(member, other)) {
      @place(other, tasks, edit placed)
    }
  }

  placed.push(group)
}

fn Project.unsettles(self, step: Step, name: Str) -> Bool {
  step.action is :run(_) | :wait(_)
    and (@writes(step.task).has(name)
      or @record.traces(step.task.name).any(trace => trace.outputs.has(name)))
}

fn names_in(trace: Trace) -> List<Text> { trace.inputs.keys() + trace.outputs.keys() }

fn Project.action(self, task: Task, earlier: [Step]) -> Action {
  if task.is_forced { return :run([:forced]) }
  unsettled = file_names.filter(name => earlier.any(step => @unsettles(step, name)))
  var files = @files
  for step in earlier {
    :restore(changes) = step.action else continue
    for change in changes { files.present[change.name] = change.recorded }
  }

  // An unsettled name matches nothing, just like one that can't be checked.
  files.present.retain((name, _) => not unsettled.has(name))
  today = @record.preview(task.name, task.recipe, name => files.look(name), has_copy)
  possible = @record.traces(task.name).filter(
    trace => trace.recipe == task.recipe
      and trace.inputs.all((name, it) => unsettled.has(name) or files.present.get(name) == some(it))
  )

  awaited = earlier.filter(step => possible.flat_map(names_in).any(name => @unsettles(step, name)))
  match today {
    :skip => :skip
    _ if not awaited.is_empty() => :wait(awaited.map(step => step.task.name))
    :restore(changes) => :restore(changes)
    :run(reasons) =>
      :run(reasons.filter(it => it is not :unchecked(name) or not unsettled.has(name)))
  }
}

fn Project.expected(self, tasks: [Task]) -> Plan {
  var groups = List<List<Task>>(), steps = List<Step>()
  for task in tasks { @place(task, tasks, edit groups) }
  ordered = groups.flat_map(group => group)
  for task in ordered { steps.push(Step { task, action: @action(task, steps) }) }
  writers = file_names.sorted().map(name => Clash {
    name,
    tasks: ordered.filter(task => @writes(task).has(name)).map(task => task.name),
  })

  Plan {
    steps,
    cycles: groups.filter(group => group.size > 1).map(group => group.map(task => task.name)),
    clashes: writers.filter(clash => clash.tasks.size > 1),
  }
}

fn Project.plan(self, tasks: [Task]) -> Plan {
  var looked = Set<Text>()
  @record.plan(tasks, name => {
    expect looked.add(name)
    @files.look(name)
  }, has_copy)
}

// Each run does anything at all to the names that its step made unsettled.
fn Project.carry_out(edit self, plan: Plan) {
  for step in plan.steps {
    unsettled = file_names.filter(name => @unsettles(step, name))
    decision: Decision = if step.task.is_forced { :run([:forced]) } else { @decide(step.task) }
    match step.action {
      :skip => expect decision == :skip
      :restore(changes) => expect decision == :restore(changes)
      :run(planned) => expect decision is :run(reasons) and planned.all(it => reasons.has(it))
      :wait(_) => {}
    }

    if decision is not :run(_) { continue }
    for name in unsettled {
      if @rng.below(2) == 0 { @disturb(name) }
    }
  }
}

fn kinds_in(plan: Plan) -> List<Text> {
  steps: List<Text> = plan.steps.map(step => match step.action {
    :skip => "skip"
    :restore(_) => "restore"
    :run(reasons) if reasons.any(it => it is :unchecked(_)) => "unchecked"
    :run(reasons) if reasons.any(it => it is :output_lost(_)) => "lost"
    :run(_) => "run"
    :wait(tasks) => if tasks.size > 1 { "wait for several" } else { "wait" }
  })

  steps + plan.cycles.map(_ => "cycle") + plan.clashes.map(_ => "clash")
}

test "a plan agrees with a plain model, and comes true" {
  var project = Project { rng: random.new(1) }, met = Map<Text, Int>()
  for _ in 0..10_000 {
    for _ in 0..project.rng.below(6) { project.run(project.rng.below(task_names.size)) }
    for _ in 0..project.rng.below(3) { project.disturb(project.any_of(file_names)) }
    tasks = project.any_tasks()
    before = project.record.to_bytes()
    plan = project.plan(tasks)
    expect project.record.to_bytes() == before
    expect plan == project.expected(tasks)
    for kind in kinds_in(plan) { met.increment(kind) }
    if plan.cycles.size > 1 { met.increment("several cycles") }
    project.carry_out(plan)
  }

  // It met every kind of answer often, so it tested them.
  expect met.size == 10
  for _, count in met { expect count > 50 }
}

test "pinning changes no plan, and a plan still agrees and comes true with many traces pinned" {
  var project = Project { rng: random.new(2) }
  for _ in 0..2_000 {
    for _ in 0..project.rng.below(6) { project.run(project.rng.below(task_names.size)) }
    project.disturb(project.any_of(file_names))
    if project.rng.below(8) == 0 { project.record.unpin(project.any_of(task_names)) }
    tasks = project.any_tasks()
    plan = project.plan(tasks)
    _ = project.record.pin(project.any_of(task_names))
    expect project.plan(tasks) == plan and plan == project.expected(tasks)
    project.carry_out(plan)
  }

  expect task_names.any(task => project.record.traces(task).size > project.record.max_traces)
}
