// Runs a large project through the built package, and prints how long each stage takes. Work that
// grew with the square of the tasks or of one task's inputs wouldn't end in time.
import remembered { Fingerprint, Record, Task }

// Every name has a fingerprint of SHA-256's length, which changes from one edition to the next.
fn look(name: Str, edition: Int) -> Fingerprint? { "{edition} {name}".pad_end(64) }

type Unreadable {}

fn unreadable(_name: Str) -> Fingerprint? { fail Unreadable {} }

fn input_of(task: Str, n: Int) -> Text { "src/{task}/{n}.txt" }

fn build(edit record: Record, tasks: [Text], inputs: Int, edition: Int) -> Int {
  var runs = 0
  for task in tasks {
    :run(reasons) =
      record.decide(task, "r", name => look(name, edition), (_, _) => true) else continue
    var run = record.start(task, "r", reasons)
    for n in 0..inputs {
      run.read(input_of(task, n), look(input_of(task, n), edition))
    }

    run.wrote("out/{task}", look("out/{task}", edition))
    if record.finish(take run, name => look(name, edition)) is :recorded { runs += 1 }
  }

  runs
}

fn stage(title: Str, work: fn() -> Bool) {
  started = Clock.monotonic()
  if not work() { panic("a stage gave the wrong answer") }
  Console.print("  {title}: {(Clock.monotonic() - started).ms()} ms")
}

fn try_project(task_count: Int, inputs: Int) {
  Console.print("{task_count} tasks of {inputs} inputs")
  tasks = List.filled_by(task_count, n => "task{n}")
  var record = Record.new(), saved = List<u8>()
  stage("8 full builds", () => {
    for edition in 0..8 {
      if build(edit record, tasks, inputs, edition) != task_count { return false }
    }

    true
  })

  stage("save", () => {
    saved = record.to_bytes()
    true
  })

  stage("load {saved.size} bytes", () => {
    record = Record.from_bytes(saved) catch _ { return false }
    true
  })

  stage("skip by the latest trace", () => build(edit record, tasks, inputs, 7) == 0)
  stage("skip by the oldest trace", () => build(edit record, tasks, inputs, 0) == 0)
  stage("leftovers", () => record.leftovers([], name => look(name, 0)).untouched.size == task_count)
  stage("no leftovers", () => record.leftovers(tasks, name => look(name, 0)).untouched.is_empty())
  stage("unchecked leftovers", () => record.leftovers([], unreadable).unchecked.size == task_count)
  stage("unchecked inputs", () => tasks.all(task => {
    decision = record.decide(task, "r", unreadable, (_, _) => true) catch _ { return false }
    decision is :run(reasons) and reasons.size == inputs
  }))

  // Only the last input is read, which leaves the most to compare with each older trace.
  stage("forced runs", () => tasks.all(task => {
    var run = record.start(task, "r")
    last = input_of(task, inputs - 1)
    run.read(last, look(last, 0))
    record.finish(take run, name => look(name, 0)) is :recorded and record.traces(task).size == 8
  }))

  // The latest trace is now the forced run's, so this builds a whole one to pin.
  stage("build and pin", () => {
    build(edit record, tasks, inputs, 8) == task_count and tasks.all(task => record.pin(task))
  })

  stage("lower the limit", () => {
    record.set_max_traces(1)
    tasks.all(task => record.traces(task).size == 2 and record.pinned_traces(task).size == 1)
  })

  // The run reads nothing, and only the pinned trace's last input differs, so all are looked at.
  stage("forced runs past a pin", () => tasks.all(task => {
    last = input_of(task, inputs - 1)
    run = record.start(task, "r")
    record.finish(take run, name => look(name, if name == last { 9 } else { 8 })) is :recorded
      and record.traces(task) is [forced, spared]
      and spared.is_pinned
      and not forced.is_pinned
  }))

  stage("unpin", () => tasks.all(task => {
    record.unpin(task)
    record.traces(task).size == 1
  }))
}

// Nothing limits a task's pins, and each decision and run goes through all its traces.
fn try_pins(count: Int) {
  Console.print("1 task with {count} pins")
  var record = Record.new()
  stage("build and pin each", () => {
    for edition in 0..count {
      if build(edit record, ["task"], 20, edition) != 1 or not record.pin("task") { return false }
    }

    record.pinned_traces("task").size == count
  })

  stage("skip by the oldest trace", () => build(edit record, ["task"], 20, 0) == 0)
  stage("unpin", () => {
    record.unpin("task")
    record.traces("task").size == 8
  })
}

// Each task's slow run moves all its inputs, and is overtaken.
fn try_spoiled_runs(task_count: Int, inputs: Int) {
  Console.print("{task_count} tasks that move {inputs} inputs")
  tasks = List.filled_by(task_count, n => Task { name: "task{n}", recipe: "r" })
  var record = Record.new()
  stage("overtake", () => {
    for at, task in tasks {
      var slow = record.start(task.name, task.recipe, [:no_trace])
      slow.read("out/task{at + 1}/0", none)
      for n in 0..inputs {
        slow.read(input_of(task.name, n), "mine")
        slow.wrote(input_of(task.name, n), none)
        slow.wrote("out/{task.name}/{n}", "mine")
      }

      forced = record.start(task.name, task.recipe)
      if record.finish(take forced, _ => none) is not :recorded { return false }
      if record.finish(take slow, _ => none) is not :overtaken { return false }
    }

    true
  })

  stage("no leftovers", () => record.leftovers([], _ => "mine").untouched.is_empty())
  stage("plan", () => {
    plan = record.plan(tasks, _ => none, (_, _) => true) catch _ { return false }
    plan.steps.map(step => step.task) == tasks.reversed()
  })
}

fn main() {
  try_project(10_000, 20)
  try_project(1, 200_000)
  try_pins(2_000)
  try_spoiled_runs(10_000, 20)
  try_spoiled_runs(1, 200_000)
}
