// Plans projects of 10,000 tasks of 20 inputs, each with 8 traces, and prints how long each plan
// takes. That should be under a second.
import remembered { Fingerprint, Plan, Record, Task }

const task_count = 10_000

// Each task has 19 sources and an output, and there may be a header or a lock.
const name_count = task_count * 20 + 1

// In a chain, each task reads the output of the next in the list, so the search goes all the way
// down. A cycle runs the other way, and its ends are joined. In a fan, the first task reads every
// output. In a knot, every task reads and writes one name, so each needs all the others.
type Shape = chain | cycle | fan | knot

// Every name has a fingerprint of SHA-256's length, which changes from one edition to the next.
fn look(name: Str, edition: Int) -> Fingerprint? { "{edition} {name}".pad_end(64) }

fn inputs_of(task: Int, shape: Shape) -> List<Text> {
  shared: List<Text> = match shape {
    :chain => if task == task_count - 1 { ["header"] } else { ["out/{task + 1}"] }
    :cycle => ["out/{(task - 1).floor_mod(task_count)}"]
    :fan => if task == 0 { List.filled_by(task_count - 1, n => "out/{n + 1}") } else { ["header"] }
    :knot => ["lock"]
  }

  List.filled_by(19, n => "src/{task}/{n}.txt") + shared
}

fn record_of(tasks: [Task], shape: Shape) -> Record {
  var record = Record.new()
  for at, task in tasks {
    inputs = inputs_of(at, shape)
    for edition in 0..8 {
      var run = record.start(task.name, task.recipe)
      for name in inputs { run.read(name, look(name, edition)) }
      run.wrote("out/{at}", look("out/{at}", edition))
      if shape is :knot { run.wrote("lock", look("lock", edition)) }
      if record.finish(take run, name => look(name, edition)) is :discarded(_) {
        panic("nothing disturbed the run")
      }
    }
  }

  record
}

// The outputs are of the latest edition. But the last task's goes with the sources, since a cycle
// couldn't be restored otherwise.
fn stage(title: Str, record: Record, tasks: [Task], sources: Int, is_right: fn(Plan) -> Bool) {
  last = "out/{task_count - 1}"
  var looks = 0
  started = Clock.monotonic()
  plan = record.plan(
    tasks,
    name => {
      looks += 1
      look(name, if name.starts_with("out/") and name != last { 7 } else { sources })
    },
    (_, _) => true,
  )

  Console.print("  {title}: {(Clock.monotonic() - started).ms()} ms")
  if looks > name_count { panic("a name was looked at twice") }
  if plan.steps.size != task_count or not is_right(plan) { panic("a stage gave the wrong answer") }
}

fn try_shape(shape: Shape) {
  Console.print("a {shape.name}")
  var tasks = List.filled_by(task_count, n => Task { name: "task{n}", recipe: "r" })
  record = record_of(tasks, shape)
  cycle_sizes: List<Int> = if shape is :cycle | :knot { [task_count] } else { [] }
  stage("skip", record, tasks, 7, plan => {
    plan.steps.all(it => it.action is :skip) and plan.cycles.map(it => it.size) == cycle_sizes
  })

  stage(
    "restore",
    record,
    tasks,
    0,
    plan => plan.steps.count(it => it.action is :restore(_)) == task_count - 1,
  )
  stage("run", record, tasks, 8, plan => plan.steps.all(it => it.action is :run(_)))

  // In a knot, each would wait for all before it, and the answer itself would have 50 million
  // names.
  if shape is :knot { return }
  tasks[if shape is :cycle { 0 } else { task_count - 1 }].is_forced = true
  waits = if shape is :fan { 1 } else { task_count - 1 }
  stage("wait", record, tasks, 7, plan => plan.steps.count(it => it.action is :wait(_)) == waits)
}

fn main() {
  for shape in Shape.all { try_shape(shape) }
}
