// Plans, as a user of the package sees them.
import remembered { Action, Plan, Record, RepeatedTask, Task, explain }
import /helpers { Unreadable, ask, has_copy_in, left, look_in, ran, run_of, unreadable }

// Reads "a b! c*" as three tasks, of which b is forced and c has a new recipe.
fn listed(tasks: Str) -> List<Task> {
  tasks.words().map(word => Task {
    name: word.trim_suffix("!").trim_suffix("*"),
    recipe: if word.ends_with("*") { "new" } else { "r" },
    is_forced: word.ends_with("!"),
  })
}

fn show(action: Action) -> Text {
  match action {
    :skip => "skips"
    :restore(changes) => {
      shown = changes.map(it => "{it.name} from {it.found else "-"} to {it.recorded else "-"}")
      "restores {shown.join(", ")}"
    }
    :run(reasons) => "runs: {explain(reasons)}"
    :wait(tasks) => "waits for {tasks.join(", ")}"
  }
}

// Has a line for each step, cycle and clash. There's a copy of each output but the `lost` ones.
fn Record.outline(self, tasks: Str, world: Str, lost: Str = "") -> List<Text> {
  plan = @plan(
    listed(tasks),
    name => look_in(world, name),
    (name, it) => not has_copy_in(lost, name, it),
  )

  plan.steps.map(step => "{step.task.name} {show(step.action)}")
    + plan.cycles.map(cycle => "cycle of {cycle.join(", ")}")
    + plan.clashes.map(clash => "clash on {clash.name} by {clash.tasks.join(", ")}")
}

fn Record.ran_chain(edit self, n: Int) {
  ran(edit self, "compile", "src={n}", "obj={n}")
  ran(edit self, "link", "obj={n}", "app={n}")
  ran(edit self, "pack", "app={n}", "zip={n}")
}

test "a changed source runs the task that reads it, and those past that wait" {
  var record = Record.new()
  record.ran_chain(1)
  ran(edit record, "docs", "text=1", "html=1")
  before = record.to_bytes()
  rest = "obj=1 app=1 zip=1 text=1 html=1"
  expect record.outline("pack docs link compile", "src=1 {rest}")
    == ["compile skips", "link skips", "pack skips", "docs skips"]
  expect record.outline("pack docs link compile", "src=2 {rest}") == [
    "compile runs: input src changed",
    "link waits for compile",
    "pack waits for link",
    "docs skips",
  ]
  expect record.to_bytes() == before
}

test "an earlier step's restore counts as done" {
  var record = Record.new()
  record.ran_chain(1)
  record.ran_chain(2)
  world = "src=1 obj=2 app=2 zip=2"
  expect record.outline("compile link pack", world) == [
    "compile restores obj from 2 to 1",
    "link restores app from 2 to 1",
    "pack restores zip from 2 to 1",
  ]
  expect record.outline("compile link pack", world, lost: "app=1") == [
    "compile restores obj from 2 to 1",
    "link runs: input obj changed; output app isn't as recorded, and there's no copy to restore",
    "pack waits for link",
  ]
}

test "a forced task or a new recipe runs without waiting" {
  var record = Record.new()
  record.ran_chain(1)
  expect record.outline("compile link! pack", "src=1 obj=1 app=1 zip=1")
    == ["compile skips", "link runs: it was forced", "pack waits for link"]
  expect record.outline("compile link* pack", "src=2 {each("", "obj=?")} app=1 zip=1")
    == ["compile runs: input src changed", "link runs: its recipe changed", "pack waits for link"]
}

test "a list that repeats a task is refused, naming the first repeat" {
  var record = Record.new()
  record.ran_chain(1)
  expect record.outline("link pack link", "") fails RepeatedTask { name: "link" }
  expect record.outline("a b b* a", "") fails RepeatedTask { name: "b" }
  expect "{RepeatedTask { name: "a\nb" }}" == "the task a�b is listed more than once"
}

test "an absent input and a failed run's output order the tasks too" {
  var record = Record.new()
  ran(edit record, "page", "menu css=1", "html=1")
  ran(edit record, "nav", "", "menu=1")
  record.abandon(run_of(edit record, "style", "", "css=1"))
  expect record.outline("page fresh style nav", "css=1 html=1 menu=1") == [
    "style runs: no run of it is recorded; its last run failed",
    "nav skips",
    "page runs: input menu appeared",
    "fresh runs: no run of it is recorded",
  ]
}

// Ends a run that leaves no trace, in each way that it can.
fn Record.spoil(edit self, task: Str, inputs: Str) {
  run = run_of(edit self, task, inputs, "")
  match each("failed", "discarded", "unfinished") {
    "failed" => @abandon(take run)
    "discarded" => expect @finish(take run, _ => "edited") is :discarded(_)
    else => expect @finish(take run, unreadable) fails Unreadable {}
  }
}

test "what a failed run read orders the tasks, until its task is skipped" {
  var record = Record.new()
  ran(edit record, "gen", "a=1", "g=1")
  ran(edit record, "app", "a=1 g=1", "x=1")
  expect record.pin("gen") and record.pin("app")
  ran(edit record, "gen", "a=2", "g=2")
  ran(edit record, "app", "a=2", "x=2")
  world = "a=1 g=2 x=2"
  expect record.outline("app gen", world)
    == ["app runs: input a changed", "gen restores g from 2 to 1"]

  record.spoil("app", "a=1 g=2")
  if each(false, true) { record = Record.from_bytes(record.to_bytes()) }
  expect record.outline("app gen", world)
    == ["gen restores g from 2 to 1", "app restores x from 2 to 1"]
  expect left(edit record, ["app"], world) == "g"

  expect ask(edit record, "app", "a=2 x=2") == :skip
  expect record.outline("app gen", "a=2 g=2 x=2") == ["app skips", "gen skips"]
}

test "what a failed run found absent orders the tasks, even after a run that read nothing" {
  var record = Record.new()
  ran(edit record, "gen", "s=1", "g=1")
  for inputs in ["g", ""] {
    record.abandon(run_of(edit record, "app", inputs, ""))
    expect record.outline("app gen", "s=1")
      == ["gen restores g from - to 1", "app runs: no run of it is recorded; its last run failed"]
  }
}

test "what a failed run read can make a cycle, until its task is restored or recorded" {
  var record = Record.new()
  ran(edit record, "t", "", "x=1")
  ran(edit record, "u", "x=1", "y=1")
  record.spoil("t", "y=1")
  expect record.outline("u t", "x=1 y=1") == ["u skips", "t skips", "cycle of u, t"]
  if each(true, false) {
    expect ask(edit record, "t", "") is :restore(_)
  } else {
    ran(edit record, "t", "", "x=1")
  }

  expect record.outline("u t", "x=1 y=1") == ["t skips", "u skips"]
}

test "a cycle is reported, and doesn't stop the plan" {
  var record = Record.new()
  ran(edit record, "gen", "src=1", "doc=1")
  ran(edit record, "tex", "doc=1 bbl=1", "aux=1")
  ran(edit record, "bib", "aux=1", "bbl=1")
  ran(edit record, "index", "aux=1 bbl=1", "idx=1")
  rest = "doc=1 aux=1 bbl=1 idx=1"
  expect record.outline("index bib tex gen", "src=1 {rest}")
    == ["gen skips", "bib skips", "tex skips", "index skips", "cycle of bib, tex"]
  expect record.outline("index tex bib gen", "src=2 {rest}") == [
    "gen runs: input src changed",
    "tex waits for gen",
    "bib waits for tex",
    "index waits for tex, bib",
    "cycle of tex, bib",
  ]
}

test "a clash is reported among the listed tasks, and doesn't stop the plan" {
  var record = Record.new()
  ran(edit record, "t", "", "x=1")
  ran(edit record, "u", "", "x=2")
  expect record.outline("t u", "x=2")
    == ["t restores x from 2 to 1", "u restores x from 1 to 2", "clash on x by t, u"]
  expect record.outline("t! u", "x=2")
    == ["t runs: it was forced", "u waits for t", "clash on x by t, u"]
  expect record.outline("u", "x=2") == ["u skips"]
}

test "clashes are sorted, and count a removal and a failed run's output but no older trace's" {
  var record = Record.new()
  ran(edit record, "t", "in=1", "z=1 y x=1 w=1")
  ran(edit record, "u", "a=1", "w=1")
  ran(edit record, "u", "a=2", "in=1 z=1 y=1")
  record.abandon(run_of(edit record, "u", "a=3", "x=2 z=2"))
  expect record.outline("t! u!", "")[2..]
    == ["clash on x by u, t", "clash on y by u, t", "clash on z by u, t"]
}

test "a task waits for all that made a name unsettled, and not just for the first or the last" {
  var record = Record.new()
  ran(edit record, "t", "", "x=1 y=1")
  ran(edit record, "u", "", "x=1")
  ran(edit record, "v", "y=1 x=1", "")
  expect record.outline("v u! t", "x=1 y=1")[..3]
    == ["u runs: it was forced", "t waits for u", "v waits for u, t"]
}

test "an older trace's output is unsettled too, and a trace without it can still skip" {
  var record = Record.new()
  ran(edit record, "t", "a=1", "x=1")
  ran(edit record, "t", "a=2", "y=1")
  ran(edit record, "u", "b=1", "z=1")
  ran(edit record, "u", "b=2 x=1", "z=1")
  expect record.outline("t u", "a=3 b=2 x=1 y=1 z=1")
    == ["t runs: input a changed", "u waits for t"]
  expect record.outline("t u", "a=3 b=1 x=1 y=1 z=1") == ["t runs: input a changed", "u skips"]
}

test "a name that can't be checked is looked at once in the whole plan" {
  var record = Record.new(), looked = List<Text>()
  ran(edit record, "t", "a=1", "x=1")
  ran(edit record, "t", "a=2 x=1", "y=1")
  ran(edit record, "u", "x=1", "z=1")
  ran(edit record, "v", "x=1", "w=1")
  world = "a=1 x=? y=1 z=1 w=1"
  expect record.outline("t", world) == ["t runs: input a changed; x couldn't be checked"]
  plan = record.plan(
    listed("u v"),
    name => {
      looked.push(name)
      look_in(world, name)
    },
    (_, _) => true,
  )

  expect plan.steps.map(step => show(step.action)) == List.filled(2, "runs: x couldn't be checked")
  expect looked == ["x"]
}

test "a failure in asking for a copy is passed on, but a task that waits doesn't ask" {
  var record = Record.new()
  ran(edit record, "t", "", "x=1")
  ran(edit record, "u", "a=1", "y=1")
  ran(edit record, "u", "x=1", "y=2")
  expect record.plan(listed("t"), _ => none, (_, _) => fail Unreadable {}) fails Unreadable {}
  plan = record.plan(listed("t! u"), name => look_in("a=1", name), (_, _) => fail Unreadable {})
  expect show(plan.steps[1].action) == "waits for t"
}
