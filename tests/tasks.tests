// The made-up tasks that model.tests builds. They know nothing of the package.

pub type Task = one | two

// Each recipe does what `plain` does, and:
// - `fancy` removes an output, shares one with the other task, and reads two things again.
// - `tidy` rewrites an input, which is a source for one and an output for two.
// - `greedy` removes that input instead.
// - `wary` looks at its output before it writes it.
// But `careless` doesn't report that it depends on a, so several of its traces can apply at once.
pub type Recipe = plain | fancy | tidy | greedy | wary | careless

pub type Files = Map<Text, Text>
pub data Report { is_write: Bool, name: Text, content: Text? }
type Action = read(Text) | write(Text, Text?)

// A task that's part of the way through its work.
pub data Job { task: Task, recipe: Recipe, a: Text?, reports: List<Report> = [] }

pub fn Job.new(task: Task, recipe: Recipe, files: Files) -> Job {
  Job { task, recipe, a: files.get("a") }
}

pub fn set(edit files: Files, name: Str, content: Str?) {
  if content is some(text) { files[name] = text } else { files.swap_remove(name) }
}

fn Job.seen(self, name: Str) -> Text? {
  (try @reports.first_where(report => report.name == name)).content
}

// All that the task does, as far as it can tell from what it has read so far. Which files it reads
// and writes depends on a, and two reads from one.
fn Job.plan(self) -> List<Action> {
  x = "{@task.name}_x"
  y = "{@task.name}_y"
  a = if @recipe is :careless { @a } else { @seen("a") }
  var inputs: List<Text> = [if a == "p" { "b" } else { "c" }]
  if @recipe is not :careless { inputs.insert(0, "a") }
  if @task is :two { inputs.insert(0, "one_x") }
  made = "{@task.name} {@recipe.name} {a else "-"} {inputs.map(it => @seen(it) else "-").join(",")}"

  var actions = inputs.map(name => Action.read(name))
  if @recipe is :wary { actions.push(:read(x)) }
  if a is not none { actions.push(:write(y, "y of {made}")) }
  actions.push(:write(x, made))
  if @recipe is :fancy {
    if a is none { actions.push(:write(y, none)) }
    actions.extend([:write("common", "draft"), :read("common"), :write("common", made), :read("a")])
  }

  if @recipe is :tidy | :greedy {
    messy = if @task is :two { "one_x" } else { inputs[1] }
    content: Text? = if @recipe is :tidy { "q" } else { none }
    if @seen(messy) is not none { actions.push(:write(messy, content)) }
  }

  actions
}

// Does the task's next read or write, if it has one left.
pub fn Job.advance(edit self, edit files: Files) -> Report? {
  plan = @plan()
  report = match try plan.get(@reports.size) {
    :read(name) => Report { is_write: false, name, content: files.get(name) }
    :write(name, content) => Report { is_write: true, name, content }
  }

  if report.is_write { set(edit files, report.name, report.content) }
  @reports.push(report)
  report
}

// Returns the files as they'd be if the task ran now.
pub fn after_fresh_run(task: Task, recipe: Recipe, take files: Files) -> Files {
  var job = Job.new(task, recipe, files)
  while job.advance(edit files) is not none {}
  files
}
