// Drives the package as a build tool would, through edits, mishaps and restarts. Each answer is
// compared with a plain model, and each skip and restore with what a fresh run would have written.
import random
import remembered { Change, Decision, Reason, Record }

type Task = one | two
type Recipe = plain | fancy
type File = a | b | c | one_x | one_y | two_x | two_y
type Value = absent | p | q
type Mishap = no_mishap | edited_midway(File, Value) | failure | crash
type Step = change(File, Value) | build(Task, Recipe, Mishap) | lose_copies | restart | clean(Task?)

type Files = Map<Text, Text>
type Facts = List<(Text, Text?)>
data Past { task: Task, recipe: Recipe, reads: Facts, writes: Facts }

// What a task really does. Which files it reads and writes depends on a, and two reads from one.
fn fresh_run(task: Task, recipe: Recipe, files: Files) -> Past {
  var reads: Facts = [], names: List<Text> = ["a", if files.get("a") == "p" { "b" } else { "c" }]
  if task is :two { names.push("one_x") }
  for name in names { reads.push((name, files.get(name))) }
  made = "{task.name} {recipe.name} {reads.map(fact => fact.1 else "-").join(",")}"
  var writes: Facts = [("{task.name}_x", made)]
  if files.has("a") { writes.push(("{task.name}_y", "y of {made}")) }
  Past { task, recipe, reads, writes }
}

fn differences(facts: Facts, files: Files) -> List<Change> {
  facts
    .map(((name, recorded)) => Change { name, recorded, found: files.get(name) })
    .filter(change => change.recorded != change.found)
}

const max_traces = 3

type Project {
  record: Record,
  files: Files = Map(),
  copies: Set<Text> = Set(),
  // The rest is the model. The run that was used most recently comes first.
  past: List<Past> = [],
  setbacks: Map<Task, Reason> = Map(),
  products: Map<Task, List<Text>> = Map(),
  written: Files = Map(),
  answers: Map<Text, Int> = Map(),
}

fn Project.set(edit self, name: Str, content: Str?) {
  if content is some(text) { @files[name] = text } else { @files.swap_remove(name) }
}

fn content_of(value: Value) -> Str? {
  if value is :absent { none } else { value.name }
}

fn Project.uncopied(self, past: Past) -> List<Change> {
  differences(past.writes, @files)
    .filter(change => change.recorded is some(wanted) and not @copies.has(wanted))
}

fn Project.expected(self, task: Task, recipe: Recipe) -> Decision {
  own = @past.filter(past => past.task == task)
  fitting = own.filter(past => past.recipe == recipe and differences(past.reads, @files).is_empty())
  if fitting.any(past => differences(past.writes, @files).is_empty()) { return :skip }
  if fitting.first_where(past => @uncopied(past).is_empty()) is some(past) {
    return :restore(differences(past.writes, @files))
  }

  var reasons = List<Reason>()
  if own.first() is some(latest) {
    if latest.recipe != recipe { reasons.push(:recipe_changed) }
    for change in differences(latest.reads, @files) { reasons.push(:input_changed(change)) }
  } else {
    reasons.push(:no_trace)
  }

  if fitting.first() is some(past) {
    for change in @uncopied(past) { reasons.push(:output_lost(change)) }
  }

  if @setbacks.get(task) is some(setback) { reasons.push(setback) }
  :run(reasons)
}

fn Project.note_writes(edit self, run: Past) {
  for (name, content) in run.writes {
    @products.get_or_insert(run.task, []).push(name)
    @written[name] = content else panic("these tasks remove nothing")
  }
}

fn Project.note_use(edit self, run: Past) {
  others = @past.filter(past => past.task != run.task)
  older = @past.filter(past => past.task == run.task and past != run)
  @past = [run]
  @past.extend(older.first_items(max_traces - 1))
  @past.extend(others)
  @setbacks.swap_remove(run.task)
  @products.swap_remove(run.task)
  @note_writes(run)
}

fn Project.build(edit self, task: Task, recipe: Recipe, mishap: Mishap) {
  expected = @expected(task, recipe)
  fresh = fresh_run(task, recipe, @files)
  expect @record.preview(task.name, recipe.name, it => @files.get(it), (_, it) => @copies.has(it))
    == expected
  expect @record.decide(task.name, recipe.name, it => @files.get(it), (_, it) => @copies.has(it))
    == expected

  match expected {
    :skip => @answers.increment("skip")
    :restore(changes) => {
      @answers.increment("restore")
      for change in changes { @set(change.name, change.recorded) }
    }
    :run(reasons) => return @run(fresh, reasons, mishap)
  }

  // Saving the work must never leave a stale output.
  expect differences(fresh.writes, @files).is_empty()
  @note_use(fresh)
}

fn Project.run(edit self, fresh: Past, reasons: List<Reason>, mishap: Mishap) {
  var run = @record.start(fresh.task.name, fresh.recipe.name, reasons)
  expect @record.why_last_ran(fresh.task.name) == reasons
  for (name, content) in fresh.reads { run.read(name, content) }
  if mishap is :edited_midway(file, value) { @set(file.name, content_of(value)) }
  for (name, content) in fresh.writes {
    @set(name, content)
    if content is some(text) { @copies.add(text) }
    run.wrote(name, content)
  }

  if mishap is :crash {
    @setbacks[fresh.task] = :last_run(:unfinished)
    return @restart()
  }

  @note_writes(fresh)
  if mishap is :failure {
    @setbacks[fresh.task] = :last_run(:failed)
    return @record.abandon(take run)
  }

  changed = differences(fresh.reads, @files)
  outcome = @record.finish(take run, name => @files.get(name))
  if changed.is_empty() {
    expect outcome == :recorded
    @note_use(fresh)
  } else {
    expect outcome == :discarded(changed)
    @answers.increment("discarded")
    @setbacks[fresh.task] = :last_run(:inputs_changed(changed))
  }
}

fn Project.restart(edit self) { @record = Record.from_bytes(@record.to_bytes()) }

fn Project.clean(edit self, retired: Task?) {
  tasks = Task.all.filter(task => task != retired)
  found = @record.leftovers(tasks.map(task => "{task.name}"), name => @files.get(name))

  products = @products.filter((task, _) => task != retired).values().flat_map(names => names)
  @written.retain((name, _) => @files.has(name) or products.has(name))
  left = @written.keys().filter(name => not products.has(name)).sorted()
  expect found.untouched == left.filter(name => @files[name] == @written[name])
  expect found.edited == left.filter(name => @files[name] != @written[name])
  for name in found.untouched {
    @answers.increment("leftover")
    @set(name, none)
  }
}

fn Project.take_step(edit self, step: Step) {
  match step {
    :change(file, value) => @set(file.name, content_of(value))
    :build(task, recipe, mishap) => @build(task, recipe, mishap)
    :lose_copies => @copies.clear()
    :restart => @restart()
    :clean(retired) => @clean(retired)
  }
}

test "the record agrees with a plain model" (steps: List<Step>) {
  var project = Project { record: Record.new(max_traces) }
  for step in steps { project.take_step(step) }
}

// Generated lists are short and full of mishaps, so they seldom get back to an old trace.
test "it still agrees over a long and mostly calm life" {
  var project = Project { record: Record.new(max_traces) }, rng = random.new(1)
  for _ in 0..10_000 {
    file = File.all[rng.below(File.all.size)]
    value = Value.all[rng.below(Value.all.size)]
    task = Task.all[rng.below(Task.all.size)]
    project.take_step(match rng.below(40) {
      0 => :lose_copies
      1 => :restart
      2 => :clean(task)
      3 => :clean(none)
      4 => :build(task, :plain, :failure)
      5 => :build(task, :plain, :crash)
      6..=9 => :build(task, :plain, :edited_midway(file, value))
      10..=12 => :build(task, :fancy, :no_mishap)
      13..=24 => :change(file, value)
      else => :build(task, :plain, :no_mishap)
    })
  }

  for answer in ["skip", "restore", "discarded", "leftover"] { expect project.answers[answer] > 50 }
}
