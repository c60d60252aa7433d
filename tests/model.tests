// Drives the package as a build tool would, through edits, mishaps and restarts. Each answer is
// compared with a plain model, and each skip and restore with what a fresh run would have written.
import random
import remembered { Change, Decision, Reason, Record, Run, Trace }
import ./tasks { Files, Job, Recipe, Report, Task, after_fresh_run, set }

type File = a | b | c | one_x | one_y | two_x | two_y | common
type Value = absent | p | q

// An edit comes after that many of the task's reads and writes.
type Progress = Int where 1 <= it <= 9
type Mishap = no_mishap | edited_midway(Progress, File, Value) | failure | crash

// `begin` leaves a run open while other steps go on, and a slot picks one of the open runs.
type Slot = Int where 0 <= it <= 2

type Limit = Int where 1 <= it <= 5
type Trouble = no_trouble | unreadable(File) | unreadable_copy(File)

type Step =
  | change(File, Value)
  | build(Task, Recipe, Mishap)
  | force(Task, Recipe, Mishap)
  | begin(Task, Recipe)
  | resume(Slot)
  | give_up(Slot)
  | lose_copies
  | restart
  | clean(Task?)
  | forget(Task)
  | disown(File)
  | set_limit(Limit)
  | set_trouble(Trouble)
  | pin(Task)
  | unpin(Task)

type Facts = List<(Text, Text?)>
data Past { task: Task, recipe: Recipe, reads: Facts, writes: Facts, is_pinned: Bool = false }

// A name is an input if the first report about it is a read, and its last write is an output.
fn past_of(job: Job) -> Past {
  var reads: Facts = [], writes = Map<Text, Text?>()
  for at, report in job.reports {
    if report.is_write {
      writes[report.name] = report.content
    } else if job.reports[..at].all(earlier => earlier.name != report.name) {
      reads.push((report.name, report.content))
    }
  }

  Past { task: job.task, recipe: job.recipe, reads, writes: writes.into_list() }
}

// A read has to agree with the report before it, and a write with what the name was first read as.
fn contradictions(reports: [Report]) -> List<Change> {
  var found = List<Change>()
  for at, report in reports {
    earlier = reports[..at].filter(it => it.name == report.name)
    if earlier.is_empty() or found.any(it => it.name == report.name) { continue }
    if report.is_write and earlier[0].is_write { continue }
    recorded = earlier[earlier.size - 1].content
    if recorded != report.content {
      found.push(Change { name: report.name, recorded, found: report.content })
    }
  }

  found
}

// Says that a read found something other than what the report before it had.
fn met_anothers_work(reports: [Report], name: Str) -> Bool {
  about = reports.filter(report => report.name == name)
  for at in 1..about.size {
    if not about[at].is_write
        and about[at].content is some(found)
        and about[at - 1].content != found {
      return true
    }
  }

  false
}

// Says that a run read something that neither it nor any task had made, and that it later removed
// that or left it changed.
fn may_have_moved(reports: [Report], written: Files) -> Bool {
  for at, report in reports {
    if report.is_write or report.content is none { continue }
    own = reports[..at].last_where(it => it.is_write and it.name == report.name)
    if own is some(earlier) and earlier.content == report.content { continue }
    last = reports[at..].last_where(it => it.is_write and it.name == report.name) else continue
    if last.content != report.content and written.get(report.name) != report.content { return true }
  }

  false
}

fn differences(facts: Facts, files: Files) -> List<Change> {
  facts
    .map(((name, recorded)) => Change { name, recorded, found: files.get(name) })
    .filter(change => change.recorded != change.found)
}

const first_limit = 3

type Unreadable {}

fn look(files: Files, trouble: Trouble, name: Str) -> Text? {
  if trouble is :unreadable(file) and file.name == name { fail Unreadable {} }
  files.get(name)
}

fn has_copy(copies: Set<(Text, Text)>, trouble: Trouble, name: Str, fingerprint: Str) -> Bool {
  if trouble is :unreadable_copy(file) and file.name == name { fail Unreadable {} }
  copies.has((name, fingerprint))
}

type OpenRun { reasons: List<Reason>, job: Job, run: Run, is_overtaken: Bool = false }

type Project {
  record: Record,
  files: Files = Map(),
  copies: Set<(Text, Text)> = Set(),
  open: List<OpenRun> = [],
  trouble: Trouble = :no_trouble,
  // The rest is the model. The run that was used most recently comes first.
  limit: Limit = first_limit,
  past: List<Past> = [],
  setbacks: Map<Task, Reason> = Map(),
  last_reasons: Map<Task, List<Reason>> = Map(),
  products: Map<Task, List<Text>> = Map(),
  written: Files = Map(),
  answers: Map<Text, Int> = Map(),
}

fn content_of(value: Value) -> Str? {
  if value is :absent { none } else { value.name }
}

fn Project.own(self, task: Task) -> List<Past> { @past.filter(past => past.task == task) }

fn Project.can_check(self, name: Str) -> Bool {
  @trouble is not :unreadable(file) or file.name != name
}

fn Project.matches(self, facts: Facts) -> Bool {
  facts.all(fact => @can_check(fact.0)) and differences(facts, @files).is_empty()
}

fn Project.changed_inputs(self, past: Past) -> List<Reason> {
  past.reads.filter_map(((name, recorded)) => {
    if not @can_check(name) { return Reason.unchecked(name) }
    found = @files.get(name)
    if found == recorded { none } else { Reason.input_changed(Change { name, recorded, found }) }
  })
}

fn Project.lost_outputs(self, past: Past) -> List<Reason> {
  past.writes.filter_map(((name, recorded)) => {
    if not @can_check(name) { return Reason.unchecked(name) }
    found = @files.get(name)
    if found == recorded or @copies.has((name, try recorded)) { return none }
    Reason.output_lost(Change { name, recorded, found })
  })
}

fn Project.fitting(self, task: Task, recipe: Recipe) -> List<Past> {
  @own(task).filter(past => past.recipe == recipe and @matches(past.reads))
}

// The past run that saves the task from running.
fn Project.usable(self, task: Task, recipe: Recipe) -> Past? {
  fitting = @fitting(task, recipe)
  if fitting.first_where(past => @matches(past.writes)) is some(past) { return past }
  fitting.first_where(past => @lost_outputs(past).is_empty())
}

fn Project.expected(self, task: Task, recipe: Recipe) -> Decision {
  if @usable(task, recipe) is some(past) {
    changes = differences(past.writes, @files)
    return if changes.is_empty() { :skip } else { :restore(changes) }
  }

  var reasons = List<Reason>()
  if @own(task).first() is some(latest) {
    if latest.recipe != recipe { reasons.push(:recipe_changed) }
    reasons.extend(@changed_inputs(latest))
  } else {
    reasons.push(:no_trace)
  }

  if @fitting(task, recipe).first() is some(past) {
    for reason in @lost_outputs(past) { reasons.push_unique(reason) }
  }

  if @setbacks.get(task) is some(setback) { reasons.push(setback) }
  :run(reasons)
}

fn Project.note_writes(edit self, run: Past, reports: [Report]) {
  is_disowned = may_have_moved(reports, @written)
  if is_disowned { @answers.increment("moved") }
  for (name, content) in run.writes {
    if content is not none { @products.get_or_insert(run.task, []).push(name) }
    rewrote_a_persons = met_anothers_work(reports, name)
      or run.reads.any(
        fact => fact.0 == name and fact.1 is not none and fact.1 != @written.get(name)
      )
    if content is none or not rewrote_a_persons { set(edit @written, name, content) }
    if is_disowned { @written.swap_remove(name) }
  }
}

fn found_different_things(one: Past, other: Past) -> Bool {
  one.reads.any(mine => other.reads.any(theirs => mine.0 == theirs.0 and mine.1 != theirs.1))
}

// Says that a past run's inputs may have been the present ones when `run` began to write.
fn Project.may_have_matched(self, past: Past, run: Past) -> Bool {
  differences(past.reads, @files)
    .all(change => not @can_check(change.name) or run.writes.any(fact => fact.0 == change.name))
}

// Returns true if it dropped a pinned run.
fn Project.note_force(edit self, run: Past) -> Bool {
  rivals = @own(run.task)
    .filter(past => past.recipe == run.recipe and not found_different_things(past, run))
  ousted = rivals.filter(past => not past.is_pinned or @may_have_matched(past, run))
  if ousted.size < rivals.size { @answers.increment("spared") }
  for past in ousted.filter(past => past.reads != run.reads) {
    @answers.increment(if past.is_pinned { "ousted though pinned" } else { "ousted" })
  }

  @past.retain(past => not ousted.has(past))
  ousted.any(past => past.is_pinned)
}

fn Project.apply_limit(edit self) {
  for task in Task.all {
    unpinned = @own(task).filter(past => not past.is_pinned)
    excess = unpinned[min(@limit, unpinned.size)..]
    @past.retain(past => not excess.has(past))
  }
}

fn Project.note_use(edit self, run: Past) {
  repeated = @own(run.task)
    .filter(past => past.recipe == run.recipe and Set.of(past.reads) == Set.of(run.reads))
  @past.retain(past => not repeated.has(past))
  @past.insert(0, Past { ..run, is_pinned: run.is_pinned or repeated.any(past => past.is_pinned) })
  @apply_limit()
  @setbacks.swap_remove(run.task)
  @products.swap_remove(run.task)
  @note_writes(run, reports: [])
}

// Returns none if the decision failed. It has to fail just when `has_copy` did.
fn Project.decide(edit self, task: Task, recipe: Recipe) -> Decision? {
  before = @record.to_bytes()
  previewed: Decision? = @record.preview(
    task.name,
    recipe.name,
    name => look(@files, @trouble, name),
    (name, it) => has_copy(@copies, @trouble, name, it),
  ) catch _ {
    none
  }

  var looked = List<Text>(), checked = List<Text>()
  decided: Decision? = @record.decide(
    task.name,
    recipe.name,
    name => {
      looked.push(name)
      look(@files, @trouble, name)
    },
    (name, it) => {
      checked.push(name)
      has_copy(@copies, @trouble, name, it)
    },
  ) catch _ {
    none
  }

  expect previewed == decided
  expect (decided is none) == (@trouble is :unreadable_copy(file) and checked.has(file.name))
  expect checked.all(name => @can_check(name))
  if not looked.all(name => @can_check(name)) {
    @answers.increment(
      if decided is some(:run(_)) { "look failed" } else { "saved past a failed look" }
    )
  }

  if decided is none { expect @record.to_bytes() == before }

  // It only looks at what the task's own runs read or wrote, and at each name once.
  known = @own(task).flat_map(past => past.reads + past.writes).map(fact => fact.0)
  expect looked.all(name => known.has(name)) and Set.of(looked).size == looked.size
  decided
}

fn Project.build(edit self, task: Task, recipe: Recipe, mishap: Mishap) {
  expected = @expected(task, recipe)
  fresh = after_fresh_run(task, recipe, @files)
  decided = @decide(task, recipe) else return @answers.increment("has_copy failed")
  expect decided == expected
  if @fitting(task, recipe).size > 1 { @answers.increment("several apply") }
  if expected is :run(reasons) { return @run(task, recipe, reasons, mishap) }
  @note_use(@usable(task, recipe) else panic("the task needn't run"))
  if expected is :restore(changes) {
    @answers.increment("restore")
    for change in changes { set(edit @files, change.name, change.recorded) }
  } else {
    @answers.increment("skip")
  }

  // Saving the work must never leave a stale output, if the task reports all that it reads.
  if recipe is not :careless { expect @files == fresh }
}

fn Project.start(edit self, task: Task, recipe: Recipe, reasons: List<Reason>) -> OpenRun {
  @last_reasons[task] = reasons
  @setbacks[task] = :last_run(:unfinished)
  OpenRun {
    reasons,
    job: Job.new(task, recipe, @files),
    run: @record.start(task.name, recipe.name, reasons),
  }
}

fn Project.run(edit self, task: Task, recipe: Recipe, reasons: List<Reason>, mishap: Mishap) {
  var open = @start(task, recipe, reasons)
  while @advance(edit open) {
    if mishap is :edited_midway(progress, file, value) and progress == open.job.reports.size {
      set(edit @files, file.name, content_of(value))
    }
  }

  if mishap is :crash { return @restart() }
  if mishap is :failure { @abandon(take open) } else { @finish(take open, earlier: @open.size) }
}

// Lets an open run do one more thing, or finishes it if it's done.
fn Project.resume(edit self, slot: Slot) {
  if slot >= @open.size { return }
  var open = @open.remove(slot)
  if @advance(edit open) { return @open.insert(slot, take open) }
  if @open.any(other => other.job.task == open.job.task) { @answers.increment("overlapped") }
  @finish(take open, earlier: slot)
}

fn Project.advance(edit self, edit open: OpenRun) -> Bool {
  report = open.job.advance(edit @files) else return false
  if report.is_write {
    if report.content is some(text) { @copies.add((report.name, text)) }
    open.run.wrote(report.name, report.content)
  } else {
    open.run.read(report.name, report.content)
  }

  true
}

fn Project.abandon(edit self, take open: OpenRun) {
  OpenRun { reasons, job, run, is_overtaken } = take open
  @record.abandon(take run)
  @note_writes(past_of(job), job.reports)
  if is_overtaken { return }
  @last_reasons[job.task] = reasons
  @setbacks[job.task] = :last_run(:failed)
}

// The open runs are in the order in which they started, and `earlier` of them came before this one.
fn Project.finish(edit self, take open: OpenRun, earlier: Size) {
  OpenRun { reasons, job, run, is_overtaken } = take open
  if is_overtaken {
    expect @record.finish(take run, name => look(@files, @trouble, name)) == :overtaken
    @answers.increment("overtaken")
    return @note_writes(past_of(job), job.reports)
  }

  @last_reasons[job.task] = reasons
  past = past_of(job)
  contradicted = contradictions(job.reports)
  changed = contradicted
    + differences(past.reads, @files).filter(it => contradicted.all(other => other.name != it.name))
  if @trouble is :unreadable(file) and past.reads.any(fact => fact.0 == file.name) {
    expect @record.finish(take run, name => look(@files, @trouble, name)) fails Unreadable {}
    @answers.increment("finish failed")
    @note_writes(past, job.reports)
    @setbacks[job.task] = :last_run(:unfinished)
    return
  }

  outcome = @record.finish(take run, name => look(@files, @trouble, name))
  if changed.is_empty() {
    expect outcome == :recorded
    is_pinned = reasons.has(:forced) and @note_force(past)
    @note_use(Past { ..past, is_pinned })
    for edit other in @open[..earlier] {
      if reasons.has(:forced) and other.job.task == job.task { other.is_overtaken = true }
    }
  } else {
    expect outcome == :discarded(changed)
    @answers.increment(if contradicted.is_empty() { "discarded" } else { "contradicted" })
    @note_writes(past, job.reports)
    @setbacks[job.task] = :last_run(:inputs_changed(changed))
  }
}

fn Project.restart(edit self) {
  @open.clear()
  @record = Record.from_bytes(@record.to_bytes())
}

fn Project.is_read(self, name: Str, retired: Task?) -> Bool {
  Task.all.any(
    task => task != retired
      and @own(task).first() is some(latest)
      and latest.reads.any(fact => fact.0 == name and fact.1 is not none)
  )
}

fn Project.clean(edit self, retired: Task?) {
  tasks = Task.all.filter(task => task != retired).map(task => "{task.name}")
  products = @products.filter((task, _) => task != retired).values().flat_map(names => names)
  found = @record.leftovers(tasks, name => look(@files, @trouble, name))
  strays = @written.keys().filter(name => not products.has(name)).sorted()
  expect found.unchecked == strays.filter(name => not @can_check(name))
  gone = strays.filter(name => @can_check(name) and not @files.has(name))
  @written.retain((name, _) => not gone.has(name))
  left = strays.filter(name => @can_check(name) and @files.has(name))
  as_written = left.filter(name => @files[name] == @written[name])
  expect found.untouched == as_written.filter(name => not @is_read(name, retired))
  expect found.still_read == as_written.filter(name => @is_read(name, retired))
  expect found.edited == left.filter(name => @files[name] != @written[name])

  // No task makes a source, though `tidy` rewrites them.
  listed = found.untouched + found.still_read + found.edited + found.unchecked
  expect listed.all(name => name is not "a" | "b" | "c")
  if not found.unchecked.is_empty() { @answers.increment("unchecked leftover") }
  if not found.still_read.is_empty() { @answers.increment("still read") }
  for name in found.untouched {
    @answers.increment("leftover")
    set(edit @files, name, none)
  }
}

fn Project.forget(edit self, task: Task) {
  @record.forget(task.name)
  @past.retain(past => past.task != task)
  @setbacks.swap_remove(task)
  @last_reasons.swap_remove(task)
  @products.swap_remove(task)
  for edit open in @open {
    if open.job.task == task { open.is_overtaken = false }
  }
}

fn Project.set_limit(edit self, limit: Limit) {
  @record.set_max_traces(limit)
  @limit = limit
  @apply_limit()
}

fn Project.pin(edit self, task: Task) {
  expect @record.pin(task.name) == not @own(task).is_empty()
  if edit @past.first_where(past => past.task == task) is some(latest) { latest.is_pinned = true }
}

fn Project.unpin(edit self, task: Task) {
  @record.unpin(task.name)
  if @own(task).size > @limit { @answers.increment("unpinned over the limit") }
  for edit past in @past {
    if past.task == task { past.is_pinned = false }
  }

  @apply_limit()
}

fn as_past(task: Task, trace: Trace) -> Past {
  Past {
    task,
    recipe: Recipe.from_name(trace.recipe) else panic("it's one of ours"),
    reads: trace.inputs.into_list(),
    writes: trace.outputs.into_list(),
    is_pinned: trace.is_pinned,
  }
}

// Facts are lists, so this compares their order too.
fn Project.expect_same_memory(self) {
  expect @record.max_traces == @limit
  expect @record.tasks() == @last_reasons.keys().map(task => "{task.name}").sorted()
  for task in Task.all {
    expect @record.why_last_ran(task.name) == @last_reasons.get(task)
    expect @record.traces(task.name).map(trace => as_past(task, trace)) == @own(task)
    expect @record.pinned_traces(task.name).map(trace => as_past(task, trace))
      == @own(task).filter(past => past.is_pinned)
  }
}

fn Project.take_step(edit self, step: Step) {
  match step {
    :change(file, value) => set(edit @files, file.name, content_of(value))
    :build(task, recipe, mishap) => @build(task, recipe, mishap)
    :force(task, recipe, mishap) => @run(task, recipe, [:forced], mishap)
    :begin(task, recipe) => {
      reasons: List<Reason> = if @expected(task, recipe) is :run(why) { why } else { [:forced] }
      open = @start(task, recipe, reasons)
      @open.push(take open)
    }
    :resume(slot) => @resume(slot)
    :give_up(slot) => if slot < @open.size {
      open = @open.remove(slot)
      @abandon(take open)
    }
    :lose_copies => @copies.clear()
    :restart => @restart()
    :clean(retired) => @clean(retired)
    :forget(task) => @forget(task)
    :disown(file) => {
      @record.disown(file.name)
      @written.swap_remove(file.name)
    }
    :set_limit(limit) => @set_limit(limit)
    :set_trouble(trouble) => @trouble = trouble
    :pin(task) => @pin(task)
    :unpin(task) => @unpin(task)
  }

  @expect_same_memory()
}

test "the record agrees with a plain model" (steps: List<Step>) {
  var project = Project { record: Record.new(first_limit) }
  for step in steps { project.take_step(step) }
}

fn pick<T: Copy>(edit rng: random.Rng, choices: [T]) -> T { choices[rng.below(choices.size)] }

fn calm_step(edit rng: random.Rng, usual: Recipe) -> Step {
  file = pick(edit rng, File.all)
  value = pick(edit rng, Value.all)
  task = pick(edit rng, Task.all)
  match rng.below(40) {
    0 => :lose_copies
    1 => :restart
    2 => :clean(task)
    3 => :clean(none)
    4 => :build(task, usual, :failure)
    5 => :build(task, usual, :crash)
    6..=8 => :build(task, usual, :edited_midway(1 + rng.below(9), file, value))
    9 => :force(task, usual, :edited_midway(1 + rng.below(9), file, value))
    10..=12 => :build(task, pick(edit rng, Recipe.all), :no_mishap)
    13..=24 => :change(file, value)
    25..=26 => :force(task, usual, :no_mishap)
    else => :build(task, usual, :no_mishap)
  }
}

// Expects that the life met each of these often, so that it tested them.
fn Project.expect_many(self, answers: [Str]) {
  for answer in answers { expect @answers[answer] > 50 }
}

// Generated lists are short and full of mishaps, so they seldom get back to an old trace.
test "it still agrees over a long and mostly calm life" {
  var project = Project { record: Record.new(first_limit) }
  var rng = random.new(1)
  var usual = Recipe.plain
  for _ in 0..50_000 {
    if rng.below(50) == 0 { usual = pick(edit rng, Recipe.all) }
    project.take_step(calm_step(edit rng, usual))
  }

  project.expect_many(["skip", "restore", "several apply", "discarded", "contradicted", "leftover"])
  project.expect_many(["ousted", "still read", "moved"])
}

test "it still agrees while several runs take turns" {
  var project = Project { record: Record.new(first_limit) }, rng = random.new(2)
  for _ in 0..30_000 {
    recipe = pick(edit rng, Recipe.all)
    project.take_step(match rng.below(40) {
      0 => :give_up(rng.below(3))
      1..=6 if project.open.size < 3 => :begin(pick(edit rng, Task.all), recipe)
      7..=14 => calm_step(edit rng, recipe)
      else => :resume(rng.below(3))
    })
  }

  project.expect_many(["skip", "restore", "discarded", "contradicted", "overlapped", "overtaken"])
}

test "it still agrees when its caller trims it, and often can't answer it" {
  var project = Project { record: Record.new(first_limit) }
  var rng = random.new(3)
  var usual = Recipe.plain
  for _ in 0..30_000 {
    if rng.below(50) == 0 { usual = pick(edit rng, Recipe.all) }
    file = pick(edit rng, File.all)
    project.take_step(match rng.below(60) {
      0 => :forget(pick(edit rng, Task.all))
      1 => :disown(file)
      2 => :set_limit(1 + rng.below(5))
      3..=4 => :set_trouble(:unreadable(file))
      5..=6 => :set_trouble(:unreadable_copy(file))
      7 => :set_trouble(:no_trouble)
      8..=9 => :begin(pick(edit rng, Task.all), usual)
      10..=19 => :resume(0)
      else => calm_step(edit rng, usual)
    })
  }

  project.expect_many(["skip", "restore", "leftover", "look failed", "has_copy failed"])
  project.expect_many(["finish failed", "unchecked leftover"])
}

// A careless task reads b or c, so one of its traces can do though another's input is unreadable.
test "it still agrees while one file after another is unreadable" {
  var project = Project { record: Record.new(first_limit) }, rng = random.new(4)
  for _ in 0..20_000 {
    file = pick(edit rng, File.all)
    project.take_step(match rng.below(4) {
      0 => :set_trouble(:unreadable(file))
      1 => :change(file, pick(edit rng, Value.all))
      else => :build(pick(edit rng, Task.all), :careless, :no_mishap)
    })
  }

  project.expect_many(["skip", "restore", "look failed", "saved past a failed look"])
}

// The model's decisions and leftovers take no notice of pins, so this shows that the package's
// don't.
test "it still agrees while traces are pinned and unpinned" {
  var project = Project { record: Record.new(first_limit) }
  var rng = random.new(5)
  var usual = Recipe.careless
  for _ in 0..30_000 {
    if rng.below(50) == 0 {
      usual = pick(edit rng, [Recipe.careless, pick(edit rng, Recipe.all)])
    }

    task = pick(edit rng, Task.all)
    project.take_step(match rng.below(120) {
      0 => :forget(task)
      1..=2 => :unpin(task)
      3..=14 => :pin(task)
      15..=16 => :set_limit(1 + rng.below(3))
      17..=18 => :set_trouble(:unreadable(pick(edit rng, File.all)))
      19..=22 => :set_trouble(:no_trouble)
      23..=24 => :begin(task, usual)
      25..=36 => :resume(0)
      37..=42 => :force(task, usual, :no_mishap)
      43..=48 => :change(:a, pick(edit rng, Value.all))
      else => calm_step(edit rng, usual)
    })
  }

  project.expect_many(["skip", "restore", "leftover", "unpinned over the limit"])
  project.expect_many(["spared", "ousted", "ousted though pinned"])
}
