# remembered
A Stet package for tools that generate files or reports. It decides whether to **skip** a task, **restore** an earlier output or **run** it, says why it has to run, plans a whole build, and lists the outputs that no task produces anymore. You supply fingerprints, such as hashes, and report what each task read and wrote. It touches no files itself, so a name can stand for a file, a setting or a folder's listing.

Add it with `stet add PATH/TO/THIS/FOLDER tools/remembered`.

```stet
import tools/remembered { Record, explain }

// `files` stands in for a disk, and each text is its own fingerprint.
fn build(edit record: Record, edit files: Map<Text, Text>) {
  match record.decide("greet", "recipe 1", name => files.get(name), (_name, _fingerprint) => true) {
    :skip => Console.print("skip")
    :restore(changes) => for change in changes {
      Console.print("restore {change.name}")
      if change.recorded is some(text) {
        files[change.name] = text
      } else {
        files.swap_remove(change.name)
      }
    }
    :run(reasons) => {
      Console.print("run: {explain(reasons)}")
      var run = record.start("greet", "recipe 1", reasons)
      who = files.get("who")
      run.read("who", who)  // Report it even if it's absent.
      greeting = "Hello, {who else "world"}"
      files["greeting"] = greeting
      run.wrote("greeting", greeting)
      if record.finish(take run, name => files.get(name)) is :discarded(_) {
        Console.print("its inputs changed as it ran")
      }
    }
  }
}

fn main() {
  var record = Record.new(), files = Map<Text, Text>()
  build(edit record, edit files)  // run: no run of it is recorded
  build(edit record, edit files)  // skip

  record = Record.from_bytes(record.to_bytes())  // A real tool keeps these bytes in a file.
  files["who"] = "Ada"
  build(edit record, edit files)  // run: input who appeared
  files.swap_remove("who")
  build(edit record, edit files)  // restore greeting

  // With no tasks left, this prints "removed greeting".
  for name in record.leftovers([], it => files.get(it)).untouched {
    files.swap_remove(name)
    record.disown(name)
    Console.print("removed {name}")
  }
}
```

[demo/main.stet](demo/main.stet) does the same with real files, hashes and failures, and is the one to start a tool from:

    stet build demo/main.stet -o tmp/demo
    mkdir -p tmp/site && echo hello > tmp/site/a.txt
    tmp/demo tmp/site      # a.txt: running, because no run of it is recorded
    tmp/demo tmp/site      # a.txt: skipped

It keeps its record and its copies in the site's .remembered, where no other user can read them.

## Planning a whole build
`plan` puts your tasks in order, each after those that write what it reads, and says what each will do once the earlier steps are done. A task **waits** if that depends on what an earlier one will write. To follow a plan, decide each task when its turn comes, whatever its step says, since only `decide` notes a skip or a restore.

```stet
import tools/remembered { Reasons, Record, Task, explain }

type Files = Map<Text, Text>

fn dry_run(record: Record, tasks: [Task], files: Files) {
  plan = record.plan(tasks, name => files.get(name), (_, _) => true)
  for cycle in plan.cycles { Console.print("{cycle.join(", ")} need each other") }
  for clash in plan.clashes {
    Console.print("{clash.tasks.join(", ")} all write {clash.name}")
  }

  for step in plan.steps {
    news = match step.action {
      :skip => "skip"
      :restore(changes) => "restore {changes.map(change => change.name).join(", ")}"
      :run(reasons) => "run, because {explain(reasons)}"
      :wait(earlier) => "wait for {earlier.join(", ")}"
    }

    Console.print("{step.task.name}: {news}")
  }
}

// Returns true if every task was skipped.
fn build(edit record: Record, tasks: [Task], edit files: Files) -> Bool {
  plan = record.plan(tasks, name => files.get(name), (_, _) => true)
  for step in plan.steps {
    task = step.task
    if task.is_forced {
      run_task(edit record, task, [:forced], edit files)
      continue
    }

    match record.decide(task.name, task.recipe, name => files.get(name), (_, _) => true) {
      :skip => {}
      :restore(changes) => for change in changes {
        if change.recorded is some(text) {
          files[change.name] = text
        } else {
          files.swap_remove(change.name)
        }
      }
      :run(reasons) => run_task(edit record, task, reasons, edit files)
    }
  }

  plan.steps.all(step => step.action is :skip)
}

fn run_task(edit record: Record, task: Task, reasons: Reasons, edit files: Files) {
  (input, output) = if task.name == "compile" { ("src", "obj") } else { ("obj", "app") }
  var run = record.start(task.name, task.recipe, reasons)
  run.read(input, files.get(input))
  files[output] = "{task.name} of {files.get(input) else "nothing"}"
  run.wrote(output, files[output])
  if record.finish(take run, name => files.get(name)) is :discarded(_) {
    Console.print("{task.name}: its inputs changed as it ran")
  }
}

fn main() {
  var record = Record.new(), files = Files()
  tasks = [Task { name: "link", recipe: "ld" }, Task { name: "compile", recipe: "cc" }]

  // The first plan can't know that link needs compile, so link runs too soon, and the second plan
  // runs it again. Limit the rounds, since a cycle or a clash may never settle. If you force a
  // task, do so in the first round only.
  files["src"] = "one"
  for _ in 0..5 {
    if build(edit record, tasks, edit files) { break }
  }

  files["src"] = "two"
  dry_run(record, tasks, files)
  // compile: run, because input src changed
  // link: wait for compile
}
```

**A plan goes by past runs, so it can't foresee new reads or writes.** A task that has never run seems to read and write nothing. So a tool should plan again after building, as this one does. What a failed or discarded run read counts too, until its task is next skipped, restored or recorded. So if a task fails because it ran too soon, the next plan puts it later.

A plan also has the *cycles*, which are tasks that need each other, and the *clashes*, which are names that several tasks write. Neither stops it. [NOTES.md](NOTES.md#plans) has the exact rules.

## Pinning a result
A task only keeps its last few traces, so later edits push out those of a release. `pin` keeps the trace that a task used most recently, so that you can go back to it. The limit applies to the unpinned traces alone.

```stet
import tools/remembered { Record }

// Call it once the release is built. Each call adds a pin, and leaves the earlier ones.
fn pin_release(edit record: Record, tasks: [Text]) {
  for task in tasks {
    if not record.pin(task) { Console.print("{task} has no result to pin") }
  }
}

// The package keeps no content, so going back needs your copies of these.
fn copies_to_keep(record: Record) -> Set<(Text, Text)> {
  var copies = Set<(Text, Text)>()
  for task in record.tasks() {
    for trace in record.pinned_traces(task) {
      for name, output in trace.outputs {
        if output is some(fingerprint) { copies.add((name, fingerprint)) }
      }
    }
  }

  copies
}

fn compile(edit record: Record, source: Str) {
  var run = record.start("compile", "cc", [:no_trace])
  run.read("src", source)
  run.wrote("obj", "obj of {source}")
  if record.finish(take run, _ => source) is :discarded(_) { Console.print("src changed") }
}

fn main() {
  var record = Record.new()
  compile(edit record, "release")
  pin_release(edit record, ["compile"])
  for edit_number in 0..20 { compile(edit record, "edit {edit_number}") }
  for (name, fingerprint) in copies_to_keep(record) {
    Console.print("keep {name}: {fingerprint}")  // keep obj: obj of release
  }

  record.unpin("compile")  // It's now over the limit, so the release's trace goes.
}
```

- A pinned trace stays until you `unpin` or `forget` its task. A run with the same recipe and inputs replaces it, and takes over its pin.
- **Forcing a task still gets rid of a bad result, even a pinned one.** A forced run replaces each pinned trace whose recipe and inputs still matched, and takes over its pin. To find out, `finish` may look at that trace's other inputs. One that it can't check, or that the run wrote, is taken to have matched.
- A pin gives no preference. Deciding, planning and leftovers treat the trace like any other, so its outputs can still be left over.
- Pins are exported with the record, and older records load with none.

## Calls
`look(name)` is your function that returns a name's present fingerprint, or none if it's absent. If it can't tell, it should fail. In `decide`, `preview` and `plan`, that name then matches nothing, not even absence, and a reason says that it couldn't be checked. `leftovers` lists it as `unchecked`, and `finish` passes the failure on if the run read that name, and wasn't overtaken. `has_copy(name, fingerprint)` says whether you could put that output back. If you keep no copies, return false. Its failure is passed on.

| Call | What it does |
|-|-|
| `Record.new(max_traces: 8)` | Makes an empty record. A *trace* is one run's recipe, inputs and outputs. Each task drops its least recently used unpinned trace when it has too many of those. |
| `decide(task, recipe, look, has_copy)` | Returns `:skip`, `:restore(changes)` or `:run(reasons)`. It looks at each name at most once. |
| `preview(…)` | Gives the same answer and changes nothing, for a dry run of one task. |
| `plan(tasks, look, has_copy)` | Takes a `Task { name, recipe, is_forced }` for each task, and returns the `steps`, `cycles` and `clashes`. It changes nothing, and looks at each name at most once. It fails with `RepeatedTask` if a task is listed twice. |
| `start(task, recipe, reasons)` | Returns a `Run`. Leave out the reasons to force one, which gets rid of a bad output once it's recorded. Several may be open at once. |
| `run.read(name, fingerprint)` | Reports an input, with none if it was absent. |
| `run.wrote(name, fingerprint)` | Reports an output, with none if the task removed it. |
| `finish(take run, look)` | Looks at the inputs again, and returns `:recorded` or `:discarded(changes)`. But it returns `:overtaken` if a forced run of the task started later, and has been recorded. |
| `abandon(take run)` | Ends a run that failed. |
| `leftovers(tasks, look)` | Lists the outputs that none of `tasks` produces, in sorted lists: `untouched` ones are safe to remove, `still_read` ones are unchanged but one of `tasks` reads them, `edited` ones were changed, and `look` failed on the `unchecked` ones. Pass every task that exists, after the runs have ended. |
| `disown(name)` | Stops listing a leftover that you've removed, or that's meant to stay. |
| `pin(task)` | Pins the trace that the task used most recently. If it has none, this returns false and changes nothing. |
| `unpin(task)` | Takes off all the task's pins. If it's then over the limit, its least recently used traces go at once. |
| `pinned_traces(task)` | Lists its pinned traces, most recently used first. They're in `traces(task)` too, with `is_pinned` set. |
| `to_bytes()`, `Record.from_bytes(saved)` | Exports and loads the record. Loading fails with `:damaged` or `:incompatible`. Earlier versions' records load, but those versions can't load this one's. |
| `why_last_ran(task)`, `explain(reasons)` | Give the reasons for a task's latest run, and put reasons in words. |
| `tasks()`, `traces(task)`, `forget(task)`, `set_max_traces(n)` | Show and trim what's remembered. |

## What's up to you
- Report every input, even in a run that fails, and put whatever else affects the result, such as options and the tool's version, in the recipe.
- Fingerprint the very bytes that the task read. Otherwise a change that's undone before `finish` can't be noticed.
- Have `look` answer for a name that has become a folder, or whose folder has become a file. It's asked about names that only past runs used, and no trace that has one is used while it fails.
- Report an output even if you didn't rewrite it because it was already right, or it becomes a leftover.
- A run that reads a name and then changes it isn't recorded. If that's just its lock file or its old output, and the result can't depend on it, leave that read out.
- Take a file that a task has moved to safety before that name is produced again. If a run removes or leaves changed something that it read, and that no task had made, every name that it wrote is disowned. **That only lasts until a later run, skip or restore produces the name,** which is then a task's work again, and can be `untouched`. A run that overlaps the move counts as later if it ends later. The rule also needs you to report the read before the write or the removal, and to `finish` or `abandon` the run.
- Spell each name one way, since `./a` and `a` are different names, and decide a task after those whose outputs it reads, as in a plan.
- `disown` each leftover that you remove. Otherwise a file that someone puts there before your next call of `leftovers` is taken for it.
- To have a task done again, force it, by calling `start` with no reasons. Don't `forget` it, since that makes its outputs leftovers until it has run.
- Decide a task again after one of its runs is overtaken, since that run may have written over the forced run's outputs.
- Save the record even if every task was skipped, since a skip can change which outputs are left over. Save it after a failure as well, since that can change the next plan's order. To have a killed run explained as unfinished, save it after `start` too.
- Don't replace a record that's `:incompatible`, since it may have a newer version's pins. Stop, as the demo does.

## What's proved
**Deciding**
- A task is skipped exactly when its recipe, inputs and outputs all match one recorded trace. A trace that found something absent is never used while that thing is there.
- Otherwise it's restored exactly when some trace's recipe and inputs match, each of its outputs could be checked, and `has_copy` says yes to each that needs a copy. The restore lists that trace's differing outputs, and no others. Of several traces that would do, `decide` uses the most recent.
- An answer to run has at least one reason, and each is true. None is left out: a changed recipe, an input of the latest trace that changed or couldn't be checked, an output that has no copy or couldn't be checked in the most recent trace that applies, or a last run that left no trace.
- A task is never skipped or restored by a trace that has an input or an output on which `look` fails.
- `decide` and `preview` only fail if `has_copy` can. If `decide` fails or says to run, it changes nothing.

**Planning**

Once a task's step is to run or wait, each name that it's known to write is *unsettled* for the later steps.
- If you decide each task when its turn comes, a planned skip is a skip, a planned restore is a restore with the same changes, and a planned run that isn't forced is a run, for those reasons at least. That supposes that you do the earlier restores, that each earlier task changes only the names that it made unsettled, and that nothing else changes, including the copies.
- Each step is the first of [the four kinds in NOTES.md](NOTES.md#plans) that applies. So a task only waits if a trace that could still match has an unsettled name, and no trace without one lets it be skipped. Whom it waits for is only tested.
- Every listed task has a step, and none comes before one whose output it reads, going by their latest traces and the runs that have failed or been discarded since, unless the plan reports a cycle that has both. The search for the order isn't proved, so this is checked on every call, which would panic if it failed. That a reported cycle is a real one is only tested.
- `plan` is refused just when a task is repeated, and otherwise only fails if `has_copy` can. It can't change the record, which it's only given to read.

**Recording**
- A run is recorded exactly when it isn't overtaken, each input stays as it was first read, both in the run's later reports and at `finish`, and what it wrote reads back as it was written. So a run that changes its own input isn't recorded. One that runs alone, and whose reports all agree with what's there, is recorded, and its task is then skipped.
- Only `finish` makes a trace, which holds the run's recipe, inputs and outputs. Deciding, running or forgetting one task never changes another's traces.
- A trace is dropped only when a run with the same recipe and inputs replaces it, when it's the least recently used of the unpinned ones and over the limit, when its task is forgotten, or by a forced run.
- A forced run that's recorded leaves no older trace of its task whose recipe and inputs match at `finish`, pinned or not. A forced run that isn't recorded drops nothing.
- Once a forced run is recorded, each run of its task that started before it is overtaken, until you forget the task. However such a run ends, it leaves the task's traces, pins, latest reasons and last run's ending as they were, and what it read and wrote counts as a discarded run's does.
- A forced run may drop traces that don't match, too. Of those with its recipe, it spares just two kinds: one that disagrees with it about an input that both have, and a pinned one with an input that `finish` finds to be different, and that the run didn't write.

**Pins**
- No task has more unpinned traces than the limit, and the limit never drops a pinned one. Of the unpinned ones, it keeps those that were used most recently.
- A pinned trace stays until you `unpin` or `forget` its task, or a run with the same recipe replaces it and takes over its pin. That run either has the same inputs, or is a forced run that doesn't spare it, as above. No other run gets a pin.
- `pin` says whether the task has a trace, pins the most recent, and changes nothing else. `unpin` leaves the task's most recent traces, up to the limit, with no pins. `pinned_traces` lists just the pinned ones, in order.
- Pinning doesn't change whether a task is skipped, restored or run, or which names are in each list of leftovers. The rules on deciding, planning and leftovers hold whatever is pinned. That pinning leaves every detail of an answer or a plan the same is only tested.

**Leftovers**
- A name is listed only if a run reported writing it. What a listed task produces never is, whether that's in the trace that it used most recently, or was written since by a run that failed or was discarded. A forgotten task produces nothing until it runs again.
- Every other output that's still there is listed, unless it has been disowned by you or by a run that may have moved a person's work, removed by a task or found gone since it was last produced, or the task only rewrote someone else's work. The record only learns of a run's outputs at `finish` or `abandon`, so what only a killed run wrote is never listed.
- A leftover is `unchecked` if `look` fails on it, and is then still remembered. It's `edited` if it doesn't have the fingerprint that the record last noted. Otherwise it's `still_read` if a listed task found it present in the trace that it used most recently, and `untouched` if none did. What only an older trace read doesn't count, even if that's pinned.
- `leftovers` never fails, and what couldn't be checked is never `untouched`.
- If a listed task's latest trace matches what's there, no name that it read or wrote is `untouched`.
- If a run reads a person's work and rewrites it, that doesn't make it an `untouched` leftover, even if the person made it during the run.
- If a run removes or leaves changed something that it read, and that no task had made, every name that it wrote is disowned, whether it's finished or abandoned. What a task had made is judged by the record when the run ends.

**Restarting**
- A record that's exported and loaded is the same as the original, with its pins, and everything in the same order.
- Nothing loads unless it has the header, and the right CRC-32 of all that follows.

**Where the proofs stop.** They suppose that `look` and `has_copy` change nothing, and give each question one answer, or fail, throughout a call. They take your reports as true, and suppose that you carry out each restore. They go by names. So a file that someone deletes and makes again between two calls is taken for the same one, and a leftover that a task only reads through a link or in a folder's listing can be `untouched`. They're about calls that return, so they don't rule out a panic or running out of memory. A loaded record is trusted to be one that the package exported, since a checksum doesn't stop forgery. A run is taken to end on the record that started it, or on one that was exported from that since.

## What's only tested
tests/model.tests compares the package with a plain model, through edits, failures, restarts, pins, overlapping runs and every call above but `plan`. Its tasks remove, move, share and rewrite files, and its `look` and `has_copy` sometimes fail. tests/plan_model.tests does the same for the plans of random projects, and then carries each one out. They and the example tests are all that check these:
- A skip or a restore leaves the files as a fresh run would, if the task reports all that it reads.
- The order of reasons, changes and leftovers, and that none is listed twice.
- A plan's exact order, its cycles and clashes, whom a task waits for, that a planned run leaves out no settled reason, and which repeat is named.
- `decide` and `plan` look at each name at most once, even if that fails. A failure of `has_copy`, or of `look` on a run's input in `finish`, is always passed on.
- `preview` picks the same trace as `decide`, when several could be restored.
- A discarded run names every input that changed.
- `traces` and `why_last_ran` report what's stored, which the claims rely on, and `tasks` lists every task.
- The default of 8 traces, and the words of `explain`.
- The checksum notices a record that's cut short, added to or has a bit wrong, and earlier versions' records still load.
- The demo, on a simulated disk, including its message for a discarded run, the modes of its files, and that it leaves an incompatible record alone.

Loading checks at run time that each task is down as producing the outputs of its latest trace, and has no more unpinned traces than the limit. It refuses the record as `:incompatible` if not.

The record is held in memory and exported whole. In test/large.stet, 10,000 tasks with 8 traces of 20 inputs export to 177 MB, which loads in about a second. Skipping them all takes under 0.1 s, apart from the cost of real fingerprints. Nothing limits a task's pins, and each one adds a trace for its decisions to go through. In test/large_plan.stet, planning as many takes 0.1 to 0.3 s, even in one chain or one cycle. But a wait names every task that it's for, so if thousands of tasks write one name and have to wait, the plan itself grows with the square of their number.
