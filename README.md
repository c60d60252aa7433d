# remembered
This is a Stet package for tools that generate files or reports. It remembers what each task read and wrote, and tells your tool whether to **skip** the task, **restore** an earlier output or **run** it again, and why. It can also plan a whole build, and list the outputs that no task produces anymore.

The package touches no files. You give it *fingerprints*, such as hashes, under names that can stand for a file, a setting or a folder's listing. A task's *recipe* is a fingerprint of how it's done, including its options and the tool's version. Each good run leaves a *trace* of its recipe, inputs and outputs in a `Record`, which you keep between builds. A task's *latest* trace is the one that it used most recently.

## Building a task
Add the package with `stet add PATH/TO/THIS/FOLDER tools/remembered`. Ask it to `decide`, and do as it says.

```stet
import tools/remembered { Record, explain }

// `files` stands in for a disk, and each text is its own fingerprint.
fn build(edit record: Record, edit files: Map<Text, Text>) {
  match record.decide("greet", "recipe 1", name => files.get(name), (_name, _fingerprint) => true) {
    :skip => Console.print("skip")
    :restore(changes) => for change in changes {
      Console.print("restore {change.name}")
      if change.recorded is some(text) {
        files[change.name] = text
      } else {
        files.swap_remove(change.name)
      }
    }
    :run(reasons) => {
      Console.print("run: {explain(reasons)}")
      var run = record.start("greet", "recipe 1", reasons)
      who = files.get("who")
      run.read("who", who)  // Report it even if it's absent.
      greeting = "Hello, {who else "world"}"
      files["greeting"] = greeting
      run.wrote("greeting", greeting)
      if record.finish(take run, name => files.get(name)) is :discarded(_) {
        Console.print("its inputs changed as it ran")
      }
    }
  }
}

fn main() {
  var record = Record.new(), files = Map<Text, Text>()
  build(edit record, edit files)  // run: no run of it is recorded
  build(edit record, edit files)  // skip

  record = Record.from_bytes(record.to_bytes())  // A real tool keeps these bytes in a file.
  files["who"] = "Ada"
  build(edit record, edit files)  // run: input who appeared
  files.swap_remove("who")
  build(edit record, edit files)  // restore greeting

  // With no tasks left, this prints "removed greeting".
  for name in record.leftovers([], it => files.get(it)).untouched {
    files.swap_remove(name)
    record.disown(name)
    Console.print("removed {name}")
  }
}
```

You give `decide` two functions:
- `look(name)` returns a name's present fingerprint, or none if it's absent. If it can't tell, it should fail, and no trace that has that name is used. It's asked about names from past runs too, so have it answer for a file that has become a folder, or whose folder has become a file.
- `has_copy(name, fingerprint)` says whether you could put that output back, since the package keeps no content. If you keep no copies, return false.

Start a real tool from [demo/main.stet](demo/main.stet), which does the same with files, hashes and failures. It keeps its record and copies in the site's .remembered. It never removes a copy, and stops at the first task that fails.

    stet build demo/main.stet -o tmp/demo
    mkdir -p tmp/site && echo hello > tmp/site/a.txt
    tmp/demo tmp/site      # a.txt: running, because no run of it is recorded
    tmp/demo tmp/site      # a.txt: skipped

### Reporting a run
`finish` looks at the inputs again, and returns `:recorded`, or `:discarded` if they changed midway. Call `abandon` instead if the task failed. Several runs may be open at once.
- Report every input, even in a run that fails, and fingerprint the very bytes that the task read. Spell each name one way, since `./a` isn't `a`.
- Report every output, even one that was already right, or it becomes a leftover. Give none for one that the task removed.
- **Reports count in the order given.** Reporting a write before its read loses that input, so a restore can overwrite a person's edit.
- A run that reads a name and then changes it is discarded. If that's only its lock file or its old output, and the result can't depend on it, leave that read out.

### Restoring
- A restore counts as done once `decide` gives it. For a dry run, use `preview`, which changes nothing.
- A restore overwrites an output that a person has edited, as a rerun would. It also removes a scratch file that the run reported removing, even if a person has made one since. You can leave such a file unreported.

### Saving the record
Save it after every build, even one that failed or skipped everything, since those change later plans and leftovers. To have a killed run explained as unfinished, save it after `start` too.

Loading fails with `:damaged` or `:incompatible`. Earlier versions' records load, but those versions can't load this one's. So don't replace an incompatible record, which may hold a newer version's pins.

## Removing leftovers
Once the runs have ended, pass `leftovers` every task that exists. It returns the outputs that none of them produces, in four sorted lists:
- The `untouched` ones are as a task left them, and are safe to remove.
- The `still_read` ones are unchanged too, but one of those tasks reads them.
- The `edited` ones have changed since.
- The `unchecked` ones made `look` fail, and are still remembered.

Call `disown` for each that's meant to stay, and for each that you remove, or a file that someone then puts there is taken for it. What only a killed run wrote is never listed, and a removal that overlaps another task's write can leave that name in no list.

If a run's reports show that it may have moved a person's file, all that it wrote is disowned when you finish or abandon it. **Disowning only lasts until a later run, skip or restore produces the name,** so take that file to safety first. An overlapping run counts as later if it ends later.

## Planning a whole build
Decide each task after those whose outputs it reads. `plan` finds that order, and says what each task will do, or that it has to **wait** for what an earlier one will write. It also reports *cycles* of tasks that need each other, and *clashes* between tasks that write one name. Neither stops it.

```stet
import tools/remembered { Record, Task, explain }

fn dry_run(record: Record, tasks: [Task], files: Map<Text, Text>) {
  for step in record.plan(tasks, name => files.get(name), (_, _) => true).steps {
    news = match step.action {
      :skip => "skip"
      :restore(changes) => "restore {changes.map(change => change.name).join(", ")}"
      :run(reasons) => "run, because {explain(reasons)}"
      :wait(earlier) => "wait for {earlier.join(", ")}"
    }

    Console.print("{step.task.name}: {news}")
  }
}

fn main() {
  var record = Record.new()
  for (task, input, output) in [("compile", "src", "obj"), ("link", "obj", "app")] {
    var run = record.start(task, "recipe 1", [:no_trace])
    run.read(input, "1")
    run.wrote(output, "1")
    _ = record.finish(take run, _ => "1")
  }

  tasks = ["link", "compile"].map(name => Task { name, recipe: "recipe 1" })
  dry_run(record, tasks, Map.of_pairs([("src", "2"), ("obj", "1"), ("app", "1")]))
  // compile: run, because input src changed
  // link: wait for compile
}
```

To follow a plan, call `decide` for each task in turn, whatever its step says, or force the task if you set its `is_forced`. A plan goes by past runs, failed ones too, so it can't foresee new reads or writes. Plan again after building, until every step is a skip. Limit those rounds, since a cycle or a clash may never settle, and force a task in the first round only.

## Forcing a task
To get rid of a bad output, leave out the last argument of `start`, as in `record.start(task, recipe)`. An empty list of reasons panics. Once the forced run is recorded, it replaces each trace whose recipe and inputs still matched, and may replace others. For any run of that task that started before it, `finish` then returns `:overtaken`. Decide the task again after that, since such a run may have written over the good outputs.

Don't `forget` a task to have it done again. That drops its traces, pins and reasons, and makes its outputs leftovers until it has run.

## Pinning a result
A task keeps the 8 traces that it used most recently, unless you give another limit to `Record.new` or `set_max_traces`. To be able to go back to a release, call `pin(task)`, which puts the latest trace outside that limit, or returns false if there's none. A task may have any number of pins. Keep a copy of each output in `pinned_traces(task)`.

A pin gives its trace no preference, so its outputs can still be left over. A run that replaces a pinned trace takes over its pin, even if only a passing failure of `look` caused that run. `unpin(task)` takes off all the task's pins. After that, or if you lower the limit, the traces that are over it go at once.

## Looking things up
A record's `tasks`, `traces` and `why_last_ran` show what it remembers. `stet doc ./remembered.stet` lists every call, and [NOTES.md](NOTES.md) has the finer rules.

## What's proved
**Deciding**
- A task is skipped exactly when its recipe, inputs and outputs all match one trace. What was absent has to be absent still, and what couldn't be checked matches nothing.
- Otherwise it's restored exactly when a trace's recipe and inputs match, its outputs could be checked, and you have the copies. The restore lists just the outputs that differ. Of several traces that would do, `decide` uses the most recent.
- An answer to run has at least one reason. Each is true, and [none is left out](NOTES.md#reasons).
- `decide` and `preview` only fail if `has_copy` can. If `decide` fails or says to run, it changes nothing.

**Recording**
- A run is recorded exactly when it isn't overtaken, its inputs stay as it first read them, and its outputs read back as it wrote them. One that runs alone, and whose reports all agree with what's there, is recorded, and its task is then skipped.
- Only `finish` makes a trace, and deciding, running or forgetting one task never changes another's traces. A trace only goes when a recorded run has the same recipe and inputs or [is forced](NOTES.md#forced-runs), when it's over the limit, or when its task is forgotten.
- A recorded forced run leaves no older trace whose recipe and inputs match at `finish`. A run that it overtakes changes none of the task's traces, pins or reasons.
- The limit keeps the most recent unpinned traces, and never drops a pinned one. A pin stays until you unpin or forget its task, or passes to the run that replaces its trace. Pinning doesn't change whether a task is skipped, restored or run, or which names are left over.
- A record that's exported and loaded is the same, with everything in the same order. Nothing loads without the right header and checksum.

**Leftovers**
- `leftovers` never fails, and lists just the outputs that [the rules](NOTES.md#leftovers) call for, each in the right list. It never lists what a listed task produces, or what no run wrote.
- If a listed task's latest trace matches what's there, nothing that it read or wrote is `untouched`.
- Rewriting a person's work doesn't make it `untouched`. If a run removes it or leaves it changed, all that the run wrote is disowned, whether it's finished or abandoned.

**Planning**
- Every listed task gets a step, of [the right kind](NOTES.md#plans). `plan` changes nothing, fails with `RepeatedTask` just when one is listed twice, and otherwise only fails if `has_copy` can.
- If you follow a plan, each planned skip or restore is the answer that you get, and each planned run that isn't forced is needed, for those reasons at least. That supposes that earlier tasks only write names that they're known to, and that nothing else changes, including the copies.
- No task comes before one whose output it's known to read, unless the plan reports a cycle that has both. This is checked on every call, which would panic if it failed.

**Where the proofs stop.** They suppose that your reports are true, that you carry out each restore, and that `look` and `has_copy` change nothing and give steady answers during a call. They trust that a loaded record isn't forged, and that a run ends on the record that started it, or a later export of that. They go by names, so a file that's deleted and made again between two calls is taken for the same one, and a leftover that's only read through a link or a folder's listing can be `untouched`. They don't rule out a panic or running out of memory.

## What's only tested
tests/model.tests and tests/plan_model.tests compare the package with plain models, through random edits, failures, restarts, pins and overlapping runs. They and the example tests are all that check these:
- A skip or a restore leaves the files as a fresh run would, if the task reports all that it reads.
- Reasons, changes and leftovers come in order, with none twice, and a discarded run names every input that changed.
- A plan has the right order, cycles and clashes, names whom each task waits for, and leaves out no reason that's certain. Its refusal names the first repeat.
- `decide` and `plan` look at each name at most once, and pass on a failure of `has_copy`. `finish` passes on a failure of `look` on the run's inputs.
- `preview` picks the same trace as `decide`, and pinning changes no detail of an answer or a plan.
- `tasks`, `traces` and `why_last_ran` report what's stored, `explain` has the right words, and the default limit is 8.
- The checksum notices damage, and earlier versions' records load.
- The demo works, on a simulated disk.

Loading checks at run time that each task produces its latest trace's outputs and is within the limit, and refuses the record as `:incompatible` if not.

## Size and speed
The record is held in memory and exported whole. With 10,000 tasks, each with 8 traces of 20 inputs, it exports to 177 MB and loads in under a second. Skipping them all takes under 0.1 s, apart from the cost of real fingerprints, and planning them under 0.3 s. The scripts in test/ measure this.

Each pin adds a trace for its task's decisions to go through, and a forced run may look at a name once for each pin. A plan grows with the square of its tasks if thousands of them write one name and have to wait, or write one name that a cycle reads.
