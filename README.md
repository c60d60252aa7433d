# remembered
A Stet package for tools that generate files or reports. It decides whether to **skip** a task, **restore** an earlier output or **run** it, says why it has to run, and lists the outputs that no task produces anymore. You supply fingerprints, such as hashes, and report what each task read and wrote. It touches no files itself, so a name can stand for a file, a setting or a folder's listing.

Add it with `stet add PATH/TO/THIS/FOLDER tools/remembered`.

```stet
import tools/remembered { Record, explain }

// `files` stands in for a disk, and each text is its own fingerprint.
fn build(edit record: Record, edit files: Map<Text, Text>) {
  match record.decide("greet", "recipe 1", name => files.get(name), (_name, _fingerprint) => true) {
    :skip => Console.print("skip")
    :restore(changes) => for change in changes {
      Console.print("restore {change.name}")
      if change.recorded is some(text) {
        files[change.name] = text
      } else {
        files.swap_remove(change.name)
      }
    }
    :run(reasons) => {
      Console.print("run: {explain(reasons)}")
      var run = record.start("greet", "recipe 1", reasons)
      who = files.get("who")
      run.read("who", who)  // Report it even if it's absent.
      greeting = "Hello, {who else "world"}"
      files["greeting"] = greeting
      run.wrote("greeting", greeting)
      if record.finish(take run, name => files.get(name)) is :discarded(_) {
        Console.print("its inputs changed as it ran")
      }
    }
  }
}

fn main() {
  var record = Record.new(), files = Map<Text, Text>()
  build(edit record, edit files)  // run: no run of it is recorded
  build(edit record, edit files)  // skip

  record = Record.from_bytes(record.to_bytes())  // A real tool keeps these bytes in a file.
  files["who"] = "Ada"
  build(edit record, edit files)  // run: input who appeared
  files.swap_remove("who")
  build(edit record, edit files)  // restore greeting

  // With no tasks left, this prints "left over: greeting".
  for name in record.leftovers([], it => files.get(it)).untouched {
    Console.print("left over: {name}")
  }
}
```

[demo/main.stet](demo/main.stet) does the same with real files, hashes and failures, and is the one to start a tool from:

    stet build demo/main.stet -o tmp/demo
    mkdir -p tmp/site && echo hello > tmp/site/a.txt
    tmp/demo tmp/site      # a.txt: running, because no run of it is recorded
    tmp/demo tmp/site      # a.txt: skipped

## Calls
`look(name)` is your function that returns a name's present fingerprint, or none if it's absent. If it can't tell, it should fail, and the failure is passed on. `has_copy(name, fingerprint)` says whether you could put that output back. If you keep no copies, return false.

| Call | What it does |
|-|-|
| `Record.new(max_traces: 8)` | Makes an empty record. A *trace* is one run's recipe, inputs and outputs. Each task drops its least recently used trace when it has too many. |
| `decide(task, recipe, look, has_copy)` | Returns `:skip`, `:restore(changes)` or `:run(reasons)`. It looks at each name at most once. |
| `preview(…)` | Gives the same answer and changes nothing, for a dry run. |
| `start(task, recipe, reasons)` | Returns a `Run`. Leave out the reasons to force one. Several may be open at once. |
| `run.read(name, fingerprint)` | Reports an input, with none if it was absent. |
| `run.wrote(name, fingerprint)` | Reports an output, with none if the task removed it. |
| `finish(take run, look)` | Looks at the inputs again, and returns `:recorded` or `:discarded(changes)`. |
| `abandon(take run)` | Ends a run that failed. |
| `leftovers(tasks, look)` | Lists the outputs that none of `tasks` produces, as `untouched` or `edited`. Pass every task that exists, after the runs have ended. |
| `disown(name)` | Stops listing a leftover that's meant to stay. |
| `to_bytes()`, `Record.from_bytes(saved)` | Exports and loads the record. Loading fails with `:damaged` or `:incompatible`. |
| `why_last_ran(task)`, `explain(reasons)` | Give the reasons for a task's latest run, and put reasons in words. |
| `tasks()`, `traces(task)`, `forget(task)`, `set_max_traces(n)` | Show and trim what's remembered. |

## What's up to you
- Report every input, and put whatever else affects the result, such as options and the tool's version, in the recipe.
- Fingerprint the very bytes that the task read. Otherwise a change that's undone before `finish` can't be noticed.
- Report an output even if you didn't rewrite it because it was already right, or it becomes a leftover.
- Spell each name one way, since `./a` and `a` are different names, and decide a task after those whose outputs it reads.
- Save the record even if every task was skipped, since a skip can change which outputs are left over. To have a killed run explained as unfinished, save it after `start` too.

## What's proved
The proofs suppose that `look` gives each name one answer, or fails, throughout a call. Using real files for it is only tested.
- A task is skipped exactly when its recipe, inputs and outputs all match one recorded trace.
- A trace that found something absent is never used while that thing is there.
- A restore lists exactly the outputs that differ from one trace whose recipe and inputs match.
- An answer to run has at least one reason. Each difference that it names from a trace is real.
- A run is never recorded if two reports about one of its inputs disagree, or an input differs at `finish`. Starting, abandoning or discarding a run changes no trace, and a recorded trace holds the run's recipe, inputs and outputs.
- Nothing that a listed task left in place, in the trace that it used most recently, is called a leftover. An `untouched` one has the fingerprint that the record last noted for it.
- A record that's exported and loaded equals the original.

## What's only tested
These are compared with a plain model through random edits, failures and restarts, or have example tests: choosing between a restore and a run by `has_copy`, that the reasons are complete and report the last run's ending, which traces are kept, noting what tasks wrote and finding every leftover, and refusing a damaged record.

The record is held in memory and exported whole. In test/large.stet, 10,000 tasks with 8 traces of 20 inputs export to 177 MB, which loads in about a second. Skipping them all takes under 0.1 s, apart from the cost of real fingerprints.
