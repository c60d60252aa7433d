# Notes

## Rules that must always hold
Comments in the proofs cite these by name.

- **Skips.** A task is skipped only when its recipe, inputs and outputs all match one recorded trace, and then it always is.
- **Absence.** If a task looked for something and didn't find it, that trace is never used once the thing appears.
- **Changes midway.** A run whose inputs changed midway is never recorded as valid.
- **Restores.** A restore only gives me what this recipe made from these very inputs.
- **Reasons.** I'm never told to rerun a task without a true reason.
- **Unchecked names.** What couldn't be checked is never grounds for a skip or a restore, and is never called `untouched`.
- **Forcing.** Once a forced run is recorded, no earlier trace whose recipe and inputs still matched is ever used again. No run of that task that started before it makes a trace either, unless I forget the task first.
- **Leftovers.** An output that a task still produces is never called a leftover, and nor is anything that no task wrote. Nothing that a listed task still reads is called `untouched`.
- **A person's work.** Removing the `untouched` leftovers never loses work that a run rewrote or moved from a person's file, unless a task has produced that name since.
- **Plans.** Planning changes nothing in the record. If I decide and carry out the tasks in a plan's order, each planned skip or restore is exactly the answer that I get, and each planned run that isn't forced is still needed, for those reasons at least. That supposes that each run changes only names that its step made unsettled, and nothing else changes, including the copies.
- **Order.** No task comes before one that it needs in a plan, counting what its failed runs read, unless they share a cycle.
- **Pins.** The limit never drops a pinned trace, and no task has more unpinned traces than the limit. Pinning by itself changes no decision, plan or list of leftovers.
- **Restarts.** Restarting changes no answer, and a damaged record is refused.

## Other rules that a user would notice
SPEC.md and README.md give the rest.

### Reasons
- A rerun's reasons are every difference in recipe and inputs from the task's latest trace, then the outputs that stopped a restore in the most recent trace that applies, and then how the last run ended if it left no trace. That ending is no longer mentioned once the task is skipped, restored or recorded.
- A name that couldn't be checked is a reason once only, in its first place among those inputs and outputs. `look`'s failure isn't kept, and the name is tried again at the next call.
- If runs of one task overlap, its "last run" is the one that started or ended most recently. Only that run's reasons are kept, just as `start` was given them.
- An explanation shows each control character in a name as �, so that it stays on one line. A `Change` holds the name as it was given.

### Runs
- An empty fingerprint isn't the same as absent.
- A run that changes its own input is discarded even if it changes it back, and so is one whose output reads back differently. So a formatter reruns until it has nothing to change.
- An output that changes between `wrote` and `finish` doesn't spoil the run. The next decision sees the difference.
- If `finish` fails, the run stays unfinished, but what it read and wrote counts as a failed run's does.
- Forgetting a task doesn't end its open runs. One that ends later makes the task known again.

### Forced runs
- A run is forced if `:forced` is among the reasons that it was started for.
- Once it's recorded, it drops each older trace of its recipe, unless the two found different things under a name that both read. It also spares a pinned trace if `finish` finds that another of that trace's inputs is different now. An input that the forced run wrote, or that can't be checked, doesn't count as different, and that failure of `look` isn't passed on. The traces that it drops don't count toward the limit.
- It then *overtakes* each run of its task that started before it started, whatever its recipe, and even if it was forced too. `finish` says so without looking at anything. Whether an overtaken run is finished or abandoned, it doesn't count as its task's last run, but what it read and wrote counts as a discarded run's does. Forgetting the task frees such runs, until another forced run is recorded.
- The order in which runs started is exported with the record. So a record that was exported before a run started can't tell where that run comes.

### Leftovers
- A task *produces* the outputs of its latest trace, and whatever its failed or discarded runs have written since. A name that several tasks write is left over only when none of them produces it.
- A task *still reads* the inputs that it found present in its latest trace, whatever fingerprint they had then. What only an older trace or a failed or discarded run has read doesn't count, even if that trace is pinned.
- Something that a run read, and hadn't written itself, is a person's unless the record, when the run ends, has that fingerprint down as the name's last output. So what's been disowned counts as a person's, and a name that was only found absent doesn't. If the run removed a person's work or left it changed, even work that was put there during the run, every name that it wrote is disowned, however it ends. Otherwise, if it wrote a name under which it had found a person's work, or a change that someone else made during the run, the record keeps what it had for that name.
- A leftover that `leftovers` finds to be gone is forgotten, and so is an output that a run or a restore removes, until a task produces it again.
- A forgotten task produces nothing, even if it's passed to `leftovers`. A task that isn't passed keeps its traces until it's forgotten.

### Plans
- A plan has one step for each listed task. A list that repeats a task is refused before anything is looked at, naming the first entry that repeats an earlier one. Unlisted tasks play no part.
- A task *reads* the inputs of its latest trace, and those of its failed or discarded runs since it was last skipped, restored or recorded, absent ones too. It *writes* that trace's outputs, removals too, and whatever those runs have left. It doesn't write what only such a run has removed. It *needs* each other task that writes something that it reads.
- Tasks are placed in listed order, but before each come those that it needs, in listed order and by the same rule.
- Tasks that need each other, directly or through others, form a *cycle*. They're placed together, in listed order, as soon as any of them is due. Before them comes whatever else any of them needs, taken as one list in listed order. A task that reads its own output is no cycle.
- Tasks that write one name clash even if they give it the same fingerprint. Clashes are sorted by name. Cycles, and the tasks of a cycle or a clash, are in the plan's order.
- Each task is judged as things will be after the earlier steps, whose restores count as done. Once a step is to run or wait, every name that its task writes, or has as an output in any trace, is *unsettled*. A trace is *ruled out* if its recipe differs, or an input that isn't unsettled doesn't match.
- A step is the first of these that applies:
  1. Run, if the task is forced, for that reason alone.
  2. Skip, if a trace with no unsettled input or output matches in full.
  3. Wait, if a trace that isn't ruled out has an unsettled input or output. It's for every earlier task that made any such name unsettled, even if another had already, once each and in the plan's order.
  4. Restore or run, as `decide` would say, except that an unsettled input is never given as changed or as uncheckable. Only this case asks for a copy.

### Older records
- A record from before there were pins loads with none, and one from before failed runs' inputs were kept loads without those.

### The demo
- It saves its record and its copies at mode 600. It also sets .remembered to 700 if it may, since a copy's name is its hash.
- An output that's there keeps its mode, and a new one gets 666 less the present umask, whether it's written or restored.
- If its record is from an incompatible version, it changes nothing, says on standard error which file to remove, and exits with 1. If the record is damaged, it starts over.
- It takes one folder, and makes it if it's missing. Given none or several, it prints its usage on standard error and exits with 2.
