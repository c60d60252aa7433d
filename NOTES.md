# Notes

## Open questions about the spec
- **Should abandoning an overtaken run count as its task's last run?** The ticket says that such a run leaves the latest reasons and the last run's ending as they were, but only mentions finishing it. We leave them for `abandon` too. The alternative would say "its last run failed" of a task whose forced run went well.

## Rules that must always hold
1. A task is skipped only when its recipe, inputs and outputs all match one recorded trace, and then it always is.
2. If a task looked for something and didn't find it, that trace is never used once the thing appears.
3. A run whose inputs changed midway is never recorded as valid.
4. A restore only gives me what this recipe made from these very inputs.
5. I'm never told to rerun a task without a true reason.
6. An output that a task still produces is never called a leftover, and nor is anything that no task wrote.
7. Restarting changes no answer, and a damaged record is refused.
8. Once a forced run is recorded, no earlier trace whose recipe and inputs still matched is ever used again.
9. Nothing that a listed task still reads, or that couldn't be checked, is called `untouched`.
10. A task is never skipped or restored on the strength of something that couldn't be checked.
11. If I decide and carry out the tasks in a plan's order, each planned skip or restore is exactly the answer that I get, and each planned run that isn't forced is still needed, for those reasons at least. That supposes that each run changes only names that its step made unsettled, and nothing else changes, including the copies.
12. No task comes before one that it needs in a plan, counting what its failed runs read, unless they share a cycle.
13. Planning changes nothing in the record.
14. The limit never drops a pinned trace, and no task has more unpinned traces than the limit.
15. Pinning by itself changes no decision, plan or list of leftovers.
16. If I never pin, every answer is as it would be if there were no pins.
17. Removing the `untouched` leftovers never loses work that a run moved from a person's file, unless a task has produced that name since.
18. Once a forced run is recorded, no run of that task that started before it ever makes a trace, unless I forget the task first.

## Other rules that a user would notice
- A skip by any trace is preferred to a restore. Among equals, the trace that was used most recently wins.
- A rerun's reasons are every difference in recipe and inputs from the trace that was used most recently, then the outputs that stopped a restore in the most recent trace that applies, and then how the last run ended if it left no trace. That ending is no longer mentioned once the task is skipped, restored or recorded.
- A name that couldn't be checked is a reason once only, in its first place among those inputs and outputs. `look`'s failure isn't kept, and the name is tried again at the next call.
- If runs of one task overlap, its "last run" is the one that started or ended most recently. The end of an overtaken run doesn't count.
- Only the reasons for a task's latest run are kept, just as `start` was given them.
- The caller keeps the content for restores. A task is rerun if a copy that it needs is gone.
- A restore overwrites an output that a person has edited, as a rerun would.
- A new trace replaces an older one with the same recipe and inputs. A failed, discarded or unfinished run leaves the older traces usable, even if it was forced.
- A run is forced if `:forced` is among the reasons that it was started for. The traces that it drops don't count toward the limit.
- Once a forced run is recorded, each run of its task that started before it started is *overtaken*, whatever its recipe, and even if it was forced too. `finish` says so without looking at anything. What it read and wrote counts as a discarded run's does.
- Forgetting a task frees the runs that were overtaken, until another forced run is recorded.
- The order in which runs started is exported with the record. So a record that was exported before a run started can't tell where that run comes.
- A run that changes its own input is discarded, even if that's its lock file, and even if it changes it back. So a formatter reruns until it has nothing to change.
- What a run reads after writing it isn't an input. If it reads back differently, the run is discarded.
- An output that changes between `wrote` and `finish` doesn't spoil the run. The next decision sees the difference.
- An empty fingerprint isn't the same as absent.
- A task produces the outputs of the trace that it used most recently, and whatever its failed or discarded runs have written since. What a run wrote is unknown if it's neither finished nor abandoned.
- A task still reads the inputs that it found present in the trace that it used most recently, whatever fingerprint they had then. What only its older traces read doesn't count.
- What only a failed or discarded run has read isn't "still read". So if a task starts to read a retired task's output, and that run fails, the output is still `untouched`.
- Something that a task read and then rewrote doesn't become a leftover, unless a task had made it. A name that it only found absent is its own. If a read shows that someone made or changed a name during the run, nothing that the run writes to it is noted as a task's work.
- If a run removes or leaves changed something that it read, and that no task had made, every name that it wrote is disowned, however the run ends. That covers what a person put there during the run, but not what the run put back as it was. A task had made it if the record, when the run ends, has that fingerprint down as the name's last output. So what's been disowned counts as a person's.
- A leftover that `leftovers` finds to be gone is forgotten, and so is an output that a run or a restore removes, until a task produces it again.
- Two tasks may write the same name. It's left over only when neither produces it.
- A forgotten task's outputs are leftovers, even if it's passed to `leftovers`.
- A task that isn't passed to `leftovers` keeps its traces until it's forgotten.
- An explanation shows each control character in a name as �, so that it stays on one line. A `Change` holds the name as it was given.

### Pins
- Pinning a task pins the trace that it used most recently, however its last run ended, and says whether there was one. If not, nothing changes. Pinning twice is harmless, and a task may have any number of pinned traces.
- A pinned trace outlasts later runs, until its task is unpinned or forgotten. But a run with the same recipe and inputs replaces it, and a forced run may drop it. Either way, the new trace takes over its pin.
- A forced run drops a pinned trace that matched or may have, and takes over its pin. That is, it drops one as it does any other, unless `finish` finds that one of that trace's inputs is different now. An input that can't be checked, or that the forced run wrote, doesn't count as different, since it may have matched. That failure of `look` isn't passed on.
- The limit applies to each task's unpinned traces alone, also when it's lowered.
- Unpinning a task takes off all its pins. If it's then over the limit, its least recently used traces go at once.
- A pin gives no preference. The trace keeps its place among the task's traces, and deciding, planning and leftovers treat it like any other.
- Pins are exported with the record. A record from before there were pins loads with none.

### Plans
- A plan has one step for each listed task. A list that repeats a task is refused before anything is looked at, naming the first entry that repeats an earlier one. Unlisted tasks play no part.
- A task *reads* the inputs of the trace that it used most recently, and those of its failed or discarded runs since it was last skipped, restored or recorded, absent ones too. It *writes* that trace's outputs, removals too, and whatever those runs have left. It doesn't write what only such a run has removed. It *needs* each other task that writes something that it reads.
- A run counts as failed here if `finish` fails on it. A record from before failed runs' inputs were kept loads with none.
- Tasks are placed in listed order, but before each come those that it needs, in listed order and by the same rule.
- Tasks that need each other, directly or through others, form a *cycle*. They're placed together, in listed order, as soon as any of them is due. Before them comes whatever else any of them needs, taken as one list in listed order. A task that reads its own output is no cycle.
- A *clash* is a name that several tasks write, even with the same fingerprint. Clashes are sorted by name. Cycles, and the tasks of a cycle or a clash, are in the plan's order. Neither stops the plan.
- Each task is judged as things will be after the earlier steps, whose restores count as done. Once a step is to run or wait, every name that its task writes, or has as an output in any trace, is *unsettled*. A trace is *ruled out* if its recipe differs, or an input that isn't unsettled doesn't match.
- A step is the first of these that applies:
  1. Run, if the task is forced, for that reason alone.
  2. Skip, if a trace with no unsettled input or output matches in full.
  3. Wait, if a trace that isn't ruled out has an unsettled input or output. It's for every earlier task that made any such name unsettled, even if another had already, once each and in the plan's order. So a plan may take over a second if thousands of tasks write one name.
  4. Restore or run, as `decide` would say, except that an unsettled input is never given as changed or as uncheckable.
- A whole plan looks at each name once at most, even if that fails. It only asks for a copy in case 4, and passes on a failure to answer.

### The demo
- It saves its record and its copies at mode 600. It also sets .remembered to 700 if it may, since a copy's name is its hash.
- An output that's there keeps its mode, and a new one gets 666 less the present umask, whether it's written or restored.
- If its record is from an incompatible version, it changes nothing, says on standard error which file to remove, and exits with 1. If the record is damaged, it starts over.
