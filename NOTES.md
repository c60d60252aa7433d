# Notes

## Open questions about the spec
- **Should a name that couldn't be checked be given twice, if it's both an input of the latest trace and an output of an older one that applies?** It is, once in each place, as the ticket's words have it. The alternative is to give only the first.
- **Does a task "still read" what only its failed or discarded run has read?** We say no, as the ticket goes by the trace that it used most recently. So if a task starts to read a retired task's output, and that run fails, the output is still `untouched`. The alternative is to save such a run's inputs too.

## Rules that must always hold
1. A task is skipped only when its recipe, inputs and outputs all match one recorded trace, and then it always is.
2. If a task looked for something and didn't find it, that trace is never used once the thing appears.
3. A run whose inputs changed midway is never recorded as valid.
4. A restore only gives me what this recipe made from these very inputs.
5. I'm never told to rerun a task without a true reason.
6. An output that a task still produces is never called a leftover, and nor is anything that no task wrote.
7. Restarting changes no answer, and a damaged record is refused.
8. Once a forced run is recorded, no earlier trace whose recipe and inputs still matched is ever used again.
9. Nothing that a listed task still reads, or that couldn't be checked, is called `untouched`.
10. A task is never skipped or restored on the strength of something that couldn't be checked.

## Other rules that a user would notice
- A skip by any trace is preferred to a restore. Among equals, the trace that was used most recently wins.
- A rerun's reasons are every difference in recipe and inputs from the trace that was used most recently, then the outputs that stopped a restore in the most recent trace that applies, and then how the last run ended if it left no trace. That ending is no longer mentioned once the task is skipped, restored or recorded.
- A name that couldn't be checked is a reason in its place among those inputs or outputs. `look`'s failure isn't kept, and the name is tried again at the next call.
- If runs of one task overlap, its "last run" is the one that started or ended most recently.
- Only the reasons for a task's latest run are kept.
- The caller keeps the content for restores. A task is rerun if a copy that it needs is gone.
- A restore overwrites an output that a person has edited, as a rerun would.
- A new trace replaces an older one with the same recipe and inputs. A failed, discarded or unfinished run leaves the older traces usable, even if it was forced.
- A run is forced if `:forced` is among the reasons that it was started for. The traces that it drops don't count toward the limit.
- A run that started before a forced one, and is recorded after it, makes a newer trace like any other.
- A run that changes its own input is discarded, even if that's its lock file, and even if it changes it back. So a formatter reruns until it has nothing to change.
- What a run reads after writing it isn't an input. If it reads back differently, the run is discarded.
- An output that changes between `wrote` and `finish` doesn't spoil the run. The next decision sees the difference.
- An empty fingerprint isn't the same as absent.
- A task produces the outputs of the trace that it used most recently, and whatever its failed or discarded runs have written since. What a run wrote is unknown if it's neither finished nor abandoned.
- A task still reads the inputs that it found present in the trace that it used most recently, whatever fingerprint they had then. What only its older traces, or its failed or discarded runs, read doesn't count.
- Something that a task read and then rewrote doesn't become a leftover, unless a task had made it. A name that it only found absent is its own. If a read shows that someone made or changed a name during the run, nothing that the run writes to it is noted as a task's work.
- A leftover that `leftovers` finds to be gone is forgotten, and so is an output that a run or a restore removes, until a task produces it again.
- Two tasks may write the same name. It's left over only when neither produces it.
- A forgotten task's outputs are leftovers, even if it's passed to `leftovers`.
- A task that isn't passed to `leftovers` keeps its traces until it's forgotten.
- An explanation shows each control character in a name as �, so that it stays on one line. A `Change` holds the name as it was given.
