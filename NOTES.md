# Notes

## Open questions about the spec
- **Is a task that rewrites its own input "a run whose inputs changed midway"?** We say yes, since that's the safer reading. Such a run isn't recorded, so a formatter reruns until it leaves its file as it found it.
- **Who keeps the content that a restore puts back?** The spec only speaks of fingerprints, so the caller does. It says which outputs it has a copy of, and a task is rerun if a needed copy is gone.
- **Does "explains every rerun across program restarts" ask for a log of all past runs?** We say no. Every answer to run comes with its reasons, whether or not the program has restarted, and the record keeps the reasons for each task's latest run.

## Rules that must always hold
1. A task is skipped only when its recipe, inputs and outputs all match one recorded trace, and then it always is.
2. If a task looked for something and didn't find it, that trace is never used once the thing appears.
3. A run whose inputs changed midway is never recorded as valid.
4. A restore only gives me what this recipe made from these very inputs.
5. I'm never told to rerun a task without a true reason.
6. An output that a task still produces is never called a leftover, and nor is anything that no task wrote.
7. Restarting changes no answer, and a damaged record is refused.
