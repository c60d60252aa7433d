# Reviews

## 2027-01-07, at fed47bc
**No bug found.**

### What I tried
- **As a user of the package,** added to a new project. README.md's three examples print what they say.
- **Known answers:** 3,000 random projects of six tasks, whose sources choose what they read and write. Each had 40 edits, with shuffled lists, forced runs, pins, restarts and changes of the limit. Following the plans and removing the leftovers always gave a fresh build's files, and every pinned release still matched.
- **Size:** a chain of 500,000 tasks, one task with 200,000 outputs and a reader for each, and 1,000 tasks that share 1,000 outputs. No plan, reload or list of leftovers took 2 s.
- **Saved records:** those from five earlier versions' demos load, and give the right skip, restore, reason and leftover. One that's cut short is refused.
- **The demo:** odd names (`.txt`, `a.txt.txt`, line breaks, invalid UTF-8), links, pipes and folders in place of files, one site inside another, two builds at once, and a kill.

### For the owner to decide
README.md or NOTES.md allows each of these, but each could hurt a user. I saw them all. `a=1` is a name and its fingerprint.
1. **A forced run can lose a pinned release that didn't match.** Pin a run that read `a=1` and `b=1`. Set `b=2`, and force a run that reads `a=1` and writes `b=3`. The release's trace is gone without a word, and the forced run's has its pin. The same happens if the run leaves `b` alone, but `look` fails on it. The ticket has a pin outlast later runs, and the open question in NOTES.md says that one that no longer matched stays, without these exceptions.
2. **A forced run can fail to get rid of a bad output,** in two ways:
   - A run starts and writes `x=bad`. A forced run then writes `x=good`, and is recorded and pinned. The first run finishes. The answer is now to restore `x` to `bad`, which has the pin, and the good trace is gone.
   - Pin a run that read `a=1` and `b=1`, and wrote `x=bad`. Force a run that reads `a=1` and finds `c` absent, and edit `b` before it finishes. Once that edit is undone and `c` appears, the answer is to restore `x` to `bad`.
3. **A leftover that's still needed can be `untouched`,** which README.md calls safe to remove:
   - It's read under another name. In the demo, build `a.txt`, link `b.txt` to `a.loud`, build, remove `a.txt` and build. `a.loud` is removed, and the next build leaves `b.loud` empty.
   - Only a pinned trace reads it. A retired task wrote `gen`, which the pinned release read, but the latest run didn't. Once `gen` is removed, going back to the release says to run. README.md's `copies_to_keep` has only the pinned traces' outputs.
4. **A restore can delete a person's file.** A run writes `tmp` and removes it, and reports both. A person later makes a file named `tmp`. The answer is to restore `tmp` to absent, though the task is otherwise up to date.
5. **What a killed build wrote is never left over.** The demo, killed after 521 outputs, neither removed nor named any of them once their sources were gone, since it only saves at the end. Saving sooner wouldn't cover a run that's still open.
6. **Going back to an older version of a tool can lose the whole record.** The demo from before pins finds today's record `:incompatible`, starts over and overwrites it. A tool that's started from the demo would lose its pins that way.
7. **One bad source stops the demo.** With a folder named `a.txt`, it fails on every build, with a clear message, and never gets to `b.txt`.
8. **Two costs.** If 10,000 tasks write one name and have to wait, a plan takes 3.5 s, and that trial peaked at 2 GB. A forced run that read nothing, of a task with 2,000 pins, called `look` 102,000 times for 51 names, which would be slow with real hashes.

## 2027-01-07, at 1040e04
**No bug found.** This review looked where the one above didn't.

### What I tried
- **Upgrades, with more than the demo does:** 5,000 random records from each of five earlier versions, with failed, discarded, unfinished and forced runs, removals, forgotten tasks and changed limits. All load, with the same traces, reasons, answers and leftovers.
- **Never pinning:** 5,000 random histories give the same answers as the version before pins, and call `look` on the same names in the same order.
- **Runs at the same time:** 300 rounds of 20 builders sharing one record and five tasks, while the source was edited and the record reloaded. One calm build afterward always gave the right last output.
- **Size:** a record of 4.5 GB loads back the same. These each took under a second: a run that changes 300,000 of its inputs, a plan that restores as many outputs, and pinning, forgetting and disowning as many tasks. So did plans after 200,000 failed runs, and of 2,000 tasks that each need all the later ones.
- **Odd calls:** empty names, recipes, fingerprints and plans, the largest limit, and a `look` and a `has_copy` that fail with different types.
- **The demo:** released from a project of its own, a copied site, names of the greatest length, and restores onto a link, a hard link, a pipe and a folder.

### For the owner to decide
README.md or NOTES.md allows each of these, but each could hurt a user. I saw them all.
1. **Following the plan can fail to get back to a pinned release.** In the release, `gen` read `a=1` and wrote `g=1`, and `app` read `a=1` and `g=1`. Pin both. With `a=2`, `gen` writes `g=2`, and `app` no longer reads `g`. Go back to `a=1`. The plan for `[app, gen]` runs `app` first, against `g=2`, though the other order restores both. If that run fails, every later plan has the same order, since neither the pinned trace's reads nor the failed run's count. So a tool that stops at its first failure is stuck.
2. **The only copy of a person's file can be `untouched`.** A task moves it: it reads `in=1`, removes `in` and writes `out=1`. That run is discarded. The rerun finds `in` absent, writes nothing and is recorded. `out` is now `untouched`, which README.md calls safe to remove. README.md does say to report an output that's already right, but this rerun doesn't know of `out`.
3. **The order of a run's reports matters, and "What's up to you" doesn't say so.** A tool that only learns afterward what a command read might report the outputs first. A formatter that reports writing `src=1` and then reading it is recorded with no input. When a person edits `src`, the answer is to restore it over their edit. If the formatter is retired instead, `src` is `untouched`.
4. **A restore that fails still counts as done,** and no call takes it back. A run with `a=1` wrote `x=1`, and one with `a=2` wrote `x=2` and `y=2`. With `a=1`, be told to restore, and don't. `pin` now pins the trace that isn't on disk, and `y` is `untouched`, even with `a=2` again, until the task is next decided. In the demo, if a restore fails and the source is then removed, the output is "kept since it was edited" at every build, though its content is what the demo wrote.
5. **A passing failure of `look` can cost a pinned release, with no forcing.** Pin a run that read `a=1` and wrote `x=1`. `look` fails once on `x`, so the answer is to run, though there's a copy. If that run writes `x=9`, as one with a timestamp would, it takes over the pin, and `x=1` is no longer among the copies to keep. The ticket's case 5 has this only for an output that's really lost.
6. **`start(task, recipe, [])` panics,** with "not a valid Reasons". README.md says to force a task "by calling `start` with no reasons", by which it means leaving the argument out.
7. **A run that overlaps a removal can lose a leftover.** `clean` removes `x`, `gen` writes it and finishes, and then `clean` finishes. If both are then retired, `x` is there but in no list.
8. **The demo keeps every output for good, and a copy doesn't have its output's mode.** With `a.txt` and `a.loud` at mode 600, the next edit's output is in .remembered at 644. It stays there after the source and the output are removed. The demo's first build also overwrites a person's own `a.loud` without a word.
9. **A plan can grow with the square of its tasks with no wait in it.** List a cycle of 10,000 tasks that all read `index`, and then 10,000 others that write it. Every step is a skip, and the plan takes 3.7 s, or 12 s with twice as many of each. README.md gives only waits as the cause of that.
