# Reviews

## 2027-01-07, at fed47bc
**No bug found.**

### What I tried
- **As a user of the package,** added to a new project. README.md's three examples print what they say.
- **Known answers:** 3,000 random projects of six tasks, whose sources choose what they read and write. Each had 40 edits, with shuffled lists, forced runs, pins, restarts and changes of the limit. Following the plans and removing the leftovers always gave a fresh build's files, and every pinned release still matched.
- **Size:** a chain of 500,000 tasks, one task with 200,000 outputs and a reader for each, and 1,000 tasks that share 1,000 outputs. No plan, reload or list of leftovers took 2 s.
- **Saved records:** those from five earlier versions' demos load, and give the right skip, restore, reason and leftover. One that's cut short is refused.
- **The demo:** odd names (`.txt`, `a.txt.txt`, line breaks, invalid UTF-8), links, pipes and folders in place of files, one site inside another, two builds at once, and a kill.

### For the owner to decide
README.md or NOTES.md allows each of these, but each could hurt a user. I saw them all. `a=1` is a name and its fingerprint.
1. **A forced run can lose a pinned release that didn't match.** Pin a run that read `a=1` and `b=1`. Set `b=2`, and force a run that reads `a=1` and writes `b=3`. The release's trace is gone without a word, and the forced run's has its pin. The same happens if the run leaves `b` alone, but `look` fails on it. The ticket has a pin outlast later runs, and the open question in NOTES.md says that one that no longer matched stays, without these exceptions.
2. **A forced run can fail to get rid of a bad output,** in two ways:
   - A run starts and writes `x=bad`. A forced run then writes `x=good`, and is recorded and pinned. The first run finishes. The answer is now to restore `x` to `bad`, which has the pin, and the good trace is gone.
   - Pin a run that read `a=1` and `b=1`, and wrote `x=bad`. Force a run that reads `a=1` and finds `c` absent, and edit `b` before it finishes. Once that edit is undone and `c` appears, the answer is to restore `x` to `bad`.
3. **A leftover that's still needed can be `untouched`,** which README.md calls safe to remove:
   - It's read under another name. In the demo, build `a.txt`, link `b.txt` to `a.loud`, build, remove `a.txt` and build. `a.loud` is removed, and the next build leaves `b.loud` empty.
   - Only a pinned trace reads it. A retired task wrote `gen`, which the pinned release read, but the latest run didn't. Once `gen` is removed, going back to the release says to run. README.md's `copies_to_keep` has only the pinned traces' outputs.
4. **A restore can delete a person's file.** A run writes `tmp` and removes it, and reports both. A person later makes a file named `tmp`. The answer is to restore `tmp` to absent, though the task is otherwise up to date.
5. **What a killed build wrote is never left over.** The demo, killed after 521 outputs, neither removed nor named any of them once their sources were gone, since it only saves at the end. Saving sooner wouldn't cover a run that's still open.
6. **Going back to an older version of a tool can lose the whole record.** The demo from before pins finds today's record `:incompatible`, starts over and overwrites it. A tool that's started from the demo would lose its pins that way.
7. **One bad source stops the demo.** With a folder named `a.txt`, it fails on every build, with a clear message, and never gets to `b.txt`.
8. **Two costs.** If 10,000 tasks write one name and have to wait, a plan takes 3.5 s, and that trial peaked at 2 GB. A forced run that read nothing, of a task with 2,000 pins, called `look` 102,000 times for 51 names, which would be slow with real hashes.
