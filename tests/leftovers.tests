// Leftovers, as a user of the package sees them.
import remembered { Change, Record, Task }
import /helpers {
  Unreadable, ask, change, contents, forced_or_not, left, look_in, ran, run_of, trace_of,
  unreadable,
}

test "an output is left over when its task stops writing it, even if its trace is gone" {
  var record = Record.new(max_traces: 1)
  ran(edit record, "t", "a=1", "z=Z x=X y=Y")
  ran(edit record, "t", "a=2", "y=Y")
  expect left(edit record, ["t"], "a=2 x=X y=Y z=Z stranger=1") == "x z"
}

test "a task that's gone leaves its outputs, unless another has taken them over" {
  var record = Record.new()
  ran(edit record, "old", "", "x=X y=Y")
  ran(edit record, "new", "", "y=Y")
  expect left(edit record, ["old", "new"], "x=X y=Y") == ""
  expect left(edit record, ["new", "never ran"], "x=X y=Y") == "x"
}

test "going back to an older trace changes which output is left over" {
  var record = Record.new()
  ran(edit record, "t", "a=1", "x=X")
  ran(edit record, "t", "a=2", "y=Y")
  expect ask(edit record, "t", "a=1 x=X y=Y") == :skip
  expect left(edit record, ["t"], "x=X y=Y") == "y"
}

test "a removed leftover is forgotten, until it's restored" {
  var record = Record.new()
  ran(edit record, "t", "", "x=X")
  expect left(edit record, [], "") == ""
  expect left(edit record, [], "x=X") == ""
  expect ask(edit record, "t", "") == :restore([change("x", "X", none)])
  expect left(edit record, [], "x=X") == "x"
}

test "a file that's made after a task removed its own isn't left over" {
  var record = Record.new()
  ran(edit record, "t", "a=1", "x=X y=Y")
  match each("recorded", "failed", "restored") {
    "recorded" => ran(edit record, "t", "a=2", "x")
    "failed" => record.abandon(run_of(edit record, "t", "a=2", "x", forced_or_not()))
    else => {
      ran(edit record, "clean", "", "x")
      ran(edit record, "t", "a=1", "x=X y=Y")
      expect ask(edit record, "clean", "x=X") == :restore([change("x", none, "X")])
    }
  }

  expect left(edit record, [], each("x=mine y=Y", "x=X y=Y")) == "y"
}

test "an edited leftover is listed apart, and can be disowned" {
  var record = Record.new()
  ran(edit record, "t", "", "x=X y=Y")
  expect left(edit record, [], "x=mine y=Y") == "y x*"
  record.disown("x")
  expect left(edit record, [], "x=mine y=Y") == "y"
}

test "a leftover that can't be checked hides no others, and is still remembered" {
  var record = Record.new()
  ran(edit record, "t", "", "x=1 y=1")
  expect left(edit record, [], "x=? y=1") == "y x?"
  expect left(edit record, [], "x=1 y=1") == "x y"
}

test "the unchecked leftovers are sorted, and have what's still read but not what's produced" {
  var record = Record.new()
  ran(edit record, "retired", "", "z=1 x=1 y=1")
  ran(edit record, "t", "x=1", "y=1")
  expect left(edit record, ["t"], "x=? y=? z=?") == "x? z?"
}

test "what an unrecorded run wrote is left over only once the task has done without it" {
  var record = Record.new()
  ran(edit record, "t", "a=1", "x=X")
  run = run_of(edit record, "t", "a=2", "half=H", forced_or_not())
  if each(true, false) {
    record.abandon(take run)
  } else {
    expect record.finish(take run, _ => "3") is :discarded(_)
  }

  expect left(edit record, ["t"], "x=X half=H") == ""
  ran(edit record, "t", "a=3", "x=X")
  expect left(edit record, ["t"], "x=X half=H") == "half"
}

test "a task doesn't produce what it removed" {
  var record = Record.new()
  match each("recorded", "failed", "discarded") {
    "recorded" => ran(edit record, "clean", "a=1", "x")
    "failed" => record.abandon(run_of(edit record, "clean", "a=1", "x", forced_or_not()))
    else => expect record.finish(
      run_of(edit record, "clean", "a=1", "x", forced_or_not()),
      _ => "2",
    ) is :discarded(_)
  }

  ran(edit record, "t", "", "x=X")
  expect left(edit record, ["clean"], "x=X") == "x"
}

test "a source that a task only rewrote is never left over" {
  var record = Record.new()
  run = run_of(edit record, "format", "source=messy", "source=tidy", forced_or_not())
  expect record.finish(take run, _ => "tidy") is :discarded(_)
  ran(edit record, "format", "source=tidy", "source=tidy")
  expect ask(edit record, "format", "source=tidy") == :skip
  expect left(edit record, [], "source=tidy") == ""
}

test "a source that appeared midway, and that the task then rewrote, is never left over" {
  var record = Record.new()
  var run = run_of(edit record, "format", "source", "", forced_or_not())
  run.read("source", "messy")
  run.wrote("source", "tidy")
  expect record.finish(take run, _ => "tidy") is :discarded(_)
  ran(edit record, "format", "source=tidy", "")
  expect left(edit record, ["format"], "source=tidy") == ""
}

test "an output that a person edited midway, and that the task then rewrote, is disowned" {
  var record = Record.new()
  ran(edit record, "generate", "", "x=X")
  var run = record.start("format", "r")
  if each(true, false) { run.read("x", "X") } else { run.wrote("x", "draft") }
  run.read("x", "mine")
  run.wrote("x", "tidy")
  record.abandon(take run)
  expect left(edit record, [], "x=tidy") == ""
}

test "an output that its task looked for before making it can be left over" {
  var record = Record.new()
  run = run_of(edit record, "t", "x", "x=X", forced_or_not())
  expect record.finish(take run, _ => "X") == :discarded([change("x", none, "X")])
  ran(edit record, "t", "x=X", "x=X")
  expect left(edit record, ["t"], "x=X") == ""
  expect left(edit record, [], "x=X") == "x"
}

// The task makes its lock file when that's missing, and after that only reads it.
fn record_with_a_lock() -> Record {
  var record = Record.new()
  run = run_of(edit record, "t", "a=1 lock", "lock=1 x=1", forced_or_not())
  expect record.finish(take run, name => look_in("a=1 lock=1 x=1", name)) is :discarded(_)
  ran(edit record, "t", "a=1 lock=1", "x=1")
  record
}

test "a lock file that its task still reads isn't offered for removal" {
  var record = record_with_a_lock()
  expect left(edit record, ["t"], "a=1 lock=1 x=1") == "lock<"
  expect left(edit record, [], "a=1 lock=1 x=1") == "lock x"
  expect left(edit record, ["t"], "a=1 lock=2 x=1") == "lock*"
}

test "a leftover is still read only if a listed task found it there, in its latest trace" {
  var record = Record.new()
  ran(edit record, "retired", "", "z=1 y=1 x=1 w=1")
  ran(edit record, "t", "a=1 x=1", "")
  ran(edit record, "t", "a=2 z=other w", "")
  ran(edit record, "u", "y=1", "")
  world = "w=1 x=1 y=1 z=1"
  expect left(edit record, ["t", "u"], world) == "w x y< z<"
  expect left(edit record, ["t"], world) == "w x y z<"
  expect ask(edit record, "t", "a=1 {world}") == :skip
  expect left(edit record, ["t"], world) == "w y z x<"
}

test "what only a failed or discarded run has read isn't still read" {
  var record = Record.new()
  ran(edit record, "retired", "", "x=1")
  if each(true, false) { ran(edit record, "t", "a=1", "") }
  run = run_of(edit record, "t", "a=2 x=1", "", forced_or_not())
  if each(true, false) {
    record.abandon(take run)
  } else {
    expect record.finish(take run, name => look_in("a=3 x=1", name)) is :discarded(_)
  }

  expect left(edit record, ["t"], "x=1") == "x"
}

test "an output that a task rewrote is left over unless a person had edited it" {
  var record = Record.new()
  ran(edit record, "generate", "", "x=X y=Y")
  (rewritten, listed) = each(("x=tidy y=mine", "x y*"), ("x=tidy y=tidy", ""))
  record.abandon(run_of(edit record, "format", "x=X y=mine", rewritten, forced_or_not()))
  expect left(edit record, [], rewritten) == listed
}

// The task moves in to out, and its rerun finds nothing to do.
fn Record.move_and_rerun(edit self) {
  run = run_of(edit self, "t", "in=1", "in out=1")
  expect @finish(take run, name => look_in("out=1", name)) is :discarded(_)
  ran(edit self, "t", "in", "")
}

test "a person's file that a task moved is in no list, until a task produces that name" {
  var record = Record.new()
  record.move_and_rerun()
  expect left(edit record, ["t"], "out=1") == "" and left(edit record, [], "out=1") == ""
  ran(edit record, "t", "in=2", "out=2")
  expect left(edit record, [], "in=2 out=2") == "out"
}

test "a failed run that changed a person's file disowns even what its task had made before" {
  var record = Record.new()
  ran(edit record, "t", "log=1", "old=1")
  record.abandon(run_of(edit record, "t", "log=1", "old=1 log=0", forced_or_not()))
  record = Record.from_bytes(record.to_bytes())
  expect left(edit record, [], "log=0 old=1") == ""
}

test "a task's output that another task moved can be left over" {
  var record = Record.new()
  ran(edit record, "g", "", "in=1")
  record.move_and_rerun()
  expect left(edit record, ["t", "g"], "out=1") == "out"
}

test "a moved file is safe however the run ends, even if the person made it midway" {
  var record = Record.new()
  ran(edit record, "g", "", "in=1")
  var run = run_of(edit record, "t", each("", "in", "in=1"), each("", "in=draft"), forced_or_not())
  run.read("in", "mine")
  run.wrote("out", "mine")
  run.wrote("in", each(none, some("1"), some("draft")))
  match each("failed", "discarded", "unfinished") {
    "failed" => record.abandon(take run)
    "discarded" => expect record.finish(take run, _ => none) is :discarded(_)
    else => {
      run.read("a", "1")
      expect record.finish(take run, unreadable) fails Unreadable {}
    }
  }

  expect left(edit record, [], "out=mine") == ""
}

test "a run moves nothing if it puts a person's file back, or if it was the person who changed it" {
  var record = Record.new()
  var run = run_of(edit record, "t", "in=1", "in x=1 out=1", forced_or_not())
  run.wrote("in", "1")
  run.read("x", "mine")
  run.read("in", each(none, some("1"), some("2")))
  record.abandon(take run)
  expect left(edit record, [], "x=mine out=1") == "out"
}

test "a skip or a restore makes a name that a move disowned a task's work again" {
  var record = Record.new()
  ran(edit record, "t", "in=0", "out=0")
  record.move_and_rerun()
  expect ask(edit record, "t", each("in=0 out=0", "in=0 out=1")) is :skip | :restore(_)
  expect left(edit record, [], "in=0 out=0") == "out"
}

test "a forgotten task runs again, and its outputs can still be found" {
  var record = Record.new()
  for task in ["c", "b", "a"] { ran(edit record, task, "", "{task}.out=X") }
  record.forget("b")
  expect record.tasks() == ["a", "c"]
  expect ask(edit record, "b", "b.out=X") == :run([:no_trace])
  expect left(edit record, ["a", "c"], "a.out=X b.out=X c.out=X") == "b.out"
}

test "a write that's reported before its read loses that input" {
  var record = Record.new()
  var run = run_of(edit record, "t", "", "src=1")
  run.read("src", "1")
  expect record.finish(take run, _ => "1") == :recorded
  expect record.traces("t") == [trace_of("r", "", "src=1")]
  expect left(edit record, [], "src=1") == "src"
  expect ask(edit record, "t", "src=2") == :restore([change("src", "1", "2")])
}

test "a scratch file's name is in no list, but a restore removes what a person puts there" {
  var record = Record.new()
  var run = run_of(edit record, "t", "a=1", "tmp=1")
  run.wrote("tmp", none)
  run.wrote("x", "1")
  expect record.finish(take run, _ => "1") == :recorded
  expect ask(edit record, "t", "a=1 x=1") == :skip

  world = "a=1 x=1 tmp=mine"
  changes: List<Change> = [change("tmp", none, "mine")]
  expect left(edit record, [], world) == "x"
  plan =
    record.plan([Task { name: "t", recipe: "r" }], name => look_in(world, name), (_, _) => true)
  expect plan.steps.map(step => step.action) == [:restore(changes)]
  expect ask(edit record, "t", world) == :restore(changes)
}

test "a restore counts as done, even if it isn't carried out" {
  var record = Record.new()
  ran(edit record, "t", "a=1", "x=1")
  ran(edit record, "t", "a=2", "x=2 y=2")
  expect ask(edit record, "t", "a=1 x=2 y=2") == :restore([change("x", "1", "2")])
  expect record.pin("t")
  expect record.pinned_traces("t") is [only] and only.outputs == contents("x=1")
  expect left(edit record, ["t"], "a=1 x=2 y=2") == "y"
  expect ask(edit record, "t", "a=2 x=2 y=2") == :skip
  expect left(edit record, ["t"], "a=2 x=2 y=2") == ""
}

test "an output that's edited before its run finishes doesn't spoil the run" {
  var record = Record.new()
  ran(edit record, "t", "a=1", "x=1", rest: "x=2")
  expect left(edit record, [], "a=1 x=2") == "x*"
  expect ask(edit record, "t", "a=1 x=2") == :restore([change("x", "1", "2")])
}

test "a run that rewrites what a person put back has moved nothing, if a task had made that" {
  var record = Record.new()
  ran(edit record, "g", "", "in=1")
  (put_back, listed) = each(("1", "out in*"), ("mine", ""))
  var run = run_of(edit record, "t", "", "in=draft")
  run.read("in", put_back)
  run.wrote("in", "2")
  run.wrote("out", "1")
  record.abandon(take run)
  expect left(edit record, [], "in=2 out=1") == listed
}
