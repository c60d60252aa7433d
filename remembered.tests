import ./helpers {
  Unreadable, ask, change, forced_or_not, left, look_in, old_record, ran, run_of, trace_of,
  unreadable, why_run,
}

test "a task is run, then skipped, then restored when its input goes back" {
  var record = Record.new()
  expect ask(edit record, "t", "a=1") == :run([:no_trace])
  ran(edit record, "t", "a=1", "out=X")
  expect ask(edit record, "t", "a=1 out=X") == :skip
  expect ask(edit record, "other", "a=1 out=X") == :run([:no_trace])
  expect ask(edit record, "t", "a=2 out=X") == :run([:input_changed(change("a", "1", "2"))])
  ran(edit record, "t", "a=2", "out=Y")
  expect ask(edit record, "t", "a=1 out=Y") == :restore([change("out", "X", "Y")])
  expect ask(edit record, "t", "a=1 out=X") == :skip
}

test "a run whose input changed midway isn't recorded, and the rerun says so" {
  var record = Record.new()
  run = run_of(edit record, "t", "a=1", "out=X", forced_or_not())
  changes: List<Change> = [change("a", "1", "2")]
  expect record.finish(take run, name => look_in("a=2 out=X", name)) == :discarded(changes)
  expect ask(edit record, "t", each("a=1 out=X", "a=2 out=X"))
    == :run([:no_trace, :last_run(:inputs_changed(changes))])
}

test "a failed run leaves the older traces, and is forgotten once one is used" {
  var record = Record.new()
  ran(edit record, "t", "a=1", "out=X")
  record.abandon(run_of(edit record, "t", "a=2", "out=half", forced_or_not()))
  changed = Reason.input_changed(change("a", "1", "2"))
  expect ask(edit record, "t", "a=2 out=half") == :run([changed, :last_run(:failed)])
  expect ask(edit record, "t", "a=1 out=half") == :restore([change("out", "X", "half")])
  expect ask(edit record, "t", "a=2 out=X") == :run([changed])
}

test "a run that's dropped stays unfinished" {
  var record = Record.new()
  _ = run_of(edit record, "t", "a=1", "out=X", forced_or_not())
  expect ask(edit record, "t", "a=1 out=X") == :run([:no_trace, :last_run(:unfinished)])
}

test "a look that fails isn't taken to mean absent, and finish passes it on" {
  var record = Record.new()
  ran(edit record, "t", "a", "")
  expect record.decide("t", "r", unreadable, (_, _) => true) == :run([:unchecked("a")])
  run = run_of(edit record, "t", "b", "", forced_or_not())
  expect record.finish(take run, unreadable) fails Unreadable {}
  expect record.traces("t") == [trace_of("r", "a", "")]
}

test "an input that can't be checked is a reason to run, which outlasts a restart" {
  var record = Record.new()
  ran(edit record, "t", "page=1 inc=1 style=1", "out=1")
  reasons = why_run(edit record, "t", "page=2 inc=? style=2 out=1")
  expect explain(reasons) == "input page changed; inc couldn't be checked; input style changed"
  _ = record.start("t", "r", reasons)
  expect Record.from_bytes(record.to_bytes()).why_last_ran("t") == reasons
}

test "an input that can't be checked doesn't block a new recipe" {
  var record = Record.new()
  ran(edit record, "t", "inc=1", "")
  expect record.preview("t", "s", unreadable, (_, _) => true) is :run(reasons)
    and explain(reasons) == "its recipe changed; inc couldn't be checked"
}

test "an input that can't be checked isn't absent, and only rules out the traces that have it" {
  var record = Record.new()
  ran(edit record, "t", "page=1", "out=1")
  ran(edit record, "t", "inc page=2", "out=2")
  expect explain(why_run(edit record, "t", "inc=? page=2 out=2")) == "inc couldn't be checked"
  expect ask(edit record, "t", "inc=? page=1 out=2") == :restore([change("out", "1", "2")])
}

test "an output that can't be checked is neither skipped nor restored" {
  var record = Record.new()
  ran(edit record, "t", "page=1", "out=1")
  expect explain(why_run(edit record, "t", "page=1 out=?")) == "out couldn't be checked"
  expect ask(edit record, "t", "page=1 out=1") == :skip
}

test "a name that can't be checked is given once, though two traces have it" {
  var record = Record.new()
  ran(edit record, "t", "a=1", "x=1")
  ran(edit record, "t", "a=2 x=1", "y=1")
  reasons = why_run(edit record, "t", "a=1 x=? y=1")
  expect explain(reasons) == "input a changed; x couldn't be checked"
  expect record.preview("t", "r", name => look_in("a=1 x=? y=1", name), (_, _) => true)
    == :run(reasons)
}

test "a has_copy that fails is passed on, and changes nothing" {
  var record = Record.new()
  ran(edit record, "t", "a=1", "x=X")
  ran(edit record, "t", "a=2", "y=Y")
  before = record.to_bytes()
  expect record.decide(
    "t",
    "r",
    name => look_in("a=1", name),
    (_, _) => fail Unreadable {},
  ) fails Unreadable {}
  expect record.to_bytes() == before
}

test "the trace that was used least recently is dropped" {
  var record = Record.new(max_traces: 2)
  ran(edit record, "t", "a=1", "")
  ran(edit record, "t", "a=2", "")
  expect ask(edit record, "t", "a=1") == :skip
  ran(edit record, "t", "a=3", "")
  expect record.traces("t") == [trace_of("r", "a=3", ""), trace_of("r", "a=1", "")]
}

test "any rerun replaces the trace that it repeats, in whatever order it reads" {
  var record = Record.new()
  ran(edit record, "t", "a=1 b=1", "out=bad")
  ran(edit record, "t", "b=1 a=1", "out=good", forced_or_not())
  expect ask(edit record, "t", "a=1 b=1 out=bad") == :restore([change("out", "good", "bad")])
}

fn record_with_a_bad_trace() -> Record {
  var record = Record.new()
  ran(edit record, "t", "a=0", "x=old")
  ran(edit record, "t", "a=1", "x=bad")
  record
}

test "a forced rerun gets rid of a bad output, though it reads more than the bad run did" {
  var record = record_with_a_bad_trace()
  ran(edit record, "t", "a=1 b=1", "x=good", [:forced])
  expect ask(edit record, "t", "a=1 b=2 x=good") == :run([:input_changed(change("b", "1", "2"))])
  expect record.traces("t").size == 2
  expect ask(edit record, "t", "a=0 b=2 x=good") == :restore([change("x", "old", "good")])
}

test "a forced rerun keeps just the traces that found something else under a name that it read" {
  var record = Record.new(max_traces: 20)
  told_apart: List<Str> = ["a=2", "a", "a=1 b=1", "c=1 b="]
  for inputs in told_apart + ["", "a=1", "b", "c=1", "a=1 b c=1"] {
    ran(edit record, "t", inputs, "")
  }

  ran(edit record, "t", "b a=1", "", [:recipe_changed, :forced])
  expect record.traces("t")
    == (["b a=1"] + told_apart.reversed()).map(inputs => trace_of("r", inputs, ""))
}

test "a forced rerun leaves the traces of other recipes and tasks" {
  var record = record_with_a_bad_trace()
  ran(edit record, "u", "", "", [:forced])
  expect record.finish(record.start("t", "another recipe"), _ => none) == :recorded
  expect record.traces("t")[1..] == record_with_a_bad_trace().traces("t")
}

test "of two runs that overlap, only the one that was forced drops traces" {
  var record = record_with_a_bad_trace()
  forced = run_of(edit record, "t", "a=1 b=1", "x=good", [:forced])
  ran(edit record, "t", "a=1 c=1", "x=bad")
  expect record.traces("t").size == 3
  expect record.finish(take forced, name => look_in("a=1 b=1", name)) == :recorded
  expect record.traces("t") == [trace_of("r", "a=1 b=1", "x=good"), trace_of("r", "a=0", "x=old")]
}

test "a forced rerun that leaves no trace drops none" {
  var record = record_with_a_bad_trace()
  run = run_of(edit record, "t", "a=1 b=1", "x=good", [:forced])
  match each("failed", "discarded", "unfinished") {
    "failed" => record.abandon(take run)
    "discarded" => expect record.finish(take run, name => look_in("a=1 b=2", name)) is :discarded(_)
    else => expect record.finish(take run, unreadable) fails Unreadable {}
  }

  expect record.traces("t") == record_with_a_bad_trace().traces("t")
  expect ask(edit record, "t", "a=1 b=1 x=good") == :restore([change("x", "bad", "good")])
}

test "a run that started before a forced one doesn't undo it, even after a restart" {
  var record = Record.new()
  var slow = run_of(edit record, "t", "a=1", "")
  writes_late = each(false, true)
  if not writes_late { slow.wrote("x", "bad") }
  ran(edit record, "t", "a=1", "x=good", [:forced])
  expect record.pin("t")
  record = Record.from_bytes(record.to_bytes())
  if writes_late { slow.wrote("x", "bad") }

  world = if writes_late { "a=1 x=bad" } else { "a=1 x=good" }
  expect record.finish(take slow, name => look_in(world, name)) == :overtaken
  expect record.traces("t") == [Trace { ..trace_of("r", "a=1", "x=good"), is_pinned: true }]
  expect record.why_last_ran("t") is some([:forced])
  expect ask(edit record, "t", world)
    == if writes_late { :restore([change("x", "good", "bad")]) } else { :skip }
}

test "of two forced runs, the one that started last has the last word, unless it fails" {
  var record = Record.new()
  first = run_of(edit record, "t", "a=1", "x=1", [:forced])
  second = run_of(edit record, "t", "a=1", "x=2", [:forced])
  order = each("in turn", "reversed", "failed")
  match order {
    "in turn" => {
      expect record.finish(take first, _ => "1") == :recorded
      expect record.finish(take second, _ => "1") == :recorded
    }
    "reversed" => {
      expect record.finish(take second, _ => "1") == :recorded
      expect record.finish(take first, _ => "1") == :overtaken
    }
    else => {
      record.abandon(take second)
      expect record.finish(take first, _ => "1") == :recorded
    }
  }

  expect record.traces("t") == [trace_of("r", "a=1", if order == "failed" { "x=1" } else { "x=2" })]
}

test "an overtaken run isn't its task's last, but what it read and wrote counts" {
  var record = Record.new()
  ran(edit record, "gen", "", "g=1")
  var slow = record.start("t", each("r", "another recipe"), [:no_trace])
  slow.read("g", "1")
  slow.wrote("half", "H")
  ran(edit record, "t", "a=1", "", [:forced])
  _ = record.start("t", "r", [:recipe_changed])
  match each("g=1", "g=2", "g=?", "failed") {
    "failed" => record.abandon(take slow)
    world => expect record.finish(take slow, name => look_in(world, name)) == :overtaken
  }

  expect record.why_last_ran("t") is some([:recipe_changed])
  expect explain(why_run(edit record, "t", "a=2")) == "input a changed; its last run didn't finish"
  expect left(edit record, ["t"], "g=1 half=H") == "g" and left(edit record, [], "half=H") == "half"
  plan =
    record.plan(["t", "gen"].map(name => Task { name, recipe: "r" }), _ => none, (_, _) => true)
  expect plan.steps.map(step => step.task.name) == ["gen", "t"]
}

test "forgetting a task only frees the runs that had been overtaken by then" {
  var record = Record.new()
  freed = run_of(edit record, "t", "", "x=1")
  slow = run_of(edit record, "t", "", "x=2")
  ran(edit record, "t", "", "x=3", [:forced])
  record.forget("t")
  expect record.finish(take freed, _ => none) == :recorded
  ran(edit record, "t", "", "x=4", [:forced])
  expect record.finish(take slow, _ => none) == :overtaken
}

test "a forced run that's finished on an older export overtakes no later run" {
  var record = Record.new()
  saved = record.to_bytes()
  forced = record.start("t", "r")
  record = Record.from_bytes(saved)
  expect record.finish(take forced, _ => none) == :recorded
  ran(edit record, "t", "a=1", "x=1")
}

test "a preview changes nothing" {
  var record = Record.new()
  ran(edit record, "t", "a=1", "")
  ran(edit record, "t", "a=2", "")
  expect record.preview("t", "r", name => look_in("a=1", name), (_, _) => true) == :skip
  expect record.traces("t")[0] == trace_of("r", "a=2", "")
}

test "the reasons for the latest run outlast later skips" {
  var record = Record.new()
  expect record.why_last_ran("t") is none
  run = record.start("t", "r", [:recipe_changed])
  expect record.finish(take run, _ => none) == :recorded
  expect ask(edit record, "t", "") == :skip
  expect record.why_last_ran("t") is some(reasons) and explain(reasons) == "its recipe changed"
}

test "runs that overlap are each judged by their own reads" {
  var record = Record.new()
  early = run_of(edit record, "t", "a=1", "out=X", forced_or_not())
  late = run_of(edit record, "t", "a=2", "out=Y")
  other = run_of(edit record, "u", "b=1", "", forced_or_not())
  expect record.finish(take late, name => look_in("a=2 b=1", name)) == :recorded
  expect record.finish(take early, name => look_in("a=2 b=1", name)) is :discarded(_)
  expect record.finish(take other, name => look_in("a=2 b=1", name)) == :recorded
  expect ask(edit record, "t", "a=2 out=X") == :restore([change("out", "Y", "X")])
  expect ask(edit record, "u", "b=1") == :skip
}

test "an output is left over when its task stops writing it, even if its trace is gone" {
  var record = Record.new(max_traces: 1)
  ran(edit record, "t", "a=1", "z=Z x=X y=Y")
  ran(edit record, "t", "a=2", "y=Y")
  expect left(edit record, ["t"], "a=2 x=X y=Y z=Z stranger=1") == "x z"
}

test "a task that's gone leaves its outputs, unless another has taken them over" {
  var record = Record.new()
  ran(edit record, "old", "", "x=X y=Y")
  ran(edit record, "new", "", "y=Y")
  expect left(edit record, ["old", "new"], "x=X y=Y") == ""
  expect left(edit record, ["new", "never ran"], "x=X y=Y") == "x"
}

test "going back to an older trace changes which output is left over" {
  var record = Record.new()
  ran(edit record, "t", "a=1", "x=X")
  ran(edit record, "t", "a=2", "y=Y")
  expect ask(edit record, "t", "a=1 x=X y=Y") == :skip
  expect left(edit record, ["t"], "x=X y=Y") == "y"
}

test "a removed leftover is forgotten, until it's restored" {
  var record = Record.new()
  ran(edit record, "t", "", "x=X")
  expect left(edit record, [], "") == ""
  expect left(edit record, [], "x=X") == ""
  expect ask(edit record, "t", "") == :restore([change("x", "X", none)])
  expect left(edit record, [], "x=X") == "x"
}

test "a file that's made after a task removed its own isn't left over" {
  var record = Record.new()
  ran(edit record, "t", "a=1", "x=X y=Y")
  match each("recorded", "failed", "restored") {
    "recorded" => ran(edit record, "t", "a=2", "x")
    "failed" => record.abandon(run_of(edit record, "t", "a=2", "x", forced_or_not()))
    else => {
      ran(edit record, "clean", "", "x")
      ran(edit record, "t", "a=1", "x=X y=Y")
      expect ask(edit record, "clean", "x=X") == :restore([change("x", none, "X")])
    }
  }

  expect left(edit record, [], each("x=mine y=Y", "x=X y=Y")) == "y"
}

test "an edited leftover is listed apart, and can be disowned" {
  var record = Record.new()
  ran(edit record, "t", "", "x=X y=Y")
  expect left(edit record, [], "x=mine y=Y") == "y x*"
  record.disown("x")
  expect left(edit record, [], "x=mine y=Y") == "y"
}

test "a leftover that can't be checked hides no others, and is still remembered" {
  var record = Record.new()
  ran(edit record, "t", "", "x=1 y=1")
  expect left(edit record, [], "x=? y=1") == "y x?"
  expect left(edit record, [], "x=1 y=1") == "x y"
}

test "the unchecked leftovers are sorted, and have what's still read but not what's produced" {
  var record = Record.new()
  ran(edit record, "retired", "", "z=1 x=1 y=1")
  ran(edit record, "t", "x=1", "y=1")
  expect left(edit record, ["t"], "x=? y=? z=?") == "x? z?"
}

test "what an unrecorded run wrote is left over only once the task has done without it" {
  var record = Record.new()
  ran(edit record, "t", "a=1", "x=X")
  run = run_of(edit record, "t", "a=2", "half=H", forced_or_not())
  if each(true, false) {
    record.abandon(take run)
  } else {
    expect record.finish(take run, _ => "3") is :discarded(_)
  }

  expect left(edit record, ["t"], "x=X half=H") == ""
  ran(edit record, "t", "a=3", "x=X")
  expect left(edit record, ["t"], "x=X half=H") == "half"
}

test "a task doesn't produce what it removed" {
  var record = Record.new()
  match each("recorded", "failed", "discarded") {
    "recorded" => ran(edit record, "clean", "a=1", "x")
    "failed" => record.abandon(run_of(edit record, "clean", "a=1", "x", forced_or_not()))
    else => expect record.finish(
      run_of(edit record, "clean", "a=1", "x", forced_or_not()),
      _ => "2",
    ) is :discarded(_)
  }

  ran(edit record, "t", "", "x=X")
  expect left(edit record, ["clean"], "x=X") == "x"
}

test "a source that a task only rewrote is never left over" {
  var record = Record.new()
  run = run_of(edit record, "format", "source=messy", "source=tidy", forced_or_not())
  expect record.finish(take run, _ => "tidy") is :discarded(_)
  ran(edit record, "format", "source=tidy", "source=tidy")
  expect ask(edit record, "format", "source=tidy") == :skip
  expect left(edit record, [], "source=tidy") == ""
}

test "a source that appeared midway, and that the task then rewrote, is never left over" {
  var record = Record.new()
  var run = run_of(edit record, "format", "source", "", forced_or_not())
  run.read("source", "messy")
  run.wrote("source", "tidy")
  expect record.finish(take run, _ => "tidy") is :discarded(_)
  ran(edit record, "format", "source=tidy", "")
  expect left(edit record, ["format"], "source=tidy") == ""
}

test "an output that a person edited midway, and that the task then rewrote, is disowned" {
  var record = Record.new()
  ran(edit record, "generate", "", "x=X")
  var run = record.start("format", "r")
  if each(true, false) { run.read("x", "X") } else { run.wrote("x", "draft") }
  run.read("x", "mine")
  run.wrote("x", "tidy")
  record.abandon(take run)
  expect left(edit record, [], "x=tidy") == ""
}

test "an output that its task looked for before making it can be left over" {
  var record = Record.new()
  run = run_of(edit record, "t", "x", "x=X", forced_or_not())
  expect record.finish(take run, _ => "X") == :discarded([change("x", none, "X")])
  ran(edit record, "t", "x=X", "x=X")
  expect left(edit record, ["t"], "x=X") == ""
  expect left(edit record, [], "x=X") == "x"
}

// The task makes its lock file when that's missing, and after that only reads it.
fn record_with_a_lock() -> Record {
  var record = Record.new()
  run = run_of(edit record, "t", "a=1 lock", "lock=1 x=1", forced_or_not())
  expect record.finish(take run, name => look_in("a=1 lock=1 x=1", name)) is :discarded(_)
  ran(edit record, "t", "a=1 lock=1", "x=1")
  record
}

test "a lock file that its task still reads isn't offered for removal" {
  var record = record_with_a_lock()
  expect left(edit record, ["t"], "a=1 lock=1 x=1") == "lock<"
  expect left(edit record, [], "a=1 lock=1 x=1") == "lock x"
  expect left(edit record, ["t"], "a=1 lock=2 x=1") == "lock*"
}

test "a leftover is still read only if a listed task found it there, in its latest trace" {
  var record = Record.new()
  ran(edit record, "retired", "", "z=1 y=1 x=1 w=1")
  ran(edit record, "t", "a=1 x=1", "")
  ran(edit record, "t", "a=2 z=other w", "")
  ran(edit record, "u", "y=1", "")
  world = "w=1 x=1 y=1 z=1"
  expect left(edit record, ["t", "u"], world) == "w x y< z<"
  expect left(edit record, ["t"], world) == "w x y z<"
  expect ask(edit record, "t", "a=1 {world}") == :skip
  expect left(edit record, ["t"], world) == "w y z x<"
}

test "what only a failed or discarded run has read isn't still read" {
  var record = Record.new()
  ran(edit record, "retired", "", "x=1")
  if each(true, false) { ran(edit record, "t", "a=1", "") }
  run = run_of(edit record, "t", "a=2 x=1", "", forced_or_not())
  if each(true, false) {
    record.abandon(take run)
  } else {
    expect record.finish(take run, name => look_in("a=3 x=1", name)) is :discarded(_)
  }

  expect left(edit record, ["t"], "x=1") == "x"
}

test "an output that a task rewrote is left over unless a person had edited it" {
  var record = Record.new()
  ran(edit record, "generate", "", "x=X y=Y")
  (rewritten, listed) = each(("x=tidy y=mine", "x y*"), ("x=tidy y=tidy", ""))
  record.abandon(run_of(edit record, "format", "x=X y=mine", rewritten, forced_or_not()))
  expect left(edit record, [], rewritten) == listed
}

// The task moves in to out, and its rerun finds nothing to do.
fn Record.move_and_rerun(edit self) {
  run = run_of(edit self, "t", "in=1", "in out=1")
  expect @finish(take run, name => look_in("out=1", name)) is :discarded(_)
  ran(edit self, "t", "in", "")
}

test "a person's file that a task moved is in no list, until a task produces that name" {
  var record = Record.new()
  record.move_and_rerun()
  expect left(edit record, ["t"], "out=1") == "" and left(edit record, [], "out=1") == ""
  ran(edit record, "t", "in=2", "out=2")
  expect left(edit record, [], "in=2 out=2") == "out"
}

test "a failed run that changed a person's file disowns even what its task had made before" {
  var record = Record.new()
  ran(edit record, "t", "log=1", "old=1")
  record.abandon(run_of(edit record, "t", "log=1", "old=1 log=0", forced_or_not()))
  record = Record.from_bytes(record.to_bytes())
  expect left(edit record, [], "log=0 old=1") == ""
}

test "a task's output that another task moved can be left over" {
  var record = Record.new()
  ran(edit record, "g", "", "in=1")
  record.move_and_rerun()
  expect left(edit record, ["t", "g"], "out=1") == "out"
}

test "a moved file is safe however the run ends, even if the person made it midway" {
  var record = Record.new()
  ran(edit record, "g", "", "in=1")
  var run = run_of(edit record, "t", each("", "in", "in=1"), each("", "in=draft"), forced_or_not())
  run.read("in", "mine")
  run.wrote("out", "mine")
  run.wrote("in", each(none, some("1"), some("draft")))
  match each("failed", "discarded", "unfinished") {
    "failed" => record.abandon(take run)
    "discarded" => expect record.finish(take run, _ => none) is :discarded(_)
    else => {
      run.read("a", "1")
      expect record.finish(take run, unreadable) fails Unreadable {}
    }
  }

  expect left(edit record, [], "out=mine") == ""
}

test "a run moves nothing if it puts a person's file back, or if it was the person who changed it" {
  var record = Record.new()
  var run = run_of(edit record, "t", "in=1", "in x=1 out=1", forced_or_not())
  run.wrote("in", "1")
  run.read("x", "mine")
  run.read("in", each(none, some("1"), some("2")))
  record.abandon(take run)
  expect left(edit record, [], "x=mine out=1") == "out"
}

test "a skip or a restore makes a name that a move disowned a task's work again" {
  var record = Record.new()
  ran(edit record, "t", "in=0", "out=0")
  record.move_and_rerun()
  expect ask(edit record, "t", each("in=0 out=0", "in=0 out=1")) is :skip | :restore(_)
  expect left(edit record, [], "in=0 out=0") == "out"
}

test "a forgotten task runs again, and its outputs can still be found" {
  var record = Record.new()
  for task in ["c", "b", "a"] { ran(edit record, task, "", "{task}.out=X") }
  record.forget("b")
  expect record.tasks() == ["a", "c"]
  expect ask(edit record, "b", "b.out=X") == :run([:no_trace])
  expect left(edit record, ["a", "c"], "a.out=X b.out=X c.out=X") == "b.out"
}

test "the limit on traces can be lowered and raised" {
  var record = Record.new()
  for n in 0..3 { ran(edit record, "t", "a={n}", "") }
  record.set_max_traces(1)
  expect record.traces("t") == [trace_of("r", "a=2", "")]
  record.set_max_traces(20)
  for n in 0..30 { ran(edit record, "t", "a={n}", "") }
  expect record.traces("t").size == 20
}

test "a lower limit trims every task" {
  var record = Record.new()
  tasks = ["", "t", "a longer name", "é/".repeat(200)]
  for task in tasks {
    for n in 0..3 { ran(edit record, task, "a={n}", "") }
  }

  record.set_max_traces(2)
  for task in tasks {
    expect record.traces(task) == [trace_of("r", "a=2", ""), trace_of("r", "a=1", "")]
  }
}

test "a task keeps 8 traces by default" {
  var record = Record.new()
  for n in 0..9 { ran(edit record, "t", "a={n}", "") }
  expect record.traces("t") == List.filled_by(8, age => trace_of("r", "a={8 - age}", ""))
}

// It has something of each kind that a record saves.
fn busy_record() -> Record {
  var record = Record.new(max_traces: 3)
  ran(edit record, "t", "a=1 absent", "x=X removed", [:forced])
  ran(edit record, "t", "a=2 é=", "y=Y", [:forced])
  spoiled = run_of(edit record, "spoiled", "a=1", "half=H", [:forced])
  expect record.finish(take spoiled, _ => "2") is :discarded(_)
  record.abandon(run_of(edit record, "failed", "", "", [:forced]))
  _ = record.start("unfinished", "r", [:recipe_changed, :input_changed(change("a", none, "1"))])
  record
}

test "a restart keeps the traces, the leftovers and the reasons" {
  var record = Record.from_bytes(busy_record().to_bytes())
  expect record == busy_record()
  expect ask(edit record, "t", "a=2 é= y=Y") == :skip
  expect ask(edit record, "t", "a=1 absent=1 é=") == :run([:input_changed(change("a", "2", "1"))])
  expect left(edit record, ["t"], "x=X y=Y half=H") == "half x"
  expect ask(edit record, "unfinished", "") == :run([:no_trace, :last_run(:unfinished)])
  expect ask(edit record, "spoiled", "a=2")
    == :run([:no_trace, :last_run(:inputs_changed([change("a", "1", "2")]))])
  expect record.why_last_ran("unfinished") is some(reasons)
    and explain(reasons) == "its recipe changed; input a appeared"
}

test "reasons, restores and looks keep their order, with or without a restart" {
  var record = Record.new(), asked = List<Text>()
  ran(edit record, "t", "m=1 z=1 a=1", "y=Y b=B n=N")
  ran(edit record, "t", "z=2 a=2 m=2", "")
  if each(false, true) { record = Record.from_bytes(record.to_bytes()) }

  expect ask(edit record, "t", "")
    == :run(["z", "a", "m"].map(it => :input_changed(change(it, "2", none))))
  decision = record.decide(
    "t",
    "r",
    name => {
      asked.push(name)
      look_in("a=1 m=1 z=1", name)
    },
    (_, _) => true,
  )

  expect decision
    == :restore([change("y", "Y", none), change("b", "B", none), change("n", "N", none)])
  expect asked == ["z", "m", "a", "y", "b", "n"]
}

test "a record that's cut short, added to or has any bit wrong is refused" {
  saved = busy_record().to_bytes()
  expect Record.from_bytes(saved + [0]) fails :damaged
  for at in 0..saved.size {
    expect Record.from_bytes(saved[..at]) fails :damaged
    for bit in 0..8 {
      var damaged = copy saved
      damaged[at] ^= u8(1 << bit)
      expect Record.from_bytes(damaged) fails :damaged
    }
  }
}

expect Record.from_bytes(checksum.wrap("something else")) fails :incompatible
expect "{LoadError.incompatible}" == "the record of task results is from an incompatible version"

// Users keep their records when they upgrade the package, so these bytes must always load.
test "a record that the first version saved still loads" {
  saved = """
    72656d656d62657265640a6adf6aed83ff092b0bb1786641784158417941594468616c66414868417484fa787c79
    638527da61c0421d614179e0a203b17b2e9edde44172644161413242c3a940624179415941726441614131466162
    73656e74e064417841584772656d6f766564e04773706f696c656484fa787c79638527da61c0421d614468616c66
    c1ccaaa103601fdf30da4e41324161413160466661696c656484fa787c79638527da61c0421d60c0182f604a756e
    66696e697368656484fa787c79638527da62c044fac1570f83601fdf30da4e41314161e060c004ef6003
    """
  record = old_record(saved)
  busy = busy_record()
  expect record.max_traces == busy.max_traces and record.written == busy.written
  expect record.tasks() == busy.tasks()
  for task, known in record.histories {
    same = busy.histories[task]
    expect known.traces == same.traces and known.produces == same.produces
    expect known.last_reasons == same.last_reasons and known.setback == same.setback
    expect known.tried_inputs.is_empty() and known.last_forced == 0
  }
}

test "a record that was saved before a name could be unchecked still has its reasons" {
  saved = """
    72656d656d62657265640a85e5524683ff092b0bb178624178415862417484fa787c79638527da66c08d94c044fa
    c1570f83601fdf30da4e41314161e0c19fb783601fdf30da4ee041784158c1d1d7c0182fc0421d614178e0a103b1
    7b2e9edde441726241614131624178415808
    """
  record = old_record(saved)
  expect record.traces("t") == [trace_of("r", "a=1", "x=X")]
  expect record.why_last_ran("t") is some(reasons)
    and reasons == [
      :no_trace,
      :recipe_changed,
      :input_changed(change("a", none, "1")),
      :output_lost(change("x", "X", none)),
      :last_run(:failed),
      :forced,
    ]
}
