// Deciding, and recording runs, as a user of the package sees them.
import remembered { Change, Reason, Record, explain }
import /helpers {
  Unreadable, ask, change, forced_or_not, left, look_in, ran, run_of, trace_of, unreadable, why_run,
}

test "a task is run, then skipped, then restored when its input goes back" {
  var record = Record.new()
  expect ask(edit record, "t", "a=1") == :run([:no_trace])
  ran(edit record, "t", "a=1", "out=X")
  expect ask(edit record, "t", "a=1 out=X") == :skip
  expect ask(edit record, "other", "a=1 out=X") == :run([:no_trace])
  expect ask(edit record, "t", "a=2 out=X") == :run([:input_changed(change("a", "1", "2"))])
  ran(edit record, "t", "a=2", "out=Y")
  expect ask(edit record, "t", "a=1 out=Y") == :restore([change("out", "X", "Y")])
  expect ask(edit record, "t", "a=1 out=X") == :skip
}

test "a run whose input changed midway isn't recorded, and the rerun says so" {
  var record = Record.new()
  run = run_of(edit record, "t", "a=1", "out=X", forced_or_not())
  changes: List<Change> = [change("a", "1", "2")]
  expect record.finish(take run, name => look_in("a=2 out=X", name)) == :discarded(changes)
  expect ask(edit record, "t", each("a=1 out=X", "a=2 out=X"))
    == :run([:no_trace, :last_run(:inputs_changed(changes))])
}

test "a failed run leaves the older traces, and is forgotten once one is used" {
  var record = Record.new()
  ran(edit record, "t", "a=1", "out=X")
  record.abandon(run_of(edit record, "t", "a=2", "out=half", forced_or_not()))
  changed = Reason.input_changed(change("a", "1", "2"))
  expect ask(edit record, "t", "a=2 out=half") == :run([changed, :last_run(:failed)])
  expect ask(edit record, "t", "a=1 out=half") == :restore([change("out", "X", "half")])
  expect ask(edit record, "t", "a=2 out=X") == :run([changed])
}

test "a run that's dropped stays unfinished" {
  var record = Record.new()
  _ = run_of(edit record, "t", "a=1", "out=X", forced_or_not())
  expect ask(edit record, "t", "a=1 out=X") == :run([:no_trace, :last_run(:unfinished)])
}

test "a look that fails isn't taken to mean absent, and finish passes it on" {
  var record = Record.new()
  ran(edit record, "t", "a", "")
  expect record.decide("t", "r", unreadable, (_, _) => true) == :run([:unchecked("a")])
  run = run_of(edit record, "t", "b", "", forced_or_not())
  expect record.finish(take run, unreadable) fails Unreadable {}
  expect record.traces("t") == [trace_of("r", "a", "")]
}

test "an input that can't be checked is a reason to run, which outlasts a restart" {
  var record = Record.new()
  ran(edit record, "t", "page=1 inc=1 style=1", "out=1")
  reasons = why_run(edit record, "t", "page=2 inc=? style=2 out=1")
  expect explain(reasons) == "input page changed; inc couldn't be checked; input style changed"
  _ = record.start("t", "r", reasons)
  expect Record.from_bytes(record.to_bytes()).why_last_ran("t") == reasons
}

test "an input that can't be checked doesn't block a new recipe" {
  var record = Record.new()
  ran(edit record, "t", "inc=1", "")
  expect record.preview("t", "s", unreadable, (_, _) => true) is :run(reasons)
    and explain(reasons) == "its recipe changed; inc couldn't be checked"
}

test "an input that can't be checked isn't absent, and only rules out the traces that have it" {
  var record = Record.new()
  ran(edit record, "t", "page=1", "out=1")
  ran(edit record, "t", "inc page=2", "out=2")
  expect explain(why_run(edit record, "t", "inc=? page=2 out=2")) == "inc couldn't be checked"
  expect ask(edit record, "t", "inc=? page=1 out=2") == :restore([change("out", "1", "2")])
}

test "an output that can't be checked is neither skipped nor restored" {
  var record = Record.new()
  ran(edit record, "t", "page=1", "out=1")
  expect explain(why_run(edit record, "t", "page=1 out=?")) == "out couldn't be checked"
  expect ask(edit record, "t", "page=1 out=1") == :skip
}

test "a name that can't be checked is given once, though two traces have it" {
  var record = Record.new()
  ran(edit record, "t", "a=1", "x=1")
  ran(edit record, "t", "a=2 x=1", "y=1")
  reasons = why_run(edit record, "t", "a=1 x=? y=1")
  expect explain(reasons) == "input a changed; x couldn't be checked"
  expect record.preview("t", "r", name => look_in("a=1 x=? y=1", name), (_, _) => true)
    == :run(reasons)
}

test "a has_copy that fails is passed on, and changes nothing" {
  var record = Record.new()
  ran(edit record, "t", "a=1", "x=X")
  ran(edit record, "t", "a=2", "y=Y")
  before = record.to_bytes()
  expect record.decide(
    "t",
    "r",
    name => look_in("a=1", name),
    (_, _) => fail Unreadable {},
  ) fails Unreadable {}
  expect record.to_bytes() == before
}

test "the trace that was used least recently is dropped" {
  var record = Record.new(max_traces: 2)
  ran(edit record, "t", "a=1", "")
  ran(edit record, "t", "a=2", "")
  expect ask(edit record, "t", "a=1") == :skip
  ran(edit record, "t", "a=3", "")
  expect record.traces("t") == [trace_of("r", "a=3", ""), trace_of("r", "a=1", "")]
}

test "any rerun replaces the trace that it repeats, in whatever order it reads" {
  var record = Record.new()
  ran(edit record, "t", "a=1 b=1", "out=bad")
  ran(edit record, "t", "b=1 a=1", "out=good", forced_or_not())
  expect ask(edit record, "t", "a=1 b=1 out=bad") == :restore([change("out", "good", "bad")])
}

test "a preview changes nothing" {
  var record = Record.new()
  ran(edit record, "t", "a=1", "")
  ran(edit record, "t", "a=2", "")
  expect record.preview("t", "r", name => look_in("a=1", name), (_, _) => true) == :skip
  expect record.traces("t")[0] == trace_of("r", "a=2", "")
}

test "the reasons for the latest run outlast later skips" {
  var record = Record.new()
  expect record.why_last_ran("t") is none
  run = record.start("t", "r", [:recipe_changed])
  expect record.finish(take run, _ => none) == :recorded
  expect ask(edit record, "t", "") == :skip
  expect record.why_last_ran("t") is some(reasons) and explain(reasons) == "its recipe changed"
}

test "runs that overlap are each judged by their own reads" {
  var record = Record.new()
  early = run_of(edit record, "t", "a=1", "out=X", forced_or_not())
  late = run_of(edit record, "t", "a=2", "out=Y")
  other = run_of(edit record, "u", "b=1", "", forced_or_not())
  expect record.finish(take late, name => look_in("a=2 b=1", name)) == :recorded
  expect record.finish(take early, name => look_in("a=2 b=1", name)) is :discarded(_)
  expect record.finish(take other, name => look_in("a=2 b=1", name)) == :recorded
  expect ask(edit record, "t", "a=2 out=X") == :restore([change("out", "Y", "X")])
  expect ask(edit record, "u", "b=1") == :skip
}

test "the limit on traces can be lowered and raised" {
  var record = Record.new()
  for n in 0..3 { ran(edit record, "t", "a={n}", "") }
  record.set_max_traces(1)
  expect record.traces("t") == [trace_of("r", "a=2", "")]
  record.set_max_traces(20)
  for n in 0..30 { ran(edit record, "t", "a={n}", "") }
  expect record.traces("t").size == 20
}

test "a lower limit trims every task" {
  var record = Record.new()
  tasks = ["", "t", "a longer name", "é/".repeat(200)]
  for task in tasks {
    for n in 0..3 { ran(edit record, task, "a={n}", "") }
  }

  record.set_max_traces(2)
  for task in tasks {
    expect record.traces(task) == [trace_of("r", "a=2", ""), trace_of("r", "a=1", "")]
  }
}

test "a task keeps 8 traces by default" {
  var record = Record.new()
  for n in 0..9 { ran(edit record, "t", "a={n}", "") }
  expect record.traces("t") == List.filled_by(8, age => trace_of("r", "a={8 - age}", ""))
}

test "a run that outlasts forgetting its task makes the task known again" {
  var record = Record.new()
  run = run_of(edit record, "t", "a=1", "x=1")
  record.forget("t")
  expect record.tasks().is_empty()
  world = "a=1 x=1"
  if each(true, false) {
    expect record.finish(take run, name => look_in(world, name)) == :recorded
    expect ask(edit record, "t", world) == :skip
  } else {
    record.abandon(take run)
    expect explain(why_run(edit record, "t", world))
      == "no run of it is recorded; its last run failed"
    expect left(edit record, ["t"], world) == "" and left(edit record, [], world) == "x"
  }

  expect record.tasks() == ["t"]
  expect record.why_last_ran("t") is some(reasons)
    and explain(reasons) == "no run of it is recorded"
}
