// Forced runs, as a user of the package sees them.
import remembered { Record, Task, Trace, explain }
import /helpers {
  Unreadable, ask, change, left, look_in, ran, run_of, trace_of, unreadable, why_run,
}

fn record_with_a_bad_trace() -> Record {
  var record = Record.new()
  ran(edit record, "t", "a=0", "x=old")
  ran(edit record, "t", "a=1", "x=bad")
  record
}

test "a forced rerun gets rid of a bad output, though it reads more than the bad run did" {
  var record = record_with_a_bad_trace()
  ran(edit record, "t", "a=1 b=1", "x=good", [:forced])
  expect ask(edit record, "t", "a=1 b=2 x=good") == :run([:input_changed(change("b", "1", "2"))])
  expect record.traces("t").size == 2
  expect ask(edit record, "t", "a=0 b=2 x=good") == :restore([change("x", "old", "good")])
}

test "a forced rerun keeps just the traces that found something else under a name that it read" {
  var record = Record.new(max_traces: 20)
  told_apart: List<Str> = ["a=2", "a", "a=1 b=1", "c=1 b="]
  for inputs in told_apart + ["", "a=1", "b", "c=1", "a=1 b c=1"] {
    ran(edit record, "t", inputs, "")
  }

  ran(edit record, "t", "b a=1", "", [:recipe_changed, :forced])
  expect record.traces("t")
    == (["b a=1"] + told_apart.reversed()).map(inputs => trace_of("r", inputs, ""))
}

test "a forced rerun leaves the traces of other recipes and tasks" {
  var record = record_with_a_bad_trace()
  ran(edit record, "u", "", "", [:forced])
  expect record.finish(record.start("t", "another recipe"), _ => none) == :recorded
  expect record.traces("t")[1..] == record_with_a_bad_trace().traces("t")
}

test "of two runs that overlap, only the one that was forced drops traces" {
  var record = record_with_a_bad_trace()
  forced = run_of(edit record, "t", "a=1 b=1", "x=good", [:forced])
  ran(edit record, "t", "a=1 c=1", "x=bad")
  expect record.traces("t").size == 3
  expect record.finish(take forced, name => look_in("a=1 b=1", name)) == :recorded
  expect record.traces("t") == [trace_of("r", "a=1 b=1", "x=good"), trace_of("r", "a=0", "x=old")]
}

test "a forced rerun that leaves no trace drops none" {
  var record = record_with_a_bad_trace()
  run = run_of(edit record, "t", "a=1 b=1", "x=good", [:forced])
  match each("failed", "discarded", "unfinished") {
    "failed" => record.abandon(take run)
    "discarded" => expect record.finish(take run, name => look_in("a=1 b=2", name)) is :discarded(_)
    else => expect record.finish(take run, unreadable) fails Unreadable {}
  }

  expect record.traces("t") == record_with_a_bad_trace().traces("t")
  expect ask(edit record, "t", "a=1 b=1 x=good") == :restore([change("x", "bad", "good")])
}

test "a run that started before a forced one doesn't undo it, even after a restart" {
  var record = Record.new()
  var slow = run_of(edit record, "t", "a=1", "")
  writes_late = each(false, true)
  if not writes_late { slow.wrote("x", "bad") }
  ran(edit record, "t", "a=1", "x=good", [:forced])
  expect record.pin("t")
  record = Record.from_bytes(record.to_bytes())
  if writes_late { slow.wrote("x", "bad") }

  world = if writes_late { "a=1 x=bad" } else { "a=1 x=good" }
  expect record.finish(take slow, name => look_in(world, name)) == :overtaken
  expect record.traces("t") == [Trace { ..trace_of("r", "a=1", "x=good"), is_pinned: true }]
  expect record.why_last_ran("t") is some([:forced])
  expect ask(edit record, "t", world)
    == if writes_late { :restore([change("x", "good", "bad")]) } else { :skip }
}

test "of two forced runs, the one that started last has the last word, unless it fails" {
  var record = Record.new()
  first = run_of(edit record, "t", "a=1", "x=1", [:forced])
  second = run_of(edit record, "t", "a=1", "x=2", [:forced])
  order = each("in turn", "reversed", "failed")
  match order {
    "in turn" => {
      expect record.finish(take first, _ => "1") == :recorded
      expect record.finish(take second, _ => "1") == :recorded
    }
    "reversed" => {
      expect record.finish(take second, _ => "1") == :recorded
      expect record.finish(take first, _ => "1") == :overtaken
    }
    else => {
      record.abandon(take second)
      expect record.finish(take first, _ => "1") == :recorded
    }
  }

  expect record.traces("t") == [trace_of("r", "a=1", if order == "failed" { "x=1" } else { "x=2" })]
}

test "an overtaken run isn't its task's last, but what it read and wrote counts" {
  var record = Record.new()
  ran(edit record, "gen", "", "g=1")
  var slow = record.start("t", each("r", "another recipe"), [:no_trace])
  slow.read("g", "1")
  slow.wrote("half", "H")
  ran(edit record, "t", "a=1", "", [:forced])
  _ = record.start("t", "r", [:recipe_changed])
  match each("g=1", "g=2", "g=?", "failed") {
    "failed" => record.abandon(take slow)
    world => expect record.finish(take slow, name => look_in(world, name)) == :overtaken
  }

  expect record.why_last_ran("t") is some([:recipe_changed])
  expect explain(why_run(edit record, "t", "a=2")) == "input a changed; its last run didn't finish"
  expect left(edit record, ["t"], "g=1 half=H") == "g" and left(edit record, [], "half=H") == "half"
  plan =
    record.plan(["t", "gen"].map(name => Task { name, recipe: "r" }), _ => none, (_, _) => true)
  expect plan.steps.map(step => step.task.name) == ["gen", "t"]
}

test "forgetting a task only frees the runs that had been overtaken by then" {
  var record = Record.new()
  freed = run_of(edit record, "t", "", "x=1")
  slow = run_of(edit record, "t", "", "x=2")
  ran(edit record, "t", "", "x=3", [:forced])
  record.forget("t")
  expect record.finish(take freed, _ => none) == :recorded
  ran(edit record, "t", "", "x=4", [:forced])
  expect record.finish(take slow, _ => none) == :overtaken
}

test "a forced run that's finished on an older export overtakes no later run" {
  var record = Record.new()
  saved = record.to_bytes()
  forced = record.start("t", "r")
  record = Record.from_bytes(saved)
  expect record.finish(take forced, _ => none) == :recorded
  ran(edit record, "t", "a=1", "x=1")
}
