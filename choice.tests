import ./helpers { change, has_copy_in, look_in, trace_of }

// The caller has a copy of each output in `copies`, which is written as the world is.
fn choice(traces: [Trace], recipe: Str, world: Str, copies: Str = "") -> Choice {
  var survey = Survey.new()
  choose(
    edit survey,
    traces,
    recipe,
    name => look_in(world, name),
    (name, it) => has_copy_in(copies, name, it),
  )
}

const newer = trace_of("r", "a=2 b=2 extra", "out=Y")
const older = trace_of("r", "a=1 b=1", "out=X")

expect choice([], "r", "") == :run([:no_trace])
expect choice([trace_of("r", "", "")], "r", "") == :skip(0)

test "any one trace that matches in full is enough to skip" {
  expect choice([newer, older], "r", "a=2 b=2 out=Y") == :skip(0)
  expect choice([newer, older], "r", "a=1 b=1 out=X unrelated=7") == :skip(1)
}

test "parts of different traces don't add up to a match" {
  expect choice([newer, older], "r", "a=1 b=2 out=Y", "out=X out=Y")
    == :run([:input_changed(change("a", "2", "1"))])
  expect choice([newer, older], "r", "a=1 b=1 out=Y", "out=X out=Y")
    == :restore(1, [change("out", "X", "Y")])
}

test "a new recipe forces a rerun" {
  expect choice([newer], "s", "a=2 b=2 out=Y", "out=Y") == :run([:recipe_changed])
}

test "something that was absent forces a rerun when it appears" {
  expect choice([newer], "r", "a=2 b=2 extra=1 out=Y", "out=Y")
    == :run([:input_changed(change("extra", none, "1"))])
}

test "a restore lists only the outputs that differ, and needs a copy of each" {
  trace = trace_of("r", "", "x=X y=Y z=Z")
  expect choice([trace], "r", "x=X y=edited", "y=Y z=Z")
    == :restore(0, [change("y", "Y", "edited"), change("z", "Z", none)])
  expect choice([trace], "r", "x=X y=edited", "y=Y") == :run([:output_lost(change("z", "Z", none))])
}

test "a copy has to be of that output, with that fingerprint" {
  expect choice([trace_of("r", "", "x=X")], "r", "x=now", each("y=X", "X=X", "X=x", "x=x", "x=now"))
    == :run([:output_lost(change("x", "X", "now"))])
}

test "an output that the task removed is restored without a copy" {
  expect choice([trace_of("r", "", "old")], "r", "old=1") == :restore(0, [change("old", none, "1")])
}

test "of two traces that apply, the one that saves more work is chosen" {
  traces = [trace_of("r", "a=1", "out=X"), trace_of("r", "b=1", "out=Y")]
  expect choice(traces, "r", "a=1 b=1 out=Y", "out=X out=Y") == :skip(1)
  expect choice(traces, "r", "a=1 b=1", "out=X out=Y") == :restore(0, [change("out", "X", none)])
  expect choice(traces, "r", "a=1 b=1", "out=Y") == :restore(1, [change("out", "Y", none)])
}

test "if neither of two traces can be restored, the reasons are about the newer" {
  traces = [trace_of("r", "a=1", "x=X y=Y z=Z"), trace_of("r", "b=1", "out=older")]
  expect choice(traces, "r", "a=1 b=1", "y=Y")
    == :run([:output_lost(change("x", "X", none)), :output_lost(change("z", "Z", none))])
}

test "a rerun gives every difference from the latest trace, and why an older one won't do" {
  expect choice([Trace { ..newer, recipe: "s" }, older], "r", "a=1 b=1 out=Y") == :run([
    :recipe_changed,
    :input_changed(change("a", "2", "1")),
    :input_changed(change("b", "2", "1")),
    :output_lost(change("out", "X", "Y")),
  ])
}

test "an output that can't be checked has its place among the lost ones" {
  trace = trace_of("r", "", "x=X y=Y removed w=W z=Z")
  expect choice([trace], "r", "y=? removed=?", "y=Y w=W") == :run([
    :output_lost(change("x", "X", none)),
    :unchecked("y"),
    :unchecked("removed"),
    :output_lost(change("z", "Z", none)),
  ])
}

test "an output that can't be checked only rules out the traces that have it" {
  traces = [trace_of("r", "a=1", "x=X"), trace_of("r", "b=1", "y=Y")]
  expect choice(traces, "r", "a=1 b=1 x=? y=Y", "x=X y=Y") == :skip(1)
  expect choice(traces, "r", "a=1 b=1 x=?", "x=X y=Y") == :restore(1, [change("y", "Y", none)])
  expect choice(traces, "r", "a=1 b=1 x=? y=?", "x=X y=Y") == :run([:unchecked("x")])
}

test "what only an older trace read isn't a reason, even if it can't be checked" {
  expect choice([trace_of("r", "a=2", ""), trace_of("r", "inc=1 a=1", "")], "r", "a=1 inc=?")
    == :run([:input_changed(change("a", "2", "1"))])
}

test "a name that can't be checked is given once, as an input, if it's also an output" {
  traces = [trace_of("r", "lock=1 a=2", ""), trace_of("r", "a=1", "lock=1")]
  expect choice(traces, "r", "a=1 lock=?")
    == :run([:unchecked("lock"), :input_changed(change("a", "2", "1"))])
}
