import ./helpers { change, contents, look_in }

fn run_that_read(inputs: Str) -> Run {
  var run = new_run("task", "r", [:forced], number: 1)
  for name, found in contents(inputs) { run.read(name, found) }
  run
}

fn Run.changes_in(self, world: Str) -> List<Change> {
  changed_midway(self, name => look_in(world, name))
}

test "reading the same thing twice is harmless" {
  var run = run_that_read("a=1 b")
  run.read("a", "1")
  run.read("b", none)
  expect run.inputs == contents("a=1 b")
  expect run.changes_in("a=1").is_empty()
}

test "an input that changes, appears or goes after it's read is noticed at the end" {
  expect run_that_read("a=1 b c=3").changes_in("a=2 b=2")
    == [change("a", "1", "2"), change("b", none, "2"), change("c", "3", none)]
}

test "two reads that disagree are noticed once, whatever the input ends up as" {
  var run = run_that_read("a=1")
  run.read("a", "2")
  run.read("a", "3")
  run.read("a", "1")
  expect run.changes_in(each("a=1", "a=2", "")) == [change("a", "1", "2")]
}

test "a run's own output isn't one of its inputs" {
  var run = run_that_read("")
  run.wrote("out", "draft")
  run.read("out", "draft")
  run.wrote("out", "final")
  expect run.inputs.is_empty() and run.outputs == contents("out=final")
  expect run.changes_in("out=final").is_empty()
}

test "reading back an output that someone else changed is noticed" {
  var run = run_that_read("")
  run.wrote("out", "X")
  run.read("out", "tampered")
  expect run.changes_in("out=X") == [change("out", "X", "tampered")]
}

test "a run may rewrite its input only with the same content" {
  var run = run_that_read("a=1")
  run.wrote("a", "1")
  expect run.changes_in("a=1").is_empty()
  run.wrote("a", "2")
  run.wrote("a", "1")
  expect run.changes_in("a=1") == [change("a", "1", "2")]
}
