// Pins, as a user of the package sees them.
import remembered { Decision, Record, Task, Trace, explain }
import /helpers { ask, change, contents, look_in, old_record, ran, run_of, trace_of, why_run }

// It has one task, t, which reads a. Its traces are named by what they found there.
type Project { record: Record, files: Map<Text, Text> = Map(), copies: Set<(Text, Text)> = Set() }

fn Project.new(limit: Int = 8) -> Project { Project { record: Record.new(limit) } }

fn Project.decide(edit self) -> Decision {
  @record.decide("t", "r", name => @files.get(name), (name, it) => @copies.has((name, it)))
}

// Sets a to n, and does as it's told. A run writes n to x, unless it's given another output.
fn Project.build(edit self, n: Int, output: Str? = none) -> ignorable Decision {
  @files["a"] = "{n}"
  decision = @decide()
  match decision {
    :skip => {}
    :restore(changes) => for change in changes {
      @files[change.name] = change.recorded else panic("no run removes anything")
    }
    :run(reasons) => {
      var run = @record.start("t", "r", reasons)
      run.read("a", "{n}")
      for name, written in contents(output else "x={n}") {
        fingerprint = written else panic("no run removes anything")
        @files[name] = fingerprint
        @copies.add((name, fingerprint))
        run.wrote(name, fingerprint)
      }

      expect @record.finish(take run, name => @files.get(name)) == :recorded
    }
  }

  decision
}

fn Project.build_and_pin(edit self, n: Int) {
  @build(n)
  expect @record.pin("t")
}

fn Project.build_each(edit self, numbers: [Int]) {
  for n in numbers { @build(n) }
}

fn Project.fail_with(edit self, n: Int) {
  @files["a"] = "{n}"
  :run(reasons) = @decide() else panic("it should have to run")
  @record.abandon(run_of(edit @record, "t", "a={n}", "", reasons))
}

fn names_of(traces: [Trace]) -> Text { traces.map(trace => trace.inputs["a"] else "-").join(" ") }

fn Project.traces(self) -> Text { names_of(@record.traces("t")) }
fn Project.pinned(self) -> Text { names_of(@record.pinned_traces("t")) }

test "a pinned trace outlasts later runs, and can be gone back to" {
  var project = Project.new(limit: 2)
  project.build_and_pin(1)
  project.build_each([2, 3, 4])
  expect project.traces() == "4 3 1" and project.pinned() == "1"
  expect project.build(1) == :restore([change("x", "1", "4")])
  expect project.traces() == "1 4 3" and project.pinned() == "1"
}

test "pinning twice is harmless, and unpinning takes off every pin" {
  var project = Project.new(limit: 1)
  project.build_and_pin(1)
  once = project.record.to_bytes()
  expect project.record.pin("t")
  expect project.record.to_bytes() == once
  project.build_and_pin(2)
  project.build_each([3, 4])
  expect project.traces() == "4 2 1" and project.pinned() == "2 1"
  project.record.unpin("t")
  expect project.traces() == "4" and project.pinned() == ""
}

test "unpinning drops the least recently used traces, whichever were pinned" {
  var project = Project.new(limit: 2)
  project.build_and_pin(1)
  project.build_each([2, 3, 1])
  expect project.traces() == "1 3 2"
  project.record.unpin("t")
  expect project.traces() == "1 3" and project.pinned() == ""
}

test "a pin outlasts a lower limit and a restart, and a plan can use its trace" {
  var project = Project.new(limit: 8)
  project.build_and_pin(1)
  project.build_each([2, 3, 4])
  project.record.set_max_traces(1)
  expect project.traces() == "4 1"
  project.record = Record.from_bytes(project.record.to_bytes())
  project.build(5)
  expect project.traces() == "5 1" and project.pinned() == "1"
  plan = project.record.plan(
    [Task { name: "t", recipe: "r" }],
    name => look_in("a=1 x=5", name),
    (name, it) => project.copies.has((name, it)),
  )

  expect plan.steps.map(step => step.action) == [:restore([change("x", "1", "5")])]
}

test "a run that repeats a pinned trace takes over its pin" {
  var project = Project.new(limit: 1)
  project.build_and_pin(1)
  project.files.swap_remove("x")
  project.copies.clear()
  expect project.build(1, "x=9") is :run(_)
  expect project.record.traces("t") is [only] and only.outputs == contents("x=9")
  expect project.pinned() == "1"
  project.build_each([2, 3])
  expect project.build(1) == :restore([change("x", "9", "3")])
}

test "there's nothing to pin until a run is recorded, and a failed run stays a reason" {
  var project = Project.new()
  before = project.record.to_bytes()
  expect not project.record.pin("t")
  expect project.record.to_bytes() == before
  project.record.unpin("t")
  expect project.record.to_bytes() == before

  project.fail_with(1)
  failed = project.record.to_bytes()
  expect not project.record.pin("t")
  expect project.record.to_bytes() == failed

  project.build(1)
  project.fail_with(2)
  expect project.record.pin("t")
  expect project.pinned() == "1"
  expect project.decide() is :run(reasons)
    and explain(reasons) == "input a changed; its last run failed"
}

test "a pinned trace's output can be left over, and forgetting its task drops the pin" {
  var project = Project.new()
  project.build_and_pin(1)
  project.build(2, "y=2")
  expect project.record.leftovers(["t"], name => project.files.get(name)).untouched == ["x"]
  project.record.forget("t")
  expect project.traces() == "" and project.pinned() == ""
  project.build(1)
  expect project.traces() == "1" and project.pinned() == ""
}

test "a record that was saved before there were pins loads with none" {
  saved = """
    72656d656d62657265640a8de72ee483ff092b0bb178624178413262417484fa787c79638527da61c1570f83601f
    df30da4e413241614131614178e0a203b17b2e9edde4417262416141326241784132417262416141316241784131
    02
    """
  var project = Project { record: old_record(saved) }
  expect project.traces() == "2 1" and project.pinned() == ""
  expect project.record.pin("t")
  project.build_each([3, 4])
  expect project.traces() == "4 3 2"
}

fn pinned_trace(inputs: Str, outputs: Str) -> Trace {
  Trace { ..trace_of("r", inputs, outputs), is_pinned: true }
}

fn record_with_a_pin(inputs: Str, outputs: Str) -> Record {
  var record = Record.new(max_traces: 1)
  ran(edit record, "t", inputs, outputs, [:forced])
  expect record.pin("t")
  record
}

test "a forced run gets rid of a pinned bad output, and takes over its pin" {
  var record = record_with_a_pin(each("a=1", "a=1 b=1", "a=1 c=1", "a=1 d"), "x=bad")
  ran(edit record, "t", "a=1 b=1", "x=good", [:forced], rest: "c=1")
  expect record.traces("t") == [pinned_trace("a=1 b=1", "x=good")]
  expect ask(edit record, "t", "a=1 b=2 c=1 x=good")
    == :run([:input_changed(change("b", "1", "2"))])
}

test "a pinned trace that no longer matched outlasts a forced run" {
  var record = record_with_a_pin("a=1 c=1 d=1", "x=release")
  inputs = each("a=2", "a=1 b=1", "")
  ran(edit record, "t", inputs, "x=new", [:forced], rest: each("c=2 d=1", "c=1", "c=? d=2"))
  expect record.traces("t")
    == [trace_of("r", inputs, "x=new"), pinned_trace("a=1 c=1 d=1", "x=release")]
  expect ask(edit record, "t", "a=1 c=1 d=1 x=release") == :skip
}

test "a forced run drops a pinned trace that may have matched" {
  var record = record_with_a_pin("a=1 c=1", "x=bad")
  (outputs, rest) = each(("x=good", "c=?"), ("x=good c=2", "c=2"), ("x=good c", ""))
  ran(edit record, "t", "a=1", outputs, [:forced], rest)
  expect record.traces("t") == [pinned_trace("a=1", outputs)]
}

test "a forced run doesn't look at the inputs of a trace that isn't pinned" {
  var record = Record.new()
  ran(edit record, "t", "c=1", "x=old", [:forced])
  expect record.finish(record.start("t", "r"), _ => panic("the run read nothing")) == :recorded
  expect record.traces("t") == [trace_of("r", "", "")]
}

test "a run that started before a pin takes it over only if it's recorded" {
  var record = Record.new(max_traces: 1)
  ran(edit record, "t", "a=1", "x=1", [:forced])
  var good = record.start("t", "r"), spoiled = record.start("t", "r")
  good.read("a", "1")
  spoiled.read("a", "0")
  expect record.pin("t")
  expect record.finish(take spoiled, _ => "1") is :discarded(_)
  expect record.traces("t") == [pinned_trace("a=1", "x=1")]
  expect record.finish(take good, _ => "1") == :recorded
  expect record.traces("t") == [pinned_trace("a=1", "")]
}

test "a rerun takes over a pin, though only a passing failure of look caused it" {
  var record = Record.new()
  ran(edit record, "t", "a=1", "x=1")
  expect record.pin("t")
  reasons = why_run(edit record, "t", "a=1 x=?")
  expect explain(reasons) == "x couldn't be checked"
  ran(edit record, "t", "a=1", "x=9", reasons)
  expect record.traces("t") == [pinned_trace("a=1", "x=9")]
}
