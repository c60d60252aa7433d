// Pins, as a user of the package sees them.
import codec
import remembered { Decision, Reasons, Record, Task, Trace, explain }
import /helpers { change, contents, look_in }

// It has one task, t, which reads a. Its traces are named by what they found there.
type Project { record: Record, files: Map<Text, Text> = Map(), copies: Set<(Text, Text)> = Set() }

fn Project.new(limit: Int = 8) -> Project { Project { record: Record.new(limit) } }

fn Project.decide(edit self) -> Decision {
  @record.decide("t", "r", name => @files.get(name), (name, it) => @copies.has((name, it)))
}

// Sets a to n, and does as it's told. A run writes n to x, unless it's given another output.
fn Project.build(edit self, n: Int, output: Str? = none) -> ignorable Decision {
  @files["a"] = "{n}"
  decision = @decide()
  match decision {
    :skip => {}
    :restore(changes) => for change in changes {
      @files[change.name] = change.recorded else panic("no run removes anything")
    }
    :run(reasons) => {
      var run = @record.start("t", "r", reasons)
      run.read("a", "{n}")
      for name, written in contents(output else "x={n}") {
        fingerprint = written else panic("no run removes anything")
        @files[name] = fingerprint
        @copies.add((name, fingerprint))
        run.wrote(name, fingerprint)
      }

      expect @record.finish(take run, name => @files.get(name)) == :recorded
    }
  }

  decision
}

fn Project.build_and_pin(edit self, n: Int) {
  @build(n)
  expect @record.pin("t")
}

fn Project.build_each(edit self, numbers: [Int]) {
  for n in numbers { @build(n) }
}

fn Project.fail_with(edit self, n: Int) {
  @files["a"] = "{n}"
  :run(reasons) = @decide() else panic("it should have to run")
  var run = @record.start("t", "r", reasons)
  run.read("a", "{n}")
  @record.abandon(take run)
}

fn names_of(traces: [Trace]) -> Text { traces.map(trace => trace.inputs["a"] else "-").join(" ") }

fn Project.traces(self) -> Text { names_of(@record.traces("t")) }
fn Project.pinned(self) -> Text { names_of(@record.pinned_traces("t")) }

test "a pinned trace outlasts later runs, and can be gone back to" {
  var project = Project.new(limit: 2)
  project.build_and_pin(1)
  project.build_each([2, 3, 4])
  expect project.traces() == "4 3 1" and project.pinned() == "1"
  expect project.build(1) == :restore([change("x", "1", "4")])
  expect project.traces() == "1 4 3" and project.pinned() == "1"
}

test "pinning twice is harmless, and unpinning takes off every pin" {
  var project = Project.new(limit: 1)
  project.build_and_pin(1)
  once = project.record.to_bytes()
  expect project.record.pin("t")
  expect project.record.to_bytes() == once
  project.build_and_pin(2)
  project.build_each([3, 4])
  expect project.traces() == "4 2 1" and project.pinned() == "2 1"
  project.record.unpin("t")
  expect project.traces() == "4" and project.pinned() == ""
}

test "unpinning drops the least recently used traces, whichever were pinned" {
  var project = Project.new(limit: 2)
  project.build_and_pin(1)
  project.build_each([2, 3, 1])
  expect project.traces() == "1 3 2"
  project.record.unpin("t")
  expect project.traces() == "1 3" and project.pinned() == ""
}

test "a pin outlasts a lower limit and a restart, and a plan can use its trace" {
  var project = Project.new(limit: 8)
  project.build_and_pin(1)
  project.build_each([2, 3, 4])
  project.record.set_max_traces(1)
  expect project.traces() == "4 1"
  project.record = Record.from_bytes(project.record.to_bytes())
  project.build(5)
  expect project.traces() == "5 1" and project.pinned() == "1"
  plan = project.record.plan(
    [Task { name: "t", recipe: "r" }],
    name => look_in("a=1 x=5", name),
    (name, it) => project.copies.has((name, it)),
  )

  expect plan.steps.map(step => step.action) == [:restore([change("x", "1", "5")])]
}

test "a run that repeats a pinned trace takes over its pin" {
  var project = Project.new(limit: 1)
  project.build_and_pin(1)
  project.files.swap_remove("x")
  project.copies.clear()
  expect project.build(1, "x=9") is :run(_)
  expect project.record.traces("t") is [only] and only.outputs == contents("x=9")
  expect project.pinned() == "1"
  project.build_each([2, 3])
  expect project.build(1) == :restore([change("x", "9", "3")])
}

test "there's nothing to pin until a run is recorded, and a failed run stays a reason" {
  var project = Project.new()
  before = project.record.to_bytes()
  expect not project.record.pin("t")
  expect project.record.to_bytes() == before
  project.record.unpin("t")
  expect project.record.to_bytes() == before

  project.fail_with(1)
  failed = project.record.to_bytes()
  expect not project.record.pin("t")
  expect project.record.to_bytes() == failed

  project.build(1)
  project.fail_with(2)
  expect project.record.pin("t")
  expect project.pinned() == "1"
  expect project.decide() is :run(reasons)
    and explain(reasons) == "input a changed; its last run failed"
}

test "a pinned trace's output can be left over, and forgetting its task drops the pin" {
  var project = Project.new()
  project.build_and_pin(1)
  project.build(2, "y=2")
  expect project.record.leftovers(["t"], name => project.files.get(name)).untouched == ["x"]
  project.record.forget("t")
  expect project.traces() == "" and project.pinned() == ""
  project.build(1)
  expect project.traces() == "1" and project.pinned() == ""
}

test "a record that was saved before there were pins loads with none" {
  saved = """
    72656d656d62657265640a8de72ee483ff092b0bb178624178413262417484fa787c79638527da61c1570f83601f
    df30da4e413241614131614178e0a203b17b2e9edde4417262416141326241784132417262416141316241784131
    02
    """
  record = Record.from_bytes(codec.from_hex(saved.replace("\n", "")) else panic("it's hex"))
  var project = Project { record }
  expect project.traces() == "2 1" and project.pinned() == ""
  expect project.record.pin("t")
  project.build_each([3, 4])
  expect project.traces() == "4 3 2"
}
