// Saving and loading, which are tested here since that takes the record's private fields.
import ./helpers { ask, change, left, look_in, old_record, ran, run_of, trace_of }

// It has something of each kind that a record saves.
fn busy_record() -> Record {
  var record = Record.new(max_traces: 3)
  ran(edit record, "t", "a=1 absent", "x=X removed", [:forced])
  ran(edit record, "t", "a=2 é=", "y=Y", [:forced])
  spoiled = run_of(edit record, "spoiled", "a=1", "half=H", [:forced])
  expect record.finish(take spoiled, _ => "2") is :discarded(_)
  record.abandon(run_of(edit record, "failed", "", "", [:forced]))
  _ = record.start("unfinished", "r", [:recipe_changed, :input_changed(change("a", none, "1"))])
  record
}

test "a restart keeps the traces, the leftovers and the reasons" {
  var record = Record.from_bytes(busy_record().to_bytes())
  expect record == busy_record()
  expect ask(edit record, "t", "a=2 é= y=Y") == :skip
  expect ask(edit record, "t", "a=1 absent=1 é=") == :run([:input_changed(change("a", "2", "1"))])
  expect left(edit record, ["t"], "x=X y=Y half=H") == "half x"
  expect ask(edit record, "unfinished", "") == :run([:no_trace, :last_run(:unfinished)])
  expect ask(edit record, "spoiled", "a=2")
    == :run([:no_trace, :last_run(:inputs_changed([change("a", "1", "2")]))])
  expect record.why_last_ran("unfinished") is some(reasons)
    and explain(reasons) == "its recipe changed; input a appeared"
}

test "reasons, restores and looks keep their order, with or without a restart" {
  var record = Record.new(), asked = List<Text>()
  ran(edit record, "t", "m=1 z=1 a=1", "y=Y b=B n=N")
  ran(edit record, "t", "z=2 a=2 m=2", "")
  if each(false, true) { record = Record.from_bytes(record.to_bytes()) }

  expect ask(edit record, "t", "")
    == :run(["z", "a", "m"].map(it => :input_changed(change(it, "2", none))))
  decision = record.decide(
    "t",
    "r",
    name => {
      asked.push(name)
      look_in("a=1 m=1 z=1", name)
    },
    (_, _) => true,
  )

  expect decision
    == :restore([change("y", "Y", none), change("b", "B", none), change("n", "N", none)])
  expect asked == ["z", "m", "a", "y", "b", "n"]
}

test "a record that's cut short, added to or has any bit wrong is refused" {
  saved = busy_record().to_bytes()
  expect Record.from_bytes(saved + [0]) fails :damaged
  for at in 0..saved.size {
    expect Record.from_bytes(saved[..at]) fails :damaged
    for bit in 0..8 {
      var damaged = copy saved
      damaged[at] ^= u8(1 << bit)
      expect Record.from_bytes(damaged) fails :damaged
    }
  }
}

expect Record.from_bytes(checksum.wrap("something else")) fails :incompatible
expect "{LoadError.incompatible}" == "the record of task results is from an incompatible version"

// Users keep their records when they upgrade the package, so these bytes must always load.
test "a record that the first version saved still loads" {
  saved = """
    72656d656d62657265640a6adf6aed83ff092b0bb1786641784158417941594468616c66414868417484fa787c79
    638527da61c0421d614179e0a203b17b2e9edde44172644161413242c3a940624179415941726441614131466162
    73656e74e064417841584772656d6f766564e04773706f696c656484fa787c79638527da61c0421d614468616c66
    c1ccaaa103601fdf30da4e41324161413160466661696c656484fa787c79638527da61c0421d60c0182f604a756e
    66696e697368656484fa787c79638527da62c044fac1570f83601fdf30da4e41314161e060c004ef6003
    """
  record = old_record(saved)
  busy = busy_record()
  expect record.max_traces == busy.max_traces and record.written == busy.written
  expect record.tasks() == busy.tasks()
  for task, known in record.histories {
    same = busy.histories[task]
    expect known.traces == same.traces and known.produces == same.produces
    expect known.last_reasons == same.last_reasons and known.setback == same.setback
    expect known.tried_inputs.is_empty() and known.last_forced == 0
  }
}

test "a record that was saved before a name could be unchecked still has its reasons" {
  saved = """
    72656d656d62657265640a85e5524683ff092b0bb178624178415862417484fa787c79638527da66c08d94c044fa
    c1570f83601fdf30da4e41314161e0c19fb783601fdf30da4ee041784158c1d1d7c0182fc0421d614178e0a103b1
    7b2e9edde441726241614131624178415808
    """
  record = old_record(saved)
  expect record.traces("t") == [trace_of("r", "a=1", "x=X")]
  expect record.why_last_ran("t") is some(reasons)
    and reasons == [
      :no_trace,
      :recipe_changed,
      :input_changed(change("a", none, "1")),
      :output_lost(change("x", "X", none)),
      :last_run(:failed),
      :forced,
    ]
}
