// Short ways to write what the tests do and expect. Every task's recipe is "r".
import codec
import ./remembered { Decision, Reason, Reasons, Record, Run }
import ./trace { Change, Contents, Fingerprint, Trace }

// Reads "a=1 b" as a with the fingerprint 1, and b absent.
pub fn contents(text: Str) -> Contents {
  var contents = Contents()
  for word in text.words() {
    (name, fingerprint) = word.cut('=')
    contents[name] = fingerprint
  }

  contents
}

pub data Unreadable {}

// Looks a name up in a world that's written as for `contents`. It fails on a if that has "a=?".
pub fn look_in(world: Str, name: Str) -> Fingerprint? {
  found = try contents(world).get(name)
  if found == "?" { fail Unreadable {} }
  found
}

pub fn unreadable(_name: Str) -> Fingerprint? { fail Unreadable {} }

// Reads "a=1 a=2" as two copies of a.
pub fn has_copy_in(copies: Str, name: Str, fingerprint: Str) -> Bool {
  copies.words().has("{name}={fingerprint}")
}

pub fn change(name: Str, recorded: Str?, found: Str?) -> Change { Change { name, recorded, found } }

pub fn trace_of(recipe: Str, inputs: Str, outputs: Str) -> Trace {
  Trace { recipe, inputs: contents(inputs), outputs: contents(outputs) }
}

// Starts a run, and reports its reads and then its writes. It isn't forced, unless the reasons say
// so.
pub fn run_of(
  edit record: Record,
  task: Str,
  inputs: Str,
  outputs: Str,
  reasons: Reasons = [:no_trace],
) -> Run {
  var run = record.start(task, "r", reasons)
  for name, found in contents(inputs) { run.read(name, found) }
  for name, written in contents(outputs) { run.wrote(name, written) }
  run
}

// Records such a run. When it finishes, the names that it didn't read are as in `rest`.
pub fn ran(
  edit record: Record,
  task: Str,
  inputs: Str,
  outputs: Str,
  reasons: Reasons = [:no_trace],
  rest: Str = "",
) {
  run = run_of(edit record, task, inputs, outputs, reasons)
  expect record.finish(take run, name => look_in("{inputs} {rest}", name)) == :recorded
}

// Has a test try its run both ways.
pub fn forced_or_not() -> Reasons { [each(Reason.forced, Reason.no_trace)] }

// Decides for a caller that has a copy of every output.
pub fn ask(edit record: Record, task: Str, world: Str) -> Decision {
  record.decide(task, "r", name => look_in(world, name), (_, _) => true)
}

pub fn why_run(edit record: Record, task: Str, world: Str) -> Reasons {
  :run(reasons) = ask(edit record, task, world) else panic("it should have to run")
  reasons
}

// The untouched leftovers come first. One that's still read is marked with a <, an edited one with
// a *, and an unchecked one with a ?.
pub fn left(edit record: Record, tasks: [Text], world: Str) -> Text {
  found = record.leftovers(tasks, name => look_in(world, name))
  marked = found.still_read.map(name => "{name}<")
    + found.edited.map(name => "{name}*")
    + found.unchecked.map(name => "{name}?")
  (found.untouched + marked).join(" ")
}

// Loads a record that an earlier version saved, from lines of hex.
pub fn old_record(hex: Str) -> Record {
  Record.from_bytes(codec.from_hex(hex.replace("\n", "")) else panic("it's hex"))
}
