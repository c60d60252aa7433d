// A small generator that uses the package. For each NAME.txt in a folder, it writes NAME.loud in
// capitals, below the text of the file named header, if there is one. It keeps its record, and a
// copy of each output, in the folder's .remembered, where no other user can read them.
import codec
import file_details
import io
import printf
import remembered { Change, Fingerprint, Record, Run, explain }
import sha256

// Change this whenever `shout` changes what it writes.
const recipe = "shout 1"

fn state_folder(folder: Path) -> Path { "{folder}/.remembered" }
fn record_path(folder: Path) -> Path { "{state_folder(folder)}/record" }
fn copy_path(folder: Path, fingerprint: Str) -> Path { "{state_folder(folder)}/{fingerprint}" }

fn fingerprint_of(content: [u8]) -> Fingerprint { codec.hex(sha256.sha256(content)) }

// Only a missing file is absent. Any other trouble is a failure.
fn read_if_there(path: Path) -> List<u8>? {
  io.read(path) catch io.Error { reason: :missing, .. } { return none }
}

// A folder or a pipe gets a fingerprint that no file has, since it's known not to be the file that
// was recorded.
fn look(folder: Path, name: Str) -> Fingerprint? {
  content = read_if_there("{folder}/{name}") catch io.Error { reason: :is_folder | :not_file, .. } {
    return "not a file"
  }

  fingerprint_of(try content)
}

// This fingerprints the very bytes that the task gets, so the two can't disagree.
fn read_input(edit run: Run, folder: Path, name: Str) -> List<u8> {
  content = read_if_there("{folder}/{name}")
  run.read(name, content.map(found => fingerprint_of(found)))
  content else []
}

fn shout(edit run: Run, folder: Path, source: Str) {
  header = read_input(edit run, folder, "header")
  content = header + read_input(edit run, folder, source).upper_ascii()
  output = "{source.trim_suffix(".txt")}.loud"
  fingerprint = fingerprint_of(content)
  io.save("{folder}/{output}", content)
  run.wrote(output, fingerprint)
  io.save_private(copy_path(folder, fingerprint), content)
}

fn put_back(folder: Path, change: Change) {
  path: Path = "{folder}/{change.name}"
  fingerprint = change.recorded else return io.remove(path)

  // `io.copy_file` would give a new output the copy's private mode.
  io.save(path, io.read(copy_path(folder, fingerprint)))
}

// A copy that has been damaged is no copy.
fn has_copy(folder: Path, fingerprint: Str) -> Bool {
  look(state_folder(folder), fingerprint) == fingerprint
}

fn say(name: Str, news: Str) {
  Console.print("{printf.replace_control_chars(name)}: {news}")
}

fn build(edit record: Record, folder: Path, source: Str) {
  match record.decide(source, recipe, name => look(folder, name), (_, it) => has_copy(folder, it)) {
    :skip => say(source, "skipped")
    :restore(changes) => {
      for change in changes { put_back(folder, change) }
      say(source, "restored")
    }
    :run(reasons) => {
      say(source, "running, because {explain(reasons)}")
      var run = record.start(source, recipe, reasons)
      shout(edit run, folder, source) catch e {
        record.abandon(take run)
        fail e
      }

      if record.finish(take run, name => look(folder, name)) is :discarded(_) {
        say(source, "its inputs changed as it ran, so build again")
      }
    }
  }
}

fn build_all(edit record: Record, folder: Path) {
  sources = io.list_names(folder).filter(name => name.ends_with(".txt"))
  for source in sources { build(edit record, folder, source) }

  leftovers = record.leftovers(sources, name => look(folder, name))
  for name in leftovers.edited { say(name, "left over, but kept since it was edited") }
  for name in leftovers.unchecked {
    say(name, "left over, but kept since it couldn't be checked")
  }

  for name in leftovers.untouched {
    io.remove("{folder}/{name}")
    record.disown(name)  // A later file of this name is someone else's.
    say(name, "left over, and removed")
  }
}

type IncompatibleRecord { path: Path }

// An incompatible record is left alone, since the version that saved it can still use it.
fn load(path: Path) -> Record {
  saved = read_if_there(path) else return Record.new()
  Record.from_bytes(saved) catch e {
    if e is :incompatible { fail IncompatibleRecord { path } }
    Console.print("starting over, because {e}")
    Record.new()
  }
}

// A copy is named by its hash, which would let others test a guess at what it holds. If the
// folder's mode isn't ours to change, the files in it are still private.
fn hide_names(state: Path) {
  file_details.set_metadata(io.Folder.open_to_edit(state), mode: 0o700) catch e {
    if e.reason is not :denied | :unsupported { fail e }
  }
}

fn update(folder: Path) {
  io.make_folders(state_folder(folder))
  var record = load(record_path(folder))
  hide_names(state_folder(folder))

  // The record is saved after a failure too, so that the next build can explain it.
  var failure: io.Error? = none
  build_all(edit record, folder) catch e { failure = e }
  io.save_private(record_path(folder), record.to_bytes())
  if failure is some(e) { fail e }
}

fn main() -> u8 {
  [folder] = Env.args() else return io.report(2, "usage: demo FOLDER")
  update("{folder}") catch IncompatibleRecord(e) {
    return io.report(
      1,
      "the record is from an incompatible version. To start over, remove {e.path}",
    )
  }

  0
}
