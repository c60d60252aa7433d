import crc
import file_details
import system { FakeDisk, FakeEnv, FakeLog, FakeStdout }

with Fs, Disk, FileInfo, FileControl = FakeDisk.new()

// Each call is a fresh start, which knows only what's on the disk.
fn printed() -> Text {
  var stdout = FakeStdout.new()
  with Console = edit stdout { update("site") }
  stdout.out.utf8_lossy()
}

fn built_once() {
  io.make_folders("site")
  io.save("site/a.txt", "hello")
  expect printed() == "a.txt: running, because no run of it is recorded\n"
  expect io.read_text("site/a.loud") == "HELLO"
}

// The file can still be written, and removed.
fn make_unreadable(path: Path) { file_details.chmod(path, 0o200) }

test "it skips, reruns when the header appears, and restores when that goes" {
  built_once()
  expect printed() == "a.txt: skipped\n"
  io.save("site/header", "Note: ")
  expect printed() == "a.txt: running, because input header appeared\n"
  expect io.read_text("site/a.loud") == "Note: HELLO"
  io.remove("site/header")
  expect printed() == "a.txt: restored\n"
  expect io.read_text("site/a.loud") == "HELLO"
}

test "it removes a leftover, unless that was edited" {
  built_once()
  io.rename("site/a.txt", "site/b.txt")
  expect printed().ends_with("a.loud: left over, and removed\n")
  expect not io.exists("site/a.loud")
  io.remove("site/b.txt")
  io.save("site/b.loud", "mine")
  expect printed() == "b.loud: left over, but kept since it was edited\n"
  expect io.read_text("site/b.loud") == "mine"
}

test "it leaves alone a file that's put where it had removed a leftover" {
  built_once()
  io.remove("site/a.txt")
  expect printed() == "a.loud: left over, and removed\n"
  content = each("HELLO", "mine")
  io.save("site/a.loud", content)
  expect printed() == ""
  expect io.read_text("site/a.loud") == content
}

test "a folder in a leftover's place is kept, and doesn't stop the others from being removed" {
  built_once()
  io.save("site/b.txt", "world")
  _ = printed()
  for name in ["a.txt", "b.txt", "a.loud"] { io.remove("site/{name}") }
  io.make_folders("site/a.loud")
  expect printed()
    == "a.loud: left over, but kept since it was edited\nb.loud: left over, and removed\n"
  expect io.list_names("site") == [".remembered", "a.loud"]
}

test "a leftover that it can't read is kept and named, and the others are removed" {
  built_once()
  io.save("site/b.txt", "world")
  _ = printed()
  for name in ["a.txt", "b.txt"] { io.remove("site/{name}") }
  make_unreadable("site/a.loud")
  expect printed()
    == "a.loud: left over, but kept since it couldn't be checked\nb.loud: left over, and removed\n"
  expect io.list_names("site") == [".remembered", "a.loud"]
  file_details.chmod("site/a.loud", 0o600)
  expect printed() == "a.loud: left over, and removed\n"
}

test "it runs again if it can't read its output" {
  built_once()
  make_unreadable("site/a.loud")
  expect printed() == "a.txt: running, because a.loud couldn't be checked\n"
}

test "it doesn't restore from a damaged copy" {
  built_once()
  io.remove("site/a.loud")
  io.save(copy_path("site", fingerprint_of("HELLO")), "HELL")
  expect printed().contains("there's no copy to restore")
  expect io.read_text("site/a.loud") == "HELLO"
}

test "it explains a failure the next time" {
  io.make_folders("site/header")
  io.save("site/a.txt", "hello")
  expect printed() fails io.Error { .. }
  io.remove("site/header")
  expect printed() == "a.txt: running, because no run of it is recorded; its last run failed\n"
}

test "it tells of a run that was discarded, and of no other" {
  io.make_folders("site")
  io.save("site/a.txt", "hello")

  // The header is absent when the task reads it, and appears when the task writes its output.
  file_details.make_symlink("a.loud", "site/header")
  expect printed()
    == "a.txt: running, because no run of it is recorded\n"
      + "a.txt: its inputs changed as it ran, so build again\n"
  io.remove("site/header")
  expect printed()
    == "a.txt: running, because no run of it is recorded; during its last run, header appeared\n"
}

test "a name with a line break is printed on one line" {
  io.make_folders("site")
  io.save("site/a\nb.txt", "hello")
  expect printed() == "a\u{fffd}b.txt: running, because no run of it is recorded\n"
  io.remove("site/a\nb.txt")
  expect printed() == "a\u{fffd}b.loud: left over, and removed\n"
}

test "it starts over if its record is damaged" {
  built_once()
  io.save("site/.remembered/record", "")
  expect printed().starts_with("starting over, because the record of task results is damaged\n")
}

// It has the right header and checksum, as another version's record would.
fn whole_record(body: [u8]) -> List<u8> {
  concat(["remembered\n", crc.crc32(0, body).le_bytes(), body])
}

test "it refuses a record from an incompatible version, and says how to start over"
    with Env = FakeEnv { arguments: ["site"], trusts_arguments: true }, Log = FakeLog.new() {
  built_once()
  io.save("site/.remembered/record", whole_record("newer"))
  io.save("site/a.txt", "edited")
  before = copy Fs.files
  expect main() == 1 and Fs.files == before
  expect Log.lines
    == ["the record is from an incompatible version. To start over, remove site/.remembered/record"]

  io.remove("site/.remembered/record")
  expect printed() == "a.txt: running, because no run of it is recorded\n"
}

test "it takes just one folder" with Log = FakeLog.new() {
  arguments = each("", "site other").words().map(word => "{word}")
  with Env = FakeEnv { arguments, trusts_arguments: true } { expect main() == 2 }
  expect Log.lines == ["usage: demo FOLDER"]
}

test "it makes a folder that doesn't exist, and says nothing"
    with Env = FakeEnv { arguments: ["site"], trusts_arguments: true },
      Console = FakeStdout.new(),
      Log = FakeLog.new() {
  expect main() == 0
  expect Console.out.is_empty() and Log.lines.is_empty()
  expect io.list_names("site") == [".remembered"]
}

fn mode_of(path: Path) -> Int {
  (file_details.metadata(path, follow: true) else panic("it should be there")).mode & 0o777
}

test "what it saves is private, but outputs have their usual modes" {
  if each(true, false) { io.make_folders("site/.remembered") }
  built_once()
  expect mode_of("site/a.loud") == 0o644
  io.remove("site/a.loud")
  expect printed() == "a.txt: restored\n"
  expect mode_of("site/a.loud") == 0o644

  for name in ["a.txt", "a.loud"] { file_details.chmod("site/{name}", 0o600) }
  for content in ["secret", "hello"] {
    io.save("site/a.txt", content)
    _ = printed()
    expect mode_of("site/a.loud") == 0o600
  }

  expect io.list_names("site/.remembered").map(name => mode_of("site/.remembered/{name}"))
    == [0o600, 0o600, 0o600]
  expect mode_of("site/.remembered") == 0o700
}

test "a record that others could read is private once it's saved, even after a failure" {
  built_once()
  file_details.chmod("site/.remembered/record", 0o644)
  io.make_folders("site/header")
  expect printed() fails io.Error { .. }
  expect mode_of("site/.remembered/record") == 0o600
}

type Name = a | b
type Content = p | q
type Meddling = leave | delete | save(Content) | make_folder

// What a person does before one build. What they save as an output may be just what the demo makes.
data Edit { name: Name, source: Content?, output: Meddling }

fn carry_out(change: Edit) {
  source: Path = "site/{change.name.name}.txt"
  output: Path = "site/{change.name.name}.loud"
  if change.source is some(content) { io.save(source, content.name) } else { io.remove(source) }
  if change.output is not :leave { io.remove(output) }
  if change.output is :save(content) { io.save(output, content.name.upper_ascii()) }
  if change.output is :make_folder { io.make_folders(output) }

  // A task that can't write its output fails, and that build never gets to the leftovers.
  if change.source is not none and is_folder(output) { io.remove(output) }
}

fn is_folder(path: Path) -> Bool { io.stat(path)?.kind == :folder }

// Everything in the folder but the demo's own state.
fn site() -> Map<Text, Text> {
  var files = Map<Text, Text>()
  for name in io.list_names("site") {
    if name == ".remembered" { continue }
    files[name] = if is_folder("site/{name}") { "a folder" } else { io.read_text("site/{name}") }
  }

  files
}

test "it only removes or reports what it made, and hasn't since seen go" (edits: List<Edit>) {
  io.make_folders("site")
  var made = Map<Text, Text>()
  for change in edits {
    carry_out(change)
    var expected = site(), lines = List<Text>()
    for name in Name.all {
      output = "{name.name}.loud"
      if expected.get("{name.name}.txt") is some(source) {
        made[output] = source.upper_ascii()
        expected[output] = made[output]
      } else if not made.has(output) or not expected.has(output) {
        made.swap_remove(output)
      } else if expected[output] == made[output] {
        lines.push("{output}: left over, and removed")
        made.swap_remove(output)
        expected.swap_remove(output)
      } else {
        lines.push("{output}: left over, but kept since it was edited")
      }
    }

    said = printed().lines().filter(line => line.contains("left over")).sorted().join("\n")
    expect said == lines.sorted().join("\n")
    expect site() == expected
  }
}

type Flaw = unknown_body(List<u8>) | more_than_expected(u8) | unreadable | cut_short

test "of the records that it can't load, it only replaces a damaged one" (
  flaw: Flaw,
  edits: List<Edit>,
) {
  built_once()
  path: Path = "site/.remembered/record"
  saved = io.read(path)
  match flaw {
    :unknown_body(body) => io.save(path, whole_record(body))
    :more_than_expected(byte) =>
      io.save(path, whole_record(saved[whole_record([]).size..] + [byte]))
    :unreadable => make_unreadable(path)
    :cut_short => io.save(path, saved[..saved.size - 1])
  }

  for change in edits { carry_out(change) }
  file_details.chmod("site/.remembered", 0o755)
  before = copy Fs.files
  if flaw is :cut_short {
    expect printed().starts_with("starting over")
  } else {
    expect printed() fails
    expect Fs.files == before and mode_of("site/.remembered") == 0o755
  }
}
