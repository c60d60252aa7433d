// What one run of a task read and wrote, and how that compares with what's there now.
import bytes { Bytes }
import printf { replace_control_chars }

// A short value that identifies content, such as a hash. Fingerprints are only compared for
// equality.
pub type Fingerprint = Text

// Fingerprints by name. A name whose value is none was found to be absent, which is as much a fact
// about it as any fingerprint.
pub type Contents = Map<Text, Fingerprint?>

// One run that went well. Its inputs are in the order in which they were first read.
pub data Trace { recipe: Fingerprint, inputs: Contents, outputs: Contents }

// Something that isn't as it was recorded. In either field, none means absent.
pub data Change { name: Text, recorded: Fingerprint?, found: Fingerprint? }

pub Change is Bytes

pub Change is Shown {
  fn text(self) -> Text {
    verb = if @recorded is none {
      "appeared"
    } else if @found is none {
      "is gone"
    } else {
      "changed"
    }

    "{replace_control_chars(@name)} {verb}"
  }
}

// Says that a run left something under this name. What it removed doesn't count.
pub spec fn leaves(outputs: Contents, name: Str) -> Bool { outputs.get(name) is some(some(_)) }

// Says that a name has this fingerprint now, or for none, that it's absent.
pub spec fn finds<E>(
  look: fn(Str) -> Fingerprint? fails E,
  name: Str,
  expected: Fingerprint?,
) -> Bool {
  look(name) returns found and found == expected
}

pub spec fn finds_all<E>(look: fn(Str) -> Fingerprint? fails E, contents: Contents) -> Bool {
  every name, recorded in contents { finds(look, name, recorded) }
}

// Says that a change is a real difference between `contents` and what's there now.
pub spec fn is_change_of<E>(
  change: Change,
  contents: Contents,
  look: fn(Str) -> Fingerprint? fails E,
) -> Bool {
  contents.has(change.name)
    and contents[change.name] == change.recorded
    and change.found != change.recorded
    and finds(look, change.name, change.found)
}

// Remembers the caller's answers during one decision. Traces share most of their names and a
// fingerprint may be costly, so each name is looked at only when it's needed, and only once.
pub type Survey { pub readonly seen: Contents }

pub fn Survey.new() -> Survey { Survey { seen: Map() } }

fn Survey.fingerprint<E>(
  edit self,
  name: Str,
  look: fn(Str) -> Fingerprint? fails E,
) -> Fingerprint? fails E {
  claim if finds_all(look, old @seen) {
    finds_all(look, @seen) and if succeeds { finds(look, name, result) }
  }

  if @seen.get(name) is some(known) { return known }
  found = look(name)
  @seen[name] = found
  found
}

// Stops at the first difference, since a task may have chosen its later inputs by its earlier ones.
pub fn Survey.matches<E>(
  edit self,
  contents: Contents,
  look: fn(Str) -> Fingerprint? fails E,
) -> Bool fails E {
  claim if finds_all(look, old @seen) {
    finds_all(look, @seen) and if succeeds { result == finds_all(look, contents) }
  }

  for name, recorded in contents {
    if @fingerprint(name, look) != recorded { return false }
  }

  true
}

// Lists every difference, in the order of `contents`.
pub fn Survey.changes<E>(
  edit self,
  contents: Contents,
  look: fn(Str) -> Fingerprint? fails E,
) -> List<Change> fails E {
  claim if finds_all(look, old @seen) { finds_all(look, @seen) }
  claim if finds_all(look, old @seen) and succeeds {
    result.is_empty() == finds_all(look, contents)
  }

  claim if finds_all(look, old @seen) and succeeds {
    every change in result { is_change_of(change, contents, look) }
  }

  claim if finds_all(look, old @seen) and succeeds {
    every name, recorded in contents {
      finds(look, name, recorded) or any change in result { change.name == name }
    }
  }

  var changes = List<Change>()
  for name, recorded in contents {
    found = @fingerprint(name, look)
    if found != recorded { changes.push(Change { name, recorded, found }) }
  }

  changes
}
