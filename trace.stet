// What one run of a task read and wrote, and how that compares with what's there now.
import bytes { Bytes }
import printf { replace_control_chars }

// A short value that identifies content, such as a hash. Fingerprints are only compared for
// equality.
pub type Fingerprint = Text

// Fingerprints by name. A name whose value is none was found to be absent, which is as much a fact
// about it as any fingerprint.
pub type Contents = Map<Text, Fingerprint?>

// One run that went well. Its inputs are in the order in which they were first read. If it's
// pinned, the limit on traces doesn't apply to it.
pub data Trace { recipe: Fingerprint, inputs: Contents, outputs: Contents, is_pinned: Bool = false }

// Says that two traces are the same, apart from their pins.
pub spec fn is_same_run(one: Trace, other: Trace) -> Bool {
  one.recipe == other.recipe
    and identical(one.inputs, other.inputs)
    and identical(one.outputs, other.outputs)
}

// Something that isn't as it was recorded. In either field, none means absent.
pub data Change { name: Text, recorded: Fingerprint?, found: Fingerprint? }

pub Change is Bytes

pub Change is Shown {
  fn text(self) -> Text {
    verb = if @recorded is none {
      "appeared"
    } else if @found is none {
      "is gone"
    } else {
      "changed"
    }

    "{replace_control_chars(@name)} {verb}"
  }
}

// Why a name doesn't match what was recorded. One that couldn't be checked matches nothing.
pub type Mismatch = changed(Change) | unchecked(Text)

pub spec fn Mismatch.name(self) -> Str {
  match self {
    :changed(change) => change.name
    :unchecked(name) => name
  }
}

// Says that a run left something under this name. What it removed doesn't count.
pub spec fn leaves(outputs: Contents, name: Str) -> Bool { outputs.get(name) is some(some(_)) }

// Says that a name has this fingerprint now, or for none, that it's absent.
pub spec fn finds<E>(
  look: fn(Str) -> Fingerprint? fails E,
  name: Str,
  expected: Fingerprint?,
) -> Bool {
  look(name) returns found and found == expected
}

pub spec fn finds_all<E>(look: fn(Str) -> Fingerprint? fails E, contents: Contents) -> Bool {
  every name, recorded in contents { finds(look, name, recorded) }
}

// Says that a change is a real difference between `contents` and what's there now.
pub spec fn is_change_of<E>(
  change: Change,
  contents: Contents,
  look: fn(Str) -> Fingerprint? fails E,
) -> Bool {
  contents.has(change.name)
    and contents[change.name] == change.recorded
    and change.found != change.recorded
    and finds(look, change.name, change.found)
}

pub spec fn is_mismatch_of<E>(
  mismatch: Mismatch,
  contents: Contents,
  look: fn(Str) -> Fingerprint? fails E,
) -> Bool {
  match mismatch {
    :changed(change) => is_change_of(change, contents, look)
    :unchecked(name) => contents.has(name) and look(name) fails
  }
}

// Lists every difference, in the order of `contents`. A failure of `look` is passed on.
pub fn changes_to<E>(contents: Contents, look: fn(Str) -> Fingerprint? fails E) -> List<Change>
    fails E {
  claim if succeeds { result.is_empty() == finds_all(look, contents) }
  claim if succeeds {
    every change in result { is_change_of(change, contents, look) }
  }

  claim if succeeds {
    every name, recorded in contents {
      finds(look, name, recorded) or any change in result { change.name == name }
    }
  }

  var changes = List<Change>()
  for name, recorded in contents {
    found = look(name)
    if found != recorded { changes.push(Change { name, recorded, found }) }
  }

  changes
}

// What came of looking at a name.
type Sighting = found(Fingerprint?) | failed

spec fn Sighting.is_of<E>(self, name: Str, look: fn(Str) -> Fingerprint? fails E) -> Bool {
  match self {
    :found(found) => finds(look, name, found)
    :failed => look(name) fails
  }
}

// Remembers the caller's answers during one decision or plan. Traces share most of their names and
// a fingerprint may be costly, so each name is looked at only when it's needed, and only once, even
// if that fails.
pub type Survey { seen: Map<Text, Sighting> }

pub fn Survey.new() -> Survey { Survey { seen: Map() } }

pub spec fn Survey.agrees_with<E>(self, look: fn(Str) -> Fingerprint? fails E) -> Bool {
  every name, sighting in @seen { sighting.is_of(name, look) }
}

// The same, for a `look` that doesn't know of these restores.
pub spec fn Survey.agrees_after<E>(
  self,
  restored: Contents,
  look: fn(Str) -> Fingerprint? fails E,
) -> Bool {
  every name, sighting in @seen {
    if restored.has(name) { sighting == :found(restored[name]) } else { sighting.is_of(name, look) }
  }
}

fn Survey.sighting<E>(edit self, name: Str, look: fn(Str) -> Fingerprint? fails E) -> Sighting {
  claim if (old self).agrees_with(look) { @agrees_with(look) and result.is_of(name, look) }

  if @seen.get(name) is some(known) { return known }
  sighting = Sighting.found(look(name)) catch _ { :failed }
  @seen[name] = sighting
  sighting
}

// Has a name looked up again, since its answer has changed.
pub fn Survey.forget(edit self, name: Str) { @seen.swap_remove(name) }

pub fn Survey.has<E>(
  edit self,
  name: Str,
  recorded: Fingerprint?,
  look: fn(Str) -> Fingerprint? fails E,
) -> Bool {
  @sighting(name, look) is :found(found) and found == recorded
}

// Stops at the first mismatch, since a task may have chosen its later inputs by its earlier ones.
pub fn Survey.matches<E>(
  edit self,
  contents: Contents,
  look: fn(Str) -> Fingerprint? fails E,
) -> Bool {
  claim if (old self).agrees_with(look) {
    @agrees_with(look) and result == finds_all(look, contents)
  }

  for name, recorded in contents {
    if not @has(name, recorded, look) { return false }
  }

  true
}

// Lists every mismatch, in the order of `contents`.
pub fn Survey.mismatches<E>(
  edit self,
  contents: Contents,
  look: fn(Str) -> Fingerprint? fails E,
) -> List<Mismatch> {
  spec was_right = (old self).agrees_with(look)

  claim if was_right {
    @agrees_with(look) and result.is_empty() == finds_all(look, contents)
  }

  claim if was_right {
    every mismatch in result { is_mismatch_of(mismatch, contents, look) }
  }

  claim if was_right {
    every name, recorded in contents {
      finds(look, name, recorded) or any mismatch in result { mismatch.name() == name }
    }
  }

  var mismatches = List<Mismatch>()
  for name, recorded in contents {
    match @sighting(name, look) {
      :found(found) => if found != recorded {
        mismatches.push(:changed(Change { name, recorded, found }))
      }
      :failed => mismatches.push(:unchecked(name))
    }
  }

  mismatches
}
