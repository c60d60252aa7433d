// What one run of a task read and wrote, and how that compares with what's there now.
import bytes { Bytes }

// A short value that identifies content, such as a hash. Fingerprints are only compared for
// equality.
pub type Fingerprint = Text

// Fingerprints by name. A name whose value is none was found to be absent, which is as much a fact
// about it as any fingerprint.
pub type Contents = Map<Text, Fingerprint?>

// One run that went well. Its inputs are in the order in which they were first read.
pub data Trace { recipe: Fingerprint, inputs: Contents, outputs: Contents }

// Something that isn't as it was recorded. In either field, none means absent.
pub data Change { name: Text, recorded: Fingerprint?, found: Fingerprint? }

pub Change is Bytes

pub Change is Shown {
  fn text(self) -> Text {
    verb = if @recorded is none {
      "appeared"
    } else if @found is none {
      "is gone"
    } else {
      "changed"
    }

    "{@name} {verb}"
  }
}

// Remembers the caller's answers during one decision. Traces share most of their names and a
// fingerprint may be costly, so each name is looked at only when it's needed, and only once.
pub type Survey { seen: Contents }

pub fn Survey.new() -> Survey { Survey { seen: Map() } }

fn Survey.fingerprint<E>(
  edit self,
  name: Str,
  look: fn(Str) -> Fingerprint? fails E,
) -> Fingerprint? fails E {
  if @seen.get(name) is some(known) { return known }
  found = look(name)
  @seen[name] = found
  found
}

// Stops at the first difference, since a task may have chosen its later inputs by its earlier ones.
pub fn Survey.matches<E>(
  edit self,
  contents: Contents,
  look: fn(Str) -> Fingerprint? fails E,
) -> Bool fails E {
  for name, recorded in contents {
    if @fingerprint(name, look) != recorded { return false }
  }

  true
}

// Lists every difference, in the order of `contents`.
pub fn Survey.changes<E>(
  edit self,
  contents: Contents,
  look: fn(Str) -> Fingerprint? fails E,
) -> List<Change> fails E {
  var changes = List<Change>()
  for name, recorded in contents {
    found = @fingerprint(name, look)
    if found != recorded { changes.push(Change { name, recorded, found }) }
  }

  changes
}
