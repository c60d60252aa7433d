// Short ways to write what the tests expect.
import ./trace { Change, Contents, Fingerprint, Trace }

// Reads "a=1 b" as a with the fingerprint 1, and b absent.
pub fn contents(text: Str) -> Contents {
  var contents = Contents()
  for word in text.words() {
    (name, fingerprint) = word.cut('=')
    contents[name] = fingerprint
  }

  contents
}

pub data Unreadable {}

// Looks a name up in a world that's written as for `contents`. It fails on a if that has "a=?".
pub fn look_in(world: Str, name: Str) -> Fingerprint? {
  found = try contents(world).get(name)
  if found == "?" { fail Unreadable {} }
  found
}

// Reads "a=1 a=2" as two copies of a.
pub fn has_copy_in(copies: Str, name: Str, fingerprint: Str) -> Bool {
  copies.words().has("{name}={fingerprint}")
}

pub fn change(name: Str, recorded: Str?, found: Str?) -> Change { Change { name, recorded, found } }

pub fn trace_of(recipe: Str, inputs: Str, outputs: Str) -> Trace {
  Trace { recipe, inputs: contents(inputs), outputs: contents(outputs) }
}
