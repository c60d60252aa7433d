// This file is only here for its proofs, and the package's users can't import it. A function that
// takes a closure is proved for those that it's given, so these give it one for any world at all.
import ./remembered { Decision, Record }
import ./trace { Fingerprint }

pub data World { present: Map<Text, Fingerprint>, unreadable: Set<Text>, copies: Set<(Text, Text)> }
pub data Unreadable {}

fn World.look(self, name: Str) -> Fingerprint? {
  if @unreadable.has(name) { fail Unreadable {} }
  @present.get(name)
}

fn World.has_copy(self, name: Str, fingerprint: Str) -> Bool { @copies.has((name, fingerprint)) }

pub fn decide_in(world: World, edit record: Record, task: Str, recipe: Str) -> Decision {
  record.decide(task, recipe, name => world.look(name), (name, it) => world.has_copy(name, it))
}

pub fn preview_in(world: World, record: Record, task: Str, recipe: Str) -> Decision {
  record.preview(task, recipe, name => world.look(name), (name, it) => world.has_copy(name, it))
}
