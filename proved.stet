// This module is only here for its proofs, and the package's users can't import it. A function that
// takes a closure is proved for those that it's given, so these give it one for any world at all.
// This file has what the parts share. The rules that they cite are in NOTES.md.

part proved/deciding, proved/running, proved/leftovers, proved/planning, proved/pins, proved/saving

import ./choice {
  is_borne_out, is_complete, is_first_repeated, is_repeated, is_restorable, is_up_to_date, restores,
}
import ./remembered {
  Action, Decision, Leftovers, Outcome, Plan, Reason, Reasons, Record, RepeatedTask, Run, Step,
  Task,
}
import ./trace { Change, Contents, Fingerprint, Trace, is_same_run }

pub data World {
  present: Map<Text, Fingerprint>,
  unreadable: Set<Text>,
  copies: Set<(Text, Text)>,
  unreadable_copies: Set<(Text, Text)>,
}

pub data Unreadable {}

fn World.look(self, name: Str) -> Fingerprint? {
  if @unreadable.has(name) { fail Unreadable {} }
  @present.get(name)
}

fn World.has_copy(self, name: Str, fingerprint: Str) -> Bool {
  if @unreadable_copies.has((name, fingerprint)) { fail Unreadable {} }
  @copies.has((name, fingerprint))
}

spec fn World.holds(self, contents: Contents) -> Bool {
  every name, recorded in contents { not @unreadable.has(name) and @present.get(name) == recorded }
}

pub data Report { is_write: Bool, name: Text, fingerprint: Fingerprint? }

fn pass_on(report: Report, edit run: Run) {
  if report.is_write {
    run.wrote(report.name, report.fingerprint)
  } else {
    run.read(report.name, report.fingerprint)
  }
}
