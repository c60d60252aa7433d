// Why a task has to run.
import bytes { Bytes }
import printf { replace_control_chars }
import ./trace { Change }

// How a run ended, if it didn't leave a trace.
pub type Setback = unfinished | failed | inputs_changed(List<Change>)

// A changed recipe or input is measured against the trace that the task used most recently.
pub type Reason =
  | no_trace
  | recipe_changed
  | input_changed(Change)
  | output_lost(Change)  // A trace would do, but this output differs and the caller has no copy.
  | last_run(Setback)
  | forced
  | unchecked(Text)  // `look` failed on this input, or on this output of a trace that would do.

pub type Reasons = List<Reason> where not it.is_empty()

pub Reason is Bytes

pub Reason is Shown {
  fn text(self) -> Text {
    match self {
      :no_trace => "no run of it is recorded"
      :recipe_changed => "its recipe changed"
      :input_changed(change) => "input {change}"
      :output_lost(change) => {
        name = replace_control_chars(change.name)
        "output {name} isn't as recorded, and there's no copy to restore"
      }
      :last_run(:unfinished) => "its last run didn't finish"
      :last_run(:failed) => "its last run failed"
      :last_run(:inputs_changed(changes)) => {
        "during its last run, {changes.map(change => "{change}").join(" and ")}"
      }
      :forced => "it was forced"
      :unchecked(name) => "{replace_control_chars(name)} couldn't be checked"
    }
  }
}

// Puts the reasons on one line, for a person to read.
pub fn explain(reasons: [Reason]) -> Text { reasons.map(reason => "{reason}").join("; ") }
