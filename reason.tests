import ./helpers { change }

expect explain([:no_trace, :last_run(:failed)]) == "no run of it is recorded; its last run failed"

expect explain([:recipe_changed, :input_changed(change("a", none, "1"))])
  == "its recipe changed; input a appeared"

expect explain([:output_lost(change("out", "1", none))])
  == "output out isn't as recorded, and there's no copy to restore"

expect explain([:last_run(:inputs_changed([change("a", "1", "2"), change("b", "1", none)]))])
  == "during its last run, a changed and b is gone"

expect explain([:forced, :last_run(:unfinished)]) == "it was forced; its last run didn't finish"

test "an explanation stays on one line, whatever a name holds" {
  odd = change("a{each("\n", "\r", "\u{1b}", "\u{2028}")}é", "1", "2")
  expect explain([:input_changed(odd), :output_lost(odd), :last_run(:inputs_changed([odd]))])
    == "input a\u{fffd}é changed; output a\u{fffd}é isn't as recorded, and there's no copy to restore; "
      + "during its last run, a\u{fffd}é changed"
  expect explain([:unchecked(odd.name)]) == "a\u{fffd}é couldn't be checked"
}
