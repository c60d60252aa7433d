import ./helpers { change, contents, look_in }

fn changes(recorded: Str, world: Str) -> List<Change> {
  changes_to(contents(recorded), name => look_in(world, name))
}

expect changes("a=1 b", "a=1 c=3").is_empty()
expect changes("a=1 b=2", "a=9") == [change("a", "1", "9"), change("b", "2", none)]

test "an empty fingerprint isn't the same as being absent" {
  expect changes("a", "a=") == [change("a", none, "")]
  expect changes("a=", "") == [change("a", "", none)]
}

test "a change says what happened" {
  expect changes("a=1 b=2 c", "a=9 c=3").map(it => "{it}")
    == ["a changed", "b is gone", "c appeared"]
}

test "a name is looked at once, and not at all after a difference" {
  var survey = Survey.new(), asked = List<Text>()
  for recorded in ["a=1 b c=2 d=4", "c=1 e=5", "b a=1"] {
    is_match = survey.matches(contents(recorded), name => {
      asked.push(name)
      look_in("a=1 c=3", name)
    })

    expect is_match == (recorded == "b a=1")
  }

  expect asked == ["a", "b", "c"]
}

test "a name that couldn't be checked matches nothing, and isn't looked at again" {
  var survey = Survey.new(), looks = 0
  for recorded in ["a=1", "a", "a="] {
    mismatches = survey.mismatches(contents(recorded), name => {
      looks += 1
      look_in("a=?", name)
    })

    expect mismatches == [:unchecked("a")]
    expect not survey.matches(contents(recorded), name => look_in(recorded, name))
  }

  expect looks == 1
}
