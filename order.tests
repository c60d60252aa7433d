// Reads "a b>c" as a task that reads a and b, and writes c.
fn footprint(text: Str) -> Footprint {
  (reads, writes) = text.cut('>')
  Footprint {
    reads: reads.words().map(name => "{name}"),
    writes: Set.of((writes else "").words().map(name => "{name}")),
  }
}

// Gives the tasks' positions, with a + between those of a cycle.
fn order(tasks: [Str]) -> Text {
  groups = groups_of(tasks.map(footprint))
  groups.map(group => group.map(task => "{task}").join("+")).join(" ")
}

expect order([]) == ""
expect order(["a>x", "b>y", ">"]) == "0 1 2"

test "a task's needs come just before it, in listed order and not as it read them" {
  expect order(["y x>", ">other", ">x", ">y"]) == "2 3 0 1"
  expect order(["x y>", "z>x", ">y", ">z"]) == "3 1 2 0"
}

test "a task needs every writer of a name" {
  expect order(["x y>", ">x", ">y", ">x", ">y"]) == "1 2 3 4 0"
}

test "a task that reads its own output is no cycle, but needs that name's other writers" {
  expect order(["x>x"]) == "0"
  expect order(["x>x", ">x"]) == "1 0"
  expect order(["x>x", "x>x"]) == "0+1"
}

test "a cycle is placed in listed order, as soon as any of its tasks is due" {
  expect order(["a>b", ">other", "c>a", "b>c"]) == "0+2+3 1"
  expect order(["x b>", "b>a", ">x", "a>b"]) == "2 1+3 0"
  expect order(["x a>", "b>a", ">x", "a>b"]) == "1+3 2 0"
}

test "what a cycle's tasks need comes before them all, in listed order" {
  expect order(["b y>a", "a x>b", ">x", ">y"]) == "2 3 0+1"
  expect order(["b>a", "a c>b", "d>c", "c>d"]) == "2+3 0+1"
}

test "the check refuses a need that comes later, unless it's in the same group" {
  tasks = ["x>", "y>", ">z", ">w x"].map(footprint)
  expect is_in_order([[3], [0], [1], [2]], tasks) and is_in_order([[2], [0, 1, 3]], tasks)
  expect not is_in_order([[0], [1], [2], [3]], tasks) and not is_in_order([[1, 0], [2, 3]], tasks)
}

test "the check refuses a task that's missing, repeated or unknown" {
  tasks = [">", ">"].map(footprint)
  expect not is_in_order([[0]], tasks)
  expect not is_in_order([[0], [1], [each(0, 2)]], tasks)
}
