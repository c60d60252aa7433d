// Puts tasks in order by what they read and write. A task is known by its position in the list.
import graph { Components, Graph }

// A task needs each other task that writes something that it reads.
pub data Footprint { reads: List<Text>, writes: Set<Text> }

// The tasks in turn, and the cycles among them in the same order.
pub data Order { turns: List<Size>, cycles: List<List<Size>> }

pub spec fn needs(tasks: [Footprint], reader: Size, writer: Size) -> Bool {
  reader < tasks.size
    and writer < tasks.size
    and any name in tasks[reader].reads { tasks[writer].writes.has(name) }
}

// Says that no task comes before one that it needs, unless they share a cycle.
spec fn Order.puts_needs_first(self, tasks: [Footprint]) -> Bool {
  every later in 0..@turns.size {
    every at in 0..later {
      if needs(tasks, @turns[at], @turns[later]) {
        any cycle in @cycles { cycle.has(@turns[at]) and cycle.has(@turns[later]) }
      }
    }
  }
}

// The tasks are in listed order, except that before each come those that it needs, in listed order
// and by the same rule. A cycle counts as one task, and its own are in listed order.
pub fn order_of(tasks: [Footprint]) -> Order {
  claim every task in 0..tasks.size { result.turns.has(task) }
  claim result.puts_needs_first(tasks)

  groups = groups_of(tasks)
  if not is_in_order(groups, tasks) { panic("the tasks weren't put in order") }

  var so_far = Order { turns: [], cycles: [] }
  for at, group in groups {
    invariant every task: Size {
      so_far.turns.has(task) == any done in groups[..at] { done.has(task) }
    }

    // The check showed that no earlier task needs a new one, and the new ones share a cycle.
    invariant so_far.puts_needs_first(tasks)

    prove every reader in so_far.turns {
      every writer in group { not needs(tasks, reader, writer) }
    }

    so_far.turns.extend(group)
    if group.size > 1 { so_far.cycles.push(group) }
  }

  so_far
}

// Checks that each task is placed once, and that no group writes what an earlier one reads.
fn is_in_order(groups: [List<Size>], tasks: [Footprint]) -> Bool {
  claim if result {
    every task in 0..tasks.size {
      any group in groups { group.has(task) }
    }
  }

  claim if result {
    every at, group in groups {
      every earlier in groups[..at] {
        every reader in earlier {
          every writer in group { not needs(tasks, reader, writer) }
        }
      }
    }
  }

  var is_placed = List.filled(tasks.size, false), read_earlier = Set<Text>()
  for at, group in groups {
    invariant every earlier in groups[..at] {
      every task in earlier {
        task < tasks.size and every name in tasks[task].reads { read_earlier.has(name) }
      }
    }

    invariant every task in 0..tasks.size {
      if is_placed[task] {
        any earlier in groups[..at] { earlier.has(task) }
      }
    }

    for task in group {
      if task >= tasks.size
          or is_placed[task]
          or tasks[task].writes.any(name => read_earlier.has(name)) {
        return false
      }

      is_placed[task] = true
    }

    for task in group { read_earlier.extend(tasks[task].reads) }
  }

  not is_placed.has(false)
}

// The tasks that write each name, in listed order.
type Writers = Map<Text, Deque<Size>>

// Returns the order as groups, each of which is a cycle or a single task.
fn groups_of(tasks: [Footprint]) -> List<List<Size>> {
  var writers = Writers()
  for at, task in tasks {
    for name in task.writes { writers.get_or_insert(name, Deque()).push_back(at) }
  }

  reads = tasks.map(task => task.reads.filter_map(name => writers.position(name)))
  components = components_of(reads, writers)
  var unmet = List.filled(components.count, List<Size>())
  for task in 0..tasks.size { unmet[components.labels[task]].push(task) }

  var walk = Walk { reads, writers, components, unmet }
  for task in 0..tasks.size { walk.place(task) }
  walk.placed
}

// A task leads to the names that it reads, and a name to its writers. Linking the tasks directly
// would take an edge for each pair of them, if they all shared a name.
fn components_of(reads: [List<Int>], writers: Writers) -> Components {
  var links = Graph.of(reads, (edges, names) => edges.add_all(names.map(it => reads.size + it)))
  for _, tasks in writers {
    for task in tasks { links.add(task) }
    links.end_node()
  }

  links.strongly_connected_components()
}

// A search of the groups, depth first. It keeps its own stack, since a chain can be of any length.
type Walk {
  reads: List<List<Int>>,  // What each task reads, as positions in `writers`.
  writers: Writers,        // A task may be dropped from here once it has been met.
  components: Components,
  unmet: List<List<Size>>,  // Each component's tasks, until the search takes them.
  placed: List<List<Size>> = [],
}

// A group that's waiting for its needs to be placed, with a lead for each name that it reads.
type Visit { group: List<Size>, leads: Heap<Lead> }

// No unmet writer of this name is listed before `earliest`.
type Lead { name: Int, earliest: Size }

fn is_earlier(a: Lead, b: Lead) -> Bool { a.earliest < b.earliest }

fn Walk.has_met(self, task: Size) -> Bool { @unmet[@components.labels[task]].is_empty() }

// Places a task's group after all that it needs, unless it has its place already.
fn Walk.place(edit self, task: Size) {
  if @has_met(task) { return }
  var path: List<Visit> = [@meet(task)]
  while edit path.last() is some(visit) {
    if @next_need(edit visit.leads) is some(need) {
      path.push(@meet(need))
    } else {
      @placed.push(visit.group)
      path.pop()
    }
  }
}

fn Walk.meet(edit self, task: Size) -> Visit {
  group = replace(edit @unmet[@components.labels[task]], [])
  leads = group.flat_map(member => @reads[member].map(name => Lead { name, earliest: 0 }))
  Visit { group, leads: Heap.of(leads, is_earlier) }
}

// Returns the first task in the list that hasn't been met, and that writes one of these names.
fn Walk.next_need(edit self, edit leads: Heap<Lead>) -> Size? {
  while leads.pop(is_earlier) is some(lead) {
    writer = @first_unmet_writer(lead.name) else continue
    leads.push(Lead { ..lead, earliest: writer }, is_earlier)
    if writer == lead.earliest { return writer }
  }

  none
}

fn Walk.first_unmet_writer(edit self, name: Int) -> Size? {
  loop {
    writer = try @writers.value_at(name).first()
    if not @has_met(writer) { return writer }
    @writers.value_at(name).pop_front()
  }
}
