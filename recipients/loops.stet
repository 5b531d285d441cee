// Finds the loops among the steps that mail reaches.
part of recipients

// A circle of rules on which nobody keeps a copy. Each sends to the next, and the last to the
// first.
pub data Loop { path: List<Step> } where not path.is_empty()

pub Loop is Shown {
  fn text(self) -> Text { (@path + [@path[0]]).map(step => "{step}").join(" -> ") }
}

fn loops_among(rules: Rules, steps: Reached) -> List<Loop> {
  spec is_whole = is_whole_walk(rules, steps)

  claim never panics
  claim if is_whole { are_loops_of(rules, steps.keys(), result) }
  claim are_loops_apart(result)
  claim if is_whole and result.is_empty() and steps.size > 0 {
    any step, _ in steps { rules.keeps_copy(step) or rules.next_steps(step).is_empty() }
  }

  nodes = steps.keys()
  edges = nodes.map(step => passing_edges(rules, steps, step))
  found = circles.find_circles(edges)
  prove every circle in found {
    circle.size > 0 and every node in circle { 0 <= node < nodes.size }
  }

  loops = found.map(circle => Loop { path: circle.map(node => nodes[node]) })
  prove every path: List<Step> {
    if is_whole and is_loop(rules, nodes, path) {
      any step in path { is_reported(loops, step) }
    }
  } by {
    no_loop_is_missed(rules, nodes, edges, found, loops, path)
  }

  proof loops_stay_apart(nodes, found, loops)
  proof some_node_is_an_end(edges, found)
  loops
}

// Returns the positions in `steps` that a step just passes mail to. A mailbox that keeps a copy has
// none, so no circle through it counts as a loop.
fn passing_edges(rules: Rules, steps: Reached, step: Step) -> List<Int> {
  spec is_whole = is_whole_walk(rules, steps) and steps.has(step)
  spec nexts = rules.next_steps(step)

  claim every node in result { 0 <= node < steps.size }
  claim if is_whole {
    every node, next in steps.keys() { result.has(node) == just_passes(rules, step, next) }
  }

  claim if is_whole {
    result.is_empty() == (rules.keeps_copy(step) or nexts.is_empty())
  }

  written_steps = rules.written_steps(step)
  if step is :forward(name) and written_steps.has(:mailbox(name)) { return [] }
  var edges = List<Int>()
  edges.reserve(written_steps.size)
  for i, written in written_steps {
    invariant every node in edges { 0 <= node < steps.size }
    invariant if is_whole {
      edges.size == i and every j, node in edges { steps.keys()[node] == nexts[j] }
    }

    // A step that wasn't reached is a rule that has lapsed.
    position = steps.position(written)
      else steps.position(rule_set.next_match(rules.targets_of(step)[i], written))
    prove if is_whole { steps.has(nexts[i]) and position == steps.position(nexts[i]) }
    if position is some(node) { edges.push(node) }
  }

  edges
}
