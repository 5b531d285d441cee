// Finds the loops among the steps that mail reaches.
part of recipients

// A circle of rules on which nobody keeps a copy. Each sends to the next, and the last to the
// first.
pub data Loop { path: List<Step> } where not path.is_empty()

pub Loop is Shown {
  fn text(self) -> Text { (@path + [@path[0]]).map(step => "{step}").join(" -> ") }
}

fn Walk.loops(self) -> List<Loop> {
  spec nodes = @steps.keys()

  claim never panics
  claim are_loops_of(@rules, nodes, result)
  claim are_loops_apart(result)
  claim if result.is_empty() and @steps.size > 0 {
    any step, _ in @steps {
      @rules.keeps_copy(step) or @rules.next_steps(step).is_empty()
    }
  }

  prove every from, step in nodes {
    every to, next in nodes { @passes_to[from].has(to) == just_passes(@rules, step, next) }
  }

  found = circles.find_circles(@passes_to)
  prove every circle in found {
    circle.size > 0 and every node in circle { 0 <= node < nodes.size }
  }

  loops = found.map(circle => Loop { path: circle.map(node => @steps.key_at(node)) })
  prove every path: List<Step> {
    if is_loop(@rules, nodes, path) {
      any step in path { is_reported(loops, step) }
    }
  } by {
    no_loop_is_missed(@rules, nodes, @passes_to, found, loops, path)
  }

  proof loops_stay_apart(nodes, found, loops)
  proof some_node_is_an_end(@passes_to, found)
  loops
}
