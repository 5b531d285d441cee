// Carries what's known about circles of numbers over to loops of rules.
part of recipients

proof fn no_loop_is_missed(
  rules: Rules,
  nodes: List<Step>,
  edges: List<List<Int>>,
  found: [List<Int>],
  loops: [Loop],
  path: [Step],
) {
  require edges.size == nodes.size, circles.misses_none(edges, found), is_loop(rules, nodes, path)
  require every from, step in nodes {
    every to, next in nodes {
      if just_passes(rules, step, next) { edges[from].has(to) }
    }
  }

  require every node, step in nodes {
    if circles.is_listed(found, node) { is_reported(loops, step) }
  }

  claim any step in path { is_reported(loops, step) }

  numbers = range_list(0, nodes.size).filter(node => path.has(nodes[node]))
  prove every node, step in nodes { numbers.has(node) == path.has(step) }
  prove every i, step in path {
    any next in path { just_passes(rules, step, next) }
  } by {
    prove just_passes(rules, step, path[if i + 1 < path.size { i + 1 } else { 0 }])
  }

  prove nodes.has(path[0])
  prove every node in numbers {
    any target in edges[node] { numbers.has(target) }
  } by {
    prove path.has(nodes[node])
    if path.first_where(next => just_passes(rules, nodes[node], next)) is some(next)
        and nodes.find(next) is some(target) {
      prove edges[node].has(target) and numbers.has(target)
    }
  }

  prove circles.is_endless(edges, numbers)
  meets_a_circle(edges, found, numbers)
}

// Different numbers stand for different steps.
proof fn loops_stay_apart(nodes: List<Step>, found: [List<Int>], loops: [Loop]) {
  require nodes.all_distinct(step => step), circles.are_apart(found), loops.size == found.size
  require every i, circle in found {
    loops[i].path.size == circle.size
      and every at, node in circle { 0 <= node < nodes.size and loops[i].path[at] == nodes[node] }
  }

  claim are_loops_apart(loops)
}

// A walk that meets no circle has to stop somewhere.
proof fn some_node_is_an_end(edges: List<List<Int>>, found: [List<Int>]) {
  require circles.is_graph(edges), circles.misses_none(edges, found)

  claim if found.is_empty() and edges.size > 0 {
    any targets in edges { targets.is_empty() }
  }

  everything = range_list(0, edges.size)
  if found.is_empty() and edges.size > 0 and every targets in edges { targets.size > 0 } {
    prove every targets in edges { everything.has(targets[0]) } by {
      prove everything[targets[0]] == targets[0]
    }

    prove circles.is_endless(edges, everything)
    meets_a_circle(edges, found, everything)
  }
}

proof fn meets_a_circle(edges: List<List<Int>>, found: [List<Int>], nodes: List<Int>) {
  require circles.misses_none(edges, found), circles.is_endless(edges, nodes)

  claim any node in nodes { circles.is_listed(found, node) }
}
