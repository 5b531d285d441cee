// What holds during the search for circles, and why it misses none.
part of circles

// The path and the marks agree.
spec fn is_marked(marks: [Mark], path: [Int]) -> Bool {
  (every i, node in path {
    0 <= node < marks.size and marks[node] is :on_path(at) and at == i
  })
    and every node, mark in marks {
      if mark is :on_path(at) { at < path.size and path[at] == node }
    }
}

spec fn are_edges_done(edges: [List<Int>], marks: [Mark], edges_done: [Int]) -> Bool {
  edges_done.size == edges.size and every node, done in edges_done {
    0 <= done <= edges[node].size and every i in 0..done { is_finished(marks, edges[node][i]) }
  }
}

spec fn is_finished(marks: [Mark], node: Int) -> Bool {
  0 <= node < marks.size and marks[node] is :finished
}

spec fn are_finished(marks: [Mark], circles: [List<Int>]) -> Bool {
  every circle in circles {
    every node in circle { is_finished(marks, node) }
  }
}

spec fn is_ranked(edges: [List<Int>], marks: [Mark], circles: [List<Int>], ranks: [Int]) -> Bool {
  ranks.size == edges.size
    and marks.size == edges.size
    and (every rank in ranks { rank >= 0 })
    and every node, targets in edges {
      if is_finished(marks, node) and not is_listed(circles, node) {
        every target in targets { is_finished(marks, target) and ranks[target] < ranks[node] }
      }
    }
}

// How many edges are left to follow from the end of the path.
spec fn edges_left(edges: [List<Int>], edges_done: [Int], path: [Int]) -> Int {
  node = path.last() else return 0
  if 0 <= node < edges.size and node < edges_done.size {
    edges[node].size - edges_done[node]
  } else {
    0
  }
}

// Ranks can't fall forever, so an endless walk from `start` has to meet a listed circle.
proof fn ranks_run_out(
  edges: [List<Int>],
  circles: [List<Int>],
  ranks: [Int],
  nodes: [Int],
  start: Int,
) {
  require is_graph(edges), is_endless(edges, nodes), nodes.has(start)
  require ranks.size == edges.size, every rank in ranks { rank >= 0 }
  require every node, targets in edges {
    is_listed(circles, node) or every target in targets { ranks[target] < ranks[node] }
  }

  claim any node in nodes { is_listed(circles, node) }
  decreases ranks[start]

  if not is_listed(circles, start)
      and edges[start].first_where(target => nodes.has(target)) is some(next) {
    ranks_run_out(edges, circles, ranks, nodes, next)
  }
}
