// Finds circles in a graph whose nodes are numbered from 0.

// How far the search has got with a node. `on_path` holds its position in the path.
type Mark = unseen | on_path(Size) | finished

// Whether each node leads to the next and the last leads to the first, with none repeated.
pub spec fn is_circle(edges: [List<Int>], nodes: [Int]) -> Bool {
  nodes.size > 0
    and (every node in nodes { 0 <= node < edges.size })
    and (every i in 1..nodes.size { edges[nodes[i - 1]].has(nodes[i]) })
    and edges[nodes[nodes.size - 1]].has(nodes[0])
}

// Returns circles that share no node, such that every other circle touches one of them. Listing
// them all could take exponential time, and this takes linear time. `edges` has each node's
// successors.
pub fn find_circles(edges: [List<Int>]) -> List<List<Int>> {
  require every targets in edges {
    every target in targets { 0 <= target < edges.size }
  }

  var circles = List<List<Int>>()
  var marks = List.filled(edges.size, Mark.unseen)

  // For each node, how many of its edges are known to lead to finished nodes.
  var edges_done = List.filled(edges.size, 0)

  // The search is depth first, and keeps its own stack so that a long chain can't overflow one.
  var path = List<Int>()
  for root in 0..edges.size {
    if marks[root] is not :unseen { continue }
    marks[root] = :on_path(0)
    path.push(root)
    while path.last() is some(node) {
      if edges_done[node] == edges[node].size {
        marks[node] = :finished
        _ = path.pop()
        continue
      }

      target = edges[node][edges_done[node]]
      match marks[target] {
        :finished => edges_done[node] += 1
        :unseen => {
          marks[target] = :on_path(path.size)
          path.push(target)
        }
        :on_path(position) => {
          circle = path.split_off(position)
          for member in circle { marks[member] = :finished }
          circles.push(circle)
        }
      }
    }
  }

  circles
}
