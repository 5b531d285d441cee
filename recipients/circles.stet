// Finds circles in a graph whose nodes are numbered from 0.
part proofs/circles

// How far the search has got with a node. `on_path` holds its position in the path.
type Mark = unseen | on_path(Size) | finished

pub spec fn is_graph(edges: [List<Int>]) -> Bool {
  every targets in edges {
    every target in targets { 0 <= target < edges.size }
  }
}

// Whether each node leads to the next.
pub spec fn is_path(edges: [List<Int>], nodes: [Int]) -> Bool {
  (every node in nodes { 0 <= node < edges.size })
    and every i in 1..nodes.size { edges[nodes[i - 1]].has(nodes[i]) }
}

pub spec fn is_circle(edges: [List<Int>], nodes: [Int]) -> Bool {
  nodes.size > 0 and is_path(edges, nodes) and edges[nodes[nodes.size - 1]].has(nodes[0])
}

// Whether a walk could stay among these nodes forever, as it can on a circle.
pub spec fn is_endless(edges: [List<Int>], nodes: [Int]) -> Bool {
  nodes.size > 0 and every node in nodes {
    0 <= node < edges.size and any target in edges[node] { nodes.has(target) }
  }
}

pub spec fn is_listed(circles: [List<Int>], node: Int) -> Bool {
  any circle in circles { circle.has(node) }
}

// Whether no node is listed twice, in one circle or in two.
pub spec fn are_apart(circles: [List<Int>]) -> Bool {
  every i, circle in circles {
    circle.all_distinct(node => node) and every j in 0..i {
      every node in circle { not circles[j].has(node) }
    }
  }
}

pub spec fn misses_none(edges: [List<Int>], circles: [List<Int>]) -> Bool {
  every nodes: List<Int> {
    if is_endless(edges, nodes) {
      any node in nodes { is_listed(circles, node) }
    }
  }
}

// Returns circles that share no node, such that every other circle touches one of them. Listing
// them all could take exponential time, and this takes linear time. `edges` has each node's
// successors.
pub fn find_circles(edges: [List<Int>]) -> List<List<Int>> {
  // As a `proved require`, this can't be proved in a project that adds the library.
  require edges.all(targets => targets.all(target => 0 <= target < edges.size))

  claim every circle in result { is_circle(edges, circle) }
  claim are_apart(result)
  claim every nodes: List<Int> {
    if is_endless(edges, nodes) {
      any node in nodes { is_listed(result, node) }
    }
  }

  claim never panics
  claim terminates

  var circles = List<List<Int>>()
  var marks = List.filled(edges.size, Mark.unseen)

  // For each node, how many of its edges are known to lead to finished nodes.
  var edges_done = List.filled(edges.size, 0)

  // Nodes are ranked as they finish, so edges lead to lower ranks except from a listed circle.
  spec var ranks = edges.map(_ => 0)
  spec var top_rank = 0

  // The search is depth first, and keeps its own stack so that a long chain can't overflow one.
  var path = List<Int>()
  for root in 0..edges.size {
    invariant path.is_empty() and marks.size == edges.size and is_marked(marks, path)
    invariant every node in 0..root { marks[node] is :finished }
    invariant are_edges_done(edges, marks, edges_done)
    invariant is_ranked(edges, marks, circles, ranks)
    invariant top_rank >= 0 and every rank in ranks { rank <= top_rank }
    invariant every circle in circles { is_circle(edges, circle) }
    invariant are_apart(circles) and are_finished(marks, circles)

    if marks[root] is not :unseen { continue }
    marks[root] = :on_path(0)
    path.push(root)
    while path.last() is some(node) {
      invariant is_path(edges, path) and marks.size == edges.size and is_marked(marks, path)
      invariant every earlier in 0..=root { marks[earlier] is not :unseen }
      invariant are_edges_done(edges, marks, edges_done)
      invariant is_ranked(edges, marks, circles, ranks)
      invariant top_rank >= 0 and every rank in ranks { rank <= top_rank }
      invariant every circle in circles { is_circle(edges, circle) }
      invariant are_apart(circles) and are_finished(marks, circles)
      decreases (
        marks.count(mark => mark is :unseen),
        path.size,
        edges_left(edges, edges_done, path),
      )

      if edges_done[node] == edges[node].size {
        spec top_rank += 1
        spec ranks = ranks.with_item_at(node, top_rank)
        marks[node] = :finished
        _ = path.pop()
        continue
      }

      target = edges[node][edges_done[node]]
      match marks[target] {
        :finished => edges_done[node] += 1
        :unseen => {
          marks[target] = :on_path(path.size)
          path.push(target)
        }
        :on_path(position) => {
          circle = path.split_off(position)
          finish_all(edit marks, circle)
          circles.push(circle)
        }
      }
    }
  }

  prove every nodes: List<Int> {
    if is_endless(edges, nodes) {
      any node in nodes { is_listed(circles, node) }
    }
  } by {
    ranks_run_out(edges, circles, ranks, nodes, nodes[0])
  }

  circles
}

fn finish_all(edit marks: List<Mark>, nodes: [Int]) {
  require nodes.all(node => 0 <= node < marks.size)

  claim marks.size == (old marks).size
  claim every node, mark in marks {
    mark == if nodes.has(node) { :finished } else { (old marks)[node] }
  }

  claim marks.count(mark => mark is :unseen) <= (old marks).count(mark => mark is :unseen)

  for node in nodes { marks[node] = :finished }
}
