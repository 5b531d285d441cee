test "a circle is given in order, without the path that leads to it" {
  expect find_circles([[1], [2], [3], [1]]) == [[1, 2, 3]]
  expect find_circles([[0]]) == [[0]]
}

test "two routes to one node aren't a circle" {
  expect find_circles([[1, 2], [3], [3], []]).is_empty()
  expect find_circles([]).is_empty()
}

test "separate circles are all found, even behind another" {
  expect find_circles([[1], [0, 2], [3], [2], [4]]) == [[0, 1], [2, 3], [4]]
}

test "a circle can be very long" {
  size = 100_000
  circles = find_circles(List.filled_by(size, node => [(node + 1) % size]))
  expect circles == [List.filled_by(size, node => node)]
}

test "in every graph of four nodes, the circles are real and none is left without them" {
  for bits in 0..1 << 16 {
    edges =
      List.filled_by(4, from => [0, 1, 2, 3].filter(to => ((bits >> (4 * from + to)) & 1) == 1))
    var left = Set.of([0, 1, 2, 3])
    for circle in find_circles(edges) {
      for i, node in circle {
        expect left.swap_remove(node)
        expect edges[node].has(circle[(i + 1) % circle.size])
      }
    }

    // Taking away dead ends over and over empties a graph only if it has no circle.
    for _ in 0..4 {
      left = left.filter(node => edges[node].any(target => left.has(target)))
    }

    expect left.is_empty()
  }
}
