type Small = u32 where it <= 9

// The plain version lists each person's node.
fn plain_nodes(sizes: [NodeSize]) -> List<Node> {
  var nodes = List<Node>()
  for node, size in sizes { nodes.grow_by(size, Node(node)) }
  nodes
}

test "each node has just as many people as its size" (small: List<Small>) {
  sizes = small.map(size => NodeSize(size))
  audience = Audience.of(sizes)
  expect List.filled_by(audience.people, person => audience.node_of(person)) == plain_nodes(sizes)
}

test "a node's first and last people are its own, whatever the sizes" (sizes: List<NodeSize>) {
  audience = Audience.of(sizes)
  var first = 0
  for node, size in sizes {
    if size > 0 {
      expect audience.node_of(first) == node and audience.node_of(first + size - 1) == node
    }

    first += size
  }

  expect audience.people == first
}

test "as many people as nodes doesn't mean one in each" {
  sizes: List<NodeSize> = [0, 2, 1]
  audience = Audience.of(sizes)
  expect List.filled_by(3, person => audience.node_of(person)) == [1, 1, 2]
}

test "everyone is found among many signposts, past long runs of empty nodes and one huge node" {
  (gap, huge) = (each(1, 7, 100), each(0, 5, 20_000))
  sizes =
    List.filled_by(500, n => NodeSize(if n == 250 { huge } else { Int(n % gap == 0) * n % 13 }))
  audience = Audience.of(sizes)
  expect List.filled_by(audience.people, person => audience.node_of(person)) == plain_nodes(sizes)
}
