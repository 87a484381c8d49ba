// The people in a network whose nodes are numbers.

import ./cascade { Node }

// The number of people who hear when a node does.
pub type NodeSize = u32 where it <= 1_000_000_000

// People are numbered from 0, one node after another. So the node of a random person is a random
// node in exact proportion to its size.
pub type Audience {
  pub readonly sizes: [NodeSize],
  pub readonly people: Int,
  // For each node, the number of people in it and those before it. It's left empty if every size is
  // 1, since each person then has their node's number.
  ends: List<Int>,
}
  claim @sizes.size < 1 << 32
  claim @people == @sizes.sum() and @people >= 0
  claim if @ends.is_empty() {
    every size in @sizes { size == 1 }
  } else {
    @ends.size == @sizes.size and every node, end in @ends { end == @sizes[..=node].sum() }
  }

pub fn Audience.of(sizes: [NodeSize]) -> Audience {
  proved require sizes.size < 1 << 32
  claim never panics
  claim terminates
  claim result.sizes == sizes

  if sizes.all(size => size == 1) { return Audience { sizes, people: sizes.size, ends: [] } }

  var people = 0, ends = List<Int>()
  ends.reserve(sizes.size)
  for size in sizes {
    people += size
    ends.push(people)
  }

  Audience { sizes, people, ends }
}

// Returns the node that a person is in.
pub fn Audience.node_of(self, person: Int) -> Node {
  proved require 0 <= person < @people
  claim is_in(person, result, @sizes)

  if @ends.is_empty() { return Node(person) }
  Node(@ends.partition_point(end => end <= person))
}

// The claims are written in terms of this definition, which is never compiled.

// Whether a person is one of the node's own, who come after those of all the earlier nodes.
pub spec fn is_in(person: Int, node: Int, sizes: [NodeSize]) -> Bool {
  0 <= node < sizes.size and sizes[..node].sum() <= person < sizes[..node].sum() + sizes[node]
}
