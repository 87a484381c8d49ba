// The people in a network whose nodes are numbers.

import ./cascade { Node }

// The number of people who hear when a node does.
pub type NodeSize = u32 where it <= 1_000_000_000

// A node, and the number of people in the nodes before it.
data Signpost { node: Node, people_before: Int }

// More signposts would shorten the search for a person, but fewer of them would fit in the cache.
const nodes_per_signpost = 8

// People are numbered from 0, one node after another. So the node of a random person is a random
// node in exact proportion to its size.
pub type Audience {
  pub readonly sizes: [NodeSize],
  pub readonly people: Int,
  // Signpost i points to the node of person `i * spacing`. There are none if every size is 1, since
  // each person then has their node's number.
  signposts: List<Signpost>,
  spacing: Int,
}
  claim @sizes.size < 1 << 32
  claim @people == @sizes.sum() and @people >= 0 and @spacing > 0
  claim @signposts.size * @spacing >= @people
    or (@signposts.is_empty() and every size in @sizes { size == 1 })
  claim are_signposts(@signposts, @spacing, @sizes)

pub fn Audience.of(sizes: [NodeSize]) -> Audience {
  proved require sizes.size < 1 << 32
  claim never panics
  claim terminates
  claim result.sizes == sizes

  if sizes.all(size => size == 1) {
    return Audience { sizes, people: sizes.size, signposts: [], spacing: 1 }
  }

  people = sizes.sum(size => Int(size))
  spacing = people / (sizes.size / nodes_per_signpost + 1) + 1
  var signposts = List<Signpost>(), people_before = 0
  for node, size in sizes {
    invariant people_before == sizes[..node].sum() and people_before <= signposts.size * spacing
    invariant are_signposts(signposts, spacing, sizes)

    while signposts.size * spacing < people_before + size {
      signposts.push(Signpost { node: Node(node), people_before })
    }

    people_before += size
  }

  Audience { sizes, people, signposts, spacing }
}

// Returns the node that a person is in. The signposts are evenly spaced among the people, so for a
// random person this passes only a few nodes on average, however uneven the sizes are. A binary
// search of a million nodes would take longer than the rest of a small sample.
pub fn Audience.node_of(self, person: Int) -> Node {
  proved require 0 <= person < @people
  claim is_in(person, result, @sizes)

  if @signposts.is_empty() { return Node(person) }
  post = @signposts[person / @spacing]
  var node = post.node, to_pass = person - post.people_before
  while to_pass >= @sizes[node] {
    to_pass -= @sizes[node]
    node += 1
  }

  node
}

// Each node has just as many of the people as its size, so one of size 0 has none.
pub proof fn shares_are_exact(sizes: [NodeSize], node: Int) {
  require 0 <= node < sizes.size

  claim range_list(0, sizes.sum()).count(person => is_in(person, node, sizes)) == sizes[node]

  // Its people are one run, with none before it and none after.
  spec first = sizes[..node].sum()
  spec end = first + sizes[node]
  prove 0 <= first and end <= sizes.sum()
  prove range_list(0, first).count(person => is_in(person, node, sizes)) == 0
  prove range_list(first, end).count(person => is_in(person, node, sizes)) == sizes[node]
  prove range_list(end, sizes.sum()).count(person => is_in(person, node, sizes)) == 0
}

// Nobody is in two nodes, so `node_of` has only one answer that it can give.
pub proof fn nobody_is_shared(sizes: [NodeSize], person: Int, node: Int, other: Int) {
  require is_in(person, node, sizes) and is_in(person, other, sizes)

  claim node == other
}

// The claims are written in terms of these definitions, which are never compiled.

// Whether a person is one of the node's own, who come after those of all the earlier nodes.
pub spec fn is_in(person: Int, node: Int, sizes: [NodeSize]) -> Bool {
  0 <= node < sizes.size and sizes[..node].sum() <= person < sizes[..node].sum() + sizes[node]
}

// Whether each signpost's count is right, and it doesn't point past its person.
spec fn are_signposts(signposts: [Signpost], spacing: Int, sizes: [NodeSize]) -> Bool {
  every at, post in signposts {
    post.node < sizes.size and post.people_before == sizes[..post.node].sum() <= at * spacing
  }
}
