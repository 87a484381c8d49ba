// The people who are certain to hear: those in some source nodes, and in all that these reach by
// links of chance 1.

part proofs/certain

import ./audience { NodeSize }
import ./cascade { Link, Node }

// Counts them as sources are added. However many there are, it follows each link at most once.
pub type Certain {
  pub readonly links_into: [List<Link>],
  pub readonly sizes: [NodeSize],
  pub readonly sources: List<Node>,
  pub readonly people: Int,
  sure_links_from: [List<Node>],
  is_counted: List<Bool>,
}
  claim @sizes.size == @links_into.size < 1 << 32 and @is_counted.size == @sizes.size
  claim are_sure_links(@sure_links_from, @links_into)
  claim every source in @sources { source < @sizes.size }
  claim every node, is_set in @is_counted { is_set == hears(node, @sources, @links_into) }
  claim @people == people_from(@sources, @links_into, @sizes)

// Starts with no sources.
pub fn Certain.new(
  links_into: [List<Link>],
  sure_links_from: [List<Node>],
  sizes: [NodeSize],
) -> Certain {
  proved require sizes.size == links_into.size < 1 << 32,
    are_sure_links(sure_links_from, links_into)
  claim identical(result.links_into, links_into) and result.sizes == sizes
  claim result.sources.is_empty()

  is_counted = List.filled(sizes.size, false)
  proof just_the_marked_hear(is_counted, [], links_into)
  Certain { links_into, sizes, sources: [], people: 0, sure_links_from, is_counted }
}

pub fn Certain.add_all(edit self, sources: [Node]) {
  proved require every source in sources { source < @sizes.size }
  claim identical(@links_into, old @links_into) and @sizes == old @sizes
  claim @sources == old @sources + sources

  for source in sources { @add(source) }
}

fn Certain.add(edit self, source: Node) {
  proved require source < @sizes.size
  claim terminates
  claim identical(@links_into, old @links_into) and @sizes == old @sizes
  claim @sources == old @sources + [source]

  proof one_more_source(@is_counted, @sources, source, @links_into)
  @sources.push(source)
  var waiting = List<Node>()
  count_new([source], @sizes, edit @is_counted, edit @people, edit waiting)

  // A node only waits once, so there's at most one pass for each.
  for done in 0..@sizes.size {
    invariant @is_counted.size == @sizes.size and @people == people_in(@is_counted, @sizes)
    invariant done + waiting.size + @is_counted.count(is_set => not is_set) <= @sizes.size
    invariant is_partway(@is_counted, waiting, @sources, @links_into)

    node = waiting.pop() else break
    proof listeners_hear(node, @sources, @links_into)
    prove every to in @sure_links_from[node] { is_sure_link(node, to, @links_into) }
    count_new(@sure_links_from[node], @sizes, edit @is_counted, edit @people, edit waiting)
  }

  proof just_the_marked_hear(@is_counted, @sources, @links_into)
}

// Counts those of the nodes that aren't counted yet, and has them wait for their links to be
// followed.
fn count_new(
  nodes: [Node],
  sizes: [NodeSize],
  edit is_counted: [Bool],
  edit people: Int,
  edit waiting: List<Node>,
) {
  proved require is_counted.size == sizes.size < 1 << 32, people == people_in(is_counted, sizes)
  proved require every node in nodes { node < sizes.size }
  claim people == people_in(is_counted, sizes)
  claim waiting.size + is_counted.count(is_set => not is_set)
    == (old waiting).size + (old is_counted).count(is_set => not is_set)
  claim are_added(nodes, old is_counted, old waiting, is_counted, waiting)

  for node in nodes {
    if is_counted[node] { continue }
    proof one_more_node(is_counted, node, sizes)
    is_counted[node] = true
    people += sizes[node]
    waiting.push(node)
  }
}

pub proof fn is_within_audience(sources: [Int], links_into: [List<Link>], sizes: [NodeSize]) {
  claim 0 <= people_from(sources, links_into, sizes) <= sizes.sum()
}

// The claims are written in terms of these definitions, which are never compiled.

// The number of people who are certain to hear from the sources. Each node counts once.
pub spec fn people_from(sources: [Int], links_into: [List<Link>], sizes: [NodeSize]) -> Int {
  range_list(0, sizes.size)
    .sum(node => if hears(node, sources, links_into) { Int(sizes[node]) } else { 0 })
}

// Whether each node's list has just the nodes that it tells with chance 1.
pub spec fn are_sure_links(sure_links_from: [List<Node>], links_into: [List<Link>]) -> Bool {
  sure_links_from.size == links_into.size and every from, listeners in sure_links_from {
    every to: Int {
      (any node in listeners { node == to }) == is_sure_link(from, to, links_into)
    }
  }
}

spec data Steps { count: Int }

spec fn hears(node: Int, sources: [Int], links_into: [List<Link>]) -> Bool {
  any steps: Steps { hears_within(steps.count, node, sources, links_into) }
}

// Whether at most this many links of chance 1 lead from a source to the node.
spec fn hears_within(steps: Int, node: Int, sources: [Int], links_into: [List<Link>]) -> Bool {
  if sources.has(node) { return true }
  steps > 0 and any from in 0..links_into.size {
    is_sure_link(from, node, links_into) and hears_within(steps - 1, from, sources, links_into)
  }
}

spec fn is_sure_link(from: Int, to: Int, links_into: [List<Link>]) -> Bool {
  0 <= to < links_into.size
    and any link in links_into[to] { link.from == from and link.chance == 1.0 }
}
