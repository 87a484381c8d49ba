// The people who are certain to hear: those in some source nodes, and in all that these reach by
// links of chance 1.

import ./audience { NodeSize }
import ./cascade { Link }

// The claims are written in terms of these definitions, which are never compiled.

// The number of people who are certain to hear from the sources. Each node counts once.
pub spec fn people_from(sources: [Int], links_into: [List<Link>], sizes: [NodeSize]) -> Int {
  range_list(0, sizes.size)
    .sum(node => if hears(node, sources, links_into) { Int(sizes[node]) } else { 0 })
}

spec data Steps { count: Int }

spec fn hears(node: Int, sources: [Int], links_into: [List<Link>]) -> Bool {
  any steps: Steps { hears_within(steps.count, node, sources, links_into) }
}

// Whether at most this many links of chance 1 lead from a source to the node.
spec fn hears_within(steps: Int, node: Int, sources: [Int], links_into: [List<Link>]) -> Bool {
  if sources.has(node) { return true }
  steps > 0 and any from in 0..links_into.size {
    is_sure_link(from, node, links_into) and hears_within(steps - 1, from, sources, links_into)
  }
}

spec fn is_sure_link(from: Int, to: Int, links_into: [List<Link>]) -> Bool {
  0 <= to < links_into.size
    and any link in links_into[to] { link.from == from and link.chance == 1.0 }
}
