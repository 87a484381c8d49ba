// Why the nodes that are counted are just those that are certain to hear.

part of certain

spec fn people_in(is_marked: [Bool], sizes: [NodeSize]) -> Int {
  range_list(0, sizes.size)
    .sum(node => if is_marked.get(node) == true { Int(sizes[node]) } else { 0 })
}

// Whether all that's marked is certain, and only the waiting nodes have links left to follow.
spec fn is_partway(
  is_marked: [Bool],
  waiting: [Int],
  sources: [Int],
  links_into: [List<Link>],
) -> Bool {
  is_marked.size == links_into.size
    and (every node in waiting { 0 <= node < is_marked.size and is_marked[node] })
    and (every node in sources { 0 <= node < is_marked.size and is_marked[node] })
    and (every node, is_set in is_marked {
      if is_set { hears(node, sources, links_into) }
    })
    and every from in 0..is_marked.size {
      every to in 0..is_marked.size {
        if is_marked[from] and is_sure_link(from, to, links_into) {
          is_marked[to] or waiting.has(from)
        }
      }
    }
}

// Whether the nodes have been marked, and those that weren't before have joined the waiting ones.
spec fn are_added(
  nodes: [Int],
  was_marked: [Bool],
  waited: [Int],
  is_marked: [Bool],
  waiting: [Int],
) -> Bool {
  is_marked.size == was_marked.size
    and (every node, is_set in is_marked { is_set == (was_marked[node] or nodes.has(node)) })
    and (every node, is_set in is_marked {
      if is_set and not was_marked[node] { waiting.has(node) }
    })
    and (every node in waited { waiting.has(node) })
    and every node in waiting { waited.has(node) or nodes.has(node) }
}

proof fn hears_by(steps: Steps, node: Int, sources: [Int], links_into: [List<Link>]) {
  require hears_within(steps.count, node, sources, links_into)

  claim hears(node, sources, links_into)
}

proof fn more_steps(
  steps: Int,
  more: Int,
  node: Int,
  sources: [Int],
  others: [Int],
  links_into: [List<Link>],
) {
  require steps <= more

  claim if hears_within(steps, node, sources, links_into) {
    hears_within(more, node, sources + others, links_into)
  }

  if steps > 0 {
    prove every from in 0..links_into.size {
      if hears_within(steps - 1, from, sources, links_into) {
        hears_within(more - 1, from, sources + others, links_into)
      }
    } by {
      more_steps(steps - 1, more - 1, from, sources, others, links_into)
    }
  }
}

proof fn listeners_hear(from: Int, sources: [Int], links_into: [List<Link>]) {
  require 0 <= from < links_into.size, hears(from, sources, links_into)

  claim every to in 0..links_into.size {
    if is_sure_link(from, to, links_into) { hears(to, sources, links_into) }
  } by {
    prove every steps: Steps {
      if hears_within(steps.count, from, sources, links_into)
          and is_sure_link(from, to, links_into) {
        hears(to, sources, links_into)
      }
    } by {
      more_steps(steps.count, max(steps.count, 0), from, sources, [], links_into)
      hears_by(Steps { count: max(steps.count, 0) + 1 }, to, sources, links_into)
    }
  }
}

proof fn one_more_source(is_marked: [Bool], sources: [Int], source: Int, links_into: [List<Link>]) {
  require is_marked.size == links_into.size, 0 <= source < is_marked.size
  require every node in sources { 0 <= node < is_marked.size }
  require every node, is_set in is_marked { is_set == hears(node, sources, links_into) }

  claim is_partway(is_marked, [], sources, links_into)
  claim hears(source, sources + [source], links_into)
  claim every node, is_set in is_marked {
    if is_set { hears(node, sources + [source], links_into) }
  }

  prove every node in 0..is_marked.size {
    every steps: Steps {
      if hears_within(steps.count, node, sources, links_into) {
        hears(node, sources + [source], links_into)
      }
    }
  } by {
    more_steps(steps.count, steps.count, node, sources, [source], links_into)
  }

  prove every from in 0..is_marked.size {
    if is_marked[from] {
      every to in 0..is_marked.size {
        if is_sure_link(from, to, links_into) { is_marked[to] }
      }
    }
  } by {
    listeners_hear(from, sources, links_into)
  }
}

proof fn none_is_missed(steps: Int, is_marked: [Bool], sources: [Int], links_into: [List<Link>]) {
  require is_partway(is_marked, [], sources, links_into)

  claim every node in 0..is_marked.size {
    if hears_within(steps, node, sources, links_into) { is_marked[node] }
  }

  if steps > 0 { none_is_missed(steps - 1, is_marked, sources, links_into) }
}

proof fn just_the_marked_hear(is_marked: [Bool], sources: [Int], links_into: [List<Link>]) {
  require is_partway(is_marked, [], sources, links_into)

  claim every node, is_set in is_marked { is_set == hears(node, sources, links_into) }

  prove every steps: Steps {
    every node in 0..is_marked.size {
      if hears_within(steps.count, node, sources, links_into) { is_marked[node] }
    }
  } by {
    none_is_missed(steps.count, is_marked, sources, links_into)
  }
}

proof fn one_more_node(is_marked: [Bool], node: Int, sizes: [NodeSize]) {
  require is_marked.size == sizes.size < 1 << 32, 0 <= node < sizes.size, not is_marked[node]

  claim people_in(is_marked.with_item_at(node, true), sizes)
    == people_in(is_marked, sizes) + sizes[node]
  claim 0 <= people_in(is_marked, sizes) <= 1 << 62
}
