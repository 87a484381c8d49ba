// Cascades through a network whose nodes are numbers.

pub type Node = u32

// A link is stored with the node that it leads to, since samples follow links backward.
pub data Link { from: Node, chance: F64 }

// Whether every node has a number, and every link comes from one of the nodes.
pub spec fn is_network(links_into: [List<Link>]) -> Bool {
  links_into.size < 1 << 32 and every links in links_into {
    every link in links { link.from < links_into.size }
  }
}

// Scratch space for one walk after another, so that a walk's cost doesn't depend on the size of the
// network.
pub type Walker {
  // The nodes that the last walk found. During a walk this is also its queue.
  pub readonly found: List<Node>,
  is_found: List<Bool>,
}
  claim every node in @found { node < @is_found.size and @is_found[node] }
  claim every node, is_found in @is_found {
    if is_found {
      any other in @found { other == node }
    }
  }
  claim every j in 0..@found.size {
    every i in 0..j { @found[i] != @found[j] }
  }

pub fn Walker.new(node_count: Size) -> Walker {
  claim result.node_count() == node_count and result.found.is_empty()

  Walker { found: [], is_found: List.filled(node_count, false) }
}

// The number of nodes in the networks that it can walk.
pub spec fn Walker.node_count(self) -> Size { @is_found.size }

// Forgets the last walk, in a time that only depends on what that walk found.
pub fn Walker.clear(edit self) {
  claim identical(self, Walker.new((old self).node_count()))

  for node in @found { @is_found[node] = false }
  @found.clear()
}

// Finds the nodes whose news would have reached the target, starting with the target itself.
// `passes(to, at, chance)` tries the link `links_into[to][at]`, which has that chance, and says
// whether it passed the news on.
pub fn Walker.walk_back(
  edit self,
  links_into: [List<Link>],
  target: Node,
  passes: fn(Node, Size, F64) -> Bool,
) {
  proved require is_network(links_into), target < links_into.size
  proved require @node_count() == links_into.size and @found.is_empty()
  claim terminates
  claim @node_count() == links_into.size

  // No link is tried twice.
  claim before try_link(to, at, _, _) {
    every try_link(earlier_to, earlier_at, _, _) returned _ { earlier_to != to or earlier_at != at }
  }

  // Each link is tried at its own chance.
  claim before try_link(to, at, chance, _) {
    to < links_into.size
      and at < links_into[to].size
      and identical(chance, links_into[to][at].chance)
  }

  // Nobody is missed: every link into a found node is tried, and if it passes, its source is found.
  claim @found.size > 0 and @found[0] == target
  claim every to in @found {
    to < links_into.size and every at in 0..links_into[to].size {
      any try_link(t, a, _, _) returned _ { t == to and a == at }
    }
  }

  claim every try_link(to, at, _, _) returned passed {
    to < links_into.size
      and at < links_into[to].size
      and if passed { @found.has(links_into[to][at].from) }
  }

  // Nobody is found by mistake: each passed the news to a node that was found earlier.
  claim every i in 1..@found.size {
    any try_link(to, at, _, _) returned passed {
      passed
        and to < links_into.size
        and at < links_into[to].size
        and links_into[to][at].from == @found[i]
        and @found[..i].has(to)
    }
  }

  @add(target)

  // A node joins the queue only once, so its links are only tried once.
  for next in 0..links_into.size {
    invariant @found.size + @is_found.count(is_found => not is_found) == links_into.size
    invariant every try_link(t, _, _, _) returned _ { @found[..next].has(t) }

    if next == @found.size { break }
    to = @found[next]
    for at, link in links_into[to] {
      invariant @found.size + @is_found.count(is_found => not is_found) == links_into.size

      // The earlier nodes have had all their links tried, and this one has had those before `at`.
      invariant every t in @found[..next] {
        t < links_into.size and every a in 0..links_into[t].size {
          any try_link(t2, a2, _, _) returned _ { t2 == t and a2 == a }
        }
      }

      invariant every a in 0..at {
        any try_link(t2, a2, _, _) returned _ { t2 == to and a2 == a }
      }

      // One branch that is seldom taken is twice as fast as two that are hard to predict.
      if try_link(to, at, link.chance, passes) & (not @is_found[link.from]) { @add(link.from) }
    }
  }
}

// Claims can't name a closure's calls, so every try goes through here.
fn try_link(to: Node, at: Size, chance: F64, passes: fn(Node, Size, F64) -> Bool) -> Bool {
  passes(to, at, chance)
}

fn Walker.add(edit self, node: Node) {
  proved require node < @is_found.size and not @found.has(node)

  @is_found[node] = true
  @found.push(node)
}
