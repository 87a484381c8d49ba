// Cascades through a network whose nodes are numbers.

pub type Node = u32

// A link is stored with the node that it leads to, since samples follow links backward.
pub data Link { from: Node, chance: F64 }

// Scratch space for one walk after another, so that a walk's cost doesn't depend on the size of the
// network.
pub type Walker {
  // The nodes that the last walk found. During a walk this is also its queue.
  pub readonly found: List<Node>,
  is_found: List<Bool>,
}

pub fn Walker.new(node_count: Size) -> Walker {
  Walker { found: [], is_found: List.filled(node_count, false) }
}

// Finds the nodes whose news would have reached the target, starting with the target itself.
// `passes(to, at)` tries the link `links_into[to][at]`, and says whether it passed the news on.
pub fn Walker.walk_back(
  edit self,
  links_into: [List<Link>],
  target: Node,
  passes: fn(Node, Size) -> Bool,
) {
  for node in @found { @is_found[node] = false }
  @found.clear()
  @add(target)

  // A node joins the queue only once, so its links are only tried once.
  var next = 0
  while next < @found.size {
    to = @found[next]
    for at, link in links_into[to] {
      // One branch that is seldom taken is twice as fast as two that are hard to predict.
      if passes(to, at) & (not @is_found[link.from]) { @add(link.from) }
    }

    next += 1
  }
}

fn Walker.add(edit self, node: Node) {
  @is_found[node] = true
  @found.push(node)
}
