// Chooses whom to tell first, so that news travels far through a network of chance links.

pub module

import ./internal/cascade { Link, Node }

pub type Problem = bad_chance(F64)

Problem is Shown {
  fn text(self) -> Text {
    match self {
      :bad_chance(chance) => "a link's chance has to be from 0 to 1, and {chance} isn't"
    }
  }
}

// Named nodes, and the one-way links between them.
pub type Network {
  // Nodes are numbered from 0, in the order that they were added.
  numbers: Map<Text, Node> = Map(),
  links_into: List<List<Link>> = [],
}

pub fn Network.new() -> Network { Network {} }

// Returns the names of the nodes, in the order that they were added.
pub fn Network.names(self) -> List<Text> { @numbers.keys() }

// Adds a node, unless it's already there. Only a node that has no links needs this call.
pub fn Network.add_node(edit self, name: Str) { _ = @find_or_add(name) }

// Adds a one-way link: once `from` has the news, it passes it to `to` with this chance. Either node
// is added if it's new. A second link between the same nodes is a second, independent chance.
pub fn Network.add_link(edit self, from: Str, to: Str, chance: F64) fails Problem {
  if not 0.0 <= chance <= 1.0 { fail :bad_chance(chance) }
  source = @find_or_add(from)
  target = @find_or_add(to)
  @links_into[target].push(Link { from: source, chance })
}

fn Network.find_or_add(edit self, name: Str) -> Node {
  if @numbers.get(name) is some(node) { return node }
  node = Node(@links_into.size)
  @numbers[name] = node
  @links_into.push([])
  node
}
