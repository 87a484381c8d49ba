// Cascades through a network whose nodes are numbers.

pub type Node = u32

// A link is stored with the node that it leads to, since samples follow links backward.
pub data Link { from: Node, chance: F64 }
